// A chapter is a run of phrases that's coded on its own, with nothing learned beforehand.
import ./beat { Beat }
import ./habits { Habits }
import ./performer { Performer, time_before }
import ./phrase
import ./phrase_code { PhraseCode }
import ./range_coder { Damaged, Decoder, Encoder }
import ./search { Dancer }
import ./strikes { Strike, are_valid, are_whole_ticks, tick_of }
import ./timeline { Precision }

pub data Chapter { strike_count: Size, bytes: [u8] }

// All that has been written and learned so far. A copy can try a phrase without committing to it.
type Writer {
  performer: Performer,
  code: PhraseCode,
  encoder: Encoder,
  has_beat: Bool = false,
  last_logged: Int = -1,  // the true time of the last strike
}

fn Writer.new(precision: Precision) -> Writer {
  performer = Performer.new(precision)
  Writer { performer, code: PhraseCode.new(performer.timeline.step()), encoder: Encoder.new() }
}

// Returns this writer as it would be after one more phrase.
fn Writer.after(self, strikes: [Strike], beat: Beat?) -> Writer {
  proved require @performer.may_describe(strikes, @last_logged)
  claim result.has_beat == (beat is not none)

  var next = copy self
  next.code.put(edit next.encoder, next.performer.describe(strikes, beat, @last_logged))
  next.last_logged = strikes[strikes.size - 1].time
  next.has_beat = beat is not none
  next
}

// Really writes the phrase in free timing and on each beat, and keeps whichever took fewest bits.
fn Writer.after_cheapest(self, strikes: [Strike], beats: [Beat]) -> Writer {
  proved require @performer.may_describe(strikes, @last_logged)

  // Free timing is used exactly when no beat takes fewer bits.
  claim result.has_beat == any beat in beats {
    @after(strikes, beat).encoder.spent() < @after(strikes, none).encoder.spent()
  }

  claim result.has_beat or identical(result, @after(strikes, none))
  claim every beat in beats {
    result.encoder.spent() <= @after(strikes, beat).encoder.spent()
  }

  var best = @after(strikes, none)
  for beat in beats {
    rival = @after(strikes, beat)
    if rival.encoder.spent() < best.encoder.spent() { best = rival }
  }

  best
}

fn Writer.dancer(self) -> Dancer {
  // This is generous, since the search's own guesses at the beat are rough.
  step = @performer.timeline.step()
  spread = max(@code.timing.usual_departure() * step / 512, 10_000)
  Dancer { habits: @performer.habits, spread, last_tempo: @code.rhythm.last_tempo }
}

pub fn encode(strikes: [Strike], precision: Precision) -> List<u8> {
  proved require are_valid(strikes, precision.places)

  var writer = Writer.new(precision), bytes = List<u8>(), at = 0
  while at < strikes.size {
    invariant bytes == writer.encoder.drained()
    invariant writer.last_logged == time_before(strikes, at, -1)
    invariant writer.performer.timeline.is_close_to(writer.last_logged)
    invariant writer.performer.timeline.tick == tick_of(precision.places)

    next = strikes[at..at + phrase.first_size(strikes[at..])]
    writer = writer.after_cheapest(next, search.find_beats(next, writer.dancer()))
    writer.encoder.drain(edit bytes)
    at += next.size
  }

  writer.encoder.finish(edit bytes)
  bytes
}

// A restored phrase, with the length of its last beat and what had been learned by its end.
pub data Performance { strikes: [Strike], beat: Beat?, closing_period: Int?, habits: read Habits }

pub fn Chapter.each_phrase(self, precision: Precision, visit: fn(Performance)) {
  var performer = Performer.new(precision)
  var code = PhraseCode.new(performer.timeline.step()), decoder = Decoder.new(@bytes)
  var strikes = List<Strike>(), left = @strike_count
  while left > 0 {
    invariant performer.timeline.tick == tick_of(precision.places)

    next = code.get(edit decoder)
    if next.notes.size > left { fail Damaged {} }
    left -= next.notes.size
    strikes.clear()
    closing_period = performer.perform(next, edit strikes)
    visit(Performance { strikes, beat: next.beat, closing_period, habits: performer.habits })
  }

  decoder.finish()
}

pub fn Chapter.decode(self, precision: Precision) -> List<Strike> {
  claim if succeeds { are_whole_ticks(result, precision.places) }

  var strikes = List<Strike>()
  @each_phrase(precision, performance => {
    invariant are_whole_ticks(strikes, precision.places)

    strikes.extend(performance.strikes)
  })

  strikes
}
