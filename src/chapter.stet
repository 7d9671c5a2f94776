// A chapter is a run of phrases that's coded on its own, with nothing learned beforehand.
part proofs/chapter

import ./beat { Beat }
import ./fidelity { keeps_strike }
import ./performer { Performer, Stage, keeps_order, last_logged_after }
import ./phrase { Phrase, max_notes }
import ./phrase_code { PhraseCode }
import ./range_coder { Damaged, Decoder, Encoder, Span, spent_ranks_by_bits }
import ./search { Dancer }
import ./strength
import ./strikes { Strike, are_valid, are_whole_ticks, tick_of }
import ./timeline { LastLogged, Precision }

pub data Chapter { precision: Precision, strike_count: Size, bytes: List<u8> }

// All that has been written and learned so far. A copy can try a phrase without committing to it.
type Writer {
  performer: Performer,
  code: PhraseCode,
  encoder: Encoder,
  has_beat: Bool = false,
  last_logged: LastLogged = none,
  phrases: ProofOnly<List<Phrase>> = proof_only([]),
}

fn Writer.new(precision: Precision) -> Writer {
  performer = Performer.new(precision)
  Writer { performer, code: PhraseCode.new(performer.timeline.step()), encoder: Encoder.new() }
}

// Returns this writer as it would be after one more phrase.
fn Writer.after(self, strikes: [Strike], beat: Beat?) -> Writer {
  require 1 <= strikes.size <= max_notes, (beat?.spots.size else strikes.size) == strikes.size
  proved require @performer.may_describe(strikes, @last_logged)
  claim never panics except [range_coder.LowEnd.shift]  // Its counts can overflow, at 2^63 bytes.
  claim terminates
  claim result.has_beat == (beat is not none)
  claim result.follows(self, strikes)
  claim result.phrases.last() == @state().described(strikes, beat, @last_logged)

  var next = copy self
  described = next.performer.describe(strikes, beat, @last_logged)
  next.code.put(edit next.encoder, described)
  next.phrases = proof_only(@phrases + [described])
  next.last_logged = strikes[strikes.size - 1].time
  next.has_beat = beat is not none
  next
}

// Really writes the phrase in free timing and on each beat, and keeps whichever took fewest bits.
fn Writer.after_cheapest(self, strikes: [Strike], beats: [Beat]) -> Writer {
  proved require @performer.may_describe(strikes, @last_logged)

  // Free timing is used exactly when no beat takes fewer bits.
  claim result.has_beat == any beat in beats {
    @after(strikes, beat).encoder.spent() < @after(strikes, none).encoder.spent()
  }

  claim result.has_beat or identical(result, @after(strikes, none))
  claim every beat in beats {
    result.encoder.spent() <= @after(strikes, beat).encoder.spent()
  }

  claim result.follows(self, strikes)
  claim result.phrases.last() is some(chosen)
    and @state().is_cheapest(chosen, strikes, @last_logged, beats)

  var best = @after(strikes, none)
  for at, beat in beats {
    invariant best.follows(self, strikes)
    invariant best.phrases.last() is some(chosen)
      and @state().is_cheapest(chosen, strikes, @last_logged, beats[..at])

    rival = @after(strikes, beat)
    proof spent_ranks_by_bits(rival.encoder, best.encoder)
    if rival.encoder.spent() < best.encoder.spent() { best = rival }
  }

  best
}

fn Writer.dancer(self) -> Dancer { dancer_of(@performer, @code) }

fn dancer_of(performer: Performer, code: PhraseCode) -> Dancer {
  // This is generous, since the search's own guesses at the beat are rough.
  step = performer.timeline.step()
  spread = max(code.timing.usual_departure() * step / 512, 10_000)
  Dancer { habits: performer.habits, spread, last_tempo: code.rhythm.last_tempo }
}

// The rule for a phrase: it's in free timing unless one of these beats takes fewer bits, and then
// it's on the one that takes fewest.
spec fn State.is_cheapest(
  self,
  chosen: Phrase,
  logged: [Strike],
  last_logged: LastLogged,
  beats: [Beat],
) -> Bool {
  free = @described(logged, none, last_logged) else return false
  span = @after(chosen).span
  chosen == @described(logged, chosen.beat, last_logged)
    and (if chosen.beat is some(beat) {
      beats.has(beat) and span.has_fewer_bits_than(@after(free).span)
    })
    and every beat in beats {
      @described(logged, beat, last_logged) is some(rival)
        and not @after(rival).span.has_fewer_bits_than(span)
    }
}

// Whether each phrase after the `kept` ones was the cheapest, of free timing and all the beats that
// the search found. `last_logged` is when the kept ones' last strike was logged.
spec fn are_cheapest(
  phrases: [Phrase],
  kept: [Phrase],
  logged: [Strike],
  last_logged: LastLogged,
  precision: Precision,
) -> Bool {
  decreases phrases.size

  if phrases.size <= kept.size { return phrases == kept and logged.is_empty() }
  last = phrases[phrases.size - 1]
  start = logged.size - last.notes.size
  if start < 0 { return false }
  earlier = phrases[..phrases.size - 1]
  state = state_after(earlier, precision)
  own = logged[start..]
  dancer = dancer_of(state.performer, state.code)
  are_cheapest(earlier, kept, logged[..start], last_logged, precision)
    and search.find_beats(own, dancer) returns _
    and state.is_cheapest(
      last,
      own,
      last_logged_after(logged[..start], last_logged),
      search.find_beats(own, dancer),
    )
}

pub fn encode(strikes: [Strike], precision: Precision) -> Chapter {
  proved require are_valid(strikes, precision.places)
  claim result.precision == precision, result.strike_count == strikes.size
  claim result.is_coding_of(strikes)

  Writer.new(precision).finish_with(strikes, precision, 0)
}

// Returns this chapter with more phrases after its own, which make use of all that it has learned.
// It's none if the chapter isn't just as this program would have written it.
pub fn Chapter.extended(self, strikes: [Strike], last_logged: LastLogged) -> Chapter? {
  require @strike_count + strikes.size <= Size.max_items()
  proved require are_valid(strikes, @precision.places)
  proved require @decodes(), may_go_on(@strikes(), last_logged, strikes, @precision)
  claim if result is some(longer) { longer.continues(self, strikes, last_logged) }

  writer = try (Writer.at_end_of(self, last_logged) catch _ { none })
  proof last_time_is_last_strikes(writer.phrases, @precision)
  writer.finish_with(strikes, @precision, @strike_count)
}

// Writes a chapter's phrases again, as they were described, so that nothing is rounded twice.
fn Writer.at_end_of(chapter: Chapter, last_logged: LastLogged) -> Writer? {
  claim if succeeds and result is some(writer) {
    writer.phrases.size <= chapter.strike_count
      and chapter.spells(writer.phrases)
      and writer.is_ready(chapter.precision)
      and writer.last_logged == last_logged
  }

  var writer = Writer.new(chapter.precision), strikes = List<Strike>()
  var code = copy writer.code, decoder = Decoder.new(chapter.bytes)
  while strikes.size < chapter.strike_count {
    invariant writer.state() == state_after(writer.phrases, chapter.precision)
    invariant strikes == strikes_in(writer.phrases, chapter.precision),
      writer.phrases.size <= strikes.size
    invariant writer.performer.timeline.has(chapter.precision), writer.encoder.drained().is_empty()

    next = code.get(edit decoder)
    _ = writer.performer.perform(next, edit strikes)
    writer.code.put(edit writer.encoder, next)
    writer.phrases = proof_only(writer.phrases + [next])
  }

  var bytes = List<u8>()
  writer.encoder.finish(edit bytes)
  if bytes != chapter.bytes or strikes.size != chapter.strike_count { return none }

  writer.last_logged = last_logged
  writer
}

// Writes these strikes after the `count` that have been written, and ends the chapter.
fn Writer.finish_with(self, strikes: [Strike], precision: Precision, count: Size) -> Chapter {
  proved require @is_ready(precision), count == strikes_in(@phrases, precision).size
  proved require @phrases.size + strikes.size <= Size.max_items()
  proved require are_valid(strikes, precision.places),
    @performer.may_describe(strikes, @last_logged)
  claim result.precision == precision, result.strike_count == count + strikes.size
  claim result.adds_to(@phrases, strikes, @last_logged)

  var writer = copy self, bytes = List<u8>(), at = 0
  while at < strikes.size {
    invariant at <= strikes.size
      and writer.has_written(@phrases, strikes[..at], @last_logged, precision)

    // Each choice is judged by what had been written before it, so later phrases can't upset it.
    invariant are_cheapest(writer.phrases, @phrases, strikes[..at], @last_logged, precision)

    next = strikes[at..at + phrase.first_size(strikes[at..])]
    spec before = writer
    writer = writer.after_cheapest(next, search.find_beats(next, writer.dancer()))
    proof writes_on(before, writer, @phrases, strikes[..at], next, @last_logged, precision)
    writer.encoder.drain(edit bytes)
    at += next.size
  }

  writer.encoder.finish(edit bytes)
  chapter = Chapter { precision, strike_count: count + strikes.size, bytes }
  proof has_coded(writer, chapter, @phrases, strikes, @last_logged)
  chapter
}

// A restored phrase, with the length of its last beat.
pub data Performance { strikes: [Strike], beat: Beat?, closing_period: Int? }

// All that has been read and learned so far, and how many strikes are left.
type Reader { performer: Performer, code: PhraseCode, decoder: Decoder, left: Size }

fn Reader.new(chapter: Chapter) -> Reader {
  claim if succeeds {
    result.performer.timeline.tick == tick_of(chapter.precision.places)
      and result.left == chapter.strike_count
  }

  claim if Span.first().holds(chapter.bytes) {
    succeeds
      and result.state() == state_after([], chapter.precision)
      and result.decoder.bytes == chapter.bytes
  }

  performer = Performer.new(chapter.precision)
  code = PhraseCode.new(performer.timeline.step())
  Reader { performer, code, decoder: Decoder.new(chapter.bytes), left: chapter.strike_count }
}

// Adds the next phrase's strikes to the list. Returns its beat, and the length of its last beat.
fn Reader.read_phrase(edit self, edit strikes: List<Strike>) -> (Beat?, Int?) {
  claim every next: Phrase {
    state = (old self).state().after(next)
    if (old @decoder).leads_to(state.span) and next.notes.size <= old @left {
      succeeds
        and @state() == state
        and strikes == old strikes + (old self).state().strikes_in(next)
        and @left == old @left - next.notes.size
    }
  }

  next = @code.get(edit @decoder)
  @left = Size.of(@left - next.notes.size) else fail Damaged {}
  closing_period = @performer.perform(next, edit strikes)
  (take next.beat, closing_period)
}

pub fn Chapter.each_phrase(self, visit: fn(Performance)) {
  var reader = Reader.new(self), strikes = List<Strike>()
  while reader.left > 0 {
    strikes.clear()
    (beat, closing_period) = reader.read_phrase(edit strikes)
    visit(Performance { strikes, beat, closing_period })
  }

  reader.decoder.finish()
}

pub fn Chapter.decode(self) -> List<Strike> {
  claim never panics
  claim terminates
  claim if succeeds {
    are_whole_ticks(result, @precision.places) and result.size == @strike_count
  }

  claim if @is_readable() { succeeds }
  claim every phrases: List<Phrase> {
    if @spells(phrases) { succeeds and result == strikes_in(phrases, @precision) }
  }

  var reader = Reader.new(self), strikes = List<Strike>()
  spec var count = 0
  while reader.left > 0 {
    invariant reader.performer.timeline.tick == tick_of(@precision.places)
    invariant are_whole_ticks(strikes, @precision.places)
    invariant reader.decoder.bytes == @bytes, reader.left == @strike_count - strikes.size
    invariant every phrases: List<Phrase> {
      if @spells(phrases) {
        0 <= count <= phrases.size
          and reader.state() == state_after(phrases[..count], @precision)
          and strikes == strikes_in(phrases[..count], @precision)
      }
    }

    prove every phrases: List<Phrase> {
      if @spells(phrases) and count < phrases.size { @comes_next(phrases, count) }
    } by {
      next_is_spelled(self, phrases, count)
    }

    _ = reader.read_phrase(edit strikes)
    spec count += 1
  }

  prove every phrases: List<Phrase> {
    if @spells(phrases) and count < phrases.size { @comes_next(phrases, count) }
  } by {
    next_is_spelled(self, phrases, count)
  }

  reader.decoder.finish()
  strikes
}
