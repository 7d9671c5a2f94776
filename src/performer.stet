// Turns strikes into phrases, and phrases back into strikes. Both directions predict only from
// restored times, so they stay in step and rounding errors never add up.
part proofs/performer

import ./beat { Beat, period_of }
import ./habits { Habits }
import ./phrase { Note, Phrase, have_codes, max_notes }
import ./pulse { Pulse }
import ./range_coder { Damaged }
import ./strength
import ./strikes { Foot, Strike, Time, are_in_order, time_limit }
import ./timeline { LastLogged, Precision, Prediction, Timeline }

pub type Performer { pub readonly timeline: Timeline, pub readonly habits: Habits = Habits.new() }

pub fn Performer.new(precision: Precision) -> Performer {
  Performer { timeline: Timeline.new(precision) }
}

// With no beat, the strikes are described in free timing.
pub fn Performer.describe(
  edit self,
  strikes: [Strike],
  beat: Beat?,
  last_logged: LastLogged,
) -> Phrase {
  require 1 <= strikes.size <= max_notes, (beat?.spots.size else strikes.size) == strikes.size
  proved require @may_describe(strikes, last_logged)
  claim never panics
  claim result.beat == beat, result.notes.size == strikes.size, have_codes(result.notes, beat)

  // Performing the phrase leads to this same state, and restores every strike.
  claim (old self).played(result.notes, beat) is some(stage)
    and stage.performer == self
    and (old self).rounds(strikes, last_logged, stage)

  var notes = List<Note>(), pulse: Pulse? = none
  notes.reserve(strikes.size)
  for at, strike in strikes {
    invariant have_codes(notes, beat), notes.size == at
    invariant is_possible(pulse, beat, at - 1, at),
      @timeline.is_close_to(last_logged_after(strikes[..at], last_logged))
    invariant (old self).played(notes, beat) is some(stage)
      and stage.performer == self
      and stage.pulse == pulse
      and (old self).rounds(strikes[..at], last_logged, stage)

    predicted = @predict(beat, at, strike.foot, edit pulse)
    last_logged_now = if at == 0 { last_logged } else { strikes[at - 1].time }
    (offset, time) = @timeline.round(strike.time, last_logged_now, predicted)
    @follow(beat, at, strike.foot, time, predicted, edit pulse)
    notes.push(Note { foot: strike.foot, level: strength.to_level(strike.strength), offset })
  }

  Phrase { notes, beat }
}

// Adds the phrase's strikes to the list. If it has a beat, this returns the last beat's length.
pub fn Performer.perform(edit self, phrase: Phrase, edit strikes: List<Strike>) -> Int? {
  claim if (old self).played(phrase.notes, phrase.beat) is some(stage) {
    succeeds and self == stage.performer and strikes == old strikes + stage.strikes
  }

  claim if succeeds { (old self).played(phrase.notes, phrase.beat) is not none }
  claim never panics
  claim @timeline.tick == old @timeline.tick, @timeline.tolerance() == old @timeline.tolerance()
  claim if succeeds and every strike in old strikes { strike.time % @timeline.tick == 0 } {
    every strike in strikes { strike.time % @timeline.tick == 0 }
  }

  var pulse: Pulse? = none
  for at, note in phrase.notes {
    invariant is_possible(pulse, phrase.beat, at - 1, at)
    invariant (old self).played(phrase.notes[..at], phrase.beat) is some(stage)
      and stage.performer == self
      and stage.pulse == pulse
      and strikes == old strikes + stage.strikes

    proof earlier_notes_play(old self, phrase.notes, phrase.beat, at + 1)
    predicted = @predict(phrase.beat, at, note.foot, edit pulse)
    time = @timeline.place(note.offset, predicted) else fail Damaged {}
    @follow(phrase.beat, at, note.foot, time, predicted, edit pulse)
    strikes.push(Strike { time, foot: note.foot, strength: strength.from_level(note.level) })
  }

  pulse?.period
}

// Moves the pulse on to this strike's beat, and says when the strike is due. There's no pulse
// until a phrase's first strike has started one.
inline fn Performer.predict(
  self,
  beat: Beat?,
  at: Size,
  foot: Foot,
  edit pulse: Pulse?,
) -> Prediction {
  proved require at < min(beat?.spots.size else max_notes, max_notes),
    is_possible(pulse, beat, at - 1, at)
  claim never panics
  claim is_possible(pulse, beat, at, at)

  if beat is some(known) and edit pulse is some(running) and known.leads(at) {
    spot = known.spots[at]
    running.advance(spot.beat - known.spots[at - 1].beat)
    return running.time_of(@habits.position(spot.division, spot.slot)) + @habits.lean(foot)
  }

  @timeline.previous()
}

// Learns from the time at which a strike was restored.
inline fn Performer.follow(
  edit self,
  beat: Beat?,
  at: Size,
  foot: Foot,
  time: Time,
  predicted: Prediction,
  edit pulse: Pulse?,
) {
  proved require at < min(beat?.spots.size else max_notes, max_notes),
    is_possible(pulse, beat, at, at)
  claim never panics
  claim is_possible(pulse, beat, at, at + 1), @timeline == old @timeline

  known = beat else return
  if not known.leads(at) { return }
  spot = known.spots[at]
  if edit pulse is some(running) {
    lateness = running.hear(time - predicted)
    @habits.learn(spot, foot, lateness, running.period)
  } else {
    position = @habits.position(spot.division, spot.slot)
    pulse = Pulse.new(time - @habits.lean(foot), position, period_of(known.tempo), known.drift)
  }
}
