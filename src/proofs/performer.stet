part of performer

// A performer partway through a phrase, with the strikes that it has restored.
pub spec data Stage { performer: Performer, pulse: Pulse?, strikes: List<Strike> }

// What `perform` does with a phrase's first notes. It's none if a time is out of range.
pub spec fn Performer.played(self, notes: [Note], beat: Beat?) -> Stage? {
  require notes.size <= min(beat?.spots.size else max_notes, max_notes)
  decreases notes.size
  claim if result is some(stage) {
    stage.strikes.size == notes.size and is_possible(stage.pulse, beat, notes.size - 1, notes.size)
  }

  claim if result is some(stage) {
    stage.performer.timeline.previous()
      == time_before(stage.strikes, notes.size, @timeline.previous())
  }

  note = notes.last() else return Stage { performer: self, pulse: none, strikes: [] }
  at = notes.size - 1
  before = try @played(notes[..at], beat)
  var performer = before.performer, pulse = before.pulse
  predicted = performer.predict(beat, at, note.foot, edit pulse)
  (timeline, placed) = performer.timeline.placed(note.offset, predicted)
  time = try placed
  performer.timeline = timeline
  performer.follow(beat, at, note.foot, time, predicted, edit pulse)
  strike = Strike { time, foot: note.foot, strength: strength.from_level(note.level) }
  Stage { performer, pulse, strikes: before.strikes + [strike] }
}

// Whether this could be the pulse on the beat of the note at `at`, after so many notes.
spec fn is_possible(pulse: Pulse?, beat: Beat?, at: Int, played: Int) -> Bool {
  running = pulse else return true
  beat is some(known)
    and 0 <= at < known.spots.size
    and running.is_possible(known.spots[at].beat, played)
}

proof fn earlier_notes_play(performer: Performer, notes: [Note], beat: Beat?, count: Int) {
  require 0 <= count <= notes.size <= min(beat?.spots.size else max_notes, max_notes)
  decreases notes.size
  claim if performer.played(notes, beat) is not none {
    performer.played(notes[..count], beat) is not none
  }

  if count < notes.size {
    earlier_notes_play(performer, notes[..notes.size - 1], beat, count)
  }
}

pub spec fn Performer.may_describe(self, strikes: [Strike], last_logged: LastLogged) -> Bool {
  @timeline.is_close_to(last_logged)
    and are_in_order(strikes)
    and (strikes.is_empty() or (last_logged else 0) <= strikes[0].time)
    and every strike in strikes {
      strike.time < time_limit and strike.time % @timeline.tick == 0
    }
}

// Whether going from this performer to the stage has kept the promises for these strikes.
pub spec fn Performer.rounds(
  self,
  logged: [Strike],
  last_logged: LastLogged,
  stage: Stage,
) -> Bool {
  (restored, timeline) = (stage.strikes, stage.performer.timeline)
  restored.size == logged.size
    and timeline.tick == @timeline.tick
    and timeline.tolerance() == @timeline.tolerance()
    and timeline.is_close_to(last_logged_after(logged, last_logged))
    and timeline.previous() == time_before(restored, logged.size, @timeline.previous())
    and every at in 0..logged.size {
      (was, now) = (logged[at], restored[at])
      previous = time_before(restored, at, @timeline.previous())
      now.foot == was.foot
        and now.strength == strength.from_level(strength.to_level(was.strength))
        and (now.time - was.time).abs() <= @timeline.tolerance()
        and keeps_order(last_logged_after(logged[..at], last_logged), was.time, previous, now.time)
    }
}

// Whether a strike comes back with the previous one if it was logged with it, and later if it was
// logged later.
pub spec fn keeps_order(
  last_logged: LastLogged,
  logged: Int,
  previous: Int,
  restored: Int,
) -> Bool {
  before = last_logged else return previous < restored
  (before == logged and previous == restored) or (before < logged and previous < restored)
}

pub spec fn last_logged_after(logged: [Strike], last_logged: LastLogged) -> LastLogged {
  if logged.last() is some(last) { last.time } else { last_logged }
}

// The restored time of the strike before this one.
spec fn time_before(strikes: [Strike], at: Int, first: Int) -> Int {
  if 1 <= at <= strikes.size { strikes[at - 1].time } else { first }
}
