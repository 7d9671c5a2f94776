// Turns strikes into phrases, and phrases back into strikes. Both directions predict only from
// restored times, so they stay in step and rounding errors never add up.
import ./beat { Beat, period_of }
import ./habits { Habits }
import ./phrase { Note, Phrase }
import ./pulse { Pulse }
import ./range_coder { Damaged }
import ./strength
import ./strikes { Foot, Strike, Time }
import ./timeline { Precision, Timeline }

pub type Performer {
  pub readonly timeline: Timeline,
  pub readonly habits: Habits = Habits.new(),
  last_logged: Int = -1,  // the true time of the last strike that was described
}

pub fn Performer.new(precision: Precision) -> Performer {
  Performer { timeline: Timeline.new(precision) }
}

// With no beat, the strikes are described in free timing.
pub fn Performer.describe(edit self, strikes: [Strike], beat: Beat?) -> Phrase {
  var notes = List<Note>(), pulse: Pulse? = none
  notes.reserve(strikes.size)
  for at, strike in strikes {
    predicted = @predict(beat, at, strike.foot, edit pulse)
    offset = @timeline.measure(strike.time, @last_logged, predicted)
    time = @timeline.place(offset, predicted) else panic("a measured offset is in range")
    @follow(beat, at, strike.foot, time, predicted, edit pulse)
    @last_logged = strike.time
    notes.push(Note { foot: strike.foot, level: strength.to_level(strike.strength), offset })
  }

  Phrase { notes, beat }
}

// Adds the phrase's strikes to the list. If it has a beat, this returns the last beat's length.
pub fn Performer.perform(edit self, phrase: Phrase, edit strikes: List<Strike>) -> Int? {
  claim @timeline.tick == old @timeline.tick
  claim if succeeds and every strike in old strikes { strike.time % @timeline.tick == 0 } {
    every strike in strikes { strike.time % @timeline.tick == 0 }
  }

  var pulse: Pulse? = none
  for at, note in phrase.notes {
    predicted = @predict(phrase.beat, at, note.foot, edit pulse)
    time = @timeline.place(note.offset, predicted) else fail Damaged {}
    @follow(phrase.beat, at, note.foot, time, predicted, edit pulse)
    strikes.push(Strike { time, foot: note.foot, strength: strength.from_level(note.level) })
  }

  pulse?.period
}

// Moves the pulse on to this strike's beat, and says when the strike is due. There's no pulse
// until a phrase's first strike has started one.
inline fn Performer.predict(self, beat: Beat?, at: Size, foot: Foot, edit pulse: Pulse?) -> Int {
  if beat is some(known) and edit pulse is some(running) and known.leads(at) {
    spot = known.spots[at]
    running.advance(spot.beat - known.spots[at - 1].beat)
    return running.time_of(@habits.position(spot.division, spot.slot)) + @habits.lean(foot)
  }

  @timeline.previous()
}

// Learns from the time at which a strike was restored.
inline fn Performer.follow(
  edit self,
  beat: Beat?,
  at: Size,
  foot: Foot,
  time: Time,
  predicted: Int,
  edit pulse: Pulse?,
) {
  known = beat else return
  if not known.leads(at) { return }
  spot = known.spots[at]
  if edit pulse is some(running) {
    lateness = running.hear(time - predicted)
    @habits.learn(spot, foot, lateness, running.period)
  } else {
    position = @habits.position(spot.division, spot.slot)
    pulse = Pulse.new(time - @habits.lean(foot), position, period_of(known.tempo), known.drift)
  }
}
