// Turns strikes into phrases, and phrases back into strikes. Both directions predict only from
// restored times, so they stay in step and rounding errors never add up.
import ./phrase { Note, Phrase }
import ./range_coder { Damaged }
import ./strength
import ./strikes { Strike }
import ./timeline { Precision, Timeline }

pub type Performer {
  pub readonly timeline: Timeline,
  last_logged: Int = -1,  // the true time of the last strike that was described
}

pub fn Performer.new(precision: Precision) -> Performer {
  Performer { timeline: Timeline.new(precision) }
}

pub fn Performer.describe(edit self, strikes: [Strike]) -> Phrase {
  var notes = List<Note>()
  for strike in strikes {
    predicted = @timeline.previous()
    offset = @timeline.measure(strike.time, @last_logged, predicted)
    _ = @timeline.place(offset, predicted) else panic("a measured offset is in range")
    @last_logged = strike.time
    notes.push(Note { foot: strike.foot, level: strength.to_level(strike.strength), offset })
  }

  Phrase { notes }
}

pub fn Performer.perform(edit self, phrase: Phrase, edit strikes: List<Strike>) {
  for note in phrase.notes {
    time = @timeline.place(note.offset, @timeline.previous()) else fail Damaged {}
    strikes.push(Strike { time, foot: note.foot, strength: strength.from_level(note.level) })
  }
}
