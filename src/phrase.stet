// A phrase as the notebook describes it, with its times and strengths already rounded.
import ./beat { Beat }
import ./strength { Level }
import ./strikes { Foot, Strike }
import ./timeline { Offset }

pub const max_notes = 192

// A longer pause than this ends a phrase, in microseconds.
const longest_rest = 1_500_000

// The offset is from the beat if the note leads its spot, and otherwise from the note before.
pub data Note { foot: Foot, level: Level, offset: Offset }

// A phrase with no beat is in free timing.
pub data Phrase { notes: List<Note>, beat: Beat? }
  where 1 <= notes.size <= max_notes and (beat?.spots.size else notes.size) == notes.size

pub spec fn have_codes(notes: [Note], beat: Beat?) -> Bool {
  every at, note in notes {
    note.offset.has_code(
      may_be_early: beat is some(known) and 0 < at < known.spots.size and known.leads(at)
    )
  }
}

// How many of these strikes are in their first phrase. A run that's too long for one is cut at the
// widest gap in the later half of what would fit.
pub fn first_size(strikes: [Strike]) -> Size {
  var cut = max_notes, widest = 0
  for at in 1..min(strikes.size, max_notes + 1) {
    gap = strikes[at].time - strikes[at - 1].time
    if gap > longest_rest { return at }
    if at >= max_notes / 2 and gap >= widest { (cut, widest) = (at, gap) }
  }

  if strikes.size <= max_notes { strikes.size } else { cut }
}
