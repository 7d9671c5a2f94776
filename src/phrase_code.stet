// The code for phrases, which loses nothing. It learns from each phrase, so they have to be read in
// the order that they were written.
//
// A phrase is its number of notes, and then each note's offset, foot and strength.
import ./numbers { NumberCode }
import ./phrase { Note, Phrase, max_notes }
import ./range_coder { Chance, Damaged, Decoder, Encoder }
import ./timeline { Offset }
import ./touch_code { Touch, TouchCode }

const gap_classes = 16

pub type PhraseCode {
  gap_noise: Int,  // how many low bits of a gap are too fine to learn
  size: NumberCode = NumberCode.new(5),
  is_tied: Chance = Chance.percent(3),
  pause: NumberCode = NumberCode.new(9),
  gaps: [NumberCode; gap_classes] = [NumberCode.new(4); gap_classes],  // by the gap before
  last_gap: Int = 0,
  touch: TouchCode = TouchCode.new(),
}

// `step` is the timeline's, in microseconds. Gaps are learned to about 4 ms.
pub fn PhraseCode.new(step: Int) -> PhraseCode {
  PhraseCode { gap_noise: u64(4_000 / step).bit_width() }
}

pub fn PhraseCode.put(edit self, edit encoder: Encoder, phrase: Phrase) {
  @size.put(edit encoder, phrase.notes.size - 1)
  for at, note in phrase.notes {
    @put_offset(edit encoder, note.offset, at)
    @touch.put(edit encoder, Touch { foot: note.foot, level: note.level })
  }
}

pub fn PhraseCode.get(edit self, edit decoder: Decoder) -> Phrase {
  size = @size.get(edit decoder) + 1
  if size > max_notes { fail Damaged {} }

  var notes = List<Note>()
  for at in 0..size {
    offset = @get_offset(edit decoder, at)
    touch = @touch.get(edit decoder)
    notes.push(Note { foot: touch.foot, level: touch.level, offset })
  }

  Phrase { notes, beat: none }
}

fn PhraseCode.put_offset(edit self, edit encoder: Encoder, offset: Offset, at: Int) {
  encoder.put(edit @is_tied, offset is :tied)
  :steps(steps) = offset else return
  if at == 0 {
    @pause.put(edit encoder, steps, @gap_noise)
  } else {
    @gaps[@gap_class()].put(edit encoder, steps, @gap_noise)
    @last_gap = steps
  }
}

fn PhraseCode.get_offset(edit self, edit decoder: Decoder, at: Int) -> Offset {
  if decoder.get(edit @is_tied) { return :tied }
  if at == 0 { return :steps(@pause.get(edit decoder, @gap_noise)) }
  @last_gap = @gaps[@gap_class()].get(edit decoder, @gap_noise)
  :steps(@last_gap)
}

// Sorts the last gap by its length, with two classes to each doubling.
fn PhraseCode.gap_class(self) -> Int {
  coarse = @last_gap >> @gap_noise
  dropped = max(u64(coarse).bit_width() - 2, 0)
  min(2 * dropped + (coarse >> dropped), gap_classes - 1)
}
