// The code for phrases, which loses nothing. It learns from each phrase, so they have to be read in
// the order that they were written.
//
// A phrase is its beat description, or else its number of notes, and then each note's offset, foot
// and strength.
part proofs/phrase_code

import ./beat { Beat, max_cycle, max_slots }
import ./numbers { NumberCode }
import ./phrase { Note, Phrase, have_codes, max_notes }
import ./range_coder { Chance, Damaged, Decoder, Encoder, Span }
import ./rhythm_code { RhythmCode }
import ./timing_code { Role, TimingCode }
import ./touch_code { Echo, Stress, Touch, TouchCode, echo_after }

pub type PhraseCode {
  has_beat: Chance = Chance.percent(50),
  free_size: NumberCode = NumberCode.new(4),
  pub readonly rhythm: RhythmCode = RhythmCode.new(),
  pub readonly timing: TimingCode,
  touch: TouchCode = TouchCode.new(),
}

// `step` is the timeline's, in microseconds.
pub fn PhraseCode.new(step: Int) -> PhraseCode {
  require step >= 1
  claim never panics

  PhraseCode { timing: TimingCode.new(step) }
}

pub fn PhraseCode.put(edit self, edit encoder: Encoder, phrase: Phrase) {
  proved require have_codes(phrase.notes, phrase.beat)
  spec whole = (old self).sent((old encoder).span(), phrase)
  claim (self, encoder.span()) == whole

  encoder.put(edit @has_beat, phrase.beat is not none)
  if phrase.beat is some(beat) {
    @rhythm.put(edit encoder, beat)
  } else {
    @free_size.put(edit encoder, phrase.notes.size - 1)
  }

  var echoes = no_echoes
  for at, note in phrase.notes {
    invariant @notes_sent(encoder.span(), phrase, at, echoes) == whole

    cue = cue_for(phrase.beat, at)
    touch = Touch { foot: note.foot, level: note.level }
    @timing.put(edit encoder, note.offset, cue.role)
    @touch.put(edit encoder, touch, cue.stress, echoes[cue.echo])
    if cue.stress != :unknown { echoes[cue.echo] = echo_after(echoes[cue.echo], touch) }
  }
}

pub fn PhraseCode.get(edit self, edit decoder: Decoder) -> Phrase {
  claim never panics
  claim if succeeds { have_codes(result.notes, result.beat) }
  claim every phrase: Phrase {
    whole = (old self).sent((old decoder).span(), phrase)
    if (old decoder).leads_to(whole.1) {
      succeeds and result == phrase and (self, decoder.span()) == whole
    }
  }

  beat: Beat? = if decoder.get(edit @has_beat) { @rhythm.get(edit decoder) } else { none }
  size = beat?.spots.size else (@free_size.get(edit decoder) + 1)
  if size > max_notes { fail Damaged {} }

  var notes = List<Note>(), echoes = no_echoes
  notes.reserve(size)
  for at in 0..size {
    invariant notes.size == at, have_codes(notes, beat)
    invariant every phrase: Phrase {
      whole = (old self).sent((old decoder).span(), phrase)
      if (old decoder).leads_to(whole.1) {
        beat == phrase.beat
          and size == phrase.notes.size
          and notes == phrase.notes[..at]
          and @notes_sent(decoder.span(), phrase, at, echoes) == whole
      }
    }

    cue = cue_for(beat, at)
    offset = @timing.get(edit decoder, cue.role)
    touch = @touch.get(edit decoder, cue.stress, echoes[cue.echo])
    if cue.stress != :unknown { echoes[cue.echo] = echo_after(echoes[cue.echo], touch) }
    notes.push(Note { foot: touch.foot, level: touch.level, offset })
  }

  Phrase { notes, beat }
}

// Each slot of a cycle has an echo for its leading strike, and one for any that trail it.
type Echoes = [Echo?; 2 * max_cycle * max_slots]
const no_echoes: Echoes = [none; 2 * max_cycle * max_slots]

// What both sides know about a note before it's coded. `echo` is a position among the echoes.
type Cue { role: Role, stress: Stress, echo: Size }

inline fn cue_for(beat: Beat?, at: Size) -> Cue {
  require at < (beat?.spots.size else max_notes)
  claim never panics

  known = beat
    else return Cue { role: if at == 0 { :opening } else { :free }, stress: :unknown, echo: 0 }

  spot = known.spots[at]
  leads = known.leads(at)
  Cue {
    role: if at == 0 { :opening } else if leads { :leading } else { :trailing },
    stress: if spot.slot == 0 { :on_beat } else { :off_beat },
    echo: 2 * (Int(spot.beat % u16(known.cycle)) * max_slots + spot.slot) + Int(leads),
  }
}
