// The code for a beat description: its tempo, drift and cycle, and then a figure for each beat.
// Dancers repeat their steps, so a figure is often just "the same as a cycle ago".
part proofs/rhythm_code

import ./beat {
  all_in_order, are_figures_of, are_neighbors_in_order, count_before, count_on, key_of, key_splits,
  low_bits, Beat, Cycle, Division, Drift, Figure, Spot, Tempo, division_count, max_slots,
}
import ./numbers { NumberCode }
import ./phrase { max_notes }
import ./range_coder { Chance, Damaged, Decoder, Encoder, Span }

pub type RhythmCode {
  pub readonly last_tempo: Tempo = 92,  // 120 beats a minute
  tempo_change: NumberCode = NumberCode.new(3),
  drift: NumberCode = NumberCode.new(1),
  cycle: NumberCode = NumberCode.new(2),
  beat_count: NumberCode = NumberCode.new(4),

  // By whether each of the last two figures was a repeat.
  is_repeat: [Chance; 4] = [
    Chance.percent(40),
    Chance.percent(70),
    Chance.percent(60),
    Chance.percent(85),
  ],

  // By the last figure's division. The divisions are asked about in turn.
  is_division: [[Chance; division_count]; division_count] =
    [[Chance.percent(30); division_count]; division_count],

  // By the division, and then by the slots so far, under a leading 1.
  is_struck: [[Chance; 1 << max_slots]; division_count] =
    [[Chance.percent(80); 1 << max_slots]; division_count],
  has_crowd: Chance = Chance.percent(10),
  is_crowded: [Chance; max_slots] = [Chance.percent(40); max_slots],
  crowd_size: NumberCode = NumberCode.new(0),
}

pub fn RhythmCode.new() -> RhythmCode { RhythmCode {} }

pub fn RhythmCode.put(edit self, edit encoder: Encoder, beat: Beat) {
  spec whole = (old self).sent((old encoder).span(), beat)
  claim (self, encoder.span()) == whole

  figures = beat.figures()
  @tempo_change.put_signed(edit encoder, beat.tempo - @last_tempo)
  @last_tempo = beat.tempo
  @drift.put(edit encoder, Int(beat.drift))
  @cycle.put(edit encoder, beat.cycle - 1)
  @beat_count.put(edit encoder, figures.size - 1)

  var repeats = 1, last = Division.whole
  for at, figure in figures {
    invariant 0 <= repeats < 4 and @figures_sent(encoder.span(), beat, at, repeats, last) == whole

    is_repeat = figures.get(at - beat.cycle) == figure
    if at >= beat.cycle {
      encoder.put(edit @is_repeat[repeats], is_repeat)
      repeats = (2 * repeats + Int(is_repeat)) % 4
    }

    if not is_repeat { @put_figure(edit encoder, figure, last) }
    last = figure.division
  }

  var start = 0
  for end in 1..beat.spots.size + 1 {
    invariant 0 <= start < end and @crowds_sent(encoder.span(), beat.spots, start) == whole
    invariant (start < beat.spots.size or end > beat.spots.size)
      and every at in start..min(end, beat.spots.size) { beat.spots[at] == beat.spots[start] }
    invariant end <= beat.spots.size or start == beat.spots.size

    if end < beat.spots.size and not beat.leads(end) { continue }
    proof crowd_ends(beat.spots, start, end)
    if end - start > 1 { @crowd_size.put(edit encoder, end - start - 2) }
    start = end
  }
}

pub fn RhythmCode.get(edit self, edit decoder: Decoder) -> Beat {
  claim never panics
  claim every beat: Beat {
    whole = (old self).sent((old decoder).span(), beat)
    if beat.spots.size <= max_notes and (old decoder).leads_to(whole.1) {
      succeeds and result == beat and (self, decoder.span()) == whole
    }
  }

  @last_tempo = Tempo.of(@last_tempo + @tempo_change.get_signed(edit decoder)) else fail Damaged {}
  drift = Drift.all.get(@drift.get(edit decoder)) else fail Damaged {}
  cycle = Cycle.of(@cycle.get(edit decoder) + 1) else fail Damaged {}
  last_beat = u16.of(@beat_count.get(edit decoder)) else fail Damaged {}

  var figures = List<Figure>(), repeats = 1, last = Division.whole
  for at in 0..Int(last_beat) + 1 {
    invariant 0 <= repeats < 4 and figures.size == at
    invariant every beat: Beat {
      whole = (old self).sent((old decoder).span(), beat)
      if beat.spots.size <= max_notes and (old decoder).leads_to(whole.1) {
        (@last_tempo, drift, cycle) == (beat.tempo, beat.drift, beat.cycle)
          and beat.figures().size == last_beat + 1
          and figures == beat.figures()[..at]
          and @figures_sent(decoder.span(), beat, at, repeats, last) == whole
      }
    }

    var is_repeat = false
    if at >= cycle {
      is_repeat = decoder.get(edit @is_repeat[repeats])
      repeats = (2 * repeats + Int(is_repeat)) % 4
    }

    figure = if is_repeat { figures[at - cycle] } else { @get_figure(edit decoder, last) }
    last = figure.division
    figures.push(figure)
  }

  spots = @get_spots(edit decoder, figures)
  if spots.first()?.beat != 0 { fail Damaged {} }
  Beat { tempo: @last_tempo, drift, cycle, spots }
}

fn RhythmCode.get_spots(edit self, edit decoder: Decoder, figures: [Figure]) -> List<Spot> {
  require figures.size <= 1 << 16
  claim never panics
  claim if succeeds { are_neighbors_in_order(result) }
  claim every sent: List<Spot> {
    whole = (old self).crowds_sent((old decoder).span(), sent, 0)
    if are_spots_of(sent, figures) and (old decoder).leads_to(whole.1) {
      succeeds and result == sent and (self, decoder.span()) == whole
    }
  }

  var spots = List<Spot>()
  for at, figure in figures {
    invariant every sent: List<Spot> {
      whole = (old self).crowds_sent((old decoder).span(), sent, 0)
      if are_spots_of(sent, figures) and (old decoder).leads_to(whole.1) {
        spots == sent[..count_before(sent, key_of(at, 0))]
          and @crowds_sent(decoder.span(), sent, spots.size) == whole
      }
    }

    for slot in 0..figure.division.slots {
      invariant every sent: List<Spot> {
        whole = (old self).crowds_sent((old decoder).span(), sent, 0)
        if are_spots_of(sent, figures) and (old decoder).leads_to(whole.1) {
          spots == sent[..count_before(sent, key_of(at, slot))]
            and @crowds_sent(decoder.span(), sent, spots.size) == whole
        }
      }

      prove every sent: List<Spot> {
        if are_spots_of(sent, figures) { is_next_crowd(sent, figure, at, slot) }
      } by {
        next_crowd(sent, figures, at, slot)
      }

      if not figure.is_struck(slot) { continue }
      count = if figure.is_crowded(slot) { @crowd_size.get(edit decoder) + 2 } else { 1 }
      if spots.size + count > max_notes { fail Damaged {} }
      spots.grow_by(count, Spot { beat: u16(at), division: figure.division, slot: u8(slot) })
    }
  }

  spots
}

fn RhythmCode.put_figure(edit self, edit encoder: Encoder, figure: Figure, last: Division) {
  spec whole = (old self).figure_sent((old encoder).span(), figure, last, 0)
  claim (self, encoder.span()) == whole

  number = Int(figure.division)
  for asked in 0..min(number + 1, division_count - 1) {
    invariant @figure_sent(encoder.span(), figure, last, asked) == whole

    encoder.put(edit @is_division[Int(last)][asked], asked == number)
  }

  var so_far = 1
  for slot in 0..figure.division.slots {
    invariant 1 <= so_far < 2 << slot
      and @struck_sent(encoder.span(), figure, slot, so_far) == whole

    encoder.put(edit @is_struck[number][so_far], figure.is_struck(slot))
    so_far = 2 * so_far + Int(figure.is_struck(slot))
  }

  encoder.put(edit @has_crowd, figure.crowded != 0)
  if figure.crowded == 0 { return }
  for slot in 0..figure.division.slots {
    invariant @crowded_sent(encoder.span(), figure, slot) == whole

    if figure.is_struck(slot) { encoder.put(edit @is_crowded[slot], figure.is_crowded(slot)) }
  }
}

fn RhythmCode.get_figure(edit self, edit decoder: Decoder, last: Division) -> Figure {
  claim never panics
  claim every sent: Figure {
    whole = (old self).figure_sent((old decoder).span(), sent, last, 0)
    if sent.is_possible() and (old decoder).leads_to(whole.1) {
      succeeds and result == sent and (self, decoder.span()) == whole
    }
  }

  var number = 0
  while number < division_count - 1 {
    invariant every sent: Figure {
      whole = (old self).figure_sent((old decoder).span(), sent, last, 0)
      if sent.is_possible() and (old decoder).leads_to(whole.1) {
        number <= Int(sent.division) and @figure_sent(decoder.span(), sent, last, number) == whole
      }
    }

    if decoder.get(edit @is_division[Int(last)][number]) { break }
    number += 1
  }

  var figure = Figure { division: Division.all[number] }, so_far = 1
  for slot in 0..figure.division.slots {
    invariant 1 <= so_far < 2 << slot
    invariant every sent: Figure {
      whole = (old self).figure_sent((old decoder).span(), sent, last, 0)
      if sent.is_possible() and (old decoder).leads_to(whole.1) {
        figure == Figure { ..sent, struck: low_bits(sent.struck, slot), crowded: 0 }
          and @struck_sent(decoder.span(), sent, slot, so_far) == whole
      }
    }

    is_struck = decoder.get(edit @is_struck[number][so_far])
    figure.struck |= u8(is_struck) << slot
    so_far = 2 * so_far + Int(is_struck)
  }

  if not decoder.get(edit @has_crowd) { return figure }
  for slot in 0..figure.division.slots {
    invariant every sent: Figure {
      whole = (old self).figure_sent((old decoder).span(), sent, last, 0)
      if sent.is_possible() and (old decoder).leads_to(whole.1) {
        figure == Figure { ..sent, crowded: low_bits(sent.crowded, slot) }
          and @crowded_sent(decoder.span(), sent, slot) == whole
      }
    }

    if figure.is_struck(slot) {
      figure.crowded |= u8(decoder.get(edit @is_crowded[slot])) << slot
    }
  }

  figure
}
