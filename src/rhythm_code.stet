// The code for a beat description: its tempo, drift and cycle, and then a figure for each beat.
// Dancers repeat their steps, so a figure is often just "the same as a cycle ago".
import ./beat {
  Beat, Cycle, Division, Drift, Figure, Spot, Tempo, division_count, figures_of, max_slots,
}
import ./numbers { NumberCode }
import ./phrase { max_notes }
import ./range_coder { Chance, Damaged, Decoder, Encoder }

pub type RhythmCode {
  pub readonly last_tempo: Tempo = 92,  // 120 beats a minute
  tempo_change: NumberCode = NumberCode.new(3),
  drift: NumberCode = NumberCode.new(1),
  cycle: NumberCode = NumberCode.new(2),
  beat_count: NumberCode = NumberCode.new(4),

  // By whether each of the last two figures was a repeat.
  is_repeat: [Chance; 4] = [
    Chance.percent(40),
    Chance.percent(70),
    Chance.percent(60),
    Chance.percent(85),
  ],

  // By the last figure's division. The divisions are asked about in turn.
  is_division: [[Chance; division_count]; division_count] =
    [[Chance.percent(30); division_count]; division_count],

  // By the division, and then by the slots so far, under a leading 1.
  is_struck: [[Chance; 1 << max_slots]; division_count] =
    [[Chance.percent(80); 1 << max_slots]; division_count],
  has_crowd: Chance = Chance.percent(10),
  is_crowded: [Chance; max_slots] = [Chance.percent(40); max_slots],
  crowd_size: NumberCode = NumberCode.new(0),
}

pub fn RhythmCode.new() -> RhythmCode { RhythmCode {} }

pub fn RhythmCode.put(edit self, edit encoder: Encoder, beat: Beat) {
  figures = figures_of(beat.spots)
  @tempo_change.put_signed(edit encoder, beat.tempo - @last_tempo)
  @last_tempo = beat.tempo
  @drift.put(edit encoder, Int(beat.drift))
  @cycle.put(edit encoder, beat.cycle - 1)
  @beat_count.put(edit encoder, figures.size - 1)

  var repeats = 1, last = Division.whole
  for at, figure in figures {
    is_repeat = figures.get(at - beat.cycle) == figure
    if at >= beat.cycle {
      encoder.put(edit @is_repeat[repeats], is_repeat)
      repeats = (2 * repeats + Int(is_repeat)) % 4
    }

    if not is_repeat { @put_figure(edit encoder, figure, last) }
    last = figure.division
  }

  var start = 0
  for end in 1..=beat.spots.size {
    if end < beat.spots.size and not beat.leads(end) { continue }
    if end - start > 1 { @crowd_size.put(edit encoder, end - start - 2) }
    start = end
  }
}

pub fn RhythmCode.get(edit self, edit decoder: Decoder) -> Beat {
  @last_tempo = Tempo.of(@last_tempo + @tempo_change.get_signed(edit decoder)) else fail Damaged {}
  drift = Drift.all.get(@drift.get(edit decoder)) else fail Damaged {}
  cycle = Cycle.of(@cycle.get(edit decoder) + 1) else fail Damaged {}
  last_beat = u16.of(@beat_count.get(edit decoder)) else fail Damaged {}

  var figures = List<Figure>(), repeats = 1, last = Division.whole
  for at in 0..=Int(last_beat) {
    var is_repeat = false
    if at >= cycle {
      is_repeat = decoder.get(edit @is_repeat[repeats])
      repeats = (2 * repeats + Int(is_repeat)) % 4
    }

    figure = if is_repeat { figures[at - cycle] } else { @get_figure(edit decoder, last) }
    last = figure.division
    figures.push(figure)
  }

  if figures[0].struck == 0 { fail Damaged {} }
  Beat { tempo: @last_tempo, drift, cycle, spots: @get_spots(edit decoder, figures) }
}

fn RhythmCode.get_spots(edit self, edit decoder: Decoder, figures: [Figure]) -> List<Spot> {
  var spots = List<Spot>()
  for at, figure in figures {
    for slot in 0..figure.division.slots {
      if not figure.is_struck(slot) { continue }
      count = if figure.is_crowded(slot) { @crowd_size.get(edit decoder) + 2 } else { 1 }
      if spots.size + count > max_notes { fail Damaged {} }
      spots.grow_by(count, Spot { beat: u16(at), division: figure.division, slot: u8(slot) })
    }
  }

  spots
}

fn RhythmCode.put_figure(edit self, edit encoder: Encoder, figure: Figure, last: Division) {
  number = Int(figure.division)
  for asked in 0..min(number + 1, division_count - 1) {
    encoder.put(edit @is_division[Int(last)][asked], asked == number)
  }

  var so_far = 1
  for slot in 0..figure.division.slots {
    encoder.put(edit @is_struck[number][so_far], figure.is_struck(slot))
    so_far = 2 * so_far + Int(figure.is_struck(slot))
  }

  encoder.put(edit @has_crowd, figure.crowded != 0)
  if figure.crowded == 0 { return }
  for slot in 0..figure.division.slots {
    if figure.is_struck(slot) { encoder.put(edit @is_crowded[slot], figure.is_crowded(slot)) }
  }
}

fn RhythmCode.get_figure(edit self, edit decoder: Decoder, last: Division) -> Figure {
  var number = 0
  while number < division_count - 1 and not decoder.get(edit @is_division[Int(last)][number]) {
    number += 1
  }

  var figure = Figure { division: Division.all[number] }, so_far = 1
  for slot in 0..figure.division.slots {
    is_struck = decoder.get(edit @is_struck[number][so_far])
    figure.struck |= u8(is_struck) << slot
    so_far = 2 * so_far + Int(is_struck)
  }

  if not decoder.get(edit @has_crowd) { return figure }
  for slot in 0..figure.division.slots {
    if figure.is_struck(slot) {
      figure.crowded |= u8(decoder.get(edit @is_crowded[slot])) << slot
    }
  }

  figure
}
