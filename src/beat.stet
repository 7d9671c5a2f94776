// A beat description: a tempo that may drift, and the place of each strike in its beats.
part proofs/beat

// A position within a beat is counted in these parts of it.
pub const whole_beat = 65536
pub const max_slots = 6

// How one beat is subdivided. Swung eighths are apart from straight ones, as a dancer has both.
pub table Division | slots: Int {
  whole            | 1
  eighths          | 2
  swung            | 2
  triplets         | 3
  sixteenths       | 4
  sextuplets       | 6
}

pub const division_count = 6

// Where a slot is taken to be, until the dancer shows otherwise.
pub fn Division.nominal(self, slot: Int) -> Int {
  if self == :swung { slot * whole_beat * 3 / 5 } else { slot * whole_beat / @slots }
}

// How closely the beat follows the dancer. When a strike is early or late, the beat moves by
// `shift` 1024ths of that, and its length changes by `stretch` 1024ths.
pub table Drift | shift: Int | stretch: Int {
  steady        | 64         | 4
  drifting      | 208        | 28
  loose         | 352        | 72
  rubato        | 640        | 192
}

// Tempos are 1% apart, from 300 beats a minute down to 40.
pub const tempo_count = 204
pub type Tempo = Int where 0 <= it < tempo_count

pub type Period = Int where 200_000 <= it <= 1_600_000

const periods: List<Period> = list_periods()

fn list_periods() -> List<Period> {
  var list = List<Period>(), period = 200_000
  for _ in 0..tempo_count {
    list.push(period)
    period += period / 100
  }

  list
}

// The length of a beat, in microseconds.
pub fn period_of(tempo: Tempo) -> Period { periods[tempo] }

pub fn nearest_tempo(period: Int) -> Tempo {
  periods[..tempo_count - 1].partition_point(shorter => shorter + shorter / 200 < period)
}

// `beat` counts from the start of the phrase.
pub data Spot { beat: u16, division: Division, slot: u8 } where slot < division.slots

// The steps repeat about every so many beats, as they do in a bar.
pub const max_cycle = 8
pub type Cycle = Int where 1 <= it <= max_cycle

// There's a spot for each strike. Strikes may share one, as in a flam or a jump.
pub data Beat { tempo: Tempo, drift: Drift, cycle: Cycle, spots: List<Spot> }
  where are_in_order(spots)

fn are_in_order(spots: [Spot]) -> Bool {
  claim result == (spots.size > 0 and spots[0].beat == 0 and are_neighbors_in_order(spots))

  first = spots.first() else return false
  for at in 1..spots.size {
    (before, spot) = (spots[at - 1], spots[at])
    is_later_in_beat =
      spot.beat == before.beat and spot.division == before.division and spot.slot >= before.slot
    if not (spot.beat > before.beat or is_later_in_beat) { return false }
  }

  first.beat == 0
}

// Whether this strike is the first on its spot. Others are timed from the strike before them.
pub fn Beat.leads(self, at: Size) -> Bool { at == 0 or @spots[at] != @spots[at - 1] }

// One beat's rhythm, with a bit for each slot that's struck, and one for each that's struck more
// than once. A rest is a whole beat that isn't struck.
pub data Figure { division: Division = :whole, struck: u8 = 0, crowded: u8 = 0 }

type Bit = Int where 0 <= it < 8

pub fn Figure.is_struck(self, slot: Bit) -> Bool { ((@struck >> slot) & 1) == 1 }
pub fn Figure.is_crowded(self, slot: Bit) -> Bool { ((@crowded >> slot) & 1) == 1 }

pub fn Beat.figures(self) -> List<Figure> {
  claim never panics
  claim result.size == @spots[@spots.size - 1].beat + 1 and are_figures_of(result, @spots)
  claim every at in 0..result.size { result[at].is_possible() } by {
    figure_is_possible(result, @spots, at)
  }

  figures_of(@spots)
}

pub fn figures_of(spots: [Spot]) -> List<Figure> {
  claim if spots.size > 0 and are_neighbors_in_order(spots) {
    result.size == spots[spots.size - 1].beat + 1 and are_figures_of(result, spots)
  }

  last = spots.last() else return []
  var figures = List.filled(Int(last.beat) + 1, Figure {})
  proof if are_neighbors_in_order(spots) { all_in_order(spots) }
  for at, spot in spots {
    invariant if are_neighbors_in_order(spots) { are_figures_of(figures, spots[..at]) }

    edit figure = figures[spot.beat]
    bit = u8(1) << spot.slot
    figure.division = spot.division
    figure.crowded |= figure.struck & bit
    figure.struck |= bit
  }

  figures
}
