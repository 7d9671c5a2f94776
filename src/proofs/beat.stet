part of beat

// Spots are in the order of their keys.
pub spec fn key_of(beat: Int, slot: Int) -> Int { 8 * beat + slot }
pub spec fn Spot.key(self) -> Int { key_of(@beat, @slot) }

pub spec fn Spot.may_precede(self, next: Spot) -> Bool {
  @beat < next.beat or (@beat == next.beat and @division == next.division and @slot <= next.slot)
}

pub spec fn are_neighbors_in_order(spots: [Spot]) -> Bool {
  every at in 1..spots.size { spots[at - 1].may_precede(spots[at]) }
}

pub proof fn all_in_order(spots: [Spot]) {
  require are_neighbors_in_order(spots)
  claim every later in 0..spots.size {
    every at in 0..later { spots[at].may_precede(spots[later]) }
  }
}

pub spec fn count_before(spots: [Spot], key: Int) -> Int {
  decreases spots.size
  claim 0 <= result <= spots.size

  last = spots.last() else return 0
  count_before(spots[..spots.size - 1], key) + Int(last.key() < key)
}

// Spots that are in order are split in two by any key.
pub proof fn key_splits(spots: [Spot], key: Int) {
  require are_neighbors_in_order(spots)
  decreases spots.size
  claim every at in 0..spots.size { (at < count_before(spots, key)) == (spots[at].key() < key) }

  if spots.size > 0 { key_splits(spots[..spots.size - 1], key) }
}

pub spec fn count_on(spots: [Spot], key: Int) -> Int {
  decreases spots.size
  claim 0 <= result == count_before(spots, key + 1) - count_before(spots, key)
  claim (result >= 1) == any spot in spots { spot.key() == key }

  last = spots.last() else return 0
  count_on(spots[..spots.size - 1], key) + Int(last.key() == key)
}

pub spec fn low_bits(mask: u8, count: Int) -> u8 {
  require 0 <= count <= 8
  decreases count

  if count == 0 { return 0 }
  low_bits(mask, count - 1) | (u8(((mask >> (count - 1)) & 1) == 1) << (count - 1))
}

// Only its division's slots are struck, and only struck ones are crowded.
pub spec fn Figure.is_possible(self) -> Bool {
  low_bits(@struck, @division.slots) == @struck
    and low_bits(@crowded, @division.slots) == @crowded
    and every slot in 0..@division.slots {
      if @is_crowded(slot) { @is_struck(slot) }
    }
}

pub spec fn are_figures_of(figures: [Figure], spots: [Spot]) -> Bool {
  (every spot in spots {
    spot.beat < figures.size and figures[spot.beat].division == spot.division
  })
    and every beat in 0..figures.size {
      every slot in 0..8 {
        figures[beat].is_struck(slot) == (count_on(spots, key_of(beat, slot)) >= 1)
          and figures[beat].is_crowded(slot) == (count_on(spots, key_of(beat, slot)) >= 2)
      }
    }
}

proof fn figure_is_possible(figures: [Figure], spots: [Spot], beat: Int) {
  require are_figures_of(figures, spots), 0 <= beat < figures.size
  claim figures[beat].is_possible()

  figure = figures[beat]

  prove every slot in 0..8 {
    if figure.is_crowded(slot) { figure.is_struck(slot) }
  }

  // Neither mask has a bit above its division's slots.
  no_high_bits(figure.struck, figure.division.slots)
  no_high_bits(figure.crowded, figure.division.slots)
}

proof fn no_high_bits(mask: u8, count: Int) {
  require 0 <= count <= max_slots, every at in 0..8 { at < count or ((mask >> at) & 1) != 1 }
  claim low_bits(mask, count) == mask by { unfold low_bits(mask, count) 7 }
}
