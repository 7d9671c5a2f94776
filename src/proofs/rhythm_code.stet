part of rhythm_code

// The code and the span after a beat has been written. Each function below finishes the job from
// some point on, so that a loop's invariant can say that what's left leads to the same end.
pub spec fn RhythmCode.sent(self, span: Span, beat: Beat) -> (RhythmCode, Span) {
  opaque

  claim result.1.is_within(span)

  var next = self, so_far = span
  (next.tempo_change, so_far) = @tempo_change.signed_sent(so_far, beat.tempo - @last_tempo, 0)
  next.last_tempo = beat.tempo
  (next.drift, so_far) = @drift.sent(so_far, Int(beat.drift), 0)
  (next.cycle, so_far) = @cycle.sent(so_far, beat.cycle - 1, 0)
  (next.beat_count, so_far) = @beat_count.sent(so_far, beat.figures().size - 1, 0)
  next.figures_sent(so_far, beat, 0, 1, :whole)
}

spec fn RhythmCode.figures_sent(
  self,
  span: Span,
  beat: Beat,
  at: Size,
  repeats: Int,
  last: Division,
) -> (RhythmCode, Span) {
  require 0 <= repeats < 4
  decreases beat.figures().size - at
  claim result.1.is_within(span)

  figures = beat.figures()
  if at >= figures.size { return @crowds_sent(span, beat.spots, 0) }
  is_repeat = at >= beat.cycle and figures[at - beat.cycle] == figures[at]
  var next = self, so_far = span, next_repeats = repeats
  if at >= beat.cycle {
    so_far = span.after(@is_repeat[repeats], is_repeat)
    next.is_repeat[repeats] = @is_repeat[repeats].after(is_repeat)
    next_repeats = (2 * repeats + Int(is_repeat)) % 4
  }

  if not is_repeat {
    (next, so_far) = next.figure_sent(so_far, figures[at], last, 0)
  }

  next.figures_sent(so_far, beat, at + 1, next_repeats, figures[at].division)
}

// One figure, from the division that's asked about next.
spec fn RhythmCode.figure_sent(
  self,
  span: Span,
  figure: Figure,
  last: Division,
  asked: Size,
) -> (RhythmCode, Span) {
  decreases division_count - asked
  claim result.1.is_within(span)

  number = Int(figure.division)
  if asked > number or asked >= division_count - 1 { return @struck_sent(span, figure, 0, 1) }
  var next = self
  chance = @is_division[Int(last)][asked]
  next.is_division[Int(last)][asked] = chance.after(asked == number)
  next.figure_sent(span.after(chance, asked == number), figure, last, asked + 1)
}

spec fn RhythmCode.struck_sent(
  self,
  span: Span,
  figure: Figure,
  slot: Size,
  so_far: Int,
) -> (RhythmCode, Span) {
  require slot <= figure.division.slots, 1 <= so_far < 2 << slot
  decreases max_slots - slot
  claim result.1.is_within(span)

  var next = self
  if slot == figure.division.slots {
    has_crowd = figure.crowded != 0
    next.has_crowd = @has_crowd.after(has_crowd)
    rest = span.after(@has_crowd, has_crowd)
    return if has_crowd { next.crowded_sent(rest, figure, 0) } else { (next, rest) }
  }

  bit = figure.is_struck(slot)
  chance = @is_struck[Int(figure.division)][so_far]
  next.is_struck[Int(figure.division)][so_far] = chance.after(bit)
  next.struck_sent(span.after(chance, bit), figure, slot + 1, 2 * so_far + Int(bit))
}

spec fn RhythmCode.crowded_sent(
  self,
  span: Span,
  figure: Figure,
  slot: Size,
) -> (RhythmCode, Span) {
  decreases max_slots - slot
  claim result.1.is_within(span)

  if slot >= figure.division.slots { return (self, span) }
  if not figure.is_struck(slot) { return @crowded_sent(span, figure, slot + 1) }
  var next = self
  bit = figure.is_crowded(slot)
  next.is_crowded[slot] = @is_crowded[slot].after(bit)
  next.crowded_sent(span.after(@is_crowded[slot], bit), figure, slot + 1)
}

// The size of each crowd, from the spot at `start`.
spec fn RhythmCode.crowds_sent(self, span: Span, spots: [Spot], start: Int) -> (RhythmCode, Span) {
  require start >= 0
  decreases spots.size - start
  claim result.1.is_within(span)
  claim result.0.last_tempo == @last_tempo

  if start >= spots.size { return (self, span) }
  count = count_before(spots, spots[start].key() + 1) - start
  if count < 2 { return @crowds_sent(span, spots, start + 1) }
  if count >= 1 << 60 { return (self, Span.empty()) }
  (crowd_size, so_far) = @crowd_size.sent(span, count - 2, 0)
  RhythmCode { ..self, crowd_size }.crowds_sent(so_far, spots, start + count)
}

proof fn crowd_ends(spots: [Spot], start: Int, end: Int) {
  require are_neighbors_in_order(spots), 0 <= start < end <= spots.size
  require spots[end - 1] == spots[start], end == spots.size or spots[end] != spots[start]
  claim count_before(spots, spots[start].key() + 1) == end
}

spec fn are_spots_of(spots: [Spot], figures: [Figure]) -> Bool {
  spots.size <= max_notes and are_neighbors_in_order(spots) and are_figures_of(figures, spots)
}

// What a figure says about one slot is true of the spots that come next.
spec fn is_next_crowd(spots: [Spot], figure: Figure, beat: Int, slot: Int) -> Bool {
  require 0 <= slot < max_slots

  start = count_before(spots, key_of(beat, slot))
  end = count_before(spots, key_of(beat, slot) + 1)
  start <= end
    and figure.is_struck(slot) == (end - start >= 1)
    and figure.is_crowded(slot) == (end - start >= 2)
    and every at in start..end {
      spots[at].beat == beat and spots[at].slot == slot and spots[at].division == figure.division
    }
}

proof fn next_crowd(spots: [Spot], figures: [Figure], beat: Int, slot: Int) {
  require are_spots_of(spots, figures), 0 <= beat < figures.size, 0 <= slot < max_slots
  claim is_next_crowd(spots, figures[beat], beat, slot)

  key_splits(spots, key_of(beat, slot))
  key_splits(spots, key_of(beat, slot) + 1)
}
