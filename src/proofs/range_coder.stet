part of range_coder

// A byte and then copies of another, which are `count` in all.
spec fn run_of(first: Int, rest: Int, count: Int) -> [u8] {
  if count <= 0 { [] } else { [u8.wrap(first)] + repeated_byte(u8.wrap(rest), count - 1) }
}

// All the bytes that have left `low`, before any carry is added to them.
spec fn LowEnd.front(self) -> [u8] { @drained + @bytes + run_of(@held, 0xff, @held_count) }

spec fn LowEnd.span(self, range: Int) -> Span {
  Span { low: big_endian(@front()) * (1 << 32) + @low, range, shifts: @shifts }
}

// A carry is at most 1, and only comes when the held byte can take it.
spec fn LowEnd.has_room_for(self, range: Int) -> Bool {
  0 <= @low
    and 0 <= @held <= 0xff
    and 0 <= @held_count
    and @shifts == @front().size
    and @low + range <= if @held_count == 0 or @held == 0xff { 1 << 32 } else { 1 << 33 }
}

proof fn carry_crosses(before: [u8], held: Int, count: Int) {
  require 0 <= held < 0xff, count >= 1
  decreases count
  claim big_endian(before + run_of(held + 1, 0, count))
    == big_endian(before + run_of(held, 0xff, count)) + 1

  if count > 1 { carry_crosses(before, held, count - 1) }
}

proof fn a_byte_outweighs_any_range(short: Span, long: Span) {
  require 0 <= short.shifts < long.shifts, short.range >= top, 0 < long.range < 1 << 32
  decreases long.shifts
  claim short.range * pow256(long.shifts) > long.range * pow256(short.shifts)

  if long.shifts > short.shifts + 1 {
    a_byte_outweighs_any_range(short, Span { ..long, shifts: long.shifts - 1 })
  }
}

pub proof fn fewer_bits_is_transitive(a: Span, b: Span, c: Span) {
  about a.has_fewer_bits_than(b), b.has_fewer_bits_than(c)
  claim if a.has_fewer_bits_than(b) and b.has_fewer_bits_than(c) { a.has_fewer_bits_than(c) }
}
