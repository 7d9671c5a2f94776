// A binary range coder, whose probabilities adapt to what it codes. A likely bit takes a small
// fraction of a bit. Carries are handled as they are in LZMA.
part proofs/range_coder

// The bytes can't have been written by this program.
pub data Damaged {}

Damaged is Shown {
  fn text(self) -> LogLine { "the notebook is damaged" }
}

const top = 1 << 24

pub const max_width = 60
pub type Width = Int where 0 <= it <= max_width
pub type Magnitude = Int where 0 <= it < 1 << max_width

// A Chance is the average of the bits that it has seen, and later of about this many recent ones.
const memory = 120
const rates: List<Int> = List.filled_by(memory + 1, seen => 65536 / (seen + 2))

// Keeps both outcomes possible, and bounds how many bits one byte can stand for.
const margin = 32

pub type Chance {
  of_one: u16 = 32768,  // out of 65536
  seen: u16 = 0,
}
  claim margin <= @of_one <= 65536 - margin, @seen <= memory

pub fn Chance.even() -> Chance { Chance {} }

// A first guess, which counts for as much as a few bits that were really seen.
pub fn Chance.percent(percent: Int) -> Chance {
  require 1 <= percent <= 99

  Chance { of_one: u16(65536 * percent / 100), seen: 4 }
}

// What's been learned after one more bit.
pub inline fn Chance.after(self, bit: Bool) -> Chance {
  claim never panics

  goal = margin + Int(bit) * (65536 - 2 * margin)
  Chance {
    of_one: u16(@of_one + (goal - @of_one) * rates[@seen] / 65536),
    seen: @seen + u16(@seen < memory),
  }
}

// The bits so far leave a span of numbers, and the output has to start with one of them, in its
// first `shifts + 4` bytes. Each bit narrows the span. The encoder and the decoder only keep a few
// bytes of it, so the claims here and in each of the codes are about the whole span.
pub spec data Span { low: Int, range: Int, shifts: Int }

pub spec fn Span.first() -> Span { Span { low: 0, range: (1 << 32) - 1, shifts: 0 } }

pub spec fn Span.holds(self, bytes: [u8]) -> Bool {
  opaque
  0 <= @shifts <= bytes.size - 4 and @low <= big_endian(bytes[..@shifts + 4]) < @low + @range
}

// Stands for writing something that has no code.
pub spec fn Span.empty() -> Span {
  claim every bytes: List<u8> { not result.holds(bytes) }

  Span { low: 0, range: 0, shifts: 0 }
}

pub spec fn Span.is_within(self, outer: Span) -> Bool {
  every bytes: List<u8> {
    if @holds(bytes) { outer.holds(bytes) }
  }
}

// Whether these bytes are a whole output, with nothing after it.
pub spec fn Span.ends_in(self, bytes: [u8]) -> Bool { @holds(bytes) and bytes.size == @shifts + 4 }

// A narrow span is written with one more byte.
spec fn Span.refined(self) -> Span {
  opaque

  claim result.is_within(self)

  if @range >= top or @shifts < 0 { return self }
  Span { low: 256 * @low, range: 256 * @range, shifts: @shifts + 1 }
}

pub spec fn Span.after(self, chance: Chance, bit: Bool) -> Span {
  opaque

  claim result.is_within(self)

  split = @range / 65536 * chance.of_one
  part = if bit {
    Span { ..self, range: split }
  } else {
    Span { ..self, low: @low + split, range: @range - split }
  }

  part.refined().refined()
}

spec fn Span.halved(self, bit: Int) -> Span {
  Span { ..self, low: @low + @range / 2 * bit, range: @range / 2 }.refined()
}

pub spec fn Span.after_plain(self, number: Magnitude, count: Width) -> Span {
  decreases count
  claim result.is_within(self)

  if count == 0 { return self }
  @halved((number >> (count - 1)) % 2).after_plain(number, count - 1)
}

// The low end of a span. Most of its bytes are final, and only the last four are in `low`.
type LowEnd {
  drained: ProofOnly<List<u8>> = proof_only([]),
  bytes: List<u8> = [],
  low: Int = 0,
  shifts: Int = 0,  // how many bytes have left `low`

  // The bytes that a carry could still change are `held` and then `held_count - 1` of 0xff.
  held: Int = 0,
  held_count: Int = 0,
}

pub type Encoder { end: LowEnd = LowEnd {}, range: Int = (1 << 32) - 1 }
  claim top <= @range < 1 << 32, @end.has_room_for(@range)

pub spec fn Encoder.span(self) -> Span { @end.span(@range) }

// All that `drain` has given out.
pub spec fn Encoder.drained(self) -> [u8] { @end.drained }

pub fn Encoder.new() -> Encoder {
  claim result.span() == Span.first(), result.drained().is_empty()

  Encoder {}
}

pub inline fn Encoder.put(edit self, edit chance: Chance, bit: Bool) {
  claim @span() == (old self).span().after(old chance, bit), chance == (old chance).after(bit)
  claim @drained() == (old self).drained()

  split = (@range >> 16) * chance.of_one
  @end.low += if bit { 0 } else { split }
  @range = if bit { split } else { @range - split }
  chance = chance.after(bit)
  while @range < top {
    invariant @range >= 1 << 13, @end.has_room_for(@range)
    invariant @end.span(@range).refined().refined() == (old self).span().after(old chance, bit)

    @end.shift(edit @range)
  }
}

// Writes the low `count` bits of a number, each at the cost of one bit.
pub fn Encoder.put_plain(edit self, number: Magnitude, count: Width) {
  claim @span() == (old self).span().after_plain(number, count)
  claim @drained() == (old self).drained()

  for at in reverse 0..count {
    invariant @span().after_plain(number, at) == (old self).span().after_plain(number, count)

    @range >>= 1
    @end.low += @range * ((number >> at) & 1)
    if @range < top { @end.shift(edit @range) }
  }
}

fn LowEnd.shift(edit self, edit range: Int) {
  proved require 0 < range < top, @has_room_for(range)
  claim range == 256 * old range, @has_room_for(range)
  claim @span(range) == (old self).span(old range).refined()
  claim @low == (old @low) % top * 256, @drained == old @drained

  byte = (@low >> 24) & 0xff
  carry = @low >> 32
  if byte != 0xff or carry == 1 or @held_count == 0 {
    @release(carry)
    @held = byte
  }

  @held_count += 1
  @low = (@low & (top - 1)) << 8
  range <<= 8
  @shifts += 1

  // The bytes that had left `low` have taken the carry, and have one more after them.
  prove big_endian(@front()) == 256 * (big_endian((old self).front()) + carry) + byte
}

fn LowEnd.release(edit self, carry: Int) {
  proved require 0 <= carry <= 1, 0 <= @held <= 0xff - carry, @held_count >= carry
  claim @held_count == 0, @front().size == (old self).front().size
  claim big_endian(@front()) == big_endian((old self).front()) + carry

  for at in 0..@held_count {
    invariant @bytes == old @bytes + run_of(@held + carry, (0xff + carry) % 256, at)

    @bytes.push(u8.wrap(carry + if at == 0 { @held } else { 0xff }))
  }

  proof if carry == 1 { carry_crosses(@drained + old @bytes, @held, @held_count) }
  @held_count = 0
}

// Grows with each bit that's written, so it ranks encoders. It isn't itself a count of bits.
pub fn Encoder.spent(self) -> (Int, Int) { (@end.shifts, -@range) }

// Each bit halves the span, so the wider of two has used fewer, counting fractions of a bit.
pub spec fn Span.has_fewer_bits_than(self, other: Span) -> Bool {
  opaque
  @range * pow256(other.shifts) > other.range * pow256(@shifts)
}

pub proof fn spent_ranks_by_bits(one: Encoder, other: Encoder) {
  claim (one.spent() < other.spent()) == one.span().has_fewer_bits_than(other.span())

  if one.end.shifts < other.end.shifts { a_byte_outweighs_any_range(one.span(), other.span()) }
  if other.end.shifts < one.end.shifts { a_byte_outweighs_any_range(other.span(), one.span()) }
}

// Moves out the bytes that are final, so that the encoder is cheap to copy.
pub fn Encoder.drain(edit self, edit out: List<u8>) {
  proved require out == @drained()
  claim out == @drained(), @span() == (old self).span()

  out.extend(@end.bytes)
  @end.drained = proof_only(@end.drained + @end.bytes)
  @end.bytes.clear()
}

pub fn Encoder.finish(self, edit out: List<u8>) {
  proved require out == @drained()
  claim @span().ends_in(out)

  var end = copy @end
  for count in 0..4 {
    invariant end.shifts == @end.shifts + count, end.low % pow256(count) == 0

    // The output is the span's own low end, which is one of its numbers.
    invariant end.span(1).low == @span().low * pow256(count)

    var range = 1
    end.shift(edit range)
  }

  end.release(0)
  out.extend(end.bytes)
}

// `code` is how far the input is above the low end of the span.
pub type Decoder { pub readonly bytes: [u8], at: Size, code: Int, range: Int }
  claim 4 <= @at <= @bytes.size, top <= @range < 1 << 32, 0 <= @code < @range

pub spec fn Decoder.span(self) -> Span { @span_with(@code, @range) }

spec fn Decoder.span_with(self, code: Int, range: Int) -> Span {
  Span { low: big_endian(@bytes[..@at]) - code, range, shifts: @at - 4 }
}

// Whether the input is that of an encoder which went on to this span.
pub spec fn Decoder.leads_to(self, span: Span) -> Bool { span.holds(@bytes) }

pub fn Decoder.new(bytes: [u8]) -> Decoder {
  claim if Span.first().holds(bytes) {
    succeeds and result.span() == Span.first() and result.bytes == bytes
  }

  code = bytes.be32(0) else fail Damaged {}
  if code == u32.max_value() { fail Damaged {} }
  Decoder { bytes, at: 4, code, range: (1 << 32) - 1 }
}

pub inline fn Decoder.get(edit self, edit chance: Chance) -> Bool {
  claim never panics
  claim every bit: Bool {
    next = (old self).span().after(old chance, bit)
    if (old self).leads_to(next) {
      succeeds and result == bit and @span() == next and chance == (old chance).after(bit)
    }
  }

  split = (@range >> 16) * chance.of_one
  bit = @code < split
  var code = @code - if bit { 0 } else { split }
  var range = if bit { split } else { @range - split }
  chance = chance.after(bit)
  while range < top {
    invariant 1 << 13 <= range, 0 <= code < range
    invariant @span_with(code, range).refined().refined()
      == (old self).span().after(old chance, bit)

    @shift(edit code, edit range)
  }

  (@code, @range) = (code, range)
  bit
}

pub fn Decoder.get_plain(edit self, count: Width) -> Int {
  claim never panics
  claim if succeeds { 0 <= result < 1 << count }
  claim every sent: Magnitude {
    next = (old self).span().after_plain(sent, count)
    if (old self).leads_to(next) {
      succeeds and sent == (sent >> count) * (1 << count) + result and @span() == next
    }
  }

  var number = 0
  for done in 0..count {
    invariant 0 <= number < 1 << done
    invariant every sent: Magnitude {
      next = (old self).span().after_plain(sent, count)
      if (old self).leads_to(next) {
        @span().after_plain(sent, count - done) == next
          and sent >> (count - done) == (sent >> count) * (1 << done) + number
      }
    }

    var range = @range >> 1
    bit = Int(@code >= range)
    var code = @code - range * bit
    if code >= range { fail Damaged {} }  // Halving an odd range leaves one code unused.
    number = 2 * number + bit
    if range < top { @shift(edit code, edit range) }
    (@code, @range) = (code, range)
  }

  number
}

inline fn Decoder.shift(edit self, edit code: Int, edit range: Int) {
  byte = @bytes.get(@at) else fail Damaged {}
  code = (code << 8) | Int(byte)
  range <<= 8
  @at += 1
}

// The decoder reads exactly the bytes that the encoder wrote.
pub fn Decoder.finish(self) {
  claim if @span().ends_in(@bytes) { succeeds }

  if @at != @bytes.size { fail Damaged {} }
}
