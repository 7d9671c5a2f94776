// A binary range coder, whose probabilities adapt to what it codes. A likely bit takes a small
// fraction of a bit. Carries are handled as they are in LZMA.

// The bytes can't have been written by this program.
pub data Damaged {}

Damaged is Shown {
  fn text(self) -> LogLine { "the notebook is damaged" }
}

const top = 1 << 24

// A Chance is the average of the bits that it has seen, and later of about this many recent ones.
const memory = 120
const rates: List<Int> = List.filled_by(memory + 1, seen => 65536 / (seen + 2))

// Keeps both outcomes possible, and bounds how many bits one byte can stand for.
const margin = 32

pub type Chance {
  of_one: u16 = 32768,  // out of 65536
  seen: u16 = 0,
}

pub fn Chance.even() -> Chance { Chance {} }

// A first guess, which counts for as much as a few bits that were really seen.
pub fn Chance.percent(percent: Int) -> Chance {
  require 1 <= percent <= 99

  Chance { of_one: u16(65536 * percent / 100), seen: 4 }
}

inline fn Chance.learn(edit self, bit: Bool) {
  goal = margin + Int(bit) * (65536 - 2 * margin)
  @of_one = u16(@of_one + (goal - @of_one) * rates[@seen] / 65536)
  @seen += u16(@seen < memory)
}

pub type Encoder {
  bytes: List<u8> = [],
  low: Int = 0,
  range: Int = (1 << 32) - 1,
  shifts: Int = 0,  // how many bytes have left `low`

  // The bytes that a carry could still change are `held` and then `held_count - 1` of 0xff.
  held: Int = 0,
  held_count: Int = 0,
}

pub fn Encoder.new() -> Encoder { Encoder {} }

pub inline fn Encoder.put(edit self, edit chance: Chance, bit: Bool) {
  split = (@range >> 16) * chance.of_one
  @low += if bit { 0 } else { split }
  @range = if bit { split } else { @range - split }
  chance.learn(bit)
  while @range < top { @shift() }
}

// Writes the low `count` bits of a number, each at the cost of one bit.
pub fn Encoder.put_plain(edit self, number: Int, count: Int) {
  for at in reverse 0..count {
    @range >>= 1
    @low += @range * ((number >> at) & 1)
    if @range < top { @shift() }
  }
}

fn Encoder.shift(edit self) {
  byte = (@low >> 24) & 0xff
  carry = @low >> 32
  if byte != 0xff or carry == 1 or @held_count == 0 {
    @release(carry)
    @held = byte
  }

  @held_count += 1
  @low = (@low & (top - 1)) << 8
  @range <<= 8
  @shifts += 1
}

fn Encoder.release(edit self, carry: Int) {
  for at in 0..@held_count {
    @bytes.push(u8.wrap(carry + if at == 0 { @held } else { 0xff }))
  }

  @held_count = 0
}

// Grows with each bit that's written. Of two encoders, the one with the smaller number has used
// strictly fewer bits, counting fractions of a bit. It's exact, but it isn't itself a count of
// bits.
pub fn Encoder.spent(self) -> Int { (@shifts + 1) * (1 << 32) - @range }

// Moves out the bytes that are final, so that the encoder is cheap to copy.
pub fn Encoder.drain(edit self, edit out: List<u8>) {
  out.extend(@bytes)
  @bytes.clear()
}

pub fn Encoder.finish(edit self, edit out: List<u8>) {
  for _ in 0..4 {
    @range = 1
    @shift()
  }

  @release(0)
  @drain(edit out)
}

pub type Decoder { bytes: [u8], at: Size, code: Int, range: Int }

pub fn Decoder.new(bytes: [u8]) -> Decoder {
  code = bytes.be32(0) else fail Damaged {}
  if code == u32.max_value() { fail Damaged {} }
  Decoder { bytes, at: 4, code, range: (1 << 32) - 1 }
}

pub inline fn Decoder.get(edit self, edit chance: Chance) -> Bool {
  split = (@range >> 16) * chance.of_one
  bit = @code < split
  @code -= if bit { 0 } else { split }
  @range = if bit { split } else { @range - split }
  chance.learn(bit)
  while @range < top { @shift() }
  bit
}

pub fn Decoder.get_plain(edit self, count: Int) -> Int {
  var number = 0
  for _ in 0..count {
    @range >>= 1
    bit = Int(@code >= @range)
    @code -= @range * bit
    if @code >= @range { fail Damaged {} }  // Halving an odd range leaves one code unused.
    number = 2 * number + bit
    if @range < top { @shift() }
  }

  number
}

inline fn Decoder.shift(edit self) {
  byte = @bytes.get(@at) else fail Damaged {}
  @code = (@code << 8) | Int(byte)
  @range <<= 8
  @at += 1
}

// The decoder reads exactly the bytes that the encoder wrote.
pub fn Decoder.finish(self) {
  if @at != @bytes.size { fail Damaged {} }
}
