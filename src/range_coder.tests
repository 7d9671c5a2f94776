import random

fn encode(bits: [Bool]) -> List<u8> {
  var encoder = Encoder.new(), chance = Chance.even(), bytes = List<u8>()
  for bit in bits { encoder.put(edit chance, bit) }
  encoder.finish(edit bytes)
  bytes
}

fn decode(bytes: [u8], count: Size) -> List<Bool> {
  var decoder = Decoder.new(bytes), chance = Chance.even(), bits = List<Bool>()
  for _ in 0..count { bits.push(decoder.get(edit chance)) }
  decoder.finish()
  bits
}

fn coin_flips(count: Size, probability: F64) -> List<Bool> {
  var rng = random.new(1)
  List.filled_by(count, _ => rng.chance(probability))
}

test "bits read back the same" (bits: List<Bool>) { expect decode(encode(bits), bits.size) == bits }

// Long runs of zeros make runs of 0xff, which a carry has to cross.
test "long inputs read back the same" {
  bits = coin_flips(40_000, each(0.0, 0.001, 0.5, 0.999, 1.0))
  expect decode(encode(bits), bits.size) == bits
}

test "lopsided bits take close to their entropy" {
  // That's 0.469 bits each, or 1,172 bytes.
  expect 1140 < encode(coin_flips(20_000, 0.1)).size < 1210
}

test "input that's too short or too long is refused" {
  bytes = encode(coin_flips(100, 0.5))
  expect decode(bytes[..each(0..bytes.size)], 100) fails Damaged {}
  expect decode(concat([bytes, "x"]), 100) fails Damaged {}
}

test "spent ranks encoders by the bits that they've used" (first: u8, second: u8) {
  var one = Encoder.new(), other = Encoder.new()
  for _ in 0..first { one.put_plain(1, 1) }
  for _ in 0..second { other.put_plain(0, 1) }
  expect (one.spent() < other.spent()) == (first < second)
}
