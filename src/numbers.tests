type Noise = Int where 0 <= it <= 20

test "numbers read back the same" (numbers: List<(Magnitude, Bool, Noise)>) {
  var encoder = Encoder.new(), writing = NumberCode.new(3), bytes = List<u8>()
  for (magnitude, is_negative, noise) in numbers {
    writing.put_signed(edit encoder, if is_negative { -magnitude } else { magnitude }, noise)
  }

  encoder.finish(edit bytes)
  var decoder = Decoder.new(bytes), reading = NumberCode.new(3)
  for (magnitude, is_negative, noise) in numbers {
    expect reading.get_signed(edit decoder, noise)
      == if is_negative { -magnitude } else { magnitude }
  }

  decoder.finish()
}

fn size_of_repeats(count: Size) -> Size {
  var encoder = Encoder.new(), code = NumberCode.new(0), bytes = List<u8>()
  for _ in 0..count { code.put(edit encoder, 13) }
  encoder.finish(edit bytes)
  bytes.size
}

test "once a number has been learned, it costs next to nothing" {
  expect size_of_repeats(2000) - size_of_repeats(1000) <= 5
}

test "a number that's too wide is refused" {
  var decoder = Decoder.new([u8(0); 64]), code = NumberCode.new(0)
  expect code.get(edit decoder) fails Damaged {}
}
