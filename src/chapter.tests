import ./strikes { Foot }

test "with no tolerance, soft strikes come back exactly" (taps: List<(u32, Foot, u8)>) {
  var time = 0, strikes = List<Strike>()
  for (gap, foot, strength) in taps {
    time += gap
    strikes.push(Strike { time, foot, strength: strength % 16 })
  }

  precision = Precision { places: 6, tolerance: 0 }
  bytes = encode(strikes, precision)
  expect Chapter { strike_count: strikes.size, bytes }.decode(precision) == strikes
}
