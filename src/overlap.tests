import ./strikes { Foot }

fn tap(time: Int, foot: Foot = :left, loudness: u16 = 100) -> Strike {
  Strike { time, foot, strength: loudness }
}

const stored: List<Strike> = [tap(1000), tap(2000, :right), tap(3000)]

test "the overlap runs up to the last time plus the tolerance, and includes it" {
  expect size(stored, [tap(3005), tap(3006)], 5) == 1
  expect size(stored, [tap(3006)], 5) == 0
  expect size(stored, [tap(1995, :right), tap(2995), tap(4000)], 5) == 2
  expect size(stored, stored, 0) == 3
  expect size([], [tap(0)], 5) == 0
}

test "a strength matches if it rounds to the stored one" {
  expect size(stored, [tap(3000, :left, each(96, 103))], 5) == 1
  expect size(stored, [tap(3000, :left, each(95, 104))], 5) fails Mismatch {}
}

test "an overlap has to be the last strikes, one for one" {
  logged: List<Strike> = each(
    [tap(3000, :right)],
    [tap(2994)],
    [tap(2000, :right)],
    [tap(1000), tap(3000)],
    [tap(3000), tap(3005)],
    [tap(0)] + stored,
  )
  expect size(stored, logged + [tap(9000)], 5) fails Mismatch {}
}
