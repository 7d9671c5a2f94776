fn pair(first: Int, second: Int) -> List<Strike> {
  [
    Strike { time: first, foot: :left, strength: 160 },
    Strike { time: second, foot: :right, strength: 9 },
  ]
}

test "times may move by the tolerance, but not merge, split or swap" {
  expect is_faithful(pair(100, 102), pair(95, 107), 5)
  expect not is_faithful(pair(100, 102), each(pair(94, 102), pair(101, 101), pair(102, 100)), 5)
  expect not is_faithful(pair(100, 100), pair(100, 101), 5)
}

test "a lost strike, a wrong foot or a wrong strength is caught" {
  logged = pair(1, 2)
  expect not is_faithful(logged, logged[..1], 5)
  expect is_faithful(logged, [Strike { ..logged[0], strength: each(150, 170) }, logged[1]], 5)
  expect not is_faithful(logged, [Strike { ..logged[0], strength: 171 }, logged[1]], 5)
  expect not is_faithful(logged, [logged[0], Strike { ..logged[1], foot: :left }], 5)
}

fn taps(strengths: [u16]) -> List<Strike> {
  strengths.map(strength => Strike { time: 0, foot: :left, strength })
}

test "strengths that are each within a sixteenth still have to stay in order" {
  logged = taps([160, 9, 164, 160])
  expect is_faithful(logged, taps([162, 9, each(162, 170), 162]), 0)
  expect not is_faithful(logged, taps([165, 9, 164, 165]), 0)
  expect not is_faithful(logged, taps([160, 9, 164, 161]), 0)
}
