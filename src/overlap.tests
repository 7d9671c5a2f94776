import ./strikes { Foot }

fn tap(time: Int, foot: Foot = :left, loudness: u16 = 100) -> Strike {
  Strike { time, foot, strength: loudness }
}

const stored: List<Strike> = [tap(1000), tap(2000, :right), tap(3000)]

fn skipped(had: [Strike], logged: [Strike], tolerance: Tolerance) -> Size {
  find_join(Log { places: 6, strikes: had }, Log { places: 6, strikes: logged }, tolerance).skipped
}

test "the overlap runs up to the last time plus the tolerance, and includes it" {
  expect skipped(stored, [tap(3005), tap(3006)], 5) == 1
  expect skipped(stored, [tap(3006)], 5) == 0
  expect skipped(stored, [tap(1995, :right), tap(2995), tap(4000)], 5) == 2
  expect skipped(stored, stored, 0) == 3
  expect skipped([], [tap(0)], 5) == 0
}

test "a strength matches if it rounds to the stored one" {
  expect skipped(stored, [tap(3000, :left, each(96, 103))], 5) == 1
  expect skipped(stored, [tap(3000, :left, each(95, 104))], 5) fails Mismatch { end: 3000, .. }
}

test "an overlap has to be the last strikes, one for one" {
  logged: List<Strike> = each(
    [tap(3000, :right)],
    [tap(2994)],
    [tap(2000, :right)],
    [tap(1000), tap(3000)],
    [tap(3000), tap(3005)],
    [tap(0)] + stored,
  )
  expect skipped(stored, logged + [tap(9000)], 5) fails Mismatch { end: 3000, .. }
}

test "if the overlap doesn't match, the longest run that does is skipped" {
  expect skipped(stored, stored + [tap(3000, :right), tap(3005)], 5) == 3
  expect skipped(stored, stored[1..] + [tap(3000)], 5) == 2

  // The first three of these match too.
  crowds = [tap(1000), tap(1001), tap(1002), tap(1008), tap(1009), tap(1010)]
  logged = [tap(1003), tap(1004), tap(1005), tap(1006), tap(1007, :right)]
  expect skipped(crowds, logged[..3] + logged[4..], 5) == 3
  expect skipped(crowds, logged, 5) == 4
}

test "that's only for a log that starts more than the tolerance before the notebook's end" {
  had = [tap(2995), tap(3000)]
  expect skipped(had, [tap(2994), tap(3000), tap(3000, :right)], 5) == 2
  expect skipped(had, [tap(2995), tap(3000), tap(3000, :right)], 5) fails Mismatch { end: 3000, .. }
}

test "and which has no more decimals than the notebook" {
  (had, grown) = (Log { places: 4, strikes: stored }, stored + [tap(3000, :right)])
  expect find_join(had, Log { places: each(3, 4), strikes: grown }, 5).skipped == 3
  expect find_join(had, Log { places: 5, strikes: grown }, 5) fails Mismatch { end: 3000, .. }
}
