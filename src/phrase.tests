fn at_times(times: [Int]) -> List<Strike> {
  times.map(time => Strike { time, foot: :left, strength: 1 })
}

test "a pause of over 1.5 s ends a phrase" {
  expect first_size(at_times([0, 1_500_000, 3_000_001, 3_000_002])) == 2
  expect first_size(at_times([7])) == 1
}

test "a long run is cut at its widest late gap" {
  times = List.filled_by(500, i => 100 * i + 900 * Int(i >= 10) + 50 * Int(i >= 150))
  expect first_size(at_times(times)) == 150
  expect first_size(at_times(times[..max_notes])) == max_notes
  expect first_size(at_times(List.filled(500, 0))) == max_notes
}
