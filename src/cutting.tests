import ./samples { sample_log }

test "a chapter doesn't end inside a phrase, or where rounding could close the gap" {
  expect split(sample_log.strikes, 2_000, 5) == [(0, 40), (40, 50)]
  apart = List.filled_by(2, i => Strike { time: 2_000_000 * i, foot: :left, strength: 1 })
  expect split(apart, 999_999, 1).size == 2 and split(apart, 1_000_000, 1).size == 1
}
