import ./beat { Figure }
import ./practice { scramble, swung_eighths, time_step }
import ./samples { ChapterSize, Gap, expect_matches, log_of, phrases_of }
import ./strikes { Foot, Places, time_limit }

fn expect_survives(log: Log, tolerance: Tolerance, chapter_size: Size = usual_chapter_size) {
  expect_matches(log, unpack(pack(log, tolerance, chapter_size)), tolerance)
}

test "every strike survives" (
  taps: List<(Gap, Foot, u16)>,
  places: Places,
  tolerance: Tolerance,
  chapter_size: ChapterSize,
) {
  expect_survives(log_of(taps, places), tolerance, chapter_size)
}

test "a crowd of strikes survives at either end of time" {
  start = each(0, time_limit - 500)
  gap = each(0, 1)
  strikes = List.filled_by(500, i => Strike { time: start + gap * i, foot: :left, strength: 9 })
  expect_survives(Log { places: 6, strikes }, each(0, 5_000, 1_000_000), 100)
}

type Jitter = Int where 0 <= it <= 60
type Period = Int where 150 <= it <= 1600

test "every strike survives on a beat, however sloppy" (
  period: Period,
  jitter: Jitter,
  tolerance: u16,
) {
  var strikes = time_step(1000, 3, F64(period), 1.0, F64(jitter)) + scramble(60_000, 10)
  strikes.sort_by(strike => strike.time)
  expect_survives(Log { places: 3, strikes }, tolerance)
}

fn expect_lag_is_learned(seed: Int, late_foot: Foot, lag: Int) {
  even = pack(Log { places: 3, strikes: swung_eighths(seed, late_foot, 0) }, 5_000)
  uneven = pack(Log { places: 3, strikes: swung_eighths(seed, late_foot, lag) }, 5_000)
  figures = phrases_of(uneven)[100..].flat_map(((_, beat, _)) => beat?.figures() else [])
  swung_count = figures.count(figure => figure == Figure { division: :swung, struck: 0b11 })
  expect 100 * swung_count >= 90 * 1_600
  expect 100 * uneven.size <= 115 * even.size
}

test "swung eighths are still swung, and hardly larger, with the left foot 20 or 40 ms late" {
  expect_lag_is_learned(1, :left, each(20, 40))
}

type Lag = Int where 0 <= it <= 40

test "so they are with either foot up to 40 ms late, however the feet fall" (
  seed: Int,
  late_foot: Foot,
  lag: Lag,
) {
  expect_lag_is_learned(seed, late_foot, lag)
}
