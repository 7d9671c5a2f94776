import ./adding { add }
import ./beat { Figure }
import ./practice { scramble, swung_eighths, time_step }
import ./samples {
  ChapterSize, Gap, expect_matches, late_log, log_of, phrases_of, sample_bytes, sample_log,
}
import ./strikes { Foot }

fn expect_survives(log: Log, tolerance: Tolerance, chapter_size: Size = usual_chapter_size) {
  expect_matches(log, unpack(pack(log, tolerance, chapter_size)), tolerance)
}

test "every strike survives" (
  taps: List<(Gap, Foot, u16)>,
  places: Places,
  tolerance: Tolerance,
  chapter_size: ChapterSize,
) {
  expect_survives(log_of(taps, places), tolerance, chapter_size)
}

test "a crowd of strikes survives at either end of time" {
  start = each(0, time_limit - 500)
  gap = each(0, 1)
  strikes = List.filled_by(500, i => Strike { time: start + gap * i, foot: :left, strength: 9 })
  expect_survives(Log { places: 6, strikes }, each(0, 5_000, 1_000_000), 100)
}

type Jitter = Int where 0 <= it <= 60
type Period = Int where 150 <= it <= 1600

test "every strike survives on a beat, however sloppy" (
  period: Period,
  jitter: Jitter,
  tolerance: u16,
) {
  var strikes = time_step(1000, 3, F64(period), 1.0, F64(jitter)) + scramble(60_000, 10)
  strikes.sort_by(strike => strike.time)
  expect_survives(Log { places: 3, strikes }, tolerance)
}

fn expect_lag_is_learned(seed: Int, late_foot: Foot, lag: Int) {
  even = pack(Log { places: 3, strikes: swung_eighths(seed, late_foot, 0) }, 5_000)
  uneven = pack(Log { places: 3, strikes: swung_eighths(seed, late_foot, lag) }, 5_000)
  figures = phrases_of(uneven)[100..].flat_map(((_, beat, _)) => beat?.figures() else [])
  swung_count = figures.count(figure => figure == Figure { division: :swung, struck: 0b11 })
  expect 100 * swung_count >= 90 * 1_600
  expect 100 * uneven.size <= 115 * even.size
}

test "swung eighths are still swung, and hardly larger, with the left foot 20 or 40 ms late" {
  expect_lag_is_learned(1, :left, each(20, 40))
}

type Lag = Int where 0 <= it <= 40

test "so they are with either foot up to 40 ms late, however the feet fall" (
  seed: Int,
  late_foot: Foot,
  lag: Lag,
) {
  expect_lag_is_learned(seed, late_foot, lag)
}

test "a chapter doesn't end inside a phrase, or where rounding could close the gap" {
  expect split(sample_log.strikes, 2_000, 5) == [(0, 40), (40, 50)]
  apart = List.filled_by(2, i => Strike { time: 2_000_000 * i, foot: :left, strength: 1 })
  expect split(apart, 999_999, 1).size == 2 and split(apart, 1_000_000, 1).size == 1
}

test "any changed byte, and any cut, is refused" {
  bytes = sample_bytes
  flipped: u8 = each(1, 0x80, 0xff)
  for at in 0..bytes.size {
    expect unpack(bytes[..at]) fails _
    var changed = copy bytes
    changed[at] ^= flipped
    expect unpack(changed) fails _
  }
}

fn gathered(bytes: [u8]) -> List<Strike> {
  pages = open(bytes).gather(List<Strike>(), (edit page, next) => page.extend(next.strikes))
  pages.join([])
}

test "chapters that are swapped or repeated are refused, even with a right checksum" {
  book = open(sample_bytes)
  order: List<Int> = each([1, 0], [0, 0], [0, 1, 1])
  bytes = Notebook { ..book, chapters: order.map(at => book.chapters[at]) }.to_bytes()
  expect unpack(bytes) fails Damaged {}
  expect gathered(bytes) fails Damaged {}
  expect add(bytes, late_log) fails Damaged {}
}

test "a notebook can have more decimals than its chapters, and only then is it version 2" {
  book = open(sample_bytes)
  places: Places = each(3, 4, 6)
  finer = Notebook { ..book, precision: Precision { ..book.precision, places } }
  bytes = finer.to_bytes()
  expect bytes[3] == if places == 3 { 1 } else { 2 }
  expect open(bytes) == finer
  expect unpack(bytes) == Log { places, strikes: unpack(sample_bytes).strikes }
}

test "a chapter with more decimals than its notebook is refused" {
  book = open(sample_bytes)
  var bytes = Notebook { ..book, precision: Precision { ..book.precision, places: 4 } }.to_bytes()
  bytes[4] = 2
  bytes.truncate(bytes.size - 4)
  bytes.put_le32(crc.crc32(0, bytes))
  expect open(bytes) fails Damaged {}
}

test "other files are told from damaged ones" {
  expect open("1.5,L,3\n") fails :not_a_notebook
  expect open("TAP9....") fails :unknown_version
  expect open("TAP") fails Damaged {}
}

test "damage that has a right checksum can't cause a panic or disorder" (changes: List<(u16, u8)>) {
  var bytes = copy sample_bytes
  bytes.truncate(bytes.size - 4)
  for (at, byte) in changes { bytes[4 + Int(at) % (bytes.size - 4)] = byte }
  bytes.put_le32(crc.crc32(0, bytes))
  whole: List<Strike>? = unpack(bytes).strikes catch _ { none }
  if whole is some(back) { expect back.map(strike => strike.time).is_sorted() }

  // Going by phrases refuses just the same notebooks.
  by_phrases: List<Strike>? = gathered(bytes) catch _ { none }
  expect by_phrases == whole
}
