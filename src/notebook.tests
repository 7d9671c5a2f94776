import ./beat { Beat, Figure }
import ./practice { scramble, swung_eighths, time_step }
import ./strikes { Foot, format }

// Gaps of every scale, in ticks, with plenty of ties and near ties.
type Gap = tiny(Tiny) | short(u8) | long(u16) | huge(u32)
type Tiny = Int where 0 <= it <= 3
type ChapterSize = Int where 1 <= it <= 40

fn log_of(taps: [(Gap, Foot, u16)], places: Places) -> Log {
  var log = Log { places }, time = 0
  for (gap, foot, strength) in taps {
    ticks = match gap {
      :tiny(n) => n
      :short(n) => Int(n)
      :long(n) => Int(n)
      :huge(n) => Int(n) / 16
    }

    time += ticks * tick_of(places)
    log.strikes.push(Strike { time, foot, strength })
  }

  log
}

// The brief's promises, written out again without the check that `pack` makes.
fn expect_survives(log: Log, tolerance: Tolerance, chapter_size: Size = usual_chapter_size) {
  expect_matches(log, unpack(pack(log, tolerance, chapter_size)), tolerance)
}

fn expect_matches(log: Log, back: Log, tolerance: Tolerance) {
  expect back.places == log.places
  expect back.strikes.map(strike => strike.foot) == log.strikes.map(strike => strike.foot)
  expect back.strikes.map(strike => strike.time).is_sorted()
  expect Set.of(back.strikes.map(strike => strike.time)).size
    == Set.of(log.strikes.map(strike => strike.time)).size
  for at, strike in back.strikes {
    expect (strike.time - log.strikes[at].time).abs() <= tolerance
    expect strike.time % tick_of(log.places) == 0
  }
}

test "every strike survives" (
  taps: List<(Gap, Foot, u16)>,
  places: Places,
  tolerance: Tolerance,
  chapter_size: ChapterSize,
) {
  expect_survives(log_of(taps, places), tolerance, chapter_size)
}

test "a crowd of strikes survives at either end of time" {
  start = each(0, time_limit - 500)
  gap = each(0, 1)
  strikes = List.filled_by(500, i => Strike { time: start + gap * i, foot: :left, strength: 9 })
  expect_survives(Log { places: 6, strikes }, each(0, 5_000, 1_000_000), 100)
}

type Jitter = Int where 0 <= it <= 60
type Period = Int where 150 <= it <= 1600

test "every strike survives on a beat, however sloppy" (
  period: Period,
  jitter: Jitter,
  tolerance: u16,
) {
  var strikes = time_step(1000, 3, F64(period), 1.0, F64(jitter)) + scramble(60_000, 10)
  strikes.sort_by(strike => strike.time)
  expect_survives(Log { places: 3, strikes }, tolerance)
}

// All that a grid is drawn from.
fn phrases_of(bytes: [u8]) -> List<(List<Strike>, Beat?, Int?)> {
  pages = open(bytes).gather(List<(List<Strike>, Beat?, Int?)>(), (edit page, next) => {
    page.push((next.strikes, next.beat, next.closing_period))
  })

  pages.join([])
}

fn expect_lag_is_learned(seed: Int, late_foot: Foot, lag: Int) {
  even = pack(Log { places: 3, strikes: swung_eighths(seed, late_foot, 0) }, 5_000)
  uneven = pack(Log { places: 3, strikes: swung_eighths(seed, late_foot, lag) }, 5_000)
  figures = phrases_of(uneven)[100..].flat_map(((_, beat, _)) => beat?.figures() else [])
  swung_count = figures.count(figure => figure == Figure { division: :swung, struck: 0b11 })
  expect 100 * swung_count >= 90 * 1_600
  expect 100 * uneven.size <= 115 * even.size
}

test "swung eighths are still swung, and hardly larger, with the left foot 20 or 40 ms late" {
  expect_lag_is_learned(1, :left, each(20, 40))
}

type Lag = Int where 0 <= it <= 40

test "so they are with either foot up to 40 ms late, however the feet fall" (
  seed: Int,
  late_foot: Foot,
  lag: Lag,
) {
  expect_lag_is_learned(seed, late_foot, lag)
}

// After `log` is added to the notebook that was `before`, it restores as the `whole` history, the
// old phrases are as they were, and adding the log again changes nothing.
fn expect_sound_addition(
  addition: Addition,
  before: [u8],
  log: Log,
  whole: Log,
  tolerance: Tolerance,
) {
  expect_matches(whole, unpack(addition.bytes), tolerance)
  old_phrases = phrases_of(before)
  expect phrases_of(addition.bytes)[..old_phrases.size] == old_phrases
  expect add(addition.bytes, log) == Addition { ..addition, skipped: log.strikes.size }
}

// A log that starts with some of the strikes before it, and goes on just after the overlap.
type Visit { repeated: u8, taps: List<(Gap, Foot, u16)>, has_beat: Bool, places: Places }

test "however often I add, old phrases stay as they are and new strikes survive" (
  visits: [Visit; 4],
  tolerance: Tolerance,
  chapter_size: u8,
) {
  var whole = Log {}, bytes = pack(whole, tolerance)
  for visit in visits {
    repeated = copy whole.strikes.last_items(visit.repeated)
    places = if repeated.is_empty() { visit.places } else { max(visit.places, whole.places) }
    tick = tick_of(places)
    start = if unpack(bytes).strikes.last() is some(last) {
      (last.time + tolerance + 1).round_up(tick)
    } else {
      0
    }

    var fresh = log_of(visit.taps.first_items(30), places).strikes
    if visit.has_beat {
      fresh.extend(time_step((fresh.last()?.time else 0) / 1000 + 100, 2, 500.0, 1.0, 6.0))
    }

    for edit strike in fresh { strike.time = start + strike.time.round_up(tick) }
    log = Log { places, strikes: repeated + fresh }
    if not fresh.is_empty() {
      whole = Log { places: max(places, whole.places), strikes: whole.strikes + fresh }
    }

    addition = add(bytes, log, 1 + Int(chapter_size))
    expect addition.skipped == repeated.size
    expect_sound_addition(addition, bytes, log, whole, tolerance)
    bytes = addition.bytes
  }
}

// The floor may be read between any two lines, as often as I like. The log opens with a lone
// strike, so that it starts well before the notebook's end.
test "a growing log can always be added, and comes back as if it had been packed at once" (
  spurts: [List<(Gap, Foot, u16)>; 5],
  places: Places,
  tolerance: Tolerance,
  chapter_size: ChapterSize,
) {
  opening = [0, 3_000_000].map(time => Strike { time, foot: :left, strength: 9 })
  var log = Log { places, strikes: opening }, bytes = pack(log, tolerance, chapter_size)
  for spurt in spurts {
    (count, end) = (log.strikes.size, log.strikes[log.strikes.size - 1].time)
    for strike in log_of(spurt.first_items(30), places).strikes {
      log.strikes.push(Strike { ..strike, time: end + strike.time })
    }

    addition = add(bytes, log, chapter_size)
    expect addition.skipped == count
    expect_sound_addition(addition, bytes, log, log, tolerance)
    bytes = addition.bytes
  }
}

// Has a chapter on a beat, and one in free timing.
const sample_log = Log {
  places: 3,
  strikes: time_step(1000, 4, 500.0, 1.0, 6.0) + scramble(60_000, 10),
}

const sample_bytes = pack(sample_log, 2_000, 40)

const late_log = Log { places: 3, strikes: scramble(1_000_000, 5) }

test "a chapter doesn't end inside a phrase, or where rounding could close the gap" {
  expect split(sample_log.strikes, 2_000, 5) == [(0, 40), (40, 50)]
  apart = List.filled_by(2, i => Strike { time: 2_000_000 * i, foot: :left, strength: 1 })
  expect split(apart, 999_999, 1).size == 2 and split(apart, 1_000_000, 1).size == 1
}

test "an addition goes on in the last chapter if that has room and the same decimals" {
  (places, chapter_size, counts): (Places, Size, List<Size>) =
    each((3, 15, [40, 15]), (3, 14, [40, 10, 5]), (4, 15, [40, 10, 5]))
  grown = add(sample_bytes, Log { ..late_log, places }, chapter_size).bytes
  expect open(grown).chapters.map(part => part.strike_count) == counts
}

// The sample log, with a strike of the other foot so many ms after its last, and then the late log.
fn sample_with_jump(delay: Int) -> Log {
  last = sample_log.strikes[sample_log.strikes.size - 1]
  other = Strike { ..last, time: last.time + 1000 * delay, foot: Foot.all[1 - Int(last.foot)] }
  Log { places: 3, strikes: sample_log.strikes + [other] + late_log.strikes }
}

test "even a full chapter takes a strike in the overlap, but no more than it has to" {
  (chapter_size, counts): (Size, List<Size>) =
    each((16, [40, 16]), (10, [40, 11, 5]), (1, [40, 11, 5]))
  log = sample_with_jump(0)
  grown = add(sample_bytes, log, chapter_size).bytes
  expect open(grown).chapters.map(part => part.strike_count) == counts
  expect_matches(log, unpack(grown), 2_000)
}

test "a later strike comes back later, even if it was logged at or before the last restored time" {
  times = [0, 106, each(107, 110, 111)]
  strikes = times.map(ms => Strike { time: 1000 * ms, foot: :left, strength: 9 })
  bytes = pack(Log { places: 3, strikes: strikes[..2] }, 5_000)
  grown = add(bytes, Log { places: 3, strikes }).bytes
  expect unpack(grown).strikes.map(strike => strike.time / 1000) == [0, 110, 111]
}

test "a last chapter that restores, but that we wouldn't have written, is left as it is" {
  var book = open(sample_bytes)
  var odd = copy book.chapters[1]
  odd.bytes[odd.bytes.size - 1] += 1
  bytes = Notebook { ..book, chapters: [book.chapters[0], odd] }.to_bytes()
  expect unpack(bytes) == unpack(sample_bytes)
  expect open(add(bytes, late_log).bytes).chapters[1] == odd
  expect add(bytes, sample_with_jump(0)) fails overlap.Mismatch { .. }
}

test "an empty last chapter takes an ordinary addition, but not a mid-session one" {
  book = open(sample_bytes)
  bytes =
    Notebook { ..book, chapters: book.chapters + [chapter.encode([], book.precision)] }.to_bytes()
  expect open(add(bytes, late_log).bytes).chapters.map(part => part.strike_count) == [40, 10, 5]
  expect add(bytes, sample_with_jump(0)) fails overlap.Mismatch { .. }
}

test "the check on an addition notices a strike that's lost or changed, old or new" {
  (book, stored) = (open(sample_bytes), unpack(sample_bytes).strikes)
  grown = add(sample_bytes, late_log).bytes
  expect is_extension(grown, book, stored, late_log.strikes, 0)
  expect not is_extension(sample_bytes, book, stored, late_log.strikes, 0)
  expect not is_extension(grown, book, stored, scramble(2_000_000, 5), 0)
  expect not is_extension(grown, book, stored[..stored.size - 1], late_log.strikes, 0)
  without_first = Notebook { ..book, chapters: open(grown).chapters[1..] }.to_bytes()
  expect not is_extension(without_first, book, stored, late_log.strikes, 0)
}

test "it also notices a join that merges two times, or splits one" {
  (book, stored) = (open(sample_bytes), unpack(sample_bytes).strikes)
  (delay, other) = each((0, 1), (1, 0))
  grown = add(sample_bytes, sample_with_jump(delay)).bytes
  expect is_extension(grown, book, stored, sample_with_jump(delay).strikes, stored.size)
  expect not is_extension(grown, book, stored, sample_with_jump(other).strikes, stored.size)
}

test "days that are added one by one take just the bytes that they would if packed at once" {
  days = List.filled_by(5, day => time_step(86_400_000 * day + 1000, 6, 500.0, 1.0, 6.0))
  tolerance: Tolerance = each(0, 5_000, 1_000_000)
  var bytes = pack(Log { places: 3, strikes: days[0] }, tolerance)
  for day in days[1..] { bytes = add(bytes, Log { places: 3, strikes: day }).bytes }
  expect bytes == pack(Log { places: 3, strikes: days.join([]) }, tolerance)
}

test "any changed byte, and any cut, is refused" {
  bytes = sample_bytes
  flipped: u8 = each(1, 0x80, 0xff)
  for at in 0..bytes.size {
    expect unpack(bytes[..at]) fails _
    var changed = copy bytes
    changed[at] ^= flipped
    expect unpack(changed) fails _
  }
}

fn gathered(bytes: [u8]) -> List<Strike> {
  pages = open(bytes).gather(List<Strike>(), (edit page, next) => page.extend(next.strikes))
  pages.join([])
}

test "chapters that are swapped or repeated are refused, even with a right checksum" {
  book = open(sample_bytes)
  order: List<Int> = each([1, 0], [0, 0], [0, 1, 1])
  bytes = Notebook { ..book, chapters: order.map(at => book.chapters[at]) }.to_bytes()
  expect unpack(bytes) fails Damaged {}
  expect gathered(bytes) fails Damaged {}
  expect add(bytes, late_log) fails Damaged {}
}

test "a notebook can have more decimals than its chapters, and only then is it version 2" {
  book = open(sample_bytes)
  places: Places = each(3, 4, 6)
  finer = Notebook { ..book, precision: Precision { ..book.precision, places } }
  bytes = finer.to_bytes()
  expect bytes[3] == if places == 3 { 1 } else { 2 }
  expect open(bytes) == finer
  expect unpack(bytes) == Log { places, strikes: unpack(sample_bytes).strikes }
}

test "a chapter with more decimals than its notebook is refused" {
  book = open(sample_bytes)
  var bytes = Notebook { ..book, precision: Precision { ..book.precision, places: 4 } }.to_bytes()
  bytes[4] = 2
  bytes.truncate(bytes.size - 4)
  bytes.put_le32(crc.crc32(0, bytes))
  expect open(bytes) fails Damaged {}
}

test "other files are told from damaged ones" {
  expect open("1.5,L,3\n") fails :not_a_notebook
  expect open("TAP9....") fails :unknown_version
  expect open("TAP") fails Damaged {}
}

test "damage that has a right checksum can't cause a panic or disorder" (changes: List<(u16, u8)>) {
  var bytes = copy sample_bytes
  bytes.truncate(bytes.size - 4)
  for (at, byte) in changes { bytes[4 + Int(at) % (bytes.size - 4)] = byte }
  bytes.put_le32(crc.crc32(0, bytes))
  whole: List<Strike>? = unpack(bytes).strikes catch _ { none }
  if whole is some(back) { expect back.map(strike => strike.time).is_sorted() }

  // Going by phrases refuses just the same notebooks.
  by_phrases: List<Strike>? = gathered(bytes) catch _ { none }
  expect by_phrases == whole
}
