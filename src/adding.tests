import ./packing { pack }
import ./practice { time_step }
import ./samples {
  ChapterSize, Gap, expect_matches, late_log, log_of, phrases_of, sample_bytes, sample_with_jump,
}
import ./strikes { Foot, Places, tick_of }
import ./timeline { Tolerance }

// After `log` is added to the notebook that was `before`, it restores as the `whole` history, the
// old phrases are as they were, and adding the log again changes nothing.
fn expect_sound_addition(
  addition: Addition,
  before: [u8],
  log: Log,
  whole: Log,
  tolerance: Tolerance,
) {
  expect_matches(whole, unpack(addition.bytes), tolerance)
  old_phrases = phrases_of(before)
  expect phrases_of(addition.bytes)[..old_phrases.size] == old_phrases
  expect add(addition.bytes, log) == Addition { ..addition, skipped: log.strikes.size }
}

// A log that starts with some of the strikes before it, and goes on just after the overlap.
type Visit { repeated: u8, taps: List<(Gap, Foot, u16)>, has_beat: Bool, places: Places }

test "however often I add, old phrases stay as they are and new strikes survive" (
  visits: [Visit; 4],
  tolerance: Tolerance,
  chapter_size: u8,
) {
  var whole = Log {}, bytes = pack(whole, tolerance)
  for visit in visits {
    repeated = copy whole.strikes.last_items(visit.repeated)
    places = if repeated.is_empty() { visit.places } else { max(visit.places, whole.places) }
    tick = tick_of(places)
    start = if unpack(bytes).strikes.last() is some(last) {
      (last.time + tolerance + 1).round_up(tick)
    } else {
      0
    }

    var fresh = log_of(visit.taps.first_items(30), places).strikes
    if visit.has_beat {
      fresh.extend(time_step((fresh.last()?.time else 0) / 1000 + 100, 2, 500.0, 1.0, 6.0))
    }

    for edit strike in fresh { strike.time = start + strike.time.round_up(tick) }
    log = Log { places, strikes: repeated + fresh }
    if not fresh.is_empty() {
      whole = Log { places: max(places, whole.places), strikes: whole.strikes + fresh }
    }

    addition = add(bytes, log, 1 + Int(chapter_size))
    expect addition.skipped == repeated.size
    expect_sound_addition(addition, bytes, log, whole, tolerance)
    bytes = addition.bytes
  }
}

// The floor may be read between any two lines, as often as I like. The log opens with a lone
// strike, so that it starts well before the notebook's end.
test "a growing log can always be added, and comes back as if it had been packed at once" (
  spurts: [List<(Gap, Foot, u16)>; 5],
  places: Places,
  tolerance: Tolerance,
  chapter_size: ChapterSize,
) {
  opening = [0, 3_000_000].map(time => Strike { time, foot: :left, strength: 9 })
  var log = Log { places, strikes: opening }, bytes = pack(log, tolerance, chapter_size)
  for spurt in spurts {
    (count, end) = (log.strikes.size, log.strikes[log.strikes.size - 1].time)
    for strike in log_of(spurt.first_items(30), places).strikes {
      log.strikes.push(Strike { ..strike, time: end + strike.time })
    }

    addition = add(bytes, log, chapter_size)
    expect addition.skipped == count
    expect_sound_addition(addition, bytes, log, log, tolerance)
    bytes = addition.bytes
  }
}

test "days that are added one by one take just the bytes that they would if packed at once" {
  days = List.filled_by(5, day => time_step(86_400_000 * day + 1000, 6, 500.0, 1.0, 6.0))
  tolerance: Tolerance = each(0, 5_000, 1_000_000)
  var bytes = pack(Log { places: 3, strikes: days[0] }, tolerance)
  for day in days[1..] { bytes = add(bytes, Log { places: 3, strikes: day }).bytes }
  expect bytes == pack(Log { places: 3, strikes: days.join([]) }, tolerance)
}

test "an addition goes on in the last chapter if that has room and the same decimals" {
  (places, chapter_size, counts): (Places, Size, List<Size>) =
    each((3, 15, [40, 15]), (3, 14, [40, 10, 5]), (4, 15, [40, 10, 5]))
  grown = add(sample_bytes, Log { ..late_log, places }, chapter_size).bytes
  expect open(grown).chapters.map(part => part.strike_count) == counts
}

test "even a full chapter takes a strike in the overlap, but no more than it has to" {
  (chapter_size, counts): (Size, List<Size>) =
    each((16, [40, 16]), (10, [40, 11, 5]), (1, [40, 11, 5]))
  log = sample_with_jump(0)
  grown = add(sample_bytes, log, chapter_size).bytes
  expect open(grown).chapters.map(part => part.strike_count) == counts
  expect_matches(log, unpack(grown), 2_000)
}

test "a later strike comes back later, even if it was logged at or before the last restored time" {
  times = [0, 106, each(107, 110, 111)]
  strikes = times.map(ms => Strike { time: 1000 * ms, foot: :left, strength: 9 })
  bytes = pack(Log { places: 3, strikes: strikes[..2] }, 5_000)
  grown = add(bytes, Log { places: 3, strikes }).bytes
  expect unpack(grown).strikes.map(strike => strike.time / 1000) == [0, 110, 111]
}

test "a last chapter that restores, but that we wouldn't have written, is left as it is" {
  var book = open(sample_bytes)
  var odd = copy book.chapters[1]
  odd.bytes[odd.bytes.size - 1] += 1
  bytes = Notebook { ..book, chapters: [book.chapters[0], odd] }.to_bytes()
  expect unpack(bytes) == unpack(sample_bytes)
  expect open(add(bytes, late_log).bytes).chapters[1] == odd
  expect add(bytes, sample_with_jump(0)) fails overlap.Mismatch { .. }
}

test "an empty last chapter takes an ordinary addition, but not a mid-session one" {
  book = open(sample_bytes)
  bytes =
    Notebook { ..book, chapters: book.chapters + [chapter.encode([], book.precision)] }.to_bytes()
  expect open(add(bytes, late_log).bytes).chapters.map(part => part.strike_count) == [40, 10, 5]
  expect add(bytes, sample_with_jump(0)) fails overlap.Mismatch { .. }
}
