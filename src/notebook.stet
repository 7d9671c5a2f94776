// The notebook file. Its numbers are LEB128 varints, apart from the checksum.
//
//   "TAP" and a version byte
//   the decimal places of the log's times, the tolerance in microseconds, the number of chapters
//   for each chapter: its number of strikes, its size in bytes, and those bytes
//   a little-endian CRC-32 of all that
//
// Chapters are independent, so they're packed and restored on all cores.
import crc
import cursor
import leb128
import parallel
import ./chapter { Chapter }
import ./fidelity
import ./phrase
import ./range_coder { Damaged }
import ./strikes { Log, Places, Strike, are_valid, are_whole_ticks, is_valid, tick_of, time_limit }
import ./timeline { Precision, Tolerance }

const magic = "TAP"
const version: u8 = 1

// Long enough that learning the dancer afresh costs very little.
const usual_chapter_size = 1 << 18

pub table Foreign | message: LogLine {
  not_a_notebook  | "this isn't a tap notebook"
  unknown_version | "this notebook is in a format that this version can't read"
}

Foreign is Shown {
  fn text(self) -> LogLine { @message }
}

pub data Notebook { precision: Precision, chapters: List<Chapter> }

// People will delete their logs, so this restores what it has packed, and compares the two.
pub fn pack(log: Log, tolerance: Tolerance, chapter_size: Size = usual_chapter_size) -> List<u8> {
  require is_well_formed(log), chapter_size >= 1
  proved require is_valid(log)
  claim restore(result) is some(back)
    and back.places == log.places
    and fidelity.keeps_promises(log.strikes, back.strikes, tolerance)

  bytes = encode(log.strikes, Precision { places: log.places, tolerance }, chapter_size)
  back = restore(bytes) else panic("a new notebook can't be read")
  if back.places != log.places or not fidelity.is_faithful(log.strikes, back.strikes, tolerance) {
    panic("a new notebook doesn't match its log")
  }

  bytes
}

fn restore(bytes: [u8]) -> Log? {
  unpack(bytes) catch _ { return none }
}

// Whether reading a log's lines could have given this.
fn is_well_formed(log: Log) -> Bool {
  tick = tick_of(log.places)
  var last = 0
  for strike in log.strikes {
    if strike.time < last or strike.time >= time_limit or strike.time % tick != 0 { return false }
    last = strike.time
  }

  true
}

fn encode(strikes: [Strike], precision: Precision, chapter_size: Size) -> List<u8> {
  proved require are_valid(strikes, precision.places)

  parts = split(strikes, precision.tolerance, chapter_size)
  coded = parallel.map(parts, ((start, end)) => chapter.encode(strikes[start..end], precision))

  var out = concat([magic, [version]])
  for number in [precision.places, precision.tolerance, parts.size] {
    leb128.put(edit out, u64(number))
  }

  for at, (start, end) in parts {
    leb128.put(edit out, u64(end - start))
    cursor.put_length_prefixed(edit out, coded[at])
  }

  out.put_le32(crc.crc32(0, out))
  out
}

// Returns where each chapter starts and ends. One ends only between phrases, and at a gap that
// rounding can't close.
fn split(strikes: [Strike], tolerance: Tolerance, chapter_size: Size) -> List<(Size, Size)> {
  var parts = List<(Size, Size)>(), start = 0, end = 0
  while end < strikes.size {
    end += phrase.first_size(strikes[end..])
    if end == strikes.size
        or (end - start >= chapter_size
          and strikes[end].time - strikes[end - 1].time > 2 * tolerance) {
      parts.push((start, end))
      start = end
    }
  }

  parts
}

spec fn has_right_checksum(bytes: [u8]) -> Bool {
  end = bytes.size - 4
  end >= 0 and little_endian(bytes[end..]) == crc.crc32(0, bytes[..end])
}

pub fn open(bytes: [u8]) -> Notebook {
  claim if succeeds { has_right_checksum(bytes) }

  after_magic = bytes.strip_prefix(magic) else fail Foreign.not_a_notebook
  if after_magic.size < 5 { fail Damaged {} }
  if after_magic[0] != version { fail Foreign.unknown_version }
  end = bytes.size - 4
  if bytes.load_le32(end) != crc.crc32(0, bytes[..end]) { fail Damaged {} }
  read_contents(bytes[magic.size + 1..end]) catch _ { fail Damaged {} }
}

fn read_contents(bytes: [u8]) -> Notebook {
  var reader = cursor.new(bytes), chapters = List<Chapter>()
  places = Places.of(reader.varint_size()) else fail Damaged {}
  tolerance = Tolerance.of(reader.varint_size()) else fail Damaged {}
  for _ in 0..reader.varint_size() {
    strike_count = reader.varint_size()
    chapters.push(Chapter { strike_count, bytes: reader.length_prefixed() })
  }

  if not reader.is_at_end() { fail Damaged {} }
  Notebook { precision: Precision { places, tolerance }, chapters }
}

pub fn unpack(bytes: [u8]) -> Log {
  claim if succeeds { are_whole_ticks(result.strikes, result.places) }
  claim if succeeds { has_right_checksum(bytes) }

  notebook = open(bytes)
  parts = parallel.map(notebook.chapters, part => part.decode(notebook.precision))
  var log = Log { places: notebook.precision.places }
  log.strikes.reserve(parts.sum(part => part.size))
  for part in take parts {
    if log.strikes.last() is some(last)
        and part.first() is some(first)
        and first.time <= last.time {
      fail Damaged {}
    }

    log.strikes.extend(part)
  }

  log
}
