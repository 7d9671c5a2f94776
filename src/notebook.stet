// The notebook file. Its numbers are LEB128 varints, apart from the checksum.
//
//   "TAP" and a version byte
//   the decimal places of the restored times, the tolerance in microseconds, the number of chapters
//   for each chapter: its own decimal places (in version 2), its number of strikes, its size in
//     bytes, and those bytes
//   a little-endian CRC-32 of all that
//
// Version 2 is only written if some chapter has fewer decimals than the notebook.
//
// Chapters are independent, so they're packed and restored on all cores.
part proofs/notebook

import crc
import cursor
import leb128
import parallel
import ./chapter { Chapter, Performance }
import ./range_coder { Damaged }
import ./strikes { Log, Places, Strike, Time, are_whole_ticks }
import ./timeline { Precision, Tolerance }

const magic = "TAP"
const uniform_version: u8 = 1
const mixed_version: u8 = 2

pub table Foreign | message: LogLine {
  not_a_notebook  | "this isn't a tap notebook"
  unknown_version | "this notebook is in a format that this version can't read"
}

Foreign is Shown {
  fn text(self) -> LogLine { @message }
}

pub data Notebook { precision: Precision, chapters: List<Chapter> }
  where every part in chapters { fits(part, precision) }

// A chapter's times depend on its decimals, so it keeps them when the notebook gets more.
fn fits(part: Chapter, precision: Precision) -> Bool {
  part.precision.tolerance == precision.tolerance and part.precision.places <= precision.places
}

fn Notebook.is_mixed(self) -> Bool {
  @chapters.any(part => part.precision.places != @precision.places)
}

pub fn Notebook.to_bytes(self) -> List<u8> {
  claim result == @file()

  is_mixed = @is_mixed()
  var out = concat([magic, [if is_mixed { mixed_version } else { uniform_version }]])
  leb128.put(edit out, u64(@precision.places))
  leb128.put(edit out, u64(@precision.tolerance))
  leb128.put(edit out, u64(@chapters.size))
  for at, part in @chapters {
    invariant out == magic.bytes + [@version()] + @heading() + bytes_of(@chapters[..at], is_mixed)

    if is_mixed { leb128.put(edit out, u64(part.precision.places)) }
    leb128.put(edit out, u64(part.strike_count))
    cursor.put_length_prefixed(edit out, part.bytes)
  }

  out.put_le32(crc.crc32(0, out))
  out
}

spec fn has_right_checksum(bytes: [u8]) -> Bool {
  end = bytes.size - 4
  end >= 0 and little_endian(bytes[end..]) == crc.crc32(0, bytes[..end])
}

pub fn open(bytes: [u8]) -> Notebook {
  claim never panics
  claim if succeeds { has_right_checksum(bytes) }
  claim every notebook: Notebook {
    if bytes == notebook.file() { succeeds and result == notebook }
  }

  after_magic = bytes.strip_prefix(magic) else fail Foreign.not_a_notebook
  if after_magic.size < 5 { fail Damaged {} }
  version = after_magic[0]
  if version != uniform_version and version != mixed_version { fail Foreign.unknown_version }
  end = bytes.size - 4
  if bytes.load_le32(end) != crc.crc32(0, bytes[..end]) { fail Damaged {} }
  read_contents(bytes[magic.size + 1..end], version == mixed_version) catch _ { fail Damaged {} }
}

fn read_contents(bytes: [u8], is_mixed: Bool) -> Notebook {
  claim every notebook: Notebook {
    if bytes == notebook.contents() and is_mixed == notebook.is_mixed() {
      succeeds and result == notebook
    }
  }

  var reader = cursor.new(bytes), chapters = List<Chapter>()
  places = Places.of(reader.varint_size()) else fail Damaged {}
  tolerance = Tolerance.of(reader.varint_size()) else fail Damaged {}
  count = reader.varint_size()
  for at in 0..count {
    invariant every notebook: Notebook {
      if bytes == notebook.contents() and is_mixed == notebook.is_mixed() {
        Precision { places, tolerance } == notebook.precision
          and count == notebook.chapters.size
          and chapters == notebook.chapters[..at]
          and reader.rest == bytes_of(notebook.chapters[at..], is_mixed)
      }
    }

    chapters.push(read_chapter(edit reader, Precision { places, tolerance }, is_mixed))
  }

  if not reader.is_at_end() { fail Damaged {} }
  Notebook { precision: Precision { places, tolerance }, chapters }
}

fn read_chapter(edit reader: cursor.Cursor, precision: Precision, is_mixed: Bool) -> Chapter {
  claim if succeeds { fits(result, precision) }
  claim every part: Chapter {
    written = chapter_bytes(part, is_mixed)
    if (old reader.rest).starts_with(written)
        and fits(part, precision)
        and (is_mixed or part.precision == precision) {
      succeeds and result == part and reader.rest == (old reader.rest)[written.size..]
    }
  }

  places = if is_mixed { reader.varint_size() } else { precision.places }
  if places > precision.places { fail Damaged {} }
  strike_count = reader.varint_size()
  Chapter {
    precision: Precision { ..precision, places },
    strike_count,
    bytes: reader.length_prefixed(),
  }
}

pub fn unpack(bytes: [u8]) -> Log {
  claim if succeeds { result == open(bytes).decode() }
  claim if succeeds { are_whole_ticks(result.strikes, result.places) }
  claim if succeeds { has_right_checksum(bytes) }

  open(bytes).decode()
}

fn decode_each(chapters: [Chapter]) -> List<List<Strike>> {
  claim if are_readable(chapters) { succeeds }
  claim if succeeds {
    result.size == chapters.size and every at, part in chapters {
      part.decodes()
        and result[at] == part.strikes()
        and are_whole_ticks(result[at], part.precision.places)
    }
  }

  parallel.map(chapters, part => part.decode())
}

pub fn Notebook.decode(self) -> Log {
  claim succeeds == are_sound(@chapters)
  claim if succeeds {
    result.places == @precision.places
      and result.strikes == strikes_of(@chapters)
      and are_whole_ticks(result.strikes, result.places)
  }

  claim if are_readable(@chapters) { all_decode(@chapters) }

  parts = decode_each(@chapters)
  var log = Log { places: @precision.places }
  log.strikes.reserve(parts.sum(part => part.size))
  for at, part in take parts {
    invariant log.strikes == strikes_of(@chapters[..at])
    invariant every done in 0..at { is_sound_at(@chapters, done) }
    invariant are_whole_ticks(log.strikes, @precision.places)

    prove is_sound_at(@chapters, at) == comes_after(log.strikes, part)
    proof strikes.more_places(part, @chapters[at].precision.places, @precision.places)
    check_order(log.strikes.last()?.time, part.first()?.time)
    log.strikes.extend(part)
  }

  log
}

// Passes each phrase to `note`, with a page for its chapter that starts out `blank`, and returns
// the pages. It reads all of the notebook, so it refuses whatever `unpack` would.
pub fn Notebook.gather<Page: Copy>(
  self,
  blank: Page,
  note: pure fn(edit Page, Performance),
) -> List<Page> {
  parts = parallel.map(@chapters, part => {
    var page = copy blank, start: Time? = none, end: Time? = none
    part.each_phrase(performance => {
      start = start else performance.strikes[0].time
      end = performance.strikes[performance.strikes.size - 1].time
      note(edit page, performance)
    })

    (page, start, end)
  })

  var pages = List<Page>(), earlier_end: Time? = none
  for (page, start, end) in take parts {
    check_order(earlier_end, start)
    earlier_end = end else earlier_end
    pages.push(page)
  }

  pages
}

// A chapter has to start after the earlier ones end. A time is none where there are no strikes.
fn check_order(earlier_end: Time?, start: Time?) {
  if earlier_end is some(last) and start is some(first) and first <= last { fail Damaged {} }
}
