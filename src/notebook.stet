// The notebook file. Its numbers are LEB128 varints, apart from the checksum.
//
//   "TAP" and a version byte
//   the decimal places of the restored times, the tolerance in microseconds, the number of chapters
//   for each chapter: its own decimal places (in version 2), its number of strikes, its size in
//     bytes, and those bytes
//   a little-endian CRC-32 of all that
//
// Version 2 is only written if some chapter has fewer decimals than the notebook.
part proofs/notebook

import crc
import cursor
import leb128
import ./chapter { Chapter }
import ./range_coder { Damaged }
import ./strikes { Places }
import ./timeline { Precision, Tolerance }

const magic = "TAP"
const uniform_version: u8 = 1
const mixed_version: u8 = 2

pub table Foreign | message: LogLine {
  not_a_notebook  | "this isn't a tap notebook"
  unknown_version | "this notebook is in a format that this version can't read"
}

Foreign is Shown {
  fn text(self) -> LogLine { @message }
}

pub data Notebook { precision: Precision, chapters: List<Chapter> }
  where every part in chapters { fits(part, precision) }

// A chapter's times depend on its decimals, so it keeps them when the notebook gets more.
fn fits(part: Chapter, precision: Precision) -> Bool {
  part.precision.tolerance == precision.tolerance and part.precision.places <= precision.places
}

fn Notebook.is_mixed(self) -> Bool {
  @chapters.any(part => part.precision.places != @precision.places)
}

pub fn Notebook.to_bytes(self) -> List<u8> {
  claim result == @file()

  is_mixed = @is_mixed()
  var out = concat([magic, [if is_mixed { mixed_version } else { uniform_version }]])
  leb128.put(edit out, u64(@precision.places))
  leb128.put(edit out, u64(@precision.tolerance))
  leb128.put(edit out, u64(@chapters.size))
  for at, part in @chapters {
    invariant out == magic.bytes + [@version()] + @heading() + bytes_of(@chapters[..at], is_mixed)

    if is_mixed { leb128.put(edit out, u64(part.precision.places)) }
    leb128.put(edit out, u64(part.strike_count))
    cursor.put_length_prefixed(edit out, part.bytes)
  }

  out.put_le32(crc.crc32(0, out))
  out
}

pub spec fn has_right_checksum(bytes: [u8]) -> Bool {
  end = bytes.size - 4
  end >= 0 and little_endian(bytes[end..]) == crc.crc32(0, bytes[..end])
}

pub fn open(bytes: [u8]) -> Notebook {
  claim never panics
  claim if succeeds { has_right_checksum(bytes) }
  claim every notebook: Notebook {
    if bytes == notebook.file() { succeeds and result == notebook }
  }

  after_magic = bytes.strip_prefix(magic) else fail Foreign.not_a_notebook
  if after_magic.size < 5 { fail Damaged {} }
  version = after_magic[0]
  if version != uniform_version and version != mixed_version { fail Foreign.unknown_version }
  end = bytes.size - 4
  if bytes.load_le32(end) != crc.crc32(0, bytes[..end]) { fail Damaged {} }
  read_contents(bytes[magic.size + 1..end], version == mixed_version) catch _ { fail Damaged {} }
}

fn read_contents(bytes: [u8], is_mixed: Bool) -> Notebook {
  claim every notebook: Notebook {
    if bytes == notebook.contents() and is_mixed == notebook.is_mixed() {
      succeeds and result == notebook
    }
  }

  var reader = cursor.new(bytes), chapters = List<Chapter>()
  places = Places.of(reader.varint_size()) else fail Damaged {}
  tolerance = Tolerance.of(reader.varint_size()) else fail Damaged {}
  count = reader.varint_size()
  for at in 0..count {
    invariant every notebook: Notebook {
      if bytes == notebook.contents() and is_mixed == notebook.is_mixed() {
        Precision { places, tolerance } == notebook.precision
          and count == notebook.chapters.size
          and chapters == notebook.chapters[..at]
          and reader.rest == bytes_of(notebook.chapters[at..], is_mixed)
      }
    }

    chapters.push(read_chapter(edit reader, Precision { places, tolerance }, is_mixed))
  }

  if not reader.is_at_end() { fail Damaged {} }
  Notebook { precision: Precision { places, tolerance }, chapters }
}

fn read_chapter(edit reader: cursor.Cursor, precision: Precision, is_mixed: Bool) -> Chapter {
  claim if succeeds { fits(result, precision) }
  claim every part: Chapter {
    written = chapter_bytes(part, is_mixed)
    if (old reader.rest).starts_with(written)
        and fits(part, precision)
        and (is_mixed or part.precision == precision) {
      succeeds and result == part and reader.rest == (old reader.rest)[written.size..]
    }
  }

  places = if is_mixed { reader.varint_size() } else { precision.places }
  if places > precision.places { fail Damaged {} }
  strike_count = reader.varint_size()
  Chapter {
    precision: Precision { ..precision, places },
    strike_count,
    bytes: reader.length_prefixed(),
  }
}
