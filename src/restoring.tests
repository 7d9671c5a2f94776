import crc
import ./adding { add }
import ./samples { late_log, sample_bytes }

test "any changed byte, and any cut, is refused" {
  bytes = sample_bytes
  flipped: u8 = each(1, 0x80, 0xff)
  for at in 0..bytes.size {
    expect unpack(bytes[..at]) fails _
    var changed = copy bytes
    changed[at] ^= flipped
    expect unpack(changed) fails _
  }
}

fn gathered(bytes: [u8]) -> List<Strike> {
  pages = gather(open(bytes), List<Strike>(), (edit page, next) => page.extend(next.strikes))
  pages.join([])
}

test "chapters that are swapped or repeated are refused, even with a right checksum" {
  book = open(sample_bytes)
  order: List<Int> = each([1, 0], [0, 0], [0, 1, 1])
  bytes = Notebook { ..book, chapters: order.map(at => book.chapters[at]) }.to_bytes()
  expect unpack(bytes) fails Damaged {}
  expect gathered(bytes) fails Damaged {}
  expect add(bytes, late_log) fails Damaged {}
}

test "damage that has a right checksum can't cause a panic or disorder" (changes: List<(u16, u8)>) {
  var bytes = copy sample_bytes
  bytes.truncate(bytes.size - 4)
  for (at, byte) in changes { bytes[4 + Int(at) % (bytes.size - 4)] = byte }
  bytes.put_le32(crc.crc32(0, bytes))
  whole: List<Strike>? = unpack(bytes).strikes catch _ { none }
  if whole is some(back) { expect back.map(strike => strike.time).is_sorted() }

  // Going by phrases refuses just the same notebooks.
  by_phrases: List<Strike>? = gathered(bytes) catch _ { none }
  expect by_phrases == whole
}
