import ./restoring { unpack }
import ./samples { sample_bytes }
import ./strikes { Log }

test "a notebook can have more decimals than its chapters, and only then is it version 2" {
  book = open(sample_bytes)
  places: Places = each(3, 4, 6)
  finer = Notebook { ..book, precision: Precision { ..book.precision, places } }
  bytes = finer.to_bytes()
  expect bytes[3] == if places == 3 { 1 } else { 2 }
  expect open(bytes) == finer
  expect unpack(bytes) == Log { places, strikes: unpack(sample_bytes).strikes }
}

test "a chapter with more decimals than its notebook is refused" {
  book = open(sample_bytes)
  var bytes = Notebook { ..book, precision: Precision { ..book.precision, places: 4 } }.to_bytes()
  bytes[4] = 2
  bytes.truncate(bytes.size - 4)
  bytes.put_le32(crc.crc32(0, bytes))
  expect open(bytes) fails Damaged {}
}

test "other files are told from damaged ones" {
  expect open("1.5,L,3\n") fails :not_a_notebook
  expect open("TAP9....") fails :unknown_version
  expect open("TAP") fails Damaged {}
}
