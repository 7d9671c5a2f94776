import ./adding { add }
import ./practice { scramble }
import ./samples { late_log, sample_bytes, sample_with_jump }

test "the check on an addition notices a strike that's lost or changed, old or new" {
  (book, stored) = (open(sample_bytes), unpack(sample_bytes).strikes)
  grown = add(sample_bytes, late_log).bytes
  expect is_extension(grown, book, stored, late_log.strikes, 0)
  expect not is_extension(sample_bytes, book, stored, late_log.strikes, 0)
  expect not is_extension(grown, book, stored, scramble(2_000_000, 5), 0)
  expect not is_extension(grown, book, stored[..stored.size - 1], late_log.strikes, 0)
  without_first = Notebook { ..book, chapters: open(grown).chapters[1..] }.to_bytes()
  expect not is_extension(without_first, book, stored, late_log.strikes, 0)
}

test "it also notices a join that merges two times, or splits one" {
  (book, stored) = (open(sample_bytes), unpack(sample_bytes).strikes)
  (delay, other) = each((0, 1), (1, 0))
  grown = add(sample_bytes, sample_with_jump(delay)).bytes
  expect is_extension(grown, book, stored, sample_with_jump(delay).strikes, stored.size)
  expect not is_extension(grown, book, stored, sample_with_jump(other).strikes, stored.size)
}
