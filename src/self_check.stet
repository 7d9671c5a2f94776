// People will delete their logs, so `pack` and `add` restore what they're about to save, and
// compare the two. No proof relies on these checks, which guard against a faulty machine or
// toolchain.
import ./fidelity
import ./notebook { Notebook, open }
import ./restoring { decode, unpack }
import ./strikes { Log, Strike }
import ./timeline { Tolerance }

pub fn is_packing_of(bytes: [u8], log: Log, tolerance: Tolerance) -> Bool {
  claim result
    == (unpack(bytes) returns back
      and back.places == log.places
      and fidelity.keeps_promises(log.strikes, back.strikes, tolerance))

  back = unpack(bytes) catch _ { return false }
  back.places == log.places and fidelity.is_faithful(log.strikes, back.strikes, tolerance)
}

// To save time, it restores from the old last chapter on, and only compares those before it.
pub fn is_extension(
  bytes: [u8],
  book: Notebook,
  stored: [Strike],
  logged: [Strike],
  skipped: Size,
) -> Bool {
  grown = open(bytes)
  kept = book.chapters.first_items(max(book.chapters.size - 1, 0))
  if grown.chapters.first_items(kept.size) != kept { return false }

  before = stored.last_items(book.chapters.last()?.strike_count else 0)
  back = decode(Notebook { ..grown, chapters: grown.chapters[kept.size..] }).strikes

  // The last skipped strike is compared too, so that the join is checked.
  common = Int(skipped > 0 and before.size > 0)
  back.first_items(before.size) == before
    and fidelity.is_faithful(
      logged[skipped - common..],
      back[before.size - common..],
      book.precision.tolerance,
    )
}
