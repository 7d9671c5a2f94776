// Adds a log's new strikes to a notebook, without moving any that it has.
part proofs/adding

import ./chapter { Chapter, is_kept_and_rounded, is_rounding, keeps_join, may_go_on }
import ./cutting { encode_chapters, is_coding_of, may_cut, split, usual_chapter_size }
import ./fidelity
import ./notebook { Notebook, open }
import ./overlap { Join, is_clear_of }
import ./packing { coding_is_restored, rounding_keeps_promises }
import ./restoring {
  all_decode, are_readable, are_sound, chapters_join, decode, one_more_is_sound, strikes_of, unpack,
}
import ./self_check { is_extension }
import ./strikes { Log, Strike, are_valid, is_well_formed }
import ./timeline { LastLogged, Precision }

// A notebook after an `add`, and how many of the log's strikes it already had.
pub data Addition { bytes: List<u8>, skipped: Size }

pub fn add(bytes: [u8], log: Log, chapter_size: Size = usual_chapter_size) -> Addition {
  require is_well_formed(log), chapter_size >= 1

  // It only adds to a notebook that restores, and skips the longest run that it may.
  claim if succeeds {
    (was, tolerance) = (unpack(bytes), open(bytes).precision.tolerance)
    overlap.may_skip(was, log, tolerance, result.skipped) and every count: Size {
      if overlap.may_skip(was, log, tolerance, count) { count <= result.skipped }
    }
  }

  claim if succeeds and result.skipped == log.strikes.size { result.bytes == bytes }

  // The old strikes and phrases stay just as they were, and all the rest of the log follows them.
  claim if succeeds and result.skipped < log.strikes.size {
    (book, grown) = (open(bytes), open(result.bytes))
    (was, now) = (unpack(bytes), unpack(result.bytes))
    (skipped, added) = (log.strikes[..result.skipped], log.strikes[result.skipped..])
    tolerance = book.precision.tolerance
    last_logged = overlap.last_logged_of(was.strikes, skipped, added, tolerance)
    grown.precision.tolerance == tolerance
      and now.places == max(was.places, log.places)
      and is_kept_and_rounded(now.strikes, was.strikes, added, tolerance)
      and keeps_join(now.strikes, was.strikes, added, last_logged)
      and extends(grown, book, added, last_logged)
  }

  // It takes any notebook that restores, and any log whose overlap matches it.
  claim every count: Size {
    if open(bytes) returns book
        and decode(book) returns was
        and overlap.has_size(was.strikes, log.strikes, book.precision.tolerance, count)
        and overlap.are_last(was.strikes, log.strikes[..count], book.precision.tolerance) {
      succeeds
    }
  }

  book = open(bytes)
  stored = decode(book)
  join = overlap.find_join(stored, log, book.precision.tolerance)
  (skipped, added) = (join.skipped, log.strikes[join.skipped..])
  if added.is_empty() { return Addition { bytes, skipped } }

  precision = Precision { ..book.precision, places: max(book.precision.places, log.places) }
  longer = extended(book, added, join, precision, chapter_size) else {
    // Only a mid-session join is refused here, so the notebook has a last strike.
    end = stored.strikes[stored.strikes.size - 1].time
    fail overlap.Mismatch { end, places: stored.places }
  }

  proof extension_is_restored(longer, book, added, join.last_logged)

  // As in `pack`, this only guards against the machine or the toolchain.
  grown = longer.to_bytes()
  is_sound = is_extension(grown, book, stored.strikes, log.strikes, skipped) catch _ { false }
  if not is_sound { panic("a grown notebook doesn't match its log") }
  Addition { bytes: grown, skipped }
}

// However often I add, a notebook keeps `pack`'s promises to all of my logs together. `pack` claims
// the first of these conditions, and `add` the others, as long as a log's last skipped strike has
// the time that it had before.
pub proof fn adding_keeps_promises(
  history: [Strike],
  was: [Strike],
  added: [Strike],
  now: [Strike],
  tolerance: Int,
) {
  require is_rounding(history, was, tolerance)
  require is_kept_and_rounded(now, was, added, tolerance)
  require is_clear_of(was, added, tolerance)
    or (history.last() is some(last) and keeps_join(now, was, added, last.time))
  claim is_rounding(history + added, now, tolerance)
  claim fidelity.keeps_promises(history + added, now, tolerance)

  rounding_keeps_promises(history + added, now, tolerance)
}

// It's none if the join is mid-session, and the last chapter can't take the first of the strikes.
fn extended(
  book: Notebook,
  added: [Strike],
  join: Join,
  precision: Precision,
  chapter_size: Size,
) -> Notebook? {
  proved require not added.is_empty(), are_valid(added, precision.places), are_sound(book.chapters)
  proved require precision.tolerance == book.precision.tolerance,
    precision.places >= book.precision.places
  proved require may_go_on(strikes_of(book.chapters), join.last_logged, added, precision)
  proved require join.is_mid_session
    == (not is_clear_of(strikes_of(book.chapters), added, precision.tolerance))
  claim join.is_mid_session or result is not none
  claim if result is some(longer) {
    longer.precision == precision and extends(longer, book, added, join.last_logged)
  }

  if book.chapters.last() is some(last) and last.precision == precision {
    earlier = book.chapters[..book.chapters.size - 1]
    proof one_more_is_sound(earlier, last)
    taken = share_of(last, added, join, chapter_size)

    // A chapter knows nothing of those before it, and another program may have left this one empty.
    last_logged = if last.strike_count == 0 { none } else { join.last_logged }
    if taken > 0 and last.extended(added[..taken], last_logged) is some(longer) {
      later = encode_chapters(added[taken..], precision, chapter_size)
      return Notebook { precision, chapters: earlier + [longer] + later }
    }
  }

  // In a new chapter, rounding could put these strikes on or before the last one.
  if join.is_mid_session { return none }
  Notebook { precision, chapters: book.chapters + encode_chapters(added, precision, chapter_size) }
}

// How many of the added strikes go in the last chapter.
fn share_of(last: Chapter, added: [Strike], join: Join, chapter_size: Size) -> Size {
  room = max(chapter_size - last.strike_count, 0)

  // All do if they fit. Learning the dancer afresh each day would take about a twentieth more room.
  if not join.is_mid_session {
    return if added.size <= room { added.size } else { 0 }
  }

  // Mid-session, they have to go beside the last strike. So even a full chapter takes them, as far
  // as the first place where it may end.
  if last.strike_count == 0 { return 0 }
  (_, end) = split(added, last.precision.tolerance, room)[0]
  end
}
