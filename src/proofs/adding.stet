part of adding

// Whether `grown` has all of the book's phrases, and then the cheapest that were found for these
// strikes. The book's last chapter takes some of them, and new chapters have the rest.
spec fn extends(grown: Notebook, book: Notebook, added: [Strike], last_logged: LastLogged) -> Bool {
  (count, tolerance) = (book.chapters.size, book.precision.tolerance)
  stored = strikes_of(book.chapters)
  if not (are_sound(book.chapters) and may_go_on(stored, last_logged, added, grown.precision)) {
    return false
  }

  if grown.precision.tolerance != tolerance or grown.chapters.size < count { return false }

  is_clear = is_clear_of(stored, added, tolerance)
  later = Notebook { ..grown, chapters: grown.chapters[count..] }
  if grown.chapters[..count] == book.chapters { return is_clear and is_coding_of(later, added) }
  if count == 0 { return false }
  (longer, shorter) = (grown.chapters[count - 1], book.chapters[count - 1])
  taken = longer.strike_count - shorter.strike_count
  0 < taken <= added.size
    and (if is_clear { taken == added.size } else { shorter.strike_count > 0 })
    and may_cut(added, taken, tolerance)
    and grown.chapters[..count - 1] == book.chapters[..count - 1]
    and longer.continues(shorter, added[..taken], last_logged_in(shorter, last_logged))
    and is_coding_of(later, added[taken..])
}

// When the last chapter's last strike was logged, given when the notebook's was.
spec fn last_logged_in(last: Chapter, last_logged: LastLogged) -> LastLogged {
  if last.strike_count == 0 { none } else { last_logged }
}

spec fn restores_addition(
  longer: Notebook,
  book: Notebook,
  added: [Strike],
  last_logged: LastLogged,
) -> Bool {
  (was, now) = (strikes_of(book.chapters), strikes_of(longer.chapters))
  are_sound(longer.chapters)
    and is_kept_and_rounded(now, was, added, book.precision.tolerance)
    and keeps_join(now, was, added, last_logged)
}

proof fn extension_is_restored(
  longer: Notebook,
  book: Notebook,
  added: [Strike],
  last_logged: LastLogged,
) {
  require extends(longer, book, added, last_logged)
  claim are_readable(longer.chapters)
  claim if all_decode(longer.chapters) { restores_addition(longer, book, added, last_logged) }

  if not all_decode(longer.chapters) { return }
  count = book.chapters.size
  later = Notebook { ..longer, chapters: longer.chapters[count..] }
  if longer.chapters[..count] == book.chapters {
    coding_is_restored(later, added)
    chapters_join(book.chapters, later.chapters)
  } else {
    (earlier, last) = (book.chapters[..count - 1], book.chapters[count - 1])
    grown = longer.chapters[count - 1]
    taken = grown.strike_count - last.strike_count
    chapter.continuation_is_restored(grown, last, added[..taken], last_logged_in(last, last_logged))
    one_more_is_sound(earlier, last)
    one_more_is_sound(earlier, grown)
    coding_is_restored(later, added[taken..])
    chapters_join(earlier + [grown], later.chapters)
  }
}
