// Restores a notebook's strikes, all at once or a phrase at a time. Its chapters are decoded on all
// cores.
part proofs/restoring

import parallel
import ./chapter { Chapter, Performance }
import ./notebook { Notebook, has_right_checksum, open }
import ./range_coder { Damaged }
import ./strikes { Log, Strike, Time, are_whole_ticks }

pub fn unpack(bytes: [u8]) -> Log {
  claim if succeeds { result == decode(open(bytes)) }
  claim if succeeds { are_whole_ticks(result.strikes, result.places) }
  claim if succeeds { has_right_checksum(bytes) }

  decode(open(bytes))
}

pub fn decode(book: Notebook) -> Log {
  claim succeeds == are_sound(book.chapters)
  claim if succeeds {
    result.places == book.precision.places
      and result.strikes == strikes_of(book.chapters)
      and are_whole_ticks(result.strikes, result.places)
  }

  // With the first claim, this lets `pack` and `add` show that what they write is restored.
  claim if are_readable(book.chapters) { all_decode(book.chapters) }

  parts = decode_each(book.chapters)
  var log = Log { places: book.precision.places }
  log.strikes.reserve(parts.sum(part => part.size))
  for at, part in take parts {
    invariant log.strikes == strikes_of(book.chapters[..at])
    invariant every done in 0..at { is_sound_at(book.chapters, done) }

    // A chapter may have fewer decimals than its notebook.
    proof strikes.more_places(part, book.chapters[at].precision.places, book.precision.places)
    check_order(log.strikes.last()?.time, part.first()?.time)
    log.strikes.extend(part)
  }

  log
}

fn decode_each(chapters: [Chapter]) -> List<List<Strike>> {
  claim if are_readable(chapters) { succeeds }
  claim if succeeds {
    result.size == chapters.size and every at, part in chapters {
      part.decodes()
        and result[at] == part.strikes()
        and are_whole_ticks(result[at], part.precision.places)
    }
  }

  parallel.map(chapters, part => part.decode())
}

// Passes each phrase to `note`, with a page for its chapter that starts out `blank`, and returns
// the pages. It reads all of the notebook, so it refuses whatever `unpack` would.
pub fn gather<Page: Copy>(
  book: Notebook,
  blank: Page,
  note: pure fn(edit Page, Performance),
) -> List<Page> {
  parts = parallel.map(book.chapters, part => {
    var page = copy blank, start: Time? = none, end: Time? = none
    part.each_phrase(performance => {
      start = start else performance.strikes[0].time
      end = performance.strikes[performance.strikes.size - 1].time
      note(edit page, performance)
    })

    (page, start, end)
  })

  var pages = List<Page>(), earlier_end: Time? = none
  for (page, start, end) in take parts {
    check_order(earlier_end, start)
    earlier_end = end else earlier_end
    pages.push(page)
  }

  pages
}

// A chapter has to start after the earlier ones end. A time is none where there are no strikes.
fn check_order(earlier_end: Time?, start: Time?) {
  if earlier_end is some(last) and start is some(first) and first <= last { fail Damaged {} }
}
