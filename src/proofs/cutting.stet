part of cutting

// Whether rounding can't close the gap before this strike.
pub spec fn may_cut(strikes: [Strike], at: Int, tolerance: Int) -> Bool {
  not (0 < at < strikes.size) or strikes[at].time - strikes[at - 1].time > 2 * tolerance
}

// Whether these parts run end to end through the first `size` strikes.
spec fn are_parts(parts: [(Size, Size)], strikes: [Strike], size: Int, tolerance: Int) -> Bool {
  (parts.last()?.1 else 0) == size and every at, (start, end) in parts {
    start == (if at == 0 { 0 } else { parts[at - 1].1 })
      and start < end <= size
      and may_cut(strikes, start, tolerance)
  }
}

pub spec fn start_of(notebook: Notebook, at: Int) -> Int {
  decreases at
  claim result >= 0

  if 1 <= at <= notebook.chapters.size {
    start_of(notebook, at - 1) + notebook.chapters[at - 1].strike_count
  } else {
    0
  }
}

// Whether the chapters hold these strikes, and each phrase is the cheapest that was found.
pub spec fn is_coding_of(notebook: Notebook, logged: [Strike]) -> Bool {
  start_of(notebook, notebook.chapters.size) == logged.size
    and every at, part in notebook.chapters {
      (start, end) = (start_of(notebook, at), start_of(notebook, at + 1))
      start < end <= logged.size
        and may_cut(logged, start, notebook.precision.tolerance)
        and part.precision == notebook.precision
        and part.is_coding_of(logged[start..end])
    }
}

proof fn parts_are_chapters(notebook: Notebook, logged: [Strike], parts: [(Size, Size)]) {
  require are_parts(parts, logged, logged.size, notebook.precision.tolerance)
  require notebook.chapters.size == parts.size
  require every at, (start, end) in parts {
    notebook.chapters[at].strike_count == end - start
      and notebook.chapters[at].precision == notebook.precision
      and notebook.chapters[at].is_coding_of(logged[start..end])
  }

  claim is_coding_of(notebook, logged)

  prove every at in 0..parts.size + 1 {
    start_of(notebook, at) == if at == 0 { 0 } else { parts[at - 1].1 }
  }
}
