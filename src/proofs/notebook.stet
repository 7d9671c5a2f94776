part of notebook

// ## The file

spec fn chapter_bytes(part: Chapter, is_mixed: Bool) -> [u8] {
  (if is_mixed { leb128.encoding(part.precision.places) } else { [] })
    + leb128.encoding(part.strike_count)
    + leb128.encoding(part.bytes.size)
    + part.bytes
}

spec fn bytes_of(chapters: [Chapter], is_mixed: Bool) -> [u8] {
  chapters.flat_map(part => chapter_bytes(part, is_mixed))
}

spec fn Notebook.version(self) -> u8 {
  if @is_mixed() { mixed_version } else { uniform_version }
}

spec fn Notebook.heading(self) -> [u8] {
  leb128.encoding(@precision.places)
    + leb128.encoding(@precision.tolerance)
    + leb128.encoding(@chapters.size)
}

spec fn Notebook.contents(self) -> [u8] { @heading() + bytes_of(@chapters, @is_mixed()) }

spec fn Notebook.file(self) -> [u8] {
  checked = magic.bytes + [@version()] + @contents()
  sum = crc.crc32_of(0, checked)
  checked + [u8.wrap(sum), u8.wrap(sum >> 8), u8.wrap(sum >> 16), u8.wrap(sum >> 24)]
}

// ## The chapters

// Whether rounding can't close the gap before this strike.
spec fn may_cut(strikes: [Strike], at: Int, tolerance: Int) -> Bool {
  not (0 < at < strikes.size) or strikes[at].time - strikes[at - 1].time > 2 * tolerance
}

// Whether these parts run end to end through the first `size` strikes.
spec fn are_parts(parts: [(Size, Size)], strikes: [Strike], size: Int, tolerance: Int) -> Bool {
  (parts.last()?.1 else 0) == size and every at, (start, end) in parts {
    start == (if at == 0 { 0 } else { parts[at - 1].1 })
      and start < end <= size
      and may_cut(strikes, start, tolerance)
  }
}

spec fn Notebook.start_of(self, at: Int) -> Int {
  decreases at
  claim result >= 0

  if 1 <= at <= @chapters.size { @start_of(at - 1) + @chapters[at - 1].strike_count } else { 0 }
}

spec fn Notebook.is_coding_of(self, logged: [Strike]) -> Bool {
  @start_of(@chapters.size) == logged.size and every at, part in @chapters {
    (start, end) = (@start_of(at), @start_of(at + 1))
    start < end <= logged.size
      and may_cut(logged, start, @precision.tolerance)
      and part.precision == @precision
      and part.is_coding_of(logged[start..end])
  }
}

proof fn parts_are_chapters(notebook: Notebook, logged: [Strike], parts: [(Size, Size)]) {
  require are_parts(parts, logged, logged.size, notebook.precision.tolerance)
  require notebook.chapters.size == parts.size
  require every at, (start, end) in parts {
    notebook.chapters[at].strike_count == end - start
      and notebook.chapters[at].precision == notebook.precision
      and notebook.chapters[at].is_coding_of(logged[start..end])
  }

  claim notebook.is_coding_of(logged)

  prove every at in 0..parts.size + 1 {
    notebook.start_of(at) == if at == 0 { 0 } else { parts[at - 1].1 }
  }
}

proof fn chapter_joins(
  notebook: Notebook,
  logged: [Strike],
  at: Int,
  so_far: [Strike],
  part: [Strike],
) {
  spec tolerance = notebook.precision.tolerance
  spec start = notebook.start_of(at)
  spec end = notebook.start_of(at + 1)

  require start < end <= logged.size, may_cut(logged, start, tolerance)
  require is_rounding(logged[..start], so_far, tolerance),
    is_rounding(logged[start..end], part, tolerance)

  claim is_rounding(logged[..end], so_far + part, tolerance)
  claim so_far.is_empty() or so_far[so_far.size - 1].time < part[0].time
}

proof fn rounding_keeps_promises(logged: [Strike], restored: [Strike], tolerance: Int) {
  require is_rounding(logged, restored, tolerance)
  claim fidelity.keeps_promises(logged, restored, tolerance)

  prove every soft in 0..logged.size {
    every loud in 0..logged.size {
      if logged[soft].strength <= logged[loud].strength {
        restored[soft].strength <= restored[loud].strength
      }
    }
  } by {
    strength.louder_is_never_softer(logged[soft].strength, logged[loud].strength)
  }
}
