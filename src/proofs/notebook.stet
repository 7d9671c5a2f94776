part of notebook

// ## The file

spec fn chapter_bytes(part: Chapter, is_mixed: Bool) -> [u8] {
  (if is_mixed { leb128.encoding(part.precision.places) } else { [] })
    + leb128.encoding(part.strike_count)
    + leb128.encoding(part.bytes.size)
    + part.bytes
}

spec fn bytes_of(chapters: [Chapter], is_mixed: Bool) -> [u8] {
  chapters.flat_map(part => chapter_bytes(part, is_mixed))
}

spec fn Notebook.version(self) -> u8 {
  if @is_mixed() { mixed_version } else { uniform_version }
}

spec fn Notebook.heading(self) -> [u8] {
  leb128.encoding(@precision.places)
    + leb128.encoding(@precision.tolerance)
    + leb128.encoding(@chapters.size)
}

spec fn Notebook.contents(self) -> [u8] { @heading() + bytes_of(@chapters, @is_mixed()) }

spec fn Notebook.file(self) -> [u8] {
  checked = magic.bytes + [@version()] + @contents()
  sum = crc.crc32_of(0, checked)
  checked + [u8.wrap(sum), u8.wrap(sum >> 8), u8.wrap(sum >> 16), u8.wrap(sum >> 24)]
}

// ## The chapters

// Whether rounding can't close the gap before this strike.
pub spec fn may_cut(strikes: [Strike], at: Int, tolerance: Int) -> Bool {
  not (0 < at < strikes.size) or strikes[at].time - strikes[at - 1].time > 2 * tolerance
}

// Whether these parts run end to end through the first `size` strikes.
spec fn are_parts(parts: [(Size, Size)], strikes: [Strike], size: Int, tolerance: Int) -> Bool {
  (parts.last()?.1 else 0) == size and every at, (start, end) in parts {
    start == (if at == 0 { 0 } else { parts[at - 1].1 })
      and start < end <= size
      and may_cut(strikes, start, tolerance)
  }
}

spec fn Notebook.start_of(self, at: Int) -> Int {
  decreases at
  claim result >= 0

  if 1 <= at <= @chapters.size { @start_of(at - 1) + @chapters[at - 1].strike_count } else { 0 }
}

pub spec fn Notebook.is_coding_of(self, logged: [Strike]) -> Bool {
  @start_of(@chapters.size) == logged.size and every at, part in @chapters {
    (start, end) = (@start_of(at), @start_of(at + 1))
    start < end <= logged.size
      and may_cut(logged, start, @precision.tolerance)
      and part.precision == @precision
      and part.is_coding_of(logged[start..end])
  }
}

proof fn parts_are_chapters(notebook: Notebook, logged: [Strike], parts: [(Size, Size)]) {
  require are_parts(parts, logged, logged.size, notebook.precision.tolerance)
  require notebook.chapters.size == parts.size
  require every at, (start, end) in parts {
    notebook.chapters[at].strike_count == end - start
      and notebook.chapters[at].precision == notebook.precision
      and notebook.chapters[at].is_coding_of(logged[start..end])
  }

  claim notebook.is_coding_of(logged)

  prove every at in 0..parts.size + 1 {
    notebook.start_of(at) == if at == 0 { 0 } else { parts[at - 1].1 }
  }
}

// ## Restoring

pub spec fn strikes_of(chapters: [Chapter]) -> [Strike] {
  chapters.flat_map(part => part.strikes())
}

spec fn comes_after(earlier: [Strike], later: [Strike]) -> Bool {
  earlier.is_empty() or later.is_empty() or earlier[earlier.size - 1].time < later[0].time
}

spec fn is_sound_at(chapters: [Chapter], at: Int) -> Bool {
  0 <= at < chapters.size
    and chapters[at].decodes()
    and comes_after(strikes_of(chapters[..at]), chapters[at].strikes())
}

// Whether every chapter restores, and they're in order.
pub spec fn are_sound(chapters: [Chapter]) -> Bool {
  every at in 0..chapters.size { is_sound_at(chapters, at) }
}

pub proof fn one_more_is_sound(chapters: [Chapter], next: Chapter) {
  claim are_sound(chapters + [next])
    == (are_sound(chapters)
      and next.decodes()
      and comes_after(strikes_of(chapters), next.strikes()))
}

pub proof fn chapters_join(earlier: [Chapter], later: [Chapter]) {
  require are_sound(earlier), are_sound(later), comes_after(strikes_of(earlier), strikes_of(later))
  decreases later.size
  claim are_sound(earlier + later)

  if later.last() is some(last) {
    chapters_join(earlier, later[..later.size - 1])
    one_more_is_sound(earlier + later[..later.size - 1], last)
  }
}

pub spec fn all_decode(chapters: [Chapter]) -> Bool {
  every part in chapters { part.decodes() }
}

pub spec fn are_readable(chapters: [Chapter]) -> Bool {
  every part in chapters { part.decodes() or part.is_readable() }
}

spec fn restores_coding(notebook: Notebook, logged: [Strike]) -> Bool {
  (restored, tolerance) = (strikes_of(notebook.chapters), notebook.precision.tolerance)
  are_sound(notebook.chapters)
    and is_rounding(logged, restored, tolerance)
    and fidelity.keeps_promises(logged, restored, tolerance)
}

pub proof fn coding_is_restored(notebook: Notebook, logged: [Strike]) {
  require notebook.is_coding_of(logged)
  claim are_readable(notebook.chapters)
  claim if all_decode(notebook.chapters) { restores_coding(notebook, logged) }

  if not all_decode(notebook.chapters) { return }
  first_chapters_are_restored(notebook, logged, notebook.chapters.size)
  rounding_keeps_promises(logged, strikes_of(notebook.chapters), notebook.precision.tolerance)
}

proof fn first_chapters_are_restored(notebook: Notebook, logged: [Strike], count: Int) {
  require notebook.is_coding_of(logged),
    all_decode(notebook.chapters),
    0 <= count <= notebook.chapters.size
  decreases count
  claim are_sound(notebook.chapters[..count]), notebook.start_of(count) <= logged.size
  claim is_rounding(
    logged[..notebook.start_of(count)],
    strikes_of(notebook.chapters[..count]),
    notebook.precision.tolerance,
  )

  if count > 0 {
    (earlier, last) = (notebook.chapters[..count - 1], notebook.chapters[count - 1])
    (start, end) = (notebook.start_of(count - 1), notebook.start_of(count))
    first_chapters_are_restored(notebook, logged, count - 1)
    chapter.coding_is_restored(last, logged[start..end])
  }
}

pub proof fn rounding_keeps_promises(logged: [Strike], restored: [Strike], tolerance: Int) {
  require is_rounding(logged, restored, tolerance)
  claim fidelity.keeps_promises(logged, restored, tolerance)

  prove every soft in 0..logged.size {
    every loud in 0..logged.size {
      if logged[soft].strength <= logged[loud].strength {
        restored[soft].strength <= restored[loud].strength
      }
    }
  } by {
    strength.louder_is_never_softer(logged[soft].strength, logged[loud].strength)
  }
}
