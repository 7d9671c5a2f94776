part of packing

pub spec fn restores_coding(notebook: Notebook, logged: [Strike]) -> Bool {
  (restored, tolerance) = (strikes_of(notebook.chapters), notebook.precision.tolerance)
  are_sound(notebook.chapters)
    and is_rounding(logged, restored, tolerance)
    and fidelity.keeps_promises(logged, restored, tolerance)
}

pub proof fn coding_is_restored(notebook: Notebook, logged: [Strike]) {
  require is_coding_of(notebook, logged)
  claim are_readable(notebook.chapters)
  claim if all_decode(notebook.chapters) { restores_coding(notebook, logged) }

  if not all_decode(notebook.chapters) { return }
  first_chapters_are_restored(notebook, logged, notebook.chapters.size)
  rounding_keeps_promises(logged, strikes_of(notebook.chapters), notebook.precision.tolerance)
}

proof fn first_chapters_are_restored(notebook: Notebook, logged: [Strike], count: Int) {
  require is_coding_of(notebook, logged),
    all_decode(notebook.chapters),
    0 <= count <= notebook.chapters.size
  decreases count
  claim are_sound(notebook.chapters[..count]), start_of(notebook, count) <= logged.size
  claim is_rounding(
    logged[..start_of(notebook, count)],
    strikes_of(notebook.chapters[..count]),
    notebook.precision.tolerance,
  )

  if count > 0 {
    (earlier, last) = (notebook.chapters[..count - 1], notebook.chapters[count - 1])
    (start, end) = (start_of(notebook, count - 1), start_of(notebook, count))
    first_chapters_are_restored(notebook, logged, count - 1)
    chapter.coding_is_restored(last, logged[start..end])
  }
}

pub proof fn rounding_keeps_promises(logged: [Strike], restored: [Strike], tolerance: Int) {
  require is_rounding(logged, restored, tolerance)
  claim fidelity.keeps_promises(logged, restored, tolerance)

  prove every soft in 0..logged.size {
    every loud in 0..logged.size {
      if logged[soft].strength <= logged[loud].strength {
        restored[soft].strength <= restored[loud].strength
      }
    }
  } by {
    strength.louder_is_never_softer(logged[soft].strength, logged[loud].strength)
  }
}
