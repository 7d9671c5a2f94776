part of restoring

pub spec fn strikes_of(chapters: [Chapter]) -> [Strike] {
  chapters.flat_map(part => part.strikes())
}

spec fn comes_after(earlier: [Strike], later: [Strike]) -> Bool {
  earlier.is_empty() or later.is_empty() or earlier[earlier.size - 1].time < later[0].time
}

spec fn is_sound_at(chapters: [Chapter], at: Int) -> Bool {
  0 <= at < chapters.size
    and chapters[at].decodes()
    and comes_after(strikes_of(chapters[..at]), chapters[at].strikes())
}

// Whether every chapter restores, and they're in order.
pub spec fn are_sound(chapters: [Chapter]) -> Bool {
  every at in 0..chapters.size { is_sound_at(chapters, at) }
}

pub proof fn one_more_is_sound(chapters: [Chapter], next: Chapter) {
  claim are_sound(chapters + [next])
    == (are_sound(chapters)
      and next.decodes()
      and comes_after(strikes_of(chapters), next.strikes()))
}

pub proof fn chapters_join(earlier: [Chapter], later: [Chapter]) {
  require are_sound(earlier), are_sound(later), comes_after(strikes_of(earlier), strikes_of(later))
  decreases later.size
  claim are_sound(earlier + later)

  if later.last() is some(last) {
    chapters_join(earlier, later[..later.size - 1])
    one_more_is_sound(earlier + later[..later.size - 1], last)
  }
}

pub spec fn all_decode(chapters: [Chapter]) -> Bool {
  every part in chapters { part.decodes() }
}

pub spec fn are_readable(chapters: [Chapter]) -> Bool {
  every part in chapters { part.decodes() or part.is_readable() }
}
