// Cuts a log into chapters, and codes them. They're independent, so that's done on all cores.
part proofs/cutting

import parallel
import ./chapter { Chapter }
import ./notebook { Notebook }
import ./phrase
import ./strikes { Strike, are_valid }
import ./timeline { Precision, Tolerance }

// Long enough that learning the dancer afresh costs very little.
pub const usual_chapter_size = 1 << 18

pub fn encode_chapters(
  logged: [Strike],
  precision: Precision,
  chapter_size: Size,
) -> List<Chapter> {
  proved require are_valid(logged, precision.places)
  claim every part in result { part.precision == precision }
  claim is_coding_of(Notebook { precision, chapters: result }, logged)

  parts = split(logged, precision.tolerance, chapter_size)
  chapters = parallel.map(parts, ((start, end)) => chapter.encode(logged[start..end], precision))
  proof parts_are_chapters(Notebook { precision, chapters }, logged, parts)
  chapters
}

// Returns where each chapter starts and ends. One ends only between phrases, and at a gap that
// rounding can't close.
pub fn split(strikes: [Strike], tolerance: Tolerance, chapter_size: Size) -> List<(Size, Size)> {
  claim are_parts(result, strikes, strikes.size, tolerance)

  var parts = List<(Size, Size)>(), start = 0, end = 0
  while end < strikes.size {
    invariant 0 <= start <= end <= strikes.size, end < strikes.size or start == end
    invariant are_parts(parts, strikes, start, tolerance), may_cut(strikes, start, tolerance)

    end += phrase.first_size(strikes[end..])
    if end == strikes.size
        or (end - start >= chapter_size
          and strikes[end].time - strikes[end - 1].time > 2 * tolerance) {
      parts.push((start, end))
      start = end
    }
  }

  parts
}
