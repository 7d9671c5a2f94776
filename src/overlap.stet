// Finds the start of a log that a notebook already has.
import ./strength
import ./strikes { Strike, are_in_order }
import ./timeline { Tolerance }

pub data Mismatch {}

Mismatch is Shown {
  fn text(self) -> LogLine {
    "the log's overlap doesn't match the notebook's last strikes"
  }
}

// Whether the overlap is just the log's first `count` strikes.
pub spec fn has_size(stored: [Strike], logged: [Strike], tolerance: Int, count: Int) -> Bool {
  0 <= count <= logged.size and every at, strike in logged {
    (at < count) == (stored.last() is some(last) and strike.time <= last.time + tolerance)
  }
}

// Whether these are the notebook's last strikes, one for one.
pub spec fn are_last(stored: [Strike], logged: [Strike], tolerance: Int) -> Bool {
  logged.size <= stored.size and every at, was in logged {
    now = stored[stored.size - logged.size + at]
    now.foot == was.foot
      and was.time - tolerance <= now.time <= was.time + tolerance
      and now.strength == strength.from_level(strength.to_level(was.strength))
  }
}

// Whether the log starts too long before the notebook's last strike to be taken for it.
spec fn starts_earlier(stored: [Strike], logged: [Strike], tolerance: Int) -> Bool {
  stored.last() is some(last)
    and logged.first() is some(first)
    and first.time < last.time - tolerance
}

// How many of the log's strikes to skip. Rounding can't move any of the rest back as far as the
// notebook's last.
pub fn size(stored: [Strike], logged: [Strike], tolerance: Tolerance) -> Size {
  proved require are_in_order(logged)
  claim if succeeds {
    has_size(stored, logged, tolerance, result) and are_last(stored, logged[..result], tolerance)
  }

  // An overlap that matches is never refused.
  claim every count: Size {
    if has_size(stored, logged, tolerance, count) and are_last(stored, logged[..count], tolerance) {
      succeeds
    }
  }

  // Nor is a whole log that has grown, whatever came next, and no new strike is taken for an old
  // one.
  claim if starts_earlier(stored, logged, tolerance)
      and stored.size <= logged.size
      and are_last(stored, logged[..stored.size], tolerance) {
    succeeds and result == stored.size
  }

  last = stored.last() else return 0
  count = logged.find_where(strike => strike.time > last.time + tolerance) else logged.size
  if count > stored.size { fail Mismatch {} }
  for at, now in stored[stored.size - count..] {
    was = logged[at]
    if now.foot != was.foot
        or (now.time - was.time).abs() > tolerance
        or now.strength != strength.from_level(strength.to_level(was.strength)) {
      fail Mismatch {}
    }
  }

  count
}
