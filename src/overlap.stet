// Finds the start of a log that a notebook already has.
import ./strength
import ./strikes { Log, Places, Strike, Time, are_in_order }
import ./timeline { Tolerance }

// Has the notebook's last restored time, and its decimals.
pub data Mismatch { end: Time, places: Places }

Mismatch is Shown {
  fn text(self) -> LogLine {
    var end = List<u8>()
    strikes.put_unix_time(edit end, @end, @places)
    "the log's overlap doesn't match the notebook's last strikes, which end at {end.utf8_lossy()}"
  }
}

// Whether the overlap is just the log's first `count` strikes.
pub spec fn has_size(stored: [Strike], logged: [Strike], tolerance: Int, count: Int) -> Bool {
  0 <= count <= logged.size and every at, strike in logged {
    (at < count) == (stored.last() is some(last) and strike.time <= last.time + tolerance)
  }
}

// Whether these are the notebook's last strikes, one for one.
pub spec fn are_last(stored: [Strike], logged: [Strike], tolerance: Int) -> Bool {
  logged.size <= stored.size and every at, was in logged {
    now = stored[stored.size - logged.size + at]
    now.foot == was.foot
      and was.time - tolerance <= now.time <= was.time + tolerance
      and now.strength == strength.from_level(strength.to_level(was.strength))
  }
}

// Whether this log may have new strikes in its overlap. It has to start too early for its first
// strike to be taken for the notebook's last, and to have no more decimals.
pub spec fn may_go_on_early(stored: Log, log: Log, tolerance: Int) -> Bool {
  log.places <= stored.places
    and stored.strikes.last() is some(last)
    and log.strikes.first() is some(first)
    and first.time < last.time - tolerance
}

// Whether the log's first `count` strikes match, and are enough for it to be added.
pub spec fn may_skip(stored: Log, log: Log, tolerance: Int, count: Int) -> Bool {
  0 <= count <= log.strikes.size
    and are_last(stored.strikes, log.strikes[..count], tolerance)
    and (has_size(stored.strikes, log.strikes, tolerance, count)
      or (count >= 1 and may_go_on_early(stored, log, tolerance)))
}

// How many of the log's strikes to skip.
pub fn size(stored: Log, log: Log, tolerance: Tolerance) -> Size {
  proved require are_in_order(log.strikes)
  claim if succeeds { may_skip(stored, log, tolerance, result) }

  // A log that matches is never refused, and the longest run that matches is skipped.
  claim every count: Size {
    if may_skip(stored, log, tolerance, count) { succeeds and result >= count }
  }

  // So a whole log that has grown is taken, whatever came next, and none of its new strikes is
  // taken for an old one.
  spec is_whole = are_last(stored.strikes, log.strikes.first_items(stored.strikes.size), tolerance)
    and stored.strikes.size <= log.strikes.size
  claim if is_whole and may_go_on_early(stored, log, tolerance) { succeeds }
  claim if is_whole and succeeds { result == stored.strikes.size }

  logged = log.strikes
  last = stored.strikes.last() else return 0
  whole = logged.find_where(strike => strike.time > last.time + tolerance) else logged.size
  if whole == 0 { return 0 }

  may_be_less = log.places <= stored.places and logged[0].time < last.time - tolerance
  fewest = if may_be_less { 1 } else { whole }
  for count in reverse fewest..min(whole, stored.strikes.size) + 1 {
    // Trying the last strike first saves going through most runs.
    if is_match(last, logged[count - 1], tolerance)
        and ends_with(stored.strikes, logged[..count], tolerance) {
      return count
    }
  }

  fail Mismatch { end: last.time, places: stored.places }
}

fn ends_with(stored: [Strike], logged: [Strike], tolerance: Tolerance) -> Bool {
  require logged.size <= stored.size
  claim result == are_last(stored, logged, tolerance)

  for at, now in stored[stored.size - logged.size..] {
    if not is_match(now, logged[at], tolerance) { return false }
  }

  true
}

fn is_match(now: Strike, was: Strike, tolerance: Tolerance) -> Bool {
  now.foot == was.foot
    and (now.time - was.time).abs() <= tolerance
    and now.strength == strength.from_level(strength.to_level(was.strength))
}
