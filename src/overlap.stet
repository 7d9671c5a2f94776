// Finds the start of a log that a notebook already has, and how the rest joins on.
//
// The overlap is the log's strikes up to the notebook's last restored time plus the tolerance.
// Usually all of it is skipped. But if the log was packed mid-session, as between the two feet of a
// jump, the overlap can end with new strikes.
import ./strength
import ./strikes { Log, Places, Strike, Time, are_in_order }
import ./timeline { LastLogged, Tolerance }

pub data Join {
  skipped: Size,            // how many of the log's strikes the notebook already has
  is_mid_session: Bool,     // whether the first new strike is in the overlap
  last_logged: LastLogged,  // of the notebook's last strike, as `last_logged_of` says
}

// Has the notebook's last restored time, and its decimals.
pub data Mismatch { end: Time, places: Places }

Mismatch is Shown {
  fn text(self) -> LogLine {
    var end = List<u8>()
    strikes.put_unix_time(edit end, @end, @places)
    "the log's overlap doesn't match the notebook's last strikes, which end at {end.utf8_lossy()}"
  }
}

// Whether the overlap is just the log's first `count` strikes.
pub spec fn has_size(stored: [Strike], logged: [Strike], tolerance: Int, count: Int) -> Bool {
  0 <= count <= logged.size and every at, strike in logged {
    (at < count) == (stored.last() is some(last) and strike.time <= last.time + tolerance)
  }
}

// Whether these are the notebook's last strikes, one for one.
pub spec fn are_last(stored: [Strike], logged: [Strike], tolerance: Int) -> Bool {
  logged.size <= stored.size and every at, was in logged {
    now = stored[stored.size - logged.size + at]
    now.foot == was.foot
      and was.time - tolerance <= now.time <= was.time + tolerance
      and now.strength == strength.from_level(strength.to_level(was.strength))
  }
}

// Whether this log may have new strikes in its overlap. It has to start too early for its first
// strike to be taken for the notebook's last, and to have no more decimals.
pub spec fn may_join_mid_session(stored: Log, log: Log, tolerance: Int) -> Bool {
  log.places <= stored.places
    and stored.strikes.last() is some(last)
    and log.strikes.first() is some(first)
    and first.time < last.time - tolerance
}

// Whether the log's first `count` strikes match, and are enough for it to be added.
pub spec fn may_skip(stored: Log, log: Log, tolerance: Int, count: Int) -> Bool {
  0 <= count <= log.strikes.size
    and are_last(stored.strikes, log.strikes[..count], tolerance)
    and (has_size(stored.strikes, log.strikes, tolerance, count)
      or (count >= 1 and may_join_mid_session(stored, log, tolerance)))
}

// Whether these strikes are all after the overlap, so that rounding can't move them back as far as
// the stored ones.
pub spec fn is_clear_of(stored: [Strike], added: [Strike], tolerance: Int) -> Bool {
  stored.is_empty() or added.is_empty() or stored[stored.size - 1].time + tolerance < added[0].time
}

// When the notebook's last strike was logged. Mid-session, that's the last skipped strike's time.
// Otherwise the log needn't have that strike, and its restored time stands in.
pub spec fn last_logged_of(
  stored: [Strike],
  skipped: [Strike],
  added: [Strike],
  tolerance: Int,
) -> LastLogged {
  if is_clear_of(stored, added, tolerance) { stored.last()?.time } else { skipped.last()?.time }
}

pub fn find_join(stored: Log, log: Log, tolerance: Tolerance) -> Join {
  proved require are_in_order(log.strikes)
  claim if succeeds { may_skip(stored, log, tolerance, result.skipped) }
  claim if succeeds {
    (skipped, added) = (log.strikes[..result.skipped], log.strikes[result.skipped..])
    result.is_mid_session == (not is_clear_of(stored.strikes, added, tolerance))
      and result.last_logged == last_logged_of(stored.strikes, skipped, added, tolerance)
  }

  // A log that matches is never refused, and the longest run that matches is skipped.
  claim every count: Size {
    if may_skip(stored, log, tolerance, count) { succeeds and result.skipped >= count }
  }

  // So a whole log that has grown is taken, whatever came next, and none of its new strikes is
  // taken for an old one.
  spec is_whole = are_last(stored.strikes, log.strikes.first_items(stored.strikes.size), tolerance)
    and stored.strikes.size <= log.strikes.size
  claim if is_whole and may_join_mid_session(stored, log, tolerance) { succeeds }
  claim if is_whole and succeeds { result.skipped == stored.strikes.size }

  logged = log.strikes
  last = stored.strikes.last()
    else return Join { skipped: 0, is_mid_session: false, last_logged: none }
  size = logged.find_where(strike => strike.time > last.time + tolerance) else logged.size
  after_overlap = Join { skipped: size, is_mid_session: false, last_logged: last.time }
  if size == 0 { return after_overlap }

  // A mid-session join has to skip a strike, to learn when the notebook's last was logged.
  may_be_mid_session = log.places <= stored.places and logged[0].time < last.time - tolerance
  fewest = if may_be_mid_session { 1 } else { size }
  for count in reverse fewest..min(size, stored.strikes.size) + 1 {
    // Trying the last strike first saves going through most runs.
    if is_match(last, logged[count - 1], tolerance)
        and ends_with(stored.strikes, logged[..count], tolerance) {
      if count == size { return after_overlap }
      return Join { skipped: count, is_mid_session: true, last_logged: logged[count - 1].time }
    }
  }

  fail Mismatch { end: last.time, places: stored.places }
}

fn ends_with(stored: [Strike], logged: [Strike], tolerance: Tolerance) -> Bool {
  require logged.size <= stored.size
  claim result == are_last(stored, logged, tolerance)

  for at, now in stored[stored.size - logged.size..] {
    if not is_match(now, logged[at], tolerance) { return false }
  }

  true
}

fn is_match(now: Strike, was: Strike, tolerance: Tolerance) -> Bool {
  now.foot == was.foot
    and (now.time - was.time).abs() <= tolerance
    and now.strength == strength.from_level(strength.to_level(was.strength))
}
