// What a restored history owes to its log. This shares no code with the coder that it judges.
import ./strikes { Strike }

// `tolerance` is in microseconds.
pub fn is_faithful(logged: [Strike], restored: [Strike], tolerance: Int) -> Bool {
  claim result == keeps_promises(logged, restored, tolerance)

  if restored.size != logged.size { return false }
  for at in 0..logged.size {
    was = logged[at]
    now = restored[at]
    if now.foot != was.foot or (now.time - was.time).abs() > tolerance { return false }
    if 16 * (Int(now.strength) - was.strength).abs() > was.strength { return false }
    if at > 0
        and (now.time - restored[at - 1].time).sign() != (was.time - logged[at - 1].time).sign() {
      return false
    }
  }

  true
}

pub spec fn keeps_promises(logged: [Strike], restored: [Strike], tolerance: Int) -> Bool {
  restored.size == logged.size
    and every at in 0..logged.size { keeps_strike(logged, restored, tolerance, at) }
}

spec fn keeps_strike(logged: [Strike], restored: [Strike], tolerance: Int, at: Int) -> Bool {
  if not (0 <= at < logged.size and at < restored.size) { return false }
  was = logged[at]
  now = restored[at]
  now.foot == was.foot
    and was.time - tolerance <= now.time <= was.time + tolerance
    and 15 * was.strength <= 16 * now.strength <= 17 * was.strength
    and (at == 0
      or ((logged[at - 1].time < was.time) == (restored[at - 1].time < now.time)
        and (logged[at - 1].time == was.time) == (restored[at - 1].time == now.time)))
}
