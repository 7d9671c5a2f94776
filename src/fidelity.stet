// What a restored history owes to its log. This shares no code with the coder that it judges.
import ./strikes { Strike }

// `tolerance` is in microseconds.
pub fn is_faithful(logged: [Strike], restored: [Strike], tolerance: Int) -> Bool {
  claim result == keeps_promises(logged, restored, tolerance)

  if restored.size != logged.size { return false }
  for at in 0..logged.size {
    was = logged[at]
    now = restored[at]
    if now.foot != was.foot or (now.time - was.time).abs() > tolerance { return false }
    if 16 * (Int(now.strength) - was.strength).abs() > was.strength { return false }
    if at > 0
        and (now.time - restored[at - 1].time).sign() != (was.time - logged[at - 1].time).sign() {
      return false
    }
  }

  is_loudness_in_order(logged, restored)
}

// Compares each strike with one other of its strength, and then goes through the strengths in
// order.
fn is_loudness_in_order(logged: [Strike], restored: [Strike]) -> Bool {
  require restored.size == logged.size
  claim result == keeps_loudness_order(logged, restored)

  var samples = List<Size?>.filled(1 << 16, none)
  for at, strike in logged {
    invariant every strength, sample in samples {
      if sample is some(other) { other < at and logged[other].strength == strength }
    }

    invariant every done in 0..at {
      samples[logged[done].strength] is some(other)
        and restored[other].strength == restored[done].strength
    }

    if samples[strike.strength] is some(other)
        and restored[other].strength != restored[at].strength {
      return false
    }

    samples[strike.strength] = at
  }

  var softer: Size? = none
  for strength, sample in samples {
    invariant every done in 0..logged.size {
      if logged[done].strength < strength {
        softer is some(other) and restored[done].strength <= restored[other].strength
      }
    }

    invariant every soft in 0..logged.size {
      every loud in 0..logged.size {
        if logged[soft].strength <= logged[loud].strength < strength {
          restored[soft].strength <= restored[loud].strength
        }
      }
    }

    at = sample else continue
    if softer is some(other) and restored[at].strength < restored[other].strength { return false }
    softer = at
  }

  true
}

pub spec fn keeps_promises(logged: [Strike], restored: [Strike], tolerance: Int) -> Bool {
  restored.size == logged.size
    and every at in 0..logged.size { keeps_strike(logged, restored, tolerance, at) }
    and keeps_loudness_order(logged, restored)
}

// Of any two strikes, however far apart, the louder doesn't come back softer.
spec fn keeps_loudness_order(logged: [Strike], restored: [Strike]) -> Bool {
  restored.size == logged.size and every soft in 0..logged.size {
    every loud in 0..logged.size {
      if logged[soft].strength <= logged[loud].strength {
        restored[soft].strength <= restored[loud].strength
      }
    }
  }
}

pub spec fn keeps_strike(logged: [Strike], restored: [Strike], tolerance: Int, at: Int) -> Bool {
  if not (0 <= at < logged.size and at < restored.size) { return false }
  was = logged[at]
  now = restored[at]
  now.foot == was.foot
    and was.time - tolerance <= now.time <= was.time + tolerance
    and 15 * was.strength <= 16 * now.strength <= 17 * was.strength
    and (at == 0
      or ((logged[at - 1].time < was.time) == (restored[at - 1].time < now.time)
        and (logged[at - 1].time == was.time) == (restored[at - 1].time == now.time)))
}
