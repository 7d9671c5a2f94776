// Finds a foot that's always late, and takes that out of a phrase before its beat is searched for.
//
// A *lag* is how much later the left foot is than the right. The beat runs midway between them, so
// each is off it by half the lag, and that's the *lean*. Both are in microseconds, and are negative
// if it's the right foot that's late.
import ./habits { side }
import ./strikes { Strike }

// A lean is only believed if this many pairs of strikes can show it.
const fewest_lags = 6

// Moves the left foot earlier by `lean`, and the right foot as much later. No strike is moved past
// another, since their spots have to be in order.
pub fn without_lean(strikes: [Strike], lean: Int) -> List<Strike> {
  var time = 0
  strikes.map(strike => {
    time = max(time, strike.time - side(strike.foot) * lean)
    Strike { ..strike, time }
  })
}

// How far the left foot leans, going by strikes of different feet that are one beat apart. They
// have the same place in their beats, so a swing can't be mistaken for a lean.
pub fn lean_in(strikes: [Strike], period: Int) -> Int {
  var lags = List<Int>(), next = 0
  for from in strikes {
    due = from.time + period
    while next < strikes.size and strikes[next].time < due - period / 8 { next += 1 }
    to = strikes.get(next) else break
    if to.foot != from.foot and to.time <= due + period / 8 {
      lags.push(side(to.foot) * (to.time - due))
    }
  }

  if lags.size < fewest_lags { return 0 }

  // Only as much is believed as three quarters of them show.
  lags.sort()
  quarter = lags.size / 4
  lag = 0.clamp(lags[quarter], lags[lags.size - 1 - quarter])
  lag / 2
}
