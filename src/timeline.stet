// Rounds times to the tolerance, without changing their order or merging two of them.
//
// A time is stored as a whole number of steps from a prediction. A step is one tick more than twice
// the tolerance, so exactly one number of steps lands within the tolerance. If it lands on or
// before the previous strike, the time is restored one tick after that strike instead. That's
// still close enough, since the previous strike was.
import ./strikes { Places, Tick, Time, second, tick_of, time_limit }

// In microseconds.
pub type Tolerance = Int where 0 <= it <= second

pub data Precision { places: Places, tolerance: Tolerance }

// When the previous strike was logged, or none if there wasn't one. It only decides whether the
// next strike is tied with that one. So once the log is gone, the restored time can stand in for
// it, as long as the next strike is later than both.
pub type LastLogged = Time?

// A strike is at exactly the time of the one before, or some steps from where it was predicted.
pub type Offset = tied | steps(Int)

// Whether it's small enough to be written. Only a departure from the beat may be negative.
pub spec fn Offset.has_code(self, may_be_early: Bool) -> Bool {
  :steps(steps) = self else return true
  steps.abs() < 1 << 60 and (steps >= 0 or may_be_early)
}

pub type Prediction = Int where -time_limit <= it <= 3 * time_limit

pub type Timeline {
  pub readonly tick: Tick,
  reach: Tolerance,  // the tolerance, in whole ticks
  last: Int,         // the previous strike's restored time, in ticks
} where -1 <= last < 2 * time_limit
  claim @reach * @tick <= second, @last * @tick < 2 * time_limit

pub fn Timeline.new(precision: Precision) -> Timeline {
  claim result.tolerance() <= precision.tolerance, result.is_close_to(none)

  tick = tick_of(precision.places)
  Timeline { tick, reach: precision.tolerance / tick, last: -1 }
}

// In microseconds.
pub spec fn Timeline.tolerance(self) -> Int { @reach * @tick }

pub spec fn Timeline.has(self, precision: Precision) -> Bool {
  @tick == tick_of(precision.places) and @tolerance() <= precision.tolerance < @tolerance() + @tick
}

// The size of a step, in microseconds.
pub fn Timeline.step(self) -> Int { (2 * @reach + 1) * @tick }

// The previous strike's restored time, or one tick before 0 if there was none.
pub fn Timeline.previous(self) -> Int { @last * @tick }

pub fn Timeline.measure(
  self,
  time: Time,
  last_logged: LastLogged,
  predicted: Prediction,
) -> Offset {
  if time == last_logged { return :tied }
  :steps((time / @tick - @nearest_tick(predicted) + @reach).floor_div(2 * @reach + 1))
}

// Restores the next strike's time. Returns none if it's out of range, which `measure` never causes.
pub fn Timeline.place(edit self, offset: Offset, predicted: Prediction) -> Time? {
  claim never panics
  claim @tick == old @tick and @reach == old @reach
  claim if result is some(time) {
    time == @previous() and time >= old @previous() and time % @tick == 0
  }

  ticks = match offset {
    :tied => @last
    :steps(steps) => {
      distance = try steps.checked_mul(2 * @reach + 1)
      max(try distance.checked_add(@nearest_tick(predicted)), @last + 1)
    }
  }

  time = try Time.of(try ticks.checked_mul(@tick))
  @last = ticks
  time
}

fn Timeline.nearest_tick(self, predicted: Prediction) -> Int { (predicted + @tick / 2) / @tick }

// Whether the previous strike was restored within the tolerance of when it was logged.
pub spec fn Timeline.is_close_to(self, last_logged: LastLogged) -> Bool {
  logged = last_logged else return @last == -1
  logged < time_limit
    and logged % @tick == 0
    and @last >= 0
    and (@last - logged / @tick).abs() <= @reach
}

pub spec fn Timeline.placed(self, offset: Offset, predicted: Prediction) -> (Timeline, Time?) {
  var next = self
  time = next.place(offset, predicted)
  (next, time)
}

// Returns the offset to store for the next strike, and the time at which that will restore it.
pub fn Timeline.round(
  edit self,
  time: Time,
  last_logged: LastLogged,
  predicted: Prediction,
) -> (Offset, Time) {
  proved require @is_close_to(last_logged)
  proved require (last_logged else 0) <= time < time_limit, time % @tick == 0
  claim never panics
  claim (old self).placed(result.0, predicted) == (self, some(result.1))
  claim result.0.has_code(may_be_early: predicted != old @previous())

  // Whatever was predicted, it's within the tolerance, and only tied if it was logged so.
  claim @is_close_to(time), (result.1 - time).abs() <= @tolerance()
  claim if time == last_logged { result.1 == old @previous() } else { result.1 > old @previous() }

  offset = @measure(time, last_logged, predicted)
  (offset, @place(offset, predicted) else panic("a measured offset is in range"))
}
