// Rounds times to the tolerance, without changing their order or merging two of them.
//
// A time is stored as a whole number of steps from a prediction. A step is one tick more than twice
// the tolerance, so exactly one number of steps lands within the tolerance. If it lands on or
// before the previous strike, the time is restored one tick after that strike instead. That's
// still close enough, since the previous strike was.
import ./strikes { Places, Tick, Time, second, tick_of, time_limit }

// In microseconds.
pub type Tolerance = Int where 0 <= it <= second

pub data Precision { places: Places, tolerance: Tolerance }

// A strike is at exactly the time of the one before, or some steps from where it was predicted.
pub type Offset = tied | steps(Int)

pub type Prediction = Int where -time_limit <= it <= 3 * time_limit

pub type Timeline {
  pub readonly tick: Tick,
  reach: Tolerance,  // the tolerance, in whole ticks
  last: Int,         // the previous strike's restored time, in ticks
} where -1 <= last < 2 * time_limit

pub fn Timeline.new(precision: Precision) -> Timeline {
  tick = tick_of(precision.places)
  Timeline { tick, reach: precision.tolerance / tick, last: -1 }
}

// The size of a step, in microseconds.
pub fn Timeline.step(self) -> Int { (2 * @reach + 1) * @tick }

// The previous strike's restored time, or one tick before 0 if there was none.
pub fn Timeline.previous(self) -> Int { @last * @tick }

// `logged_before` is the previous strike's time in the log, or is negative if there was none.
pub fn Timeline.measure(self, time: Time, logged_before: Int, predicted: Prediction) -> Offset {
  if time == logged_before { return :tied }
  :steps((time / @tick - @nearest_tick(predicted) + @reach).floor_div(2 * @reach + 1))
}

// Restores the next strike's time. Returns none if it's out of range, which `measure` never causes.
pub fn Timeline.place(edit self, offset: Offset, predicted: Prediction) -> Time? {
  claim @tick == old @tick and @reach == old @reach
  claim if result is some(time) {
    time == @previous() and time >= old @previous() and time % @tick == 0
  }

  ticks = match offset {
    :tied => @last
    :steps(steps) => {
      distance = try steps.checked_mul(2 * @reach + 1)
      max(try distance.checked_add(@nearest_tick(predicted)), @last + 1)
    }
  }

  time = try Time.of(try ticks.checked_mul(@tick))
  @last = ticks
  time
}

fn Timeline.nearest_tick(self, predicted: Prediction) -> Int { (predicted + @tick / 2) / @tick }

// The promise for one strike, whatever was predicted for it. It assumes only that the strike before
// was restored within the tolerance, which it then shows of this one. Logged times are in ticks.
pub fn keeps_its_promise(start: Timeline, before: Int, logged: Int, predicted: Prediction) -> Bool {
  require -1 <= before <= logged, 0 <= logged < time_limit / start.tick
  require before - start.reach <= start.last <= before + start.reach
  require before < 0 or start.last >= 0
  claim result

  var timeline = copy start
  tick = timeline.tick
  previous = timeline.previous()
  offset = timeline.measure(logged * tick, before * tick, predicted)
  restored = timeline.place(offset, predicted) else return false
  is_close = (restored - logged * tick).abs() <= timeline.reach * tick
  is_in_order = if logged == before { restored == previous } else { restored > previous }
  is_close and is_in_order and timeline.previous() == restored
}
