// What has been learned about where this dancer really places each slot, and each foot.
import ./beat { Division, Spot, division_count, max_slots, whole_beat }
import ./strikes { Foot, second }

// A habit is the mean of what has been seen, and later of about this many recent strikes.
const memory = 128

// No slot moves further than this, so that the slots stay in order.
const max_shift = whole_beat / 14
const max_lean = 50_000

// The shift is kept in 256ths, or small corrections would round to nothing.
type Habit { fine_shift: Int = 0, seen: Int = 0 }
  claim @fine_shift.abs() <= 256 * max_lean, 0 <= @seen <= memory

fn Habit.shift(self) -> Int { @fine_shift / 256 }

fn Habit.learn(edit self, lateness: Int, limit: Int) {
  require 0 <= limit <= max_lean

  @seen = min(@seen + 1, memory)
  @fine_shift = (@fine_shift + 256 * lateness / (@seen + 3)).clamp(-256 * limit, 256 * limit)
}

pub type Habits {
  slots: [[Habit; max_slots]; division_count] = [[Habit {}; max_slots]; division_count],
  left_lean: Habit = Habit {},  // in microseconds. The right foot leans as far the other way.
  beat_lateness: Int = 0,       // how late the last few strikes on the beat were, in microseconds
}
  claim @beat_lateness.abs() <= second

pub fn Habits.new() -> Habits { Habits {} }

// Where in the beat the dancer puts this slot.
pub fn Habits.position(self, division: Division, slot: Int) -> Int {
  division.nominal(slot) + @slots[Int(division)][slot].shift()
}

// How late this foot tends to be, in microseconds.
pub fn Habits.lean(self, foot: Foot) -> Int { side(foot) * @left_lean.shift() }

// Which way a foot goes when the left one leans late.
pub fn side(foot: Foot) -> Int {
  if foot == :left { 1 } else { -1 }
}

// `lateness` is what remained after the habits were allowed for. The first slot is the beat itself,
// so it never moves. If that's late too, the pulse is behind a change of tempo, which is no habit.
pub fn Habits.learn(edit self, spot: Spot, foot: Foot, lateness: Int, period: Int) {
  require lateness.abs() <= second

  @left_lean.learn(side(foot) * lateness / 4, max_lean)
  if spot.slot == 0 {
    @beat_lateness += (lateness - @beat_lateness) / 8
  } else {
    own_lateness = (lateness - @beat_lateness) * whole_beat / period
    @slots[Int(spot.division)][spot.slot].learn(own_lateness, max_shift)
  }
}

// The saved notebooks don't reach these limits, but they're part of the format too.
test "a slot moves by at most a fourteenth of the beat, and a foot by 50 ms" {
  sign = each(-1, 1)
  var habits = Habits.new()
  spot = Spot { beat: 0, division: :eighths, slot: 1 }
  for _ in 0..200 { habits.learn(spot, :left, sign * 250_000, 2_000_000) }
  expect habits.position(:eighths, 1) == 32_768 + sign * 4_681
  expect habits.lean(:left) == sign * 50_000
}
