// Follows a drifting beat. Each strike pulls the beat toward itself, so tempo changes cost no bits
// of their own. The arithmetic is in whole numbers, since it's part of the file format.
import ./beat { Drift, whole_beat }
import ./strikes { time_limit }

const shortest_period = 150_000
const longest_period = 2_000_000

// Times are in microseconds.
pub type Pulse {
  pub readonly start: Int,  // of the current beat
  pub readonly period: Int,
  drift: Drift,
  heard: Int = 1,
}

// A pulse that has a strike at this time and position in its first beat.
pub fn Pulse.new(time: Int, position: Int, period: Int, drift: Drift) -> Pulse {
  Pulse { start: time - period * position / whole_beat, period, drift }
}

// Whether it could have come to this after so many beats and strikes. That keeps its sums small.
pub spec fn Pulse.is_possible(self, beats: Int, heard: Int) -> Bool {
  drifted = (heard + 16) * (longest_period / 8)
  shortest_period <= @period <= longest_period
    and 1 <= @heard <= heard
    and -drifted <= @start <= 2 * time_limit + beats * longest_period + drifted
}

pub fn Pulse.time_of(self, position: Int) -> Int { @start + @period * position / whole_beat }

pub fn Pulse.advance(edit self, beats: Int) { @start += beats * @period }

// Takes in how late a strike was, and returns how much of that was believed. A stumble is no
// reason to lose the beat, so one strike can count for only an eighth of it.
pub fn Pulse.hear(edit self, lateness: Int) -> Int {
  believed = lateness.clamp(-@period / 8, @period / 8)

  // At first the beat is placed by the mean of the few strikes so far.
  @heard += 1
  shift = if @heard * @drift.shift < 1024 { 1024 / @heard } else { @drift.shift }
  @start += believed * shift / 1024
  @period = (@period + believed * @drift.stretch / 1024).clamp(shortest_period, longest_period)
  believed
}

test "it follows a beat that speeds up by a fifth" {
  var pulse = Pulse.new(0, 0, 500_000, :loose), time = 0
  for count in 0..100 {
    time += 500_000 - 1_000 * count
    pulse.advance(1)
    expect pulse.hear(time - pulse.time_of(0)).abs() < 25_000
  }

  expect (pulse.period - 401_000).abs() < 8_000
}

test "one stumble barely moves it" {
  var pulse = Pulse.new(0, 0, 500_000, :drifting)
  for _ in 0..20 { _ = pulse.hear(0) }
  _ = pulse.hear(1_000_000)
  expect pulse.start < 15_000 and pulse.period < 502_000
}

// The saved notebooks don't reach these limits, but they're part of the format too.
test "a beat's length stops at 150 ms and at 2 s" {
  (lateness, limit) = each((-1_000_000, 150_000), (1_000_000, 2_000_000))
  var pulse = Pulse.new(0, 0, 500_000, :rubato)
  for _ in 0..100 { _ = pulse.hear(lateness) }
  expect pulse.period == limit
}
