import random
import ./beat { Division, division_count }
import ./practice { time_step, time_step_spots }
import ./strikes { Foot, time_limit }

fn best_beat(strikes: [Strike]) -> Beat {
  find_beats(strikes, Dancer { habits: Habits.new(), spread: 16_000, last_tempo: 92 })[0]
}

test "the beat, subdivisions and bar of a time step are found" {
  tempo = each(70, 86, 110, 133)  // from 150 to 80 beats a minute
  beat = best_beat(time_step(1000, 8, F64(period_of(tempo)) / 1000.0, 0.0, 6.0))
  expect beat.spots == time_step_spots(8) and beat.tempo == tempo
  expect beat.drift == :steady and beat.cycle == 4
}

test "a beat that speeds up by a quarter is followed" {
  beat = best_beat(time_step(1000, 12, 600.0, 2.5, 6.0))
  expect beat.spots == time_step_spots(12) and beat.drift != :steady
}

test "a phrase that opens off the beat is found" {
  spots = best_beat(time_step(1000, 8, 550.0, 0.0, 6.0)[1..]).spots

  // On its own, a swung eighth could as well be the last of a triplet.
  expect spots[0].slot == spots[0].division.slots - 1 and spots[0].slot > 0
  expect spots[1..] == time_step_spots(8)[2..]
}

fn habits_with_lean(late_foot: Foot, lean: Int) -> Habits {
  var habits = Habits.new()
  on_beat = Spot { beat: 0, division: :whole, slot: 0 }
  for _ in 0..3000 {
    habits.learn(on_beat, late_foot, lean - habits.lean(late_foot), 500_000)
  }

  habits
}

type ClearLean = Int where 8_000 <= it <= 50_000

test "once a clear lag is known, it makes no difference to the beats that are found" (
  seed: u16,
  late_foot: Foot,
  lean: ClearLean,
) {
  habits = habits_with_lean(late_foot, lean)
  even = time_step(1000 + Int(seed), 4, 600.0, 0.0, 6.0)
  uneven = even.map(strike => Strike { ..strike, time: strike.time + habits.lean(strike.foot) })
  dancer = Dancer { habits: Habits.new(), spread: 16_000, last_tempo: 92 }
  expect find_beats(uneven, Dancer { ..dancer, habits }) == find_beats(even, dancer)
}

test "slow, even steps are found even if a foot used to lag" {
  habits = habits_with_lean(each(Foot.all), each(10_000, 20_000))
  period = 60_000_000 / each(40..=60)
  steps =
    List.filled_by(16, at => Strike { time: at * period, foot: Foot.all[at % 2], strength: 1 })
  beat = find_beats(steps, Dancer { habits, spread: 10_000, last_tempo: 92 })[0]
  expect beat.spots == List.filled_by(16, at => Spot { beat: u16(at), division: :whole, slot: 0 })
}

test "every tempo that a notebook can hold is tried for even steps, whatever came before" (
  last_tempo: Tempo,
) {
  for tempo in 0..tempo_count {
    period = period_of(tempo)
    steps = List.filled_by(16, at => Strike { time: at * period, foot: :left, strength: 1 })
    expect first_guesses(steps, last_tempo).has(Guess { period, lead_in: 0 })
  }
}

test "strikes that are all at once get a beat, however useless" {
  expect best_beat(List.filled(50, Strike { time: 7, foot: :left, strength: 1 })).spots.size == 50
}

// The search isn't proved to return, so it gets phrases of every length. Their gaps are drawn from
// a few sizes, so that they repeat as a dancer's do.
type Gap = Int where 0 <= it <= 1_500_000
type PhraseSize = Int where 1 <= it <= 192
type Spread = Int where 10_000 <= it <= 1 << 43

fn expect_usable_beats(gaps: [Int], start: Int, feet: u64, dancer: Dancer) {
  var time = start, strikes = List<Strike>()
  for at, gap in gaps {
    time += gap
    foot = Foot.all[Int((feet >> (at % 64)) & 1)]
    strikes.push(Strike { time, foot, strength: u16.wrap(at * gap) })
  }

  beats = find_beats(strikes, dancer)
  expect beats.is_empty() == (strikes.size < 4)
  expect beats.all(beat => beat.spots.size == strikes.size)
}

test "any phrase gets beats that have a spot for each strike" (
  sizes: [Gap; 3],
  count: PhraseSize,
  seed: Int,
  feet: u64,
  spread: Spread,
  last_tempo: Tempo,
) {
  var rng = random.new(seed), habits = Habits.new()
  for _ in 0..rng.below(60) {
    division = Division.all[rng.below(division_count)]
    spot = Spot { beat: 0, division, slot: u8(rng.below(division.slots)) }
    habits.learn(spot, :left, rng.below(500_001) - 250_000, 150_000)
  }

  gaps = List.filled_by(count, _ => sizes[rng.below(3)])
  expect_usable_beats(gaps, 0, feet, Dancer { habits, spread, last_tempo })
}

test "so do the longest and the densest phrases, at either end of time" {
  gaps = List.filled(192, each(0, 1, 1_500_000))
  dancer = Dancer { habits: Habits.new(), spread: each(10_000, 1 << 43), last_tempo: each(0, 203) }
  expect_usable_beats(
    gaps,
    each(0, time_limit - 300_000_000),
    each(0, 0x5555_5555_5555_5555),
    dancer,
  )
}
