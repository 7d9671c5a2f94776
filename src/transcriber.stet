// Writes strikes down against a guess at their beat. For each beat it takes the subdivision that
// looks cheapest. Its prices are rough estimates in bits, which only guide the search.
import ./beat { Division, Drift, Spot, division_count, max_slots, whole_beat }
import ./habits { Habits }
import ./pulse { Pulse }
import ./strikes { Strike }

// All divisions are tried at once, each in a lane of a vector.
const lanes = 8
type Row = [F32; lanes]

// Besides a division's own slots, an early strike can be left for the next beat.
const targets = max_slots + 1
const next_beat_bit: u32 = 1 << max_slots

// A slot's position in a division that has no such slot.
const nowhere = F32(1000)

// The price of a figure with every slot struck, and what each empty slot adds to that.
table full_price(division: Division) -> (F32, F32) {
  :whole      => (2.2, 1.0)
  :eighths    => (2.0, 2.0)
  :swung      => (2.2, 2.0)
  :triplets   => (2.5, 2.5)
  :sixteenths => (2.8, 1.5)
  :sextuplets => (4.5, 1.8)
}

const figure_prices: List<F32> = List.filled_by(division_count << max_slots, figure_price)

fn figure_price(figure: Int) -> F32 {
  division = Division.all[figure >> max_slots]
  struck = u64(figure % (1 << max_slots))
  (full, per_gap) = full_price(division)
  full + per_gap * F32(division.slots - struck.count_ones()) + F32(1 - struck % 2)
}

// The first strike is `lead_in` microseconds into a beat of this length.
pub data Guess { period: Int, lead_in: Int }

pub type Transcriber {
  positions: [Row; targets],  // as fractions of the beat
  spread: F32,                // how far strikes usually are from their slots, in microseconds
}

pub fn Transcriber.new(habits: Habits, spread: Int) -> Transcriber {
  var positions = [[nowhere; lanes]; targets]
  positions[max_slots] = [F32(1); lanes]
  for lane, division in Division.all {
    for slot in 0..division.slots {
      positions[slot][lane] = F32(habits.position(division, slot)) / F32(whole_beat)
    }
  }

  Transcriber { positions, spread: F32(spread) }
}

// Fills `spots`, and returns their price. It gives up, with `spots` incomplete, once that's over
// the budget.
pub simd fn Transcriber.transcribe(
  self,
  strikes: [Strike],
  guess: Guess,
  drift: Drift,
  budget: F32,
  edit spots: List<Spot>,
) -> F32 {
  spots.clear()
  var pulse = Pulse.new(strikes[0].time - guess.lead_in, 0, guess.period, drift)
  var total = F32(0), beat = 0, used = [u64(0); division_count]
  while spots.size < strikes.size and total <= budget {
    start = pulse.start
    per_microsecond = 1.0 / F32(pulse.period)
    first = spots.size
    var end = first
    while end < strikes.size and strikes[end].time < start + pulse.period * 11 / 12 { end += 1 }

    (misses, struck) = @try_divisions(strikes[first..end], start, pulse.period)
    var best = 0, best_price = F32.infinity()
    for lane in 0..division_count {
      pattern = Int(struck[lane] % next_beat_bit)
      is_used = ((used[lane] >> pattern) & 1) == 1
      price = misses[lane]
        + figure_prices[(lane << max_slots) + pattern] * if is_used { 0.5 } else { 1.0 }
      if price < best_price { (best, best_price) = (lane, price) }
    }

    total += best_price
    used[best] |= u64(1) << Int(struck[best] % next_beat_bit)

    division = Division.all[best]
    var slot = 0, last_slot = -1
    for strike in strikes[first..end] {
      phase = F32(strike.time - start) * per_microsecond
      while slot + 1 < division.slots
          and 2.0 * phase > @positions[slot][best] + @positions[slot + 1][best] {
        slot += 1
      }

      if slot + 1 == division.slots and 2.0 * phase > @positions[slot][best] + 1.0 { break }
      spots.push(Spot { beat: u16(beat), division, slot: u8(slot) })
      if slot != last_slot and spots.size > 1 {
        position = (@positions[slot][best] * F32(whole_beat)).to_int_clamped(0, whole_beat)
        _ = pulse.hear(strike.time - pulse.time_of(position))
      }

      last_slot = slot
    }

    pulse.advance(1)
    if not spots.is_empty() { beat += 1 }
  }

  total
}

// Puts one beat's strikes on their nearest slots. Returns what their departures would cost in each
// division, and a bit for each target that was struck.
inline fn Transcriber.try_divisions(
  self,
  strikes: [Strike],
  start: Int,
  period: Int,
) -> (Row, [u32; lanes]) {
  per_microsecond = 1.0 / F32(period)
  spreads_per_beat = F32(period) / @spread
  var misses = [F32(0); lanes], struck = [u32(0); lanes], last_phase = F32(-1)
  for strike in strikes {
    phase = F32(strike.time - start) * per_microsecond
    var distance = [nowhere; lanes], bit = [u32(0); lanes]
    for target in 0..targets {
      for k in 0..lanes {
        away = (phase - @positions[target][k]).abs()
        bit[k] = if away < distance[k] { u32(1) << target } else { bit[k] }
        distance[k] = if away < distance[k] { away } else { distance[k] }
      }
    }

    // A second strike on a slot is a flam, which is likelier the closer it follows.
    flam = 3.0 + (phase - last_phase) * F32(period) / 12_000.0
    last_phase = phase
    for k in 0..lanes {
      // A bell curve, with room in its tails for stumbles.
      z = distance[k] * spreads_per_beat
      bell = 0.72 * z * z
      tail = 1.5 + 1.2 * z
      miss = if bell < tail { bell } else { tail }
      misses[k] += if (struck[k] & bit[k]) != 0 { flam } else { miss }
      misses[k] += if bit[k] == next_beat_bit { 1.0 } else { 0.0 }
      struck[k] |= bit[k]
    }
  }

  (misses, struck)
}
