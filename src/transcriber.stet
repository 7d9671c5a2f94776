// Writes strikes down against a guess at their beat. It's a beam search for each beat's
// subdivision, since one wrong choice can pull the beat off for good. Its prices are rough
// estimates in bits, which only guide the search.
import ./beat { Division, Drift, Spot, division_count, max_slots, whole_beat }
import ./habits { Habits }
import ./pulse { Pulse }
import ./strikes { Strike }

// All divisions are tried at once, each in a lane of a vector.
const lanes = 8
type Row = [F32; lanes]

// Besides a division's own slots, an early strike can be left for the next beat.
const targets = max_slots + 1
const next_beat_bit: u32 = 1 << max_slots

// How many readings are kept, and how many bits behind the best they may be.
const beam_width = 4
const beam_margin = F32(5)

// A slot's position in a division that has no such slot.
const nowhere = F32(1000)

// The price of a figure with every slot struck, and what each empty slot adds to that.
table full_price(division: Division) -> (F32, F32) {
  :whole      => (2.2, 1.0)
  :eighths    => (2.0, 2.0)
  :swung      => (2.2, 2.0)
  :triplets   => (2.5, 2.5)
  :sixteenths => (2.8, 2.0)
  :sextuplets => (6.0, 2.5)
}

const figure_prices: List<F32> = List.filled_by(division_count << max_slots, figure_price)

fn figure_price(figure: Int) -> F32 {
  division = Division.all[figure >> max_slots]
  struck = u64(figure % (1 << max_slots))
  (full, per_gap) = full_price(division)
  full + per_gap * F32(division.slots - struck.count_ones()) + 2.5 * F32(1 - struck % 2)
}

// The first strike is `lead_in` microseconds into a beat of this length.
pub data Guess { period: Int, lead_in: Int }

pub type Transcriber {
  positions: [Row; targets],  // as fractions of the beat
  spread: F32,                // how far strikes usually are from their slots, in microseconds
}

pub fn Transcriber.new(habits: Habits, spread: Int) -> Transcriber {
  var positions = [[nowhere; lanes]; targets]
  positions[max_slots] = [F32(1); lanes]
  for lane, division in Division.all {
    for slot in 0..division.slots {
      positions[slot][lane] = F32(habits.position(division, slot)) / F32(whole_beat)
    }
  }

  Transcriber { positions, spread: F32(spread) }
}

// One way to have written down the beats so far.
type Reading {
  pulse: Pulse,
  price: F32 = 0,
  done: Size = 0,  // how many strikes it has placed
  // a bit for each figure, which is then cheaper
  used: [u64; division_count] = [0; division_count],
  last_choice: Int = -1,
}

// A beat's division, and the position of the choice for the beat before.
type Choice { division: Division, before: Int }

pub type Transcription {
  pub price: F32,
  first_pulse: Pulse,
  choices: List<Choice>,
  last_choice: Int,
}

// Returns the cheapest reading that it finds, or none if that would be over the budget.
pub simd fn Transcriber.transcribe(
  self,
  strikes: [Strike],
  guess: Guess,
  drift: Drift,
  budget: F32,
) -> Transcription? {
  first_pulse = Pulse.new(strikes[0].time - guess.lead_in, 0, guess.period, drift)
  var beam: List<Reading> = [Reading { pulse: first_pulse }]
  var next = List<Reading>(), choices = List<Choice>()
  choices.reserve(strikes.size)
  while beam[0].done < strikes.size {
    next.clear()
    var limit = budget
    for reading in beam {
      if reading.done == strikes.size {
        @admit(edit next, reading)
        continue
      }

      due = in_this_beat(strikes[reading.done..], reading.pulse)
      (prices, figures) = @price_divisions(due, reading)
      for lane in 0..division_count { limit = min(limit, prices[lane] + beam_margin) }
      for lane in 0..division_count {
        if prices[lane] > limit { continue }
        division = Division.all[lane]
        var child = Reading { ..reading, price: prices[lane], last_choice: choices.size }
        child.used[lane] |= u64(1) << figures[lane]
        child.done += @play_beat(due, division, edit child.pulse, _ => {})
        choices.push(Choice { division, before: reading.last_choice })
        @admit(edit next, child)
      }
    }

    while next.last() is some(worst) and worst.price > limit { _ = next.pop() }
    if next.is_empty() { return none }
    swap(edit beam, edit next)
  }

  Transcription { price: beam[0].price, first_pulse, choices, last_choice: beam[0].last_choice }
}

// Keeps the beam in order of price. Of two readings that will hear the future alike, it keeps one.
inline fn Transcriber.admit(self, edit beam: List<Reading>, reading: Reading) {
  twin = beam.find_where(other => {
    other.done == reading.done
      and F32((other.pulse.start - reading.pulse.start).abs()) < @spread / 2.0
  })

  if twin is some(at) {
    if beam[at].price <= reading.price { return }
    _ = beam.remove(at)
  }

  beam.insert(beam.count(other => other.price <= reading.price), reading)
  beam.truncate(beam_width)
}

// Replays a transcription of these strikes, to find each one's spot.
pub fn Transcriber.spots(self, strikes: [Strike], transcription: Transcription) -> List<Spot> {
  var divisions = List<Division>(), at = transcription.last_choice
  while at >= 0 {
    divisions.push(transcription.choices[at].division)
    at = transcription.choices[at].before
  }

  var spots = List<Spot>(), pulse = transcription.first_pulse, beat = u16(0)
  spots.reserve(strikes.size)
  for division in reverse divisions {
    due = in_this_beat(strikes[spots.size..], pulse)
    _ = @play_beat(due, division, edit pulse, slot => spots.push(Spot {
      beat,
      division,
      slot: u8(slot),
    }))

    if not spots.is_empty() { beat += 1 }
  }

  spots
}

// The first of these strikes, as far as halfway from the last sextuplet to the next beat.
inline fn in_this_beat(strikes: [Strike], pulse: Pulse) -> [Strike] {
  end = pulse.start + pulse.period * 11 / 12
  strikes[..strikes.find_where(strike => strike.time >= end) else strikes.size]
}

// Puts each strike on its nearest slot, and moves the pulse through the beat. Returns how many
// were placed, since the last may be nearer to the next beat.
inline fn Transcriber.play_beat(
  self,
  strikes: [Strike],
  division: Division,
  edit pulse: Pulse,
  place: fn(Int),
) -> Size {
  lane = Int(division)
  start = pulse.start
  per_microsecond = 1.0 / F32(pulse.period)
  var slot = 0, last_slot = -1, count = 0
  for strike in strikes {
    twice_phase = 2.0 * F32(strike.time - start) * per_microsecond
    while slot + 1 < division.slots
        and twice_phase > @positions[slot][lane] + @positions[slot + 1][lane] {
      slot += 1
    }

    if twice_phase > @positions[slot][lane] + 1.0 { break }
    if slot != last_slot {
      position = (@positions[slot][lane] * F32(whole_beat)).to_int_clamped(0, whole_beat)
      _ = pulse.hear(strike.time - pulse.time_of(position))
    }

    place(slot)
    last_slot = slot
    count += 1
  }

  pulse.advance(1)
  count
}

// Returns what the reading would cost after one more beat in each division, and that beat's figure.
inline fn Transcriber.price_divisions(
  self,
  strikes: [Strike],
  reading: Reading,
) -> (Row, [Int; lanes]) {
  (misses, struck) = @try_divisions(strikes, reading.pulse.start, reading.pulse.period)
  var prices = [F32(0); lanes], figures = [0; lanes]
  for lane in 0..division_count {
    figures[lane] = Int(struck[lane] % next_beat_bit)
    is_used = ((reading.used[lane] >> figures[lane]) & 1) == 1
    figure = figure_prices[(lane << max_slots) + figures[lane]]
    prices[lane] = reading.price + misses[lane] + figure * if is_used { 0.4 } else { 1.0 }
  }

  (prices, figures)
}

// Puts one beat's strikes on their nearest slots. Returns what their departures would cost in each
// division, and a bit for each target that was struck.
inline fn Transcriber.try_divisions(
  self,
  strikes: [Strike],
  start: Int,
  period: Int,
) -> (Row, [u32; lanes]) {
  per_microsecond = 1.0 / F32(period)
  spreads_per_beat = F32(period) / @spread
  var misses = [F32(0); lanes], struck = [u32(0); lanes], last_phase = F32(-1)
  for strike in strikes {
    phase = F32(strike.time - start) * per_microsecond
    var distance = [nowhere; lanes], bit = [u32(0); lanes]
    for target in 0..targets {
      for k in 0..lanes {
        away = (phase - @positions[target][k]).abs()
        bit[k] = if away < distance[k] { u32(1) << target } else { bit[k] }
        distance[k] = if away < distance[k] { away } else { distance[k] }
      }
    }

    // A second strike on a slot is a flam, which is likelier the closer it follows.
    flam = 3.0 + (phase - last_phase) * F32(period) / 12_000.0
    last_phase = phase
    for k in 0..lanes {
      // A bell curve, with room in its tails for stumbles.
      z = distance[k] * spreads_per_beat
      bell = 0.72 * z * z
      tail = 1.5 + 1.2 * z
      miss = if bell < tail { bell } else { tail }
      misses[k] += if (struck[k] & bit[k]) != 0 { flam } else { miss }
      misses[k] += if bit[k] == next_beat_bit { 1.0 } else { 0.0 }
      struck[k] |= bit[k]
    }
  }

  (misses, struck)
}
