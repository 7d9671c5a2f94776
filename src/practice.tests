// A pretend dancer, for tests.
import random
import ./beat { Division, Spot }
import ./strikes { Foot, Strike }

// One bar of a time step: each strike's beat, division and slot.
const bar: List<(Int, Division, Int)> = [
  (0, :swung, 0),
  (0, :swung, 1),
  (1, :triplets, 0),
  (1, :triplets, 1),
  (1, :triplets, 2),
  (2, :sixteenths, 0),
  (2, :sixteenths, 1),
  (2, :sixteenths, 2),
  (2, :sixteenths, 3),
  (3, :whole, 0),
]

pub fn time_step_spots(bars: Size) -> List<Spot> {
  List.filled_by(bars * bar.size, i => {
    (beat, division, slot) = bar[i % bar.size]
    Spot { beat: u16(i / bar.size * 4 + beat), division, slot: u8(slot) }
  })
}

// Times are in ms. Each beat is `hurry` shorter than the last, and strikes stray by about `jitter`.
pub fn time_step(start: Int, bars: Size, period: F64, hurry: F64, jitter: F64) -> List<Strike> {
  var rng = random.new(start), strikes = List<Strike>()
  for at, spot in time_step_spots(bars) {
    part = if spot.division == :swung { 0.62 } else { 1.0 / F64(spot.division.slots) }
    beats = F64(spot.beat) + part * F64(spot.slot)
    ms = beats * period - hurry * beats * beats / 2.0 + jitter * rng.normal()
    strikes.push(Strike {
      time: 1000 * (start + (ms.round().to_int() else panic("it's small"))),
      foot: Foot.all[at % 2],
      strength: u16((if spot.slot == 0 { 400 } else { 200 }) + rng.below(40)),
    })
  }

  strikes
}

// Strikes with no beat at all.
pub fn scramble(start: Int, count: Size) -> List<Strike> {
  var rng = random.new(start), ms = start
  List.filled_by(count, _ => {
    ms += 40 + rng.below(120)
    Strike { time: 1000 * ms, foot: Foot.all[rng.below(2)], strength: u16(100 + rng.below(400)) }
  })
}

// 200 phrases of 16 beats in swung eighths, at 120 bpm with the off-beat at 300 ms. Each strike has
// a random foot and 4 ms of jitter, and one foot is always `lag` ms late.
pub fn swung_eighths(seed: Int, late_foot: Foot, lag: Int) -> List<Strike> {
  var rng = random.new(seed)
  List.filled_by(200 * 32, at => {
    foot = Foot.all[rng.below(2)]
    due = 1_772_388_000_000 + 20_000 * (at / 32) + 500 * (at % 32 / 2) + 300 * (at % 2)
    jitter = (4.0 * rng.normal()).round().to_int() else panic("it's small")
    ms = due + jitter + if foot == late_foot { lag } else { 0 }
    Strike { time: 1000 * ms, foot, strength: 500 }
  })
}
