import ./beat { Division, Spot, nearest_tempo, whole_beat }
import ./practice { time_step, time_step_spots }

const exact = Precision { places: 6, tolerance: 0 }
const tempo = nearest_tempo(500_000)

// Eighths whose second is at this percentage of the beat. The feet change over at every beat.
fn eighths(start: Int, swing: Int, left_lag: Int) -> List<Strike> {
  period = period_of(tempo)
  List.filled_by(128, i => {
    foot = Foot.all[(i + i / 2) % 2]
    lag = if foot == :left { left_lag } else { 0 }
    Strike { time: start + i / 2 * period + i % 2 * period * swing / 100 + lag, foot, strength: 9 }
  })
}

fn beat_of(division: Division) -> Beat {
  spots = List.filled_by(128, i => Spot { beat: u16(i / 2), division, slot: u8(i % 2) })
  Beat { tempo, drift: :steady, cycle: 2, spots }
}

test "strikes within the tolerance of the beat need no departures" {
  var performer = Performer.new(Precision { places: 6, tolerance: 5_000 })
  phrase = performer.describe(eighths(10_001 * 100, 50, 3_000), beat_of(:eighths), none)
  expect phrase.notes[1..].all(note => note.offset == :steps(0))
}

test "a dancer's swing and lagging foot are learned" {
  var performer = Performer.new(exact), last_logged: LastLogged = none
  for minute in 0..20 {
    strikes = eighths(minute * 60_000_000, 64, 8_000)
    _ = performer.describe(strikes, beat_of(:swung), last_logged)
    last_logged = strikes[strikes.size - 1].time
  }

  expect (1000 * performer.habits.position(:swung, 1) / whole_beat - 640).abs() <= 1
  expect (performer.habits.lean(:left) - performer.habits.lean(:right) - 8_000).abs() < 1_200
  expect performer.habits.position(:eighths, 1) == whole_beat / 2
}

test "a phrase is performed as it was danced, even on the wrong beat" {
  strikes = eighths(0, each(10, 50, 90), 8_000)
  var writer = Performer.new(exact), reader = Performer.new(exact), back = List<Strike>()
  _ = reader.perform(writer.describe(strikes, beat_of(each(Division.all[1..])), none), edit back)
  expect back == strikes
}

test "speeding up isn't mistaken for a habit" {
  var performer = Performer.new(exact), last_logged: LastLogged = none
  for minute in 1..20 {
    strikes = time_step(60_000 * minute, 12, 500.0, 1.0, 0.0)
    beat = Beat { tempo, drift: :drifting, cycle: 4, spots: time_step_spots(12) }
    _ = performer.describe(strikes, beat, last_logged)
    last_logged = strikes[strikes.size - 1].time
  }

  // Under a point is left, since the pulse has partly caught up by the time of the swung eighth.
  expect (1000 * performer.habits.position(:swung, 1) / whole_beat - 620).abs() < 10
}
