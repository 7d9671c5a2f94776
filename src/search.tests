import ./practice { time_step, time_step_spots }

fn best_beat(strikes: [Strike]) -> Beat {
  find_beats(strikes, Dancer { habits: Habits.new(), spread: 16_000, last_tempo: 92 })[0]
}

test "the beat, subdivisions and bar of a time step are found" {
  tempo = each(70, 86, 110, 133)  // from 150 to 80 beats a minute
  beat = best_beat(time_step(1000, 8, F64(period_of(tempo)) / 1000.0, 0.0, 6.0))
  expect beat.spots == time_step_spots(8) and beat.tempo == tempo
  expect beat.drift == :steady and beat.cycle == 4
}

test "a beat that speeds up by a quarter is followed" {
  beat = best_beat(time_step(1000, 12, 600.0, 2.5, 6.0))
  expect beat.spots == time_step_spots(12) and beat.drift != :steady
}

test "a phrase that opens off the beat is found" {
  spots = best_beat(time_step(1000, 8, 550.0, 0.0, 6.0)[1..]).spots

  // On its own, a swung eighth could as well be the last of a triplet.
  expect spots[0].slot == spots[0].division.slots - 1 and spots[0].slot > 0
  expect spots[1..] == time_step_spots(8)[2..]
}

test "strikes that are all at once get a beat, however useless" {
  expect best_beat(List.filled(50, Strike { time: 7, foot: :left, strength: 1 })).spots.size == 50
}
