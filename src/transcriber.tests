// Transcribes times in ms at 100 beats a minute, as "beat division slot".
fn transcribed(times: [Int], lead_in: Int = 0) -> List<Text> {
  strikes = times.map(ms => Strike { time: 1000 * ms, foot: :left, strength: 1 })
  guess = Guess { period: 600_000, lead_in: 1000 * lead_in }
  transcriber = Transcriber.new(Habits.new(), 10_000)
  found = transcriber.transcribe(strikes, guess, :drifting, F32.infinity())
    else panic("there's no budget")
  spots = transcriber.spots(strikes, found)
  spots.map(spot => "{spot.beat} {spot.division.name} {spot.slot}")
}

test "each beat gets its own subdivision" {
  expect transcribed([0, 304, 596, 803, 1005, 1200, 1345, 1652, 2400, 2765, 3001]).join(", ")
    == "0 eighths 0, 0 eighths 1, 1 triplets 0, 1 triplets 1, 1 triplets 2, "
      + "2 sixteenths 0, 2 sixteenths 1, 2 sixteenths 3, 4 swung 0, 4 swung 1, 5 whole 0"
}

test "a phrase can open off the beat, and a flam shares a spot" {
  expect transcribed([300, 600, 620, 1200], 300)
    == ["0 eighths 1", "1 whole 0", "1 whole 0", "2 whole 0"]
}

test "a strike that's well ahead of the beat still belongs to it" {
  expect transcribed([0, 600, 1200, 1760, 2400])[3] == "3 whole 0"
}

test "sextuplets aren't mistaken for flams" {
  expect transcribed([0, 98, 204, 301, 397, 502, 600])[..6]
    .all(spot => spot.starts_with("0 sextuplets"))
}
