import ./habits { Habits }
import ./practice { time_step, time_step_spots }

fn printed(strikes: [Strike], beat: Beat?, closing_period: Int? = none) -> Text {
  var out = List<u8>()
  habits = Habits.new()
  performance = Performance { strikes, beat, closing_period, habits }
  add_phrase(edit out, performance, Days { zone: Zone.new_utc() })
  out.utf8_lossy()
}

test "a phrase on a beat has a cell for each beat" {
  strikes = time_step(61_000, 2, 500.0, 0.0, 0.0)[..13]
  beat = Beat { tempo: 92, drift: :steady, cycle: 4, spots: time_step_spots(2)[..13] }
  expect printed(strikes, beat, 400_000) == """

    1970-01-01 00:01:01  13 strikes, 120 to 150 bpm, swing 60%
    L |X      .    |X   .   x   |.  x  .  x  |.           |
    R |.      x    |.   x   .   |X  .  x  .  |X           |

    L |X      .    |X   .   .   |
    R |.      x    |.   .   .   |

    """
  expect printed(strikes, beat, 495_000).contains("13 strikes, 120 bpm,")
}

test "a free phrase is drawn to scale, and strikes that share a column are counted" {
  taps: List<(Int, Foot, u16)> = [
    (0, :left, 100),
    (140, :right, 30),
    (300, :left, 100),
    (310, :left, 100),
    (320, :left, 100),
    (700, :right, 300),
  ]
  strikes = taps.map(((ms, foot, strength)) => Strike { time: 1000 * ms, foot, strength })
  expect printed(strikes, none) == """

    1970-01-01 00:00:00  6 strikes, free timing, half a second to a cell
    L |x     3   |          |
    R |   o      |    X     |

    """
  expect printed(List.filled(10, strikes[0]), none).contains("L |+ ")
}
