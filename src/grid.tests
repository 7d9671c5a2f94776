import ./chapter { Chapter }
import ./habits { Habits }
import ./practice { time_step, time_step_spots }
import ./timeline { Precision, Tolerance }

fn printed(strikes: [Strike], beat: Beat?, closing_period: Int? = none) -> Text {
  var out = List<u8>()
  habits = Habits.new()
  performance = Performance { strikes, beat, closing_period, habits }
  add_phrase(edit out, performance, Days { zone: Zone.new_utc() })
  out.utf8_lossy()
}

test "a phrase on a beat has a cell for each beat" {
  strikes = time_step(61_000, 2, 500.0, 0.0, 0.0)[..13]
  beat = Beat { tempo: 92, drift: :steady, cycle: 4, spots: time_step_spots(2)[..13] }
  expect printed(strikes, beat, 400_000) == """

    1970-01-01 00:01:01  13 strikes, 120 to 150 bpm, swing 60%
    L |X      .    |X   .   x   |.  x  .  x  |.           |
    R |.      x    |.   x   .   |X  .  x  .  |X           |

    L |X      .    |X   .   .   |
    R |.      x    |.   .   .   |

    """
  expect printed(strikes, beat, 495_000).contains("13 strikes, 120 bpm,")
}

test "a free phrase is drawn to scale, and strikes that share a column are counted" {
  taps: List<(Int, Foot, u16)> = [
    (0, :left, 100),
    (140, :right, 30),
    (300, :left, 100),
    (310, :left, 100),
    (320, :left, 100),
    (700, :right, 300),
  ]
  strikes = taps.map(((ms, foot, strength)) => Strike { time: 1000 * ms, foot, strength })
  expect printed(strikes, none) == """

    1970-01-01 00:00:00  6 strikes, free timing, half a second to a cell
    L |x     3   |          |
    R |   o      |    X     |

    """
  expect printed(List.filled(10, strikes[0]), none).contains("L |+ ")
}

fn marks_of(text: Str, foot: Foot) -> List<u8> {
  text.lines().filter(line => line.get(0) == foot.letter).flat_map(row => copy row.bytes)
}

type Period = Int where 150 <= it <= 1600

test "every strike that's restored is drawn once, on its foot's row" (
  period: Period,
  extras: List<(u16, Foot, u16)>,
  tolerance: Tolerance,
) {
  var strikes = time_step(1000, 3, F64(period), 1.0, 6.0)
  for (ms, foot, strength) in extras {
    strikes.push(Strike { time: 1000 * Int(ms), foot, strength })
  }

  strikes.sort_by(strike => strike.time)
  precision = Precision { places: 3, tolerance }
  bytes = chapter.encode(strikes, precision)
  Chapter { strike_count: strikes.size, bytes }.each_phrase(precision, performance => {
    text = printed(performance.strikes, performance.beat, performance.closing_period)
    for foot in Foot.all {
      marks = marks_of(text, foot)
      shown = marks.sum(mark => Int(mark.to_digit(10) else Int(mark is 'X' | 'x' | 'o')))
      pluses = marks.count(mark => mark == '+')  // Each stands for ten or more.
      struck = performance.strikes.count(strike => strike.foot == foot)
      expect if pluses == 0 { shown == struck } else { shown + 10 * pluses <= struck }
    }
  })
}
