import zone { Zone }
import ./chapter
import ./practice { time_step, time_step_spots }
import ./strikes { time_limit }
import ./timeline { Precision, Tolerance }

fn printed(strikes: [Strike], beat: Beat?, closing_period: Int? = none) -> Text {
  var out = List<u8>()
  performance = Performance { strikes, beat, closing_period }
  add_phrase(edit out, performance, Days { zone: Zone.new_utc() })
  out.utf8_lossy()
}

test "a phrase on a beat has a cell for each beat" {
  strikes = time_step(61_000, 2, 500.0, 0.0, 0.0)[..13]
  beat = Beat { tempo: 92, drift: :steady, cycle: 4, spots: time_step_spots(2)[..13] }
  expect printed(strikes, beat, 400_000) == """

    1970-01-01 00:01:01  13 strikes, 120 to 150 bpm, swing 62%
    L |X      .    |X   .   x   |.  x  .  x  |.           |
    R |.      x    |.   x   .   |X  .  x  .  |X           |

    L |X      .    |X   .   .   |
    R |.      x    |.   .   .   |

    """
  expect printed(strikes, beat, 495_000).contains("13 strikes, 120 bpm,")
}

test "a free phrase is drawn to scale, and strikes that share a column are counted" {
  taps: List<(Int, Foot, u16)> = [
    (0, :left, 100),
    (140, :right, 30),
    (300, :left, 100),
    (310, :left, 100),
    (320, :left, 100),
    (700, :right, 300),
  ]
  strikes = taps.map(((ms, foot, strength)) => Strike { time: 1000 * ms, foot, strength })
  expect printed(strikes, none) == """

    1970-01-01 00:00:00  6 strikes, free timing, half a second to a cell
    L |x     3   |          |
    R |   o      |    X     |

    """
  expect printed(List.filled(10, strikes[0]), none).contains("L |+ ")
}

fn marks_of(text: Str, foot: Foot) -> List<u8> {
  text.lines().filter(line => line.get(0) == foot.letter).flat_map(row => copy row.bytes)
}

type Period = Int where 150 <= it <= 1600

test "every strike that's restored is drawn once, on its foot's row" (
  period: Period,
  extras: List<(u16, Foot, u16)>,
  tolerance: Tolerance,
) {
  var strikes = time_step(1000, 3, F64(period), 1.0, 6.0)
  for (ms, foot, strength) in extras {
    strikes.push(Strike { time: 1000 * Int(ms), foot, strength })
  }

  strikes.sort_by(strike => strike.time)
  precision = Precision { places: 3, tolerance }
  chapter.encode(strikes, precision).each_phrase(performance => {
    text = printed(performance.strikes, performance.beat, performance.closing_period)
    for foot in Foot.all {
      marks = marks_of(text, foot)
      shown = marks.sum(mark => Int(mark.to_digit(10) else Int(mark is 'X' | 'x' | 'o')))
      pluses = marks.count(mark => mark == '+')  // Each stands for ten or more.
      struck = performance.strikes.count(strike => strike.foot == foot)
      expect if pluses == 0 { shown == struck } else { shown + 10 * pluses <= struck }
    }
  })
}

// How many strikes a grid draws in each column, on either foot. It can't read a +.
fn column_counts(text: Str) -> List<Int> {
  lines = Foot.all.map(foot => {
    rows = text.lines().filter(line => line.get(0) == foot.letter)
    rows.flat_map(row => row.bytes[2..].filter(mark => mark != '|'))
  })

  List.filled_by(lines[0].size, column => lines.sum(line => {
    Int(line[column].to_digit(10) else Int(line[column] is 'X' | 'x' | 'o'))
  }))
}

// The swing as a dancer would work it out, from just the printed rows and the restored times. A
// beat has 12 columns, with the swung eighth in column 7, and two thirds of the way in column 8.
fn swing_by_hand(text: Str, strikes: [Strike]) -> Int? {
  counts = column_counts(text)
  var to_off_beats = 0, to_next_beats = 0
  for start in 0..counts.size - 12 by 12 {
    places = List.filled_by(13, at => at).filter(at => counts[start + at] > 0)
    if places is [0, 7 | 8, 12] {
      times = places.map(at => strikes[counts[..start + at].sum()].time)
      to_off_beats += times[1] - times[0]
      to_next_beats += times[2] - times[0]
    }
  }

  if to_next_beats == 0 { none } else { (200 * to_off_beats + to_next_beats) / (2 * to_next_beats) }
}

// A beat, with how many strikes each of its slots has.
type Drawn { division: Division, counts: [Crowd; 6] }
type Crowd = Int where 0 <= it <= 2

// The taps are used in turn, and each has a foot and the microseconds since the strike before.
fn expect_swing_by_hand(beats: [Drawn], taps: [(Foot, u16)]) {
  var strikes = List<Strike>(), spots = List<Spot>(), now = 0, beat: u16 = 0
  for drawn in beats {
    for slot in 0..drawn.division.slots {
      for _ in 0..drawn.counts[slot] {
        (foot, gap) = taps[strikes.size % taps.size]
        now += gap
        strikes.push(Strike { time: now, foot, strength: 100 })
        spots.push(Spot { beat, division: drawn.division, slot: u8(slot) })
      }
    }

    if not spots.is_empty() { beat += 1 }  // A phrase doesn't open with a rest.
  }

  if spots.is_empty() { return }
  text = printed(strikes, Beat { tempo: 92, drift: :steady, cycle: 4, spots }, 500_000)
  swing = if swing_by_hand(text, strikes) is some(percent) { ", swing {percent}%" } else { "" }
  expect text.lines()[1].ends_with("120 bpm{swing}")
}

type Taps = List<(Foot, u16)> where it.size > 0

test "a phrase's swing is what its rows and its times give" (beats: List<Drawn>, taps: Taps) {
  expect_swing_by_hand(beats, taps)
}

// Few drawn beats count, so this has each figure before each way that a phrase can go on.
test "every figure counts toward the swing just as its row says" {
  division = each(Division.all)
  on_beat = Drawn { division: :whole, counts: [1; 6] }
  off_beat = Drawn { division: :swung, counts: [0, 1, 0, 0, 0, 0] }
  rest = Drawn { division: :whole, counts: [0; 6] }
  swung = Drawn { division: :swung, counts: [1; 6] }
  next: List<Drawn> = each([], [on_beat], [off_beat], [rest, on_beat], [swung, on_beat])
  crowd = each(1, 2)
  for struck in 0..1 << division.slots {
    var counts: [Crowd; 6] = [0; 6]
    for slot in 0..6 { counts[slot] = crowd * ((struck >> slot) & 1) }
    taps: List<(Foot, u16)> = [(:left, 9), (:right, 310), (:right, 170), (:left, 40), (:left, 95)]
    expect_swing_by_hand([Drawn { division, counts }] + next, taps)
  }
}

// Each strike has its beat, its slot of a swung beat, and its time.
fn swing_of(taps: [(u16, u8, Time)]) -> Int? {
  strikes = taps.map(((_, _, at)) => Strike { time: at, foot: :left, strength: 9 })
  spots = taps.map(((beat, slot, _)) => Spot { beat, division: :swung, slot })
  swing(strikes, Beat { tempo: 92, drift: :steady, cycle: 4, spots })
}

test "a swing is a ratio of sums, from each place's first strike, and a half goes up" {
  expect swing_of([(0, 0, 0), (0, 1, 625), (1, 0, 1000)]) == 63
  expect swing_of([(0, 0, 0), (0, 1, 624), (1, 0, 1000)]) == 62
  expect swing_of([(0, 0, 0), (0, 1, 50), (1, 0, 100), (1, 1, 730), (2, 0, 1000)]) == 68
  expect swing_of([(0, 0, 0), (0, 0, 9), (0, 1, 60), (0, 1, 80), (1, 0, 100), (1, 0, 150)]) == 60
  expect swing_of([(0, 0, 7), (0, 1, 7), (1, 0, 7)]) is none
  expect swing_of([(0, 0, 0), (0, 1, time_limit), (1, 0, 2 * time_limit - 1)]) == 50
}
