// Logs and notebooks for the tests of packing, adding and restoring, and ways to look at them.
import ./beat { Beat }
import ./notebook { open }
import ./packing { pack }
import ./practice { scramble, time_step }
import ./restoring { gather }
import ./strikes { Foot, Log, Places, Strike, tick_of }
import ./timeline { Tolerance }

// Gaps of every scale, in ticks, with plenty of ties and near ties.
pub type Gap = tiny(Tiny) | short(u8) | long(u16) | huge(u32)
pub type Tiny = Int where 0 <= it <= 3
pub type ChapterSize = Int where 1 <= it <= 40

pub fn log_of(taps: [(Gap, Foot, u16)], places: Places) -> Log {
  var log = Log { places }, time = 0
  for (gap, foot, strength) in taps {
    ticks = match gap {
      :tiny(n) => n
      :short(n) => Int(n)
      :long(n) => Int(n)
      :huge(n) => Int(n) / 16
    }

    time += ticks * tick_of(places)
    log.strikes.push(Strike { time, foot, strength })
  }

  log
}

// Has a chapter on a beat, and one in free timing.
pub const sample_log = Log {
  places: 3,
  strikes: time_step(1000, 4, 500.0, 1.0, 6.0) + scramble(60_000, 10),
}

pub const sample_bytes = pack(sample_log, 2_000, 40)

pub const late_log = Log { places: 3, strikes: scramble(1_000_000, 5) }

// The sample log, with a strike of the other foot so many ms after its last, and then the late log.
pub fn sample_with_jump(delay: Int) -> Log {
  last = sample_log.strikes[sample_log.strikes.size - 1]
  other = Strike { ..last, time: last.time + 1000 * delay, foot: Foot.all[1 - Int(last.foot)] }
  Log { places: 3, strikes: sample_log.strikes + [other] + late_log.strikes }
}

// The brief's promises, written out again without the check that `pack` makes.
pub fn expect_matches(log: Log, back: Log, tolerance: Tolerance) {
  expect back.places == log.places
  expect back.strikes.map(strike => strike.foot) == log.strikes.map(strike => strike.foot)
  expect back.strikes.map(strike => strike.time).is_sorted()
  expect Set.of(back.strikes.map(strike => strike.time)).size
    == Set.of(log.strikes.map(strike => strike.time)).size
  for at, strike in back.strikes {
    expect (strike.time - log.strikes[at].time).abs() <= tolerance
    expect strike.time % tick_of(log.places) == 0
  }
}

// All that a grid is drawn from.
pub fn phrases_of(bytes: [u8]) -> List<(List<Strike>, Beat?, Int?)> {
  pages = gather(open(bytes), List<(List<Strike>, Beat?, Int?)>(), (edit page, next) => {
    page.push((next.strikes, next.beat, next.closing_period))
  })

  pages.join([])
}
