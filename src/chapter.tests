import ./practice { scramble, time_step }
import ./strikes { Foot }

test "with no tolerance, soft strikes come back exactly" (taps: List<(u32, Foot, u8)>) {
  var time = 0, strikes = List<Strike>()
  for (gap, foot, strength) in taps {
    time += gap
    strikes.push(Strike { time, foot, strength: strength % 16 })
  }

  precision = Precision { places: 6, tolerance: 0 }
  expect encode(strikes, precision).decode() == strikes
}

const five_ms = Precision { places: 3, tolerance: 5_000 }

fn written(writer: Writer, strikes: [Strike]) -> Writer {
  writer.after_cheapest(strikes, search.find_beats(strikes, writer.dancer()))
}

fn Writer.finished_size(self) -> Size {
  var encoder = copy @encoder, bytes = List<u8>()
  encoder.finish(edit bytes)
  bytes.size
}

test "a time step goes on a beat, and a scramble doesn't" {
  writer = Writer.new(five_ms)
  expect written(writer, time_step(1000, 8, 500.0, 1.0, 6.0)).has_beat
  expect not written(writer, scramble(1000, 60)).has_beat
}

test "a beat never makes a phrase longer than free timing would, in real bytes" {
  jitter = F64(each(0, 10, 20, 30, 50))
  var writer = Writer.new(five_ms)
  for minute in 1..12 {
    var strikes = time_step(60_000 * minute, 1 + minute % 4, 500.0, 1.0, jitter)
    strikes.sort_by(strike => strike.time)
    free = writer.after(strikes, none)
    writer = written(writer, strikes)
    expect writer.finished_size() <= free.finished_size()
  }
}

test "an hour of a drill takes under four bits a strike" {
  strikes =
    List.filled_by(60, minute => time_step(60_000 * (minute + 1), 8, 500.0, 0.5, 6.0)).join([])
  expect 8 * encode(strikes, five_ms).bytes.size < 4 * strikes.size
}
