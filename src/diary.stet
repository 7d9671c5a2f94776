// Lists how much was danced on each day.
import time
import ./timeline { Tolerance }

// A phrase, by the day on which it starts.
pub data Entry { date: time.Date, strike_count: Size }

// The entries needn't be in order of date, since clocks can go back over midnight.
pub fn listing(tolerance: Tolerance, take entries: List<Entry>) -> Text {
  entries.sort_by(entry => entry.date)
  var text = "tolerance {in_milliseconds(tolerance)}\n"
  for day in entries.chunks_by(entry => entry.date) { text.add("{day[0].date}  {counts(day)}\n") }
  text.add("total  {counts(entries)}\n")
  text
}

fn counts(entries: [Entry]) -> Text {
  strike_count = entries.sum(entry => entry.strike_count)
  "{strike_count.with_noun("strike", "strikes")}, {entries.size.with_noun("phrase", "phrases")}"
}

type Milliseconds = Decimal(3)

fn in_milliseconds(tolerance: Tolerance) -> Text {
  "{Milliseconds.units(tolerance).text().without_trailing_zeros()}ms"
}

test "a tolerance has no needless decimals" {
  tolerances: List<Tolerance> = [0, 1, 500, 5_000, 10_000, 12_050, 1_000_000]
  expect tolerances.map(tolerance => in_milliseconds(tolerance))
    == ["0ms", "0.001ms", "0.5ms", "5ms", "10ms", "12.05ms", "1000ms"]
}
