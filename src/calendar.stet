// Picks phrases by the local day on which they start. Every command goes by this, so they agree.
import time
import zone { LocalTime, Zone }
import ./strikes { Strike }

pub data Days { zone: Zone, from: time.Date? = none, to: time.Date? = none }
  where is_range(from, to)

// Whether there's a day from one to the other. Either end may be open.
pub fn is_range(from: time.Date?, to: time.Date?) -> Bool {
  not (from is some(first) and to is some(last) and first.is_after(last))
}

// When a phrase starts, or none if that isn't on one of these days.
pub fn Days.start_of(self, phrase: [Strike]) -> LocalTime? {
  start = @zone.to_local(Moment.from_ms(phrase[0].time / 1000))
  if @from is some(from) and start.date.is_before(from) { return none }
  if @to is some(to) and start.date.is_after(to) { return none }
  start
}
