// Writes times as the studio's wall clock showed them.
part proofs/wall_clock

import time
import zone { LocalTime, OffsetSeconds, Zone }

// Whole seconds since 1970. Any zone has a date for these.
pub type Seconds = Int where 0 <= it < 200_000_000_000

// When the clocks go back, they show some times again. Those come with their offset from UTC, so
// that no two moments read alike.
pub data Reading { wall: LocalTime, offset: OffsetSeconds? }

pub fn reading_at(studio: Zone, seconds: Seconds) -> Reading {
  claim studio.shows(Moment.from_seconds(seconds), result.wall) and result.wall.time.ms == 0

  // It's plain just if the clock has never shown it before.
  claim (result.offset is none) == every earlier: Moment {
    if earlier < Moment.from_seconds(seconds) { not studio.shows(earlier, result.wall) }
  }

  claim if result.offset is some(offset) {
    result.wall.date.at(result.wall.time).micros() == 1_000_000 * (seconds + offset)
  }

  moment = Moment.from_seconds(seconds)
  wall = studio.to_local(moment)
  is_repeat = studio.to_moment(wall) is :ambiguous(first, _) and first < moment
  Reading { wall, offset: if is_repeat { studio.offset_at(moment).seconds } else { none } }
}

pub spec fn text_of(reading: Reading, decimals: [u8]) -> [u8] {
  wall_text(reading.wall) + decimals + offset_text(reading.offset)
}

// Such as `2026-03-01 18:00:00`.
pub spec fn wall_text(wall: LocalTime) -> [u8] {
  time.date_text(wall.date) + [' '] + time.time_of_day_text(wall.time)
}

pub fn put_wall(edit out: List<u8>, wall: LocalTime) {
  claim out == old out + wall_text(wall)

  out.extend("{wall.date} {wall.time}")
}

// Such as `-05:00`, or `-00:44:30` if it isn't whole minutes.
pub spec fn offset_text(offset: OffsetSeconds?) -> [u8] {
  seconds = offset else return []
  size = seconds.abs()
  [if seconds < 0 { '-' } else { '+' }]
    + zero_padded(size / 3600, 2)
    + [':']
    + zero_padded(size / 60 % 60, 2)
    + if size % 60 == 0 { [] } else { [':'] + zero_padded(size % 60, 2) }
}

pub fn put_offset(edit out: List<u8>, offset: OffsetSeconds?) {
  claim out == old out + offset_text(offset)

  seconds = offset else return
  size = seconds.abs()
  out.push(if seconds < 0 { '-' } else { '+' })
  out.extend("{(size / 3600).zero_pad(2)}:{(size / 60 % 60).zero_pad(2)}")
  if size % 60 != 0 { out.extend(":{(size % 60).zero_pad(2)}") }
}
