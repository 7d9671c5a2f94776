// Writes times as the studio's wall clock showed them.
import zone { LocalTime, OffsetSeconds, Zone }

// When the clocks go back, they show some times again. Those come with their offset from UTC, so
// that no two moments read alike.
pub data Reading { wall: LocalTime, offset: OffsetSeconds? }

pub fn reading_at(studio: Zone, seconds: Int) -> Reading {
  moment = Moment.from_seconds(seconds)
  wall = studio.to_local(moment)
  is_repeat = studio.to_moment(wall) is :ambiguous(first, _) and first < moment
  Reading { wall, offset: if is_repeat { studio.offset_at(moment).seconds } else { none } }
}

// Such as `2026-03-01 18:00:00`.
pub fn put_wall(edit out: List<u8>, wall: LocalTime) { out.extend("{wall.date} {wall.time}") }

// Such as `-05:00`, or `-00:44:30` if it isn't whole minutes.
pub fn put_offset(edit out: List<u8>, offset: OffsetSeconds) {
  size = offset.abs()
  out.push(if offset < 0 { '-' } else { '+' })
  out.extend("{(size / 3600).zero_pad(2)}:{(size / 60 % 60).zero_pad(2)}")
  if size % 60 != 0 { out.extend(":{(size % 60).zero_pad(2)}") }
}
