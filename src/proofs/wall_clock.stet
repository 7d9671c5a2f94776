part of wall_clock

pub proof fn readings_differ(studio: Zone, a: Seconds, b: Seconds) {
  require a != b
  claim reading_at(studio, a) != reading_at(studio, b)
}

pub proof fn text_is_exact(a: Reading, a_decimals: [u8], b: Reading, b_decimals: [u8]) {
  require a.wall.time.ms == 0, b.wall.time.ms == 0, a_decimals.size == b_decimals.size
  claim if text_of(a, a_decimals) == text_of(b, b_decimals) { a == b and a_decimals == b_decimals }

  // All before the offset has a fixed width, so equal texts have equal parts.
  wall_text_is_exact(a.wall, b.wall)
  offset_text_is_exact(a.offset)
  offset_text_is_exact(b.offset)
}

proof fn wall_text_is_exact(a: LocalTime, b: LocalTime) {
  require a.time.ms == 0, b.time.ms == 0
  claim wall_text(a).size == wall_text(b).size
  claim if wall_text(a) == wall_text(b) { a == b }

  time.time_of_day_text_parses_back(a.time)
  time.time_of_day_text_parses_back(b.time)
}

spec fn offset_in(text: [u8]) -> Int? {
  sign = try text.first()
  (hours, some(rest)) = text[1..].cut(':') else return none
  (minutes, seconds) = rest.cut(':')
  size = 3600 * value_of_digits(hours, 10)
    + 60 * value_of_digits(minutes, 10)
    + (if seconds is some(digits) { value_of_digits(digits, 10) } else { 0 })
  if sign == '-' { -size } else { size }
}

proof fn offset_text_is_exact(offset: OffsetSeconds?) {
  claim offset_in(offset_text(offset)) == offset

  if offset is some(seconds) {
    number_reads_back(seconds.abs() / 3600, 2)
    number_reads_back(seconds.abs() / 60 % 60, 2)
    number_reads_back(seconds.abs() % 60, 2)
  }
}
