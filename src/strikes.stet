// Strikes, and the floor's log of them, which has a line such as `1772388000.125,L,412` for each.
part proofs/strikes

import parallel
import zone { Zone }
import ./wall_clock

pub const second = 1_000_000
pub const header = "time,foot,strength"

// A log's times are below this, which is in the year 5138.
pub const time_limit = 100_000_000_000 * second

// Microseconds since 1970. Rounding can move a time past the limit, so the type has room to spare.
pub type Time = Int where 0 <= it < 2 * time_limit

pub table Foot | letter: u8 {
  left         | 'L'
  right        | 'R'
}

pub data Strike { time: Time, foot: Foot, strength: u16 }

// How many decimals a log's times have.
pub type Places = Int where 0 <= it <= 6

// The microseconds that a log's last decimal stands for.
pub type Tick = Int where 1 <= it <= second

pub table tick_of(places: Places) -> Tick {
  0 => 1_000_000
  1 => 100_000
  2 => 10_000
  3 => 1_000
  4 => 100
  5 => 10
  6 => 1
}

pub table Problem | message: LogLine {
  no_newline      | "it has no newline, so the log may be cut short"
  bad_fields      | "expected time,foot,strength"
  bad_time        | "the time must be in seconds, with up to 11 digits and 6 decimals"
  bad_foot        | "the foot must be L or R"
  bad_strength    | "the strength must be a whole number from 0 to 65535"
  out_of_order    | "the time is earlier than the strike before"
}

pub data Log { places: Places = 0, strikes: List<Strike> = [] }

// Whether this many decimals are enough for every time.
pub spec fn are_whole_ticks(strikes: [Strike], places: Places) -> Bool {
  every strike in strikes { strike.time % tick_of(places) == 0 }
}

pub spec fn are_in_order(strikes: [Strike]) -> Bool {
  every at in 1..strikes.size { strikes[at - 1].time <= strikes[at].time }
}

// What's true of any log that has been read.
pub spec fn are_valid(strikes: [Strike], places: Places) -> Bool {
  are_whole_ticks(strikes, places)
    and are_in_order(strikes)
    and every strike in strikes { strike.time < time_limit }
}

pub spec fn is_valid(log: Log) -> Bool { are_valid(log.strikes, log.places) }

// Whether reading a log's lines could have given this.
pub fn is_well_formed(log: Log) -> Bool {
  claim if result { is_valid(log) }

  tick = tick_of(log.places)
  var last = 0
  for strike in log.strikes {
    if strike.time < last or strike.time >= time_limit or strike.time % tick != 0 { return false }
    last = strike.time
  }

  true
}

// What a decimal number of seconds stands for, in microseconds, and how many decimals it has.
spec fn time_in(field: [u8]) -> (Int, Int)? {
  (whole, decimals) = field.cut('.')
  seconds = try whole.parse_digits(10)
  digits = decimals else return (seconds * 1_000_000, 0)
  if digits.size > 6 { return none }
  (seconds * 1_000_000 + (try digits.parse_digits(10)) * 10.power(6 - digits.size), digits.size)
}

// Whether a line stands for just this strike, and has this many decimals.
pub spec fn says(line: [u8], strike: Strike, places: Places) -> Bool {
  (time_field, some(rest)) = line.cut(',') else return false
  (foot_field, some(strength_field)) = rest.cut(',') else return false
  time_in(time_field) is some((time, decimals))
    and time == strike.time
    and decimals == places
    and foot_field == (if strike.foot == :left { "L".bytes } else { "R".bytes })
    and strength_field.parse_digits(10) == Int(strike.strength)
}

// Blank lines and headers are skipped wherever they are, so that logs can be joined end to end.
pub fn Log.add_line(edit self, line: [u8], has_newline: Bool) {
  claim if is_valid(old self) { is_valid(self) }

  // A line is skipped, or refused, or adds the one strike that it stands for.
  spec is_blank = every byte in line { byte is ' ' | '\t' }
  spec is_skipped = is_blank or line == header.bytes
  claim if is_skipped { succeeds }
  claim if is_skipped or fails { self == old self }
  claim if succeeds and not is_skipped {
    @strikes.last() is some(added) and @strikes == old @strikes + [added] and any places: Places {
      says(line, added, places) and @places == max(old @places, places)
    }
  }

  // No strike comes from an unfinished line, since what's left of one can spell another strike.
  claim if not has_newline and not is_skipped { fails :no_newline }

  // A good line is never refused.
  claim every strike: Strike {
    every places: Places {
      if has_newline
          and says(line, strike, places)
          and ((old @strikes).last()?.time else 0) <= strike.time < time_limit {
        succeeds
      }
    }
  }

  if line.all(byte => byte is ' ' | '\t') or line == header.bytes { return }
  if not has_newline { fail Problem.no_newline }
  (time_field, some(rest)) = line.cut(',') else fail Problem.bad_fields
  (foot_field, some(strength_field)) = rest.cut(',') else fail Problem.bad_fields
  (time, places) = parse_time(time_field) else fail Problem.bad_time
  foot = parse_foot(foot_field) else fail Problem.bad_foot
  strength = parse_strength(strength_field) else fail Problem.bad_strength
  if @strikes.last() is some(last) and time < last.time { fail Problem.out_of_order }

  @places = max(@places, places)
  @strikes.push(Strike { time, foot, strength })
}

fn parse_time(field: [u8]) -> (Time, Places)? {
  claim if result is some((time, places)) {
    time_in(field) == (time, places) and time < time_limit and time % tick_of(places) == 0
  }

  claim if time_in(field) is some((time, _)) and time < time_limit { result is not none }

  (whole, decimals) = field.cut('.')
  seconds = try whole.parse_digits(10)
  if seconds >= time_limit / second { return none }
  digits = decimals else return (Int(seconds) * second, 0)
  places = try Places.of(digits.size)
  fraction = try digits.parse_digits(10)
  (Int(seconds) * second + Int(fraction) * tick_of(places), places)
}

fn parse_foot(field: [u8]) -> Foot? {
  match field {
    ['L'] => :left
    ['R'] => :right
    else => none
  }
}

fn parse_strength(field: [u8]) -> u16? { u16.of(try field.parse_digits(10)) }

// How times are printed. Local ones are as the studio's wall clock showed them.
pub type TimeStyle = unix_seconds | local(Zone)

spec fn decimals_text(time: Time, places: Places) -> [u8] {
  if places == 0 { return [] }
  ['.'] + signed_decimal((second + time % second) / tick_of(places))[1..]
}

spec fn time_text(time: Time, places: Places, style: TimeStyle) -> [u8] {
  :local(studio) = style else return signed_decimal(time / second) + decimals_text(time, places)
  reading = wall_clock.reading_at(studio, time / second)
  wall_clock.text_of(reading, decimals_text(time, places))
}

spec fn line_of(strike: Strike, places: Places, style: TimeStyle) -> [u8] {
  time_text(strike.time, places, style)
    + [',', strike.foot.letter, ',']
    + signed_decimal(strike.strength)
}

pub spec fn lines_of(strikes: [Strike], places: Places, style: TimeStyle) -> [u8] {
  strikes.flat_map(strike => line_of(strike, places, style) + ['\n'])
}

// A printed line loses nothing, so two strikes that differ never print alike.
pub proof fn line_is_exact(strike: Strike, places: Places) {
  require strike.time % tick_of(places) == 0
  claim says(line_of(strike, places, :unix_seconds), strike, places)
  claim not line_of(strike, places, :unix_seconds).has('\n')

  time_text_is_exact(strike.time, places)
  number_reads_back(strike.strength, 0)
}

// Nor do two times on the wall clock, whatever its zone does.
pub proof fn local_times_differ(a: Time, b: Time, places: Places, studio: Zone) {
  require a != b, a % tick_of(places) == 0, b % tick_of(places) == 0
  claim time_text(a, places, :local(studio)) != time_text(b, places, :local(studio))

  spec first = wall_clock.reading_at(studio, a / second)
  spec other = wall_clock.reading_at(studio, b / second)

  // The two differ in their second, and so in their reading, or else in their decimals.
  if a / second != b / second { wall_clock.readings_differ(studio, a / second, b / second) }
  decimals_are_exact(a, b, places)
  wall_clock.text_is_exact(first, decimals_text(a, places), other, decimals_text(b, places))
}

pub fn format(strikes: [Strike], places: Places, style: TimeStyle = :unix_seconds) -> List<u8> {
  proved require are_whole_ticks(strikes, places)
  claim result == lines_of(strikes, places, style)

  var out = List<u8>()
  for at, strike in strikes {
    invariant out == lines_of(strikes[..at], places, style)

    if style is :local(studio) {
      reading = wall_clock.reading_at(studio, strike.time / second)
      wall_clock.put_wall(edit out, reading.wall)
      put_decimals(edit out, strike.time, places)
      wall_clock.put_offset(edit out, reading.offset)
    } else {
      put_unix_time(edit out, strike.time, places)
    }

    out.extend([',', strike.foot.letter, ','])
    out.extend_number(strike.strength, 10)
    out.push('\n')
  }

  out
}

pub fn put_unix_time(edit out: List<u8>, time: Time, places: Places) {
  claim out == old out + time_text(time, places, :unix_seconds)

  out.extend_number(time / second, 10)
  put_decimals(edit out, time, places)
}

fn put_decimals(edit out: List<u8>, time: Time, places: Places) {
  claim out == old out + decimals_text(time, places)

  if places == 0 { return }

  // A leading 1 keeps the decimals' leading zeros, and then makes way for the point.
  point = out.size
  out.extend_number((second + time % second) / tick_of(places), 10)
  out[point] = '.'
}

const piece_size = 1 << 14

// Formats strikes on all cores.
pub fn format_in_pieces(strikes: [Strike], places: Places, style: TimeStyle) -> List<List<u8>> {
  proved require are_whole_ticks(strikes, places)
  claim result.flat_map(piece => piece) == lines_of(strikes, places, style)

  parts = strikes.chunks(piece_size).list()
  pieces = parallel.map(parts, part => format(part, places, style))
  prove parts.flat_map(part => part) == strikes
  prove every count in 0..parts.size + 1 {
    pieces[..count].flat_map(piece => piece)
      == lines_of(parts[..count].flat_map(part => part), places, style)
  }

  pieces
}
