// Strikes, and the floor's log of them, which has a line such as `1772388000.125,L,412` for each.

pub const second = 1_000_000
pub const header = "time,foot,strength"

// A log's times are below this, which is in the year 5138.
pub const time_limit = 100_000_000_000 * second

// Microseconds since 1970. Rounding can move a time past the limit, so the type has room to spare.
pub type Time = Int where 0 <= it < 2 * time_limit

pub table Foot | letter: u8 {
  left         | 'L'
  right        | 'R'
}

pub data Strike { time: Time, foot: Foot, strength: u16 }

// How many decimals a log's times have.
pub type Places = Int where 0 <= it <= 6

// The microseconds that a log's last decimal stands for.
pub type Tick = Int where 1 <= it <= second

pub table tick_of(places: Places) -> Tick {
  0 => 1_000_000
  1 => 100_000
  2 => 10_000
  3 => 1_000
  4 => 100
  5 => 10
  6 => 1
}

pub table Problem | message: LogLine {
  bad_fields      | "expected time,foot,strength"
  bad_time        | "the time must be in seconds, with up to 11 digits and 6 decimals"
  bad_foot        | "the foot must be L or R"
  bad_strength    | "the strength must be a whole number from 0 to 65535"
  out_of_order    | "the time is earlier than the strike before"
}

pub data Log { places: Places = 0, strikes: List<Strike> = [] }

// Blank lines and headers are skipped wherever they are, so that logs can be joined end to end.
pub fn Log.add_line(edit self, line: [u8]) {
  if line.is_empty() or line == header.bytes { return }
  (time_field, some(rest)) = line.cut(',') else fail Problem.bad_fields
  (foot_field, some(strength_field)) = rest.cut(',') else fail Problem.bad_fields
  (time, places) = parse_time(time_field) else fail Problem.bad_time
  foot = parse_foot(foot_field) else fail Problem.bad_foot
  strength = parse_strength(strength_field) else fail Problem.bad_strength
  if @strikes.last() is some(last) and time < last.time { fail Problem.out_of_order }

  @places = max(@places, places)
  @strikes.push(Strike { time, foot, strength })
}

fn parse_time(field: [u8]) -> (Time, Places)? {
  (whole, decimals) = field.cut('.')
  seconds = try whole.parse_digits(10)
  if seconds >= time_limit / second { return none }
  digits = decimals else return (Int(seconds) * second, 0)
  places = try Places.of(digits.size)
  fraction = try digits.parse_digits(10)
  (Int(seconds) * second + Int(fraction) * tick_of(places), places)
}

fn parse_foot(field: [u8]) -> Foot? {
  match field {
    ['L'] => :left
    ['R'] => :right
    else => none
  }
}

fn parse_strength(field: [u8]) -> u16? { u16.of(try field.parse_digits(10)) }

// Returns a line for each strike, whose time has to be a whole number of ticks.
pub fn format(strikes: [Strike], places: Places) -> List<u8> {
  tick = tick_of(places)
  var out = List<u8>()
  for strike in strikes {
    out.extend_number(strike.time / second, 10)
    if places > 0 {
      // A leading 1 keeps the decimals' leading zeros, and then makes way for the point.
      point = out.size
      out.extend_number((second + strike.time % second) / tick, 10)
      out[point] = '.'
    }

    out.extend([',', strike.foot.letter, ','])
    out.extend_number(strike.strength, 10)
    out.push('\n')
  }

  out
}
