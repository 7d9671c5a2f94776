import zone { Zone }

fn parse(text: [u8]) -> Log {
  var log = Log {}
  for line in text.split('\n') { log.add_line(line, has_newline: true) }
  log
}

test "a log is read, with as many places as its longest time has" {
  log = parse("time,foot,strength\n7,L,0\n\n7.05,R,65535\n7.050,L,12\n")
  expect log.places == 3
  expect log.strikes == [
    Strike { time: 7_000_000, foot: :left, strength: 0 },
    Strike { time: 7_050_000, foot: :right, strength: 65535 },
    Strike { time: 7_050_000, foot: :left, strength: 12 },
  ]
  expect format(log.strikes, log.places) == "7.000,L,0\n7.050,R,65535\n7.050,L,12\n".bytes
}

test "a line of spaces or tabs is blank" {
  expect parse("1,L,5\n{each(" ", "\t", "  \t ")}\n2,R,6") == parse("1,L,5\n2,R,6")
}

test "a line that's wrong is refused" {
  expect parse(each("1", "1,L", "1 L 5")) fails :bad_fields
  expect parse(
    "{each("", "-1", "1.", ".5", "1.1234567", "1e3", "100000000000")},L,5"
  ) fails :bad_time
  expect parse("1,{each("", "l", "LR")},5") fails :bad_foot
  expect parse("1,L,{each("", "-1", "65536", "1.5", "5,6")}") fails :bad_strength
  expect parse("2,L,5\n1.999999,R,5") fails :out_of_order
}

test "what's printed reads back the same" (strike: Strike, places: Places) {
  tick = tick_of(places)
  strikes: List<Strike> = [Strike { ..strike, time: strike.time % time_limit / tick * tick }]
  expect parse(format(strikes, places)) == Log { places, strikes }
}

fn zone_of(rule: Str) -> Zone { zone.parse_posix(rule) else panic("it's a good rule") }

// The time column of a strike at so many microseconds, on the wall clock of a zone.
fn local_time(rule: Str, time: Time, places: Places = 0) -> Text {
  line =
    format([Strike { time, foot: :left, strength: 7 }], places, :local(zone_of(rule))).utf8_lossy()
  line.strip_suffix(",L,7\n") else panic("the foot and the strength follow the time")
}

test "a local time has just the notebook's decimals" {
  expect local_time("UTC0", 1_772_442_305_000_000) == "2026-03-02 09:05:05"
  expect local_time("UTC0", 1_772_442_305_000_000, 1) == "2026-03-02 09:05:05.0"
  expect local_time("UTC0", 1_772_442_305_007_000, 3) == "2026-03-02 09:05:05.007"
  expect local_time("UTC0", 1_772_409_599_999_999, 6) == "2026-03-01 23:59:59.999999"
}

test "the earliest and the latest times have a local time" {
  expect local_time("PST8", 250_000, 2) == "1969-12-31 16:00:00.25"
  expect local_time("MMT0:44:30", 0) == "1969-12-31 23:15:30"
  expect local_time("JST-9", time_limit) == "5138-11-16 18:46:40"
}

const new_york = "EST5EDT,M3.2.0,M11.1.0"

test "when the clocks go forward, local times stay plain" {
  change = 1_772_953_200 * second
  expect local_time(new_york, change - 1, 6) == "2026-03-08 01:59:59.999999"
  expect local_time(new_york, change, 6) == "2026-03-08 03:00:00.000000"
}

test "when the clocks go back, just the times that they show again have an offset" {
  (change, hour) = (1_793_512_800 * second, 3600 * second)
  times: List<Time> = [change - hour, change - 1, change, change + hour - 1, change + hour]
  expect times.map(time => local_time(new_york, time, 6)) == [
    "2026-11-01 01:00:00.000000",
    "2026-11-01 01:59:59.999999",
    "2026-11-01 01:00:00.000000-05:00",
    "2026-11-01 01:59:59.999999-05:00",
    "2026-11-01 02:00:00.000000",
  ]
}

// Each of these zones goes back at 02:00 on 1970-01-11.
test "an offset can be zero, or have minutes or seconds" {
  expect local_time("AAA0BBB,J2,J11", 867_600 * second) == "1970-01-11 01:00:00+00:00"
  expect local_time("AAA-10:30BBB-11,J2,J11", 831_600 * second) == "1970-01-11 01:30:00+10:30"
  expect local_time("AAA0:44:30BBB,J2,J11", 870_270 * second) == "1970-01-11 01:00:00-00:44:30"
}
