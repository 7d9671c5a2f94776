fn parse(text: [u8]) -> Log {
  var log = Log {}
  for line in text.split('\n') { log.add_line(line, has_newline: true) }
  log
}

test "a log is read, with as many places as its longest time has" {
  log = parse("time,foot,strength\n7,L,0\n\n7.05,R,65535\n7.050,L,12\n")
  expect log.places == 3
  expect log.strikes == [
    Strike { time: 7_000_000, foot: :left, strength: 0 },
    Strike { time: 7_050_000, foot: :right, strength: 65535 },
    Strike { time: 7_050_000, foot: :left, strength: 12 },
  ]
  expect format(log.strikes, log.places) == "7.000,L,0\n7.050,R,65535\n7.050,L,12\n".bytes
}

test "a line of spaces or tabs is blank" {
  expect parse("1,L,5\n{each(" ", "\t", "  \t ")}\n2,R,6") == parse("1,L,5\n2,R,6")
}

test "a line that's wrong is refused" {
  expect parse(each("1", "1,L", "1 L 5")) fails :bad_fields
  expect parse(
    "{each("", "-1", "1.", ".5", "1.1234567", "1e3", "100000000000")},L,5"
  ) fails :bad_time
  expect parse("1,{each("", "l", "LR")},5") fails :bad_foot
  expect parse("1,L,{each("", "-1", "65536", "1.5", "5,6")}") fails :bad_strength
  expect parse("2,L,5\n1.999999,R,5") fails :out_of_order
}

test "what's printed reads back the same" (strike: Strike, places: Places) {
  tick = tick_of(places)
  strikes: List<Strike> = [Strike { ..strike, time: strike.time % time_limit / tick * tick }]
  expect parse(format(strikes, places)) == Log { places, strikes }
}
