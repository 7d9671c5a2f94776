// These tests run the real main on a simulated machine.
import crc
import server/scenarios {
  CommandResult, check_all_or_nothing, check_concurrent, read_file, read_file_bytes, remove_file,
  run_command, write_file,
}
import zone { Zone }
import ./strikes { Foot }

const short_log = "time,foot,strength\n10.000,L,12\n10.251,R,100\n10.251,L,7\n10.253,R,992\n"

fn with_tool(scene: fn()) {
  scenarios.run(main, autostart: false, files: [("log", short_log), ("other", "5,R,1\n")], scene)
}

fn expect_packs(arguments: Str, input: [u8] = []) {
  result = run_command("pack {arguments}", input)
  expect result.exit_code == 0 and result.stderr == ""
}

fn failure(exit_code: u8, message: Str) -> CommandResult {
  CommandResult { exit_code, stderr: "tapnote: {message}\n" }
}

test "with no tolerance, the times come back exactly" with scenarios {
  with_tool(() => {
    expect run_command("pack log book --tolerance 0s").stdout.starts_with("packed 4 strikes into")
    expect run_command("restore book") == CommandResult { stdout: short_log }
  })
}

// Times land on steps of 11 ms, apart from the last, which has to stay after the one before.
test "the usual tolerance is 5 ms, and both commands read standard input" with scenarios {
  with_tool(() => {
    expect_packs("- book", input: short_log)
    expect run_command("restore -", input: read_file_bytes("book") else []).stdout
      == "time,foot,strength\n9.999,L,12\n10.252,R,100\n10.252,L,7\n10.253,R,992\n"
  })
}

test "times that differ only in their last decimal still print apart" with scenarios {
  zeros = "0".repeat(each(0..6))
  tolerance = each("0s", "5ms", "1s")
  with_tool(() => {
    log = "7,L,1\n7.{zeros}1,R,1\n7.{zeros}2,L,1\n"
    expect_packs("- book -t {tolerance}", input: log)
    times = run_command("restore book").stdout.lines()[1..].map(line => "{line.cut(',').0}")
    expect times.size == 3 and times[0] < times[1] < times[2]
    expect times.all(time => time.cut('.').1?.size == zeros.size + 1)
  })
}

fn cut_short(line_number: Int) -> CommandResult {
  failure(1, "line {line_number}: it has no newline, so the log may be cut short")
}

const no_strikes = failure(1, "the log has no strikes")

test "a log that's cut short or has no strikes is refused, and doesn't block a retry"
    with scenarios {
  with_tool(() => {
    expect run_command("pack - day.tap", input: "time,foot,strength\n1,R,400\n2,L,4")
      == cut_short(3)
    expect run_command("pack - day.tap") == no_strikes
    write_file("header.csv", "time,foot,strength\n\n")
    expect run_command("pack header.csv day.tap") == no_strikes
    expect read_file_bytes("day.tap") is none

    expect run_command("pack - day.tap", input: "time,foot,strength\n1,R,400\n2,L,412\n \t")
      == CommandResult { stdout: "packed 2 strikes into 21 bytes\n" }
  })
}

test "logs that each start with a byte-order mark can be joined" with scenarios {
  with_tool(() => {
    monday = "\u{feff}time,foot,strength\r\n1,L,1\r\n"
    tuesday = "\u{feff}time,foot,strength\r\n2,R,2\r\n"
    expect_packs("- book", input: monday + tuesday)
    expect run_command("restore book").stdout == "time,foot,strength\n1,L,1\n2,R,2\n"
  })
}

// A log as some program might have saved it. Each tap has the seconds since the one before.
type Export { has_mark: Bool, has_header: Bool, has_crlf: Bool, taps: List<(u8, Foot, u16)> }

fn Export.mark(self) -> Str {
  if @has_mark { "\u{feff}" } else { "" }
}

fn Export.ending(self) -> Str {
  if @has_crlf { "\r\n" } else { "\n" }
}

// Each line's text, with no mark or ending, and its strike. The taps go on from the time `start`.
fn Export.lines(self, start: Int) -> List<(Text, Strike?)> {
  var lines = List<(Text, Strike?)>(), time = start
  if @has_header { lines.push(("time,foot,strength", none)) }
  for (gap, foot, strength) in @taps {
    time += Int(gap) * strikes.second
    text = "{time / strikes.second},{Char(foot.letter)},{strength}"
    lines.push((text, Strike { time, foot, strength }))
  }

  lines
}

test "joined logs pack as their strikes would, however each was saved" (exports: [Export; 3])
    with scenarios {
  var joined = "", log = Log {}
  for export in exports {
    joined.add(export.mark())
    for (text, strike) in export.lines(log.strikes.last()?.time else 0) {
      joined.add("{text}{export.ending()}")
      if strike is some(whole) { log.strikes.push(whole) }
    }
  }

  with_tool(() => {
    result = run_command("pack - book -t 0s", input: joined)
    if log.strikes.is_empty() {
      expect result == no_strikes and read_file_bytes("book") is none
    } else {
      expect result.stderr == "" and read_file_bytes("book") == packing.pack(log, 0)
    }
  })
}

type ShortExport = Export where it.taps.size <= 3

test "wherever a log is cut, it's refused or packs just the strikes whose lines are whole" (
  export: ShortExport,
) with scenarios {
  (mark, ending) = (export.mark(), export.ending())

  // A blank line and another header come after the strikes.
  var lines = export.lines(0)
  lines.append([("", none), ("time,foot,strength", none)])
  with_tool(() => {
    var earlier = "", log = Log {}
    for at, (text, strike) in lines {
      line = "{mark}{text}{ending}"
      for size in 0..line.size {
        result = run_command("pack - book -t 0s", input: concat([earlier, line.bytes[..size]]))
        needs_newline =
          not (size == 0 or size == mark.size or (strike is none and size == mark.size + text.size))
        if needs_newline or log.strikes.is_empty() {
          expect result == if needs_newline { cut_short(at + 1) } else { no_strikes }
          expect read_file_bytes("book") is none
        } else {
          expect result.exit_code == 0 and read_file_bytes("book") == packing.pack(log, 0)
          remove_file("book")
        }
      }

      earlier.add(line)
      if strike is some(whole) { log.strikes.push(whole) }
    }
  })
}

test "bad input is refused, and nothing is saved" with scenarios {
  with_tool(() => {
    expect run_command("pack - book", input: "2,L,1\n\n1,L,1\n")
      == failure(1, "line 3: the time is earlier than the strike before")
    expect run_command("pack nothing book") == failure(2, "\"nothing\": no such file or folder")
    expect run_command("pack log book -t 2s").exit_code == 2
    expect read_file_bytes("book") is none

    expect run_command("restore log") == failure(1, "this isn't a tap notebook")
    write_file("book", "TAP")
    expect run_command("restore book") == failure(1, "the notebook is damaged")
  })
}

fn line_at(ms: Int, foot_and_strength: Str) -> Text {
  "{ms / 1000}.{(ms % 1000).zero_pad(3)},{foot_and_strength}\n"
}

// A phrase at 120 bpm, with the right foot on every beat and the left on every off-beat.
fn swung_lines(start_seconds: Int, beat_count: Int, percent: Int) -> Text {
  lines = List.filled_by(2 * beat_count + 1, at => {
    ms = 1000 * start_seconds + 500 * (at / 2) + 5 * percent * (at % 2)
    line_at(ms, if at % 2 == 0 { "R,500" } else { "L,200" })
  })

  lines.join("")
}

test "each phrase's grid has the swing that it was danced with" with scenarios {
  log = "time,foot,strength\n"
    + swung_lines(1772388000, 7, 64)
    + swung_lines(1772388010, 7, 58)
    + swung_lines(1772388020, 7, 67)
  with_tool(() => {
    write_file("swing.csv", log)
    expect run_command("pack swing.csv swing.tap -t 0s")
      == CommandResult { stdout: "packed 45 strikes into 72 bytes\n" }
    grids = """
      X loud, x medium, o soft, a digit for several strikes, . an empty slot

      2026-03-01 18:00:00  15 strikes, 120 bpm, swing 64%
      L |.      o    |.      o    |.      o    |.      o    |
      R |x      .    |x      .    |x      .    |x      .    |

      L |.      o    |.      o    |.      o    |.           |
      R |x      .    |x      .    |x      .    |x           |

      2026-03-01 18:00:10  15 strikes, 120 bpm, swing 58%
      L |.      o    |.      o    |.      o    |.      o    |
      R |x      .    |x      .    |x      .    |x      .    |

      L |.      o    |.      o    |.      o    |.           |
      R |x      .    |x      .    |x      .    |x           |

      2026-03-01 18:00:20  15 strikes, 120 bpm, swing 67%
      L |.   .   o   |.   .   o   |.   .   o   |.   .   o   |
      R |x   .   .   |x   .   .   |x   .   .   |x   .   .   |

      L |.   .   o   |.   .   o   |.   .   o   |.           |
      R |x   .   .   |x   .   .   |x   .   .   |x           |

      """
    expect run_command("grid swing.tap") == CommandResult { stdout: grids }
  })
}

// Packs a long phrase at each swing, and returns the tempo and the swing that each grid gives.
fn feels_printed(swings: [Int]) -> List<Text> {
  var log = ""
  for at, percent in swings { log.add(swung_lines(100 * at, 32, percent)) }
  expect_packs("- book -t 0s", input: log)
  lines = run_command("grid book").stdout.lines()
  lines.filter_map(line => "{try line.cut_text("65 strikes, ").1}")
}

type Swing = Int where 58 <= it <= 68

test "a steady swing prints as it was danced, whatever came before" (swings: [Swing; 3])
    with scenarios {
  with_tool(() => {
    feels = feels_printed(swings.map(percent => Int(percent)))
    expect feels.size == 3
    for at, feel in feels {
      is_half_tempo = feel.starts_with("60 bpm")
      expect feel == if is_half_tempo { "60 bpm" } else { "120 bpm, swing {swings[at]}%" }
    }
  })
}

test "a wide swing on one foot isn't taken for a lag, and doesn't straighten the next"
    with scenarios {
  with_tool(() => {
    expect feels_printed([65, 58, 58])
      == ["120 bpm, swing 65%", "120 bpm, swing 58%", "120 bpm, swing 58%"]
  })
}

test "a phrase that's stored at half tempo has four places in a beat, so no swing" with scenarios {
  with_tool(() => {
    expect feels_printed([59, 64, 68]) == ["120 bpm, swing 59%", "120 bpm, swing 64%", "60 bpm"]
  })
}

// Sixteen even steps on 2026-03-02, to the nearest ms.
fn even_steps(per_minute: Int) -> Text {
  lines = List.filled_by(16, at => {
    ms = (60_000 * at + per_minute / 2) / per_minute
    line_at(1_772_474_400_000 + ms, if at % 2 == 0 { "R,500" } else { "L,500" })
  })

  lines.join("")
}

fn even_grid(per_minute: Int) -> Text {
  row = """
    L |.           |x           |.           |x           |
    R |x           |.           |x           |.           |

    """
  "{grid.legend}\n2026-03-02 18:00:00  16 strikes, {per_minute} bpm\n{[row; 4].join("\n")}"
}

test "a slow beat is found, with one strike to a beat" with scenarios {
  per_minute = each(40..=60)
  with_tool(() => {
    expect_packs("log n.tap -t 0s")
    expect run_command("add - n.tap", input: even_steps(per_minute))
      == added("16 strikes, skipped 0")
    expect run_command("grid n.tap --from 2026-03-02")
      == CommandResult { stdout: even_grid(per_minute) }
  })
}

// Returns the day on which each of the printed phrases starts.
fn days_printed(command: Str) -> List<Text> {
  result = run_command(command)
  expect result.exit_code == 0
  result.stdout.lines().filter(line => line.starts_with("19")).map(line => "{line[..10]}")
}

test "grids can be limited to some days, in the local time zone" with scenarios {
  with_tool(() => {
    expect_packs("- book", input: "80000,L,1\n90000,R,1\n180000,L,1\n")
    expect days_printed("grid book") == ["1970-01-01", "1970-01-02", "1970-01-03"]
    expect days_printed("grid book --from 1970-01-02 --to 1970-01-02") == ["1970-01-02"]
    expect days_printed("TZ=JST-9 grid book --to 1970-01-02") == ["1970-01-02", "1970-01-02"]
    expect run_command("grid log") == failure(1, "this isn't a tap notebook")
  })
}

const backward_days = failure(2, "--from is after --to (see --help)")

test "--from after --to is a bad command line, and equal days are fine" with scenarios {
  with_tool(() => {
    expect_packs("- swing.tap", input: swung_lines(1772388000, 7, 64))
    expect run_command("grid swing.tap --from 2026-03-02 --to 2026-03-01") == backward_days
    expect run_command("grid swing.tap --from 2026-03-05 --to 2026-03-05")
      == CommandResult { stdout: grid.legend }
  })
}

// These are in order, and differ in the day, the month or the year.
const practice_days: List<(Text, Int)> = [
  ("1970-01-02", 1),
  ("1970-01-31", 30),
  ("1970-02-01", 31),
  ("1971-01-01", 365),
]

test "any two days with practice print all the days between them, or are refused" with scenarios {
  (from, to) = (each(0..practice_days.size), each(0..practice_days.size))
  days = practice_days.map(day => day.0)
  with_tool(() => {
    log = practice_days.map(day => "{86_400 * day.1},L,1\n").join("")
    expect_packs("- book", input: log)
    command = "grid book --from {days[from]} --to {days[to]}"
    if from <= to {
      expect days_printed(command) == days[from..=to]
    } else {
      expect run_command(command) == backward_days
    }
  })
}

const header = "time,foot,strength\n"

// The second phrase starts just before midnight in UTC, and ends after it.
const three_days = "80000.0,L,1\n86399.5,R,2\n86400.5,L,3\n90000.0,R,4\n180000.0,L,5\n"

test "restore picks whole phrases, by the local day on which each starts" with scenarios {
  with_tool(() => {
    expect_packs("- book -t 0s", input: three_days)
    expect run_command("restore book --to 1970-01-01")
      == CommandResult { stdout: "{header}80000.0,L,1\n86399.5,R,2\n86400.5,L,3\n" }
    expect run_command("restore book --from 1970-01-02 --to 1970-01-02").stdout
      == "{header}90000.0,R,4\n"
    expect run_command("TZ=JST-9 restore book --from 1970-01-03").stdout == "{header}180000.0,L,5\n"
    expect run_command("TZ=JST-9 restore book --to 1970-01-01") == CommandResult { stdout: header }
    expect run_command("restore - --from 1970-01-01", input: read_file_bytes("book") else []).stdout
      == header + three_days
    expect run_command("restore book --from 1970-01-02 --to 1970-01-01") == backward_days
  })
}

test "restore only needs the time zone if it's asked for some days or local times" with scenarios {
  with_tool(() => {
    expect_packs("log book -t 0s")
    expect run_command("TZ=No/Where restore book") == CommandResult { stdout: short_log }
    refusal = run_command("TZ=No/Where grid book")
    expect refusal.exit_code == 1
    expect run_command("TZ=No/Where restore book --to 1970-01-01") == refusal
    expect run_command("TZ=No/Where restore book --local") == refusal and refusal.stdout == ""
    expect run_command("TZ=No/Where days book") == refusal
  })
}

test "days counts the strikes and phrases that start on each day" with scenarios {
  with_tool(() => {
    expect_packs("- book -t 500us", input: three_days)
    expect run_command("days -", input: read_file_bytes("book") else []).stdout == """
      tolerance 0.5ms
      1970-01-01  3 strikes, 2 phrases
      1970-01-02  1 strike, 1 phrase
      1970-01-03  1 strike, 1 phrase
      total  5 strikes, 4 phrases

      """
    expect run_command("TZ=JST-9 days book --to 1970-01-02").stdout
      == "tolerance 0.5ms\n1970-01-02  4 strikes, 3 phrases\ntotal  4 strikes, 3 phrases\n"
    expect run_command("days book --from 1970-01-04")
      == CommandResult { stdout: "tolerance 0.5ms\ntotal  0 strikes, 0 phrases\n" }
    expect run_command("days book --from 1970-01-02 --to 1970-01-01") == backward_days
  })
}

// In this zone, 00:30 on 1970-01-11 is followed by 23:30 on the day before.
const falls_back = "TZ=AAA0BBB,J2/0,J11/0:30"

test "a day that comes around again has one line, in order of date" with scenarios {
  with_tool(() => {
    log = "860400,L,1\n862800,R,2\n863000,L,3\n864600,R,4\n"
    expect_packs("- book -t 0s", input: log)
    expect run_command("{falls_back} days book").stdout.lines()[1..] == [
      "1970-01-10  2 strikes, 2 phrases",
      "1970-01-11  2 strikes, 2 phrases",
      "total  4 strikes, 4 phrases",
    ]
    expect run_command("{falls_back} restore book --from 1970-01-11").stdout
      == "{header}860400,L,1\n864600,R,4\n"
  })
}

test "restore, grid and days agree on what each day has" with scenarios {
  zone_name = each("UTC0", "JST-9", "PST8")
  with_tool(() => {
    write_file("book", saved_bytes("hundredths"))
    lines = run_command("TZ={zone_name} days book").stdout.lines().map(line => "{line}")
    var restored: Text = header
    for line in lines[1..lines.size - 1] {
      day = "book --from {line[..10]} --to {line[..10]}"
      log = run_command("TZ={zone_name} restore {day}").stdout
      phrase_count = run_command("TZ={zone_name} grid {day}").stdout.count("\n{line[..10]}")
      expect line[12..]
        == "{(log.count("\n") - 1).with_noun("strike")}, {phrase_count.with_noun("phrase")}"
      restored.add(log[header.size..])
    }

    expect lines.size > 3 and lines[lines.size - 1].starts_with("total  1,702 strikes, ")
    expect restored == run_command("restore book").stdout
  })
}

test "restore --local gives each strike its own date and time of day" with scenarios {
  log = """
    time,foot,strength
    1772388000.000,R,512
    1772388000.331,L,165
    1772409599.999,R,9
    1772409600.250,L,12
    1772409600.250,R,15
    1772442305.007,L,3

    """
  evening = """
    time,foot,strength
    2026-03-01 18:00:00.000,R,544
    2026-03-01 18:00:00.331,L,168
    2026-03-01 23:59:59.999,R,9
    2026-03-02 00:00:00.250,L,12
    2026-03-02 00:00:00.250,R,15

    """
  morning = "2026-03-02 09:05:05.007,L,3\n"
  with_tool(() => {
    write_file("log.csv", log)
    expect run_command("pack log.csv n.tap -t 0s").stdout == "packed 6 strikes into 45 bytes\n"
    expect run_command("restore n.tap --local") == CommandResult { stdout: evening + morning }
    expect run_command("restore --local n.tap --to 2026-03-01") == CommandResult { stdout: evening }
    expect run_command("restore --local n.tap --from 2026-03-02").stdout == header + morning
    expect run_command("restore --local n.tap --from 2026-03-03")
      == CommandResult { stdout: header }
    expect run_command("TZ=PST8 restore --local n.tap --from 2026-03-02").stdout
      == "{header}2026-03-02 01:05:05.007,L,3\n"
  })
}

test "local times gain decimals when the notebook does" with scenarios {
  with_tool(() => {
    write_file("log.csv", "{header}0,L,1\n1835427909,R,2\n")
    expect run_command("pack log.csv n.tap -t 0s").stdout == "packed 2 strikes into 27 bytes\n"
    expect run_command("restore n.tap --local")
      == CommandResult { stdout: "{header}1970-01-01 00:00:00,L,1\n2028-02-29 09:05:09,R,2\n" }
    expect run_command("add - n.tap", input: "1861919999.000042,L,7\n")
      == added("1 strike, skipped 0")
    expect run_command("restore n.tap --local").stdout == """
      time,foot,strength
      1970-01-01 00:00:00.000000,L,1
      2028-02-29 09:05:09.000000,R,2
      2028-12-31 23:59:59.000042,L,7

      """
  })
}

test "strikes that the wall clock showed alike print apart, whichever days are asked for"
    with scenarios {
  with_tool(() => {
    log = "859200,L,1\n861600,L,1\n862800,L,1\n865200,L,1\n865800,L,1\n"
    expect_packs("- book -t 0s", input: log)
    expect run_command("{falls_back} restore book --local").stdout == """
      time,foot,strength
      1970-01-10 23:40:00,L,1
      1970-01-11 00:20:00,L,1
      1970-01-10 23:40:00+00:00,L,1
      1970-01-11 00:20:00+00:00,L,1
      1970-01-11 00:30:00,L,1

      """
    expect run_command("{falls_back} restore book --local --to 1970-01-10").stdout
      == "{header}1970-01-10 23:40:00,L,1\n1970-01-10 23:40:00+00:00,L,1\n"
  })
}

test "only restore takes --local, and no command reads its lines" with scenarios {
  with_tool(() => {
    expect_packs("log book")
    expect run_command("restore --help").stdout.contains("\n  --local ")
    for command in ["pack log new", "add log book", "grid book", "days book"] {
      expect run_command("{command} --local") == failure(2, "unknown option --local (see --help)")
    }

    for command in ["pack - new", "add - book"] {
      expect run_command(command, input: "{header}2026-03-03 18:00:00.000,R,544\n")
        == failure(1, "line 2: {strikes.Problem.bad_time.message}")
    }
  })
}

test "a joined log goes through every command" with scenarios {
  monday = "\u{feff}time,foot,strength\r\n1772388000.00,L,65535\r\n"
    + "1772388000.30,R,15\r\n1772388000.31,R,16\r\n\r\n"
  tuesday = "\u{feff}{header}1772474400.0,L,0\n1772474401.5,R,100\n1772474403.01,L,100\n"
  with_tool(() => {
    write_file("joined.csv", monday + tuesday)
    expect run_command("pack joined.csv n.tap -t 500us")
      == CommandResult { stdout: "packed 6 strikes into 44 bytes\n" }
    expect run_command("pack - n.tap", input: "5,R,1\n")
      == failure(2, "\"n.tap\": it already exists")
    expect run_command("restore n.tap").stdout == """
      time,foot,strength
      1772388000.00,L,63488
      1772388000.30,R,15
      1772388000.31,R,17
      1772474400.00,L,0
      1772474401.50,R,100
      1772474403.01,L,100

      """
    expect run_command("grid n.tap").stdout == """
      X loud, x medium, o soft, a digit for several strikes, . an empty slot

      2026-03-01 18:00:00  3 strikes, free timing, half a second to a cell
      L |X         |
      R |      2   |

      2026-03-02 18:00:00  2 strikes, free timing, half a second to a cell
      L |o         |          |          |          |
      R |          |          |          |x         |

      2026-03-02 18:00:03  1 strike, free timing, half a second to a cell
      L |x         |
      R |          |

      """
    expect run_command("days n.tap --from 2026-03-02").stdout
      == "tolerance 0.5ms\n2026-03-02  3 strikes, 2 phrases\ntotal  3 strikes, 2 phrases\n"
    expect run_command("days joined.csv") == failure(1, "this isn't a tap notebook")

    // A mid-session join is refused if its log has more decimals than the notebook.
    finer = "1772474401.500,R,100\n1772474403.010,L,100\n1772474403.010,R,9\n"
    expect run_command("add - n.tap", input: finer) == bad_overlap("1772474403.01")
    jump = "1772474401.5,R,100\n1772474403.01,L,100\n1772474403.01,R,9\n"
    expect run_command("add - n.tap", input: jump) == added("1 strike, skipped 2")
  })
}

// The first day's chapter is sound in each of these, and all but the first have a right checksum.
fn damaged_notebooks() -> List<List<u8>> {
  days =
    [0, 1, 2].map(day => Strike { time: 86_400 * day * strikes.second, foot: :left, strength: 1 })
  sound = packing.pack(Log { strikes: days }, 0, chapter_size: 1)

  // There are seven bytes before the chapters, and each of these has its size in its second byte.
  second = 7 + 2 + sound[8]
  third = second + 2 + sound[second + 1]
  end = sound.size - 4
  swapped = concat([sound[..second], sound[third..end], sound[second..third]])
  overcounted = concat([sound[..third], [100], sound[third + 1..end]])
  sealed = [swapped, overcounted].map(bytes => concat([bytes, crc.crc32(0, bytes).le_bytes()]))
  [concat([sound[..end - 1], [sound[end - 1] ^ 1], sound[end..]])] + sealed
}

test "every command refuses a damaged notebook, whichever days are asked for" with scenarios {
  with_tool(() => {
    for bytes in damaged_notebooks() {
      write_file("book", bytes)
      for command in ["restore", "restore --local", "grid", "days"] {
        for days in ["", " --to 1970-01-01", " --from 2000-01-01"] {
          expect run_command("{command} book{days}") == failure(1, "the notebook is damaged")
        }
      }

      for log in ["0,L,1\n", "999999,L,1\n"] {
        expect run_command("add - book", input: log) == failure(1, "the notebook is damaged")
        expect read_file_bytes("book") == bytes
      }
    }
  })
}

test "packing never replaces a file" with scenarios {
  with_tool(() => {
    expect run_command("pack log log").exit_code == 2 and read_file("log") == short_log
    expect_packs("log book")
    first = read_file_bytes("book")
    expect run_command("pack other book").exit_code == 2
    expect_packs("log book")
    expect read_file_bytes("book") == first
  })
}

test "another notebook of the same size isn't taken for this one" with scenarios {
  with_tool(() => {
    left = run_command("pack - left", input: "5,L,1\n")
    expect left.exit_code == 0 and run_command("pack - right", input: "5,R,1\n") == left
    expect run_command("pack - left", input: "5,R,1\n") == failure(2, "\"left\": it already exists")
  })
}

test "whatever fails, there's a whole notebook or none" with scenarios {
  with_tool(() => check_all_or_nothing("pack log book", reads: ["restore book"]))
}

test "two commands at once act as if one ran after the other" with scenarios {
  second = each("pack other book", "pack log book", "restore book")
  with_tool(() => check_concurrent("pack log book", second))
}

fn added(summary: Str) -> CommandResult { CommandResult { stdout: "added {summary}\n" } }

fn bad_overlap(end: Str) -> CommandResult {
  failure(1, "the log's overlap doesn't match the notebook's last strikes, which end at {end}")
}

test "a notebook grows with the floor's log, and its days can be looked up" with scenarios {
  floor = "{header}1772388000.00,R,512\n1772388000.25,L,165\n1772388000.50,R,12\n"
  later = "1772388000.75,L,300\n1772409599.50,R,700\n1772409600.25,L,9\n1772474400.00,R,400\n"
  with_tool(() => {
    write_file("floor.csv", floor)
    write_file("grown.csv", floor + later)
    expect run_command("pack floor.csv book.tap").stdout == "packed 3 strikes into 31 bytes\n"
    expect run_command("add grown.csv book.tap") == added("4 strikes, skipped 3")
    expect run_command("add grown.csv book.tap") == added("0 strikes, skipped 7")
    expect run_command("add - book.tap", input: "1772474400.005,L,400\n1772474401.000,R,400\n")
      == bad_overlap("1772474400.00")
    expect run_command("add - book.tap", input: "1772647200.125,L,250\n")
      == added("1 strike, skipped 0")
    expect run_command("days book.tap").stdout == """
      tolerance 5ms
      2026-03-01  6 strikes, 3 phrases
      2026-03-02  1 strike, 1 phrase
      2026-03-04  1 strike, 1 phrase
      total  8 strikes, 5 phrases

      """
    expect run_command("restore book.tap --from 2026-03-01 --to 2026-03-01").stdout == """
      time,foot,strength
      1772388000.000,R,544
      1772388000.250,L,168
      1772388000.500,R,12
      1772388000.750,L,304
      1772409599.500,R,672
      1772409600.250,L,9

      """
    expect run_command("add grown.csv missing.tap")
      == failure(2, "\"missing.tap\": no such file or folder")
    expect read_file_bytes("missing.tap") is none
  })
}

test "a log that was packed between the two feet of a jump can be added once it has grown"
    with scenarios {
  start = "1772388000.000,R,500\n1772388000.500,R,500\n"
  with_tool(() => {
    write_file("grown.csv", "{start}1772388000.500,L,500\n1772388100.000,R,9\n")
    expect run_command("pack - n.tap -t 0s", input: start).stdout
      == "packed 2 strikes into 28 bytes\n"
    expect run_command("add grown.csv n.tap") == added("2 strikes, skipped 2")
    expect run_command("add grown.csv n.tap") == added("0 strikes, skipped 4")
    expect run_command("restore n.tap").stdout == """
      time,foot,strength
      1772388000.000,R,496
      1772388000.500,R,496
      1772388000.500,L,496
      1772388100.000,R,9

      """
  })
}

test "so can one whose next strike is like the last, and within the tolerance of it"
    with scenarios {
  start = "100.000,R,500\n103.000,R,500\n"
  with_tool(() => {
    expect run_command("pack - wide.tap -t 1s", input: start).stdout
      == "packed 2 strikes into 22 bytes\n"
    expect run_command("add - wide.tap", input: "{start}103.020,R,500\n107.000,R,9\n")
      == added("2 strikes, skipped 2")
  })
}

test "a notebook that a faulty clock has shut says when it ends" with scenarios {
  with_tool(() => {
    expect_packs("- book -t 0s", input: "1772388000.000,R,500\n")
    expect run_command("add - book", input: "2772388001.000,R,500\n")
      == added("1 strike, skipped 0")
    refusal = run_command("add - book", input: "1772474400.000,R,500\n")
    expect refusal.exit_code == 1 and refusal.stdout == ""
    expect refusal.stderr.contains("overlap") and refusal.stderr.contains("2772388001.000")
  })
}

test "any such refusal gives the last time just as restore prints it" (
  seconds: u32,
  decimals: u32,
  places: [Places; 2],
  tolerance: u16,
) with scenarios {
  digits = ".{(decimals % 1_000_000).zero_pad(6)}"
  fractions = places.map(count => { "{digits.first_bytes(count + count.sign())}" })

  with_tool(() => {
    log = "0,L,1\n{Int(seconds) + 1}{fractions[0]},L,1\n"
    expect_packs("- book -t {tolerance}us", input: log)
    end = "{run_command("restore book").stdout.lines()[2].cut(',').0}"
    refusal = run_command("TZ=No/Where add - book", input: "0{fractions[1]},R,1\n")
    expect refusal.exit_code == 1 and refusal.stderr.ends_with(" {end}\n")
  })
}

test "an add that's refused, or has nothing to add, leaves the notebook as it is" with scenarios {
  with_tool(() => {
    expect_packs("log book")
    before = read_file_bytes("book")
    expect run_command("add - book", input: "20,L,1\n21,R,4") == cut_short(2)
    expect run_command("add - book", input: header) == no_strikes
    expect run_command("add other book") == bad_overlap("10.253")
    expect run_command("add nothing book") == failure(2, "\"nothing\": no such file or folder")
    expect run_command("add log -").exit_code == 2
    expect run_command("add log book -t 0s").exit_code == 2
    expect run_command("add - book", input: "10.253000,R,1000\n") == added("0 strikes, skipped 1")
    expect read_file_bytes("book") == before

    expect run_command("add other log") == failure(1, "this isn't a tap notebook")
    expect read_file("log") == short_log
  })
}

test "a notebook gains decimals from a log that adds strikes, and never loses any" with scenarios {
  with_tool(() => {
    expect_packs("- book -t 0s", input: "1.5,L,1\n")
    expect run_command("add - book", input: "1.500,L,1\n2,R,2\n") == added("1 strike, skipped 1")
    expect run_command("add - book", input: "3.1,L,3\n") == added("1 strike, skipped 0")
    expect run_command("restore book").stdout == "{header}1.500,L,1\n2.000,R,2\n3.100,L,3\n"
  })
}

test "the overlap goes by the tolerance that I chose, even if it's under one decimal"
    with scenarios {
  with_tool(() => {
    expect_packs("- book -t 5ms", input: "7,L,1\n")
    expect run_command("add - book", input: "7.005,L,1\n") == added("0 strikes, skipped 1")
    expect run_command("add - book", input: "7.005,R,1\n") == bad_overlap("7")
    expect run_command("add - book", input: "7.005001,R,1\n") == added("1 strike, skipped 0")
    expect run_command("days book").stdout.ends_with("total  2 strikes, 2 phrases\n")
  })
}

test "add writes large counts with commas" with scenarios {
  lines = List.filled_by(2_500, at => "{at},L,1\n")
  with_tool(() => {
    expect_packs("- book", input: lines[..1_000].join(""))
    expect run_command("add - book", input: lines.join("")) == added("1,500 strikes, skipped 1,000")
  })
}

// Runs a scene in which "book" has the short log, and there are two logs that go on from it.
fn with_notebook(scene: fn()) {
  with_tool(() => {
    expect_packs("log book")
    write_file("monday", "{short_log}20.000,L,5\n")
    write_file("tuesday", "30.0001,R,6\n")
    scene()
  })
}

test "whatever fails, a notebook is as it was or has the whole addition" with scenarios {
  with_notebook(() => check_all_or_nothing("add monday book", reads: ["restore book"]))
}

test "adds that run at once act as if they took turns" with scenarios {
  second = each("add monday book", "add tuesday book", "pack log book", "days book")
  with_notebook(() => check_concurrent("add monday book", second))
}

// These stand for the notebooks that people already have. All but `grown` are from the first
// release. Restoring depends on every constant of the pulse, the habits and the codes, so if a log
// here stops matching, mend the code and not the table. test/saved/logs.py says what's in them.
const saved_notebooks = embed "../test/saved/"

table Saved    | strike_count: Int | log_crc: u32 | grid_crc: u32 {
  practice_day | 3_063             | 0xec6873ad   | 0x8f1f426d
  seconds      | 765               | 0x0511675d   | 0x676adb88
  tenths       | 1_119             | 0x93b23613   | 0xbe26d8fe
  hundredths   | 1_702             | 0xc2f1e412   | 0x0f69eab5
  millis       | 3_068             | 0x1a46ca90   | 0x77b3a37f
  four_places  | 1_530             | 0xcd871b87   | 0xbae4235a
  five_places  | 1_628             | 0xb8d46b52   | 0x4e3dd111
  micros       | 3_043             | 0x6a99b1dc   | 0x67c8de90
  two_chapters | 263_203           | 0xbe1744dc   | 0x9a445c15
  grown        | 3_000             | 0x24c206de   | 0xacc0322a
}

fn saved_bytes(name: Str) -> List<u8> {
  file = saved_notebooks.first_where(file => file.0 == "{name}.tap") else panic("it's embedded")
  file.1
}

fn printed_from_saved(command: Str, name: Str) -> Text {
  result = run_command("{command} -", input: saved_bytes(name))
  expect result.exit_code == 0 and result.stderr == ""
  result.stdout
}

test "saved notebooks restore and draw as they always did" with scenarios {
  saved = each(Saved.all)
  with_tool(() => {
    log = printed_from_saved("restore", saved.name)
    expect log.count("\n") == 1 + saved.strike_count
    expect crc.crc32(0, log) == saved.log_crc
    expect crc.crc32(0, printed_from_saved("grid", saved.name)) == saved.grid_crc
  })
}

// Turns a line of `restore --local` back into Unix seconds, by the library's reader of ISO 8601.
fn in_unix_seconds(line: Str, studio: Zone) -> Text {
  (column, some(rest)) = line.cut(',') else panic("a line has commas")
  parsed = zone.parse_iso8601(column) else panic("{column} isn't a time")
  (:unique(moment) | :ambiguous(moment, _)) = parsed.moment_in(studio) else panic("it was skipped")
  places = column.cut('.').1?.skip(0, ascii_set("0123456789")) else 0
  decimals = ".{(moment.micros() % 1_000_000).zero_pad(6)}"
  "{moment.seconds()}{if places == 0 { "" } else { decimals[..1 + places] }},{rest}"
}

test "each local line of a saved notebook stands for the same strike as that line of its log"
    with scenarios {
  saved = each(Saved.all)
  rule = "EST5EDT,M3.2.0,M11.1.0"
  studio = zone.parse_posix(rule) else panic("it's a good rule")
  with_tool(() => {
    log = printed_from_saved("restore", saved.name)
    local = printed_from_saved("TZ={rule} restore --local", saved.name)
    lines = local.lines()[1..].map(line => "{in_unix_seconds(line, studio)}\n")
    expect header + lines.join("") == log
  })
}

test "an empty notebook, which `pack` used to make, still restores and draws" with scenarios {
  with_tool(() => {
    expect printed_from_saved("restore", "empty") == "time,foot,strength\n"
    expect printed_from_saved("restore --local", "empty") == "time,foot,strength\n"
    expect printed_from_saved("grid", "empty") == grid.legend
    expect printed_from_saved("days", "empty") == "tolerance 5ms\ntotal  0 strikes, 0 phrases\n"
  })
}

test "saved notebooks can be added to, and keep their strikes and grids" with scenarios {
  name = each("empty", "seconds", "millis", "micros", "five_places", "grown")
  with_tool(() => {
    write_file("book", saved_bytes(name))
    expect run_command("add - book", input: "99999999990,L,1\n") == added("1 strike, skipped 0")
    log = printed_from_saved("restore", name)
    grown = run_command("restore book").stdout
    expect grown.starts_with(log) and grown[log.size..].count("\n") == 1
    expect run_command("grid book").stdout.starts_with(printed_from_saved("grid", name))
  })
}

const example_log: [u8] = embed "../test/saved/example.csv"
const example_grids: [u8] = embed "../test/saved/example.grids"

// This one is small enough to keep in full, so that a failure shows what changed.
test "the README's notebook restores and draws as it always did" with scenarios {
  with_tool(() => {
    expect printed_from_saved("restore", "example") == example_log.utf8_lossy()
    expect printed_from_saved("grid", "example") == example_grids.utf8_lossy()
  })
}
