// Tests of `grid`.
import server/scenarios { CommandResult, run_command, write_file }
import ../grid
import ../main { added, backward_days, expect_packs, failure, with_tool }

fn line_at(ms: Int, foot_and_strength: Str) -> Text {
  "{ms / 1000}.{(ms % 1000).zero_pad(3)},{foot_and_strength}\n"
}

// ## Swing

// A phrase at 120 bpm, with the right foot on every beat and the left on every off-beat.
fn swung_lines(start_seconds: Int, beat_count: Int, percent: Int) -> Text {
  lines = List.filled_by(2 * beat_count + 1, at => {
    ms = 1000 * start_seconds + 500 * (at / 2) + 5 * percent * (at % 2)
    line_at(ms, if at % 2 == 0 { "R,500" } else { "L,200" })
  })

  lines.join("")
}

test "each phrase's grid has the swing that it was danced with" with scenarios {
  log = "time,foot,strength\n"
    + swung_lines(1772388000, 7, 64)
    + swung_lines(1772388010, 7, 58)
    + swung_lines(1772388020, 7, 67)
  with_tool(() => {
    write_file("swing.csv", log)
    expect run_command("pack swing.csv swing.tap -t 0s")
      == CommandResult { stdout: "packed 45 strikes into 72 bytes\n" }
    grids = """
      X loud, x medium, o soft, a digit for several strikes, . an empty slot

      2026-03-01 18:00:00  15 strikes, 120 bpm, swing 64%
      L |.      o    |.      o    |.      o    |.      o    |
      R |x      .    |x      .    |x      .    |x      .    |

      L |.      o    |.      o    |.      o    |.           |
      R |x      .    |x      .    |x      .    |x           |

      2026-03-01 18:00:10  15 strikes, 120 bpm, swing 58%
      L |.      o    |.      o    |.      o    |.      o    |
      R |x      .    |x      .    |x      .    |x      .    |

      L |.      o    |.      o    |.      o    |.           |
      R |x      .    |x      .    |x      .    |x           |

      2026-03-01 18:00:20  15 strikes, 120 bpm, swing 67%
      L |.   .   o   |.   .   o   |.   .   o   |.   .   o   |
      R |x   .   .   |x   .   .   |x   .   .   |x   .   .   |

      L |.   .   o   |.   .   o   |.   .   o   |.           |
      R |x   .   .   |x   .   .   |x   .   .   |x           |

      """
    expect run_command("grid swing.tap") == CommandResult { stdout: grids }
  })
}

// Packs a long phrase at each swing, and returns the tempo and the swing that each grid gives.
fn feels_printed(swings: [Int]) -> List<Text> {
  var log = ""
  for at, percent in swings { log.add(swung_lines(100 * at, 32, percent)) }
  expect_packs("- book -t 0s", input: log)
  lines = run_command("grid book").stdout.lines()
  lines.filter_map(line => "{try line.cut_text("65 strikes, ").1}")
}

type Swing = Int where 58 <= it <= 68

test "a steady swing prints as it was danced, whatever came before" (swings: [Swing; 3])
    with scenarios {
  with_tool(() => {
    feels = feels_printed(swings.map(percent => Int(percent)))
    expect feels.size == 3
    for at, feel in feels {
      is_half_tempo = feel.starts_with("60 bpm")
      expect feel == if is_half_tempo { "60 bpm" } else { "120 bpm, swing {swings[at]}%" }
    }
  })
}

test "a wide swing on one foot isn't taken for a lag, and doesn't straighten the next"
    with scenarios {
  with_tool(() => {
    expect feels_printed([65, 58, 58])
      == ["120 bpm, swing 65%", "120 bpm, swing 58%", "120 bpm, swing 58%"]
  })
}

test "a phrase that's stored at half tempo has four places in a beat, so no swing" with scenarios {
  with_tool(() => {
    expect feels_printed([59, 64, 68]) == ["120 bpm, swing 59%", "120 bpm, swing 64%", "60 bpm"]
  })
}

// ## Slow beats

// Sixteen even steps on 2026-03-02, to the nearest ms.
fn even_steps(per_minute: Int) -> Text {
  lines = List.filled_by(16, at => {
    ms = (60_000 * at + per_minute / 2) / per_minute
    line_at(1_772_474_400_000 + ms, if at % 2 == 0 { "R,500" } else { "L,500" })
  })

  lines.join("")
}

fn even_grid(per_minute: Int) -> Text {
  row = """
    L |.           |x           |.           |x           |
    R |x           |.           |x           |.           |

    """
  "{grid.legend}\n2026-03-02 18:00:00  16 strikes, {per_minute} bpm\n{[row; 4].join("\n")}"
}

test "a slow beat is found, with one strike to a beat" with scenarios {
  per_minute = each(40..=60)
  with_tool(() => {
    expect_packs("log n.tap -t 0s")
    expect run_command("add - n.tap", input: even_steps(per_minute))
      == added("16 strikes, skipped 0")
    expect run_command("grid n.tap --from 2026-03-02")
      == CommandResult { stdout: even_grid(per_minute) }
  })
}

// ## Picking days

// Returns the day on which each of the printed phrases starts.
fn days_printed(command: Str) -> List<Text> {
  result = run_command(command)
  expect result.exit_code == 0
  result.stdout.lines().filter(line => line.starts_with("19")).map(line => "{line[..10]}")
}

test "grids can be limited to some days, in the local time zone" with scenarios {
  with_tool(() => {
    expect_packs("- book", input: "80000,L,1\n90000,R,1\n180000,L,1\n")
    expect days_printed("grid book") == ["1970-01-01", "1970-01-02", "1970-01-03"]
    expect days_printed("grid book --from 1970-01-02 --to 1970-01-02") == ["1970-01-02"]
    expect days_printed("TZ=JST-9 grid book --to 1970-01-02") == ["1970-01-02", "1970-01-02"]
    expect run_command("grid log") == failure(1, "this isn't a tap notebook")
  })
}

test "--from after --to is a bad command line, and equal days are fine" with scenarios {
  with_tool(() => {
    expect_packs("- swing.tap", input: swung_lines(1772388000, 7, 64))
    expect run_command("grid swing.tap --from 2026-03-02 --to 2026-03-01") == backward_days
    expect run_command("grid swing.tap --from 2026-03-05 --to 2026-03-05")
      == CommandResult { stdout: grid.legend }
  })
}

// These are in order, and differ in the day, the month or the year.
const practice_days: List<(Text, Int)> = [
  ("1970-01-02", 1),
  ("1970-01-31", 30),
  ("1970-02-01", 31),
  ("1971-01-01", 365),
]

test "any two days with practice print all the days between them, or are refused" with scenarios {
  (from, to) = (each(0..practice_days.size), each(0..practice_days.size))
  days = practice_days.map(day => day.0)
  with_tool(() => {
    log = practice_days.map(day => "{86_400 * day.1},L,1\n").join("")
    expect_packs("- book", input: log)
    command = "grid book --from {days[from]} --to {days[to]}"
    if from <= to {
      expect days_printed(command) == days[from..=to]
    } else {
      expect run_command(command) == backward_days
    }
  })
}
