// Tests of the notebooks in test/saved/.
import crc
import zone { Zone }
import server/scenarios { run_command, write_file }
import ../grid
import ../main { added, header, saved_bytes, with_tool }

// These stand for the notebooks that people already have. All but `grown` are from the first
// release. Restoring depends on every constant of the pulse, the habits and the codes, so if a log
// here stops matching, mend the code and not the table. test/saved/logs.py says what's in them.
table Saved    | strike_count: Int | log_crc: u32 | grid_crc: u32 {
  practice_day | 3_063             | 0xec6873ad   | 0x8f1f426d
  seconds      | 765               | 0x0511675d   | 0x676adb88
  tenths       | 1_119             | 0x93b23613   | 0xbe26d8fe
  hundredths   | 1_702             | 0xc2f1e412   | 0x0f69eab5
  millis       | 3_068             | 0x1a46ca90   | 0x77b3a37f
  four_places  | 1_530             | 0xcd871b87   | 0xbae4235a
  five_places  | 1_628             | 0xb8d46b52   | 0x4e3dd111
  micros       | 3_043             | 0x6a99b1dc   | 0x67c8de90
  two_chapters | 263_203           | 0xbe1744dc   | 0x9a445c15
  grown        | 3_000             | 0x24c206de   | 0xacc0322a
}

fn printed_from_saved(command: Str, name: Str) -> Text {
  result = run_command("{command} -", input: saved_bytes(name))
  expect result.exit_code == 0 and result.stderr == ""
  result.stdout
}

test "saved notebooks restore and draw as they always did" with scenarios {
  saved = each(Saved.all)
  with_tool(() => {
    log = printed_from_saved("restore", saved.name)
    expect log.count("\n") == 1 + saved.strike_count
    expect crc.crc32(0, log) == saved.log_crc
    expect crc.crc32(0, printed_from_saved("grid", saved.name)) == saved.grid_crc
  })
}

const example_log: [u8] = embed "../../test/saved/example.csv"
const example_grids: [u8] = embed "../../test/saved/example.grids"

// This one is small enough to keep in full, so that a failure shows what changed.
test "the README's notebook restores and draws as it always did" with scenarios {
  with_tool(() => {
    expect printed_from_saved("restore", "example") == example_log.utf8_lossy()
    expect printed_from_saved("grid", "example") == example_grids.utf8_lossy()
  })
}

test "an empty notebook, which `pack` used to make, still restores and draws" with scenarios {
  with_tool(() => {
    expect printed_from_saved("restore", "empty") == "time,foot,strength\n"
    expect printed_from_saved("restore --local", "empty") == "time,foot,strength\n"
    expect printed_from_saved("grid", "empty") == grid.legend
    expect printed_from_saved("days", "empty") == "tolerance 5ms\ntotal  0 strikes, 0 phrases\n"
  })
}

// Turns a line of `restore --local` back into Unix seconds, by the library's reader of ISO 8601.
fn in_unix_seconds(line: Str, studio: Zone) -> Text {
  (column, some(rest)) = line.cut(',') else panic("a line has commas")
  parsed = zone.parse_iso8601(column) else panic("{column} isn't a time")
  (:unique(moment) | :ambiguous(moment, _)) = parsed.moment_in(studio) else panic("it was skipped")
  places = column.cut('.').1?.skip(0, ascii_set("0123456789")) else 0
  decimals = ".{(moment.micros() % 1_000_000).zero_pad(6)}"
  "{moment.seconds()}{if places == 0 { "" } else { decimals[..1 + places] }},{rest}"
}

test "each local line of a saved notebook stands for the same strike as that line of its log"
    with scenarios {
  saved = each(Saved.all)
  rule = "EST5EDT,M3.2.0,M11.1.0"
  studio = zone.parse_posix(rule) else panic("it's a good rule")
  with_tool(() => {
    log = printed_from_saved("restore", saved.name)
    local = printed_from_saved("TZ={rule} restore --local", saved.name)
    lines = local.lines()[1..].map(line => "{in_unix_seconds(line, studio)}\n")
    expect header + lines.join("") == log
  })
}

test "saved notebooks can be added to, and keep their strikes and grids" with scenarios {
  name = each("empty", "seconds", "millis", "micros", "five_places", "grown")
  with_tool(() => {
    write_file("book", saved_bytes(name))
    expect run_command("add - book", input: "99999999990,L,1\n") == added("1 strike, skipped 0")
    log = printed_from_saved("restore", name)
    grown = run_command("restore book").stdout
    expect grown.starts_with(log) and grown[log.size..].count("\n") == 1
    expect run_command("grid book").stdout.starts_with(printed_from_saved("grid", name))
  })
}
