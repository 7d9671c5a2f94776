// Tests of what goes by the time zone: `days`, and `restore` with `--from`, `--to` or `--local`.
import server/scenarios { CommandResult, read_file_bytes, run_command, write_file }
import ../main {
  added, backward_days, expect_packs, failure, header, saved_bytes, short_log, with_tool,
}
import ../strikes

// The second phrase starts just before midnight in UTC, and ends after it.
const three_days = "80000.0,L,1\n86399.5,R,2\n86400.5,L,3\n90000.0,R,4\n180000.0,L,5\n"

// In this zone, 00:30 on 1970-01-11 is followed by 23:30 on the day before.
const falls_back = "TZ=AAA0BBB,J2/0,J11/0:30"

test "restore only needs the time zone if it's asked for some days or local times" with scenarios {
  with_tool(() => {
    expect_packs("log book -t 0s")
    expect run_command("TZ=No/Where restore book") == CommandResult { stdout: short_log }
    refusal = run_command("TZ=No/Where grid book")
    expect refusal.exit_code == 1
    expect run_command("TZ=No/Where restore book --to 1970-01-01") == refusal
    expect run_command("TZ=No/Where restore book --local") == refusal and refusal.stdout == ""
    expect run_command("TZ=No/Where days book") == refusal
  })
}

// ## Days

test "restore picks whole phrases, by the local day on which each starts" with scenarios {
  with_tool(() => {
    expect_packs("- book -t 0s", input: three_days)
    expect run_command("restore book --to 1970-01-01")
      == CommandResult { stdout: "{header}80000.0,L,1\n86399.5,R,2\n86400.5,L,3\n" }
    expect run_command("restore book --from 1970-01-02 --to 1970-01-02").stdout
      == "{header}90000.0,R,4\n"
    expect run_command("TZ=JST-9 restore book --from 1970-01-03").stdout == "{header}180000.0,L,5\n"
    expect run_command("TZ=JST-9 restore book --to 1970-01-01") == CommandResult { stdout: header }
    expect run_command("restore - --from 1970-01-01", input: read_file_bytes("book") else []).stdout
      == header + three_days
    expect run_command("restore book --from 1970-01-02 --to 1970-01-01") == backward_days
  })
}

test "days counts the strikes and phrases that start on each day" with scenarios {
  with_tool(() => {
    expect_packs("- book -t 500us", input: three_days)
    expect run_command("days -", input: read_file_bytes("book") else []).stdout == """
      tolerance 0.5ms
      1970-01-01  3 strikes, 2 phrases
      1970-01-02  1 strike, 1 phrase
      1970-01-03  1 strike, 1 phrase
      total  5 strikes, 4 phrases

      """
    expect run_command("TZ=JST-9 days book --to 1970-01-02").stdout
      == "tolerance 0.5ms\n1970-01-02  4 strikes, 3 phrases\ntotal  4 strikes, 3 phrases\n"
    expect run_command("days book --from 1970-01-04")
      == CommandResult { stdout: "tolerance 0.5ms\ntotal  0 strikes, 0 phrases\n" }
    expect run_command("days book --from 1970-01-02 --to 1970-01-01") == backward_days
  })
}

test "a day that comes around again has one line, in order of date" with scenarios {
  with_tool(() => {
    log = "860400,L,1\n862800,R,2\n863000,L,3\n864600,R,4\n"
    expect_packs("- book -t 0s", input: log)
    expect run_command("{falls_back} days book").stdout.lines()[1..] == [
      "1970-01-10  2 strikes, 2 phrases",
      "1970-01-11  2 strikes, 2 phrases",
      "total  4 strikes, 4 phrases",
    ]
    expect run_command("{falls_back} restore book --from 1970-01-11").stdout
      == "{header}860400,L,1\n864600,R,4\n"
  })
}

test "restore, grid and days agree on what each day has" with scenarios {
  zone_name = each("UTC0", "JST-9", "PST8")
  with_tool(() => {
    write_file("book", saved_bytes("hundredths"))
    lines = run_command("TZ={zone_name} days book").stdout.lines().map(line => "{line}")
    var restored: Text = header
    for line in lines[1..lines.size - 1] {
      day = "book --from {line[..10]} --to {line[..10]}"
      log = run_command("TZ={zone_name} restore {day}").stdout
      phrase_count = run_command("TZ={zone_name} grid {day}").stdout.count("\n{line[..10]}")
      expect line[12..]
        == "{(log.count("\n") - 1).with_noun("strike")}, {phrase_count.with_noun("phrase")}"
      restored.add(log[header.size..])
    }

    expect lines.size > 3 and lines[lines.size - 1].starts_with("total  1,702 strikes, ")
    expect restored == run_command("restore book").stdout
  })
}

// ## Local times

test "restore --local gives each strike its own date and time of day" with scenarios {
  log = """
    time,foot,strength
    1772388000.000,R,512
    1772388000.331,L,165
    1772409599.999,R,9
    1772409600.250,L,12
    1772409600.250,R,15
    1772442305.007,L,3

    """
  evening = """
    time,foot,strength
    2026-03-01 18:00:00.000,R,544
    2026-03-01 18:00:00.331,L,168
    2026-03-01 23:59:59.999,R,9
    2026-03-02 00:00:00.250,L,12
    2026-03-02 00:00:00.250,R,15

    """
  morning = "2026-03-02 09:05:05.007,L,3\n"
  with_tool(() => {
    write_file("log.csv", log)
    expect run_command("pack log.csv n.tap -t 0s").stdout == "packed 6 strikes into 45 bytes\n"
    expect run_command("restore n.tap --local") == CommandResult { stdout: evening + morning }
    expect run_command("restore --local n.tap --to 2026-03-01") == CommandResult { stdout: evening }
    expect run_command("restore --local n.tap --from 2026-03-02").stdout == header + morning
    expect run_command("restore --local n.tap --from 2026-03-03")
      == CommandResult { stdout: header }
    expect run_command("TZ=PST8 restore --local n.tap --from 2026-03-02").stdout
      == "{header}2026-03-02 01:05:05.007,L,3\n"
  })
}

test "local times gain decimals when the notebook does" with scenarios {
  with_tool(() => {
    write_file("log.csv", "{header}0,L,1\n1835427909,R,2\n")
    expect run_command("pack log.csv n.tap -t 0s").stdout == "packed 2 strikes into 27 bytes\n"
    expect run_command("restore n.tap --local")
      == CommandResult { stdout: "{header}1970-01-01 00:00:00,L,1\n2028-02-29 09:05:09,R,2\n" }
    expect run_command("add - n.tap", input: "1861919999.000042,L,7\n")
      == added("1 strike, skipped 0")
    expect run_command("restore n.tap --local").stdout == """
      time,foot,strength
      1970-01-01 00:00:00.000000,L,1
      2028-02-29 09:05:09.000000,R,2
      2028-12-31 23:59:59.000042,L,7

      """
  })
}

test "strikes that the wall clock showed alike print apart, whichever days are asked for"
    with scenarios {
  with_tool(() => {
    log = "859200,L,1\n861600,L,1\n862800,L,1\n865200,L,1\n865800,L,1\n"
    expect_packs("- book -t 0s", input: log)
    expect run_command("{falls_back} restore book --local").stdout == """
      time,foot,strength
      1970-01-10 23:40:00,L,1
      1970-01-11 00:20:00,L,1
      1970-01-10 23:40:00+00:00,L,1
      1970-01-11 00:20:00+00:00,L,1
      1970-01-11 00:30:00,L,1

      """
    expect run_command("{falls_back} restore book --local --to 1970-01-10").stdout
      == "{header}1970-01-10 23:40:00,L,1\n1970-01-10 23:40:00+00:00,L,1\n"
  })
}

test "only restore takes --local, and no command reads its lines" with scenarios {
  with_tool(() => {
    expect_packs("log book")
    expect run_command("restore --help").stdout.contains("\n  --local ")
    for command in ["pack log new", "add log book", "grid book", "days book"] {
      expect run_command("{command} --local") == failure(2, "unknown option --local (see --help)")
    }

    for command in ["pack - new", "add - book"] {
      expect run_command(command, input: "{header}2026-03-03 18:00:00.000,R,544\n")
        == failure(1, "line 2: {strikes.Problem.bad_time.message}")
    }
  })
}
