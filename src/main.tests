// These tests run the real main on a simulated machine.
import server/scenarios {
  CommandResult, check_all_or_nothing, check_concurrent, read_file, read_file_bytes, run_command,
  write_file,
}

const short_log = "time,foot,strength\n10.000,L,12\n10.251,R,100\n10.251,L,7\n10.253,R,992\n"

fn with_tool(scene: fn()) {
  scenarios.run(main, autostart: false, files: [("log", short_log), ("other", "5,R,1\n")], scene)
}

fn failure(exit_code: u8, message: Str) -> CommandResult {
  CommandResult { exit_code, stderr: "tapnote: {message}\n" }
}

test "with no tolerance, the times come back exactly" with scenarios {
  with_tool(() => {
    expect run_command("pack log book --tolerance 0s").stdout.starts_with("packed 4 strikes into")
    expect run_command("restore book") == CommandResult { stdout: short_log }
  })
}

// Times land on steps of 11 ms, apart from the last, which has to stay after the one before.
test "the usual tolerance is 5 ms, and both commands read standard input" with scenarios {
  with_tool(() => {
    expect run_command("pack - book", input: short_log).exit_code == 0
    expect run_command("restore -", input: read_file_bytes("book") else []).stdout
      == "time,foot,strength\n9.999,L,12\n10.252,R,100\n10.252,L,7\n10.253,R,992\n"
  })
}

test "an empty log makes an empty notebook" with scenarios {
  with_tool(() => {
    expect run_command("pack - book")
      == CommandResult { stdout: "packed 0 strikes into 12 bytes\n" }
    expect run_command("restore book") == CommandResult { stdout: "time,foot,strength\n" }
  })
}

test "bad input is refused, and nothing is saved" with scenarios {
  with_tool(() => {
    expect run_command("pack - book", input: "2,L,1\n\n1,L,1\n")
      == failure(1, "line 3: the time is earlier than the strike before")
    expect run_command("pack nothing book") == failure(2, "\"nothing\": no such file or folder")
    expect run_command("pack log book -t 2s").exit_code == 2
    expect read_file_bytes("book") is none

    expect run_command("restore log") == failure(1, "this isn't a tap notebook")
    write_file("book", "TAP")
    expect run_command("restore book") == failure(1, "the notebook is damaged")
  })
}

// Returns the day on which each of the printed phrases starts.
fn days_printed(command: Str) -> List<Text> {
  result = run_command(command)
  expect result.exit_code == 0
  result.stdout.lines().filter(line => line.starts_with("19")).map(line => "{line[..10]}")
}

test "grids can be limited to some days, in the local time zone" with scenarios {
  with_tool(() => {
    expect run_command("pack - book", input: "80000,L,1\n90000,R,1\n180000,L,1\n").exit_code == 0
    expect days_printed("grid book") == ["1970-01-01", "1970-01-02", "1970-01-03"]
    expect days_printed("grid book --from 1970-01-02 --to 1970-01-02") == ["1970-01-02"]
    expect days_printed("TZ=JST-9 grid book --to 1970-01-02") == ["1970-01-02", "1970-01-02"]
    expect run_command("grid log") == failure(1, "this isn't a tap notebook")
  })
}

test "packing never replaces a file" with scenarios {
  with_tool(() => {
    expect run_command("pack log log").exit_code == 2 and read_file("log") == short_log
    expect run_command("pack log book").exit_code == 0
    first = read_file_bytes("book")
    expect run_command("pack other book").exit_code == 2
    expect run_command("pack log book").exit_code == 0
    expect read_file_bytes("book") == first
  })
}

test "whatever fails, there's a whole notebook or none" with scenarios {
  with_tool(() => check_all_or_nothing("pack log book", reads: ["restore book"]))
}

test "two commands at once act as if one ran after the other" with scenarios {
  second = each("pack other book", "pack log book", "restore book")
  with_tool(() => check_concurrent("pack log book", second))
}
