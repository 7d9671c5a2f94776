// Tests of `add`.
import server/scenarios {
  check_all_or_nothing, check_concurrent, read_file, read_file_bytes, run_command, write_file,
}
import ../main {
  added, bad_overlap, cut_short, expect_packs, failure, header, no_strikes, short_log, with_tool,
}
import ../strikes { Places }

test "a notebook grows with the floor's log, and its days can be looked up" with scenarios {
  floor = "{header}1772388000.00,R,512\n1772388000.25,L,165\n1772388000.50,R,12\n"
  later = "1772388000.75,L,300\n1772409599.50,R,700\n1772409600.25,L,9\n1772474400.00,R,400\n"
  with_tool(() => {
    write_file("floor.csv", floor)
    write_file("grown.csv", floor + later)
    expect run_command("pack floor.csv book.tap").stdout == "packed 3 strikes into 31 bytes\n"
    expect run_command("add grown.csv book.tap") == added("4 strikes, skipped 3")
    expect run_command("add grown.csv book.tap") == added("0 strikes, skipped 7")
    expect run_command("add - book.tap", input: "1772474400.005,L,400\n1772474401.000,R,400\n")
      == bad_overlap("1772474400.00")
    expect run_command("add - book.tap", input: "1772647200.125,L,250\n")
      == added("1 strike, skipped 0")
    expect run_command("days book.tap").stdout == """
      tolerance 5ms
      2026-03-01  6 strikes, 3 phrases
      2026-03-02  1 strike, 1 phrase
      2026-03-04  1 strike, 1 phrase
      total  8 strikes, 5 phrases

      """
    expect run_command("restore book.tap --from 2026-03-01 --to 2026-03-01").stdout == """
      time,foot,strength
      1772388000.000,R,544
      1772388000.250,L,168
      1772388000.500,R,12
      1772388000.750,L,304
      1772409599.500,R,672
      1772409600.250,L,9

      """
    expect run_command("add grown.csv missing.tap")
      == failure(2, "\"missing.tap\": no such file or folder")
    expect read_file_bytes("missing.tap") is none
  })
}

test "a notebook gains decimals from a log that adds strikes, and never loses any" with scenarios {
  with_tool(() => {
    expect_packs("- book -t 0s", input: "1.5,L,1\n")
    expect run_command("add - book", input: "1.500,L,1\n2,R,2\n") == added("1 strike, skipped 1")
    expect run_command("add - book", input: "3.1,L,3\n") == added("1 strike, skipped 0")
    expect run_command("restore book").stdout == "{header}1.500,L,1\n2.000,R,2\n3.100,L,3\n"
  })
}

test "add writes large counts with commas" with scenarios {
  lines = List.filled_by(2_500, at => "{at},L,1\n")
  with_tool(() => {
    expect_packs("- book", input: lines[..1_000].join(""))
    expect run_command("add - book", input: lines.join("")) == added("1,500 strikes, skipped 1,000")
  })
}

// ## The overlap

test "the overlap goes by the tolerance that I chose, even if it's under one decimal"
    with scenarios {
  with_tool(() => {
    expect_packs("- book -t 5ms", input: "7,L,1\n")
    expect run_command("add - book", input: "7.005,L,1\n") == added("0 strikes, skipped 1")
    expect run_command("add - book", input: "7.005,R,1\n") == bad_overlap("7")
    expect run_command("add - book", input: "7.005001,R,1\n") == added("1 strike, skipped 0")
    expect run_command("days book").stdout.ends_with("total  2 strikes, 2 phrases\n")
  })
}

test "a log that was packed between the two feet of a jump can be added once it has grown"
    with scenarios {
  start = "1772388000.000,R,500\n1772388000.500,R,500\n"
  with_tool(() => {
    write_file("grown.csv", "{start}1772388000.500,L,500\n1772388100.000,R,9\n")
    expect run_command("pack - n.tap -t 0s", input: start).stdout
      == "packed 2 strikes into 28 bytes\n"
    expect run_command("add grown.csv n.tap") == added("2 strikes, skipped 2")
    expect run_command("add grown.csv n.tap") == added("0 strikes, skipped 4")
    expect run_command("restore n.tap").stdout == """
      time,foot,strength
      1772388000.000,R,496
      1772388000.500,R,496
      1772388000.500,L,496
      1772388100.000,R,9

      """
  })
}

test "so can one whose next strike is like the last, and within the tolerance of it"
    with scenarios {
  start = "100.000,R,500\n103.000,R,500\n"
  with_tool(() => {
    expect run_command("pack - wide.tap -t 1s", input: start).stdout
      == "packed 2 strikes into 22 bytes\n"
    expect run_command("add - wide.tap", input: "{start}103.020,R,500\n107.000,R,9\n")
      == added("2 strikes, skipped 2")
  })
}

test "a notebook that a faulty clock has shut says when it ends" with scenarios {
  with_tool(() => {
    expect_packs("- book -t 0s", input: "1772388000.000,R,500\n")
    expect run_command("add - book", input: "2772388001.000,R,500\n")
      == added("1 strike, skipped 0")
    refusal = run_command("add - book", input: "1772474400.000,R,500\n")
    expect refusal.exit_code == 1 and refusal.stdout == ""
    expect refusal.stderr.contains("overlap") and refusal.stderr.contains("2772388001.000")
  })
}

test "any such refusal gives the last time just as restore prints it" (
  seconds: u32,
  decimals: u32,
  places: [Places; 2],
  tolerance: u16,
) with scenarios {
  digits = ".{(decimals % 1_000_000).zero_pad(6)}"
  fractions = places.map(count => { "{digits.first_bytes(count + count.sign())}" })

  with_tool(() => {
    log = "0,L,1\n{Int(seconds) + 1}{fractions[0]},L,1\n"
    expect_packs("- book -t {tolerance}us", input: log)
    end = "{run_command("restore book").stdout.lines()[2].cut(',').0}"
    refusal = run_command("TZ=No/Where add - book", input: "0{fractions[1]},R,1\n")
    expect refusal.exit_code == 1 and refusal.stderr.ends_with(" {end}\n")
  })
}

// ## Saving

test "an add that's refused, or has nothing to add, leaves the notebook as it is" with scenarios {
  with_tool(() => {
    expect_packs("log book")
    before = read_file_bytes("book")
    expect run_command("add - book", input: "20,L,1\n21,R,4") == cut_short(2)
    expect run_command("add - book", input: header) == no_strikes
    expect run_command("add other book") == bad_overlap("10.253")
    expect run_command("add nothing book") == failure(2, "\"nothing\": no such file or folder")
    expect run_command("add log -").exit_code == 2
    expect run_command("add log book -t 0s").exit_code == 2
    expect run_command("add - book", input: "10.253000,R,1000\n") == added("0 strikes, skipped 1")
    expect read_file_bytes("book") == before

    expect run_command("add other log") == failure(1, "this isn't a tap notebook")
    expect read_file("log") == short_log
  })
}

// Runs a scene in which "book" has the short log, and there are two logs that go on from it.
fn with_notebook(scene: fn()) {
  with_tool(() => {
    expect_packs("log book")
    write_file("monday", "{short_log}20.000,L,5\n")
    write_file("tuesday", "30.0001,R,6\n")
    scene()
  })
}

test "whatever fails, a notebook is as it was or has the whole addition" with scenarios {
  with_notebook(() => check_all_or_nothing("add monday book", reads: ["restore book"]))
}

test "adds that run at once act as if they took turns" with scenarios {
  second = each("add monday book", "add tuesday book", "pack log book", "days book")
  with_notebook(() => check_concurrent("add monday book", second))
}
