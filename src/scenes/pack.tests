// Tests of `pack`, and of how a log is read.
import server/scenarios {
  CommandResult, check_all_or_nothing, check_concurrent, read_file, read_file_bytes, remove_file,
  run_command, write_file,
}
import ../main { cut_short, expect_packs, failure, header, no_strikes, short_log, with_tool }
import ../packing
import ../strikes { Foot, Log, Strike }

test "with no tolerance, the times come back exactly" with scenarios {
  with_tool(() => {
    expect run_command("pack log book --tolerance 0s").stdout.starts_with("packed 4 strikes into")
    expect run_command("restore book") == CommandResult { stdout: short_log }
  })
}

// Times land on steps of 11 ms, apart from the last, which has to stay after the one before.
test "the usual tolerance is 5 ms, and both commands read standard input" with scenarios {
  with_tool(() => {
    expect_packs("- book", input: short_log)
    expect run_command("restore -", input: read_file_bytes("book") else []).stdout
      == "time,foot,strength\n9.999,L,12\n10.252,R,100\n10.252,L,7\n10.253,R,992\n"
  })
}

test "times that differ only in their last decimal still print apart" with scenarios {
  zeros = "0".repeat(each(0..6))
  tolerance = each("0s", "5ms", "1s")
  with_tool(() => {
    log = "7,L,1\n7.{zeros}1,R,1\n7.{zeros}2,L,1\n"
    expect_packs("- book -t {tolerance}", input: log)
    times = run_command("restore book").stdout.lines()[1..].map(line => "{line.cut(',').0}")
    expect times.size == 3 and times[0] < times[1] < times[2]
    expect times.all(time => time.cut('.').1?.size == zeros.size + 1)
  })
}

test "bad input is refused, and nothing is saved" with scenarios {
  with_tool(() => {
    expect run_command("pack - book", input: "2,L,1\n\n1,L,1\n")
      == failure(1, "line 3: the time is earlier than the strike before")
    expect run_command("pack nothing book") == failure(2, "\"nothing\": no such file or folder")
    expect run_command("pack log book -t 2s").exit_code == 2
    expect read_file_bytes("book") is none

    expect run_command("restore log") == failure(1, "this isn't a tap notebook")
    write_file("book", "TAP")
    expect run_command("restore book") == failure(1, "the notebook is damaged")
  })
}

// ## Logs that are joined or cut short

test "a log that's cut short or has no strikes is refused, and doesn't block a retry"
    with scenarios {
  with_tool(() => {
    expect run_command("pack - day.tap", input: "time,foot,strength\n1,R,400\n2,L,4")
      == cut_short(3)
    expect run_command("pack - day.tap") == no_strikes
    write_file("header.csv", "time,foot,strength\n\n")
    expect run_command("pack header.csv day.tap") == no_strikes
    expect read_file_bytes("day.tap") is none

    expect run_command("pack - day.tap", input: "time,foot,strength\n1,R,400\n2,L,412\n \t")
      == CommandResult { stdout: "packed 2 strikes into 21 bytes\n" }
  })
}

test "logs that each start with a byte-order mark can be joined" with scenarios {
  with_tool(() => {
    monday = "\u{feff}time,foot,strength\r\n1,L,1\r\n"
    tuesday = "\u{feff}time,foot,strength\r\n2,R,2\r\n"
    expect_packs("- book", input: monday + tuesday)
    expect run_command("restore book").stdout == "time,foot,strength\n1,L,1\n2,R,2\n"
  })
}

// A log as some program might have saved it. Each tap has the seconds since the one before.
type Export { has_mark: Bool, has_header: Bool, has_crlf: Bool, taps: List<(u8, Foot, u16)> }

fn Export.mark(self) -> Str {
  if @has_mark { "\u{feff}" } else { "" }
}

fn Export.ending(self) -> Str {
  if @has_crlf { "\r\n" } else { "\n" }
}

// Each line's text, with no mark or ending, and its strike. The taps go on from the time `start`.
fn Export.lines(self, start: Int) -> List<(Text, Strike?)> {
  var lines = List<(Text, Strike?)>(), time = start
  if @has_header { lines.push(("time,foot,strength", none)) }
  for (gap, foot, strength) in @taps {
    time += Int(gap) * strikes.second
    text = "{time / strikes.second},{Char(foot.letter)},{strength}"
    lines.push((text, Strike { time, foot, strength }))
  }

  lines
}

test "joined logs pack as their strikes would, however each was saved" (exports: [Export; 3])
    with scenarios {
  var joined = "", log = Log {}
  for export in exports {
    joined.add(export.mark())
    for (text, strike) in export.lines(log.strikes.last()?.time else 0) {
      joined.add("{text}{export.ending()}")
      if strike is some(whole) { log.strikes.push(whole) }
    }
  }

  with_tool(() => {
    result = run_command("pack - book -t 0s", input: joined)
    if log.strikes.is_empty() {
      expect result == no_strikes and read_file_bytes("book") is none
    } else {
      expect result.stderr == "" and read_file_bytes("book") == packing.pack(log, 0)
    }
  })
}

type ShortExport = Export where it.taps.size <= 3

test "wherever a log is cut, it's refused or packs just the strikes whose lines are whole" (
  export: ShortExport,
) with scenarios {
  (mark, ending) = (export.mark(), export.ending())

  // A blank line and another header come after the strikes.
  var lines = export.lines(0)
  lines.append([("", none), ("time,foot,strength", none)])
  with_tool(() => {
    var earlier = "", log = Log {}
    for at, (text, strike) in lines {
      line = "{mark}{text}{ending}"
      for size in 0..line.size {
        result = run_command("pack - book -t 0s", input: concat([earlier, line.bytes[..size]]))
        needs_newline =
          not (size == 0 or size == mark.size or (strike is none and size == mark.size + text.size))
        if needs_newline or log.strikes.is_empty() {
          expect result == if needs_newline { cut_short(at + 1) } else { no_strikes }
          expect read_file_bytes("book") is none
        } else {
          expect result.exit_code == 0 and read_file_bytes("book") == packing.pack(log, 0)
          remove_file("book")
        }
      }

      earlier.add(line)
      if strike is some(whole) { log.strikes.push(whole) }
    }
  })
}

// ## Saving

test "packing never replaces a file" with scenarios {
  with_tool(() => {
    expect run_command("pack log log").exit_code == 2 and read_file("log") == short_log
    expect_packs("log book")
    first = read_file_bytes("book")
    expect run_command("pack other book").exit_code == 2
    expect_packs("log book")
    expect read_file_bytes("book") == first
  })
}

test "another notebook of the same size isn't taken for this one" with scenarios {
  with_tool(() => {
    left = run_command("pack - left", input: "5,L,1\n")
    expect left.exit_code == 0 and run_command("pack - right", input: "5,R,1\n") == left
    expect run_command("pack - left", input: "5,R,1\n") == failure(2, "\"left\": it already exists")
  })
}

test "whatever fails, there's a whole notebook or none" with scenarios {
  with_tool(() => check_all_or_nothing("pack log book", reads: ["restore book"]))
}

test "two commands at once act as if one ran after the other" with scenarios {
  second = each("pack other book", "pack log book", "restore book")
  with_tool(() => check_concurrent("pack log book", second))
}
