// Tests that take one notebook through every command.
import crc
import server/scenarios { CommandResult, read_file_bytes, run_command, write_file }
import ../main { added, bad_overlap, failure, header, with_tool }
import ../packing
import ../strikes { Log, Strike }

test "a joined log goes through every command" with scenarios {
  monday = "\u{feff}time,foot,strength\r\n1772388000.00,L,65535\r\n"
    + "1772388000.30,R,15\r\n1772388000.31,R,16\r\n\r\n"
  tuesday = "\u{feff}{header}1772474400.0,L,0\n1772474401.5,R,100\n1772474403.01,L,100\n"
  with_tool(() => {
    write_file("joined.csv", monday + tuesday)
    expect run_command("pack joined.csv n.tap -t 500us")
      == CommandResult { stdout: "packed 6 strikes into 44 bytes\n" }
    expect run_command("pack - n.tap", input: "5,R,1\n")
      == failure(2, "\"n.tap\": it already exists")
    expect run_command("restore n.tap").stdout == """
      time,foot,strength
      1772388000.00,L,63488
      1772388000.30,R,15
      1772388000.31,R,17
      1772474400.00,L,0
      1772474401.50,R,100
      1772474403.01,L,100

      """
    expect run_command("grid n.tap").stdout == """
      X loud, x medium, o soft, a digit for several strikes, . an empty slot

      2026-03-01 18:00:00  3 strikes, free timing, half a second to a cell
      L |X         |
      R |      2   |

      2026-03-02 18:00:00  2 strikes, free timing, half a second to a cell
      L |o         |          |          |          |
      R |          |          |          |x         |

      2026-03-02 18:00:03  1 strike, free timing, half a second to a cell
      L |x         |
      R |          |

      """
    expect run_command("days n.tap --from 2026-03-02").stdout
      == "tolerance 0.5ms\n2026-03-02  3 strikes, 2 phrases\ntotal  3 strikes, 2 phrases\n"
    expect run_command("days joined.csv") == failure(1, "this isn't a tap notebook")

    // A mid-session join is refused if its log has more decimals than the notebook.
    finer = "1772474401.500,R,100\n1772474403.010,L,100\n1772474403.010,R,9\n"
    expect run_command("add - n.tap", input: finer) == bad_overlap("1772474403.01")
    jump = "1772474401.5,R,100\n1772474403.01,L,100\n1772474403.01,R,9\n"
    expect run_command("add - n.tap", input: jump) == added("1 strike, skipped 2")
  })
}

// The first day's chapter is sound in each of these, and all but the first have a right checksum.
fn damaged_notebooks() -> List<List<u8>> {
  days =
    [0, 1, 2].map(day => Strike { time: 86_400 * day * strikes.second, foot: :left, strength: 1 })
  sound = packing.pack(Log { strikes: days }, 0, chapter_size: 1)

  // There are seven bytes before the chapters, and each of these has its size in its second byte.
  second = 7 + 2 + sound[8]
  third = second + 2 + sound[second + 1]
  end = sound.size - 4
  swapped = concat([sound[..second], sound[third..end], sound[second..third]])
  overcounted = concat([sound[..third], [100], sound[third + 1..end]])
  sealed = [swapped, overcounted].map(bytes => concat([bytes, crc.crc32(0, bytes).le_bytes()]))
  [concat([sound[..end - 1], [sound[end - 1] ^ 1], sound[end..]])] + sealed
}

test "every command refuses a damaged notebook, whichever days are asked for" with scenarios {
  with_tool(() => {
    for bytes in damaged_notebooks() {
      write_file("book", bytes)
      for command in ["restore", "restore --local", "grid", "days"] {
        for days in ["", " --to 1970-01-01", " --from 2000-01-01"] {
          expect run_command("{command} book{days}") == failure(1, "the notebook is damaged")
        }
      }

      for log in ["0,L,1\n", "999999,L,1\n"] {
        expect run_command("add - book", input: log) == failure(1, "the notebook is damaged")
        expect read_file_bytes("book") == bytes
      }
    }
  })
}
