// The tapnote command. Only this module reads or writes anything.
import cli
import io
import streams
import system
import time
import zone
import ./adding
import ./calendar { Days }
import ./chapter { Performance }
import ./diary
import ./grid
import ./notebook
import ./packing
import ./restoring
import ./strikes { Log, Places, Strike, TimeStyle }
import ./timeline { Precision }

// Only `add` changes a file, and only its notebook.
claim never uses files except [files.read, io.save_new, io.sync, io.sync_parent, io.update]
claim never uses io.update except [add_log]

claim before io.update(changed, _, _, _) {
  any cli.read<Options>(_, _, _, _, _) returned options {
    options.command is :add(_, asked) and changed == asked.path()
  }
}

// A command only prints in a way that fails if the output is lost. The help is left to cli.
claim never uses Stdout except [io.with_stdout, cli.read, cli.report]

// A new file is only ever a notebook of the log that was read, at the tolerance that was asked
// for, and with at least one strike.
claim before io.save_new(_, saved, _) {
  any packing.pack(log, tolerance, _) returned packed {
    packed == saved
      and not log.strikes.is_empty()
      and (any read_log(_) returned was_read { was_read == log })
      and any cli.read<Options>(_, _, _, _, _) returned options {
        options.command is :pack(_, _, asked) and tolerance == asked.tolerance.micros()
      }
  }
}

// Keeps a tap dancer's practice history in a tiny notebook.
data Options { command: Command }

type Command =
  | pack(log: cli.FileOrDash, notebook: cli.File, Pack)  // store a log of time,foot,strength lines
  | add(log: cli.FileOrDash, notebook: cli.File)  // add a log's new strikes to a notebook
  | restore(notebook: cli.FileOrDash, Dates, Restore)  // print the log that a notebook holds
  | grid(notebook: cli.FileOrDash, Dates)  // print a notebook's phrases as rhythm grids
  | days(notebook: cli.FileOrDash, Dates)  // list how many strikes and phrases each day has

data Pack {
  tolerance: Tolerance = 5ms,  // how far a restored strike may be from its logged time
}

data Restore {
  local: Bool,  // give each time as a local date and time of day, not in Unix seconds
}

data Dates {
  from: time.Date?,  // leave out the days before this one
  to: time.Date?,    // leave out the days after this one
} where calendar.is_range(from, to), "--from is after --to"

type Tolerance = Duration where 0s <= it <= 1s, "must be from 0s to 1s"

Options is cli.Cli { command as "COMMAND" }
Pack is cli.Cli { tolerance as "-t --tolerance" }
Dates is cli.Cli { from as "--from DATE", to as "--to DATE" }

// The log was read, but it's wrong.
type BadLog { message: Text }

BadLog is Shown {
  fn text(self) -> Text { @message }
}

// Logs that are joined end to end may each start with a byte-order mark, even an empty one.
fn without_marks(line: [u8]) -> [u8] {
  var rest = line
  while rest.strip_prefix("\u{feff}") is some(after) { rest = after }
  rest
}

fn read_log(path: Path?) -> Log {
  claim if succeeds { strikes.is_valid(result) and not result.strikes.is_empty() }

  var input = io.reader_or_stdin(path), lines = streams.LineReader.new(system.no_limit)
  var log = Log {}
  while lines.next(() => input.next()) catch streams.LineTooLong(_) { panic("there's no limit") } {
    has_newline = lines.line_with_ending().ends_with("\n")
    log.add_line(without_marks(lines.line()), has_newline) catch e {
      fail BadLog { message: "line {lines.number}: {e.message}" }
    }
  }

  if log.strikes.is_empty() { fail BadLog { message: "the log has no strikes" } }
  log
}

// A notebook may be the only copy of years of practice, so no file is ever replaced. Finding the
// same notebook there already is fine, which makes it safe to repeat an interrupted command.
fn save(path: Path, bytes: [u8]) {
  claim if succeeds {
    io.save_new(path, bytes, _) returned _
      or any io.read(checked, _) returned had { checked == path and had == bytes }
  }

  io.save_new(path, bytes) catch e {
    is_saved = e.reason is :exists and io.stat(path)?.size == bytes.size and io.read(path) == bytes
    if not is_saved { fail e }
    io.sync(path)
    io.sync_parent(path)
  }
}

fn pack(from: Path?, to: Path, tolerance: Tolerance) {
  // People will delete their logs, so it never succeeds unless the file holds this log's notebook.
  claim if succeeds {
    any packing.pack(source, _, _) returned packed {
      read_log(from) returned source and save(to, packed) returned _
    }
  }

  log = read_log(from)
  bytes = packing.pack(log, tolerance.micros())
  save(to, bytes)
  count = log.strikes.size.with_noun("strike", "strikes")
  io.with_stdout(add => add("packed {count} into {bytes.size.with_commas()} bytes\n"))
}

// The log is read first, so that a slow pipe doesn't keep other runs waiting for their turn.
fn add_log(from: Path?, to: Path) {
  claim if succeeds { io.update(to, _, _, _) returned _ }
  claim before adding.add(_, source, _) { read_log(from) returned source }

  log = read_log(from)
  var skipped = 0
  io.update(to, had => {
    // What's saved is the addition to the very bytes that it replaces.
    claim if succeeds {
      any adding.add(given, _, _) returned made { had == given and result == made.bytes }
    }

    bytes = had else fail io.error(to, :missing)
    addition = adding.add(bytes, log)
    skipped = addition.skipped
    addition.bytes
  })

  count = (log.strikes.size - skipped).with_noun("strike", "strikes")
  io.with_stdout(add => add("added {count}, skipped {skipped.with_commas()}\n"))
}

fn print_pieces(pieces: [List<u8>]) {
  claim if succeeds { io.printed() == pieces.flat_map(piece => piece) }

  io.with_stdout(add => for piece in pieces { add(piece) })
}

spec fn text_of(some_strikes: [Strike], places: Places, style: TimeStyle) -> [u8] {
  strikes.header.bytes + ['\n'] + strikes.lines_of(some_strikes, places, style)
}

// Goes a batch at a time, so that the whole text is never in memory.
fn print_log(log: Log, style: TimeStyle) {
  proved require strikes.are_whole_ticks(log.strikes, log.places)
  claim if succeeds { io.printed() == text_of(log.strikes, log.places, style) }

  print_pieces([concat([strikes.header, "\n"])])
  var at = 0
  while at < log.strikes.size {
    // No strike is skipped or repeated where two batches meet.
    invariant at <= log.strikes.size
      and io.printed() == text_of(log.strikes[..at], log.places, style)

    end = min(at + (1 << 18), log.strikes.size)
    print_pieces(strikes.format_in_pieces(log.strikes[at..end], log.places, style))
    proof strikes.lines_join(log.strikes, at, end, log.places, style)
    at = end
  }
}

fn restore_all(from: Path?, style: TimeStyle) {
  claim if succeeds {
    any restoring.unpack(unpacked) returned log {
      io.printed() == text_of(log.strikes, log.places, style)
        and any io.Reader.read_all(_, _) returned input { input == unpacked }
    }
  }

  bytes = io.reader_or_stdin(from).read_all()
  log = restoring.unpack(bytes)
  print_log(log, style)
}

fn local_days(dates: Dates) -> Days {
  Days { zone: zone.local(system.time_zone()), from: dates.from, to: dates.to }
}

// Reads a notebook, and returns its precision and what `note` made of each chapter's phrases.
fn read_phrases<Page: Copy + Owned>(
  from: Path?,
  blank: Page,
  note: pure fn(edit Page, Performance),
) -> (Precision, List<Page>) {
  bytes = io.reader_or_stdin(from).read_all()
  book = notebook.open(bytes)
  pages = restoring.gather(book, blank, note)
  (book.precision, pages)
}

fn restore_days(from: Path?, days: Days, style: TimeStyle) {
  (precision, pages) = read_phrases(from, List<Strike>(), (edit page, performance) => {
    if days.start_of(performance.strikes) is not none { page.extend(performance.strikes) }
  })

  log = Log { places: precision.places, strikes: pages.join([]) }

  // Printing would cut a time short if it had more decimals than the notebook. No restored time
  // does, but that's only proved of `unpack`, and not of `gather`. So it's checked here.
  tick = strikes.tick_of(log.places)
  if log.strikes.any(strike => strike.time % tick != 0) {
    panic("a restored time has more decimals than its notebook")
  }

  print_log(log, style)
}

// Picking days means going phrase by phrase. Without them it takes the whole notebook at once,
// which is the way that's proved.
fn restore(from: Path?, dates: Dates, is_local: Bool) {
  picks_days = dates.from is not none or dates.to is not none

  // This needs no time zone, so a bad one doesn't stop it.
  if not picks_days and not is_local { return restore_all(from, :unix_seconds) }

  days = local_days(dates)
  style: TimeStyle = if is_local { :local(days.zone) } else { :unix_seconds }
  if picks_days { restore_days(from, days, style) } else { restore_all(from, style) }
}

fn print_grids(from: Path?, days: Days) {
  (_, pages) = read_phrases(from, List<u8>(), (edit page, performance) => {
    grid.add_phrase(edit page, performance, days)
  })

  io.with_stdout(add => {
    add(grid.legend)
    for page in pages { add(page) }
  })
}

fn print_days(from: Path?, days: Days) {
  (precision, pages) = read_phrases(from, List<diary.Entry>(), (edit page, performance) => {
    start = days.start_of(performance.strikes) else return
    page.push(diary.Entry { date: start.date, strike_count: performance.strikes.size })
  })

  io.with_stdout(add => add(diary.listing(precision.tolerance, pages.join([]))))
}

fn run(command: Command) {
  match command {
    :pack(from, to, options) => pack(from.path(), to.path(), options.tolerance)
    :add(from, to) => add_log(from.path(), to.path())
    :restore(from, dates, options) => restore(from.path(), dates, options.local)
    :grid(from, dates) => print_grids(from.path(), local_days(dates))
    :days(from, dates) => print_days(from.path(), local_days(dates))
  }
}

// Prints the help, or what's wrong with the command line. cli wouldn't notice if the help was lost.
fn report_usage(stop: cli.Error) -> u8 {
  var code: u8 = 0
  io.with_stdout(_ => { code = cli.report(stop) }) catch e { return io.report(2, "tapnote: {e}") }
  code
}

fn main() -> u8 {
  options = cli.read<Options>("tapnote", prints_help: false) catch e { return report_usage(e) }
  run(options.command) catch e {
    return match e {
      io.Error(error) => io.report(2, "tapnote: {error}")

      // Anything else is wrong with a log, its overlap, a notebook or the time zone.
      else => io.report(1, "tapnote: {system.unquoted_line("{e}")}")
    }
  }

  0
}
