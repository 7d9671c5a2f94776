// Prints phrases as rhythm grids, with a row for each foot.
import time
import ./beat { Beat, Division, Spot, period_of, whole_beat }
import ./calendar { Days }
import ./chapter { Performance }
import ./strength
import ./strikes { Foot, Strike, Time, second }

pub const legend = "X loud, x medium, o soft, a digit for several strikes, . an empty slot\n"

const beat_width = 12

// In free timing, a cell is half a second.
const free_width = 10
const free_column = 50_000
const free_cells_per_row = 5

pub fn add_phrase(edit out: List<u8>, performance: Performance, days: Days) {
  strikes = performance.strikes
  start = days.start_of(strikes) else return
  clock = time.TimeOfDay { ..start.time, ms: 0 }
  out.extend("\n{start.date} {clock}  {strikes.size.with_noun("strike", "strikes")}, ")
  if performance.beat is some(beat) {
    out.extend("{feel(performance, beat)}\n")
    beat_sheet(strikes, beat).add_rows(edit out, beats_per_row(beat))
  } else {
    out.extend("free timing, half a second to a cell\n")
    free_sheet(strikes).add_rows(edit out, free_cells_per_row)
  }
}

fn feel(performance: Performance, beat: Beat) -> Text {
  opening = per_minute(period_of(beat.tempo))
  closing = per_minute(performance.closing_period else panic("a beat has a period"))

  // The beat wobbles a little even for a steady dancer.
  var text = if 25 * (closing - opening).abs() > opening {
    "{opening} to {closing} bpm"
  } else {
    "{opening} bpm"
  }

  if swing(performance.strikes, beat) is some(percent) { text.add(", swing {percent}%") }
  text
}

// The swung eighth, or two thirds of the way through a beat.
table is_off_beat(division: Division, slot: u8) -> Bool {
  :swung      | 1 => true
  :triplets   | 2 => true
  :sextuplets | 4 => true
  _           | _ => false
}

// How far through the beat the off-beats come, as a percentage. A beat counts if it's struck on
// the beat, on the off-beat and nowhere else, and the next one is struck on the beat.
fn swing(strikes: [Strike], beat: Beat) -> Int? {
  var firsts = List<(Spot, Time)>()
  for at, spot in beat.spots {
    if beat.leads(at) { firsts.push((spot, strikes[at].time)) }
  }

  var to_off_beats = 0, to_next_beats = 0
  for at in 2..firsts.size {
    ((on, on_time), (off, off_time), (next, next_time)) =
      (firsts[at - 2], firsts[at - 1], firsts[at])
    if on.slot == 0
        and off.beat == on.beat
        and is_off_beat(off.division, off.slot)
        and next.beat - on.beat == 1
        and next.slot == 0 {
      to_off_beats += off_time - on_time
      to_next_beats += next_time - on_time
    }
  }

  to_off_beats.mul_div(100, to_next_beats, :half_up)  // This is none if the divisor is 0.
}

fn per_minute(period: Int) -> Int { (60 * second + period / 2) / period }

fn beats_per_row(beat: Beat) -> Size {
  match beat.cycle {
    3 | 6 => 3
    5 => 5
    else => 4
  }
}

// A whole phrase on one long line for each foot, which is cut into cells.
type Sheet { cell_width: Size, lines: [List<u8>; 2], usual_level: Int }

fn Sheet.new(strikes: [Strike], cell_count: Size, cell_width: Size) -> Sheet {
  blank = List.filled(cell_count * cell_width, u8(' '))
  levels = strikes.map(strike => strength.to_level(strike.strength)).sorted()
  Sheet { cell_width, lines: [blank, blank], usual_level: levels[levels.size / 2] }
}

fn beat_sheet(strikes: [Strike], beat: Beat) -> Sheet {
  figures = beat.figures()
  var sheet = Sheet.new(strikes, figures.size, beat_width)
  for at, figure in figures {
    for slot in 0..figure.division.slots {
      for edit line in sheet.lines { line[column_of(at, figure.division, slot)] = '.' }
    }
  }

  for at, spot in beat.spots {
    sheet.mark(strikes[at], column_of(spot.beat, spot.division, spot.slot))
  }

  sheet
}

fn column_of(beat: Int, division: Division, slot: Int) -> Size {
  beat * beat_width + (division.nominal(slot) * beat_width + whole_beat / 2) / whole_beat
}

fn free_sheet(strikes: [Strike]) -> Sheet {
  columns = strikes.map(strike => (strike.time - strikes[0].time + free_column / 2) / free_column)
  var sheet = Sheet.new(strikes, columns[columns.size - 1] / free_width + 1, free_width)
  for at, strike in strikes { sheet.mark(strike, columns[at]) }
  sheet
}

// Three levels are about a third louder or a quarter softer.
fn Sheet.mark(edit self, strike: Strike, column: Size) {
  accent = strength.to_level(strike.strength) - @usual_level
  edit mark = @lines[Int(strike.foot)][column]
  mark = match mark {
    ' ' | '.' => if accent >= 3 { 'X' } else if accent <= -3 { 'o' } else { 'x' }
    '2'..='8' => mark + 1
    '9' | '+' => '+'
    else => '2'
  }
}

fn Sheet.add_rows(self, edit out: List<u8>, cells_per_row: Size) {
  row_width = cells_per_row * @cell_width
  for start in 0..@lines[0].size by row_width {
    if start > 0 { out.push('\n') }
    for foot in Foot.all {
      line = @lines[Int(foot)]
      out.extend([foot.letter, ' ', '|'])
      for cell in start..min(start + row_width, line.size) by @cell_width {
        out.extend(line[cell..cell + @cell_width])
        out.push('|')
      }

      out.push('\n')
    }
  }
}
