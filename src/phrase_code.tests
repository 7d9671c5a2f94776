import ./beat { Cycle, Division, Drift, Spot, Tempo }
import ./strength { Level }
import ./strikes { Foot }
import ./timeline { Offset }

// How a strike's spot follows from the one before.
type Move = same_spot | next_slot | next_beat(Division, Skip) | after_rest(u8)
type Skip = Int where 0 <= it < max_slots
type Step = Int where 1 <= it <= 2_000_001

data Tap { move: Move, foot: Foot, level: Level, steps: i32? }

data Sketch {
  first: Tap,
  rest: List<Tap>,
  has_beat: Bool,
  tempo: Tempo,
  drift: Drift,
  cycle: Cycle,
}

fn moved(spot: Spot, move: Move) -> Spot {
  match move {
    :same_spot => spot
    :next_slot => Spot { ..spot, slot: min(spot.slot + 1, u8(spot.division.slots - 1)) }
    :next_beat(division, skip) => Spot {
      beat: spot.beat + 1,
      division,
      slot: u8(skip % division.slots),
    }
    :after_rest(beats) => Spot { ..spot, beat: spot.beat + 1 + beats }
  }
}

fn Sketch.phrase(self) -> Phrase {
  var spots: List<Spot> = [Spot { beat: 0, division: :sextuplets, slot: 1 }]
  rest = @rest.first_items(max_notes - 1)
  for at, tap in rest { spots.push(moved(spots[at], tap.move)) }
  beat: Beat? = if @has_beat {
    Beat { tempo: @tempo, drift: @drift, cycle: @cycle, spots }
  } else {
    none
  }

  var notes = List<Note>()
  for at in 0..=rest.size {
    tap = if at == 0 { @first } else { rest[at - 1] }

    // Only a departure from the beat can be negative.
    is_signed = cue_for(beat, at).role == :leading
    offset =
      tap.steps.map(n => Offset.steps(if is_signed { Int(n) } else { Int(n).abs() })) else :tied
    notes.push(Note { foot: tap.foot, level: tap.level, offset })
  }

  Phrase { notes, beat }
}

fn write(phrases: [Phrase], step: Step) -> List<u8> {
  var code = PhraseCode.new(step), encoder = Encoder.new(), bytes = List<u8>()
  for phrase in phrases { code.put(edit encoder, phrase) }
  encoder.finish(edit bytes)
  bytes
}

test "phrases read back the same" (sketches: List<Sketch>, step: Step) {
  phrases = sketches.map(sketch => sketch.phrase())
  bytes = write(phrases, step)
  var code = PhraseCode.new(step), decoder = Decoder.new(bytes)
  for phrase in phrases { expect code.get(edit decoder) == phrase }
  decoder.finish()
}

test "steps that repeat with the cycle are cheaper" {
  taps = List.filled_by(150, i => Tap {
    move: :next_beat(Division.all[i % 5], i % 5),
    foot: Foot.all[Int(i % 5 > 1)],
    level: 20 * (i % 5),
    steps: 0,
  })

  sketch = Sketch {
    first: taps[0],
    rest: taps,
    has_beat: true,
    tempo: 92,
    drift: :steady,
    cycle: 5,
  }

  expect 2 * write([sketch.phrase()], 11_000).size
    < write([Sketch { ..sketch, cycle: 4 }.phrase()], 11_000).size
}
