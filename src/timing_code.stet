// The code for a note's offset.
part proofs/timing_code

import ./numbers { NumberCode, Signed }
import ./range_coder { Chance, Decoder, Encoder, Magnitude, Span, Width }
import ./timeline { Offset }

// What a note is timed from.
pub type Role =
  | opening   // the last phrase
  | free      // the note before, in free timing
  | leading   // the beat
  | trailing  // the note before, which is on the same spot

const gap_classes = 16
const spread_classes = 14

type Spread = Int where 0 <= it <= 1 << 30

pub type TimingCode {
  gap_noise: Width,  // how many low bits of a gap are too fine to learn
  is_tied: [Chance; 4] = [
    Chance.percent(1),
    Chance.percent(3),
    Chance.percent(1),
    Chance.percent(30),
  ],
  pause: NumberCode = NumberCode.new(9),
  flam: NumberCode = NumberCode.new(2),
  gaps: [NumberCode; gap_classes] = [NumberCode.new(4); gap_classes],  // by the gap before
  last_gap: Magnitude = 0,
  departures: [NumberCode; spread_classes] = first_departures(),  // by the spread
  spread: Spread,  // the mean size of recent departures from the beat, in 1024ths of a step
}

fn first_departures() -> [NumberCode; spread_classes] {
  var codes = [NumberCode.new(0); spread_classes]
  for class in 6..spread_classes { codes[class] = NumberCode.new(class / 2 - 2) }
  codes
}

// `step` is the timeline's, in microseconds. Gaps are learned to about 4 ms, and a dancer is first
// taken to miss the beat by about 10 ms.
pub fn TimingCode.new(step: Int) -> TimingCode {
  require step >= 1

  TimingCode { gap_noise: u64(4_000 / step).bit_width(), spread: 1024 * 10_000 / step }
}

// In 1024ths of a step.
pub fn TimingCode.usual_departure(self) -> Int { @spread }

pub fn TimingCode.put(edit self, edit encoder: Encoder, offset: Offset, role: Role) {
  proved require offset.has_code(may_be_early: role == :leading)
  claim (self, encoder.span()) == (old self).sent((old encoder).span(), offset, role)

  encoder.put(edit @is_tied[Int(role)], offset is :tied)
  :steps(steps) = offset else return
  match role {
    :opening => @pause.put(edit encoder, steps, @gap_noise)
    :trailing => @flam.put(edit encoder, steps, @gap_noise)
    :free => @gaps[@gap_class()].put(edit encoder, steps, @gap_noise)
    :leading => @departures[@spread_class()].put_signed(edit encoder, steps, @spread_noise())
  }

  @learn(steps, role)
}

pub fn TimingCode.get(edit self, edit decoder: Decoder, role: Role) -> Offset {
  claim never panics
  claim if succeeds { result.has_code(may_be_early: role == :leading) }
  claim every offset: Offset {
    whole = (old self).sent((old decoder).span(), offset, role)
    if (old decoder).leads_to(whole.1) {
      succeeds and result == offset and (self, decoder.span()) == whole
    }
  }

  if decoder.get(edit @is_tied[Int(role)]) { return :tied }
  steps = match role {
    :opening => @pause.get(edit decoder, @gap_noise)
    :trailing => @flam.get(edit decoder, @gap_noise)
    :free => @gaps[@gap_class()].get(edit decoder, @gap_noise)
    :leading => @departures[@spread_class()].get_signed(edit decoder, @spread_noise())
  }

  @learn(steps, role)
  :steps(steps)
}

fn TimingCode.learn(edit self, steps: Signed, role: Role) {
  require steps >= 0 or role == :leading
  claim never panics

  if role == :free { @last_gap = steps }
  if role == :leading {
    // One stumble says little about the next strike, so it counts for only so much.
    size = min(steps.abs(), min(@spread / 256 + 2, 1 << 20))
    @spread += (1024 * size - @spread) >> 5
  }
}

fn TimingCode.gap_class(self) -> Int { min(size_class(@last_gap >> @gap_noise), gap_classes - 1) }

// Enough plain bits that what's left of a departure is usually under 8.
fn TimingCode.spread_noise(self) -> Int { u64(@spread >> 13).bit_width() }
fn TimingCode.spread_class(self) -> Int { size_class(@spread >> (6 + @spread_noise())) }

// Sorts numbers by size, with two classes to each doubling.
fn size_class(number: Int) -> Int {
  dropped = max(u64(number).bit_width() - 2, 0)
  2 * dropped + (number >> dropped)
}

// The saved notebooks don't reach these limits, but they're part of the format too.
test "gaps are learned to 4 ms, and a departure counts for at most 2^20 steps" {
  expect TimingCode.new(4_000).gap_noise == 1 and TimingCode.new(4_001).gap_noise == 0

  var code = TimingCode.new(1)
  for _ in 0..1000 { code.learn(1 << 40, :leading) }
  expect code.spread == (1 << 30) - 31
}
