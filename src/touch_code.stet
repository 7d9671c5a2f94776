// The code for a strike's foot and strength. On a beat, they're predicted by their echo, which is
// how the same spot was struck in earlier cycles.
part proofs/touch_code

import ./numbers { NumberCode }
import ./range_coder { Chance, Damaged, Decoder, Encoder, Span }
import ./strength { Level }
import ./strikes { Foot }

pub data Touch { foot: Foot, level: Level }

// The last foot on a spot, and a running mean of its levels, in sixteenths.
pub data Echo { foot: Foot, level: MeanLevel, count: EchoCount }

type MeanLevel = Int where 0 <= it <= 16 * 111
type EchoCount = Int where 1 <= it <= 5

pub fn echo_after(echo: Echo?, touch: Touch) -> Echo {
  before = echo else return Echo { foot: touch.foot, level: 16 * touch.level, count: 1 }
  count = min(before.count + 1, 5)
  Echo { foot: touch.foot, level: before.level + (16 * touch.level - before.level) / count, count }
}

pub type Stress = unknown | on_beat | off_beat

pub type TouchCode {
  recent_feet: Int = 0,  // a bit for each of the last six strikes, which is 1 for the right foot
  // a bit for each of the last three echoes, which is 1 if its foot was wrong
  recent_echoes: Int = 0,

  // By the recent feet, or from 64 on, by the echo's foot, the last foot and the recent echoes.
  is_right: [Chance; 96] = [Chance.even(); 96],
  usual_levels: [[MeanLevel; 2]; 3] = [[60 * 16; 2]; 3],  // by stress and foot, in sixteenths
  surprises: [NumberCode; 5] = [NumberCode.new(2); 5],    // by stress, or else by the echo's count
}
  claim 0 <= @recent_feet < 64, 0 <= @recent_echoes < 8

pub fn TouchCode.new() -> TouchCode { TouchCode {} }

pub fn TouchCode.put(edit self, edit encoder: Encoder, touch: Touch, stress: Stress, echo: Echo?) {
  claim (self, encoder.span()) == (old self).sent((old encoder).span(), touch, stress, echo)

  encoder.put(edit @is_right[@foot_context(echo)], touch.foot == :right)
  surprise = touch.level - @expected_level(touch.foot, stress, echo)
  @surprises[level_context(stress, echo)].put_signed(edit encoder, surprise)
  @learn(touch, stress, echo)
}

pub fn TouchCode.get(edit self, edit decoder: Decoder, stress: Stress, echo: Echo?) -> Touch {
  claim never panics
  claim every touch: Touch {
    whole = (old self).sent((old decoder).span(), touch, stress, echo)
    if (old decoder).leads_to(whole.1) {
      succeeds and result == touch and (self, decoder.span()) == whole
    }
  }

  foot: Foot = if decoder.get(edit @is_right[@foot_context(echo)]) { :right } else { :left }
  surprise = @surprises[level_context(stress, echo)].get_signed(edit decoder)
  level = Level.of(@expected_level(foot, stress, echo) + surprise) else fail Damaged {}
  @learn(Touch { foot, level }, stress, echo)
  Touch { foot, level }
}

fn TouchCode.foot_context(self, echo: Echo?) -> Int {
  heard = echo else return @recent_feet
  64 + 4 * @recent_echoes + 2 * Int(heard.foot) + @recent_feet % 2
}

fn level_context(stress: Stress, echo: Echo?) -> Int {
  heard = echo else return Int(stress)
  if heard.count == 1 { 3 } else { 4 }
}

fn TouchCode.expected_level(self, foot: Foot, stress: Stress, echo: Echo?) -> Int {
  ((echo?.level else @usual_levels[Int(stress)][Int(foot)]) + 8) / 16
}

fn TouchCode.learn(edit self, touch: Touch, stress: Stress, echo: Echo?) {
  @recent_feet = (2 * @recent_feet + Int(touch.foot)) % 64
  if echo is some(heard) {
    @recent_echoes = (2 * @recent_echoes + Int(heard.foot != touch.foot)) % 8
  }

  edit usual = @usual_levels[Int(stress)][Int(touch.foot)]
  usual += (16 * touch.level - usual) / 8
}
