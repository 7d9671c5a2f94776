// The code for a strike's foot and strength.
import ./numbers { NumberCode }
import ./range_coder { Chance, Damaged, Decoder, Encoder }
import ./strength { Level }
import ./strikes { Foot }

pub data Touch { foot: Foot, level: Level }

pub type TouchCode {
  recent_feet: Int = 0,  // a bit for each of the last six strikes, which is 1 for the right foot
  is_right: [Chance; 64] = [Chance.even(); 64],
  usual_levels: [Int; 2] = [60 * 16; 2],  // a running mean for each foot, in sixteenths
  surprise: NumberCode = NumberCode.new(2),
}

pub fn TouchCode.new() -> TouchCode { TouchCode {} }

pub fn TouchCode.put(edit self, edit encoder: Encoder, touch: Touch) {
  encoder.put(edit @is_right[@recent_feet], touch.foot == :right)
  @surprise.put_signed(edit encoder, touch.level - @expected_level(touch.foot))
  @learn(touch)
}

pub fn TouchCode.get(edit self, edit decoder: Decoder) -> Touch {
  foot: Foot = if decoder.get(edit @is_right[@recent_feet]) { :right } else { :left }
  surprise = @surprise.get_signed(edit decoder)
  level = Level.of(@expected_level(foot) + surprise) else fail Damaged {}
  @learn(Touch { foot, level })
  Touch { foot, level }
}

fn TouchCode.expected_level(self, foot: Foot) -> Int { (@usual_levels[Int(foot)] + 8) / 16 }

fn TouchCode.learn(edit self, touch: Touch) {
  @recent_feet = (2 * @recent_feet + Int(touch.foot)) % 64
  edit usual = @usual_levels[Int(touch.foot)]
  usual += (16 * touch.level - usual) / 8
}
