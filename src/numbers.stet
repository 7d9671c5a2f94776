// Adaptive codes for whole numbers. A number is written as its width in bits, in unary, and then
// its bits from the top down. The width and the first few bits are learned, and the rest are plain.
import ./range_coder { Chance, Damaged, Decoder, Encoder, Magnitude, max_width }

const learned_widths = 12
const learned_bits = 3

pub type NumberCode {
  is_wider: [Chance; learned_widths],  // The last one serves all greater widths too.
  leading: [[Chance; 1 << learned_bits]; learned_widths],
  is_negative: Chance,
}

// A code that starts out expecting numbers of about this many bits.
pub fn NumberCode.new(usual_width: Int) -> NumberCode {
  var is_wider = [Chance.percent(35); learned_widths]
  for width in 0..usual_width { is_wider[width] = Chance.percent(85) }
  NumberCode {
    is_wider,
    leading: [[Chance.percent(45); 1 << learned_bits]; learned_widths],
    is_negative: Chance.percent(50),
  }
}

// The lowest `noise` bits are written plainly, for a number whose scale the caller knows.
pub fn NumberCode.put(edit self, edit encoder: Encoder, number: Magnitude, noise: Int = 0) {
  coarse = number >> noise
  width = u64(coarse).bit_width()
  for at in 0..=width {
    encoder.put(edit @is_wider[min(at, learned_widths - 1)], at < width)
  }

  var left = max(width - 1, 0)
  while width < learned_widths and left > 0 and width - left <= learned_bits {
    encoder.put(edit @leading[width][coarse >> left], ((coarse >> (left - 1)) & 1) == 1)
    left -= 1
  }

  if left + noise > 0 { encoder.put_plain(number, left + noise) }
}

pub fn NumberCode.get(edit self, edit decoder: Decoder, noise: Int = 0) -> Magnitude {
  var width = 0
  while decoder.get(edit @is_wider[min(width, learned_widths - 1)]) {
    width += 1
    if width + noise > max_width { fail Damaged {} }
  }

  var known = min(width, 1), left = max(width - 1, 0)
  while width < learned_widths and left > 0 and width - left <= learned_bits {
    known = 2 * known + Int(decoder.get(edit @leading[width][known]))
    left -= 1
  }

  if left + noise == 0 { return known }
  (known << (left + noise)) | decoder.get_plain(left + noise)
}

pub fn NumberCode.put_signed(edit self, edit encoder: Encoder, number: Int, noise: Int = 0) {
  @put(edit encoder, number.abs(), noise)
  if number != 0 { encoder.put(edit @is_negative, number < 0) }
}

pub fn NumberCode.get_signed(edit self, edit decoder: Decoder, noise: Int = 0) -> Int {
  magnitude = @get(edit decoder, noise)
  if magnitude != 0 and decoder.get(edit @is_negative) { -magnitude } else { magnitude }
}
