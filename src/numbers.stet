// Adaptive codes for whole numbers. A number is written as its width in bits, in unary, and then
// its bits from the top down. The width and the first few bits are learned, and the rest are plain.
part proofs/numbers

import ./range_coder { Chance, Damaged, Decoder, Encoder, Magnitude, Span, Width, max_width }

const learned_widths = 12
const learned_bits = 3

pub type Signed = Int where -(1 << max_width) < it < 1 << max_width

pub type NumberCode {
  is_wider: [Chance; learned_widths],  // The last one serves all greater widths too.
  leading: [[Chance; 1 << learned_bits]; learned_widths],
  is_negative: Chance,
}

// A code that starts out expecting numbers of about this many bits.
pub fn NumberCode.new(usual_width: Int) -> NumberCode {
  var is_wider = [Chance.percent(35); learned_widths]
  for width in 0..usual_width { is_wider[width] = Chance.percent(85) }
  NumberCode {
    is_wider,
    leading: [[Chance.percent(45); 1 << learned_bits]; learned_widths],
    is_negative: Chance.percent(50),
  }
}

// The lowest `noise` bits are written plainly, for a number whose scale the caller knows.
pub fn NumberCode.put(edit self, edit encoder: Encoder, number: Magnitude, noise: Width = 0) {
  spec whole = (old self).sent((old encoder).span(), number, noise)
  claim (self, encoder.span()) == whole

  coarse = number >> noise
  width = u64(coarse).bit_width()
  for at in 0..width + 1 {
    invariant @width_sent(encoder.span(), number, noise, at) == whole

    encoder.put(edit @is_wider[min(at, learned_widths - 1)], at < width)
  }

  var left = max(width - 1, 0)
  while width < learned_widths and left > 0 and width - left <= learned_bits {
    invariant 0 <= left <= max(width - 1, 0)
    invariant @bits_sent(encoder.span(), number, noise, left) == whole

    encoder.put(edit @leading[width][coarse >> left], ((coarse >> (left - 1)) & 1) == 1)
    left -= 1
  }

  if left + noise > 0 { encoder.put_plain(number, left + noise) }
}

pub fn NumberCode.get(edit self, edit decoder: Decoder, noise: Width = 0) -> Magnitude {
  claim never panics
  claim every number: Magnitude {
    whole = (old self).sent((old decoder).span(), number, noise)
    if (old decoder).leads_to(whole.1) {
      succeeds and result == number and (self, decoder.span()) == whole
    }
  }

  var width = 0
  loop {
    invariant 0 <= width <= max_width - noise
    invariant every number: Magnitude {
      whole = (old self).sent((old decoder).span(), number, noise)
      if (old decoder).leads_to(whole.1) {
        width <= width_of(number, noise)
          and @width_sent(decoder.span(), number, noise, width) == whole
      }
    }

    if not decoder.get(edit @is_wider[min(width, learned_widths - 1)]) { break }
    width += 1
    if width + noise > max_width { fail Damaged {} }
  }

  var known = min(width, 1), left = max(width - 1, 0)
  while width < learned_widths and left > 0 and width - left <= learned_bits {
    invariant 0 <= left <= max(width - 1, 0), 0 <= known < 1 << (width - left)
    invariant every number: Magnitude {
      whole = (old self).sent((old decoder).span(), number, noise)
      if (old decoder).leads_to(whole.1) {
        width == width_of(number, noise)
          and known == (number >> noise) >> left
          and @bits_sent(decoder.span(), number, noise, left) == whole
      }
    }

    known = 2 * known + Int(decoder.get(edit @leading[width][known]))
    left -= 1
  }

  if left + noise == 0 { return known }
  prove every number: Magnitude { (number >> noise) >> left == number >> (left + noise) }
  (known << (left + noise)) + decoder.get_plain(left + noise)
}

pub fn NumberCode.put_signed(edit self, edit encoder: Encoder, number: Signed, noise: Width = 0) {
  claim (self, encoder.span()) == (old self).signed_sent((old encoder).span(), number, noise)

  @put(edit encoder, number.abs(), noise)
  if number != 0 { encoder.put(edit @is_negative, number < 0) }
}

pub fn NumberCode.get_signed(edit self, edit decoder: Decoder, noise: Width = 0) -> Signed {
  claim every number: Signed {
    whole = (old self).signed_sent((old decoder).span(), number, noise)
    if (old decoder).leads_to(whole.1) {
      succeeds and result == number and (self, decoder.span()) == whole
    }
  }

  magnitude = @get(edit decoder, noise)
  if magnitude != 0 and decoder.get(edit @is_negative) { -magnitude } else { magnitude }
}
