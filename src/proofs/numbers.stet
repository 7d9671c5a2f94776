part of numbers

// The code and the span after a number has been written.
pub spec fn NumberCode.sent(
  self,
  span: Span,
  number: Magnitude,
  noise: Width,
) -> (NumberCode, Span) {
  opaque

  claim result.1.is_within(span)

  @width_sent(span, number, noise, 0)
}

pub spec fn NumberCode.signed_sent(
  self,
  span: Span,
  number: Signed,
  noise: Width,
) -> (NumberCode, Span) {
  opaque

  claim result.1.is_within(span)

  (code, so_far) = @sent(span, number.abs(), noise)
  if number == 0 { return (code, so_far) }
  (
    NumberCode { ..code, is_negative: code.is_negative.after(number < 0) },
    so_far.after(code.is_negative, number < 0),
  )
}

spec fn width_of(number: Magnitude, noise: Width) -> Int {
  claim result == 0 or (result + noise <= max_width and (number >> noise) >> (result - 1) == 1)
  claim result >= 0, (result == 0) == (number >> noise == 0)

  u64(number >> noise).bit_width()
}

// The rest of a number, from bit `at` of its width.
spec fn NumberCode.width_sent(
  self,
  span: Span,
  number: Magnitude,
  noise: Width,
  at: Size,
) -> (NumberCode, Span) {
  decreases 64 - at
  claim result.1.is_within(span)

  width = width_of(number, noise)
  if at > width { return @bits_sent(span, number, noise, max(width - 1, 0)) }
  var next = self
  chance = @is_wider[min(at, learned_widths - 1)]
  next.is_wider[min(at, learned_widths - 1)] = chance.after(at < width)
  next.width_sent(span.after(chance, at < width), number, noise, at + 1)
}

// The rest of a number, when it has `left` bits to go before its noise.
spec fn NumberCode.bits_sent(
  self,
  span: Span,
  number: Magnitude,
  noise: Width,
  left: Int,
) -> (NumberCode, Span) {
  require 0 <= left <= max(width_of(number, noise) - 1, 0)
  decreases left
  claim result.1.is_within(span)

  width = width_of(number, noise)
  if width >= learned_widths or left == 0 or width - left > learned_bits {
    return (self, span.after_plain(number, left + noise))
  }

  var next = self
  known = (number >> noise) >> left
  bit = ((number >> noise) >> (left - 1)) % 2 == 1
  chance = @leading[width][known]
  next.leading[width][known] = chance.after(bit)
  next.bits_sent(span.after(chance, bit), number, noise, left - 1)
}
