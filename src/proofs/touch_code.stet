part of touch_code

// The code and the span after a touch has been written.
pub spec fn TouchCode.sent(
  self,
  span: Span,
  touch: Touch,
  stress: Stress,
  echo: Echo?,
) -> (TouchCode, Span) {
  opaque

  claim result.1.is_within(span)

  chance = @is_right[@foot_context(echo)]
  surprise = touch.level - @expected_level(touch.foot, stress, echo)
  (code, so_far) = @surprises[level_context(stress, echo)].signed_sent(
    span.after(chance, touch.foot == :right),
    surprise,
    0,
  )
  var next = self
  next.is_right[@foot_context(echo)] = chance.after(touch.foot == :right)
  next.surprises[level_context(stress, echo)] = code
  next.learn(touch, stress, echo)
  (next, so_far)
}
