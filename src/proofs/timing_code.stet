part of timing_code

// The code and the span after an offset has been written.
pub spec fn TimingCode.sent(self, span: Span, offset: Offset, role: Role) -> (TimingCode, Span) {
  opaque

  claim result.1.is_within(span)

  var next = self, so_far = span.after(@is_tied[Int(role)], offset is :tied)
  next.is_tied[Int(role)] = @is_tied[Int(role)].after(offset is :tied)
  :steps(steps) = offset else return (next, so_far)
  if not offset.has_code(may_be_early: role == :leading) { return (next, Span.empty()) }
  match role {
    :opening => (next.pause, so_far) = @pause.sent(so_far, steps, @gap_noise)
    :trailing => (next.flam, so_far) = @flam.sent(so_far, steps, @gap_noise)
    :free => (next.gaps[@gap_class()], so_far) = @gaps[@gap_class()].sent(so_far, steps, @gap_noise)
    :leading => (next.departures[@spread_class()], so_far) =
      @departures[@spread_class()].signed_sent(so_far, steps, @spread_noise())
  }

  next.learn(steps, role)
  (next, so_far)
}
