part of chapter

// What the writer and the reader both know between two phrases.
pub spec data State { performer: Performer, code: PhraseCode, span: Span }

spec fn Writer.state(self) -> State {
  State { performer: @performer, code: @code, span: @encoder.span() }
}

spec fn Reader.state(self) -> State {
  State { performer: @performer, code: @code, span: @decoder.span() }
}

spec fn State.after(self, next: Phrase) -> State {
  claim result.span.is_within(@span)

  stage = @performer.played(next.notes, next.beat) else return State { ..self, span: Span.empty() }
  (code, span) = @code.sent(@span, next)
  State { performer: stage.performer, code, span }
}

spec fn State.strikes_in(self, next: Phrase) -> [Strike] {
  stage = @performer.played(next.notes, next.beat) else return []
  stage.strikes
}

spec fn state_after(phrases: [Phrase], precision: Precision) -> State {
  decreases phrases.size
  claim result.span.is_within(Span.first())

  last = phrases.last() else {
    performer = Performer.new(precision)
    return State { performer, code: PhraseCode.new(performer.timeline.step()), span: Span.first() }
  }

  state_after(phrases[..phrases.size - 1], precision).after(last)
}

pub spec fn strikes_in(phrases: [Phrase], precision: Precision) -> [Strike] {
  decreases phrases.size

  last = phrases.last() else return []
  earlier = phrases[..phrases.size - 1]
  strikes_in(earlier, precision) + state_after(earlier, precision).strikes_in(last)
}

// Whether the chapter is just these phrases.
pub spec fn Chapter.spells(self, phrases: [Phrase]) -> Bool {
  state_after(phrases, @precision).span.ends_in(@bytes)
    and strikes_in(phrases, @precision).size == @strike_count
}

pub spec fn Chapter.is_readable(self) -> Bool {
  any phrases: List<Phrase> { @spells(phrases) }
}

// Whether `decode` returns. It can't be proved to, even for a readable one, since memory may run
// out.
pub spec fn Chapter.decodes(self) -> Bool { @decode() returns _ }

pub spec fn Chapter.strikes(self) -> [Strike] {
  if @decodes() {
    @decode() catch _ { [] }
  } else {
    []
  }
}

// ## Writing

// The phrase that these strikes would be, on this beat or in free timing.
spec fn State.described(self, logged: [Strike], beat: Beat?, last_logged: LastLogged) -> Phrase? {
  if not (1 <= logged.size <= max_notes
      and (beat?.spots.size else logged.size) == logged.size
      and @performer.may_describe(logged, last_logged)) {
    return none
  }

  var performer = @performer
  described = performer.describe(logged, beat, last_logged)
  described
}

pub spec fn is_rounding(logged: [Strike], restored: [Strike], tolerance: Int) -> Bool {
  restored.size == logged.size and every at in 0..logged.size {
    keeps_strike(logged, restored, tolerance, at)
      and restored[at].strength == strength.from_level(strength.to_level(logged[at].strength))
  }
}

// Whether these strikes are those that were `kept`, and then a rounding of the logged ones.
pub spec fn is_kept_and_rounded(
  restored: [Strike],
  kept: [Strike],
  logged: [Strike],
  tolerance: Int,
) -> Bool {
  kept.size <= restored.size
    and restored[..kept.size] == kept
    and is_rounding(logged, restored[kept.size..], tolerance)
}

// Whether the first strike after the `kept` ones comes back with the last of them if it was logged
// with it, at `last_logged`, and later if it was logged later.
pub spec fn keeps_join(
  restored: [Strike],
  kept: [Strike],
  logged: [Strike],
  last_logged: LastLogged,
) -> Bool {
  if kept.is_empty() or logged.is_empty() { return true }
  if restored.size <= kept.size { return false }
  keeps_order(last_logged, logged[0].time, kept[kept.size - 1].time, restored[kept.size].time)
}

// Whether the chapter has the `kept` phrases, and then those for these strikes.
spec fn Chapter.adds_to(self, kept: [Phrase], logged: [Strike], last_logged: LastLogged) -> Bool {
  logged.size <= Size.max_items() and any phrases: List<Phrase> {
    @spells(phrases)
      and is_kept_and_rounded(
        strikes_in(phrases, @precision),
        strikes_in(kept, @precision),
        logged,
        @precision.tolerance,
      )
      and keeps_join(
        strikes_in(phrases, @precision),
        strikes_in(kept, @precision),
        logged,
        last_logged,
      )
      and are_cheapest(phrases, kept, logged, last_logged, @precision)
  }
}

pub spec fn Chapter.is_coding_of(self, logged: [Strike]) -> Bool { @adds_to([], logged, none) }

// Whether the last restored strike could have been logged at this time, and these ones no earlier.
pub spec fn may_go_on(
  restored: [Strike],
  last_logged: LastLogged,
  logged: [Strike],
  precision: Precision,
) -> Bool {
  last = restored.last() else return last_logged is none
  last_logged is some(time)
    and (last.time - time).abs() <= precision.tolerance
    and time % tick_of(precision.places) == 0
    and logged.first() is some(first)
    and time <= first.time
}

pub spec fn Chapter.continues(
  self,
  shorter: Chapter,
  logged: [Strike],
  last_logged: LastLogged,
) -> Bool {
  @precision == shorter.precision
    and any kept: List<Phrase> { shorter.spells(kept) and @adds_to(kept, logged, last_logged) }
}

pub proof fn coding_is_restored(chapter: Chapter, logged: [Strike]) {
  require chapter.is_coding_of(logged), chapter.decodes()
  claim is_rounding(logged, chapter.strikes(), chapter.precision.tolerance)
}

pub proof fn continuation_is_restored(
  longer: Chapter,
  shorter: Chapter,
  logged: [Strike],
  last_logged: LastLogged,
) {
  require longer.continues(shorter, logged, last_logged), longer.decodes(), shorter.decodes()
  claim is_kept_and_rounded(longer.strikes(), shorter.strikes(), logged, longer.precision.tolerance)
  claim keeps_join(longer.strikes(), shorter.strikes(), logged, last_logged)
}

proof fn last_time_is_last_strikes(phrases: [Phrase], precision: Precision) {
  decreases phrases.size
  claim state_after(phrases, precision).performer.timeline.previous()
    == (strikes_in(phrases, precision).last()?.time else -tick_of(precision.places))

  if not phrases.is_empty() {
    last_time_is_last_strikes(phrases[..phrases.size - 1], precision)
  }
}

// Whether it can go on from its phrases, and still has all of their bytes.
spec fn Writer.is_ready(self, precision: Precision) -> Bool {
  @state() == state_after(@phrases, precision)
    and @performer.timeline.has(precision)
    and @encoder.drained().is_empty()
}

// Whether this is the writer that was `before`, with one more phrase for these strikes.
spec fn Writer.follows(self, before: Writer, strikes: [Strike]) -> Bool {
  @phrases.last() is some(last)
    and @phrases == before.phrases + [last]
    and @state() == before.state().after(last)
    and @encoder.drained() == before.encoder.drained()
    and @last_logged == last_logged_after(strikes, before.last_logged)
    and before.performer.played(last.notes, last.beat) is some(stage)
    and before.performer.rounds(strikes, before.last_logged, stage)
}

spec fn Writer.has_written(
  self,
  kept: [Phrase],
  logged: [Strike],
  last_logged: LastLogged,
  precision: Precision,
) -> Bool {
  (before, restored) = (strikes_in(kept, precision), strikes_in(@phrases, precision))
  if before.size > restored.size or restored[..before.size] != before { return false }
  stage = Stage { performer: @performer, pulse: none, strikes: restored[before.size..] }
  kept.size <= @phrases.size <= kept.size + logged.size
    and @state() == state_after(@phrases, precision)
    and @last_logged == last_logged_after(logged, last_logged)
    and state_after(kept, precision).performer.rounds(logged, last_logged, stage)
}

proof fn writes_on(
  before: Writer,
  writer: Writer,
  kept: [Phrase],
  done: [Strike],
  next: [Strike],
  last_logged: LastLogged,
  precision: Precision,
) {
  require before.has_written(kept, done, last_logged, precision), writer.follows(before, next)
  claim writer.has_written(kept, done + next, last_logged, precision)
}

proof fn has_coded(
  writer: Writer,
  chapter: Chapter,
  kept: [Phrase],
  logged: [Strike],
  last_logged: LastLogged,
) {
  spec precision = chapter.precision
  spec count = strikes_in(kept, precision).size

  require writer.has_written(kept, logged, last_logged, precision),
    writer.encoder.span().ends_in(chapter.bytes)
  require state_after(kept, precision).performer.timeline.has(precision)
  require chapter.strike_count == count + logged.size, kept.size + logged.size <= Size.max_items()
  require are_cheapest(writer.phrases, kept, logged, last_logged, precision)

  claim chapter.adds_to(kept, logged, last_logged)

  last_time_is_last_strikes(kept, precision)
  restored = strikes_in(writer.phrases, precision)[count..]
  prove every at in 0..logged.size { keeps_strike(logged, restored, precision.tolerance, at) } by {
    strength.rounding_is_finer_for_soft_taps(logged[at].strength)
  }
}

// ## Reading

proof fn earlier_phrases(phrases: [Phrase], count: Int, precision: Precision) {
  require 0 <= count <= phrases.size
  decreases phrases.size
  claim state_after(phrases, precision).span
    .is_within(state_after(phrases[..count], precision).span)
  claim strikes_in(phrases[..count], precision).size <= strikes_in(phrases, precision).size

  if count < phrases.size {
    earlier_phrases(phrases[..phrases.size - 1], count, precision)
  }
}

spec fn Chapter.comes_next(self, phrases: [Phrase], count: Int) -> Bool {
  require 0 <= count < phrases.size

  state_after(phrases[..count], @precision).after(phrases[count]).span.holds(@bytes)
    and strikes_in(phrases[..count], @precision).size + phrases[count].notes.size <= @strike_count
}

proof fn next_is_spelled(chapter: Chapter, phrases: [Phrase], count: Int) {
  require chapter.spells(phrases), 0 <= count < phrases.size
  claim chapter.comes_next(phrases, count)

  earlier_phrases(phrases, count + 1, chapter.precision)
}
