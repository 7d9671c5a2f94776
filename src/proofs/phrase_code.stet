part of phrase_code

// The code and the span after a phrase has been written.
pub spec fn PhraseCode.sent(self, span: Span, phrase: Phrase) -> (PhraseCode, Span) {
  opaque

  claim result.1.is_within(span)

  var next = self, so_far = span.after(@has_beat, phrase.beat is not none)
  next.has_beat = @has_beat.after(phrase.beat is not none)
  if phrase.beat is some(beat) {
    (next.rhythm, so_far) = @rhythm.sent(so_far, beat)
  } else {
    (next.free_size, so_far) = @free_size.sent(so_far, phrase.notes.size - 1, 0)
  }

  next.notes_sent(so_far, phrase, 0, no_echoes)
}

// The rest of a phrase, from the note at `at`.
spec fn PhraseCode.notes_sent(
  self,
  span: Span,
  phrase: Phrase,
  at: Size,
  echoes: Echoes,
) -> (PhraseCode, Span) {
  decreases phrase.notes.size - at
  claim result.1.is_within(span)

  note = phrase.notes.get(at) else return (self, span)
  cue = cue_for(phrase.beat, at)
  touch = Touch { foot: note.foot, level: note.level }
  var next = self, so_far = span, next_echoes = echoes
  (next.timing, so_far) = @timing.sent(so_far, note.offset, cue.role)
  (next.touch, so_far) = @touch.sent(so_far, touch, cue.stress, echoes[cue.echo])
  if cue.stress != :unknown { next_echoes[cue.echo] = echo_after(echoes[cue.echo], touch) }
  next.notes_sent(so_far, phrase, at + 1, next_echoes)
}
