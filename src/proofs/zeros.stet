// Follows a zero byte through one step of the grammar.
part of zeros

proof fn step_writes_no_zero(text: [u8], state: State, limit: Size, followed: Rules) {
  require text.size > 0

  found = grammar.first_step(text, state, limit).found
  claim not followed.output(found.reads).has(0)

  original = found.reads.first() else return
  prove found.reads == [original]
  prove not original.name.has(0) and not original.letters.has(0) and not original.marks.has(0)
  rules.only_pieces_are_written(followed, original)
}

proof fn quiet_step_has_no_zero(text: [u8], line_number: Int, limit: Size) {
  require text.size > 0

  step = grammar.first_step(text, State { line_number }, limit)

  require step.found.warnings.is_empty()

  claim step.size > 0 and step.state == State { line_number: step.state.line_number }
  claim not text[..step.size].has(0)

  if grammar.is_break(text[0]) { return }
  framing_keeps_zeros(text.first_items(limit + 1))
}

proof fn framing_keeps_zeros(text: [u8]) {
  record = grammar.framing(text)
  claim if record.problem is none and text[..record.end].has(0) {
    record.name.has(0) or record.letters.has(0) or record.marks.has(0)
  }

  heading = grammar.line(text, 0)
  letters = grammar.letter_lines(text, heading.end)
  letters_keep_zeros(text, heading.end)
  marks_keep_zeros(text, grammar.line(text, letters.end).end, letters.bytes.size)
}

// If there's a zero in the lines that were taken from `at`, it wasn't left out with their breaks.
spec fn keeps_zeros(text: [u8], at: Int, taken: grammar.Taken) -> Bool {
  require 0 <= at <= taken.end <= text.size

  taken.bytes.has(0) or every i in at..taken.end { text[i] != 0 }
}

proof fn letters_keep_zeros(text: [u8], at: Int) {
  require 0 <= at <= text.size

  letters = grammar.letter_lines(text, at)

  decreases text.size - at

  claim keeps_zeros(text, at, letters)
  claim grammar.is_end_or_name(text, letters.end) or grammar.line(text, letters.end).bytes == ['+']

  if at == text.size { return }
  letters_keep_zeros(text, grammar.line(text, at).end)
}

proof fn marks_keep_zeros(text: [u8], at: Int, needed: Int) {
  require 0 <= at <= text.size
  decreases text.size - at
  claim keeps_zeros(text, at, grammar.mark_lines(text, at, needed))

  if at == text.size { return }
  first = grammar.line(text, at)
  marks_keep_zeros(text, first.end, needed - first.bytes.size)
}
