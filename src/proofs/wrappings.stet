// Follows the grammar through one well-formed read, a line at a time.
part of wrappings

pub proof fn read_comes_back(wrapping: Wrapping, text: [u8], state: State, limit: Size) {
  size = wrapping.text().size

  require wrapping.is_well_formed(), size <= limit, not state.is_skipping_line
  require state.doubtful_line != state.line_number
  require size <= text.size
    and text[..size] == wrapping.text()
    and grammar.is_end_or_name(text, size)

  claim grammar.first_step(text, state, limit) == Step {
    size,
    state: State { line_number: state.line_number + grammar.line_count(wrapping.text()) },
    found: grammar.one_read(state.line_number, wrapping.original),
  }

  prove text[0] == '@'
  is_framed(wrapping, text.first_items(limit + 1))
}

proof fn is_framed(wrapping: Wrapping, text: [u8]) {
  end = wrapping.text().size
  (name, letters, marks) =
    (wrapping.original.name, wrapping.original.letters, wrapping.original.marks)

  require wrapping.is_well_formed()
  require end <= text.size and text[..end] == wrapping.text() and grammar.is_end_or_name(text, end)

  claim grammar.framing(text) == Framing { end, name, letters, marks }

  letters_at = 1 + name.size + wrapping.after_name.size
  plus_at = letters_at + wrapping.letter_lines.size
  marks_at = plus_at + 1 + wrapping.after_plus.size
  prove text[..1 + name.size] == ['@'] + name
  prove text[1 + name.size..letters_at] == wrapping.after_name
  prove text[letters_at..plus_at] == wrapping.letter_lines
  prove text[plus_at] == '+'
  prove text[plus_at + 1..marks_at] == wrapping.after_plus
  prove text[marks_at..end] == wrapping.mark_lines
  line_is(text, 0, 1 + name.size, letters_at)
  line_is(text, plus_at, plus_at + 1, marks_at)
  wrapped_in(text, letters_at, plus_at, letters)
  wrapped_in(text, marks_at, end, marks)
  skips_breaks(text, letters_at, plus_at)
  skips_breaks(text, marks_at, end)
  takes_letters(text, grammar.after_breaks(text, letters_at), plus_at)
  takes_marks(text, grammar.after_breaks(text, marks_at), end)
  unfold grammar.framing(text)
}

// Whole lines run from `start` to `end`, and no blank one follows them.
spec fn are_lines(text: [u8], start: Int, end: Int) -> Bool {
  0 <= start <= end <= text.size
    and (start == end or text[end - 1] == '\n')
    and (end == text.size or not is_break(text[end]))
    and every at in start + 1..end { text[at - 1] != '\r' or text[at] == '\n' }
}

proof fn wrapped_in(text: [u8], start: Int, end: Int, bytes: [u8]) {
  require 0 <= start <= end <= text.size, end == text.size or not is_break(text[end])
  require wraps(text[start..end], bytes)
  claim are_lines(text, start, end)
  claim every at in start..end { is_break(text[at]) or bytes.has(text[at]) }
}

// A line's bytes run from `start` to `end`, and then its breaks to `next`.
proof fn line_is(text: [u8], start: Int, end: Int, next: Int) {
  require 0 <= start < end < next <= text.size
  require is_name(text[start..end]), ends_line(text[end..next])
  claim grammar.line(text, start)
    == Taken { bytes: text[start..end], end: grammar.after_breaks(text, next) }
}

proof fn skips_breaks(text: [u8], start: Int, end: Int) {
  require are_lines(text, start, end)

  next = grammar.after_breaks(text, start)
  claim are_lines(text, next, end)
    and without_breaks(text[start..end]) == without_breaks(text[next..end])
}

proof fn takes_line(text: [u8], start: Int, end: Int) {
  require are_lines(text, start, end), start < end, not is_break(text[start])

  first = grammar.line(text, start)
  claim first.bytes[0] == text[start]
  claim are_lines(text, first.end, end)
    and without_breaks(text[start..end]) == first.bytes + without_breaks(text[first.end..end])

  newline = grammar.line_end(text, start)
  last = grammar.before_returns(text, start, newline)

  skips_breaks(text, last, end)
  prove without_breaks(text[start..last]) == text[start..last]
}

proof fn takes_letters(text: [u8], start: Int, end: Int) {
  require are_lines(text, start, end), start == end or not is_break(text[start])
  require grammar.line(text, end).bytes == ['+']
  require every at in start..end { is_break(text[at]) or grammar.is_letter(text[at]) }
  decreases end - start
  claim grammar.letter_lines(text, start) == Taken { bytes: without_breaks(text[start..end]), end }

  if start == end { return }
  takes_line(text, start, end)
  takes_letters(text, grammar.line(text, start).end, end)
}

proof fn takes_marks(text: [u8], start: Int, end: Int) {
  require are_lines(text, start, end), start == end or not is_break(text[start])

  marks = without_breaks(text[start..end])

  decreases end - start

  claim grammar.mark_lines(text, start, marks.size) == Taken { bytes: marks, end }

  if start == end { return }
  takes_line(text, start, end)
  takes_marks(text, grammar.line(text, start).end, end)
}

pub proof fn text_of_one_more(run: [Wrapping], wrapping: Wrapping) {
  claim text_of(run + [wrapping]) == text_of(run) + wrapping.text()

  if not run.is_empty() { text_of_one_more(run[1..], wrapping) }
}
