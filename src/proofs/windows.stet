// A lemma for each way that the parser moves on: over line breaks, a record, or a batch.
part of windows

proof fn leads_on(
  window: Window,
  from: Point,
  first: Found,
  middle: Point,
  second: Found,
  to: Point,
) {
  require window.leads(from, first, middle), window.leads(middle, second, to)
  claim window.leads(from, first.plus(second), to)
}

// The next line that may begin a record, or the end of the text.
pub spec fn next_line(text: [u8], state: State) -> Point {
  start = if state.is_skipping_line { grammar.line_end(text, 0) } else { 0 }
  at = grammar.after_breaks(text, start)
  Point { at, state: skipped(text, state, at) }
}

spec fn skipped(text: [u8], state: State, size: Int) -> State {
  require 0 <= size <= text.size

  State {
    ..state,
    line_number: state.line_number + line_count(text[..size]),
    is_skipping_line: state.is_skipping_line and size <= grammar.line_end(text, 0),
  }
}

pub proof fn leads_to_line(window: Window, from: Point) {
  require 0 <= from.at <= window.bytes.size

  next = next_line(window.bytes[from.at..], from.state)
  claim window.leads(from, Found {}, Point { ..next, at: from.at + next.at })

  leads_over_bytes(window, from, next.at)
}

proof fn leads_over_bytes(window: Window, from: Point, size: Int) {
  require 0 <= from.at <= window.bytes.size

  text = window.bytes[from.at..]

  require 0 <= size <= next_line(text, from.state).at

  to = Point { at: from.at + size, state: skipped(text, from.state, size) }

  decreases size

  claim window.leads(from, Found {}, to)

  if size == 0 { return }
  leads_over_bytes(window, from, size - 1)
}

pub proof fn leads_over_record(window: Window, from: Point) {
  require 0 <= from.at < window.bytes.size
  require not is_break(window.bytes[from.at]) and not from.state.is_skipping_line

  seen = window.bytes[from.at..].first_items(window.limit + 1)
  record = grammar.framing(seen)
  step = grammar.judged(record, line_count(seen[..record.end]), from.state, window.limit)

  require record.end < seen.size or record.end > window.limit or window.is_last

  claim window.leads(from, step.found, Point { at: from.at + step.size, state: step.state })

  prove every input: List<u8> {
    if window.begins(input) {
      grammar.first_step(input[from.at..], from.state, window.limit) == step
    }
  } by {
    all = input[from.at..].first_items(window.limit + 1)
    if record.end < seen.size { same_framing(seen, all) } else { prove seen == all }
  }
}

pub proof fn leads_over_run(window: Window, at: Int, line_number: Int, run: [Wrapping]) {
  text = wrappings.text_of(run)
  end = at + text.size

  require 0 <= at and window.bytes.get(end) == '@' and window.bytes[at..end] == text
  require every wrapping in run {
    wrapping.is_well_formed() and wrapping.text().size <= window.limit
  }

  from = Point { at, state: State { line_number } }
  to = Point { at: end, state: State { line_number: line_number + line_count(text) } }

  decreases run.size

  claim window.leads(
    from,
    Found {
      reads: run.map(wrapping => wrapping.original),
      counted: wrappings.numbered(run, line_number),
    },
    to,
  )

  if run.is_empty() { return }
  first = run[0].text()
  step = grammar.Step {
    size: first.size,
    state: State { line_number: line_number + line_count(first) },
    found: grammar.one_read(line_number, run[0].original),
  }

  middle = Point { at: at + first.size, state: step.state }
  prove every input: List<u8> {
    if window.begins(input) {
      grammar.first_step(input[at..], from.state, window.limit) == step
    }
  } by {
    wrappings.read_comes_back(run[0], input[at..], from.state, window.limit)
  }

  leads_over_run(window, middle.at, step.state.line_number, run[1..])
  rest = Found {
    reads: run[1..].map(wrapping => wrapping.original),
    counted: wrappings.numbered(run[1..], step.state.line_number),
  }

  leads_on(window, from, step.found, middle, rest, to)
}

// More input can't change a record that ended before the text did.
proof fn same_framing(text: [u8], longer: [u8]) {
  require text.is_prefix_of(longer), grammar.framing(text).end < text.size
  claim grammar.framing(longer) == grammar.framing(text)

  heading = grammar.line(text, 0)
  letters = grammar.letter_lines(text, heading.end)
  same_line(text, longer, 0)
  same_letters(text, longer, heading.end)
  same_marks(text, longer, grammar.line(text, letters.end).end, letters.bytes.size)
}

proof fn same_line(text: [u8], longer: [u8], at: Int) {
  require text.is_prefix_of(longer), 0 <= at <= text.size
  claim if grammar.line(text, at).end < text.size {
    grammar.line(longer, at) == grammar.line(text, at)
  }

  if grammar.line(text, at).end == text.size { return }
}

proof fn same_letters(text: [u8], longer: [u8], at: Int) {
  require text.is_prefix_of(longer), 0 <= at <= text.size

  letters = grammar.letter_lines(text, at)

  decreases text.size - at

  claim if text.get(letters.end) == '@' or grammar.line(text, letters.end).end < text.size {
    grammar.letter_lines(longer, at) == letters
  }

  if at == text.size { return }
  same_letters(text, longer, grammar.line(text, at).end)
}

proof fn same_marks(text: [u8], longer: [u8], at: Int, needed: Int) {
  require text.is_prefix_of(longer), 0 <= at <= text.size

  marks = grammar.mark_lines(text, at, needed)

  decreases text.size - at

  claim if marks.end < text.size {
    grammar.mark_lines(longer, at, needed) == marks
      and grammar.last_mark_line(longer, at, needed) == grammar.last_mark_line(text, at, needed)
  }

  if at == text.size { return }
  first = grammar.line(text, at)
  same_marks(text, longer, first.end, needed - first.bytes.size)
}
