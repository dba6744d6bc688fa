// Which reads an input holds. This is README.md's "The format" and NOTES.md's rules for damage, for
// claims to use. It sees all of the input at once, and mustn't share code with the parser.
import ./reads { Original }
import ./records { Problem }

pub spec fn is_break(byte: u8) -> Bool { byte is '\n' | '\r' }

pub spec fn are_letters(bytes: [u8]) -> Bool {
  every byte in bytes { is_letter(byte) }
}

pub spec fn is_letter(byte: u8) -> Bool {
  byte is 'A' | 'C' | 'G' | 'T' | 'N' | 'a' | 'c' | 'g' | 't' | 'n'
}

pub spec fn are_marks(bytes: [u8]) -> Bool {
  every byte in bytes { '!' <= byte <= '~' }
}

// The first LF from `at` on, or the end of the text.
pub spec fn line_end(text: [u8], at: Int) -> Int {
  require 0 <= at <= text.size
  decreases text.size - at
  claim at <= result <= text.size and (result == text.size or text[result] == '\n')
  claim every i in at..result { text[i] != '\n' }

  if at == text.size or text[at] == '\n' { at } else { line_end(text, at + 1) }
}

pub spec fn after_breaks(text: [u8], at: Int) -> Int {
  require 0 <= at <= text.size
  decreases text.size - at
  claim at <= result <= text.size and (result == text.size or not is_break(text[result]))
  claim every i in at..result { is_break(text[i]) }

  if at < text.size and is_break(text[at]) { after_breaks(text, at + 1) } else { at }
}

// Where the CRs that come just before `end` begin.
pub spec fn before_returns(text: [u8], start: Int, end: Int) -> Int {
  require 0 <= start <= end <= text.size
  decreases end
  claim start <= result <= end and (result == start or text[result - 1] != '\r')
  claim every i in result..end { text[i] == '\r' }

  if end > start and text[end - 1] == '\r' { before_returns(text, start, end - 1) } else { end }
}

// Some lines without their breaks, and where the next line that isn't blank begins.
pub spec data Taken { bytes: List<u8> = [], end: Int }

pub spec fn line(text: [u8], at: Int) -> Taken {
  opaque

  require 0 <= at <= text.size
  claim at <= result.end <= text.size and (at == text.size or at < result.end)
  claim result.end == text.size or not is_break(text[result.end])
  claim if at < text.size and not is_break(text[at]) { result.bytes.size > 0 }

  end = line_end(text, at)
  Taken { bytes: text[at..before_returns(text, at, end)], end: after_breaks(text, end) }
}

pub spec fn is_end_or_name(text: [u8], at: Int) -> Bool {
  require 0 <= at <= text.size

  at == text.size or text[at] == '@'
}

// Letters run up to a line with only `+`, unless a name or the end comes first.
pub spec fn letter_lines(text: [u8], at: Int) -> Taken {
  require 0 <= at <= text.size
  decreases text.size - at
  claim at <= result.end <= text.size

  first = line(text, at)
  if is_end_or_name(text, at) or first.bytes == ['+'] { return Taken { end: at } }
  rest = letter_lines(text, first.end)
  Taken { bytes: first.bytes + rest.bytes, end: rest.end }
}

// Marks run on until there are enough, whatever they look like.
pub spec fn mark_lines(text: [u8], at: Int, needed: Int) -> Taken {
  require 0 <= at <= text.size
  decreases text.size - at
  claim at <= result.end <= text.size

  if needed <= 0 or at == text.size { return Taken { end: at } }
  first = line(text, at)
  rest = mark_lines(text, first.end, needed - first.bytes.size)
  Taken { bytes: first.bytes + rest.bytes, end: rest.end }
}

// The line at whose end there are exactly enough, if there is one. The text's first line is 0.
pub spec fn last_mark_line(text: [u8], at: Int, needed: Int) -> Int? {
  require 0 <= at <= text.size
  decreases text.size - at

  if needed <= 0 or at == text.size { return none }
  first = line(text, at)
  if first.bytes.size == needed { return line_count(text[..at]) }
  last_mark_line(text, first.end, needed - first.bytes.size)
}

// The shape of a record, before its size and its characters are judged.
pub spec data Framing {
  end: Int,
  problem: Problem? = none,
  starts_like_a_read: Bool = true,
  doubtful_line: Int? = none,  // its last line of marks, if they're right but no name follows them
  name: List<u8> = [],
  letters: List<u8> = [],
  marks: List<u8> = [],
}

pub spec fn framing(text: [u8]) -> Framing {
  opaque

  claim 0 <= result.end <= text.size and (text.is_empty() or result.end > 0)
  claim result.letters.size == result.marks.size

  heading = line(text, 0)
  if heading.bytes.size < 2 or heading.bytes[0] != '@' {
    return Framing { end: heading.end, problem: :no_name, starts_like_a_read: false }
  }

  letters = letter_lines(text, heading.end)
  starts_like_a_read = letters.end > heading.end and are_letters(line(text, heading.end).bytes)
  if is_end_or_name(text, letters.end) {
    return Framing { end: letters.end, problem: :no_separator, starts_like_a_read }
  }

  marks_at = line(text, letters.end).end
  marks = mark_lines(text, marks_at, letters.bytes.size)
  if marks.bytes.size != letters.bytes.size or not is_end_or_name(text, marks.end) {
    doubtful_line = if are_marks(marks.bytes) {
      last_mark_line(text, marks_at, letters.bytes.size)
    } else {
      none
    }

    return Framing { end: marks.end, problem: :wrong_length, starts_like_a_read, doubtful_line }
  }

  Framing { end: marks.end, name: heading.bytes[1..], letters: letters.bytes, marks: marks.bytes }
}

pub spec fn line_count(text: [u8]) -> Int { text.count(byte => byte == '\n') }

// All that matters about the input that came before.
pub spec data State {
  line_number: Int = 1,
  is_in_damage: Bool = false,
  is_skipping_line: Bool = false,
  doubtful_line: Int? = none,  // that of the last read that was counted, as a line number
}

// The same, for a stretch that comes after this many lines.
pub spec fn State.later(self, lines: Int) -> State {
  State { ..self, line_number: @line_number + lines, doubtful_line: moved(@doubtful_line, lines) }
}

spec fn moved(line_number: Int?, lines: Int) -> Int? { (try line_number) + lines }

pub spec data Warning { line_number: Int, problem: Problem }

pub spec type Counted =
  | well_formed(line_number: Int, Original)
  | malformed(line_number: Int, Problem)

// The well-formed reads, the malformed ones, and both kinds together, each in order.
pub spec data Found {
  reads: List<Original> = [],
  warnings: List<Warning> = [],
  counted: List<Counted> = [],
}

pub spec fn Found.plus(self, more: Found) -> Found {
  Found {
    reads: @reads + more.reads,
    warnings: @warnings + more.warnings,
    counted: @counted + more.counted,
  }
}

pub spec fn one_read(line_number: Int, original: Original) -> Found {
  Found { reads: [original], counted: [:well_formed(line_number, original)] }
}

pub spec fn one_warning(line_number: Int, problem: Problem) -> Found {
  Found {
    warnings: [Warning { line_number, problem }],
    counted: [:malformed(line_number, problem)],
  }
}

// What's found in the first `size` bytes of a text, and the state after them.
pub spec data Step { size: Int, state: State, found: Found = Found {} }

// `limit` is --max-read-bytes.
pub spec fn parsed(text: [u8], state: State, limit: Size) -> Found {
  opaque

  decreases 2 * text.size + Int(not state.is_skipping_line)

  if text.is_empty() { return Found {} }
  step = first_step(text, state, limit)
  step.found.plus(parsed(text[step.size..], step.state, limit))
}

pub spec fn first_step(text: [u8], state: State, limit: Size) -> Step {
  require text.size > 0
  claim 0 <= result.size <= text.size
  claim result.size > 0 or (result.state.is_skipping_line and not state.is_skipping_line)

  if text[0] == '\n' {
    Step {
      size: 1,
      state: State { ..state, line_number: state.line_number + 1, is_skipping_line: false },
    }
  } else if text[0] == '\r' or state.is_skipping_line {
    Step { size: 1, state }
  } else {
    record = framing(text.first_items(limit + 1))
    judged(record, line_count(text[..record.end]), state, limit)
  }
}

pub spec fn judged(record: Framing, lines: Int, state: State, limit: Int) -> Step {
  require record.letters.size == record.marks.size

  if record.end > limit { return given_up(:too_large, record, state) }
  if record.problem is some(problem) { return given_up(problem, record, state) }
  if not are_marks(record.marks) { return given_up(:bad_mark, record, state) }

  found = if not are_letters(record.letters) {
    one_warning(state.line_number, :bad_letter)
  } else if state.doubtful_line == state.line_number {
    one_warning(state.line_number, :doubtful_name)
  } else if record.name.has(0) {
    one_warning(state.line_number, :zero_in_name)
  } else {
    one_read(state.line_number, Original {
      name: record.name,
      letters: record.letters,
      marks: record.marks,
    })
  }

  Step { size: record.end, state: State { line_number: state.line_number + lines }, found }
}

spec fn given_up(problem: Problem, record: Framing, state: State) -> Step {
  skipping = State { ..state, is_in_damage: true, is_skipping_line: true }
  is_new = record.starts_like_a_read or not state.is_in_damage
  if not is_new { return Step { size: 0, state: skipping } }

  doubtful_line = moved(record.doubtful_line, state.line_number)
  Step {
    size: 0,
    state: State { ..skipping, doubtful_line },
    found: one_warning(state.line_number, problem),
  }
}

spec fn Found.total(self) -> Int { @reads.size + @warnings.size }

// Whichever line is in doubt, no read goes uncounted or is counted twice because of it.
pub proof fn doubt_changes_no_total(text: [u8], state: State, limit: Size) {
  trusting = State { ..state, doubtful_line: none }

  decreases 2 * text.size + Int(not state.is_skipping_line)

  claim parsed(text, state, limit).total() == parsed(text, trusting, limit).total()

  if text.is_empty() { return }
  step = first_step(text, state, limit)
  doubt_changes_no_total(text[step.size..], step.state, limit)
}
