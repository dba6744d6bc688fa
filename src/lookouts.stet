// Watches for the end of one record as its bytes arrive. The parser would start again each time,
// but this keeps its place, so its work doesn't depend on how many pieces the record comes in.
import ./grammar

type LineKind = name | letters | marks

pub type Lookout {
  line_kind: LineKind = :name,  // of the present line
  marks_due: Int = 0,
  line_start: Size = 0,
  line_end: Size = 0,   // as far as is known yet
  next_line: Size = 0,  // the same, for the next that isn't blank
} where line_start <= line_end <= next_line

pub fn Lookout.new() -> Lookout {
  claim every input: List<u8> { result.is_right(input) }

  Lookout {}
}

const breaks = ascii_set("\r\n")

// The text begins with the record, and has at least what it had in the last call. Once this has
// returned true, the lookout is finished with.
pub fn Lookout.sees_end(edit self, text: [u8]) -> Bool {
  require @next_line <= text.size

  // It's true just when the parser can judge the record. Any later could hang a run, and any sooner
  // would have the record parsed in vain.
  claim every input: List<u8> {
    if text.is_prefix_of(input) and (old self).is_right(input) {
      result == (grammar.framing(input).end < text.size) and (result or @is_right(input))
    }
  }

  loop {
    invariant every input: List<u8> {
      if text.is_prefix_of(input) and (old self).is_right(input) { @is_right(input) }
    }

    line_end = @line_end + text[@line_end..].find_or_end('\n')
    @next_line = text.skip(max(@next_line, line_end), breaks)
    @line_end = line_end
    if @next_line == text.size { return false }

    var end = line_end
    while end > @line_start and text[end - 1] == '\r' { end -= 1 }
    line = text[@line_start..end]
    match @line_kind {
      :name => if line is ['@', _, ..] { @line_kind = :letters } else { return true }
      :letters => if line is ['+'] { @line_kind = :marks } else { @marks_due += line.size }
      :marks => @marks_due -= line.size
    }

    has_ended = if @line_kind is :marks { @marks_due <= 0 } else { text[@next_line] == '@' }
    if has_ended { return true }
    @line_end = @next_line
    @line_start = @next_line
  }
}

// What it remembers is true of this input.
pub spec fn Lookout.is_right(self, input: [u8]) -> Bool {
  @next_line <= input.size
    and (every at in @line_start..@line_end { input[at] != '\n' })
    and (@line_end == @next_line or input[@line_end] == '\n')
    and (every at in @line_end..@next_line { grammar.is_break(input[at]) })
    and match @line_kind {
      :name => @line_start == 0 and @marks_due == 0
      :letters => {
        not grammar.is_end_or_name(input, @line_start)
          and grammar.framing(input).end == end_from_letters(input, @line_start, @marks_due)
      }
      :marks => {
        @marks_due > 0
          and grammar.framing(input).end == grammar.mark_lines(input, @line_start, @marks_due).end
      }
    }
}

// Where a record ends, if it has this many letters before `at`.
spec fn end_from_letters(input: [u8], at: Int, count: Int) -> Int {
  require 0 <= at <= input.size

  rest = grammar.letter_lines(input, at)
  if grammar.is_end_or_name(input, rest.end) { return rest.end }
  grammar.mark_lines(input, grammar.line(input, rest.end).end, count + rest.bytes.size).end
}
