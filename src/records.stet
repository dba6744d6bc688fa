// The text of one read: `@` and a name, lines of letters, a `+` line, and lines of marks.
//
// `@` and `+` are marks too, so only their number says where the marks end.
import ./grammar
import ./reads { Read }

pub table Problem | message: Str {
  no_name         | "expected @ and a name"
  no_separator    | "no + line follows its letters"
  wrong_length    | "it doesn't have one mark for each letter"
  bad_letter      | "it has a letter other than A, C, G, T or N"
  bad_mark        | "it has a mark outside ! to ~"
  too_large       | "it takes more than --max-read-bytes"
  doubtful_name   | "its name may be the marks of the read before"
  zero_in_name    | "its name has a zero byte"
}

// A record's letters and marks without their line breaks. The lists are reused for each record.
pub data Unwrapped { letters: List<u8> = [], marks: List<u8> = [] }

pub fn Unwrapped.named(self, name: [u8]) -> Read { Read { name, letters: @letters, marks: @marks } }

pub type Shape =
  | framed(name: [u8])  // every part is there, and the lengths agree
  | broken(Damage)      // there's no telling where the record ends

pub data Damage {
  problem: Problem,
  starts_like_a_read: Bool = true,

  // If its marks are right but no name follows them, how many lines below its name they end.
  doubtful_line: Size? = none,
}

// A position in some text, which moves a line at a time.
pub type Lines {
  pub readonly text: [u8],
  pub readonly at: Size = 0,
  pub readonly breaks_passed: Size = 0,
} where at <= text.size
  claim @breaks_passed == grammar.line_count(@text[..@at])

pub fn Lines.new(text: [u8]) -> Lines { Lines { text } }

pub fn Lines.is_at_end(self) -> Bool { @at == @text.size }

fn Lines.is_at_end_or_name(self) -> Bool { @is_at_end() or @text[@at] == '@' }

pub inline fn Lines.skip_breaks(edit self) {
  claim @text == old @text and @at == grammar.after_breaks(@text, old @at)

  while @at < @text.size and @text[@at] is '\n' | '\r' {
    @breaks_passed += Int(@text[@at] == '\n')
    @at += 1
  }
}

// Returns the rest of this line, and moves on to the next line that isn't blank.
inline fn Lines.take_line(edit self) -> [u8] {
  spec line = grammar.line(old @text, old @at)
  claim @text == old @text and result == line.bytes and @at == line.end

  start = @at
  var end = start + @text[start..].find_or_end('\n')
  @at = end
  @skip_breaks()
  while end > start and @text[end - 1] == '\r' { end -= 1 }
  @text[start..end]
}

// Unwraps the record at `lines`. The answer depends on no byte after the one that `lines` is left
// on, so unless that's the end of the text, more input can't change it.
pub inline fn Unwrapped.scan(edit self, edit lines: Lines) -> Shape {
  spec framing = grammar.framing(old lines.text)
  proved require lines.at == 0
  claim lines.text == old lines.text and lines.at == framing.end
  claim match result {
    :framed(name) => {
      framing.problem is none
        and framing.starts_like_a_read
        and framing.doubtful_line is none
        and name == framing.name
        and @letters == framing.letters
        and @marks == framing.marks
    }
    :broken(damage) => {
      framing.problem == damage.problem
        and framing.starts_like_a_read == damage.starts_like_a_read
        and framing.doubtful_line == damage.doubtful_line
    }
  }

  spec text = lines.text
  @letters.clear()
  @marks.clear()

  heading = lines.take_line()
  if heading.size < 2 or heading[0] != '@' {
    return :broken(Damage { problem: :no_name, starts_like_a_read: false })
  }

  spec letters_at = lines.at
  spec all_letters = grammar.letter_lines(text, letters_at)
  var first_line_size: Size = 0
  loop {
    spec rest = grammar.letter_lines(lines.text, lines.at)

    invariant lines.text == text
      and all_letters.bytes == @letters + rest.bytes
      and all_letters.end == rest.end
    invariant first_line_size <= @letters.size and lines.at >= letters_at
    invariant if lines.at == letters_at {
      @letters.is_empty()
    } else {
      first_line_size > 0 and @letters[..first_line_size] == grammar.line(text, letters_at).bytes
    }

    if lines.is_at_end_or_name() {
      starts_like_a_read = is_dna(@letters[..first_line_size])
      return :broken(Damage { problem: :no_separator, starts_like_a_read })
    }

    line = lines.take_line()
    if line is ['+'] { break }
    if @letters.is_empty() { first_line_size = line.size }
    @letters.extend(line)
  }

  spec all_marks = grammar.mark_lines(text, lines.at, @letters.size)
  spec last_mark_line = grammar.last_mark_line(text, lines.at, @letters.size)
  var last_line: Size? = none
  while @marks.size < @letters.size and not lines.is_at_end() {
    spec rest = grammar.mark_lines(lines.text, lines.at, @letters.size - @marks.size)

    invariant lines.text == text
      and all_marks.bytes == @marks + rest.bytes
      and all_marks.end == rest.end
    invariant last_mark_line
      == (last_line else grammar.last_mark_line(text, lines.at, @letters.size - @marks.size))
    invariant last_line is none or @marks.size == @letters.size

    this_line = lines.breaks_passed
    @marks.extend(lines.take_line())
    if @marks.size == @letters.size { last_line = this_line }
  }

  // If marks are missing, the next name can make up their number by chance. Then what follows is
  // that read's letters, and not a name.
  if @marks.size != @letters.size or not lines.is_at_end_or_name() {
    return :broken(Damage {
      problem: :wrong_length,
      starts_like_a_read: is_dna(@letters[..first_line_size]),
      doubtful_line: if last_line is none or @bad_character() == :bad_mark {
        none
      } else {
        last_line
      },
    })
  }

  :framed(heading[1..])
}

fn is_dna(line: [u8]) -> Bool {
  claim result == (line.size > 0 and grammar.are_letters(line))

  not line.is_empty() and line.all(byte => is_letter(byte))
}

// Neither loop stops early, so that both are vectorized.
pub simd fn Unwrapped.bad_character(self) -> Problem? {
  claim if not grammar.are_marks(@marks) {
    result == :bad_mark
  } else if not grammar.are_letters(@letters) {
    result == :bad_letter
  } else {
    result is none
  }

  var bad_letters = u8(0), bad_marks = u8(0)
  for byte in @letters {
    bad_letters |= if is_letter(byte) { 0 } else { 1 }
  }

  for byte in @marks {
    bad_marks |= if byte is '!'..='~' { 0 } else { 1 }
  }

  if bad_marks != 0 { :bad_mark } else if bad_letters != 0 { :bad_letter } else { none }
}

inline fn is_letter(byte: u8) -> Bool {
  claim result == (byte is 'A' | 'C' | 'G' | 'T' | 'N' | 'a' | 'c' | 'g' | 't' | 'n')

  lower = byte | 0x20
  (lower == 'a') | (lower == 'c') | (lower == 'g') | (lower == 't') | (lower == 'n')
}
