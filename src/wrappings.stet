// Well-formed reads come back just as they were, however they're wrapped and whatever their marks
// look like. This describes them as their writer would, and so it's a check on grammar.stet.
import ./grammar { Counted, Found, Framing, State, Step, Taken, is_break }
import ./reads { Original }

part proofs/wrappings

// One way to write a read. Each part includes the line breaks that end it.
pub spec data Wrapping {
  original: Original,
  after_name: List<u8>,
  letter_lines: List<u8>,
  after_plus: List<u8>,
  mark_lines: List<u8>,
}

pub spec fn Wrapping.text(self) -> [u8] {
  ['@'] + @original.name + @after_name + @letter_lines + ['+'] + @after_plus + @mark_lines
}

pub spec fn Wrapping.is_well_formed(self) -> Bool {
  is_name(@original.name)
    and grammar.are_letters(@original.letters)
    and grammar.are_marks(@original.marks)
    and ends_line(@after_name)
    and wraps(@letter_lines, @original.letters)
    and ends_line(@after_plus)
    and wraps(@mark_lines, @original.marks)
}

pub spec fn is_name(name: [u8]) -> Bool {
  name.size > 0
    and name[name.size - 1] != '\r'
    and every byte in name { byte != '\n' and byte != 0 }
}

pub spec fn ends_line(breaks: [u8]) -> Bool {
  breaks.last() == '\n' and every byte in breaks { is_break(byte) }
}

// The lines have just these bytes, with LF or CR LF anywhere among them, and after the last.
pub spec fn wraps(lines: [u8], bytes: [u8]) -> Bool {
  without_breaks(lines) == bytes
    and (lines.is_empty() or lines.last() == '\n')
    and every at in 1..lines.size { lines[at - 1] != '\r' or lines[at] == '\n' }
}

pub spec fn without_breaks(lines: [u8]) -> [u8] { lines.filter(byte => not is_break(byte)) }

pub spec fn text_of(run: [Wrapping]) -> [u8] {
  claim result.is_empty() or result[0] == '@'

  if run.is_empty() { [] } else { run[0].text() + text_of(run[1..]) }
}

// The run's reads, each with the line that it begins on.
pub spec fn numbered(run: [Wrapping], line_number: Int) -> [Counted] {
  claim result.size == run.size
  claim every index, wrapping in run {
    result[index]
      == :well_formed(line_number + grammar.line_count(text_of(run[..index])), wrapping.original)
  }

  first = run.first() else return []
  [Counted.well_formed(line_number, first.original)]
    + numbered(run[1..], line_number + grammar.line_count(first.text()))
}

pub proof fn reads_come_back(run: [Wrapping], line_number: Int, limit: Size) {
  require every wrapping in run { wrapping.is_well_formed() and wrapping.text().size <= limit }
  claim grammar.parsed(text_of(run), State { line_number }, limit) == Found {
    reads: run.map(wrapping => wrapping.original),
    warnings: [],
    counted: numbered(run, line_number),
  }

  if run.is_empty() { return }
  read_comes_back(run[0], text_of(run), State { line_number }, limit)
  reads_come_back(run[1..], line_number + grammar.line_count(run[0].text()), limit)
}
