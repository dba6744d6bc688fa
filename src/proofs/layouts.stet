// Why a text that passes `Layout.unwrap` is well-formed. The stretches cover its lines with no gap,
// and each one that passes adds its letters, and none of its breaks, to what has been copied.
part of layouts

// The line that a stretch is part of. Its letters end `end` bytes into the stretch.
spec data Line { number: Int, end: Int, break_size: Int }

// How far some stretches go: in the text, in the letters, and in whole lines.
spec data Reach {
  from: Int = 0,
  to: Int = 0,
  lines: Int = 0,
  is_at_line: Bool = true,
  is_in_break: Bool = false,
}

spec fn Stretch.reach(self) -> Reach {
  Reach {
    from: @from + min(@line.end + @line.break_size, block_size),
    to: @to + max(min(@line.end, block_size), 0),
    lines: @line.number + Int(@line.end + @line.break_size <= block_size),
    is_at_line: @line.end + @line.break_size <= block_size,
    is_in_break: @line.end < block_size < @line.end + @line.break_size,
  }
}

spec fn reach(stretches: [Stretch], count: Int) -> Reach {
  if 0 < count <= stretches.size { stretches[count - 1].reach() } else { Reach {} }
}

spec fn Stretch.follows(self, before: Reach) -> Bool {
  @from == before.from
    and @to == before.to
    and @line.number == before.lines
    and before.is_in_break == (@line.end < 0)
}

spec fn are_joined(stretches: [Stretch]) -> Bool {
  every index, stretch in stretches {
    stretch.has_its_masks() and stretch.follows(reach(stretches, index))
  }
}

spec fn Line.has_break_at(self, lane: Int) -> Bool { @end <= lane < @end + @break_size }

spec fn Line.break_at(self, lane: Int) -> u8 {
  if lane == @end + @break_size - 1 { '\n' } else { '\r' }
}

spec fn Stretch.has_its_masks(self) -> Bool {
  1 <= @line.break_size <= 2 and @line.end + @line.break_size > 0 and every lane in 0..block_size {
    (lane >= @line.end or @is_letter[lane] == 0xff)
      and (not @line.has_break_at(lane)
        or (@is_break[lane] == 0xff and @breaks[lane] == @line.break_at(lane)))
  }
}

spec fn Stretch.accepts(self, lane: Int, letter: u8, mark: u8) -> Bool {
  (lane >= @line.end or (grammar.is_letter(letter) and '!' <= mark <= '~'))
    and (not @line.has_break_at(lane) or (letter == @line.break_at(lane) and mark == letter))
}

spec fn is_clear(faults: Block) -> Bool {
  every lane in 0..block_size { faults[lane] == 0 }
}

spec fn Layout.is_whole(self) -> Bool {
  all = reach(@stretches, @stretches.size)
  all.from == @plus_at
    and all.to == @letter_count
    and all.is_at_line
    and @line_count == 2 * all.lines + 2
    and @size == @marks_at + @plus_at
    and ((@marks_at == @plus_at + 2 and @plus_line == 0x0a2b and @plus_mask == 0xffff)
      or (@marks_at == @plus_at + 3 and @plus_line == 0x0a0d2b and @plus_mask == 0xffffff))
}

spec fn Reach.is_copied(self, text: [u8], bytes: [u8]) -> Bool {
  0 <= @from <= text.size
    and 0 <= @to <= bytes.size
    and wrappings.without_breaks(text[..@from]) == bytes[..@to]
    and grammar.line_count(text[..@from]) == @lines
    and (every at in 1..@from { text[at - 1] != '\r' or text[at] == '\n' })
    and (@from == 0
      or ((text[@from - 1] == '\r') == @is_in_break and (text[@from - 1] == '\n') == @is_at_line))
}

pub spec fn Layout.letter_lines(self, text: [u8]) -> [u8] { text.first_items(@plus_at) }
pub spec fn Layout.after_plus(self, text: [u8]) -> [u8] { piece_of(text, @plus_at + 1, @marks_at) }
pub spec fn Layout.mark_lines(self, text: [u8]) -> [u8] { piece_of(text, @marks_at, @size) }

spec fn piece_of(text: [u8], start: Int, end: Int) -> [u8] {
  if 0 <= start <= end <= text.size { text[start..end] } else { [] }
}

// The text begins with all of a well-formed read but its heading, and that read's letters and marks
// begin these.
pub spec fn Layout.holds(self, text: [u8], letters: [u8], marks: [u8]) -> Bool {
  opaque

  @size < text.size
    and text[@size] == '@'
    and @letter_count <= min(letters.size, marks.size)
    and text[..@size] == @letter_lines(text) + ['+'] + @after_plus(text) + @mark_lines(text)
    and grammar.line_count(text[..@size]) == @line_count - 1
    and grammar.are_letters(letters[..@letter_count])
    and grammar.are_marks(marks[..@letter_count])
    and wrappings.wraps(@letter_lines(text), letters[..@letter_count])
    and wrappings.ends_line(@after_plus(text))
    and wrappings.wraps(@mark_lines(text), marks[..@letter_count])
}

proof fn copies_stretch(stretch: Stretch, so_far: Reach, text: [u8], before: [u8], after: [u8]) {
  (from, to, line) = (so_far.from, so_far.to, stretch.line)

  require stretch.has_its_masks(), stretch.follows(so_far), so_far.is_copied(text, before)
  require from + block_size <= text.size and to + block_size <= after.size
  require after[..to] == before[..to]
    and after[to..to + block_size] == text[from..from + block_size]
  require every at in from..from + block_size {
    (at - from >= line.end or not grammar.is_break(text[at]))
      and (not line.has_break_at(at - from) or text[at] == line.break_at(at - from))
  }

  claim stretch.reach().is_copied(text, after)

  next = stretch.reach()
  letters = text[from..from + next.to - to]
  breaks = text[from + next.to - to..next.from]
  prove wrappings.without_breaks(letters) == letters and grammar.line_count(letters) == 0
  prove breaks == [] or breaks == ['\r'] or breaks == ['\n'] or breaks == ['\r', '\n']
}

proof fn copied_read_is_held(layout: Layout, text: [u8], letters: [u8], marks: [u8]) {
  all = reach(layout.stretches, layout.stretches.size)

  require layout.is_whole(), layout.size + block_size <= text.size and text[layout.size] == '@'
  require text.load_le32(layout.plus_at) & layout.plus_mask == layout.plus_line
  require all.is_copied(text, letters) and grammar.are_letters(letters[..all.to])
  require all.is_copied(text[layout.marks_at..], marks) and grammar.are_marks(marks[..all.to])

  claim layout.holds(text, letters, marks)

  prove text[layout.plus_at] == '+'
  prove layout.after_plus(text) == ['\n'] or layout.after_plus(text) == ['\r', '\n']
  prove text[..layout.size]
    == layout.letter_lines(text) + ['+'] + layout.after_plus(text) + layout.mark_lines(text)
}
