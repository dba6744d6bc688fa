// Where the lines of an evenly wrapped read fall. An instrument gives all of its reads one layout,
// so checking a read against the last one's takes the place of looking for each line's end.
import masks
import ./grammar
import ./wrappings

part proofs/layouts

// A read with more letters than this, or more lines of them, is left to records.stet.
pub const max_letters = 4096
const max_lines = 128
const plus_or_name = ascii_set("+@")

// How far ahead input and output are brought into the nearest cache, in bytes.
pub const prefetch_distance = 1024

// How many bytes are loaded, checked or copied at once. A u64 has a bit for each.
pub const block_size = 64

pub type Block = [u8; block_size]
pub type LetterCount = Int where 0 <= it <= max_letters

// Up to a block of a line of letters and its break. The line of marks has the same shape.
data Stretch {
  is_letter: Block,  // 0xff for each letter
  is_break: Block,   // 0xff for each byte of the line break
  breaks: Block,     // what those bytes have to be
  from: u16,         // where it is in the text
  to: LetterCount,   // and where it is once it's unwrapped
  line: ProofOnly<Line>,
}

// Positions count from a read's first letter.
pub type Layout {
  pub readonly letter_count: LetterCount = 0,
  pub readonly line_count: u16 = 0,  // with the name and the + line
  pub readonly size: u16 = 0,        // where the next read begins
  plus_at: u16 = 0,
  marks_at: u16 = 0,
  plus_line: u32 = 0,  // as a little-endian number
  plus_mask: u32 = 0,
  stretches: List<Stretch> = [],
}
  claim @letter_count == 0 or (are_joined(@stretches) and @is_whole())

pub fn Layout.new() -> Layout { Layout {} }

// Takes the layout of the read whose letters begin the text, supposing that it's evenly wrapped.
// Returns false if it can't be. This is only a guess, which `unwrap` checks.
pub simd fn Layout.learn(edit self, text: [u8]) -> Bool {
  near = text.first_items(2 * max_letters)
  plus_at = near.find_in(plus_or_name) else return false
  if near[plus_at] != '+' { return false }
  line_size = near.find_or_end('\n') + 1
  if line_size < 2 or line_size > plus_at { return false }

  break_size = if near[line_size - 2] == '\r' { 2 } else { 1 }
  width = line_size - break_size
  lines = plus_at.ceil_div(line_size)
  letter_count = plus_at - lines * break_size
  has_last_line = letter_count > (lines - 1) * width
  if not has_last_line or letter_count > max_letters or lines > max_lines { return false }

  @letter_count = letter_count
  @line_count = u16(2 * lines + 2)
  @plus_at = u16(plus_at)
  @marks_at = u16(plus_at + 1 + break_size)
  @size = @marks_at + @plus_at
  (@plus_line, @plus_mask) = if break_size == 2 { (0x0a0d2b, 0xffffff) } else { (0x0a2b, 0xffff) }
  @stretches.clear()
  for line in 0..lines {
    invariant reach(@stretches, @stretches.size)
      == if line < lines {
        Reach { from: line * line_size, to: line * width, lines: line }
      } else {
        Reach { from: plus_at, to: letter_count, lines }
      }

    size = min(width, letter_count - line * width)
    prove size > 0
      and if line + 1 < lines { size == width } else { size == letter_count - line * width }
    add_line(edit @stretches, size, break_size, line * line_size, line * width)
  }

  true
}

// Adds a line of `size` letters.
inline fn add_line(edit stretches: List<Stretch>, size: Int, break_size: Int, from: Int, to: Int) {
  spec lines = reach(old stretches, old stretches.size).lines
  proved require size > 0 and 1 <= break_size <= 2
  proved require are_joined(stretches)
    and reach(stretches, stretches.size) == Reach { from, to, lines }
  claim are_joined(stretches)
  claim reach(stretches, stretches.size)
    == Reach { from: from + size + break_size, to: to + size, lines: lines + 1 }

  var offset = 0
  while offset < size + break_size {
    invariant reach(stretches, stretches.size) == Reach {
      from: from + min(offset, size + break_size),
      to: to + min(offset, size),
      lines: lines + Int(offset >= size + break_size),
      is_at_line: offset == 0 or offset >= size + break_size,
      is_in_break: size < offset < size + break_size,
    }

    stretches.push(
      Stretch(
        size - offset,
        break_size,
        from + offset,
        to + min(offset, size),
        proof_only(Line { number: lines, end: size - offset, break_size }),
      )
    )
    offset += block_size
  }
}

// The line's letters end `end` bytes into the stretch, which may be outside it.
inline fn Stretch.new(
  end: Int,
  break_size: Int,
  from: Int,
  to: Int,
  line: ProofOnly<Line>,
) -> Stretch {
  proved require line.end == end and line.break_size == break_size
  proved require 1 <= break_size <= 2 and end + break_size > 0
  claim result.has_its_masks() and result.line == line and result.from == from and result.to == to

  letters_end = u8(end.clamp(0, block_size))
  break_end = u8(min(end + break_size, block_size))
  newline_at = u8(min(end + break_size - 1, block_size))
  var is_letter = [u8(0); block_size], is_break = [u8(0); block_size], breaks = [u8(0); block_size]
  for lane in 0..block_size {
    is_letter[lane] = if u8(lane) < letters_end { 0xff } else { 0 }
    is_break[lane] = if u8(lane) < break_end { ~is_letter[lane] } else { 0 }
    breaks[lane] = if u8(lane) == newline_at { '\n' } else { '\r' }
  }

  Stretch { is_letter, is_break, breaks, from: u16(from), to, line }
}

// A byte is a letter if it's, in lower case, the one here for its low four bits.
const letters_by_low_bits: [u8; 16] = [0, 'a', 0, 'c', 't', 0, 0, 'g', 0, 0, 0, 0, 0, 0, 'n', 0]

// Returns whether the text begins with well-formed letters and marks in this layout, followed by
// at least a block that begins with `@`. If so they're copied, with up to a block of stray bytes
// after them.
pub inline fn Layout.unwrap(self, text: [u8], edit letters: [u8], edit marks: [u8]) -> Bool {
  proved require @letter_count > 0
  claim if result { @holds(text, letters, marks) }

  if text.size < Int(@size) + block_size or text[@size] != '@' { return false }
  if text.load_le32(@plus_at) & @plus_mask != @plus_line { return false }

  mark_text = text[@marks_at..]
  var faults = [u8(0); block_size]
  for done, stretch in @stretches {
    spec so_far = reach(@stretches, done)

    invariant if is_clear(faults) {
      so_far.is_copied(text, letters)
        and grammar.are_letters(letters[..so_far.to])
        and so_far.is_copied(mark_text, marks)
        and grammar.are_marks(marks[..so_far.to])
    }

    spec (earlier_letters, earlier_marks) = (letters, marks)
    text.prefetch(Int(stretch.from) + prefetch_distance)
    mark_text.prefetch(Int(stretch.from) + prefetch_distance)
    letter = block_at(text, stretch.from)
    mark = block_at(mark_text, stretch.from)
    letters[stretch.to..stretch.to + block_size].copy_from(letter)
    marks[stretch.to..stretch.to + block_size].copy_from(mark)
    stretch.check(letter, mark, edit faults)
    proof if is_clear(faults) {
      copies_stretch(stretch, so_far, text, earlier_letters, letters)
      copies_stretch(stretch, so_far, mark_text, earlier_marks, marks)
    }
  }

  proof if is_clear(faults) { copied_read_is_held(self, text, letters, marks) }
  masks.bitmask_x64(lane => faults[lane] != 0) == 0
}

// Leaves some lane of `faults` nonzero if either block has a byte that doesn't belong.
inline fn Stretch.check(self, letter: Block, mark: Block, edit faults: Block) {
  proved require @has_its_masks()
  claim if is_clear(faults) {
    is_clear(old faults)
      and every lane in 0..block_size { @accepts(lane, letter[lane], mark[lane]) }
  }

  for lane in 0..block_size {
    faults[lane] |= fault(
      letter[lane],
      mark[lane],
      @is_letter[lane],
      @is_break[lane],
      @breaks[lane],
    )
  }
}

inline fn fault(letter: u8, mark: u8, is_letter: u8, is_break: u8, line_break: u8) -> u8 {
  claim if result == 0 and is_letter == 0xff { grammar.is_letter(letter) and '!' <= mark <= '~' }
  claim if result == 0 and is_break == 0xff { letter == line_break and mark == line_break }

  bad_letter = (letter | 0x20) ^ letters_by_low_bits[letter & 15]
  bad_mark = max(mark -% '!', '~' - '!') ^ ('~' - '!')
  bad_break = (letter ^ line_break) | (mark ^ line_break)
  ((bad_letter | bad_mark) & is_letter) | (bad_break & is_break)
}

pub inline fn block_at(bytes: [u8], at: Size) -> Block {
  var block = [u8(0); block_size]
  block.copy_from(bytes[at..at + block_size])
  block
}
