// Where the lines of an evenly wrapped read fall. An instrument gives all of its reads one layout,
// so checking a read against the last one's takes the place of looking for each line's end.
import masks

// A read with more letters than this, or more lines of them, is left to records.stet.
pub const max_letters = 4096
const max_lines = 128
const plus_or_name = ascii_set("+@")

// How far ahead input and output are brought into the nearest cache, in bytes.
pub const prefetch_distance = 1024

pub type Block = [u8; 64]
pub type LetterCount = Int where 0 <= it <= max_letters

// Up to 64 bytes of a line of letters and its break. The line of marks has the same shape.
data Stretch {
  is_letter: Block,  // 0xff for each letter
  is_break: Block,   // 0xff for each byte of the line break
  breaks: Block,     // what those bytes have to be
  from: u16,         // where it is in the text
  to: LetterCount,   // and where it is once it's unwrapped
}

// Positions count from a read's first letter.
pub type Layout {
  pub readonly letter_count: LetterCount = 0,
  pub readonly line_count: u16 = 0,  // with the name and the + line
  pub readonly size: u16 = 0,        // where the next read begins
  plus_at: u16 = 0,
  marks_at: u16 = 0,
  plus_line: u32 = 0,  // as a little-endian number
  plus_mask: u32 = 0,
  stretches: List<Stretch> = [],
}

pub fn Layout.new() -> Layout { Layout {} }

// Takes the layout of the read whose letters begin the text, supposing that it's evenly wrapped.
// Returns false if it can't be. This is only a guess, which `unwrap` checks.
pub simd fn Layout.learn(edit self, text: [u8]) -> Bool {
  near = text.first_items(2 * max_letters)
  plus_at = near.find_in(plus_or_name) else return false
  if near[plus_at] != '+' { return false }
  line_size = near.find_or_end('\n') + 1
  if line_size < 2 or line_size > plus_at { return false }

  break_size = if near[line_size - 2] == '\r' { 2 } else { 1 }
  width = line_size - break_size
  lines = plus_at.ceil_div(line_size)
  letter_count = plus_at - lines * break_size
  has_last_line = letter_count > (lines - 1) * width
  if not has_last_line or letter_count > max_letters or lines > max_lines { return false }

  @letter_count = letter_count
  @line_count = u16(2 * lines + 2)
  @plus_at = u16(plus_at)
  @marks_at = u16(plus_at + 1 + break_size)
  @size = @marks_at + @plus_at
  (@plus_line, @plus_mask) = if break_size == 2 { (0x0a0d2b, 0xffffff) } else { (0x0a2b, 0xffff) }
  @stretches.clear()
  for line in 0..lines {
    size = min(width, letter_count - line * width)
    for offset in 0..size + break_size by 64 {
      @stretches.push(
        Stretch(
          size - offset,
          break_size,
          line * line_size + offset,
          line * width + min(offset, size),
        )
      )
    }
  }

  true
}

// The line's letters end `end` bytes into the stretch, which may be outside it.
inline fn Stretch.new(end: Int, break_size: Int, from: Int, to: Int) -> Stretch {
  letters_end = u8(end.clamp(0, 64))
  break_end = u8(min(end + break_size, 64))
  newline_at = u8(min(end + break_size - 1, 64))
  var is_letter = [u8(0); 64], is_break = [u8(0); 64], breaks = [u8(0); 64]
  for lane in 0..64 {
    is_letter[lane] = if u8(lane) < letters_end { 0xff } else { 0 }
    is_break[lane] = if u8(lane) < break_end { ~is_letter[lane] } else { 0 }
    breaks[lane] = if u8(lane) == newline_at { '\n' } else { '\r' }
  }

  Stretch { is_letter, is_break, breaks, from: u16(from), to }
}

// A byte is a letter if it's, in lower case, the one here for its low four bits.
const letters_by_low_bits: [u8; 16] = [0, 'a', 0, 'c', 't', 0, 0, 'g', 0, 0, 0, 0, 0, 0, 'n', 0]

// Returns whether the text begins with well-formed letters and marks in this layout, followed by
// another read and at least 63 more bytes. If so they're copied, with up to 64 stray bytes after
// them.
pub inline fn Layout.unwrap(self, text: [u8], edit letters: [u8], edit marks: [u8]) -> Bool {
  if text.size < Int(@size) + 64 or text[@size] != '@' { return false }
  if text.load_le32(@plus_at) & @plus_mask != @plus_line { return false }

  mark_text = text[@marks_at..]
  var faults = [u8(0); 64]
  for stretch in @stretches {
    text.prefetch(Int(stretch.from) + prefetch_distance)
    mark_text.prefetch(Int(stretch.from) + prefetch_distance)
    letter = block_at(text, stretch.from)
    mark = block_at(mark_text, stretch.from)
    letters[stretch.to..stretch.to + 64].copy_from(letter)
    marks[stretch.to..stretch.to + 64].copy_from(mark)
    for lane in 0..64 {
      bad_letter = (letter[lane] | 0x20) ^ letters_by_low_bits[letter[lane] & 15]
      bad_mark = max(mark[lane] -% '!', '~' - '!') ^ ('~' - '!')
      bad_break = (letter[lane] ^ stretch.breaks[lane]) | (mark[lane] ^ stretch.breaks[lane])
      faults[lane] |= (bad_letter | bad_mark) & stretch.is_letter[lane]
      faults[lane] |= bad_break & stretch.is_break[lane]
    }
  }

  masks.bitmask_x64(lane => faults[lane] != 0) == 0
}

pub inline fn block_at(bytes: [u8], at: Size) -> Block {
  var block = [u8(0); 64]
  block.copy_from(bytes[at..at + 64])
  block
}
