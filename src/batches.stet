// The parser's fast path, which unwraps a run of ordinary reads side by side, so that they can be
// searched together. It stops at anything unusual, and leaves that to records.stet.
import masks
import ./layouts { Layout, LetterCount, block_at, max_letters }
import ./reads { Piece, Read }

pub const max_blocks = max_letters / 64

pub type BlockIndex = Int where 0 <= it < max_blocks
pub type BlockCount = Int where 0 <= it <= max_blocks

// A read's place in a batch. Its heading, which is `@` and its name, stays in the input.
pub data Slot { heading_start: Size, heading_end: Size, first_block: BlockIndex, size: LetterCount }

// Each read's letters and marks begin a block of 64 bytes. The bytes between reads mean nothing.
pub type Batch {
  pub readonly letters: [u8; max_letters + 64] = [0; max_letters + 64],
  pub readonly marks: [u8; max_letters + 128] = [0; max_letters + 128],  // after one spare block
  pub readonly slots: [Slot; max_blocks] =
    [Slot { heading_start: 0, heading_end: 0, first_block: 0, size: 0 }; max_blocks],
  pub readonly places: [Piece; max_blocks] = [Piece { start: 0, end: 0 }; max_blocks],
  pub readonly count: BlockCount = 0,
  pub readonly block_count: BlockCount = 0,
  pub readonly line_count: Size = 0,
  layout: Layout = Layout(),
}

pub fn Batch.new() -> Batch { Batch {} }

// Replaces the batch with well-formed reads from the start of the text, and returns how many bytes
// they took. It may take none, and leaves at least 64 bytes after any that it takes.
pub simd fn Batch.gather(edit self, text: [u8], max_read_bytes: Int) -> Size {
  tested claim result <= text.size

  var at: Size = 0, count: Size = 0, block_count: BlockCount = 0, line_count: Size = 0
  var is_new_layout = false
  while at < text.size and text[at] == '@' {
    newline = find_newline(text, at) else break
    var heading_end = newline
    while text[heading_end - 1] == '\r' { heading_end -= 1 }

    blocks = @layout.letter_count.ceil_div(64)
    end = newline + 1 + @layout.size
    if heading_end - at < 2 or block_count + blocks > max_blocks { break }

    body = text[newline + 1..]
    is_unwrapped = blocks > 0
      and @layout.unwrap(
        body,
        edit @letters[64 * block_count..],
        edit @marks[64 * block_count + 64..],
      )
    if not is_unwrapped {
      if is_new_layout or not @layout.learn(body) { break }
      is_new_layout = true
      continue
    }

    if end - at > max_read_bytes { break }
    @slots[count] = Slot {
      heading_start: at,
      heading_end,
      first_block: block_count,
      size: @layout.letter_count,
    }

    @places[count] = Piece { start: 64 * block_count, end: 64 * block_count + @layout.letter_count }
    count += 1
    block_count += blocks
    line_count += @layout.line_count
    at = end
    is_new_layout = false
  }

  (@count, @block_count, @line_count) = (count, block_count, line_count)
  at
}

// Doesn't look in a last block that's short.
inline fn find_newline(text: [u8], from: Size) -> Size? {
  var at = from
  while at + 64 <= text.size {
    block = block_at(text, at)
    newlines = masks.bitmask_x64(lane => block[lane] == '\n')
    if newlines != 0 { return at + newlines.trailing_zeros() }
    at += 64
  }

  none
}

// Returns one of the reads that were gathered from the text.
pub fn Batch.read_in(self, slot: Slot, text: [u8]) -> Read {
  start = 64 * slot.first_block
  Read {
    name: text[slot.heading_start + 1..slot.heading_end],
    letters: @letters[start..start + slot.size],
    marks: @marks[64 + start..64 + start + slot.size],
  }
}

// Like `Read.write`, but puts the piece at the start of `room`, and returns how many bytes that
// took. It copies whole blocks, as many as if nothing were cut, so it may change later bytes too.
pub inline fn Batch.write(self, slot: Slot, piece: Piece, text: [u8], edit room: [u8]) -> Size {
  heading_size = slot.heading_end - slot.heading_start
  copy_blocks(text[slot.heading_start..], heading_size, edit room)
  room[heading_size] = '\n'

  start = 64 * slot.first_block + piece.start
  letters_at = heading_size + 1
  copy_blocks(@letters[start..], slot.size - piece.start, edit room[letters_at..])
  room.store_le32(letters_at + piece.size(), "\n+\n_".bytes.load_le32(0))

  marks_at = letters_at + piece.size() + 3
  copy_blocks(@marks[64 + start..], slot.size - piece.start, edit room[marks_at..])
  room[marks_at + piece.size()] = '\n'
  marks_at + piece.size() + 1
}

inline fn copy_blocks(from: [u8], size: Int, edit to: [u8]) {
  var at = 0
  while at < size {
    to[at..at + 64].copy_from(block_at(from, at))
    at += 64
  }
}
