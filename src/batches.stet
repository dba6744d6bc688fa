// The parser's fast path, which unwraps a run of ordinary reads side by side, so that they can be
// searched together. It stops at anything unusual, and leaves that to records.stet.
import masks
import ./grammar { Counted }
import ./layouts { Block, Layout, block_at, block_size, max_letters, prefetch_distance }
import ./reads { Original, Piece, Read }
import ./wrappings { Wrapping }

pub const max_reads = max_letters / block_size

// A block may be loaded or stored this far beyond a batch's letters or marks.
const slack = 4 * block_size

// `write` copies names from the text in whole blocks, so it may load this far beyond the last read.
pub const text_margin = block_size

pub type ReadCount = Int where 0 <= it <= max_reads
pub type Position = Int where 0 <= it <= max_letters

// Each read's letters and marks begin a block. The bytes between reads mean nothing.
pub type Batch {
  pub readonly letters: [u8; max_letters + slack] = [0; max_letters + slack],

  // One spare block comes first, for `marks_before`.
  padded_marks: [u8; block_size + max_letters + slack] = [0; block_size + max_letters + slack],

  // For each read, where its letters are, and where its `@` and name are in the input.
  pub readonly places: [Piece; max_reads] = [Piece { start: 0, end: 0 }; max_reads],
  pub readonly headings: [Piece; max_reads] = [Piece { start: 0, end: 0 }; max_reads],

  // For each read, how many of the batch's lines come before it.
  pub readonly lines_before: [Size; max_reads] = [0; max_reads],

  pub readonly count: ReadCount = 0,
  pub readonly letter_count: Size = 0,
  pub readonly line_count: Size = 0,
  pub readonly run: ProofOnly<List<Wrapping>> = proof_only([]),  // how the reads were written
  filled: Position = 0,
  layout: Layout = Layout(),
}
  claim every place in @places { place.end <= max_letters }
  claim @letter_count == @places[..@count].sum(place => place.end - place.start)

pub fn Batch.new() -> Batch { Batch {} }

// Each mark is at the same position as its letter.
pub inline fn Batch.marks(self) -> [u8] { @padded_marks[block_size..] }

// The block of marks that ends just before a position, even if that's near the batch's start.
pub inline fn Batch.marks_before(self, end: Position) -> Block { block_at(@padded_marks, end) }

// Replaces the batch with well-formed reads from the start of the text, and returns how many bytes
// they took. It may take none, and leaves at least `text_margin` bytes after any that it takes.
pub fn Batch.gather(edit self, text: [u8], max_read_bytes: Size) -> Size {
  claim result <= text.size and @holds(text[..result], @count, max_read_bytes)
  claim @line_count == grammar.line_count(text[..result])
  claim result == 0 or text.get(result) == '@'

  @run = proof_only([])
  (@count, @letter_count, @line_count, @filled) = (0, 0, 0, 0)
  if text.first() != '@' { return 0 }

  var at = @gather_alike(text, 0, max_read_bytes)
  while @filled + @layout.letter_count <= max_letters {
    invariant @has_gathered(text, at, max_read_bytes)

    if not @layout.learn(text[at..].cut('\n').1 else []) { break }
    end = @gather_alike(text, at, max_read_bytes)
    if end == at { break }
    at = end
  }

  at
}

// Adds the reads from `start` on that have the present layout, and returns where they end.
simd fn Batch.gather_alike(edit self, text: [u8], start: Size, max_read_bytes: Size) -> Size {
  proved require @has_gathered(text, start, max_read_bytes)
  claim @has_gathered(text, result, max_read_bytes)

  size = @layout.letter_count
  if size == 0 { return start }

  stride = (size + block_size - 1) / block_size * block_size
  max_heading_bytes = max_read_bytes - @layout.size
  var at = start, count = @count, filled = @filled, lines = @line_count
  while filled + stride <= max_letters {
    invariant at < text.size and text[at] == '@' and @holds(text[..at], count, max_read_bytes)
    invariant every index in 0..count { @places[index].end <= filled }
    invariant grammar.line_count(text[..at]) == lines

    newline = find_newline(text, at) else break
    var heading_end = newline
    while text[heading_end - 1] == '\r' { heading_end -= 1 }
    if heading_end - at < 2 or newline - at >= max_heading_bytes { break }
    if not @layout.unwrap(
      text[newline + 1..],
      edit @letters[filled..],
      edit @padded_marks[block_size + filled..],
    ) {
      break
    }

    @headings[count] = Piece { start: at, end: heading_end }
    @places[count] = Piece { start: filled, end: filled + size }
    @lines_before[count] = lines

    // The rest, up to `count`, only notes for the proof how this read was written.
    spec body = text[newline + 1..]
    spec wrapping = Wrapping {
      original: Original {
        name: text[at + 1..heading_end],
        letters: @letters[filled..filled + size],
        marks: @marks()[filled..filled + size],
      },
      after_name: text[heading_end..newline + 1],
      letter_lines: @layout.letter_lines(body),
      after_plus: @layout.after_plus(body),
      mark_lines: @layout.mark_lines(body),
    }

    proof {
      end = newline + 1 + @layout.size
      prove wrapping.is_well_formed()
      prove text[..end] == text[..at] + text[at..newline] + ['\n'] + body[..@layout.size]
      prove grammar.line_count(text[at..newline]) == 0
      wrappings.text_of_one_more(@run, wrapping)
    }

    @run = proof_only(@run + [wrapping])
    count += 1
    filled += stride
    lines += @layout.line_count
    at = newline + 1 + @layout.size
  }

  @letter_count += (count - @count) * size
  (@count, @filled, @line_count) = (count, filled, lines)
  at
}

// Returns none if a zero byte comes first, and doesn't look in a last block that's short.
inline fn find_newline(text: [u8], from: Size) -> Size? {
  claim if result is some(newline) {
    from <= newline < text.size
      and text[newline] == '\n'
      and every i in from..newline { text[i] != '\n' and text[i] != 0 }
  }

  var at = from
  while at + block_size <= text.size {
    block = block_at(text, at)
    stops = masks.bitmask_x64(lane => (block[lane] == '\n') | (block[lane] == 0))
    if stops != 0 {
      stop = at + stops.trailing_zeros()
      return if text[stop] == '\n' { stop } else { none }
    }

    at += block_size
  }

  none
}

// Returns one of the reads that were gathered from the text.
pub fn Batch.read_in(self, index: Size, text: [u8]) -> Read {
  Piece { start, end } = @places[index]
  Read {
    name: text[@headings[index].start + 1..@headings[index].end],
    letters: @letters[start..end],
    marks: @marks()[start..end],
  }
}

// The text is just the batch's first `count` reads, each well-formed and within the limit.
pub spec fn Batch.holds(self, text: [u8], count: Int, limit: Int) -> Bool {
  count == @run.size
    and count <= max_reads
    and text == wrappings.text_of(@run)
    and every index, wrapping in @run {
      (heading, place) = (@headings[index], @places[index])
      wrapping.is_well_formed()
        and wrapping.text().size <= limit
        and heading.start < heading.end <= text.size
        and text[heading.start] == '@'
        and place.end <= max_letters
        and @lines_before[index] == grammar.line_count(wrappings.text_of(@run[..index]))
        and text[heading.start + 1..heading.end] == wrapping.original.name
        and @letters[place.start..place.end] == wrapping.original.letters
        and @marks()[place.start..place.end] == wrapping.original.marks
    }
}

spec fn Batch.has_gathered(self, text: [u8], end: Size, limit: Int) -> Bool {
  text.get(end) == '@'
    and @holds(text[..end], @count, limit)
    and @line_count == grammar.line_count(text[..end])
    and every index in 0..@count { @places[index].end <= @filled }
}

// Whether the batch's headings are in this text.
pub spec fn Batch.is_from(self, text: [u8]) -> Bool {
  every index in 0..@count {
    heading = @headings[index]
    heading.start < heading.end <= text.size and text[heading.start] == '@'
  }
}

pub spec fn Batch.original(self, index: Int, text: [u8]) -> Original {
  require 0 <= index < max_reads

  Piece { start, end } = @places[index]
  heading = @headings[index]
  Original {
    name: if heading.start < heading.end <= text.size {
      text[heading.start + 1..heading.end]
    } else {
      []
    },
    letters: @letters[start..end],
    marks: @marks()[start..end],
  }
}

// The first `count` of the batch's reads.
pub spec fn Batch.originals(self, text: [u8], count: Int) -> [Original] {
  require count <= max_reads
  decreases count
  claim result.size == max(count, 0)
  claim every index in 0..count { result[index] == @original(index, text) }

  if count <= 0 { [] } else { @originals(text, count - 1) + [@original(count - 1, text)] }
}

// The same, with their line numbers if the text begins at this one.
pub spec fn Batch.numbered(self, text: [u8], count: Int, line_number: Int) -> [Counted] {
  require count <= max_reads
  decreases count
  claim result.size == max(count, 0)
  claim every index in 0..count {
    result[index] == :well_formed(line_number + @lines_before[index], @original(index, text))
  }

  if count <= 0 { return [] }
  last = Counted.well_formed(line_number + @lines_before[count - 1], @original(count - 1, text))
  @numbered(text, count - 1, line_number) + [last]
}

// A piece of one of a batch's reads.
pub data Kept { index: u8 where it < max_reads, start: Position, size: Position }

// Does as `Read.write` for each piece, from the start of `room`, and returns how many bytes that
// took. It copies whole blocks, so it needs `overshoot` more.
pub simd fn Batch.write(self, pieces: [Kept], text: [u8], edit room: [u8]) -> Size {
  claim result <= room.size and room[..result] == @written(pieces, text)

  var at: Size = 0
  for done, piece in pieces {
    // Whatever a piece's blocks spill beyond `at`, the next piece writes over.
    invariant at <= room.size and room[..at] == @written(pieces[..done], text)

    for block in 0..5 { room.prefetch(at + prefetch_distance + block_size * block) }
    at = @write_piece(piece, text, edit room, at)
  }

  at
}

inline fn Batch.write_piece(self, piece: Kept, text: [u8], edit room: [u8], start: Size) -> Size {
  proved require start <= room.size
  claim result <= room.size and room[..result] == (old room)[..start] + @written_for(piece, text)

  heading = @headings[piece.index]
  var at = put_blocks<1>(text, heading.start, heading.size(), edit room, start)
  at = put_newline(edit room, at)
  at = put_blocks<3>(@letters, piece.start, piece.size, edit room, at)
  at = put_plus_line(edit room, at)
  at = put_blocks<3>(@marks(), piece.start, piece.size, edit room, at)
  put_newline(edit room, at)
}

pub spec fn Batch.written(self, pieces: [Kept], text: [u8]) -> [u8] {
  last = pieces.last() else return []
  @written(pieces[..pieces.size - 1], text) + @written_for(last, text)
}

pub spec fn Batch.written_for(self, piece: Kept, text: [u8]) -> [u8] {
  heading = @headings[piece.index]
  end = piece.start + piece.size
  if heading.end > text.size or end > @letters.size { return [] }

  text[heading.start..heading.end]
    + ['\n']
    + @letters[piece.start..end]
    + ['\n', '+', '\n']
    + @marks()[piece.start..end]
    + ['\n']
}

pub const overshoot = 3 * block_size
const plus_line = "\n+\n_".bytes.load_le32(0)

// This and the next two write at `at`, and return where what they wrote ends.
inline fn put_newline(edit to: [u8], at: Size) -> Size {
  claim result == at + 1 and result <= to.size and to[..result] == (old to)[..at] + ['\n']

  to[at] = '\n'
  at + 1
}

inline fn put_plus_line(edit to: [u8], at: Size) -> Size {
  claim result == at + 3
    and result <= to.size
    and to[..result] == (old to)[..at] + ['\n', '+', '\n']

  to.store_le32(at, plus_line)
  at + 3
}

// Always copies the first few blocks, since the size is hard to predict, but is usually within
// them.
inline fn put_blocks<blocks>(from: [u8], start: Size, size: Size, edit to: [u8], at: Size) -> Size {
  claim result == at + size
    and result <= to.size
    and start + size <= from.size
    and to[..result] == (old to)[..at] + from[start..start + size]

  source = from[start..start + block_size * blocks]
  edit target = to[at..at + block_size * blocks]
  for block in 0..blocks {
    target[block_size * block..block_size * block + block_size].copy_from(
      block_at(source, block_size * block)
    )
  }

  var done = block_size * blocks
  while done < size {
    to[at + done..at + done + block_size].copy_from(block_at(from, start + done))
    done += block_size
  }

  at + size
}
