// A read, and how a piece of one is written.
import ./outputs { Output }

pub data Read { name: [u8], letters: [u8], marks: [u8] } where letters.size == marks.size

// A read as claims describe it, wherever its bytes are kept.
pub spec data Original { name: List<u8>, letters: List<u8>, marks: List<u8> }
  where letters.size == marks.size

pub spec fn Read.original(self) -> Original {
  Original { name: @name, letters: @letters, marks: @marks }
}

// The positions in a read from `start` up to, but not including, `end`.
pub data Piece { start: Size, end: Size } where start <= end

pub fn Piece.size(self) -> Size { @end - @start }

// Appends a piece of the read as four lines, without wrapping.
pub fn Read.write(self, piece: Piece, edit output: Output) {
  require piece.end <= @letters.size
  claim output.bytes() == (old output).bytes() + written(@original(), piece.start, piece.end)

  output.add("@")
  output.add(@name)
  output.add("\n")
  output.add(@letters[piece.start..piece.end])
  output.add("\n+\n")
  output.add(@marks[piece.start..piece.end])
  output.add("\n")
}

// The text of an unbroken piece of a read: the same positions of its letters and of its marks.
pub spec fn written(original: Original, start: Int, end: Int) -> [u8] {
  require 0 <= start <= end <= original.letters.size

  ['@']
    + original.name
    + ['\n']
    + original.letters[start..end]
    + ['\n', '+', '\n']
    + original.marks[start..end]
    + ['\n']
}

test "a piece is written after what's already there" {
  var output = Output()
  output.add("before\n")
  Read { name: "r 1", letters: "ACGTN", marks: "12345" }.write(
    Piece { start: 1, end: 4 },
    edit output,
  )
  expect output.bytes() == "before\n@r 1\nCGT\n+\n234\n".bytes
}
