// Finds the part of a read that lies between its unreliable ends.
import ./reads { Piece }

// The marks `!` to `~` stand for the qualities 0 to 93.
pub type Quality = Int where 0 <= it <= 93

pub fn reliable_piece(marks: [u8], minimum: Quality) -> Piece {
  claim is_reliable_piece(result, marks, minimum)

  lowest_mark = u8(minimum) + '!'
  var start: Size = 0, end = marks.size
  while end > 0 and marks[end - 1] < lowest_mark { end -= 1 }
  while start < end and marks[start] < lowest_mark { start += 1 }
  Piece { start, end }
}

// The piece begins and ends on a reliable letter, and no reliable letter is left out of it.
pub spec fn is_reliable_piece(piece: Piece, marks: [u8], minimum: Int) -> Bool {
  piece.end <= marks.size
    and (piece.start == piece.end
      or (is_reliable(marks[piece.start], minimum) and is_reliable(marks[piece.end - 1], minimum)))
    and every at in 0..marks.size {
      if is_reliable(marks[at], minimum) { piece.start <= at < piece.end }
    }
}

// Where the first reliable letter is, or 0 if there's none.
pub spec fn reliable_start(marks: [u8], minimum: Int) -> Int {
  opaque

  claim 0 <= result <= reliable_end(marks, minimum)

  marks.find_where(mark => is_reliable(mark, minimum)) else 0
}

// Just after the last reliable letter, or 0 if there's none.
pub spec fn reliable_end(marks: [u8], minimum: Int) -> Int {
  opaque

  claim 0 <= result <= marks.size

  if marks.find_last_where(mark => is_reliable(mark, minimum)) is some(last) { last + 1 } else { 0 }
}

spec fn is_reliable(mark: u8, minimum: Int) -> Bool { mark - 33 >= minimum }

test reliable_piece {
  "", 20       => Piece { start: 0, end: 0 }
  "444", 20    => Piece { start: 0, end: 0 }
  "45!54!", 20 => Piece { start: 1, end: 4 }
  "!!", 0      => Piece { start: 0, end: 2 }
  "|~|", 93    => Piece { start: 1, end: 2 }
}
