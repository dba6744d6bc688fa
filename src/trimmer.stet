// Decides what becomes of each read, writes what's kept, and counts it.
import ./adapters { Adapter }
import ./matcher { Matcher }
import ./quality { Quality }
import ./reads { Piece, Read }
import ./totals { Totals }

pub type Length = Int where it >= 1

pub type Trimmer {
  matcher: Matcher,
  min_quality: Quality,
  min_length: Length,
  pub readonly totals: Totals,
}

pub fn Trimmer.new(wanted: [Adapter], min_quality: Quality, min_length: Length) -> Trimmer {
  Trimmer { matcher: Matcher(wanted), min_quality, min_length, totals: Totals() }
}

pub fn Trimmer.count_malformed(edit self) {
  claim @totals.reads == old @totals.reads + 1 and @totals.malformed == old @totals.malformed + 1
  claim @totals.kept == old @totals.kept

  @totals.add_malformed()
}

// Returns the piece of the read that was kept, if any.
pub fn Trimmer.trim(edit self, original: Read, edit output: List<u8>) -> Piece? {
  // All that's ever written is an unbroken piece of the read, and it's long enough.
  claim if result is some(kept) {
    kept.end <= original.letters.size
      and kept.end - kept.start >= old @min_length
      and output == old output + reads.written(original, kept.start, kept.end)
  } else {
    output == old output
  }

  // Each read is counted once, and as kept only if it was written.
  claim @totals.reads == old @totals.reads + 1
  claim @totals.kept == old @totals.kept + Int(result is not none)
  claim @totals.malformed == old @totals.malformed

  // Adapters come first, since cutting off an unreliable end could leave too little of one to
  // match.
  cut = @matcher.earliest_match(original.letters)
  piece = piece_to_keep(original.marks, cut, @min_quality, @min_length)
  if piece is some(kept) { original.write(kept, edit output) }

  size = original.letters.size
  @totals.add_well_formed(size, cut < size, piece.map(kept => kept.size()))
  piece
}

fn piece_to_keep(marks: [u8], cut: Size, min_quality: Quality, min_length: Length) -> Piece? {
  require cut <= marks.size
  claim if result is some(kept) { quality.is_reliable_piece(kept, marks[..cut], min_quality) }

  // A read is never dropped if a long enough piece before the cut has reliable ends.
  claim if result is none {
    every first in 0..cut {
      every last in first..cut {
        if marks[first] - 33 >= min_quality and marks[last] - 33 >= min_quality {
          last - first + 1 < min_length
        }
      }
    }
  }

  piece = quality.reliable_piece(marks[..cut], min_quality)
  if piece.size() >= min_length { piece } else { none }
}
