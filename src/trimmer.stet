// Decides what becomes of each read, writes what's kept, and counts it.
import masks
import ./adapters { Adapter }
import ./batches { Batch, Slot, max_blocks }
import ./layouts { LetterCount, block_at }
import ./matcher { Matcher }
import ./quality { Quality }
import ./reads { Piece, Read }
import ./totals { Totals }

pub type Length = Int where it >= 1

pub type Trimmer {
  matcher: Matcher,
  min_quality: Quality,
  min_length: Length,
  pub readonly totals: Totals,
}

pub fn Trimmer.new(wanted: [Adapter], min_quality: Quality, min_length: Length) -> Trimmer {
  Trimmer { matcher: Matcher(wanted), min_quality, min_length, totals: Totals() }
}

pub fn Trimmer.take_totals(edit self) -> Totals { replace(edit @totals, Totals()) }

pub fn Trimmer.add_totals(edit self, more: Totals) { @totals.add(more) }

pub fn Trimmer.count_malformed(edit self) {
  claim @totals.reads == old @totals.reads + 1 and @totals.malformed == old @totals.malformed + 1
  claim @totals.kept == old @totals.kept

  @totals.add_malformed()
}

// Returns the piece of the read that was kept, if any.
pub fn Trimmer.trim(edit self, original: Read, edit output: List<u8>) -> Piece? {
  // All that's ever written is an unbroken piece of the read, and it's long enough.
  claim if result is some(kept) {
    kept.end <= original.letters.size
      and kept.end - kept.start >= old @min_length
      and output == old output + reads.written(original, kept.start, kept.end)
  } else {
    output == old output
  }

  // Each read is counted once, and as kept only if it was written.
  claim @totals.reads == old @totals.reads + 1
  claim @totals.kept == old @totals.kept + Int(result is not none)
  claim @totals.malformed == old @totals.malformed

  // Adapters come first, since cutting off an unreliable end could leave too little of one to
  // match.
  cut = @matcher.earliest_match(original.letters)
  piece = piece_to_keep(original.marks, cut, @min_quality, @min_length)
  if piece is some(kept) { original.write(kept, edit output) }

  size = original.letters.size
  @totals.add_well_formed(size, cut < size, piece.map(kept => kept.size()))
  piece
}

// Does what `trim` would for each read of a batch that was gathered from `text`.
pub simd fn Trimmer.trim_batch(edit self, batch: Batch, text: [u8], edit output: List<u8>) {
  var cuts: [Size; max_blocks] = [0; max_blocks]
  @matcher.earliest_matches(batch.letters, batch.places[..batch.count], edit cuts[..batch.count])

  // A read never grows, and only its last block of marks can overshoot.
  var end = output.size
  output.grow_by(text.size, 0)
  edit room = output[..]
  var kept = 0, with_adapter = 0, letters_in = 0, letters_out = 0
  for index, slot in batch.slots[..batch.count] {
    cut = cuts[index] - 64 * slot.first_block
    piece = reliable_piece_in(batch, slot, cut, @min_quality)

    // Whether a read is kept is hard to predict, so it's written anyway, and may be overwritten.
    written = batch.write(slot, piece, text, edit room[end..])
    is_kept = Int(piece.size() >= @min_length)
    end += is_kept * written
    kept += is_kept
    with_adapter += Int(cut < slot.size)
    letters_in += slot.size
    letters_out += is_kept * piece.size()
  }

  output.truncate(end)
  @totals.add_batch(batch.count, kept, with_adapter, letters_in, letters_out)
}

// Usually the first letter is reliable, and so is one of the last 64 before the cut.
inline fn reliable_piece_in(batch: Batch, slot: Slot, cut: LetterCount, minimum: Quality) -> Piece {
  lowest_mark = u8(minimum) + '!'
  start = 64 + 64 * slot.first_block
  last_marks = block_at(batch.marks, start + cut - 64)
  unreliable = masks.bitmask_x64(at => last_marks[at] >= lowest_mark).leading_zeros()
  if unreliable < 64 and batch.marks[start] >= lowest_mark {
    return Piece { start: 0, end: max(cut - unreliable, 0) }
  }

  quality.reliable_piece(batch.marks[start..start + cut], minimum)
}

fn piece_to_keep(marks: [u8], cut: Size, min_quality: Quality, min_length: Length) -> Piece? {
  require cut <= marks.size
  claim if result is some(kept) { quality.is_reliable_piece(kept, marks[..cut], min_quality) }

  // A read is never dropped if a long enough piece before the cut has reliable ends.
  claim if result is none {
    every first in 0..cut {
      every last in first..cut {
        if marks[first] - 33 >= min_quality and marks[last] - 33 >= min_quality {
          last - first + 1 < min_length
        }
      }
    }
  }

  piece = quality.reliable_piece(marks[..cut], min_quality)
  if piece.size() >= min_length { piece } else { none }
}
