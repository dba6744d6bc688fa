// Decides what becomes of each read, writes what's kept, and counts it.
import masks
import ./adapters { Adapter }
import ./batches { Batch, Kept, Position, max_reads }
import ./layouts { block_size }
import ./matcher { Matcher }
import ./outputs { Output }
import ./quality { Quality }
import ./reads { Piece, Read }
import ./rules { Rules }
import ./totals { Counts, Totals }

pub type Length = Int where it >= 1
pub type FrontLength = Int where it >= 0

pub type Trimmer {
  matcher: Matcher,
  cut_front: FrontLength,
  min_quality: Quality,
  min_length: Length,
  pub readonly totals: Totals,

  // For each read of the last batch, or 0 if it was dropped.
  pub readonly letters_kept: [Size; max_reads] = [0; max_reads],

  // Scratch space for a batch.
  cuts: [Size; max_reads] = [0; max_reads],
  pieces: [Kept; max_reads] = [Kept { index: 0, start: 0, size: 0 }; max_reads],
}
  claim every method { @rules() == (old self).rules() }

pub spec fn Trimmer.rules(self) -> Rules {
  Rules {
    wanted: @matcher.wanted,
    cut_front: @cut_front,
    min_quality: @min_quality,
    min_length: @min_length,
  }
}

pub fn Trimmer.new(
  wanted: [Adapter],
  cut_front: FrontLength,
  min_quality: Quality,
  min_length: Length,
) -> Trimmer {
  claim result.rules() == Rules { wanted, cut_front, min_quality, min_length }
  claim result.totals.counts() == Counts {}

  Trimmer { matcher: Matcher(wanted), cut_front, min_quality, min_length, totals: Totals() }
}

pub fn Trimmer.take_totals(edit self) -> Totals { replace(edit @totals, Totals()) }

pub fn Trimmer.add_totals(edit self, more: Totals) { @totals.add(more) }

pub fn Trimmer.count_malformed(edit self) {
  claim @totals.counts() == (old @totals).counts().plus(Counts { reads: 1, malformed: 1 })

  @totals.add_malformed()
}

// Returns the piece of the read that was kept, if any.
pub fn Trimmer.trim(edit self, given: Read, edit output: Output) -> Piece? {
  claim output.bytes() == (old output).bytes() + @rules().output_for(given.original())
  claim @totals.counts() == (old @totals).counts().plus(@rules().counts_for(given.original()))
  claim (result?.size() else 0) == @rules().counts_for(given.original()).letters_out

  // All that's ever written is an unbroken piece of the read, and it's long enough.
  claim if result is some(kept) {
    kept.end <= given.letters.size
      and kept.end - kept.start >= old @min_length
      and output.bytes()
        == (old output).bytes() + reads.written(given.original(), kept.start, kept.end)
  } else {
    output.bytes() == (old output).bytes()
  }

  // Adapters come first, since cutting off the front or an unreliable end could leave too little of
  // one to match.
  cut = @matcher.earliest_match(given.letters)
  piece = piece_to_keep(given.marks, min(@cut_front, cut), cut, @min_quality, @min_length)
  if piece is some(kept) { given.write(kept, edit output) }

  size = given.letters.size
  @totals.add_well_formed(size, cut < size, piece.map(kept => kept.size()))
  piece
}

// Does what `trim` would for each read of a batch that was gathered from `text`.
pub simd fn Trimmer.trim_batch(edit self, batch: Batch, text: [u8], edit output: Output) {
  spec originals = batch.originals(text, batch.count)
  proved require batch.is_from(text)
  claim output.bytes() == (old output).bytes() + @rules().output(originals)
  claim @totals.counts() == (old @totals).counts().plus(@rules().counts(originals))
  claim every index in 0..batch.count {
    @letters_kept[index] == @rules().counts_for(batch.original(index, text)).letters_out
  }

  places = batch.places[..batch.count]
  @matcher.earliest_matches(batch.letters, places, edit @cuts[..batch.count])

  spec followed = @rules()
  var kept: Size = 0, with_adapter: Size = 0, letters_out: Size = 0
  for index, place in places {
    invariant batch.written(@pieces[..kept], text) == followed.output(batch.originals(text, index))
    invariant followed.counts(batch.originals(text, index)) == Counts {
      reads: index,
      kept,
      dropped: index - kept,
      with_adapter,
      letters_in: batch.places[..index].sum(each => each.end - each.start),
      letters_out,
    }

    invariant every done in 0..index {
      @letters_kept[done] == followed.counts_for(batch.original(done, text)).letters_out
    }

    cut = @cuts[index]
    front = min(@cut_front, cut - place.start)
    piece = reliable_piece_in(batch, place.start + front, cut, @min_quality)

    // Whether a read is kept is hard to predict, so it's listed anyway, and may be overwritten.
    @pieces[kept] = Kept { index: u8(index), start: piece.start, size: piece.size() }
    proof piece_follows_rules(followed, batch, text, cut, @pieces[kept])
    is_kept = piece.size() >= @min_length
    kept += Int(is_kept)
    @letters_kept[index] = Int(is_kept) * piece.size()
    letters_out += @letters_kept[index]
    with_adapter += Int(cut < place.end)
  }

  // A read is never longer than the text that it came from.
  output.add_with(
    text.size + batches.overshoot,
    (edit room) => batch.write(@pieces[..kept], text, edit room),
  )
  @totals.add_batch(batch.count, kept, with_adapter, batch.letter_count, letters_out)
}

proof fn piece_follows_rules(followed: Rules, batch: Batch, text: [u8], cut: Int, piece: Kept) {
  place = batch.places[piece.index]
  original = batch.original(piece.index, text)
  start = place.start + followed.front(original)
  is_kept = piece.size >= followed.min_length

  require batch.is_from(text), piece.index < batch.count, followed.min_length >= 1
  require cut == place.start + followed.cut(original), start <= piece.start
  require quality.is_reliable_piece(
    Piece { start: piece.start - start, end: piece.start + piece.size - start },
    batch.marks()[start..cut],
    followed.min_quality,
  )

  claim followed.output_for(original) == if is_kept { batch.written_for(piece, text) } else { [] }
  claim followed.counts_for(original) == Counts {
    reads: 1,
    kept: Int(is_kept),
    dropped: Int(not is_kept),
    with_adapter: Int(cut < place.end),
    letters_in: place.end - place.start,
    letters_out: if is_kept { piece.size } else { 0 },
  }
}

// Usually the first letter is reliable, and so is one in the last block before the cut. The
// positions are in the batch.
inline fn reliable_piece_in(batch: Batch, start: Size, cut: Position, minimum: Quality) -> Piece {
  require start <= cut
  claim start <= result.start
    and quality.is_reliable_piece(
      Piece { start: result.start - start, end: result.end - start },
      batch.marks()[start..cut],
      minimum,
    )

  lowest_mark = u8(minimum) + '!'
  last_marks = batch.marks_before(cut)
  unreliable = masks.bitmask_x64(at => last_marks[at] >= lowest_mark).leading_zeros()
  if unreliable < block_size and batch.marks()[start] >= lowest_mark {
    return Piece { start, end: max(cut - unreliable, start) }
  }

  piece = quality.reliable_piece(batch.marks()[start..cut], minimum)
  Piece { start: start + piece.start, end: start + piece.end }
}

fn piece_to_keep(
  marks: [u8],
  front: Size,
  cut: Size,
  min_quality: Quality,
  min_length: Length,
) -> Piece? {
  require front <= cut <= marks.size

  spec start = front + quality.reliable_start(marks[front..cut], min_quality)
  spec end = front + quality.reliable_end(marks[front..cut], min_quality)
  claim (result is not none) == (end - start >= min_length)
  claim if result is some(kept) { kept.start == start and kept.end == end }

  piece = quality.reliable_piece(marks[front..cut], min_quality)
  if piece.size() < min_length { return none }
  Piece { start: front + piece.start, end: front + piece.end }
}
