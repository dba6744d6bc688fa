// Finds the earliest adapter in each of several reads. A sieve proposes starts, hundreds at a time,
// and each one that it lets through is compared with the whole adapter, 64 letters at a time.
import masks
import ./adapters { Adapter }
import ./layouts { Block }
import ./reads { Piece }
import ./sieves { Row, Sieve, Word, row_words, word_step }

part proofs/matcher

// How many words are sieved before their candidates are looked at.
const round_words = 64

type WordCount = Int where 0 <= it <= round_words

// An adapter, in the form that it's compared in.
data Pattern { adapter: Adapter, blocks: List<Block> }

// Stretches of 64 letters, which may come from several reads.
data Words {
  low: [u64; round_words] = [0; round_words],     // bit 1 of each letter
  high: [u64; round_words] = [0; round_words],    // bit 2
  left: [u64; round_words] = [0; round_words],    // the read's letters from the word's first on
  owner: [Size; round_words] = [0; round_words],  // which read it is
  candidates: [u64; round_words] = [0; round_words],
}

fn Pattern.new(adapter: Adapter) -> Pattern {
  claim result.is_for(adapter)

  var blocks = List.filled(adapter.sequence.size.ceil_div(64), [u8(0); 64])
  for at, letter in adapter.sequence.bytes { blocks[at / 64][at % 64] = letter.lower_ascii() }

  Pattern { adapter, blocks }
}

pub type Matcher {
  pub readonly wanted: ProofOnly<List<Adapter>>,
  patterns: List<Pattern>,
  sieves: List<Sieve>,
  words: Words = Words {},
}
  claim are_patterns_for(@patterns, @wanted) and are_sieves_for(@sieves, @wanted)

pub fn Matcher.new(wanted: [Adapter]) -> Matcher {
  claim result.wanted == wanted

  Matcher {
    wanted: proof_only(wanted),
    patterns: wanted.map(adapter => Pattern(adapter)),
    sieves: wanted.map(adapter => Sieve(adapter)),
  }
}

// Returns where the earliest match of any adapter starts, or the read's size if there's none.
pub fn Matcher.earliest_match(edit self, letters: [u8]) -> Size {
  claim result == adapters.earliest_match(@wanted, letters) and @wanted == old @wanted

  var cuts: [Size; 1] = [0]
  @earliest_matches(letters, [Piece { start: 0, end: letters.size }], edit cuts)
  cuts[0]
}

// Does the same for several reads, each of which is a piece of `letters`. The cuts count from the
// start of `letters`.
pub fn Matcher.earliest_matches(edit self, letters: [u8], reads: [Piece], edit cuts: [Size]) {
  require cuts.size == reads.size
  proved require are_within(reads, letters)
  claim @wanted == old @wanted
  claim every owner, piece in reads {
    cuts[owner] == piece.start + adapters.earliest_match(@wanted, letters[piece.start..piece.end])
  }

  spec search = Search { wanted: @wanted, letters, reads }
  for owner, piece in reads { cuts[owner] = piece.end }

  var next = Cursor { owner: if @patterns.is_empty() { reads.size } else { 0 }, at: 0 }
  while next.owner < reads.size {
    invariant every owner in 0..reads.size {
      every start in reads[owner].start..cuts[owner] {
        if next.is_past(reads, owner, start) { not search.matches(owner, start) }
      }
    }

    count = @words.load(letters, reads, edit next)
    with_candidates = @words.sift(count, @sieves)
    prove every word in 0..count {
      every bit in 0..sieves.start_count(@words.left[word]) {
        if search.matches(@words.owner[word], @words.start(word, reads) + bit) {
          has_bit(with_candidates, word) and has_bit(@words.candidates[word], bit)
        }
      }
    } by {
      some_sieve_admits(search, @sieves, @words, word, bit)
    }

    @words.confirm(with_candidates, @patterns, letters, reads, edit cuts, @wanted)
  }

  prove every owner, piece in reads {
    cuts[owner] == piece.start + adapters.earliest_match(@wanted, letters[piece.start..piece.end])
  } by {
    first_match_is_earliest(search, owner, cuts[owner])
  }
}

// The next word to load, which is `at` letters into a read.
data Cursor { owner: Size, at: Size }

// Returns how many words it loaded.
simd fn Words.load(edit self, letters: [u8], reads: [Piece], edit next: Cursor) -> WordCount {
  proved require are_within(reads, letters) and next.is_in(reads)
  claim next.is_in(reads)
  claim every word in 0..result { @is_loaded(word, letters, reads) }
  claim @cover(result, reads, old next, next.owner, next.at)

  var count: WordCount = 0, skipped = next.at
  for owner in next.owner..reads.size {
    // The words so far cover the reads from the cursor up to this one.
    invariant @cover(count, reads, next, owner, skipped)

    piece = reads[owner]
    var at = piece.start + skipped
    skipped = 0
    loop {
      invariant @cover(count, reads, next, owner, at - piece.start)

      if count == round_words {
        next = Cursor { owner, at: at - piece.start }
        return count
      }

      block = padded_block(letters, at)
      left = piece.end - at
      @low[count] = masks.bitmask_x64(lane => block[lane] & 2 != 0)
      @high[count] = masks.bitmask_x64(lane => block[lane] & 4 != 0)
      @left[count] = u64(left)
      @owner[count] = owner
      count += 1
      if left <= 64 { break }
      at += word_step
    }
  }

  next = Cursor { owner: reads.size, at: 0 }
  count
}

// Finds the candidates in the first `count` words, and returns a bit for each word that has any.
simd fn Words.sift(edit self, count: WordCount, wanted: [Sieve]) -> u64 {
  claim @low == old @low and @high == old @high and @left == old @left and @owner == old @owner
  claim every word in count..64 { not has_bit(result, word) }
  claim every word in 0..count {
    has_admitted(@candidates[word], wanted, @word(word))
      and (@candidates[word] == 0 or has_bit(result, word))
  }

  var planes = sieves.blank_planes(), with_candidates = u64(0)
  for row in 0..count.ceil_div(row_words) {
    // No match in the earlier rows has been ruled out.
    invariant every word in 0..row * row_words {
      has_admitted(@candidates[word], wanted, @word(word))
        and (@candidates[word] == 0 or has_bit(with_candidates, word))
    }

    first = row * row_words
    found =
      sift_row(row_at(@low, first), row_at(@high, first), row_at(@left, first), wanted, edit planes)
    @candidates[first..first + row_words].copy_from(found)
    note_nonzero(edit with_candidates, first, found)
  }

  first_bits(with_candidates, count)
}

inline fn sift_row(
  low: Row,
  high: Row,
  left: Row,
  wanted: [Sieve],
  edit planes: sieves.Planes,
) -> Row {
  proved require sieves.has_blank_plane(planes)
  claim sieves.has_blank_plane(planes)
  claim every lane in 0..row_words {
    has_admitted(result[lane], wanted, word_of(low, high, left, lane))
  }

  ends = sieves.fill_planes(low, high, left, edit planes)
  var found = [u64(0); row_words]
  for done, sieve in wanted {
    // Each match of the earlier adapters is a candidate.
    invariant every lane in 0..row_words {
      has_admitted(found[lane], wanted[..done], word_of(low, high, left, lane))
    }

    passed = sieve.candidates(planes, ends)
    prove every lane in 0..row_words {
      every start in 0..64 {
        if sieve.admits(word_of(low, high, left, lane), start) or has_bit(found[lane], start) {
          has_bit(found[lane] | passed[lane], start)
        }
      }
    } by {
      if sieve.admits(word_of(low, high, left, lane), start) {
        sieves.admitted_start_passes(
          sieve,
          planes,
          ends,
          lane,
          word_of(low, high, left, lane),
          start,
        )
      }
    }

    for lane in 0..row_words { found[lane] |= passed[lane] }
  }

  found
}

// Sets a bit, from `first` on, for each word of the row that isn't 0.
inline fn note_nonzero(edit bits: u64, first: Size, row: Row) {
  proved require first + row_words <= 64
  claim every at in 0..64 {
    if has_bit(old bits, at) or (first <= at < first + row_words and row[at - first] != 0) {
      has_bit(bits, at)
    }
  }

  var lanes = u64(0)
  for lane in 0..row_words { sieves.set_bit(edit lanes, lane, row[lane] != 0) }

  bits |= lanes <<% first
}

// Moves each read's cut back to the first candidate in each of its words that's a match.
simd fn Words.confirm(
  self,
  with_candidates: u64,
  patterns: [Pattern],
  letters: [u8],
  reads: [Piece],
  edit cuts: [Size],
  wanted: ProofOnly<List<Adapter>>,
) {
  spec search = Search { wanted, letters, reads }
  proved require are_patterns_for(patterns, wanted) and search.are_matches_or_ends(cuts)
  proved require every word in 0..64 {
    if has_bit(with_candidates, word) { @is_loaded(word, letters, reads) }
  }

  claim search.are_matches_or_ends(cuts)
  claim every owner in 0..cuts.size { cuts[owner] <= (old cuts)[owner] }
  claim every word in 0..64 {
    if has_bit(with_candidates, word) { @is_confirmed(word, search, cuts) }
  }

  var words = with_candidates
  while words != 0 {
    invariant every i in 0..64 {
      if has_bit(words, i) {
        has_bit(with_candidates, i)
      } else if has_bit(with_candidates, i) {
        @is_confirmed(i, search, cuts)
      } else {
        true
      }
    }

    word = masks.first_set_bit(words)
    words = masks.clear_first_set_bit(words)
    owner = @owner[word]
    end = reads[owner].end
    if first_match(@candidates[word], patterns, letters, end - Int(@left[word]), end, wanted)
        is some(start) {
      cuts[owner] = min(cuts[owner], start)
    }
  }
}

// Each bit of `candidates` is a start that counts from `first`, in a read that runs to `end`.
inline fn first_match(
  candidates: u64,
  patterns: [Pattern],
  letters: [u8],
  first: Int,
  end: Size,
  wanted: ProofOnly<List<Adapter>>,
) -> Size? {
  proved require are_patterns_for(patterns, wanted) and end <= letters.size
  claim if result is some(start) { first <= start and matches_at(wanted, letters, start, end) }
  claim every bit in 0..64 {
    if has_bit(candidates, bit) and matches_at(wanted, letters, first + bit, end) {
      result is some(start) and start <= first + bit
    }
  }

  var starts = candidates
  while starts != 0 {
    invariant every bit in 0..64 {
      if has_bit(candidates, bit) and matches_at(wanted, letters, first + bit, end) {
        has_bit(starts, bit)
      }
    }

    start = first + masks.first_set_bit(starts)
    if any_matches(patterns, letters, start, end, wanted) { return start }
    starts = masks.clear_first_set_bit(starts)
  }

  none
}

inline fn any_matches(
  patterns: [Pattern],
  letters: [u8],
  start: Size,
  end: Size,
  wanted: ProofOnly<List<Adapter>>,
) -> Bool {
  proved require are_patterns_for(patterns, wanted) and end <= letters.size
  claim result == matches_at(wanted, letters, start, end)

  for pattern in patterns {
    if pattern.matches(letters, start, end) { return true }
  }

  false
}

inline fn Pattern.matches(self, letters: [u8], start: Size, end: Size) -> Bool {
  proved require @is_for(@adapter) and end <= letters.size
  claim result == (start < end and @adapter.matches(letters[start..end]))

  spec rest = letters[min(start, end)..end]
  size = @adapter.sequence.size
  overlap = min(size, end - start)
  var mismatches = 0, done = 0
  while done < overlap and mismatches <= @adapter.mismatches {
    invariant done >= 0
      and done % 64 == 0
      and mismatches == @adapter.wrong_count(rest, min(done, overlap))

    block = padded_block(letters, start + done)
    wanted = @blocks[done / 64]
    differing = masks.bitmask_x64(lane => (block[lane] | 0x20) != wanted[lane])
    wrong = first_bits(differing, overlap - done)
    prove every lane in 0..64 { has_bit(wrong, lane) == @adapter.is_wrong(rest, done + lane) } by {
      if done + lane < overlap { one_bit_lowers(block[lane], @adapter, done + lane) }
    }

    proof counts_wrong_letters(wrong, @adapter, rest, done)
    mismatches += wrong.count_ones()
    done += 64
  }

  proof adapters.wrong_count_grows(@adapter, rest, min(done, overlap), overlap)
  overlap >= @adapter.min_overlap and mismatches * size <= @adapter.mismatches * overlap
}

inline fn first_bits(word: u64, count: Size) -> u64 {
  claim every at in 0..64 { has_bit(result, at) == (at < count and has_bit(word, at)) }

  word & (if count < 64 { (u64(1) << count) - 1 } else { u64.max_value() })
}

inline fn row_at(words: [u64], first: Size) -> Row {
  var row = [u64(0); row_words]
  row.copy_from(words[first..first + row_words])
  row
}

inline fn padded_block(bytes: [u8], at: Size) -> Block {
  claim every lane in 0..min(64, bytes.size - at) { result[lane] == bytes[at + lane] }

  if at + 64 <= bytes.size { return layouts.block_at(bytes, at) }

  var block = [u8(0); 64]
  block[..bytes.size - at].copy_from(bytes[at..])
  block
}
