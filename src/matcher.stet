// Finds the earliest adapter in each of several reads. A sieve proposes starts, hundreds at a time,
// and each one that it lets through is compared with the whole adapter, 64 letters at a time.
import masks
import ./adapters { Adapter }
import ./layouts { Block }
import ./reads { Piece }
import ./sieves { Row, Sieve, row_words, word_step }

// How many words are sieved before their candidates are looked at.
const round_words = 64

type WordCount = Int where 0 <= it <= round_words

// An adapter, in the form that it's compared in.
data Pattern { adapter: Adapter, blocks: List<Block> }

// Stretches of 64 letters, which may come from several reads.
data Words {
  low: [u64; round_words] = [0; round_words],     // bit 1 of each letter
  high: [u64; round_words] = [0; round_words],    // bit 2
  left: [u64; round_words] = [0; round_words],    // the read's letters from the word's first on
  owner: [Size; round_words] = [0; round_words],  // which read it is
  candidates: [u64; round_words] = [0; round_words],
}

pub type Matcher { patterns: List<Pattern>, sieves: List<Sieve>, words: Words = Words {} }

pub fn Matcher.new(adapters: [Adapter]) -> Matcher {
  Matcher {
    patterns: adapters.map(adapter => Pattern {
      adapter,
      blocks: adapter.sequence.bytes.lower_ascii().chunks(64).map(chunk => padded_block(chunk, 0)),
    }),
    sieves: adapters.map(adapter => Sieve(adapter)),
  }
}

// Returns where the earliest match of any adapter starts, or the read's size if there's none.
pub fn Matcher.earliest_match(edit self, letters: [u8]) -> Size {
  claim result <= letters.size

  var cuts: [Size; 1] = [0]
  @earliest_matches(letters, [Piece { start: 0, end: letters.size }], edit cuts)
  cuts[0]
}

// Does the same for several reads, each of which is a piece of `letters`. The cuts count from the
// start of `letters`.
pub fn Matcher.earliest_matches(edit self, letters: [u8], reads: [Piece], edit cuts: [Size]) {
  require cuts.size == reads.size

  for owner, piece in reads { cuts[owner] = piece.end }
  if @patterns.is_empty() { return }

  var next = Cursor { owner: 0, at: 0 }
  while next.owner < reads.size {
    count = @words.load(letters, reads, edit next)
    with_candidates = @words.sift(count, @sieves)
    @words.confirm(with_candidates, @patterns, letters, reads, edit cuts)
  }
}

// The next word to load, which is `at` letters into a read.
data Cursor { owner: Size, at: Size }

// Returns how many words it loaded.
simd fn Words.load(edit self, letters: [u8], reads: [Piece], edit next: Cursor) -> WordCount {
  var count: WordCount = 0, skipped = next.at
  for owner in next.owner..reads.size {
    piece = reads[owner]
    var at = piece.start + skipped
    skipped = 0
    loop {
      if count == round_words {
        next = Cursor { owner, at: at - piece.start }
        return count
      }

      block = padded_block(letters, at)
      left = piece.end - at
      @low[count] = masks.bitmask_x64(lane => block[lane] & 2 != 0)
      @high[count] = masks.bitmask_x64(lane => block[lane] & 4 != 0)
      @left[count] = u64(left)
      @owner[count] = owner
      count += 1
      if left <= 64 { break }
      at += word_step
    }
  }

  next = Cursor { owner: reads.size, at: 0 }
  count
}

// Finds the candidates in the first `count` words, and returns a bit for each word that has any.
simd fn Words.sift(edit self, count: WordCount, wanted: [Sieve]) -> u64 {
  var planes = sieves.blank_planes(), with_candidates = u64(0)
  for row in 0..count.ceil_div(row_words) {
    first = row * row_words
    ends = sieves.fill_planes(
      row_at(@low, first),
      row_at(@high, first),
      row_at(@left, first),
      edit planes,
    )
    var found = [u64(0); row_words], lanes = u64(0)
    for sieve in wanted {
      passed = sieve.candidates(planes, ends)
      for lane in 0..row_words { found[lane] |= passed[lane] }
    }

    @candidates[first..first + row_words].copy_from(found)
    for lane in 0..row_words {
      lanes |= if found[lane] != 0 { u64(1) << lane } else { 0 }
    }

    with_candidates |= lanes <<% first
  }

  with_candidates & first_bits(count)
}

// Moves each read's cut back to the first candidate in each of its words that's a match.
simd fn Words.confirm(
  self,
  with_candidates: u64,
  patterns: [Pattern],
  letters: [u8],
  reads: [Piece],
  edit cuts: [Size],
) {
  var words = with_candidates
  while words != 0 {
    word = masks.first_set_bit(words)
    words = masks.clear_first_set_bit(words)
    owner = @owner[word]
    end = reads[owner].end
    var starts = @candidates[word]
    while starts != 0 {
      start = end - Int(@left[word]) + masks.first_set_bit(starts)
      if any_matches(patterns, letters, start, end - start) {
        cuts[owner] = min(cuts[owner], start)
        break
      }

      starts = masks.clear_first_set_bit(starts)
    }
  }
}

inline fn any_matches(patterns: [Pattern], letters: [u8], start: Size, left: Int) -> Bool {
  for pattern in patterns {
    size = pattern.adapter.sequence.size
    overlap = min(size, left)
    var mismatches = 0, done = 0
    while done < overlap and mismatches <= pattern.adapter.mismatches {
      block = padded_block(letters, start + done)
      wanted = pattern.blocks[done / 64]
      differing = masks.bitmask_x64(lane => (block[lane] | 0x20) != wanted[lane])
      mismatches += (differing & first_bits(overlap - done)).count_ones()
      done += 64
    }

    if overlap >= pattern.adapter.min_overlap
        and mismatches * size <= pattern.adapter.mismatches * overlap {
      return true
    }
  }

  false
}

inline fn first_bits(count: Size) -> u64 {
  if count < 64 { (u64(1) << count) - 1 } else { u64.max_value() }
}

inline fn row_at(words: [u64], first: Size) -> Row {
  var row = [u64(0); row_words]
  row.copy_from(words[first..first + row_words])
  row
}

inline fn padded_block(bytes: [u8], at: Size) -> Block {
  if at + 64 <= bytes.size { return layouts.block_at(bytes, at) }

  var block = [u8(0); 64]
  block[..bytes.size - at].copy_from(bytes[at..])
  block
}
