// Bit-parallel search for adapters, which tries 512 starting positions at once.
//
// Letters are first turned into planes, which have one bit for each position: for each of A, C, G
// and T, whether the read has some other letter there. Shifting the plane for an adapter's nth
// letter by n then gives that letter's mismatches for every start. They're added up in counters
// that are sliced the same way, with a row for each binary digit, and a start is ruled out when its
// counter overflows.
//
// A start near the read's end has a smaller allowance. So each base has a second, strict plane, in
// which the positions past the end are mismatches too. It's used for each letter of an adapter that
// raises the allowance, and so takes back what a short overlap hasn't earned.
//
// Each word of 64 positions knows how much of its read is left, so a row can span several reads.
import masks
import ./adapters { Adapter }
import ./batches { Batch, max_blocks }
import ./layouts { LetterCount, block_at }

const bases = "actg"  // in the order of their bits 2 and 1
const all_ones = u64.max_value()
const row_words = 8

// After the four bases' planes come their strict ones, and then one that has no mismatches.
const strict = 4
const blank = 8

type Plane = u8 where it <= blank
type Row = [u64; row_words]
type Planes = [Row; blank + 1]

// The planes for up to 64 letters of an adapter. They're probed four at a time.
data Segment { planes: [Plane; 64], size: Size }

// An adapter, in the form that the search uses.
data Pattern { segments: List<Segment>, allowance: u8, min_overlap: Size }

fn Pattern.new(adapter: Adapter) -> Pattern {
  var segments = List<Segment>()
  for offset, letter in adapter.sequence.bytes {
    if offset % 64 == 0 { segments.push(Segment { planes: [blank; 64], size: 0 }) }
    base = bases.find(letter.lower_ascii()) else panic("a Sequence has only bases")
    raises_allowance = adapter.allowance(offset + 1) > adapter.allowance(offset)
    edit segment = segments[offset / 64]
    segment.planes[offset % 64] = u8(if raises_allowance { strict + base } else { base })
    segment.size += 1
  }

  Pattern { segments, allowance: adapter.mismatches, min_overlap: adapter.min_overlap }
}

// Letters, with a word for each 64 of them.
type Words {
  low: List<u64> = [],    // bit 1 of each letter
  high: List<u64> = [],   // bit 2
  other: List<u64> = [],  // whether it isn't A, C, G or T
  left: List<Size> = [],  // how many letters its read has from the start of this word on
}

pub type Matcher {
  patterns: List<Pattern>,

  // The rest is scratch space.
  words: Words = Words {},
  planes: List<Planes>,  // for a row of starts, and for each later word that an adapter can reach
}

pub fn Matcher.new(adapters: [Adapter]) -> Matcher {
  longest = adapters.map(adapter => adapter.sequence.size).max() else 0
  Matcher {
    patterns: adapters.map(adapter => Pattern(adapter)),
    planes: List.filled(longest.ceil_div(64) + 1, [[u64(0); row_words]; blank + 1]),
  }
}

// Returns where the earliest match of any adapter starts, or the read's size if there's none.
pub simd fn Matcher.earliest_match(edit self, letters: [u8]) -> Size {
  tested claim result <= letters.size

  if @patterns.is_empty() { return letters.size }
  word_count = letters.size.ceil_div(64)
  @words.grow_to(word_count + row_words + @planes.size)
  for word in 0..word_count {
    rest = letters[word * 64..]
    var block = [u8(0); 64]
    if rest.size >= 64 { block.copy_from(rest[..64]) } else { block[..rest.size].copy_from(rest) }
    @words.low[word] = masks.bitmask_x64(at => block[at] & 2 != 0)
    @words.high[word] = masks.bitmask_x64(at => block[at] & 4 != 0)
    @words.other[word] = masks.bitmask_x64(at => (block[at] | 0x20) != bases[(block[at] >> 1) & 3])
    @words.left[word] = rest.size
  }

  @words.left[word_count..word_count + row_words].fill(0)
  for first_word in 0..word_count by row_words {
    starts = @matches(first_word)
    for lane in 0..row_words {
      if starts[lane] != 0 {
        return (first_word + lane) * 64 + starts[lane].trailing_zeros()
      }
    }
  }

  letters.size
}

// Does the same for each read of a batch.
pub simd fn Matcher.earliest_matches(
  edit self,
  batch: Batch,
  edit cuts: [LetterCount; max_blocks],
) {
  slots = batch.slots[..batch.count]
  if @patterns.is_empty() {
    for index, slot in slots { cuts[index] = slot.size }
    return
  }

  @words.load(batch, max_blocks + row_words + @planes.size)

  // The extra words are for a read that has no match, and nor has any after it.
  var starts = [u64(0); 2 * max_blocks + 1], has_match = u64(0)
  for first_word in 0..batch.block_count by row_words {
    row = @matches(first_word)
    starts[first_word..first_word + row_words].copy_from(row)
    var lanes = u64(0)
    for lane in 0..row_words {
      lanes |= if row[lane] != 0 { u64(1) << lane } else { 0 }
    }

    has_match |= lanes <<% first_word
  }

  // The next match may be in a later read, and is then past this one's end.
  for index, slot in slots {
    words = (has_match >> slot.first_block).trailing_zeros()
    cuts[index] = min(64 * words + starts[slot.first_block + words].trailing_zeros(), slot.size)
  }
}

inline fn Words.load(edit self, batch: Batch, size: Size) {
  if @left.size < size { @grow_to(size) }

  // Of the letters that a batch can have, only N has bit 3.
  for word in 0..batch.block_count {
    block = block_at(batch.letters, 64 * word)
    @low[word] = masks.bitmask_x64(at => block[at] & 2 != 0)
    @high[word] = masks.bitmask_x64(at => block[at] & 4 != 0)
    @other[word] = masks.bitmask_x64(at => block[at] & 8 != 0)
  }

  for slot in batch.slots[..batch.count] {
    for word in 0..slot.size.ceil_div(64) { @left[slot.first_block + word] = slot.size - 64 * word }
  }

  @left[batch.block_count..batch.block_count + row_words].fill(0)
}

fn Words.grow_to(edit self, size: Size) {
  @low.grow_to(size, 0)
  @high.grow_to(size, 0)
  @other.grow_to(size, 0)
  @left.grow_to(size, 0)
}

// Returns a bit for each start in a row at which some adapter matches.
inline fn Matcher.matches(edit self, first_word: Size) -> Row {
  left = row_at(@words.left, first_word)
  for distance in 0..@planes.size {
    @words.fill_planes(first_word + distance, past_end(left, 64 * distance), edit @planes[distance])
  }

  var found = [u64(0); row_words]
  for pattern in @patterns {
    too_late = past_end(left, pattern.min_overlap - 1)
    ruled_out = if pattern.allowance < 4 {
      pattern.rule_out<2>(@planes, too_late)
    } else {
      pattern.rule_out<8>(@planes, too_late)
    }

    for lane in 0..row_words { found[lane] |= ~ruled_out[lane] }
  }

  found
}

inline fn row_at<T: Plain>(items: [T], first: Size) -> [T; row_words] {
  part = items[first..first + row_words]
  [part[0], part[1], part[2], part[3], part[4], part[5], part[6], part[7]]
}

// Returns a bit for each start whose read has ended `offset` positions later.
inline fn past_end(left: [Size; row_words], offset: Size) -> Row {
  var row = [u64(0); row_words]
  for lane in 0..row_words {
    inside = max(left[lane] - offset, 0)
    row[lane] = if inside < 64 { all_ones <<% (inside & 63) } else { 0 }
  }

  row
}

// Whatever the words hold where `outside` has a bit is ignored. It may be another read's letters.
inline fn Words.fill_planes(self, first_word: Size, outside: Row, edit planes: Planes) {
  low = row_at(@low, first_word)
  high = row_at(@high, first_word)
  other = row_at(@other, first_word)
  for base in 0..4 {
    var differs = [u64(0); row_words]
    for lane in 0..row_words {
      low_differs = if base & 1 == 0 { low[lane] } else { ~low[lane] }
      high_differs = if base & 2 == 0 { high[lane] } else { ~high[lane] }
      differs[lane] = low_differs | high_differs | (other[lane] | outside[lane])
    }

    planes[strict + base] = differs
    for lane in 0..row_words { differs[lane] &= ~outside[lane] }
    planes[base] = differs
  }
}

// Adds the starts that have too many mismatches to those that are already ruled out.
inline fn Pattern.rule_out<digits>(self, planes: [Planes], already: Row) -> Row {
  require Int(@allowance) < 1 << digits

  // Each counter begins as the allowance's complement, so one mismatch too many overflows it.
  var counters = [[u64(0); row_words]; digits], ruled_out = already
  for digit in 0..digits {
    is_set = (@allowance >> digit) & 1 == 0
    for lane in 0..row_words {
      counters[digit][lane] = if is_set { all_ones } else { 0 }
    }
  }

  for distance, segment in @segments {
    if distance > 0 and ruled_out.all(word => word == all_ones) { break }
    near = planes[distance]
    far = planes[distance + 1]
    for group in 0..16 {
      if 4 * group >= segment.size { break }
      first_twos = add_two(
        edit counters[0],
        segment.probe(4 * group, near, far),
        segment.probe(4 * group + 1, near, far),
      )
      second_twos = add_two(
        edit counters[0],
        segment.probe(4 * group + 2, near, far),
        segment.probe(4 * group + 3, near, far),
      )
      var carry = add_two(edit counters[1], first_twos, second_twos)
      for digit in 2..digits { carry = add_two(edit counters[digit], carry, [0; row_words]) }
      for lane in 0..row_words { ruled_out[lane] |= carry[lane] }
    }
  }

  ruled_out
}

// Returns a bit for each start at which the letter at `offset` is a mismatch.
inline fn Segment.probe(self, offset: Int, near: Planes, far: Planes) -> Row {
  require 0 <= offset < 64

  plane = @planes[offset]
  var row = near[plane]
  if offset > 0 {
    for lane in 0..row_words {
      row[lane] = (row[lane] >> offset) | (far[plane][lane] <<% (64 - offset))
    }
  }

  row
}

// Adds two rows of bits to one digit of the counters, and returns the carries.
inline fn add_two(edit digit: Row, first: Row, second: Row) -> Row {
  var carry = [u64(0); row_words]
  for lane in 0..row_words {
    either = first[lane] ^ second[lane]
    carry[lane] = (first[lane] & second[lane]) | (digit[lane] & either)
    digit[lane] ^= either
  }

  carry
}
