// Bit-parallel search for adapters, which tries 256 starting positions at once.
//
// A read is first turned into planes, which have one bit for each position: for each of A, C, G and
// T, whether the read has some other letter there. Shifting the plane for an adapter's nth letter
// by n then gives that letter's mismatches for every start. They're added up in counters that are
// sliced the same way, with a row for each binary digit, and a start is ruled out when its counter
// overflows.
//
// A start near the read's end has a smaller allowance. A fifth plane marks the positions past the
// end, and is used to charge such a start for each mismatch that its overlap is too short to earn.
import masks
import ./adapters { Adapter }

const bases = "acgt"
const past_end = 4  // the plane after those of the bases
const all_ones = u64.max_value()
const row_words = 4
const row_bits = 64 * row_words

type Plane = Int where 0 <= it <= past_end
type Row = [u64; row_words]

// Stands for one bit of a plane, `offset` positions after a start. If it's set, it's a mismatch.
data Probe { plane: Plane, offset: Size }

// An adapter, in the form that the search uses.
data Pattern { probes: List<Probe>, allowance: u8, too_little_overlap: Probe }

fn Pattern.new(adapter: Adapter) -> Pattern {
  // The charges come first, so that they help to end the search early.
  var probes = List<Probe>()
  for offset in 0..adapter.sequence.size {
    if adapter.allowance(offset + 1) > adapter.allowance(offset) {
      probes.push(Probe { plane: past_end, offset })
    }
  }

  for offset, letter in adapter.sequence.bytes {
    plane = bases.find(letter.lower_ascii()) else panic("a Sequence has only bases")
    probes.push(Probe { plane, offset })
  }

  too_little_overlap = Probe { plane: past_end, offset: adapter.min_overlap - 1 }
  Pattern { probes, allowance: adapter.mismatches, too_little_overlap }
}

pub type Matcher {
  patterns: List<Pattern>,
  spare_words: Size,  // how far a probe can reach beyond the last row of starts
  planes: Planes,     // scratch space, which is reused for each read
}

pub fn Matcher.new(adapters: [Adapter]) -> Matcher {
  longest = adapters.map(adapter => adapter.sequence.size).max() else 0
  Matcher {
    patterns: adapters.map(adapter => Pattern(adapter)),
    spare_words: longest.ceil_div(64),
    planes: Planes { words: [[], [], [], [], []] },
  }
}

// Returns where the earliest match of any adapter starts, or the read's size if there's none.
pub simd fn Matcher.earliest_match(edit self, letters: [u8]) -> Size {
  claim result <= letters.size

  if @patterns.is_empty() { return letters.size }
  @planes.load(letters, letters.size.ceil_div(row_bits) * row_words + @spare_words)

  var earliest = letters.size, first_word: Size = 0
  while first_word * 64 < earliest {
    for pattern in @patterns {
      found = if pattern.allowance < 4 {
        @planes.first_match<2>(pattern, first_word)
      } else {
        @planes.first_match<8>(pattern, first_word)
      }

      if found is some(start) { earliest = min(earliest, start) }
    }

    first_word += row_words
  }

  earliest
}

type Planes { words: [List<u64>; past_end + 1] }

// Fills in the first `word_count` words of each plane.
inline fn Planes.load(edit self, letters: [u8], word_count: Size) {
  if @words[0].size < word_count {
    for edit plane in @words { plane.grow_to(word_count, 0) }
  }

  whole_words = letters.size / 64
  for word in 0..whole_words {
    @load_word(word, letters[word * 64..word * 64 + 64], all_ones)
  }

  rest = letters[whole_words * 64..]
  var padded = [u8(0); 64]
  padded[..rest.size].copy_from(rest)
  @load_word(whole_words, padded, (u64(1) << rest.size) - 1)

  for word in whole_words + 1..word_count {
    for plane in 0..past_end { @words[plane][word] = 0 }
    @words[past_end][word] = all_ones
  }
}

// `in_read` has a bit for each of the 64 letters that isn't padding.
inline fn Planes.load_word(edit self, word: Size, letters: [u8], in_read: u64) {
  require letters.size == 64

  for plane in 0..past_end {
    same = masks.bitmask_x64(at => (letters[at] | 0x20) == bases[plane])
    @words[plane][word] = ~same & in_read
  }

  @words[past_end][word] = ~in_read
}

// Returns the probe's bit for each start in a row.
inline fn Planes.row(self, probe: Probe, first_word: Size) -> Row {
  from = first_word + probe.offset / 64
  shift = probe.offset % 64
  words = @words[probe.plane][from..from + row_words + 1]

  // The second word is shifted in two steps, since a shift by 64 isn't allowed.
  var row = [u64(0); row_words]
  for lane in 0..row_words {
    row[lane] = (words[lane] >> shift) | ((words[lane + 1] <<% 1) <<% (63 - shift))
  }

  row
}

// Returns the first start in a row at which the pattern matches.
inline fn Planes.first_match<digits>(self, pattern: Pattern, first_word: Size) -> Size? {
  require Int(pattern.allowance) < 1 << digits

  // Each counter begins as the allowance's complement, so one mismatch too many overflows it.
  var counters = [[u64(0); row_words]; digits]
  for digit in 0..digits {
    is_set = (pattern.allowance >> digit) & 1 == 0
    for lane in 0..row_words {
      counters[digit][lane] = if is_set { all_ones } else { 0 }
    }
  }

  var ruled_out = @row(pattern.too_little_overlap, first_word)
  for probe in pattern.probes {
    var carry = @row(probe, first_word)
    for digit in 0..digits {
      for lane in 0..row_words {
        before = counters[digit][lane]
        counters[digit][lane] = before ^ carry[lane]
        carry[lane] &= before
      }
    }

    var common = all_ones
    for lane in 0..row_words {
      ruled_out[lane] |= carry[lane]
      common &= ruled_out[lane]
    }

    if common == all_ones { return none }
  }

  for lane in 0..row_words {
    matches = ~ruled_out[lane]
    if matches != 0 { return (first_word + lane) * 64 + matches.trailing_zeros() }
  }

  none
}
