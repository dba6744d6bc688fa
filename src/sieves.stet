// A bit-parallel test of an adapter's first 16 letters, which rules out nearly every start that
// isn't a match, and never one that is. It tries the starts of eight words of 64 letters at once.
//
// The letters are first turned into planes, which have one bit for each position: for each of A, C,
// G and T, whether the read has some other letter there. Shifting the plane for an adapter's nth
// letter by n then gives that letter's mismatches for every start. They're added up in counters
// that are sliced the same way, with a row for each binary digit, and a start is ruled out when its
// counter overflows.
//
// It saves work by counting too few. An N passes for a G, and unless the allowance is large, two
// letters share each count.
import ./adapters { Adapter }

const prefix_size = 16
const max_allowance_for_pairs = 4  // with more, too many starts would pass
const all_ones = u64.max_value()

// A read's words overlap, so that each start has its 16 letters in one word. Only a read's last
// word has more starts than this.
pub const word_step = 64 - prefix_size

pub const row_words = 8
pub type Row = [u64; row_words]

// Bits 2 and 1 of a letter give its place here. After their planes comes one with no mismatches.
const bases = "actg"
const blank = 4 * row_words

// The planes are one after another, so that a probe needs no multiplication to find its own.
pub type Planes = [u64; blank + row_words]
type Probe = u8 where it <= blank

pub inline fn blank_planes() -> Planes { [0; blank + row_words] }

// What a row of words has in common for every adapter, besides its planes.
pub data Ends {
  missing: Row,  // how many of the 64 positions are past the read's end
  starts: Row,   // the positions that aren't left to the next word
}

// `low` and `high` have bits 1 and 2 of each letter. `left` is how many letters the read has from
// the word's first on.
pub inline fn fill_planes(low: Row, high: Row, left: Row, edit planes: Planes) -> Ends {
  var missing = [u64(0); row_words], starts = [u64(0); row_words]
  for lane in 0..row_words {
    missing[lane] = 64 - min(left[lane], 64)
    starts[lane] = if left[lane] > 64 { all_ones >> prefix_size } else { all_ones }
  }

  for base in 0..4 {
    for lane in 0..row_words {
      low_differs = if base & 1 == 0 { low[lane] } else { ~low[lane] }
      high_differs = if base & 2 == 0 { high[lane] } else { ~high[lane] }
      planes[base * row_words + lane] =
        (low_differs | high_differs) & (all_ones >> Int(missing[lane] & 63))
    }
  }

  Ends { missing, starts }
}

// The words here have a bit for each start in a word that ends just where its read does.
pub type Sieve {
  probes: [Probe; prefix_size] = [blank; prefix_size],
  counters: [u64; 4] = [0; 4],  // the complement of the allowance, which one too many overflows
  possible: u64 = 0,            // whether there's enough overlap
  counts_pairs: Bool,
}

pub fn Sieve.new(adapter: Adapter) -> Sieve {
  var sieve = Sieve { counts_pairs: adapter.mismatches <= max_allowance_for_pairs }

  // If all of the prefix may be wrong, the probes stay blank, and no counter overflows.
  if adapter.mismatches < prefix_size {
    for offset, letter in adapter.sequence.bytes.first_items(prefix_size) {
      base = bases.find(letter.lower_ascii()) else panic("a Sequence has only bases")
      sieve.probes[offset] = u8(base * row_words)
    }
  }

  size = adapter.sequence.size
  for start in 0..64 {
    // The first bits also serve a word that isn't its read's last, where the overlap may be whole.
    overlap = if start < word_step { size } else { min(64 - start, size) }
    bit = u64(1) << start
    if overlap >= adapter.min_overlap { sieve.possible |= bit }
    for digit in 0..4 {
      if (adapter.allowance(overlap) >> digit) & 1 == 0 { sieve.counters[digit] |= bit }
    }
  }

  sieve
}

// Returns a bit for each start in a row at which the adapter may match.
pub inline fn Sieve.candidates(self, planes: Planes, ends: Ends) -> Row {
  var digits = [
    at_ends(@counters[0], ends),
    at_ends(@counters[1], ends),
    at_ends(@counters[2], ends),
  ]
  overflow = if @counts_pairs {
    @add_eight<2>(0, planes, edit digits)
  } else {
    var eights = at_ends(@counters[3], ends)
    first = @add_eight<1>(0, planes, edit digits)
    second = @add_eight<1>(8, planes, edit digits)
    add_two(edit eights, first, second)
  }

  var passed = at_ends(@possible, ends)
  for lane in 0..row_words { passed[lane] &= ends.starts[lane] & ~overflow[lane] }
  passed
}

// Moves a word's bits so that they end where each lane's read does.
inline fn at_ends(word: u64, ends: Ends) -> Row {
  var row = [u64(0); row_words]
  for lane in 0..row_words { row[lane] = word >> Int(ends.missing[lane] & 63) }
  row
}

// Counts eight groups of `width` letters, from `offset` on, and returns what's carried to the
// eights.
inline fn Sieve.add_eight<width>(self, offset: Int, planes: Planes, edit digits: [Row; 3]) -> Row {
  var groups = [[u64(0); row_words]; 8]
  for group in 0..8 {
    for letter in 0..width {
      shift = offset + group * width + letter
      for lane in 0..row_words {
        groups[group][lane] |= planes[Int(@probes[shift]) + lane] >> shift
      }
    }
  }

  var twos = [[u64(0); row_words]; 4], fours = [[u64(0); row_words]; 2]
  for i in 0..4 {
    twos[i] = add_two(edit digits[0], groups[2 * i], groups[2 * i + 1])
  }

  for i in 0..2 {
    fours[i] = add_two(edit digits[1], twos[2 * i], twos[2 * i + 1])
  }

  add_two(edit digits[2], fours[0], fours[1])
}

// Adds two rows of bits to one digit of the counters, and returns the carries.
inline fn add_two(edit digit: Row, first: Row, second: Row) -> Row {
  var carry = [u64(0); row_words]
  for lane in 0..row_words {
    either = first[lane] ^ second[lane]
    carry[lane] = (first[lane] & second[lane]) | (digit[lane] & either)
    digit[lane] ^= either
  }

  carry
}
