// A bit-parallel test of an adapter's first 16 letters, which rules out nearly every start that
// isn't a match, and never one that is. It tries the starts of eight words of 64 letters at once.
//
// The letters are first turned into planes, which have one bit for each position: for each of A, C,
// G and T, whether the read has some other letter there. Shifting the plane for an adapter's nth
// letter by n then gives that letter's mismatches for every start. They're added up in counters
// that are sliced the same way, with a row for each binary digit, and a start is ruled out when its
// counter overflows.
//
// It saves work by counting too few. An N passes for a G, and unless the allowance is large, two
// letters share each count.
import masks { Lane64 }
import ./adapters { Adapter }

part proofs/sieves

const prefix_size = 16
const max_allowance_for_pairs = 4  // with more, too many starts would pass
const all_ones = u64.max_value()

// A read's words overlap, so that each start has its 16 letters in one word. Only a read's last
// word has more starts than this.
pub const word_step = 64 - prefix_size

pub const row_words = 8
pub type Row = [u64; row_words]

// Bits 2 and 1 of a letter number its plane: A, C, T, G. After those comes one with no mismatches.
const blank = 4 * row_words

// The planes are one after another, so that a probe needs no multiplication to find its own.
pub type Planes = [u64; blank + row_words]
type Probe = u8 where it <= blank

pub inline fn blank_planes() -> Planes { [0; blank + row_words] }

// What a row of words has in common for every adapter, besides its planes.
pub data Ends {
  missing: Row,  // how many of the 64 positions are past the read's end
  starts: Row,   // the positions that aren't left to the next word
}

// `low` and `high` have bits 1 and 2 of each letter. `left` is how many letters the read has from
// the word's first on.
pub inline fn fill_planes(low: Row, high: Row, left: Row, edit planes: Planes) -> Ends {
  proved require has_blank_plane(planes)
  claim has_blank_plane(planes)
  claim every lane in 0..row_words {
    holds_word(planes, result, lane, Word { low: low[lane], high: high[lane], left: left[lane] })
  }

  var missing = [u64(0); row_words], starts = [u64(0); row_words]
  for lane in 0..row_words {
    missing[lane] = 64 - min(left[lane], 64)
    starts[lane] = if left[lane] > 64 { all_ones >> prefix_size } else { all_ones }
  }

  for base in 0..4 {
    invariant every b in 0..base {
      every l in 0..row_words {
        planes[b * row_words + l] == plane(low[l], high[l], missing[l], b)
      }
    }

    for lane in 0..row_words {
      planes[base * row_words + lane] = plane(low[lane], high[lane], missing[lane], base)
    }
  }

  Ends { missing, starts }
}

inline fn plane(low: u64, high: u64, missing: u64, base: Int) -> u64 {
  claim every at in 0..64 {
    if 0 <= base < 4 and missing < 64 and has_bit(result, at) {
      at + missing < 64 and bit(low, at) + 2 * bit(high, at) != base
    }
  }

  low_differs = if base & 1 == 0 { low } else { ~low }
  high_differs = if base & 2 == 0 { high } else { ~high }
  (low_differs | high_differs) & (all_ones >> Int(missing & 63))
}

// The words here have a bit for each start in a word that ends just where its read does.
pub type Sieve {
  probes: [Probe; prefix_size] = [blank; prefix_size],
  counters: [u64; 4] = [0; 4],  // the complement of the allowance, which one too many overflows
  possible: u64 = 0,            // whether there's enough overlap
  counts_pairs: Bool,
}

pub fn Sieve.new(adapter: Adapter) -> Sieve {
  claim result.is_for(adapter)

  var sieve = Sieve { counts_pairs: adapter.mismatches <= max_allowance_for_pairs }

  // If all of the prefix may be wrong, the probes stay blank, and no counter overflows.
  if adapter.mismatches < prefix_size {
    for offset, letter in adapter.sequence.bytes.first_items(prefix_size) {
      sieve.probes[offset] = base_of(letter) * row_words
    }
  }

  for start in 0..64 {
    invariant every at in 0..64 {
      has_bit(sieve.possible, at)
        == (at < start and most_overlap(adapter, at) >= adapter.min_overlap)
    }

    set_bit(edit sieve.possible, start, most_overlap(adapter, start) >= adapter.min_overlap)
  }

  for digit in 0..4 { sieve.counters[digit] = counter_digit(adapter, digit) }
  prove every start in 0..64 {
    if adapter.mismatches < prefix_size {
      sieve.allowance(start) == adapter.allowance(most_overlap(adapter, start))
    }
  }

  sieve
}

fn base_of(letter: u8) -> u8 { (letter >> 1) & 3 }

// The first bits also serve a word that isn't its read's last, where the overlap may be whole.
fn most_overlap(adapter: Adapter, start: Lane64) -> Size {
  claim 0 <= adapter.allowance(result) <= adapter.mismatches

  if start < word_step { adapter.sequence.size } else { min(64 - start, adapter.sequence.size) }
}

fn counter_digit(adapter: Adapter, digit: Int) -> u64 {
  require 0 <= digit < 4
  claim every at in 0..64 { has_bit(result, at) == lacks_digit(adapter, at, digit) }

  var word = u64(0)
  for start in 0..64 {
    invariant every at in 0..64 {
      has_bit(word, at) == (at < start and lacks_digit(adapter, at, digit))
    }

    set_bit(edit word, start, lacks_digit(adapter, start, digit))
  }

  word
}

fn lacks_digit(adapter: Adapter, start: Lane64, digit: Int) -> Bool {
  require 0 <= digit < 4

  (adapter.allowance(most_overlap(adapter, start)) >> digit) & 1 == 0
}

pub inline fn set_bit(edit word: u64, at: Lane64, is_set: Bool) {
  claim every k in 0..64 {
    has_bit(word, k) == (has_bit(old word, k) or (is_set and k == at))
  }

  word |= if is_set { u64(1) << at } else { 0 }
}

// Returns a bit for each start in a row at which the adapter may match.
pub inline fn Sieve.candidates(self, planes: Planes, ends: Ends) -> Row {
  claim every lane in 0..row_words {
    every start in 0..64 {
      if @passes(planes, ends, lane, start) { has_bit(result[lane], start) }
    }
  }

  var digits = [
    at_ends(@counters[0], ends),
    at_ends(@counters[1], ends),
    at_ends(@counters[2], ends),
  ]
  overflow = if @counts_pairs {
    @add_eight<2>(0, planes, edit digits)
  } else {
    var eights = at_ends(@counters[3], ends)
    first = @add_eight<1>(0, planes, edit digits)
    second = @add_eight<1>(8, planes, edit digits)
    add_two(edit eights, first, second)
  }

  var passed = at_ends(@possible, ends)
  for lane in 0..row_words { passed[lane] &= ends.starts[lane] & ~overflow[lane] }
  passed
}

// Moves a word's bits so that they end where each lane's read does.
inline fn at_ends(word: u64, ends: Ends) -> Row {
  claim every lane in 0..row_words {
    every at in 0..64 {
      if ends.missing[lane] < 64 {
        has_bit(result[lane], at) == has_bit(word, at + Int(ends.missing[lane]))
      }
    }
  }

  var row = [u64(0); row_words]
  for lane in 0..row_words { row[lane] = word >> Int(ends.missing[lane] & 63) }
  row
}

// Counts eight groups of `width` letters, from `offset` on, and returns what's carried to the
// eights.
inline fn Sieve.add_eight<width>(self, offset: Int, planes: Planes, edit digits: [Row; 3]) -> Row {
  proved require 0 <= offset and offset + 8 * width <= prefix_size
  claim every lane in 0..row_words {
    every start in 0..64 {
      counter(digits, lane, start) + 8 * bit(result[lane], start)
        <= counter(old digits, lane, start)
          + @count(planes, lane, start, offset + 8 * width)
          - @count(planes, lane, start, offset)
    }
  }

  var groups = [[u64(0); row_words]; 8]
  for group in 0..8 {
    for letter in 0..width {
      shift = offset + group * width + letter
      for lane in 0..row_words {
        groups[group][lane] |= planes[Int(@probes[shift]) + lane] >> shift
      }
    }
  }

  prove @has_groups(groups, planes, offset, width)
  prove every lane in 0..row_words {
    every start in 0..64 {
      column(groups, lane, start, 8)
        <= @count(planes, lane, start, offset + 8 * width) - @count(planes, lane, start, offset)
    }
  } by {
    groups_count_too_few(self, groups, planes, lane, start, offset, width, 8)
  }

  add_rows(edit digits, groups)
}

inline fn add_rows(edit digits: [Row; 3], rows: [Row; 8]) -> Row {
  claim every lane in 0..row_words {
    every at in 0..64 {
      counter(digits, lane, at) + 8 * bit(result[lane], at)
        == counter(old digits, lane, at) + column(rows, lane, at, 8)
    }
  }

  twos = [
    add_two(edit digits[0], rows[0], rows[1]),
    add_two(edit digits[0], rows[2], rows[3]),
    add_two(edit digits[0], rows[4], rows[5]),
    add_two(edit digits[0], rows[6], rows[7]),
  ]
  fours = [add_two(edit digits[1], twos[0], twos[1]), add_two(edit digits[1], twos[2], twos[3])]
  add_two(edit digits[2], fours[0], fours[1])
}

// Adds two rows of bits to one digit of the counters, and returns the carries.
inline fn add_two(edit digit: Row, first: Row, second: Row) -> Row {
  claim every lane in 0..row_words {
    every at in 0..64 {
      bit(digit[lane], at) + 2 * bit(result[lane], at)
        == bit((old digit)[lane], at) + bit(first[lane], at) + bit(second[lane], at)
    }
  }

  var carry = [u64(0); row_words]
  for lane in 0..row_words {
    either = first[lane] ^ second[lane]
    carry[lane] = (first[lane] & second[lane]) | (digit[lane] & either)
    digit[lane] ^= either
  }

  carry
}
