// Why a sieve lets every match through. A match makes its start one that the sieve `admits`, which
// is about one word of letters. Such a start `passes`, which is about planes, and the counters rule
// out none that does.
part of sieves

// Up to 64 letters of a read, as `fill_planes` takes them.
pub spec data Word { low: u64, high: u64, left: u64 }

spec fn bit(word: u64, at: Int) -> Int { Int(has_bit(word, at)) }

spec fn Word.base_at(self, at: Int) -> Int { bit(@low, at) + 2 * bit(@high, at) }

// Whether the word has the first letters of `rest`, which runs to the end of a read.
pub spec fn Word.begins(self, rest: [u8]) -> Bool {
  @left == rest.size and every at in 0..min(rest.size, 64) {
    has_bit(@low, at) == (rest[at] & 2 != 0) and has_bit(@high, at) == (rest[at] & 4 != 0)
  }
}

spec fn Word.differs(self, at: Int, base: Int) -> Bool {
  base < 4 and at < @left and at < 64 and @base_at(at) != base
}

pub spec fn has_blank_plane(planes: Planes) -> Bool {
  every at in blank..blank + row_words { planes[at] == 0 }
}

// Each mismatch in this lane of the planes is one of the word's.
pub spec fn holds_word(planes: Planes, ends: Ends, lane: Int, word: Word) -> Bool {
  0 <= lane < row_words
    and ends.missing[lane] == 64 - min(word.left, 64)
    and ends.starts[lane] == (if word.left > 64 { all_ones >> prefix_size } else { all_ones })
    and every base in 0..5 {
      every at in 0..64 {
        if word.left > 0 and has_bit(planes[base * row_words + lane], at) { word.differs(at, base) }
      }
    }
}

pub spec fn Sieve.is_for(self, adapter: Adapter) -> Bool {
  opaque

  are_probes_for(@probes, adapter) and every start in 0..64 {
    has_bit(@possible, start) == (most_overlap(adapter, start) >= adapter.min_overlap)
      and (adapter.mismatches >= prefix_size
        or @allowance(start) == adapter.allowance(most_overlap(adapter, start)))
  }
}

spec fn are_probes_for(probes: [Probe; prefix_size], adapter: Adapter) -> Bool {
  every at in 0..prefix_size {
    probes[at] == blank
      or (adapter.mismatches < prefix_size
        and at < adapter.sequence.size
        and probes[at] == base_of(adapter.sequence[at]) * row_words)
  }
}

// How many mismatches a start's counter can take without overflowing.
spec fn Sieve.allowance(self, at: Int) -> Int {
  7
    - bit(@counters[0], at)
    - 2 * bit(@counters[1], at)
    - 4 * bit(@counters[2], at)
    + (if @counts_pairs { 0 } else { 8 - 8 * bit(@counters[3], at) })
}

spec fn counter(digits: [Row; 3], lane: Int, at: Int) -> Int {
  require 0 <= lane < row_words

  bit(digits[0][lane], at) + 2 * bit(digits[1][lane], at) + 4 * bit(digits[2][lane], at)
}

// The sum of one bit of each of the first rows.
spec fn column(rows: [Row; 8], lane: Int, at: Int, count: Int) -> Int {
  require 0 <= lane < row_words, count <= 8
  decreases count

  if count <= 0 {
    0
  } else {
    column(rows, lane, at, count - 1) + bit(rows[count - 1][lane], at)
  }
}

// Each group has the mismatches of its one or two letters.
spec fn Sieve.has_groups(self, groups: [Row; 8], planes: Planes, offset: Int, width: Int) -> Bool {
  every group in 0..8 {
    every lane in 0..row_words {
      first = offset + group * width
      groups[group][lane] == @probed(planes, lane, first) | @probed(planes, lane, first + width - 1)
    }
  }
}

// The mismatches of one of the adapter's letters, for every start.
spec fn Sieve.probed(self, planes: Planes, lane: Int, letter: Int) -> u64 {
  if not (0 <= lane < row_words and 0 <= letter < prefix_size) { return 0 }
  planes[Int(@probes[letter]) + lane] >> letter
}

// A start's mismatches in the adapter's first letters, going by the planes.
spec fn Sieve.count(self, planes: Planes, lane: Int, start: Int, letters: Int) -> Int {
  decreases letters

  if letters <= 0 { return 0 }
  @count(planes, lane, start, letters - 1) + bit(@probed(planes, lane, letters - 1), start)
}

// The same, going by the word.
spec fn Sieve.count_in(self, word: Word, start: Int, letters: Int) -> Int {
  require letters <= prefix_size
  decreases letters

  if letters <= 0 { return 0 }
  @count_in(word, start, letters - 1)
    + Int(word.differs(start + letters - 1, @probes[letters - 1] / row_words))
}

pub spec fn Sieve.passes(self, planes: Planes, ends: Ends, lane: Int, start: Int) -> Bool {
  0 <= lane < row_words
    and ends.missing[lane] < 64
    and has_bit(ends.starts[lane], start)
    and has_bit(@possible, start + Int(ends.missing[lane]))
    and @count(planes, lane, start, prefix_size) <= @allowance(start + Int(ends.missing[lane]))
}

// How many starts a word answers for, if its read has this many letters left.
pub spec fn start_count(left: Int) -> Int {
  if left > 64 { word_step } else { left }
}

pub spec fn Sieve.admits(self, word: Word, start: Int) -> Bool {
  opaque

  from_end = start + 64 - Int(min(word.left, 64))
  0 <= start < start_count(word.left)
    and (every at in 0..prefix_size { @probes[at] % row_words == 0 })
    and has_bit(@possible, from_end)
    and @count_in(word, start, prefix_size) <= @allowance(from_end)
}

pub proof fn match_is_admitted(sieve: Sieve, adapter: Adapter, word: Word, rest: [u8], start: Int) {
  require sieve.is_for(adapter), word.begins(rest), 0 <= start < start_count(rest.size)
  require adapter.matches(rest[start..])
  claim sieve.admits(word, start)

  overlap = min(adapter.sequence.size, rest.size - start)
  from_end = start + 64 - min(rest.size, 64)
  counts_too_few(sieve, adapter, word, rest, start, prefix_size)
  within_allowance(
    adapter,
    adapter.wrong_count(rest[start..], overlap),
    overlap,
    most_overlap(adapter, from_end),
  )
}

proof fn within_allowance(adapter: Adapter, wrong: Int, overlap: Int, most: Size) {
  require 0 <= overlap <= most <= adapter.sequence.size
  require wrong * adapter.sequence.size <= adapter.mismatches * overlap
  claim wrong <= adapter.allowance(most)
}

proof fn counts_too_few(
  sieve: Sieve,
  adapter: Adapter,
  word: Word,
  rest: [u8],
  start: Int,
  letters: Int,
) {
  require are_probes_for(sieve.probes, adapter), word.begins(rest)
  require 0 <= start <= rest.size, 0 <= letters <= prefix_size
  decreases letters
  claim sieve.count_in(word, start, letters) <= adapter.wrong_count(rest[start..], letters)
  claim if adapter.mismatches >= prefix_size { sieve.count_in(word, start, letters) == 0 }

  if letters == 0 { return }
  counts_too_few(sieve, adapter, word, rest, start, letters - 1)
}

pub proof fn admitted_start_passes(
  sieve: Sieve,
  planes: Planes,
  ends: Ends,
  lane: Int,
  word: Word,
  start: Int,
) {
  require holds_word(planes, ends, lane, word), sieve.admits(word, start)
  claim sieve.passes(planes, ends, lane, start)

  planes_count_too_few(sieve, planes, ends, lane, word, start, prefix_size)
}

proof fn planes_count_too_few(
  sieve: Sieve,
  planes: Planes,
  ends: Ends,
  lane: Int,
  word: Word,
  start: Int,
  letters: Int,
) {
  require holds_word(planes, ends, lane, word), word.left > 0
  require every at in 0..prefix_size { sieve.probes[at] % row_words == 0 }
  require 0 <= start < 64, 0 <= letters <= prefix_size
  decreases letters
  claim sieve.count(planes, lane, start, letters) <= sieve.count_in(word, start, letters)

  if letters == 0 { return }
  planes_count_too_few(sieve, planes, ends, lane, word, start, letters - 1)
}

proof fn groups_count_too_few(
  sieve: Sieve,
  groups: [Row; 8],
  planes: Planes,
  lane: Int,
  start: Lane64,
  offset: Int,
  width: Int,
  count: Int,
) {
  require sieve.has_groups(groups, planes, offset, width)
  require 0 <= lane < row_words, offset >= 0, 1 <= width <= 2, 0 <= count <= 8
  decreases count
  claim column(groups, lane, start, count)
    <= sieve.count(planes, lane, start, offset + count * width)
      - sieve.count(planes, lane, start, offset)

  if count == 0 { return }
  groups_count_too_few(sieve, groups, planes, lane, start, offset, width, count - 1)
  first = offset + (count - 1) * width
  unfold sieve.count(planes, lane, start, first + width) 2
  either_bit(
    sieve.probed(planes, lane, first),
    sieve.probed(planes, lane, first + width - 1),
    start,
  )
}

proof fn either_bit(a: u64, b: u64, at: Lane64) {
  claim has_bit(a | b, at) == (has_bit(a, at) or has_bit(b, at))
}
