// Adapters, and what it means for one to match. matcher.stet finds the matches quickly.

pub type Sequence = Text
  where not it.is_empty() and it.bytes.all(letter => "ACGTacgt".bytes.has(letter)),
    "has to be made of A, C, G and T"

pub data Adapter {
  sequence: Sequence,
  mismatches: u8,     // how many letters may differ when all of the adapter is in the read
  min_overlap: Size,  // how much of it has to be there when it runs off the read's end
} where mismatches < sequence.size, 1 <= min_overlap <= sequence.size

// The mismatches that are allowed in the adapter's first `overlap` letters: their share, rounded
// down.
pub fn Adapter.allowance(self, overlap: Size) -> Int { Int(@mismatches) * overlap / @sequence.size }

// Where a read is to be cut: at the first start where any adapter matches, or else at its end.
pub spec fn earliest_match(adapters: [Adapter], letters: [u8]) -> Int {
  opaque

  claim is_earliest_match(result, adapters, letters)

  range_list(0, letters.size).find_where(start => any_matches(adapters, letters[start..]))
    else letters.size
}

pub spec fn is_earliest_match(cut: Int, adapters: [Adapter], letters: [u8]) -> Bool {
  0 <= cut <= letters.size
    and (cut == letters.size or any_matches(adapters, letters[cut..]))
    and every start in 0..cut { not any_matches(adapters, letters[start..]) }
}

pub spec fn any_matches(adapters: [Adapter], rest: [u8]) -> Bool {
  any adapter in adapters { adapter.matches(rest) }
}

// Whether the adapter is at the start of `rest`, which runs to the end of a read.
pub spec fn Adapter.matches(self, rest: [u8]) -> Bool {
  overlap = min(@sequence.size, rest.size)
  overlap >= @min_overlap and @wrong_count(rest, overlap) * @sequence.size <= @mismatches * overlap
}

// How many of the first `count` letters differ from the adapter's.
pub spec fn Adapter.wrong_count(self, rest: [u8], count: Int) -> Int {
  decreases count
  claim result >= 0

  if count <= 0 {
    0
  } else {
    @wrong_count(rest, count - 1) + Int(@is_wrong(rest, count - 1))
  }
}

pub spec fn Adapter.is_wrong(self, rest: [u8], at: Int) -> Bool {
  0 <= at < min(@sequence.size, rest.size) and rest[at].lower_ascii() != @sequence[at].lower_ascii()
}

pub proof fn wrong_count_grows(adapter: Adapter, rest: [u8], few: Int, more: Int) {
  require few <= more
  decreases more - few
  claim adapter.wrong_count(rest, few) <= adapter.wrong_count(rest, more)
  claim if few >= min(adapter.sequence.size, rest.size) {
    adapter.wrong_count(rest, few) == adapter.wrong_count(rest, more)
  }

  if few < more { wrong_count_grows(adapter, rest, few, more - 1) }
}

// The slow and obvious search. Only tests call it, and it mustn't share code with the fast one.
pub fn plain_earliest_match(adapters: [Adapter], letters: [u8]) -> Size {
  for start in 0..letters.size {
    if adapters.any(adapter => plain_matches(adapter, letters[start..])) { return start }
  }

  letters.size
}

fn plain_matches(adapter: Adapter, rest: [u8]) -> Bool {
  overlap = min(adapter.sequence.size, rest.size)
  var mismatches = 0
  for at in 0..overlap {
    if rest[at].lower_ascii() != adapter.sequence[at].lower_ascii() { mismatches += 1 }
  }

  overlap >= adapter.min_overlap
    and mismatches * adapter.sequence.size <= adapter.mismatches * overlap
}
