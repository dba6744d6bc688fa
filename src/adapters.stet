// Adapters, and what it means for one to match. matcher.stet finds the matches quickly.

pub type Sequence = Text
  where not it.is_empty() and it.bytes.all(letter => "ACGTacgt".bytes.has(letter)),
    "has to be made of A, C, G and T"

pub data Adapter {
  sequence: Sequence,
  mismatches: u8,     // how many letters may differ when all of the adapter is in the read
  min_overlap: Size,  // how much of it has to be there when it runs off the read's end
} where mismatches < sequence.size, 1 <= min_overlap <= sequence.size

// The mismatches that are allowed in the adapter's first `overlap` letters: their share, rounded
// down.
pub fn Adapter.allowance(self, overlap: Size) -> Int { Int(@mismatches) * overlap / @sequence.size }

// The slow and obvious search, which defines the right answer. Only claims and tests call it, and
// it mustn't share code with the fast one.
pub fn plain_earliest_match(adapters: [Adapter], letters: [u8]) -> Size {
  for start in 0..letters.size {
    if adapters.any(adapter => plain_matches(adapter, letters[start..])) { return start }
  }

  letters.size
}

fn plain_matches(adapter: Adapter, rest: [u8]) -> Bool {
  overlap = min(adapter.sequence.size, rest.size)
  var mismatches = 0
  for at in 0..overlap {
    if rest[at].lower_ascii() != adapter.sequence[at].lower_ascii() { mismatches += 1 }
  }

  overlap >= adapter.min_overlap
    and mismatches * adapter.sequence.size <= adapter.mismatches * overlap
}
