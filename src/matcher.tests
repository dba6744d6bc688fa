import random
import ./samples { drawn }

// One Matcher takes all of the reads, so that what one leaves in its planes could spoil the next.
fn cuts(wanted: [Adapter], batch: [List<u8>]) -> List<Size> {
  tested claim same as plain_cuts

  var matcher = Matcher(wanted)
  batch.map(letters => matcher.earliest_match(letters))
}

fn plain_cuts(wanted: [Adapter], batch: [List<u8>]) -> List<Size> {
  batch.map(letters => adapters.plain_earliest_match(wanted, letters))
}

fn drawn_adapter(edit rng: random.Rng) -> Adapter {
  size = 1 + rng.below([12, 40, 140][rng.below(3)])
  Adapter {
    sequence: drawn(edit rng, "ACGTacgt", size).utf8_lossy(),
    mismatches: u8(rng.below(size / 4 + 1)),
    min_overlap: 1 + rng.below(size),
  }
}

// A read with a copy of the adapter that has about as many mismatches as are allowed.
fn drawn_read(edit rng: random.Rng, adapter: Adapter) -> List<u8> {
  var planted = copy adapter.sequence.bytes
  for _ in 0..rng.below(2 * Int(adapter.mismatches) + 3) {
    planted[rng.below(planted.size)] = "ACGTN"[rng.below(5)]
  }

  var ending = planted + drawn(edit rng, "ACGT", planted.size)
  ending.truncate(rng.below(ending.size))
  drawn(edit rng, "ACGTNacgt", rng.below(600)) + ending
}

test "agrees with the plain search on near matches" (seed: u64) {
  var rng = random.new(seed)
  wanted = List.filled_by(1 + rng.below(3), _ => drawn_adapter(edit rng))
  batch = List.filled_by(4, i => drawn_read(edit rng, wanted[i % wanted.size]))
  expect cuts(wanted, batch) == plain_cuts(wanted, batch)
}

// Every text of A and C that has up to `max_size` letters.
fn all_texts(max_size: Int) -> List<List<u8>> {
  var texts = List<List<u8>>()
  for size in 0..=max_size {
    for bits in 0..1 << size {
      texts.push(List.filled_by(size, at => "AC"[(bits >> at) & 1]))
    }
  }

  texts
}

test "agrees with the plain search on every small case" {
  batch = all_texts(6)
  for sequence in all_texts(4) {
    for mismatches in 0..sequence.size {
      for min_overlap in 1..=sequence.size {
        adapter = Adapter {
          sequence: sequence.utf8_lossy(),
          mismatches: u8(mismatches),
          min_overlap,
        }

        expect cuts([adapter], batch) == plain_cuts([adapter], batch)
      }
    }
  }
}

test "finds an adapter at every position, across words and rows" {
  var matcher = Matcher([Adapter { sequence: "AGACCGGAAGAGC", mismatches: 1, min_overlap: 3 }])
  for start in reverse 0..530 {
    insert = "T".repeat(start)
    expect matcher.earliest_match("{insert}AGACCGGTAGAGCTT") == start
    expect matcher.earliest_match("{insert}AGA") == start
    expect matcher.earliest_match("{insert}AG") == start + 2
  }
}

test "the last mismatch that's allowed matches, and one more doesn't" {
  mismatches = each(0, 1, 2, 3, 4, 5, 7, 8, 15, 16, 127, 128, 255)
  var matcher =
    Matcher([Adapter { sequence: "A".repeat(320), mismatches: u8(mismatches), min_overlap: 320 }])
  expect matcher.earliest_match("A".repeat(320 - mismatches) + "C".repeat(mismatches)) == 0
  expect matcher.earliest_match("A".repeat(319 - mismatches) + "C".repeat(mismatches + 1)) == 320

  // The sieve sees only the first letters, and may count two mismatches in a row as one.
  expect matcher.earliest_match("C".repeat(mismatches) + "A".repeat(320 - mismatches)) == 0
  if mismatches <= 160 {
    expect matcher.earliest_match("CA".repeat(mismatches) + "A".repeat(320 - 2 * mismatches)) == 0
  }
}

test "finds an adapter where one round of words ends and the next begins" {
  var matcher =
    Matcher([Adapter { sequence: "AGACCGGAAGAGCACACGTC", mismatches: 0, min_overlap: 3 }])
  for start in round_words * word_step - 30..round_words * word_step + 30 {
    expect matcher.earliest_match("{"T".repeat(start)}AGACCGGAAGAGCACACGTC{"T".repeat(70)}")
      == start
  }
}

test "the sieve leaves few of a random read's starts to be compared" {
  var rng = random.new(1), words = Words {}, next = Cursor { owner: 0, at: 0 }
  letters = drawn(edit rng, "ACGT", 3000)
  count = words.load(letters, [Piece { start: 0, end: letters.size }], edit next)
  adapter = Adapter {
    sequence: "CTGTCTCTTATACACATCT",
    mismatches: each(0, 3, 4, 5, 6),
    min_overlap: 9,
  }

  expect words.sift(count, [Sieve(adapter)]).count_ones() <= 10
}
