// The terms and lemmas in the proof that a matcher finds the earliest match.
part of matcher

spec fn Pattern.is_for(self, adapter: Adapter) -> Bool {
  @adapter == adapter
    and @blocks.size * 64 >= adapter.sequence.size
    and every at in 0..adapter.sequence.size {
      @blocks[at / 64][at % 64] == adapter.sequence[at].lower_ascii()
    }
}

spec fn are_patterns_for(patterns: [Pattern], wanted: [Adapter]) -> Bool {
  patterns.size == wanted.size and every i in 0..wanted.size { patterns[i].is_for(wanted[i]) }
}

spec fn are_sieves_for(all: [Sieve], wanted: [Adapter]) -> Bool {
  all.size == wanted.size and every i in 0..wanted.size { all[i].is_for(wanted[i]) }
}

spec fn are_within(reads: [Piece], letters: [u8]) -> Bool {
  every piece in reads { piece.end <= letters.size }
}

spec fn matches_at(wanted: [Adapter], letters: [u8], start: Int, end: Int) -> Bool {
  0 <= start < end <= letters.size and adapters.any_matches(wanted, letters[start..end])
}

// What one call of `earliest_matches` is asked.
spec data Search { wanted: List<Adapter>, letters: List<u8>, reads: List<Piece> }

spec fn Search.matches(self, owner: Int, start: Int) -> Bool {
  0 <= owner < @reads.size and matches_at(@wanted, @letters, start, @reads[owner].end)
}

spec fn Search.are_matches_or_ends(self, cuts: [Size]) -> Bool {
  cuts.size == @reads.size and every owner, piece in @reads {
    cuts[owner] == piece.end or (piece.start <= cuts[owner] and @matches(owner, cuts[owner]))
  }
}

spec fn Cursor.is_in(self, reads: [Piece]) -> Bool {
  @owner == reads.size or (@owner < reads.size and reads[@owner].start + @at <= reads[@owner].end)
}

spec fn Cursor.is_past(self, reads: [Piece], owner: Int, start: Int) -> Bool {
  is_before(reads, owner, start, @owner, @at)
}

spec fn is_before(reads: [Piece], owner: Int, start: Int, last_owner: Int, at: Int) -> Bool {
  0 <= owner < reads.size
    and (owner < last_owner or (owner == last_owner and start < reads[owner].start + at))
}

spec fn word_of(low: Row, high: Row, left: Row, lane: Int) -> Word {
  require 0 <= lane < row_words

  Word { low: low[lane], high: high[lane], left: left[lane] }
}

spec fn Words.word(self, word: Int) -> Word {
  require 0 <= word < round_words

  Word { low: @low[word], high: @high[word], left: @left[word] }
}

// Where the word's first letter is.
spec fn Words.start(self, word: Int, reads: [Piece]) -> Int {
  require 0 <= word < round_words

  if @owner[word] < reads.size { reads[@owner[word]].end - @left[word] } else { 0 }
}

spec fn Words.is_loaded(self, word: Int, letters: [u8], reads: [Piece]) -> Bool {
  0 <= word < round_words
    and @owner[word] < reads.size
    and reads[@owner[word]].start <= @start(word, reads)
    and reads[@owner[word]].end <= letters.size
    and @word(word).begins(letters[@start(word, reads)..reads[@owner[word]].end])
}

// Some word answers for each start, from `from` until `at` letters into the read `last_owner`.
spec fn Words.cover(
  self,
  count: WordCount,
  reads: [Piece],
  from: Cursor,
  last_owner: Int,
  at: Int,
) -> Bool {
  every owner, piece in reads {
    every start in piece.start..piece.end {
      if is_before(reads, owner, start, last_owner, at) and not from.is_past(reads, owner, start) {
        any word in 0..count {
          @owner[word] == owner
            and 0 <= start - @start(word, reads) < sieves.start_count(@left[word])
        }
      }
    }
  }
}

spec fn has_admitted(candidates: u64, all: [Sieve], word: Word) -> Bool {
  every sieve in all {
    every start in 0..64 {
      if sieve.admits(word, start) { has_bit(candidates, start) }
    }
  }
}

// None of the word's candidates is a match before its read's cut.
spec fn Words.is_confirmed(self, word: Int, search: Search, cuts: [Size]) -> Bool {
  0 <= word < round_words and @owner[word] < cuts.size and every bit in 0..64 {
    start = @start(word, search.reads) + bit
    if has_bit(@candidates[word], bit) and search.matches(@owner[word], start) {
      cuts[@owner[word]] <= start
    }
  }
}

proof fn some_sieve_admits(search: Search, all: [Sieve], words: Words, word: Int, bit: Int) {
  require are_sieves_for(all, search.wanted), words.is_loaded(word, search.letters, search.reads)
  require 0 <= bit < sieves.start_count(words.left[word])
  require search.matches(words.owner[word], words.start(word, search.reads) + bit)
  claim any sieve in all { sieve.admits(words.word(word), bit) }

  start = words.start(word, search.reads)
  end = search.reads[words.owner[word]].end
  rest = search.letters[start..end]
  prove every i, adapter in search.wanted {
    if adapter.matches(rest[bit..]) { all[i].admits(words.word(word), bit) }
  } by {
    sieves.match_is_admitted(all[i], adapter, words.word(word), rest, bit)
  }
}

proof fn first_match_is_earliest(search: Search, owner: Int, cut: Int) {
  require 0 <= owner < search.reads.size, search.reads[owner].end <= search.letters.size

  piece = search.reads[owner]
  letters = search.letters[piece.start..piece.end]

  require cut == piece.end or (piece.start <= cut and search.matches(owner, cut))
  require every start in piece.start..cut { not search.matches(owner, start) }

  claim cut == piece.start + adapters.earliest_match(search.wanted, letters)
}

proof fn one_bit_lowers(byte: u8, adapter: Adapter, at: Int) {
  require 0 <= at < adapter.sequence.size

  letter = adapter.sequence[at].lower_ascii()
  claim ((byte | 0x20) == letter) == (byte.lower_ascii() == letter)
}

proof fn counts_wrong_letters(wrong: u64, adapter: Adapter, rest: [u8], done: Int) {
  require done >= 0
  require every lane in 0..64 { has_bit(wrong, lane) == adapter.is_wrong(rest, done + lane) }

  end = min(done + 64, min(adapter.sequence.size, rest.size))
  claim adapter.wrong_count(rest, end) == adapter.wrong_count(rest, done) + wrong.count_ones()

  prove every count in 0..65 {
    adapter.wrong_count(rest, done + count) == adapter.wrong_count(rest, done) + ones(wrong, count)
  }

  adapters.wrong_count_grows(adapter, rest, end, done + 64)
  counts_ones(wrong)
}

spec fn ones(word: u64, count: Int) -> Int {
  decreases count

  if count <= 0 { 0 } else { ones(word, count - 1) + Int(has_bit(word, count - 1)) }
}

proof fn counts_ones(word: u64) { claim word.count_ones() == ones(word, 64) }
