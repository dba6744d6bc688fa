// What has to become of well-formed reads. This is README.md's "Trimming", for claims to use.
import ./adapters { Adapter }
import ./quality
import ./reads { Original }
import ./totals { Counts }

pub spec data Rules { wanted: List<Adapter>, cut_front: Int, min_quality: Int, min_length: Int }
  where cut_front >= 0

pub spec fn Rules.cut(self, original: Original) -> Int {
  adapters.earliest_match(@wanted, original.letters)
}

// How many of the letters before the cut are taken off the front, whatever their marks.
pub spec fn Rules.front(self, original: Original) -> Int { min(@cut_front, @cut(original)) }

spec fn Rules.marks_left(self, original: Original) -> [u8] {
  original.marks[@front(original)..@cut(original)]
}

pub spec fn Rules.start(self, original: Original) -> Int {
  @front(original) + quality.reliable_start(@marks_left(original), @min_quality)
}

pub spec fn Rules.end(self, original: Original) -> Int {
  @front(original) + quality.reliable_end(@marks_left(original), @min_quality)
}

pub spec fn Rules.keeps(self, original: Original) -> Bool {
  @end(original) - @start(original) >= @min_length
}

pub spec fn Rules.output_for(self, original: Original) -> [u8] {
  opaque

  if @keeps(original) { reads.written(original, @start(original), @end(original)) } else { [] }
}

pub spec fn Rules.counts_for(self, original: Original) -> Counts {
  opaque

  Counts {
    reads: 1,
    kept: Int(@keeps(original)),
    dropped: Int(not @keeps(original)),
    with_adapter: Int(@cut(original) < original.letters.size),
    letters_in: original.letters.size,
    letters_out: if @keeps(original) { @end(original) - @start(original) } else { 0 },
  }
}

pub spec fn Rules.output(self, all: [Original]) -> [u8] {
  last = all.last() else return []
  @output(all[..all.size - 1]) + @output_for(last)
}

pub spec fn Rules.counts(self, all: [Original]) -> Counts {
  last = all.last() else return Counts {}
  @counts(all[..all.size - 1]).plus(@counts_for(last))
}

// What's written of a read is one unbroken piece, with its own marks, and is long enough. The read
// counts as kept just if it's written.
pub proof fn only_pieces_are_written(followed: Rules, original: Original) {
  output = followed.output_for(original)
  counts = followed.counts_for(original)
  (start, end) = (followed.start(original), followed.end(original))
  claim 0 <= start <= end <= original.letters.size
  claim output.is_empty()
    or (output == reads.written(original, start, end) and end - start >= followed.min_length)
  claim counts.kept == Int(not output.is_empty()) and counts.dropped == Int(output.is_empty())
}

// No letter of a primer or a barcode reaches the scientists, and a read that has nothing else is
// dropped.
pub proof fn front_is_never_written(followed: Rules, original: Original) {
  require followed.min_length >= 1

  output = followed.output_for(original)
  (start, end) = (followed.start(original), followed.end(original))
  claim output.is_empty()
    or (output == reads.written(original, start, end) and start >= followed.cut_front)
  claim if original.letters.size <= followed.cut_front {
    output.is_empty() and followed.counts_for(original).dropped == 1
  }
}

// No exact copy of an adapter reaches the scientists, or even begins in what they're given.
pub proof fn no_adapter_is_left(followed: Rules, original: Original, adapter: Adapter, at: Int) {
  require followed.wanted.has(adapter), appears_at(original.letters, adapter.sequence, at)
  claim followed.end(original) <= at

  prove every count in 0..adapter.sequence.size + 1 {
    adapter.wrong_count(original.letters[at..], count) == 0
  }
}

// Good letters aren't thrown away: a long enough stretch with reliable ends is all written, unless
// it begins in the letters that are taken off the front, or an adapter matches in it or before it.
pub proof fn good_letters_are_kept(followed: Rules, original: Original, first: Int, last: Int) {
  require followed.cut_front <= first <= last < original.letters.size
  require last - first + 1 >= followed.min_length
  require min(original.marks[first], original.marks[last]) - 33 >= followed.min_quality
  require every at in 0..last + 1 {
    not adapters.any_matches(followed.wanted, original.letters[at..])
  }

  claim followed.keeps(original)
    and followed.start(original) <= first
    and last < followed.end(original)

  prove last < followed.cut(original)
}
