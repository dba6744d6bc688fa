// What has to become of well-formed reads. This is README.md's "Trimming", for claims to use.
import ./adapters { Adapter }
import ./quality
import ./reads { Original }
import ./totals { Counts }

pub spec data Rules { wanted: List<Adapter>, min_quality: Int, min_length: Int }

pub spec fn Rules.cut(self, original: Original) -> Int {
  adapters.earliest_match(@wanted, original.letters)
}

pub spec fn Rules.start(self, original: Original) -> Int {
  quality.reliable_start(original.marks[..@cut(original)], @min_quality)
}

pub spec fn Rules.end(self, original: Original) -> Int {
  quality.reliable_end(original.marks[..@cut(original)], @min_quality)
}

pub spec fn Rules.keeps(self, original: Original) -> Bool {
  @end(original) - @start(original) >= @min_length
}

pub spec fn Rules.output_for(self, original: Original) -> [u8] {
  opaque

  if @keeps(original) { reads.written(original, @start(original), @end(original)) } else { [] }
}

pub spec fn Rules.counts_for(self, original: Original) -> Counts {
  opaque

  Counts {
    reads: 1,
    kept: Int(@keeps(original)),
    dropped: Int(not @keeps(original)),
    with_adapter: Int(@cut(original) < original.letters.size),
    letters_in: original.letters.size,
    letters_out: if @keeps(original) { @end(original) - @start(original) } else { 0 },
  }
}

pub spec fn Rules.output(self, all: [Original]) -> [u8] {
  last = all.last() else return []
  @output(all[..all.size - 1]) + @output_for(last)
}

pub spec fn Rules.counts(self, all: [Original]) -> Counts {
  last = all.last() else return Counts {}
  @counts(all[..all.size - 1]).plus(@counts_for(last))
}
