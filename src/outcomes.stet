// All that a run has to produce: the rules of rules.stet, applied to the reads of grammar.stet.
import ./grammar { Counted, Found, State, Warning }
import ./reads { Original }
import ./rules { Rules }
import ./totals { Counts }

part proofs/outcomes

pub spec data Outcome {
  output: List<u8> = [],
  warnings: List<Warning> = [],
  counts: Counts = Counts {},
}

pub spec fn Outcome.plus(self, more: Outcome) -> Outcome {
  Outcome {
    output: @output + more.output,
    warnings: @warnings + more.warnings,
    counts: @counts.plus(more.counts),
  }
}

pub spec fn outcome_of(found: Found, followed: Rules) -> Outcome {
  malformed = found.warnings.size
  Outcome {
    output: followed.output(found.reads),
    warnings: found.warnings,
    counts: followed.counts(found.reads).plus(Counts { reads: malformed, malformed }),
  }
}
