// How the outcomes of separate stretches of input are put together.
part of outcomes

pub proof fn adds_up(first: Found, second: Found, followed: Rules) {
  claim outcome_of(first.plus(second), followed)
    == outcome_of(first, followed).plus(outcome_of(second, followed))

  reads_add_up(first.reads, second.reads, followed)
}

proof fn reads_add_up(first: [Original], second: [Original], followed: Rules) {
  decreases second.size
  claim followed.output(first + second) == followed.output(first) + followed.output(second)
  claim followed.counts(first + second) == followed.counts(first).plus(followed.counts(second))

  if not second.is_empty() { reads_add_up(first, second[..second.size - 1], followed) }
}

// The same, for a stretch that comes after this many lines.
pub spec fn Outcome.later(self, lines: Int) -> Outcome {
  Outcome { ..self, warnings: renumbered(@warnings, lines) }
}

spec fn renumbered(warnings: [Warning], lines: Int) -> [Warning] {
  warnings.map(warning => Warning { ..warning, line_number: warning.line_number + lines })
}

spec fn moved(counted: Counted, lines: Int) -> Counted {
  match counted {
    :well_formed(line_number, original) => :well_formed(line_number + lines, original)
    :malformed(line_number, problem) => :malformed(line_number + lines, problem)
  }
}

pub proof fn only_numbers_differ(text: [u8], state: State, lines: Int, limit: Size) {
  later = state.later(lines)
  found = grammar.parsed(text, state, limit)

  decreases 2 * text.size + Int(not state.is_skipping_line)

  claim grammar.parsed(text, later, limit) == Found {
    ..found,
    warnings: renumbered(found.warnings, lines),
    counted: found.counted.map(each => moved(each, lines)),
  }

  unfold grammar.parsed(text, state, limit)
  unfold grammar.parsed(text, later, limit)
  if text.is_empty() { return }
  step = grammar.first_step(text, state, limit)
  only_numbers_differ(text[step.size..], step.state, lines, limit)
}
