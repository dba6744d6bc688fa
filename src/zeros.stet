// A crash or an unfinished copy can leave zero bytes in place of any number of reads. Wherever they
// fall, they mustn't pass for data. This is a check on grammar.stet, and names none of its rules.
import ./grammar { State }
import ./outcomes { outcome_of }
import ./rules { Rules }

part proofs/zeros

pub proof fn no_zero_is_written(text: [u8], state: State, limit: Size, followed: Rules) {
  decreases 2 * text.size + Int(not state.is_skipping_line)
  claim not outcome_of(grammar.parsed(text, state, limit), followed).output.has(0)

  if text.is_empty() { return }
  step = grammar.first_step(text, state, limit)
  step_writes_no_zero(text, state, limit, followed)
  no_zero_is_written(text[step.size..], step.state, limit, followed)
  outcomes.adds_up(step.found, grammar.parsed(text[step.size..], step.state, limit), followed)
}

pub proof fn zeros_earn_a_warning(text: [u8], line_number: Int, limit: Size) {
  state = State { line_number }

  require text.has(0)
  decreases text.size

  claim not grammar.parsed(text, state, limit).warnings.is_empty()

  step = grammar.first_step(text, state, limit)
  if not step.found.warnings.is_empty() { return }
  quiet_step_has_no_zero(text, line_number, limit)
  zeros_earn_a_warning(text[step.size..], step.state.line_number, limit)
}
