// How the outcomes of separate stretches of input are put together.
part of outcomes

pub proof fn adds_up(first: Found, second: Found, followed: Rules) {
  claim outcome_of(first.plus(second), followed)
    == outcome_of(first, followed).plus(outcome_of(second, followed))

  reads_add_up(first.reads, second.reads, followed)
}

proof fn reads_add_up(first: [Original], second: [Original], followed: Rules) {
  decreases second.size
  claim followed.output(first + second) == followed.output(first) + followed.output(second)
  claim followed.counts(first + second) == followed.counts(first).plus(followed.counts(second))

  if not second.is_empty() { reads_add_up(first, second[..second.size - 1], followed) }
}
