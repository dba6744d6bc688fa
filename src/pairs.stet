// Pairs off the reads of two listings, and decides where each one goes.
import ./grammar { Warning }
import ./listings { Item, Listing }
import ./outputs { Output }
import ./pairings { Pair, PairWarning, Paired }
import ./stream { Fault }
import ./totals { Counts, Totals }

pub table Side | line_label: Str {
  first        | "line"
  second       | "mates line"
}

// Whether --mates-out and --singles were given.
pub data Routing { has_mates_out: Bool, has_singles: Bool }

pub data PairResults {
  stdout: Output = Output(),
  mates_out: Output = Output(),
  singles: Output = Output(),
  faults: List<(Side, Fault)> = [],
}

pub spec fn PairResults.outcome(self) -> Paired {
  Paired {
    stdout: @stdout.bytes(),
    mates_out: @mates_out.bytes(),
    singles: @singles.bytes(),
    warnings: @faults.map(((side, fault)) => PairWarning {
      is_of_second: side is :second,
      warning: Warning { line_number: fault.line_number, problem: fault.problem },
    }),
  }
}

pub data PairCounts { pairs: Int = 0, pairs_kept: Int = 0, singles: Int = 0 }

pub fn PairCounts.report(self) -> Text {
  """
    pairs        {@pairs}
    pairs_kept   {@pairs_kept}
    singles      {@singles}
    """
}

// A line is none if that input has ended.
pub data OutOfStep { pair: Int, first_line: Int?, second_line: Int? }

pub fn OutOfStep.message(self) -> Text {
  reason = match (@first_line, @second_line) {
    (some(first), some(second)) => "the names at line {first} and mates line {second} don't match"
    (some(first), none) => "the read at line {first} has no mate"
    (none, some(second)) => "the read at mates line {second} has no mate"
    (none, none) => panic("a pair has a read")
  }

  "out of step at pair {@pair}: {reason}"
}

pub type Ending = finished(Totals, PairCounts) | out_of_step(OutOfStep)

pub type Pairer {
  routing: Routing,
  counts: PairCounts = PairCounts {},
  single_letters: Int = 0,
  done: ProofOnly<List<Pair>> = proof_only([]),
}
  claim every pair in @done { pair.is_in_step() }
  claim @counts.pairs == @done.size and @counts.pairs_kept == @done.count(pair => pair.is_kept())
  claim @counts.singles == @done.count(pair => pair.single() is not none)
  claim @single_letters == @done.sum(pair => pair.single()?.letters_kept else 0)
  claim every method { @routing == old @routing }

// The totals of the two inputs trimmed alone, but for singles that had nowhere to go.
spec fn Pairer.totals(self, first: Counts, second: Counts) -> Counts {
  lost = Counts { kept: -@counts.singles, dropped: @counts.singles, letters_out: -@single_letters }
  if @routing.has_singles { first.plus(second) } else { first.plus(second).plus(lost) }
}

// The listing is as it was, but for this many more reads that are paired.
spec fn has_advanced(listing: Listing, before: Listing, count: Int) -> Bool {
  listing.listed() == before.listed()
    and listing.final_totals == before.final_totals
    and listing.paired == before.paired + count
}

spec fn Pairer.has_paired(
  self,
  before: Pairer,
  old_firsts: Listing,
  firsts: Listing,
  old_seconds: Listing,
  seconds: Listing,
  results: PairResults,
) -> Bool {
  count = @done.size - before.done.size
  if count < 0
      or not has_advanced(firsts, old_firsts, count)
      or not has_advanced(seconds, old_seconds, count) {
    return false
  }

  taken = pairings.zipped(old_firsts.waiting(), old_seconds.waiting(), count)
  @routing == before.routing
    and @done == before.done + taken
    and results.outcome() == pairings.paired(taken, @routing.has_mates_out, @routing.has_singles)
}

spec fn has_ended(listing: Listing) -> Bool {
  listing.waiting().is_empty() and listing.final_totals is not none
}

spec fn are_out_of_step(firsts: Listing, seconds: Listing) -> Bool {
  match (firsts.waiting().first(), seconds.waiting().first()) {
    (some(first), some(second)) => not (Pair { first, second }).is_in_step()
    (some(_), none) => has_ended(seconds)
    (none, some(_)) => has_ended(firsts)
    (none, none) => false
  }
}

pub fn Pairer.new(routing: Routing) -> Pairer { Pairer { routing } }

// Replaces `results` with those of the pairs that both listings have, and takes them off the
// listings. Returns none if it can't go on until a listing is refilled.
pub fn Pairer.pair_off(
  edit self,
  edit firsts: Listing,
  edit seconds: Listing,
  edit results: PairResults,
) -> Ending? {
  // It takes as many reads off each listing, and gives just what's due for those pairs.
  claim @has_paired(old self, old firsts, firsts, old seconds, seconds, results)

  // It stops only for one of these reasons.
  claim match result {
    none => firsts.needs_more() or seconds.needs_more()
    some(:out_of_step(place)) => {
      are_out_of_step(firsts, seconds)
        and place.pair == @done.size + 1
        and place.first_line == firsts.waiting().first()?.line_number
        and place.second_line == seconds.waiting().first()?.line_number
    }
    some(:finished(reads, counts)) => {
      has_ended(firsts)
        and has_ended(seconds)
        and counts == @counts
        and firsts.final_totals is some(first)
        and seconds.final_totals is some(second)
        and reads.counts() == @totals(first.counts(), second.counts())
    }
  }

  results.stdout.clear()
  results.mates_out.clear()
  results.singles.clear()
  results.faults.clear()
  while firsts.next() is some(first) and seconds.next() is some(second) {
    invariant @has_paired(old self, old firsts, firsts, old seconds, seconds, results)

    are_well_formed = first.problem is none and second.problem is none
    if are_well_formed and firsts.stem(first) != seconds.stem(second) { break }

    @add_pair(firsts, first, seconds, second, edit results)
    firsts.advance()
    seconds.advance()
  }

  if firsts.needs_more() or seconds.needs_more() { return none }

  (first_line, second_line) = (firsts.next()?.line_number, seconds.next()?.line_number)
  if first_line is not none or second_line is not none {
    return :out_of_step(OutOfStep { pair: @counts.pairs + 1, first_line, second_line })
  }

  var reads = try firsts.final_totals
  reads.add(try seconds.final_totals)
  if not @routing.has_singles { reads.drop_kept(@counts.singles, @single_letters) }
  :finished(reads, @counts)
}

inline fn Pairer.add_pair(
  edit self,
  firsts: Listing,
  first: Item,
  seconds: Listing,
  second: Item,
  edit results: PairResults,
) {
  spec pair = Pair {
    first: firsts.listed()[firsts.paired],
    second: seconds.listed()[seconds.paired],
  }

  proved require firsts.next() == first and seconds.next() == second
  proved require pair.is_in_step()
  claim @done == old @done + [pair]
  claim results.outcome()
    == (old results).outcome().plus(pair.gives(@routing.has_mates_out, @routing.has_singles))

  (first_text, second_text) = (firsts.text(first), seconds.text(second))
  @done = proof_only(@done + [pair])
  @counts.pairs += 1
  if first.letters_kept > 0 and second.letters_kept > 0 {
    @counts.pairs_kept += 1
    results.stdout.add(first_text)
    if @routing.has_mates_out {
      results.mates_out.add(second_text)
    } else {
      results.stdout.add(second_text)
    }
  } else if first.letters_kept > 0 or second.letters_kept > 0 {
    @counts.singles += 1
    @single_letters += first.letters_kept + second.letters_kept
    if @routing.has_singles {
      results.singles.add(if first.letters_kept > 0 { first_text } else { second_text })
    }
  }

  if first.problem is some(problem) {
    results.faults.push((:first, Fault { line_number: first.line_number, problem }))
  }

  if second.problem is some(problem) {
    results.faults.push((:second, Fault { line_number: second.line_number, problem }))
  }
}
