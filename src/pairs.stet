// Pairs off the reads of two listings, and decides where each one goes.
import ./listings { Item, Listing }
import ./outputs { Output }
import ./stream { Fault }
import ./totals { Totals }

pub table Side | line_label: Str {
  first        | "line"
  second       | "mates line"
}

// Whether --mates-out and --singles were given.
pub data Routing { has_mates_out: Bool, has_singles: Bool }

pub data PairResults {
  stdout: Output = Output(),
  mates_out: Output = Output(),
  singles: Output = Output(),
  faults: List<(Side, Fault)> = [],
}

pub data PairCounts { pairs: Int = 0, pairs_kept: Int = 0, singles: Int = 0 }

pub fn PairCounts.report(self) -> Text {
  """
    pairs        {@pairs}
    pairs_kept   {@pairs_kept}
    singles      {@singles}
    """
}

// A line is none if that input has ended.
pub data OutOfStep { pair: Int, first_line: Int?, second_line: Int? }

pub fn OutOfStep.message(self) -> Text {
  reason = match (@first_line, @second_line) {
    (some(first), some(second)) => "the names at line {first} and mates line {second} don't match"
    (some(first), none) => "the read at line {first} has no mate"
    (none, some(second)) => "the read at mates line {second} has no mate"
    (none, none) => panic("a pair has a read")
  }

  "out of step at pair {@pair}: {reason}"
}

pub type Ending = finished(Totals, PairCounts) | out_of_step(OutOfStep)

pub type Pairer { routing: Routing, counts: PairCounts = PairCounts {}, single_letters: Int = 0 }

pub fn Pairer.new(routing: Routing) -> Pairer { Pairer { routing } }

// Replaces `results` with those of the pairs that both listings have, and takes them off the
// listings. Returns none if it can't go on until a listing is refilled.
pub fn Pairer.pair_off(
  edit self,
  edit firsts: Listing,
  edit seconds: Listing,
  edit results: PairResults,
) -> Ending? {
  results.stdout.clear()
  results.mates_out.clear()
  results.singles.clear()
  results.faults.clear()
  while firsts.next() is some(first) and seconds.next() is some(second) {
    are_well_formed = first.problem is none and second.problem is none
    if are_well_formed and firsts.stem(first) != seconds.stem(second) { break }

    @add_pair(first, firsts.text(first), second, seconds.text(second), edit results)
    firsts.advance()
    seconds.advance()
  }

  if firsts.needs_more() or seconds.needs_more() { return none }

  (first_line, second_line) = (firsts.next()?.line_number, seconds.next()?.line_number)
  if first_line is not none or second_line is not none {
    return :out_of_step(OutOfStep { pair: @counts.pairs + 1, first_line, second_line })
  }

  var reads = try firsts.final_totals
  reads.add(try seconds.final_totals)
  if not @routing.has_singles { reads.drop_kept(@counts.singles, @single_letters) }
  :finished(reads, @counts)
}

inline fn Pairer.add_pair(
  edit self,
  first: Item,
  first_text: [u8],
  second: Item,
  second_text: [u8],
  edit results: PairResults,
) {
  @counts.pairs += 1
  if first.letters_kept > 0 and second.letters_kept > 0 {
    @counts.pairs_kept += 1
    results.stdout.add(first_text)
    if @routing.has_mates_out {
      results.mates_out.add(second_text)
    } else {
      results.stdout.add(second_text)
    }
  } else if first.letters_kept > 0 or second.letters_kept > 0 {
    @counts.singles += 1
    @single_letters += first.letters_kept + second.letters_kept
    if @routing.has_singles {
      results.singles.add(if first.letters_kept > 0 { first_text } else { second_text })
    }
  }

  if first.problem is some(problem) {
    results.faults.push((:first, Fault { line_number: first.line_number, problem }))
  }

  if second.problem is some(problem) {
    results.faults.push((:second, Fault { line_number: second.line_number, problem }))
  }
}
