// What has to become of pairs. This is README.md's "Paired runs", for claims to use. It mustn't
// share code with listings.stet or pairs.stet.
import ./grammar { Counted, State, Warning }
import ./outcomes
import ./records { Problem }
import ./rules { Rules }

pub spec fn stem(name: [u8]) -> [u8] {
  end = name.find_where(byte => byte == ' ' or byte == '\t') else name.size
  has_suffix = end >= 2 and name[end - 2] == '/' and (name[end - 1] == '1' or name[end - 1] == '2')
  name[..if has_suffix { end - 2 } else { end }]
}

// A counted read, and what would be written of it if its input were trimmed alone.
pub spec data Listed {
  line_number: Int,
  problem: Problem? = none,
  stem: List<u8> = [],
  text: List<u8> = [],
  letters_kept: Int = 0,
}

pub spec fn listed(counted: Counted, followed: Rules) -> Listed {
  match counted {
    :malformed(line_number, problem) => Listed { line_number, problem }
    :well_formed(line_number, original) => Listed {
      line_number,
      stem: stem(original.name),
      text: followed.output_for(original),
      letters_kept: followed.counts_for(original).letters_out,
    }
  }
}

pub spec fn all_listed(all: [Counted], followed: Rules) -> [Listed] {
  all.map(counted => listed(counted, followed))
}

// Well-formed and long enough.
pub spec fn Listed.is_good(self) -> Bool { @problem is none and @letters_kept > 0 }

pub spec fn Listed.warnings(self) -> [Warning] {
  if @problem is some(problem) { [Warning { line_number: @line_number, problem }] } else { [] }
}

// An input's listed reads are just what it gives when it's trimmed alone.
pub proof fn listed_as_if_alone(text: [u8], state: State, limit: Size, followed: Rules) {
  found = grammar.parsed(text, state, limit)
  all = all_listed(found.counted, followed)
  alone = outcomes.outcome_of(found, followed)

  require followed.min_length >= 1
  decreases 2 * text.size + Int(not state.is_skipping_line)

  claim all.flat_map(each => each.text) == alone.output
  claim all.flat_map(each => each.warnings()) == alone.warnings
  claim all.size == alone.counts.reads and all.count(each => each.is_good()) == alone.counts.kept
  claim all.sum(each => each.letters_kept) == alone.counts.letters_out

  unfold grammar.parsed(text, state, limit)
  if text.is_empty() { return }
  step = grammar.first_step(text, state, limit)
  listed_as_if_alone(text[step.size..], step.state, limit, followed)
  outcomes.adds_up(step.found, grammar.parsed(text[step.size..], step.state, limit), followed)
}

pub spec data Pair { first: Listed, second: Listed }

// The first `count` reads of each input, side by side.
pub spec fn zipped(firsts: [Listed], seconds: [Listed], count: Int) -> [Pair] {
  require 0 <= count <= firsts.size and count <= seconds.size
  decreases count
  claim result.size == count
  claim every at in 0..count {
    result[at] == Pair { first: firsts[at], second: seconds[at] }
  }

  if count == 0 { return [] }
  zipped(firsts, seconds, count - 1)
    + [Pair { first: firsts[count - 1], second: seconds[count - 1] }]
}

pub spec fn Pair.is_in_step(self) -> Bool {
  @first.problem is not none or @second.problem is not none or @first.stem == @second.stem
}

pub spec fn Pair.is_kept(self) -> Bool { @first.is_good() and @second.is_good() }

pub spec fn Pair.single(self) -> Listed? {
  if @is_kept() {
    none
  } else if @first.is_good() {
    @first
  } else if @second.is_good() {
    @second
  } else {
    none
  }
}

pub spec data PairWarning { is_of_second: Bool, warning: Warning }

// What some pairs give.
pub spec data Paired {
  stdout: List<u8> = [],
  mates_out: List<u8> = [],
  singles: List<u8> = [],
  warnings: List<PairWarning> = [],
}

pub spec fn Pair.gives(self, has_mates_out: Bool, has_singles: Bool) -> Paired {
  Paired {
    stdout: if not @is_kept() {
      []
    } else if has_mates_out {
      @first.text
    } else {
      @first.text + @second.text
    },
    mates_out: if @is_kept() and has_mates_out { @second.text } else { [] },
    singles: if has_singles and @single() is some(single) { single.text } else { [] },
    warnings: @first.warnings().map(warning => PairWarning { is_of_second: false, warning })
      + @second.warnings().map(warning => PairWarning { is_of_second: true, warning }),
  }
}

pub spec fn Paired.plus(self, more: Paired) -> Paired {
  Paired {
    stdout: @stdout + more.stdout,
    mates_out: @mates_out + more.mates_out,
    singles: @singles + more.singles,
    warnings: @warnings + more.warnings,
  }
}

pub spec fn paired(all: [Pair], has_mates_out: Bool, has_singles: Bool) -> Paired {
  last = all.last() else return Paired {}
  paired(all[..all.size - 1], has_mates_out, has_singles)
    .plus(last.gives(has_mates_out, has_singles))
}

// The first reads and the second reads that are written as pairs come from one list of the input's
// pairs, so there are as many of each, and the nth of each are mates with one stem.
pub proof fn mates_stay_together(all: [Pair], has_singles: Bool) {
  kept = all.filter(pair => pair.is_kept())
  apart = paired(all, true, has_singles)

  require every pair in all { pair.is_in_step() }
  decreases all.size

  claim apart.stdout == kept.flat_map(pair => pair.first.text)
  claim apart.mates_out == kept.flat_map(pair => pair.second.text)
  claim paired(all, false, has_singles).stdout
    == kept.flat_map(pair => pair.first.text + pair.second.text)
  claim every pair in kept { pair.first.stem == pair.second.stem }

  if not all.is_empty() { mates_stay_together(all[..all.size - 1], has_singles) }
}

spec fn Listed.good_size(self) -> Int {
  if @is_good() { @text.size } else { 0 }
}

// With --singles, no good read is lost or written twice, whatever became of its mate.
pub proof fn good_reads_are_written_once(all: [Pair], has_mates_out: Bool) {
  written = paired(all, has_mates_out, true)

  decreases all.size

  claim written.stdout.size + written.mates_out.size + written.singles.size
    == all.sum(pair => pair.first.good_size() + pair.second.good_size())

  if not all.is_empty() {
    good_reads_are_written_once(all[..all.size - 1], has_mates_out)
  }
}
