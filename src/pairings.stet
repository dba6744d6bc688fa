// What has to become of pairs. This is README.md's "Paired runs", for claims to use. It mustn't
// share code with listings.stet or pairs.stet.
import ./grammar { Counted, State, Warning }
import ./outcomes
import ./records { Problem }
import ./rules { Rules }

pub spec fn stem(name: [u8]) -> [u8] {
  end = name.find_where(byte => byte == ' ' or byte == '\t') else name.size
  has_suffix = end >= 2 and name[end - 2] == '/' and (name[end - 1] == '1' or name[end - 1] == '2')
  name[..if has_suffix { end - 2 } else { end }]
}

// A counted read, and what would be written of it if its input were trimmed alone.
pub spec data Listed {
  line_number: Int,
  problem: Problem? = none,
  stem: List<u8> = [],
  text: List<u8> = [],
  letters_kept: Int = 0,
}

pub spec fn listed(counted: Counted, followed: Rules) -> Listed {
  match counted {
    :malformed(line_number, problem) => Listed { line_number, problem }
    :well_formed(line_number, original) => Listed {
      line_number,
      stem: stem(original.name),
      text: followed.output_for(original),
      letters_kept: followed.counts_for(original).letters_out,
    }
  }
}

pub spec fn all_listed(all: [Counted], followed: Rules) -> [Listed] {
  all.map(counted => listed(counted, followed))
}

// Well-formed and long enough.
pub spec fn Listed.is_good(self) -> Bool { @problem is none and @letters_kept > 0 }

pub spec fn Listed.warnings(self) -> [Warning] {
  if @problem is some(problem) { [Warning { line_number: @line_number, problem }] } else { [] }
}

// An input's listed reads are just what it gives when it's trimmed alone.
pub proof fn listed_as_if_alone(text: [u8], state: State, limit: Size, followed: Rules) {
  found = grammar.parsed(text, state, limit)
  all = all_listed(found.counted, followed)
  alone = outcomes.outcome_of(found, followed)

  require followed.min_length >= 1
  decreases 2 * text.size + Int(not state.is_skipping_line)

  claim all.flat_map(each => each.text) == alone.output
  claim all.flat_map(each => each.warnings()) == alone.warnings
  claim all.size == alone.counts.reads and all.count(each => each.is_good()) == alone.counts.kept
  claim all.sum(each => each.letters_kept) == alone.counts.letters_out

  unfold grammar.parsed(text, state, limit)
  if text.is_empty() { return }
  step = grammar.first_step(text, state, limit)
  listed_as_if_alone(text[step.size..], step.state, limit, followed)
  outcomes.adds_up(step.found, grammar.parsed(text[step.size..], step.state, limit), followed)
}
