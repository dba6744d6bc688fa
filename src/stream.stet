// Parses and trims consecutive windows of input, and collects what's to be written.
import ./adapters { Adapter }
import ./grammar { Found, State, Warning }
import ./listings { Listing }
import ./outcomes { Outcome, outcome_of }
import ./outputs { Output }
import ./pairings { Listed }
import ./parser { ByteLimit, Parser, Place }
import ./quality { Quality }
import ./records { Problem }
import ./rules { Rules }
import ./totals { Totals }
import ./trimmer { Length, LetterCount, Trimmer }
import ./windows { Window }

pub data Settings {
  wanted: List<Adapter>,
  cut_front: LetterCount = 0,
  min_quality: Quality,
  min_length: Length,
  max_read_bytes: ByteLimit,
}

pub spec fn Settings.rules(self) -> Rules {
  Rules {
    wanted: @wanted,
    cut_front: @cut_front,
    min_quality: @min_quality,
    min_length: @min_length,
  }
}

// The right answer for an input.
pub spec fn Settings.outcome(self, input: [u8]) -> Outcome { @outcome_from(input, State {}) }

spec fn Settings.outcome_from(self, input: [u8], state: State) -> Outcome {
  outcome_of(grammar.parsed(input, state, @max_read_bytes), @rules())
}

// A warning takes many times the memory of the input that earns it, so a large window's faults are
// handed over a few at a time.
pub const max_faults = 4096

pub data Fault { line_number: Int, problem: Problem }
pub data Results { output: Output = Output(), faults: List<Fault> = [] }

pub fn Results.is_full(self) -> Bool { @faults.size >= max_faults }

pub spec fn Results.outcome(self) -> Outcome {
  Outcome {
    output: @output.bytes(),
    warnings: @faults.map(fault => Warning {
      line_number: fault.line_number,
      problem: fault.problem,
    }),
  }
}

// All that a stream has to show for its input, besides the results.
pub data Progress { place: Place, totals: Totals }

// What's still to be written, and the totals at the end, if `rest` is all of the input that's left.
pub spec fn Progress.outcome(self, settings: Settings, rest: [u8]) -> Outcome {
  Outcome { counts: @totals.counts() }.plus(settings.outcome_from(rest, @place.state()))
}

pub type Stream {
  pub readonly settings: ProofOnly<Settings>,
  parser: Parser,
  trimmer: Trimmer,
  pub readonly wanted: Size = 1,  // how large the next window should be, unless the input ends
}
  claim @trimmer.rules() == @settings.rules() and @parser.max_read_bytes == @settings.max_read_bytes
  claim 1 <= @wanted <= @parser.max_read_bytes + 1
  claim every method { @settings == old @settings }

pub spec fn Stream.outcome(self, rest: [u8]) -> Outcome {
  Progress { place: @parser.place, totals: @trimmer.totals }.outcome(@settings, rest)
}

// The reads that are still to be listed, if `rest` is all of the input that's left.
pub spec fn Stream.listed(self, rest: [u8]) -> [Listed] {
  found = grammar.parsed(rest, @parser.place.state(), @settings.max_read_bytes)
  pairings.all_listed(found.counted, @settings.rules())
}

pub spec fn Stream.is_new(self) -> Bool {
  @parser.place == Place {} and @trimmer.totals == Totals()
}

pub fn Stream.new(settings: Settings) -> Stream {
  claim result.is_new() and result.settings == settings

  Stream {
    settings: proof_only(settings),
    parser: Parser(settings.max_read_bytes),
    trimmer: Trimmer(
      settings.wanted, settings.cut_front, settings.min_quality, settings.min_length,
    ),
  }
}

pub fn Stream.totals(self) -> Totals { @trimmer.totals }

// Replaces `results` with the window's, and returns how many bytes it has finished with. The next
// window has to begin with the rest. `is_last` says that the input ends with this window, but
// if the results are left full, the rest has to be fed even then.
pub fn Stream.feed(edit self, window: [u8], is_last: Bool, edit results: Results) -> Size {
  spec seen = Window { bytes: window, is_last, limit: old @settings.max_read_bytes }
  claim result <= window.size and results.faults.size <= max_faults
  claim if is_last and not results.is_full() { result == window.size }
  claim results.is_full() or window.size - result < @wanted

  // The results and the totals are just what's due for the bytes that it has finished with.
  claim every input: List<u8> {
    if seen.begins(input) {
      (old self).outcome(input) == results.outcome().plus(@outcome(input[result..]))
    }
  }

  results.output.clear()
  results.faults.clear()
  var used: Size = 0
  spec start = @parser.point(0)
  spec var found = Found {}
  while not results.is_full() {
    spec due = outcome_of(found, @settings.rules())

    invariant @parser.max_read_bytes == seen.limit and @trimmer.rules() == @settings.rules()
    invariant seen.leads(start, found, @parser.point(used)) and results.faults.size <= max_faults
    invariant results.outcome().output == due.output and results.outcome().warnings == due.warnings
    invariant @trimmer.totals.counts() == (old @trimmer.totals).counts().plus(due.counts)

    entry = @parser.next(window, edit used, is_last) else break
    proof outcomes.adds_up(found, @parser.found(entry), @settings.rules())
    spec found = found.plus(@parser.found(entry))
    match entry {
      :batch(_, text) => @trimmer.trim_batch(@parser.batch, text, edit results.output)
      :well_formed(_, name) => _ = @trimmer.trim(@parser.record.named(name), edit results.output)
      :malformed(line_number, problem) => {
        @trimmer.count_malformed()
        results.faults.push(Fault { line_number, problem })
      }
    }
  }

  prove every rest: Found {
    outcome_of(found.plus(rest), @settings.rules())
      == outcome_of(found, @settings.rules()).plus(outcome_of(rest, @settings.rules()))
  } by {
    outcomes.adds_up(found, rest, @settings.rules())
  }

  @want_more_than(if results.is_full() { 0 } else { window.size - used })
  used
}

// Is to a paired run what `feed` is to any other, but adds to what the listing has already.
pub fn Stream.list(edit self, window: [u8], is_last: Bool, edit listing: Listing) -> Size {
  spec seen = Window { bytes: window, is_last, limit: old @settings.max_read_bytes }
  claim result <= window.size and listing.paired == old listing.paired
  claim listing.is_full() or window.size - result < @wanted

  // The listing ends just where the input does.
  claim if is_last and not listing.is_full() {
    result == window.size and listing.final_totals == @totals()
  } else {
    listing.final_totals == old listing.final_totals
  }

  // The reads and the totals are just what's due for the bytes that it has finished with.
  claim every input: List<u8> {
    if seen.begins(input) {
      (old listing).listed() + (old self).listed(input)
          == listing.listed() + @listed(input[result..])
        and (old self).outcome(input).counts == @outcome(input[result..]).counts
    }
  }

  var used: Size = 0
  spec start = @parser.point(0)
  spec var found = Found {}
  while not listing.is_full() {
    invariant @parser.max_read_bytes == seen.limit and @trimmer.rules() == @settings.rules()
    invariant seen.leads(start, found, @parser.point(used))
    invariant listing.adds(old listing, pairings.all_listed(found.counted, @settings.rules()))
    invariant @trimmer.totals.counts()
      == (old @trimmer.totals).counts().plus(outcome_of(found, @settings.rules()).counts)

    entry = @parser.next(window, edit used, is_last) else break
    proof outcomes.adds_up(found, @parser.found(entry), @settings.rules())
    spec found = found.plus(@parser.found(entry))
    match entry {
      :batch(line_number, text) =>
        listing.add_batch(line_number, @parser.batch, text, edit @trimmer)
      :well_formed(line_number, name) => {
        listing.add_read(line_number, @parser.record.named(name), edit @trimmer)
      }
      :malformed(line_number, problem) => {
        @trimmer.count_malformed()
        listing.add_malformed(line_number, problem)
      }
    }
  }

  prove every rest: Found {
    outcome_of(found.plus(rest), @settings.rules())
      == outcome_of(found, @settings.rules()).plus(outcome_of(rest, @settings.rules()))
  } by {
    outcomes.adds_up(found, rest, @settings.rules())
  }

  if is_last and not listing.is_full() { listing.end(@totals()) }
  @want_more_than(if listing.is_full() { 0 } else { window.size - used })
  used
}

// An unfinished read is scanned again from its start. Doubling keeps that work linear.
fn Stream.want_more_than(edit self, unfinished: Size) {
  @wanted = min(2 * unfinished, @parser.max_read_bytes) + 1
}

pub fn Stream.guess_start(edit self, text: [u8]) -> Size? {
  claim @is_new() == (old self).is_new()

  @parser.guess_start(text)
}

// Makes the stream as new, and returns how far it had come.
pub fn Stream.restart(edit self) -> Progress {
  claim @is_new()
  claim every rest: List<u8> { result.outcome(@settings, rest) == (old self).outcome(rest) }

  @wanted = 1
  Progress { place: replace(edit @parser.place, Place {}), totals: @trimmer.take_totals() }
}

// Passes over input that a new stream was fed, and renumbers the lines in its results. Returns
// false, and does nothing, if this one could have made something else of that input.
pub fn Stream.skip(edit self, progress: Progress, edit results: Results) -> Bool {
  claim result or identical(self, old self)
  claim every input: List<u8> {
    every rest: List<u8> {
      if result
          and @settings.outcome(input)
            == (old results).outcome().plus(progress.outcome(@settings, rest)) {
        (old self).outcome(input) == results.outcome().plus(@outcome(rest))
      }
    }
  }

  lines_before = @parser.place.line_number - 1
  if @parser.place != (Place { line_number: lines_before + 1 }) { return false }

  prove every text: List<u8> {
    every state: State {
      later = state.later(lines_before)
      @settings.outcome_from(text, later) == @settings.outcome_from(text, state).later(lines_before)
    }
  } by {
    outcomes.only_numbers_differ(text, state, lines_before, @settings.max_read_bytes)
  }

  for edit fault in results.faults { fault.line_number += lines_before }
  prove results.outcome() == (old results).outcome().later(lines_before)
  @parser.place = Place {
    ..progress.place,
    line_number: lines_before + progress.place.line_number,
    doubtful_line: progress.place.doubtful_line.map(number => lines_before + number),
  }

  @trimmer.add_totals(progress.totals)
  @wanted = 1
  true
}

pub proof fn nothing_is_left(trimming: Stream) {
  claim trimming.outcome([]) == Outcome { counts: trimming.totals().counts() }
}
