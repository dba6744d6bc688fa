// Parses and trims consecutive windows of input, and collects what's to be written.
import ./adapters { Adapter }
import ./grammar { Found, State, Warning }
import ./listings { Listing }
import ./outcomes { Outcome, outcome_of }
import ./outputs { Output }
import ./pairings { Listed }
import ./parser { ByteLimit, Entry, Parser, Place }
import ./quality { Quality }
import ./records { Problem }
import ./rules { Rules }
import ./totals { Counts, Totals }
import ./trimmer { FrontLength, Length, Trimmer }
import ./windows { Window }

pub data Settings {
  wanted: List<Adapter>,
  cut_front: FrontLength = 0,
  min_quality: Quality,
  min_length: Length,
  max_read_bytes: ByteLimit,
}

pub spec fn Settings.rules(self) -> Rules {
  Rules {
    wanted: @wanted,
    cut_front: @cut_front,
    min_quality: @min_quality,
    min_length: @min_length,
  }
}

// The right answer for an input.
pub spec fn Settings.outcome(self, input: [u8]) -> Outcome { @outcome_from(input, State {}) }

spec fn Settings.outcome_from(self, input: [u8], state: State) -> Outcome {
  outcome_of(grammar.parsed(input, state, @max_read_bytes), @rules())
}

// A warning takes many times the memory of the input that earns it, so a large window's faults are
// handed over a few at a time.
pub const max_faults = 4096

pub data Fault { line_number: Int, problem: Problem }
pub data Results { output: Output = Output(), faults: List<Fault> = [] }

pub fn Results.is_full(self) -> Bool { @faults.size >= max_faults }

pub spec fn Results.outcome(self) -> Outcome {
  Outcome {
    output: @output.bytes(),
    warnings: @faults.map(fault => Warning {
      line_number: fault.line_number,
      problem: fault.problem,
    }),
  }
}

// All that a stream has to show for its input, besides the results.
pub data Progress { place: Place, totals: Totals }

// What's still to be written, and the totals at the end, if `rest` is all of the input that's left.
pub spec fn Progress.outcome(self, settings: Settings, rest: [u8]) -> Outcome {
  Outcome { counts: @totals.counts() }.plus(settings.outcome_from(rest, @place.state()))
}

pub type Stream {
  pub readonly settings: ProofOnly<Settings>,
  parser: Parser,
  trimmer: Trimmer,
  pub readonly wanted: Size = 1,  // how large the next window should be, unless the input ends
}
  claim @trimmer.rules() == @settings.rules() and @parser.max_read_bytes == @settings.max_read_bytes
  claim 1 <= @wanted <= @parser.max_read_bytes + 1
  claim every method { @settings == old @settings }

pub spec fn Stream.outcome(self, rest: [u8]) -> Outcome {
  Progress { place: @parser.place, totals: @trimmer.totals }.outcome(@settings, rest)
}

// The reads that are still to be listed, if `rest` is all of the input that's left.
pub spec fn Stream.listed(self, rest: [u8]) -> [Listed] {
  found = grammar.parsed(rest, @parser.place.state(), @settings.max_read_bytes)
  pairings.all_listed(found.counted, @settings.rules())
}

pub spec fn Stream.is_new(self) -> Bool {
  @parser.place == Place {} and @trimmer.totals == Totals()
}

pub fn Stream.new(settings: Settings) -> Stream {
  claim result.is_new() and result.settings == settings

  Stream {
    settings: proof_only(settings),
    parser: Parser(settings.max_read_bytes),
    trimmer: Trimmer(
      settings.wanted, settings.cut_front, settings.min_quality, settings.min_length,
    ),
  }
}

pub fn Stream.totals(self) -> Totals { @trimmer.totals }

// Replaces `results` with the window's, and returns how many bytes it has finished with. The next
// window has to begin with the rest. `is_last` says that the input ends with this window, but
// if the results are left full, the rest has to be fed even then.
pub fn Stream.feed(edit self, window: [u8], is_last: Bool, edit results: Results) -> Size {
  spec seen = Window { bytes: window, is_last, limit: old @settings.max_read_bytes }
  claim result <= window.size and results.faults.size <= max_faults
  claim if is_last and not results.is_full() { result == window.size }
  claim results.is_full() or window.size - result < @wanted

  // The results and the totals are just what's due for the bytes that it has finished with.
  claim every input: List<u8> {
    if seen.begins(input) {
      (old self).outcome(input) == results.outcome().plus(@outcome(input[result..]))
    }
  }

  results.output.clear()
  results.faults.clear()
  @collect(window, is_last, edit results)
}

// Is to a paired run what `feed` is to any other, but adds to what the listing has already.
pub fn Stream.list(edit self, window: [u8], is_last: Bool, edit listing: Listing) -> Size {
  spec seen = Window { bytes: window, is_last, limit: old @settings.max_read_bytes }
  claim result <= window.size and listing.paired == old listing.paired
  claim listing.is_full() or window.size - result < @wanted

  // The listing ends just where the input does.
  claim if is_last and not listing.is_full() {
    result == window.size and listing.final_totals == @totals()
  } else {
    listing.final_totals == old listing.final_totals
  }

  // The reads and the totals are just what's due for the bytes that it has finished with.
  claim every input: List<u8> {
    if seen.begins(input) {
      (old listing).listed() + (old self).listed(input)
          == listing.listed() + @listed(input[result..])
        and (old self).outcome(input).counts == @outcome(input[result..]).counts
    }
  }

  used = @collect(window, is_last, edit listing)
  if is_last and not listing.is_full() { listing.end(@totals()) }
  used
}

// Gives the collector the window's entries until it's full, and returns how many bytes they took.
fn Stream.collect(edit self, window: [u8], is_last: Bool, edit collector: any Collector) -> Size {
  spec seen = Window { bytes: window, is_last, limit: old @settings.max_read_bytes }
  spec followed = (old @settings).rules()
  claim result <= window.size
  claim if is_last and collector.has_room() { result == window.size }
  claim if collector.has_room() { window.size - result < @wanted }
  claim any found: Found {
    collector.has_added(old collector, found, followed) and every input: List<u8> {
      if seen.begins(input) { @has_passed(old self, found, input, input[result..]) }
    }
  }

  var used: Size = 0
  spec start = @parser.point(0)
  spec var found = Found {}
  while collector.has_room() {
    invariant @parser.max_read_bytes == seen.limit and @trimmer.rules() == followed
    invariant seen.leads(start, found, @parser.point(used))
    invariant collector.has_added(old collector, found, followed)
    invariant @trimmer.totals.counts()
      == (old @trimmer.totals).counts().plus(outcome_of(found, followed).counts)

    entry = @parser.next(window, edit used, is_last) else break
    proof outcomes.adds_up(found, @parser.found(entry), followed)
    spec found = found.plus(@parser.found(entry))
    collector.add_entry(entry, @parser, edit @trimmer)
  }

  // An unfinished read is scanned again from its start. Doubling keeps that work linear.
  unfinished = if collector.has_room() { window.size - used } else { 0 }
  @wanted = min(2 * unfinished, @parser.max_read_bytes) + 1

  prove every input: List<u8> {
    if seen.begins(input) { @has_passed(old self, found, input, input[used..]) }
  } by {
    outcomes.adds_up(found, windows.parsed_from(input, @parser.point(used), seen.limit), followed)
  }

  used
}

// What was due before, for `input`, is what's due for `found` and then what's due now, for `rest`.
spec fn Stream.has_passed(self, before: Stream, found: Found, input: [u8], rest: [u8]) -> Bool {
  // The stream keeps the totals itself.
  written = Outcome { ..outcome_of(found, @settings.rules()), counts: Counts {} }
  before.outcome(input) == written.plus(@outcome(rest))
    and before.listed(input)
      == pairings.all_listed(found.counted, @settings.rules()) + @listed(rest)
}

pub fn Stream.guess_start(edit self, text: [u8]) -> Size? {
  claim @is_new() == (old self).is_new()

  @parser.guess_start(text)
}

// Makes the stream as new, and returns how far it had come.
pub fn Stream.restart(edit self) -> Progress {
  claim @is_new()
  claim every rest: List<u8> { result.outcome(@settings, rest) == (old self).outcome(rest) }

  @wanted = 1
  Progress { place: replace(edit @parser.place, Place {}), totals: @trimmer.take_totals() }
}

// Passes over input that a new stream was fed, and renumbers the lines in its results. Returns
// false, and does nothing, if this one could have made something else of that input.
pub fn Stream.skip(edit self, progress: Progress, edit results: Results) -> Bool {
  claim result or identical(self, old self)
  claim every input: List<u8> {
    every rest: List<u8> {
      if result
          and @settings.outcome(input)
            == (old results).outcome().plus(progress.outcome(@settings, rest)) {
        (old self).outcome(input) == results.outcome().plus(@outcome(rest))
      }
    }
  }

  lines_before = @parser.place.line_number - 1
  if @parser.place != (Place { line_number: lines_before + 1 }) { return false }

  prove every text: List<u8> {
    every state: State {
      later = state.later(lines_before)
      @settings.outcome_from(text, later) == @settings.outcome_from(text, state).later(lines_before)
    }
  } by {
    outcomes.only_numbers_differ(text, state, lines_before, @settings.max_read_bytes)
  }

  for edit fault in results.faults { fault.line_number += lines_before }
  prove results.outcome() == (old results).outcome().later(lines_before)
  @parser.place = Place {
    ..progress.place,
    line_number: lines_before + progress.place.line_number,
    doubtful_line: progress.place.doubtful_line.map(number => lines_before + number),
  }

  @trimmer.add_totals(progress.totals)
  @wanted = 1
  true
}

pub proof fn nothing_is_left(trimming: Stream) {
  claim trimming.outcome([]) == Outcome { counts: trimming.totals().counts() }
}

// Where trimmed reads are put, which is how `feed` and `list` differ.
trait Collector {
  has_room(self) -> Bool

  // Trims and counts the entry that the parser has just returned.
  add_entry(edit self, entry: Entry, parsing: Parser, edit trimming: Trimmer)
    proved require if entry is :batch(_, text) { parsing.batch.is_from(text) }

  // It has what it had before, and then just what's due for `found`.
  spec has_added(self, before: Self, found: Found, followed: Rules) -> Bool
}

// Results have only what's to be printed: the kept reads in one run of bytes, and the faults.
Results is Collector {
  fn has_room(self) -> Bool { not @is_full() }

  fn add_entry(edit self, entry: Entry, parsing: Parser, edit trimming: Trimmer) {
    match entry {
      :batch(_, text) => trimming.trim_batch(parsing.batch, text, edit @output)
      :well_formed(_, name) => _ = trimming.trim(parsing.record.named(name), edit @output)
      :malformed(line_number, problem) => {
        trimming.count_malformed()
        @faults.push(Fault { line_number, problem })
      }
    }
  }

  spec fn has_added(self, before: Results, found: Found, followed: Rules) -> Bool {
    due = before.outcome().plus(outcome_of(found, followed))
    @outcome().output == due.output
      and @outcome().warnings == due.warnings
      and @faults.size <= max(before.faults.size, max_faults)
  }
}

// A listing has an item for every read, even a dropped one, since each has to meet its mate.
Listing is Collector {
  fn has_room(self) -> Bool { not @is_full() }

  fn add_entry(edit self, entry: Entry, parsing: Parser, edit trimming: Trimmer) {
    match entry {
      :batch(line_number, text) => @add_batch(line_number, parsing.batch, text, edit trimming)
      :well_formed(line_number, name) => {
        @add_read(line_number, parsing.record.named(name), edit trimming)
      }
      :malformed(line_number, problem) => {
        trimming.count_malformed()
        @add_malformed(line_number, problem)
      }
    }
  }

  spec fn has_added(self, before: Listing, found: Found, followed: Rules) -> Bool {
    @adds(before, pairings.all_listed(found.counted, followed))
  }
}
