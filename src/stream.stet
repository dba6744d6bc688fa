// Parses and trims consecutive windows of input, and collects what's to be written.
import ./adapters { Adapter }
import ./outputs { Output }
import ./parser { ByteLimit, Parser, Place }
import ./quality { Quality }
import ./records { Problem }
import ./totals { Totals }
import ./trimmer { Length, Trimmer }

pub data Settings {
  wanted: List<Adapter>,
  min_quality: Quality,
  min_length: Length,
  max_read_bytes: ByteLimit,
}

// A warning takes many times the memory of the input that earns it, so a large window's faults are
// handed over a few at a time.
pub const max_faults = 4096

pub data Fault { line_number: Int, problem: Problem }
pub data Results { output: Output = Output(), faults: List<Fault> = [] }

pub fn Results.is_full(self) -> Bool { @faults.size >= max_faults }

// All that a stream has to show for its input, besides the results.
pub data Progress { place: Place, totals: Totals }

pub type Stream {
  parser: Parser,
  trimmer: Trimmer,
  pub readonly wanted: Size = 1,  // how large the next window should be, unless the input ends
}
  claim @wanted <= @parser.max_read_bytes + 1

pub fn Stream.new(settings: Settings) -> Stream {
  Stream {
    parser: Parser(settings.max_read_bytes),
    trimmer: Trimmer(settings.wanted, settings.min_quality, settings.min_length),
  }
}

pub fn Stream.totals(self) -> Totals { @trimmer.totals }

// Replaces `results` with the window's, and returns how many bytes it has finished with. The next
// window has to begin with the rest. `is_last` says that the input ends with this window, but
// if the results are left full, the rest has to be fed even then.
pub fn Stream.feed(edit self, window: [u8], is_last: Bool, edit results: Results) -> Size {
  claim result <= window.size and results.faults.size <= max_faults
  claim if is_last and not results.is_full() { result == window.size }

  results.output.clear()
  results.faults.clear()
  var used: Size = 0
  while not results.is_full() {
    entry = @parser.next(window, edit used, is_last) else break
    match entry {
      :batch(text) => @trimmer.trim_batch(@parser.batch, text, edit results.output)
      :well_formed(name) => _ = @trimmer.trim(@parser.record.named(name), edit results.output)
      :malformed(line_number, problem) => {
        @trimmer.count_malformed()
        results.faults.push(Fault { line_number, problem })
      }
    }
  }

  // An unfinished read is scanned again from its start. Doubling keeps that work linear.
  unfinished = if results.is_full() { 0 } else { window.size - used }
  @wanted = min(2 * unfinished, @parser.max_read_bytes) + 1
  used
}

pub fn Stream.guess_start(edit self, text: [u8]) -> Size? { @parser.guess_start(text) }

// Makes the stream as new, and returns how far it had come.
pub fn Stream.restart(edit self) -> Progress {
  @wanted = 1
  Progress { place: replace(edit @parser.place, Place {}), totals: @trimmer.take_totals() }
}

// Passes over input that a new stream was fed, and renumbers the lines in its results. Returns
// false, and does nothing, if this one could have made something else of that input.
pub fn Stream.skip(edit self, progress: Progress, edit results: Results) -> Bool {
  lines_before = @parser.place.line_number - 1
  if @parser.place != (Place { line_number: lines_before + 1 }) { return false }

  for edit fault in results.faults { fault.line_number += lines_before }
  @parser.place = Place { ..progress.place, line_number: lines_before + progress.place.line_number }
  @trimmer.add_totals(progress.totals)
  @wanted = 1
  true
}
