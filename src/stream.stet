// Parses and trims consecutive windows of input, and collects what's to be written.
import ./adapters { Adapter }
import ./parser { ByteLimit, Parser }
import ./quality { Quality }
import ./records { Problem }
import ./totals { Totals }
import ./trimmer { Length, Trimmer }

pub data Settings {
  wanted: List<Adapter>,
  min_quality: Quality,
  min_length: Length,
  max_read_bytes: ByteLimit,
}

pub data Fault { line_number: Int, problem: Problem }
pub data Results { output: List<u8> = [], faults: List<Fault> = [] }

pub type Stream {
  parser: Parser,
  trimmer: Trimmer,
  pub readonly wanted: Size = 1,  // how large the next window should be, unless the input ends
}

pub fn Stream.new(settings: Settings) -> Stream {
  Stream {
    parser: Parser(settings.max_read_bytes),
    trimmer: Trimmer(settings.wanted, settings.min_quality, settings.min_length),
  }
}

pub fn Stream.totals(self) -> Totals { @trimmer.totals }

// Replaces `results` with the window's, and returns how many bytes it has finished with. The next
// window has to begin with the rest. `is_last` says that the input ends with this window.
pub fn Stream.feed(edit self, window: [u8], is_last: Bool, edit results: Results) -> Size {
  results.output.clear()
  results.faults.clear()
  used = @parser.feed(window, is_last, entry => match entry {
    :batch(batch, text) => @trimmer.trim_batch(batch, text, edit results.output)
    :well_formed(original) => _ = @trimmer.trim(original, edit results.output)
    :malformed(line_number, problem) => {
      @trimmer.count_malformed()
      results.faults.push(Fault { line_number, problem })
    }
  })

  // An unfinished read is scanned again from its start. Doubling keeps that work linear.
  @wanted = min(2 * (window.size - used), @parser.max_read_bytes) + 1
  used
}
