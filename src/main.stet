// The command. This is the only module that reads or writes anything.
import cli
import io
import ./adapters { Adapter }
import ./parser { Parser }
import ./quality
import ./totals { Totals }
import ./trimmer { Trimmer }

// Cuts adapters and unreliable ends off DNA reads, and prints totals on standard error.
data Options {
  file: cli.FileOrDash?,  // the reads, if they aren't on standard input
  adapter: List<adapters.Sequence>,  // an adapter to cut off, with all that follows it
  mismatches: u8 = 1,  // how many of a whole adapter's letters may differ
  min_overlap: trimmer.Length = 3,  // the shortest part of an adapter to cut off a read's end
  min_quality: quality.Quality = 20,  // cut letters below this quality off both ends
  min_length: trimmer.Length = 20,  // drop a read that's left with fewer letters
  max_read_bytes: parser.ByteLimit = 16_777_216,  // a read that takes more input is malformed
}
  where adapter.all(sequence => mismatches < sequence.size),
    "--mismatches has to be less than each adapter's length"

Options is cli.Cli {
  file as "FILE",
  adapter as "-a --adapter LETTERS",
  mismatches as "-k --mismatches",
  min_quality as "-q --min-quality",
  min_length as "-m --min-length"
}

fn Options.wanted_adapters(self) -> List<Adapter> {
  // A whole adapter is always enough, even if it's shorter than --min-overlap.
  @adapter.map(sequence => Adapter {
    sequence,
    mismatches: @mismatches,
    min_overlap: min(@min_overlap, sequence.size),
  })
}

// Any other io.Error comes from the output.
type ReadFailed { cause: io.Error }

fn trim_all(options: Options, write: fn([u8]) fails io.Error) -> Totals {
  var input = io.reader_or_stdin(options.file?.path()) catch cause { fail ReadFailed { cause } }
  var stream = Parser(options.max_read_bytes)
  var cutter = Trimmer(options.wanted_adapters(), options.min_quality, options.min_length)
  var output = List<u8>(), warnings = "", wanted = 1
  loop {
    available = input.fill(wanted) catch cause { fail ReadFailed { cause } }
    is_last = available < wanted
    used = stream.feed(input.buffered(), is_last, entry => {
      match entry {
        :batch(batch, text) => cutter.trim_batch(batch, text, edit output)
        :well_formed(original) => _ = cutter.trim(original, edit output)
        :malformed(line_number, problem) => {
          cutter.count_malformed()
          warnings.add("readtrim: line {line_number}: malformed read: {problem.message}\n")
        }
      }
    })

    write(output)
    output.clear()
    if not warnings.is_empty() { io.print_error(warnings.trim_end()) }
    warnings.clear()
    if is_last { return cutter.totals }

    // An unfinished read is scanned again from its start. Doubling keeps that work linear.
    input.skip(used)
    wanted = min(2 * (available - used), options.max_read_bytes) + 1
  }
}

fn main() -> u8 {
  options = cli.read<Options>("readtrim") catch e { return cli.report(e) }

  var counts = Totals()
  io.with_stdout(write => { counts = trim_all(options, write) }) catch e {
    return match e {
      ReadFailed(failure) => io.report(2, "readtrim: {failure.cause}")
      io.Error(cause) => io.report(3, "readtrim: can't write the output: {cause}")
    }
  }

  io.print_error(counts.report())
  if counts.malformed > 0 { 1 } else { 0 }
}
