// The command: its options, its totals and its exit codes.
import cli
import cores
import io
import system
import ./adapters { Adapter }
import ./destinations { Destination }
import ./inputs { Input, ReadFailed }
import ./messages
import ./paired_runs { GivenUp }
import ./pairs { OutOfStep }
import ./parser
import ./parts { Plan }
import ./quality
import ./runs
import ./same_files { SameFile }
import ./stream { Settings }
import ./totals { Totals }
import ./trimmer

// No run of any kind touches an output until it has found that no file is used twice.
claim before Stdout.write(_) { same_files.fail_if_any returned _ }
claim before Stdout.write_unbuffered(_, _) { same_files.fail_if_any returned _ }
claim before Destination.open(_) { same_files.fail_if_any returned _ }

// Cuts adapters and unreliable ends off DNA reads, and prints totals on standard error.
data Options {
  file: cli.FileOrDash?,  // the reads, if they aren't on standard input
  adapter: List<adapters.Sequence>,  // an adapter to cut off, with all that follows it
  mismatches: u8 = 1,  // how many of a whole adapter's letters may differ
  min_overlap: trimmer.Length = 3,  // the shortest part of an adapter to cut off a read's end
  cut_front: trimmer.FrontLength = 0,  // take this many letters off the front of every read
  min_quality: quality.Quality = 20,  // cut letters below this quality off both ends
  min_length: trimmer.Length = 20,  // drop a read that's left with fewer letters
  max_read_bytes: parser.ByteLimit = 16_777_216,  // a read that takes more input is malformed
  mates: cli.FileOrDash?,  // the second read of each pair, in the same order as the first
  mate_adapter: List<adapters.Sequence>,  // an adapter to cut off second reads, in place of -a's
  mate_cut_front: trimmer.FrontLength?,  // take this many off second reads, in place of -u's
  mates_out: cli.File?,  // write second reads here, and not after their mates
  singles: cli.File?,  // keep a read here if its mate isn't kept
}
  where (adapter + mate_adapter).all(sequence => mismatches < sequence.size),
    "--mismatches has to be less than each adapter's length",
    mates is not none or mate_adapter.is_empty(), "--mate-adapter needs --mates",
    mates is not none or mate_cut_front is none, "--mate-cut-front needs --mates",
    mates is not none or mates_out is none, "--mates-out needs --mates",
    mates is not none or singles is none, "--singles needs --mates",
    mates is none or mates?.file() is not none or file?.file() is not none,
    "the first reads and --mates can't both be standard input"

Options is cli.Cli {
  file as "FILE",
  adapter as "-a --adapter LETTERS",
  mismatches as "-k --mismatches",
  cut_front as "-u --cut-front",
  min_quality as "-q --min-quality",
  min_length as "-m --min-length",
  mate_adapter as "-A --mate-adapter LETTERS",
  mate_cut_front as "-U --mate-cut-front"
}

fn Options.settings(
  self,
  sequences: [adapters.Sequence],
  cut_front: trimmer.FrontLength,
) -> Settings {
  Settings {
    // A whole adapter is always enough, even if it's shorter than --min-overlap.
    wanted: sequences.map(sequence => Adapter {
      sequence,
      mismatches: @mismatches,
      min_overlap: min(@min_overlap, sequence.size),
    }),
    cut_front,
    min_quality: @min_quality,
    min_length: @min_length,
    max_read_bytes: @max_read_bytes,
  }
}

fn main() -> u8 {
  run(Plan { core_count: cores.count(), part_size: 256 * 1024, overlap: 2048 })
}

fn run(plan: Plan) -> u8 {
  // A run doesn't count as finished if its totals were lost.
  claim if result <= 1 {
    after trim returned _ { Stderr.write returned :done }
  }

  options = cli.read<Options>("readtrim") catch e { return cli.report(e) }
  {
    (counts, report) = trim(options, plan)
    messages.write_stderr(report)
    if counts.malformed > 0 { 1 } else { 0 }
  } catch e {
    match e {
      ReadFailed(failure) => io.report(2, "readtrim: {failure.cause}")
      OutOfStep(place) => io.report(2, "readtrim: {system.unquoted_line(place.message())}")
      SameFile(clash) => io.report(2, "readtrim: {system.unquoted_line(clash.message())}")
      GivenUp(_) => panic("a task only gives up after another has failed")
      io.Error(cause) => io.report(3, "readtrim: can't write the output: {cause}")
    }
  }
}

// Returns the totals, and how to print them.
fn trim(options: Options, plan: Plan) -> (Totals, Text) {
  settings = options.settings(options.adapter, options.cut_front)
  input = Input.open(options.file?.path())
  mates = options.mates else {
    counts = runs.trim(input, settings, plan)
    return (counts, counts.report())
  }

  mate_adapters = if options.mate_adapter.is_empty() {
    options.adapter[..]
  } else {
    options.mate_adapter[..]
  }

  (counts, pair_counts) = paired_runs.trim(
    input,
    settings,
    Input.open(mates.path()),
    options.settings(mate_adapters, options.mate_cut_front else options.cut_front),
    options.mates_out?.path(),
    options.singles?.path(),
    plan,
  )
  (counts, "{counts.report()}\n{pair_counts.report()}")
}
