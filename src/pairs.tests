import random
import tasks
import ./plain { PairedRun }
import ./samples { keep_all }
import ./stream { Settings, Stream }

// Lists an input a little at a time.
data Source { trimming: Stream, input: Text, used: Size = 0, listing: Listing }

fn Source.refill(edit self) {
  if not @listing.needs_more() { return }
  @listing.clear()
  @used += @trimming.list(@input.bytes[@used..], true, edit @listing)
}

fn paired(edit firsts: Source, edit seconds: Source, routing: Routing) -> PairedRun {
  var pairer = Pairer(routing), results = PairResults {}, run = PairedRun {}
  loop {
    firsts.refill()
    seconds.refill()
    ending = pairer.pair_off(edit firsts.listing, edit seconds.listing, edit results)
    run.stdout.add(results.stdout.bytes().utf8_lossy())
    run.mates_out.add(results.mates_out.bytes().utf8_lossy())
    run.singles.add(results.singles.bytes().utf8_lossy())
    for (side, Fault { line_number, problem }) in results.faults {
      run.stderr.add("readtrim: {side.line_label} {line_number}: ")
      run.stderr.add("malformed read: {problem.message}\n")
    }

    known = ending else continue
    match known {
      :finished(reads, counts) => {
        run.exit_code = Int(reads.malformed > 0)
        run.stderr.add("{reads.report()}\n{counts.report()}\n")
      }
      :out_of_step(place) => {
        run.exit_code = 2
        run.stderr.add("readtrim: {place.message()}\n")
      }
    }

    return run
  }
}

test "listings of any sizes are paired as the plain version pairs the inputs" (
  seed: u64,
  has_mates_out: Bool,
  has_singles: Bool,
) {
  var rng = random.new(seed)
  settings = samples.drawn_settings(edit rng)
  (first, second) = samples.drawn_pairs(edit rng, settings.wanted, 40)
  var firsts = Source {
    trimming: Stream(settings),
    input: first,
    listing: Listing(1 + rng.below(5000)),
  }

  var seconds = Source {
    trimming: Stream(settings),
    input: second,
    listing: Listing(1 + rng.below(5000)),
  }

  expect paired(edit firsts, edit seconds, Routing { has_mates_out, has_singles })
    == plain.run_paired(first, settings, second, settings, has_mates_out, has_singles)
}

// Each read is good, short or malformed, and has one of two stems.
const kinds: List<Text> = [
  "",
  "@p/1\nAC\n+\nII\n",
  "@q\nGG\n+\nII\n",
  "@p/2\nA\n+\nI\n",
  "@q 2\nC\n+\nI\n",
  "@r\nAX\n+\nII\n",
]

test "every kind of read meets every other, and the end of the input" {
  settings = Settings { ..keep_all, min_length: 2, max_read_bytes: 100 }
  (has_mates_out, has_singles, capacity) = (each(false, true), each(false, true), each(1, 1000))
  inputs = kinds.flat_map(kind => kinds.map(next => kind + next))
  for first in inputs {
    for second in inputs {
      var firsts = Source { trimming: Stream(settings), input: first, listing: Listing(capacity) }
      var seconds = Source { trimming: Stream(settings), input: second, listing: Listing(capacity) }
      expect paired(edit firsts, edit seconds, Routing { has_mates_out, has_singles })
        == plain.run_paired(first, settings, second, settings, has_mates_out, has_singles)
    }
  }
}

// Pairs an input with itself, and keeps none of what's written.
fn pair_count(input: [u8], settings: Settings) -> Int {
  var pairer = Pairer(Routing { has_mates_out: false, has_singles: true }), results = PairResults {}
  var streams = [Stream(settings), Stream(settings)], used = [0, 0]
  var both = [Listing(16_384), Listing(16_384)]
  loop {
    for side in 0..2 {
      if not both[side].needs_more() { continue }
      both[side].clear()
      used[side] += streams[side].list(input[used[side]..], true, edit both[side])
    }

    ending = pairer.pair_off(edit both[0], edit both[1], edit results)
    if ending is some(:finished(_, counts)) { return counts.pairs }
    expect ending is none
  }
}

test "memory depends on the limit for one read, and not on the inputs" {
  set_time_limit(120s)
  limit = 1 << 16
  settings = Settings { ..keep_all, max_read_bytes: limit }
  repeated = each(
    "@r\nA\n",
    "@r\n+\n",
    "@r\nACGTACGT\n+\nIIIIIIII\n",
    "@{"n".repeat(30_000)}\n+\n",
    "@long\n{"A".repeat(30_000)}\n+\n{"I".repeat(30_000)}\n",
  )
  count = (32 * limit).ceil_div(repeated.size)
  input = repeated.repeat(count)
  expect tasks.isolated(
    limits: tasks.Limits { memory: 16 * limit },
    () => pair_count(input, settings),
  ) == count
}
