// Trims a paired run. Each input is read and trimmed in order by a task of its own, and a third
// task pairs the reads and writes them. The three have a core each, if there are that many.
import cores
import io
import tasks
import ./destinations { Destination }
import ./inputs { Input }
import ./listings { Listing }
import ./lookouts { Lookout }
import ./messages
import ./pairs { PairCounts, PairResults, Pairer, Routing, Side }
import ./parts { Plan }
import ./same_files
import ./stream { Settings, Stream }
import ./totals { Totals }
import ./trays { Trays, TwoTrays }

// Larger listings make for fewer writes, and let one pipe run further ahead of the other.
const parts_per_listing = 4

// Another task has failed, and the run fails for that task's reason.
pub data GivenUp {}

pub fn trim(
  first: Input,
  first_settings: Settings,
  second: Input,
  second_settings: Settings,
  mates_out: Path?,
  singles: Path?,
  plan: Plan,
) -> (Totals, PairCounts) {
  same_files.fail_if_any(first, second, mates_out, singles)

  // One program may read both pipes, and open them in either order.
  (to_mates, to_singles) =
    tasks.all(() => Destination.open(mates_out), () => Destination.open(singles))
  routing = Routing { has_mates_out: mates_out is not none, has_singles: singles is not none }
  capacity = parts_per_listing * plan.part_size
  with Trays = TwoTrays(capacity) {
    (_, counts) = tasks.all(
      () => list_both(first, first_settings, second, second_settings, plan),
      () => {
        var finished = (Totals(), PairCounts {})
        to_mates.write(add_mates => to_singles.write(add_singles => {
          finished = pair_all(
            first,
            second,
            routing,
            capacity,
            results => write(results, add_mates, add_singles),
          )
        }))

        finished
      },
    )
    counts
  }
}

fn list_both(
  first: Input,
  first_settings: Settings,
  second: Input,
  second_settings: Settings,
  plan: Plan,
) {
  // The pairing task is on core 0, so the inputs take the last cores. With only two, the second
  // input shares the pairer's, and with one they both do.
  count = min(plan.core_count, 3)
  (first_core, second_core) = (count - 1, max(count - 2, 0))
  cores.each(count, core => {
    _ = tasks.all(
      () => if core == first_core { list_all(:first, first, first_settings, plan) },
      () => if core == second_core { list_all(:second, second, second_settings, plan) },
    )
  })
}

fn list_all(side: Side, input: Input, settings: Settings, plan: Plan) {
  var reader = input.reader(), trimming = Stream(settings)
  loop {
    is_last = if input is :file(_, _) {
      input.fill(edit reader, max(trimming.wanted, plan.part_size))
    } else {
      fill_from_pipe(input, edit reader, trimming.wanted)
    }

    var listing = trays.borrow(side) else return
    reader.skip(trimming.list(reader.buffered(), is_last, edit listing))
    has_ended = listing.final_totals is not none
    Trays.put_back(side, listing)
    if has_ended { return }
  }
}

// Stops at the end of the unfinished read, though what's wanted may go far beyond a long one. A
// program that writes both pipes can't get there until that read is paired.
fn fill_from_pipe(input: Input, edit reader: io.Reader, wanted: Size) -> Bool {
  var lookout = Lookout()
  while reader.buffered().size < wanted and not lookout.sees_end(reader.buffered()) {
    if input.fill(edit reader, reader.buffered().size + 1) { return true }
  }

  false
}

fn pair_all<E>(
  first: Input,
  second: Input,
  routing: Routing,
  capacity: Size,
  emit: fn(PairResults) fails E,
) -> (Totals, PairCounts) {
  var pairer = Pairer(routing)
  var firsts = Listing(capacity), seconds = Listing(capacity), results = PairResults {}
  loop {
    if not trays.refill(edit firsts, edit seconds) { fail GivenUp {} }
    ending = pairer.pair_off(edit firsts, edit seconds, edit results)
    emit(results)
    known = ending else continue

    // A change may be just what put them out of step.
    first.fail_if_changed()
    second.fail_if_changed()
    match known {
      :finished(reads, counts) => return (reads, counts)
      :out_of_step(place) => fail place
    }
  }
}

fn write<E>(results: PairResults, add_mates: fn([u8]) fails E, add_singles: fn([u8]) fails E) {
  // A tool that takes a read from each in turn would never drain just one of these.
  _ = tasks.all(
    () => if not results.mates_out.bytes().is_empty() { add_mates(results.mates_out.bytes()) },
    () => if not results.stdout.bytes().is_empty() { io.write_stdout(results.stdout.bytes()) },
  )
  if not results.singles.bytes().is_empty() { add_singles(results.singles.bytes()) }
  if not results.faults.is_empty() {
    messages.write_stderr(
      results.faults.map(((side, fault)) => messages.warning(side.line_label, fault)).join("\n")
    )
  }
}
