// Trims a whole run: reads it, and writes the results.
import cores
import io
import system
import ./outcomes { Outcome }
import ./parts { Joiner, Plan }
import ./same_files
import ./stream { Fault, Results, Settings, Stream }
import ./totals { Counts, Totals }
import ./turns { Dealer, Turns }

// Any other io.Error comes from the output.
pub data ReadFailed { cause: io.Error }

// Reads standard input if there's no path. Only a file can be read in parts.
pub fn trim(path: Path?, settings: Settings, plan: Plan) -> Totals {
  claim never uses Stdout except [write]

  opened = open(path)
  same_files.fail_if_any([opened?.1])
  (file, before) = take opened else return trim_in_order(io.stdin(), settings)
  if before.kind is not :file { return trim_in_order(file.into_reader(), settings) }

  counts = if before.size > plan.part_size {
    trim_in_parts(file, before.size, settings, plan)
  } else {
    trim_in_order(file.reader(), settings) catch ReadFailed(failure) {
      // A Reader gives this reason both for a file that has become shorter and for a timeout.
      if failure.cause.reason is :busy { fail_if_changed(file, before) }
      fail failure
    }
  }

  fail_if_changed(file, before)
  counts
}

// Returns none for a standard input that can only be read in order.
pub fn open(path: Path?) -> (io.File, io.Stat)? {
  {
    file = if path is some(name) { io.open(name) } else { try io.open_stdin() }
    before = file.stat()
    (file, before)
  } catch cause {
    fail ReadFailed { cause }
  }
}

// This is File.fail_if_changed, whose failures couldn't be told from the output's.
pub fn fail_if_changed(file: io.File, before: io.Stat) {
  now = file.stat() catch cause { fail ReadFailed { cause } }
  if now.size != before.size or now.modified != before.modified {
    fail ReadFailed { cause: file.error(:changed) }
  }
}

fn trim_in_order(take input: io.Reader, settings: Settings) -> Totals {
  proved require input.position() == 0 and input.end == system.no_limit
  claim never uses files except [files.read]
  claim every contents: List<u8> {
    if succeeds and io.holds(input.name, contents) {
      io.printed() == settings.outcome(contents).output
        and result.counts() == settings.outcome(contents).counts
    }
  }

  spec name = input.name
  spec var written = Outcome {}
  var trimming = Stream(settings), results = Results {}
  loop {
    invariant io.printed() == written.output and written.counts == Counts {}
    invariant every contents: List<u8> {
      if io.holds(name, contents) {
        input.position() <= contents.size
          and settings.outcome(contents)
            == written.plus(trimming.outcome(contents[input.position()..]))
      }
    }

    available = input.fill(trimming.wanted) catch cause { fail ReadFailed { cause } }
    is_last = available < trimming.wanted
    input.skip(trimming.feed(input.buffered(), is_last, edit results))
    write(results)
    spec written = written.plus(results.outcome())
    proof stream.nothing_is_left(trimming)
    if is_last and not results.is_full() { return trimming.totals() }
  }
}

fn trim_in_parts(file: io.File, size: Size, settings: Settings, plan: Plan) -> Totals {
  part_count = size.ceil_div(plan.part_size)
  core_count = min(plan.core_count, part_count)
  with Turns = Dealer(part_count, Plan { ..plan, core_count }, Joiner(settings, plan.part_size)) {
    cores.each(core_count, core => trim_parts(core, file, size, settings, plan))
    var joiner = Turns.finish()
    joiner.finish(size, (offset, edit window) => load(file, offset, edit window), write)
  }
}

fn trim_parts(core: Size, file: io.File, size: Size, settings: Settings, plan: Plan) {
  var trimming = Stream(settings), buffer = List.filled(plan.part_size + plan.overlap, u8(0))
  loop {
    var part = turns.next_part(core) else return
    offset = part.number * plan.part_size
    edit window = buffer.first_items(size - offset)
    load(file, offset, edit window)
    part.trim(edit trimming, window, offset, plan.part_size)

    var next = Turns.hand_in(part)
    loop {
      var turn = take next else break
      turn.joiner.join(edit turn.part, (at, edit into) => load(file, at, edit into), write)
      next = Turns.end_turn(turn)
    }
  }
}

// File.read_at would hand each read that misses the cache to a helper thread, and this core has
// nothing else to do. The window is within the size that the file had at the start.
fn load(file: io.File, offset: Size, edit window: [u8]) {
  var filled: Size = 0
  while filled < window.size {
    match Disk.read_at(file.handle, offset + filled, edit window[filled..]) {
      :ok(0) => fail ReadFailed { cause: file.error(:changed) }
      :ok(size) => filled += size
      :failed(reason) => fail ReadFailed { cause: file.error(reason) }
    }
  }
}

fn write(results: Results) {
  claim if succeeds { io.printed() == results.output.bytes() }

  io.with_stdout(add => add(results.output.bytes()))
  if not results.faults.is_empty() {
    write_stderr(results.faults.map(fault => warning("line", fault)).join("\n"))
  }
}

// Adds a line break. Unlike io.print_error, it doesn't ignore a write that fails.
pub fn write_stderr(text: Str) {
  if Stderr.write("{text}\n") is :failed(reason) {
    fail io.Error { path: "standard error", reason }
  }
}

pub fn warning(line_label: Str, fault: Fault) -> Text {
  "readtrim: {line_label} {fault.line_number}: malformed read: {fault.problem.message}"
}
