// Trims a run that has no mates: reads it, and writes the results.
import cores
import io
import system
import ./inputs { Input, ReadFailed }
import ./messages
import ./outcomes { Outcome }
import ./parts { Joiner, Plan }
import ./same_files
import ./stream { Results, Settings, Stream }
import ./totals { Counts, Totals }
import ./turns { Dealer, Turns }

// Only a regular file can be read in parts.
pub fn trim(input: Input, settings: Settings, plan: Plan) -> Totals {
  claim never uses Stdout except [write]

  same_files.fail_if_any(input)
  counts = match input {
    :file(file, stat) if stat.size > plan.part_size =>
      trim_in_parts(file, stat.size, settings, plan)
    else => trim_in_order(input, input.reader(), settings)
  }

  input.fail_if_changed()
  counts
}

// The input's Reader is passed too, so that the claim can say what it holds.
fn trim_in_order(input: Input, take reader: io.Reader, settings: Settings) -> Totals {
  proved require reader.position() == 0 and reader.end == system.no_limit
  claim never uses files except [files.read]
  claim every contents: List<u8> {
    if succeeds and io.holds(reader.name, contents) {
      io.printed() == settings.outcome(contents).output
        and result.counts() == settings.outcome(contents).counts
    }
  }

  spec name = reader.name
  spec var written = Outcome {}
  var trimming = Stream(settings), results = Results {}
  loop {
    invariant io.printed() == written.output and written.counts == Counts {}
    invariant every contents: List<u8> {
      if io.holds(name, contents) {
        reader.position() <= contents.size
          and settings.outcome(contents)
            == written.plus(trimming.outcome(contents[reader.position()..]))
      }
    }

    is_last = input.fill(edit reader, trimming.wanted)
    reader.skip(trimming.feed(reader.buffered(), is_last, edit results))
    write(results)
    spec written = written.plus(results.outcome())
    proof stream.nothing_is_left(trimming)
    if is_last and not results.is_full() { return trimming.totals() }
  }
}

fn trim_in_parts(file: io.File, size: Size, settings: Settings, plan: Plan) -> Totals {
  part_count = size.ceil_div(plan.part_size)
  core_count = min(plan.core_count, part_count)
  with Turns = Dealer(part_count, Plan { ..plan, core_count }, Joiner(settings, plan.part_size)) {
    cores.each(core_count, core => trim_parts(core, file, size, settings, plan))
    var joiner = Turns.finish()
    joiner.finish(size, (offset, edit window) => load(file, offset, edit window), write)
  }
}

fn trim_parts(core: Size, file: io.File, size: Size, settings: Settings, plan: Plan) {
  var trimming = Stream(settings), buffer = List.filled(plan.part_size + plan.overlap, u8(0))
  loop {
    var part = turns.next_part(core) else return
    offset = part.number * plan.part_size
    edit window = buffer.first_items(size - offset)
    load(file, offset, edit window)
    part.trim(edit trimming, window, offset, plan.part_size)

    var next = Turns.hand_in(part)
    loop {
      var turn = take next else break
      turn.joiner.join(edit turn.part, (at, edit into) => load(file, at, edit into), write)
      next = Turns.end_turn(turn)
    }
  }
}

// File.read_at would hand each read that misses the cache to a helper thread, and this core has
// nothing else to do. The window is within the size that the file had at the start.
fn load(file: io.File, offset: Size, edit window: [u8]) {
  var filled: Size = 0
  while filled < window.size {
    match Disk.read_at(file.handle, offset + filled, edit window[filled..]) {
      :ok(0) => fail ReadFailed { cause: file.error(:changed) }
      :ok(size) => filled += size
      :failed(reason) => fail ReadFailed { cause: file.error(reason) }
    }
  }
}

fn write(results: Results) {
  claim if succeeds { io.printed() == results.output.bytes() }

  io.with_stdout(add => add(results.output.bytes()))
  if not results.faults.is_empty() {
    messages.write_stderr(results.faults.map(fault => messages.warning("line", fault)).join("\n"))
  }
}
