// Trims a whole run: reads it, and writes the results.
import io
import ./stream { Fault, Results, Settings, Stream }
import ./totals { Totals }

// Any other io.Error comes from the output.
pub data ReadFailed { cause: io.Error }

pub fn trim_in_order(take input: io.Reader, settings: Settings) -> Totals {
  var trimming = Stream(settings), results = Results {}
  loop {
    available = input.fill(trimming.wanted) catch cause { fail ReadFailed { cause } }
    is_last = available < trimming.wanted
    input.skip(trimming.feed(input.buffered(), is_last, edit results))
    write(results)
    if is_last { return trimming.totals() }
  }
}

fn write(results: Results) {
  io.with_stdout(add => add(results.output))
  if not results.faults.is_empty() { io.print_error(results.faults.map(warning).join("\n")) }
}

fn warning(fault: Fault) -> Text {
  "readtrim: line {fault.line_number}: malformed read: {fault.problem.message}"
}
