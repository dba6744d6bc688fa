// What a run says on standard error, paired or not.
import io
import ./stream { Fault }

// Adds a line break. Unlike io.print_error, it doesn't ignore a write that fails.
pub fn write_stderr(text: Str) {
  if Stderr.write("{text}\n") is :failed(reason) {
    fail io.Error { path: "standard error", reason }
  }
}

pub fn warning(line_label: Str, fault: Fault) -> Text {
  "readtrim: {line_label} {fault.line_number}: malformed read: {fault.problem.message}"
}
