// What the tests in this folder share.
import server/scenarios { CommandResult, run_command, write_file }
import ../plain { report }
import ../stream { Settings }

pub const wrong_length = "it doesn't have one mark for each letter"

// Checks a run with `-m 1`, from a file and from a pipe.
pub fn expect_run(input: Str, stdout: Str, faults: [(Int, Str)], counts: [Int; 7]) {
  var stderr = ""
  for (line, reason) in faults {
    stderr.add("readtrim: line {line}: malformed read: {reason}\n")
  }

  stderr.add(report(counts))
  expected = CommandResult { exit_code: Int(not faults.is_empty()), stdout, stderr }
  write_file("run", input)
  expect run_command("-m 1 run") == expected
  expect run_command("-m 1", input: input) == expected
}

pub fn arguments_for(settings: Settings) -> Text {
  var text = "-q {settings.min_quality} -m {settings.min_length} "
  text.add("--max-read-bytes {settings.max_read_bytes}")
  if settings.cut_front > 0 { text.add(" -u {settings.cut_front}") }
  if settings.wanted.first() is some(first) {
    text.add(" -k {first.mismatches} --min-overlap {first.min_overlap}")
  }

  for adapter in settings.wanted { text.add(" -a {adapter.sequence}") }
  text
}
