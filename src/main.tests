// These tests run the real main on a simulated machine.
import server/scenarios { CommandResult, run_command, start_command }

const sample = "@one\nCCTTCC\nAGATCG\n+\n#IIIII\n@IIIII\n@two\nAGATCG\n+\nIIIIII\n"
const trimmed_sample = "@one\nCTTCC\n+\nIIIII\n"

fn with_tool(scene: fn()) {
  scenarios.run(main, autostart: false, files: [("in", sample)], scene)
}

fn report(counts: [Int; 7]) -> Text {
  var text = ""
  for i, label in "total kept dropped malformed with_adapter letters_in letters_out".words()
      .list() {
    text.add("{label.pad_end(13)}{counts[i]}\n")
  }

  text
}

test "trims a file or standard input" with scenarios {
  expected = CommandResult { stdout: trimmed_sample, stderr: report([2, 1, 1, 0, 2, 18, 5]) }
  with_tool(() => {
    expect run_command("-a AGATCG -m 5 in") == expected
    expect run_command("-a AGATCG -m 5", input: sample) == expected
    expect run_command("-a GGGGGG -a agatcg --min-overlap 9 -m 5 -", input: sample) == expected
    expect run_command("") == CommandResult { stderr: report([0; 7]) }
  })
}

test "a malformed read is reported, and the run goes on" with scenarios {
  with_tool(() => {
    expect run_command("-a AGATCG -m 5", input: "\n@bad\nACGT\n+\n{sample}") == CommandResult {
      exit_code: 1,
      stdout: trimmed_sample,
      stderr: "readtrim: line 2: malformed read: it doesn't have one mark for each letter\n"
        + report([3, 1, 1, 1, 2, 18, 5]),
    }
  })
}

test "a wrong command line is refused" with scenarios {
  with_tool(() => {
    for (arguments, complaint) in [
      ("missing", "no such file"),
      ("-a ACGU in", "A, C, G and T"),
      ("-a '' in", "A, C, G and T"),
      ("-a ACGT -k 4 in", "less than each adapter's length"),
      ("-k 256 in", "--mismatches"),
      ("-q 94 in", "--min-quality"),
      ("-m 0 in", "--min-length"),
      ("--min-overlap 0 in", "--min-overlap"),
      ("--max-read-bytes 0 in", "--max-read-bytes"),
    ] {
      run = run_command(arguments)
      expect run.exit_code == 2 and run.stdout == "" and run.stderr.contains(complaint)
    }
  })
}

test "a reader that goes away ends the tool with 141" with scenarios {
  with_tool(() => {
    process = start_command("-m 1 in")
    process.close_output()
    expect process.wait_for_exit(1m) == 141
  })
}
