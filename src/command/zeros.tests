// Zero bytes in an input.
import random
import server/scenarios { CommandResult, read_file, run_command, write_file }
import ../main { run_in_small_parts, with_tool }
import ../plain { pairs_report, report }
import ../samples
import ./helpers { expect_run, wrong_length }

const zero_in_name = "its name has a zero byte"

test "a stretch of zeros from one name to a later one is reported" with scenarios {
  all = List.filled_by(1000, n => "@r{n.zero_pad(5)}\n{"C".repeat(26)}\n+\n{"I".repeat(26)}\n")
  with_tool(() => {
    expect_run(
      "@r0{"\0".repeat(4096)}{all.join("")[4099..]}",
      all[65..].join(""),
      [(1, zero_in_name)],
      [936, 935, 0, 1, 0, 935 * 26, 935 * 26],
    )
    expect_run(
      "@r1\nACGT\n+\nIIII\n@r{"\0".repeat(16)}3\nGGCC\n+\nIIII\n@r4\nTTAA\n+\nABCD\n",
      "@r1\nACGT\n+\nIIII\n@r4\nTTAA\n+\nABCD\n",
      [(5, zero_in_name)],
      [3, 2, 0, 1, 0, 8, 8],
    )
  })
}

test "a read with a zero in its name is skipped by its length" with scenarios {
  with_tool(() => {
    expect_run(
      "@one lane\0\nACGTACG\n+\n@x\nAC\n+\nII\n@two\nGG\nCC\n+\nAB\nCD\n",
      "@two\nGGCC\n+\nABCD\n",
      [(1, zero_in_name)],
      [2, 1, 0, 1, 0, 4, 4],
    )
  })
}

test "a read with a zero in its name keeps any other fault" with scenarios {
  with_tool(() => {
    expect_run(
      "@\0\nA\n+\nI\n@b\0\nAXGT\n+\nIIII\n@c\nACGT\n+\nIIII\n",
      "@c\nACGT\n+\nIIII\n",
      [(1, zero_in_name), (5, "it has a letter other than A, C, G, T or N")],
      [3, 1, 0, 2, 0, 4, 4],
    )
    expect_run("@a\0\nAC\n+\nI\n", "", [(1, wrong_length)], [1, 0, 0, 1, 0, 0, 0])
  })
}

test "a name may have other bytes that aren't printable" with scenarios {
  input = "@5 µl\tlane\u{1}\u{7f}\nACGT\n+\nIIII\n"
  with_tool(() => expect_run(input, input, [], [1, 1, 0, 0, 0, 4, 4]))
}

test "a zero in a second read's name leaves its mate a single" with scenarios {
  with_tool(() => {
    write_file("a.txt", "@p 1\nAACC\n+\nABCD\n@q 1\nGGTT\n+\nIIII\n")
    write_file("b.txt", "@p \0\0\nTTGG\n+\nIIII\n@q 2\nCCAA\n+\nEFGH\n")
    expect run_command("-m 4 a.txt --mates b.txt --singles singles.txt") == CommandResult {
      exit_code: 1,
      stdout: "@q 1\nGGTT\n+\nIIII\n@q 2\nCCAA\n+\nEFGH\n",
      stderr: "readtrim: mates line 1: malformed read: {zero_in_name}\n"
        + report([4, 3, 0, 1, 0, 12, 12])
        + pairs_report(2, 1, 1),
    }

    expect read_file("singles.txt") == "@p 1\nAACC\n+\nABCD\n"
  })
}

test "wherever zeros fall, none is written and the run doesn't exit with 0" (seed: u64)
    with scenarios {
  var rng = random.new(seed)
  input = samples.drawn_run_with_zeros(edit rng, 10)
  scenarios.run(run_in_small_parts, autostart: false, files: [("run", input)], () => {
    for inputs in ["", "run", "--mates run"] {
      run = run_command("-q 0 -m 1 {inputs}", input: input)
      expect run.exit_code == 1 and not run.stdout.has(0)
    }
  })
}
