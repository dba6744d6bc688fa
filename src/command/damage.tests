// Malformed reads, and how a run goes on after them. zeros.tests has those with zero bytes.
import server/scenarios { CommandResult, run_command }
import ../main { sample, trimmed_sample, with_tool }
import ../plain { report }
import ../samples { keep_all }
import ../stream
import ./helpers { arguments_for, expect_run, wrong_length }

test "a malformed read is reported, and the run goes on" with scenarios {
  with_tool(() => {
    expect run_command("-a AGATCG -m 5", input: "\n@bad\nACG\n+\n{sample}") == CommandResult {
      exit_code: 1,
      stdout: trimmed_sample,
      stderr: "readtrim: line 2: malformed read: it doesn't have one mark for each letter\n"
        + report([3, 1, 1, 1, 2, 18, 5]),
    }
  })
}

test "malformed reads in a row each get their own reason" with scenarios {
  with_tool(() => {
    expect_run(
      "junk\n@a\nACGT\nIIII\n@b\nACGT\n+\nII I\n@c\nGG\n+\nII\n",
      "@c\nGG\n+\nII\n",
      [
        (1, "expected @ and a name"),
        (2, "no + line follows its letters"),
        (5, "it has a mark outside ! to ~"),
      ],
      [4, 1, 0, 3, 0, 2, 2],
    )
  })
}

test "--max-read-bytes counts a read's name and the blank lines after it" with scenarios {
  input = "@a\nACG\n+\nIII\n@bb\nACG\n+\nIII\n@c\nACG\n+\nIII\n\n@d\nT\n+\nI\n"
  with_tool(() => {
    expect run_command("--max-read-bytes 13 -m 1", input: input) == CommandResult {
      exit_code: 1,
      stdout: "@a\nACG\n+\nIII\n@d\nT\n+\nI\n",
      stderr: "readtrim: line 5: malformed read: it takes more than --max-read-bytes\n"
        + "readtrim: line 9: malformed read: it takes more than --max-read-bytes\n"
        + report([4, 2, 0, 2, 0, 4, 4]),
    }
  })
}

test "no read is lost where the results fill up with faults" with scenarios {
  count = stream.max_faults + each(-1, 0, 1)

  // The first read takes all the rest for its marks, so no fault is found until the input ends.
  input = "@r\n{"A".repeat(4 * count)}\n+\n{"@r\nA\n".repeat(count - 1)}@last\nA\n+\nI\n"
  with_tool(() => {
    run = run_command(arguments_for(keep_all), input: input)
    expect run.exit_code == 1 and run.stdout == "@last\nA\n+\nI\n"
    expect run.stderr.count("malformed read") == count
    expect run.stderr.ends_with(report([count + 1, 1, 0, count, 0, 1, 1]))
  })
}

const name_may_be_marks = "its name may be the marks of the read before"

test "a read whose name may be the marks before it is refused" with scenarios {
  with_tool(() => {
    expect_run(
      "@a\nACGT\n+\n@III\nGGCC\n+\nIIII\n",
      "",
      [(1, wrong_length), (4, name_may_be_marks)],
      [2, 0, 0, 2, 0, 0, 0],
    )
    expect_run(
      "@x\nTTTT\n+\nIIII\n@a\nACGT\nACG\n+\n@III\n@II\nGGCC\nGG\n+\nIIII\n@I\n@c\nCCAA\n+\n#III\n",
      "@x\nTTTT\n+\nIIII\n@c\nCAA\n+\nIII\n",
      [(5, wrong_length), (10, name_may_be_marks)],
      [4, 2, 0, 2, 0, 8, 7],
    )
    expect_run(
      "@a\r\nACGT\r\n+\r\n\r\n@III\r\n\r\nGGCC\r\n+\r\nIIII\r\n@c\r\nTT\r\n+\r\nII",
      "@c\nTT\n+\nII\n",
      [(1, wrong_length), (5, name_may_be_marks)],
      [3, 1, 0, 2, 0, 2, 2],
    )
    expect_run(
      "@a\nACGT\n+\n@bcd\nGGCC\n+\nIIII\n@e\nTT\n+\nII\n",
      "@e\nTT\n+\nII\n",
      [(1, wrong_length), (4, name_may_be_marks)],
      [3, 1, 0, 2, 0, 2, 2],
    )
    expect_run(
      "junk\n@a\nACXT\n+\nIIII\n@b\nACGT\nAX\n+\nIIII\n@I\nGGCC\n+\nIIII\n",
      "",
      [
        (1, "expected @ and a name"),
        (2, "it has a letter other than A, C, G, T or N"),
        (6, wrong_length),
        (11, name_may_be_marks),
      ],
      [4, 0, 0, 4, 0, 0, 0],
    )
  })
}

test "a good read is refused if its name is just as long as the marks missing before it"
    with scenarios {
  with_tool(() => {
    expect_run(
      "\n@bad\nACGT\n+\n{sample}",
      "@two\nAGATCG\n+\nIIIIII\n",
      [(2, wrong_length), (5, name_may_be_marks)],
      [3, 1, 0, 2, 0, 6, 6],
    )
  })
}

test "a read whose name can't be the marks before it is written" with scenarios {
  with_tool(() => {
    expect_run(
      "@a\nACGT\n+\n@b 1\nGGCC\n+\nIIII\n",
      "@b 1\nGGCC\n+\nIIII\n",
      [(1, wrong_length)],
      [2, 1, 0, 1, 0, 4, 4],
    )
    expect_run(
      "@a\nACGTAC\n+\n@b\nGGCC\n+\nIIII\n",
      "@b\nGGCC\n+\nIIII\n",
      [(1, wrong_length)],
      [2, 1, 0, 1, 0, 4, 4],
    )

    undamaged = "@a\nACGT\n+\n@III\n@III\nGGCC\n+\nIIII\n"
    expect_run(undamaged, undamaged, [], [2, 2, 0, 0, 0, 8, 8])
  })
}
