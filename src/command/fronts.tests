// --cut-front and --mate-cut-front.
import server/scenarios { CommandResult, read_file, run_command, write_file }
import ../main { sample, with_tool }
import ../plain { pairs_report, report }

test "the front is taken off as well as an adapter" with scenarios {
  input = "@one\nTTTCCTTCCAGATCGTT\n+\nABCDEFGHIIIIIIIII\n@two\nGGGcattAGA\n+\nIII5678III\n"
  with_tool(() => {
    expect run_command("-a AGATCG -k 0 -u 3 -m 4", input: input) == CommandResult {
      stdout: "@one\nCCTTCC\n+\nDEFGHI\n@two\ncatt\n+\n5678\n",
      stderr: report([2, 2, 0, 0, 2, 27, 10]),
    }
  })
}

test "an adapter that begins in the front leaves nothing" with scenarios {
  input = "@in the front\nCCAGATCGTTCCTT\n+\nIIIIIIIIIIIIII\n"
    + "@after it\nCCTTCCTAGATCG\n+\nABCDEFGIIIIII\n"
  with_tool(() => {
    expect run_command("-u 6 -a AGATCG -k 0 -m 1", input: input)
      == CommandResult { stdout: "@after it\nT\n+\nG\n", stderr: report([2, 1, 1, 0, 2, 27, 1]) }
  })
}

test "the front counts from the first letter, whatever the wrapping and the marks" with scenarios {
  with_tool(() => {
    write_file(
      "reads.txt",
      "@poor front\nACGT\nACGT\nAC\n+\n##II\n@ABC\nDE\n"
        + "@poor next\nTTTT\nTGGC\nATCA\n+\nIIII\nI#4A\n#CD#\n@short\nACGT\nACGT\n+\nIIII\nIIII\n",
    )
    expect run_command("--cut-front 5 -m 4 reads.txt") == CommandResult {
      stdout: "@poor front\nCGTAC\n+\nABCDE\n@poor next\nCATC\n+\nA#CD\n",
      stderr: report([3, 2, 1, 0, 0, 30, 9]),
    }
  })
}

test "a read that's all front is dropped, and a fault there is still a fault" with scenarios {
  input = "@under\nACG\n+\nIII\n@exact\nACGT\n+\nIIII\n@over\nACGTC\n+\nIIIIA\n"
    + "@bad\nAXGTCCCC\n+\nIIIIIIII\n"
  with_tool(() => {
    expect run_command("-u 4 -m 1", input: input) == CommandResult {
      exit_code: 1,
      stdout: "@over\nC\n+\nA\n",
      stderr: "readtrim: line 13: malformed read: it has a letter other than A, C, G, T or N\n"
        + report([4, 1, 2, 1, 0, 12, 1]),
    }
  })
}

test "the front may be far longer than any read" with scenarios {
  with_tool(() => {
    expect run_command("-a AGATCG -m 1 -u {Int.max_value()}", input: sample.repeat(10))
      == CommandResult { stderr: report([20, 0, 20, 0, 20, 180, 0]) }
  })
}

test "both mates lose their fronts, which can leave a single" with scenarios {
  with_tool(() => {
    write_file("a.txt", "@p/1\nAACCGG\n+\nABCDEF\n@q/1\nTTACG\n+\nIIIII\n")
    write_file("b.txt", "@p/2\nTTGGCCA\n+\nABCDEFG\n@q/2\nCCTGCA\n+\nIIFGHI\n")
    expect run_command("-u 2 -m 4 --singles singles.txt a.txt --mates b.txt") == CommandResult {
      stdout: "@p/1\nCCGG\n+\nCDEF\n@p/2\nGGCCA\n+\nCDEFG\n",
      stderr: report([4, 3, 1, 0, 0, 24, 13]) + pairs_report(2, 1, 1),
    }

    expect read_file("singles.txt") == "@q/2\nTGCA\n+\nFGHI\n"
  })
}

test "second reads can have a front of their own, even of no letters" with scenarios {
  with_tool(() => {
    write_file("a.txt", "@p/1\nAAACCGG\n+\nABCDEFG\n")
    write_file("b.txt", "@p/2\nTTGG\n+\nABCD\n")
    expect run_command("-u 3 -U 0 -m 4 a.txt --mates b.txt") == CommandResult {
      stdout: "@p/1\nCCGG\n+\nDEFG\n@p/2\nTTGG\n+\nABCD\n",
      stderr: report([2, 2, 0, 0, 0, 11, 8]) + pairs_report(1, 1, 0),
    }

    write_file("a.txt", "@p/1\nAACCGG\n+\nABCDEF\n")
    write_file("b.txt", "@p/2\nTTGGAACTGTCT\n+\nABCDEFIIIIII\n")
    arguments = "--mate-cut-front 2 -A CTGTCT -k 0 -m 4 a.txt --mates b.txt"
    expect run_command(arguments) == CommandResult {
      stdout: "@p/1\nAACCGG\n+\nABCDEF\n@p/2\nGGAA\n+\nCDEF\n",
      stderr: report([2, 2, 0, 0, 1, 18, 10]) + pairs_report(1, 1, 0),
    }
  })
}
