// Where a paired run's reads go, and when it's out of step.
import server/scenarios { CommandResult, read_file, run_command, write_file }
import ../main { with_tool }
import ../plain { pairs_report, report }
import ./helpers { wrong_length }

test "mates are trimmed by their own adapters, and written in turn" with scenarios {
  with_tool(() => {
    write_file(
      "a.txt",
      "@p/1\nCCTTCC\nAGATCG\n+\n#IIIII\n@IIIII\n@q 1:N\nTTTTTT\n+\nIIIIII\n"
        + "@r\t1\nTTCTGTCT\n+\nIIIIIIII\n@s\nTT\n+\nII\n",
    )
    write_file(
      "b.txt",
      "@p/2\nGGAAGGCTGTCT\n+\nIIIIIIIIIIII\n@q 2:N\nAACTGTCT\n+\nIIIIIIII\n"
        + "@r\t2\nGGAGATCG\n+\nIIIIIII#\n@s\nAAAA\n+\n####\n",
    )
    expect run_command("-a AGATCG -A CTGTCT -k 0 -m 4 a.txt --mates b.txt") == CommandResult {
      stdout: "@p/1\nCTTCC\n+\nIIIII\n@p/2\nGGAAGG\n+\nIIIIII\n"
        + "@r\t1\nTTCTGTCT\n+\nIIIIIIII\n@r\t2\nGGAGATC\n+\nIIIIIII\n",
      stderr: report([8, 4, 4, 0, 3, 60, 26]) + pairs_report(4, 2, 1),
    }
  })
}

test "second reads and singles go to their own files" with scenarios {
  with_tool(() => {
    write_file(
      "b.txt",
      "@p 2\r\nAAGGAG\r\nATCG\r\n+\r\nIIIIII\r\nIIII\r\n@other\r\nCCXC\r\n+\r\nIIII\r\n"
        + "@r 2\r\nTTTTT\r\n+\r\n#IIII\r\n@s 2\r\nGTGT\r\n+\r\n5III\r\n",
    )
    write_file("second.txt", "@old\n{"A".repeat(24)}\n+\n{"I".repeat(24)}\n")
    expect run_command(
      "-a AGATCG -k 0 -m 4 --mates b.txt --mates-out second.txt --singles singles.txt",
      input: "@p 1\nCCTTAGATCG\n+\nIIIIIIIIII\n@q 1\nGGGG\n+\nIIII\n"
        + "@r 1\nCC\n+\nII\n@s 1\nACAC\n+\n@III\n",
    )
      == CommandResult {
        exit_code: 1,
        stdout: "@p 1\nCCTT\n+\nIIII\n@s 1\nACAC\n+\n@III\n",
        stderr: "readtrim: mates line 7: malformed read: it has a letter other than A, C, G, T or N\n"
          + report([8, 6, 1, 1, 2, 39, 24])
          + pairs_report(4, 2, 2),
      }

    expect read_file("second.txt") == "@p 2\nAAGG\n+\nIIII\n@s 2\nGTGT\n+\n5III\n"
    expect read_file("singles.txt") == "@q 1\nGGGG\n+\nIIII\n@r 2\nTTTT\n+\nIIII\n"
  })
}

test "a run stops at a pair whose stems differ, even if its reads are too short" with scenarios {
  with_tool(() => {
    write_file("a.txt", "@p/1 x\nACGT\n+\nIIII\n@q/1\nAC\n+\nII\n@r/1\nCCCC\n+\nIIII\n")
    mates = "@p y\nTTGG\n+\nIIII\n\n@q/3\nGT\n+\nII\n@r/2\nGGGG\n+\nIIII\n"
    expect run_command("-m 4 a.txt --mates -", input: mates) == CommandResult {
      exit_code: 2,
      stdout: "@p/1 x\nACGT\n+\nIIII\n@p y\nTTGG\n+\nIIII\n",
      stderr: "readtrim: out of step at pair 2: the names at line 5 and mates line 6 don't match\n",
    }
  })
}

test "a run stops at a read that has no mate, even a malformed one" with scenarios {
  with_tool(() => {
    write_file("a.txt", "@p\nACGT\n+\nIII\n@q\nCCCC\n+\nIIII\n")
    write_file("b.txt", "@p\nTTGG\n+\nIIII\n@q\nGGGG\n+\nIIII\n@r\nAAAA\n+\nII")
    expect run_command("-m 4 a.txt --mates b.txt") == CommandResult {
      exit_code: 2,
      stdout: "@q\nCCCC\n+\nIIII\n@q\nGGGG\n+\nIIII\n",
      stderr: "readtrim: line 1: malformed read: {wrong_length}\n"
        + "readtrim: out of step at pair 3: the read at mates line 9 has no mate\n",
    }

    expect run_command("-m 4 b.txt --mates a.txt") == CommandResult {
      exit_code: 2,
      stdout: "@q\nGGGG\n+\nIIII\n@q\nCCCC\n+\nIIII\n",
      stderr: "readtrim: mates line 1: malformed read: {wrong_length}\n"
        + "readtrim: out of step at pair 3: the read at line 9 has no mate\n",
    }
  })
}
