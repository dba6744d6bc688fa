// The command line and its defaults.
import server/scenarios { CommandResult, run_command }
import ../main { with_tool }
import ../plain { report }

test "by default, a read needs 20 letters between ends of quality 20" with scenarios {
  input = "@twenty\nTACGTNACGTNACGTNACGTNT\n+\n45!!!!!!!!!!!!!!!!!!54\n@empty\n+\n"
    + "@nineteen\nACGTNACGTNACGTNACGTN\n+\nIIIIIIIIIIIIIIIIIII4\n"
  with_tool(() => {
    expect run_command("", input: input) == CommandResult {
      stdout: "@twenty\nACGTNACGTNACGTNACGTN\n+\n5!!!!!!!!!!!!!!!!!!5\n",
      stderr: report([3, 1, 2, 0, 0, 42, 20]),
    }
  })
}

test "a wrong command line is refused" with scenarios {
  with_tool(() => {
    for (arguments, complaint) in [
      ("missing", "no such file"),
      ("-a ACGU in", "A, C, G and T"),
      ("-a '' in", "A, C, G and T"),
      ("-a ACGT -k 4 in", "less than each adapter's length"),
      ("-k 256 in", "--mismatches"),
      ("-q 94 in", "--min-quality"),
      ("-m 0 in", "--min-length"),
      ("--min-overlap 0 in", "--min-overlap"),
      ("--max-read-bytes 0 in", "--max-read-bytes"),
      ("-u -1 in", "--cut-front"),
      ("-u 1.5 in", "--cut-front"),
      ("-u six in", "--cut-front"),
      ("-u '' in", "--cut-front"),
      ("-U -1 --mates in", "--mate-cut-front"),
      ("-U 1.5 --mates in", "--mate-cut-front"),
      ("-U 0 -m 4", "needs --mates"),
      ("-m 4 -A CTGTCT", "needs --mates"),
      ("in --mates-out out", "needs --mates"),
      ("in --singles out", "needs --mates"),
      ("--mates in --mates-out -", "--mates-out"),
      ("--mates in --singles=-", "--singles"),
      ("in --mates missing", "no such file"),
      ("missing --mates in", "no such file"),
      ("-A ACGU --mates in", "A, C, G and T"),
      ("-A '' --mates in", "A, C, G and T"),
      ("-a ACGTA -A ACGT -k 4 --mates in", "less than each adapter's length"),
      ("--mates -", "can't both be standard input"),
      ("- --mates -", "can't both be standard input"),
    ] {
      run = run_command(arguments)
      expect run.exit_code == 2 and run.stdout == "" and run.stderr.contains(complaint)
    }
  })
}
