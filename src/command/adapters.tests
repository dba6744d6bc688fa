// Where an adapter cuts a read.
import server/scenarios { CommandResult, run_command }
import ../main { with_tool }
import ../plain { report }

test "a read is cut at the earliest match, and part of an adapter gets its share of mismatches"
    with scenarios {
  input = "@two wrong\nCCCCCGATCGGNCCAGATCGGA\n+\nIIIIIIIIIIIIIIIIIIIIII\n"
    + "@three at the end\nCCCCAGC\n+\nIIIIIII\n"
    + "@four at the end\nCCCCAGCT\n+\nIIIIIIII\n"
    + "@earliest\nCCCCTTTTGGGGAGATCGGA\n+\nIIIIIIIIIIIIIIIIIIII\n"
  with_tool(() => {
    expect run_command("-a AGATCGGA -a TTTTGGGG -k 2 -m 1", input: input) == CommandResult {
      stdout: "@two wrong\nCCCC\n+\nIIII\n@three at the end\nCCCCAGC\n+\nIIIIIII\n"
        + "@four at the end\nCCCC\n+\nIIII\n@earliest\nCCC\n+\nIII\n",
      stderr: report([4, 4, 0, 0, 3, 57, 18]),
    }
  })
}

test "part of an adapter needs --min-overlap letters, but a whole one doesn't" with scenarios {
  input = "@five\nCCCCAGATC\n+\nIIIIIIIII\n@six\nCCCCAGATCG\n+\nIIIIIIIIII\n"
    + "@whole\nccggttCC\n+\nIIIIIIII\n@part\nCCCCGGT\n+\nIIIIIII\n"
  arguments = "-a GGTT -a AGATCGGA -k 0 --min-overlap 6 -m 1"
  with_tool(() => {
    expect run_command(arguments, input: input) == CommandResult {
      stdout: "@five\nCCCCAGATC\n+\nIIIIIIIII\n@six\nCCCC\n+\nIIII\n"
        + "@whole\ncc\n+\nII\n@part\nCCCCGGT\n+\nIIIIIII\n",
      stderr: report([4, 4, 0, 0, 2, 34, 22]),
    }
  })
}
