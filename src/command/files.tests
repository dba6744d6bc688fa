// When a run creates, replaces or refuses its files.
import server/scenarios { CommandResult, read_file, run_command, write_file }
import ../main { run_in_small_parts, sample, with_tool }
import ../plain { pairs_report, report }
import ../samples { keep_all }
import ../stream { Settings }
import ./helpers { arguments_for }

test "a finished run creates or replaces its files, even with nothing to put in them"
    with scenarios {
  with_tool(() => {
    write_file("empty", "")
    expect run_command("--mates empty --mates-out new --singles in")
      == CommandResult { stderr: report([0; 7]) + pairs_report(0, 0, 0) }
    expect read_file("new") == "" and read_file("in") == ""
  })
}

test "a run that's out of step leaves the file of --mates-out as it was" with scenarios {
  earlier = "@old\nACGT\n+\nABCD\n"
  with_tool(() => {
    write_file("a.txt", "@p/1\nAACC\n+\nIIII\n@q/1\nGGTT\n+\nIIII\n")
    write_file("b.txt", "@p/2\nTTGG\n+\nIIII\n\n@r/2\nCCAA\n+\nIIII\n")
    write_file("second.txt", earlier)
    expect run_command("-m 4 a.txt --mates b.txt --mates-out second.txt") == CommandResult {
      exit_code: 2,
      stdout: "@p/1\nAACC\n+\nIIII\n",
      stderr: "readtrim: out of step at pair 2: the names at line 5 and mates line 6 don't match\n",
    }

    expect read_file("second.txt") == earlier
    expect run_command("-q 0 -m 1 second.txt")
      == CommandResult { stdout: earlier, stderr: report([1, 1, 0, 0, 0, 4, 4]) }
  })
}

test "an output that can't be made fails the run with 3" with scenarios {
  with_tool(() => {
    for outputs in [
      "--mates-out no/out --singles new",
      "--mates-out new --singles no/out",
      "--singles .",
    ] {
      run = run_command("-m 1 --mates in {outputs}", input: sample)
      expect run.exit_code == 3 and run.stdout == "" and read_file("new") is none
      expect run.stderr.starts_with("readtrim: can't write the output")
        and run.stderr.count("\n") == 1
    }
  })
}

test "a run that would use one file twice is refused, and writes nothing" with scenarios {
  with_tool(() => {
    write_file("b.txt", sample)
    for (arguments, uses) in [
      ("--mates b.txt --mates-out ./b.txt", "--mates and --mates-out"),
      ("--mates ./in --mates-out new", "the input and --mates"),
      ("--mates ./in --mates-out no/out", "the input and --mates"),
      ("--mates b.txt --mates-out new --singles in", "the input and --singles"),
      ("--mates b.txt --mates-out new --singles ./new", "--mates-out and --singles"),
    ] {
      expect run_command("-m 4 in {arguments}")
        == CommandResult { exit_code: 2, stderr: "readtrim: {uses} are the same file\n" }
      expect read_file("in") == sample and read_file("b.txt") == sample and read_file("new") is none
    }
  })
}

test "on a failing disk, a paired run is right or says that it failed" with scenarios {
  settings = Settings { ..keep_all, min_length: 2, max_read_bytes: 1000 }
  first = "@p/1\nAC\n+\nII\n@q/1\nG\n+\nI\n".repeat(30)
  second = "@p/2\nTT\n+\nII\n@q/2\nCC\n+\nII\n".repeat(30)
  made = plain.run_paired(first, settings, second, settings, true, true)
  arguments = "{arguments_for(settings)} a --mates b --mates-out seconds --singles singles"
  files: [(Str, [u8]); 3] = [("a", first), ("b", second), ("seconds", "old")]
  scenarios.run(run_in_small_parts, autostart: false, files: files, () => {
    var run = CommandResult {}
    simulate(only: [:error], () => { run = run_command(arguments) })
    (seconds, singles) = (read_file("seconds"), read_file("singles"))
    if run.exit_code == 0 {
      expect run == CommandResult { stdout: made.stdout, stderr: made.stderr }
      expect seconds == made.mates_out and singles == made.singles
    } else {
      expect run.stderr.count("\n") == 1 and made.stdout.starts_with(run.stdout)
      expect run.exit_code == if run.stderr.contains("can't write the output") { 3 } else { 2 }

      // Only a failure to write can come after a file has been replaced.
      expect seconds == "old" or (run.exit_code == 3 and seconds == made.mates_out)
      expect singles is none or (run.exit_code == 3 and singles == made.singles)
    }
  })
}
