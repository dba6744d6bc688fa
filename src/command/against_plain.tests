// The whole command against plain.tests, on generated runs with damage, paired or not.
import random
import server/scenarios { CommandResult, read_file, run_command, write_file }
import ../main { run_in_small_parts, run_on_one_core, run_on_two_cores, with_tool }
import ../plain
import ../samples
import ../stream { Settings }
import ./helpers { arguments_for }

fn plain_result(input: Str, settings: Settings) -> CommandResult {
  (stdout, stderr) = plain.run(input, settings)
  CommandResult { exit_code: Int(stderr.starts_with("readtrim")), stdout, stderr }
}

test "a damaged run gives what the plain version does" (seed: u64) with scenarios {
  var rng = random.new(seed)
  settings = samples.drawn_settings(edit rng)
  input = samples.drawn_run(edit rng, settings.wanted, 50)
  expected = plain_result(input, settings)
  with_tool(() => {
    write_file("run", input)
    expect run_command("{arguments_for(settings)} run") == expected
    expect run_command(arguments_for(settings), input: input) == expected
  })
}

test "cores that finish in any order write a file's reads in order" (seed: u64) with scenarios {
  var rng = random.new(seed)
  settings = samples.drawn_settings(edit rng)
  input = samples.drawn_run(edit rng, settings.wanted, 30)
  expected = plain_result(input, settings)
  simulate(only: [], () => {
    scenarios.run(run_in_small_parts, autostart: false, files: [("run", input)], () => {
      expect run_command("{arguments_for(settings)} run") == expected
    })
  })
}

// Checks a paired run against the plain version, with either input on standard input, or neither.
fn expect_plain_pairs(seed: u64) {
  var rng = random.new(seed)
  settings = samples.drawn_settings(edit rng)
  (first, second) = samples.drawn_pairs(edit rng, settings.wanted, 20)
  (has_mates_out, has_singles) = (rng.below(2) == 0, rng.below(2) == 0)
  mate_cut_front = if rng.below(2) == 0 { some(samples.drawn_cut_front(edit rng)) } else { none }
  mate_settings = Settings { ..settings, cut_front: mate_cut_front else settings.cut_front }
  made = plain.run_paired(first, settings, second, mate_settings, has_mates_out, has_singles)
  expected = CommandResult { exit_code: made.exit_code, stdout: made.stdout, stderr: made.stderr }
  write_file("a", first)
  write_file("b", second)
  write_file("seconds", "old")
  (inputs, input) =
    [("a --mates b", ""), ("--mates b", first), ("a --mates -", second)][rng.below(3)]
  var arguments = "{arguments_for(settings)} {inputs}"
  if mate_cut_front is some(count) { arguments.add(" -U {count}") }
  if has_mates_out { arguments.add(" --mates-out seconds") }
  if has_singles { arguments.add(" --singles singles") }
  expect run_command(arguments, input: input) == expected

  is_finished = made.exit_code < 2
  expect read_file("seconds") == if has_mates_out and is_finished { made.mates_out } else { "old" }
  expect read_file("singles") == if has_singles and is_finished { some(made.singles) } else { none }
}

test "on three cores, a paired run gives what the plain version does" (seed: u64) with scenarios {
  simulate(
    only: [],
    () => scenarios.run(run_in_small_parts, autostart: false, () => expect_plain_pairs(seed)),
  )
}

test "on fewer cores, a paired run gives the same" (seed: u64) with scenarios {
  scenarios.run(run_on_one_core, autostart: false, () => expect_plain_pairs(seed))
  scenarios.run(run_on_two_cores, autostart: false, () => expect_plain_pairs(seed))
}
