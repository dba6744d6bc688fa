// Runs the real main on a simulated machine. The tests in command/ do so too, a subject to a file.
import server/scenarios { CommandResult, run_command, start_command }
import ./plain { report }

pub const sample = "@one\nCCTTCC\nAGATCG\n+\n#IIIII\n@IIIII\n@two\nAGATCG\n+\nIIIIII\n"
pub const trimmed_sample = "@one\nCTTCC\n+\nIIIII\n"

pub fn with_tool(scene: fn()) {
  scenarios.run(main, autostart: false, files: [("in", sample)], scene)
}

pub fn run_in_small_parts() -> u8 { run(Plan { core_count: 3, part_size: 400, overlap: 200 }) }

pub fn run_on_one_core() -> u8 { run(Plan { core_count: 1, part_size: 400, overlap: 200 }) }

pub fn run_on_two_cores() -> u8 { run(Plan { core_count: 2, part_size: 3000, overlap: 200 }) }

test "trims a file or standard input" with scenarios {
  expected = CommandResult { stdout: trimmed_sample, stderr: report([2, 1, 1, 0, 2, 18, 5]) }
  with_tool(() => {
    expect run_command("-a AGATCG -m 5 in") == expected
    expect run_command("-a AGATCG -m 5", input: sample) == expected
    expect run_command("-a GGGGGG -a agatcg --min-overlap 9 -m 5 -", input: sample) == expected
    expect run_command("") == CommandResult { stderr: report([0; 7]) }
  })
}

test "a reader that goes away ends the tool with 141" with scenarios {
  with_tool(() => {
    process = start_command("-m 1 in")
    process.close_output()
    expect process.wait_for_exit(1m) == 141
  })
}
