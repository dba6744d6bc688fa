// These tests run the real main on a simulated machine.
import random
import server/scenarios { CommandResult, read_file, run_command, start_command, write_file }
import ./plain { pairs_report, report }
import ./samples

const sample = "@one\nCCTTCC\nAGATCG\n+\n#IIIII\n@IIIII\n@two\nAGATCG\n+\nIIIIII\n"
const trimmed_sample = "@one\nCTTCC\n+\nIIIII\n"

fn with_tool(scene: fn()) {
  scenarios.run(main, autostart: false, files: [("in", sample)], scene)
}

test "trims a file or standard input" with scenarios {
  expected = CommandResult { stdout: trimmed_sample, stderr: report([2, 1, 1, 0, 2, 18, 5]) }
  with_tool(() => {
    expect run_command("-a AGATCG -m 5 in") == expected
    expect run_command("-a AGATCG -m 5", input: sample) == expected
    expect run_command("-a GGGGGG -a agatcg --min-overlap 9 -m 5 -", input: sample) == expected
    expect run_command("") == CommandResult { stderr: report([0; 7]) }
  })
}

test "a malformed read is reported, and the run goes on" with scenarios {
  with_tool(() => {
    expect run_command("-a AGATCG -m 5", input: "\n@bad\nACG\n+\n{sample}") == CommandResult {
      exit_code: 1,
      stdout: trimmed_sample,
      stderr: "readtrim: line 2: malformed read: it doesn't have one mark for each letter\n"
        + report([3, 1, 1, 1, 2, 18, 5]),
    }
  })
}

// Checks a run with `-m 1`, from a file and from a pipe.
fn expect_run(input: Str, stdout: Str, faults: [(Int, Str)], counts: [Int; 7]) {
  var stderr = ""
  for (line, reason) in faults {
    stderr.add("readtrim: line {line}: malformed read: {reason}\n")
  }

  stderr.add(report(counts))
  expected = CommandResult { exit_code: Int(not faults.is_empty()), stdout, stderr }
  write_file("run", input)
  expect run_command("-m 1 run") == expected
  expect run_command("-m 1", input: input) == expected
}

const wrong_length = "it doesn't have one mark for each letter"
const name_may_be_marks = "its name may be the marks of the read before"

test "a read whose name may be the marks before it is refused" with scenarios {
  with_tool(() => {
    expect_run(
      "@a\nACGT\n+\n@III\nGGCC\n+\nIIII\n",
      "",
      [(1, wrong_length), (4, name_may_be_marks)],
      [2, 0, 0, 2, 0, 0, 0],
    )
    expect_run(
      "@x\nTTTT\n+\nIIII\n@a\nACGT\nACG\n+\n@III\n@II\nGGCC\nGG\n+\nIIII\n@I\n@c\nCCAA\n+\n#III\n",
      "@x\nTTTT\n+\nIIII\n@c\nCAA\n+\nIII\n",
      [(5, wrong_length), (10, name_may_be_marks)],
      [4, 2, 0, 2, 0, 8, 7],
    )
    expect_run(
      "@a\r\nACGT\r\n+\r\n\r\n@III\r\n\r\nGGCC\r\n+\r\nIIII\r\n@c\r\nTT\r\n+\r\nII",
      "@c\nTT\n+\nII\n",
      [(1, wrong_length), (5, name_may_be_marks)],
      [3, 1, 0, 2, 0, 2, 2],
    )
    expect_run(
      "@a\nACGT\n+\n@bcd\nGGCC\n+\nIIII\n@e\nTT\n+\nII\n",
      "@e\nTT\n+\nII\n",
      [(1, wrong_length), (4, name_may_be_marks)],
      [3, 1, 0, 2, 0, 2, 2],
    )
    expect_run(
      "junk\n@a\nACXT\n+\nIIII\n@b\nACGT\nAX\n+\nIIII\n@I\nGGCC\n+\nIIII\n",
      "",
      [
        (1, "expected @ and a name"),
        (2, "it has a letter other than A, C, G, T or N"),
        (6, wrong_length),
        (11, name_may_be_marks),
      ],
      [4, 0, 0, 4, 0, 0, 0],
    )
  })
}

test "a good read is refused if its name is just as long as the marks missing before it"
    with scenarios {
  with_tool(() => {
    expect_run(
      "\n@bad\nACGT\n+\n{sample}",
      "@two\nAGATCG\n+\nIIIIII\n",
      [(2, wrong_length), (5, name_may_be_marks)],
      [3, 1, 0, 2, 0, 6, 6],
    )
  })
}

test "a read whose name can't be the marks before it is written" with scenarios {
  with_tool(() => {
    expect_run(
      "@a\nACGT\n+\n@b 1\nGGCC\n+\nIIII\n",
      "@b 1\nGGCC\n+\nIIII\n",
      [(1, wrong_length)],
      [2, 1, 0, 1, 0, 4, 4],
    )
    expect_run(
      "@a\nACGTAC\n+\n@b\nGGCC\n+\nIIII\n",
      "@b\nGGCC\n+\nIIII\n",
      [(1, wrong_length)],
      [2, 1, 0, 1, 0, 4, 4],
    )

    undamaged = "@a\nACGT\n+\n@III\n@III\nGGCC\n+\nIIII\n"
    expect_run(undamaged, undamaged, [], [2, 2, 0, 0, 0, 8, 8])
  })
}

const zero_in_name = "its name has a zero byte"

test "a stretch of zeros from one name to a later one is reported" with scenarios {
  all = List.filled_by(1000, n => "@r{n.zero_pad(5)}\n{"C".repeat(26)}\n+\n{"I".repeat(26)}\n")
  with_tool(() => {
    expect_run(
      "@r0{"\0".repeat(4096)}{all.join("")[4099..]}",
      all[65..].join(""),
      [(1, zero_in_name)],
      [936, 935, 0, 1, 0, 935 * 26, 935 * 26],
    )
    expect_run(
      "@r1\nACGT\n+\nIIII\n@r{"\0".repeat(16)}3\nGGCC\n+\nIIII\n@r4\nTTAA\n+\nABCD\n",
      "@r1\nACGT\n+\nIIII\n@r4\nTTAA\n+\nABCD\n",
      [(5, zero_in_name)],
      [3, 2, 0, 1, 0, 8, 8],
    )
  })
}

test "a read with a zero in its name is skipped by its length" with scenarios {
  with_tool(() => {
    expect_run(
      "@one lane\0\nACGTACG\n+\n@x\nAC\n+\nII\n@two\nGG\nCC\n+\nAB\nCD\n",
      "@two\nGGCC\n+\nABCD\n",
      [(1, zero_in_name)],
      [2, 1, 0, 1, 0, 4, 4],
    )
  })
}

test "a read with a zero in its name keeps any other fault" with scenarios {
  with_tool(() => {
    expect_run(
      "@\0\nA\n+\nI\n@b\0\nAXGT\n+\nIIII\n@c\nACGT\n+\nIIII\n",
      "@c\nACGT\n+\nIIII\n",
      [(1, zero_in_name), (5, "it has a letter other than A, C, G, T or N")],
      [3, 1, 0, 2, 0, 4, 4],
    )
    expect_run("@a\0\nAC\n+\nI\n", "", [(1, wrong_length)], [1, 0, 0, 1, 0, 0, 0])
  })
}

test "a name may have other bytes that aren't printable" with scenarios {
  input = "@5 µl\tlane\u{1}\u{7f}\nACGT\n+\nIIII\n"
  with_tool(() => expect_run(input, input, [], [1, 1, 0, 0, 0, 4, 4]))
}

test "a zero in a second read's name leaves its mate a single" with scenarios {
  with_tool(() => {
    write_file("a.txt", "@p 1\nAACC\n+\nABCD\n@q 1\nGGTT\n+\nIIII\n")
    write_file("b.txt", "@p \0\0\nTTGG\n+\nIIII\n@q 2\nCCAA\n+\nEFGH\n")
    expect run_command("-m 4 a.txt --mates b.txt --singles singles.txt") == CommandResult {
      exit_code: 1,
      stdout: "@q 1\nGGTT\n+\nIIII\n@q 2\nCCAA\n+\nEFGH\n",
      stderr: "readtrim: mates line 1: malformed read: {zero_in_name}\n"
        + report([4, 3, 0, 1, 0, 12, 12])
        + pairs_report(2, 1, 1),
    }

    expect read_file("singles.txt") == "@p 1\nAACC\n+\nABCD\n"
  })
}

test "the front is taken off as well as an adapter" with scenarios {
  input = "@one\nTTTCCTTCCAGATCGTT\n+\nABCDEFGHIIIIIIIII\n@two\nGGGcattAGA\n+\nIII5678III\n"
  with_tool(() => {
    expect run_command("-a AGATCG -k 0 -u 3 -m 4", input: input) == CommandResult {
      stdout: "@one\nCCTTCC\n+\nDEFGHI\n@two\ncatt\n+\n5678\n",
      stderr: report([2, 2, 0, 0, 2, 27, 10]),
    }
  })
}

test "the front counts from the first letter, whatever the wrapping and the marks" with scenarios {
  with_tool(() => {
    write_file(
      "reads.txt",
      "@poor front\nACGT\nACGT\nAC\n+\n##II\n@ABC\nDE\n"
        + "@poor next\nTTTT\nTGGC\nATCA\n+\nIIII\nI#4A\n#CD#\n@short\nACGT\nACGT\n+\nIIII\nIIII\n",
    )
    expect run_command("--cut-front 5 -m 4 reads.txt") == CommandResult {
      stdout: "@poor front\nCGTAC\n+\nABCDE\n@poor next\nCATC\n+\nA#CD\n",
      stderr: report([3, 2, 1, 0, 0, 30, 9]),
    }
  })
}

test "a read that's all front is dropped, and a fault there is still a fault" with scenarios {
  input = "@under\nACG\n+\nIII\n@exact\nACGT\n+\nIIII\n@over\nACGTC\n+\nIIIIA\n"
    + "@bad\nAXGTCCCC\n+\nIIIIIIII\n"
  with_tool(() => {
    expect run_command("-u 4 -m 1", input: input) == CommandResult {
      exit_code: 1,
      stdout: "@over\nC\n+\nA\n",
      stderr: "readtrim: line 13: malformed read: it has a letter other than A, C, G, T or N\n"
        + report([4, 1, 2, 1, 0, 12, 1]),
    }
  })
}

test "the front may be far longer than any read" with scenarios {
  with_tool(() => {
    expect run_command("-a AGATCG -m 1 -u {Int.max_value()}", input: sample.repeat(10))
      == CommandResult { stderr: report([20, 0, 20, 0, 20, 180, 0]) }
  })
}

test "a wrong command line is refused" with scenarios {
  with_tool(() => {
    for (arguments, complaint) in [
      ("missing", "no such file"),
      ("-a ACGU in", "A, C, G and T"),
      ("-a '' in", "A, C, G and T"),
      ("-a ACGT -k 4 in", "less than each adapter's length"),
      ("-k 256 in", "--mismatches"),
      ("-q 94 in", "--min-quality"),
      ("-m 0 in", "--min-length"),
      ("--min-overlap 0 in", "--min-overlap"),
      ("--max-read-bytes 0 in", "--max-read-bytes"),
      ("-u -1 in", "--cut-front"),
      ("-u 1.5 in", "--cut-front"),
      ("-u six in", "--cut-front"),
      ("-u '' in", "--cut-front"),
      ("-U -1 --mates in", "--mate-cut-front"),
      ("-U 1.5 --mates in", "--mate-cut-front"),
      ("-U 0 -m 4", "needs --mates"),
      ("-m 4 -A CTGTCT", "needs --mates"),
      ("in --mates-out out", "needs --mates"),
      ("in --singles out", "needs --mates"),
      ("--mates in --mates-out -", "--mates-out"),
      ("--mates in --singles=-", "--singles"),
      ("in --mates missing", "no such file"),
      ("missing --mates in", "no such file"),
      ("-A ACGU --mates in", "A, C, G and T"),
      ("-A '' --mates in", "A, C, G and T"),
      ("-a ACGTA -A ACGT -k 4 --mates in", "less than each adapter's length"),
      ("--mates -", "can't both be standard input"),
      ("- --mates -", "can't both be standard input"),
    ] {
      run = run_command(arguments)
      expect run.exit_code == 2 and run.stdout == "" and run.stderr.contains(complaint)
    }
  })
}

test "a reader that goes away ends the tool with 141" with scenarios {
  with_tool(() => {
    process = start_command("-m 1 in")
    process.close_output()
    expect process.wait_for_exit(1m) == 141
  })
}

// A model of the trimming rules in README.md, which calls none of the program's code.
data Model {
  adapter: Text,
  mismatches: Int,
  min_overlap: Int,
  cut_front: Int,
  min_quality: Int,
  min_length: Int,
}

fn Model.arguments(self) -> Text {
  "-a {@adapter} -k {@mismatches} --min-overlap {@min_overlap} -q {@min_quality} -m {@min_length}"
    + " -u {@cut_front}"
}

fn Model.cut(self, letters: Str) -> Int {
  for start in 0..=letters.size - @min_overlap {
    overlap = min(@adapter.size, letters.size - start)
    var wrong = 0
    for i in 0..overlap { wrong += Int(letters[start + i] != @adapter[i]) }
    if wrong <= @mismatches * overlap / @adapter.size { return start }
  }

  letters.size
}

fn Model.run(self, batch: [(Text, Text)]) -> CommandResult {
  var stdout = "", kept = 0, with_adapter = 0, letters_in = 0, letters_out = 0
  for number, (letters, marks) in batch {
    cut = @cut(letters)
    with_adapter += Int(cut < letters.size)
    letters_in += letters.size

    reliable = List
      .filled_by(cut, at => at)
      .filter(at => at >= @cut_front and Int(marks[at]) - 33 >= @min_quality)
    first = reliable.first() else continue
    end = reliable[reliable.size - 1] + 1
    if end - first < @min_length { continue }
    stdout.add("@r{number}\n{letters[first..end]}\n+\n{marks[first..end]}\n")
    kept += 1
    letters_out += end - first
  }

  counts = [batch.size, kept, batch.size - kept, 0, with_adapter, letters_in, letters_out]
  CommandResult { stdout, stderr: report(counts) }
}

fn drawn(edit rng: random.Rng, alphabet: Str, size: Int) -> Text {
  List.filled_by(size, _ => alphabet[rng.below(alphabet.size)]).utf8_lossy()
}

fn wrapped(text: Str, width: Int) -> Text {
  text.bytes.chunks(width).map(line => line.utf8_lossy()).join("\n")
}

test "the whole command agrees with the model" (seed: u64) with scenarios {
  var rng = random.new(seed)
  model = Model {
    adapter: drawn(edit rng, "ACGT", 6 + rng.below(6)),
    mismatches: rng.below(5),
    min_overlap: 1 + rng.below(6),
    cut_front: samples.drawn_cut_front(edit rng),
    min_quality: rng.below(42),
    min_length: 1 + rng.below(12),
  }

  var batch = List<(Text, Text)>(), input = ""
  for number in 0..20 {
    letters = drawn(edit rng, "AACCGGTTN", rng.below([30, 300][number % 2]))
    marks = drawn(edit rng, "!+5@@AI~", letters.size)
    input.add("@r{number}\n{wrapped(letters, 1 + rng.below(80))}\n")
    input.add("+\n{wrapped(marks, 1 + rng.below(80))}\n")
    batch.push((letters, marks))
  }

  with_tool(() => {
    expect run_command(model.arguments(), input: input) == model.run(batch)
  })
}

fn arguments_for(settings: Settings) -> Text {
  var text = "-q {settings.min_quality} -m {settings.min_length} "
  text.add("--max-read-bytes {settings.max_read_bytes}")
  if settings.cut_front > 0 { text.add(" -u {settings.cut_front}") }
  if settings.wanted.first() is some(first) {
    text.add(" -k {first.mismatches} --min-overlap {first.min_overlap}")
  }

  for adapter in settings.wanted { text.add(" -a {adapter.sequence}") }
  text
}

fn plain_result(input: Str, settings: Settings) -> CommandResult {
  (stdout, stderr) = plain.run(input, settings)
  CommandResult { exit_code: Int(stderr.starts_with("readtrim")), stdout, stderr }
}

test "a damaged run gives what the plain version does" (seed: u64) with scenarios {
  var rng = random.new(seed)
  settings = samples.drawn_settings(edit rng)
  input = samples.drawn_run(edit rng, settings.wanted, 50)
  expected = plain_result(input, settings)
  with_tool(() => {
    write_file("run", input)
    expect run_command("{arguments_for(settings)} run") == expected
    expect run_command(arguments_for(settings), input: input) == expected
  })
}

test "wherever zeros fall, none is written and the run doesn't exit with 0" (seed: u64)
    with scenarios {
  var rng = random.new(seed)
  input = samples.drawn_run_with_zeros(edit rng, 10)
  scenarios.run(run_in_small_parts, autostart: false, files: [("run", input)], () => {
    for inputs in ["", "run", "--mates run"] {
      run = run_command("-q 0 -m 1 {inputs}", input: input)
      expect run.exit_code == 1 and not run.stdout.has(0)
    }
  })
}

test "no read is lost where the results fill up with faults" with scenarios {
  settings = Settings { wanted: [], min_quality: 0, min_length: 1, max_read_bytes: 1 << 24 }
  count = stream.max_faults + each(-1, 0, 1)

  // The first read takes all the rest for its marks, so no fault is found until the input ends.
  input = "@r\n{"A".repeat(4 * count)}\n+\n{"@r\nA\n".repeat(count - 1)}@last\nA\n+\nI\n"
  with_tool(() => {
    run = run_command(arguments_for(settings), input: input)
    expect run.exit_code == 1 and run.stdout == "@last\nA\n+\nI\n"
    expect run.stderr.count("malformed read") == count
    expect run.stderr.ends_with(report([count + 1, 1, 0, count, 0, 1, 1]))
  })
}

fn run_in_small_parts() -> u8 { run(Plan { core_count: 3, part_size: 400, overlap: 200 }) }

test "cores that finish in any order write a file's reads in order" (seed: u64) with scenarios {
  var rng = random.new(seed)
  settings = samples.drawn_settings(edit rng)
  input = samples.drawn_run(edit rng, settings.wanted, 30)
  expected = plain_result(input, settings)
  simulate(only: [], () => {
    scenarios.run(run_in_small_parts, autostart: false, files: [("run", input)], () => {
      expect run_command("{arguments_for(settings)} run") == expected
    })
  })
}

test "mates are trimmed by their own adapters, and written in turn" with scenarios {
  with_tool(() => {
    write_file(
      "a.txt",
      "@p/1\nCCTTCC\nAGATCG\n+\n#IIIII\n@IIIII\n@q 1:N\nTTTTTT\n+\nIIIIII\n"
        + "@r\t1\nTTCTGTCT\n+\nIIIIIIII\n@s\nTT\n+\nII\n",
    )
    write_file(
      "b.txt",
      "@p/2\nGGAAGGCTGTCT\n+\nIIIIIIIIIIII\n@q 2:N\nAACTGTCT\n+\nIIIIIIII\n"
        + "@r\t2\nGGAGATCG\n+\nIIIIIII#\n@s\nAAAA\n+\n####\n",
    )
    expect run_command("-a AGATCG -A CTGTCT -k 0 -m 4 a.txt --mates b.txt") == CommandResult {
      stdout: "@p/1\nCTTCC\n+\nIIIII\n@p/2\nGGAAGG\n+\nIIIIII\n"
        + "@r\t1\nTTCTGTCT\n+\nIIIIIIII\n@r\t2\nGGAGATC\n+\nIIIIIII\n",
      stderr: report([8, 4, 4, 0, 3, 60, 26]) + pairs_report(4, 2, 1),
    }
  })
}

test "second reads and singles go to their own files" with scenarios {
  with_tool(() => {
    write_file(
      "b.txt",
      "@p 2\r\nAAGGAG\r\nATCG\r\n+\r\nIIIIII\r\nIIII\r\n@other\r\nCCXC\r\n+\r\nIIII\r\n"
        + "@r 2\r\nTTTTT\r\n+\r\n#IIII\r\n@s 2\r\nGTGT\r\n+\r\n5III\r\n",
    )
    write_file("second.txt", "@old\n{"A".repeat(24)}\n+\n{"I".repeat(24)}\n")
    expect run_command(
      "-a AGATCG -k 0 -m 4 --mates b.txt --mates-out second.txt --singles singles.txt",
      input: "@p 1\nCCTTAGATCG\n+\nIIIIIIIIII\n@q 1\nGGGG\n+\nIIII\n"
        + "@r 1\nCC\n+\nII\n@s 1\nACAC\n+\n@III\n",
    )
      == CommandResult {
        exit_code: 1,
        stdout: "@p 1\nCCTT\n+\nIIII\n@s 1\nACAC\n+\n@III\n",
        stderr: "readtrim: mates line 7: malformed read: it has a letter other than A, C, G, T or N\n"
          + report([8, 6, 1, 1, 2, 39, 24])
          + pairs_report(4, 2, 2),
      }

    expect read_file("second.txt") == "@p 2\nAAGG\n+\nIIII\n@s 2\nGTGT\n+\n5III\n"
    expect read_file("singles.txt") == "@q 1\nGGGG\n+\nIIII\n@r 2\nTTTT\n+\nIIII\n"
  })
}

test "both mates lose their fronts, which can leave a single" with scenarios {
  with_tool(() => {
    write_file("a.txt", "@p/1\nAACCGG\n+\nABCDEF\n@q/1\nTTACG\n+\nIIIII\n")
    write_file("b.txt", "@p/2\nTTGGCCA\n+\nABCDEFG\n@q/2\nCCTGCA\n+\nIIFGHI\n")
    expect run_command("-u 2 -m 4 --singles singles.txt a.txt --mates b.txt") == CommandResult {
      stdout: "@p/1\nCCGG\n+\nCDEF\n@p/2\nGGCCA\n+\nCDEFG\n",
      stderr: report([4, 3, 1, 0, 0, 24, 13]) + pairs_report(2, 1, 1),
    }

    expect read_file("singles.txt") == "@q/2\nTGCA\n+\nFGHI\n"
  })
}

test "second reads can have a front of their own, even of no letters" with scenarios {
  with_tool(() => {
    write_file("a.txt", "@p/1\nAAACCGG\n+\nABCDEFG\n")
    write_file("b.txt", "@p/2\nTTGG\n+\nABCD\n")
    expect run_command("-u 3 -U 0 -m 4 a.txt --mates b.txt") == CommandResult {
      stdout: "@p/1\nCCGG\n+\nDEFG\n@p/2\nTTGG\n+\nABCD\n",
      stderr: report([2, 2, 0, 0, 0, 11, 8]) + pairs_report(1, 1, 0),
    }

    write_file("a.txt", "@p/1\nAACCGG\n+\nABCDEF\n")
    write_file("b.txt", "@p/2\nTTGGAACTGTCT\n+\nABCDEFIIIIII\n")
    arguments = "--mate-cut-front 2 -A CTGTCT -k 0 -m 4 a.txt --mates b.txt"
    expect run_command(arguments) == CommandResult {
      stdout: "@p/1\nAACCGG\n+\nABCDEF\n@p/2\nGGAA\n+\nCDEF\n",
      stderr: report([2, 2, 0, 0, 1, 18, 10]) + pairs_report(1, 1, 0),
    }
  })
}

test "a finished run creates or replaces its files, even with nothing to put in them"
    with scenarios {
  with_tool(() => {
    write_file("empty", "")
    expect run_command("--mates empty --mates-out new --singles in")
      == CommandResult { stderr: report([0; 7]) + pairs_report(0, 0, 0) }
    expect read_file("new") == "" and read_file("in") == ""
  })
}

test "an output that can't be made fails the run with 3" with scenarios {
  with_tool(() => {
    for outputs in [
      "--mates-out no/out --singles new",
      "--mates-out new --singles no/out",
      "--singles .",
    ] {
      run = run_command("-m 1 --mates in {outputs}", input: sample)
      expect run.exit_code == 3 and run.stdout == "" and read_file("new") is none
      expect run.stderr.starts_with("readtrim: can't write the output")
        and run.stderr.count("\n") == 1
    }
  })
}

test "a run stops at a pair whose stems differ, even if its reads are too short" with scenarios {
  with_tool(() => {
    write_file("a.txt", "@p/1 x\nACGT\n+\nIIII\n@q/1\nAC\n+\nII\n@r/1\nCCCC\n+\nIIII\n")
    mates = "@p y\nTTGG\n+\nIIII\n\n@q/3\nGT\n+\nII\n@r/2\nGGGG\n+\nIIII\n"
    expect run_command("-m 4 a.txt --mates -", input: mates) == CommandResult {
      exit_code: 2,
      stdout: "@p/1 x\nACGT\n+\nIIII\n@p y\nTTGG\n+\nIIII\n",
      stderr: "readtrim: out of step at pair 2: the names at line 5 and mates line 6 don't match\n",
    }
  })
}

test "a run stops at a read that has no mate, even a malformed one" with scenarios {
  with_tool(() => {
    write_file("a.txt", "@p\nACGT\n+\nIII\n@q\nCCCC\n+\nIIII\n")
    write_file("b.txt", "@p\nTTGG\n+\nIIII\n@q\nGGGG\n+\nIIII\n@r\nAAAA\n+\nII")
    expect run_command("-m 4 a.txt --mates b.txt") == CommandResult {
      exit_code: 2,
      stdout: "@q\nCCCC\n+\nIIII\n@q\nGGGG\n+\nIIII\n",
      stderr: "readtrim: line 1: malformed read: {wrong_length}\n"
        + "readtrim: out of step at pair 3: the read at mates line 9 has no mate\n",
    }

    expect run_command("-m 4 b.txt --mates a.txt") == CommandResult {
      exit_code: 2,
      stdout: "@q\nGGGG\n+\nIIII\n@q\nCCCC\n+\nIIII\n",
      stderr: "readtrim: mates line 1: malformed read: {wrong_length}\n"
        + "readtrim: out of step at pair 3: the read at line 9 has no mate\n",
    }
  })
}

test "a run that would use one file twice is refused, and writes nothing" with scenarios {
  with_tool(() => {
    write_file("b.txt", sample)
    for (arguments, uses) in [
      ("--mates b.txt --mates-out ./b.txt", "--mates and --mates-out"),
      ("--mates ./in --mates-out new", "the input and --mates"),
      ("--mates ./in --mates-out no/out", "the input and --mates"),
      ("--mates b.txt --mates-out new --singles in", "the input and --singles"),
      ("--mates b.txt --mates-out new --singles ./new", "--mates-out and --singles"),
    ] {
      expect run_command("-m 4 in {arguments}")
        == CommandResult { exit_code: 2, stderr: "readtrim: {uses} are the same file\n" }
      expect read_file("in") == sample and read_file("b.txt") == sample and read_file("new") is none
    }
  })
}

fn run_on_one_core() -> u8 { run(Plan { core_count: 1, part_size: 400, overlap: 200 }) }

fn run_on_two_cores() -> u8 { run(Plan { core_count: 2, part_size: 3000, overlap: 200 }) }

// Checks a paired run against the plain version, with either input on standard input, or neither.
fn expect_plain_pairs(seed: u64) {
  var rng = random.new(seed)
  settings = samples.drawn_settings(edit rng)
  (first, second) = samples.drawn_pairs(edit rng, settings.wanted, 20)
  (has_mates_out, has_singles) = (rng.below(2) == 0, rng.below(2) == 0)
  mate_cut_front = if rng.below(2) == 0 { some(samples.drawn_cut_front(edit rng)) } else { none }
  mate_settings = Settings { ..settings, cut_front: mate_cut_front else settings.cut_front }
  made = plain.run_paired(first, settings, second, mate_settings, has_mates_out, has_singles)
  expected = CommandResult { exit_code: made.exit_code, stdout: made.stdout, stderr: made.stderr }
  write_file("a", first)
  write_file("b", second)
  write_file("seconds", "old")
  (inputs, input) =
    [("a --mates b", ""), ("--mates b", first), ("a --mates -", second)][rng.below(3)]
  var arguments = "{arguments_for(settings)} {inputs}"
  if mate_cut_front is some(count) { arguments.add(" -U {count}") }
  if has_mates_out { arguments.add(" --mates-out seconds") }
  if has_singles { arguments.add(" --singles singles") }
  expect run_command(arguments, input: input) == expected

  is_finished = made.exit_code < 2
  expect read_file("seconds") == if has_mates_out and is_finished { made.mates_out } else { "old" }
  expect read_file("singles") == if has_singles and is_finished { some(made.singles) } else { none }
}

test "on three cores, a paired run gives what the plain version does" (seed: u64) with scenarios {
  simulate(
    only: [],
    () => scenarios.run(run_in_small_parts, autostart: false, () => expect_plain_pairs(seed)),
  )
}

test "on fewer cores, a paired run gives the same" (seed: u64) with scenarios {
  scenarios.run(run_on_one_core, autostart: false, () => expect_plain_pairs(seed))
  scenarios.run(run_on_two_cores, autostart: false, () => expect_plain_pairs(seed))
}

test "on a failing disk, a paired run is right or says that it failed" with scenarios {
  settings = Settings { wanted: [], min_quality: 0, min_length: 2, max_read_bytes: 1000 }
  first = "@p/1\nAC\n+\nII\n@q/1\nG\n+\nI\n".repeat(30)
  second = "@p/2\nTT\n+\nII\n@q/2\nCC\n+\nII\n".repeat(30)
  made = plain.run_paired(first, settings, second, settings, true, true)
  arguments = "{arguments_for(settings)} a --mates b --mates-out seconds --singles singles"
  files: [(Str, [u8]); 3] = [("a", first), ("b", second), ("seconds", "old")]
  scenarios.run(run_in_small_parts, autostart: false, files: files, () => {
    var run = CommandResult {}
    simulate(only: [:error], () => { run = run_command(arguments) })
    (seconds, singles) = (read_file("seconds"), read_file("singles"))
    if run.exit_code == 0 {
      expect run == CommandResult { stdout: made.stdout, stderr: made.stderr }
      expect seconds == made.mates_out and singles == made.singles
    } else {
      expect run.stderr.count("\n") == 1 and made.stdout.starts_with(run.stdout)
      expect run.exit_code == if run.stderr.contains("can't write the output") { 3 } else { 2 }

      // Only a failure to write can come after a file has been replaced.
      expect seconds == "old" or (run.exit_code == 3 and seconds == made.mates_out)
      expect singles is none or (run.exit_code == 3 and singles == made.singles)
    }
  })
}

test "a read is cut at the earliest match, and part of an adapter gets its share of mismatches"
    with scenarios {
  input = "@two wrong\nCCCCCGATCGGNCCAGATCGGA\n+\nIIIIIIIIIIIIIIIIIIIIII\n"
    + "@three at the end\nCCCCAGC\n+\nIIIIIII\n"
    + "@four at the end\nCCCCAGCT\n+\nIIIIIIII\n"
    + "@earliest\nCCCCTTTTGGGGAGATCGGA\n+\nIIIIIIIIIIIIIIIIIIII\n"
  with_tool(() => {
    expect run_command("-a AGATCGGA -a TTTTGGGG -k 2 -m 1", input: input) == CommandResult {
      stdout: "@two wrong\nCCCC\n+\nIIII\n@three at the end\nCCCCAGC\n+\nIIIIIII\n"
        + "@four at the end\nCCCC\n+\nIIII\n@earliest\nCCC\n+\nIII\n",
      stderr: report([4, 4, 0, 0, 3, 57, 18]),
    }
  })
}

test "part of an adapter needs --min-overlap letters, but a whole one doesn't" with scenarios {
  input = "@five\nCCCCAGATC\n+\nIIIIIIIII\n@six\nCCCCAGATCG\n+\nIIIIIIIIII\n"
    + "@whole\nccggttCC\n+\nIIIIIIII\n@part\nCCCCGGT\n+\nIIIIIII\n"
  arguments = "-a GGTT -a AGATCGGA -k 0 --min-overlap 6 -m 1"
  with_tool(() => {
    expect run_command(arguments, input: input) == CommandResult {
      stdout: "@five\nCCCCAGATC\n+\nIIIIIIIII\n@six\nCCCC\n+\nIIII\n"
        + "@whole\ncc\n+\nII\n@part\nCCCCGGT\n+\nIIIIIII\n",
      stderr: report([4, 4, 0, 0, 2, 34, 22]),
    }
  })
}

test "by default, a read needs 20 letters between ends of quality 20" with scenarios {
  input = "@twenty\nTACGTNACGTNACGTNACGTNT\n+\n45!!!!!!!!!!!!!!!!!!54\n@empty\n+\n"
    + "@nineteen\nACGTNACGTNACGTNACGTN\n+\nIIIIIIIIIIIIIIIIIII4\n"
  with_tool(() => {
    expect run_command("", input: input) == CommandResult {
      stdout: "@twenty\nACGTNACGTNACGTNACGTN\n+\n5!!!!!!!!!!!!!!!!!!5\n",
      stderr: report([3, 1, 2, 0, 0, 42, 20]),
    }
  })
}

test "--max-read-bytes counts a read's name and the blank lines after it" with scenarios {
  input = "@a\nACG\n+\nIII\n@bb\nACG\n+\nIII\n@c\nACG\n+\nIII\n\n@d\nT\n+\nI\n"
  with_tool(() => {
    expect run_command("--max-read-bytes 13 -m 1", input: input) == CommandResult {
      exit_code: 1,
      stdout: "@a\nACG\n+\nIII\n@d\nT\n+\nI\n",
      stderr: "readtrim: line 5: malformed read: it takes more than --max-read-bytes\n"
        + "readtrim: line 9: malformed read: it takes more than --max-read-bytes\n"
        + report([4, 2, 0, 2, 0, 4, 4]),
    }
  })
}

test "malformed reads in a row each get their own reason" with scenarios {
  with_tool(() => {
    expect_run(
      "junk\n@a\nACGT\nIIII\n@b\nACGT\n+\nII I\n@c\nGG\n+\nII\n",
      "@c\nGG\n+\nII\n",
      [
        (1, "expected @ and a name"),
        (2, "no + line follows its letters"),
        (5, "it has a mark outside ! to ~"),
      ],
      [4, 1, 0, 3, 0, 2, 2],
    )
  })
}

test "an adapter that begins in the front leaves nothing" with scenarios {
  input = "@in the front\nCCAGATCGTTCCTT\n+\nIIIIIIIIIIIIII\n"
    + "@after it\nCCTTCCTAGATCG\n+\nABCDEFGIIIIII\n"
  with_tool(() => {
    expect run_command("-u 6 -a AGATCG -k 0 -m 1", input: input)
      == CommandResult { stdout: "@after it\nT\n+\nG\n", stderr: report([2, 1, 1, 0, 2, 27, 1]) }
  })
}

test "a run that's out of step leaves the file of --mates-out as it was" with scenarios {
  earlier = "@old\nACGT\n+\nABCD\n"
  with_tool(() => {
    write_file("a.txt", "@p/1\nAACC\n+\nIIII\n@q/1\nGGTT\n+\nIIII\n")
    write_file("b.txt", "@p/2\nTTGG\n+\nIIII\n\n@r/2\nCCAA\n+\nIIII\n")
    write_file("second.txt", earlier)
    expect run_command("-m 4 a.txt --mates b.txt --mates-out second.txt") == CommandResult {
      exit_code: 2,
      stdout: "@p/1\nAACC\n+\nIIII\n",
      stderr: "readtrim: out of step at pair 2: the names at line 5 and mates line 6 don't match\n",
    }

    expect read_file("second.txt") == earlier
    expect run_command("-q 0 -m 1 second.txt")
      == CommandResult { stdout: earlier, stderr: report([1, 1, 0, 0, 0, 4, 4]) }
  })
}
