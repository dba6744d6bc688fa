import random
import sim
import ./plain
import ./reads
import ./samples

// Describes each entry of an input that arrives `step` bytes at a time.
fn parsed_in_steps(input: [u8], step: Int, limit: ByteLimit) -> List<Text> {
  var parser = Parser(limit), entries = List<Text>(), start = 0, end = 0
  loop {
    is_last = end == input.size
    var used: Size = 0
    while parser.next(input[start..end], edit used, is_last) is some(entry) {
      entries.append(described(parser, entry))
    }

    start += used
    if is_last { return entries }
    end = min(end + step, input.size)
  }
}

fn described(parser: Parser, entry: Entry) -> List<Text> {
  match entry {
    :batch(_, text) => {
      List.filled_by(parser.batch.count, index => spelled(parser.batch.read_in(index, text)))
    }
    :well_formed(_, name) => [spelled(parser.record.named(name))]
    :malformed(line_number, problem) => ["{line_number}: {problem.name}"]
  }
}

fn spelled(found: reads.Read) -> Text {
  concat([found.name, " ", found.letters, " ", found.marks]).utf8_lossy()
}

// Also checks that it makes no difference how the input arrives.
fn parsed(input: Str, limit: ByteLimit = 1000) -> Text {
  whole = parsed_in_steps(input, input.size, limit)
  for step in 1..input.size { expect parsed_in_steps(input, step, limit) == whole }
  whole.join(", ")
}

test "blank lines and a missing last line break are fine" {
  expect parsed("") == "" and parsed("\n\r\n") == ""
  expect parsed("\n@a\nAC\n+\n@I\n\n@b\nG\n+\n+") == "a AC @I, b G +"
}

test "a malformed read counts once, and its neighbors survive" {
  damaged: List<(Text, Problem)> = [
    ("@bad\n", :no_separator),
    ("@bad\nACGT\n", :no_separator),
    ("@bad\nACGT\n@III\n", :no_separator),
    ("@bad\nACGT\n+\n", :wrong_length),
    ("@bad\nACGT\n+\nI\n", :wrong_length),
    ("@bad\nACGT\n+\nIII\n", :wrong_length),
    ("@bad\nACGT\n+\n@I\n@II\n", :wrong_length),
    ("@bad\nACGT\n+\nII\nII\nII\n", :wrong_length),
    ("@bad\n{"ACGT".repeat(9)}\n+\n", :wrong_length),
    ("@bad\nACXTA\n+\n@b\nA\n+\nI\n", :bad_letter),
    ("@bad\nACGT\n+\nII\tI\n", :bad_mark),
  ]
  for (text, problem) in damaged {
    expect parsed("@a\nA\n+\nI\n{text}@b\nCC\n+\nII\n@c\nG\n+\nI\n")
      == "a A I, 5: {problem.name}, b CC II, c G I"
  }
}

test "a read that's just as long as the marks missing before it survives, if its name has a space" {
  expect parsed("@a\nACGTACG\n+\n@b 1\nA\n+\nI\n") == "1: bad_mark, b 1 A I"
}

test "a read whose name alone makes up the marks missing before it is refused" {
  expect parsed("@a\nA\n+\nI\n@bad\nACGT\n+\nII\n@b\nCC\n+\nII\n@c\nG\n+\nI\n")
    == "a A I, 5: wrong_length, 9: doubtful_name, c G I"
}

test "a stray line spoils the read before it" {
  expect parsed("@a\nAC\n+\nII\nII\n@b\nA\n+\nI\n") == "1: wrong_length, b A I"
}

test "a name is doubtful only after the read whose marks it would end" {
  // A line that isn't counted doesn't come between them, but a read of either kind does.
  expect parsed("@a\nACGT\n+\n@I\n@b\nC\n+\nI\n") == "1: wrong_length, 5: doubtful_name"
  expect parsed("@a\nACGTA\n+\n@I\nA\n@b\nC\n+\nI\n") == "1: wrong_length, 4: no_separator, b C I"
  expect parsed("@a\nACGTACG\n+\n@I\nA\n+\nI\n@b\nC\n+\nI\n") == "1: wrong_length, I A I, b C I"

  // The earlier read may have a bad letter, so long as it's counted.
  expect parsed("@a\nAX\n+\n@b\nC\n+\nI\n") == "1: wrong_length, 4: doubtful_name"
  expect parsed("junk\n@a\nAX\n+\n@b\nC\n+\nI\n") == "1: no_name, b C I"
}

test "a read that's too large casts no doubt" {
  input = "@long\nAC\n+\n@b\nC\n+\nI\n"
  expect parsed(input, limit: 14) == "1: wrong_length, 4: doubtful_name"
  expect parsed(input, limit: each(12, 13)) == "1: too_large, b C I"
}

test "a read with a doubtful name keeps any other fault, and is skipped by its length" {
  expect parsed("@a\nAC\n+\n@b\nX\n+\nI\n") == "1: wrong_length, 4: bad_letter"
  expect parsed("@a\nAC\n+\n@b\nCC\n+\n@c\nG\n+\nI\n")
    == "1: wrong_length, 4: wrong_length, 7: doubtful_name"
  expect parsed("@a\nAC\n+\n@b\nCCCCC\n+\n@c\nG\n+\nI\n@d\nT\n+\nI\n")
    == "1: wrong_length, 4: doubtful_name, d T I"
}

test "a zero in a name is the reason only if there's no other" {
  expect parsed("@a\0\nA\n+\nI\n@b\nC\n+\nI\n") == "1: zero_in_name, b C I"
  expect parsed("@a\0\nA\n+\n \n") == "1: bad_mark"
  expect parsed("@a\0\nA\n") == "1: no_separator"
  expect parsed("@a\0\nA\n+\nI\n", limit: 9) == "1: too_large"
}

test "malformed reads in a row are counted apart" {
  expect parsed("junk\nmore\n@a\nAC\n+\nIII\n@b\nAC\n@c\nX\n+\nI\n@d\nACGT\n+\nI")
    == "1: no_name, 3: wrong_length, 7: no_separator, 9: bad_letter, 13: wrong_length"
}

test "a read may take exactly the limit" {
  input = "@a\nACG\n+\nIII\n@b\nA\n+\nI\n@c\nACG\n+\nIII\n"
  expect parsed(input, limit: 13) == "a ACG III, b A I, c ACG III"
  expect parsed(input, limit: 12) == "1: too_large, b A I, 9: too_large"
}

test "any part of a read may be what's too large" {
  long = "A".repeat(50)
  for text in [
    "@{long}\nA\n+\nI\n",
    "@a\n{long}\n+\n{"@".repeat(50)}\n",
    "@a{"\n".repeat(50)}A\n+\nI\n",
    "{long}\n",
  ] {
    expect parsed("{text}@b\nA\n+\nI\n", limit: 20) == "1: too_large, b A I"
  }
}

fn drawn_text(alphabet: Str, size: Int) -> Text {
  List.filled_by(size, _ => sim.one_of(alphabet.bytes)).utf8_lossy()
}

fn wrapped_anyhow(text: Str) -> Text {
  var wrapped = ""
  for character in text.chars {
    wrapped.add("{character}{sim.one_of(["", "", "", "\n", "\r\n", "\n\n"])}")
  }

  wrapped
}

test "reads come back through any wrapping, whatever their marks" (count: u8, step: u8) {
  var input = "", expected = List<Text>()
  for number in 0..count % 8 {
    letters = drawn_text("ACGTNacgtn", Sim.below(40))
    marks = drawn_text("@@++ACI", letters.size)
    input.add("@r{number}\n{wrapped_anyhow(letters)}\n+\n{wrapped_anyhow(marks)}\n")
    expected.push("r{number} {letters} {marks}")
  }

  expect parsed_in_steps(input, Int(step) + 1, 1000) == expected
}

// Marks with letters among them could spell a read of their own, and a name without a space could
// be taken for marks. Those are among README.md's limits.
test "a lost name line costs two reads, and makes up none" (step: u8) {
  lost = 1 + Sim.below(4)
  var input = "", expected = List<Text>()
  for number in 0..5 {
    letters = drawn_text("ACGTNacgtn", Sim.below(40))
    marks = drawn_text("@@@!I~", letters.size)
    if number != lost { input.add("@r {number}\n") }
    input.add("{wrapped_anyhow(letters)}\n+\n{wrapped_anyhow(marks)}\n")
    if number != lost and number != lost - 1 { expected.push("r {number} {letters} {marks}") }
  }

  entries = parsed_in_steps(input, Int(step) + 1, 1000)
  expect entries.filter(entry => not entry.contains(": ")) == expected
  expect entries[lost - 1].ends_with(": wrong_length")
}

test "jumbled lines give the same entries however they arrive" (count: u8, limit: u8) {
  var input = ""
  for _ in 0..count % 24 {
    input.add(sim.one_of(["@a\n", "@\n", "AC\n", "+\n", "II\n", "I", "\r", "\n", "@b\nAC\n+\n"]))
  }

  _ = parsed(input, Int(limit) + 1)
}

test "each read has the line number that the plain version gives it" (seed: u64) {
  var rng = random.new(seed)
  input = samples.drawn_run(edit rng, [], 60)
  var parser = Parser(1 << 24), at: Size = 0, numbers = List<Int>()
  while parser.next(input, edit at, true) is some(entry) {
    match entry {
      :batch(first, _) => {
        numbers.extend(parser.batch.lines_before[..parser.batch.count].map(lines => first + lines))
      }
      :well_formed(number, _) | :malformed(number, _) => numbers.push(number)
    }
  }

  expect numbers == plain.parse(input, 1 << 24).map(found => found.line_number())
}
