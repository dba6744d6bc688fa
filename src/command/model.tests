// The whole command against a model of trimming, on generated reads with no damage.
import random
import server/scenarios { CommandResult, run_command }
import ../main { with_tool }
import ../plain { report }
import ../samples { drawn }

// A model of the trimming rules in README.md, which calls none of the program's code.
data Model {
  adapter: Text,
  mismatches: Int,
  min_overlap: Int,
  cut_front: Int,
  min_quality: Int,
  min_length: Int,
}

fn Model.arguments(self) -> Text {
  "-a {@adapter} -k {@mismatches} --min-overlap {@min_overlap} -q {@min_quality} -m {@min_length}"
    + " -u {@cut_front}"
}

fn Model.cut(self, letters: Str) -> Int {
  for start in 0..=letters.size - @min_overlap {
    overlap = min(@adapter.size, letters.size - start)
    var wrong = 0
    for i in 0..overlap { wrong += Int(letters[start + i] != @adapter[i]) }
    if wrong <= @mismatches * overlap / @adapter.size { return start }
  }

  letters.size
}

fn Model.run(self, batch: [(Text, Text)]) -> CommandResult {
  var stdout = "", kept = 0, with_adapter = 0, letters_in = 0, letters_out = 0
  for number, (letters, marks) in batch {
    cut = @cut(letters)
    with_adapter += Int(cut < letters.size)
    letters_in += letters.size

    reliable = List
      .filled_by(cut, at => at)
      .filter(at => at >= @cut_front and Int(marks[at]) - 33 >= @min_quality)
    first = reliable.first() else continue
    end = reliable[reliable.size - 1] + 1
    if end - first < @min_length { continue }
    stdout.add("@r{number}\n{letters[first..end]}\n+\n{marks[first..end]}\n")
    kept += 1
    letters_out += end - first
  }

  counts = [batch.size, kept, batch.size - kept, 0, with_adapter, letters_in, letters_out]
  CommandResult { stdout, stderr: report(counts) }
}

fn wrapped(text: Str, width: Int) -> Text {
  text.bytes.chunks(width).map(line => line.utf8_lossy()).join("\n")
}

test "the whole command agrees with the model" (seed: u64) with scenarios {
  var rng = random.new(seed)
  model = Model {
    adapter: drawn(edit rng, "ACGT", 6 + rng.below(6)).utf8_lossy(),
    mismatches: rng.below(5),
    min_overlap: 1 + rng.below(6),
    cut_front: samples.drawn_cut_front(edit rng),
    min_quality: rng.below(42),
    min_length: 1 + rng.below(12),
  }

  var batch = List<(Text, Text)>(), input = ""
  for number in 0..20 {
    letters = drawn(edit rng, "AACCGGTTN", rng.below([30, 300][number % 2])).utf8_lossy()
    marks = drawn(edit rng, "!+5@@AI~", letters.size).utf8_lossy()
    input.add("@r{number}\n{wrapped(letters, 1 + rng.below(80))}\n")
    input.add("+\n{wrapped(marks, 1 + rng.below(80))}\n")
    batch.push((letters, marks))
  }

  with_tool(() => {
    expect run_command(model.arguments(), input: input) == model.run(batch)
  })
}
