// A slow and obvious version of the whole command, for tests to compare the fast code with. It
// holds all of the input, takes a byte at a time, and mustn't call the code that it checks.
import ./adapters
import ./records { Problem }
import ./stream { Settings }

pub data Record { name: List<u8>, letters: List<u8>, marks: List<u8> }
pub type Found = well_formed(line_number: Int, Record) | malformed(line_number: Int, Problem)

pub fn Found.line_number(self) -> Int {
  match self {
    :well_formed(number, _) | :malformed(number, _) => number
  }
}

// A line that isn't blank, without the CRs at its ends.
data Line { number: Int, start: Int, text: List<u8> }

fn lines_of(input: [u8]) -> List<Line> {
  var lines = List<Line>(), start = 0, number = 0
  for whole in input.split('\n') {
    number += 1
    var from = 0, to = whole.size
    while from < to and whole[from] == '\r' { from += 1 }
    while from < to and whole[to - 1] == '\r' { to -= 1 }
    if from < to {
      lines.push(Line { number, start: start + from, text: whole[from..to] })
    }

    start += whole.size + 1
  }

  lines
}

fn is_dna(text: [u8]) -> Bool { text.all(byte => "ACGTNacgtn".bytes.has(byte)) }

// Takes a record from the first of `lines`. Returns it, how many lines it took, and what's wrong
// with its shape.
fn framed(lines: [Line]) -> (Record, Int, Problem?) {
  var record = Record { name: lines[0].text[1..], letters: [], marks: [] }, count = 1
  if lines[0].text[0] != '@' or record.name.is_empty() { return (record, count, :no_name) }

  loop {
    if count == lines.size or lines[count].text[0] == '@' { return (record, count, :no_separator) }
    count += 1
    if lines[count - 1].text == "+".bytes { break }
    record.letters.extend(lines[count - 1].text)
  }

  while record.marks.size < record.letters.size and count < lines.size {
    record.marks.extend(lines[count].text)
    count += 1
  }

  is_whole = record.marks.size == record.letters.size
    and (count == lines.size or lines[count].text[0] == '@')
  (record, count, if is_whole { none } else { :wrong_length })
}

pub fn parse(input: [u8], max_read_bytes: Int) -> List<Found> {
  lines = lines_of(input)
  var found = List<Found>(), at = 0, is_in_damage = false

  // Which of the lines ends the marks of the last read that was counted, if it has them all.
  var last_marks: Int? = none
  while at < lines.size {
    // Nothing beyond the limit is looked at, so the last line may be cut short.
    first = lines[at]
    limit = first.start + max_read_bytes
    var visible = copy lines[at..lines.partition_point(line => line.start <= limit)]
    edit last = visible[visible.size - 1]
    last.text = copy last.text.first_items(limit + 1 - last.start).trim_end_chars("\r")

    (record, count, fault) = framed(visible)
    end = lines.get(at + count)?.start else input.size
    has_bad_mark = record.marks.any(mark => mark < '!' or mark > '~')
    if end <= limit and fault is none and not has_bad_mark {
      found.push(
        if not is_dna(record.letters) {
          :malformed(first.number, :bad_letter)
        } else if last_marks == at {
          :malformed(first.number, :doubtful_name)
        } else if record.name.has(0) {
          :malformed(first.number, :zero_in_name)
        } else {
          :well_formed(first.number, record)
        }
      )
      last_marks = at + count - 1
      at += count
      is_in_damage = false
      continue
    }

    starts_like_a_read = fault is none or (count > 1 and is_dna(visible[1].text))
    problem: Problem = if end > limit { :too_large } else { fault else :bad_mark }
    if starts_like_a_read or not is_in_damage {
      found.push(:malformed(first.number, problem))
      has_all_marks = 0 < record.marks.size and record.marks.size == record.letters.size
      last_marks = if end <= limit and has_all_marks and not has_bad_mark {
        at + count - 1
      } else {
        none
      }
    }

    at += 1
    is_in_damage = true
  }

  found
}

// What becomes of a read in an input that's trimmed alone.
pub data Trimmed {
  line_number: Int,
  problem: Problem? = none,
  stem: List<u8> = [],
  text: List<u8> = [],
  letters_kept: Int = 0,
}

pub fn stem(name: [u8]) -> List<u8> {
  var word = List<u8>()
  for byte in name {
    if byte is ' ' | '\t' { break }
    word.push(byte)
  }

  if word.ends_with("/1") or word.ends_with("/2") { word.truncate(word.size - 2) }
  word
}

fn trimmed(found: Found, settings: Settings) -> Trimmed {
  match found {
    :malformed(line_number, problem) => Trimmed { line_number, problem }
    :well_formed(line_number, Record { name, letters, marks }) => {
      dropped = Trimmed { line_number, stem: stem(name) }
      cut = adapters.plain_earliest_match(settings.wanted, letters)
      lowest = settings.min_quality + 33
      var reliable = List<Int>()
      for at in settings.cut_front..cut {
        if Int(marks[at]) >= lowest { reliable.push(at) }
      }

      first = reliable.first() else return dropped
      last = reliable.last() else return dropped
      if last + 1 - first < settings.min_length { return dropped }
      text =
        concat(["@", name, "\n", letters[first..last + 1], "\n+\n", marks[first..last + 1], "\n"])
      Trimmed { ..dropped, text, letters_kept: last + 1 - first }
    }
  }
}

pub fn trimmed_reads(input: [u8], settings: Settings) -> List<Trimmed> {
  parse(input, settings.max_read_bytes).map(found => trimmed(found, settings))
}

// Returns how many reads have an adapter, and how many letters there are.
fn contents(input: [u8], settings: Settings) -> (Int, Int) {
  var with_adapter = 0, letters_in = 0
  for found in parse(input, settings.max_read_bytes) {
    :well_formed(_, Record { letters, .. }) = found else continue
    with_adapter += Int(adapters.plain_earliest_match(settings.wanted, letters) < letters.size)
    letters_in += letters.size
  }

  (with_adapter, letters_in)
}

fn Trimmed.warning(self, label: Str) -> Text {
  problem = @problem else return ""
  "readtrim: {label} {@line_number}: malformed read: {problem.message}\n"
}

fn totals(all: [Trimmed], kept: [Trimmed], with_adapter: Int, letters_in: Int) -> Text {
  malformed = all.count(each => each.problem is not none)
  dropped = all.size - kept.size - malformed
  letters_out = kept.sum(each => each.letters_kept)
  report([all.size, kept.size, dropped, malformed, with_adapter, letters_in, letters_out])
}

fn text_of(written: [Trimmed]) -> Text { written.flat_map(each => each.text).utf8_lossy() }

// Returns what the command writes to standard output and to standard error.
pub fn run(input: [u8], settings: Settings) -> (Text, Text) {
  all = trimmed_reads(input, settings)
  kept = all.filter(each => each.letters_kept > 0)
  (with_adapter, letters_in) = contents(input, settings)
  warnings = all.map(each => each.warning("line")).join("")
  (text_of(kept), warnings + totals(all, kept, with_adapter, letters_in))
}

// `mates_out` and `singles` are what's sent to those outputs, even if the run doesn't finish.
pub data PairedRun {
  exit_code: Int = 0,
  stdout: Text = "",
  stderr: Text = "",
  mates_out: Text = "",
  singles: Text = "",
}

fn why_out_of_step(first: Trimmed?, second: Trimmed?) -> Text? {
  if first is none {
    return "the read at mates line {(try second).line_number} has no mate"
  }

  if second is none {
    return "the read at line {(try first).line_number} has no mate"
  }

  (one, other) = (try first, try second)
  if one.problem is not none or other.problem is not none or one.stem == other.stem { return none }
  "the names at line {one.line_number} and mates line {other.line_number} don't match"
}

pub fn run_paired(
  first_input: [u8],
  first_settings: Settings,
  second_input: [u8],
  second_settings: Settings,
  has_mates_out: Bool,
  has_singles: Bool,
) -> PairedRun {
  firsts = trimmed_reads(first_input, first_settings)
  seconds = trimmed_reads(second_input, second_settings)
  var made = PairedRun {}, kept = List<Trimmed>(), pairs_kept = 0, singles = 0
  for at in 0..max(firsts.size, seconds.size) {
    if why_out_of_step(firsts.get(at), seconds.get(at)) is some(reason) {
      made.stderr.add("readtrim: out of step at pair {at + 1}: {reason}\n")
      return PairedRun { ..made, exit_code: 2 }
    }

    made.stderr.add(firsts[at].warning("line") + seconds[at].warning("mates line"))
    good = [firsts[at], seconds[at]].filter(each => each.letters_kept > 0)
    pairs_kept += Int(good.size == 2)
    singles += Int(good.size == 1)
    if good.size == 2 {
      made.stdout.add(text_of(if has_mates_out { good[..1] } else { good[..] }))
      if has_mates_out { made.mates_out.add(text_of(good[1..])) }
      kept.extend(good)
    } else if has_singles {
      made.singles.add(text_of(good))
      kept.extend(good)
    }
  }

  (one, other) = (contents(first_input, first_settings), contents(second_input, second_settings))
  made.exit_code = Int(not made.stderr.is_empty())
  made.stderr.add(totals(firsts + seconds, kept, one.0 + other.0, one.1 + other.1))
  made.stderr.add(pairs_report(firsts.size, pairs_kept, singles))
  made
}

pub fn pairs_report(pairs: Int, pairs_kept: Int, singles: Int) -> Text {
  "pairs        {pairs}\npairs_kept   {pairs_kept}\nsingles      {singles}\n"
}

pub fn report(counts: [Int; 7]) -> Text {
  var text = ""
  for i, label in "total kept dropped malformed with_adapter letters_in letters_out".words()
      .list() {
    text.add("{label.pad_end(13)}{counts[i]}\n")
  }

  text
}
