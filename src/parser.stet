// Splits a stream into reads, and finds its place again after a malformed one.
import ./batches { Batch }
import ./reads { Read }
import ./records { Lines, Problem, Unwrapped }

// The most input that one read may take, with its name, its line breaks and the blank lines after
// it.
pub type ByteLimit = Int where 1 <= it <= 1 << 40

pub type Entry =
  | batch(read Batch, text: [u8])  // several well-formed reads, and the text that they came from
  | well_formed(Read)
  | malformed(line_number: Int, Problem)

// All that the parser remembers of the input that it has finished with.
pub data Place {
  line_number: Int = 1,
  is_in_damage: Bool = false,      // the last record was broken, and no other has begun since
  is_skipping_line: Bool = false,  // the rest of this line belongs to a broken record
}

pub type Parser {
  pub readonly max_read_bytes: ByteLimit,
  pub place: Place = Place {},
  batch: Batch = Batch(),
  record: Unwrapped = Unwrapped {},
}

pub fn Parser.new(max_read_bytes: ByteLimit) -> Parser { Parser { max_read_bytes } }

// Passes each entry that's complete to `visit`, and returns how many bytes it has finished with.
// The next window has to begin with the rest. `is_last` says that the input ends with this window.
pub fn Parser.feed(edit self, window: [u8], is_last: Bool, visit: fn(Entry)) -> Size {
  claim result <= window.size

  // The caller never has to keep more than one read's worth, and nothing is left over at the end.
  claim window.size - result <= @max_read_bytes and @max_read_bytes == old @max_read_bytes
  claim if is_last { result == window.size }

  var at: Size = 0
  loop {
    decreases 2 * (window.size - at) + Int(not @place.is_skipping_line)

    at += @skip_to_line(window[at..])
    if at == window.size { return at }

    // In a damaged stretch, most lines would be tried in vain.
    gathered = if @place.is_in_damage { 0 } else { @batch.gather(window[at..], @max_read_bytes) }
    if gathered > 0 {
      visit(:batch(@batch, window[at..at + gathered + 64]))
      @place.line_number += @batch.line_count
      at += gathered
      continue
    }

    var lines = Lines(window[at..].first_items(@max_read_bytes + 1))
    shape = @record.scan(edit lines)
    is_too_large = lines.at > @max_read_bytes
    if lines.is_at_end() and not is_too_large and not is_last { return at }

    match shape {
      :framed(name) if not is_too_large => {
        match @record.bad_character() {
          none => visit(:well_formed(Read { name, letters: @record.letters, marks: @record.marks }))
          some(:bad_mark) => {
            // It may be a space in the name of another read, which was taken for missing marks.
            @give_up(:bad_mark, true, visit)
            continue
          }
          some(problem) => visit(:malformed(@place.line_number, problem))
        }

        @place.is_in_damage = false
        @place.line_number += lines.breaks_passed
        at += lines.at
      }
      :framed(_) => @give_up(:too_large, true, visit)
      :broken(problem, starts_like_a_read) => {
        @give_up(if is_too_large { :too_large } else { problem }, starts_like_a_read, visit)
      }
    }
  }
}

// Skips only a broken record's first line, since what looked like its marks may be the next read.
// Its other lines are then tried in turn, and don't count again unless they start like a read.
fn Parser.give_up(edit self, problem: Problem, starts_like_a_read: Bool, visit: fn(Entry)) {
  if starts_like_a_read or not @place.is_in_damage {
    visit(:malformed(@place.line_number, problem))
  }

  @place.is_in_damage = true
  @place.is_skipping_line = true
}

// Returns where the next line that may begin a record is, or the size of the text.
inline fn Parser.skip_to_line(edit self, text: [u8]) -> Size {
  start = if @place.is_skipping_line { text.find_or_end('\n') } else { 0 }
  if start < text.size { @place.is_skipping_line = false }

  var lines = Lines(text[start..])
  lines.skip_breaks()
  @place.line_number += lines.breaks_passed
  start + lines.at
}

// Returns the first line that looks like the start of a read, not counting the text's first.
pub fn Parser.guess_start(edit self, text: [u8]) -> Size? {
  var at: Size = 0
  loop {
    at += 1 + try text[at..].find_bytes("\n@")
    var lines = Lines(text[at..])
    if @record.scan(edit lines) is :framed(_) and not lines.is_at_end() { return at }
  }
}
