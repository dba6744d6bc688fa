// Splits a stream into reads, and finds its place again after a malformed one.
import ./batches { Batch }
import ./grammar { Found, State }
import ./reads { Original }
import ./records { Damage, Lines, Problem, Shape, Unwrapped }
import ./windows { Point, Window }
import ./wrappings

// The most input that one read may take, with its name, its line breaks and the blank lines after
// it.
pub type ByteLimit = Int where 1 <= it <= 1 << 40

// Letters and marks are in the parser's `batch` or `record`, until it's asked for the next entry.
pub type Entry =
  | batch(line_number: Int, text: [u8])  // several well-formed reads, which came from this text
  | well_formed(line_number: Int, name: [u8])
  | malformed(line_number: Int, Problem)

// All that the parser remembers of the input that it has finished with.
pub data Place {
  line_number: Int = 1,
  is_in_damage: Bool = false,      // the last record was broken, and no other has begun since
  is_skipping_line: Bool = false,  // the rest of this line belongs to a broken record
  doubtful_line: Int? = none,      // it may be the last marks of the last read that was counted
} where is_in_damage or doubtful_line is none

pub spec fn Place.state(self) -> State {
  State {
    line_number: @line_number,
    is_in_damage: @is_in_damage,
    is_skipping_line: @is_skipping_line,
    doubtful_line: @doubtful_line,
  }
}

pub type Parser {
  pub readonly max_read_bytes: ByteLimit,
  pub place: Place = Place {},
  pub readonly batch: Batch = Batch(),
  pub readonly record: Unwrapped = Unwrapped {},
}

pub fn Parser.new(max_read_bytes: ByteLimit) -> Parser { Parser { max_read_bytes } }

pub spec fn Parser.point(self, at: Int) -> Point { Point { at, state: @place.state() } }

// What the entry that was just returned stands for.
pub spec fn Parser.found(self, entry: Entry?) -> Found {
  match entry {
    some(:batch(line_number, text)) => Found {
      reads: @batch.originals(text, @batch.count),
      counted: @batch.numbered(text, @batch.count, line_number),
    }
    some(:well_formed(line_number, name)) if @record.letters.size == @record.marks.size => {
      grammar.one_read(line_number, Original {
        name,
        letters: @record.letters,
        marks: @record.marks,
      })
    }
    some(:malformed(line_number, problem)) => grammar.one_warning(line_number, problem)
    else => Found {}
  }
}

// Returns the entry at `at`, and moves that past the bytes that it has finished with. Returns none
// if the window has no whole entry left, and the next window then has to begin with the rest.
// `is_last` says that the input ends with this window.
pub fn Parser.next(edit self, window: [u8], edit at: Size, is_last: Bool) -> Entry? {
  spec seen = Window { bytes: window, is_last, limit: old @max_read_bytes }
  spec start = (old self).point(old at)
  require at <= window.size

  // The entry is just what comes next in the input, so none is lost, repeated or changed.
  claim seen.leads(start, @found(result), @point(at))
  claim if result is some(:well_formed(_, _)) { @record.letters.size == @record.marks.size }
  claim old at <= at <= window.size and @max_read_bytes == old @max_read_bytes

  claim if result is some(:batch(_, text)) { @batch.is_from(text) }

  // The caller never has to keep more than one read's worth, and nothing is left over at the end.
  claim if result is none { window.size - at <= @max_read_bytes }
  claim if result is none and is_last { at == window.size }

  loop {
    decreases 2 * (window.size - at) + Int(not @place.is_skipping_line)
    invariant @max_read_bytes == old @max_read_bytes and seen.leads(start, Found {}, @point(at))

    proof windows.leads_to_line(seen, @point(at))
    at += @skip_to_line(window[at..])
    spec here = @point(at)
    prove seen.leads(start, Found {}, here)
    if at == window.size { return none }

    // In a damaged stretch, most lines would be tried in vain.
    if not @place.is_in_damage and @take_batch(window, edit at) is some(entry) { return entry }

    var lines = Lines(window[at..].first_items(@max_read_bytes + 1))
    shape = @record.scan(edit lines)
    is_too_large = lines.at > @max_read_bytes
    if lines.is_at_end() and not is_too_large and not is_last { return none }

    proof windows.leads_over_record(seen, here)
    spec framing = grammar.framing(lines.text)
    spec step = grammar.judged(framing, lines.breaks_passed, here.state, seen.limit)
    prove seen.leads(start, step.found, Point { at: at + step.size, state: step.state })
    match @judge(shape, is_too_large) {
      :whole(entry) => {
        @place = Place { line_number: @place.line_number + lines.breaks_passed }
        at += lines.at
        prove @place.state() == step.state
        return entry
      }
      :damaged(damage) => {
        is_counted = @place.enter_damage(damage)
        prove @place.state() == step.state
        if is_counted { return :malformed(@place.line_number, damage.problem) }
      }
    }
  }
}

// Does as `next` if the reads at `at` are ordinary enough for a batch, and otherwise returns none.
inline fn Parser.take_batch(edit self, window: [u8], edit at: Size) -> Entry? {
  spec seen = Window { bytes: window, is_last: false, limit: old @max_read_bytes }
  proved require at <= window.size and @place.state() == State { line_number: @place.line_number }
  claim seen.leads((old self).point(old at), @found(result), @point(at))
  claim @max_read_bytes == old @max_read_bytes
  claim if result is some(:batch(_, text)) {
    @batch.is_from(text)
  } else {
    result is none and at == old at and @place == old @place
  }

  gathered = @batch.gather(window[at..], @max_read_bytes)
  if gathered == 0 { return none }

  line_number = @place.line_number
  text = window[at..at + gathered + batches.text_margin]
  proof windows.leads_over_run(seen, at, line_number, @batch.run)
  prove @batch.numbered(text, @batch.count, line_number)
    == wrappings.numbered(@batch.run, line_number)
  @place.line_number += @batch.line_count
  at += gathered
  :batch(line_number, text)
}

type Verdict =
  | whole(Entry)     // well-formed or not, the record is passed over by its length
  | damaged(Damage)  // its length can't be trusted

// Judges the record that was just scanned. The first reason to refuse it is the one that's given.
inline fn Parser.judge(self, shape: Shape, is_too_large: Bool) -> Verdict {
  from shape

  if is_too_large {
    starts_like_a_read = if shape is :broken(damage) { damage.starts_like_a_read } else { true }
    return :damaged(Damage { problem: :too_large, starts_like_a_read })
  }

  name = match shape {
    :framed(found) => found
    :broken(damage) => return :damaged(damage)
  }

  // A bad mark may be a space in the name of another read, which was taken for missing marks.
  flaw = @record.bad_character()
  if flaw == :bad_mark { return :damaged(Damage { problem: :bad_mark }) }

  line_number = @place.line_number
  if flaw is some(problem) { return :whole(:malformed(line_number, problem)) }
  if @place.doubtful_line == line_number { return :whole(:malformed(line_number, :doubtful_name)) }
  if name.has(0) { return :whole(:malformed(line_number, :zero_in_name)) }
  :whole(:well_formed(line_number, name))
}

// Gives up on the record at this line, and returns whether it counts as a read.
//
// Only its first line is skipped, since what looked like its marks may be the next read. Its other
// lines are then tried in turn, and don't count again unless they start like a read.
inline fn Place.enter_damage(edit self, damage: Damage) -> Bool {
  is_counted = damage.starts_like_a_read or not @is_in_damage
  @is_in_damage = true
  @is_skipping_line = true
  if is_counted {
    @doubtful_line = damage.doubtful_line.map(below => @line_number + below)
  }

  is_counted
}

// Returns where the next line that may begin a record is, or the size of the text.
inline fn Parser.skip_to_line(edit self, text: [u8]) -> Size {
  claim @point(result) == windows.next_line(text, (old @place).state())

  start = if @place.is_skipping_line { text.find_or_end('\n') } else { 0 }
  if start < text.size { @place.is_skipping_line = false }

  var lines = Lines(text[start..])
  lines.skip_breaks()
  @place.line_number += lines.breaks_passed
  start + lines.at
}

// Returns the first line that looks like the start of a read, not counting the text's first.
pub fn Parser.guess_start(edit self, text: [u8]) -> Size? {
  var at: Size = 0
  loop {
    at += 1 + try text[at..].find_bytes("\n@")
    var lines = Lines(text[at..])
    if @record.scan(edit lines) is :framed(_) and not lines.is_at_end() { return at }
  }
}
