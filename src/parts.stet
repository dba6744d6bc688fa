// Trims parts of a file apart from each other, and joins them as if it had been read in order.
//
// Marks can look like whole reads, so a part's start is only a guess. The joiner uses the part if
// reading in order arrives at just that place. Otherwise it trims that stretch again itself.
import ./batches
import ./outcomes { Outcome }
import ./outputs { Output }
import ./stream { Results, Settings, Stream }
import ./totals { Totals }

pub data Plan {
  core_count: Size,
  part_size: Size,
  overlap: Size,  // how far to look beyond a part's end for the read that begins the next
} where 1 <= core_count <= 256, part_size >= 1

pub data Part {
  core: Size,
  number: Size = 0,
  span: Span? = none,  // none if no read seems to begin in it
  results: Results,
}

pub fn Part.new(core: Size, plan: Plan) -> Part {
  Part {
    core,
    results: Results { output: Output(plan.part_size + plan.overlap + batches.overshoot) },
  }
}

// The input that a part's results are for, and what the stream made of it.
pub data Span { start: Size, end: Size, progress: stream.Progress }

// The results are right for the span, supposing that a read does begin there.
pub spec fn Span.gives(self, results: Results, file: [u8], settings: Settings) -> Bool {
  @start <= @end <= file.size
    and settings.outcome(file[@start..])
      == results.outcome().plus(@progress.outcome(settings, file[@end..]))
}

pub spec fn Part.is_right(self, file: [u8], settings: Settings) -> Bool {
  if @span is some(span) { span.gives(@results, file, settings) } else { true }
}

// The window begins at `offset` in the file, and has the part and the overlap.
pub fn Part.trim(edit self, edit trimming: Stream, window: [u8], offset: Size, part_size: Size) {
  proved require trimming.is_new()
  claim trimming.is_new()
  claim every file: List<u8> {
    if appears_at(file, window, offset) { @is_right(file, trimming.settings) }
  }

  @span = none
  start = if offset == 0 { 0 } else { trimming.guess_start(window) else return }

  // The next part makes the same guess. Its `@` shows that the read before it has ended.
  beyond = min(part_size, window.size)
  end = trimming.guess_start(window[beyond..]).map(next => beyond + next + 1) else window.size
  used = trimming.feed(window[start..end], false, edit @results)
  @span = Span { start: offset + start, end: offset + start + used, progress: trimming.restart() }
}

// Reads the file in order, but skips what a part has done for it.
pub type Joiner {
  trimming: Stream,
  part_size: Size,
  position: Size = 0,  // of the first byte that isn't finished with
  window: List<u8> = [],
  results: Results = Results {},
  pub readonly written: ProofOnly<Outcome> = proof_only(Outcome {}),
}
  claim @window.size <= max(@part_size, @trimming.settings.max_read_bytes + 1)
  claim every method { @settings() == (old self).settings() }

pub spec fn Joiner.settings(self) -> Settings { @trimming.settings }

// What has been written, and what's due for the rest of the file, make up the file's right answer.
pub spec fn Joiner.is_right(self, file: [u8]) -> Bool {
  @position <= file.size
    and @settings().outcome(file) == @written.plus(@trimming.outcome(file[@position..]))
}

// Each window that this call has loaded came from the file.
spec fn loads_from(file: [u8]) -> Bool {
  every load_window(offset, window, _) returned _ { appears_at(file, window, offset) }
}

pub fn Joiner.new(settings: Settings, part_size: Size) -> Joiner {
  claim result.settings() == settings and every file: List<u8> { result.is_right(file) }

  Joiner { trimming: Stream(settings), part_size }
}

// Writes the part if it can be used, after whatever comes before it. `load` fills a window from an
// offset in the file.
pub fn Joiner.join<E>(
  edit self,
  edit part: Part,
  load: fn(Size, edit [u8]) fails E,
  write: fn(Results) fails E,
) {
  // No part makes it lose or repeat anything, whatever start it guessed and whenever it comes.
  claim every file: List<u8> {
    if succeeds
        and loads_from(file)
        and (old self).is_right(file)
        and (old part).is_right(file, @settings()) {
      @is_right(file)
    }
  }

  span = part.span else return
  if @position < span.start and @position + @trimming.wanted <= span.start + 1 {
    @trim_to(span.start + 1, false, load, write)
  }

  if @position == span.start { @write_part(span, edit part.results, write) }
}

fn Joiner.write_part<E>(edit self, span: Span, edit results: Results, write: fn(Results) fails E) {
  proved require @position == span.start
  claim every file: List<u8> {
    if succeeds and (old self).is_right(file) and span.gives(old results, file, @settings()) {
      @is_right(file)
    }
  }

  if not @trimming.skip(span.progress, edit results) { return }

  @position = span.end
  write_results(results, edit @written, write)
}

// Writes what's left of the file.
pub fn Joiner.finish<E>(
  edit self,
  size: Size,
  load: fn(Size, edit [u8]) fails E,
  write: fn(Results) fails E,
) -> Totals {
  claim every file: List<u8> {
    if succeeds and loads_from(file) and (old self).is_right(file) and size == file.size {
      @written.plus(Outcome { counts: result.counts() }) == @settings().outcome(file)
    }
  }

  @trim_to(size, true, load, write)
  proof stream.nothing_is_left(@trimming)
  @trimming.totals()
}

fn Joiner.trim_to<E>(
  edit self,
  limit: Size,
  is_last: Bool,
  load: fn(Size, edit [u8]) fails E,
  write: fn(Results) fails E,
) {
  claim if succeeds and is_last { @position == limit }
  claim every file: List<u8> {
    if succeeds
        and loads_from(file)
        and (old self).is_right(file)
        and (limit == file.size or not is_last) {
      @is_right(file)
    }
  }

  loop {
    invariant @trimming.settings == old @trimming.settings
    invariant @window.size <= max(@part_size, @trimming.settings.max_read_bytes + 1)
    invariant every file: List<u8> {
      if loads_from(file) and (old self).is_right(file) and (limit == file.size or not is_last) {
        @is_right(file)
      }
    }

    size = min(max(@part_size, @trimming.wanted), limit - @position)
    is_at_limit = @position + size == limit
    @window.grow_to(size, 0)
    load_window(@position, edit @window[..size], load)
    @position += @trimming.feed(@window[..size], is_last and is_at_limit, edit @results)
    write_results(@results, edit @written, write)
    if is_at_limit and not @results.is_full() { return }
  }
}

// A claim can't name a callback's calls, so the joiner makes them only through these two.
fn load_window<E>(offset: Size, edit window: [u8], load: fn(Size, edit [u8]) fails E) {
  load(offset, edit window)
}

fn write_results<E>(
  results: Results,
  edit written: ProofOnly<Outcome>,
  write: fn(Results) fails E,
) {
  write(results)
  written = proof_only(written.plus(results.outcome()))
}
