// Trims parts of a file apart from each other, and joins them as if it had been read in order.
//
// Marks can look like whole reads, so a part's start is only a guess. The joiner uses the part if
// reading in order arrives at just that place. Otherwise it trims that stretch again itself.
import ./batches
import ./outputs { Output }
import ./stream { Results, Settings, Stream }
import ./totals { Totals }

pub data Plan {
  core_count: Size,
  part_size: Size,
  overlap: Size,  // how far to look beyond a part's end for the read that begins the next
} where 1 <= core_count <= 256, part_size >= 1

pub data Part {
  core: Size,
  number: Size = 0,
  span: Span? = none,  // none if no read seems to begin in it
  results: Results,
}

pub fn Part.new(core: Size, plan: Plan) -> Part {
  Part {
    core,
    results: Results { output: Output(plan.part_size + plan.overlap + batches.overshoot) },
  }
}

// The input that a part's results are for, and what the stream made of it.
pub data Span { start: Size, end: Size, progress: stream.Progress }

// The window begins at `offset` in the file, and has the part and the overlap.
pub fn Part.trim(edit self, edit trimming: Stream, window: [u8], offset: Size, part_size: Size) {
  @span = none
  start = if offset == 0 { 0 } else { trimming.guess_start(window) else return }

  // The next part makes the same guess. Its `@` shows that the read before it has ended.
  beyond = min(part_size, window.size)
  end = trimming.guess_start(window[beyond..]).map(next => beyond + next + 1) else window.size
  used = trimming.feed(window[start..end], false, edit @results)
  @span = Span { start: offset + start, end: offset + start + used, progress: trimming.restart() }
}

// Reads the file in order, but skips what a part has done for it.
pub type Joiner {
  trimming: Stream,
  part_size: Size,
  position: Size = 0,  // of the first byte that isn't finished with
  window: List<u8> = [],
  results: Results = Results {},
}

pub fn Joiner.new(settings: Settings, part_size: Size) -> Joiner {
  Joiner { trimming: Stream(settings), part_size }
}

// Writes the part if it can be used, after whatever comes before it. `load` fills a window from an
// offset in the file.
pub fn Joiner.join<E>(
  edit self,
  edit part: Part,
  load: fn(Size, edit [u8]) fails E,
  write: fn(Results) fails E,
) {
  span = part.span else return
  if @position < span.start and @position + @trimming.wanted <= span.start + 1 {
    @trim_to(span.start + 1, false, load, write)
  }

  if @position == span.start and @trimming.skip(span.progress, edit part.results) {
    @position = span.end
    write(part.results)
  }
}

// Writes what's left of the file.
pub fn Joiner.finish<E>(
  edit self,
  size: Size,
  load: fn(Size, edit [u8]) fails E,
  write: fn(Results) fails E,
) -> Totals {
  @trim_to(size, true, load, write)
  @trimming.totals()
}

fn Joiner.trim_to<E>(
  edit self,
  limit: Size,
  is_last: Bool,
  load: fn(Size, edit [u8]) fails E,
  write: fn(Results) fails E,
) {
  loop {
    size = min(max(@part_size, @trimming.wanted), limit - @position)
    is_at_limit = @position + size == limit
    @window.grow_to(size, 0)
    load(@position, edit @window[..size])
    @position += @trimming.feed(@window[..size], is_last and is_at_limit, edit @results)
    write(@results)
    if is_at_limit and not @results.is_full() { return }
  }
}
