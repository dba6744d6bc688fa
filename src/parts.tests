import random
import tasks
import ./samples { keep_all }

fn Results.add(edit self, more: Results) {
  expect more.faults.size <= stream.max_faults
  @output.add(more.output.bytes())
  @faults.extend(more.faults)
}

fn load(input: [u8], at: Size, edit window: [u8], edit loaded: Int) {
  window.copy_from(input[at..at + window.size])
  loaded += window.size
}

// Returns the totals, and how many bytes the joiner read itself.
fn trim_in_parts(
  input: [u8],
  settings: Settings,
  part_size: Size,
  overlap: Size,
  write: fn(Results),
) -> (Totals, Int) {
  var trimming = Stream(settings), joiner = Joiner(settings, part_size), loaded = 0
  var part = Part { core: 0, results: Results {} }
  for offset in 0..input.size by part_size {
    part.trim(edit trimming, input[offset..].first_items(part_size + overlap), offset, part_size)
    joiner.join(edit part, (at, edit window) => load(input, at, edit window, edit loaded), write)
  }

  counts =
    joiner.finish(input.size, (at, edit window) => load(input, at, edit window, edit loaded), write)
  (counts, loaded)
}

// Checks that parts give what one window does, and returns how many bytes the joiner read itself.
fn bytes_read_again(input: [u8], settings: Settings, part_size: Size, overlap: Size) -> Int {
  var written = Results {}
  (counts, loaded) =
    trim_in_parts(input, settings, part_size, overlap, results => written.add(results))

  var whole = Stream(settings), expected = Results {}, used = 0
  loop {
    var results = Results {}
    used += whole.feed(input[used..], true, edit results)
    expected.add(results)
    if not results.is_full() { break }
  }

  expect written.output.bytes() == expected.output.bytes()
  expect written.faults == expected.faults and counts == whole.totals()
  loaded
}

test "parts of a damaged run join to what one window gives" (seed: u64) {
  var rng = random.new(seed)
  settings = samples.drawn_settings(edit rng)
  input = samples.drawn_run(edit rng, settings.wanted, 40)
  _ = bytes_read_again(input, settings, 20 + rng.below(2000), rng.below(1000))
}

test "a part may begin anywhere, even in marks that look like reads" {
  disguised = "@a\n{"A".repeat(15)}\n+\n{"@b\nA\n+\nI\n".repeat(3)}"
  input = "\n@c\nCC\n+\nII\n{disguised}@short\nACGT\n+\nI\n@d\nG\n+\n@\n@\n{disguised}@e\nT\n+\nI"
  for part_size in 1..input.size {
    for overlap in [0, 12, 60] { _ = bytes_read_again(input, keep_all, part_size, overlap) }
  }
}

test "a part may end or begin between a doubtful name and the read before it" {
  input = "@c\nCC\n+\nII\n@a\nACGTAC\n+\n@I\n@I\n\n@b\nGG\n+\nII\n".repeat(3)
  for part_size in 1..input.size {
    for overlap in [0, 12, 60] { _ = bytes_read_again(input, keep_all, part_size, overlap) }
  }
}

test "the joiner reads only the last of a run of ordinary reads" {
  record = "@r\nACGTAC\nGT\n+\n@IIIII\n@I\n"
  expect bytes_read_again(record.repeat(100), keep_all, 200, 2 * record.size + 1) == record.size
}

test "a long read full of false starts isn't scanned again for each part" {
  input = "@long\n{"A".repeat(10_000)}\n+\n{"@b\nA\n+\nI\n".repeat(2000)}"
  expect bytes_read_again(input, keep_all, 100, 20) < 8 * input.size
}

test "a window that grew for a long read doesn't pile up the faults after it" {
  long = "@long\n{"A".repeat(20_000)}\n+\n{"I".repeat(20_000)}\n"
  input = "{long}{"@r\nA\n".repeat(2 * stream.max_faults + 1)}@last\nA\n+\nI\n"
  _ = bytes_read_again(input, keep_all, each(5000, 30_000), 100)
}

test "memory depends on the limit for one read, and not on the input" {
  set_time_limit(120s)
  limit = 1 << 19
  settings = Settings { ..keep_all, max_read_bytes: limit }

  // It takes just over half of the limit, so the window that grows for it has room for much more.
  long = "@long\n{"A".repeat(135_000)}\n+\n{"I".repeat(135_000)}\n"
  repeated =
    each("@r\nA\n", "@r\nACGTACGT\n+\nIIIIIIII\n", long, "@huge\n{"A".repeat(8 * limit)}\n")
  count = (8 * limit).ceil_div(repeated.size)
  input = long + repeated.repeat(count)
  (counts, _) = tasks.isolated(
    limits: tasks.Limits { memory: 4 * limit },
    () => trim_in_parts(input, settings, 4096, 100, _ => {}),
  )
  expect counts.reads == 1 + count
}
