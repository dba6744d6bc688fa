import random
import ./parser { Parser }
import ./samples

fn sample_trimmer(cut_front: FrontLength = 0) -> Trimmer {
  Trimmer([Adapter { sequence: "AGATCG", mismatches: 1, min_overlap: 3 }], cut_front, 20, 3)
}

fn trimmed(edit trimmer: Trimmer, letters: Str, marks: Str) -> Text {
  var output = Output()
  _ = trimmer.trim(Read { name: "r", letters, marks }, edit output)
  output.bytes().utf8_lossy()
}

test "the end that an adapter leaves is trimmed too" {
  var trimmer = sample_trimmer()
  expect trimmed(edit trimmer, "CCTTCAGATCG", "#A#C#IIIIII") == "@r\nCTT\n+\nA#C\n"
}

test "an adapter is found even if most of it is unreliable" {
  var trimmer = sample_trimmer()
  expect trimmed(edit trimmer, "CCTTAGATCG", "IIIIII####") == "@r\nCCTT\n+\nIIII\n"
}

test "an adapter that begins in the front still cuts the read" {
  var trimmer = sample_trimmer(cut_front: each(0..16))
  expect trimmed(edit trimmer, "CCAGATCGTTCCTT", "IIIIIIIIIIIIII") == ""
  expect trimmer.totals.report().contains("with_adapter 1")
}

test "each kind of read is counted" {
  var trimmer = sample_trimmer()
  expect trimmed(edit trimmer, "CCT", "III") == "@r\nCCT\n+\nIII\n"
  expect trimmed(edit trimmer, "CCT", "II#") == ""
  expect trimmed(edit trimmer, "AGATCG", "IIIIII") == ""
  expect trimmed(edit trimmer, "", "") == ""
  trimmer.count_malformed()
  expect trimmer.totals.report() == """
    total        5
    kept         1
    dropped      3
    malformed    1
    with_adapter 1
    letters_in   12
    letters_out  3
    """
}

// One Trimmer takes all of the batches, so that what one leaves behind could spoil the next.
test "a batch is trimmed as its reads would be, one at a time" (seed: u64) {
  var rng = random.new(seed)
  settings = samples.drawn_settings(edit rng)
  input = samples.drawn_run(edit rng, settings.wanted, 80)
  var fast = Trimmer(settings.wanted, settings.cut_front, settings.min_quality, settings.min_length)
  var slow = copy fast, fast_output = Output(), slow_output = Output()
  var stream = Parser(1 << 24), at: Size = 0
  while stream.next(input, edit at, true) is some(entry) {
    :batch(_, text) = entry else continue
    batch = stream.batch
    fast.trim_batch(batch, text, edit fast_output)
    for index in 0..batch.count { _ = slow.trim(batch.read_in(index, text), edit slow_output) }
  }

  expect fast_output.bytes() == slow_output.bytes() and fast.totals == slow.totals
}

test "a match doesn't run on into the next read of a batch" {
  input = "@a\n{"C".repeat(62)}AG\n+\n{"I".repeat(64)}\n@b\nATCGCC\n+\nIIIIII\n"
  var trimmer = sample_trimmer(), batch = Batch(), output = Output()
  text = "{input}@{"x".repeat(64)}"
  expect batch.gather(text, 1000) == input.size
  trimmer.trim_batch(batch, text, edit output)
  expect output.bytes() == input.bytes
}

test "a read that fills a batch is written whole, even with a long name" {
  letters = "C".repeat(batches.max_reads * 64)
  marks = "I".repeat(letters.size)
  input = "@{"n".repeat(300)}\n{letters}\n+\n{marks}\n"
  var trimmer = sample_trimmer(), batch = Batch(), output = Output()
  text = "{input}@{"x".repeat(63)}"
  expect batch.gather(text, 1 << 24) == input.size
  trimmer.trim_batch(batch, text, edit output)
  expect output.bytes() == input.bytes
}
