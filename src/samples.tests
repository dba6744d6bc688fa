// Generates runs like an instrument's, with the changes of shape and the damage that real ones
// lack.
import random { Rng }
import ./adapters { Adapter }
import ./stream { Settings }

// Nothing is cut off, and no read with a letter is dropped.
pub const keep_all = Settings { wanted: [], min_quality: 0, min_length: 1, max_read_bytes: 1 << 24 }

fn one_of(edit rng: Rng, choices: [Int]) -> Int { choices[rng.below(choices.size)] }

pub fn drawn(edit rng: Rng, alphabet: Str, size: Int) -> List<u8> {
  List.filled_by(size, _ => alphabet[rng.below(alphabet.size)])
}

pub fn drawn_cut_front(edit rng: Rng) -> Int {
  one_of(edit rng, [0, 0, rng.below(20), rng.below(160)])
}

// The adapters have one allowance and one least overlap, as a command line gives them.
pub fn drawn_settings(edit rng: Rng) -> Settings {
  mismatches = u8(rng.below(6))
  min_overlap = 1 + rng.below(6)
  Settings {
    wanted: List.filled_by(rng.below(3), _ => Adapter {
      sequence: drawn(edit rng, "ACGT", 12 + rng.below(one_of(edit rng, [24, 80]))).utf8_lossy(),
      mismatches,
      min_overlap,
    }),
    cut_front: drawn_cut_front(edit rng),
    min_quality: rng.below(42),
    min_length: 1 + rng.below(40),
    max_read_bytes: one_of(edit rng, [1 << 24, 1 << 24, 1 + rng.below(400)]),
  }
}

data Shape { size: Int, width: Int, line_break: Text }

fn drawn_shape(edit rng: Rng) -> Shape {
  Shape {
    size: one_of(edit rng, [150, 64, 128, rng.below(10), rng.below(300)]),
    width: one_of(edit rng, [60, 1000, 62 + rng.below(4), 1 + rng.below(130)]),
    line_break: ["\n", "\n", "\r\n"][rng.below(3)],
  }
}

fn drawn_record(edit rng: Rng, shape: Shape, wanted: [Adapter]) -> List<u8> {
  var letters = drawn(edit rng, "ACGTACGTacgtNn", rng.below(2 * shape.size + 1))
  if not wanted.is_empty() { letters.extend(wanted[rng.below(wanted.size)].sequence) }
  letters.extend(drawn(edit rng, "ACGT", shape.size))
  letters.truncate(shape.size)

  // Either end may be poor, for any length.
  var marks = drawn(edit rng, "!#+", one_of(edit rng, [0, 0, 1, rng.below(100)]))
  marks.extend(drawn(edit rng, "+5@@@ACI~", rng.below(2 * shape.size + 1)))
  marks.extend(drawn(edit rng, "!#+", shape.size))
  marks.truncate(shape.size)

  name = drawn(edit rng, "r1:@+ A", 1 + rng.below(one_of(edit rng, [4, 60, 140])))
  var record = concat(["@", name, shape.line_break])
  for line in letters.chunks(shape.width) { record.extend(concat([line, shape.line_break])) }
  record.extend("+{shape.line_break}")
  for line in marks.chunks(shape.width) { record.extend(concat([line, shape.line_break])) }
  record
}

fn damage(edit rng: Rng, edit record: List<u8>) {
  // Half of the damage is next to a line break.
  var at = rng.below(record.size)
  if rng.below(2) == 0 { at += record[at..].find_or_end('\n') }
  byte = "\n\n\r@+ AX!\0"[rng.below(10)]
  match rng.below(5) {
    0 => record[at] = byte
    1 => record.insert(at + rng.below(2), byte)
    2 => record.remove_range(at, at + 1)
    3 => record.remove_range(0, record.find_or_end('\n') + 1)
    else => record.remove_range(at, at + rng.below(record.size - at + 1))
  }
}

// Now and then the shape changes. About one record is damaged in every so many, which is one of
// `fault_spacings`.
fn drawn_records(
  edit rng: Rng,
  count: Int,
  fault_spacings: [Int],
  draw: fn(edit Rng, Shape, Int) -> List<u8>,
) -> Text {
  reads_per_shape = one_of(edit rng, [1, 8, 1000])
  reads_per_fault = one_of(edit rng, fault_spacings)
  var run = List<u8>(), shape = drawn_shape(edit rng)
  for number in 0..count {
    if rng.below(reads_per_shape) == 0 { shape = drawn_shape(edit rng) }
    var record = draw(edit rng, shape, number)
    if rng.below(reads_per_fault) == 0 { damage(edit rng, edit record) }
    run.extend(record)
  }

  run.utf8_lossy()
}

pub fn drawn_run(edit rng: Rng, wanted: [Adapter], count: Int) -> Text {
  drawn_records(edit rng, count, [2, 10, 1000], (edit source, shape, _) => {
    drawn_record(edit source, shape, wanted)
  })
}

// Its only damage is one stretch of zeros.
pub fn drawn_run_with_zeros(edit rng: Rng, count: Int) -> Text {
  shape = drawn_shape(edit rng)
  var run = List<u8>()
  for _ in 0..count { run.extend(drawn_record(edit rng, shape, [])) }
  start = rng.below(run.size)
  size = 1 + rng.below(one_of(edit rng, [1, run.size - start]))
  for at in start..start + size { run[at] = 0 }
  run.utf8_lossy()
}

fn drawn_mates(edit rng: Rng, wanted: [Adapter], count: Int, suffix: Str) -> Text {
  drawn_records(edit rng, count, [10, 1000], (edit source, shape, number) => {
    front = concat(["@p{number}", ["", suffix][source.below(2)], [" ", "\t"][source.below(2)]])
    front + drawn_record(edit source, shape, wanted)
  })
}

// The two inputs are in step, unless damage or an extra read at the end spoils that.
pub fn drawn_pairs(edit rng: Rng, wanted: [Adapter], count: Int) -> (Text, Text) {
  first_count = count + Int(rng.below(10) == 0)
  second_count = count + Int(rng.below(10) == 0)
  first = drawn_mates(edit rng, wanted, first_count, "/1")
  (first, drawn_mates(edit rng, wanted, second_count, "/2"))
}
