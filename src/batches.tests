import ./plain

// Ends the reads before it, with room for whole blocks to be loaded.
const ending = "@" + "x".repeat(64)

fn record(size: Int, width: Int, line_break: Str) -> List<u8> {
  var text = concat(["@r ", "1".repeat(size % 70), line_break])
  for line in List.filled_by(size, at => "ACGTNacgtnA"[at % 11]).chunks(width) {
    text.extend(concat([line, line_break]))
  }

  text.extend("+{line_break}")
  for line in List.filled_by(size, at => u8('!' + (at + 31) % 94)).chunks(width) {
    text.extend(concat([line, line_break]))
  }

  text
}

// Returns how many reads were gathered, after checking that the plain parser finds the same ones.
fn checked_count(edit batch: Batch, text: [u8], limit: Int = 1 << 24) -> Int {
  used = batch.gather(text, limit)
  found = List.filled_by(batch.count, index => {
    Read { name, letters, marks } = batch.read_in(index, text)
    plain.Found.well_formed(1 + batch.lines_before[index], plain.Record { name, letters, marks })
  })

  if used > 0 {
    expect found == plain.parse(text[..used], limit) and text[used] == '@'
  }

  expect batch.line_count == text[..used].count(byte => byte == '\n')
  batch.count
}

test "evenly wrapped reads are gathered, whatever their layout" {
  line_break = each("\n", "\r\n")
  var batch = Batch()
  for width in [2, 60, 62, 63, 64, 65, 127, 1000] {
    for size in [1, 59, 60, 61, 63, 64, 65, 128, 150] {
      same = record(size, width, line_break)
      expect checked_count(edit batch, concat([same, same, record(7, 5, "\n"), ending])) == 3
    }
  }
}

test "a batch ends when it's full" {
  var batch = Batch()
  expect checked_count(edit batch, concat([record(1, 60, "\n").repeat(65), ending])) == 64
  expect checked_count(edit batch, concat([record(150, 60, "\n").repeat(22), ending])) == 21
  expect checked_count(edit batch, concat([record(4096, 60, "\n").repeat(2), ending])) == 1
  expect checked_count(edit batch, concat([record(9, 60, "\n"), record(4096, 60, "\n"), ending]))
    == 1
  expect checked_count(edit batch, concat([record(4097, 60, "\n"), ending])) == 0
}

test "a read may take exactly the limit" {
  var batch = Batch()
  text = record(150, 60, "\n")
  expect checked_count(edit batch, concat([text, ending]), limit: text.size) == 1
  expect checked_count(edit batch, concat([text, ending]), limit: text.size - 1) == 0
}

test "a wrong byte is noticed wherever it stands" {
  good = record(70, each(60, 63, 100), each("\n", "\r\n"))
  var batch = Batch()
  for at in 0..=good.size {
    for byte in "\n\r@+ X\0".bytes {
      var text = concat([good, good, ending])
      text[good.size + at] = byte
      _ = checked_count(edit batch, text)
    }
  }
}

test "each byte is judged as a letter and as a mark" {
  var batch = Batch()
  for code in 0..256 {
    byte = [u8(code)]
    expect checked_count(edit batch, concat(["@r\nA", byte, "A\n+\nIII\n", ending]))
      == Int("ACGTNacgtn".bytes.has(u8(code)))
    expect checked_count(edit batch, concat(["@r\nAAA\n+\nI", byte, "I\n", ending]))
      == Int(33 <= code <= 126)
  }
}

test "a name may have any byte but a line break or a zero, in any of its blocks" {
  front = "@{"r".repeat(each(0, 62, 63, 130))}"
  var batch = Batch()
  for code in 0..256 {
    expect checked_count(edit batch, concat([front, [u8(code)], "r\nA\n+\nI\n", ending]))
      == Int(code != 0 and code != '\n')
  }
}
