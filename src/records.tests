// Describes the first record, and the text that's left after a good one.
fn scanned(text: Str) -> Text {
  var lines = Lines(text), record = Unwrapped {}
  match record.scan(edit lines) {
    :broken(damage) => "{damage.problem.name} {damage.starts_like_a_read}"
    :framed(name) => {
      if record.bad_character() is some(problem) { return problem.name }
      concat([name, " ", record.letters, " ", record.marks, " ", text.bytes[lines.at..]])
        .utf8_lossy()
    }
  }
}

test "letters and marks may be wrapped differently" {
  expect scanned("@a\nACGT\n+\nIIII\n@b") == "a ACGT IIII @b"
  expect scanned("@a\nA\ncgn\n+\nIII\n~") == "a Acgn III~ "
  expect scanned("@a\r\n\r\nAC\r\nGT\r\n+\r\nII\r\n\nI!\r\n\r\n@b") == "a ACGT III! @b"
  expect scanned("@empty\n\n+\n\n@b") == "empty   @b"
}

test "marks may look like a whole record" {
  expect scanned("@a\nACGTA\n+\n@b\nA\n+\nI\n@c") == "a ACGTA @bA+I @c"
}

test "the next name isn't taken for missing marks" {
  expect scanned("@a\nACGT\n+\nII\n@b\nAC\n+\nII\n") == "wrong_length true"
}

test scanned {
  "ACGT\n+\nIIII"         => "no_name false"
  "@\nACGT\n+\nIIII"      => "no_name false"
  "@a"                    => "no_separator false"
  "@a\nACGT\nIIII\n@b"    => "no_separator true"
  "@a\nIIII\n@b"          => "no_separator false"
  "@a\nACGT\n+\nIII"      => "wrong_length true"
  "@a\nACGT\n+\nIIIII"    => "wrong_length true"
  "@a\nACGT\n+\nIIII\nII" => "wrong_length true"
  "@a\nACXT\n+\nIIII"     => "bad_letter"
  "@a\nACGT\n+\nII I"     => "bad_mark"
}

test "each byte is judged wherever it stands" {
  for code in 0..256 {
    for at in [0, 31, 32, 69] {
      var text = List.filled(70, u8('A'))
      plain = copy text
      text[at] = u8(code)
      expect (Unwrapped { letters: text, marks: plain }.bad_character() is none)
        == "ACGTNacgtn".bytes.has(u8(code))
      expect (Unwrapped { letters: plain, marks: text }.bad_character() is none)
        == (33 <= code <= 126)
    }
  }
}
