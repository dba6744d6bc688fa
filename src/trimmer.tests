fn sample_trimmer() -> Trimmer {
  Trimmer([Adapter { sequence: "AGATCG", mismatches: 1, min_overlap: 3 }], 20, 3)
}

fn trimmed(edit trimmer: Trimmer, letters: Str, marks: Str) -> Text {
  var output = List<u8>()
  _ = trimmer.trim(Read { name: "r", letters, marks }, edit output)
  output.utf8_lossy()
}

test "the end that an adapter leaves is trimmed too" {
  var trimmer = sample_trimmer()
  expect trimmed(edit trimmer, "CCTTCAGATCG", "#A#C#IIIIII") == "@r\nCTT\n+\nA#C\n"
}

test "an adapter is found even if most of it is unreliable" {
  var trimmer = sample_trimmer()
  expect trimmed(edit trimmer, "CCTTAGATCG", "IIIIII####") == "@r\nCCTT\n+\nIIII\n"
}

test "each kind of read is counted" {
  var trimmer = sample_trimmer()
  expect trimmed(edit trimmer, "CCT", "III") == "@r\nCCT\n+\nIII\n"
  expect trimmed(edit trimmer, "CCT", "II#") == ""
  expect trimmed(edit trimmer, "AGATCG", "IIIIII") == ""
  expect trimmed(edit trimmer, "", "") == ""
  trimmer.count_malformed()
  expect trimmer.totals.report() == """
    total        5
    kept         1
    dropped      3
    malformed    1
    with_adapter 1
    letters_in   12
    letters_out  3
    """
}
