const sample = Adapter { sequence: "AGATCGGA", mismatches: 2, min_overlap: 3 }

fn cut_of(letters: Str) -> Size { plain_earliest_match([sample], letters) }

test cut_of {
  ""                   => 0
  "TTTTTTTTTT"         => 10
  "AGATCGGATT"         => 0
  "TTagatcggaTT"       => 2
  "TTCGATCGGNTT"       => 2   // two mismatches, of which one is an N
  "TTCGANCGGTTT"       => 12  // three
  "TTCGATCGGTAGATCGGA" => 2   // the earliest, and not the best
  "TTTTAG"             => 6   // too little overlap
  "TTTTAGA"            => 4
  "TTTTAGC"            => 7  // three letters get no mismatch
  "TTTTAGCT"           => 4  // and four get one
}

expect [0, 3, 4, 7, 8].map(overlap => sample.allowance(overlap)) == [0, 0, 1, 1, 2]
