import random
import ./plain
import ./samples
import ./stream { Stream }

test "a stem ends at a space or a tab, and loses one /1 or /2" {
  for (name, stem) in [
    ("p", "p"),
    ("p/1", "p"),
    ("p/2 x/1", "p"),
    ("p\t1 2", "p"),
    ("p/1/2", "p/1"),
    ("p/3", "p/3"),
    ("p/12", "p/12"),
    ("p.1", "p.1"),
    ("1", "1"),
    ("/1", ""),
    (" p", ""),
  ] {
    expect stem_of(name) == stem.bytes and plain.stem(name) == stem.bytes
  }
}

test "listings of any size have each read as the plain version trims it" (seed: u64) {
  var rng = random.new(seed)
  settings = samples.drawn_settings(edit rng)
  input = samples.drawn_run(edit rng, settings.wanted, 50)
  var trimming = Stream(settings), listing = Listing(1 + rng.below(8000)), used = 0
  var listed = List<plain.Trimmed>()
  while listing.final_totals is none {
    listing.clear()
    used += trimming.list(input.bytes[used..], true, edit listing)
    for item in listing.items {
      listed.push(plain.Trimmed {
        line_number: item.line_number,
        problem: item.problem,
        stem: listing.stem(item),
        text: listing.text(item),
        letters_kept: item.letters_kept,
      })
    }
  }

  expect listed == plain.trimmed_reads(input, settings)
  expect plain.run(input, settings).1.ends_with("{trimming.totals().report()}\n")
  expect listing.final_totals == trimming.totals()
}
