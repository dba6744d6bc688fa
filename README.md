# readtrim
Cuts leftover adapters and unreliable ends off DNA reads. It streams a file or standard input, writes the trimmed reads to standard output, and prints totals on standard error.

    $ stet build -o tmp/readtrim
    $ printf '@one\nCCTTCC\nAGATCG\n+\n#IIIII\n@IIIII\n' | tmp/readtrim -a AGATCG -m 5
    @one
    CTTCC
    +
    IIIII
    total        1
    kept         1
    dropped      0
    malformed    0
    with_adapter 1
    letters_in   12
    letters_out  5

| Option | Default | Meaning |
|-|-|-|
| `-a`, `--adapter` | none | An adapter of any length, made of A, C, G and T. Repeat it for more. With none, only unreliable ends are cut |
| `-k`, `--mismatches` | 1 | How many of a whole adapter's letters may differ. It's less than the adapter's length, and at most 255 |
| `--min-overlap` | 3 | The shortest part of an adapter to cut off a read's end |
| `-q`, `--min-quality` | 20 | Letters below this quality are unreliable |
| `-m`, `--min-length` | 20 | A read that's left with fewer letters is dropped |
| `--max-read-bytes` | 16777216 | A read that takes more input than this is malformed |

It exits with 0 if all went well, 1 if it finished but met malformed reads, 2 for a wrong option or unreadable input, and 3 if it couldn't write its output.

## The format
Each read has four parts:
1. A line with `@` and a name.
2. Its letters, on any number of lines: A, C, G, T or N, in either case.
3. A line with only `+`.
4. One mark for each letter, on any number of lines. `!` to `~` stand for the qualities 0 to 93.

`@` and `+` are marks too, so the marks end when there are as many as letters. That has to be at the end of a line, and the next line has to begin with `@`. Blank lines and CR LF are allowed. Output isn't wrapped.

A malformed read is left out, and reported with its line number. Reading goes on from the next read. NOTES.md has the details, and the damage that can't be noticed.

## Trimming
1. The read is cut at the earliest position where any adapter matches, and the rest is thrown away. A match may have wrong letters, but not missing or extra ones. An N counts as wrong. An adapter that runs off the read's end gets its share of the allowance, rounded down: with `-k 2`, half of it may have one mismatch.
2. Unreliable letters are cut off both ends of what's left, up to the first reliable one.
3. The read is kept if it's still long enough.

## Speed
- A file is trimmed on all cores, 256 KB at a time, and written in order (src/parts.stet). Set `STET_CORES` to use fewer. Input from a pipe is trimmed on one.
- Evenly wrapped reads of up to 4,096 letters are checked, searched and written in batches (src/batches.stet). Any others are taken one at a time.
- The search is bit-parallel. It sieves hundreds of positions at once by an adapter's first 16 letters (src/sieves.stet), and compares the few that pass with the whole adapter. More pass as `-k` nears 16, and from there on all do, which takes about ten times as long.

These times are for 16 million reads of 150 letters (5.7 GB, from bench/make_run.py), with two adapters and `-k 3`. The machine was a shared Xeon with four cores and AVX-512, whose times vary by a third, and the file was in the page cache.

| Run | Time | Memory |
|-|-|-|
| Wrapped at 60, to /dev/null | 0.48 s | 5.6 MB |
| Unwrapped, to /dev/null | 0.43 s | 5.6 MB |
| Wrapped, on one core, to /dev/null | 1.4 s | 2.9 MB |
| Wrapped, to a pipe or a file, which then sets the pace | 1.3 to 2.7 s | |

Reads at and over the default limit took about 60 MB.

## What's proved
- Kept, dropped and malformed reads add up to the total. Each read that the trimmer is given counts once.
- Given the adapter cut, the piece that's chosen runs from the first reliable letter before the cut to the last one.
- The parser never holds back more input than `--max-read-bytes`, and holds back none at the end.

The rest is proved only for reads that are taken one at a time, and so not for most of an ordinary run:
- The trimmer writes either nothing, or the read's name and one unbroken piece of it that's at least the minimum length. The letters and the marks come from the same positions, so there are as many of each.
- A read counts as kept only if it was written, and isn't dropped if its piece is long enough.

These are about calls that return. Indexes and sums that aren't proved safe are checked at run time.

## What's only tested
- That a batch is written and counted just as its reads would be one at a time.
- That the cut is at the earliest match. The fast search is compared with a plain one, on every small case and on generated near misses.
- That the parser finds the right reads, through any wrapping and after damage, in batches or not.
- That a file's parts join to what reading it in order gives, wherever they begin and whichever core finishes first.
- The command that joins all this, against a plain version (src/plain.tests) on generated runs with damage, and on a million reads and the largest read.

Speed and memory were measured by hand.
