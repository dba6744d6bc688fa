# readtrim
Cuts leftover adapters and unreliable ends off DNA reads. It streams a file or standard input, writes the trimmed reads to standard output, and prints totals on standard error.

    $ stet build -o tmp/readtrim
    $ printf '@one\nCCTTCC\nAGATCG\n+\n#IIIII\n@IIIII\n' | tmp/readtrim -a AGATCG -m 5
    @one
    CTTCC
    +
    IIIII
    total        1
    kept         1
    dropped      0
    malformed    0
    with_adapter 1
    letters_in   12
    letters_out  5

| Option | Default | Meaning |
|-|-|-|
| `-a`, `--adapter` | none | An adapter of any length, made of A, C, G and T. Repeat it for more. With none, only unreliable ends are cut |
| `-k`, `--mismatches` | 1 | How many of a whole adapter's letters may differ. It's less than the adapter's length, and at most 255 |
| `--min-overlap` | 3 | The shortest part of an adapter to cut off a read's end |
| `-q`, `--min-quality` | 20 | Letters below this quality are unreliable |
| `-m`, `--min-length` | 20 | A read that's left with fewer letters is dropped |
| `--max-read-bytes` | 16777216 | A read that takes more input than this is malformed |

It exits with 0 if all went well, 1 if it finished but met malformed reads, 2 for a wrong option, unreadable input or a file that changed while it was read, and 3 if it couldn't write its reads, warnings or totals.

## The format
Each read has four parts:
1. A line with `@` and a name.
2. Its letters, on any number of lines: A, C, G, T or N, in either case.
3. A line with only `+`.
4. One mark for each letter, on any number of lines. `!` to `~` stand for the qualities 0 to 93.

`@` and `+` are marks too, so the marks end when there are as many as letters. That has to be at the end of a line, and the next line has to begin with `@`. Blank lines and CR LF are allowed. Output isn't wrapped.

A malformed read is left out, and reported with its line number. Reading goes on from the next read. NOTES.md has the details.

When a read loses its name line, the marks before it can look like its name. So an otherwise good read is malformed, with the reason `its name may be the marks of the read before`, if all of these hold:
- The last read counted before it is malformed, is within `--max-read-bytes`, and has a name and a `+` line.
- That read's marks, taken by its length, are all from `!` to `~`, and come to exactly as many as its letters at the end of a line.
- That last line of marks is this read's name line.

## Trimming
1. The read is cut at the earliest position where any adapter matches, and the rest is thrown away. A match may have wrong letters, but not missing or extra ones. An N counts as wrong. An adapter that runs off the read's end gets its share of the allowance, rounded down: with `-k 2`, half of it may have one mismatch.
2. Unreliable letters are cut off both ends of what's left, up to the first reliable one.
3. The read is kept if it's still long enough.

## Limits
**Some damage goes unnoticed.** The format has no stated length or checksum, so damage can leave exactly the text of a well-formed read, which is then trimmed and written. The rates are for random marks, wrapped at 60.
- A letter, a mark or a name is changed into another valid one.
- Marks are missing, and the reads that follow have just that many characters and no space in their names. They're taken for its marks, and are lost with no warning. This befell 1 in 700 reads of mixed lengths that had lost all of their marks.
- There are extra marks, as when a line of letters is lost, and they start a line that begins with `@`. Only the extra ones are reported, and letters may be written with the wrong marks. This befell 1 in 500 reads that had lost a line.
- A read's name line is lost, and the read before it is damaged too, is too large, or has marks that look like the start of a read. A fault is reported there, but the nameless read can still be written with a line of marks as its name. Where two reads in a row had lost their names, this befell 1 in 40. Where only one had, it befell none of 100,000.

**A good read can be refused.** If the read before it lacks just as many marks as its name line has characters, and all of those could be marks, it's reported as malformed and isn't written.

**The start of an adapter can be left.** If it's followed by a poor tail with too many mismatches, the tail is cut off as unreliable, and that start is written, however long it is. Adapters aren't looked for a second time.

**A read over `--max-read-bytes` is damage,** and isn't skipped by its length. So if its marks are wrapped to look like whole reads, those are written. With a limit that's shorter than the names, many reads aren't counted at all.

## Speed
- A file is trimmed on all cores, 256 KB at a time, and written in order (src/parts.stet). Set `STET_CORES` to use fewer. Input from a pipe is trimmed on one, and so is the rest of a part after 4,096 malformed reads.
- Evenly wrapped reads of up to 4,096 letters are checked, searched and written in batches (src/batches.stet). Any others are taken one at a time.
- The search is bit-parallel. It sieves hundreds of positions at once by an adapter's first 16 letters (src/sieves.stet), and compares the few that pass with the whole adapter. More pass as `-k` nears 16, and from there on all do, which takes about ten times as long.

These times are for 16 million reads of 150 letters (5.7 GB, from bench/make_run.py), with two adapters and `-k 3`. The machine was a shared Xeon with four cores and AVX-512, whose times vary by a third, and the file was in the page cache.

| Run | Time | Memory |
|-|-|-|
| Wrapped at 60, to /dev/null | 0.48 s | 5.6 MB |
| Unwrapped, to /dev/null | 0.43 s | 5.6 MB |
| Wrapped, on one core, to /dev/null | 1.4 s | 2.9 MB |
| Wrapped, to a pipe or a file, which then sets the pace | 1.3 to 2.7 s | |

Reads at and over the default limit took up to 60 MB, and up to 72 MB when mixed with millions of malformed ones (bench/memory.sh).

## What's proved
Two files define the right answer for any input: src/grammar.stet says which reads it holds, damaged or not, and src/rules.stet says what becomes of each. The code is proved to give that answer, in batches or one read at a time:
- Each read of the input is taken once and in order, with its own name, letters and marks, however the input arrives. Each malformed one gets the right line number and reason.
- A read whose name may be marks, by the rule above, is reported and not written. Refusing it doesn't change the total.
- A read is cut at the earliest match of any adapter, and its unreliable ends are cut off what's left. No exact copy of a whole adapter is written.
- What's written of a read is either nothing, or its name and one unbroken piece of at least the minimum length. The letters and the marks come from the same positions, so there are as many of each.
- A read counts as kept just if it's written, and isn't dropped if its piece is long enough. All seven totals are right, and kept, dropped and malformed reads add up to the total.
- In an input with no damage, each read is found as it was written, however it's wrapped and whatever its marks look like. This covers reads within `--max-read-bytes` whose lines all end in LF or CR LF.

In a damaged input, the proofs only say that the rules for damage are followed. Those can lose a good read next to the damage, or write one with the wrong name or marks (see "Limits").

How far the proofs go depends on how the input is read:
- **In order** (a pipe, or a file of up to 256 KB), they run from the input to the bytes on standard output and the final counts.
- **In parts,** each part is proved right for its stretch of the file. The joiner is proved to pass on the same answer as reading in order, wherever the parts begin and in whatever order it gets them. The code around those two, which reads the file, runs the cores and prints what the joiner passes on, is only tested.

Of memory, it's proved that the parser never waits for more than `--max-read-bytes` and one byte, that the joiner's window is no larger than that or one part, and that no set of results has more than 4,096 warnings.

All of this is about runs that finish, with no failure to read or write, on input that doesn't change meanwhile. Indexes and sums that aren't proved safe are checked at run time.

## What's only tested
- How options become settings, the printing of warnings and totals, and the exit codes. Of those, it's proved only that a run doesn't exit with 0 or 1 if printing its totals failed.
- That a run finishes, and doesn't panic.
- That a run fails if its file changes meanwhile, and says so, even if the file shrank.
- That a file gives the same on any number of cores as a pipe does.
- That memory as a whole doesn't grow with the input. With a limit of 512 KB for a read, hostile inputs of 4 MB are trimmed in parts within 2 MB, on one core and without printing.
- That ordinary reads take the fast paths: batches are gathered, the sieve rules out most starts, and each part is used in its turn.
- The whole command, against a plain version (src/plain.tests) on generated runs with damage, and on a million reads and the largest read.

Speed, and the memory of the built program, were measured by hand.
