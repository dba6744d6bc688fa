# readtrim
readtrim cleans the output of a DNA sequencer before scientists use it.

A sequencer's output is a series of *reads*. Each read has a name, a string of DNA *letters*, and one quality *mark* for each letter, which is a character that says how sure the instrument was of it. A read's ends are often unreliable, and it may run on into an *adapter*, a known helper sequence that the lab attached to the sample's DNA. readtrim cuts off adapters and unreliable ends, and drops any read that's then too short.

## Running it
The program takes reads from a file or standard input, writes the trimmed reads to standard output, and prints totals on standard error. An input may be of any size, since only a little of it is held at a time.

These commands, from the project's top folder, build it and trim one read whose letters and marks are each wrapped onto two lines. The read loses the adapter `AGATCG`, and its first letter too, since `#` is a poor mark.

    $ stet build -o tmp/readtrim
    $ printf '@one\nCCTTCC\nAGATCG\n+\n#IIIII\n@IIIII\n' | tmp/readtrim -a AGATCG -m 5
    @one
    CTTCC
    +
    IIIII
    total        1
    kept         1
    dropped      0
    malformed    0
    with_adapter 1
    letters_in   12
    letters_out  5

To trim a file, give its name after the options, and redirect standard output to a different file. These are the options.

| Option | Default | Meaning |
|-|-|-|
| `-a`, `--adapter` | none | An adapter of any length, made of A, C, G and T. Repeat it for more. With none, no adapter is looked for |
| `-k`, `--mismatches` | 1 | How many of a whole adapter's letters may differ. It's less than the adapter's length, and at most 255 |
| `--min-overlap` | 3 | The shortest part of an adapter to cut off a read's end |
| `-u`, `--cut-front` | 0 | How many letters to take off the front of every read, with their marks, as for a primer or a barcode |
| `-q`, `--min-quality` | 20 | Letters below this quality are unreliable |
| `-m`, `--min-length` | 20 | A read that's left with fewer letters is dropped |
| `--max-read-bytes` | 16777216 | A read that takes more input than this is malformed |
| `--mates` | none | A file with the second read of each pair (see "Paired runs"). The next four need it |
| `-A`, `--mate-adapter` | those of `-a` | Like `-a`, for second reads, which are then searched for these alone |
| `-U`, `--mate-cut-front` | that of `-u` | Like `-u`, for second reads. With 0, they keep their fronts |
| `--mates-out` | standard output | A file for the second reads of the pairs that are kept |
| `--singles` | none | A file for reads that are kept without their mates |

The program exits with 0 if all went well, 1 if it finished but met malformed reads, 2 for a wrong option, unreadable input, a file that changed while it was read or is used twice, or inputs that are out of step, and 3 if it couldn't write its reads, warnings or totals.

If any two of the inputs, standard output, `--mates-out` and `--singles` are one regular file or one pipe, under whatever names, or would create one file, the run says `same file` and exits with 2 before it writes any read. A terminal, a socket or /dev/null may be shared. With `readtrim a > a` that's too late to save `a`, which the shell has already emptied.

## The format
Each read has four parts:
1. A line with `@` and a name, which may have any bytes but zero.
2. Its letters, on any number of lines: A, C, G, T or N, in either case.
3. A line with only `+`.
4. One mark for each letter, on any number of lines. `!` to `~` stand for the qualities 0 to 93.

`@` and `+` are marks too, so the marks end when there are as many as letters. That has to be at the end of a line, and the next line has to begin with `@`. Blank lines and CR LF are allowed. Output isn't wrapped.

A malformed read is left out, and reported with its line number. Reading goes on from the next read. NOTES.md has the details.

When a read loses its name line, the marks before it can look like its name. So an otherwise good read is malformed, with the reason `its name may be the marks of the read before`, if all of these hold:
- The last read counted before it is malformed, is within `--max-read-bytes`, and has a name and a `+` line.
- That earlier read's marks, taken by its length from the lines after its `+`, are all from `!` to `~`, and come to exactly as many as its letters at the end of a line.
- The last line of that earlier read's marks is the name line of the otherwise good read.

## Trimming
1. The read is cut at the earliest position where any adapter matches, and the rest is thrown away. A match may have wrong letters, but not missing or extra ones. An N counts as wrong. An adapter that runs off the read's end gets its share of the allowance, rounded down: with `-k 2`, half of it may have one mismatch.
2. The first `--cut-front` letters are taken off, counting from the read's first letter as it came, whatever their marks. Step 1 searches those letters too, so an adapter that begins in them leaves nothing. A fault in them still makes the read malformed, and they count in `letters_in`.
3. Unreliable letters are cut off both ends of what's left, up to the first reliable one.
4. The read is kept if it's still long enough.

## Paired runs
An instrument may read each piece of DNA from both ends. The two reads are a *pair*, and each is the other's *mate*. They come in two files, in the same order, and have to stay in step.

In this example, both reads of the pair `p` are kept. The second read of `q` is too short once its adapter is cut off, which leaves the first as a *single*.

    $ printf '@p/1\nCCTTCCAGATCG\n+\nIIIIIIIIIIII\n@q/1\nGGTTGG\n+\nIIIIII\n' > tmp/a.txt
    $ printf '@p/2\nGGAAGGCTGTCT\n+\nIIIIIIIIIIII\n@q/2\nAACTGTCT\n+\nIIIIIIII\n' > tmp/b.txt
    $ tmp/readtrim -a AGATCG -A CTGTCT -m 5 tmp/a.txt --mates tmp/b.txt --mates-out tmp/b.trimmed --singles tmp/singles.txt > tmp/a.trimmed
    total        4
    kept         3
    dropped      1
    malformed    0
    with_adapter 3
    letters_in   38
    letters_out  18
    pairs        2
    pairs_kept   1
    singles      1
    $ paste tmp/a.trimmed tmp/b.trimmed tmp/singles.txt
    @p/1    @p/2    @q/1
    CCTTCC  GGAAGG  GGTTGG
    +       +       +
    IIIIII  IIIIII  IIIIII

The usual input has the first reads, and `--mates` has the second. Either may be a pipe, and one of them may be standard input (`-`). Each is parsed and trimmed as it would be alone, and the nth reads counted in the two, malformed or not, are the nth pair.
- If both are well-formed and long enough, the first goes to standard output. The second follows it there, or goes to `--mates-out`.
- If only one is, it's a single. It goes to `--singles` and counts as kept, or without that option it's dropped.

Every output is in the order of the pairs, and so are the warnings. One about a second read says `mates line 5`. The seven totals cover both inputs, and are followed by `pairs`, `pairs_kept` and `singles`, which counts singles whether they're written or not.

**Out of step.** A read's stem is its name up to the first space or tab, less one final `/1` or `/2`. The inputs are out of step if both reads of a pair are well-formed, even if too short, and their stems differ, or if one input has a read left when the other ends. The run then says `out of step at pair N` with the reads' line numbers, prints no totals, and exits with 2. Standard output and the warnings have just what the earlier pairs gave.

**Files.** `--mates-out` and `--singles` may be named pipes, but not `-`. A finished run creates or replaces their files, even with nothing to put in them, and a run that exits with 2 leaves them as they were.

## Limits
The limits that an ordinary run may meet come first.

### What trimming leaves or loses
**The start of an adapter can be left.** If it's followed by a poor tail with too many mismatches, the tail is cut off as unreliable, and that start is written, however long it is. Adapters aren't looked for a second time.

**A front that matches an adapter loses its read,** even with `--cut-front`, since adapters are looked for in the whole read. So don't give the primer itself to `-a` or `-A`.

### Many adapters, and very large reads
**Hundreds of adapters are slow,** well before `-k` nears 16 (see "Speed"). With 384 adapters of 33 letters, a million reads took 3 s at `-k 3`, 28 s at `-k 4`, and 13 s at `-k 5`.

**A read over `--max-read-bytes` is damage,** and isn't skipped by its length. So if its marks are wrapped to look like whole reads, those are written. With a limit that's shorter than the names, many reads aren't counted at all.

### Damaged input
**One malformed read can stand for thousands.** A crash or an unfinished copy can leave a stretch of zero bytes in place of any number of reads. The run then reports a malformed read, with the reason `its name has a zero byte` if the zeros run from one name to a later one, but it doesn't guess how many were lost. Other damage can do the same: with a space at the end of every line, 100,000 reads counted as one. So don't take a small `malformed` for a small loss.

**Some damage goes unnoticed.** The format has no stated length or checksum, so damage can leave exactly the text of a well-formed read, which is then trimmed and written. The rates are for random marks, wrapped at 60.
- A letter, a mark or a name is changed into another valid one.
- Marks are missing, and the reads that follow have just that many characters and no space in their names. They're taken for its marks, and are lost with no warning. Their text, first letters and all, may then be written as marks. This befell 1 in 700 reads of mixed lengths that had lost all of their marks.
- There are extra marks, as when a line of letters is lost, and they start a line that begins with `@`. Only the extra ones are reported, and letters may be written with the wrong marks. This befell 1 in 500 reads that had lost a line.
- A read's name line is lost, and the read before it is damaged too, is too large, or has marks that look like the start of a read. A fault is reported there, but the nameless read can still be written with a line of marks as its name. Where two reads in a row had lost their names, this befell 1 in 40. Where only one had, it befell none of 100,000.

**A good read can be refused.** If the read before it lacks just as many marks as its name line has characters, and all of those could be marks, it's reported as malformed and isn't written.

**Damage can put a paired run out of step,** and no way back is guessed. A read that has lost its name, for one, is often counted with the read before it, so its input is then a read short. The run stops at the first pair whose stems differ, which can be some way after the damage. Mates are checked only by their stems, so inputs whose reads share a stem can slip unnoticed.

### Pipes in a paired run
**Two pipes have to move together.** One program may write both inputs, if it's never more than about 1 MB ahead in either, or less with very short reads. One that reads both standard output and `--mates-out` always finishes, however the mates' lengths differ, if it opens both first, takes reads from them in turn, and never waits for more than the rest of the read whose turn it is. Otherwise it and the run can wait for each other forever. A pipe for `--singles` or standard error has to be read meanwhile too. Opening a named pipe is itself a wait: open standard output's first, since the shell doesn't start the run until then, and note that a run which is refused at its start never opens `--mates-out`.

**A reader that waits for full blocks can hang the run,** if it reads both of those pipes, and even on a few hundred pairs. C's `fread` and Python's `read(32768)` wait like that. Take only what has arrived, as `getline`, `readline` and Python's `read1` do. If you can't change the reader, write both outputs to files and start it when the run has finished. Or leave out `--mates-out`, so that each second read follows its mate in one stream, which can be read in any way.

### Files that are shared or changed
**Standard error isn't checked for sharing.** So `--singles log 2> log` loses the warnings and the totals, and the run exits as if they'd been written.

**Two runs at once may share an output file.** Both finish as usual, and the later one to finish replaces the other's reads. If that file is `--mates-out`, the other run's first reads are left beside the wrong mates.

**A change that keeps a file's size and modification time isn't noticed,** so a run can succeed although its input changed while it was read.

**Two new outputs whose names differ only in case** aren't known to be the same file on a disk that ignores case.

**Standard input and output are looked up as /dev/stdin and /dev/stdout,** to tell whether they're used twice. If that can't be done, as without /proc, with almost no file descriptors left, or for a file whose whole path is over 4,096 bytes, the run goes ahead without checking that stream.

## Speed
- A file is trimmed on all cores, 256 KB at a time, and written in order (src/parts.stet). Set `STET_CORES` to use fewer. Input from a pipe is trimmed on one, and so is the rest of a part after 4,096 malformed reads.
- Evenly wrapped reads of up to 4,096 letters are checked, searched and written in batches (src/batches.stet). Any others are taken one at a time.
- The search is bit-parallel. It sieves hundreds of positions at once by an adapter's first 16 letters (src/sieves.stet), and compares the few that pass with the whole adapter. More pass as `-k` nears 16, and from there on all do, which takes about ten times as long.

These times are for 16 million reads of 150 letters (5.7 GB, from bench/make_run.py), with two adapters and `-k 3`. The machine was a shared Xeon with four cores and AVX-512, whose times vary by a third, and the file was in the page cache.

| Run | Time | Memory |
|-|-|-|
| Wrapped at 60, to /dev/null | 0.48 s | 6.0 MB |
| Unwrapped, to /dev/null | 0.43 s | 6.0 MB |
| Wrapped, on one core, to /dev/null | 1.4 s | 3.3 MB |
| Wrapped, to a pipe or a file, which then sets the pace | 1.3 to 2.7 s | |

Reads at and over the default limit took up to 60 MB, and up to 72 MB when mixed with millions of malformed ones (bench/memory.sh).

A paired run uses up to three cores: one to read and trim each input in order, and one to pair the reads and write them (src/paired_runs.stet). These times are for as many reads, wrapped at 60, as 8 million pairs. The mates were the same reads under other names.

| Paired run | Time | Memory |
|-|-|-|
| From files, to /dev/null | 1.4 s | 13 MB |
| The same on one core | 2.9 s | 10 MB |
| From pipes, to /dev/null | 2.4 s | 13 MB |
| From files, to one file or two, which then set the pace | 1.9 to 2.3 s | 15 MB |
| From files, to two pipes | 2.8 s | 15 MB |

With reads at and over the default limit in both inputs, a paired run took up to 221 MB.

From pipes, long reads took up to three times as long as from files, and the time grew in step with their length. On one core, a pair of 60 million letters each took 0.7 s, and one of 480 million took 5.8 s. Eight pairs of 4 million letters, one to a line, took 3.3 s, against 1.9 s from files.

## The code
Most modules in src/ are code that runs:
- main.stet reads the options. runs.stet carries out a run without mates, with parts.stet and turns.stet. paired_runs.stet carries out a paired one, with listings.stet, lookouts.stet, trays.stet, pairs.stet and destinations.stet.
- Both kinds of run use inputs.stet, same_files.stet and messages.stet, and hand their bytes to stream.stet.
- stream.stet finds the reads with parser.stet, which uses records.stet, batches.stet and layouts.stet. It trims them with trimmer.stet, which uses matcher.stet, sieves.stet and quality.stet.
- adapters.stet, reads.stet, outputs.stet and totals.stet have the types that those share.

The others never run, and only describe the right answer. grammar.stet, rules.stet and pairings.stet state the format, the trimming and the pairing. outcomes.stet, windows.stet, wrappings.stet, zeros.stet and src/proofs/ build on them for the proofs.

Only tests run the slow models, which are src/plain.tests, `Model` in src/command/model.tests and `plain_earliest_match` in adapters.stet. The descriptions and the models are kept apart from the code that they check, so that one slip can't change both.

A module's tests are beside it, those of the whole command are in src/command/, and the scripts in test/ try the built program. `stet prove --thorough` checks the proofs, and `stet test --thorough --scripts` runs all of the tests, for which it needs python3.

## What's proved
A proof covers all of the inputs that it speaks of, while a test tries only some. The proofs suppose that nothing fails to be read or written, and that the input doesn't change meanwhile. They don't show that a run finishes, or that each option reaches the right input, as with `-u` and `-U`, or `-a` and `-A`. Indexes and sums that aren't proved safe are checked at run time.

**One input.** src/grammar.stet says which reads an input holds, damaged or not, and src/rules.stet says what becomes of each. The code is proved to follow both:
- Each read is taken once and in order, with its own name, letters and marks. Each malformed one gets the right line number and reason.
- In an input with no damage, each read is found as it was written, however it's wrapped and whatever its marks look like. This covers reads within `--max-read-bytes` whose lines all end in LF or CR LF.
- A read whose name may be marks, by the rule in "The format", is malformed and isn't written. Refusing it doesn't change the total.
- No zero byte is written, and an input that holds one, wherever it is, has at least one read counted as malformed.
- A read is cut at the earliest match of any adapter, and the letters that are written hold no exact copy of a whole adapter.
- With `--cut-front N`, what's written of a read has none of its first N letters, and a read with N letters or fewer is dropped.
- Unreliable ends are cut off what's left, and the read is written if it's still long enough, and only then.
- What's written is the read's name and one unbroken piece of it. Each letter keeps its own mark, so there are as many of each.
- All seven totals are right. The reads that count as kept are those that are written, and kept, dropped and malformed reads add up to the total.

For a pipe, or a file of up to 256 KB, that's proved from the bytes that are read to the bytes on standard output. A larger file is trimmed in parts. The parts are proved to join into the same answer, but reading them, sharing them among the cores and printing that answer are only tested.

**Paired runs.** src/pairings.stet says what becomes of each pair. The code is proved to follow it:
- Each input's reads are found and trimmed just as if it were alone.
- The nth first read is paired with the nth second read. Each read is picked for the right output, and the warnings and all ten totals are right.
- As many first reads as second reads are kept as pairs, and the nth of each have the same stem.
- With `--singles`, each read that's well-formed and long enough is picked for exactly one output.
- Pairing stops at the first pair that's out of step, by the rule in "Paired runs", and gives its number and lines. Otherwise it ends only when both inputs have.

Trimming and pairing are proved separately. Reading the two inputs, passing their reads on to be paired, and writing the outputs are only tested, even for pipes and small files.

**Files.** Paired or not, a run's reads don't go to standard output, and `--mates-out` and `--singles` aren't opened, until the check for a file that's used twice has passed. That the check is given the right files, and what it finds, are only tested.

**Damage.** In a damaged input, the proofs only say that the rules for damage are followed. Those rules can lose a good read next to the damage, or write one with the wrong name or marks. That name or those marks can hold letters that `--cut-front` should have taken off. See "Limits".

**Memory.** It's proved that at most `--max-read-bytes` and one more byte are needed to judge a read, and that a run without `--mates` passes its warnings on at most 4,096 at a time. A run's memory as a whole is only tested.

## What's only tested
Tests check the following, and no proof does.
- Options become the right settings, and the warnings, the totals and the exit code come out as described. Of that, it's proved only that a run doesn't exit with 0 or 1 if printing its totals failed.
- A run finishes, and doesn't panic.
- A run fails if its file changes meanwhile, and says so, even if the file shrank.
- A file gives the same on any number of cores as a pipe does.
- Memory as a whole doesn't grow with the input. With a limit of 512 KB for a read, hostile inputs of 4 MB are trimmed in parts within 2 MB, on one core and without printing.
- A paired run's memory doesn't grow with its inputs. With a limit of 64 KB for a read, hostile inputs of 2 MB are trimmed and paired within 1 MB, on one core and without printing.
- A paired run gives the same on any number of cores, and doesn't get stuck when one program writes or reads two of its pipes as "Limits" allows.
- A paired run on long reads takes at most a few times as much work from pipes as from files.
- A file or pipe which is used twice is refused. Output files are replaced by a finished run and left alone by one that exits with 2, even on a failing disk.
- Ordinary reads take the fast paths: batches are gathered, the sieve rules out most starts, and each part is used in its turn.
- The whole command agrees with a plain version (src/plain.tests) on generated runs with damage, paired or not. It also gives the right answer for a million reads and the largest read.

Speed, and the memory of the built program, were measured by hand.
