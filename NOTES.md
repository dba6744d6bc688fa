# Notes

## Rules that must always hold
These hold for every run, and for each input of a paired run.
1. Every read that's written is an unbroken piece of its original. Each letter keeps its own mark, so there are exactly as many marks as letters.
2. A read is cut at the earliest adapter match within the mismatch allowance, even one that begins in the letters that `--cut-front` takes off.
3. None of a read's first N letters is ever written, to any output. N is `--cut-front`, or for a second read `--mate-cut-front` if that's given, and counts from the read's first letter as it came.
4. Kept, dropped and malformed reads add up to the total.
5. Well-formed reads give the same result however they're wrapped, even if their marks look like the start of a read.
6. A read whose name may be the marks of the read before, by README.md's rule, is always reported and never written. It counts once, so refusing it doesn't change the total.
7. No zero byte is ever written in a read, and a run whose input holds one never exits with 0.
8. The output, the warnings and the totals are the same on any number of cores, and from a file or a pipe.
9. Memory depends on the limit for one read and the number of cores, and never on the size of the input.
10. A run doesn't succeed if its file changed while it was read. A run that fails for that says `it has changed since it was read`, even if the change also put a paired run's inputs out of step.
11. A run never writes reads into one of its own inputs, and never takes one file or pipe for two of its inputs and outputs of reads. The exception is a standard input or output that can't be looked up: the run then goes ahead without checking that stream (see README.md's "Limits").

A paired run keeps these too.

12. Mates stay together: the nth first read and the nth second read written as pairs come from one pair of the input, and have the same stem. A finished run writes as many of each.
13. A run that exits with 2 leaves the files of `--mates-out` and `--singles` as they were.
14. A reader of standard output and `--mates-out` always finishes if it opens both first, takes reads in turn, and never waits for more than the rest of the read whose turn it is.
15. A run's time from pipes grows in step with the inputs' size, and stays within a few times that from files.

## Other rules
Reads and damage:
- A read with no letters is well-formed, and is dropped.
- Names, and the case of letters, are written as they came. A CR at either end of a line is ignored.
- `--max-read-bytes` counts a read's name, its line breaks and the blank lines after it. Whether a read is within it can therefore depend on its wrapping.
- A read whose only faults are bad letters, a name that may be marks or a zero byte in its name is skipped by its length. After any other fault, each line after its first is tried as the start of a read.
- Such a line counts as a new read only if it has `@` and a name, and either DNA letters on the next line or as many marks as letters. So in a damaged stretch the number of malformed reads is a best guess, most of all if its lines are only a few characters long.
- `its name has a zero byte` is the reason only for a read that has no other fault.
- A stray line after a read's marks makes that read malformed, even if the line is really the next read's name without its `@`. The two then count as one.

Trimming and totals:
- Adapters are looked for only as they're given, and not as their reverse complements. A whole adapter matches even if it's shorter than `--min-overlap`.
- `--cut-front` and `--mate-cut-front`, like `--min-length`, refuse a number of 2^63 or more as out of range.
- `with_adapter` and `letters_in` cover kept and dropped reads, but not malformed ones. `letters_out` covers only kept reads, so it leaves out a single that's dropped for want of `--singles`.

Files and failures:
- A file has changed if its size or its modification time has, even by `touch`. Renaming or removing it is harmless. Standard input isn't checked if it's a pipe, was partly read already, or is open for writing too.
- For `same file`, a block device counts as a file. A standard input that the run doesn't read isn't compared with anything.
- After a failure to read or write, no totals are printed, and the output is incomplete.
- If standard output's reader goes away, a paired run exits with 3. Any other run ends quietly with 141.
- An output file is written under a hidden name beside it, and renamed just before the totals are printed. It isn't synced. A run that's killed can leave the hidden file until the next one, and a run that exits with 3 may have replaced either file.
- A regular file can't be an output by way of /dev/fd or /dev/stderr, since it couldn't be replaced. That exits with 3.
- An output that's a pipe gets its reads as the run goes, even if the run then exits with 2.

Memory:
- Without `--mates`, each core holds under 1 MB of a file's input and output, and only one read that's larger is held at a time. A paired run holds about 2 MB of each input's trimmed reads, or a few reads if they're larger.
