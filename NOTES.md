# Notes

## Open questions about the spec
- Should a run be refused if it can't tell which file its standard input or output is? It goes ahead today, so rule 17 isn't enforced for that stream. README.md's "Limits" says when that happens. Refusing would stop every run in such a place, and the ticket says that other runs stay as they were.

## Rules that must always hold
1. Every read that's written has exactly as many marks as letters.
2. Every read that's written is an unbroken piece of its original, and each letter keeps its own mark.
3. A read is cut at the earliest adapter match within the mismatch allowance, even one that begins in the letters that `--cut-front` takes off.
4. Kept, dropped and malformed reads add up to the total.
5. Well-formed reads give the same result however they're wrapped, even if their marks look like the start of a read.
6. Memory depends on the limit for one read and the number of cores, and never on the size of the input.
7. The output, the warnings and the totals are the same on any number of cores, and from a file or a pipe.
8. A run doesn't succeed if its file changed while it was read, and a run that fails for that says `it has changed since it was read`.
9. A read whose name may be the marks of the read before, by README.md's rule, is always reported and never written. It counts once, so refusing it doesn't change the total.
10. Mates stay together: the nth first read and the nth second read written as pairs come from one pair of the input, and have the same stem. A finished run writes as many of each.
11. Rules 1 to 9 hold for a paired run too, and for each of its inputs.
12. A run that exits with 2 leaves the files of `--mates-out` and `--singles` as they were.
13. A run without `--mates` or `--cut-front` gives just what it gave before there were paired runs, as fast, unless a rule below says otherwise.
14. None of a read's first N letters is ever written, to any output. N is `--cut-front`, or for a second read `--mate-cut-front` if that's given, and counts from the read's first letter as it came.
15. A run without those two options gives just what it gave before they were added, as fast, unless a rule below says otherwise.
16. No zero byte is ever written in a read, and a run whose input holds one never exits with 0.
17. A run never writes reads into one of its own inputs, and never takes one file or pipe for two things.
18. A reader of standard output and `--mates-out` always finishes if it opens both first, takes reads in turn, and never waits for more than the rest of the read whose turn it is.
19. A paired run's time from pipes grows in step with the inputs' size, and stays within a few times that from files.

## Other rules
- A read whose only faults are bad letters, a name that may be marks or a zero byte in its name is skipped by its length. After any other fault, each line after its first is tried as the start of a read.
- Such a line counts as a new read only if it has `@` and a name, and either DNA letters on the next line or as many marks as letters. So in a damaged stretch the number of malformed reads is a best guess, most of all if its lines are only a few characters long.
- `its name has a zero byte` is the reason only for a read that has no other fault.
- A stray line after a read's marks makes that read malformed, even if the line is really the next read's name without its `@`. The two then count as one.
- `--max-read-bytes` counts a read's name, its line breaks and the blank lines after it. Whether a read is within it can therefore depend on its wrapping.
- Without `--mates`, each core holds under 1 MB of a file's input and output, and only one read that's larger is held at a time. A paired run holds about 2 MB of each input's trimmed reads, or a few reads if they're larger.
- A read with no letters is well-formed, and is dropped.
- Names, and the case of letters, are written as they came. A CR at either end of a line is ignored.
- Adapters are looked for only as they're given, and not as their reverse complements. A whole adapter matches even if it's shorter than `--min-overlap`.
- `with_adapter` and `letters_in` cover kept and dropped reads, but not malformed ones.
- `--cut-front` and `--mate-cut-front`, like `--min-length`, refuse a number of 2^63 or more as out of range.
- A file has changed if its size or its modification time has, even by `touch`. Renaming or removing it is harmless. Standard input isn't checked if it's a pipe, was partly read already, or is open for writing too.
- After a failure to read or write, no totals are printed, and the output is incomplete.
- A single that's dropped for want of `--singles` counts as dropped, and isn't in `letters_out`.
- A paired run whose file has changed says so, even if the change also put the inputs out of step.
- If standard output's reader goes away, a paired run exits with 3. Any other run ends quietly with 141.
- For `same file`, a block device counts as a file. Standard error isn't compared with anything, and nor is a standard input that the run doesn't read.
- An output file is written under a hidden name beside it, and renamed just before the totals are printed. It isn't synced. A run that's killed can leave the hidden file until the next one, and a run that exits with 3 may have replaced either file.
- A regular file can't be an output by way of /dev/fd or /dev/stderr, since it couldn't be replaced. That exits with 3.
- An output that's a pipe gets its reads as the run goes, even if the run then exits with 2.
