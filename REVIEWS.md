# Reviews

## 2027-01-08, at 61746f1
One bug, which is a hang. No undamaged input gave a wrong read or total.

### Bug: a paired run hangs with a reader of its two pipes that README.md allows
reader.py opens both pipes first, takes a read from each in turn, and fetches 32 KB at a time, as C's `fread` would. That's half of what the named pipe holds.

    def lines(file):
        rest = b""
        while block := file.read(32768):
            *whole, rest = (rest + block).split(b"\n")
            yield from whole
    a, b = lines(open(0, "rb")), lines(open("pipe", "rb"))
    print(sum(1 for pair in zip(a, a, a, a, b, b, b, b)))

The first reads have 28 letters and their mates 150, as from a kit whose first read is a barcode.

    reads() { python3 -c "for i in range(100000): print(f'@r{i}', 'C'*$1, '+', 'I'*$1, sep='\n')"; }
    reads 28 > a; reads 150 > b; mkfifo pipe
    timeout 60 tmp/main a --mates b --mates-out pipe | python3 reader.py

**The right answer** is 100000, with the totals and exit 0. README.md says that one program may read both outputs "if it opens both first, and takes reads from each in turn, no more at a time than a pipe holds". With blocks of 4 KB, this takes 0.4 s.

**What it did:** it stopped after about 4,000 pairs, and sat idle with no message until it was killed at 60 s. It stalled in 10 of 10 further tries, on one core and on four, and in 10 of 10 with blocks of 16 KB. With blocks of 64 KB, it also stalled on mates of equal length (bench/make_run.py): now and then on 100,000 pairs, and in both tries on 2 million.

A plain writer that sends a read to each pipe in turn hung with the 64 KB reader too, so README.md may promise too much.

### For the owner to decide
Each of these was seen. The tickets or the project's pages allow them, but they could hurt a user. The short inputs were run with `-m 1`.
1. **Damage can get a read's first N letters written,** though the ticket says never. With `-u 2`, `@a\nCCCCCCCCCCCCCCCCCCC\n+\n@b\nGGGGTTTT\n+\nIIIIIIII\n` writes all of b's letters as a's marks, loses b, and exits with 0. A lost line break can put them in a name: `@aGGGG\nTTTT\n+\nIIII\n@III\n` writes a read named `aGGGG`, and exits with 1.
2. **A primer or barcode that matches an adapter loses its reads,** with exit 0. `-u 6 -a AGATCG` drops `AGATCGCCCCCCCC`. Every read of a sample has the same barcode, so the whole sample would go. This is NOTES.md's open question.
3. **One named pipe is accepted for both `--mates-out` and `--singles`.** It got 8,041 reads to standard output's 7,648, with exit 0, so a tool that pairs by position gets wrong mates. The ticket only refuses regular files, but sharing standard output's pipe is refused for just this reason.
4. **`--singles log 2> log` loses every warning and the totals,** and exits with 0 or 1 as if they'd been written.
5. **Standard output may be an input.** `readtrim a >> a` adds the trimmed reads to the raw file before it exits with 2, paired or not. `readtrim a > a`, where the shell has emptied the file, exits with 0.
6. **Reads that share a stem can be paired wrongly,** with exit 0. `@run 1`, `@run 2` were paired with `@run 2`, `@run 3`.
7. **One program that writes both inputs hangs with the run,** with no message, if it writes 10,000 reads of 150 letters to each in turn. So does one that writes single reads of 600,000 letters, the second read first.
8. **A change that keeps a file's size and time isn't noticed,** and a run that exits with 3 because its totals were lost has already replaced `--mates-out`.

The limits that the owner has settled already were as README.md gives them: an adapter's start before a poor tail, extra marks, a good read that's refused, and reads within the marks of one that's too large.

### What was tried
- About 6,000 generated runs, paired or not, from files and pipes, on 1 to 9 cores. Two thirds were compared with a new model in Python, at the edges of lengths, wrappings, adapters and every trimming option. The rest were damaged, also where parts meet, and files were compared with pipes.
- Reads at and over the limit, names of 8 MB, hostile inputs of about 100 MB, and a file of 4.6 GB. None took more than 10 s.
- Readers and writers that pause for 40 to 70 s, sockets, pipes that don't block, signals, closed and full outputs, odd paths and option values, and the program piped into itself.
- Files that were cut short, added to, overwritten, replaced and removed during a run.
