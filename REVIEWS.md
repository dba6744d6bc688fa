# Reviews

## 2027-01-08, at 61746f1
One bug, which is a hang. No undamaged input gave a wrong read or total.

### Bug: a paired run hangs with a reader of its two pipes that README.md allows
reader.py opens both pipes first, takes a read from each in turn, and fetches 32 KB at a time, as C's `fread` would. That's half of what the named pipe holds.

    def lines(file):
        rest = b""
        while block := file.read(32768):
            *whole, rest = (rest + block).split(b"\n")
            yield from whole
    a, b = lines(open(0, "rb")), lines(open("pipe", "rb"))
    print(sum(1 for pair in zip(a, a, a, a, b, b, b, b)))

The first reads have 28 letters and their mates 150, as from a kit whose first read is a barcode.

    reads() { python3 -c "for i in range(100000): print(f'@r{i}', 'C'*$1, '+', 'I'*$1, sep='\n')"; }
    reads 28 > a; reads 150 > b; mkfifo pipe
    timeout 60 tmp/main a --mates b --mates-out pipe | python3 reader.py

**The right answer** is 100000, with the totals and exit 0. README.md says that one program may read both outputs "if it opens both first, and takes reads from each in turn, no more at a time than a pipe holds". With blocks of 4 KB, this takes 0.4 s.

**What it did:** it stopped after about 4,000 pairs, and sat idle with no message until it was killed at 60 s. It stalled in 10 of 10 further tries, on one core and on four, and in 10 of 10 with blocks of 16 KB. With blocks of 64 KB, it also stalled on mates of equal length (bench/make_run.py): now and then on 100,000 pairs, and in both tries on 2 million.

A plain writer that sends a read to each pipe in turn hung with the 64 KB reader too, so README.md may promise too much.

### For the owner to decide
Each of these was seen. The tickets or the project's pages allow them, but they could hurt a user. The short inputs were run with `-m 1`.
1. **Damage can get a read's first N letters written,** though the ticket says never. With `-u 2`, `@a\nCCCCCCCCCCCCCCCCCCC\n+\n@b\nGGGGTTTT\n+\nIIIIIIII\n` writes all of b's letters as a's marks, loses b, and exits with 0. A lost line break can put them in a name: `@aGGGG\nTTTT\n+\nIIII\n@III\n` writes a read named `aGGGG`, and exits with 1.
2. **A primer or barcode that matches an adapter loses its reads,** with exit 0. `-u 6 -a AGATCG` drops `AGATCGCCCCCCCC`. Every read of a sample has the same barcode, so the whole sample would go. This is NOTES.md's open question.
3. **One named pipe is accepted for both `--mates-out` and `--singles`.** It got 8,041 reads to standard output's 7,648, with exit 0, so a tool that pairs by position gets wrong mates. The ticket only refuses regular files, but sharing standard output's pipe is refused for just this reason.
4. **`--singles log 2> log` loses every warning and the totals,** and exits with 0 or 1 as if they'd been written.
5. **Standard output may be an input.** `readtrim a >> a` adds the trimmed reads to the raw file before it exits with 2, paired or not. `readtrim a > a`, where the shell has emptied the file, exits with 0.
6. **Reads that share a stem can be paired wrongly,** with exit 0. `@run 1`, `@run 2` were paired with `@run 2`, `@run 3`.
7. **One program that writes both inputs hangs with the run,** with no message, if it writes 10,000 reads of 150 letters to each in turn. So does one that writes single reads of 600,000 letters, the second read first.
8. **A change that keeps a file's size and time isn't noticed,** and a run that exits with 3 because its totals were lost has already replaced `--mates-out`.

The limits that the owner has settled already were as README.md gives them: an adapter's start before a poor tail, extra marks, a good read that's refused, and reads within the marks of one that's too large.

### What was tried
- About 6,000 generated runs, paired or not, from files and pipes, on 1 to 9 cores. Two thirds were compared with a new model in Python, at the edges of lengths, wrappings, adapters and every trimming option. The rest were damaged, also where parts meet, and files were compared with pipes.
- Reads at and over the limit, names of 8 MB, hostile inputs of about 100 MB, and a file of 4.6 GB. None took more than 10 s.
- Readers and writers that pause for 40 to 70 s, sockets, pipes that don't block, signals, closed and full outputs, odd paths and option values, and the program piped into itself.
- Files that were cut short, added to, overwritten, replaced and removed during a run.

## 2027-01-08, a second review, at a6db362
One new bug, which is a slowdown on unusually long reads. No undamaged input gave a wrong read or total. The code hasn't changed since the review above, so its findings are still open.

### Bug: a paired run from pipes takes minutes over very long reads that take seconds from files
`reads` prints a number of reads, of a given length and wrapped at a given width.

    reads() { python3 -c "for i in range($1): print(f'@r{i}', *['C'*$3]*($2//$3), '+', *['I'*$3]*($2//$3), sep='\n')"; }
    reads 1 120000000 60 > a; cp a b
    STET_CORES=1 tmp/main --max-read-bytes 1000000000 a --mates b | cksum
    STET_CORES=1 tmp/main --max-read-bytes 1000000000 <(cat a) --mates <(cat b) | cksum

**The right answer** is that both take a few seconds. The read is well within the limit, either input may be a pipe, and the ticket for paired runs says to keep them quick.

**What it did:** the first took 1.6 s, and the second took 200 s, busy throughout. Their output was the same. Twice the length takes at least four times as long: 6 s for 30 million letters, and 43 s for 60 million.
- It happens on four cores too. A pair with 250 million random letters each took 92 s from two `zcat`s, and 2.6 s from files. One of those reads from `zcat`, unpaired, took 9 s.
- It happens within the default limit if the lines are short. With `STET_CORES=1`, `reads 8 4000000 1` took 87 s from pipes and 5.5 s from files, and `reads 8 7500000 10` took 7.5 s and 0.9 s.

Few users will meet it. Reads within the default limit that were wrapped at 60 were hardly slower from pipes.

### For the owner to decide
Each of these was seen. The project's pages allow them or don't say, but they could hurt a user.
1. **A stretch of zero bytes can lose thousands of reads, with exit 0 and no warning.** A crash or an unfinished copy can leave such a stretch. If it begins in one name and ends in another, it's taken as part of one long name, and is written, zeros and all. This befell 40 of 2,000 stretches of 4 KB to 1 MB, in whole disk blocks, in bench/make_run.py's reads. The worst lost 2,868 reads. The format allows any bytes in a name, but README.md's "Limits" doesn't say that a changed name can hide lost reads. This gives `total 936` and `malformed 0`:

        python3 -c "for i in range(1000): print(f'@r{i:05}', 'C'*26, '+', 'I'*26, sep='\n')" > a
        dd if=/dev/zero of=a bs=1 seek=3 count=4096 conv=notrunc
        tmp/main a > out

2. **`malformed` can be far below the number of reads that were lost.** With a space at the end of every line, 100,000 reads gave one warning, `total 1` and `malformed 1`, with exit 1. No stretch of zeros counted as more than two. NOTES.md calls the number a best guess, but a script that accepts a few malformed reads would be misled.
3. **A run that fails at its start leaves a named pipe's reader waiting.** With a missing `--mates` file, the run exits with 2 without opening `--mates-out`, so `cat pipe & readtrim …; wait` doesn't end.
4. **Two runs at once may share a `--mates-out` file.** Both finish as usual, and the later one replaces the other's second reads, so the earlier one's first reads are left beside the wrong mates.
5. **Hundreds of adapters are slow well before `-k` nears 16.** With 384 different adapters of 33 letters, a million reads took 3 s at `-k 3`, 28 s at `-k 4`, and 13 s at `-k 5`.
6. **A run that can't get threads or file descriptors can exit with 102,** which README.md doesn't list, and blames memory.

### What was tried
- 765 runs with a system call made to fail or be interrupted, by strace: opens, reads, writes, stats, locks, closes and renames. Each gave the right reads or exited with 2 or 3. Also disk reads that took 70 s.
- 2,500 generated runs, paired or not, on 1 to 256 cores, against reads with a known answer. Their files had been dropped from the page cache, their pipes came in uneven bursts, and over half were stopped and continued again and again.
- Outputs through links, with names of 255 bytes or that aren't UTF-8, and moved or removed during a run. A run that was killed and repeated, terminals, shared standard streams, and limits on memory, stack, open files and file size.
- Memory over paired runs of 40 million pairs, and of 75,000 pairs of long reads. It stayed within README.md's figures.
- Gzipped input, byte order marks, CR alone as a line break, `+name` lines, files joined without a line break, up to 1,536 adapters, and one run on valgrind's simulated processor.
