#!/usr/bin/env python3
"""Writes both inputs of the built program, $PROGRAM, as README.md says that one program may."""
import itertools
import os
import random
import subprocess
from pathlib import Path


# Yields an input, and how far to write it. Mates go out together, a little at a time, except that
# the leading input is kept some bytes ahead.
def schedule(pairs, leader, lead):
    starts = [0, 0]
    for pair in pairs:
        steps = 1 + max(map(len, pair)) // 50_000
        for step in range(1, steps + 1):
            for side, ahead in (leader, lead), (1 - leader, 0):
                yield side, starts[side] + len(pair[side]) * step // steps + ahead
        starts = [start + len(read) for start, read in zip(starts, pair)]


def check(lengths, cores, leader, lead):
    pairs = [
        [b"@r%d\n%s\n+\n%s\n" % (number, b"C" * size, b"@" * size) for size in sizes]
        for number, sizes in enumerate(lengths)
    ]
    texts = [b"".join(reads) for reads in zip(*pairs)]

    # A run that's stuck is killed, which breaks the pipes.
    mates, to_mates = os.pipe()
    command = f'STET_CORES={cores} timeout 60 "$PROGRAM" -m 1 --mates /dev/fd/{mates} > out 2> err'
    run = subprocess.Popen(command, shell=True, stdin=subprocess.PIPE, pass_fds=[mates])
    os.close(mates)
    written = [0, 0]
    try:
        with run.stdin as first, open(to_mates, "wb") as second:
            for side, end in schedule(pairs, leader, lead):
                pipe = (first, second)[side]
                pipe.write(texts[side][written[side] : end])
                pipe.flush()
                written[side] = end
    except BrokenPipeError:
        return False
    return run.wait() == 0 and Path("out").read_bytes() == b"".join(map(b"".join, pairs))


assert check([(150, 800_000)] + [(150, 150)] * 5000, cores=1, leader=1, lead=500_000)

# Either input may be ahead, wherever there are long reads in either, and of whatever size.
random.seed(1)
ways = itertools.product([1, 2, 7], [0, 1], [0, 200_000, 800_000])
for way, long_sides in itertools.product(ways, [[0], [1], [0, 1]]):
    lengths = []
    for _ in range(4):
        long = random.randrange(100_000, 2_000_000)
        lengths += [[long if side in long_sides else 150 for side in (0, 1)]]
        lengths += [(150, 150)] * random.choice([0, 1, 4000])
    assert check(lengths, *way), (way, long_sides)
