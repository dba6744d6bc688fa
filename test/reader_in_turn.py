#!/usr/bin/env python3
"""Reads both outputs of the built program, $PROGRAM, as README.md says that one program may.

The reader opens both first, takes reads in turn, and never waits for more than the rest of the read
whose turn it is. It has to finish, whatever the mates' lengths.
"""
import fcntl
import itertools
import os
import random
import socket
import subprocess
from pathlib import Path

random.seed(1)

LENGTHS = [
    [(28, 150)] * 300,
    [(28, 150)] * 100_000,
    [(150, 28)] * 10_000,
    [(1, 5000)] * 1000,
    [(5000, 1)] * 1000,
    [(1, 2_000_000), (2_000_000, 1), (2_000_000, 2_000_000)],
    [(int(2 ** random.uniform(0, 17)), int(2 ** random.uniform(0, 17))) for _ in range(300)],
    [],
]

# A run that's stuck is killed, which leaves the reader short.
COMMANDS = [
    'timeout 60 "$PROGRAM" a --mates b',
    'cat a | timeout 60 "$PROGRAM" --mates b',
    'cat b | timeout 60 "$PROGRAM" a --mates /dev/stdin',
]


def small_pipe():
    ends = os.pipe()
    if hasattr(fcntl, "F_SETPIPE_SZ"):
        fcntl.fcntl(ends[0], fcntl.F_SETPIPE_SZ, 4096)
    return ends


def sockets():
    return [end.detach() for end in socket.socketpair()]


def take(file, size):
    taken = bytearray()
    while len(taken) < size and (more := file.read(size - len(taken))):
        taken += more
    return taken


def check(pairs, cores, channels, order, command, buffer_size):
    (firsts, stdout), (seconds, mates_out) = (make() for make in channels)
    run = subprocess.Popen(
        f"export STET_CORES={cores}; {command} -m 1 --mates-out /dev/fd/{mates_out} 2> err",
        shell=True,
        stdout=stdout,
        pass_fds=[mates_out],
    )
    os.close(stdout)
    os.close(mates_out)
    with open(firsts, "rb", buffer_size) as first, open(seconds, "rb", buffer_size) as second:
        files = first, second
        for pair, side in itertools.product(pairs, order):
            if take(files[side], len(pair[side])) != pair[side]:
                return False
        return all(files[side].read(1) == b"" for side in order) and run.wait() == 0


# What standard output and --mates-out are.
CHANNELS = [(os.pipe, os.pipe), (os.pipe, small_pipe), (sockets, os.pipe)]

for lengths in LENGTHS:
    pairs = [
        [b"@r%d\n%s\n+\n%s\n" % (number, b"C" * size, b"I" * size) for size in sizes]
        for number, sizes in enumerate(lengths)
    ]
    for side, name in enumerate("ab"):
        Path(name).write_bytes(b"".join(pair[side] for pair in pairs))

    for way in itertools.product([1, 2, 7], CHANNELS, [(0, 1), (1, 0)]):
        # With a buffer, it also takes whatever else has arrived, but doesn't wait for that.
        way += random.choice(COMMANDS), random.choice([0, 32768])
        assert check(pairs, *way), (lengths[:3], way)
