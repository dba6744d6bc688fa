#!/usr/bin/env python3
"""Gives the built program, $PROGRAM, each kind of file for every two of its uses, in every way."""
import itertools
import os
import pty
import socket
import subprocess
from pathlib import Path

READ = b"@p\nACGT\n+\nIIII\n"


def run(arguments, stdin=subprocess.DEVNULL, stdout=subprocess.PIPE, pass_fds=()):
    command = [os.environ["PROGRAM"], "-m", "1", *arguments]
    return subprocess.run(
        command, stdin=stdin, stdout=stdout, stderr=subprocess.PIPE, pass_fds=pass_fds, timeout=20
    )


# Each kind gives descriptors for reading and writing, the names that it has, and what it holds.
def regular_file(contents=READ, mode=os.O_RDONLY):
    Path("shared").write_bytes(contents)
    ends = os.open("shared", mode), os.open("shared", os.O_WRONLY | os.O_APPEND)
    return ends, ["shared", "link"], contents


def empty_file():
    return regular_file(contents=b"")


def file_open_both_ways():
    return regular_file(mode=os.O_RDWR)


def partly_read_file():
    ends, names, contents = regular_file(contents=2 * READ)
    os.read(ends[0], len(READ))
    return ends, names, contents


def removed_file():
    ends, _, contents = regular_file()
    os.remove("shared")
    return ends, [f"/dev/fd/{ends[0]}"], contents


def named_pipe():
    os.mkfifo("shared")
    ends = os.open("shared", os.O_RDWR), os.open("shared", os.O_WRONLY)
    os.write(ends[1], READ)
    return ends, ["shared", "link"], READ


def pipe():
    ends = os.pipe()
    os.write(ends[1], READ)
    return ends, [f"/dev/fd/{end}" for end in ends], READ


FILES = [regular_file, empty_file, file_open_both_ways, partly_read_file, removed_file]
PIPES = [named_pipe, pipe]

# A number picks one of the file's own names.
WAYS = {
    "input": [0, -1, "-", "/dev/stdin"],
    "--mates": [0, -1, "-", "/dev/stdin"],
    "stdout": [None],
    "--mates-out": [0, -1],
    "--singles": [0, -1],
}


def is_refused(kind, ways, is_paired):
    ends, names, contents = kind()
    given = {"input": "a", "--mates": "b"} if is_paired else {"input": "a"}
    streams = {}
    for use, way in ways.items():
        if use == "stdout":
            streams["stdout"] = ends[1]
        elif isinstance(way, int):
            given[use] = names[way]
        else:
            given[use], streams["stdin"] = way, ends[0]

    done = run([given.pop("input"), *itertools.chain(*given.items())], pass_fds=ends, **streams)

    # The file is just as it was. This last byte saves waiting for a pipe that was emptied.
    os.write(ends[1], b".")
    left = os.pread(ends[0], 1000, 0) if kind in FILES else os.read(ends[0], 1000)
    for end in ends:
        os.close(end)
    Path("shared").unlink(missing_ok=True)
    says_so = done.returncode == 2 and b"same file" in done.stderr
    return says_so and not done.stdout and left == contents + b"."


Path("a").write_bytes(READ)
Path("b").write_bytes(READ)
os.symlink("shared", "link")

for kind, uses in itertools.product(FILES + PIPES, itertools.combinations(WAYS, 2)):
    for choice in itertools.product(*(WAYS[use] for use in uses)):
        if choice == ("-", "-"):  # That's a wrong command line, whatever standard input is.
            continue
        ways = dict(zip(uses, choice))
        assert is_refused(kind, ways, is_paired=True), (kind.__name__, ways)
        if uses == ("input", "stdout"):
            assert is_refused(kind, ways, is_paired=False), (kind.__name__, ways)

# What's written to these doesn't come back as input, so they may be shared.
for arguments, count in ([], 1), (["--mates", "b"], 2):
    ours, theirs = socket.socketpair()
    ours.sendall(READ)
    ours.shutdown(socket.SHUT_WR)
    assert run(arguments, stdin=theirs, stdout=theirs).returncode == 0
    assert ours.recv(1000) == count * READ

    keyboard, terminal = pty.openpty()
    os.write(keyboard, READ + b"\x04")
    done = run(arguments, stdin=terminal, stdout=terminal)
    assert done.returncode == 0 and b"\nkept         %d\n" % count in done.stderr

all_null = ["--mates", "/dev/null", "--mates-out", "/dev/null", "--singles", "/dev/null"]
for arguments in [], ["/dev/null"], all_null:
    assert run(arguments, stdout=subprocess.DEVNULL).returncode == 0

# Standard input isn't an input if a file is named.
with open("b", "r+b") as unused:
    assert run(["a"], stdin=unused, stdout=unused).returncode == 0
