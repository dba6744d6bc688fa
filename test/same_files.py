#!/usr/bin/env python3
"""Checks that the built program, $PROGRAM, refuses one file or pipe for any two of its uses.

It tries each kind of file under each of its names, and then the things that may be shared.
"""
import itertools
import os
import pty
import socket
import subprocess
from pathlib import Path

READ = b"@p\nACGT\n+\nIIII\n"

# The names of a file that's there, and of one that a run would create.
NAMES = ["shared", "./shared", "hard", "soft", "folder/../shared", os.path.abspath("shared")]
NEW_NAMES = ["new", "./new", "dangling", "linked/further", "linked/../new", os.path.abspath("new")]


def run(arguments, stdin=subprocess.DEVNULL, stdout=subprocess.PIPE, pass_fds=()):
    command = [os.environ["PROGRAM"], "-m", "1", *arguments]
    return subprocess.run(
        command, stdin=stdin, stdout=stdout, stderr=subprocess.PIPE, pass_fds=pass_fds, timeout=20
    )


def all_files():
    def state(path):
        stat = path.lstat()
        return stat.st_ino, stat.st_mode, stat.st_mtime_ns, path.is_file() and path.read_bytes()

    return {path: state(path) for path in Path().rglob("*")}


# Whether the run says why it can't go on, prints no read and leaves every file as it was.
def is_refused(arguments, **streams):
    before = all_files()
    done = run(arguments, **streams)
    says_so = done.returncode == 2 and b"same file" in done.stderr
    return says_so and not done.stdout and all_files() == before


# Each kind gives descriptors for reading and writing, the names that it has, and what it holds.
def regular_file(contents=READ, mode=os.O_RDONLY):
    Path("shared").write_bytes(contents)
    os.link("shared", "hard")
    ends = os.open("shared", mode), os.open("shared", os.O_WRONLY | os.O_APPEND)
    return ends, NAMES, contents


def empty_file():
    return regular_file(contents=b"")


def file_open_both_ways():
    return regular_file(mode=os.O_RDWR)


def partly_read_file():
    ends, names, contents = regular_file(contents=2 * READ)
    os.read(ends[0], len(READ))
    return ends, names, contents


def removed_file():
    ends, _, contents = regular_file()
    os.remove("shared")
    os.remove("hard")
    return ends, [f"/dev/fd/{ends[0]}"], contents


def named_pipe():
    os.mkfifo("shared")
    os.link("shared", "hard")
    ends = os.open("shared", os.O_RDWR), os.open("shared", os.O_WRONLY)
    os.write(ends[1], READ)
    return ends, NAMES, READ


def pipe():
    ends = os.pipe()
    os.write(ends[1], READ)
    return ends, [f"/dev/fd/{end}" for end in ends], READ


FILES = [regular_file, empty_file, file_open_both_ways, partly_read_file, removed_file]
PIPES = [named_pipe, pipe]

# A number picks one of the file's own names. With None, the command line doesn't mention it.
BY_NAME = range(len(NAMES))
WAYS = {
    "input": [*BY_NAME, None, "-", "/dev/stdin"],
    "--mates": [*BY_NAME, "-", "/dev/stdin"],
    "stdout": [None],
    "--mates-out": BY_NAME,
    "--singles": BY_NAME,
}


def is_sharing_refused(kind, ways, is_paired):
    ends, names, contents = kind()
    given = {"input": "a", "--mates": "b"} if is_paired else {"input": "a"}
    streams = {}
    for use, way in ways.items():
        if use == "stdout":
            streams["stdout"] = ends[1]
        elif isinstance(way, int):
            given[use] = names[way % len(names)]
        else:
            given[use], streams["stdin"] = way, ends[0]

    arguments = filter(None, [given.pop("input"), *itertools.chain(*given.items())])
    was_refused = is_refused(arguments, pass_fds=ends, **streams)

    # It holds just what it did. This last byte saves waiting for a pipe that was emptied.
    os.write(ends[1], b".")
    left = os.pread(ends[0], 1000, 0) if kind in FILES else os.read(ends[0], 1000)
    for end in ends:
        os.close(end)
    for name in "shared", "hard":
        Path(name).unlink(missing_ok=True)
    return was_refused and left == contents + b"."


Path("a").write_bytes(READ)
Path("b").write_bytes(READ)
os.mkdir("folder")
os.symlink("shared", "soft")
os.symlink("new", "dangling")
os.symlink("../dangling", "folder/further")
os.symlink("folder", "linked")

for kind, uses in itertools.product(FILES + PIPES, itertools.combinations(WAYS, 2)):
    for choice in itertools.product(*(WAYS[use] for use in uses)):
        if choice in [(None, "-"), ("-", "-")]:  # That's wrong whatever standard input is.
            continue
        ways = dict(zip(uses, choice))
        assert is_sharing_refused(kind, ways, is_paired=True), (kind.__name__, ways)
        if uses == ("input", "stdout"):
            assert is_sharing_refused(kind, ways, is_paired=False), (kind.__name__, ways)

for first, second in itertools.product(NEW_NAMES, repeat=2):
    outputs = ["--mates-out", first, "--singles", second]
    assert is_refused(["a", "--mates", "b", *outputs]), outputs

assert is_refused(["a", "--mates", "b", "--mates-out", "/dev/stdout"])

# This is `readtrim emptied > emptied`.
with open("emptied", "wb") as emptied:
    assert is_refused(["emptied"], stdout=emptied)

# Nothing else has this pipe open, so a run that waited for its other end would never finish.
os.mkfifo("idle")
assert is_refused(["a", "--mates", "b", "--mates-out", "idle", "--singles", "idle"])
assert is_refused(["a", "--mates", "idle", "--mates-out", "idle"])

# What's written to these doesn't come back as input, so they may be shared.
for arguments, count in ([], 1), (["--mates", "b"], 2):
    ours, theirs = socket.socketpair()
    ours.sendall(READ)
    ours.shutdown(socket.SHUT_WR)
    assert run(arguments, stdin=theirs, stdout=theirs).returncode == 0
    assert ours.recv(1000) == count * READ

    keyboard, terminal = pty.openpty()
    os.write(keyboard, READ + b"\x04")
    done = run(arguments, stdin=terminal, stdout=terminal)
    assert done.returncode == 0 and b"\nkept         %d\n" % count in done.stderr

all_null = ["--mates", "/dev/null", "--mates-out", "/dev/null", "--singles", "/dev/null"]
for arguments in [], ["/dev/null"], all_null, ["/dev/null", *all_null]:
    assert run(arguments, stdout=subprocess.DEVNULL).returncode == 0

# Standard input isn't an input if a file is named.
with open("b", "r+b") as unused:
    assert run(["a"], stdin=unused, stdout=unused).returncode == 0

# One name in two folders is two files, and saving follows a link that leads nowhere yet.
done = run(["a", "--mates", "b", "--mates-out", "folder/new", "--singles", "dangling"])
assert done.returncode == 0 and Path("folder/new").read_bytes() == READ
assert Path("dangling").is_symlink() and Path("new").read_bytes() == b""
