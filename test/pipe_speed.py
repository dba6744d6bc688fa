#!/usr/bin/env python3
"""Checks that paired runs of the built program, $PROGRAM, work little harder from pipes than files.

It compares processor time, since the time that passes depends on what else the machine is doing.
"""
import os
import subprocess
from pathlib import Path


def wrapped(byte, size, width, line_break=b"\n"):
    return (byte * width + line_break) * (size // width)


def read(size, width, line_break=b"\n", mark=b"I"):
    letters, marks = (wrapped(byte, size, width, line_break) for byte in (b"C", mark))
    return b"@r\n" + letters + b"+\n" + marks


# Returns the seconds that the run took, and all that it gave.
def run(inputs, cores, limit):
    first, second = (f"/dev/fd/{file.fileno()}" for file in inputs)
    with open("out", "wb") as out, open("err", "wb") as err:
        process = subprocess.Popen(
            ["timeout", "60", os.environ["PROGRAM"], first, "--mates", second]
            + ["--max-read-bytes", str(limit)],
            stdout=out,
            stderr=err,
            pass_fds=[file.fileno() for file in inputs],
            env={**os.environ, "STET_CORES": str(cores)},
        )
    _, status, usage = os.wait4(process.pid, 0)
    gave = os.waitstatus_to_exitcode(status), Path("out").read_bytes(), Path("err").read_bytes()
    return usage.ru_utime + usage.ru_stime, gave


def check(label, text, cores=1, limit=1_000_000_000, writer="cat"):
    Path("a").write_bytes(text)
    Path("b").write_bytes(text)
    with open("a") as a, open("b") as b:
        from_files, expected = run([a, b], cores, limit)

    def piped(name):
        return subprocess.Popen(f"{writer} < {name}", shell=True, stdout=subprocess.PIPE)

    with piped("a") as a, piped("b") as b:
        from_pipes, gave = run([a.stdout, b.stdout], cores, limit)

    print(f"{label}: {from_pipes:.2f} s from pipes, and {from_files:.2f} s from files")
    assert from_pipes < 5 * from_files + 0.25, label
    assert gave == expected and expected[0] in (0, 1), label


check("one very long pair", read(60_000_000, 60))
check("a letter to a line", 8 * read(4_000_000, 1), limit=1 << 24)
