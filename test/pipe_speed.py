#!/usr/bin/env python3
"""Checks that paired runs of the built program, $PROGRAM, work little harder from pipes than files.

It compares processor time, since the time that passes depends on what else the machine is doing.
"""
import os
import subprocess
from pathlib import Path


def wrapped(byte, size, width, line_break=b"\n"):
    return (byte * width + line_break) * (size // width)


def read(size, width, line_break=b"\n", mark=b"I"):
    letters, marks = (wrapped(byte, size, width, line_break) for byte in (b"C", mark))
    return b"@r\n" + letters + b"+\n" + marks


# Returns the seconds that the run took, and all that it gave.
def run(inputs, cores, limit):
    first, second = (f"/dev/fd/{file.fileno()}" for file in inputs)
    with open("out", "wb") as out, open("err", "wb") as err:
        process = subprocess.Popen(
            ["timeout", "60", os.environ["PROGRAM"], first, "--mates", second]
            + ["--max-read-bytes", str(limit)],
            stdout=out,
            stderr=err,
            pass_fds=[file.fileno() for file in inputs],
            env={**os.environ, "STET_CORES": str(cores)},
        )
    _, status, usage = os.wait4(process.pid, 0)
    gave = os.waitstatus_to_exitcode(status), Path("out").read_bytes(), Path("err").read_bytes()
    return usage.ru_utime + usage.ru_stime, gave


def check(label, text, cores=1, limit=1_000_000_000, writer="cat"):
    Path("a").write_bytes(text)
    Path("b").write_bytes(text)
    with open("a") as a, open("b") as b:
        from_files, expected = run([a, b], cores, limit)

    def piped(name):
        return subprocess.Popen(f"{writer} < {name}", shell=True, stdout=subprocess.PIPE)

    with piped("a") as a, piped("b") as b:
        from_pipes, gave = run([a.stdout, b.stdout], cores, limit)

    print(f"{label}: {from_pipes:.2f} s from pipes, and {from_files:.2f} s from files")
    assert from_pipes < 5 * from_files + 0.25, label
    assert gave == expected and expected[0] in (0, 1), label


check("one very long pair", read(60_000_000, 60))
check("a letter to a line", 8 * read(4_000_000, 1), limit=1 << 24)

# Any part of a read may be what's long, and the read may be malformed.
LONG = 30_000_000
check("a long name", b"@" + b"r" * LONG + read(30, 30))
check("no wrapping", read(LONG, LONG))
check("CR LF", read(LONG // 10, 3, line_break=b"\r\n"))
check("marks like names", read(LONG // 10, 4, mark=b"@"))
check("marks like reads", b"@r\n" + wrapped(b"C", 10**7, 50) + b"+\n" + read(1, 1) * (10**7 // 5))
for at in 3, 34, 36, 67:
    check(f"blank lines at {at}", read(30, 30)[:at] + b"\n" * LONG + read(30, 30)[at:])
check("CRs", read(30, 30)[:-1] + b"\r" * LONG + b"\n")
check("no name", b"C" * LONG + b"\n" + read(30, 30))
check("no + line", b"@r\n" + wrapped(b"C", LONG, 10) + read(30, 30))
check("too large", 2 * read(LONG // 2, 10), limit=LONG)
check("three cores", read(LONG // 2, 1), cores=3)

# A writer's pauses are no reason to do more work.
in_bursts = "for _ in $(seq 100); do head -c 120001; sleep 0.02; done"
check("bursts", read(3_000_000, 1), writer=in_bursts)
