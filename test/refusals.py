#!/usr/bin/env python3
"""Checks that the built program, $PROGRAM, refuses a large bad file without holding it."""
import os
import shutil
import subprocess
import sys

MB = 1 << 20

# Shell commands that give the file `in` to a run.
NAMED, REDIRECTED, PIPED = "run in", "run < in", "cat in | run"


def run(action, way):
    """Returns the exit code, the message and the peak memory."""
    script = f'run() {{ command time -qo peak -f %M "$PROGRAM" {action} -o out "$@"; }}; {way}'
    result = subprocess.run(["sh", "-c", script], stderr=subprocess.PIPE, text=True)
    with open("peak") as peak:
        return result.returncode, result.stderr, 1024 * int(peak.read())


def write(*pieces):
    with open("in", "wb") as file:
        file.writelines(pieces)


def check_endless_line(start, number, filler, size):
    """It may take no more than a line of 2 MB does."""
    expected = f"driftpack: line {number}: this line has more than 4096 bytes\n"
    outcomes = []
    for megabytes in [2, size // MB]:
        write(start, *[filler * (MB // len(filler))] * megabytes)
        outcomes.append([run("pack", way) for way in [NAMED, REDIRECTED, PIPED]])
    for (_, _, short), (code, message, long) in zip(*outcomes):
        print(f"line {number}, of {filler}: {short:,} bytes, and {long:,} for a longer one")
        assert long < short + 4 * MB
        assert (code, message) == (1, expected)


if sys.platform != "linux" or not shutil.which("time"):
    with open(os.environ["SKIP_FILE"], "w") as reason:
        reason.write("it needs Linux and GNU time")
    sys.exit()

check_endless_line(b"", 1, b"10 20 30\r", 300 * MB)
check_endless_line(b"", 1, b"\0", 300 * MB)
for start in [b"\xef\xbb\xbf", b"1 2\n\n3 4\r\n", (b"1 2\n" * 1000 + b"\n") * 200]:
    for filler in [b" ", b"0", b"\r", b"5 6 "]:
        check_endless_line(start, start.count(b"\n") + 1, filler, 30 * MB)
