#!/usr/bin/env python3
"""Checks that the built program, $PROGRAM, never writes to the file that it reads, whichever way
each end of it gets to that file, and that it takes any two files that differ."""
import itertools
import os
import pty
import socket
import subprocess
import sys

sys.dont_write_bytecode = True
from helpers import PROGRAM, read, write

# Shell commands that lead to the file $from, and endings for them that lead to $to.
INPUTS = [
    'run $from',
    'run $from.link',
    'run $from.twin',
    'run < $from',
    'run - < $from',
    'run /dev/stdin < $from',
    'run 0<> $from',
    'exec < $from; read heading; run',
]
OUTPUTS = [
    '-o $to',
    '-o $to.link',
    '-o $to.twin',
    '>> $to',
    '1<> $to',
    '-o - >> $to',
    '-o /dev/stdout >> $to',
]


def make(name, contents):
    for old in [name, f"{name}.link", f"{name}.twin"]:
        if os.path.lexists(old):
            os.remove(old)
    write(name, [contents])
    os.symlink(name, f"{name}.link")
    os.link(name, f"{name}.twin")


def check_files(action, given, expected):
    for source, target in itertools.product(INPUTS, OUTPUTS):
        contents = b"a heading\n" + given if "heading" in source else given
        script = f'run() {{ "$PROGRAM" {action} "$@"; }}; {source} {target}'
        for to in ["in", "out"]:
            make("in", contents)
            make("out", b"")
            run = subprocess.run(script, shell=True, env={**os.environ, "from": "in", "to": to},
                                 stdin=subprocess.DEVNULL, capture_output=True)
            case = (action, source, target, to, run.stderr)
            assert read("in") == read("in.twin") == contents, case
            if to == "in":
                assert run.returncode == 2 and b"would overwrite the input" in run.stderr, case
            else:
                assert run.returncode == 0 and expected in [read("out"), read("out.twin")], case


def check_two_way_streams(recording, packed):
    """What's written to a socket or a terminal doesn't replace what's read from it."""
    near, far = socket.socketpair()
    near.sendall(packed)
    near.shutdown(socket.SHUT_WR)
    subprocess.run([PROGRAM, "unpack"], stdin=far, stdout=far, check=True)
    far.close()
    assert near.makefile("rb").read() == recording

    keyboard, terminal = pty.openpty()
    os.write(keyboard, recording + b"\x04" * 2)
    subprocess.run([PROGRAM, "pack"], stdin=terminal, stdout=terminal, check=True)


# A large recording is read in windows, unlike a small one.
for lines in [100_000, 2]:
    recording = b"1000 2000\n" * lines + b"\n"
    packed = subprocess.check_output([PROGRAM, "pack"], input=recording)
    check_files("pack", recording, packed)
    check_files("unpack", packed, recording)

check_two_way_streams(recording, packed)
