#!/usr/bin/env python3
"""Checks that the built program, $PROGRAM, refuses a large bad file without holding it."""
import os
import random
import subprocess
import sys
import zlib

sys.dont_write_bytecode = True
from format import MARKER, leb128
from helpers import (MB, NAMED, PIPED, PLAIN_FILES, PROGRAM, REDIRECTED, give, run_measured,
                     skip_without_gnu_time, write)


def run(action, way):
    return run_measured(f"{action} -o /dev/null", way)


def check_endless_line(start, number, filler, size):
    """It may take no more than a line of 2 MB does."""
    expected = f"driftpack: line {number}: this line has more than 4096 bytes\n"
    outcomes = []
    for megabytes in [2, size // MB]:
        write("in", [start] + [filler * (MB // len(filler))] * megabytes)
        outcomes.append([run("pack", way) for way in [NAMED, REDIRECTED, PIPED]])
    for short, long in zip(*outcomes):
        print(f"line {number}, of {filler}: {short.peak:,} bytes, and {long.peak:,} if it's longer")
        assert long.peak < short.peak + 4 * MB
        assert (long.code, long.messages) == (1, expected)


def packed_frame(specks):
    """The bytes of a first frame. It has no matches, so it can follow any other."""
    rng = random.Random(1)
    places = (tuple(rng.randrange(999_999) for _ in range(3)) for _ in range(specks))
    write("in", (b"%d %d %d\n" % place for place in places))
    packed = subprocess.check_output([PROGRAM, "pack", "in"])
    block = 12 + 1 + packed[12] + 4  # It's after the signature and the section's head.
    start = next(at + 1 for at in range(block, block + 10) if packed[at] < 128)
    return packed[start:packed.index(MARKER) - 4]


def write_packed(frames, false_sizes):
    """The checksums are those of the true sizes."""
    pieces = [b"driftpack 1\n"]
    checksum = zlib.crc32(pieces[0])
    for index, frame in enumerate(frames + [b""]):
        checksum = zlib.crc32(frame, zlib.crc32(leb128(len(frame)), checksum))
        size = false_sizes.get(index, len(frame))
        pieces += [leb128(size), frame, checksum.to_bytes(4, "little")]
    give(pieces)


def check_damaged_sizes(frames, damages, ways):
    """Each may take no more than the undamaged file does."""
    write_packed(frames, {})
    undamaged = [run("unpack", way) for way in ways]
    assert all(usual.code == 0 for usual in undamaged)
    for false_sizes, reason in damages:
        write_packed(frames, false_sizes)
        for way, usual in zip(ways, undamaged):
            code, _, messages, peak = run("unpack", way)
            print(f"sizes {false_sizes}, by `{way}`: {peak:,} bytes, against {usual.peak:,}")
            assert (code, messages) == (1, f"driftpack: the packed file is {reason}\n")
            assert peak < usual.peak + 4 * MB


skip_without_gnu_time()
check_endless_line(b"", 1, b"10 20 30\r", 300 * MB)
check_endless_line(b"", 1, b"\0", 300 * MB)
for start in [b"\xef\xbb\xbf", b"1 2\n\n3 4\r\n", (b"1 2\n" * 1000 + b"\n") * 200]:
    for filler in [b" ", b"0", b"\r", b"5 6 "]:
        check_endless_line(start, start.count(b"\n") + 1, filler, 30 * MB)

# On several busy cores, the peak of unpacking one file varies by more than is allowed here.
os.environ["STET_CORES"] = "1"
frame = packed_frame(20_000)
check_damaged_sizes([frame] * (153 * MB // len(frame)), [({0: 270 * MB}, "cut off")], [NAMED])

# The frames are of 2 KB and 350 KB. The block at `last` is the empty one that ends the file.
for frame in [packed_frame(300), packed_frame(60_000)]:
    last = 40 * MB // len(frame)
    inside = [{index: size} for index in [0, last // 4] for size in [200_000, MB, 29 * MB]]
    beyond = [{index: size} for index in [0, last // 4, last] for size in [41 * MB, 2**64 - 1]]
    damages = [(sizes, "damaged") for sizes in inside] + [(sizes, "cut off") for sizes in beyond]
    check_damaged_sizes([frame] * last, damages, PLAIN_FILES)
