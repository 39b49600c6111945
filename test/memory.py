#!/usr/bin/env python3
"""Checks that the built program, $PROGRAM, has no room for a fourth frame.

Each limit is what three frames and their working space take today, and half a frame more. On one
core, without huge pages and at fixed addresses, a run from a file takes the same memory every time.
"""
import ctypes
import os
import random
import sys
import tempfile
from concurrent.futures import ThreadPoolExecutor

sys.dont_write_bytecode = True
from helpers import MB, run_measured, skip_without_gnu_time, write
from tunnel import record, text_of, there_and_back

SPECKS = 250_000
PR_SET_THP_DISABLE = 41
ADDR_NO_RANDOMIZE = 0x40000


def peak_bytes(folder, arguments, piped=None):
    # A large pipe seldom runs dry, so its pieces vary less.
    run = run_measured(arguments, folder=folder, input=piped, pipesize=MB)
    assert run.code == 0, run
    return run.peak


def peaks(text):
    """To pack from a file, to pack from a pipe, and to unpack."""
    with tempfile.TemporaryDirectory(dir=".") as folder:
        write(f"{folder}/recording", [text])
        return [
            peak_bytes(folder, "pack recording -o packed"),
            peak_bytes(folder, "pack -o packed", piped=text),
            peak_bytes(folder, "unpack packed -o recording"),
        ]


def check_count(name, frames, frame_bytes, limits):
    """The limits are for recordings of some lengths. All sizes are in bytes a speck."""
    there = [text_of(frame).encode() for frame in frames]
    for count, most in limits.items():
        found = [peak / SPECKS for peak in peaks(b"".join(there_and_back(there, count)))]
        print(f"{count} frames {name}: " + ", ".join(f"{size:.1f}" for size in found))
        assert all(size < limit + frame_bytes / 2 for size, limit in zip(found, most))


def check_small_frames(lap, size):
    """Of a large file, only a window is read ahead, and nothing is kept for each frame."""
    short, long = (peaks(lap.encode() * (times * size // len(lap))) for times in [1, 6])
    print(f"small frames: {short} bytes, and {long} for six times as many")
    assert all(more < less + (1 << 20) for less, more in zip(short, long))


def box(rng, count, x, depth):
    return "".join(f"{x + rng.randrange(depth)} {rng.randrange(20_000)} {rng.randrange(20_000)}\n"
                   for _ in range(count))


def check_passing_crowds():
    """What a frame takes mustn't depend on where the crowded parts of earlier ones were.

    The view slides over still smoke, so that a crowd is in each strip in turn. The allocator makes
    that cost a little more than a view that stays put, but not a frame of the general code."""
    rng = random.Random(1)
    slices = [box(rng, SPECKS * 3 // 4 // 16, 1000 * step, 1000) for step in range(-16, 16)]
    wall = box(rng, SPECKS // 4, 0, 8)
    crowds = {  # Each has what's added to the frames, by turns.
        "a wall": [wall],
        "a heap": ["0 5 5\n" * (SPECKS // 4)],
        "two walls": [box(rng, SPECKS // 6, 0, 8) + box(rng, SPECKS // 12, 3000, 8)],
        "a wall that comes and goes": [wall, wall, ""],
    }

    def peaks_of(crowd, views):
        return peaks("".join(crowd[time % len(crowd)] + "".join(slices[at:at + 16]) + "\n"
                             for time, at in enumerate(views)).encode())

    def check_crowd(name, crowd):
        still = peaks_of(crowd, [8] * 17)
        for way, views in [("downward", range(17)), ("upward", reversed(range(17)))]:
            extra = [(more - less) / SPECKS for less, more in zip(still, peaks_of(crowd, views))]
            print(f"{name}, {way}: " + ", ".join(f"{size:+.1f}" for size in extra))
            assert all(size < 24 for size in extra)

    # The general code packs most of these frames, which is slow on one core.
    with ThreadPoolExecutor() as pool:
        list(pool.map(check_crowd, crowds, crowds.values()))


skip_without_gnu_time()
os.environ["STET_CORES"] = "1"
ctypes.CDLL(None).prctl(PR_SET_THP_DISABLE, *map(ctypes.c_ulong, [1, 0, 0, 0]))
ctypes.CDLL(None).personality(ctypes.c_ulong(ADDR_NO_RANDOMIZE))
smoke = list(record(SPECKS, frames=3, wind=0.1, swirl=0.001))
far_off = [[(x + 10**9, y, z) for x, y, z in frame] for frame in smoke]

# A pipe's pieces vary from run to run, so its limits have a frame to spare.
check_count("in keys", smoke, 8, {3: [113, 110 + 8, 102], 40: [123, 124 + 8, 105]})
check_count("in the general code", far_off, 24, {3: [285, 279 + 24, 203], 8: [310, 300 + 24, 233]})
check_small_frames("".join(map(text_of, record(300, frames=2, wind=0.01, swirl=0.001))), 3 << 20)
check_small_frames("1000 2000 3000\n" * 8 + "\n", 3 << 20)
check_passing_crowds()
