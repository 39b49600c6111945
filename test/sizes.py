#!/usr/bin/env python3
"""Checks that the built program, $PROGRAM, packs each kind of smoke as small as it does today.

A change that makes one larger has to say why, and one that makes it smaller should lower its size
here. None may be over 5% larger than in the first version, commit 9a5cc6b."""
import math
import multiprocessing
import random
import subprocess
import sys

sys.dont_write_bytecode = True
from helpers import PROGRAM
from tunnel import record, text_of

SPECKS = 30_000
FULL = 100_000
ALLOWANCE = 1.01
ALLOWANCE_OVER_FIRST = 1.05


def measured(rng, place):
    return tuple(round(rng.gauss(at, 0.5)) for at in place)


def cylinder(specks, frames):
    """A steady wind round an obstacle. Specks that hit it or leave come back in at the inlet."""
    rng = random.Random(1)

    def new_speck(length):
        return [rng.uniform(0, length), rng.uniform(0, 10_000), rng.uniform(0, 5000)]

    def from_axis(speck):
        return complex(speck[0] - 8000, speck[1] - 5000) / 1250

    smoke = [new_speck(20_000) for _ in range(specks)]
    for _ in range(frames):
        smoke = [speck if abs(from_axis(speck)) > 1 and speck[0] < 20_000 else new_speck(100)
                 for speck in smoke]
        yield [measured(rng, speck) for speck in smoke]
        for speck in smoke:
            velocity = 100 * (1 - from_axis(speck) ** -2)
            speck[0], speck[1] = speck[0] + velocity.real, speck[1] - velocity.imag


def drifting(rng, smoke, frames, wind):
    for time in range(frames):
        dx, dy, dz = (speed * time for speed in wind)
        yield [measured(rng, (x + dx, y + dy, z + dz)) for x, y, z in smoke]


def clumps(count, spread, share, specks=SPECKS, frames=6, wind=(40, 3, 0)):
    """Smoke that drifts as one, with a share of its specks in clumps."""
    rng = random.Random(1)
    centers = [[rng.randrange(20_000) for _ in range(3)] for _ in range(count)]
    smoke = [[rng.gauss(at, spread) for at in rng.choice(centers)] if rng.random() < share
             else [rng.randrange(20_000) for _ in range(3)] for _ in range(specks)]
    yield from drifting(rng, smoke, frames, wind)


def gathering(specks, frames):
    """Even smoke, of which 30% is replaced by a hundred clumps when half of the frames are over."""
    even, clumpy = clumps(1, 0, 0.0, specks, frames), clumps(100, 30, 1.0, specks * 3 // 10, frames)
    for time, (frame, crowds) in enumerate(zip(even, clumpy)):
        yield frame if 2 * time < frames else crowds + frame[len(crowds):]


def cornered(specks, frames):
    """Smoke that's ever denser toward one corner."""
    rng = random.Random(1)
    smoke = [[math.exp(rng.uniform(0, 13.5)) for _ in range(3)] for _ in range(specks)]
    yield from drifting(rng, smoke, frames, (3, 1, 0))


def with_heap(frames):
    return (frame + [(0, 0, 0)] * (len(frame) // 10) for frame in frames)


# Each has its size in bytes today, and in the first version.
RECORDINGS = [
    ("a still puff", clumps(1, 500, 0.2, FULL, 40, wind=(0, 0, 0)), 2_966_618, 2_961_297),
    ("a hundred lasting clumps", clumps(100, 30, 0.3, FULL, 40), 3_192_322, 3_431_886),
    ("a thousand lasting clumps", clumps(1000, 10, 0.3, FULL, 40), 3_007_057, 3_007_057),
    ("a lasting heap", with_heap(cylinder(FULL, 40)), 3_758_209, 3_758_209),
    ("smoke in a corner", cornered(50_000, 12), 705_757, 705_757),
    ("smoke that turns clumpy", gathering(SPECKS, 40), 968_583, 999_106),
    ("a tunnel", record(SPECKS, 6), 233_394, 235_242),
    ("a flat tunnel", record(SPECKS, 6, axes=2), 128_518, 123_595),
    ("a dense flat tunnel", record(100_000, 4, axes=2), 294_244, 283_372),
    ("a plume", record(SPECKS, 6, plume=True), 215_217, 229_646),
    ("heavy specks", record(SPECKS, 6, own_speed=3.0), 285_417, 281_939),
    ("a tunnel with a heap", with_heap(record(SPECKS, 6)), 264_477, 297_750),
    ("a cylinder", cylinder(SPECKS, 6), 244_980, 277_347),
    ("a cylinder with a heap", with_heap(cylinder(100_000, 12)), 1_333_495, 1_333_495),
    ("ten clumps", clumps(10, 100, 0.6), 216_179, 295_704),
    ("a hundred clumps", clumps(100, 30, 0.3), 244_004, 249_300),
    ("a thousand clumps", clumps(1000, 10, 0.3), 234_558, 234_558),
    ("nothing but clumps", clumps(30, 200, 1.0), 193_589, 192_585),
]


def is_small_enough(index):
    name, frames, today, first = RECORDINGS[index]
    recording, expected = bytearray(), bytearray()
    for frame in frames:
        recording += text_of(frame).encode()
        expected += text_of(sorted(frame)).encode()
    packed = subprocess.check_output([PROGRAM, "pack"], input=recording)
    assert subprocess.check_output([PROGRAM, "unpack"], input=packed) == expected, name
    print(f"{name}: {len(packed):,} bytes, against {today:,} and at first {first:,}", flush=True)
    return len(packed) <= min(ALLOWANCE * today, ALLOWANCE_OVER_FIRST * first)


# Making the recordings takes most of the time.
with multiprocessing.get_context("fork").Pool(4) as pool:
    verdicts = pool.map(is_small_enough, range(len(RECORDINGS)), chunksize=1)

larger = [name for (name, *_), is_small in zip(RECORDINGS, verdicts) if not is_small]
assert not larger, larger
