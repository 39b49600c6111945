#!/usr/bin/env python3
"""Checks that the built program, $PROGRAM, packs uneven smoke to within 5% of the general code's
size, however it's bunched and whenever that begins.

The general code packs as the first version did. It gets every frame of a recording that's moved out
of the range of keys. To draw other recordings, give the first seed and the count. README.md says
how many of those miss the mark."""
import math
import os
import random
import subprocess
import sys

sys.dont_write_bytecode = True
from helpers import FAR_OFF, PROGRAM
from tunnel import text_of

ALLOWANCE = 1.05
SIDE = 10_000
FRAMES = 10


def between(rng, low, high):
    """Each order of magnitude is as likely as another."""
    return math.exp(rng.uniform(math.log(low), math.log(high)))


def anywhere(rng, axes):
    return [rng.uniform(0, SIDE) for _ in range(axes)]


def bunched(rng, count, axes):
    """Returns the places of some specks, and the noise that they're measured with."""
    kind = rng.choice(["clumps", "clumps", "clumps", "heaps", "a corner"])
    if kind == "a corner":
        return [[between(rng, 1, SIDE) for _ in range(axes)] for _ in range(count)], 0.5
    most_centers = 3 if kind == "heaps" else count / 5
    centers = [anywhere(rng, axes) for _ in range(round(between(rng, 1, most_centers)))]
    if kind == "heaps":
        return [rng.choice(centers) for _ in range(count)], 0.0
    spread = between(rng, 5, 1000)
    return [[rng.gauss(at, spread) for at in rng.choice(centers)] for _ in range(count)], 0.5


def draw(seed):
    """Even smoke in a steady wind. From some frame on, a share of it is bunched."""
    rng = random.Random(seed)
    axes, specks = rng.choice([2, 3, 3]), round(between(rng, 3000, 20_000))
    wind = [rng.uniform(-40, 40) for _ in range(axes)] if rng.random() < 0.7 else [0] * axes
    smoke = [(anywhere(rng, axes), 0.5) for _ in range(specks)]
    crowd, noise = bunched(rng, round(specks * between(rng, 0.02, 1)), axes)
    onset = rng.choice([0, rng.randrange(FRAMES // 2)])
    for time in range(FRAMES):
        if time == onset:
            smoke[:len(crowd)] = [(place, noise) for place in crowd]
        yield [[round(rng.gauss(at + speed * time, error)) for at, speed in zip(place, wind)]
               for place, error in smoke]


def packed_size(frames, shift):
    """The bytes have to be the same from a pipe on all cores as from a file on one."""
    text = "".join(text_of([x + shift, *rest] for x, *rest in frame) for frame in frames)
    packed = subprocess.check_output([PROGRAM, "pack"], input=text.encode())
    with open("recording", "w") as recording:
        recording.write(text)
    one_core = {**os.environ, "STET_CORES": "1"}
    assert subprocess.check_output([PROGRAM, "pack", "recording"], env=one_core) == packed
    return len(packed)


first, count = map(int, sys.argv[1:] or [0, 40])
larger = {}
for seed in range(first, first + count):
    frames = list(draw(seed))
    ratio = packed_size(frames, 0) / packed_size(frames, FAR_OFF)
    if ratio > ALLOWANCE:
        larger[seed] = round(ratio, 3)

assert not larger, f"these seeds pack larger than in the general code, by these factors: {larger}"
