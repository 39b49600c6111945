#!/usr/bin/env python3
"""Checks that the built program, $PROGRAM, packs evenly spread smoke properly, even if it's dense
or tilted.

To draw other recordings, give the first seed and the count."""
import multiprocessing
import os
import random
import statistics
import subprocess
import sys

sys.dont_write_bytecode = True
from helpers import FAR_OFF, HAS_GNU_TIME, PROGRAM, run_measured, with_cpu_time
from tunnel import even_smoke, text_of


def frame_sizes(frames, shift=0):
    text = "".join(text_of([x + shift, *rest] for x, *rest in frame) for frame in frames)
    run = subprocess.run([PROGRAM, "pack", "--stats"], input=text.encode(), capture_output=True,
                         check=True)
    return [int(line.split()[-2]) for line in run.stderr.splitlines()]


def check_camera():
    """A sixteenth of 1920 by 1080."""
    for wind, turnover in [(0, 0), (10, 0.02)]:
        sizes = frame_sizes(even_smoke(100, 480, 270, 0, 0, wind, turnover, specks=6250))
        assert max(sizes[2:]) <= 1.1 * sizes[1] and sum(sizes) < 75 * sizes[0], sizes


def worsening(seed):
    """For drawn smoke, the most by which twenty frames are larger than any twenty before them."""
    rng = random.Random(seed)
    specks, is_flat = 5000, rng.random() < 0.6
    spacing = 3.5 * 4 ** rng.random()
    side = spacing * specks ** (1 / 2 if is_flat else 1 / 3)
    wind, turnover = rng.choice([0, rng.uniform(0, 2 * spacing)]), rng.choice([0, 0.02, 0.1])
    depth = 0 if is_flat else side
    frames = list(even_smoke(121, side, side, depth, 0, wind, turnover, specks, seed))
    worst = 1
    for shift in [0, FAR_OFF]:
        sizes = frame_sizes(frames, shift)
        totals = [sum(sizes[first:first + 20]) for first in range(1, len(sizes), 20)]
        worst = max(worst, *(total / min(totals[:at + 1]) for at, total in enumerate(totals)))
    return worst


def write_smoke(name, *smoke):
    with open(name, "w") as file:
        file.writelines(map(text_of, even_smoke(30, *smoke)))


def seconds_to_pack(name):
    command = [PROGRAM, "pack", name, "-o", f"{name}.packed"]
    return with_cpu_time(lambda: subprocess.run(command, check=True))[1]


def check_cost(name, usual, most_times, most_bytes):
    """The two are packed by turns, since a machine's speed varies."""
    times = statistics.median(seconds_to_pack(name) / seconds_to_pack(usual) for _ in range(7))
    size = os.path.getsize(f"{name}.packed")
    print(f"{name}: {times:.2f} times as long as {usual}, {size:,} bytes", flush=True)
    assert times <= most_times and size <= most_bytes


def check_speed():
    """The sizes are the general code's."""
    with multiprocessing.get_context("fork").Pool(4) as pool:
        pool.starmap(write_smoke, [
            ("roomy", 20_000, 10_000, 0, 0, 10, 0.02),
            ("dense", 3840, 2160, 0, 0, 10, 0.02),
            ("cube", 256, 256, 256, 0, 2, 0.02),
            ("level", 20_000, 10_000, 200, 0, 100, 0.02),
            ("tilted", 20_000, 10_000, 200, 0.3, 100, 0.02),
        ])
    check_cost("dense", "roomy", 3, 1.05 * 1_613_269)
    check_cost("cube", "roomy", 5, 1.05 * 2_415_102)
    check_cost("tilted", "level", 2, 1.02 * 2_529_046)
    if HAS_GNU_TIME:
        run = run_measured("pack tilted -o tilted.packed")
        assert run.code == 0 and run.peak < 30_000 * 1024, run


def check_drawn(first=0, count=24):
    seeds = range(first, first + count)
    with multiprocessing.get_context("fork").Pool(4) as pool:
        factors = pool.map(worsening, seeds, chunksize=1)
    worse = {seed: round(factor, 2) for seed, factor in zip(seeds, factors) if factor > 1.05}
    assert not worse, f"these seeds pack worse as they go on, by these factors: {worse}"


check_speed()
check_drawn(*map(int, sys.argv[1:]))
check_camera()
