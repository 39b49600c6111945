#!/usr/bin/env python3
"""Checks that the built program, $PROGRAM, packs evenly spread smoke properly, even if it's dense."""
import os
import subprocess
import sys

sys.dont_write_bytecode = True
from tunnel import even_smoke, text_of

PROGRAM = os.environ["PROGRAM"]


def frame_sizes(frames, shift=0):
    text = "".join(text_of([x + shift, *rest] for x, *rest in frame) for frame in frames)
    run = subprocess.run([PROGRAM, "pack", "--stats"], input=text.encode(), capture_output=True,
                         check=True)
    return [int(line.split()[-2]) for line in run.stderr.splitlines()]


def check_camera():
    """A sixteenth of 1920 by 1080."""
    for wind, turnover in [(0, 0), (10, 0.02)]:
        sizes = frame_sizes(even_smoke(100, 480, 270, 0, 0, wind, turnover, specks=6250))
        assert max(sizes[2:]) <= 1.1 * sizes[1] and sum(sizes) < 75 * sizes[0], sizes


check_camera()
