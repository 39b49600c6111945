#!/usr/bin/env python3
"""Runs the built program, $PROGRAM, on frames of 100,000 specks, and checks what comes back against
Python's own sort. It also checks the size, how the time grows, and that memory doesn't."""
import filecmp
import os
import random
import subprocess
import sys

sys.dont_write_bytecode = True
from helpers import PROGRAM, with_cpu_time
from tunnel import record, text_of, there_and_back

FULL = 100_000


def run(action, data):
    return subprocess.run([PROGRAM, action], input=data, stdout=subprocess.PIPE, check=True).stdout


def round_trip(frames):
    """Returns the packed size in bits a speck, and the CPU time that packing took."""
    text = "".join(map(text_of, frames)).encode()
    packed, seconds = with_cpu_time(lambda: run("pack", text))
    assert run("unpack", packed).decode() == "".join(text_of(sorted(frame)) for frame in frames)
    return 8 * len(packed) / sum(map(len, frames)), seconds


def check_tunnel():
    """Without matches these take 11 and 22 bits a speck, as the first of the four frames does."""
    for axes, most_bits in [(2, 6.0), (3, 11.5)]:
        bits, seconds = round_trip(list(record(FULL, frames=4, axes=axes)))
        print(f"tunnel with {axes} axes: {bits:.2f} bits a speck, {seconds:.2f} s")
        assert bits < most_bits


rng = random.Random(1)


def cube(side, center=0):
    return tuple(center + rng.randrange(-side, side) for _ in range(3))


# Each makes up the speck that has an index.
AWKWARD = {
    "all in one place": lambda index: (7, 7, 7),
    "on a line": lambda index: (0, 0, 3 * index),
    "on a wall": lambda index: (0,) + cube(2000)[1:],
    "a dense core in thin smoke": lambda index: cube(30 if index % 5 < 2 else 10**6),
    "far clusters": lambda index: cube(100, center=index % 64 << 40),
    "near clusters": lambda index: cube(100, center=index % 64 * 10_000),
    "all of 64 bits": lambda index: cube(2**63),
}


def check_awkward_frames():
    """Eight times the specks would take 64 times as long if matching were quadratic."""
    for name, speck in AWKWARD.items():
        seconds = []
        for size in [FULL // 8, FULL]:
            first, unrelated = ([speck(index) for index in range(size)] for _ in range(2))
            moved = [(x, y, z - 1) for x, y, z in first]
            seconds.append(round_trip([first, moved, unrelated])[1])
        print(f"{name}: {seconds[0]:.2f} s, then {seconds[1]:.2f} s")
        assert seconds[1] < 20 * max(seconds[0], 0.05)


def check_long_file():
    """A file is read in windows, unlike a pipe. This one has 300 frames, and over 400 MB."""
    lap = there_and_back(list(record(FULL, frames=4, wind=0.1, swirl=0.001)), 6)
    with open("long", "wb") as recording:
        recording.writelines(["".join(map(text_of, lap)).encode()] * 50)
    subprocess.run([PROGRAM, "pack", "long", "-o", "long.packed"], check=True)
    one_core = {**os.environ, "STET_CORES": "1"}
    subprocess.run([PROGRAM, "pack", "long", "-o", "long.again"], check=True, env=one_core)
    assert filecmp.cmp("long.packed", "long.again", shallow=False)
    os.remove("long")

    subprocess.run([PROGRAM, "unpack", "long.packed", "-o", "long"], check=True)
    expected = "".join(text_of(sorted(frame)) for frame in lap).encode()
    with open("long", "rb") as unpacked:
        assert all(unpacked.read(len(expected)) == expected for _ in range(50))
        assert unpacked.read() == b""
    os.remove("long")
    print(f"300 frames: {os.path.getsize('long.packed'):,} bytes")


def peak_memory(action, pieces, out):
    """Feeds a run its input, and returns the most memory that it has had by the end of that."""
    with subprocess.Popen([PROGRAM, action, "-o", out], stdin=subprocess.PIPE) as process:
        for piece in pieces:
            process.stdin.write(piece)
        process.stdin.flush()
        with open(f"/proc/{process.pid}/status") as status:
            peak = next(int(line.split()[1]) for line in status if line.startswith("VmHWM"))
    assert process.returncode == 0
    return peak


def check_memory():
    """Keeping every frame would add 2.4 MB for each."""
    there = [text_of(frame).encode() for frame in record(FULL, frames=4, wind=0.1, swirl=0.001)]
    peaks = []
    for count in [12, 60]:
        packing = peak_memory("pack", there_and_back(there, count), "packed")
        with open("packed", "rb") as packed:
            peaks.append((packing, peak_memory("unpack", [packed.read()], "unpacked")))
    print(f"peak KB to pack and unpack: {peaks[0]} for 12 frames, {peaks[1]} for 60")
    assert all(long < 1.5 * short for short, long in zip(*peaks))


check_tunnel()
check_long_file()
check_awkward_frames()
if os.path.exists("/proc/self/status"):
    check_memory()
