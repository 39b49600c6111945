#!/usr/bin/env python3
"""Checks that the built program, $PROGRAM, gets through files that are made to slow it down in
about linear time, whether it salvages them, checks them or looks for a frame."""
import subprocess
import sys

sys.dont_write_bytecode = True
from format import MARKER, archive, arrival_list, bytes_of, fixed, gamma, leb128, section, signed
from helpers import PROGRAM, with_cpu_time, write

SIGNATURE = b"driftpack 2\n"
EMPTY_FRAME = "00" + arrival_list([])
SMALL_FRAME = "00" + arrival_list([(9999 * at, 7777 * at, 0) for at in range(20)])


def marked(earlier, room, bodies):
    return MARKER + section(earlier, room, bytes(4), bodies)


def false_sizes(count, size):
    """Each section is sound up to its first frame, whose size takes in many of the others."""
    return b"".join(marked(at, 1 << 40, []) + leb128(size) for at in range(count))


def vast_field(count):
    """Frames with no motion keep the field, and are by turns too small for keys and not."""
    lattice = gamma(4) + "".join(signed(0, 0) + gamma(nodes - 1) for nodes in [count, 20, 1])
    steps = gamma(0) * 3 + signed(0, 0) * 2 * 20 * count
    lists = gamma(3) + gamma(0) * 3 + arrival_list([])
    frames = [fixed(2, 2) + lattice + steps + signed(0, 2) + lists]
    return archive(frames + [EMPTY_FRAME, SMALL_FRAME] * (count // 4))


def sections(numbers, frame):
    return b"".join(marked(earlier, 1, [frame]) for earlier in numbers)


# The exit codes for checking a file, for salvaging it, and for fetching a frame far into it.
SOUND, DAMAGED, RUINED = (0, 0, 2), (1, 3, 1), (1, 1, 1)

# Each makes a file whose size goes by a count.
HOSTILE = [
    ("nothing but markers", RUINED, lambda count: SIGNATURE + MARKER * count),
    ("markers that never end", RUINED, lambda count: SIGNATURE + MARKER[:-1] * 20 * count),
    ("heads of false sizes", RUINED, lambda count: (MARKER + leb128(9 * count)) * count),
    ("sizes that reach halfway", RUINED, lambda count: false_sizes(count, 15 * count)),
    ("sizes that are past the end", RUINED, lambda count: false_sizes(count, 1 << 60)),
    ("an old size that takes in all", RUINED,
     lambda count: b"driftpack 1\n" + leb128(1 << 60) + false_sizes(count, 60_000)),
    ("frames that make no sense", RUINED, lambda count: marked(0, 1 << 40, [b"\xff" * 70]) * count),
    ("sections in reverse", DAMAGED,
     lambda count: sections(reversed(range(count)), bytes_of(SMALL_FRAME))),
    ("every other section lost", DAMAGED,
     lambda count: sections(range(0, 2 * count, 2), bytes_of(SMALL_FRAME))),
    ("a vast field", SOUND, vast_field),
]


def times(packed, codes):
    """For each command, from a file and from a pipe."""
    write("packed", [packed])
    commands = [["check"], ["unpack", "--salvage"], ["unpack", "--frames", "1000000"]]
    for command, code in zip(commands, codes):
        for operands, piped in [(["packed"], b""), ([], packed)]:
            run, seconds = with_cpu_time(lambda: subprocess.run(
                [PROGRAM, *command, *operands], input=piped, capture_output=True, timeout=300))
            assert run.returncode == code, (command, run.returncode, run.stderr[-200:])
            yield seconds


def check_far_section():
    """Checking writes no frames, so it takes no time over those that are lost."""
    packed = marked(1 << 50, 1, [bytes_of(SMALL_FRAME)])
    run = subprocess.run([PROGRAM, "check"], input=packed, capture_output=True, timeout=300)
    assert run.stdout.decode() == (f"lost frames 1-{1 << 50}\n"
                                   f"lost any frames after {(1 << 50) + 1}\n"
                                   "frames: 1, specks: 20\n")


# Eight times the bytes would take 64 times as long if the time were quadratic.
for name, codes, make in HOSTILE:
    short, long = (list(times(make(count), codes)) for count in [10_000, 80_000])
    print(f"{name}: at most {max(short):.2f} s, then {max(long):.2f} s", flush=True)
    assert all(more < 20 * max(less, 0.1) for less, more in zip(short, long))

check_far_section()
