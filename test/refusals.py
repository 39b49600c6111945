#!/usr/bin/env python3
"""Checks that the built program, $PROGRAM, refuses a large bad file without holding it."""
import os
import random
import shutil
import subprocess
import sys
import zlib

MB = 1 << 20
MARKER = bytes.fromhex("f9c19de6b38ad7acf592cbbee187daa4")

# Shell commands that give the file `in` to a run.
NAMED, REDIRECTED, PIPED = "run in", "run < in", "cat in | run"
PLAIN_FILES = [
    NAMED,
    REDIRECTED,
    "run /dev/stdin < in",
    "run 0<> in",
    "echo | cat - in > headed; exec < headed; read heading; run",
]


def run(action, way):
    """Returns the exit code, the message and the peak memory."""
    timed = f'command time -qo peak -f %M "$PROGRAM" {action} -o /dev/null "$@"'
    script = f"run() {{ {timed}; }}; {way}"
    result = subprocess.run(["sh", "-c", script], stderr=subprocess.PIPE, text=True)
    with open("peak") as peak:
        return result.returncode, result.stderr, 1024 * int(peak.read())


def write(pieces):
    with open("in", "wb") as file:
        file.writelines(pieces)


def check_endless_line(start, number, filler, size):
    """It may take no more than a line of 2 MB does."""
    expected = f"driftpack: line {number}: this line has more than 4096 bytes\n"
    outcomes = []
    for megabytes in [2, size // MB]:
        write([start] + [filler * (MB // len(filler))] * megabytes)
        outcomes.append([run("pack", way) for way in [NAMED, REDIRECTED, PIPED]])
    for (_, _, short), (code, message, long) in zip(*outcomes):
        print(f"line {number}, of {filler}: {short:,} bytes, and {long:,} for a longer one")
        assert long < short + 4 * MB
        assert (code, message) == (1, expected)


def leb128(number):
    return bytes([number & 127 | 128]) + leb128(number >> 7) if number > 127 else bytes([number])


def packed_frame(specks):
    """The bytes of a first frame. It has no matches, so it can follow any other."""
    rng = random.Random(1)
    write(b"%d %d %d\n" % tuple(rng.randrange(999_999) for _ in range(3)) for _ in range(specks))
    packed = subprocess.check_output([os.environ["PROGRAM"], "pack", "in"])
    block = 12 + 1 + packed[12] + 4  # It's after the signature and the section's head.
    start = next(at + 1 for at in range(block, block + 10) if packed[at] < 128)
    return packed[start:packed.index(MARKER) - 4]


def write_packed(frames, false_sizes):
    """The checksums are those of the true sizes."""
    pieces = [b"driftpack 1\n"]
    checksum = zlib.crc32(pieces[0])
    for index, frame in enumerate(frames + [b""]):
        checksum = zlib.crc32(frame, zlib.crc32(leb128(len(frame)), checksum))
        size = false_sizes.get(index, len(frame))
        pieces += [leb128(size), frame, checksum.to_bytes(4, "little")]
    write(pieces)


def check_damaged_sizes(frames, damages, ways):
    """Each may take no more than the undamaged file does."""
    write_packed(frames, {})
    undamaged = [run("unpack", way) for way in ways]
    assert all(code == 0 for code, _, _ in undamaged)
    for false_sizes, reason in damages:
        write_packed(frames, false_sizes)
        for way, (_, _, usual) in zip(ways, undamaged):
            code, message, peak = run("unpack", way)
            print(f"sizes {false_sizes}, by `{way}`: {peak:,} bytes, against {usual:,}")
            assert (code, message) == (1, f"driftpack: the packed file is {reason}\n")
            assert peak < usual + 4 * MB


if sys.platform != "linux" or not shutil.which("time"):
    with open(os.environ["SKIP_FILE"], "w") as reason:
        reason.write("it needs Linux and GNU time")
    sys.exit()

check_endless_line(b"", 1, b"10 20 30\r", 300 * MB)
check_endless_line(b"", 1, b"\0", 300 * MB)
for start in [b"\xef\xbb\xbf", b"1 2\n\n3 4\r\n", (b"1 2\n" * 1000 + b"\n") * 200]:
    for filler in [b" ", b"0", b"\r", b"5 6 "]:
        check_endless_line(start, start.count(b"\n") + 1, filler, 30 * MB)

# On several busy cores, the peak of unpacking one file varies by more than is allowed here.
os.environ["STET_CORES"] = "1"
frame = packed_frame(20_000)
check_damaged_sizes([frame] * (153 * MB // len(frame)), [({0: 270 * MB}, "cut off")], [NAMED])

# The frames are of 2 KB and 350 KB. The block at `last` is the empty one that ends the file.
for frame in [packed_frame(300), packed_frame(60_000)]:
    last = 40 * MB // len(frame)
    inside = [{index: size} for index in [0, last // 4] for size in [200_000, MB, 29 * MB]]
    beyond = [{index: size} for index in [0, last // 4, last] for size in [41 * MB, 2**64 - 1]]
    damages = [(sizes, "damaged") for sizes in inside] + [(sizes, "cut off") for sizes in beyond]
    check_damaged_sizes([frame] * last, damages, PLAIN_FILES)
