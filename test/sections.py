#!/usr/bin/env python3
"""Runs the built program, $PROGRAM, on long recordings in sections. It checks what ranges and
salvage write, how quick a range is, and that neither damage nor sections add to the memory."""
import os
import random
import subprocess
import sys

sys.dont_write_bytecode = True
from format import MARKER, archive, arrival_list, bytes_of, leb128, section
from helpers import (MB, NAMED, PIPED, PLAIN_FILES, PROGRAM, give, read, run_measured,
                     skip_without_gnu_time, with_cpu_time)
from tunnel import record, text_of, there_and_back


def run(arguments, way=NAMED):
    """Returns the exit code, the output and the messages."""
    return run_measured(arguments, way)[:3]


def seconds(arguments, way, expected):
    answer, taken = with_cpu_time(lambda: run(arguments, way))
    assert answer == (0, expected, ""), (arguments, way)
    return taken


def peak(arguments, way, code):
    measured = run_measured(arguments, f"{way} > /dev/null")
    assert measured.code == code, (arguments, way)
    return measured.peak


def smoke(specks, count):
    """The text of each frame, as it's unpacked."""
    there = [text_of(sorted(frame)).encode() for frame in record(specks, 8, wind=0.1, swirl=0.001)]
    return there_and_back(there, count)


def pack(frames, *options):
    return subprocess.check_output([PROGRAM, "pack", *options], input=b"".join(frames))


def block_end(packed, at):
    size_end = next(end + 1 for end in range(at, at + 10) if packed[end] < 128)
    size = sum((byte & 127) << 7 * place for place, byte in enumerate(packed[at:size_end]))
    return size_end + size + 4


def start_of(packed, frame, section_size):
    at = 12
    for _ in range((frame - 1) // section_size):
        at = packed.index(MARKER, at) + len(MARKER)
    for _ in range(1 + (frame - 1) % section_size):
        at = block_end(packed, at)
    return at


def check_long_recording():
    """A bit is flipped in frame 15 of 1,800, and then bytes go missing and are inserted too."""
    frames = smoke(5000, 1800)
    packed = bytearray(pack(frames))
    places = [start_of(packed, frame, 250) + 99 for frame in [15, 700, 990, 1500, 1790]]
    packed[places[0]] ^= 1
    give([packed])
    expected = frames[:14] + [b"\n"] * 236 + frames[250:]
    for way in PLAIN_FILES + [PIPED]:
        assert run("unpack --salvage", way) == (3, b"".join(expected), "lost frames 15-250\n")
        assert run("unpack --frames 1800", way) == (0, frames[-1], "")
        assert run("unpack --frames 1-14", way) == (0, b"".join(frames[:14]), "")
        assert run("unpack --frames 250-", way)[:2] == (1, b"")

    packed[places[4]] ^= 128
    packed[places[3]:places[3]] = bytes(MB)
    del packed[places[1]:places[2]]
    give([packed])
    expected[699:1000], expected[1499], expected[1789:] = [b"\n"] * 301, b"\n", []
    lines = ("lost frames 15-250\nlost frames 700-1000\nlost frames 1500-1500\n"
             "lost any frames after 1789\n")
    for way in PLAIN_FILES + [PIPED]:
        assert run("unpack --salvage -o out", way) == (3, b"", lines)
        assert read("out") == b"".join(expected)
        assert run("check", way) == (1, f"{lines}frames: 1251, specks: 6255000\n".encode(), "")


def check_senseless_frames():
    """Their checksums pass. Frames of either size are read ahead in different ways."""
    for specks in [2, 20_000]:
        bits = "00" + arrival_list([(at, 7 * at, 0) for at in range(specks)])
        text = text_of((at, 7 * at) for at in range(specks)).encode()
        good, bad = bytes_of(bits), b"\xff" * len(bytes_of(bits))
        give([archive([bits, bits, "1" * len(bits), bits])])
        assert run("unpack --salvage") == (3, text * 2, "lost any frames after 2\n")
        assert run("unpack --frames 2") == (0, text, "")
        assert run("unpack --frames 4")[:2] == (1, b"")

        # The run that's lost is longer than a piece of stand-ins.
        heads = [(0, [good, bad, good]), (3, [bad]), (6, [good, good, bad]), (200_000, [good])]
        give([MARKER + section(earlier, 3, bytes(4), bodies) for earlier, bodies in heads])
        expected = text + b"\n" * 5 + text * 2 + b"\n" * 199_992 + text
        lines = "lost frames 2-6\nlost frames 9-200000\nlost any frames after 200001\n"
        for target in ["", "-o /dev/stdout"]:
            assert run(f"unpack --salvage {target}") == (3, expected, lines)


def check_speed(frames, size):
    """Any frame takes about as long as a section, and a small part of the time for them all."""
    give([pack(frames[:size])])
    one_section = min(seconds("unpack", NAMED, b"".join(frames[:size])) for _ in range(3))
    give([pack(frames, "--section", str(size))])
    whole = seconds("unpack -o /dev/null", NAMED, b"")
    for way in PLAIN_FILES:
        for number in [size, len(frames) // 3, len(frames) - 1, len(frames)]:
            arguments = f"unpack --frames {number}"
            fetch = min(seconds(arguments, way, frames[number - 1]) for _ in range(3))
            assert fetch - one_section < min(one_section + 0.02, whole / 10), (way, number, fetch)
    print(f"sections of {size}: {fetch:.3f} s for a frame, {one_section:.3f} s for a section, "
          f"and {whole:.3f} s for all", flush=True)


def check_memory(name, sound, others, ways):
    """Each of the others may take no more than the sound file does."""
    commands = ["unpack --salvage", "check", "unpack --frames 40"]
    give([sound])
    usual = [peak("unpack", way, 0) for way in ways]
    for packed, codes in others:
        give([packed])
        extra = [peak(command, way, code) - less
                 for command, code in zip(commands, codes) for way, less in zip(ways, usual)]
        print(f"{name}: up to {max(extra):+,} bytes, on {max(usual):,}", flush=True)
        assert max(extra) < 4 * MB


def check_all_memory():
    frames = [b"%d 1\n\n" % number for number in range(300_000)]
    tiny, many = pack(frames[:50]), pack(frames, "--section", "1")
    far_off = tiny + MARKER + section(100 * MB, 1, bytes(4), [bytes_of("00" + arrival_list([]))])
    junk = random.Random(1).randbytes(MB).replace(b"\xf9", b"") * 40
    check_memory("many sections", tiny, [(many, [0, 0, 0])], PLAIN_FILES + [PIPED])
    alternate = MARKER.join(many.split(MARKER)[1::2])
    others = [(alternate, [3, 1, 0]), (far_off, [3, 1, 0]), (junk + many, [3, 1, 0])]
    check_memory("much that's lost", tiny, others, PLAIN_FILES + [PIPED])

    frames = smoke(100_000, 60)
    whole, apart = pack(frames), pack(frames, "--section", "3")
    check_memory("full frames", whole, [(apart, [0, 0, 0])], [NAMED, PIPED])

    # The size is of a frame, of a head, and of an old file's first frame.
    for opening in [tiny[:block_end(tiny, 12)], tiny[:12] + MARKER, b"driftpack 1\n"]:
        others = [(opening + leb128(size) + junk + many, [3, 1, 0]) for size in [30 * MB, 1 << 60]]
        check_memory("a damaged size", tiny, others, PLAIN_FILES)


skip_without_gnu_time()
os.environ["STET_CORES"] = "1"
check_long_recording()
check_senseless_frames()
check_speed(smoke(20_000, 1000), 20)
check_speed([b"%d 1\n\n" % number for number in range(500_000)], 1)
check_all_memory()
