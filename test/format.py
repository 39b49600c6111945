#!/usr/bin/env python3
"""Holds the built program, $PROGRAM, to the format that people's files are already in.

A round trip would still pass if the packer and both unpackers changed together. So this has a
writer and a predictor of its own, and makes up files with every kind of lattice. The first version
of the program agrees with it, but for sections. Never change it to suit the program."""
import hashlib
import itertools
import os
import random
import subprocess
import zlib

PROGRAM = os.environ["PROGRAM"]
GOLDEN = os.path.join(os.path.dirname(os.path.abspath(__file__)), "golden")
MAX_SPEED = 1 << 44
MARKER = bytes.fromhex("f9c19de6b38ad7acf592cbbee187daa4")


def fixed(value, width):
    return f"{value % (1 << width):0{width}b}"[::-1] if width else ""


def gamma(value):
    width = (value + 1).bit_length() - 1
    return "0" * width + "1" + fixed(value + 1, width)


def signed(value, order):
    folded = 2 * value if value >= 0 else -2 * value - 1
    high = folded >> order
    return ("0" * high + "1" if high < 6 else "0" * 6 + gamma(high - 6)) + fixed(folded, order)


def vector_list(vectors, orders):
    codes = (signed(value, order) for vector in vectors for value, order in zip(vector, orders))
    return "".join(map(gamma, orders)) + "".join(codes)


def cell_list(items):
    """Takes each item's cell, and the bits of its place."""
    gaps = (cell - last for last, (cell, _) in zip([0] + [cell for cell, _ in items], items))
    return "".join(gamma(gap) + place for gap, (_, place) in zip(gaps, items))


def arrival_list(specks):
    """Only x has cells here. The golden files have them along each axis."""
    if not specks:
        return gamma(0)
    low = [min(column) for column in zip(*specks)]
    widths = [(max(column) - min(column)).bit_length() for column in zip(*specks)]
    cell_bits = [min(widths[0], 5), 0, 0]
    place_bits = [width - bits for width, bits in zip(widths, cell_bits)]
    head = "".join(signed(at, 0) + gamma(cells) + gamma(places)
                   for at, cells, places in zip(low, cell_bits, place_bits))
    items = [((speck[0] - low[0]) >> place_bits[0],
              "".join(fixed(at - origin, bits) for at, origin, bits in zip(speck, low, place_bits)))
             for speck in sorted(specks)]
    return gamma(len(specks)) + head + cell_list(items)


def leb128(number):
    return bytes([number & 127 | 128]) + leb128(number >> 7) if number > 127 else bytes([number])


def bytes_of(bits):
    return int("0" + bits[::-1], 2).to_bytes((len(bits) + 7) // 8, "little")


def blocks(bodies, checksum):
    packed = b""
    for body in bodies:
        block = leb128(len(body)) + body
        checksum = zlib.crc32(block, checksum)
        packed += block + checksum.to_bytes(4, "little")
    return packed


def archive(frames):
    """A file from before there were sections."""
    signature = b"driftpack 1\n"
    return signature + blocks(map(bytes_of, frames + [""]), zlib.crc32(signature))


def section(earlier, room, link, bodies):
    head = leb128(earlier) + leb128(room) + link
    return blocks((body.replace(MARKER[:5], MARKER[:5] + b"\0") for body in [head, *bodies]), 0)


def sectioned(sections):
    parts, earlier, link = [], 0, bytes(4)
    for frames in sections + [[]]:
        room = len(sections[0]) if frames else 0
        parts.append(section(earlier, room, link, map(bytes_of, frames)))
        earlier, link = earlier + len(frames), parts[-1][-4:]
    return b"driftpack 2\n" + MARKER.join(parts)


def wrapped(value):
    return (value + (1 << 63)) % (1 << 64) - (1 << 63)


def saturated(speed):
    return max(-MAX_SPEED, min(speed, MAX_SPEED))


def wind_at(field, point, corner=()):
    """Blends the corners of the point's cell: along z, then y, then x."""
    origin, spacing_bits, counts, nodes = field
    axis = len(corner)
    if axis == 3:
        return nodes[corner]
    offset = max(0, min(point[axis] - origin[axis], (counts[axis] - 1) << spacing_bits))
    index, weight = offset >> spacing_bits, (offset << 16 >> spacing_bits) % (1 << 16)
    near = wind_at(field, point, corner + (index,))
    if weight == 0:
        return near
    far = wind_at(field, point, corner + (index + 1,))
    return [a + ((b - a) * weight >> 16) for a, b in zip(near, far)]


def made_up(rng, axes, spacing_bits, counts, step_bits, size):
    """Yields each frame's bits and its specks. Some of those are outside the lattice."""
    def vector(part):
        return tuple(part(axis) if axis < axes else 0 for axis in range(3))

    def noise(limit):
        return vector(lambda _: rng.randint(-limit, limit))

    reach = [min((count << spacing_bits) * 5 // 8, 1 << 61) for count in counts]
    field, specks = ((0, 0, 0), 0, (1, 1, 1), {(0, 0, 0): (0, 0, 0)}), []

    # A frame with no motion keeps the field, and a frame may move the lattice or keep it.
    for has_motion, shift in [(0, 0), (1, 0), (1, 0), (1, 1), (0, 0), (1, 1)]:
        bits, moved = fixed(axes - 2, 1) + fixed(has_motion, 1), []
        if has_motion:
            origin = vector(lambda axis: shift - reach[axis] * (4 - shift) // 5)
            corners = list(itertools.product(*map(range, counts)))
            steps, nodes = [noise(9) for _ in corners], {}
            for corner, step in zip(corners, steps):
                place = [wrapped(at + (index << spacing_bits)) for at, index in zip(origin, corner)]
                nodes[corner] = [saturated(speed + (change << step_bits))
                                 for speed, change in zip(wind_at(field, place), step)]
            field, carry = (origin, spacing_bits, counts, nodes), rng.randint(-16, 16)

            departures, errors = [], []
            for index, (speck, slip) in enumerate(specks):
                if rng.random() < 0.1:
                    departures.append((index >> 3, fixed(index, 3)))
                    continue
                wind = wind_at(field, speck)
                errors.append(noise(rng.choice([1, 1, 3, 40])))
                step = [((speed + (lag * carry >> 4) + 128) >> 8) + error
                        for speed, lag, error in zip(wind, slip, errors[-1])]
                slip = [saturated(saturated(by) * 256 - speed) for by, speed in zip(step, wind)]
                moved.append((tuple(wrapped(at + by) for at, by in zip(speck, step)), slip))

            bits += gamma(spacing_bits)
            bits += "".join(signed(at, 0) + gamma(count - 1) for at, count in zip(origin, counts))
            bits += gamma(step_bits) + vector_list(steps, [2] * axes) + signed(carry, 2)
            bits += gamma(3) + gamma(len(departures)) + cell_list(departures)
            bits += vector_list(errors, [rng.randrange(3) for _ in range(axes)])

        # Duplicates keep the order of their sources, with arrivals last. Their slips show it.
        arrivals = [vector(lambda axis: rng.randint(-reach[axis], reach[axis]))
                    for _ in range(size - len(moved))] + [speck for speck, _ in moved[::50]]
        specks = moved + [(speck, (0, 0, 0)) for speck in arrivals]
        specks.sort(key=lambda pair: pair[0])
        yield bits + arrival_list(arrivals), [speck[:axes] for speck, _ in specks]


def text_of(frames):
    return "".join("".join(" ".join(map(str, speck)) + "\n" for speck in specks) + "\n"
                   for specks in frames).encode()


def unpacked(packed):
    return subprocess.check_output([PROGRAM, "unpack"], input=packed)


def check_made_up_files():
    rng = random.Random(1)
    cases = [(axes, spacing_bits, (3, 2, axes - 1), step_bits, 100)
             for axes in [2, 3] for spacing_bits in range(64) for step_bits in [6, spacing_bits]]
    cases += [(axes, spacing_bits, (2, 3, axes - 1), 17, 100)
              for axes in [2, 3] for spacing_bits in range(20)]
    cases += [
        (3, 9, (41, 21, 11), 7, 5000),  # A little larger than a tunnel's lattice.
        (2, 6, (300, 230, 1), 8, 5000),  # Over 2^16 nodes.
        (2, 3, (9, 9, 1), 4, 5000),  # Crowded with duplicates.
        (3, 2, (5, 4, 3), 4, 5000),
        (3, 30, (30, 20, 10), 20, 1000),  # Beyond the range of keys.
    ]

    sections, texts = [], []
    for case in cases:
        frames = list(made_up(rng, *case))
        text = text_of(specks for _, specks in frames)
        assert unpacked(archive([bits for bits, _ in frames])) == text, case
        sections.append([bits for bits, _ in frames])
        texts.append(text)
    print(f"{len(cases)} made-up files")

    # No section's field, carry or slips may carry over to the next.
    assert unpacked(sectioned(sections)) == b"".join(texts)


def check_markers_in_frames():
    """A speck's place, of 2, 63 and 63 bits, spells a marker. Eight have every alignment."""
    number, top = int.from_bytes(MARKER, "little"), (1 << 63) - 1
    specks = [(0, 0, 0)] + [(number & 3, number >> 2 & top, number >> 65)] * 8 + [(127, top, top)]
    bits, text = fixed(1, 2) + arrival_list(specks), text_of([specks] * 3)
    assert MARKER in bytes_of(bits)
    assert unpacked(archive([bits] * 3)) == text
    assert unpacked(sectioned([[bits] * 2, [bits]])) == text

    # The program's own codes have shorter places, which only have room for a marker's first bytes.
    specks = [(0, 0)] + [(x, number % (1 << 48) << x % 9) for x in range(99)] + [(99, top)]
    text = text_of([specks] * 3)
    packed = subprocess.check_output([PROGRAM, "pack", "--section", "2"], input=text)
    assert MARKER[:5] + b"\0" + MARKER[5:6] in packed and packed.count(MARKER[:6]) == 2
    assert unpacked(packed) == text


def check_golden_files():
    """Earlier versions packed these. Each sum is of the recording, as Python sorted it."""
    with open(os.path.join(GOLDEN, "sums.txt")) as sums:
        for digest, name in map(str.split, sums):
            with open(os.path.join(GOLDEN, name), "rb") as packed:
                assert hashlib.sha256(unpacked(packed.read())).hexdigest() == digest, name


if __name__ == "__main__":
    check_made_up_files()
    check_markers_in_frames()
    check_golden_files()
