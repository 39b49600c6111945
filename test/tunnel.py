"""A made-up wind tunnel: a steady wind, with a street of vortices that drifts along it.

    python3 test/tunnel.py [SPECKS [FRAMES [AXES]]] > recording.txt
"""
import math
import random
import sys


def record(specks=100_000, frames=10, axes=3, wind=1.5, swirl=0.06, noise=0.4, own_speed=0.0,
           plume=False, seed=1):
    """Yields frames, each a list of tuples in no order.

    `wind` is in spacings between specks for each frame, and `swirl` is the steepest gradient of the
    flow. `noise` is the error of measurement, and `own_speed` a steady speed that each speck has
    besides. With `plume`, the smoke gathers around the tunnel's middle line.
    """
    rng = random.Random(seed)
    size = [8192, 4096, 2048][:axes]
    speed = wind * (math.prod(size) / specks) ** (1 / axes)
    wave = 2 * math.pi / size[1]

    def new_speck(x):
        across = [rng.gauss(side / 2, side / 12) if plume else rng.uniform(0, side)
                  for side in size[1:]]
        return [x] + across, [rng.gauss(0, own_speed) for _ in size]

    smoke = [new_speck(rng.uniform(0, size[0])) for _ in range(specks)]
    for time in range(frames):
        rng.shuffle(smoke)
        yield [tuple(round(rng.gauss(at, noise)) for at in place) for place, _ in smoke]
        for index, (place, own) in enumerate(smoke):
            along, across = wave * (place[0] - 0.5 * speed * time), wave * place[1]
            place[0] += speed + swirl / wave * math.sin(along) * math.cos(across)
            place[1] -= swirl / wave * math.cos(along) * math.sin(across)
            for axis in range(axes):
                place[axis] += own[axis]
            if place[0] > size[0]:
                smoke[index] = new_speck(place[0] - size[0])
            elif rng.random() < 0.01:  # It's lost from view, and another is found.
                smoke[index] = new_speck(rng.uniform(0, size[0]))


def even_smoke(frames, width, height, depth, tilt, wind, turnover, specks=100_000, seed=1):
    """Yields frames of evenly spread smoke in a steady wind, measured with half a unit of noise.

    With no `depth` it's flat, and otherwise z rises by `tilt` for each unit of y.
    """
    rng = random.Random(seed)

    def new_speck(x):
        return [x, rng.uniform(0, height), rng.uniform(0, depth)]

    smoke = [new_speck(rng.uniform(0, width)) for _ in range(specks)]
    for _ in range(frames):
        yield [tuple(round(rng.gauss(at, 0.5)) for at in (x, y, z + tilt * y)[:3 if depth else 2])
               for x, y, z in smoke]
        for speck in smoke:
            speck[0] += wind
        smoke = [new_speck(speck[0] - width) if speck[0] > width
                 else new_speck(rng.uniform(0, width)) if rng.random() < turnover else speck
                 for speck in smoke]


def there_and_back(frames, count):
    """Makes `count` frames from a few, by playing them forward and backward in turn."""
    lap = frames + frames[-2:0:-1]
    return [lap[at % len(lap)] for at in range(count)]


def text_of(frame):
    return "".join(" ".join(map(str, speck)) + "\n" for speck in frame) + "\n"


if __name__ == "__main__":
    for frame in record(*map(int, sys.argv[1:])):
        sys.stdout.write(text_of(frame))
