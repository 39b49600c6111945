// Tells when some of a frame's bits go on arrivals in crowds. Pairing only looks at two specks in
// each cube, so those may well be matches that it missed, and that the general code would find.
//
// A crowd is measured against the whole frame and not the typical speck, which may be in one.
import parallel
import /src/space { Bounds }
import /src/survey { Survey }
import ./drafting { Draft }
import ./keys { Key }
import ./scouting

// This many arrivals would be looked at if all of the frame's bits went on them, and fewer in
// proportion. So `fewest_crowded` of them stand for about 1.5% of its size.
const full_sample = 256
const fewest_crowded = 4

// In a small frame, looking at more than one speck in this many would take a noticeable time.
const specks_per_look = 32

// The cube that's looked at around an arrival would hold this many others in even smoke.
const specks_per_cube = 0.25

const tilt_samples = 256

pub fn has_costly_crowds(draft: Draft, frame: [Key], spread: Survey) -> Bool {
  cube = Cube.for_smoke(frame, spread.bulk)
  wanted = full_sample * draft.arrival_bits() / (8 * draft.bytes.size)
  sample = draft.sample_arrivals(min(wanted, frame.size / specks_per_look))
  verdicts = parallel.map(sample, at => cube.is_crowded(frame[at], frame))
  verdicts.count(is_crowded => is_crowded) >= fewest_crowded
}

// `expected` is how many specks it would hold, if they were spread evenly.
data Cube { reach: Int, expected: F64 }

fn Cube.new(reach: Int, specks: Size, extents: [F64; 3]) -> Cube {
  [x, y, z] = space.map_axes(extents, extent => min(F64(2 * reach + 1) / (extent + 1.0), 1.0))
  Cube { reach, expected: F64(specks) * x * y * z }
}

// The largest that expects no more than `specks_per_cube`, or else a single position.
fn Cube.for_smoke(frame: [Key], bulk: Bounds) -> Cube {
  extents = untilted_extents(frame, bulk)
  var cube = Cube(0, frame.size, extents), step = keys.max_reach / 4
  while step > 0 {
    larger = Cube(cube.reach + step, frame.size, extents)
    if larger.expected <= specks_per_cube { cube = larger }
    step /= 2
  }

  cube
}

// Smoke that's tilted, as a light sheet may be, fills little of its box. So each side of the box is
// cut to the share of the spread along it that the longer sides don't account for.
fn untilted_extents(frame: [Key], bulk: Bounds) -> [F64; 3] {
  sample = survey.sample_indexes(frame.size, tilt_samples)
    .map(at => keys.position(frame[at]))
    .filter(speck => [0, 1, 2].all(axis => bulk.low[axis] <= speck[axis] <= bulk.high[axis]))
  var extents = space.per_axis(axis => F64(bulk.extent(axis))), longer = List<List<F64>>()
  for axis in [0, 1, 2].sorted_by(axis => -extents[axis]) {
    mean = F64(sample.sum(speck => speck[axis])) / F64(sample.size)
    var rest = sample.map(speck => F64(speck[axis]) - mean)
    whole = dot(rest, rest)
    for other in longer {
      slope = dot(rest, other) / dot(other, other)
      for at, along in other { rest[at] -= slope * along }
    }

    left = dot(rest, rest)
    if whole > 0.0 { extents[axis] *= (left / whole).sqrt() }
    if left > 0.0 { longer.push(rest) }
  }

  extents
}

fn dot(a: [F64], b: [F64]) -> F64 { List.filled_by(a.size, at => a[at] * b[at]).sum() }

// In even smoke, about one speck in ten thousand has this many neighbors.
fn Cube.is_crowded(self, center: Key, frame: [Key]) -> Bool {
  neighbors = scouting.indexes_near(center, frame, @reach).size - 1
  F64(neighbors) >= 3.0 + 4.0 * @expected
}
