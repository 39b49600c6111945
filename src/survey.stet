// Measures how the specks of a frame are spread. Smoke is seldom spread evenly over its box, and
// one stray reading can make that box huge, so the sizes of grids come from the typical speck
// instead.
import ./space { Bounds, Vector }

pub const neighbor_count = 8
const radius_samples = 31
pub const bulk_samples = 1024

pub data Survey {
  bounds: Bounds,
  bulk: Bounds,  // A box around all but the outermost specks.
  places: Size,  // How many different positions there are.
  radius: u64,   // Half the side of the cube around a typical speck that holds its 8 nearest.
}

// The specks have to be in the standard order.
pub fn Survey.of(specks: [Vector]) -> Survey {
  var places = copy specks
  places.dedup()
  radii = sample_indexes(places.size, radius_samples)
    .map(index => neighborhood_radius(places, index))
    .sorted()

  Survey {
    bounds: Bounds.around(places),
    bulk: bulk_of(places),
    places: places.size,
    radius: if radii.is_empty() { 0 } else { radii[radii.size / 2] },
  }
}

// The base 2 logarithm of the room that a typical speck has to itself.
pub fn Survey.room_bits(self) -> F64 {
  var room = 1.0 / F64(@places.clamp(1, neighbor_count))
  for axis in 0..3 {
    room *= min(2.0 * F64(@radius), F64(@bounds.extent(axis))) + 1.0
  }

  room.log2()
}

// Whether the smoke is no thicker than a neighborhood along this axis, as a sheet is.
pub fn Survey.is_thin(self, axis: Int) -> Bool { @bulk.extent(axis) / 2 <= @radius }

pub fn Survey.wide_axes(self) -> Int { max([0, 1, 2].count(axis => not @is_thin(axis)), 1) }

// The side of a cube that holds about this many specks, around a typical one.
pub fn Survey.side_holding(self, specks: F64) -> F64 {
  2.0 * F64(max(@radius, 1)) * (specks / F64(neighbor_count)).pow(1.0 / F64(@wide_axes()))
}

// The chance that a place has a speck within a unit along each axis, as near as rounding allows.
pub fn Survey.fluke_chance(self) -> F64 {
  [x, y, z] = space.per_axis(axis => min(F64(@bounds.extent(axis)) + 1.0, 3.0))
  1.0 - (-x * y * z / 2.0.pow(@room_bits())).exp()
}

fn bulk_of(places: [Vector]) -> Bounds {
  var bulk = Bounds { low: [0; 3], high: [0; 3] }
  if places.is_empty() { return bulk }
  sample = sample_indexes(places.size, bulk_samples)
  trimmed = sample.size / 200
  for axis in 0..3 {
    values = sample.map(index => places[index][axis]).sorted()
    bulk.low[axis] = values[trimmed]
    bulk.high[axis] = values[values.size - 1 - trimmed]
  }

  bulk
}

// Returns at most `limit` indexes, spread evenly over a list of this size.
pub fn sample_indexes(size: Size, limit: Size) -> List<Int> {
  claim every index in result { 0 <= index < size }

  count = min(size, limit)
  List.filled_by(count, step => (2 * step + 1) * size / (2 * count))
}

// Looks outward in both directions, until x alone is too far away. With too few places to fill the
// neighborhood, it reaches the farthest.
fn neighborhood_radius(places: [Vector], center: Int) -> u64 {
  var nearest = [u64.max_value(); neighbor_count]
  last = min(places.size - 1, neighbor_count) - 1
  if last < 0 { return 0 }

  for direction in [-1, 1] {
    var at = center + direction
    while 0 <= at < places.size and apart(places[at][0], places[center][0]) < nearest[last] {
      var distance = u64(0)
      for axis in 0..3 {
        distance = max(distance, apart(places[at][axis], places[center][axis]))
      }

      if distance < nearest[last] {
        nearest[last] = distance
        nearest.sort()
      }

      at += direction
    }
  }

  nearest[last]
}

fn apart(a: Int, b: Int) -> u64 { space.distance_up(min(a, b), max(a, b)) }
