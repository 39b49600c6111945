// A spatial grid over one frame, for finding the specks near a point in constant time.
//
// Cells are cubes that hold a few specks each. They're hashed into a table as large as the frame,
// so empty space costs nothing. Duplicates share one entry.
import ./codes { Width }
import ./space { Vector, map_axes, per_axis }
import ./survey { Survey }

// No lookup tries more of a bucket than this. That keeps matching linear, however crowded it gets.
const max_scan = 32

// A position, and the index in the frame of the first speck that's there.
pub data Place { position: Vector, first: Size }

pub data Neighbor { position: Vector, first: Size, distance_squared: F64 }

pub type Grid {
  origin: Vector,
  cell_bits: Width,     // A cell's side is 2 to this power.
  strides: Vector,      // How far one cell along each axis moves in the table.
  is_thin: [Bool; 3],   // Whether the smoke is about one cell thick along each axis.
  starts: List<Int>,    // Where each bucket begins in `places`, and then where the last one ends.
  places: List<Place>,  // Each bucket is in the standard order.
}

// The specks have to be in the standard order.
pub fn Grid.new(specks: [Vector], survey: Survey) -> Grid {
  cell_bits = survey.radius.bit_width().clamp(1, 62)
  bucket_count = 1 << u64(survey.places).bit_width()
  var grid = Grid {
    // A flat frame runs through the middle of its cells, so lookups seldom try the ones beside it.
    origin: space.minus(survey.bounds.low, [1 << (cell_bits - 1); 3]),
    cell_bits,
    // These fractions, from the R2 sequence, spread any block of rows evenly over the table.
    strides: [(bucket_count * 7549 / 10_000) | 1, (bucket_count * 5698 / 10_000) | 1, 1],
    is_thin: per_axis(axis => survey.is_thin(axis)),
    starts: List.filled(bucket_count + 1, 0),
    places: List.filled(survey.places, Place { position: [0; 3], first: 0 }),
  }

  for index, speck in specks {
    if space.is_first_at_place(specks, index) { grid.starts[grid.bucket(grid.cell(speck))] += 1 }
  }

  for bucket in 1..=bucket_count { grid.starts[bucket] += grid.starts[bucket - 1] }
  for index, speck in reverse specks {
    if not space.is_first_at_place(specks, index) { continue }
    bucket = grid.bucket(grid.cell(speck))
    grid.starts[bucket] -= 1
    grid.places[grid.starts[bucket]] = Place { position: speck, first: index }
  }

  grid
}

pub fn Grid.cell_side(self) -> Int { 1 << @cell_bits }

// Returns the nearest place that `is_open` accepts. It finds any within half a cell's side, unless
// its bucket is crowded, and none that's a whole side away.
pub inline fn Grid.nearest(self, point: Vector, is_open: fn(Size) -> Bool) -> Neighbor? {
  @nearest_within(point, F64.infinity(), is_open)
}

// The same, but only closer than a limit, which is quicker.
pub inline fn Grid.nearest_within(
  self,
  point: Vector,
  limit_squared: F64,
  is_open: fn(Size) -> Bool,
) -> Neighbor? {
  side = @cell_side()
  home = @cell(point)

  // Along each axis: the step through the table to the closer cell, and the squared distance to it.
  var steps = @strides, gaps = [0.0; 3]
  for axis in 0..3 {
    inside = (point[axis] -% @origin[axis]) & (side - 1)
    if 2 * inside < side { steps[axis] = -steps[axis] }
    gaps[axis] = F64(min(inside + 1, side - inside)).powi(2)
  }

  var best: Place? = none, least = min(limit_squared, F64(side).powi(2))
  for corner in 0..8 {
    var bucket = @bucket(home), gap = 0.0
    for axis in 0..3 {
      if (corner >> axis) & 1 == 1 {
        bucket += steps[axis]
        gap += gaps[axis]
      }
    }

    if gap >= least { continue }
    for place in @candidates(bucket & @bucket_mask(), point) {
      distance = space.length_squared(space.minus(place.position, point))
      if distance < least and is_open(place.first) { (best, least) = (place, distance) }
    }
  }

  found = try best
  Neighbor { position: found.position, first: found.first, distance_squared: least }
}

// Calls `visit` with the places that are within `reach` cells of the point along each axis. Of a
// crowded bucket, it only gets some.
pub fn Grid.each_near(self, point: Vector, reach: Int, visit: fn(Vector)) {
  home = @cell(point)
  [x_reach, y_reach, z_reach] = map_axes(@is_thin, is_thin => if is_thin { 1 } else { reach })
  for x in -x_reach..=x_reach {
    for y in -y_reach..=y_reach {
      for z in -z_reach..=z_reach {
        cell = space.plus(home, [x, y, z])
        for place in @candidates(@bucket(cell), point) {
          if @cell(place.position) == cell { visit(place.position) }
        }
      }
    }
  }
}

// The largest reach whose cube has no more than this many cells along the axes that aren't thin.
pub fn Grid.reach_covering(self, cells: Size) -> Int {
  wide_axes = max(@is_thin.count(is_thin => not is_thin), 1)
  ((F64(cells).pow(1.0 / F64(wide_axes)) - 1.0) / 2.0).to_int_clamped(1, cells)
}

fn Grid.cell(self, point: Vector) -> Vector {
  offset = space.minus(point, @origin)
  [offset[0] >> @cell_bits, offset[1] >> @cell_bits, offset[2] >> @cell_bits]
}

fn Grid.bucket_mask(self) -> Int { @starts.size - 2 }

fn Grid.bucket(self, cell: Vector) -> Int {
  (cell[0] *% @strides[0] +% cell[1] *% @strides[1] +% cell[2] *% @strides[2]) & @bucket_mask()
}

// Of a crowded bucket, this is just the part around where the point would be sorted.
fn Grid.candidates(self, bucket: Int, point: Vector) -> [Place] {
  claim result.size <= max_scan

  all = @places[@starts[bucket]..@starts[bucket + 1]]
  if all.size <= max_scan { return all }
  middle = all.partition_point(place => space.comes_before(place.position, point))
  start = (middle - max_scan / 2).clamp(0, all.size - max_scan)
  all[start..start + max_scan]
}
