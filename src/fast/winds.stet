// Predicts where specks go, many at a time. It gives exactly what unpacker.stet does.
import /src/delta { Carry, carry_bits }
import /src/flow { Field, Lattice, fine_bits, weight_bits }
import /src/space { per_axis }
import ./keys { Key, Offset, Strip }

// Within these limits, no field of a key or a slip overflows on the way to the next frame.
pub const max_speed = 1 << 23
pub const max_slip = (1 << 19) - 1
pub const max_error = 1000

const max_spacing_bits = 22
const max_extent = 1 << max_spacing_bits
const max_nodes = 1 << 26

pub const block_size = 256

type Row = [i32; 16]

// A field, laid out for vectors.
pub type Winds {
  pub readonly lattice: Lattice,
  // For each node, the corners of the square from it along x and then y, in four lanes each.
  squares: List<Row>,
  // Whether a difference of speeds times a weight may need more than 32 bits.
  is_steep: Bool,
}

// Returns none if the field is too fast, or reaches far beyond any key.
pub fn Winds.of(field: Field) -> Winds? {
  lattice = field.lattice
  if lattice.spacing_bits > max_spacing_bits or field.nodes.size > max_nodes { return none }
  for axis in 0..3 {
    if not -max_extent <= lattice.origin[axis] <= max_extent { return none }
    if lattice.counts[axis] - 1 > max_extent >> lattice.spacing_bits { return none }
  }

  // Beyond the far sides, any speed in the field's range will do, since it has no weight.
  y_step = lattice.counts[2]
  x_step = y_step * lattice.counts[1]
  var fastest = 0, speeds = List.filled(field.nodes.size + x_step + y_step + 1, [i32(0); 4])
  for node, velocity in field.nodes {
    for axis, speed in velocity {
      fastest = max(fastest, speed.abs())
      speeds[node][axis] = i32.wrap(speed)
    }
  }

  if fastest > max_speed { return none }
  squares = List.filled_by(field.nodes.size + 1, node => {
    var square: Row = [0; 16]
    for corner, step in [0, x_step, y_step, x_step + y_step] {
      square[4 * corner..4 * corner + 4].copy_from(speeds[node + step])
    }

    square
  })

  Winds { lattice, squares, is_steep: (2 * fastest) << precision(lattice) >= 1 << 31 }
}

// How many bits of a weight can be other than zero.
pub inline fn precision(lattice: Lattice) -> Int { min(lattice.spacing_bits, weight_bits) }

// Where a block of specks is in the lattice. A speck that's outside counts as being on its edge.
pub data Cells {
  nodes: [u32; block_size] = [0; block_size],  // The first corner of each one's cell,
  x: [i32; block_size] = [0; block_size],  // and the weights of its far sides, in `precision` bits.
  y: [i32; block_size] = [0; block_size],
  z: [i32; block_size] = [0; block_size],
}

pub inline fn locate(lattice: Lattice, specks: [Key], edit cells: Cells) {
  require specks.size <= block_size, lattice.spacing_bits <= max_spacing_bits

  shift = lattice.spacing_bits
  (inside, dropped) = ((i32(1) << shift) - 1, shift - precision(lattice))
  origin = per_axis(axis => i32(lattice.origin[axis]))
  extents = per_axis(axis => i32((lattice.counts[axis] - 1) << shift))
  counts = per_axis(axis => i32(lattice.counts[axis]))
  for at, key in specks {
    [x, y, z] = per_axis(axis => {
      min(max(i32(keys.coordinate(key, axis)) -% origin[axis], 0), extents[axis])
    })

    node = ((x >> shift) *% counts[1] +% (y >> shift)) *% counts[2] +% (z >> shift)
    cells.nodes[at] = u32.wrap(node)
    cells.x[at] = (x & inside) >> dropped
    cells.y[at] = (y & inside) >> dropped
    cells.z[at] = (z & inside) >> dropped
  }
}

// A range of nodes that has the cells of all these specks, which have to be in order.
pub fn cells_around(lattice: Lattice, specks: [Key]) -> (Size, Size) {
  require not specks.is_empty()

  slab = lattice.counts[1] * lattice.counts[2]
  (slab * slab_of(lattice, specks[0]), slab * (slab_of(lattice, specks[specks.size - 1]) + 1))
}

fn slab_of(lattice: Lattice, key: Key) -> Int {
  depth = max(keys.coordinate(key, 0) - lattice.origin[0], 0)
  min(depth >> lattice.spacing_bits, lattice.counts[0] - 1)
}

// Returns each speck's predicted place, and the slip that it would have if it landed there.
pub fn Winds.aimed(self, carry: Carry, specks: [Key], slips: [Offset]) -> Strip {
  var aimed = Strip { keys: copy specks, slips: copy slips }
  @aim(carry, specks, slips, edit aimed)
  aimed
}

// The same, into a strip that's reused.
pub simd fn Winds.aim(self, carry: Carry, specks: [Key], slips: [Offset], edit aimed: Strip) {
  require specks.size == slips.size

  aimed.reuse(specks.size)
  var cells = Cells {}, winds = [i32(0); 4 * block_size]
  for first in 0..specks.size by block_size {
    end = min(first + block_size, specks.size)
    locate(@lattice, specks[first..end], edit cells)
    if @is_steep {
      blend_cells(@squares, cells, end - first, precision(@lattice), true, edit winds)
    } else {
      blend_cells(@squares, cells, end - first, precision(@lattice), false, edit winds)
    }

    edit aims = aimed.keys[first..end]
    edit rests = aimed.slips[first..end]
    take_steps(winds, carry, specks[first..end], slips[first..end], edit aims, edit rests)
  }
}

// Takes four specks at a time, and leaves four lanes for each in `winds`. Each blend halves the
// lanes that a speck needs: along z, then y, then x.
inline fn blend_cells(
  squares: [Row],
  cells: Cells,
  count: Size,
  bits: Int,
  is_steep: Bool,
  edit winds: [i32; 4 * block_size],
) {
  require count <= block_size, 0 <= bits <= weight_bits

  for four in 0..(count + 3) / 4 {
    var faces: [Row; 4] = [[0; 16]; 4], edges: [Row; 2] = [[0; 16]; 2]
    for speck in 0..4 {
      node = Int(cells.nodes[4 * four + speck])
      (far, near, z) = (squares[node + 1], squares[node], cells.z[4 * four + speck])
      for k in 0..16 { faces[speck][k] = blend(near[k], far[k], z, bits, is_steep) }
    }

    for pair in 0..2 {
      for k in 0..16 {
        speck = 2 * pair + k / 8
        y = cells.y[4 * four + speck]
        edges[pair][k] = blend(faces[speck][k % 8], faces[speck][8 + k % 8], y, bits, is_steep)
      }
    }

    for k in 0..16 {
      lane = 8 * (k / 4 % 2) + k % 4
      x = cells.x[4 * four + k / 4]
      winds[16 * four + k] = blend(edges[k / 8][lane], edges[k / 8][lane + 4], x, bits, is_steep)
    }
  }
}

// Winds.of has seen to it that nothing here wraps.
inline fn blend(near: i32, far: i32, weight: i32, bits: Int, is_steep: Bool) -> i32 {
  require 0 <= bits <= weight_bits

  gap = far -% near
  if not is_steep { return near +% ((gap *% weight) >> bits) }
  low_part = u32.wrap(gap) & ((u32(1) << bits) - 1)
  near +% (gap >> bits) *% weight +% i32.wrap((low_part *% u32.wrap(weight)) >> bits)
}

inline fn take_steps(
  winds: [i32; 4 * block_size],
  carry: Carry,
  specks: [Key],
  slips: [Offset],
  edit aims: [Key],
  edit rests: [Offset],
) {
  require specks.size <= block_size
  require slips.size == specks.size, aims.size == specks.size, rests.size == specks.size

  for row in 0..specks.size / 16 {
    var places = [Key(0); 16], lags = [Offset(0); 16], speeds = [[i32(0); 16]; 3]
    for axis in 0..3 {
      for k in 0..16 { speeds[axis][k] = winds[64 * row + 4 * k + axis] }
    }

    for k in 0..16 {
      (places[k], lags[k]) = (specks[16 * row + k], slips[16 * row + k])
    }

    for k in 0..16 {
      wind = [speeds[0][k], speeds[1][k], speeds[2][k]]
      (places[k], lags[k]) = stepped(places[k], lags[k], wind, carry)
    }

    for k in 0..16 {
      (aims[16 * row + k], rests[16 * row + k]) = (places[k], lags[k])
    }
  }

  for at in specks.size / 16 * 16..specks.size {
    wind = [winds[4 * at], winds[4 * at + 1], winds[4 * at + 2]]
    (aims[at], rests[at]) = stepped(specks[at], slips[at], wind, carry)
  }
}

inline fn stepped(key: Key, slip: Offset, wind: [i32; 3], carry: Carry) -> (Key, Offset) {
  steps = per_axis(axis => {
    speed = wind[axis] +% ((i32(keys.component(slip, axis)) * i32(carry)) >> carry_bits)
    (speed +% (1 << (fine_bits - 1))) >> fine_bits
  })

  step = keys.offset(steps[0], steps[1], steps[2])
  (key +% step, landed(0 -% keys.offset(wind[0], wind[1], wind[2]), step))
}

// The slip of a speck that lands this much farther on.
pub inline fn landed(slip: Offset, farther: Offset) -> Offset { slip +% (farther <<% fine_bits) }

pub inline fn is_tame(slip: Offset) -> Bool { keys.excess(slip, keys.diagonal(max_slip)) == 0 }
