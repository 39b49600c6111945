// Predicts where specks go, many at a time. It gives exactly what unpacker.stet does.
import /src/delta { Carry, carry_bits }
import /src/flow { Field, Lattice, fine_bits, weight_bits }
import /src/space { per_axis }
import ./keys { Key, Offset }

// Within these limits, no field of a key or a slip overflows on the way to the next frame.
pub const max_speed = 1 << 23
pub const max_slip = (1 << 19) - 1
pub const max_error = 1000

const max_spacing_bits = 22
const max_extent = 1 << max_spacing_bits
const max_nodes = 1 << 26

pub const block_size = 256

// A field, laid out for vectors. An edge has a node's speeds in its first four lanes, and those of
// the next node along x in the others.
pub type Winds { pub readonly lattice: Lattice, edges: List<[Int; 8]> }

// Returns none if the field is too fast, or reaches far beyond any key.
pub fn Winds.of(field: Field) -> Winds? {
  lattice = field.lattice
  if lattice.spacing_bits > max_spacing_bits or field.nodes.size > max_nodes { return none }
  for axis in 0..3 {
    if not -max_extent <= lattice.origin[axis] <= max_extent { return none }
    if lattice.counts[axis] - 1 > max_extent >> lattice.spacing_bits { return none }
  }

  // Beyond the far sides, any speed will do, since it has no weight.
  x_step = lattice.counts[1] * lattice.counts[2]
  var edges = List.filled(field.nodes.size + lattice.counts[2] + 1, [0; 8])
  for node, velocity in field.nodes {
    for axis, speed in velocity {
      if speed.abs() > max_speed { return none }
      edges[node][axis] = speed
      if node >= x_step { edges[node - x_step][4 + axis] = speed }
    }
  }

  Winds { lattice, edges }
}

// Where a block of specks is in the lattice. A speck that's outside counts as being on its edge.
pub data Cells {
  nodes: [u32; block_size] = [0; block_size],  // The first corner of each one's cell,
  x: [i32; block_size] = [0; block_size],      // and the weights of its far sides.
  y: [i32; block_size] = [0; block_size],
  z: [i32; block_size] = [0; block_size],
}

pub inline fn locate(lattice: Lattice, specks: [Key], edit cells: Cells) {
  require specks.size <= block_size, lattice.spacing_bits <= max_spacing_bits

  shift = lattice.spacing_bits
  (up, down) = (max(weight_bits - shift, 0), max(shift - weight_bits, 0))
  origin = per_axis(axis => i32(lattice.origin[axis]))
  extents = per_axis(axis => i32((lattice.counts[axis] - 1) << shift))
  counts = per_axis(axis => i32(lattice.counts[axis]))
  for at, key in specks {
    [x, y, z] = per_axis(axis => {
      min(max(i32(keys.coordinate(key, axis)) -% origin[axis], 0), extents[axis])
    })

    node = ((x >> shift) *% counts[1] +% (y >> shift)) *% counts[2] +% (z >> shift)
    cells.nodes[at] = u32.wrap(node)
    cells.x[at] = ((x <<% up) >> down) & 0xffff
    cells.y[at] = ((y <<% up) >> down) & 0xffff
    cells.z[at] = ((z <<% up) >> down) & 0xffff
  }
}

// A range of nodes that has the cells of all these specks, which have to be in order.
pub fn cells_around(lattice: Lattice, specks: [Key]) -> (Size, Size) {
  require not specks.is_empty()

  slab = lattice.counts[1] * lattice.counts[2]
  (slab * slab_of(lattice, specks[0]), slab * (slab_of(lattice, specks[specks.size - 1]) + 1))
}

fn slab_of(lattice: Lattice, key: Key) -> Int {
  depth = max(keys.coordinate(key, 0) - lattice.origin[0], 0)
  min(depth >> lattice.spacing_bits, lattice.counts[0] - 1)
}

// Moves each key to its predicted place, and sets its slip to what that would be if it landed
// there.
pub simd fn Winds.aim(self, carry: Carry, edit specks: [Key], edit slips: [Offset]) {
  require specks.size == slips.size

  var cells = Cells {}, winds = [i32(0); 4 * block_size]
  for first in 0..specks.size by block_size {
    end = min(first + block_size, specks.size)
    locate(@lattice, specks[first..end], edit cells)
    blend_cells(@edges, @lattice.counts[2], cells, end - first, edit winds)
    take_steps(winds, carry, edit specks[first..end], edit slips[first..end])
  }
}

// Takes two specks at a time, and leaves four lanes for each in `winds`.
inline fn blend_cells(
  edges: [[Int; 8]],
  y_step: Size,
  cells: Cells,
  count: Size,
  edit winds: [i32; 4 * block_size],
) {
  require count <= block_size, y_step < edges.size

  (nears, fars) = (edges[..edges.size - y_step], edges[y_step..])
  for pair in 0..(count + 1) / 2 {
    var faces = [[0; 8]; 2]
    for side in 0..2 {
      at = 2 * pair + side
      (node, y, z) = (Int(cells.nodes[at]), cells.y[at], cells.z[at])
      (d, c, b, a) = (fars[node + 1], fars[node], nears[node + 1], nears[node])
      for k in 0..8 {
        faces[side][k] = blend(blend(a[k], b[k], z), blend(c[k], d[k], z), y)
      }
    }

    for k in 0..8 {
      x = cells.x[2 * pair + k / 4]
      winds[8 * pair + k] = i32.wrap(blend(faces[k / 4][k % 4], faces[k / 4][4 + k % 4], x))
    }
  }
}

// Only the low 32 bits of a lane matter, so that this takes one multiplication of 32-bit numbers.
inline fn blend(near: Int, far: Int, weight: i32) -> Int {
  near +% Int.wrap(u64.wrap(Int(i32.wrap(far -% near)) * Int(weight)) >> weight_bits)
}

inline fn take_steps(
  winds: [i32; 4 * block_size],
  carry: Carry,
  edit specks: [Key],
  edit slips: [Offset],
) {
  require specks.size <= block_size, slips.size == specks.size

  for row in 0..specks.size / 16 {
    var places = [Key(0); 16], rests = [Offset(0); 16], speeds = [[i32(0); 16]; 3]
    for axis in 0..3 {
      for k in 0..16 { speeds[axis][k] = winds[64 * row + 4 * k + axis] }
    }

    for k in 0..16 {
      (places[k], rests[k]) = (specks[16 * row + k], slips[16 * row + k])
    }

    for k in 0..16 {
      wind = [speeds[0][k], speeds[1][k], speeds[2][k]]
      (places[k], rests[k]) = stepped(places[k], rests[k], wind, carry)
    }

    for k in 0..16 {
      (specks[16 * row + k], slips[16 * row + k]) = (places[k], rests[k])
    }
  }

  for at in specks.size / 16 * 16..specks.size {
    wind = [winds[4 * at], winds[4 * at + 1], winds[4 * at + 2]]
    (specks[at], slips[at]) = stepped(specks[at], slips[at], wind, carry)
  }
}

inline fn stepped(key: Key, slip: Offset, wind: [i32; 3], carry: Carry) -> (Key, Offset) {
  steps = per_axis(axis => {
    speed = wind[axis] +% ((i32(keys.component(slip, axis)) * i32(carry)) >> carry_bits)
    (speed +% (1 << (fine_bits - 1))) >> fine_bits
  })

  step = keys.offset(steps[0], steps[1], steps[2])
  (key +% step, landed(0 -% keys.offset(wind[0], wind[1], wind[2]), step))
}

// The slip of a speck that lands this much farther on.
pub inline fn landed(slip: Offset, farther: Offset) -> Offset { slip +% (farther <<% fine_bits) }

pub inline fn is_tame(slip: Offset) -> Bool { keys.excess(slip, keys.diagonal(max_slip)) == 0 }
