// Predicts where specks go, many at a time. It gives exactly what unpacker.stet does.
part proofs/winds

import /src/delta { Carry, carry_bits }
import /src/flow { Field, Lattice, Velocity, fine_bits, weight_bits }
import /src/memory
import /src/space { Vector, per_axis }
import /src/unpacker
import ./keys { Key, Offset, Speck, Strip }

// Within these limits, no field of a key or a slip overflows on the way to the next frame.
pub const max_speed = 1 << 23
pub const max_slip = (1 << 19) - 1
pub const max_error = 1000

const max_spacing_bits = 22
const max_extent = 1 << max_spacing_bits
const max_nodes = 1 << 26

pub const block_size = 256

type Row = [i32; 16]

// A field, laid out for vectors.
pub type Winds {
  pub readonly lattice: Lattice,
  // For each node, the corners of the square from it along x and then y, in four lanes each.
  squares: List<Row>,
  // Whether a difference of speeds times a weight may need more than 32 bits.
  is_steep: Bool,
  pub readonly field: ProofOnly<Field>,
  fastest: ProofOnly<Int>,
}
  claim @lattice == @field.lattice and is_near_keys(@lattice)
  claim @fastest <= max_speed and is_no_faster(@field, @fastest)
  claim @is_steep or (2 * @fastest) << precision(@lattice) < 1 << 31
  claim @squares.size == @field.nodes.size + 1
    and every node, square in @squares { is_square(square, @field, node) }

pub inline fn velocity_of(slip: Offset) -> Velocity { per_axis(axis => keys.component(slip, axis)) }

pub spec fn widened(speck: Speck) -> memory.Speck {
  memory.Speck { position: keys.position(speck.key), slip: velocity_of(speck.slip) }
}

pub spec fn is_fit(speck: Speck) -> Bool {
  keys.is_key(speck.key) and keys.is_offset(speck.slip, max_slip)
}

// Where the general unpacker predicts a speck to be,
pub spec fn aim_of(field: Field, carry: Carry, key: Key, slip: Offset) -> Key {
  key +% keys.offset_of(
    unpacker.expected_step(field.at(keys.position(key)), velocity_of(slip), carry)
  )
}

// and the slip that it would have if it landed there.
pub spec fn rest_of(field: Field, carry: Carry, key: Key, slip: Offset) -> Offset {
  [x, y, z] = field.at(keys.position(key))
  landed(0 -% keys.offset(x, y, z), aim_of(field, carry, key, slip) -% key)
}

pub spec fn is_aimed(
  aimed: Strip,
  field: Field,
  carry: Carry,
  specks: [Key],
  slips: [Offset],
) -> Bool {
  aimed.keys.size == aimed.slips.size == specks.size == slips.size and every at, key in specks {
    aimed.keys[at] == aim_of(field, carry, key, slips[at])
      and aimed.slips[at] == rest_of(field, carry, key, slips[at])
  }
}

// Returns none if the field is too fast, or reaches far beyond any key.
pub fn Winds.of(field: Field) -> Winds? {
  claim never panics
  claim if result is some(winds) { winds.field == field }

  lattice = field.lattice
  if lattice.spacing_bits > max_spacing_bits or field.nodes.size > max_nodes { return none }
  for axis in 0..3 {
    if not -max_extent <= lattice.origin[axis] <= max_extent { return none }
    if lattice.counts[axis] - 1 > max_extent >> lattice.spacing_bits { return none }
  }

  // Beyond the far sides, any speed in the field's range will do, since it has no weight.
  y_step = lattice.counts[2]
  x_step = y_step * lattice.counts[1]
  var fastest = 0
  for [x, y, z] in field.nodes { fastest = max(max(fastest, x.abs()), max(y.abs(), z.abs())) }

  if fastest > max_speed { return none }
  var speeds = field.nodes.map(velocity => [
    i32.wrap(velocity[0]),
    i32.wrap(velocity[1]),
    i32.wrap(velocity[2]),
    0,
  ])
  speeds.grow_by(x_step + y_step + 1, [0; 4])

  squares = List.filled_by(field.nodes.size + 1, node => {
    square_of(
      speeds[node],
      speeds[node + x_step],
      speeds[node + y_step],
      speeds[node + x_step + y_step],
    )
  })

  is_steep = (2 * fastest) << precision(lattice) >= 1 << 31
  Winds { lattice, squares, is_steep, field: proof_only(field), fastest: proof_only(fastest) }
}

inline fn square_of(a: [i32; 4], b: [i32; 4], c: [i32; 4], d: [i32; 4]) -> Row {
  claim every k in 0..4 {
    result[k] == a[k] and result[4 + k] == b[k] and result[8 + k] == c[k] and result[12 + k] == d[k]
  }

  var square: Row = [0; 16]
  for k in 0..4 {
    (square[k], square[4 + k], square[8 + k], square[12 + k]) = (a[k], b[k], c[k], d[k])
  }

  square
}

// How many bits of a weight can be other than zero.
pub inline fn precision(lattice: Lattice) -> Int { min(lattice.spacing_bits, weight_bits) }

// Where a block of specks is in the lattice. A speck that's outside counts as being on its edge.
pub data Cells {
  nodes: [u32; block_size] = [0; block_size],  // The first corner of each one's cell,
  x: [i32; block_size] = [0; block_size],  // and the weights of its far sides, in `precision` bits.
  y: [i32; block_size] = [0; block_size],
  z: [i32; block_size] = [0; block_size],
}

pub inline fn locate(lattice: Lattice, specks: [Key], edit cells: Cells) {
  require specks.size <= block_size, lattice.spacing_bits <= max_spacing_bits
  claim if is_near_keys(lattice) {
    every at, key in specks { cells.spot(at) == spot_of(lattice, key) }
  }

  claim every at in specks.size..block_size { cells.nodes[at] == (old cells).nodes[at] }

  shift = lattice.spacing_bits
  (inside, dropped) = ((i32(1) << shift) - 1, shift - precision(lattice))
  origin = per_axis(axis => i32(lattice.origin[axis]))
  extents = per_axis(axis => i32((lattice.counts[axis] - 1) << shift))
  counts = per_axis(axis => i32(lattice.counts[axis]))
  for at, key in specks {
    invariant if is_near_keys(lattice) {
      every done in 0..at { cells.spot(done) == spot_of(lattice, specks[done]) }
    }

    invariant every left in at..block_size { cells.nodes[left] == (old cells).nodes[left] }

    [x, y, z] = per_axis(axis => {
      min(max(i32(keys.coordinate(key, axis)) -% origin[axis], 0), extents[axis])
    })

    node = ((x >> shift) *% counts[1] +% (y >> shift)) *% counts[2] +% (z >> shift)

    proof if is_near_keys(lattice) { spot_is_found(lattice, key, x, y, z) }
    cells.nodes[at] = u32.wrap(node)
    cells.x[at] = (x & inside) >> dropped
    cells.y[at] = (y & inside) >> dropped
    cells.z[at] = (z & inside) >> dropped
  }
}

// A range of nodes that has the cells of all these specks, which have to be in order.
pub fn cells_around(lattice: Lattice, specks: [Key]) -> (Size, Size) {
  require not specks.is_empty()

  slab = lattice.counts[1] * lattice.counts[2]
  (slab * slab_of(lattice, specks[0]), slab * (slab_of(lattice, specks[specks.size - 1]) + 1))
}

fn slab_of(lattice: Lattice, key: Key) -> Int {
  depth = max(keys.coordinate(key, 0) - lattice.origin[0], 0)
  min(depth >> lattice.spacing_bits, lattice.counts[0] - 1)
}

// Returns each speck's predicted place, and the slip that it would have if it landed there.
pub fn Winds.aimed(self, carry: Carry, specks: [Key], slips: [Offset]) -> Strip {
  claim is_aimed(result, @field, carry, specks, slips)

  var aimed = Strip { keys: copy specks, slips: copy slips }
  @aim(carry, specks, slips, edit aimed)
  aimed
}

// The same, into a strip that's reused.
pub simd fn Winds.aim(self, carry: Carry, specks: [Key], slips: [Offset], edit aimed: Strip) {
  require specks.size == slips.size
  claim never panics
  claim is_aimed(aimed, @field, carry, specks, slips)

  aimed.reuse(specks.size)
  bits = precision(@lattice)
  var cells = Cells {}, winds = [i32(0); 4 * block_size], first = 0
  while first < specks.size {
    invariant 0 <= first <= specks.size and aimed.keys.size == aimed.slips.size == specks.size
    invariant every at in 0..first {
      aimed.keys[at] == aim_of(@field, carry, specks[at], slips[at])
        and aimed.slips[at] == rest_of(@field, carry, specks[at], slips[at])
    }

    end = min(first + block_size, specks.size)
    (block, lags) = (specks[first..end], slips[first..end])
    locate(@lattice, block, edit cells)
    prove every at, key in block { cells.nodes[at] < @field.nodes.size } by {
      spot_is_inside(@lattice, key)
    }

    if @is_steep {
      blend_cells(@squares, cells, block.size, bits, true, edit winds)
    } else {
      blend_cells(@squares, cells, block.size, bits, false, edit winds)
    }

    prove every at, key in block {
      wind_in(winds, at) == wind_at(@squares, spot_of(@lattice, key), bits, @is_steep)
    }

    prove every at, key in block {
      stepped(key, lags[at], wind_in(winds, at), carry)
        == (aim_of(@field, carry, key, lags[at]), rest_of(@field, carry, key, lags[at]))
    } by {
      predicts_as_general(self, carry, key, lags[at])
    }

    take_steps(winds, carry, block, lags, edit aimed.keys[first..end], edit aimed.slips[first..end])
    first = end
  }
}

// Takes four specks at a time, and leaves four lanes for each in `winds`. Each blend halves the
// lanes that a speck needs: along z, then y, then x.
inline fn blend_cells(
  squares: [Row],
  cells: Cells,
  count: Size,
  bits: Int,
  is_steep: Bool,
  edit winds: [i32; 4 * block_size],
) {
  require count <= block_size, 0 <= bits <= weight_bits
  proved require every node in cells.nodes { node + 1 < squares.size }
  claim never panics
  claim every at in 0..count {
    wind_in(winds, at) == wind_at(squares, cells.spot(at), bits, is_steep)
  }

  for four in 0..(count + 3) / 4 {
    invariant every at in 0..4 * four {
      wind_in(winds, at) == wind_at(squares, cells.spot(at), bits, is_steep)
    }

    row = blend_four(squares, cells, four, bits, is_steep)
    for k in 0..16 { winds[16 * four + k] = row[k] }
  }
}

inline fn blend_four(squares: [Row], cells: Cells, four: Size, bits: Int, is_steep: Bool) -> Row {
  require four < block_size / 4, 0 <= bits <= weight_bits
  proved require every node in cells.nodes { node + 1 < squares.size }
  claim never panics
  claim every speck in 0..4 {
    wind_in(result, speck) == wind_at(squares, cells.spot(4 * four + speck), bits, is_steep)
  }

  at = 4 * four
  first = blend_pair(
    blend_face(squares, cells, at, bits, is_steep),
    blend_face(squares, cells, at + 1, bits, is_steep),
    cells,
    at,
    bits,
    is_steep,
  )
  second = blend_pair(
    blend_face(squares, cells, at + 2, bits, is_steep),
    blend_face(squares, cells, at + 3, bits, is_steep),
    cells,
    at + 2,
    bits,
    is_steep,
  )
  edges = [first, second]
  var row: Row = [0; 16]
  for k in 0..16 {
    invariant every done in 0..k {
      row[done] == blend(
        edges[done / 8][8 * (done / 4 % 2) + done % 4],
        edges[done / 8][8 * (done / 4 % 2) + done % 4 + 4],
        cells.x[at + done / 4],
        bits,
        is_steep,
      )
    }

    lane = 8 * (k / 4 % 2) + k % 4
    row[k] = blend(edges[k / 8][lane], edges[k / 8][lane + 4], cells.x[at + k / 4], bits, is_steep)
  }

  prove every k in 0..8 {
    first[k] == edge_at(squares, cells.spot(at), k, bits, is_steep)
      and first[8 + k] == edge_at(squares, cells.spot(at + 1), k, bits, is_steep)
      and second[k] == edge_at(squares, cells.spot(at + 2), k, bits, is_steep)
      and second[8 + k] == edge_at(squares, cells.spot(at + 3), k, bits, is_steep)
  }

  prove wind_in(row, 0) == wind_at(squares, cells.spot(at), bits, is_steep)
  prove wind_in(row, 1) == wind_at(squares, cells.spot(at + 1), bits, is_steep)
  prove wind_in(row, 2) == wind_at(squares, cells.spot(at + 2), bits, is_steep)
  prove wind_in(row, 3) == wind_at(squares, cells.spot(at + 3), bits, is_steep)
  row
}

inline fn blend_face(squares: [Row], cells: Cells, at: Size, bits: Int, is_steep: Bool) -> Row {
  require at < block_size, 0 <= bits <= weight_bits
  proved require cells.nodes[at] + 1 < squares.size
  claim every k in 0..16 {
    result[k] == face_at(squares, cells.spot(at), k, bits, is_steep)
  }

  node = Int(cells.nodes[at])
  (far, near, z) = (squares[node + 1], squares[node], cells.z[at])
  var face: Row = [0; 16]
  for k in 0..16 { face[k] = blend(near[k], far[k], z, bits, is_steep) }

  face
}

inline fn blend_pair(
  first: Row,
  second: Row,
  cells: Cells,
  at: Size,
  bits: Int,
  is_steep: Bool,
) -> Row {
  require at + 1 < block_size, 0 <= bits <= weight_bits
  claim every k in 0..8 {
    result[k] == blend(first[k], first[8 + k], cells.y[at], bits, is_steep)
      and result[8 + k] == blend(second[k], second[8 + k], cells.y[at + 1], bits, is_steep)
  }

  faces = [first, second]
  var edges: Row = [0; 16]
  for k in 0..16 {
    invariant every done in 0..k {
      edges[done] == blend(
        faces[done / 8][done % 8],
        faces[done / 8][8 + done % 8],
        cells.y[at + done / 8],
        bits,
        is_steep,
      )
    }

    edges[k] =
      blend(faces[k / 8][k % 8], faces[k / 8][8 + k % 8], cells.y[at + k / 8], bits, is_steep)
  }

  edges
}

// Winds.of has seen to it that nothing here wraps.
inline fn blend(near: i32, far: i32, weight: i32, bits: Int, is_steep: Bool) -> i32 {
  require 0 <= bits <= weight_bits

  gap = far -% near
  if not is_steep { return near +% ((gap *% weight) >> bits) }
  low_part = u32.wrap(gap) & ((u32(1) << bits) - 1)
  near +% (gap >> bits) *% weight +% i32.wrap((low_part *% u32.wrap(weight)) >> bits)
}

inline fn take_steps(
  winds: [i32; 4 * block_size],
  carry: Carry,
  specks: [Key],
  slips: [Offset],
  edit aims: [Key],
  edit rests: [Offset],
) {
  require specks.size <= block_size
  require slips.size == specks.size, aims.size == specks.size, rests.size == specks.size
  claim never panics
  claim every at, key in specks {
    (aims[at], rests[at]) == stepped(key, slips[at], wind_in(winds, at), carry)
  }

  for row in 0..specks.size / 16 {
    invariant every at in 0..16 * row {
      (aims[at], rests[at]) == stepped(specks[at], slips[at], wind_in(winds, at), carry)
    }

    var places = [Key(0); 16], lags = [Offset(0); 16], aimed = [Key(0); 16], left = [Offset(0); 16]
    (x, y, z) = (speeds_of(winds, row, 0), speeds_of(winds, row, 1), speeds_of(winds, row, 2))
    for k in 0..16 {
      invariant every done in 0..k {
        places[done] == specks[16 * row + done] and lags[done] == slips[16 * row + done]
      }

      (places[k], lags[k]) = (specks[16 * row + k], slips[16 * row + k])
    }

    for k in 0..16 {
      (aimed[k], left[k]) = stepped(places[k], lags[k], [x[k], y[k], z[k]], carry)
    }

    for k in 0..16 {
      (aims[16 * row + k], rests[16 * row + k]) = (aimed[k], left[k])
    }
  }

  for at in specks.size / 16 * 16..specks.size {
    wind = [winds[4 * at], winds[4 * at + 1], winds[4 * at + 2]]
    (aims[at], rests[at]) = stepped(specks[at], slips[at], wind, carry)
  }
}

inline fn speeds_of(winds: [i32; 4 * block_size], row: Size, axis: keys.Axis) -> Row {
  require row < block_size / 16
  claim every k in 0..16 { result[k] == winds[64 * row + 4 * k + axis] }

  var speeds: Row = [0; 16]
  for k in 0..16 { speeds[k] = winds[64 * row + 4 * k + axis] }
  speeds
}

inline fn stepped(key: Key, slip: Offset, wind: [i32; 3], carry: Carry) -> (Key, Offset) {
  steps = per_axis(axis => {
    speed = wind[axis] +% ((i32(keys.component(slip, axis)) * i32(carry)) >> carry_bits)
    (speed +% (1 << (fine_bits - 1))) >> fine_bits
  })

  step = keys.offset(steps[0], steps[1], steps[2])
  (key +% step, landed(0 -% keys.offset(wind[0], wind[1], wind[2]), step))
}

// The slip of a speck that lands this much farther on.
pub inline fn landed(slip: Offset, farther: Offset) -> Offset { slip +% (farther <<% fine_bits) }

pub inline fn is_tame(slip: Offset) -> Bool { keys.excess(slip, keys.diagonal(max_slip)) == 0 }
