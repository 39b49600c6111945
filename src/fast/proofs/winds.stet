// Why the vectors' predictions are exactly the general unpacker's.
part of winds

spec fn is_near_keys(lattice: Lattice) -> Bool {
  lattice.spacing_bits <= max_spacing_bits and lattice.size() <= max_nodes and every axis in 0..3 {
    -max_extent <= lattice.origin[axis] <= max_extent
      and (lattice.counts[axis] - 1) << lattice.spacing_bits <= max_extent
  }
}

spec fn is_no_faster(field: Field, fastest: Int) -> Bool {
  0 <= fastest and every velocity in field.nodes {
    every speed in velocity { -fastest <= speed <= fastest }
  }
}

spec fn is_square(square: Row, field: Field, node: Int) -> Bool {
  y_step = field.lattice.counts[2]
  x_step = y_step * field.lattice.counts[1]
  every axis in 0..3 {
    square[axis] == field.speed(node, axis)
      and square[4 + axis] == field.speed(node + x_step, axis)
      and square[8 + axis] == field.speed(node + y_step, axis)
      and square[12 + axis] == field.speed(node + x_step + y_step, axis)
  }
}

// One speck's part of a Cells.
data Spot { node: u32, x: i32, y: i32, z: i32 }

spec fn Cells.spot(self, at: Int) -> Spot {
  if not 0 <= at < block_size { return Spot { node: 0, x: 0, y: 0, z: 0 } }
  Spot { node: @nodes[at], x: @x[at], y: @y[at], z: @z[at] }
}

// How far into the lattice a key is.
spec fn depth_of(lattice: Lattice, key: Key, axis: keys.Axis) -> Int {
  min(
    max(keys.coordinate(key, axis) - lattice.origin[axis], 0),
    (lattice.counts[axis] - 1) << lattice.spacing_bits,
  )
}

// This is in the general code's terms.
spec fn spot_of(lattice: Lattice, key: Key) -> Spot {
  opaque

  point = keys.position(key)
  (x, y, z) = (lattice.span(point, 0), lattice.span(point, 1), lattice.span(point, 2))
  unused = weight_bits - precision(lattice)
  Spot {
    node: u32.wrap((x.index * lattice.counts[1] + y.index) * lattice.counts[2] + z.index),
    x: i32.wrap(x.weight >> unused),
    y: i32.wrap(y.weight >> unused),
    z: i32.wrap(z.weight >> unused),
  }
}

proof fn span_is_found(lattice: Lattice, key: Key, axis: keys.Axis) {
  require is_near_keys(lattice)

  spec span = lattice.span(keys.position(key), axis)
  spec depth = depth_of(lattice, key, axis)
  spec shift = lattice.spacing_bits
  spec weight = (i32.wrap(depth) & ((i32(1) << shift) - 1)) >> (shift - precision(lattice))
  claim 0 <= depth <= max_extent and span.index == depth >> shift
  claim span.weight == Int(weight) << (weight_bits - precision(lattice))
  claim span.weight >> (weight_bits - precision(lattice)) == weight
    and 0 <= weight < 1 << precision(lattice)

  prove keys.position(key)[axis] == keys.coordinate(key, axis)
}

proof fn spot_is_found(lattice: Lattice, key: Key, x: i32, y: i32, z: i32) {
  require is_near_keys(lattice)
  require x == depth_of(lattice, key, 0),
    y == depth_of(lattice, key, 1),
    z == depth_of(lattice, key, 2)

  spec shift = lattice.spacing_bits
  spec inside = (i32(1) << shift) - 1
  spec dropped = shift - precision(lattice)
  claim spot_of(lattice, key) == Spot {
    node: u32.wrap(
      ((x >> shift) *% i32.wrap(lattice.counts[1]) +% (y >> shift)) *% i32.wrap(lattice.counts[2])
        +% (z >> shift)
    ),
    x: (x & inside) >> dropped,
    y: (y & inside) >> dropped,
    z: (z & inside) >> dropped,
  }

  span_is_found(lattice, key, 0)
  span_is_found(lattice, key, 1)
  span_is_found(lattice, key, 2)
  node_fits(lattice, x >> shift, y >> shift, z >> shift)
}

proof fn node_fits(lattice: Lattice, x: i32, y: i32, z: i32) {
  require lattice.size() <= max_nodes, lattice.has([Int(x), Int(y), Int(z)])
  claim (x *% i32.wrap(lattice.counts[1]) +% y) *% i32.wrap(lattice.counts[2]) +% z
    == (x * lattice.counts[1] + y) * lattice.counts[2] + z
}

proof fn spot_is_inside(lattice: Lattice, key: Key) {
  require is_near_keys(lattice)

  spec point = keys.position(key)
  claim spot_of(lattice, key).node == lattice.cell(point).node < lattice.size()
}

spec fn mixed(near: i32, far: i32, weight: i32, bits: Int, is_steep: Bool) -> i32 {
  if 0 <= bits <= weight_bits { blend(near, far, weight, bits, is_steep) } else { 0 }
}

spec fn face_at(squares: [Row], spot: Spot, k: Int, bits: Int, is_steep: Bool) -> i32 {
  if spot.node + 1 >= squares.size or not 0 <= k < 16 { return 0 }
  mixed(squares[spot.node][k], squares[spot.node + 1][k], spot.z, bits, is_steep)
}

spec fn edge_at(squares: [Row], spot: Spot, k: Int, bits: Int, is_steep: Bool) -> i32 {
  mixed(
    face_at(squares, spot, k, bits, is_steep),
    face_at(squares, spot, 8 + k, bits, is_steep),
    spot.y,
    bits,
    is_steep,
  )
}

spec fn lane_at(squares: [Row], spot: Spot, k: Int, bits: Int, is_steep: Bool) -> i32 {
  mixed(
    edge_at(squares, spot, k, bits, is_steep),
    edge_at(squares, spot, 4 + k, bits, is_steep),
    spot.x,
    bits,
    is_steep,
  )
}

spec fn wind_at(squares: [Row], spot: Spot, bits: Int, is_steep: Bool) -> [i32; 3] {
  [
    lane_at(squares, spot, 0, bits, is_steep),
    lane_at(squares, spot, 1, bits, is_steep),
    lane_at(squares, spot, 2, bits, is_steep),
  ]
}

spec fn wind_in(winds: [i32], at: Int) -> [i32; 3] {
  if 0 <= at and 4 * at + 2 < winds.size {
    [winds[4 * at], winds[4 * at + 1], winds[4 * at + 2]]
  } else {
    [0; 3]
  }
}

proof fn gentle_blend(near: i32, far: i32, weight: i32, bits: Int) {
  require 0 <= bits <= weight_bits,
    0 <= weight < 1 << bits,
    -max_speed <= near <= max_speed,
    -max_speed <= far <= max_speed
  require -(1 << 31) < (Int(far) - near) << bits < 1 << 31
  claim blend(near, far, weight, bits, false) == near + (((Int(far) - near) * weight) >> bits)
}

proof fn steep_blend(near: i32, far: i32, weight: i32, bits: Int) {
  require 0 <= bits <= weight_bits,
    0 <= weight < 1 << bits,
    -max_speed <= near <= max_speed,
    -max_speed <= far <= max_speed
  claim blend(near, far, weight, bits, true) == near + (((Int(far) - near) * weight) >> bits)

  gap = far -% near
  (high, low) = (gap >> bits, u32.wrap(gap) & ((u32(1) << bits) - 1))
  prove gap == (Int(high) << bits) + low and low < 1 << bits
  prove 0 <= low * weight < 1 << 32 and (Int(low) * weight) >> bits <= weight < 1 << weight_bits

  prove -(1 << 26) < high * weight < 1 << 26
  prove (Int(gap) * weight) >> bits == high * weight + ((Int(low) * weight) >> bits)
}

proof fn blend_is_exact(winds: Winds, near: i32, far: i32, weight: i32) {
  spec bits = precision(winds.lattice)

  require 0 <= weight < 1 << bits,
    -winds.fastest <= near <= winds.fastest,
    -winds.fastest <= far <= winds.fastest

  claim Int(weight) << (weight_bits - bits) < 1 << weight_bits
  claim mixed(near, far, weight, bits, winds.is_steep)
    == flow.between(near, far, Int(weight) << (weight_bits - bits))

  prove Int(weight) << (weight_bits - bits) < 1 << weight_bits by { cases bits }
  if winds.is_steep {
    steep_blend(near, far, weight, bits)
  } else {
    gentle_blend(near, far, weight, bits)
  }

  prove ((Int(far) - near) * weight) >> bits
    == ((Int(far) - near) * (Int(weight) << (weight_bits - bits))) >> weight_bits
}

proof fn lane_is_general(winds: Winds, key: Key, axis: keys.Axis) {
  spec bits = precision(winds.lattice)
  spec lane = lane_at(winds.squares, spot_of(winds.lattice, key), axis, bits, winds.is_steep)
  claim lane == winds.field.at(keys.position(key))[axis] and -max_speed <= lane <= max_speed

  (lattice, squares, is_steep) = (winds.lattice, winds.squares, winds.is_steep)
  spot = spot_of(lattice, key)
  cell = lattice.cell(keys.position(key))
  spot_is_inside(lattice, key)
  span_is_found(lattice, key, 0)
  span_is_found(lattice, key, 1)
  span_is_found(lattice, key, 2)
  prove cell.weights[0] == Int(spot.x) << (weight_bits - bits)
  prove cell.weights[1] == Int(spot.y) << (weight_bits - bits)
  prove cell.weights[2] == Int(spot.z) << (weight_bits - bits)
  (near, far) = (squares[spot.node], squares[spot.node + 1])
  prove is_square(near, winds.field, spot.node) and is_square(far, winds.field, spot.node + 1)
  blend_is_exact(winds, near[axis], far[axis], spot.z)
  blend_is_exact(winds, near[4 + axis], far[4 + axis], spot.z)
  blend_is_exact(winds, near[8 + axis], far[8 + axis], spot.z)
  blend_is_exact(winds, near[12 + axis], far[12 + axis], spot.z)
  blend_is_exact(
    winds,
    face_at(squares, spot, axis, bits, is_steep),
    face_at(squares, spot, 8 + axis, bits, is_steep),
    spot.y,
  )
  blend_is_exact(
    winds,
    face_at(squares, spot, 4 + axis, bits, is_steep),
    face_at(squares, spot, 12 + axis, bits, is_steep),
    spot.y,
  )
  blend_is_exact(
    winds,
    edge_at(squares, spot, axis, bits, is_steep),
    edge_at(squares, spot, 4 + axis, bits, is_steep),
    spot.x,
  )
  flow.any_far_side_will_do(winds.field, keys.position(key), axis)
}

proof fn predicts_as_general(winds: Winds, carry: Carry, key: Key, slip: Offset) {
  spec wind =
    wind_at(winds.squares, spot_of(winds.lattice, key), precision(winds.lattice), winds.is_steep)
  claim stepped(key, slip, wind, carry)
    == (aim_of(winds.field, carry, key, slip), rest_of(winds.field, carry, key, slip))

  lane_is_general(winds, key, 0)
  lane_is_general(winds, key, 1)
  lane_is_general(winds, key, 2)
  steps_as_general(key, slip, wind, winds.field.at(keys.position(key)), carry)
}

proof fn steps_as_general(key: Key, slip: Offset, wind: [i32; 3], general: Velocity, carry: Carry) {
  require every axis in 0..3 {
    wind[axis] == general[axis] and -max_speed <= wind[axis] <= max_speed
  }

  spec step = keys.offset_of(unpacker.expected_step(general, velocity_of(slip), carry))
  claim stepped(key, slip, wind, carry)
    == (key +% step, landed(0 -% keys.offset(general[0], general[1], general[2]), step))
}

pub proof fn tame_is_within(slip: Offset) {
  claim if is_tame(slip) { keys.is_within(keys.displacement(slip), max_slip) } by bits
}

proof fn landed_is_sum(wind: Vector, step: Vector, error: Vector) {
  require keys.is_within(wind, 1 << 24),
    keys.is_within(step, 1 << 20),
    keys.is_within(error, 1 << 20)
  claim landed(landed(0 -% keys.offset_of(wind), keys.offset_of(step)), keys.offset_of(error))
    == keys.offset(
      256 * (step[0] + error[0]) - wind[0],
      256 * (step[1] + error[1]) - wind[1],
      256 * (step[2] + error[2]) - wind[2],
    )
}

proof fn step_is_small(wind: Velocity, slip: Velocity, carry: Carry, axis: keys.Axis) {
  require -max_speed <= wind[axis] <= max_speed, -max_slip <= slip[axis] <= max_slip

  spec step = unpacker.expected_step(wind, slip, carry)[axis]
  claim -40_000 <= step <= 40_000 and -max_slip - 256 <= 256 * step - wind[axis] <= max_slip + 256
}

proof fn key_moves(from: Vector, step: Vector) {
  require keys.is_within(from, 1 << 30), keys.is_within(step, 1 << 30)

  spec to = keys.key_at([from[0] + step[0], from[1] + step[1], from[2] + step[2]])
  claim keys.key_at(from) +% keys.offset_of(step) == to
    and to -% keys.key_at(from) == keys.offset_of(step)
}

// One sum moves a speck just as the general unpacker does, and another gives its slip.
pub proof fn lands_as_general(winds: Winds, carry: Carry, speck: Speck, error: Offset) {
  require is_fit(speck), keys.is_offset(error, max_error)

  spec next = Speck {
    key: aim_of(winds.field, carry, speck.key, speck.slip) +% error,
    slip: landed(rest_of(winds.field, carry, speck.key, speck.slip), error),
  }

  claim widened(next)
    == memory.landing(widened(speck), winds.field, carry, keys.displacement(error))
  claim if keys.is_in_range(next.key) and is_tame(next.slip) { is_fit(next) }

  (from, off, lag) = (keys.position(speck.key), keys.displacement(error), velocity_of(speck.slip))
  wind = winds.field.at(from)
  step = unpacker.expected_step(wind, lag, carry)
  prove every axis in 0..3 { -max_speed <= wind[axis] <= max_speed } by {
    lane_is_general(winds, speck.key, axis)
  }

  step_is_small(wind, lag, carry, 0)
  step_is_small(wind, lag, carry, 1)
  step_is_small(wind, lag, carry, 2)
  aim: Vector = [from[0] + step[0], from[1] + step[1], from[2] + step[2]]
  to: Vector = [aim[0] + off[0], aim[1] + off[1], aim[2] + off[2]]
  slip: Vector = [
    256 * (step[0] + off[0]) - wind[0],
    256 * (step[1] + off[1]) - wind[1],
    256 * (step[2] + off[2]) - wind[2],
  ]
  key_moves(from, step)
  key_moves(aim, off)
  landed_is_sum([wind[0], wind[1], wind[2]], step, off)
  prove next.key == keys.key_at(to)
  prove next.slip == keys.offset_of(slip)
  keys.offset_reads_back(to)
  keys.offset_reads_back(slip)
  tame_is_within(next.slip)
  prove velocity_of(next.slip) == flow.slip(space.minus(to, from), wind)
}
