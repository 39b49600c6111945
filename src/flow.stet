// The coarse velocity field: a velocity at each node of a lattice, blended in between.
//
// The unpacker has to predict exactly what the packer did, so this is all in whole numbers.
part proofs/flow

import ./codes { Malformed, Reader, Width, Writer }
import ./lists { VectorCode }
import ./space { Axes, Vector, map_axes, per_axis }

// Speeds are in 256ths of a unit for each frame.
pub const fine_bits = 8
pub const weight_bits = 16

const max_speed = 1 << 44

pub type Speed = Int where -max_speed <= it <= max_speed
pub type Velocity = [Speed; 3]

// Speeds saturate, by the format's definition. That can make a prediction worse, but loses nothing.
fn saturated(speed: i128) -> Speed { Int(speed.clamp(-max_speed, max_speed)) }

// How much faster than the wind a speck went. This saturates too.
pub fn slip(displacement: Vector, wind: Velocity) -> Velocity {
  per_axis(axis => {
    speed = displacement[axis].clamp(-max_speed, max_speed) * (1 << fine_bits)
    (speed - wind[axis]).clamp(-max_speed, max_speed)
  })
}

const max_nodes = 1 << 40

type NodeCount = Int where 1 <= it <= max_nodes
type Weight = Int where 0 <= it < 1 << weight_bits

// Nodes are 2^spacing_bits apart, and are numbered in the standard order.
pub data Lattice { origin: Vector, spacing_bits: Width, counts: [NodeCount; 3] }
  where i128(counts[0]) * counts[1] <= max_nodes
    and i128(counts[0] * counts[1]) * counts[2] <= max_nodes

// Where a point is along one axis: past the node at `index`, by `weight` of the way to the next.
pub data Span { index: Int, weight: Weight }

pub fn Lattice.size(self) -> Int {
  claim result == @counts[0] * @counts[1] * @counts[2] and 1 <= result <= max_nodes

  @counts[0] * @counts[1] * @counts[2]
}

fn Lattice.node(self, indexes: Vector) -> Int {
  (indexes[0] * @counts[1] + indexes[1]) * @counts[2] + indexes[2]
}

fn Lattice.indexes(self, node: Int) -> Vector {
  [node / @counts[2] / @counts[1], node / @counts[2] % @counts[1], node % @counts[2]]
}

pub fn Lattice.position(self, node: Int) -> Vector {
  space.plus(@origin, map_axes(@indexes(node), index => index <<% @spacing_bits))
}

// Whether it runs past the end of Int's range, so that some nodes aren't at their own positions.
fn Lattice.wraps(self) -> Bool {
  [0, 1, 2].any(axis => {
    @counts[axis] - 1 > space.distance_up(@origin[axis], Int.max_value()) >> @spacing_bits
  })
}

// A point outside the lattice counts as being on its edge.
pub fn Lattice.span(self, point: Vector, axis: Int) -> Span {
  require 0 <= axis < 3
  claim 0 <= result.index < @counts[axis]
  claim result.weight == 0 or result.index + 1 < @counts[axis]

  if point[axis] <= @origin[axis] { return Span { index: 0, weight: 0 } }
  offset = space.distance_up(@origin[axis], point[axis])
  index = offset >> @spacing_bits
  if index >= @counts[axis] - 1 { return Span { index: @counts[axis] - 1, weight: 0 } }

  // Shifting all the way up drops the index, and leaves the fraction at the top of the word.
  fraction = (offset <<% (63 - @spacing_bits)) <<% 1
  Span { index: Int(index), weight: Int(fraction >> (64 - weight_bits)) }
}

pub fn Lattice.nearest_node(self, point: Vector) -> Int {
  @node(per_axis(axis => {
    span = @span(point, axis)
    span.index + (span.weight >> (weight_bits - 1))
  }))
}

// How far each corner of a cell is from its first, in node numbers.
pub fn Lattice.corner_steps(self) -> List<Int> {
  List.filled_by(8, corner => @node([corner / 4, corner / 2 % 2, corner % 2]))
}

// The nodes that are one step away along an axis.
pub fn Lattice.neighbors(self, node: Int) -> List<Int> {
  var neighbors = List<Int>()
  for axis in 0..3 {
    for step in [-1, 1] {
      var indexes = @indexes(node)
      indexes[axis] += step
      if 0 <= indexes[axis] < @counts[axis] { neighbors.push(@node(indexes)) }
    }
  }

  neighbors
}

// The box of nodes around a point: its first node, and along each axis, the step in node numbers to
// its far side and the weight of that side.
pub data Cell { node: Int, steps: Vector, weights: [Weight; 3] }

pub inline fn Lattice.cell(self, point: Vector) -> Cell {
  claim never panics
  claim 0 <= result.node and every step in result.steps { step >= 0 }
  claim result.node + result.steps[0] + result.steps[1] + result.steps[2] < @size()

  (x, y, z) = (@span(point, 0), @span(point, 1), @span(point, 2))
  Cell {
    node: @node([x.index, y.index, z.index]),
    steps: [
      if x.weight > 0 { @counts[1] * @counts[2] } else { 0 },
      if y.weight > 0 { @counts[2] } else { 0 },
      Int(z.weight > 0),
    ],
    weights: [x.weight, y.weight, z.weight],
  }
}

// Calls `visit` with each corner, and its share in the blend. The shares add up to 1.
pub inline fn Cell.each_node(self, visit: fn(Int, F64)) {
  for corner in 0..8 {
    var node = @node, share = 1.0
    for axis in 0..3 {
      far_share = F64(@weights[axis]) / F64(1 << weight_bits)
      is_far = (corner >> axis) & 1 == 1
      if is_far { node += @steps[axis] }
      share *= if is_far { far_share } else { 1.0 - far_share }
    }

    visit(node, share)
  }
}

pub data Field { lattice: Lattice, nodes: List<Velocity> } where nodes.size == lattice.size()

pub fn Field.still() -> Field {
  Field { lattice: Lattice { origin: [0; 3], spacing_bits: 0, counts: [1; 3] }, nodes: [[0; 3]] }
}

pub inline fn Field.at(self, point: Vector) -> Velocity {
  claim never panics

  cell = @lattice.cell(point)
  blend(@on_face(cell, cell.node), @on_face(cell, cell.node + cell.steps[0]), cell.weights[0])
}

inline fn Field.on_face(self, cell: Cell, node: Int) -> Velocity {
  blend(@on_edge(cell, node), @on_edge(cell, node + cell.steps[1]), cell.weights[1])
}

inline fn Field.on_edge(self, cell: Cell, node: Int) -> Velocity {
  blend(@nodes[node], @nodes[node + cell.steps[2]], cell.weights[2])
}

inline fn blend(near: Velocity, far: Velocity, weight: Weight) -> Velocity {
  per_axis(axis => between(near[axis], far[axis], weight))
}

pub inline fn between(near: Speed, far: Speed, weight: Weight) -> Speed {
  claim never panics
  claim min(near, far) <= result <= max(near, far)

  near + (((far - near) * weight) >> weight_bits)
}

pub fn Field.nudge(edit self, node: Int, by: [F64; 3]) {
  for axis in 0..3 {
    edit speed = @nodes[node][axis]
    speed = (F64(speed) + by[axis]).round().to_int_clamped(-max_speed, max_speed)
  }
}

// The same flow on another lattice.
pub fn Field.resampled(self, lattice: Lattice) -> Field {
  claim never panics
  claim result.lattice == lattice

  if lattice == @lattice and not lattice.wraps() { return self }
  Field { lattice, nodes: List.filled_by(lattice.size(), node => @at(lattice.position(node))) }
}

// How the field changes for a frame. It's resampled, and each node moves by some steps of
// 2^step_bits. In a steady flow, nearly all of those are 0.
pub data Update { lattice: Lattice, step_bits: Width, steps: List<Vector> }
  where steps.size == lattice.size()

pub fn Field.updated(self, update: Update) -> Field {
  claim never panics

  var field = @resampled(update.lattice)
  step = i128(u64(1) << update.step_bits)
  for node, steps in update.steps {
    edit velocity = field.nodes[node]
    for axis in 0..3 {
      velocity[axis] = saturated(step * steps[axis] + velocity[axis])
    }
  }

  field
}

pub fn Update.write(self, axes: Axes, edit writer: Writer) {
  writer.gamma(u64(@lattice.spacing_bits))
  for axis in 0..3 {
    writer.signed(@lattice.origin[axis], 0)
    writer.gamma(u64(@lattice.counts[axis] - 1))
  }

  writer.gamma(u64(@step_bits))
  VectorCode.for_vectors(@steps, axes).write(@steps, edit writer)
}

pub fn Update.read(edit reader: Reader, axes: Axes) -> Update {
  claim never panics

  spacing_bits = reader.width()
  var origin: Vector = [0; 3], counts: [NodeCount; 3] = [1; 3]
  for axis in 0..3 {
    origin[axis] = reader.signed(0)
    counts[axis] = NodeCount.of(reader.count() + 1) else fail Malformed {}
  }

  area = NodeCount.of(i128(counts[0]) * counts[1]) else fail Malformed {}
  if i128(area) * counts[2] > max_nodes { fail Malformed {} }
  lattice = Lattice { origin, spacing_bits, counts }
  step_bits = reader.width()
  Update { lattice, step_bits, steps: lists.read_vectors(edit reader, lattice.size(), axes) }
}
