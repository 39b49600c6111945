// What is blended from a cell of the lattice.
part of flow

pub spec fn Lattice.has(self, indexes: Vector) -> Bool {
  0 <= indexes[0] < @counts[0] and 0 <= indexes[1] < @counts[1] and 0 <= indexes[2] < @counts[2]
}

pub spec fn Field.speed(self, node: Int, axis: Int) -> Speed {
  if 0 <= node < @nodes.size and 0 <= axis < 3 { @nodes[node][axis] } else { 0 }
}

pub spec fn Field.edge_speed(self, node: Int, axis: Int, weight: Weight) -> Speed {
  between(@speed(node, axis), @speed(node + 1, axis), weight)
}

pub spec fn Field.face_speed(self, node: Int, axis: Int, weights: [Weight; 3]) -> Speed {
  between(
    @edge_speed(node, axis, weights[2]),
    @edge_speed(node + @lattice.counts[2], axis, weights[2]),
    weights[1],
  )
}

// Where a side has no weight, it makes no difference which nodes are taken for it.
pub proof fn any_far_side_will_do(field: Field, point: Vector, axis: Int) {
  require 0 <= axis < 3

  spec cell = field.lattice.cell(point)
  spec x_step = field.lattice.counts[2] * field.lattice.counts[1]
  claim field.at(point)[axis] == between(
    field.face_speed(cell.node, axis, cell.weights),
    field.face_speed(cell.node + x_step, axis, cell.weights),
    cell.weights[0],
  )

  face_is_blended(field, cell, cell.node, axis)
  face_is_blended(field, cell, cell.node + cell.steps[0], axis)
}

proof fn face_is_blended(field: Field, cell: Cell, node: Int, axis: Int) {
  require 0 <= axis < 3, 0 <= node, node + cell.steps[1] + cell.steps[2] < field.nodes.size
  require cell.steps[1] == if cell.weights[1] > 0 { field.lattice.counts[2] } else { 0 }
  require cell.steps[2] == if cell.weights[2] > 0 { 1 } else { 0 }
  claim field.on_face(cell, node)[axis] == field.face_speed(node, axis, cell.weights)

  prove field.on_edge(cell, node)[axis] == field.edge_speed(node, axis, cell.weights[2])
}
