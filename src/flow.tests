// Nodes 16 apart, from (-16, 0, 32) to (16, 16, 48), in a flow that changes evenly.
fn even_flow(point: Vector) -> Velocity {
  [16 * point[1], -32 * point[0], 16 * (point[0] + point[2])]
}

fn even_field() -> Field {
  lattice = Lattice { origin: [-16, 0, 32], spacing_bits: 4, counts: [3, 2, 2] }
  Field { lattice, nodes: List.filled_by(12, node => even_flow(lattice.position(node))) }
}

test "an even flow is exact between nodes, and keeps its edge's value outside" (
  x: i8,
  y: i8,
  z: i8,
) {
  expect even_field().at([x, y, z])
    == even_flow([Int(x).clamp(-16, 16), Int(y).clamp(0, 16), Int(z).clamp(32, 48)])
}

test "a finer lattice keeps the flow, and an update moves just its own node" {
  lattice = Lattice { origin: [-16, 0, 32], spacing_bits: 3, counts: [5, 3, 3] }
  var steps: List<Vector> = List.filled(45, [0; 3])
  steps[lattice.node([1, 1, 1])] = [3, 0, Int.min_value()]
  field = even_field().updated(Update { lattice, step_bits: 2, steps })
  expect field.at([-8, 8, 40]) == [16 * 8 + 12, -32 * -8, -max_speed]
  expect field.at([5, 3, 41]) == even_flow([5, 3, 41])
}

test "an update reads back" (origin: Vector, spacing_bits: Width, step_bits: Width, step: Vector) {
  lattice = Lattice { origin, spacing_bits, counts: [1, 2, 1] }
  update = Update { lattice, step_bits, steps: [step, [1, 2, 3]] }
  var writer = Writer()
  update.write(3, edit writer)
  bytes = writer.finish()
  var reader = Reader(bytes)
  expect Update.read(edit reader, 3) == update
}

test "resampling on the same lattice gives the field's value at each node" (
  origin: Vector,
  spacing_bits: Width,
) {
  near_the_end = [0, Int.max_value() - each(0, 1 << 40), 0]
  lattice = Lattice { origin: each(origin, near_the_end), spacing_bits, counts: [3, 2, 2] }
  field = Field { lattice, nodes: even_field().nodes }
  expect field.resampled(lattice).nodes
    == List.filled_by(12, node => field.at(lattice.position(node)))
}
