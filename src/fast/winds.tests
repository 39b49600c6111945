import random
import /src/flow { Velocity }
import /src/space { Frame, Vector }
import /src/unpacker { Unpacker }

// Half of these are at one end of the range or the other.
fn any_vector(edit rng: random.Rng, limit: Int) -> Vector {
  per_axis(_ => if rng.chance(0.5) {
    rng.between(-limit, limit)
  } else {
    limit * (2 * rng.below(2) - 1)
  })
}

fn any_velocity(edit rng: random.Rng, limit: Int) -> Velocity {
  [x, y, z] = any_vector(edit rng, limit)
  [x, y, z]
}

fn offset_of(slip: Velocity) -> Offset { keys.offset(slip[0], slip[1], slip[2]) }

test "predictions and slips are those of the general unpacker" (seed: u32, carry: Carry) {
  var rng = random.new(seed)
  spacing_bits = rng.between(0, 21)
  reach = min(2 << spacing_bits, keys.max_coordinate)
  lattice = Lattice {
    origin: any_vector(edit rng, reach),
    spacing_bits,
    counts: per_axis(_ => rng.between(1, 3)),
  }

  // The second is the most that a field can have without being steep.
  top_speed = each(max_speed, min((1 << (30 - precision(lattice))) - 1, max_speed))
  field = Field {
    lattice,
    nodes: List.filled_by(lattice.size(), _ => any_velocity(edit rng, top_speed)),
  }

  specks = List.filled_by(rng.below(300), _ => any_vector(edit rng, reach))
  slips = List.filled_by(specks.size, _ => any_velocity(edit rng, max_slip))
  plain = Unpacker.resume(Frame { axes: 3, specks }, field, slips, carry)

  aimed =
    (try Winds.of(field)).aimed(carry, try keys.keys_of(specks), slips.map(slip => offset_of(slip)))
  for source, wind in plain.winds(field) {
    predicted = plain.predict(source, wind, carry)
    expect keys.position(aimed.keys[source]) == predicted

    error = any_vector(edit rng, max_error)
    slip = flow.slip(space.minus(space.plus(predicted, error), specks[source]), wind)
    expect keys.displacement(landed(aimed.slips[source], keys.offset(error[0], error[1], error[2])))
      == [slip[0], slip[1], slip[2]]
    expect is_tame(offset_of(slip)) == slip.all(speed => speed.abs() <= max_slip)
  }
}

test "a field that's too fast or too wide is left to the general code" {
  var field = Field.still()
  match each(0..4) {
    0 => field.nodes[0][1] = -max_speed - 1
    1 => field.lattice.origin[2] = Int.min_value()
    2 => field.lattice.spacing_bits = 63
    else => field = field.resampled(Lattice { origin: [0; 3], spacing_bits: 22, counts: [1, 3, 1] })
  }

  expect Winds.of(field) is none
}
