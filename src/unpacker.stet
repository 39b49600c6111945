// Turns each frame's bytes back into its positions. The packer makes its predictions here too.
import arrays
import ./delta { Carry, Delta, Motion }
import ./flow { Field, Velocity }
import ./space { Frame, Vector }

// All that's remembered between frames. Of the frame before this one, only the slips are left.
pub type Unpacker {
  pub readonly frame: Frame,
  pub readonly field: Field,
  // How much faster than the field each speck went to get here. An arrival's slip is zero.
  pub readonly slips: List<Velocity>,
  pub readonly carry: Carry,
}

pub fn Unpacker.new() -> Unpacker {
  Unpacker { frame: Frame { axes: 2, specks: [] }, field: Field.still(), slips: [], carry: 0 }
}

// How fast each speck is expected to go.
pub fn Unpacker.velocities(self, field: Field, carry: Carry) -> List<Velocity> {
  List.filled_by(@frame.specks.size, source => {
    with_slip(field.at(@frame.specks[source]), @slips[source], carry)
  })
}

fn with_slip(wind: Velocity, slip: Velocity, carry: Carry) -> Velocity {
  arrays.filled_by(axis => flow.saturated(wind[axis] + ((slip[axis] * carry) >> delta.carry_bits)))
}

// Where each speck would be in the next frame, to the nearest unit.
pub fn Unpacker.places_after(self, velocities: [Velocity]) -> List<Vector> {
  List.filled_by(
    @frame.specks.size,
    source => place_after(@frame.specks[source], velocities[source]),
  )
}

fn place_after(speck: Vector, velocity: Velocity) -> Vector {
  half = 1 << (flow.fine_bits - 1)
  space.plus(speck, arrays.map(velocity, speed => (speed + half) >> flow.fine_bits))
}

// Moves on to the frame that these bytes hold. A frame with no motion leaves the field as it was.
pub fn Unpacker.advance(edit self, bytes: [u8]) {
  change = Delta.read(bytes, @frame.specks.size)
  var specks = List<Vector>(), slips = List<Velocity>()
  if change.motion is some(motion) {
    @field = @field.updated(motion.update)
    @carry = motion.carry
    (specks, slips) = @moved(motion)
  }

  specks.extend(change.arrivals)
  slips.grow_by(change.arrivals.size, [0; 3])
  order = space.standard_order(specks)
  @frame = Frame { axes: change.axes, specks: order.map(index => specks[index]) }
  @slips = order.map(index => slips[index])
}

// Returns the new positions and slips of the specks that don't depart.
fn Unpacker.moved(self, motion: Motion) -> (List<Vector>, List<Velocity>) {
  var specks = List<Vector>(), slips = List<Velocity>(), departed = 0
  for source, speck in @frame.specks {
    if motion.departures.get(departed) == source {
      departed += 1
      continue
    }

    wind = @field.at(speck)
    predicted = place_after(speck, with_slip(wind, @slips[source], motion.carry))
    position = space.plus(predicted, motion.errors[specks.size])
    specks.push(position)
    slips.push(slip_of(space.minus(position, speck), wind))
  }

  (specks, slips)
}

fn slip_of(displacement: Vector, wind: Velocity) -> Velocity {
  arrays.filled_by(
    axis => flow.saturated(i128(displacement[axis]) * (1 << flow.fine_bits) - wind[axis])
  )
}
