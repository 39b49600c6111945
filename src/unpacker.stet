// Turns each frame's bytes back into its positions. The packer makes its predictions here too.
import parallel
import ./delta { Carry, Delta, Motion }
import ./flow { Field, Velocity }
import ./lists
import ./space { Frame, Vector, per_axis }

// All that's remembered between frames. Of the frame before this one, only the slips are left.
pub type Unpacker {
  pub readonly frame: Frame,
  pub readonly field: Field,
  // How much faster than the field each speck went to get here. An arrival's slip is zero.
  pub readonly slips: List<Velocity>,
  pub readonly carry: Carry,
}
  claim @slips.size == @frame.specks.size

pub fn Unpacker.new() -> Unpacker {
  Unpacker { frame: Frame { axes: 2, specks: [] }, field: Field.still(), slips: [], carry: 0 }
}

pub fn Unpacker.resume(
  take frame: Frame,
  take field: Field,
  take slips: List<Velocity>,
  carry: Carry,
) -> Unpacker {
  require slips.size == frame.specks.size

  Unpacker { frame, field, slips, carry }
}

// The field's velocity at each speck.
pub fn Unpacker.winds(self, field: Field) -> List<Velocity> {
  parallel.map(@frame.specks, speck => field.at(speck))
}

// Where a speck is expected in the next frame.
pub fn Unpacker.predict(self, source: Size, wind: Velocity, carry: Carry) -> Vector {
  space.plus(@frame.specks[source], expected_step(wind, @slips[source], carry))
}

// A speck's wind and a share of its slip, to the nearest unit.
pub inline fn expected_step(wind: Velocity, slip: Velocity, carry: Carry) -> Vector {
  half = 1 << (flow.fine_bits - 1)
  per_axis(
    axis => (wind[axis] + ((slip[axis] * carry) >> delta.carry_bits) + half) >> flow.fine_bits
  )
}

// Moves on to the frame that these bytes hold. A frame with no motion leaves the field as it was.
pub fn Unpacker.advance(edit self, bytes: [u8]) {
  claim never panics

  change = Delta.read(bytes, @frame.specks.size)
  var specks = List<Vector>(), slips = List<Velocity>()
  if change.motion is some(motion) {
    @field = @field.updated(motion.update)
    @carry = motion.carry
    (specks, slips) = @moved(motion)
  }

  specks.extend(change.arrivals)
  slips.grow_by(change.arrivals.size, [0; 3])
  order = space.standard_order(specks)
  @frame = Frame { axes: change.axes, specks: order.map(index => specks[index]) }
  @slips = order.map(index => slips[index])
}

// Returns the new positions and slips of the specks that don't depart.
fn Unpacker.moved(self, motion: Motion) -> (List<Vector>, List<Velocity>) {
  proved require motion.covers(@frame.specks.size)
  claim never panics
  claim result.0.size == result.1.size

  var specks = List<Vector>(), slips = List<Velocity>(), departed = 0
  for source, wind in @winds(@field) {
    invariant 0 <= departed <= motion.departures.size
      and specks.size == slips.size == source - departed
    invariant departed == motion.departures.size or motion.departures[departed] >= source

    proof if departed < motion.departures.size {
      lists.room_is_left(motion.departures, @frame.specks.size, departed)
    }

    if motion.departures.get(departed) == source {
      departed += 1
    } else {
      position = space.plus(@predict(source, wind, motion.carry), motion.errors[specks.size])
      specks.push(position)
      slips.push(flow.slip(space.minus(position, @frame.specks[source]), wind))
    }
  }

  (specks, slips)
}
