// Turns each frame's bytes back into its positions. The packer makes its predictions here too.
import parallel
import ./delta { Carry, Delta, Head, Motion }
import ./flow { Field, Velocity }
import ./lists
import ./memory { Memory, Speck, Step }
import ./space { Frame, Vector, per_axis }

// All that's remembered between frames. Of the frame before this one, only the slips are left.
pub type Unpacker {
  pub readonly frame: Frame,
  pub readonly field: Field,
  // How much faster than the field each speck went to get here. An arrival's slip is zero.
  pub readonly slips: List<Velocity>,
  pub readonly carry: Carry,
}
  claim @slips.size == @frame.specks.size

pub fn Unpacker.new() -> Unpacker {
  Unpacker { frame: Frame { axes: 2, specks: [] }, field: Field.still(), slips: [], carry: 0 }
}

pub fn Unpacker.resume(
  take frame: Frame,
  take field: Field,
  take slips: List<Velocity>,
  carry: Carry,
) -> Unpacker {
  require slips.size == frame.specks.size

  Unpacker { frame, field, slips, carry }
}

// The field's velocity at each speck.
pub fn Unpacker.winds(self, field: Field) -> List<Velocity> {
  parallel.map(@frame.specks, speck => field.at(speck))
}

// Where a speck is expected in the next frame.
pub fn Unpacker.predict(self, source: Size, wind: Velocity, carry: Carry) -> Vector {
  space.plus(@frame.specks[source], expected_step(wind, @slips[source], carry))
}

// A speck's wind and a share of its slip, to the nearest unit.
pub inline fn expected_step(wind: Velocity, slip: Velocity, carry: Carry) -> Vector {
  half = 1 << (flow.fine_bits - 1)
  per_axis(
    axis => (wind[axis] + ((slip[axis] * carry) >> delta.carry_bits) + half) >> flow.fine_bits
  )
}

pub spec fn specks_of(positions: [Vector], slips: [Velocity]) -> [Speck] {
  range_list(0, min(positions.size, slips.size))
    .map(at => Speck { position: positions[at], slip: slips[at] })
}

pub spec fn Unpacker.memory(self) -> Memory {
  Memory {
    axes: @frame.axes,
    field: @field,
    carry: @carry,
    specks: specks_of(@frame.specks, @slips),
  }
}

// Moves on to the frame that these bytes hold. A frame with no motion leaves the field as it was.
pub fn Unpacker.advance(edit self, bytes: [u8]) {
  claim never panics
  claim if succeeds { (old self).memory().unpacks_to(bytes, @memory()) }

  change = Delta.read(bytes, @frame.specks.size)
  spec (past, step) = (@memory(), change.step())
  var specks = List<Vector>(), slips = List<Velocity>()
  if change.motion is some(motion) {
    @field = @field.updated(motion.update)
    @carry = motion.carry
    (specks, slips) = @moved(motion, proof_only(past), proof_only(step))
  }

  spec moved = specks_of(specks, slips)
  specks.extend(change.arrivals)
  slips.grow_by(change.arrivals.size, [0; 3])
  spec unsorted = specks_of(specks, slips)
  prove unsorted == moved + step.arrivals
  prove unsorted == past.unsorted(step, @field) and unsorted.map(speck => speck.position) == specks
  order = space.standard_order(specks)
  proof memory.standard_order_sorts(unsorted, order)
  @frame = Frame { axes: change.axes, specks: order.map(index => specks[index]) }
  @slips = order.map(index => slips[index])
  prove specks_of(@frame.specks, @slips) == order.map(index => unsorted[index])
}

// Returns the new positions and slips of the specks that don't depart.
fn Unpacker.moved(
  self,
  motion: Motion,
  past: ProofOnly<Memory>,
  step: ProofOnly<Step>,
) -> (List<Vector>, List<Velocity>) {
  proved require motion.covers(@frame.specks.size), past.specks == @memory().specks
  proved require step.departures == motion.departures,
    step.errors == motion.errors.map(error => memory.Error { by: error }),
    step.predictor?.carry == motion.carry
  claim never panics
  claim result.0.size == result.1.size
    and specks_of(result.0, result.1) == past.moved(step, @field, 0, @frame.specks.size)

  var specks = List<Vector>(), slips = List<Velocity>(), departed = 0
  for source, wind in @winds(@field) {
    invariant 0 <= departed <= motion.departures.size
      and specks.size == slips.size == source - departed
    invariant departed == motion.departures.size or motion.departures[departed] >= source
    invariant departed == 0 or motion.departures[departed - 1] < source
    invariant specks_of(specks, slips) == past.moved(step, @field, 0, source)

    proof if departed < motion.departures.size {
      lists.room_is_left(motion.departures, @frame.specks.size, departed)
    }

    proof memory.moved_joins(past, step, @field, source, source + 1)
    if motion.departures.get(departed) == source {
      departed += 1
    } else {
      prove not motion.departures.has(source)
      prove past.moved(step, @field, source, source + 1) == [past.landing_of(step, @field, source)]
      position = space.plus(@predict(source, wind, motion.carry), motion.errors[specks.size])
      slip = flow.slip(space.minus(position, @frame.specks[source]), wind)
      prove Speck { position, slip } == past.landing_of(step, @field, source)
      spec earlier = specks_of(specks, slips)
      specks.push(position)
      slips.push(slip)
      prove specks_of(specks, slips) == earlier + [Speck { position, slip }]
    }
  }

  (specks, slips)
}
