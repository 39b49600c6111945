// Turns each frame's bytes back into its positions. The packer makes its predictions here too.
import arrays
import ./delta { Delta, Motion }
import ./flow { Field, Velocity }
import ./space { Frame, Vector }

pub type Unpacker { pub readonly frame: Frame, pub readonly field: Field }

pub fn Unpacker.new() -> Unpacker {
  Unpacker { frame: Frame { axes: 2, specks: [] }, field: Field.still() }
}

// How fast each speck is expected to go in this field.
pub fn Unpacker.velocities(self, field: Field) -> List<Velocity> {
  @frame.specks.map(speck => field.at(speck))
}

// Where each speck would be in the next frame, to the nearest unit.
pub fn Unpacker.places_after(self, velocities: [Velocity]) -> List<Vector> {
  half = 1 << (flow.fine_bits - 1)
  List.filled_by(@frame.specks.size, source => {
    step = arrays.map(velocities[source], speed => (speed + half) >> flow.fine_bits)
    space.plus(@frame.specks[source], step)
  })
}

// Moves on to the frame that these bytes hold. A frame with no motion leaves the field as it was.
pub fn Unpacker.advance(edit self, bytes: [u8]) {
  change = Delta.read(bytes, @frame.specks.size)
  var specks = List<Vector>()
  if change.motion is some(motion) {
    @field = @field.updated(motion.update)
    specks = @moved(motion, @field)
  }

  specks.extend(change.arrivals)
  @frame = Frame { axes: change.axes, specks: space.in_standard_order(specks) }
}

pub fn Unpacker.moved(self, motion: Motion, field: Field) -> List<Vector> {
  var specks = List<Vector>(), departed = 0
  for source, place in @places_after(@velocities(field)) {
    if motion.departures.get(departed) == source {
      departed += 1
    } else {
      specks.push(space.plus(place, motion.errors[specks.size]))
    }
  }

  specks
}
