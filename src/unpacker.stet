// Turns each frame's bytes back into its positions.
import ./delta { Delta, Motion }
import ./space { Frame, Vector }

pub type Unpacker { pub readonly frame: Frame }

pub fn Unpacker.new() -> Unpacker { Unpacker { frame: Frame { axes: 2, specks: [] } } }

// Moves on to the frame that these bytes hold.
pub fn Unpacker.advance(edit self, bytes: [u8]) {
  change = Delta.read(bytes, @frame.specks.size)
  var specks = if change.motion is some(motion) { @moved(motion) } else { List<Vector>() }
  specks.extend(change.arrivals)
  @frame = Frame { axes: change.axes, specks: space.in_standard_order(specks) }
}

pub fn Unpacker.moved(self, motion: Motion) -> List<Vector> {
  var specks = List<Vector>(), departed = 0
  for source, speck in @frame.specks {
    if motion.departures.get(departed) == source {
      departed += 1
    } else {
      specks.push(space.plus(speck, motion.errors[specks.size]))
    }
  }

  specks
}
