// Turns each frame's bytes back into its positions.
import ./delta { Delta }
import ./space { Frame }

pub type Unpacker { pub readonly frame: Frame }

pub fn Unpacker.new() -> Unpacker { Unpacker { frame: Frame { axes: 2, specks: [] } } }

// Moves on to the frame that these bytes hold.
pub fn Unpacker.advance(edit self, bytes: [u8]) {
  change = Delta.read(bytes)
  @frame = Frame { axes: change.axes, specks: space.in_standard_order(change.arrivals) }
}
