// Turns each frame into bytes.
import ./delta { Delta }
import ./lists { ArrivalCode }
import ./space { Frame }
import ./survey { Survey }
import ./unpacker { Unpacker }

// The packer remembers only what unpacking its own bytes gives, so the two can't drift apart.
pub type Packer { past: Unpacker }

pub fn Packer.new() -> Packer { Packer { past: Unpacker() } }

pub fn Packer.pack(edit self, frame: Frame) -> List<u8> {
  code = ArrivalCode.for_count(frame.specks.size, Survey.of(frame.specks))
  bytes = Delta { axes: frame.axes, arrivals: frame.specks }.write(code).finish()

  // The recording may be deleted once it's packed, so every frame is tried before it's written.
  @past.advance(bytes) catch _ { panic("a packed frame can't be unpacked") }
  if @past.frame != frame { panic("a packed frame unpacks to other positions") }
  bytes
}
