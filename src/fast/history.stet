// What an Unpacker remembers, in keys.
import /src/delta { Carry }
import /src/flow { Field, Velocity }
import /src/space { Axes, Frame }
import /src/survey
import /src/unpacker { Unpacker }
import ./keys { Offset, Strip }
import ./winds

// The strips are the frame, in the standard order.
pub data History { axes: Axes, field: Field, carry: Carry, strips: List<Strip> }

pub fn History.new() -> History {
  History { axes: 2, field: Field.still(), carry: 0, strips: [] }
}

pub fn History.size(self) -> Size { @strips.sum(strip => strip.keys.size) }

// The index in the frame of a strip's first speck.
pub fn History.start_of(self, strip: Size) -> Size { @strips[..strip].sum(each => each.keys.size) }

// Returns none if a speck has no key, or a slip is too large.
pub fn History.of(past: Unpacker) -> History? {
  specks = past.frame.specks
  var strips = List<Strip>()
  count = keys.share_count(specks.size)
  for share in 0..count {
    (start, end) = (specks.size * share / count, specks.size * (share + 1) / count)
    var strip = Strip { keys: try keys.keys_of(specks[start..end]), slips: [] }
    for [x, y, z] in past.slips[start..end] {
      strip.slips.push(try keys.offset_within([x, y, z], winds.max_slip))
    }

    strips.push(strip)
  }

  History { axes: past.frame.axes, field: past.field, carry: past.carry, strips }
}

pub fn History.widened(self) -> Unpacker {
  specks = @strips.flat_map(strip => strip.keys.map(keys.position))
  slips: List<Velocity> = @strips.flat_map(strip => strip.slips.map(winds.velocity_of))
  Unpacker.resume(Frame { axes: @axes, specks }, @field, slips, @carry)
}

// About this many specks, spread evenly over the frame.
pub fn History.sample(self, count: Size) -> Strip {
  var sample = Strip {}
  total = max(@size(), 1)
  for strip in @strips {
    for index in survey.sample_indexes(strip.keys.size, (count * strip.keys.size).ceil_div(total)) {
      sample.keys.push(strip.keys[index])
      sample.slips.push(strip.slips[index])
    }
  }

  sample
}
