// What an Unpacker remembers, in keys.
import /src/delta { Carry }
import /src/flow { Field, Velocity }
import /src/memory { Memory }
import /src/space { Axes, Frame, Vector }
import /src/survey
import /src/unpacker { Unpacker }
import ./keys { Speck, Strip }
import ./sorting { max_items }
import ./winds

// The strips are the frame, in the standard order.
pub data History { axes: Axes, field: Field, carry: Carry, strips: List<Strip> }

pub spec fn specks_in(strips: [Strip]) -> [Speck] { strips.flat_map(strip => strip.specks()) }

pub spec fn History.memory(self) -> Memory {
  Memory {
    axes: @axes,
    field: @field,
    carry: @carry,
    specks: specks_in(@strips).map(winds.widened),
  }
}

pub spec fn is_fit(strip: Strip) -> Bool {
  strip.keys.size == strip.slips.size and every speck in strip.specks() { winds.is_fit(speck) }
}

pub spec fn History.is_fit(self) -> Bool {
  specks_in(@strips).size < max_items and every strip in @strips { is_fit(strip) }
}

pub proof fn one_more_strip(strips: [Strip], at: Int) {
  require 0 <= at < strips.size
  claim specks_in(strips[..at + 1]) == specks_in(strips[..at]) + strips[at].specks()
  claim specks_in(strips) == specks_in(strips[..at + 1]) + specks_in(strips[at + 1..])
}

pub fn History.new() -> History {
  History { axes: 2, field: Field.still(), carry: 0, strips: [] }
}

pub fn History.size(self) -> Size {
  proved require @is_fit()
  claim result == specks_in(@strips).size

  @start_of(@strips.size)
}

// The index in the frame of a strip's first speck.
pub fn History.start_of(self, strip: Size) -> Size {
  require strip <= @strips.size
  proved require @is_fit()
  claim never panics
  claim result == specks_in(@strips[..strip]).size

  var start = 0
  for at in 0..strip {
    invariant start == specks_in(@strips[..at]).size

    start += @strips[at].keys.size
  }

  start
}

pub spec fn History.has_starts(self, starts: [Size]) -> Bool {
  starts.size == @strips.size + 1
    and every strip, start in starts { start == specks_in(@strips[..strip]).size }
}

pub fn History.starts(self) -> List<Size> {
  proved require @is_fit()
  claim @has_starts(result)

  List.filled_by(@strips.size + 1, strip => @start_of(strip))
}

// Returns none if a speck has no key, or a slip is too large.
pub fn History.of(past: Unpacker) -> History? {
  claim never panics
  claim if result is some(history) { history.is_fit() and history.memory() == past.memory() }

  specks = past.frame.specks
  if specks.size >= max_items { return none }
  var strips = List<Strip>(), start = 0
  count = keys.share_count(specks.size)
  for share in 0..count {
    invariant start == specks.size * share / count and 0 <= start <= specks.size
    invariant (every strip in strips { is_fit(strip) })
      and specks_in(strips).map(winds.widened) == past.memory().specks[..start]

    end = specks.size * (share + 1) / count
    strips.push(try strip_of(specks[start..end], past.slips[start..end]))
    prove past.memory().specks[..end]
      == past.memory().specks[..start]
        + unpacker.specks_of(specks[start..end], past.slips[start..end])
    start = end
  }

  History { axes: past.frame.axes, field: past.field, carry: past.carry, strips }
}

fn strip_of(specks: [Vector], slips: [Velocity]) -> Strip? {
  require specks.size == slips.size
  claim if result is some(strip) {
    is_fit(strip) and strip.specks().map(winds.widened) == unpacker.specks_of(specks, slips)
  }

  var strip = Strip { keys: try keys.keys_of(specks), slips: [] }
  for done, [x, y, z] in slips {
    invariant strip.slips.size == done
    invariant every at, slip in strip.slips {
      keys.is_offset(slip, winds.max_slip) and winds.velocity_of(slip) == slips[at]
    }

    strip.slips.push(try keys.offset_within([x, y, z], winds.max_slip))
    proof keys.offset_reads_back([x, y, z])
  }

  strip
}

pub fn History.widened(self) -> Unpacker {
  proved require @is_fit()
  claim never panics
  claim result.memory() == @memory()

  var specks = List<Vector>(), slips = List<Velocity>()
  specks.reserve(@size())
  slips.reserve(@size())
  for at, strip in @strips {
    invariant specks.size == slips.size
      and unpacker.specks_of(specks, slips) == specks_in(@strips[..at]).map(winds.widened)

    proof one_more_strip(@strips, at)
    spec earlier = unpacker.specks_of(specks, slips)
    specks.append(strip.keys.map(keys.position))
    slips.append(strip.slips.map(winds.velocity_of))
    prove unpacker.specks_of(specks, slips) == earlier + strip.specks().map(winds.widened)
  }

  Unpacker.resume(Frame { axes: @axes, specks }, @field, slips, @carry)
}

// About this many specks, spread evenly over the frame.
pub fn History.sample(self, count: Size) -> Strip {
  require count <= 1024
  proved require @is_fit()
  claim never panics
  claim result.keys.size == result.slips.size

  var sample = Strip {}
  total = max(@size(), 1)
  for at, strip in @strips {
    invariant sample.keys.size == sample.slips.size

    proof one_more_strip(@strips, at)
    prove (count * strip.keys.size).ceil_div(total) <= count
    picks = survey.sample_indexes(strip.keys.size, (count * strip.keys.size).ceil_div(total))
    sample.keys.append(picks.map(index => strip.keys[index]))
    sample.slips.append(picks.map(index => strip.slips[index]))
  }

  sample
}
