// What an Unpacker remembers, in keys, and the step from one frame to the next.
import /src/delta { Carry }
import /src/flow { Field, Velocity }
import /src/space { Axes, Frame }
import /src/survey
import /src/unpacker { Unpacker }
import ./decoding { Change, Motion }
import ./keys { Key, Offset }
import ./printing { Printer }
import ./sorting { Hand, Run, Scale }
import ./winds { Winds }

const scale_samples = 64

// A run of specks in the standard order, which one core works on.
pub data Strip { keys: List<Key>, slips: List<Offset> }

pub data History { axes: Axes, field: Field, carry: Carry, strips: List<Strip> }

pub fn History.new() -> History {
  History { axes: 2, field: Field.still(), carry: 0, strips: [] }
}

pub fn History.size(self) -> Size { @strips.sum(strip => strip.keys.size) }

// The index in the frame of a strip's first speck.
pub fn History.start_of(self, strip: Size) -> Size { @strips[..strip].sum(each => each.keys.size) }

// Returns none if a speck has no key, or a slip is too large.
pub fn History.of(past: Unpacker) -> History? {
  specks = past.frame.specks
  var strips = List<Strip>()
  count = keys.share_count(specks.size)
  for share in 0..count {
    (start, end) = (specks.size * share / count, specks.size * (share + 1) / count)
    var strip = Strip { keys: try keys.keys_of(specks[start..end]), slips: [] }
    for [x, y, z] in past.slips[start..end] {
      strip.slips.push(try keys.offset_within([x, y, z], winds.max_slip))
    }

    strips.push(strip)
  }

  History { axes: past.frame.axes, field: past.field, carry: past.carry, strips }
}

pub fn History.widened(self) -> Unpacker {
  specks = @strips.flat_map(strip => strip.keys.map(keys.position))
  slips: List<Velocity> = @strips.flat_map(strip => strip.slips.map(velocity_of))
  Unpacker.resume(Frame { axes: @axes, specks }, @field, slips, @carry)
}

fn velocity_of(slip: Offset) -> Velocity { space.per_axis(axis => keys.component(slip, axis)) }

// About this many specks, spread evenly over the frame.
pub fn History.sample(self, count: Size) -> Strip {
  var sample = Strip { keys: [], slips: [] }
  total = max(@size(), 1)
  for strip in @strips {
    for index in survey.sample_indexes(strip.keys.size, (count * strip.keys.size).ceil_div(total)) {
      sample.keys.push(strip.keys[index])
      sample.slips.push(strip.slips[index])
    }
  }

  sample
}

data Speck { key: Key, slip: Offset }

// The specks of the next frame, dealt out for sorting.
pub type Moved { scale: Scale, hands: List<Hand<Speck>> }

// Moves the specks, and forgets the last frame. If one of them would leave the range of a key or a
// slip, it returns none and changes nothing.
pub fn History.move(edit self, change: Change) -> Moved? {
  arrivals = change.arrivals
  landmarks = survey.sample_indexes(arrivals.size, scale_samples).map(at => arrivals[at])
  motion = change.motion else {
    (@axes, @strips) = (change.axes, [])
    scale = Scale.around(landmarks, arrivals.size)
    return Moved { scale, hands: [deal_arrivals(arrivals, scale)] }
  }

  field = @field.updated(motion.update)
  wind = try Winds.of(field)
  var sample = @sample(scale_samples)
  wind.aim(motion.carry, edit sample.keys, edit sample.slips)
  scale = Scale.around(landmarks + sample.keys, change.size())
  dealt: List<Hand<Speck>?> = keys.share_out(@strips.size + 1, share => {
    if share == @strips.size { return deal_arrivals(arrivals, scale) }
    specks = @strips[share].moved(@start_of(share), wind, motion) else return none
    scale.deal(specks, speck => speck.key)
  })

  var hands = List<Hand<Speck>>()
  for hand in take dealt { hands.push(try hand) }
  self = History { axes: change.axes, field, carry: motion.carry, strips: [] }
  Moved { scale, hands }
}

fn deal_arrivals(arrivals: [Key], scale: Scale) -> Hand<Speck> {
  scale.deal(arrivals.map(key => Speck { key, slip: 0 }), speck => speck.key)
}

// Returns where the specks land that don't depart. `start` is the strip's index in the frame.
simd fn Strip.moved(self, start: Size, wind: Winds, motion: Motion) -> List<Speck>? {
  before = motion.departures.partition_point(index => index < start)
  through = motion.departures.partition_point(index => index < start + @keys.size)
  var stays = List.filled(@keys.size, u8(1))
  for index in motion.departures[before..through] { stays[Int(index) - start] = 0 }

  errors = motion.errors[start - before..start + @keys.size - through]
  var specks = List.filled(errors.size + 1, Speck { key: 0, slip: 0 }), count = 0
  var aims = List<Key>(), rests = List<Offset>()
  for first in 0..@keys.size by 4 * winds.block_size {
    end = min(first + 4 * winds.block_size, @keys.size)
    aims.clear()
    aims.extend(@keys[first..end])
    rests.clear()
    rests.extend(@slips[first..end])
    wind.aim(motion.carry, edit aims, edit rests)
    for at, stay in stays[first..end] {
      specks[count] = Speck { key: aims[at], slip: rests[at] }
      count += stay
    }
  }

  specks.truncate(errors.size)
  var fits = true
  for at, error in errors {
    speck = Speck { key: specks[at].key +% error, slip: winds.landed(specks[at].slip, error) }
    fits &= keys.is_in_range(speck.key) & winds.is_tame(speck.slip)
    specks[at] = speck
  }

  if fits { specks } else { none }
}

// Sorts the moved specks into the new frame, and returns its text in pieces.
pub fn History.settle(edit self, moved: Moved) -> List<List<u8>> {
  runs = moved.scale.runs(moved.hands)
  var texts = List<List<u8>>()
  results = keys.share_out(runs.size, share => settled(runs[share], moved.hands, @axes))
  for (strip, text) in take results {
    @strips.push(strip)
    texts.push(text)
  }

  texts.push(['\n'])
  texts
}

fn settled(run: Run, hands: [Hand<Speck>], axes: Axes) -> (Strip, List<u8>) {
  var strip = Strip { keys: List.filled(run.size, 0), slips: List.filled(run.size, 0) }, done = 0
  run.each_sorted(
    hands,
    speck => speck.key,
    bucket => {
      edit places = strip.keys[done..done + bucket.size]
      edit slips = strip.slips[done..done + bucket.size]
      for at, speck in bucket { (places[at], slips[at]) = (speck.key, speck.slip) }
      done += bucket.size
    },
  )

  var printer = Printer(), text = List<u8>()
  text.reserve(18 * run.size)
  printer.add_lines(strip.keys, axes, edit text)
  (strip, text)
}
