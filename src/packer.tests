import ./space { Axes }
import ./tunnel { Tunnel }

// Every test that packs also checks the round trip, with an unpacker of its own.
fn pack_all(frames: [Frame]) -> List<Packed> {
  var packer = Packer(), unpacker = Unpacker(), results = List<Packed>()
  for frame in frames {
    packed = packer.pack(frame)
    expect packed.matched + packed.departed == unpacker.frame.specks.size
    expect packed.matched + packed.arrived == frame.specks.size
    unpacker.advance(packed.bytes)
    expect unpacker.frame == frame
    results.push(packed)
  }

  results
}

fn bits_per_speck(packed: Packed) -> F64 {
  F64(8 * packed.bytes.size) / F64(packed.matched + packed.arrived)
}

test "any frames come back exactly" (frames: List<List<Vector>>) {
  _ = pack_all(frames.map(specks => Frame { axes: 3, specks: specks.sorted() }))
}

// Unrelated frames have few matches, so these move the same specks, even across the ends of Int.
test "any drifting specks come back exactly" (
  specks: List<(Vector, i8, Bool)>,
  drifts: List<Vector>,
) {
  var frames = List<Frame>(), offset: Vector = [0; 3]
  for step, drift in [[0; 3], [1; 3]] + drifts {
    offset = space.plus(offset, drift)
    var moved = List<Vector>()
    for (start, speed, is_twice) in specks {
      position = space.plus(space.plus(start, offset), [step * speed, 0, 0])
      moved.extend(List.filled(1 + Int(is_twice and step % 3 != 0), position))
    }

    frames.push(Frame { axes: 3, specks: moved.sorted() })
  }

  _ = pack_all(frames)
}

test "in still air, nearly every speck is matched, in a few bits" {
  axes: Axes = each(2, 3)
  packed = pack_all(Tunnel { axes }.record(2, seed: 1))
  expect packed[0].matched == 0 and packed[1].matched > 1450
  expect bits_per_speck(packed[1]) < 2.0 * F64(axes) + 1.0
}

test "an unrelated frame costs no more than it would alone" {
  frames = Tunnel { axes: each(2, 3), turnover: 1.0 }.record(2, seed: 2)
  expect pack_all(frames)[1].bytes.size <= pack_all(frames[1..])[0].bytes.size
}

test "a speck that jumps is a departure and an arrival, though it's the nearest" {
  still: List<Vector> = List.filled_by(400, i => [i / 20 * 1000, i % 20 * 1000, 0])
  var jumped = copy still
  jumped[210] = space.plus(still[210], [300, 300, 300])
  packed = pack_all([still, jumped].map(specks => Frame { axes: 3, specks: specks.sorted() })[..])
  expect packed[1].departed == 1 and packed[1].arrived == 1
}

// This counts the bits that are really written, and uses none of the prices.
test "breaking up any match makes the frame longer" (seed: u16, is_flat: Bool, noise: u8) {
  tunnel = Tunnel { axes: 3 - Int(is_flat), specks: 60, noise: F64(noise) / 8.0, turnover: 0.3 }
  frames = tunnel.record(3, seed)
  var packer = Packer()
  for frame in frames[..2] { _ = packer.pack(frame) }
  plan = packer.plan_motion(frames[2], Survey.of(frames[2].specks))
  motion = plan.change.motion else panic("the plan has no motion")
  winds = packer.past.winds(packer.past.field.updated(motion.update))
  sources = List.filled_by(60, source => source).filter(source => not motion.departures.has(source))

  for at, source in sources {
    var broken = motion
    broken.errors.remove(at)
    broken.departures = (motion.departures + [source]).sorted()
    arrival =
      space.plus(packer.past.predict(source, winds[source], motion.carry), motion.errors[at])
    change = Delta { ..plan.change, motion: broken, arrivals: plan.change.arrivals + [arrival] }
    expect change.write(plan.tariff).bit_count() > plan.change.write(plan.tariff).bit_count()
  }
}

test "a gentle flow is learned, and then costs about as little as still air" {
  axes: Axes = each(2, 3)
  packed = pack_all(Tunnel { axes, wind: 10.0, shear: 0.01 }.record(4, seed: 3))
  expect packed[3].matched > 1400
  expect bits_per_speck(packed[3]) < 2.0 * F64(axes) + 2.0
}

test "a wind that carries specks past several others is found in the second frame" {
  axes: Axes = each(2, 3)
  packed = pack_all(Tunnel { axes, wind: 200.0, shear: 0.02 }.record(2, seed: 4))
  expect packed[1].matched > 1150
  expect bits_per_speck(packed[1]) < bits_per_speck(packed[0]) * 0.6
}

test "the flow is found again after a cut to another run, and after an empty frame" {
  calm = Tunnel { axes: 2, wind: 10.0 }.record(2, seed: 5)
  stormy = Tunnel { axes: 2, wind: 300.0 }.record(4, seed: 6)
  packed = pack_all(calm + stormy[..2] + [Frame { axes: 2, specks: [] }] + stormy[2..])
  expect packed.map(frame => frame.matched > 1300) == [false, true, false, true, false, false, true]
}

test "a speck's own steady speed is predicted once it has been seen" {
  packed = pack_all(Tunnel { axes: 3, own_speed: 8.0, noise: 0.0 }.record(4, seed: 7))
  expect bits_per_speck(packed[1]) > 15.0 and bits_per_speck(packed[3]) < 8.0
}

test "specks at the ends of the range come back exactly" {
  ends = [Int.min_value(), Int.min_value() + 1, -1, 0, Int.max_value() - 1, Int.max_value()]
  specks: List<Vector> = List.filled_by(216, i => [ends[i / 36], ends[i / 6 % 6], ends[i % 6]])
  corners = specks.filter(speck => speck.all(at => at == ends[0] or at == ends[5]))
  _ = pack_all([specks, specks, corners, corners, specks].map(all => Frame {
    axes: 3,
    specks: all,
  }))
}
