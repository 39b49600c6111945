import ./codes { Reader }
import ./delta { Delta, Tariff }
import ./fast/keys { keyed_frame }
import ./flow { Update }
import ./lists { ArrivalCode, DepartureCode, VectorCode }
import ./space { Axes, Frame, Vector }
import ./tunnel { Tunnel }
import ./unpacker { Unpacker }

data Result { packed: Packed, is_keyed: Bool }

// Every frame is also unpacked by the general code, which has to be left with the same slips.
fn record_all(frames: [Frame]) -> List<Result> {
  var recorder = Recorder(), general = Unpacker()
  frames.map(frame => {
    packed = recorder.pack(keyed_frame(frame).map(keyed => AnyFrame.keyed(keyed)) else :wide(frame))
    expect packed.matched + packed.departed == general.frame.specks.size
    expect packed.matched + packed.arrived == frame.specks.size
    expect_matches_to_pay(packed, general.frame.specks.size)
    general.advance(packed.bytes)
    expect general.frame == frame
    if recorder.method is :keyed(packer) { expect packer.past.widened().slips == general.slips }
    Result { packed, is_keyed: recorder.method is :keyed(_) }
  })
}

// This takes the prices from the frame's own bytes.
fn expect_matches_to_pay(packed: Packed, previous_size: Size) {
  change = Delta.read(packed.bytes, previous_size)
  motion = change.motion else return
  expect motion.errors.size == packed.matched
  if change.arrivals.is_empty() { return }  // Then their code isn't written.

  var reader = Reader(packed.bytes)
  _ = reader.fixed(2)
  _ = (Update.read(edit reader, change.axes), delta.read_carry(edit reader))
  var ahead = copy reader
  departure = DepartureCode { place_bits: ahead.width() }
  _ = lists.read_departures(edit reader, previous_size)
  start = reader.position
  error = VectorCode { axes: change.axes, orders: lists.read_orders(edit reader, change.axes) }
  reader.seek(start)
  _ = (lists.read_vectors(edit reader, packed.matched, change.axes), reader.count())
  tariff = Tariff { error, departure, arrival: ArrivalCode.read(edit reader) }
  expect motion.errors.all(each => tariff.pays(each))
}

fn general_size(frames: [Frame]) -> Int {
  var packer = Packer()
  frames.sum(frame => packer.pack(frame).bytes.size)
}

test "any smoke comes back exactly" (seed: u16, axes: Axes, knobs: [u8; 4]) {
  tunnel = Tunnel {
    axes,
    specks: 300,
    spacing: [2.0, 20.0, 300.0, 30_000.0][knobs[0] % 4],
    wind: F64(knobs[1]) / 4.0,
    noise: F64(knobs[2]) / 64.0,
    turnover: F64(knobs[3]) / 512.0,
  }

  _ = record_all(tunnel.record(3, seed))
}

test "keys take the usual flows, and pack them about as well as the general code" {
  set_time_limit(120s)
  axes: Axes = each(2, 3)
  frames = each(
    Tunnel { axes },
    Tunnel { axes, wind: 10.0, shear: 0.01 },
    Tunnel { axes, wind: 200.0, shear: 0.02, turnover: 0.2 },
    Tunnel { axes, own_speed: 3.0, noise: 0.0 },
  ).record(4, seed: 3)

  results = record_all(frames)
  expect results.all(result => result.is_keyed)
  expect 100 * results.sum(result => result.packed.bytes.size) < 105 * general_size(frames)
}

test "keys take frames that are shared out, and have duplicates with different slips" {
  set_time_limit(120s)
  frames = Tunnel { axes: each(2, 3), specks: 3200, wind: 150.0 }.record(3, seed: 5).map(frame => {
    twins = frame.specks.filter(speck => speck[1] % 2 == 0)
    Frame { ..frame, specks: (frame.specks + twins + twins.first_items(99)).sorted() }
  })

  results = record_all(frames)
  expect results.all(result => result.is_keyed) and results[2].packed.matched > 2800
}

test "either packer takes over from the other" {
  calm = Tunnel { axes: 3, specks: 400, wind: 10.0 }.record(7, seed: 5)
  stray = Frame { axes: 3, specks: calm[2].specks + [[1 << 40, 0, 0]] }
  empty = Frame { axes: 3, specks: [] }
  other = Tunnel { axes: 3, specks: 400 }.record(2, seed: 6)
  results = record_all(calm[..2] + [stray] + calm[3..5] + [empty] + calm[5..] + other)
  expect results.map(result => Int(result.is_keyed)) == [1, 1, 0, 0, 1, 0, 1, 1, 0, 1]
  expect results.map(result => Int(result.packed.matched > 350)) == [0, 1, 1, 1, 1, 0, 0, 1, 0, 1]
}

test "keys are tried less often while they fail, and take over again afterward" {
  unrelated = List.filled_by(5, seed => Tunnel { axes: 3, specks: 300 }.record(1, u16(seed))[0])
  results = record_all(unrelated + Tunnel { axes: 3, specks: 300 }.record(6, seed: 9))
  expect results.map(result => Int(result.is_keyed)) == [1, 0, 0, 0, 0, 0, 0, 0, 0, 1, 1]
  expect results[6..].all(result => result.packed.matched > 250)
}

test "where few specks stay, the general code has a try, and then keys go on" {
  results = record_all(Tunnel { axes: 3, turnover: 0.45 }.record(5, seed: 2))
  expect results.map(result => Int(result.is_keyed)) == [1, 0, 1, 1, 1]
}

test "the general code takes over when clumps turn up, and keys go on after they've left" {
  set_time_limit(120s)
  clump = Tunnel { axes: 3, specks: 200, spacing: 8.0, turnover: 0.0 }.record(4, seed: 2)
  var frames = Tunnel { axes: 3, specks: 1000, spacing: 400.0 }.record(10, seed: 1)
  for at, crowd in clump {
    frames[2 + at].specks = (frames[2 + at].specks + crowd.specks).sorted()
  }

  results = record_all(frames)
  expect results[..2].all(result => result.is_keyed)
  expect results[3..6].all(result => not result.is_keyed and result.packed.matched > 1150)
  expect results[8..].all(result => result.is_keyed)
}

test "even smoke isn't packed twice, however much of it is replaced" {
  set_time_limit(120s)
  tunnel = Tunnel { axes: each(2, 3), wind: 100.0, turnover: each(0.02, 0.2) }
  var packer = KeyPacker.resume(History())
  for frame in tunnel.record(4, seed: 1) {
    attempt = try packer.pack(try keyed_frame(frame), good_share)
    expect attempt.earlier is none
  }
}

// Each axis is slanted along the ones before it, and then they're taken in some order.
test "even smoke isn't packed twice, however its sheet is tilted" (
  seed: u16,
  slopes: [i8; 3],
  knobs: [u8; 2],
) {
  set_time_limit(120s)
  thinning = 1 << (knobs[0] % 8)
  var packer = KeyPacker.resume(History())
  for frame in Tunnel { axes: 3, spacing: 1000.0, turnover: 0.2 }.record(2, seed) {
    specks: List<Vector> = frame.specks.map(([x, y, z]) => {
      tilted = [x, y + x * slopes[0] / 64, z / thinning + (x * slopes[1] + y * slopes[2]) / 64]
      space.per_axis(axis => tilted[(axis + knobs[1]) % 3])
    })

    keyed = try keyed_frame(Frame { axes: 3, specks: specks.sorted() })
    expect (try packer.pack(keyed, good_share)).earlier is none
  }
}

// So few specks make sizes vary. test/even.py holds full frames to 5%.
test "even smoke stays in keys, and packs well, however small its units" (
  seed: u16,
  axes: Axes,
  knobs: [u8; 2],
) {
  set_time_limit(120s)
  spacing = 4.0 + F64(knobs[0]) / 64.0
  tunnel = Tunnel { axes, spacing, wind: spacing * F64(knobs[1]) / 256.0 }
  frames = tunnel.record(4, seed)
  results = record_all(frames)
  expect results.all(result => result.is_keyed)
  expect 100 * results.sum(result => result.packed.bytes.size) < 110 * general_size(frames)
}

test "a wall or a line of specks is followed in keys" {
  set_time_limit(120s)
  row = each(64, 4200)
  frame = Frame { axes: 3, specks: List.filled_by(4200, i => [5, 7 * (i / row), 9 * (i % row)]) }
  result = record_all([frame, frame])[1]
  expect result.is_keyed and result.packed.matched > 4100
}

test "specks at the ends of the range of keys come back exactly" {
  ends = [-999_999, -999_998, -1, 0, 1, 999_998, 999_999]
  specks: List<Vector> = List.filled_by(343, i => [ends[i / 49], ends[i / 7 % 7], ends[i % 7]])
  heap = List.filled(300, specks[each(0, 342)])
  _ = record_all([specks, specks, heap, heap, specks].map(all => Frame { axes: 3, specks: all }))
}
