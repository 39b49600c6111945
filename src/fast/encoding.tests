import random
import /src/lists { ArrivalCode, DepartureCode }
import /src/space { Vector }
import /src/survey { Survey }

fn expect_same(bits: Bits, write: fn(edit Writer)) {
  general = Bits.written(write)
  expect bits.count == general.count and bits.bytes == general.bytes
}

test "departures are written as the general code writes them, however they're split" (
  gaps: List<(u32, u8)>,
  place_bits: Width,
  run_size: u8,
) {
  var departures = List<Int>()
  for (gap, shift) in gaps {
    departures.push((departures.last() else -1) + 1 + (Int(gap) >> (shift % 33)))
  }

  var bits = Bits.written((edit writer) => {
    writer.gamma(u64(place_bits))
    writer.gamma(u64(departures.size))
  })

  var bookmark = Bookmark { position: bits.count }
  for run in departures.chunks(1 + Int(run_size % 8)) {
    bookmark = bits.add_run(CellRun.of(run.map(index => u64(index)), place_bits), bookmark)
  }

  expect_same(bits, (edit writer) => DepartureCode { place_bits }.write(departures, edit writer))
}

test "arrivals are written as the general code writes them" (
  first: (i16, i16, i8),
  others: List<(i16, i16, i8)>,
  count: u32,
) {
  specks: List<Vector> =
    ([first] + others).map(((x, y, z)) => [Int(x) * 30, Int(y), Int(z)]).sorted()
  code = ArrivalCode.for_count(count, Survey.of(specks))
  (run, order) = arrival_run(try keys.keys_of(specks), Layout.of(code))
  var bits = Bits.written((edit writer) => code.write_head(specks.size, edit writer))
  _ = bits.add_run(run, Bookmark { position: bits.count })
  expect_same(bits, (edit writer) => code.write(order.map(at => specks[at]), edit writer))
  expect order.sorted() == List.filled_by(specks.size, at => u32(at))
}

test "errors are written as the general code writes them, just where they pay and fit" (
  seed: u32,
  axes: Axes,
  place_bits: Width,
) {
  var rng = random.new(seed)
  sizes = [rng.below(12), rng.below(12), rng.below(12)]
  errors: List<Vector> = List.filled_by(rng.below(300), _ => space.per_axis(axis => {
    limit = if axis < axes { 1 << rng.between(0, sizes[axis]) } else { 0 }
    rng.between(-limit, limit)
  }))

  frame = try keys.keys_of(errors)
  tariff = Tariff {
    error: error_code(frame.map(key => key -% keys.zero), axes),
    departure: DepartureCode { place_bits },
    arrival: ArrivalCode.for_count(0, Survey.of([])),
  }

  targets = List.filled_by(frame.size, at => u32(if at % 7 == 3 { frame.size } else { at }))
  var bits = Bits.written((edit writer) => tariff.error.write([], edit writer))
  departures = bits.add_errors(frame.map(_ => keys.zero), frame.map(_ => 0), targets, frame, tariff)

  kept = List.filled_by(frame.size, at => at).filter(at => {
    fits = errors[at].all(length => length.abs() <= winds.max_error)
    at % 7 != 3 and tariff.pays(errors[at]) and fits and tariff.error.price(errors[at]) <= 56
  })

  expect (kept + departures.map(at => Int(at))).sorted() == List.filled_by(frame.size, at => at)
  expect_same(bits, (edit writer) => tariff.error.write(kept.map(at => errors[at]), edit writer))
}
