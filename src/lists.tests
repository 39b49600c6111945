import random

fn written_departures(code: DepartureCode, departures: [Int]) -> Writer {
  var writer = Writer()
  code.write(departures, edit writer)
  writer
}

fn written_arrivals(code: ArrivalCode, arrivals: [Vector]) -> Writer {
  var writer = Writer()
  code.write(arrivals, edit writer)
  writer
}

fn true_indexes(flags: [Bool]) -> List<Int> {
  List.filled_by(flags.size, index => index).filter(index => flags[index])
}

test "departures read back" (has_left: List<Bool>, place_bits: Width) {
  departures = true_indexes(has_left)
  bytes = written_departures(DepartureCode { place_bits }, departures).finish()
  var reader = Reader(bytes)
  expect read_departures(edit reader, has_left.size) == departures
}

test "a departure that's repeated or isn't in the previous frame is refused" {
  departures: List<Int> = each([2, 2], [3, 2], [1, 5], [40])
  bytes = written_departures(DepartureCode { place_bits: 2 }, departures).finish()
  var reader = Reader(bytes)
  expect read_departures(edit reader, 5) fails Malformed {}
}

test "arrivals read back" (unsorted: List<Vector>, count: u16) {
  specks = space.in_standard_order(unsorted)
  bytes = written_arrivals(ArrivalCode.for_count(count, Survey.of(specks)), specks).finish()
  var reader = Reader(bytes)
  expect space.in_standard_order(read_arrivals(edit reader)) == specks
}

test "one more departure adds at least its price" (has_left: List<Bool>, count: u8) {
  code = DepartureCode.for_count(count, has_left.size)
  all = true_indexes(has_left)
  for left_out in all {
    others = all.filter(index => index != left_out)
    expect written_departures(code, all).bit_count()
      >= written_departures(code, others).bit_count() + code.price()
  }
}

test "one more arrival adds at least its price" (small: List<(i8, u8, i16)>, count: u8) {
  all = space.in_standard_order(small.map(((x, y, z)) => [Int(x), Int(y), Int(z)]))
  code = ArrivalCode.for_count(count, Survey.of(all))
  for at in 0..all.size {
    expect written_arrivals(code, all).bit_count()
      >= written_arrivals(code, all[..at] + all[at + 1..]).bit_count() + code.price()
  }
}

test "scattered specks take little more than their entropy, even with a stray" {
  var rng = random.new(1)
  var specks = List.filled_by(4096, _ => [rng.below(1024), rng.below(1024), rng.below(1024)])
  has_stray = each(false, true)
  if has_stray { specks.push([1_000_000, -1_000_000, 1_000_000]) }
  specks = space.in_standard_order(specks)

  // Each has 2^18 places to itself, so the entropy is 19.44 bits a speck.
  bits = written_arrivals(ArrivalCode.for_count(specks.size, Survey.of(specks)), specks).bit_count()
  expect bits < 4096 * if has_stray { 23 } else { 21 }
}

test "vectors read back, and each takes just its price" (vectors: List<Vector>, extra: Vector) {
  code = VectorCode.for_vectors(vectors, 3)
  var without = Writer(), writer = Writer()
  code.write(vectors, edit without)
  code.write(vectors + [extra], edit writer)
  expect writer.bit_count() == without.bit_count() + code.price(extra)

  bytes = writer.finish()
  var reader = Reader(bytes)
  expect read_vectors(edit reader, vectors.size + 1, 3) == vectors + [extra]
}
