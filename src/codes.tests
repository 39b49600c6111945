type GammaValue = u64 where it < u64.max_value()
type Field = fixed(u64, Width) | gamma(GammaValue) | signed(Int, Width)

fn write(fields: [Field]) -> Writer {
  var writer = Writer()
  for field in fields {
    match field {
      :fixed(value, width) => writer.fixed(value, width)
      :gamma(value) => writer.gamma(value)
      :signed(value, order) => writer.signed(value, order)
    }
  }

  writer
}

fn expect_round_trip(fields: [Field]) {
  bytes = write(fields).finish()
  var reader = Reader(bytes)
  for field in fields {
    match field {
      :fixed(value, width) => expect reader.fixed(width) == value % (u64(1) << width)
      :gamma(value) => expect reader.gamma() == value
      :signed(value, order) => expect reader.signed(order) == value
    }
  }

  expect reader.finish() succeeds
}

test "the codes, worked by hand" {
  expect write([:gamma(0), :gamma(4)]).finish() == [0b01_100_1]
  expect write([:signed(-3, 1)]).finish() == [0b1_100]
  expect write([:signed(3, 0)]).finish() == [0b1_000000]
}

test "fields read back as they were written" (fields: List<Field>) { expect_round_trip(fields) }

test "the widest fields read back, wherever in a byte they start" {
  for offset in 0..8 {
    for width in 0..64 {
      expect_round_trip([
        :fixed(0, offset),
        :gamma((u64.max_value() >> width) - 1),
        :fixed(u64.max_value(), width),
        :signed(Int.min_value(), width),
        :signed(Int.max_value(), width),
      ])
    }
  }
}

test "a code's price is its real length" (value: Int, order: Width, gap: GammaValue) {
  expect write([:signed(value, order)]).bit_count() == signed_bits(value, order)
  expect write([:gamma(gap)]).bit_count() == gamma_bits(gap)
}

test "no order is better than the best" (values: List<Int>, other: Width) {
  best = best_order(values)
  expect values.sum(value => signed_bits(value, best))
    <= values.sum(value => signed_bits(value, other))
}

test "bits that run out, overflow or are left over are refused" {
  zeros = [u8(0); 20]
  var reader = Reader(zeros)
  expect reader.gamma() fails Malformed {}
  expect reader.finish() fails Malformed {}

  reader = Reader(zeros[..1])
  expect reader.fixed(9) fails Malformed {}

  too_large = write([:signed(Int.max_value(), 0), :fixed(0, 1)]).finish()
  reader = Reader(too_large)
  expect reader.signed(1) fails Malformed {}

  long_list = write([:gamma(1000)]).finish()
  reader = Reader(long_list)
  expect reader.count() fails Malformed {}
}

test "a short code is the same as a written one" {
  for order in 0..16 {
    for folded in 0..300 {
      for number in [u32(folded), u32(max_short - 13 * folded)] {
        (code, length) = short_signed(number, order)
        written = write([:signed(leb128.from_zigzag(number), order)])
        expect written.bit_count() == length
        expect written.finish() == write([:fixed(code, Int(length))]).finish()
      }
    }
  }
}
