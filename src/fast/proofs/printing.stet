// Why the words that vectors make are the numbers in decimal.
part of printing

spec fn byte_of(word: u64, at: Int) -> u8 { u8.wrap(word >> (8 * at.clamp(0, 7))) }

spec fn bytes_of(word: u64, size: Int) -> [u8] { range_list(0, size).map(at => byte_of(word, at)) }

spec fn Column.text_at(self, line: Int) -> [u8] {
  if 0 <= line < block_size { bytes_of(@words[line], @sizes[line]) } else { [] }
}

spec fn Printer.has_line(self, at: Int, key: Key, axes: Axes) -> Bool {
  @columns[0].text_at(at) == signed_decimal(keys.coordinate(key, 0)) + [' ']
    and @columns[1].text_at(at)
      == signed_decimal(keys.coordinate(key, 1)) + [if axes == 2 { '\n' } else { ' ' }]
    and (axes == 2 or @columns[2].text_at(at) == signed_decimal(keys.coordinate(key, 2)) + ['\n'])
}

spec fn pair_digits(pair: Int) -> Int { pair / 10 + 256 * (pair % 10) }

// A byte for each digit, with the first lowest.
spec fn six_digits(size: Int) -> u64 {
  u64.wrap(
    pair_digits(size / 10_000)
      + (pair_digits(size / 100 % 100) << 16)
      + (pair_digits(size % 100) << 32)
  )
}

spec fn spelled(value: Int, separator: u8) -> (u64, WordSize) {
  word_of(six_digits(value.abs()), value < 0, separator)
}

spec fn lane_of(word: u64, lane: Int) -> u16 { u16.wrap(word >> (16 * lane.clamp(0, 3))) }

proof fn has_four_lanes(bytes: [u8; 64], k: Int) {
  require 0 <= k < 8

  spec word = bytes.load_le64(8 * k)
  claim bytes.load_le16(2 * (4 * k)) == lane_of(word, 0)
    and bytes.load_le16(2 * (4 * k + 1)) == lane_of(word, 1)
  claim bytes.load_le16(2 * (4 * k + 2)) == lane_of(word, 2)
    and bytes.load_le16(2 * (4 * k + 3)) == lane_of(word, 3)
}

proof fn pair_is_split(own: u16, above: u16, pair: Int) {
  require 0 <= pair < 100, own -% 100 *% above == pair
  claim two_digits(own, above) == pair_digits(pair)

  small = u16(pair)
  prove (small *% 103) >> 10 == pair / 10
}

proof fn lanes_are_digits(size: Int, digits: u64) {
  require 0 <= size <= keys.max_coordinate

  spec (own, above) = (lanes_of(u64(size)).0, lanes_of(u64(size)).1)

  require lane_of(digits, 0) == two_digits(lane_of(own, 0), lane_of(above, 0))
  require lane_of(digits, 1) == two_digits(lane_of(own, 1), lane_of(above, 1))
  require lane_of(digits, 2) == two_digits(lane_of(own, 2), lane_of(above, 2))
  require lane_of(digits, 3) == two_digits(lane_of(own, 3), lane_of(above, 3))

  claim digits == six_digits(size)

  prove (size * 109_951_163) >> 40 == size / 10_000 and (size * 42_949_673) >> 32 == size / 100
  lanes_read_back(u64(size / 10_000), u64(size / 100), u64(size))
  pair_is_split(lane_of(own, 0), lane_of(above, 0), size / 10_000)
  pair_is_split(lane_of(own, 1), lane_of(above, 1), size / 100 % 100)
  pair_is_split(lane_of(own, 2), lane_of(above, 2), size % 100)
}

proof fn lanes_read_back(first: u64, second: u64, size: u64) {
  require first < 1 << 16, second < 1 << 16

  spec leading = first | (second <<% 16)
  spec (own, above) = (leading | ((size & 0xffff) << 32), leading <<% 16)
  claim lane_of(own, 0) == first
    and lane_of(own, 1) == second
    and lane_of(own, 2) == u16.wrap(size)
    and lane_of(own, 3) == 0
  claim lane_of(above, 0) == 0
    and lane_of(above, 1) == first
    and lane_of(above, 2) == second
    and lane_of(above, 3) == 0
}

spec fn digit_list(size: Int) -> [u8] {
  [
    u8.wrap(size / 100_000),
    u8.wrap(size / 10_000 % 10),
    u8.wrap(size / 1000 % 10),
    u8.wrap(size / 100 % 10),
    u8.wrap(size / 10 % 10),
    u8.wrap(size % 10),
  ]
}

spec fn leading_zeros(size: Int) -> Int {
  Int(size < 100_000) + Int(size < 10_000) + Int(size < 1000) + Int(size < 100) + Int(size < 10)
}

proof fn decimal_is_digits(size: Int) {
  require 0 <= size <= keys.max_coordinate
  claim decimal(size).size == 6 - leading_zeros(size)
  claim every at, c in decimal(size) { c == digit_list(size)[leading_zeros(size) + at] + '0' }
  decreases size

  if size >= 10 { decimal_is_digits(size / 10) }
}

proof fn digits_are_bytes(size: Int) {
  require 0 <= size <= keys.max_coordinate
  claim six_digits(size) < 1 << 48
  claim every at in 0..6 { byte_of(six_digits(size), at) == digit_list(size)[at] < 10 }
}

proof fn zeros_are_dropped(padded: u64, is_negative: Bool, separator: u8, zeros: Int) {
  require padded < 1 << 48, every at in 0..6 { byte_of(padded, at) < 10 }
  require 0 <= zeros <= 5, every at in 0..5 { at >= zeros or byte_of(padded, at) == 0 }
  require zeros == 5 or byte_of(padded, zeros) != 0

  spec word = word_of(padded, is_negative, separator).0
  spec size = word_of(padded, is_negative, separator).1
  spec sign = Int(is_negative)
  claim size == sign + 7 - zeros
  claim (not is_negative or byte_of(word, 0) == '-')
    and byte_of(word, sign + 6 - zeros) == separator

  claim every at in 0..6 {
    at >= 6 - zeros or byte_of(word, sign + at) == byte_of(padded, zeros + at) + '0'
  }

  prove (padded | (1 << 40)).trailing_zeros() & 56 == 8 * zeros by bits
}

proof fn word_is_spelled(value: Int, separator: u8) {
  require -keys.max_coordinate <= value <= keys.max_coordinate

  spec (word, size) = (spelled(value, separator).0, spelled(value, separator).1)
  claim bytes_of(word, size) == signed_decimal(value) + [separator]

  decimal_is_digits(value.abs())
  digits_are_bytes(value.abs())
  zeros_are_dropped(six_digits(value.abs()), value < 0, separator, leading_zeros(value.abs()))
  prove every at, c in decimal(value.abs()) { byte_of(word, Int(value < 0) + at) == c }
}
