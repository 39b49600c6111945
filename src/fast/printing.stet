// Writes keys as text, exactly as recording.to_text would.
part proofs/printing

import /src/recording { line_of, lines_of }
import /src/space { Axes }
import ./keys { Axis, Key }

const block_size = 128
const longest_line = 24

type WordSize = Int where 0 <= it <= 8

// A number with its sign and separator fits in a word, with its first byte lowest.
data Column {
  words: [u64; block_size] = [0; block_size],
  sizes: [WordSize; block_size] = [0; block_size],
}

// Room for a block's text, and for the numbers on their way to it.
pub type Printer {
  columns: [Column; 3] = [Column {}, Column {}, Column {}],
  text: [u8; block_size * longest_line] = [0; block_size * longest_line],
}

pub fn Printer.new() -> Printer { Printer {} }

pub simd fn Printer.add_lines(edit self, specks: [Key], axes: Axes, edit text: List<u8>) {
  proved require every key in specks { keys.is_in_range(key) }
  claim never panics
  claim text == old text + lines_of(specks.map(keys.position), axes)

  var first = 0
  while first < specks.size {
    block = specks[first..min(first + block_size, specks.size)]
    for row in 0..(block.size + 7) / 8 {
      invariant every at in 0..min(8 * row, block.size) { @has_line(at, block[at], axes) }

      eight = eight_of(block, 8 * row)
      spell(eight, 0, ' ', 8 * row, edit @columns[0])
      spell(eight, 1, if axes == 2 { '\n' } else { ' ' }, 8 * row, edit @columns[1])
      if axes == 3 { spell(eight, 2, '\n', 8 * row, edit @columns[2]) }
    }

    size = if axes == 3 { @join_columns(block, 3) } else { @join_columns(block, 2) }
    text.extend(@text[..size])
    first += block.size
  }
}

// The last eight of a block are filled up with zeros.
inline fn eight_of(block: [Key], start: Size) -> [Key; 8] {
  require start <= block.size
  claim every k in 0..8 { result[k] == (block.get(start + k) else keys.zero) }

  var eight = [keys.zero; 8]
  if start + 8 <= block.size {
    for k in 0..8 { eight[k] = block[start + k] }
  } else {
    eight[..block.size - start].copy_from(block[start..])
  }

  eight
}

inline fn Printer.join_columns(edit self, block: [Key], axes: Axes) -> Size {
  require block.size <= block_size
  proved require every at, key in block { @has_line(at, key, axes) }
  claim never panics
  claim result <= @text.size and @text[..result] == lines_of(block.map(keys.position), axes)

  var size = 0
  for at in 0..block.size {
    invariant @columns == old @columns and 0 <= size <= longest_line * at

    add_word(@columns[0], at, edit @text, edit size)
    add_word(@columns[1], at, edit @text, edit size)
    if axes == 3 { add_word(@columns[2], at, edit @text, edit size) }
  }

  size
}

inline fn add_word(column: Column, at: Size, edit text: [u8], edit size: Int) {
  require at < block_size, 0 <= size <= text.size - 8
  claim size == old size + column.sizes[at]
    and text[..size] == (old text)[..old size] + column.text_at(at)

  text.store_le64(size, column.words[at])
  size += column.sizes[at]
}

inline fn spell(specks: [Key; 8], axis: Axis, separator: u8, at: Size, edit column: Column) {
  require at + 8 <= block_size
  proved require every key in specks { keys.is_in_range(key) }
  claim never panics
  claim every line in 0..at { column.text_at(line) == (old column).text_at(line) }
  claim every line in at..at + 8 {
    column.text_at(line) == signed_decimal(keys.coordinate(specks[line - at], axis)) + [separator]
  }

  digits = digits_of(specks, axis)
  for k in 0..8 {
    (column.words[at + k], column.sizes[at + k]) =
      word_of(digits.load_le64(8 * k), keys.coordinate(specks[k], axis) < 0, separator)
  }

  prove every line in at..at + 8 {
    column.text_at(line) == signed_decimal(keys.coordinate(specks[line - at], axis)) + [separator]
  } by {
    word_is_spelled(keys.coordinate(specks[line - at], axis), separator)
  }
}

// Drops the leading zeros of six digits, and adds the sign and the separator.
inline fn word_of(padded: u64, is_negative: Bool, separator: u8) -> (u64, WordSize) {
  skipped = (padded | (1 << 40)).trailing_zeros() & 56
  word = (padded | 0x3030_3030_3030 | (u64(separator) << 48)) >> skipped
  (
    if is_negative { (word <<% 8) | '-' } else { word },
    (if is_negative { 8 } else { 7 }) - (skipped >> 3),
  )
}

// Returns a word of six digits for each speck. It divides by multiplying: first into three pairs of
// digits, and then all the pairs at once.
inline fn digits_of(specks: [Key; 8], axis: Axis) -> [u8; 64] {
  proved require every key in specks { keys.is_in_range(key) }
  claim never panics
  claim every k in 0..8 {
    result.load_le64(8 * k) == six_digits(keys.coordinate(specks[k], axis).abs())
  }

  // Each 16-bit lane of `own` has the number down to one pair, and that of `above` down to the
  // last.
  var own = [u8(0); 64], above = [u8(0); 64], digits = [u8(0); 64]
  for k in 0..8 {
    invariant every done in 0..k {
      (own.load_le64(8 * done), above.load_le64(8 * done))
        == lanes_of(u64(keys.coordinate(specks[done], axis).abs()))
    }

    (mine, leading) = lanes_of(u64(keys.coordinate(specks[k], axis).abs()))
    own.store_le64(8 * k, mine)
    above.store_le64(8 * k, leading)
  }

  for k in 0..32 {
    invariant every done in 0..k {
      digits.load_le16(2 * done) == two_digits(own.load_le16(2 * done), above.load_le16(2 * done))
    }

    digits.store_le16(2 * k, two_digits(own.load_le16(2 * k), above.load_le16(2 * k)))
  }

  prove every k in 0..8 {
    digits.load_le64(8 * k) == six_digits(keys.coordinate(specks[k], axis).abs())
  } by {
    has_four_lanes(own, k)
    has_four_lanes(above, k)
    has_four_lanes(digits, k)
    lanes_are_digits(keys.coordinate(specks[k], axis).abs(), digits.load_le64(8 * k))
  }

  digits
}

inline fn lanes_of(size: u64) -> (u64, u64) {
  require size <= 1 << keys.field_bits

  leading = ((size * 109_951_163) >> 40) | (((size * 42_949_673) >> 32) <<% 16)
  (leading | ((size & 0xffff) << 32), leading <<% 16)
}

inline fn two_digits(own: u16, above: u16) -> u16 {
  pair = own -% 100 *% above
  tens = (pair *% 103) >> 10
  (pair <<% 8) -% tens *% (10 * 256 - 1)
}
