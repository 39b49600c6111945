// Writes keys as text, exactly as recording.to_text would.
import /src/space { Axes }
import ./keys { Axis, Key }

const block_size = 128
const longest_line = 24

type WordSize = Int where 0 <= it <= 8

// A number with its sign and separator fits in a word, with its first byte lowest.
data Column {
  words: [u64; block_size] = [0; block_size],
  sizes: [WordSize; block_size] = [0; block_size],
}

// Room for a block's text, and for the numbers on their way to it.
pub type Printer {
  columns: [Column; 3] = [Column {}, Column {}, Column {}],
  text: [u8; block_size * longest_line] = [0; block_size * longest_line],
}

pub fn Printer.new() -> Printer { Printer {} }

pub simd fn Printer.add_lines(edit self, specks: [Key], axes: Axes, edit text: List<u8>) {
  for first in 0..specks.size by block_size {
    block = specks[first..min(first + block_size, specks.size)]
    for row in 0..(block.size + 7) / 8 {
      var eight = [keys.zero; 8]
      if 8 * row + 8 <= block.size {
        for k in 0..8 { eight[k] = block[8 * row + k] }
      } else {
        eight[..block.size - 8 * row].copy_from(block[8 * row..])
      }

      spell(eight, 0, ' ', 8 * row, edit @columns[0])
      spell(eight, 1, if axes == 2 { '\n' } else { ' ' }, 8 * row, edit @columns[1])
      if axes == 3 { spell(eight, 2, '\n', 8 * row, edit @columns[2]) }
    }

    size = if axes == 3 { @join_columns(block.size, 3) } else { @join_columns(block.size, 2) }
    text.extend(@text[..size])
  }
}

inline fn Printer.join_columns(edit self, lines: Size, axes: Axes) -> Size {
  require lines <= block_size

  var size = 0
  for at in 0..lines {
    for axis in 0..axes {
      @text.store_le64(size, @columns[axis].words[at])
      size += @columns[axis].sizes[at]
    }
  }

  size
}

// Divides by multiplying: first into three pairs of digits, and then all the pairs at once.
inline fn spell(specks: [Key; 8], axis: Axis, separator: u8, at: Size, edit column: Column) {
  require at + 8 <= block_size

  // Each 16-bit lane of `own` has the number down to one pair, and that of `above` down to the
  // last.
  var own = [u8(0); 64], above = [u8(0); 64], digits = [u8(0); 64]
  for k in 0..8 {
    size = u64(keys.coordinate(specks[k], axis).abs())
    leading = ((size * 109_951_163) >> 40) | (((size * 42_949_673) >> 32) <<% 16)
    own.store_le64(8 * k, leading | ((size & 0xffff) << 32))
    above.store_le64(8 * k, leading <<% 16)
  }

  for k in 0..32 {
    pair = own.load_le16(2 * k) -% 100 *% above.load_le16(2 * k)
    tens = (pair *% 103) >> 10
    digits.store_le16(2 * k, (pair <<% 8) -% tens *% (10 * 256 - 1))
  }

  for k in 0..8 {
    is_negative = keys.coordinate(specks[k], axis) < 0
    padded = digits.load_le64(8 * k)
    skipped = (padded | (1 << 40)).trailing_zeros() & 56
    word = (padded | 0x3030_3030_3030 | (u64(separator) << 48)) >> skipped
    column.words[at + k] = if is_negative { (word <<% 8) | '-' } else { word }
    column.sizes[at + k] = (if is_negative { 8 } else { 7 }) - (skipped >> 3)
  }
}
