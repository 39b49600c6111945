// Writes keys as text, exactly as recording.to_text would.
import /src/space { Axes }
import ./keys { Axis, Key }

const block_size = 128
const longest_line = 24

// A number with its sign and separator fits in a word, with its first byte lowest.
data Column {
  words: [u64; block_size] = [0; block_size],
  sizes: [u8; block_size] = [0; block_size],
}

// Room for a block's text, and for the numbers on their way to it.
pub type Printer {
  columns: [Column; 3] = [Column {}, Column {}, Column {}],
  text: [u8; block_size * longest_line] = [0; block_size * longest_line],
}

pub fn Printer.new() -> Printer { Printer {} }

pub simd fn Printer.add_lines(edit self, specks: [Key], axes: Axes, edit text: List<u8>) {
  for first in 0..specks.size by block_size {
    block = specks[first..min(first + block_size, specks.size)]
    for row in 0..(block.size + 7) / 8 {
      var eight = [keys.zero; 8]
      if 8 * row + 8 <= block.size {
        for k in 0..8 { eight[k] = block[8 * row + k] }
      } else {
        eight[..block.size - 8 * row].copy_from(block[8 * row..])
      }

      spell(eight, 0, ' ', 8 * row, edit @columns[0])
      spell(eight, 1, if axes == 2 { '\n' } else { ' ' }, 8 * row, edit @columns[1])
      if axes == 3 { spell(eight, 2, '\n', 8 * row, edit @columns[2]) }
    }

    var size = 0
    for at in 0..block.size {
      for axis in 0..3 {
        if axis >= axes { continue }
        @text.store_le64(size, @columns[axis].words[at])
        size += @columns[axis].sizes[at]
      }
    }

    text.extend(@text[..size])
  }
}

// Divides by multiplying, in ever narrower lanes: into thousands, then hundreds, then tens.
inline fn spell(specks: [Key; 8], axis: Axis, separator: u8, at: Size, edit column: Column) {
  require at + 8 <= block_size

  var words = [u64(0); 8], sizes = [u64(0); 8]
  for k in 0..8 {
    value = keys.coordinate(specks[k], axis)
    size = u64(value.abs())
    high = (size * 1_099_511_628) >> 40
    halves = high | ((size -% 1000 * high) <<% 24)
    hundreds = ((halves *% 41) >> 12) & 0x0f00_000f
    rests = halves -% hundreds *% 100
    tens = ((rests *% 103) >> 10) & 0x0f00_000f
    digits = hundreds | (tens <<% 8) | ((rests -% tens *% 10) <<% 16)

    var zeros = u64(0)
    for power in [10, 100, 1000, 10_000, 100_000] { zeros += u64(size < power) }
    word = (digits | 0x3030_3030_3030 | (u64(separator) << 48)) >> Int(8 * zeros)
    words[k] = if value < 0 { (word <<% 8) | '-' } else { word }
    sizes[k] = 7 + u64(value < 0) -% zeros
  }

  for k in 0..8 {
    (column.words[at + k], column.sizes[at + k]) = (words[k], u8.wrap(sizes[k]))
  }
}
