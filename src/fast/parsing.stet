// Reads lines of a recording as keys. Lines that have just digits, minus signs and single spaces
// are read with vectors, a batch at a time, and any others go through recording.read_line.
import masks
import /src/recording
import /src/space { Axes }
import ./keys { Key }

const batch_bytes = 2048

// A batch's loads begin this far before it, and end this far after.
const margin_before = 8
const margin_after = 72

// Numbers are converted in groups that hold a whole number of lines, with either count of axes.
const group_size = 24
const max_numbers = batch_bytes + 64 + group_size

const each_byte: u64 = 0x0101_0101_0101_0101

// The specks of some lines, and for each blank line, how many specks come before it. It isn't whole
// if a line is bad, a speck has no key, or two have different axes.
pub data Sheet {
  axes: Axes? = none,
  keys: List<Key> = [],
  ends: List<Size> = [],
  is_whole: Bool = false,
}

// Reads text[start..end], which is whole lines, into a list that's empty.
pub fn parse(text: [u8], start: Size, end: Size, take room: List<Key>) -> Sheet {
  require start <= end <= text.size

  var sheet = Sheet { keys: room }, words = [u64(0); max_numbers], at = start
  sheet.keys.reserve((end - start) / 12)
  while at < end {
    limit = min(at + batch_bytes, min(end, text.size - margin_after))
    var stop = at + 1
    if sheet.axes is some(axes) and margin_before <= at < limit {
      if text[at..limit].find_last('\n') is some(last) {
        stop = at + last + 1
        batch = text[at - margin_before..stop + margin_after]
        if read_batch(batch, axes, edit words, edit sheet.keys) { at = stop }
      }
    }

    while at < stop {
      line_end = at + text[at..end].find_or_end('\n')
      if not sheet.add_line(text[at..line_end]) { return sheet }
      at = line_end + 1
    }
  }

  sheet.is_whole = true
  sheet
}

fn Sheet.add_line(edit self, line: [u8]) -> Bool {
  found = recording.read_line(line.strip_suffix("\r") else line) catch _ { return false }
  :speck(axes, position) = found else {
    @ends.push(@keys.size)
    return true
  }

  if @axes is some(first) and first != axes { return false }
  @axes = axes
  @keys.push(keys.key_of(position) else return false)
  true
}

// Takes whole lines with their margins. Returns false, and adds nothing, unless they're all simple.
simd fn read_batch(
  batch: [u8],
  axes: Axes,
  edit words: [u64; max_numbers],
  edit found: List<Key>,
) -> Bool {
  count = collect_words(batch, edit words)
  if count % axes != 0 { return false }

  // What comes before each number of a group.
  var separators = [each_byte * ' '; group_size]
  for at in 0..group_size by axes { separators[at] = each_byte * '\n' }

  // The last group is filled up with zeros.
  for at in count..count.round_up(group_size) {
    words[at] = (separators[at % group_size] >> 8) | (u64('0') << 56)
  }

  var faults = [u64(0); 8]
  for start in 0..count by group_size {
    edit group = words[start..start + group_size]
    for row in 0..3 {
      var numbers = [u64(0); 8], before = [u64(0); 8]
      for k in 0..8 {
        (numbers[k], before[k]) = (group[8 * row + k], separators[8 * row + k])
      }

      convert(edit numbers, before, edit faults)
      for k in 0..8 { group[8 * row + k] = numbers[k] }
    }
  }

  if faults != [0; 8] { return false }
  lines = count / axes
  found.grow_by(lines, 0)
  edit added = found.last_items(lines)
  if axes == 3 {
    for at in 0..lines {
      added[at] = key_from(words[3 * at], words[3 * at + 1], words[3 * at + 2])
    }
  } else {
    for at in 0..lines { added[at] = key_from(words[2 * at], words[2 * at + 1], 0) }
  }

  true
}

inline fn key_from(x: u64, y: u64, z: u64) -> Key {
  keys.zero +% keys.offset(Int.wrap(x), Int.wrap(y), Int.wrap(z))
}

// Stores the eight bytes that come before each space or control character, and counts those words.
inline fn collect_words(batch: [u8], edit words: [u64; max_numbers]) -> Size {
  size = batch.size - margin_before - margin_after
  var count = 0
  for start in 0..size by 64 {
    block = batch[start..start + 72]
    var ends = masks.bitmask_x64(k => block[margin_before + k] <= ' ')
    if size - start < 64 { ends &= (u64(1) << (size - start)) - 1 }
    edit out = words[count..count + 64]
    count += ends.count_ones()

    // Storing a few too many is quicker than a loop whose length can't be predicted.
    for first in 0..64 by 16 {
      for k in 0..16 {
        out[first + k] = block.load_le64(masks.first_set_bit(ends))
        ends = masks.clear_first_set_bit(ends)
      }

      if ends == 0 { break }
    }
  }

  count
}

// Turns each word into its number, modulo 2^64. It has to end in the expected separator, perhaps a
// minus sign, and from one to six digits, or else its lane of `faults` gets a bit.
inline fn convert(edit numbers: [u64; 8], separators: [u64; 8], edit faults: [u64; 8]) {
  var digits = [u64(0); 8], is_negative = [false; 8]
  for k in 0..8 {
    word = numbers[k].swap_bytes()  // The last digit is now lowest.
    values = word ^ (each_byte * '0')
    others = ((values +% each_byte * 0x76) | values) & (each_byte * 0x80)
    through = others ^ (others -% 1)  // The digits, and the byte that stops them.
    digit_bytes = through >> 8
    stop = through ^ digit_bytes
    is_negative[k] = (word ^ (each_byte * '-')) & stop == 0
    separator = if is_negative[k] { stop <<% 8 } else { stop }
    faults[k] |= ((word ^ separators[k]) & separator) | (stop & 0xff00_0000_0000_00ff)
    digits[k] = values & digit_bytes
  }

  var bytes = [u8(0); 64], pairs = [u16(0); 32], fours = [u32(0); 16]
  for k in 0..8 { bytes.store_le64(8 * k, digits[k]) }
  for k in 0..32 { pairs[k] = u16(bytes[2 * k]) + 10 * u16(bytes[2 * k + 1]) }
  for k in 0..16 { fours[k] = u32(pairs[2 * k]) + 100 * u32(pairs[2 * k + 1]) }
  for k in 0..8 {
    size = u64(fours[2 * k]) + 10_000 * u64(fours[2 * k + 1])
    numbers[k] = if is_negative[k] { 0 -% size } else { size }
  }
}
