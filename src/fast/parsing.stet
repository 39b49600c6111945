// Reads lines of a recording as keys. Lines that have just digits, minus signs and single spaces
// are read with vectors, a batch at a time, and any others go through recording.read_line.
part proofs/parsing

import masks
import /src/recording
import /src/rows { Row }
import /src/space { Axes, Vector }
import ./keys { Key }

const batch_bytes = 2048

// A batch's loads begin this far before it, and end this far after.
const margin_before = 8
const margin_after = 72

// Numbers are converted in groups that hold a whole number of lines, with either count of axes.
const group_size = 24
const max_numbers = batch_bytes + 64 + group_size

const each_byte: u64 = 0x0101_0101_0101_0101

// The specks of some lines, and for each blank line, how many specks come before it. It isn't whole
// if a line is bad, a speck has no key, or two have different axes.
pub data Sheet {
  axes: Axes? = none,
  keys: List<Key> = [],
  ends: List<Size> = [],
  is_whole: Bool = false,
}

// The lines that it stands for.
pub spec fn Sheet.rows(self) -> [Row] { rows_between(@keys, @ends, @axes else 2) }

pub spec fn rows_between(found: [Key], ends: [Size], axes: Axes) -> [Row] {
  decreases ends.size

  if ends.size == 0 { return rows_of(found, axes) }
  last = min(ends[ends.size - 1], found.size)
  rows_between(found[..last], ends[..ends.size - 1], axes)
    + [rows.blank()]
    + rows_of(found[last..], axes)
}

pub spec fn Sheet.is_fit(self) -> Bool {
  (@axes is none) == (@keys.size == 0)
    and (every key in @keys {
      keys.is_key(key) and (@axes == 3 or keys.position(key)[2] == 0)
    })
    and every j, end in @ends {
      end <= @keys.size and every i in 0..j { @ends[i] <= end }
    }
}

// If it's whole, it has just what these lines say.
pub spec fn Sheet.is_from(self, text: [u8]) -> Bool {
  if @is_whole { @is_fit() and @rows() == rows.rows_in(text) }
}

// Reads text[start..end], which is whole lines, into a list that's used again.
pub fn parse(text: [u8], start: Size, end: Size, take room: List<Key>) -> Sheet {
  require start <= end <= text.size
  claim if rows.is_whole(text[start..end]) { result.is_from(text[start..end]) }

  var sheet = Sheet { keys: room }, words = [u64(0); max_numbers], at = start
  sheet.keys.clear()
  sheet.keys.reserve((end - start) / 12)
  while at < end {
    invariant start <= at
      and not sheet.is_whole
      and sheet.is_fit()
      and (sheet.axes is none or at > start)
    invariant if rows.is_whole(text[start..end]) { at <= end and sheet.has_read(text, start, at) }

    limit = min(at + batch_bytes, min(end, text.size - margin_after))
    var stop = at + 1
    if sheet.axes is some(axes) and margin_before <= at < limit {
      if text[at..limit].find_last('\n') is some(last) {
        stop = at + last + 1
        spec earlier = sheet
        batch = text[at - margin_before..stop + margin_after]
        if read_batch(batch, axes, edit words, edit sheet.keys) {
          proof batch_is_added(earlier, sheet, text, start, at, stop)
          at = stop
        }
      }
    }

    while at < stop {
      invariant start <= at
        and stop <= end
        and not sheet.is_whole
        and sheet.is_fit()
        and (sheet.axes is none or at > start)
      invariant at == start or at > end or text[at - 1] == '\n'

      line_end = at + text[at..end].find_or_end('\n')
      if not sheet.add_line(text[at..line_end]) { return sheet }
      at = line_end + 1
    }
  }

  sheet.is_whole = true
  sheet
}

fn Sheet.add_line(edit self, line: [u8]) -> Bool {
  proved require @is_fit()
  claim @is_whole == old @is_whole
  claim if result {
    @is_fit() and @rows() == (old self).rows() + [rows.row_in(line.strip_suffix("\r") else line)]
  }

  found = recording.read_line(line.strip_suffix("\r") else line) catch _ { return false }
  :speck(axes, position) = found else {
    @ends.push(@keys.size)
    return true
  }

  if @axes is some(first) and first != axes { return false }
  key = keys.key_of(position) else return false
  proof if @axes is none { blanks_have_no_axes(@ends, axes) }
  proof keys_are_added(@keys, [key], @ends, axes)
  @axes = axes
  @keys.push(key)
  true
}

// Takes whole lines with their margins. Returns false, and adds nothing, unless they're all simple.
simd fn read_batch(
  batch: [u8],
  axes: Axes,
  edit words: [u64; max_numbers],
  edit found: List<Key>,
) -> Bool {
  proved require margin_before + margin_after
    < batch.size
    <= margin_before + batch_bytes + margin_after
  proved require batch[margin_before - 1] == '\n', batch[batch.size - margin_after - 1] == '\n'
  claim found.size >= old found.size
    and found[..old found.size] == old found
    and (result or found == old found)
  claim every key in found[old found.size..] {
    keys.is_key(key) and (axes == 3 or keys.position(key)[2] == 0)
  }

  claim if result {
    rows_of(found[old found.size..], axes)
      == rows.rows_in(batch[margin_before..batch.size - margin_after])
  }

  count = collect_words(batch, edit words)
  spec collected = words[..count]
  if count % axes != 0 or not convert_all(edit words, count, axes) { return false }
  spec size = batch.size - margin_before - margin_after
  proof numbers_are_found(batch, size, collected, words[..count], axes)
  lines = count / axes
  found.grow_by(lines, 0)
  join_numbers(words[..count], axes, edit found.last_items(lines))
  proof lines_are_read(words[..count], batch, gaps_in(batch, size), axes, found[old found.size..])
  true
}

// Turns words into numbers, unless one isn't simple.
inline fn convert_all(edit words: [u64; max_numbers], count: Size, axes: Axes) -> Bool {
  proved require count <= batch_bytes
  claim if result {
    every at in 0..count {
      is_converted((old words)[at], separator_at(at, axes), words[at])
    }
  }

  // What comes before each number of a group.
  var separators = [each_byte * ' '; group_size]
  for at in 0..group_size {
    if at % axes == 0 { separators[at] = each_byte * '\n' }
  }

  // The last group is filled up with zeros.
  for at in count..count.round_up(group_size) {
    words[at] = (separators[at % group_size] >> 8) | (u64('0') << 56)
  }

  spec filled = words
  var faults = [u64(0); 8]
  for start in 0..count by group_size {
    invariant every at in start..max_numbers { words[at] == filled[at] }
    invariant if faults == [0; 8] {
      every at in 0..min(start, count) {
        is_converted(filled[at], separator_at(at, axes), words[at])
      }
    }

    prove every at in start..start + group_size { separators[at - start] == separator_at(at, axes) }
    convert_group(edit words[start..start + group_size], separators, edit faults)
  }

  faults == [0; 8]
}

inline fn convert_group(edit group: [u64], separators: [u64; group_size], edit faults: [u64; 8]) {
  require group.size == group_size
  proved require every separator in separators { is_separator(separator) }
  claim if faults == [0; 8] {
    old faults == [0; 8]
      and every at, number in group { is_converted((old group)[at], separators[at], number) }
  }

  for row in 0..3 {
    invariant every at in 8 * row..group_size { group[at] == (old group)[at] }
    invariant if faults == [0; 8] {
      old faults == [0; 8]
        and every at in 0..8 * row { is_converted((old group)[at], separators[at], group[at]) }
    }

    var numbers = [u64(0); 8], before = [u64(0); 8]
    for k in 0..8 {
      (numbers[k], before[k]) = (group[8 * row + k], separators[8 * row + k])
    }

    convert(edit numbers, before, edit faults)
    for k in 0..8 { group[8 * row + k] = numbers[k] }
  }
}

inline fn join_numbers(numbers: [u64], axes: Axes, edit added: [Key]) {
  require numbers.size == axes * added.size
  claim every line, key in added { key == keys.key_at(speck_at(numbers, line, axes)) }

  if axes == 3 {
    for at in 0..added.size {
      added[at] = key_from(numbers[3 * at], numbers[3 * at + 1], numbers[3 * at + 2])
    }
  } else {
    for at in 0..added.size {
      added[at] = key_from(numbers[2 * at], numbers[2 * at + 1], 0)
    }
  }
}

inline fn key_from(x: u64, y: u64, z: u64) -> Key {
  keys.zero +% keys.offset(Int.wrap(x), Int.wrap(y), Int.wrap(z))
}

// Stores the eight bytes that come before each space or control character, and counts those words.
inline fn collect_words(batch: [u8], edit words: [u64; max_numbers]) -> Size {
  proved require margin_before + margin_after
    <= batch.size
    <= margin_before + batch_bytes + margin_after
  claim result <= batch_bytes
    and are_collected(words[..result], batch, batch.size - margin_before - margin_after)

  size = batch.size - margin_before - margin_after
  var count = 0
  for start in 0..size by 64 {
    block = batch[start..start + 72]
    var ends = masks.bitmask_x64(k => block[margin_before + k] <= ' ')
    if size - start < 64 { ends &= (u64(1) << (size - start)) - 1 }
    prove every k in 0..64 {
      has_bit(ends, k) == (start + k < size and batch[margin_before + start + k] <= ' ')
    }

    proof no_gaps_between(batch, start, reached(ends, start, size))
    spec earlier = words[..count]
    total = ends.count_ones()
    collect_block(
      block,
      ends,
      edit words[count..count + 64],
      proof_only(earlier),
      proof_only(batch),
      start,
    )
    count += total
  }

  count
}

// Storing a few too many is quicker than a loop whose length can't be predicted.
inline fn collect_block(
  block: [u8],
  marks: u64,
  edit out: [u64],
  earlier: ProofOnly<List<u64>>,
  batch: ProofOnly<List<u8>>,
  start: Int,
) {
  require block.size == 72, out.size == 64
  spec size = batch.size - margin_before - margin_after
  proved require 0 <= start < size,
    block == batch[start..start + 72],
    marks_gaps(marks, batch, start, size),
    are_collected(earlier, batch, reached(marks, start, size))
  claim are_collected(earlier + out[..marks.count_ones()], batch, min(start + 64, size))

  var ends = marks
  for first in 0..64 by 16 {
    invariant min(first, marks.count_ones()) == marks.count_ones() - ends.count_ones()
      and marks_gaps(ends, batch, start, size)
    invariant are_collected(
      earlier + out[..min(first, marks.count_ones())],
      batch,
      reached(ends, start, size),
    )

    for k in 0..16 {
      invariant min(first + k, marks.count_ones()) == marks.count_ones() - ends.count_ones()
        and marks_gaps(ends, batch, start, size)
      invariant are_collected(
        earlier + out[..min(first + k, marks.count_ones())],
        batch,
        reached(ends, start, size),
      )

      spec before = earlier + out[..min(first + k, marks.count_ones())]
      proof next_gap(before, ends, batch, start, size)
      out[first + k] = block.load_le64(masks.first_set_bit(ends))
      prove out[first + k] == batch.load_le64(start + masks.first_set_bit(ends))
      ends = masks.clear_first_set_bit(ends)
    }

    if ends == 0 { break }
  }
}

// Turns each word into its number, modulo 2^64. It has to end in the expected separator, perhaps a
// minus sign, and from one to six digits, or else its lane of `faults` gets a bit.
inline fn convert(edit numbers: [u64; 8], separators: [u64; 8], edit faults: [u64; 8]) {
  proved require every separator in separators { is_separator(separator) }
  claim every k in 0..8 {
    if faults[k] == 0 {
      (old faults)[k] == 0 and is_converted((old numbers)[k], separators[k], numbers[k])
    }
  }

  var digits = [u64(0); 8], is_negative = [false; 8]
  for k in 0..8 {
    invariant every left in k..8 { faults[left] == (old faults)[left] }
    invariant every done in 0..k {
      if faults[done] == 0 {
        (old faults)[done] == 0
          and is_scanned(numbers[done], separators[done], digits[done], is_negative[done])
      }
    }

    (found, has_sign, fault) = scan(numbers[k], separators[k])
    (digits[k], is_negative[k]) = (found, has_sign)
    faults[k] |= fault
  }

  sizes = decimal_values(digits)
  for k in 0..8 {
    invariant every done in 0..k {
      if faults[done] == 0 {
        is_converted((old numbers)[done], separators[done], numbers[done])
      }
    }

    proof if faults[k] == 0 {
      sign_is_added(numbers[k], separators[k], digits[k], is_negative[k], sizes[k])
    }

    numbers[k] = if is_negative[k] { 0 -% sizes[k] } else { sizes[k] }
  }
}

// Returns a word's digits, with the last one lowest, whether it has a minus sign, and any fault.
inline fn scan(text: u64, separators: u64) -> (u64, Bool, u64) {
  claim if is_separator(separators) and result.2 == 0 {
    is_scanned(text, separators, result.0, result.1)
  } by bits

  word = text.swap_bytes()
  values = word ^ (each_byte * '0')
  others = ((values +% each_byte * 0x76) | values) & (each_byte * 0x80)
  through = others ^ (others -% 1)  // The digits, and the byte that stops them.
  digit_bytes = through >> 8
  stop = through ^ digit_bytes
  is_negative = (word ^ (each_byte * '-')) & stop == 0
  separator = if is_negative { stop <<% 8 } else { stop }
  (
    values & digit_bytes,
    is_negative,
    ((word ^ separators) & separator) | (stop & 0xff00_0000_0000_00ff),
  )
}

inline fn decimal_values(digits: [u64; 8]) -> [u64; 8] {
  claim every k in 0..8 { result[k] == decimal_value(digits[k]) }

  var bytes = [u8(0); 64], pairs = [u16(0); 32], fours = [u32(0); 16], sizes = [u64(0); 8]
  for k in 0..8 {
    invariant every at in 0..8 * k { bytes[at] == byte_of(digits[at / 8], 7 - at % 8) }

    bytes.store_le64(8 * k, digits[k])
  }

  for k in 0..32 { pairs[k] = u16(bytes[2 * k]) + 10 * u16(bytes[2 * k + 1]) }
  for k in 0..16 { fours[k] = u32(pairs[2 * k]) + 100 * u32(pairs[2 * k + 1]) }
  for k in 0..8 {
    sizes[k] = u64(fours[2 * k]) + 10_000 * u64(fours[2 * k + 1])
  }

  sizes
}
