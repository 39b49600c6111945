// Why a batch is read as its lines would be, one at a time.
part of parsing

// Counts back from a word's last byte.
spec fn byte_of(word: u64, back: Int) -> u64 {
  match back {
    0 => word >> 56
    1 => (word >> 48) & 255
    2 => (word >> 40) & 255
    3 => (word >> 32) & 255
    4 => (word >> 24) & 255
    5 => (word >> 16) & 255
    6 => (word >> 8) & 255
    _ => word & 255
  }
}

spec fn is_digit(word: u64, back: Int) -> Bool { 48 <= byte_of(word, back) <= 57 }

spec fn digit_count(word: u64) -> Int {
  if not is_digit(word, 0) { return 0 }
  if not is_digit(word, 1) { return 1 }
  if not is_digit(word, 2) { return 2 }
  if not is_digit(word, 3) { return 3 }
  if not is_digit(word, 4) { return 4 }
  if not is_digit(word, 5) { return 5 }
  if not is_digit(word, 6) { 6 } else { 7 }
}

spec fn has_minus(word: u64) -> Bool { byte_of(word, digit_count(word)) == 45 }

spec fn length_of(word: u64) -> Int { digit_count(word) + Int(has_minus(word)) }

spec fn digit(word: u64, back: Int) -> u64 {
  if back < digit_count(word) { byte_of(word, back) & 15 } else { 0 }
}

spec fn size_of(word: u64) -> Int {
  digit(word, 0)
    + 10 * digit(word, 1)
    + 100 * digit(word, 2)
    + 1000 * digit(word, 3)
    + 10_000 * digit(word, 4)
    + 100_000 * digit(word, 5)
}

// Whether the word ends in this separator, perhaps a minus sign, and from one to six digits.
spec fn is_simple(word: u64, separator: u64) -> Bool {
  1 <= digit_count(word) <= 6 and byte_of(word, length_of(word)) == separator & 255
}

spec fn is_scanned(word: u64, separator: u64, digits: u64, is_negative: Bool) -> Bool {
  is_simple(word, separator)
    and is_negative == has_minus(word)
    and byte_of(digits, 7) == digit(word, 0)
    and byte_of(digits, 6) == digit(word, 1)
    and byte_of(digits, 5) == digit(word, 2)
    and byte_of(digits, 4) == digit(word, 3)
    and byte_of(digits, 3) == digit(word, 4)
    and byte_of(digits, 2) == digit(word, 5)
    and byte_of(digits, 1) == 0
    and byte_of(digits, 0) == 0
}

spec fn is_converted(word: u64, separator: u64, number: u64) -> Bool {
  opaque

  is_simple(word, separator)
    and Int.wrap(number) == if has_minus(word) { -size_of(word) } else { size_of(word) }
}

spec fn decimal_value(digits: u64) -> Int {
  Int(byte_of(digits, 7))
    + 10 * byte_of(digits, 6)
    + 100 * byte_of(digits, 5)
    + 1000 * byte_of(digits, 4)
    + 10_000 * byte_of(digits, 3)
    + 100_000 * byte_of(digits, 2)
    + 1_000_000 * byte_of(digits, 1)
    + 10_000_000 * byte_of(digits, 0)
}

proof fn sign_is_added(word: u64, separator: u64, digits: u64, is_negative: Bool, size: u64) {
  require is_scanned(word, separator, digits, is_negative), size == decimal_value(digits)
  claim is_converted(word, separator, if is_negative { 0 -% size } else { size })
}

spec fn is_separator(word: u64) -> Bool { word == each_byte * ' ' or word == each_byte * '\n' }

// What comes before the number with this index.
spec fn separator_at(index: Int, axes: Axes) -> u64 {
  if index % axes == 0 { each_byte * '\n' } else { each_byte * ' ' }
}

// Where the spaces and control characters are among the first bytes after the margin.
spec fn gaps_in(batch: [u8], size: Int) -> [Int] {
  require size + margin_before <= batch.size
  claim result.size <= max(size, 0)

  if size <= 0 { return [] }
  gaps_in(batch, size - 1) + if batch[margin_before + size - 1] <= ' ' { [size - 1] } else { [] }
}

spec fn are_collected(words: [u64], batch: [u8], size: Int) -> Bool {
  size + margin_before <= batch.size
    and words.size == gaps_in(batch, size).size
    and every at, gap in gaps_in(batch, size) {
      0 <= gap < size and words[at] == batch.load_le64(gap)
    }
}

proof fn no_gaps_between(batch: [u8], from: Int, to: Int) {
  require 0 <= from <= to,
    to + margin_before <= batch.size,
    every at in from..to { batch[margin_before + at] > ' ' }
  claim gaps_in(batch, to) == gaps_in(batch, from)
  decreases to - from

  if from < to { no_gaps_between(batch, from, to - 1) }
}

// Whether `left` marks the gaps of a block, from its own lowest bit on.
spec fn marks_gaps(left: u64, batch: [u8], start: Int, size: Int) -> Bool {
  0 <= start and size + margin_before <= batch.size and every k in masks.first_set_bit(left)..64 {
    has_bit(left, k) == (start + k < size and batch[margin_before + start + k] <= ' ')
  }
}

spec fn reached(left: u64, start: Int, size: Int) -> Int {
  min(start + masks.first_set_bit(left), size)
}

proof fn next_gap(words: [u64], left: u64, batch: [u8], start: Int, size: Int) {
  require marks_gaps(left, batch, start, size),
    are_collected(words, batch, reached(left, start, size))

  spec rest = masks.clear_first_set_bit(left)
  claim marks_gaps(rest, batch, start, size) and (left.count_ones() == 0) == (left == 0)
  claim if left != 0 {
    rest.count_ones() == left.count_ones() - 1 and start + masks.first_set_bit(left) < size
  }

  claim if left != 0 {
    are_collected(
      words + [batch.load_le64(start + masks.first_set_bit(left))],
      batch,
      reached(rest, start, size),
    )
  }

  if left != 0 {
    gap = start + masks.first_set_bit(left)
    prove has_bit(left, masks.first_set_bit(left)) and gap < size

    no_gaps_between(batch, gap + 1, reached(rest, start, size))
    prove gaps_in(batch, gap + 1) == gaps_in(batch, gap) + [gap]
  }
}

// The index in the batch of the separator before a number. The first is in the margin.
spec fn cut_at(gaps: [Int], index: Int) -> Int { margin_before + (gaps.get(index - 1) else -1) }

proof fn gaps_are_all(batch: [u8], size: Int) {
  require 0 <= size, size + margin_before <= batch.size

  spec gaps = gaps_in(batch, size)
  claim every index, gap in gaps {
    0 <= gap < size
      and batch[margin_before + gap] <= ' '
      and margin_before - 1 <= cut_at(gaps, index) < margin_before + gap
      and every at in cut_at(gaps, index) + 1..margin_before + gap { batch[at] > ' ' }
  }

  claim every at in cut_at(gaps, gaps.size) + 1..margin_before + size {
    0 <= at and batch[at] > ' '
  }

  decreases size

  if size > 0 { gaps_are_all(batch, size - 1) }
}

// Whether what's between two separators is this number.
spec fn is_number(batch: [u8], from: Int, to: Int, number: Int) -> Bool {
  0 <= from
    and from + 1 < to < batch.size
    and -keys.max_coordinate <= number <= keys.max_coordinate
    and (every at in from + 1..to { batch[at] > ' ' })
    and parsed_int(batch[from + 1..to]) == number
}

proof fn word_has_bytes(bytes: [u8], at: Int) {
  require 0 <= at, at + 8 <= bytes.size
  claim every back in 0..8 { byte_of(bytes.load_le64(at), back) == bytes[at + 7 - back] }
}

proof fn digits_have_value(digits: [u8], word: u64) {
  require digits.size == digit_count(word), 1 <= digits.size <= 6
  require every back in 0..digits.size { byte_of(word, back) == digits[digits.size - 1 - back] }
  claim value_of_digits(digits, 10) == size_of(word) <= keys.max_coordinate
    and every byte in digits { '0' <= byte <= '9' }
}

proof fn word_is_number(batch: [u8], from: Int, to: Int, separator: u64, number: u64) {
  require 0 <= from < to < batch.size,
    8 <= to,
    batch[from] <= ' ',
    every at in from + 1..to { batch[at] > ' ' }
  require is_separator(separator), is_converted(batch.load_le64(to - 8), separator, number)
  claim batch[from] == separator & 255 and is_number(batch, from, to, Int.wrap(number))

  word = batch.load_le64(to - 8)
  word_has_bytes(batch, to - 8)
  digits = batch[to - digit_count(word)..to]
  digits_have_value(digits, word)
}

// Whether the numbers lie between the gaps, with this many to a line.
spec fn are_numbers(numbers: [u64], batch: [u8], gaps: [Int], axes: Axes) -> Bool {
  numbers.size == gaps.size
    and margin_before <= batch.size
    and (every index, number in numbers {
      is_number(batch, cut_at(gaps, index), cut_at(gaps, index + 1), Int.wrap(number))
    })
    and every index in 0..numbers.size + 1 {
      margin_before - 1 <= cut_at(gaps, index) < batch.size
        and batch[cut_at(gaps, index)] == separator_at(index, axes) & 255
    }
}

proof fn numbers_are_found(batch: [u8], size: Int, words: [u64], numbers: [u64], axes: Axes) {
  require 0 < size,
    are_collected(words, batch, size),
    batch[margin_before - 1] == '\n',
    batch[margin_before + size - 1] == '\n'
  require numbers.size == words.size,
    words.size % axes == 0,
    every at, word in words { is_converted(word, separator_at(at, axes), numbers[at]) }

  spec gaps = gaps_in(batch, size)
  claim are_numbers(numbers, batch, gaps, axes)
    and cut_at(gaps, gaps.size) == margin_before + size - 1

  gaps_are_all(batch, size)
  prove every index, number in numbers {
    is_number(batch, cut_at(gaps, index), cut_at(gaps, index + 1), Int.wrap(number))
      and batch[cut_at(gaps, index)] == separator_at(index, axes) & 255
  } by {
    word_is_number(
      batch,
      cut_at(gaps, index),
      cut_at(gaps, index + 1),
      separator_at(index, axes),
      number,
    )
  }
}

proof fn number_comes_first(batch: [u8], from: Int, to: Int, end: Int, number: Int) {
  require is_number(batch, from, to, number), to <= end < batch.size, to == end or batch[to] == ' '
  claim rows.numbers_in(batch[from + 1..end])
    == [some(number)] + if to == end { [] } else { rows.numbers_in(batch[to + 1..end]) }
}

spec fn speck_at(numbers: [u64], line: Int, axes: Axes) -> Vector {
  first = if axes == 3 { 3 * line } else { 2 * line }
  [
    Int.wrap(numbers.get(first) else 0),
    Int.wrap(numbers.get(first + 1) else 0),
    if axes == 3 { Int.wrap(numbers.get(first + 2) else 0) } else { 0 },
  ]
}

proof fn line_is_read(numbers: [u64], batch: [u8], gaps: [Int], axes: Axes, line: Int) {
  require are_numbers(numbers, batch, gaps, axes), 0 <= line, axes * (line + 1) <= numbers.size
  require batch.size <= margin_before + batch_bytes + margin_after  // So no line is too long.

  spec (start, end) = (cut_at(gaps, axes * line) + 1, cut_at(gaps, axes * (line + 1)))
  claim keys.is_within(speck_at(numbers, line, axes), keys.max_coordinate)
  claim margin_before <= start < end < batch.size
    and batch[start - 1] == '\n'
    and batch[end] == '\n'
  claim (every at in start..end { batch[at] >= ' ' })
    and rows.row_in(batch[start..end]) == rows.row_of(speck_at(numbers, line, axes), axes)

  first = if axes == 3 { 3 * line } else { 2 * line }
  prove first == axes * line
    and first + axes == axes * (line + 1)
    and first % axes == 0
    and (first + axes) % axes == 0
  [x, y, z] = speck_at(numbers, line, axes)
  (after_x, after_y) = (cut_at(gaps, first + 1), cut_at(gaps, first + 2))
  prove is_number(batch, start - 1, after_x, x)
    and is_number(batch, after_x, after_y, y)
    and batch[after_x] == ' '

  number_comes_first(batch, after_x, after_y, end, y)
}

pub spec fn rows_of(found: [Key], axes: Axes) -> [Row] {
  found.map(key => rows.row_of(keys.position(key), axes))
}

proof fn lines_are_read(numbers: [u64], batch: [u8], gaps: [Int], axes: Axes, found: [Key]) {
  require are_numbers(numbers, batch, gaps, axes), axes * found.size <= numbers.size
  require batch.size <= margin_before + batch_bytes + margin_after
  require every line, key in found { key == keys.key_at(speck_at(numbers, line, axes)) }
  claim every key in found {
    keys.is_key(key) and (axes == 3 or keys.position(key)[2] == 0)
  }

  claim rows.rows_in(batch[margin_before..cut_at(gaps, axes * found.size) + 1])
    == rows_of(found, axes)
  decreases found.size

  if found.size > 0 {
    line = found.size - 1
    lines_are_read(numbers, batch, gaps, axes, found[..line])
    line_is_read(numbers, batch, gaps, axes, line)
    keys.offset_reads_back(speck_at(numbers, line, axes))
    (start, end) = (cut_at(gaps, axes * line) + 1, cut_at(gaps, axes * (line + 1)))
    text = batch[margin_before..]
    rows.one_more_line(text, start - margin_before, end - margin_before)
  }
}

spec fn Sheet.has_read(self, text: [u8], start: Int, at: Int) -> Bool {
  0 <= start <= at <= text.size and @rows() == rows.rows_in(text[start..at])
}

proof fn blanks_have_no_axes(ends: [Size], axes: Axes) {
  claim rows_between([], ends, axes) == rows_between([], ends, 2)
  decreases ends.size

  if ends.size > 0 { blanks_have_no_axes(ends[..ends.size - 1], axes) }
}

proof fn keys_are_added(found: [Key], more: [Key], ends: [Size], axes: Axes) {
  require every end in ends { end <= found.size }
  claim rows_between(found + more, ends, axes)
    == rows_between(found, ends, axes) + rows_of(more, axes)
}

proof fn batch_is_added(earlier: Sheet, sheet: Sheet, text: [u8], start: Int, at: Int, stop: Int) {
  require 0 <= start < at < stop <= text.size, text[at - 1] == '\n', text[stop - 1] == '\n'
  require earlier.is_fit(), sheet.axes == earlier.axes, sheet.ends == earlier.ends
  require earlier.keys.size <= sheet.keys.size, sheet.keys[..earlier.keys.size] == earlier.keys
  require rows_of(sheet.keys[earlier.keys.size..], sheet.axes else 2)
    == rows.rows_in(text[at..stop])
  claim if earlier.has_read(text, start, at) { sheet.has_read(text, start, stop) }

  keys_are_added(earlier.keys, sheet.keys[earlier.keys.size..], sheet.ends, sheet.axes else 2)
  rows.lines_join(text[start..], at - start, stop - start)
}

pub proof fn rest_is_added(sheet: Sheet) {
  require sheet.is_fit()

  spec (start, axes) = (sheet.ends.get(sheet.ends.size - 1) else 0, sheet.axes else 2)
  claim sheet.rows()
    == rows_between(sheet.keys[..start], sheet.ends, axes) + rows_of(sheet.keys[start..], axes)
}
