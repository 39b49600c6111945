// What a recording's text says, for the claims of both parsers. None of this is built.
import ./space { Axes, Vector }

// The words of one line as numbers, with none for a word that isn't one.
pub spec data Row { numbers: List<Int?> }

pub spec fn blank() -> Row { Row { numbers: [] } }

pub spec fn row_of(speck: Vector, axes: Axes) -> Row {
  [x, y, z] = speck
  Row { numbers: if axes == 2 and z == 0 { [x, y] } else { [x, y, z] } }
}

pub spec fn is_blank(byte: u8) -> Bool { byte == ' ' or byte == '\t' }

pub spec fn word_size(line: [u8]) -> Int {
  claim 0 <= result <= line.size and (result == line.size or is_blank(line[result]))
  claim every at in 0..result { not is_blank(line[at]) }

  if line.size == 0 or is_blank(line[0]) { 0 } else { 1 + word_size(line[1..]) }
}

pub spec fn numbers_in(line: [u8]) -> [Int?] {
  decreases line.size

  if line.size == 0 { return [] }
  if is_blank(line[0]) { return numbers_in(line[1..]) }
  [parsed_int(line[..word_size(line)])] + numbers_in(line[word_size(line)..])
}

// A line that's too long counts as one word that isn't a number, so no parser may accept it.
pub spec fn row_in(line: [u8]) -> Row {
  Row { numbers: if line.size > 4096 { [none] } else { numbers_in(line) } }
}

pub spec fn is_whole(text: [u8]) -> Bool { text.size == 0 or text[text.size - 1] == '\n' }

// Takes whole lines.
pub spec fn rows_in(text: [u8]) -> [Row] {
  decreases text.size

  if text.size == 0 { return [] }
  start = (text[..text.size - 1].find_last('\n') else -1) + 1
  line = text[start..text.size - 1]
  rows_in(text[..start]) + [row_in(line.strip_suffix("\r") else line)]
}

pub proof fn blanks_are_skipped(line: [u8], count: Int) {
  require 0 <= count <= line.size, every at in 0..count { is_blank(line[at]) }
  claim numbers_in(line) == numbers_in(line[count..])
  decreases count

  if count > 0 { blanks_are_skipped(line[1..], count - 1) }
}

pub proof fn word_is_read(line: [u8], size: Int) {
  require 0 < size <= line.size, every at in 0..size { not is_blank(line[at]) }
  require size == line.size or is_blank(line[size])
  claim numbers_in(line) == [parsed_int(line[..size])] + numbers_in(line[size..])
}

// The line from `start` has its ending at `end`.
pub proof fn one_more_line(text: [u8], start: Int, end: Int) {
  require 0 <= start <= end < text.size, is_whole(text[..start]), text[end] == '\n'
  require every at in start..end { text[at] != '\n' }

  spec line = text[start..end]
  claim rows_in(text[..end + 1])
    == rows_in(text[..start]) + [row_in(line.strip_suffix("\r") else line)]
}

pub proof fn lines_join(text: [u8], middle: Int, end: Int) {
  require 0 <= middle <= end <= text.size, is_whole(text[..middle]), is_whole(text[..end])
  claim rows_in(text[..end]) == rows_in(text[..middle]) + rows_in(text[middle..end])
  decreases end

  if middle < end {
    start = (text[..end - 1].find_last('\n') else -1) + 1
    lines_join(text, middle, start)
  }
}
