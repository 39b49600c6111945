// Recordings as text. Each speck has a line of two or three whole numbers, and each blank line ends
// a frame. The last frame needn't have its blank line.
import ./fast/keys { Key, KeyFrame }
import ./fast/parsing { Sheet }
import ./fast/sorting
import ./rows { Row }
import ./space { Axes, Frame, Vector }

const blanks = ascii_set(" \t")
const byte_order_mark: [u8; 3] = [0xef, 0xbb, 0xbf]

// Each list of keys is a job for the sort, so one that's shorter than this is added to.
const long_list = 2048

pub table Problem | message: Str {
  not_a_number    | "a coordinate isn't a whole number that fits in 64 bits"
  wrong_count     | "a speck needs two or three coordinates"
  mixed_axes      | "this speck doesn't have as many coordinates as the first one"
}

pub data BadLine { number: Int, problem: Problem }

pub type Line = blank | speck(Axes, Vector)

pub spec fn Line.row(self) -> Row {
  if self is :speck(axes, speck) { rows.row_of(speck, axes) } else { rows.blank() }
}

// Takes a line without its ending.
pub fn read_line(line: [u8]) -> Line {
  claim if succeeds { result.row() == rows.row_in(line) }
  claim if succeeds and result is :speck(axes, speck) { axes == 3 or speck[2] == 0 }

  var speck: Vector = [0; 3], count = 0, at = line.skip(0, blanks)
  proof rows.blanks_are_skipped(line, at)
  while at < line.size {
    invariant 0 <= count <= 3 and 0 <= at <= line.size and (count == 3 or speck[2] == 0)
    invariant at == line.size or not rows.is_blank(line[at])
    invariant rows.numbers_in(line)
      == speck[..count].map(number => some(number)) + rows.numbers_in(line[at..])

    if count == 3 { fail Problem.wrong_count }
    end = at + line[at..].find_in_or_end(blanks)
    proof rows.word_is_read(line[at..], end - at)
    prove line[at..][..end - at] == line[at..end] and line[at..][end - at..] == line[end..]
    spec earlier = speck[..count]
    speck[count] = line[at..end].to_int() else fail Problem.not_a_number
    count += 1
    prove speck[..count] == earlier + [speck[count - 1]]
    at = line.skip(end, blanks)
    proof rows.blanks_are_skipped(line[end..], at - end)
    prove line[end..][at - end..] == line[at..]
  }

  if count == 0 { return :blank }
  :speck(Axes.of(count) else fail Problem.wrong_count, speck)
}

// A frame is held as keys whenever all of its specks have one.
pub type AnyFrame = keyed(KeyFrame) | wide(Frame)

pub fn AnyFrame.widened(self) -> Frame {
  match self {
    :keyed(frame) => frame.widened()
    :wide(frame) => frame
  }
}

// Collects lines into frames, and calls `visit` with each as soon as it has ended.
pub type Parser {
  line_number: Int = 0,
  axes: Axes? = none,
  lists: List<List<Key>> = [],   // The specks of the frame so far,
  wide: List<Vector> = [],       // apart from these, which have no keys.
  spares: List<List<Key>> = [],  // These, and room for a sorted frame, are kept to be used again.
  sorted: List<Key> = [],
}

pub fn Parser.new() -> Parser { Parser {} }

// Returns an empty list, for parsing.parse.
pub fn Parser.spare_list(edit self) -> List<Key> {
  var list = @spares.pop() else []
  list.clear()
  list
}

// Takes whole lines, and what parsing.parse made of them.
pub fn Parser.add<E>(edit self, text: [u8], take sheet: Sheet, visit: fn(AnyFrame) fails E) {
  if sheet.is_whole and (@axes is none or sheet.axes is none or sheet.axes == @axes) {
    return @add_sheet(sheet, visit)
  }

  @spares.push(take sheet.keys)
  var rest = text
  while rest.cut('\n') is (line, some(after)) {
    @add_line(line.strip_suffix("\r") else line, visit)
    rest = after
  }
}

// Takes what follows the last line end.
pub fn Parser.finish<E>(edit self, rest: [u8], visit: fn(AnyFrame) fails E) {
  if not rest.is_empty() { @add_line(rest, visit) }
  if not @lists.is_empty() or not @wide.is_empty() { @end_frame(visit) }
}

fn Parser.add_sheet<E>(edit self, take sheet: Sheet, visit: fn(AnyFrame) fails E) {
  @line_number += sheet.keys.size + sheet.ends.size
  var start = 0
  for end in sheet.ends {
    if end > 0 { @axes = sheet.axes }
    @copy_keys(sheet.keys[start..end])
    @end_frame(visit)
    start = end
  }

  @axes = @axes else sheet.axes
  if start == 0 and sheet.keys.size >= long_list { return @lists.push(take sheet.keys) }
  @copy_keys(sheet.keys[start..])
  @spares.push(take sheet.keys)
}

fn Parser.copy_keys(edit self, more: [Key]) {
  if more.is_empty() { return }
  if (@lists.last()?.size else long_list) >= long_list { @lists.push(@spare_list()) }
  @lists[@lists.size - 1].extend(more)
}

fn Parser.add_line<E>(edit self, text: [u8], visit: fn(AnyFrame) fails E) {
  @line_number += 1
  line = if @line_number == 1 { text.strip_prefix(byte_order_mark) else text } else { text }
  found = read_line(line) catch problem { fail @bad_line(problem) }
  :speck(axes, speck) = found else return @end_frame(visit)
  if @axes is some(first) and first != axes { fail @bad_line(:mixed_axes) }
  @axes = axes
  if keys.key_of(speck) is some(key) { @copy_keys([key]) } else { @wide.push(speck) }
}

fn Parser.end_frame<E>(edit self, visit: fn(AnyFrame) fails E) {
  // Only an empty frame can come before the axes are known, and it's the same with either.
  axes = @axes else 2
  if @wide.is_empty() {
    sorting.sort_keys(edit @lists, edit @sorted)
    frame = AnyFrame.keyed(KeyFrame { axes, keys: @sorted.take() })
    visit(frame)
    if take frame is :keyed(keyed) { @sorted = take keyed.keys }
  } else {
    for list in @lists { @wide.append(list.map(keys.position)) }
    visit(:wide(Frame { axes, specks: space.in_standard_order(@wide) }))
    @wide.clear()
  }

  @spares.append(@lists.take())
}

fn Parser.bad_line(self, problem: Problem) -> BadLine { BadLine { number: @line_number, problem } }

pub spec fn line_of(speck: Vector, axes: Axes) -> [u8] {
  flat = signed_decimal(speck[0]) + [' '] + signed_decimal(speck[1])
  if axes == 2 { flat + ['\n'] } else { flat + [' '] + signed_decimal(speck[2]) + ['\n'] }
}

pub spec fn lines_of(specks: [Vector], axes: Axes) -> [u8] {
  specks.flat_map(speck => line_of(speck, axes))
}

pub fn to_text(frame: Frame) -> List<u8> {
  claim result == lines_of(frame.specks, frame.axes) + ['\n']

  var text = List<u8>()
  for done, speck in frame.specks {
    invariant text == lines_of(frame.specks[..done], frame.axes)

    for axis in 0..frame.axes {
      text.extend_number(speck[axis], 10)
      text.push(if axis + 1 < frame.axes { ' ' } else { '\n' })
    }
  }

  text.push('\n')
  text
}
