// Recordings as text. Each speck has a line of two or three whole numbers, and each blank line ends
// a frame. The last frame needn't have its blank line.
part proofs/recording

import ./fast/keys { Key, KeyFrame }
import ./fast/parsing { Sheet }
import ./fast/sorting { joined }
import ./rows { Row }
import ./space { Axes, Frame, Vector }

const blanks = ascii_set(" \t")
const byte_order_mark: [u8; 3] = [0xef, 0xbb, 0xbf]

// A line's ending doesn't count, nor does a byte order mark at the start of the input.
const max_line_bytes = 4096

// Each list of keys is a job for the sort, so one that's shorter than this is added to.
const long_list = 2048

pub table Problem | message: Str {
  too_long        | "this line has more than 4096 bytes"
  not_a_number    | "a coordinate isn't a whole number that fits in 64 bits"
  wrong_count     | "a speck needs two or three coordinates"
  mixed_axes      | "this speck doesn't have as many coordinates as the first one"
}

pub data BadLine { number: Int, problem: Problem }

pub type Line = blank | speck(Axes, Vector)

pub spec fn Line.row(self) -> Row {
  if self is :speck(axes, speck) { rows.row_of(speck, axes) } else { rows.blank() }
}

// Takes a line without its ending.
pub fn read_line(line: [u8]) -> Line {
  claim if succeeds { result.row() == rows.row_in(line) }
  claim if succeeds and result is :speck(axes, speck) { axes == 3 or speck[2] == 0 }

  if line.size > max_line_bytes { fail Problem.too_long }
  var speck: Vector = [0; 3], count = 0, at = line.skip(0, blanks)
  proof rows.blanks_are_skipped(line, at)
  while at < line.size {
    invariant 0 <= count <= 3 and 0 <= at <= line.size and (count == 3 or speck[2] == 0)
    invariant at == line.size or not rows.is_blank(line[at])
    invariant rows.numbers_in(line)
      == speck[..count].map(number => some(number)) + rows.numbers_in(line[at..])

    if count == 3 { fail Problem.wrong_count }
    end = at + line[at..].find_in_or_end(blanks)
    proof rows.word_is_read(line[at..], end - at)
    speck[count] = line[at..end].to_int() else fail Problem.not_a_number
    count += 1
    at = line.skip(end, blanks)
    proof rows.blanks_are_skipped(line[end..], at - end)
  }

  if count == 0 { return :blank }
  :speck(Axes.of(count) else fail Problem.wrong_count, speck)
}

// A frame is held as keys whenever all of its specks have one.
pub type AnyFrame = keyed(KeyFrame) | wide(Frame)

pub fn AnyFrame.widened(self) -> Frame {
  match self {
    :keyed(frame) => frame.widened()
    :wide(frame) => frame
  }
}

// Whether it has just these specks, each as often, in the standard order.
pub spec fn AnyFrame.is_made_of(self, specks: [Vector], axes: Axes) -> Bool {
  frame = @widened()
  frame.axes == axes and is_permutation(frame.specks, specks) and every j, speck in frame.specks {
    every i in 0..j { not space.comes_before(speck, frame.specks[i]) }
  }
}

// Collects lines into frames, and calls `visit` with each as soon as it has ended.
pub type Parser {
  line_number: Int where it >= 0 = 0,
  axes: Axes? = none,
  held: Held = Held {},
  ended: ProofOnly<List<Row>> = proof_only([]),  // The lines of the frames that were visited.
}
  claim @axes is not none or @held.specks.size == 0
  claim (@ended.last() else rows.blank()) == rows.blank()

// The specks of the frame so far.
type Held {
  lists: List<List<Key>> = [],
  wide: List<Vector> = [],       // Those that have no keys.
  spares: List<List<Key>> = [],  // These, and room for a sorted frame, are kept to be used again.
  sorted: List<Key> = [],
  specks: ProofOnly<List<Vector>> = proof_only([]),  // All of them, as they came.
}
  claim every key in joined(@lists) { keys.is_key(key) }
  claim is_permutation(joined(@lists).map(keys.position) + @wide, @specks)

// `axes` is how many coordinates the recording's earlier specks have, if there are any.
pub fn Parser.new(axes: Axes? = none) -> Parser {
  claim result.known_axes() == axes and result.rows().size == 0

  Parser { axes }
}

// The claims say that this never changes once it's known. That a line with another number of
// coordinates is refused is only tested.
pub spec fn Parser.known_axes(self) -> Axes? { @axes }

// All the lines that it has taken.
pub spec fn Parser.rows(self) -> [Row] {
  @ended + @held.specks.map(speck => rows.row_of(speck, @axes else 2))
}

// What counts of the next line. A byte order mark at the start of the input doesn't.
spec fn Parser.unmarked(self, line: [u8]) -> [u8] {
  if @line_number == 0 and line.starts_with(byte_order_mark) { line[3..] } else { line }
}

// Returns an empty list, for parsing.parse.
pub fn Parser.spare_list(edit self) -> List<Key> {
  claim @rows() == (old self).rows() and @known_axes() == (old self).known_axes()

  @held.spare_list()
}

// Takes whole lines, and what parsing.parse made of them.
pub fn Parser.add<E>(edit self, text: [u8], take sheet: Sheet, visit: fn(AnyFrame) fails E) {
  proved require rows.is_whole(text) and sheet.is_from(text)
  claim (old self).known_axes() is none or @known_axes() == (old self).known_axes()
  claim if succeeds and not text.starts_with(byte_order_mark) {
    @rows() == (old self).rows() + rows.rows_in(text)
  }

  if sheet.is_whole and (@axes is none or sheet.axes is none or sheet.axes == @axes) {
    return @add_sheet(sheet, visit)
  }

  @held.keep_spare(take sheet.keys)
  var at = 0
  while at < text.size {
    invariant 0 <= at <= text.size and rows.is_whole(text[..at]) and @line_number >= at.clamp(0, 1)
    invariant old @axes is none or @axes == old @axes
    invariant if not text.starts_with(byte_order_mark) {
      @rows() == (old self).rows() + rows.rows_in(text[..at])
    }

    end = at + text[at..].find_or_end('\n')
    @add_line(text[at..end].strip_suffix("\r") else text[at..end], visit)
    at = end + 1
  }
}

// Takes as much of the next line as has come. It fails once that's too long even if it begins with
// a byte order mark and ends with the CR of a CR LF, so that the rest needn't be read.
pub fn Parser.check_unfinished(self, line: [u8]) {
  if line.size > byte_order_mark.size + max_line_bytes + 1 {
    fail BadLine { number: @line_number + 1, problem: :too_long }
  }
}

// Takes what follows the last line end.
pub fn Parser.finish<E>(edit self, rest: [u8], visit: fn(AnyFrame) fails E) {
  spec last = (old self).unmarked(rest)
  spec all = (old self).rows() + if last.is_empty() { [] } else { [rows.row_in(last)] }
  claim (old self).known_axes() is none or @known_axes() == (old self).known_axes()
  claim if succeeds { @held.specks.size == 0 }
  claim if succeeds {
    @rows()
      == if (all.last() else rows.blank()) == rows.blank() { all } else { all + [rows.blank()] }
  }

  if not @without_mark(rest).is_empty() { @add_line(rest, visit) }
  if not @held.is_empty() { @end_frame(visit) }
}

fn Parser.add_sheet<E>(edit self, take sheet: Sheet, visit: fn(AnyFrame) fails E) {
  proved require sheet.is_fit() and (@axes is none or sheet.axes is none or sheet.axes == @axes)
  claim old @axes is none or @axes == old @axes
  claim if succeeds { @rows() == (old self).rows() + sheet.rows() }

  @line_number += sheet.keys.size + sheet.ends.size
  var start = 0
  for done, end in sheet.ends {
    invariant start == (sheet.ends.get(done - 1) else 0)
      and (@axes is none or sheet.axes is none or sheet.axes == @axes)
    invariant @rows()
      == (old self).rows()
        + parsing.rows_between(sheet.keys[..start], sheet.ends[..done], sheet.axes else 2)

    spec earlier = @rows()
    if end > 0 { @axes = sheet.axes }
    @held.add_keys(sheet.keys[start..end])
    prove @rows() == earlier + parsing.rows_of(sheet.keys[start..end], sheet.axes else 2)
    @end_frame(visit)
    start = end
  }

  proof parsing.rest_is_added(sheet)
  spec (earlier, more) = (@rows(), parsing.rows_of(sheet.keys[start..], sheet.axes else 2))
  @axes = @axes else sheet.axes
  @held.add_list(take sheet.keys, start)
  prove @rows() == earlier + more
}

fn Parser.add_line<E>(edit self, text: [u8], visit: fn(AnyFrame) fails E) {
  claim old @axes is none or @axes == old @axes
  claim if succeeds { @line_number == old @line_number + 1 }
  claim if succeeds {
    @rows() == (old self).rows() + [rows.row_in((old self).unmarked(text))]
  }

  line = @without_mark(text)
  @line_number += 1
  found = read_line(line) catch problem { fail @bad_line(problem) }
  :speck(axes, speck) = found else return @end_frame(visit)
  if @axes is some(first) and first != axes { fail @bad_line(:mixed_axes) }
  @axes = axes
  @held.add(speck)
}

// Takes the next line. Only the first can begin with a byte order mark.
fn Parser.without_mark(self, line: [u8]) -> [u8] {
  from line

  if @line_number == 0 { line.strip_prefix(byte_order_mark) else line } else { line }
}

fn Parser.end_frame<E>(edit self, visit: fn(AnyFrame) fails E) {
  claim @rows() == (old self).rows() + [rows.blank()] and @held.specks.size == 0
  claim @axes == old @axes and @line_number == old @line_number

  // The frame that's handed on is the one that those lines give, and it's handed on once.
  claim before hand_on(frame, _) { frame.is_made_of(old @held.specks, old @axes else 2) }
  claim hand_on.calls.size == 1

  // Only an empty frame can come before the axes are known, and it's the same with either.
  @ended = proof_only(@rows() + [rows.blank()])
  frame = @held.take_frame(@axes else 2)
  hand_on(frame, visit)
  if take frame is :keyed(keyed) { @held.keep_room(keyed.into_keys()) }
}

// A claim can't speak of the calls of a parameter.
fn hand_on<E>(frame: AnyFrame, visit: fn(AnyFrame) fails E) { visit(frame) }

fn Held.is_empty(self) -> Bool {
  claim result == (@specks.size == 0)

  @wide.is_empty() and @lists.all(list => list.is_empty())
}

fn Held.spare_list(edit self) -> List<Key> {
  claim @specks == old @specks and @lists == old @lists and @wide == old @wide and result.size == 0

  var list = @spares.pop() else []
  list.clear()
  list
}

fn Held.keep_spare(edit self, take list: List<Key>) { @spares.push(list) }

fn Held.keep_room(edit self, take list: List<Key>) { @sorted = list }

fn Held.add(edit self, speck: Vector) {
  claim @specks == (old @specks) + [speck]

  if keys.key_of(speck) is some(key) { return @add_keys([key]) }
  @wide.push(speck)
  @specks = proof_only(@specks + [speck])
}

fn Held.add_keys(edit self, more: [Key]) {
  proved require every key in more { keys.is_key(key) }
  claim @specks == (old @specks) + more.map(keys.position)

  if more.is_empty() { return }
  var list = if (@lists.last()?.size else long_list) >= long_list {
    @spare_list()
  } else {
    @lists.pop() else []
  }

  prove joined(@lists) + list == joined(old @lists)
  list.extend(more)
  @lists.push(list)
  prove joined(@lists) == joined(old @lists) + more
  @specks = proof_only(@specks + more.map(keys.position))
}

// Adds the keys from `start` on.
fn Held.add_list(edit self, take list: List<Key>, start: Size) {
  proved require start <= list.size, every key in list { keys.is_key(key) }
  claim @specks == (old @specks) + list[start..].map(keys.position)

  if start == 0 and list.size >= long_list {
    spec more = list
    proof more_are_held(joined(@lists), @wide, @specks, more)
    @specks = proof_only(@specks + list.map(keys.position))
    @lists.push(list)
  } else {
    @add_keys(list[start..])
    @spares.push(list)
  }
}

fn Held.take_frame(edit self, axes: Axes) -> AnyFrame {
  claim result.is_made_of(old @specks, axes) and @specks.size == 0

  var lists = @lists.take(), wide = @wide.take()
  spec (found, others) = (joined(lists), wide)
  @specks = proof_only([])
  if wide.is_empty() {
    sorting.sort_keys(edit lists, edit @sorted)
    proof keys_are_in_order(@sorted, found)
    @spares.append(lists)
    return :keyed(KeyFrame(axes, @sorted.take()))
  }

  for done, list in lists {
    invariant wide == others + joined(lists[..done]).map(keys.position)

    wide.append(list.map(keys.position))
  }

  @spares.append(lists)
  :wide(Frame { axes, specks: space.in_standard_order(wide) })
}

fn Parser.bad_line(self, problem: Problem) -> BadLine { BadLine { number: @line_number, problem } }

pub spec fn line_of(speck: Vector, axes: Axes) -> [u8] {
  flat = signed_decimal(speck[0]) + [' '] + signed_decimal(speck[1])
  if axes == 2 { flat + ['\n'] } else { flat + [' '] + signed_decimal(speck[2]) + ['\n'] }
}

pub spec fn lines_of(specks: [Vector], axes: Axes) -> [u8] {
  specks.flat_map(speck => line_of(speck, axes))
}

pub fn to_text(frame: Frame) -> List<u8> {
  claim result == lines_of(frame.specks, frame.axes) + ['\n']

  var text = List<u8>()
  for speck in frame.specks {
    for axis in 0..frame.axes {
      text.extend_number(speck[axis], 10)
      text.push(if axis + 1 < frame.axes { ' ' } else { '\n' })
    }
  }

  text.push('\n')
  text
}
