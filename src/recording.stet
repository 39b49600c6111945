// Recordings as text. Each speck has a line of two or three whole numbers, and each blank line ends
// a frame. The last frame needn't have its blank line.
import io
import ./space { Axes, Frame, Vector }

const blanks = ascii_set(" \t")

pub table Problem | message: Str {
  not_a_number    | "a coordinate isn't a whole number that fits in 64 bits"
  wrong_count     | "a speck needs two or three coordinates"
  mixed_axes      | "this speck doesn't have as many coordinates as the first one"
}

pub data BadLine { number: Int, problem: Problem }

// Calls `visit` with each frame as soon as it has been read.
pub fn each_frame<E>(take input: io.Reader, visit: fn(Frame) fails E) {
  var parser = Parser()
  input.each_line(line => {
    if parser.add_line(line) is some(frame) { visit(frame) }
  })

  if parser.finish() is some(frame) { visit(frame) }
}

// Collects lines into frames.
type Parser { line_number: Int = 0, axes: Axes? = none, specks: List<Vector> = [] }

fn Parser.new() -> Parser { Parser {} }

// Returns a frame if this line ends one.
fn Parser.add_line(edit self, line: [u8]) -> Frame? {
  @line_number += 1
  var speck: Vector = [0; 3], count = 0, at = line.skip(0, blanks)
  while at < line.size {
    if count == 3 { fail @bad_line(:wrong_count) }
    end = at + line[at..].find_in_or_end(blanks)
    speck[count] = line[at..end].to_int() else fail @bad_line(:not_a_number)
    count += 1
    at = line.skip(end, blanks)
  }

  if count == 0 { return @end_frame() }
  axes = Axes.of(count) else fail @bad_line(:wrong_count)
  if @axes is some(first) and first != axes { fail @bad_line(:mixed_axes) }
  @axes = axes
  @specks.push(speck)
  none
}

// Returns the last frame, if no blank line ended it.
fn Parser.finish(edit self) -> Frame? {
  if @specks.is_empty() { none } else { @end_frame() }
}

fn Parser.end_frame(edit self) -> Frame {
  // Only an empty frame can come before the axes are known, and it's the same with either.
  frame = Frame { axes: @axes else 2, specks: space.in_standard_order(@specks) }
  @specks.clear()
  frame
}

fn Parser.bad_line(self, problem: Problem) -> BadLine { BadLine { number: @line_number, problem } }

pub fn to_text(frame: Frame) -> List<u8> {
  var text = List<u8>()
  for speck in frame.specks {
    for axis in 0..frame.axes {
      text.extend_number(speck[axis], 10)
      text.push(if axis + 1 < frame.axes { ' ' } else { '\n' })
    }
  }

  text.push('\n')
  text
}
