// Feeds a recording to the parser, from a stream or a large file.
import io
import parallel
import ./fast/parsing { Sheet }
import ./recording { AnyFrame, Parser }
import ./rows
import ./space { Axes }

// A large file is read a window at a time, on one core, while the others parse the last window.
pub const window_bytes = 1 << 19
const shares = 6

// Calls `visit` with each frame as soon as it has been read. `axes` is as for `Parser.new`.
pub fn each_frame_of_stream<E>(take input: io.Reader, axes: Axes?, visit: fn(AnyFrame) fails E) {
  var parser = Parser(axes), searched = 0
  while input.fill(searched + 1) > searched {
    text = input.buffered()
    whole = text[searched..].find_last('\n').map(last => searched + last + 1) else 0
    parser.add(text[..whole], parsing.parse(text, 0, whole, parser.spare_list()), visit)
    parser.check_unfinished(text[whole..])
    searched = text.size - whole
    input.skip(whole)
  }

  parser.finish(input.buffered(), visit)
}

// As a Reader does, this stops at the size that the file has now, and fails if it gets shorter.
pub fn each_frame_of_file<E>(
  file: io.File,
  window: Size,
  axes: Axes?,
  visit: fn(AnyFrame) fails E,
) {
  require window > 0

  size = file.size()
  var parser = Parser(axes), text = List<u8>(), next = List<u8>(), at = 0
  while at + text.size < size or text.has('\n') {
    whole = text.find_last('\n').map(last => last + 1) else 0
    at += whole
    bounds = line_bounds(text[..whole])
    wanted = min(max(window, 2 * (text.size - whole)), size - at)
    var sheets = List.filled_by(shares, _ => Sheet { keys: parser.spare_list() })
    _ = parallel.both_complete(
      () => read_exactly(file, at, wanted, edit next),
      () => parse_shares(text, bounds, edit sheets),
    )

    for share, sheet in take sheets {
      parser.add(text[bounds[share]..bounds[share + 1]], sheet, visit)
    }

    parser.check_unfinished(text[whole..])
    swap(edit text, edit next)
  }

  parser.finish(text, visit)
}

fn parse_shares(text: [u8], bounds: [Size], edit sheets: [Sheet]) {
  proved require are_bounds(bounds, text), sheets.size == shares
  claim every share, sheet in sheets { sheet.is_from(text[bounds[share]..bounds[share + 1]]) }

  parallel.each_index(shares, share => {
    sheets[share] = parsing.parse(text, bounds[share], bounds[share + 1], sheets[share].keys.take())
  })
}

spec fn are_bounds(bounds: [Size], text: [u8]) -> Bool {
  bounds.size == shares + 1 and every share in 0..shares {
    bounds[share] <= bounds[share + 1] <= text.size
      and rows.is_whole(text[bounds[share]..bounds[share + 1]])
  }
}

// Divides whole lines into shares of about one size.
fn line_bounds(text: [u8]) -> List<Size> {
  claim are_bounds(result, text)
    and result[0] == 0
    and if rows.is_whole(text) { result[shares] == text.size }

  List.filled_by(shares + 1, share => {
    text[..text.size * share / shares].find_last('\n').map(last => last + 1) else 0
  })
}

// File.read_at may wait, which a call that runs beside a parallel loop may not.
fn read_exactly(file: io.File, at: Size, size: Size, edit into: List<u8>) {
  into.truncate(size)
  into.grow_to(size, 0)
  match Disk.read_at(file.handle, at, edit into) {
    :ok(count) => if count < size { fail file.error(:busy) }
    :failed(reason) => fail file.error(reason)
  }
}
