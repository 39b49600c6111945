// Opens what a command reads: the file that it names, or else standard input.
import io
import system
import ./archive { Blocks }
import ./input
import ./recording { AnyFrame }
import ./space { Axes }

pub type Source = stream(io.Reader) | large_file(io.File)

pub fn Source.open(path: Path?) -> Source {
  if path is some(from) {
    reader = io.reader(from)
    is_large = reader.size() is some(size) and size > input.window_bytes
    return if is_large { :large_file(io.open(from)) } else { :stream(reader) }
  }

  redirected = io.open_stdin() else return :stream(io.stdin())
  is_large = redirected.size() > input.window_bytes
  if is_large { :large_file(redirected) } else { :stream(redirected.into_reader()) }
}

// Returns once there's something to read, or the input has ended.
pub fn Source.wait_for_start(edit self) {
  if edit self is :stream(reader) { _ = reader.fill(1) }
}

// Reads it as a recording. `axes` is as for `Parser.new`.
pub fn Source.each_frame<E>(take self, axes: Axes?, visit: fn(AnyFrame) fails E) {
  match take self {
    :stream(reader) => input.each_frame_of_stream(reader, axes, visit)
    :large_file(file) => input.each_frame_of_file(file, input.window_bytes, axes, visit)
  }
}

fn Source.into_reader(take self) -> io.Reader {
  match take self {
    :stream(reader) => reader
    :large_file(file) => file.into_reader()
  }
}

pub fn open_blocks(path: Path?) -> Blocks {
  reader = Source.open(path).into_reader()
  Blocks(if path is none and reader.size() is none { as_file(reader) } else { reader })
}

// Standard input comes as a stream if its file is open for writing too, or was partly read. Blocks
// has to go back in it, so the file is opened again, at the place that the stream's length shows.
fn as_file(take stdin: io.Reader) -> io.Reader {
  if io.stat("/dev/stdin")?.kind != :file { return stdin }
  file = io.open("/dev/stdin") catch io.Error { reason: :denied, .. } { return stdin }
  _ = stdin.seek(system.no_limit)
  start = Size.of(file.size() - stdin.position()) else fail file.error(:busy)
  file.into_reader(at: start)
}
