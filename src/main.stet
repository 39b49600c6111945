// The command line, and the files and streams.
import cli
import io
import system
import ./archive { Damage }
import ./codes { Malformed }
import ./packer { Packer }
import ./recording { BadLine }
import ./unpacker { Unpacker }

// Packs frames of unlabeled particle positions without loss. A recording has a line of two or three
// whole numbers for each speck, and a blank line after each frame.
type Command =
  | pack(file: cli.FileOrDash?, PackOptions)      // pack a recording, from FILE or standard input
  | unpack(file: cli.FileOrDash?, UnpackOptions)  // write a packed recording out as text

data PackOptions {
  out: cli.FileOrDash?,  // where to write, in place of standard output
  stats: Bool,           // print a line about each frame on standard error
}

data UnpackOptions {
  out: cli.FileOrDash?,  // where to write, in place of standard output
}

Command is cli.Cli
PackOptions is cli.Cli { out as "-o --out FILE" }
UnpackOptions is cli.Cli { out as "-o --out FILE" }

data SameFile {}

fn pack(take input: io.Reader, shows_stats: Bool, write: fn([u8]) fails io.Error) {
  var frames = Packer(), output = archive.Writer.start(write), number = 0
  recording.each_frame(input, frame => {
    packed = frames.pack(frame)
    output.add(packed.bytes, write)
    number += 1
    if shows_stats { io.print_error("frame {number}: {packed.summary()}") }
  })

  output.finish(write)
}

fn unpack(take input: io.Reader, write: fn([u8]) fails io.Error) {
  var frames = Unpacker()
  archive.each_frame(edit input, bytes => {
    frames.advance(bytes)
    write(recording.to_text(frames.frame))
  })
}

fn open_input(source: Path?, target: Path?) -> io.Reader {
  if source is some(from) {
    if target is some(to) and io.is_same_file(from, to) { fail SameFile {} }
    return io.reader(from)
  }

  redirected = io.open_stdin() else return io.stdin()
  if target is some(to) and io.stat(to) is some(output) and output.is_same_file(redirected.stat()) {
    fail SameFile {}
  }

  redirected.into_reader()
}

fn run(command: Command) {
  match command {
    :pack(file, options) => {
      target = options.out?.path()
      io.save_or_print(
        target,
        write => pack(open_input(file?.path(), target), options.stats, write),
      )
    }
    :unpack(file, options) => {
      target = options.out?.path()
      io.save_or_print(target, write => unpack(open_input(file?.path(), target), write))
    }
  }
}

fn report(exit_code: u8, message: Str) -> u8 {
  io.report(exit_code, "driftpack: {system.unquoted_line(message)}")
}

fn main() -> u8 {
  command = cli.read<Command>("driftpack") catch e { return cli.report(e) }
  run(command) catch failure {
    return match failure {
      BadLine(line) => report(1, "line {line.number}: {line.problem.message}")
      Damage(damage) => report(1, damage.message)
      Malformed(_) => report(1, "the packed file has a frame that makes no sense")
      SameFile(_) => report(2, "the output would overwrite the input")
      io.Error(error) => report(2, "{error}")
    }
  }

  0
}
