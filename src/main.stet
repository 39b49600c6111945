import cli
import io
import system
import ./recording { BadLine }

// Prints a recording with each frame in the standard order.
data Options { input: cli.File? }

Options is cli.Cli { input as "FILE" }

fn sort(input: Path?, write: fn([u8]) fails io.Error) {
  var parser = recording.Parser()
  io.reader_or_stdin(input).each_line(line => {
    if parser.add_line(line) is some(frame) { write(recording.to_text(frame)) }
  })

  if parser.finish() is some(frame) { write(recording.to_text(frame)) }
}

fn report(exit_code: u8, message: Str) -> u8 {
  io.report(exit_code, "driftpack: {system.unquoted_line(message)}")
}

fn main() -> u8 {
  options = cli.read<Options>("driftpack") catch e { return cli.report(e) }
  io.with_stdout(write => sort(options.input?.path(), write)) catch failure {
    return match failure {
      BadLine(line) => report(1, "line {line.number}: {line.problem.message}")
      io.Error(error) => report(2, "{error}")
    }
  }

  0
}
