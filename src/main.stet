// The command line, the messages and the exit codes.
import cli
import io
import system
import ./adding
import ./archive { Damage, TooOld }
import ./numbering { Count, Range }
import ./opening { Source, open_blocks }
import ./output
import ./packing
import ./recording { BadLine }
import ./retrieval { PastTheEnd, Request }
import ./salvage
import ./saving

// Packs frames of unlabeled particle positions without loss. A recording has a line of two or three
// whole numbers for each speck, and a blank line after each frame.
type Command =
  | pack(file: cli.FileOrDash?, PackOptions)  // pack a recording, from FILE or standard input
  | unpack(file: cli.FileOrDash?, UnpackOptions)  // write a packed recording out as text
  | check(file: cli.FileOrDash?)  // say which frames are lost to damage, and count the rest

data PackOptions {
  out: cli.FileOrDash?,                   // where to write, in place of standard output
  stats: Bool,                            // print a line about each frame on standard error
  section: Count = Count { value: 250 },  // how many frames to put in each section
  append: Bool,                           // add the frames after those that the output file has
} where not append or out?.path() is not none, "--append needs -o with a file"

data UnpackOptions {
  out: cli.FileOrDash?,  // where to write, in place of standard output
  frames: Range?,        // write just frames A to B, counting from 1, or A alone, or A- to the end
  salvage: Bool,         // write what survives damage, with an empty frame for each that's lost
} where frames is none or not salvage, "--frames can't be used with --salvage"

Command is cli.Cli
PackOptions is cli.Cli { out as "-o --out FILE", section as "--section N" }
UnpackOptions is cli.Cli { out as "-o --out FILE", frames as "--frames A-B" }

fn UnpackOptions.request(self) -> Request {
  if @frames is some(range) { :range(range) } else if @salvage { :salvage } else { :whole }
}

data SameFile {}

fn pack(source: Path?, target: Path?, given: PackOptions) -> u8 {
  options = packing.Options { section_size: given.section.value, prints_stats: given.stats }
  if given.append and target is some(path) {
    adding.add_run(source, path, options)
  } else {
    saving.save_or_print(target, write => packing.pack(Source.open(source), options, write))
  }

  0
}

fn unpack(source: Path?, target: Path?, options: UnpackOptions) -> u8 {
  was_damaged = output.unpack(source, target, options.request())
  if was_damaged { 3 } else { 0 }
}

fn check(source: Path?) -> u8 {
  var is_damaged = false
  io.with_stdout(write => {
    tally = salvage.play(open_blocks(source), line => write("{line}\n"), (_, edit _) => {})
    write("frames: {tally.frames}, specks: {tally.specks}\n")
    is_damaged = tally.damage is not none
  })

  if is_damaged { 1 } else { 0 }
}

// The shell may have opened either end. A terminal or a socket can be both, and come to no harm.
fn would_overwrite(source: Path?, target: Path?) -> Bool {
  from = io.stat(source else "/dev/stdin") else return false
  to = io.stat(target else "/dev/stdout") else return false
  from.is_same_file(to) and from.kind is not :char_device | :socket
}

// Returns the exit code.
fn run(command: Command) -> u8 {
  (source, target): (Path?, Path?) = match command {
    :pack(file, options) => (file?.path(), options.out?.path())
    :unpack(file, options) => (file?.path(), options.out?.path())
    :check(file) => (file?.path(), none)
  }

  if would_overwrite(source, target) { fail SameFile {} }
  match command {
    :pack(_, options) => pack(source, target, options)
    :unpack(_, options) => unpack(source, target, options)
    :check(_) => check(source)
  }
}

fn report(exit_code: u8, message: Str) -> u8 {
  io.report(exit_code, "driftpack: {system.unquoted_line(message)}")
}

fn main() -> u8 {
  command = cli.read<Command>("driftpack") catch e { return cli.report(e) }
  run(command) catch failure {
    match failure {
      BadLine(line) => report(1, "line {line.number}: {line.problem.message}")
      Damage(damage) => report(1, damage.message)
      PastTheEnd(end) => report(2, "the recording only has {end.frames} frames")
      SameFile(_) => report(2, "the output would overwrite the input")
      TooOld(_) => report(2, "the file is from before sections, so unpack it and pack it again")
      io.Error(error) => report(2, "{error}")
    }
  }
}
