// All of `pack --append`, which adds a run to whatever file has a name when the run's input ends.
import io
import ./archive { Damage, Extent, Writer }
import ./codes { Malformed }
import ./delta { Delta }
import ./numbering { Positive }
import ./opening { Source }
import ./packing
import ./recording { BadLine }
import ./saving
import ./space { Axes }

// A live run can outlast the file that it began with, so it's packed by itself, and only then
// added. The file is tried first as well, so that a refusal comes before a recording is spent.
pub fn add_run(source: Path?, path: Path, options: packing.Options) {
  _turn = wait_for_turn(path)
  var target = Target.read(path)
  saving.with_scratch(path, run => {
    saving.write_to(run, write => {
      var recorded = Source.open(source)
      recorded.wait_for_start()
      axes = if target.is_current() { target.axes() } else { none }
      packing.pack(recorded, options, write, target.frames(), axes)
    })

    target.add(run, options.section_size)
  })
}

// Keeps runs in the order that they began, while the file stays put. Others wait until the result
// is dropped. io.open_appender won't do, since it makes an empty file if there's none.
fn wait_for_turn(path: Path) -> io.File? {
  loop {
    file = try open_to_add(path)
    file.lock()
    if io.stat(path) is some(named) and named.is_same_file(file.stat()) { return file }
  }
}

fn open_to_add(path: Path) -> io.File? {
  found = try io.stat(path)
  if found.kind is :folder { fail io.error(path, :is_folder) }
  if found.kind is not :file { fail io.error(path, :not_file) }
  io.open_to_write(path, create: false) catch io.Error { reason: :missing, .. } { return none }
}

// What a sound packed file holds. `blanks` counts the empty frames before its first speck.
type Contents { extent: Extent, axes: Axes?, blanks: Size }

fn Contents.of(file: io.File) -> Contents {
  var axes: Axes? = none, blanks = 0
  extent = archive.read_through(file, frame => if axes is none {
    axes = axes_of_first_specks(frame)
    blanks += Int(axes is none)
  })

  Contents { extent, axes, blanks }
}

// Takes a frame that follows only empty ones. What an empty frame says of its axes means nothing.
fn axes_of_first_specks(frame: [u8]) -> Axes? {
  change = Delta.read(frame, 0) catch Malformed(_) { fail Damage.senseless }
  if change.arrivals.is_empty() { none } else { change.axes }
}

// The file is kept open, so that no other can be mistaken for it.
type Version { file: io.File, stat: io.Stat, contents: Contents }

// A name, and the file that it had when it was last read, if any.
type Target { path: Path, seen: Version? }

// Fails if there's a file that can't be added to.
fn Target.read(path: Path) -> Target {
  file = open_to_add(path) else return Target { path, seen: none }
  stat = file.stat()
  contents = Contents.of(file)
  Target { path, seen: Version { file, stat, contents } }
}

fn Target.is_current(self) -> Bool { io.stat(@path) == @seen?.stat }

fn Target.frames(self) -> Size { @seen?.contents.extent.frames else 0 }

fn Target.axes(self) -> Axes? { @seen?.contents.axes }

// It adds to a copy, which then takes the file's place. Adding in place would write over the file's
// end, so a run that's killed would leave it damaged.
fn Target.add(edit self, run: io.File, section_size: Positive) {
  more = Contents.of(run)
  loop {
    if not @is_current() { self = Target.read(@path) }
    if @axes() is some(axes) and more.axes is some(own) and own != axes {
      fail BadLine { number: more.blanks + 1, problem: :mixed_axes }
    }

    if more.extent.frames == 0 and @seen is not none { return }
    is_added = saving.save_if_unchanged(@path, @seen?.stat, write => {
      var output = match @seen {
        some(seen) => Writer.resume(seen.file, seen.contents.extent, section_size, write)
        none => Writer.start(section_size, write)
      }

      output.add_file(run, write)
      output.finish(write)
    })

    if is_added { return }
  }
}
