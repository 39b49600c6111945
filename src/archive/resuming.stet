// Goes on writing a packed file that was finished.
part of archive

// A file from before there were sections can't be added to.
pub data TooOld {}

// A point between two blocks, with how many frames come before it, and the CRC so far.
data Place { position: Size, frames: Size, checksum: u32 }

// Where a section's first frame begins, and where the frames before it end. Between the two there
// are only markers and heads.
data Section { end_of_earlier_frames: Place, first_frame: Place }

// How many frames a sound file has, and where the last of its sections with any is.
pub type Extent { pub readonly frames: Size, last_section: Section? }

// Tries every checksum of a file, and passes each frame to `visit`.
pub fn read_through<E>(file: io.File, visit: fn([u8]) fails E) -> Extent {
  var blocks = Blocks(file.reader())
  if blocks.tape.is_at(old_signature) { fail TooOld {} }
  _ = blocks.open()
  var end_of_frames = Place { position: signature.size, frames: 0, checksum: 0 }
  var last_section: Section? = none
  loop {
    first_frame = blocks.place()
    while blocks.next() is some(frame) {
      if frame.is_empty() { fail Damage.senseless }
      visit(frame)
    }

    if blocks.earlier > first_frame.frames {
      last_section = Section { end_of_earlier_frames: end_of_frames, first_frame }
      end_of_frames = blocks.place()
    }

    if not blocks.next_section() { return Extent { frames: end_of_frames.frames, last_section } }
  }
}

// Writes all of a file but its end, so that more frames can follow in sections of their own.
pub fn Writer.resume(
  file: io.File,
  extent: Extent,
  section_size: Positive,
  write: fn([u8]) fails io.Error,
) -> Writer {
  last = extent.last_section else return Writer.start(section_size, write)
  copied = last.end_of_earlier_frames
  file.read_with(max_bytes: copied.position, f: write)
  var writer = Writer { section_size, frames: copied.frames, checksum: copied.checksum }

  // Ranges go by the heads, so the last section's has to give up any room that it didn't use. That
  // changes the CRCs of all its blocks.
  writer.begin_section(extent.frames - copied.frames, write)
  var blocks = Blocks(file.reader())
  blocks.go_to(last.first_frame)
  while blocks.next() is some(frame) { writer.add(frame, write) }
  writer
}

// Adds all the frames of a file whose sections are of this writer's size.
pub fn Writer.add_file(edit self, file: io.File, write: fn([u8]) fails io.Error) {
  require @is_between_sections()

  _ = read_through(file, frame => @add(frame, write))
}

fn Blocks.place(self) -> Place {
  Place { position: @tape.position(), frames: @earlier, checksum: @checksum }
}

fn Blocks.go_to(edit self, place: Place) {
  @tape.start_from(place.position)
  (@earlier, @checksum, @has_ended) = (place.frames, place.checksum, false)
}
