// Goes on writing a packed file that was finished.
part of archive

// A file from before there were sections can't be added to.
pub data TooOld {}

// A point between two blocks, with how many frames come before it, and the CRC so far.
data Place { position: Size, frames: Size, checksum: u32 }

// Of a file's last section that has frames, where the frames before it end, and where its own
// start. `frames` counts the whole file's.
pub type Ending { kept: Place, last_start: Place, pub readonly frames: Size }

// Tries every checksum, and passes each frame to `visit`.
pub fn Ending.of(file: io.File, visit: fn([u8]) fails Damage) -> Ending {
  var blocks = Blocks(file.reader())
  if blocks.tape.is_at(old_signature) { fail TooOld {} }
  _ = blocks.open()
  var end = Place { position: signature.size, frames: 0, checksum: 0 }
  var ending = Ending { kept: end, last_start: end, frames: 0 }
  loop {
    start = blocks.place()
    while blocks.next() is some(frame) {
      if frame.is_empty() { fail Damage.senseless }
      visit(frame)
    }

    if blocks.earlier > start.frames {
      ending = Ending { kept: end, last_start: start, frames: blocks.earlier }
      end = blocks.place()
    }

    if not blocks.next_section() { return ending }
  }
}

// Writes all of a file but its end, so that more frames can follow in sections of their own.
pub fn Writer.resume(
  file: io.File,
  ending: Ending,
  section_size: Positive,
  write: fn([u8]) fails io.Error,
) -> Writer {
  kept = ending.kept
  file.read_with(max_bytes: kept.position, f: write)
  var writer = Writer { section_size, frames: kept.frames, checksum: kept.checksum }
  if ending.frames == 0 { return writer }

  // Ranges go by the heads, so the last section's has to give up any room that it didn't use. That
  // changes the CRCs of all its blocks.
  writer.begin_section(ending.frames - kept.frames, write)
  var blocks = Blocks(file.reader())
  blocks.go_to(ending.last_start)
  while blocks.next() is some(frame) { writer.add(frame, write) }
  writer
}

// Adds all the frames of a file whose sections are of this writer's size.
pub fn Writer.add_file(edit self, file: io.File, write: fn([u8]) fails io.Error) {
  require @is_between_sections()

  var blocks = Blocks(file.reader())
  _ = blocks.open()
  loop {
    while blocks.next() is some(frame) { @add(frame, write) }
    if not blocks.next_section() { return }
  }
}

fn Blocks.place(self) -> Place {
  Place { position: @tape.position(), frames: @earlier, checksum: @checksum }
}

fn Blocks.go_to(edit self, place: Place) {
  @tape.start_from(place.position)
  (@earlier, @checksum, @has_ended) = (place.frames, place.checksum, false)
}
