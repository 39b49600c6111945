// The bytes of a packed file, for a reader that may have to go back and look for a marker.
//
// It can go back as far as its checkpoint. A pipe's bytes are held from there on, and a plain
// file's are read again.
import io
import ./marker

// A plain file holds about this many of the bytes that have been passed.
const max_held = 1 << 16

// Damage can leave the end of a sound block doubling as the start of a sound marker. So this many
// bytes are kept behind the position, and a marker counts as being where it ends.
const overlap = marker.bytes.size - 1

// The first `passed` bytes of the input's buffer are behind the position.
pub type Tape { input: io.Reader, pub readonly start: Size, checkpoint: Size, passed: Size = 0 }

pub fn Tape.new(take input: io.Reader) -> Tape {
  start = input.position()
  Tape { input, start, checkpoint: start }
}

// Only a plain file has one.
pub fn Tape.size(self) -> Size? { @input.size() }

pub fn Tape.position(self) -> Size { @input.position() + @passed }

// The bytes after the position that are at hand.
pub fn Tape.ahead(self) -> [u8] { @input.buffered()[@passed..] }

// Gets `size` bytes ahead, or returns false if there aren't so many left.
pub fn Tape.fill(edit self, size: Size) -> Bool { @input.fill(@passed + size) >= @passed + size }

pub fn Tape.is_at(edit self, bytes: [u8]) -> Bool {
  @fill(bytes.size) and @ahead().starts_with(bytes)
}

// Whether a marker ends in the next `size` bytes, of those that are at hand.
pub fn Tape.meets_marker(self, size: Size) -> Bool {
  @input.buffered().first_items(@passed + size)[max(@passed - overlap, 0)..].contains(marker.bytes)
}

// Passes bytes that are at hand.
pub fn Tape.skip(edit self, size: Size) {
  @passed += size
  if @passed > max_held and @size() is not none { @drop_passed() }
}

pub fn Tape.set_checkpoint(edit self) {
  @checkpoint = @position()
  @drop_passed()
}

fn Tape.drop_passed(edit self) {
  spare = max(@passed - overlap, 0)
  @input.skip(spare)
  @passed -= spare
}

// In a pipe, the position has to be one that has been reached since the checkpoint.
pub fn Tape.go_to(edit self, position: Size) {
  from = max(position - overlap, @start)
  if from < @input.position() or position > @position() { _ = @input.seek(from) }
  @passed = position - @input.position()
  if not @fill(0) { fail io.Error { path: @input.name, reason: :busy } }
}

// Moves the position and the checkpoint to anywhere in a plain file.
pub fn Tape.start_from(edit self, position: Size) {
  @go_to(position)
  @set_checkpoint()
}

// Goes just past the first marker after the checkpoint, and sets the checkpoint there. It gives up
// at the end of the input, or once it has looked as far as `limit`.
pub fn Tape.find_marker(edit self, limit: Size) -> Bool {
  @go_to(@checkpoint)
  while @position() < limit and @fill(1) {
    from = max(@passed - overlap, 0)
    found = @input.buffered()[from..].find_bytes(marker.bytes)
    @passed = found.map(at => from + at + marker.bytes.size) else @input.buffered().size
    @set_checkpoint()
    if found is not none { return true }
  }

  false
}
