// The packed file: the signature, and then its sections, with a marker between each two.
//
// A section is a block for its head, and a block for each of its frames. The first of those frames
// is packed as if it were the recording's first. The file ends with a section that has no frames.
// Only the section before that may have fewer frames than its head has room for.
//
// A block is its size in LEB128, its escaped bytes, and a little-endian CRC-32. The CRC covers all
// of the section so far except the earlier CRCs, so a block that's lost, repeated or moved is
// noticed too. Each head has the last CRC of the section before, which does the same for sections.
//
// An old file has its own signature, a block for each frame, and then an empty block. It has no
// markers, heads or escapes, and its CRCs cover the signature.
import crc
import io
import leb128
import ./marker
import ./numbering { Positive }
import ./tape { Tape }

const signature = "driftpack 2\n"
const old_signature = "driftpack 1\n"
const read_size = 1 << 16

// A larger block has its checksum tried first, and is then read again to be held.
const max_unchecked = 1 << 18

pub table Damage | message: Str {
  not_packed     | "this isn't a packed recording"
  cut_off        | "the packed file is cut off"
  bad_checksum   | "the packed file is damaged"
  senseless      | "the packed file has a frame that makes no sense"
  trailing_bytes | "there's more data after the end of the packed file"
}

// How many frames come before a section, how many it has room for, and the last CRC before it. The
// section that ends the file has no room.
pub data Head { earlier: Size, room: Size, link: u32 }

// Whether it's where to read from for this frame, or to learn that there's no such frame.
pub fn Head.covers(self, frame: Positive) -> Bool {
  @earlier < frame and (@room == 0 or frame - @earlier <= @room)
}

fn Head.bytes(self) -> List<u8> {
  claim Head.read(result) == self

  var bytes = List<u8>()
  leb128.put(edit bytes, u64(@earlier))
  leb128.put(edit bytes, u64(@room))
  bytes.put_le32(@link)
  bytes
}

fn Head.read(bytes: [u8]) -> Head? {
  claim never panics

  var at = 0
  earlier = try Size.of(try leb128.read(bytes, edit at))
  room = try Size.of(try leb128.read(bytes, edit at))
  link = try bytes.le32(at)
  if at + 4 == bytes.size { Head { earlier, room, link } } else { none }
}

// A file from before there were sections can't be added to.
pub data TooOld {}

// A point between two blocks, with how many frames come before it, and the CRC so far.
data Place { position: Size, frames: Size, checksum: u32 }

// Of a file's last section that has frames, where the frames before it end, and where its own
// start. `frames` counts the whole file's.
pub type Ending { kept: Place, last_start: Place, pub readonly frames: Size }

// Tries every checksum, and passes each frame to `visit`.
pub fn Ending.of(file: io.File, visit: fn([u8]) fails Damage) -> Ending {
  var blocks = Blocks(file.reader())
  if blocks.tape.is_at(old_signature) { fail TooOld {} }
  _ = blocks.open()
  var end = Place { position: signature.size, frames: 0, checksum: 0 }
  var ending = Ending { kept: end, last_start: end, frames: 0 }
  loop {
    start = blocks.place()
    while blocks.next() is some(frame) {
      if frame.is_empty() { fail Damage.senseless }
      visit(frame)
    }

    if blocks.earlier > start.frames {
      ending = Ending { kept: end, last_start: start, frames: blocks.earlier }
      end = blocks.place()
    }

    if not blocks.next_section() { return ending }
  }
}

// `room` is how many more frames the current section can take.
pub type Writer {
  section_size: Positive,
  room: Size = 0,
  pub readonly frames: Size = 0,
  checksum: u32 = 0,
}

pub fn Writer.start(section_size: Positive, write: fn([u8]) fails io.Error) -> Writer {
  write(signature)
  Writer { section_size }
}

// Writes all of a file but its end, so that more frames can follow in sections of their own.
pub fn Writer.resume(
  file: io.File,
  ending: Ending,
  section_size: Positive,
  write: fn([u8]) fails io.Error,
) -> Writer {
  kept = ending.kept
  file.read_with(max_bytes: kept.position, f: write)
  var writer = Writer { section_size, frames: kept.frames, checksum: kept.checksum }
  if ending.frames == 0 { return writer }

  // Ranges go by the heads, so the last section's has to give up any room that it didn't use. That
  // changes the CRCs of all its blocks.
  writer.begin_section(ending.frames - kept.frames, write)
  var blocks = Blocks(file.reader())
  blocks.go_to(ending.last_start)
  while blocks.next() is some(frame) { writer.add(frame, write) }
  writer
}

// Adds all the frames of a file whose sections are of this writer's size.
pub fn Writer.add_file(edit self, file: io.File, write: fn([u8]) fails io.Error) {
  require @is_between_sections()

  var blocks = Blocks(file.reader())
  _ = blocks.open()
  loop {
    while blocks.next() is some(frame) { @add(frame, write) }
    if not blocks.next_section() { return }
  }
}

// Whether the next frame is the first of a section.
pub fn Writer.is_between_sections(self) -> Bool { @room == 0 }

pub fn Writer.add(edit self, frame: [u8], write: fn([u8]) fails io.Error) {
  require not frame.is_empty()

  if @is_between_sections() { @begin_section(@section_size, write) }
  write(@block(frame))
  @frames += 1
  @room -= 1
}

pub fn Writer.finish(edit self, write: fn([u8]) fails io.Error) { @begin_section(0, write) }

fn Writer.begin_section(edit self, room: Size, write: fn([u8]) fails io.Error) {
  if @frames > 0 { write(marker.bytes) }
  head = Head { earlier: @frames, room, link: @checksum }
  (@room, @checksum) = (room, 0)
  write(@block(head.bytes()))
}

fn Writer.block(edit self, bytes: [u8]) -> List<u8> {
  stored = marker.escaped(bytes)
  var block = List<u8>()
  leb128.put(edit block, u64(stored.size))
  block.extend(stored)
  @checksum = crc.crc32(@checksum, block)
  block.put_le32(@checksum)
  block
}

// The sections of a packed file, and the frames of each, in turn. The tape's checkpoint is never
// past the first byte that's in doubt.
pub type Blocks {
  tape: Tape,
  is_old: Bool = false,
  checksum: u32 = 0,
  has_ended: Bool = false,
  pub readonly earlier: Int = 0,          // How many frames come before the next one.
  pub readonly frame_count: Int? = none,  // How many there are, once the file's end has been read.
}

pub fn Blocks.new(take input: io.Reader) -> Blocks { Blocks { tape: Tape(input) } }

// Begins the first section.
pub fn Blocks.open(edit self) -> Head {
  @is_old = @tape.is_at(old_signature)
  if not @is_old and not @tape.is_at(signature) { fail Damage.not_packed }
  @tape.skip(signature.size)
  if not @is_old { return @follow_on() }
  @checksum = crc.crc32(0, old_signature)
  Head { earlier: 0, room: Size.largest(), link: 0 }
}

// Returns a frame's bytes once their checksum has passed, or none at the end of the section.
pub fn Blocks.next(edit self) -> List<u8>? {
  @tape.set_checkpoint()
  if @has_ended or (not @is_old and @is_at_marker()) { return none }
  frame = @read_block()
  if @is_old and frame.is_empty() {
    (@has_ended, @frame_count) = (true, @earlier)
    return none
  }

  @earlier += 1
  frame
}

// Begins the section after the one that has ended, or returns false at the end of the file.
pub fn Blocks.next_section(edit self) -> Bool {
  if @has_ended {
    if @tape.fill(1) { fail Damage.trailing_bytes }
    return false
  }

  if not @tape.fill(marker.bytes.size) { fail Damage.cut_off }
  if not @tape.is_at(marker.bytes) { fail Damage.bad_checksum }
  @tape.skip(marker.bytes.size)
  _ = @follow_on()
  true
}

// Passes over any damage, and begins the next section that's wanted, if there's one.
pub fn Blocks.find_section(edit self, is_wanted: fn(Head) -> Bool) -> Bool {
  while @find_head(Size.largest()) is some(head) {
    if is_wanted(head) {
      @begin(head)
      return true
    }
  }

  false
}

// Whether `leap_to` and `rewind` can be used.
pub fn Blocks.can_leap(self) -> Bool { @tape.size() is not none and not @is_old }

// Begins the section that covers a frame, by a binary search. That can miss it if the sections are
// out of order.
pub fn Blocks.leap_to(edit self, frame: Positive) -> Bool {
  var low = @tape.start, high = @tape.size() else panic("only a plain file can be searched")
  while low < high {
    middle = (low + high) / 2
    @tape.start_from(middle)
    match @find_head(high) {
      some(head) if head.covers(frame) => {
        @begin(head)
        return true
      }
      some(head) if head.earlier < frame => low = @tape.position()
      else => high = middle
    }
  }

  false
}

pub fn Blocks.rewind(edit self) { @tape.start_from(@tape.start) }

pub fn Blocks.has_more_at_hand(self) -> Bool { not @tape.ahead().is_empty() }

fn Blocks.place(self) -> Place {
  Place { position: @tape.position(), frames: @earlier, checksum: @checksum }
}

fn Blocks.go_to(edit self, place: Place) {
  @tape.start_from(place.position)
  (@earlier, @checksum, @has_ended) = (place.frames, place.checksum, false)
}

// No size begins as a marker does, so this waits for no more of a pipe than reading a size would.
fn Blocks.is_at_marker(edit self) -> Bool { @tape.is_at(marker.bytes[..leb128.max_size]) }

// Begins a section, whose head has to follow from all that has been read.
fn Blocks.follow_on(edit self) -> Head {
  link = @checksum
  head = @read_head()
  if head.earlier != @earlier or head.link != link { fail Damage.bad_checksum }
  @begin(head)
  head
}

fn Blocks.begin(edit self, head: Head) {
  (@earlier, @has_ended) = (head.earlier, head.room == 0)
  if @has_ended { @frame_count = @earlier }
}

// An old file's frames can hold anything, even a section. But damage can give a new file the old
// signature, so that isn't trusted until a checksum has followed from it.
fn Blocks.is_surely_old(self) -> Bool { @is_old and (@earlier > 0 or @has_ended) }

// Returns the next sound head after the checkpoint, if there's one by about `limit`.
fn Blocks.find_head(edit self, limit: Size) -> Head? {
  if @is_surely_old() { return none }
  @is_old = false
  while @tape.find_marker(limit) {
    return @read_head() catch Damage(_) { continue }
  }

  none
}

fn Blocks.read_head(edit self) -> Head {
  @checksum = 0
  Head.read(@read_block()) else fail Damage.bad_checksum
}

fn Blocks.read_block(edit self) -> List<u8> {
  is_whole = @tape.fill(leb128.max_size)
  var size_bytes = 0
  size = leb128.read(@tape.ahead(), edit size_bytes)
    else fail if is_whole { Damage.bad_checksum } else { Damage.cut_off }
  so_far = crc.crc32(@checksum, @read_exactly(size_bytes))

  if size > max_unchecked {
    start = @tape.position()
    _ = @read_checked(size, so_far, _ => {})
    @tape.go_to(start)
  }

  var bytes = List<u8>()
  @checksum = @read_checked(size, so_far, piece => bytes.extend(piece))
  if @is_old { bytes } else { marker.unescaped(bytes) }
}

// Reads a block's bytes and its checksum, and returns that if it follows from the one so far. The
// size may be damaged, so the bytes are only passed on as they really come.
fn Blocks.read_checked(edit self, size: u64, so_far: u32, visit: fn([u8])) -> u32 {
  var checksum = so_far, left = size
  while left > 0 {
    piece = @read_exactly(Int(min(left, read_size)))
    checksum = crc.crc32(checksum, piece)
    visit(piece)
    left -= u64(piece.size)
  }

  if @read_exactly(4) != checksum.le_bytes() { fail Damage.bad_checksum }
  checksum
}

// No block runs on past a marker. So false sizes can't make the same bytes be read many times.
fn Blocks.read_exactly(edit self, size: Size) -> List<u8> {
  require size <= read_size

  is_whole = @tape.fill(size)
  if not @is_old and @tape.meets_marker(size) { fail Damage.bad_checksum }
  if not is_whole { fail Damage.cut_off }
  bytes = copy @tape.ahead()[..size]
  @tape.skip(size)
  bytes
}
