// Reads a packed file in order, and refuses any damage.
part of archive

const read_size = 1 << 16

// A larger block has its checksum tried first, and is then read again to be held.
const max_unchecked = 1 << 18

// The sections of a packed file, and the frames of each, in turn. The tape's checkpoint is never
// past the first byte that's in doubt.
pub type Blocks {
  tape: Tape,
  format: Format = :sections,
  checksum: u32 = 0,
  has_ended: Bool = false,
  pub readonly earlier: Int = 0,          // How many frames come before the next one.
  pub readonly frame_count: Int? = none,  // How many there are, once the file's end has been read.
}

pub fn Blocks.new(take input: io.Reader) -> Blocks { Blocks { tape: Tape(input) } }

// Begins the first section.
pub fn Blocks.open(edit self) -> Head {
  if @tape.is_at(old_signature) { return @open_old() }
  if not @tape.is_at(signature) { fail Damage.not_packed }
  @tape.skip(signature.size)
  @follow_on()
}

// Returns a frame's bytes once their checksum has passed, or none at the end of the section.
pub fn Blocks.next(edit self) -> List<u8>? {
  @tape.set_checkpoint()
  if @has_ended { return none }
  frame = try if @format is :sections { @next_in_section() } else { @next_old() }
  @earlier += 1
  frame
}

// Begins the section after the one that has ended, or returns false at the end of the file.
pub fn Blocks.next_section(edit self) -> Bool {
  if @has_ended {
    if @tape.fill(1) { fail Damage.trailing_bytes }
    return false
  }

  if not @tape.fill(marker.bytes.size) { fail Damage.cut_off }
  if not @tape.is_at(marker.bytes) { fail Damage.bad_checksum }
  @tape.skip(marker.bytes.size)
  _ = @follow_on()
  true
}

pub fn Blocks.has_more_at_hand(self) -> Bool { not @tape.ahead().is_empty() }

fn Blocks.next_in_section(edit self) -> List<u8>? {
  if @is_at_marker() { none } else { @read_block() }
}

// No size begins as a marker does, so this waits for no more of a pipe than reading a size would.
fn Blocks.is_at_marker(edit self) -> Bool { @tape.is_at(marker.bytes[..leb128.max_size]) }

// Begins a section, whose head has to follow from all that has been read.
fn Blocks.follow_on(edit self) -> Head {
  link = @checksum
  head = @read_head()
  if head.earlier != @earlier or head.link != link { fail Damage.bad_checksum }
  @begin(head)
  head
}

fn Blocks.begin(edit self, head: Head) {
  (@earlier, @has_ended) = (head.earlier, head.room == 0)
  if @has_ended { @frame_count = @earlier }
}

fn Blocks.read_head(edit self) -> Head {
  @checksum = 0
  Head.read(@read_block()) else fail Damage.bad_checksum
}

// No block runs on past a marker. So false sizes can't make the same bytes be read many times.
fn Blocks.read_block(edit self) -> List<u8> {
  marker.unescaped(@read_stored((tape, size) => tape.meets_marker(size)))
}

// Returns a block's bytes as they're stored. `is_barred` says whether something in the next so many
// bytes of the tape can't be part of a block.
fn Blocks.read_stored(edit self, is_barred: fn(Tape, Size) -> Bool) -> List<u8> {
  is_whole = @tape.fill(leb128.max_size)
  var size_bytes = 0
  size = leb128.read(@tape.ahead(), edit size_bytes)
    else fail if is_whole { Damage.bad_checksum } else { Damage.cut_off }
  so_far = crc.crc32(@checksum, @read_exactly(size_bytes, is_barred))

  if size > max_unchecked {
    start = @tape.position()
    _ = @read_checked(size, so_far, is_barred, _ => {})
    @tape.go_to(start)
  }

  var bytes = List<u8>()
  @checksum = @read_checked(size, so_far, is_barred, piece => bytes.extend(piece))
  bytes
}

// Reads a block's bytes and its checksum, and returns that if it follows from the one so far. The
// size may be damaged, so the bytes are only passed on as they really come.
fn Blocks.read_checked(
  edit self,
  size: u64,
  so_far: u32,
  is_barred: fn(Tape, Size) -> Bool,
  visit: fn([u8]),
) -> u32 {
  var checksum = so_far, left = size
  while left > 0 {
    piece = @read_exactly(Int(min(left, read_size)), is_barred)
    checksum = crc.crc32(checksum, piece)
    visit(piece)
    left -= u64(piece.size)
  }

  if @read_exactly(4, is_barred) != checksum.le_bytes() { fail Damage.bad_checksum }
  checksum
}

fn Blocks.read_exactly(edit self, size: Size, is_barred: fn(Tape, Size) -> Bool) -> List<u8> {
  require size <= read_size

  is_whole = @tape.fill(size)
  if is_barred(@tape, size) { fail Damage.bad_checksum }
  if not is_whole { fail Damage.cut_off }
  bytes = copy @tape.ahead()[..size]
  @tape.skip(size)
  bytes
}
