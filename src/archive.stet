// The packed file: the signature, a block for each frame, and then an empty block.
//
// A block is its size in LEB128, its bytes, and a little-endian CRC-32. The CRC covers all of the
// file so far except the earlier CRCs, so a block that's lost, repeated or moved is noticed too.
import crc
import io
import leb128

const signature = "driftpack 1\n"
const read_size = 1 << 16

// A larger block of a plain file has its checksum tried first, and is then read again to be held.
const max_unchecked = 1 << 18

pub table Damage | message: Str {
  not_packed     | "this isn't a packed recording"
  cut_off        | "the packed file is cut off"
  bad_checksum   | "the packed file is damaged"
  trailing_bytes | "there's more data after the end of the packed file"
}

pub type Writer { checksum: u32 }

pub fn Writer.start(write: fn([u8]) fails io.Error) -> Writer {
  write(signature)
  Writer { checksum: crc.crc32(0, signature) }
}

pub fn Writer.add(edit self, frame: [u8], write: fn([u8]) fails io.Error) {
  require not frame.is_empty()

  write(@block(frame))
}

pub fn Writer.finish(edit self, write: fn([u8]) fails io.Error) { write(@block([])) }

fn Writer.block(edit self, bytes: [u8]) -> List<u8> {
  var block = List<u8>()
  leb128.put(edit block, u64(bytes.size))
  block.extend(bytes)
  @checksum = crc.crc32(@checksum, block)
  block.put_le32(@checksum)
  block
}

// The frames of a packed file, in turn.
pub type Blocks { input: io.Reader, checksum: u32 }

pub fn Blocks.open(take input: io.Reader) -> Blocks {
  _ = input.fill(signature.size)
  if not input.buffered().starts_with(signature) { fail Damage.not_packed }
  checksum = crc.crc32(0, read_exactly(edit input, signature.size))
  Blocks { input, checksum }
}

// Returns a frame's bytes once their checksum has passed, or none at the end of the file.
pub fn Blocks.next(edit self) -> List<u8>? {
  frame = read_block(edit @input, edit @checksum)
  if not frame.is_empty() { return frame }
  if @input.fill(1) > 0 { fail Damage.trailing_bytes }
  none
}

pub fn Blocks.has_more_at_hand(self) -> Bool { not @input.buffered().is_empty() }

fn read_block(edit input: io.Reader, edit checksum: u32) -> List<u8> {
  has_ended = input.fill(leb128.max_size) < leb128.max_size
  var size_bytes = 0
  size = leb128.read(input.buffered(), edit size_bytes)
    else fail if has_ended { Damage.cut_off } else { Damage.bad_checksum }
  checksum = crc.crc32(checksum, read_exactly(edit input, size_bytes))

  if size > max_unchecked and input.size() is not none {
    start = input.position()
    _ = read_checked(edit input, size, checksum, _ => {})
    if not input.seek(start) { fail Damage.cut_off }
  }

  var bytes = List<u8>()
  checksum = read_checked(edit input, size, checksum, piece => bytes.extend(piece))
  bytes
}

// Reads a block's bytes and its checksum, and returns that if it follows from the one so far. The
// size may be damaged, so the bytes are only passed on as they really come.
fn read_checked(edit input: io.Reader, size: u64, so_far: u32, visit: fn([u8])) -> u32 {
  var checksum = so_far, left = size
  while left > 0 {
    piece = read_exactly(edit input, Int(min(left, read_size)))
    checksum = crc.crc32(checksum, piece)
    visit(piece)
    left -= u64(piece.size)
  }

  if read_exactly(edit input, 4) != checksum.le_bytes() { fail Damage.bad_checksum }
  checksum
}

fn read_exactly(edit input: io.Reader, size: Size) -> List<u8> {
  require size <= read_size

  if input.fill(size) < size { fail Damage.cut_off }
  bytes = copy input.buffered()[..size]
  input.skip(size)
  bytes
}
