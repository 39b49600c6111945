// The packed file: the signature, and then its sections, with a marker between each two.
//
// A section is a block for its head, and a block for each of its frames. The first of those frames
// is packed as if it were the recording's first. The file ends with a section that has no frames.
// Only the section before that may have fewer frames than its head has room for.
//
// A block is its size in LEB128, its escaped bytes, and a little-endian CRC-32. The CRC covers all
// of the section so far except the earlier CRCs, so a block that's lost, repeated or moved is
// noticed too. Each head has the last CRC of the section before, which does the same for sections.
part archive/old_format, archive/reading, archive/resuming, archive/searching, archive/writing

import crc
import io
import leb128
import ./marker
import ./numbering { Positive }
import ./tape { Tape }

const signature = "driftpack 2\n"

pub table Damage | message: Str {
  not_packed     | "this isn't a packed recording"
  cut_off        | "the packed file is cut off"
  bad_checksum   | "the packed file is damaged"
  senseless      | "the packed file has a frame that makes no sense"
  trailing_bytes | "there's more data after the end of the packed file"
}

// How many frames come before a section, how many it has room for, and the last CRC before it. The
// section that ends the file has no room.
pub data Head { earlier: Size, room: Size, link: u32 }

// Whether it's where to read from for this frame, or to learn that there's no such frame.
pub fn Head.covers(self, frame: Positive) -> Bool {
  @earlier < frame and (@room == 0 or frame - @earlier <= @room)
}

fn Head.bytes(self) -> List<u8> {
  claim Head.read(result) == self

  var bytes = List<u8>()
  leb128.put(edit bytes, u64(@earlier))
  leb128.put(edit bytes, u64(@room))
  bytes.put_le32(@link)
  bytes
}

fn Head.read(bytes: [u8]) -> Head? {
  claim never panics

  var at = 0
  earlier = try Size.of(try leb128.read(bytes, edit at))
  room = try Size.of(try leb128.read(bytes, edit at))
  link = try bytes.le32(at)
  if at + 4 == bytes.size { Head { earlier, room, link } } else { none }
}
