// Writes a packed file from its start.
part of archive

// `room` is how many more frames the current section can take.
pub type Writer {
  section_size: Positive,
  room: Size = 0,
  pub readonly frames: Size = 0,
  checksum: u32 = 0,
}

pub fn Writer.start(section_size: Positive, write: fn([u8]) fails io.Error) -> Writer {
  write(signature)
  Writer { section_size }
}

// Whether the next frame is the first of a section.
pub fn Writer.is_between_sections(self) -> Bool { @room == 0 }

pub fn Writer.add(edit self, frame: [u8], write: fn([u8]) fails io.Error) {
  require not frame.is_empty()

  if @is_between_sections() { @begin_section(@section_size, write) }
  write(@block(frame))
  @frames += 1
  @room -= 1
}

pub fn Writer.finish(edit self, write: fn([u8]) fails io.Error) { @begin_section(0, write) }

fn Writer.begin_section(edit self, room: Size, write: fn([u8]) fails io.Error) {
  if @frames > 0 { write(marker.bytes) }
  head = Head { earlier: @frames, room, link: @checksum }
  (@room, @checksum) = (room, 0)
  write(@block(head.bytes()))
}

fn Writer.block(edit self, bytes: [u8]) -> List<u8> {
  stored = marker.escaped(bytes)
  var block = List<u8>()
  leb128.put(edit block, u64(stored.size))
  block.extend(stored)
  @checksum = crc.crc32(@checksum, block)
  block.put_le32(@checksum)
  block
}
