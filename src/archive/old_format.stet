// Reads a file from before there were sections, as if it were one section.
//
// Such a file has its own signature, a block for each frame, and then an empty block. It has no
// markers, heads or escapes, and its CRCs cover the signature.
part of archive

const old_signature = "driftpack 1\n"

// Damage can give a file of sections the old signature. So a file only seems old until a checksum
// has followed from that.
type Format = sections | seems_old | old

fn Blocks.open_old(edit self) -> Head {
  @tape.skip(old_signature.size)
  (@format, @checksum) = (:seems_old, crc.crc32(0, old_signature))
  Head { earlier: 0, room: Size.largest(), link: 0 }
}

fn Blocks.next_old(edit self) -> List<u8>? {
  frame = @read_stored((_, _) => false)
  @format = :old
  if not frame.is_empty() { return frame }
  (@has_ended, @frame_count) = (true, @earlier)
  none
}
