import system { FakeDisk }

with Fs, Disk, FileInfo, FileControl = FakeDisk.new()

type Few = Int where 1 <= it <= 5

// Falling back on a slow search would hide a miss from any test of the whole program.
test "a binary search finds every frame of a sound file" (
  sizes: List<u16>,
  section_size: Few,
  start: u8,
) {
  var file = List.filled(Int(start), u8(0))
  var writer = Writer.start(section_size, bytes => file.extend(bytes))
  for size in sizes {
    writer.add(marker.bytes.repeat(1 + Int(size / 64)), bytes => file.extend(bytes))
  }

  writer.finish(bytes => file.extend(bytes))
  io.save("packed", file)

  for frame in 1..=sizes.size + section_size {
    var blocks = Blocks(io.open("packed").into_reader(at: Int(start)))
    expect blocks.open().covers(frame) or blocks.leap_to(frame)
    if frame <= sizes.size {
      expect blocks.earlier == (frame - 1) / section_size * section_size
      expect blocks.next() == marker.bytes.repeat(1 + Int(sizes[blocks.earlier - 1] / 64))
    }
  }
}
