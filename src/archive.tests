import system { FakeDisk }

with Fs, Disk, FileInfo, FileControl = FakeDisk.new()

type Few = Int where 1 <= it <= 5

// Falling back on a slow search would hide a miss from any test of the whole program.
test "a binary search finds every frame of a sound file" (
  sizes: List<u16>,
  section_size: Few,
  start: u8,
) {
  var file = List.filled(Int(start), u8(0))
  var writer = Writer.start(section_size, bytes => file.extend(bytes))
  for size in sizes {
    writer.add(marker.bytes.repeat(1 + Int(size / 64)), bytes => file.extend(bytes))
  }

  writer.finish(bytes => file.extend(bytes))
  io.save("packed", file)

  for frame in 1..=sizes.size + section_size {
    var blocks = Blocks(io.open("packed").into_reader(at: Int(start)))
    expect blocks.open().covers(frame) or blocks.leap_to(frame)
    if frame <= sizes.size {
      expect blocks.earlier == (frame - 1) / section_size * section_size
      expect blocks.next() == marker.bytes.repeat(1 + Int(sizes[blocks.earlier - 1] / 64))
    }
  }
}

fn made_up_frame(size: u16) -> List<u8> { marker.bytes.repeat(1 + Int(size / 512)) }

// Adds to the file "packed", and returns the frames that it had.
fn add_run(frames: [List<u8>], section_size: Positive) -> List<List<u8>> {
  var file = List<u8>(), visited = List<List<u8>>()
  packed = io.open("packed")
  extent = read_through(packed, frame => visited.push(copy frame))
  var writer = Writer.resume(packed, extent, section_size, bytes => file.extend(bytes))

  for frame in frames { writer.add(frame, bytes => file.extend(bytes)) }
  writer.finish(bytes => file.extend(bytes))
  io.save("packed", file)
  visited
}

test "after any runs, a binary search finds each frame's very section" (
  runs: List<(List<u16>, Few)>,
) {
  io.save_with("packed", write => {
    var writer = Writer.start(1, write)
    writer.finish(write)
  })

  var frames = List<List<u8>>(), section_starts = List<Int>()
  for (sizes, section_size) in runs {
    expect add_run(sizes.map(made_up_frame), section_size) == frames
    section_starts += List.filled_by(sizes.size, at => frames.size + at - at % section_size)
    frames += sizes.map(made_up_frame)
  }

  for at, start in section_starts {
    var blocks = Blocks(io.reader("packed"))
    expect blocks.open().covers(at + 1) or blocks.leap_to(at + 1)
    expect blocks.earlier == start and blocks.next() == frames[start]
  }

  expect add_run([], 1) == frames
}

// No version writes these, but they're read as sound.
test "sections with room and no frames don't spoil an addition" {
  is_filled = [each(true, false), each(true, false), each(true, false)]
  var frames = List<List<u8>>()
  io.save_with("packed", write => {
    var writer = Writer.start(2, write)
    for at, has_frame in is_filled {
      writer.begin_section(2, write)
      if has_frame {
        frames.push([u8(at)])
        writer.add([u8(at)], write)
      }

      if writer.frames == 0 { write(marker.bytes) }
    }

    writer.finish(write)
  })

  expect add_run([[9]], 2) == frames
  expect add_run([], 2) == frames + [[9]]
}
