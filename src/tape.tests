import system { FakeDisk }

with Fs, Disk, FileInfo, FileControl = FakeDisk.new()

fn tape_of(bytes: [u8], start: Size = 0) -> Tape {
  io.save("tape", bytes)
  Tape(io.open("tape").into_reader(at: start))
}

fn pass(edit tape: Tape, size: Size) {
  expect tape.fill(size)
  tape.skip(size)
}

test "a marker is found wherever the input's pieces end" {
  gap = each(0, 4096, 3 * 4096, 200_000) + each(0, 1, 8, 15, 16) + 4080
  var tape = tape_of(marker.bytes + List.filled(gap, marker.bytes[0]) + marker.bytes + [1])
  expect tape.find_marker(Size.largest()) and tape.position() == 16
  expect tape.find_marker(Size.largest()) and tape.position() == gap + 32
  expect not tape.find_marker(Size.largest())
}

test "a marker is found from the checkpoint, however far past that the tape has been read" {
  var tape = tape_of([1, 2] + marker.bytes + List.filled(200_000, u8(0)))
  pass(edit tape, each(0, 2, 3, 17))
  tape.set_checkpoint()
  pass(edit tape, each(0, 100, 100_000))
  expect tape.find_marker(Size.largest()) and tape.position() == 18
}

test "a marker is met by the bytes that end it" {
  var tape = tape_of([1, 2] + marker.bytes + [3, 4])
  position = each(0..20)
  pass(edit tape, position)
  tape.set_checkpoint()
  expect not tape.fill(21 - position)
  for size in 0..22 {
    expect tape.meets_marker(size) == (position < 18 <= position + size)
  }
}

test "what comes before the start isn't looked at" {
  var tape = tape_of(marker.bytes + List.filled(100_000, u8(0)), start: 1)
  pass(edit tape, 100_000)
  expect not tape.find_marker(Size.largest())
}
