// The samples and helpers that this folder's tests share. Those run the real main on a simulated
// machine, inside the `with_tool` of main.tests.
import server/scenarios { CommandResult, read_file, read_file_bytes, run_command, write_file }
import /src/marker

pub const recorded = "3 4\n1 2\n3 4\n\n\n-5 6\n"
pub const sorted = "1 2\n3 4\n3 4\n\n\n-5 6\n\n"

pub const five_frames = "3 4\n1 2\n3 4\n\n10 5\n9 5\n\n\n-2 7\n-10 7\n\n6 1\n6 -1\n"

pub const five_sorted: List<Text> = [
  "1 2\n3 4\n3 4\n\n", "9 5\n10 5\n\n", "\n", "-10 7\n-2 7\n\n", "6 -1\n6 1\n\n",
]

// Three frames in a file from before sections, and the same with a bit flipped in the third.
pub const old_three: List<u8> = concat([
  "driftpack 1\n",
  "\n\u{18}\0C\u{2}@\u{14}\}\u{3}a\u{2}Z|ij",
  "\u{6}\u{8}\0\n\u{3}0\u{7f}R\u{15}\u{14}[",
  "\u{6}\u{8}\0\u{1e}\u{3}\u{10}\u{7f}wZ*D",
  "\0H!'\u{1c}",
])

pub const old_hurt: List<u8> = old_three.replace([0x1e], [0x1f])

pub const signature_size = "driftpack 2\n".size

// Running commands

pub fn bytes_in(name: Str) -> List<u8> { read_file_bytes(name) else panic("there's no such file") }

// Packs a recording into the file "packed", and returns its bytes.
pub fn pack_text(recording: Str, options: Str = "") -> List<u8> {
  write_file("recording", recording)
  expect run_command("pack recording {options} -o packed") == CommandResult {}
  bytes_in("packed")
}

// Adds a run to the file "day".
pub fn add(recording: Str, options: Str = "") -> CommandResult {
  run_command("pack --append {options} -o day", input: recording)
}

// The text of a packed file that has to be sound, or none if it's missing.
pub fn unpacked(name: Str) -> Text? {
  _ = try read_file_bytes(name)
  result = run_command("unpack {name}")
  expect result.exit_code == 0
  result.stdout
}

// Runs a command on these bytes, which has to do the same from a file as from a pipe.
pub fn run_on(bytes: [u8], arguments: Str) -> CommandResult {
  write_file("given", bytes)
  result = run_command("{arguments} given")
  expect run_command(arguments, input: bytes) == result
  result
}

// Unpacks bytes that have to leave no output file.
pub fn refusal_of(bytes: [u8]) -> CommandResult {
  result = run_on(bytes, "unpack -o out")
  expect read_file("out") is none
  result
}

// The parts of a packed file

// The last section has no frames, and ends the file.
pub fn sections_of(packed: [u8]) -> List<List<u8>> {
  parts = packed.split_bytes(marker.bytes).map(part => copy part)
  List.filled_by(parts.size, at => if at == 0 { parts[0] } else { marker.bytes + parts[at] })
}

// Packs a recording with two frames to a section, and returns the sections.
pub fn sections_of_two(recording: Str = five_frames) -> List<List<u8>> {
  sections_of(pack_text(recording, "--section 2"))
}

// For a block of under 128 bytes.
pub fn block_end(packed: [u8], start: Int) -> Int { start + 1 + Int(packed[start]) + 4 }

// The frame that each byte counts as part of. The bytes that end the file are frame 7, as if they
// were a fourth section of two.
pub fn frame_of_each_byte(sections: [List<u8>]) -> List<Int> {
  var frames = List<Int>()
  for index, section in sections {
    head_end = block_end(section, if index == 0 { signature_size } else { marker.bytes.size })
    first_end = if head_end == section.size { head_end } else { block_end(section, head_end) }
    frames.grow_by(first_end, 2 * index + 1)
    frames.grow_by(section.size - first_end, 2 * index + 2)
  }

  frames
}

// The first frame of the section of two that has this one.
pub fn section_start(frame: Int) -> Int { frame - (frame - 1) % 2 }

// What commands should answer

pub fn failure(exit_code: Int, message: Str) -> CommandResult {
  CommandResult { exit_code, stderr: "driftpack: {message}\n" }
}

pub fn past_the_end(frames: Int, stdout: Str) -> CommandResult {
  CommandResult { ..failure(2, "the recording only has {frames} frames"), stdout }
}

// What salvage should make of the five frames, if these survive.
pub fn salvaged(survivors: [Int], knows_end: Bool) -> CommandResult {
  var result = CommandResult { exit_code: 3 }, last = 0
  for frame in survivors {
    if frame > last + 1 { result.stderr += "lost frames {last + 1}-{frame - 1}\n" }
    result.stdout += "\n".repeat(frame - last - 1) + five_sorted[frame - 1]
    last = frame
  }

  if last < 5 or not knows_end { result.stderr += "lost any frames after {last}\n" }
  result
}

// Checking has to agree with salvage.
pub fn expect_salvage(bytes: [u8], expected: CommandResult) {
  expect run_on(bytes, "unpack --salvage") == expected
  checked = run_on(bytes, "check")
  if expected.exit_code == 1 {
    expect checked == expected
    return
  }

  lines = expected.stdout.lines()
  blanks = lines.count(line => line.is_empty())
  counts = "frames: {blanks - lost_frames(expected).size}, specks: {lines.size - blanks}\n"
  expect checked
    == CommandResult { exit_code: Int(expected.exit_code == 3), stdout: expected.stderr + counts }
}

// Those that it reports in runs.
pub fn lost_frames(salvage: CommandResult) -> List<Int> {
  salvage.stderr.lines().filter_map(line => line.strip_prefix("lost frames ")).flat_map(run => {
    [first, last] = run.split('-').filter_map(number => number.to_int()) else panic("not a run")
    List.filled_by(last - first + 1, at => first + at)
  })
}
