// What is packed comes back, and a bad recording is refused.
import server/scenarios { CommandResult, read_file, run_command, write_file }
import /src/main { with_tool }
import ./helpers {
  bytes_in, failure, five_frames, five_sorted, pack_text, recorded, sections_of, sorted,
}

// Frames of even smoke, with a tight clump and a heap.
const clumpy: [u8] = embed "../../test/clump.txt"

// A round trip would still pass if a change to the predictor spoiled every file that's been packed.
// This one has a field, slips, departures and arrivals. Never pack it again to mend this test.
const old_packed: [u8] = embed "../../test/golden/smoke.packed"
const old_recording: [u8] = embed "../../test/golden/smoke.txt"

const loose = "+7\t-9223372036854775808 0\r\n-1 9223372036854775807 005\r\n"
  + "  7 -9223372036854775808 -0\r\n \t\r\n\r\n10 2 3\n9 2 3\n9 2 -3"

const tidy = "-1 9223372036854775807 5\n7 -9223372036854775808 0\n7 -9223372036854775808 0\n\n"
  + "\n9 2 -3\n9 2 3\n10 2 3\n\n"

const too_long = "this line has more than 4096 bytes"

test "a recording comes back in the standard order" with scenarios {
  with_tool(() => {
    _ = pack_text(recorded)
    expect run_command("unpack packed") == CommandResult { stdout: sorted }
    expect run_command("unpack packed --out out") == CommandResult {}
    expect read_file("out") == sorted
  })
}

test "a loosely written recording comes back tidy, after commands that are refused" with scenarios {
  with_tool(() => {
    expect run_command("pack -o packed", input: loose) == CommandResult {}
    packed = bytes_in("packed")
    for (arguments, input, exit_code, message) in [
      ("pack --append -o packed", "\n1 2\n", 1, "line 2"),
      ("pack -o packed", "1 2\n\n9223372036854775808 0\n", 1, "line 3"),
      ("unpack packed -o packed", "", 2, "overwrite"),
      ("unpack packed --salvage --frames 1", "", 2, "--salvage"),
    ] {
      result = run_command(arguments, input: input)
      expect result.exit_code == exit_code
        and result.stdout == ""
        and result.stderr.contains(message)
      expect bytes_in("packed") == packed
    }

    expect run_command("unpack packed --salvage") == CommandResult { stdout: tidy }
    expect bytes_in("packed") == packed
  })
}

test "the text matches a plain model" (frames: List<List<(Int, i8, Bool)>>) with scenarios {
  var input = "", expected = ""
  for frame in frames {
    for (x, y, z) in frame { input += "{x}\t{y} {Int(z)}\r\n" }
    for (x, y, z) in frame.sorted() { expected += "{x} {y} {Int(z)}\n" }
    input += "\r\n"
    expected += "\n"
  }

  with_tool(() => {
    expect run_command("pack -o packed", input: input) == CommandResult {}
    expect run_command("unpack packed") == CommandResult { stdout: expected }
  })
}

test "a clumpy recording comes back in the standard order" with scenarios {
  var expected = ""
  for frame in clumpy.utf8_lossy().trim().split_text("\n\n") {
    lines = frame.lines().sorted_by(line => line.split(' ').filter_map(word => word.to_int()))
    expected += "{lines.join("\n")}\n\n"
  }

  with_tool(() => {
    write_file("clumpy", clumpy)
    expect run_command("pack clumpy -o packed") == CommandResult {}
    expect run_command("unpack packed") == CommandResult { stdout: expected }
  })
}

test "a recording comes back in sections of any size" with scenarios {
  (size, count) = each(("1", 5), ("2", 3), ("05", 1), ("6", 1), ("99999999999999999999", 1))
  with_tool(() => {
    expect sections_of(pack_text(five_frames, "--section {size}")).size == count + 1
    expect run_command("unpack packed") == CommandResult { stdout: five_sorted.join("") }
  })
}

test "a section has 250 frames unless it's told otherwise" with scenarios {
  with_tool(() => {
    expect sections_of(pack_text("\n".repeat(250))).size == 1 + 1
    expect sections_of(pack_text("\n".repeat(251))).size == 2 + 1
  })
}

test "a file that the first version packed still unpacks" with scenarios {
  with_tool(() => {
    write_file("old", old_packed)
    expect run_command("unpack old").stdout.bytes == old_recording
  })
}

test "a bad recording is refused, and the output is left as it was" with scenarios {
  with_tool(() => {
    write_file("packed", "old")
    expect run_command("pack - -o packed", input: "1 2\n\n1 2.5\n")
      == failure(1, "line 3: a coordinate isn't a whole number that fits in 64 bits")
    expect read_file("packed") == "old"
  })
}

test "a line may have 4,096 bytes, besides its ending and a byte order mark" with scenarios {
  (gap, zeros) = (" ".repeat(4094), "0".repeat(4093))
  with_tool(() => {
    expect run_command("pack -o packed", input: "\u{feff}1{gap}2\r\n0 5\n{gap}  \n{zeros}7 8")
      == CommandResult {}
    expect run_command("pack -o packed", input: "3 4\n1{gap} 2\n5 6\n")
      == failure(1, "line 2: {too_long}")
    expect run_command("unpack packed") == CommandResult { stdout: "0 5\n1 2\n\n7 8\n\n" }
  })
}

test "a longer line is refused whatever it holds, unless an earlier one is bad" with scenarios {
  with_tool(() => {
    write_file("blank", "3 4\n\n{" ".repeat(4097)}")
    expect run_command("pack blank -o packed") == failure(1, "line 3: {too_long}")
    write_file("returns", "10 20 30\r".repeat(500))
    expect run_command("pack returns -o packed") == failure(1, "line 1: {too_long}")
    expect run_command("pack -o packed", input: "1 2\n3 x\n1{" ".repeat(4998)}2\n")
      == failure(1, "line 2: a coordinate isn't a whole number that fits in 64 bits")
  })
}
