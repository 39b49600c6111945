// `pack --append`, with one run at a time.
import server/scenarios {
  CommandResult, check_all_or_nothing, read_file, read_file_bytes, run_command, write_file,
}
import /src/main { with_tool }
import /src/marker
import /src/recording
import ./helpers {
  add, block_end, bytes_in, expect_salvage, failure, five_frames, five_sorted, old_three,
  past_the_end, refusal_of, run_on, salvaged, sections_of_two, signature_size,
}

type FewFrames = List<List<(i8, i8)>> where it.size <= 6
type FewRuns = List<(FewFrames, Bool, u8)> where it.size <= 6

test "runs are added, and numbered on" with scenarios {
  with_tool(() => {
    expect add("3 4\n1 2\n3 4\n\n10 5\n9 5\n\n6 1\n", "--section 2") == CommandResult {}
    second = add("7 1\n-2 7\n\n8 1\n", "--stats")
    expect second.exit_code == 0 and second.stdout == ""
    expect second.stderr.starts_with("frame 4: 0 matched, 0 departed, 2 arrived")
    expect add("\n0 0\n0 -1\n", "--section 1") == CommandResult {}
    expect run_on(bytes_in("day"), "unpack").stdout
      == "1 2\n3 4\n3 4\n\n9 5\n10 5\n\n6 1\n\n-2 7\n7 1\n\n8 1\n\n\n0 -1\n0 0\n\n"
    expect run_on(bytes_in("day"), "unpack --frames 4-6")
      == CommandResult { stdout: "-2 7\n7 1\n\n8 1\n\n\n" }
    expect run_on(bytes_in("day"), "check") == CommandResult { stdout: "frames: 7, specks: 11\n" }
  })
}

// Each run has its frames, whether they have a third axis, and what gives its section size.
test "any runs match a plain model" (runs: FewRuns) with scenarios {
  with_tool(() => {
    var expected = List<Text>(), is_solid: Bool? = none
    expect add("") == CommandResult {}
    for (frames, has_z, size) in runs {
      z = if has_z { " 7" } else { "" }
      texts = frames.map(frame => frame.sorted().map(((x, y)) => "{x} {y}{z}\n").join("") + "\n")
      first_speck = frames.find_where(frame => not frame.is_empty())
      (before, result) = (bytes_in("day"), add(texts.join(""), "--section {size % 8 + 1}"))
      if first_speck is some(blanks) and is_solid == not has_z {
        expect result == failure(1, "line {blanks + 1}: {recording.Problem.mixed_axes.message}")
        expect bytes_in("day") == before
      } else {
        expect result == CommandResult {} and (bytes_in("day") == before) == frames.is_empty()
        expected += texts
        if first_speck is not none { is_solid = has_z }
      }
    }

    expect_salvage(bytes_in("day"), CommandResult { stdout: expected.join("") })
    expect run_on(bytes_in("day"), "unpack") == CommandResult { stdout: expected.join("") }
    for at in 0..expected.size {
      expect run_on(bytes_in("day"), "unpack --frames {at + 1}-")
        == CommandResult { stdout: expected[at..].join("") }
    }

    expect run_on(bytes_in("day"), "unpack --frames {expected.size + 1}")
      == past_the_end(expected.size, "")
  })
}

// So all that's tested of damage to those sections holds for these.
test "runs of whole sections make the same file as packing them at once" with scenarios {
  with_tool(() => {
    expect add(five_sorted[..2].join(""), "--section 2") == CommandResult {}
    expect add(five_sorted[2..4].join("")) == CommandResult {}
    expect add(five_sorted[4], "--section 2") == CommandResult {}
    expect bytes_in("day") == sections_of_two().flatten()
  })
}

test "a missing file is made as it would be without --append" with scenarios {
  recording = each("", five_frames, "1 2\n\n1 x\n")
  with_tool(() => {
    expect add(recording, "--stats") == run_command("pack --stats -o packed", input: recording)
    expect read_file_bytes("day") == read_file_bytes("packed")
  })
}

test "a recording that's just a byte order mark has no frames" with scenarios {
  with_tool(() => {
    expect run_command("pack -o day", input: "\u{feff}") == CommandResult {}
    expect run_command("check day") == CommandResult { stdout: "frames: 0, specks: 0\n" }
    first = add("\u{feff}2 2\n1 1\n", "--stats")
    expect first.exit_code == 0 and first.stdout == ""
    expect first.stderr.starts_with("frame 1: 0 matched, 0 departed, 2 arrived")
    for run in ["\u{feff}", "\u{feff}\n3 3"] { expect add(run) == CommandResult {} }
    expect run_command("unpack day") == CommandResult { stdout: "1 1\n2 2\n\n\n3 3\n\n" }

    write_file("empty.txt", "\u{feff}")
    expect run_command("pack --append empty.txt -o other") == CommandResult {}
    expect run_command("unpack other --frames 1") == past_the_end(0, "")
  })
}

test "empty frames neither settle the number of coordinates nor unsettle it" with scenarios {
  (line, other) = each(("1 2\n", "1 2 3\n"), ("1 2 3\n", "1 2\n"))
  with_tool(() => {
    for run in ["\n\n", "\n{line}\n\n", "\n"] { expect add(run, "--section 1") == CommandResult {} }
    expect add("\n{other}") == failure(1, "line 2: {recording.Problem.mixed_axes.message}")
    expect add(line) == CommandResult {}
    expect run_command("unpack day") == CommandResult { stdout: "\n\n\n{line}\n\n\n{line}\n" }
  })
}

test "--stats has the new frames' own lines, under their new numbers" with scenarios {
  with_tool(() => {
    row = List.filled_by(300, i => "{i * 1000} {i * i * 7919 % 10_007} {i % 7}\n").join("")
    run = each("", "\n") + "{row}\n".repeat(4)
    var expected = run_command("pack --stats --section 3 -o packed", input: run)
    for number in reverse 1..=5 {
      expected.stderr = expected.stderr.replace("frame {number}:", "frame {number + 2}:")
    }

    expect add("{row}\n{row}") == CommandResult {}
    expect add(run, "--stats --section 3") == expected
  })
}

test "--append needs a plain file that isn't its input, or from before sections" with scenarios {
  with_tool(() => {
    for target in ["", "-o -", "-o .", "-o missing/", "-o in"] {
      result = run_command("pack --append in {target}")
      expect result.exit_code == 2 and result.stdout == ""
    }

    write_file("day", old_three)
    expect add(each("1 2\n", ""))
      == failure(2, "the file is from before sections, so unpack it and pack it again")
    expect bytes_in("day") == old_three
  })
}

test "a damaged file is refused as plain unpack refuses it, and left as it was" with scenarios {
  set_time_limit(120s)
  with_tool(() => {
    sections = sections_of_two()
    packed = sections.flatten()
    var damaged: List<List<u8>> = [
      packed + [0],
      packed + packed,
      sections[0] + sections[2..].flatten(),
    ]
    for at in 0..packed.size {
      damaged.push(copy packed[..at])
      damaged.push(packed[..at] + [packed[at] ^ (u8(1) << (at % 8))] + packed[at + 1..])
    }

    for bytes in damaged {
      write_file("day", bytes)
      result = add("1 2\n")
      expect result.exit_code == 1 and result == refusal_of(bytes) and bytes_in("day") == bytes
    }
  })
}

test "damage to a run costs only its own frames, however short the run" with scenarios {
  set_time_limit(120s)
  with_tool(() => {
    runs: List<List<Int>> = [[1], [2, 3, 4], [5]]
    for run in runs {
      expect add(run.map(frame => five_sorted[frame - 1]).join("")) == CommandResult {}
    }

    packed = bytes_in("day")
    var start = 0
    for index, run in runs {
      head_start = start + if index == 0 { signature_size } else { marker.bytes.size }
      end = head_start + (packed[head_start..].find_bytes(marker.bytes) else panic("it has no end"))
      survivors = [1, 2, 3, 4, 5].filter(frame => not run.has(frame))
      for kept in [start, head_start, block_end(packed, head_start) + 1] {
        bytes = packed[..kept] + packed[end..]
        expect run_on(bytes, "unpack").exit_code == 1
        expect_salvage(bytes, salvaged(survivors, knows_end: true))
        for frame in 1..=5 {
          fetched = run_on(bytes, "unpack --frames {frame}")
          expect (fetched.exit_code, fetched.stdout)
            == if run.has(frame) { (1, "") } else { (0, five_sorted[frame - 1]) }
        }
      }

      start = end
    }
  })
}

test "whatever fails, a run is added whole or not at all" with scenarios {
  with_tool(() => {
    _ = sections_of_two()
    check_all_or_nothing("pack --append in -o packed")
  })
}

test "whatever fails, a first run makes its whole file or none" with scenarios {
  with_tool(() => check_all_or_nothing("pack --append in -o day"))
}

test "a first run that can't be put in place leaves no file" with scenarios {
  with_tool(() => {
    simulate(replay: "error(Disk.publish, 1, failed(other))", () => {
      expect run_command("pack --append in -o day").exit_code == 2
    })

    expect read_file("day") is none
  })
}
