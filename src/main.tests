// These tests run the real main on a simulated machine.
import server/scenarios {
  CommandResult, HostProcess, check_all_or_nothing, check_concurrent, main_host, read_file,
  read_file_bytes, run_command, start_command, write_file,
}
import sim
import ./marker
import ./end_to_end/helpers {
  add, block_end, bytes_in, expect_salvage, failure, five_frames, five_sorted, old_three, pack_text,
  past_the_end, recorded, refusal_of, run_on, salvaged, sections_of_two, signature_size, unpacked,
}

// Calls `scene` on a machine that has `recorded` in the file "in".
pub fn with_tool(scene: fn()) {
  scenarios.run(main, autostart: false, files: [("in", recorded)], scene)
}

test "mistakes on the command line exit with 2" with scenarios {
  with_tool(() => {
    expect run_command("pack x") == failure(2, "\"x\": no such file or folder")
    expect run_command("pack in -o ./in") == failure(2, "the output would overwrite the input")
    expect read_file("in") == recorded
    expect run_command("squash in").exit_code == 2
    expect run_command("--help").stdout.contains("unpack")
  })
}

test "whatever fails, the output is the old file or the new one" with scenarios {
  with_tool(() => {
    write_file("packed", "old")
    check_all_or_nothing("pack in -o packed")
  })
}

test "so it is when unpacking" with scenarios {
  with_tool(() => {
    _ = pack_text(recorded)
    write_file("out", "old")
    check_all_or_nothing("unpack packed -o out")
  })
}

test "--stats has a line for each frame" with scenarios {
  with_tool(() => {
    row = List.filled_by(50, i => "{i * 1000} {i * i * 7919 % 10_007}\n").join("")
    stats = run_command("pack --stats -o packed", input: "{row}\n{row}").stderr.lines()
    expect stats.size == 2
    expect stats[0].starts_with("frame 1: 0 matched, 0 departed, 50 arrived, ")
    expect stats[1].starts_with("frame 2: 50 matched, 0 departed, 0 arrived, ")
    apart = run_command("pack --stats --section 1 -o packed", input: "{row}\n{row}").stderr.lines()
    expect apart[1].starts_with("frame 2: 0 matched, 50 departed, 50 arrived, ")
  })
}

test "a section size has to be a whole number from 1 up" with scenarios {
  with_tool(() => {
    for size in ["0", "-1", "1.5", "two", "2-3", "''"] {
      expect run_command("pack in -o packed --section {size}").exit_code == 2
    }

    expect read_file("packed") is none
  })
}

test "runs are added, and numbered on" with scenarios {
  with_tool(() => {
    expect add("3 4\n1 2\n3 4\n\n10 5\n9 5\n\n6 1\n", "--section 2") == CommandResult {}
    second = add("7 1\n-2 7\n\n8 1\n", "--stats")
    expect second.exit_code == 0 and second.stdout == ""
    expect second.stderr.starts_with("frame 4: 0 matched, 0 departed, 2 arrived")
    expect add("\n0 0\n0 -1\n", "--section 1") == CommandResult {}
    expect run_on(bytes_in("day"), "unpack").stdout
      == "1 2\n3 4\n3 4\n\n9 5\n10 5\n\n6 1\n\n-2 7\n7 1\n\n8 1\n\n\n0 -1\n0 0\n\n"
    expect run_on(bytes_in("day"), "unpack --frames 4-6")
      == CommandResult { stdout: "-2 7\n7 1\n\n8 1\n\n\n" }
    expect run_on(bytes_in("day"), "check") == CommandResult { stdout: "frames: 7, specks: 11\n" }
  })
}

test "a recording that's just a byte order mark has no frames" with scenarios {
  with_tool(() => {
    expect run_command("pack -o day", input: "\u{feff}") == CommandResult {}
    expect run_command("check day") == CommandResult { stdout: "frames: 0, specks: 0\n" }
    first = add("\u{feff}2 2\n1 1\n", "--stats")
    expect first.exit_code == 0 and first.stdout == ""
    expect first.stderr.starts_with("frame 1: 0 matched, 0 departed, 2 arrived")
    for run in ["\u{feff}", "\u{feff}\n3 3"] { expect add(run) == CommandResult {} }
    expect run_command("unpack day") == CommandResult { stdout: "1 1\n2 2\n\n\n3 3\n\n" }

    write_file("empty.txt", "\u{feff}")
    expect run_command("pack --append empty.txt -o other") == CommandResult {}
    expect run_command("unpack other --frames 1") == past_the_end(0, "")
  })
}

type FewFrames = List<List<(i8, i8)>> where it.size <= 6
type FewRuns = List<(FewFrames, Bool, u8)> where it.size <= 6

// Each run has its frames, whether they have a third axis, and what gives its section size.
test "any runs match a plain model" (runs: FewRuns) with scenarios {
  with_tool(() => {
    var expected = List<Text>(), is_solid: Bool? = none
    expect add("") == CommandResult {}
    for (frames, has_z, size) in runs {
      z = if has_z { " 7" } else { "" }
      texts = frames.map(frame => frame.sorted().map(((x, y)) => "{x} {y}{z}\n").join("") + "\n")
      first_speck = frames.find_where(frame => not frame.is_empty())
      (before, result) = (bytes_in("day"), add(texts.join(""), "--section {size % 8 + 1}"))
      if first_speck is some(blanks) and is_solid == not has_z {
        expect result == failure(1, "line {blanks + 1}: {recording.Problem.mixed_axes.message}")
        expect bytes_in("day") == before
      } else {
        expect result == CommandResult {} and (bytes_in("day") == before) == frames.is_empty()
        expected += texts
        if first_speck is not none { is_solid = has_z }
      }
    }

    expect_salvage(bytes_in("day"), CommandResult { stdout: expected.join("") })
    expect run_on(bytes_in("day"), "unpack") == CommandResult { stdout: expected.join("") }
    for at in 0..expected.size {
      expect run_on(bytes_in("day"), "unpack --frames {at + 1}-")
        == CommandResult { stdout: expected[at..].join("") }
    }

    expect run_on(bytes_in("day"), "unpack --frames {expected.size + 1}")
      == past_the_end(expected.size, "")
  })
}

test "empty frames neither settle the number of coordinates nor unsettle it" with scenarios {
  (line, other) = each(("1 2\n", "1 2 3\n"), ("1 2 3\n", "1 2\n"))
  with_tool(() => {
    for run in ["\n\n", "\n{line}\n\n", "\n"] { expect add(run, "--section 1") == CommandResult {} }
    expect add("\n{other}") == failure(1, "line 2: {recording.Problem.mixed_axes.message}")
    expect add(line) == CommandResult {}
    expect run_command("unpack day") == CommandResult { stdout: "\n\n\n{line}\n\n\n{line}\n" }
  })
}

test "--stats has the new frames' own lines, under their new numbers" with scenarios {
  with_tool(() => {
    row = List.filled_by(300, i => "{i * 1000} {i * i * 7919 % 10_007} {i % 7}\n").join("")
    run = each("", "\n") + "{row}\n".repeat(4)
    var expected = run_command("pack --stats --section 3 -o packed", input: run)
    for number in reverse 1..=5 {
      expected.stderr = expected.stderr.replace("frame {number}:", "frame {number + 2}:")
    }

    expect add("{row}\n{row}") == CommandResult {}
    expect add(run, "--stats --section 3") == expected
  })
}

// So all that's tested of damage to those sections holds for these.
test "runs of whole sections make the same file as packing them at once" with scenarios {
  with_tool(() => {
    expect add(five_sorted[..2].join(""), "--section 2") == CommandResult {}
    expect add(five_sorted[2..4].join("")) == CommandResult {}
    expect add(five_sorted[4], "--section 2") == CommandResult {}
    expect bytes_in("day") == sections_of_two().flatten()
  })
}

test "a missing file is made as it would be without --append" with scenarios {
  recording = each("", five_frames, "1 2\n\n1 x\n")
  with_tool(() => {
    expect add(recording, "--stats") == run_command("pack --stats -o packed", input: recording)
    expect read_file_bytes("day") == read_file_bytes("packed")
  })
}

test "--append needs a plain file that isn't its input, or from before sections" with scenarios {
  with_tool(() => {
    for target in ["", "-o -", "-o .", "-o missing/", "-o in"] {
      result = run_command("pack --append in {target}")
      expect result.exit_code == 2 and result.stdout == ""
    }

    write_file("day", old_three)
    expect add(each("1 2\n", ""))
      == failure(2, "the file is from before sections, so unpack it and pack it again")
    expect bytes_in("day") == old_three
  })
}

test "a damaged file is refused as plain unpack refuses it, and left as it was" with scenarios {
  set_time_limit(120s)
  with_tool(() => {
    sections = sections_of_two()
    packed = sections.flatten()
    var damaged: List<List<u8>> = [
      packed + [0],
      packed + packed,
      sections[0] + sections[2..].flatten(),
    ]
    for at in 0..packed.size {
      damaged.push(copy packed[..at])
      damaged.push(packed[..at] + [packed[at] ^ (u8(1) << (at % 8))] + packed[at + 1..])
    }

    for bytes in damaged {
      write_file("day", bytes)
      result = add("1 2\n")
      expect result.exit_code == 1 and result == refusal_of(bytes) and bytes_in("day") == bytes
    }
  })
}

test "whatever fails, a run is added whole or not at all" with scenarios {
  with_tool(() => {
    _ = sections_of_two()
    check_all_or_nothing("pack --append in -o packed")
  })
}

test "runs that add at once take turns" with scenarios {
  with_tool(() => {
    _ = sections_of_two()
    check_concurrent("pack --append in -o packed", "pack --append -o packed", second_input: "7 7\n")
  })
}

test "so do two that would make the file" with scenarios {
  with_tool(() => {
    check_concurrent("pack --append in -o packed", "pack --append -o packed", second_input: "7 7\n")
  })
}

test "a first run that can't be put in place leaves no file" with scenarios {
  with_tool(() => {
    simulate(replay: "error(Disk.publish, 1, failed(other))", () => {
      expect run_command("pack --append in -o day").exit_code == 2
    })

    expect read_file("day") is none
  })
}

test "whatever fails, a first run makes its whole file or none" with scenarios {
  with_tool(() => check_all_or_nothing("pack --append in -o day"))
}

// A run that goes on until it's given its recording.
fn begin(arguments: Str = "pack --append -o day") -> HostProcess {
  live = start_command(arguments)
  scenarios.wait(1s)
  live
}

// Returns the exit code, or none if the run is still waiting for another.
fn end(live: HostProcess, recording: Str) -> Int? {
  live.type_text(recording)
  live.close_input()
  live.wait_for_exit(1s)
}

fn put_day_away() {
  main_host().run_function(() => io.rename("day", "monday") catch e { panic("{e}") })
}

test "a run that's waiting its turn makes the file again if it's put away" with scenarios {
  with_tool(() => {
    expect add("1 1\n") == CommandResult {}
    (ahead, waiting) = (begin(), begin())
    expect end(waiting, "3 3\n") is none
    put_day_away()
    expect end(ahead, "bad\n") == 1 and waiting.wait_for_exit(1s) == 0
    expect unpacked("day") == "3 3\n\n" and unpacked("monday") == "1 1\n\n"
  })
}

test "a run adds to the file that was begun after the day's was put away" with scenarios {
  with_tool(() => {
    expect add("1 1\n") == CommandResult {}
    live = begin()
    put_day_away()
    expect add("3 3\n") == CommandResult {}
    expect end(live, "2 2\n") == 0
    expect unpacked("day") == "3 3\n\n2 2\n\n" and unpacked("monday") == "1 1\n\n"
  })
}

test "a run is refused if what has replaced its file can't be added to" with scenarios {
  with_tool(() => {
    solid = pack_text("1 2 3\n")
    other: List<u8> = each(solid, solid + [0], [], copy old_three)
    write_file("day", other)
    usual = add("\n\n2 2\n")
    write_file("day", pack_text(recorded))
    live = begin()
    if each(true, false) { put_day_away() }
    write_file("day", other)
    expect end(live, "\n\n2 2\n") == usual.exit_code and usual.exit_code != 0
    expect live.stderr() == usual.stderr and bytes_in("day") == other
  })
}

test "a run needn't suit a file that was put away before its input began" with scenarios {
  (recording, expected) = each(("1 2 3\n", "1 2 3\n\n"), ("", ""))
  with_tool(() => {
    expect add("1 1\n") == CommandResult {}
    live = begin()
    put_day_away()
    expect end(live, recording) == 0 and unpacked("day") == expected
  })
}

test "a run that doesn't suit its file is refused before its input ends" with scenarios {
  with_tool(() => {
    expect add("1 1\n") == CommandResult {}
    live = begin()
    live.type_text("1 2 3\n")
    expect live.wait_for_exit(1s) == 1
  })
}

test "a run that ends during a plain pack waits, and adds to what that leaves" with scenarios {
  (recording, expected) = each(("3 3\n", "3 3\n\n2 2\n\n"), ("bad\n", "1 1\n\n2 2\n\n"))
  with_tool(() => {
    expect add("1 1\n") == CommandResult {}
    (plain, live) = (begin("pack -o day"), begin())
    expect end(live, "2 2\n") is none
    expect end(plain, recording) is not none and live.wait_for_exit(1s) == 0
    expect unpacked("day") == expected
  })
}

const most_operations = 90

// Pauses a run before one of its file operations, or returns none if it has fewer.
fn add_around(operation: Int, recording: Str, meanwhile: concurrent fn()) -> CommandResult? {
  (result, paused) =
    sim.pause_at_file_operation(operation, 1m, () => add(recording), _ => meanwhile())
  if operation == most_operations { expect paused is none }
  if paused is none { none } else { result }
}

test "whenever the file is put away, only a bad run is refused, and it leaves none" with scenarios {
  set_time_limit(120s)
  (recording, exit_code) = each(("2 2\n", 0), ("bad\n", 1))
  with_tool(() => {
    expect add("1 1\n") == CommandResult {}
    result = add_around(each(1..=most_operations), recording, put_day_away) else return
    expect result.exit_code == exit_code
    if unpacked("day") is some(text) {
      expect exit_code == 0 and text.ends_with("2 2\n\n")
    } else {
      expect unpacked("monday") == "1 1\n\n" + if exit_code == 0 { "2 2\n\n" } else { "" }
    }
  })
}

type Happening = begins | ends(u8) | goes_bad(u8) | put_away | packed_over
type FewHappenings = List<Happening> where it.size <= 12

// Each run has one frame of its own. `gone` has the frames that were put away or packed over.
test "each good run is kept once, whatever happens while it lasts" (happenings: FewHappenings)
    with scenarios {
  set_time_limit(120s)
  with_tool(() => {
    var live = List<HostProcess>(), ended = List<(HostProcess, Int)>()
    var kept = "0 0\n\n", gone = ""
    expect add(kept) == CommandResult {}
    for at, happening in happenings + List.filled(happenings.size, Happening.ends(0)) {
      (frame, before) = ("{at} 1\n\n", unpacked("day") else "")
      match happening {
        :begins => live.push(begin())
        :ends(which) if not live.is_empty() => {
          run = live.remove(Int(which) % live.size)
          if end(run, frame) is not none {
            expect (unpacked("day") else "").starts_with(before + frame)
          }

          ended.push((run, 0))
          kept += frame
        }
        :goes_bad(which) if not live.is_empty() => {
          run = live.remove(Int(which) % live.size)
          _ = end(run, "{frame}bad\n")
          ended.push((run, 1))
        }
        :put_away if not before.is_empty() => {
          put_day_away()
          gone += before
        }
        :packed_over => {
          expect run_command("pack -o day", input: frame) == CommandResult {}
          gone += before
          kept += frame
        }
        else => {}
      }

      scenarios.wait(1s)
    }

    for (run, exit_code) in ended { expect run.wait_for_exit(1m) == exit_code }
    expect (gone + (unpacked("day") else "")).lines().sorted() == kept.lines().sorted()
  })
}

test "a run and a plain pack at once come out as if one had been first" with scenarios {
  set_time_limit(120s)
  (adding, packing) = ("pack --append in -o day", "pack other -o day")
  (first, second) = each((adding, packing), (packing, adding))
  with_tool(() => {
    write_file("other", "7 7\n")
    if each(true, false) { expect add("1 1\n") == CommandResult {} }
    check_concurrent(first, second)
  })
}

test "damage to a run costs only its own frames, however short the run" with scenarios {
  set_time_limit(120s)
  with_tool(() => {
    runs: List<List<Int>> = [[1], [2, 3, 4], [5]]
    for run in runs {
      expect add(run.map(frame => five_sorted[frame - 1]).join("")) == CommandResult {}
    }

    packed = bytes_in("day")
    var start = 0
    for index, run in runs {
      head_start = start + if index == 0 { signature_size } else { marker.bytes.size }
      end = head_start + (packed[head_start..].find_bytes(marker.bytes) else panic("it has no end"))
      survivors = [1, 2, 3, 4, 5].filter(frame => not run.has(frame))
      for kept in [start, head_start, block_end(packed, head_start) + 1] {
        bytes = packed[..kept] + packed[end..]
        expect run_on(bytes, "unpack").exit_code == 1
        expect_salvage(bytes, salvaged(survivors, knows_end: true))
        for frame in 1..=5 {
          fetched = run_on(bytes, "unpack --frames {frame}")
          expect (fetched.exit_code, fetched.stdout)
            == if run.has(frame) { (1, "") } else { (0, five_sorted[frame - 1]) }
        }
      }

      start = end
    }
  })
}
