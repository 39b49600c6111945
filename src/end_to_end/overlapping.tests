// `pack --append`, while other runs use the file or it's put away.
import io
import server/scenarios {
  CommandResult, HostProcess, check_concurrent, main_host, run_command, start_command, write_file,
}
import sim
import /src/main { with_tool }
import ./helpers { add, bytes_in, old_three, pack_text, recorded, sections_of_two, unpacked }

const most_operations = 90

type Happening = begins | ends(u8) | goes_bad(u8) | put_away | packed_over
type FewHappenings = List<Happening> where it.size <= 12

// A run that goes on until it's given its recording.
fn begin(arguments: Str = "pack --append -o day") -> HostProcess {
  live = start_command(arguments)
  scenarios.wait(1s)
  live
}

// Returns the exit code, or none if the run is still waiting for another.
fn end(live: HostProcess, recording: Str) -> Int? {
  live.type_text(recording)
  live.close_input()
  live.wait_for_exit(1s)
}

fn put_day_away() {
  main_host().run_function(() => io.rename("day", "monday") catch e { panic("{e}") })
}

// Pauses a run before one of its file operations, or returns none if it has fewer.
fn add_around(operation: Int, recording: Str, meanwhile: concurrent fn()) -> CommandResult? {
  (result, paused) =
    sim.pause_at_file_operation(operation, 1m, () => add(recording), _ => meanwhile())
  if operation == most_operations { expect paused is none }
  if paused is none { none } else { result }
}

test "runs that add at once take turns" with scenarios {
  with_tool(() => {
    _ = sections_of_two()
    check_concurrent("pack --append in -o packed", "pack --append -o packed", second_input: "7 7\n")
  })
}

test "two runs that would each make the file take turns" with scenarios {
  with_tool(() => {
    check_concurrent("pack --append in -o packed", "pack --append -o packed", second_input: "7 7\n")
  })
}

test "a run and a plain pack at once come out as if one had been first" with scenarios {
  set_time_limit(120s)
  (adding, packing) = ("pack --append in -o day", "pack other -o day")
  (first, second) = each((adding, packing), (packing, adding))
  with_tool(() => {
    write_file("other", "7 7\n")
    if each(true, false) { expect add("1 1\n") == CommandResult {} }
    check_concurrent(first, second)
  })
}

test "a run that ends during a plain pack waits, and adds to what that leaves" with scenarios {
  (recording, expected) = each(("3 3\n", "3 3\n\n2 2\n\n"), ("bad\n", "1 1\n\n2 2\n\n"))
  with_tool(() => {
    expect add("1 1\n") == CommandResult {}
    (plain, live) = (begin("pack -o day"), begin())
    expect end(live, "2 2\n") is none
    expect end(plain, recording) is not none and live.wait_for_exit(1s) == 0
    expect unpacked("day") == expected
  })
}

test "a run that's waiting its turn makes the file again if it's put away" with scenarios {
  with_tool(() => {
    expect add("1 1\n") == CommandResult {}
    (ahead, waiting) = (begin(), begin())
    expect end(waiting, "3 3\n") is none
    put_day_away()
    expect end(ahead, "bad\n") == 1 and waiting.wait_for_exit(1s) == 0
    expect unpacked("day") == "3 3\n\n" and unpacked("monday") == "1 1\n\n"
  })
}

test "a run adds to the file that was begun after the day's was put away" with scenarios {
  with_tool(() => {
    expect add("1 1\n") == CommandResult {}
    live = begin()
    put_day_away()
    expect add("3 3\n") == CommandResult {}
    expect end(live, "2 2\n") == 0
    expect unpacked("day") == "3 3\n\n2 2\n\n" and unpacked("monday") == "1 1\n\n"
  })
}

test "a run is refused if what has replaced its file can't be added to" with scenarios {
  with_tool(() => {
    solid = pack_text("1 2 3\n")
    other: List<u8> = each(solid, solid + [0], [], copy old_three)
    write_file("day", other)
    usual = add("\n\n2 2\n")
    write_file("day", pack_text(recorded))
    live = begin()
    if each(true, false) { put_day_away() }
    write_file("day", other)
    expect end(live, "\n\n2 2\n") == usual.exit_code and usual.exit_code != 0
    expect live.stderr() == usual.stderr and bytes_in("day") == other
  })
}

test "a run needn't suit a file that was put away before its input began" with scenarios {
  (recording, expected) = each(("1 2 3\n", "1 2 3\n\n"), ("", ""))
  with_tool(() => {
    expect add("1 1\n") == CommandResult {}
    live = begin()
    put_day_away()
    expect end(live, recording) == 0 and unpacked("day") == expected
  })
}

test "a run that doesn't suit its file is refused before its input ends" with scenarios {
  with_tool(() => {
    expect add("1 1\n") == CommandResult {}
    live = begin()
    live.type_text("1 2 3\n")
    expect live.wait_for_exit(1s) == 1
  })
}

test "whenever the file is put away, only a bad run is refused, and it leaves none" with scenarios {
  set_time_limit(120s)
  (recording, exit_code) = each(("2 2\n", 0), ("bad\n", 1))
  with_tool(() => {
    expect add("1 1\n") == CommandResult {}
    result = add_around(each(1..=most_operations), recording, put_day_away) else return
    expect result.exit_code == exit_code
    if unpacked("day") is some(text) {
      expect exit_code == 0 and text.ends_with("2 2\n\n")
    } else {
      expect unpacked("monday") == "1 1\n\n" + if exit_code == 0 { "2 2\n\n" } else { "" }
    }
  })
}

// Each run has one frame of its own. `gone` has the frames that were put away or packed over.
test "each good run is kept once, whatever happens while it lasts" (happenings: FewHappenings)
    with scenarios {
  set_time_limit(120s)
  with_tool(() => {
    var live = List<HostProcess>(), ended = List<(HostProcess, Int)>()
    var kept = "0 0\n\n", gone = ""
    expect add(kept) == CommandResult {}
    for at, happening in happenings + List.filled(happenings.size, Happening.ends(0)) {
      (frame, before) = ("{at} 1\n\n", unpacked("day") else "")
      match happening {
        :begins => live.push(begin())
        :ends(which) if not live.is_empty() => {
          run = live.remove(Int(which) % live.size)
          if end(run, frame) is not none {
            expect (unpacked("day") else "").starts_with(before + frame)
          }

          ended.push((run, 0))
          kept += frame
        }
        :goes_bad(which) if not live.is_empty() => {
          run = live.remove(Int(which) % live.size)
          _ = end(run, "{frame}bad\n")
          ended.push((run, 1))
        }
        :put_away if not before.is_empty() => {
          put_day_away()
          gone += before
        }
        :packed_over => {
          expect run_command("pack -o day", input: frame) == CommandResult {}
          gone += before
          kept += frame
        }
        else => {}
      }

      scenarios.wait(1s)
    }

    for (run, exit_code) in ended { expect run.wait_for_exit(1m) == exit_code }
    expect (gone + (unpacked("day") else "")).lines().sorted() == kept.lines().sorted()
  })
}
