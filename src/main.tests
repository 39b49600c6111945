// The command line and the output file. These tests run the real main on a simulated machine, as do
// those in end_to_end/, which has a file for each of its jobs.
import server/scenarios { check_all_or_nothing, read_file, run_command, write_file }
import ./end_to_end/helpers { failure, pack_text, recorded }

// Calls `scene` on a machine that has `recorded` in the file "in".
pub fn with_tool(scene: fn()) {
  scenarios.run(main, autostart: false, files: [("in", recorded)], scene)
}

test "mistakes on the command line exit with 2" with scenarios {
  with_tool(() => {
    expect run_command("pack x") == failure(2, "\"x\": no such file or folder")
    expect run_command("pack in -o ./in") == failure(2, "the output would overwrite the input")
    expect read_file("in") == recorded
    expect run_command("squash in").exit_code == 2
    expect run_command("--help").stdout.contains("unpack")
  })
}

test "whatever fails in packing, the output is the old file or the new one" with scenarios {
  with_tool(() => {
    write_file("packed", "old")
    check_all_or_nothing("pack in -o packed")
  })
}

test "whatever fails in unpacking, the output is the old file or the new one" with scenarios {
  with_tool(() => {
    _ = pack_text(recorded)
    write_file("out", "old")
    check_all_or_nothing("unpack packed -o out")
  })
}

test "--stats has a line for each frame" with scenarios {
  with_tool(() => {
    row = List.filled_by(50, i => "{i * 1000} {i * i * 7919 % 10_007}\n").join("")
    stats = run_command("pack --stats -o packed", input: "{row}\n{row}").stderr.lines()
    expect stats.size == 2
    expect stats[0].starts_with("frame 1: 0 matched, 0 departed, 50 arrived, ")
    expect stats[1].starts_with("frame 2: 50 matched, 0 departed, 0 arrived, ")
    apart = run_command("pack --stats --section 1 -o packed", input: "{row}\n{row}").stderr.lines()
    expect apart[1].starts_with("frame 2: 0 matched, 50 departed, 50 arrived, ")
  })
}

test "a section size has to be a whole number from 1 up" with scenarios {
  with_tool(() => {
    for size in ["0", "-1", "1.5", "two", "2-3", "''"] {
      expect run_command("pack in -o packed --section {size}").exit_code == 2
    }

    expect read_file("packed") is none
  })
}

test "an empty file or a recording isn't taken for a packed file" with scenarios {
  with_tool(() => {
    refusal = failure(1, "this isn't a packed recording")
    write_file("empty", "")
    expect run_command("pack --append -o empty", input: "1 2\n") == refusal
    write_file("smoke", "1 2\n3 4\n\n5 6\n7 8\n")
    expect run_command("check smoke") == refusal
  })
}
