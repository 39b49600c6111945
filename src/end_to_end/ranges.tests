// `unpack --frames`, on sound files and damaged ones.
import server/scenarios { CommandResult, read_file, run_command }
import /src/archive { Damage }
import /src/main { with_tool }
import ./helpers {
  failure, five_frames, five_sorted, frame_of_each_byte, old_hurt, old_three, pack_text,
  past_the_end, recorded, run_on, section_start, sections_of_two, sorted,
}

test "a range has just its frames, or those of them that exist" with scenarios {
  size = each(1, 2, 5, 250)
  with_tool(() => {
    packed = pack_text(five_frames, "--section {size}")
    for first in 1..=7 {
      for last in first..=7 {
        stdout = five_sorted[min(first - 1, 5)..min(last, 5)].join("")
        expected = if last <= 5 { CommandResult { stdout } } else { past_the_end(5, stdout) }
        expect run_on(packed, "unpack --frames {first}-{last}") == expected
        if last == first { expect run_on(packed, "unpack --frames {first}") == expected }
        if last == max(first, 5) {
          expect run_on(packed, "unpack --frames {first}-") == expected
        }
      }
    }

    expect run_on(packed, "unpack --frames 5-99999999999999999999")
      == past_the_end(5, five_sorted[4])
    expect run_on(pack_text(""), "unpack --frames 1-") == past_the_end(0, "")
  })
}

test "a range that's past the end leaves the output file as it was" with scenarios {
  with_tool(() => {
    _ = sections_of_two()
    expect run_command("unpack packed --frames 5 -o out") == CommandResult {}
    expect run_command("unpack packed --frames 4-6 -o out") == past_the_end(5, "")
    expect read_file("out") == five_sorted[4]
  })
}

test "a range has to be of whole numbers from 1 up, in order" with scenarios {
  with_tool(() => {
    _ = pack_text(recorded)
    for range in ["0", "0-1", "1-0", "3-2", "-2", "-", "1-2-3", "1--", "1.5", "a", "1-b", "''"] {
      result = run_command("unpack packed --frames={range}")
      expect result.exit_code == 2 and result.stdout == "" and result.stderr.contains("--frames")
    }
  })
}

test "an old file is one section" with scenarios {
  with_tool(() => {
    expect run_on(old_three, "unpack --frames 2-")
      == CommandResult { stdout: "-36 15\n\n38 -15\n\n" }
    expect run_on(old_three, "unpack --frames 4") == past_the_end(3, "")
    expect run_on(old_hurt, "unpack --frames 2") == CommandResult { stdout: "-36 15\n\n" }
    expect run_on(old_hurt, "unpack --frames 3") == failure(1, Damage.bad_checksum.message)
  })
}

test "a range is stopped by damage in its own sections, up to its last frame" with scenarios {
  set_time_limit(120s)
  (first, last) = each((1, 1), (2, 2), (3, 3), (2, 4), (4, 5), (5, 5))
  with_tool(() => {
    sections = sections_of_two()
    for at, frame in frame_of_each_byte(sections) {
      var changed = sections.flatten()
      changed[at] ^= u8(1) << (at % 8)
      is_stopped = section_start(first) <= frame <= last
      end = if is_stopped { max(frame, first) - 1 } else { last }
      result = run_on(changed, "unpack --frames {first}-{last}")
      expect result.exit_code == Int(is_stopped)
      expect result.stdout == five_sorted[first - 1..end].join("")
    }
  })
}

test "a range is found among sections that are out of order, or pieces of them" with scenarios {
  with_tool(() => {
    [a, b, c, end] = sections_of_two() else panic("there are three sections")
    piece = copy b[..b.size - 1]
    for bytes in [
      b,
      a + c + end + b,
      b + a + a + a + a,
      a + piece + piece + b + piece + piece + c,
    ] {
      expect run_on(bytes, "unpack --frames 4") == CommandResult { stdout: five_sorted[3] }
    }

    damaged = failure(1, Damage.bad_checksum.message)
    expect run_on(a + c + end, "unpack --frames 4") == damaged
    expect run_on(a + b + b + c + end, "unpack --frames 2-5")
      == CommandResult { ..damaged, stdout: five_sorted[1..4].join("") }
    expect run_on(a, "unpack --frames 4") == failure(1, Damage.cut_off.message)
    expect run_on(five_frames, "unpack --frames 4") == failure(1, Damage.not_packed.message)
    expect run_on(a + b + c[..30] + end, "unpack --frames 6") == past_the_end(5, "")
    expect run_on(a + b + c + end + [0], "unpack --frames 5-")
      == CommandResult { ..failure(1, Damage.trailing_bytes.message), stdout: five_sorted[4] }
  })
}

test "a range can't tell that two files were joined, though plain unpack can" with scenarios {
  with_tool(() => {
    joined = pack_text(recorded) + pack_text(five_frames, "--section 3")
    expect run_on(joined, "unpack --frames 4-")
      == CommandResult { stdout: five_sorted[3..].join("") }
    expect run_on(joined, "unpack")
      == CommandResult { ..failure(1, Damage.trailing_bytes.message), stdout: sorted }
  })
}
