// `unpack --salvage` and `check`, and what damage may cost.
import server/scenarios { CommandResult, read_file, run_command }
import /src/main { with_tool }
import /src/marker
import ./helpers {
  expect_salvage, failure, five_frames, five_sorted, frame_of_each_byte, lost_frames, old_hurt,
  old_three, pack_text, run_on, salvaged, section_start, sections_of, sections_of_two,
  signature_size,
}

fn is_within_reach(frame: Int, damaged: Int) -> Bool {
  damaged <= frame < section_start(damaged) + 2
}

type Harm = change(by: Flip) | remove(size: u8) | insert(bytes: List<u8>) | insert_marker(size: u8)
type Flip = u8 where it > 0

// Returns the damaged bytes, and the frames that the damage may cost.
fn harmed(sections: [List<u8>], harms: [(u8, Harm)]) -> (List<u8>, Set<Int>) {
  frames = frame_of_each_byte(sections)
  var places = sections.flatten().map(byte => List.filled(1, byte)), at_risk = Set<Int>()
  for (place, harm) in harms {
    at = Int(place) % places.size
    end = if harm is :remove(size) { min(at + 1 + Int(size), places.size) } else { at + 1 }
    match harm {
      :change(by) => for edit byte in places[at] { byte ^= by }
      :remove(_) => for edit bytes in places[at..end] { bytes.clear() }
      :insert(bytes) => places[at] = bytes + places[at]
      :insert_marker(size) => places[at] = marker.bytes.first_items(Int(size)) + places[at]
    }

    for frame in frames[at]..section_start(frames[end - 1]) + 2 { at_risk.add(frame) }
  }

  (places.flatten(), at_risk)
}

// Neither salvage nor a range may write a wrong frame, or lose one that the damage didn't reach.
fn expect_only_harm(sections: [List<u8>], harms: [(u8, Harm)]) {
  (bytes, at_risk) = harmed(sections, harms)
  if bytes == sections.flatten() { return }
  plain = run_on(bytes, "unpack")
  expect plain.exit_code == 1 and five_sorted.join("").starts_with(plain.stdout)

  result = run_on(bytes, "unpack --salvage")
  written = result.stdout.lines().count(line => line.is_empty())
  survivors = [1, 2, 3, 4, 5][..written].filter(frame => not lost_frames(result).has(frame))
  knows_end = not (at_risk.has(7) and result.stderr.contains("any"))
  expect_salvage(bytes, if written == 0 { plain } else { salvaged(survivors, knows_end) })
  for frame in 1..=5 {
    fetched = run_on(bytes, "unpack --frames {frame}")
    if survivors.has(frame) {
      expect fetched == CommandResult { stdout: five_sorted[frame - 1] }
    } else {
      expect at_risk.has(frame) and fetched.exit_code == 1 and fetched.stdout == ""
    }
  }
}

test "salvage writes all of a sound file, and exits with 0" with scenarios {
  with_tool(() => {
    expect_salvage(sections_of_two().flatten(), CommandResult { stdout: five_sorted.join("") })

    expect_salvage(pack_text(""), CommandResult {})
    expect_salvage(old_three, CommandResult { stdout: "19 36\n25 -15\n\n-36 15\n\n38 -15\n\n" })
    expect run_on(old_three, "unpack --salvage --frames 1").exit_code == 2
  })
}

test "a changed byte costs the rest of its section" with scenarios {
  with_tool(() => {
    sections = sections_of_two()
    for at, damaged in frame_of_each_byte(sections) {
      for bit in 0..8 {
        var changed = sections.flatten()
        changed[at] ^= u8(1) << bit
        survivors = [1, 2, 3, 4, 5].filter(frame => not is_within_reach(frame, damaged))
        expect_salvage(changed, salvaged(survivors, knows_end: damaged < 7))
      }
    }
  })
}

test "a file that's cut off ends at its last whole frame" with scenarios {
  with_tool(() => {
    sections = sections_of_two()
    for size, damaged in frame_of_each_byte(sections) {
      cut = copy sections.flatten()[..size]
      survivors = [1, 2, 3, 4, 5].filter(frame => frame < damaged)
      expect_salvage(
        cut,
        if damaged == 1 { run_on(cut, "unpack") } else { salvaged(survivors, knows_end: false) },
      )
    }
  })
}

test "a section that's repeated, or comes after a later one, is skipped" with scenarios {
  with_tool(() => {
    [a, b, c, end] = sections_of_two() else panic("there are three sections")
    for bytes in [
      a + a + b + c + end,
      a + b + b + c + c + end,
      a + b + c + end + b,
      a + b + c + end + end,
      a + end + b + c + end,
      a + c[..c.size - 1] + b + c + end,
      a + [0] + b + c + end + [0],
    ] {
      expect_salvage(bytes, salvaged([1, 2, 3, 4, 5], knows_end: true))
    }

    expect_salvage(a + c + b + end, salvaged([1, 2, 5], knows_end: true))
    expect_salvage(b + a + c + end, salvaged([3, 4, 5], knows_end: true))
    expect_salvage(a + b[..b.size - 1] + b + c + end, salvaged([1, 2, 3, 5], knows_end: true))
    expect_salvage(a + end, salvaged([1, 2], knows_end: true))
  })
}

test "a byte that's missing between sections costs nothing if either may have lost it"
    with scenarios {
  with_tool(() => {
    for y in 0..10_000 {
      [a, b, end] =
        sections_of(pack_text("1 {y}\n\n2 3\n", "--section 1")) else panic("there are two")
      if a.last() != b[0] { continue }
      expect_salvage(a + b[1..] + end, CommandResult { exit_code: 3, stdout: "1 {y}\n\n2 3\n\n" })
      return
    }

    panic("no checksum ended as a marker begins")
  })
}

test "any damage costs only the frames that it may" (harms: List<(u8, Harm)>) with scenarios {
  set_time_limit(120s)
  with_tool(() => {
    sections = sections_of_two()
    for count in 1..=harms.size { expect_only_harm(sections, harms[..count]) }
  })
}

test "bytes that are missing or inserted at any place cost only what they may" with scenarios {
  set_time_limit(120s)
  harm = each(Harm.remove(0), :remove(20), :remove(60), :insert([0]), :insert_marker(16))
  with_tool(() => {
    sections = sections_of_two()
    for at in 0..sections.flatten().size { expect_only_harm(sections, [(u8(at), harm)]) }
  })
}

test "an old file is salvaged as one section, whatever follows" with scenarios {
  with_tool(() => {
    lost = CommandResult {
      exit_code: 3,
      stdout: "19 36\n25 -15\n\n-36 15\n\n",
      stderr: "lost any frames after 2\n",
    }

    expect_salvage(old_hurt, lost)
    expect_salvage(old_hurt + sections_of_two().flatten(), lost)
  })
}

test "a new file that damage has given the old signature loses only a section" with scenarios {
  with_tool(() => {
    packed = sections_of_two().flatten()
    for bytes in [
      old_three[..signature_size] + packed[signature_size..],
      old_three[..signature_size] + packed,
    ] {
      expect_salvage(bytes, salvaged([3, 4, 5], knows_end: true))
      expect run_on(bytes, "unpack --frames 3") == CommandResult { stdout: five_sorted[2] }
    }
  })
}

test "salvage writes its output file, unless no frame survives" with scenarios {
  with_tool(() => {
    [a, _, c, end] = sections_of_two() else panic("there are three sections")
    expected = salvaged([1, 2, 5], knows_end: true)
    expect run_on(a + c + end, "unpack --salvage -o out")
      == CommandResult { ..expected, stdout: "" }
    for bytes in [a[..30] + end, copy five_frames.bytes, copy old_three[..20]] {
      expect run_on(bytes, "unpack --salvage -o out") == run_on(bytes, "unpack -o out")
    }

    expect read_file("out") == expected.stdout
  })
}

test "check prints salvage's lines, and counts what survives" with scenarios {
  with_tool(() => {
    expect run_on(sections_of_two().flatten(), "check")
      == CommandResult { stdout: "frames: 5, specks: 9\n" }
    expect run_on(old_hurt, "check")
      == CommandResult { exit_code: 1, stdout: "lost any frames after 2\nframes: 2, specks: 3\n" }
    expect run_command("check x") == failure(2, "\"x\": no such file or folder")
  })
}

test "check notices a section from another recording, though it can't say which" with scenarios {
  with_tool(() => {
    var sections = sections_of_two()
    sections[1] = sections_of_two(five_frames.replace("7", "8"))[1]
    expect run_on(sections.flatten(), "check")
      == CommandResult { exit_code: 1, stdout: "frames: 5, specks: 9\n" }
  })
}
