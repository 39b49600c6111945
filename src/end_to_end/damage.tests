// Plain `unpack` refuses all damage.
import server/scenarios { CommandResult, run_command, write_file }
import /src/archive { Damage }
import /src/main { with_tool }
import /src/marker
import ./helpers {
  block_end, failure, five_frames, pack_text, recorded, refusal_of, sections_of_two, signature_size,
}

test "a packed file that's cut off anywhere, or runs on, is refused" with scenarios {
  with_tool(() => {
    packed = pack_text(recorded)
    for size in 0..packed.size {
      reason = if size < signature_size { Damage.not_packed } else { Damage.cut_off }
      expect refusal_of(packed[..size]) == failure(1, reason.message)
    }

    expect refusal_of(packed + [0]) == failure(1, Damage.trailing_bytes.message)
  })
}

test "a packed file with any byte changed is refused" with scenarios {
  with_tool(() => {
    packed = pack_text(recorded)
    for at in 0..packed.size {
      var changed = copy packed
      changed[at] ^= u8(1) << (at % 8)
      expect refusal_of(changed).exit_code == 1
    }
  })
}

test "a packed file that has lost a whole frame is refused" with scenarios {
  with_tool(() => {
    packed = pack_text(recorded)
    first_frame = block_end(packed, signature_size)
    expect refusal_of(packed[..first_frame] + packed[block_end(packed, first_frame)..])
      == failure(1, Damage.bad_checksum.message)
  })
}

test "sections that are lost, repeated, moved or another recording's are refused" with scenarios {
  with_tool(() => {
    others = sections_of_two(five_frames.replace("3 4", "3 5").replace("7", "8").replace("6", "7"))
    sections = sections_of_two()
    for at in 0..sections.size {
      rest = sections[..at] + sections[at + 1..]
      expect refusal_of(rest.flatten()).exit_code == 1
      expect refusal_of((rest[..at] + [others[at]] + rest[at..]).flatten()).exit_code == 1
      for to in 0..=sections.size {
        repeated = sections[..to] + [sections[at]] + sections[to..]
        expect refusal_of(repeated.flatten()).exit_code == 1
        if to != at and to <= rest.size {
          expect refusal_of((rest[..to] + [sections[at]] + rest[to..]).flatten()).exit_code == 1
        }
      }
    }
  })
}

test "a frame that's large enough to be read twice comes back, unless it's damaged" with scenarios {
  set_time_limit(120s)
  text = List
      .filled_by(20_000, at => "{at} {at *% 0x2545_f491_4f6c_dd1d} {at *% 0x5851_f42d_4c95_7f2d}\n")
      .join("")
    + "\n"
  with_tool(() => {
    var packed = pack_text(text)
    expect packed.size > 300_000
    expect run_command("unpack packed") == CommandResult { stdout: text }
    expect refusal_of(packed[..290_000]) == failure(1, Damage.cut_off.message)
    packed[290_000] ^= 1
    expect refusal_of(packed) == failure(1, Damage.bad_checksum.message)
  })
}

test "the frames before any damage are printed" with scenarios {
  with_tool(() => {
    packed = pack_text(recorded)
    frames_end = packed.find_bytes(marker.bytes) else panic("the file has no end")
    write_file("changed", packed[..frames_end - 1])
    expect run_command("unpack changed")
      == CommandResult { ..failure(1, Damage.cut_off.message), stdout: "1 2\n3 4\n3 4\n\n\n" }
  })
}
