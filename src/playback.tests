import ./codes { Malformed }
import ./fast/keys
import ./packer { Packer }
import ./space { Frame }
import ./tunnel { Tunnel }

// Returns whether the frame is held in keys afterward.
fn expect_general_step(edit player: Player, edit general: Unpacker, bytes: [u8]) -> Bool {
  player.advance(copy bytes)
  player.advance(none)
  general.advance(bytes)
  expect player.text.take().flatten() == recording.to_text(general.frame)
  past = match player.past {
    :keyed(unpacker) => unpacker.past.widened()
    :wide(unpacker) => copy unpacker
  }

  expect past.slips == general.slips and past.field == general.field and past.carry == general.carry
  player.past is :keyed(_)
}

fn play_all(frames: [Frame]) -> List<Bool> {
  var packer = Packer(), player = Player {}, general = Unpacker()
  frames.map(frame => expect_general_step(edit player, edit general, packer.pack(frame).bytes))
}

test "frames and slips are those of the general unpacker" (
  seed: u16,
  is_flat: Bool,
  is_dense: Bool,
) {
  spacing = if is_dense { 6.0 } else { 100.0 }  // Dense smoke has duplicates with different slips.
  tunnel = Tunnel { axes: 3 - Int(is_flat), specks: 200, spacing, wind: 1.0, turnover: 0.1 }
  expect play_all(tunnel.record(4, seed)) == [true; 4]
}

test "frames that are shared out, and their slips, are those of the general unpacker" {
  set_time_limit(120s)
  expect play_all(Tunnel { axes: 3, specks: 4200, wind: 30.0 }.record(3, seed: 1)) == [true; 3]
}

test "a cloud can drift out of the range of keys, and back in" {
  cloud = Tunnel { axes: 3, specks: 200, spacing: 1000.0 }.record(1, seed: 2)[0].specks
  edge = keys.max_coordinate - (cloud.map(speck => speck[1]).max() else 0)
  frames = [-20, -10, 0, 1, 10, 0, -10].map(y => Frame {
    axes: 3,
    specks: cloud.map(speck => space.plus(speck, [0, edge + y, 0])),
  })

  expect play_all(frames) == [true, true, true, false, false, true, true]
}

test "changed bytes give what the general unpacker gives, or fail as it does" {
  var packer = Packer(), player = Player {}, general = Unpacker()
  for frame in Tunnel { axes: each(2, 3), specks: 40, wind: 9.0, turnover: 0.1 }.record(
    3,
    seed: 1,
  ) {
    bytes = packer.pack(frame).bytes
    for bit in 0..8 * bytes.size {
      var changed = copy bytes, trial = copy player, judge = copy general
      changed[bit / 8] ^= u8(1) << (bit % 8)
      _ = expect_general_step(edit trial, edit judge, changed) catch _ {
        judge = copy general
        expect judge.advance(changed) fails Malformed {}
        continue
      }
    }

    _ = expect_general_step(edit player, edit general, bytes)
  }
}
