import /src/delta { Delta }
import /src/packer { Packer }
import /src/space { Frame }
import /src/tunnel { Tunnel }

fn Change.widened(self) -> Delta {
  Delta {
    axes: @axes,
    motion: @motion.map(motion => delta.Motion {
      update: motion.update,
      carry: motion.carry,
      departures: motion.departures.map(index => Int(index)),
      errors: motion.errors.map(keys.displacement),
    }),
    arrivals: @arrivals.map(keys.position),
  }
}

test "frames read as the general code reads them, if their errors fit" (
  seed: u16,
  axes: Axes,
  noise: u8,
) {
  var packer = Packer(), previous_size = 0
  tunnel = Tunnel { axes, specks: 300, spacing: 2000.0, noise: F64(noise) / 8.0, turnover: 0.2 }
  for frame in tunnel.record(2, seed) {
    bytes = packer.pack(frame).bytes
    general = Delta.read(bytes, previous_size)
    errors = general.motion?.errors[..] else []
    fits = errors.all(error => error.all(length => length.abs() <= winds.max_error))
    expect Change.read(bytes, previous_size)?.widened() == if fits { general } else { none }
    previous_size = frame.specks.size
  }
}

test "changed bits are either read the same, or left to the general code" {
  var packer = Packer()
  for number, frame in Tunnel { axes: each(2, 3), specks: 80, turnover: 0.1 }.record(2, seed: 1) {
    bytes = packer.pack(frame).bytes
    for bit in 0..8 * bytes.size {
      var changed = copy bytes
      changed[bit / 8] ^= u8(1) << (bit % 8)
      for trial in [changed[..], bytes[..bit / 8]] {
        found = Change.read(trial, 80 * number) else continue
        expect found.widened() == Delta.read(trial, 80 * number)
      }
    }
  }
}

test "arrivals are read up to the ends of a key's range, and no farther" {
  crowd = List.filled_by(200, at => [at, 0, 0])
  far = each(999_999, 1_000_000)
  specks = (crowd + [each([far, far, far], [-far, 0, far], [0, -far, 0])]).sorted()
  bytes = Packer().pack(Frame { axes: 3, specks }).bytes
  expect Change.read(bytes, 0)?.widened()
    == if far == 999_999 { Delta.read(bytes, 0) } else { none }
}
