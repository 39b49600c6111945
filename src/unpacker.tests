import ./codes { Width }
import ./delta { Tariff }
import ./flow { Lattice, Update }
import ./lists { ArrivalCode, DepartureCode, VectorCode }
import ./packer { Packer }
import ./survey { Survey }
import ./tunnel { Tunnel }

// The checksum stops damage by accident. These tests are about a file that was made to pass it.
test "no change to a frame's bytes can crash the unpacker" {
  var packer = Packer(), past = Unpacker()
  frames = Tunnel { axes: each(2, 3), specks: 40, wind: 9.0, turnover: 0.1 }.record(3, seed: 1)
  for number, frame in frames {
    packed = packer.pack(frame)
    expect (packed.matched > 0) == (number > 0)
    for bit in 0..8 * packed.bytes.size {
      var changed = copy packed.bytes, trial = copy past
      changed[bit / 8] ^= u8(1) << (bit % 8)
      trial.advance(changed) catch _ { continue }
      expect trial.frame.specks.is_sorted() and trial.slips.size == trial.frame.specks.size
    }

    past.advance(packed.bytes)
  }
}

data Leap {
  origin: Vector,
  spacing_bits: Width,
  step_bits: Width,
  steps: [Vector; 8],
  carry: Carry,
  error: Vector,
}

test "any field and any errors give the frame that was predicted" (
  specks: List<Vector>,
  leaps: List<Leap>,
) {
  var past = Unpacker()
  past.advance(Packer().pack(Frame { axes: 3, specks: specks.sorted() }).bytes)
  for leap in leaps {
    lattice = Lattice { origin: leap.origin, spacing_bits: leap.spacing_bits, counts: [2; 3] }
    update = Update { lattice, step_bits: leap.step_bits, steps: copy leap.steps[..] }
    winds = past.winds(past.field.updated(update))
    expected = List.filled_by(specks.size, source => {
      space.plus(past.predict(source, winds[source], leap.carry), leap.error)
    })

    errors = List.filled(specks.size, leap.error)
    motion = Motion { update, carry: leap.carry, departures: [], errors }
    past.advance(Delta { axes: 3, motion, arrivals: [] }.write(lavish_tariff()).finish())
    expect past.frame.specks == expected.sorted()
  }
}

// Every match pays in these codes.
fn lavish_tariff() -> Tariff {
  ends: List<Vector> = [[Int.min_value(); 3], [Int.max_value(); 3]]
  Tariff {
    error: VectorCode { axes: 3, orders: [63; 3] },
    departure: DepartureCode { place_bits: 63 },
    arrival: ArrivalCode.for_count(0, Survey.of(ends)),
  }
}
