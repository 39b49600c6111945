import /src/flow { Lattice }
import /src/tunnel { Tunnel }

fn still_field() -> Field {
  Field.still().resampled(Lattice { origin: [0; 3], spacing_bits: 9, counts: [4; 3] })
}

fn cloud() -> List<Key> {
  keys.keys_of(Tunnel { axes: 3 }.record(1, seed: 1)[0].specks) else panic("a speck has no key")
}

test "a sheared flow is fitted, in two strips, though one match in ten is wrong" {
  specks = cloud()
  targets = List.filled_by(specks.size, at => {
    step = keys.offset(5 + keys.coordinate(specks[at], 1) / 200, -3, 0)
    specks[at] +% step +% if at % 10 == 0 { keys.offset(40, 40, -40) } else { 0 }
  })

  var field = still_field(), shift = F32(0)
  for _ in 0..6 {
    wind = try Winds.of(field)
    pulls = [(0, 700), (700, 1500)].map(((start, end)) => {
      slips = List.filled(end - start, Offset(0))
      sample = Sample { keys: specks[start..end], slips, targets: targets[start..end] }
      sample.pulls(sample.misses(wind), field.lattice, 0, 0.0)
    })

    shift = fit(edit field, pulls)
  }

  expect shift < unit / 10.0
  for y in [300, 900] {
    [along, across, up] = field.at([600, y, 600])
    expect (along - 256 * (5 + y / 200)).abs() < 64 and (across + 768).abs() < 32 and up.abs() < 32
  }
}

test "the best carry is the share of its slip that each speck keeps" {
  carry = each(-8, 0, 12, 16)
  specks = cloud()
  slips = List.filled_by(specks.size, at => keys.offset(at % 7 - 3, at % 5 - 2, 0))
  sample = Sample {
    keys: specks,
    slips: slips.map(slip => slip <<% (carry_bits + fine_bits)),
    targets: List.filled_by(specks.size, at => specks[at] +% slips[at] *% u64.wrap(carry)),
  }

  expect sample.best_carry(try Winds.of(still_field()), 4) == carry
}
