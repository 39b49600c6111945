import /src/space { Vector }
import /src/tunnel { Tunnel }

// A small frame is sampled whole, and in these every speck has the same radius.
test "a sheet measures as the general survey has it, even with a stray and a heap" {
  sheet: List<Vector> = List.filled_by(900, i => [i / 30 * 10, i % 30 * 10, 0])
  specks = each(sheet, List.filled(2000, [-5000, 0, 0]) + sheet + [[999_999, -999_999, 7]])
  expect survey_of(try keys.keys_of(specks)) == Survey.of(specks)
}

test "tiny frames measure as the general survey has them" (small: List<(i16, i8, Bool)>) {
  specks: List<Vector> =
    small.first_items(31).map(((x, y, z)) => [Int(x) * 30, Int(y), Int(z)]).sorted()
  expect survey_of(try keys.keys_of(specks)) == Survey.of(specks)
}

test "smoke that's shared out measures about as the general survey has it" {
  specks = Tunnel { axes: each(2, 3), specks: 7000 }.record(1, seed: 1)[0].specks
  (found, general) = (survey_of(try keys.keys_of(specks)), Survey.of(specks))
  expect found.bounds == general.bounds and found.places == general.places
  expect (F64(found.radius) / F64(general.radius) - 1.0).abs() < 0.15
}
