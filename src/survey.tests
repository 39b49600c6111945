// 30 by 30 specks, 10 apart.
fn sheet() -> List<Vector> { List.filled_by(900, i => [i / 30 * 10, i % 30 * 10, 0]) }

test "the radius reaches a speck's eight neighbors" { expect Survey.of(sheet()).radius == 10 }

test "a stray speck and a heap of duplicates don't change the radius or the bulk" {
  specks = List.filled(2000, [-5000, 0, 0]) + sheet() + [[Int.max_value(), Int.min_value(), 7]]
  survey = Survey.of(specks)
  expect survey.radius == 10 and survey.places == 902
  expect survey.bulk == Bounds { low: [0, 0, 0], high: [290, 290, 0] } and survey.wide_axes() == 2
}

test "tiny frames have a radius" {
  expect Survey.of([]).radius == 0
  expect Survey.of([[1, 2, 3], [1, 2, 3]]).radius == 0
  expect Survey.of([[Int.min_value(), 0, 0], [Int.max_value(), 0, 0]]).radius == u64.max_value()
}
