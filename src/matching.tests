import ./survey { Survey }

fn match_up(predicted: [Vector], specks: [Vector]) -> Matching {
  Matching.nearest(
    specks,
    Grid(specks, Survey.of(specks)),
    predicted.size,
    source => predicted[source],
  )
}

fn on_a_line(xs: [Int]) -> List<Vector> { xs.map(x => [x, 0, 0]) }

test "the closer speck wins, and the other takes its next choice or departs" {
  expect match_up(on_a_line([12, 11]), on_a_line([10, 15, 100])).targets == [1, 0]
  expect match_up(on_a_line([12, 11, 13]), on_a_line([10, 13])).targets == [none, 0, 1]
}

test "each of many duplicates gets a partner of its own" {
  matching = match_up(List.filled(120, [5, 5, 5]), List.filled(100, [5, 5, 5]))
  expect matching.sources.all(source => source is not none)
  expect matching.targets.count(target => target is none) == 20
}

test "no speck is matched twice" (before: List<(Bool, i8)>, after: List<(Bool, i8)>) {
  predicted: List<Vector> = before.map(((x, y)) => [Int(x), Int(y) / 16, 0])
  specks = space.in_standard_order(after.map(((x, y)) => [Int(x), Int(y) / 16, 0]))
  targets = match_up(predicted, specks).targets.filter_map(target => target)
  expect Set.of(targets).size == targets.size
}

test "a frame that's predicted exactly is matched exactly" (unsorted: List<Vector>) {
  specks = space.in_standard_order(unsorted)
  expect match_up(specks, specks).targets.filter_map(target => specks[try target]) == specks
}
