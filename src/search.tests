import random
import ./learning
import ./tunnel { Tunnel }

fn cloud(seed: Int, axes: Int) -> List<Vector> {
  var rng = random.new(seed)
  side = if axes == 2 { 4000 } else { 1200 }
  List
    .filled_by(1600, _ => [rng.below(side), rng.below(side), rng.below(1 + (axes - 2) * side)])
    .sorted()
}

// The specks are about 100 apart, and are predicted to stay where they are.
fn offsets_between(before: [Vector], after: [Vector]) -> List<Vector> {
  lattice = learning.choose_lattice(Survey.of(before), 0)
  next = Survey.of(after)
  find_offsets(lattice, before, after, next, Grid(after, next), source => before[source])
}

test "a cloud that has moved is found, at every node" {
  before = cloud(1, each(2, 3))
  shift: Vector = each([0, 0, 0], [70, -40, 0], [430, 0, 0], [-1_000_000, 77_777, 0])
  after = before.map(speck => space.plus(speck, shift))
  expect offsets_between(before, after).all(offset => offset == shift)
}

test "two streams that slide past each other are both found" {
  before = cloud(2, 2)
  after = before.map(speck => space.plus(speck, [if speck[1] < 2000 { 500 } else { -500 }, 0, 0]))
  offsets = offsets_between(before, after.sorted())
  expect offsets.count(offset => offset == [500, 0, 0]) > offsets.size / 3
  expect offsets.count(offset => offset == [-500, 0, 0]) > offsets.size / 3
}

test "nothing is found between unrelated clouds" {
  axes = each(2, 3)
  expect offsets_between(cloud(3, axes), cloud(4, axes)).all(offset => offset == [0, 0, 0])
}

test "noise in dense smoke isn't taken for a move" {
  set_time_limit(120s)
  frames = Tunnel { axes: 2, specks: 12_000, spacing: 4.5 }.record(2, seed: each(1, 2))
  offsets = offsets_between(frames[0].specks, frames[1].specks)
  expect offsets.all(offset => space.length_squared(offset) <= 2.0)
}
