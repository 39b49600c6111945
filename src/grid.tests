import random

fn plain_distance_squared(a: Vector, b: Vector) -> Int {
  (a[0] - b[0]).pow(2) + (a[1] - b[1]).pow(2) + (a[2] - b[2]).pow(2)
}

test "the grid finds what a search of every speck does" (seed: u32, size: u8, is_flat: Bool) {
  var rng = random.new(seed)
  depth = if is_flat { 1 } else { 100 }
  specks = space.in_standard_order(List.filled_by(size, _ => [
    rng.between(-50, 50),
    rng.below(100),
    rng.below(depth),
  ]))
  grid = Grid(specks, Survey.of(specks))
  is_crowded = has_crowded_bucket(grid)

  for _ in 0..20 {
    point = [rng.between(-60, 60), rng.below(110), rng.below(depth)]
    found = grid.nearest(point, first => specks[first][0] % 3 != 0)
    if found is some(neighbor) {
      expect specks[neighbor.first][0] % 3 != 0
      expect specks.find(specks[neighbor.first]) == neighbor.first
      expect neighbor.distance_squared == F64(plain_distance_squared(specks[neighbor.first], point))
    }

    open = specks.filter(speck => speck[0] % 3 != 0)
    least = open.map(speck => plain_distance_squared(speck, point)).min() else continue
    if 4 * least <= grid.cell_side().pow(2) and not is_crowded {
      expect found?.distance_squared == F64(least)
    }
  }
}

fn has_crowded_bucket(grid: Grid) -> Bool {
  any bucket in 1..grid.starts.size { grid.starts[bucket] - grid.starts[bucket - 1] > max_scan }
}

test "a speck is found at its own position, even in a crowded cell" {
  sparse: List<Vector> = List.filled_by(900, i => [i / 30 * 5000, i % 30 * 5000, 0])
  crowd: List<Vector> = List.filled_by(400, i => [1 + i / 20, 1 + i % 20, 0])
  specks = space.in_standard_order(sparse + crowd)
  grid = Grid(specks, Survey.of(specks))
  expect has_crowded_bucket(grid)
  for index, speck in specks { expect grid.nearest(speck, _ => true)?.first == index }
}
