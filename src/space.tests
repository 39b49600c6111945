fn plain_order(specks: [Vector]) -> List<Int> {
  List
    .filled_by(specks.size, index => index)
    .sorted_by(index => (specks[index][0], specks[index][1], specks[index][2]))
}

test "the standard order is by x, then y, then z, and keeps duplicates" {
  expect in_standard_order([[2, 0, 0], [-1, 5, 1], [2, 0, 0], [-1, 5, 0], [-1, -7, 9]])
    == [[-1, -7, 9], [-1, 5, 0], [-1, 5, 1], [2, 0, 0], [2, 0, 0]]
}

test "any specks sort as a plain sort has them" (specks: List<Vector>) {
  expect standard_order(specks) == plain_order(specks)
}

test "specks that fit in a word sort as a plain sort has them" (small: List<(i8, Bool, i16)>) {
  specks: List<Vector> = small.map(((x, y, z)) => [Int(x), Int(y), Int(z)])
  expect standard_order(specks) == plain_order(specks)
}

test "specks sort in boxes on both sides of the largest that fits in a word" {
  far = 1 << each(56..63)
  specks: List<Vector> = [[far, 0, 1], [0, 1, 0], [far, 0, 0], [0, 0, 1]]
  expect standard_order(specks) == [3, 1, 2, 0]
}
