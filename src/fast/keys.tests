type Coordinate = Int where -max_coordinate <= it <= max_coordinate
type Reach = Int where 0 <= it < 1 << 19

fn key(x: Int, y: Int, z: Int) -> Key { key_of([x, y, z]) else panic("out of range") }

// For the tests of other modules. Returns none if a speck has no key, or they're out of order.
pub fn keyed_frame(frame: Frame) -> KeyFrame? {
  found = try keys_of(frame.specks)
  if found.is_sorted() { KeyFrame(frame.axes, found) } else { none }
}

test "keys read back, and sort in the standard order" (a: [Coordinate; 3], b: [Coordinate; 3]) {
  (first, second) = (key(a[0], a[1], a[2]), key(b[0], b[1], b[2]))
  expect position(first) == [a[0], a[1], a[2]]
  expect (first < second) == space.comes_before(position(first), position(second))
}

test "a coordinate of seven digits has no key" {
  var speck: Vector = [0; 3]
  speck[each(0..3)] = each(1_000_000, -1_000_000, Int.min_value(), Int.max_value())
  expect key_of(speck) is none
}

test "an offset has no excess just when each component is in reach" (by: [i16; 3], far: Reach) {
  reach = each(far, Int(by[0]).abs(), Int(by[1]).abs(), max(Int(by[2]).abs() - 1, 0))
  expect (excess(offset(by[0], by[1], by[2]), diagonal(reach)) == 0)
    == by.all(length => Int(length).abs() <= reach)
}

test "the fullest buffers go to the greatest needs" {
  var buffers: List<Text> = ["bb", "a", "ccc"]
  hand_down(edit buffers, "", text => text.size, [5, 90, 0, 7])
  expect buffers == ["a", "ccc", "", "bb"]
  hand_down(edit buffers, "", text => text.size, [8, 1])
  expect buffers == ["ccc", "bb"]
}
