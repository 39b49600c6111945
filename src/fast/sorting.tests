import random

// Each axis is spread over its own number of bits, so there are lines, walls and heaps too.
fn scattered(seed: Int, count: Size) -> List<Key> {
  var rng = random.new(seed)
  sides = [1 << rng.below(20), 1 << rng.below(20), 1 << rng.below(20)]
  List.filled_by(count, _ => {
    stretch = if rng.chance(0.01) { [999_999; 3] } else { sides }
    keys.zero +% keys.offset(rng.below(stretch[0]), -rng.below(stretch[1]), rng.below(stretch[2]))
  })
}

fn sorted_keys(take lists: List<List<Key>>) -> List<Key> {
  var stale: List<Key> = [3, 2, 1]
  sort_keys(edit lists, edit stale)
  stale
}

test "keys sort as a plain sort has them" (seed: u32, sizes: [u8; 3]) {
  lists = List.filled_by(3, list => scattered(Int(seed) + list / 2, 3 * Int(sizes[list])))
  expect sorted_keys(lists) == lists.flatten().sorted()
}

test "a frame that's large enough to share out sorts as a plain sort has it" {
  lists = List.filled(3, scattered(each(0..6), 3000))
  expect sorted_keys(lists) == lists.flatten().sorted()
}

test "equal keys keep their order, whatever the scale" (seed: u32, size: u8, ends: [u8; 2]) {
  all = scattered(seed, 1 + 3 * Int(size))
  items = List.filled_by(2 * all.size, index => (all[index % all.size], index))
  (a, b) = (all[Int(ends[0]) % all.size], all[Int(ends[1]) % all.size])
  scale = Scale.around([a, b], items.size)
  hands = items.chunks(100).map(chunk => {
    var hand = Hand<(Key, Int)> {}
    hand.deal(scale, chunk, item => item.0)
    hand
  })

  var sorted = List<(Key, Int)>(), pile = Pile<(Key, Int)> {}
  for run in scale.runs(hands, item => item.0) {
    for bucket in run.first..run.end {
      pile.gather(scale, hands, bucket, item => item.0)
      sorted.extend(pile.order.map(at => pile.items[at]))
    }
  }

  expect sorted == items.sorted()
}
