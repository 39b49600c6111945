// Sorts a frame on all cores. Each core deals its own specks into buckets by ranges of keys, and
// then each sorts a run of those buckets. The sort is stable.
import parallel
import sorted/numbers
import /src/space
import /src/survey
import ./keys { Key }

const max_buckets = 512
const keys_per_bucket = 192
const samples_per_list = 16

// Keys that are outside its range go in the first bucket or the last.
pub type Scale { low: Key, shift: Int, buckets: Int }
  where 0 <= shift < 64 and 1 <= buckets <= max_buckets

// Returns a scale for this many keys, which lie mostly among the sample's.
pub fn Scale.around(sample: [Key], count: Size) -> Scale {
  (low, high) = (sample.min() else 0, sample.max() else 0)
  wanted = (count / keys_per_bucket).clamp(1, max_buckets)
  shift = min(((high - low) / u64(wanted)).bit_width(), 63)
  Scale { low, shift, buckets: min(Int((high - low) >> shift) + 1, wanted) }
}

inline fn Scale.bucket(self, key: Key) -> u16 {
  u16(min((max(key, @low) - @low) >> @shift, u64(@buckets - 1)))
}

// Items by bucket, with where each bucket begins, and then where the last one ends.
pub type Hand<T> { items: List<T>, starts: List<Int> }

pub simd fn Scale.deal<T: Plain>(self, items: [T], key: fn(T) -> Key) -> Hand<T> {
  buckets = items.map(item => @bucket(key(item)))
  var next = List.filled(@buckets + 1, 0)
  for bucket in buckets { next[Int(bucket) + 1] +%= 1 }
  for bucket in 0..@buckets { next[bucket + 1] += next[bucket] }

  starts = copy next
  var dealt = copy items
  for index, item in items {
    edit at = next[buckets[index]]
    dealt[at] = item
    at += 1
  }

  Hand { items: dealt, starts }
}

// A run of buckets, and how many items they hold.
pub data Run { first: Int, end: Int, size: Size }

// Splits the buckets into runs of about one size.
pub fn Scale.runs<T: Plain>(self, hands: [Hand<T>]) -> List<Run> {
  total = hands.sum(hand => hand.items.size)
  count = keys.share_count(total)
  var runs = List<Run>(), first = 0, done = 0
  for share in 1..=count {
    var end = first, high = @buckets
    while end < high {
      middle = (end + high) / 2
      is_short = share == count or items_before(hands, middle) < total * share / count
      if is_short { end = middle + 1 } else { high = middle }
    }

    runs.push(Run { first, end, size: items_before(hands, end) - done })
    (first, done) = (end, items_before(hands, end))
  }

  runs
}

fn items_before<T: Plain>(hands: [Hand<T>], bucket: Int) -> Int {
  hands.sum(hand => hand.starts[bucket])
}

// Calls `visit` with the items of each bucket in turn, in order. Equal keys keep their hands'
// order.
pub inline fn Run.each_sorted<T: Plain>(self, hands: [Hand<T>], key: fn(T) -> Key, visit: fn([T])) {
  var pile = List<T>(), ranks = List<u32>(), sorted = List<T>()
  for bucket in @first..@end {
    pile.clear()
    for hand in hands {
      pile.extend(hand.items[hand.starts[bucket]..hand.starts[bucket + 1]])
    }

    sort_pile(pile, key, edit ranks, edit sorted)
    visit(sorted)
  }
}

// Vectors sort 32-bit numbers fastest. So each item gets a rank, which is as many leading bits of
// its place in the pile's box as fit above its index. Few ranks tie in those bits.
simd fn sort_pile<T: Plain>(
  pile: [T],
  key: fn(T) -> Key,
  edit ranks: List<u32>,
  edit sorted: List<T>,
) {
  sorted.clear()
  sorted.extend(pile)
  index_bits = u64(pile.size).bit_width()
  if pile.size < 8 or index_bits > 24 {
    sorted.sort_by(key)
    return
  }

  (corner, far_corner) = keys.corners_of(pile, key)
  widths = space.per_axis(axis => u32(keys.apart(corner, far_corner, axis)).bit_width())
  x_shift = min(64 - widths[0], 63)
  (y_shift, z_shift) = (x_shift - widths[1], x_shift - widths[1] - widths[2])
  index_mask = (u32(1) << index_bits) - 1
  ranks.grow_to(pile.size, 0)
  edit order = ranks[..pile.size]
  for index, item in pile {
    inside = key(item) -% corner
    place = (u64(keys.field(inside, 0)) <<% x_shift)
      | (u64(keys.field(inside, 1)) <<% y_shift)
      | (u64(keys.field(inside, 2)) <<% z_shift)
    order[index] = (u32(place >> 32) & ~index_mask) | u32(index)
  }

  numbers.sort_u32s(edit order)
  for at, rank in order { sorted[at] = pile[rank & index_mask] }

  var closest = u32.max_value()
  for at in 1..order.size { closest = min(closest, order[at - 1] ^ order[at]) }
  if closest > index_mask { return }
  var start = 0
  for at in 1..=order.size {
    if at < order.size and (order[start] ^ order[at]) <= index_mask { continue }
    if at - start > 1 { sorted[start..at].sort_by(key) }
    start = at
  }
}

// Returns the keys of all the lists, in order.
pub fn sorted_keys(take lists: List<List<Key>>) -> List<Key> {
  sample = lists.flat_map(list => {
    survey.sample_indexes(list.size, samples_per_list).map(index => list[index])
  })

  total = lists.sum(list => list.size)
  scale = Scale.around(sample, total)
  var hands = List<Hand<Key>>()
  for list in take lists { hands.push(Hand { items: list, starts: [] }) }
  hands.threaded_each((_, edit hand) => { hand = scale.deal(hand.items, key => key) })

  runs = scale.runs(hands)
  var bounds: List<Int> = [0], sorted = List.filled(total, Key(0))
  for share, run in runs { bounds.push(bounds[share] + run.size) }
  parallel.parts(edit sorted, bounds, (share, edit part) => {
    var at = 0
    runs[share].each_sorted(
      hands,
      key => key,
      bucket => {
        part[at..at + bucket.size].copy_from(bucket)
        at += bucket.size
      },
    )
  })

  sorted
}
