// Sorts a frame on all cores. Each core deals its own specks into buckets by ranges of keys, and
// then each sorts a run of those buckets. The sort is stable.
import parallel
import sorted/numbers
import /src/space
import /src/survey
import ./keys { Key }

const max_buckets = 512
const keys_per_bucket = 192
const samples_per_list = 8

type Bucket = u16 where it < max_buckets

// Keys that are outside its range go in the first bucket or the last.
pub type Scale { low: Key, shift: Int, buckets: Int }
  where 0 <= shift < 64 and 1 <= buckets <= max_buckets

// Returns a scale for this many keys, which lie mostly among the sample's.
pub fn Scale.around(sample: [Key], count: Size) -> Scale {
  (low, high) = (sample.min() else 0, sample.max() else 0)
  wanted = (count / keys_per_bucket).clamp(1, max_buckets)
  shift = min(((high - low) / u64(wanted)).bit_width(), 63)
  Scale { low, shift, buckets: min(Int((high - low) >> shift) + 1, wanted) }
}

inline fn Scale.bucket(self, key: Key) -> Bucket {
  u16(min((max(key, @low) - @low) >> @shift, u64(@buckets - 1)))
}

// Items by bucket, with where each bucket begins, and then where the last one ends.
pub data Hand<T> { items: List<T> = [], starts: List<Int> = [] }

pub simd fn Hand.deal<T: Plain>(edit self, scale: Scale, items: [T], key: fn(T) -> Key) {
  buckets = items.map(item => scale.bucket(key(item)))
  var next = [0; max_buckets]
  for bucket in buckets { next[bucket] +%= 1 }
  keys.reuse(edit @starts, scale.buckets + 1, 0)
  for bucket in 0..scale.buckets {
    @starts[bucket + 1] = @starts[bucket] + replace(edit next[bucket], @starts[bucket])
  }

  if items.is_empty() { return @items.clear() }
  keys.reuse(edit @items, items.size, items[0])
  edit dealt = @items[..]
  for index, bucket in buckets {
    dealt[next[bucket]] = items[index]
    next[bucket] +%= 1
  }
}

// A run of buckets, and how many items they hold.
pub data Run { first: Int, end: Int, size: Size }

// Splits the buckets into runs of about one size.
pub fn Scale.runs<T: Plain>(self, hands: [Hand<T>]) -> List<Run> {
  total = hands.sum(hand => hand.items.size)
  count = keys.share_count(total)
  var runs = List<Run>(), first = 0, done = 0
  for share in 1..=count {
    var end = first, high = @buckets
    while end < high {
      middle = (end + high) / 2
      is_short = share == count or items_before(hands, middle) < total * share / count
      if is_short { end = middle + 1 } else { high = middle }
    }

    runs.push(Run { first, end, size: items_before(hands, end) - done })
    (first, done) = (end, items_before(hands, end))
  }

  runs
}

fn items_before<T: Plain>(hands: [Hand<T>], bucket: Int) -> Int {
  hands.sum(hand => hand.starts[bucket])
}

// Calls `visit` with the items of each bucket in turn, and their indexes in sorted order. Equal
// keys keep their hands' order.
pub inline fn Run.each_sorted<T: Plain>(
  self,
  hands: [Hand<T>],
  key: fn(T) -> Key,
  visit: fn([T], [u32]),
) {
  var pile = List<T>(), order = List<u32>()
  for bucket in @first..@end {
    pile.clear()
    for hand in hands {
      pile.extend(hand.items[hand.starts[bucket]..hand.starts[bucket + 1]])
    }

    keys.reuse(edit order, pile.size, 0)
    sort_pile(pile, key, edit order)
    visit(pile, order)
  }
}

// Vectors sort 32-bit numbers fastest. So each item gets a rank, which is as many leading bits of
// its place in the pile's box as fit above its index. Few ranks tie in those bits.
simd fn sort_pile<T: Plain>(pile: [T], key: fn(T) -> Key, edit order: [u32]) {
  require order.size == pile.size

  index_bits = u64(pile.size).bit_width()
  if pile.size < 8 or index_bits > 24 {
    for index, edit entry in order { entry = u32(index) }
    return order.sort_by(index => key(pile[index]))
  }

  (corner, far_corner) = keys.corners_of(pile, key)
  widths = space.per_axis(axis => u32(keys.apart(corner, far_corner, axis)).bit_width())
  x_shift = min(64 - widths[0], 63)
  (y_shift, z_shift) = (x_shift - widths[1], x_shift - widths[1] - widths[2])
  index_mask = (u32(1) << index_bits) - 1
  for index, item in pile {
    inside = key(item) -% corner
    place = (u64(keys.field(inside, 0)) <<% x_shift)
      | (u64(keys.field(inside, 1)) <<% y_shift)
      | (u64(keys.field(inside, 2)) <<% z_shift)
    order[index] = (u32(place >> 32) & ~index_mask) | u32.wrap(index)
  }

  numbers.sort_u32s(edit order)
  var closest = u32.max_value(), start = 0
  for at in 1..order.size { closest = min(closest, order[at - 1] ^ order[at]) }
  if closest <= index_mask {
    for at in 1..=order.size {
      if at < order.size and (order[start] ^ order[at]) <= index_mask { continue }
      if at - start > 1 {
        order[start..at].sort_by(rank => key(pile[rank & index_mask]))
      }

      start = at
    }
  }

  for edit rank in order { rank &= index_mask }
}

// Sets `sorted` to the keys of all the lists, in order. Each list is left in some other order.
pub fn sort_keys(edit lists: List<List<Key>>, edit sorted: List<Key>) {
  sample = lists.flat_map(list => {
    survey.sample_indexes(list.size, samples_per_list).map(index => list[index])
  })

  total = lists.sum(list => list.size)
  scale = Scale.around(sample, total)
  var hands = List<Hand<Key>>()
  for list in take lists.take() { hands.push(Hand { items: list }) }
  hands.parallel_each((_, edit hand) => hand.deal(scale, copy hand.items, key => key))

  runs = scale.runs(hands)
  var bounds: List<Int> = [0]
  for share, run in runs { bounds.push(bounds[share] + run.size) }
  keys.reuse(edit sorted, total, 0)
  parallel.parts(edit sorted, bounds, (share, edit part) => {
    var done = 0
    runs[share].each_sorted(
      hands,
      key => key,
      (pile, order) => {
        edit out = part[done..done + order.size]
        for at, index in order { out[at] = pile[index] }
        done += order.size
      },
    )
  })

  for hand in take hands { lists.push(take hand.items) }
}
