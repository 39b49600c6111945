// Sorts a frame on all cores. Each core deals its own specks into buckets by ranges of keys, and
// then each sorts a run of those buckets. The sort is stable.
part proofs/sorting

import parallel
import sorted/numbers
import /src/space
import /src/survey
import ./keys { Key }

const max_buckets = 512
const keys_per_bucket = 192
const samples_per_list = 8

// An index in a pile has 32 bits.
pub const max_items = 1 << 32

type Bucket = u16 where it < max_buckets

// Keys that are outside its range go in the first bucket or the last.
pub type Scale { low: Key, shift: Int, buckets: Int }
  where 0 <= shift < 64 and 1 <= buckets <= max_buckets

// Returns a scale for this many keys, which lie mostly among the sample's.
pub fn Scale.around(sample: [Key], count: Size) -> Scale {
  (low, high) = (sample.min() else 0, sample.max() else 0)
  wanted = (count / keys_per_bucket).clamp(1, max_buckets)
  shift = min(((high - low) / u64(wanted)).bit_width(), 63)
  Scale { low, shift, buckets: min(Int((high - low) >> shift) + 1, wanted) }
}

inline fn Scale.bucket(self, key: Key) -> Bucket {
  claim result < @buckets

  u16(min((max(key, @low) - @low) >> @shift, u64(@buckets - 1)))
}

// Whether `sorted` is just the items, in the order of their keys, and otherwise in their own.
pub spec fn is_stable_sort<T: Plain>(sorted: [T], items: [T], key: fn(T) -> Key) -> Bool {
  sorted.size == items.size
    and ascends(sorted, key)
    and every each: Key { having(sorted, key, each) == having(items, key, each) }
}

pub spec fn ascends<T: Plain>(items: [T], key: fn(T) -> Key) -> Bool {
  every j in 0..items.size {
    every i in 0..j { key(items[i]) <= key(items[j]) }
  }
}

pub spec fn joined<T: Exact>(lists: [List<T>]) -> [T] { lists.flat_map(list => list) }

pub spec fn having<T: Plain>(items: [T], key: fn(T) -> Key, wanted: Key) -> [T] {
  items.filter(item => key(item) == wanted)
}

// Items by bucket, with where each bucket begins, and then where the last one ends.
pub data Hand<T> {
  items: List<T> = [],
  starts: List<Int> = [],
  given: ProofOnly<List<T>> = proof_only([]),  // The items as they came.
}

pub simd fn Hand.deal<T: Plain>(edit self, scale: Scale, items: [T], key: fn(T) -> Key) {
  claim never panics
  claim @given == items and @is_dealt(scale, key)

  buckets = items.map(item => scale.bucket(key(item)))
  var next = [0; max_buckets]
  for done, bucket in buckets {
    invariant every each in 0..max_buckets {
      next[each] == scale.in_bucket(items[..done], key, each).size
    }

    proof one_more_in_bucket(scale, items, key, done)
    next[bucket] +%= 1
  }

  keys.reuse(edit @starts, scale.buckets + 1, 0)
  @starts[0] = 0
  for bucket in 0..scale.buckets {
    invariant @starts.size == scale.buckets + 1
    invariant every each in 0..bucket + 1 { @starts[each] == scale.count_before(items, key, each) }
    invariant every each in 0..bucket { next[each] == @starts[each] }
    invariant every each in bucket..scale.buckets {
      next[each] == scale.in_bucket(items, key, each).size
    }

    proof buckets_add_up(scale, items, key, bucket)
    @starts[bucket + 1] = @starts[bucket] + replace(edit next[bucket], @starts[bucket])
  }

  proof buckets_are_apart(scale, items, key)
  @given = proof_only(items)
  if items.is_empty() { return @items.clear() }
  keys.reuse(edit @items, items.size, items[0])
  edit dealt = @items[..]
  for index, bucket in buckets {
    invariant every each in 0..scale.buckets {
      next[each]
        == scale.count_before(items, key, each) + scale.in_bucket(items[..index], key, each).size
    }

    invariant every each in 0..scale.buckets {
      every at, item in scale.in_bucket(items[..index], key, each) {
        dealt.get(scale.count_before(items, key, each) + at) == item
      }
    }

    proof one_more_in_bucket(scale, items, key, index)
    prove every each in 0..scale.buckets { next[each] <= scale.count_before(items, key, each + 1) }
    prove next[bucket] < scale.count_before(items, key, bucket + 1)
    dealt[next[bucket]] = items[index]
    next[bucket] +%= 1
  }
}

// A run of buckets, and how many items they hold.
pub data Run { first: Int, end: Int, size: Size }

// Splits the buckets into runs of about one size.
pub fn Scale.runs<T: Plain>(self, hands: [Hand<T>], key: fn(T) -> Key) -> List<Run> {
  proved require @has_dealt(hands, key)
  claim never panics
  claim @is_split(result, given_to(hands), key)

  total = items_before(self, hands, key, @buckets)
  count = keys.share_count(total)
  var runs = List<Run>(), first = 0, done = 0
  for share in 1..count + 1 {
    invariant 0 <= first <= @buckets and done == @count_before(given_to(hands), key, first)
    invariant runs.size == share - 1
      and first == start_of(runs, runs.size)
      and (share <= count or first == @buckets)

    var end = first, high = @buckets
    while end < high {
      invariant first <= end <= high <= @buckets and (share < count or high == @buckets)

      middle = (end + high) / 2
      is_short = share == count or items_before(self, hands, key, middle) < total * share / count
      if is_short { end = middle + 1 } else { high = middle }
    }

    through = items_before(self, hands, key, end)
    runs.push(Run { first, end, size: through - done })
    (first, done) = (end, through)
  }

  runs
}

fn items_before<T: Plain>(
  _scale: Scale,
  hands: [Hand<T>],
  _key: fn(T) -> Key,
  bucket: Int,
) -> Size {
  proved require _scale.has_dealt(hands, _key), 0 <= bucket <= _scale.buckets
  claim never panics
  claim result == _scale.count_before(given_to(hands), _key, bucket) < max_items

  var count = 0
  for at, hand in hands {
    invariant count == _scale.count_before(given_to(hands[..at]), _key, bucket)

    count += hand.starts[bucket]
  }

  count
}

// The items of one bucket, and their indexes in sorted order.
pub data Pile<T> { items: List<T> = [], order: List<u32> = [] }

// Equal keys keep their hands' order.
pub inline fn Pile.gather<T: Plain>(
  edit self,
  _scale: Scale,
  hands: [Hand<T>],
  bucket: Int,
  key: fn(T) -> Key,
) {
  proved require _scale.has_dealt(hands, key), 0 <= bucket < _scale.buckets
  claim never panics
  claim every index in @order { index < @items.size }
  claim _scale.is_sorted_range(in_order(@items, @order), given_to(hands), key, bucket, bucket + 1)

  @items.clear()
  for at, hand in hands {
    invariant @items == _scale.in_bucket(given_to(hands[..at]), key, bucket)

    proof one_more_hand(hands, at)
    @items.extend(hand.items[hand.starts[bucket]..hand.starts[bucket + 1]])
  }

  keys.reuse(edit @order, @items.size, 0)
  sort_pile(@items, key, edit @order)
  proof order_is_stable(@items, key, @order)
  proof bucket_is_sorted(_scale, in_order(@items, @order), given_to(hands), key, bucket)
}

// Vectors sort 32-bit numbers fastest. So each item gets a rank, which is as many leading bits of
// its place in the pile's box as fit above its index. Few ranks tie in those bits.
simd fn sort_pile<T: Plain>(pile: [T], key: fn(T) -> Key, edit order: [u32]) {
  require order.size == pile.size
  proved require pile.size < max_items, every item in pile { key(item) < 1 << 63 }
  claim never panics
  claim is_order(pile.map(key), order, u32.max_value())

  index_bits = u64(pile.size).bit_width()
  if pile.size < 8 or index_bits > 24 {
    for index, edit entry in order { entry = u32(index) }
    return sort_plainly(pile, key, u32.max_value(), edit order)
  }

  (corner, far_corner) = keys.corners_of(pile, key)
  box = Extent.of(corner, far_corner)
  mask = (u32(1) << index_bits) - 1
  for index, item in pile {
    invariant every done in 0..index { order[done] == box.rank(key(pile[done]), done, mask) }

    order[index] = box.rank(key(item), index, mask)
  }

  prove every i, a in order {
    every j, b in order {
      a & mask == i and (a | mask <= b | mask or key(pile[i]) > key(pile[j]))
    }
  } by {
    ranks_sort(corner, far_corner, key(pile[i]), i, key(pile[j]), j, pile.size, index_bits)
  }

  prove are_indexes(pile.size, order, mask) and are_ranks(pile.map(key), order, mask)
  numbers.sort_u32s(edit order)
  prove are_indexes(pile.size, order, mask) and are_ranks(pile.map(key), order, mask)
  prove every j in 0..order.size {
    every i in 0..j { order[i] | mask <= order[j] | mask }
  } by {
    leads_ascend(order[i], order[j], index_bits)
  }

  var has_ties = false
  for at in 1..order.size {
    invariant has_ties or every done in 1..at { order[done - 1] | mask != order[done] | mask }

    has_ties |= order[at - 1] | mask == order[at] | mask
  }

  if has_ties { break_ties(pile, key, mask, edit order) }
  prove is_order(pile.map(key), order, mask)
  spec ranks = order
  for edit rank in order { rank &= mask }
  prove every at, index in order { index & u32.max_value() == ranks[at] & mask }
}

type SideBits = Int where 0 <= it <= keys.field_bits

// The box around a pile, and how many bits each of its sides takes.
data Extent { corner: Key, widths: [SideBits; 3] }

inline fn Extent.of(corner: Key, far_corner: Key) -> Extent {
  Extent {
    corner,
    widths: space.per_axis(axis => u64(keys.apart(corner, far_corner, axis)).bit_width()),
  }
}

// A key's place in the box, in the top of 63 bits.
inline fn Extent.place(self, key: Key) -> u64 {
  side_by_side(space.per_axis(axis => u64(keys.field(key -% @corner, axis))), @widths)
}

inline fn side_by_side(parts: [u64; 3], widths: [SideBits; 3]) -> u64 {
  whole = space.joined(space.joined(parts[0], parts[1], widths[1]), parts[2], widths[2])
  space.joined(whole, 0, 63 - widths[0] - widths[1] - widths[2])
}

inline fn Extent.rank(self, key: Key, index: Int, mask: u32) -> u32 {
  (u32.wrap(@place(key) >> 31) & ~mask) | u32.wrap(index)
}

// Sorts each run of ranks whose leading bits are the same.
inline fn break_ties<T: Plain>(pile: [T], key: fn(T) -> Key, mask: u32, edit order: [u32]) {
  proved require are_indexes(pile.size, order, mask), are_ranks(pile.map(key), order, mask)
  proved require every j in 0..order.size {
    every i in 0..j { order[i] | mask <= order[j] | mask }
  }

  claim never panics
  claim is_order(pile.map(key), order, mask)

  var start = 0
  while start < order.size {
    invariant 0 <= start <= order.size and order[start..] == (old order)[start..]
    invariant is_order(pile.map(key), order[..start], mask)
    invariant every done in order[..start] {
      (old order).has(done) and every left in (old order)[start..] { done | mask < left | mask }
    }

    var end = start + 1
    while end < order.size and order[end] | mask == order[start] | mask {
      invariant start < end <= order.size
        and every tied in order[start..end] { tied | mask == order[start] | mask }

      end += 1
    }

    spec was = order
    if end - start > 1 { sort_plainly(pile, key, mask, edit order[start..end]) }
    prove every tied in order[start..end] { was[start..end].has(tied) }
    prove every tied in order[start..end] {
      (old order)[start..].has(tied) and tied | mask == was[start] | mask
    }

    start = end
  }
}

inline fn sort_plainly<T: Plain>(pile: [T], key: fn(T) -> Key, mask: u32, edit order: [u32]) {
  proved require are_indexes(pile.size, order, mask)
  claim never panics
  claim is_order(pile.map(key), order, mask) and is_permutation(order, old order)

  order.sort_by(rank => (key(pile[rank & mask]), rank & mask))
}

// Sets `sorted` to the keys of all the lists, in order. Each list is left in some other order.
pub fn sort_keys(edit lists: List<List<Key>>, edit sorted: List<Key>) {
  proved require every list in lists {
    every key in list { key < 1 << 63 }
  }

  claim sorted.is_sorted() and is_permutation(sorted, joined(old lists))

  sample = lists.flat_map(list => {
    survey.sample_indexes(list.size, samples_per_list).map(index => list[index])
  })

  total = lists.sum(list => list.size)
  if total >= max_items { panic("a frame has over four billion specks") }
  scale = Scale.around(sample, total)
  var hands = List<Hand<Key>>()
  for at in 0..lists.size {
    invariant hands.size == at and lists.size == old lists.size
    invariant every done, hand in hands { hand.items == (old lists)[done] }
    invariant every left in at..lists.size { lists[left] == (old lists)[left] }

    hands.push(Hand { items: lists[at].take() })
  }

  hands.parallel_each((at, edit hand) => {
    invariant every done in 0..at {
      hands[done].given == (old lists)[done] and hands[done].is_dealt(scale, itself)
    }

    invariant every left in at..hands.size { hands[left].items == (old lists)[left] }

    hand.deal(scale, copy hand.items, itself)
  })

  spec all = given_to(hands)
  proof hands_are_joined(hands, old lists)
  prove all.size == total
  runs = scale.runs(hands, itself)
  var bounds: List<Int> = [0]
  for share, run in runs {
    invariant bounds.size == share + 1
      and every at, bound in bounds { bound == scale.count_before(all, itself, start_of(runs, at)) }

    bounds.push(bounds[share] + run.size)
  }

  keys.reuse(edit sorted, total, 0)
  prove bounds[0] == 0 and bounds[runs.size] == total
  parallel.parts(edit sorted, bounds, (share, edit part) => {
    invariant scale.is_sorted_range(sorted[..bounds[share]], all, itself, 0, start_of(runs, share))

    runs[share].sort_into(scale, hands, edit part)
    proof ranges_join(
      scale,
      sorted[..bounds[share]],
      part,
      all,
      itself,
      0,
      runs[share].first,
      runs[share].end,
    )
    prove sorted[..bounds[share + 1]] == sorted[..bounds[share]] + part
  })

  prove sorted[..total] == sorted
  proof all_buckets_are_sorted(scale, sorted, all, itself)
  proof keys_are_all_there(sorted, all)
  lists.clear()
  for hand in take hands { lists.push(take hand.items) }
}

inline fn itself(key: Key) -> Key { key }

fn Run.sort_into(self, scale: Scale, hands: [Hand<Key>], edit sorted: [Key]) {
  proved require scale.has_dealt(hands, itself),
    scale.is_run(self, given_to(hands), itself),
    sorted.size == @size
  claim scale.is_sorted_range(sorted, given_to(hands), itself, @first, @end)

  var pile = Pile<Key> {}, done = 0
  for bucket in @first..@end {
    invariant 0 <= done <= sorted.size
      and scale.is_sorted_range(sorted[..done], given_to(hands), itself, @first, bucket)

    pile.gather(scale, hands, bucket, itself)
    spec (earlier, more) = (sorted[..done], in_order(pile.items, pile.order))
    proof ranges_join(scale, earlier, more, given_to(hands), itself, @first, bucket, bucket + 1)
    edit out = sorted[done..done + pile.order.size]
    for at, index in pile.order { out[at] = pile.items[index] }
    done += pile.order.size
  }
}
