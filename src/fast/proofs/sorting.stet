// Why dealing into buckets, and sorting each, is a stable sort.
part of sorting

pub spec fn given_to<T: Plain>(hands: [Hand<T>]) -> [T] { hands.flat_map(hand => hand.given) }

pub spec fn in_order<T: Plain>(items: [T], order: [u32]) -> [T] {
  require every index in order { index < items.size }

  order.map(index => items[index])
}

spec fn Scale.in_bucket<T: Plain>(self, items: [T], key: fn(T) -> Key, bucket: Int) -> [T] {
  items.filter(item => @bucket(key(item)) == bucket)
}

pub spec fn Scale.count_before<T: Plain>(self, items: [T], key: fn(T) -> Key, bucket: Int) -> Int {
  items.count(item => @bucket(key(item)) < bucket)
}

pub spec fn Hand.is_dealt<T: Plain>(self, scale: Scale, key: fn(T) -> Key) -> Bool {
  @starts.size == scale.buckets + 1
    and @items.size == @given.size
    and (every bucket, start in @starts { start == scale.count_before(@given, key, bucket) })
    and every bucket in 0..scale.buckets {
      0 <= @starts[bucket] <= @starts[bucket + 1] <= @items.size
        and @items[@starts[bucket]..@starts[bucket + 1]] == scale.in_bucket(@given, key, bucket)
    }
}

pub spec fn Scale.has_dealt<T: Plain>(self, hands: [Hand<T>], key: fn(T) -> Key) -> Bool {
  (every hand in hands { hand.is_dealt(self, key) })
    and given_to(hands).size < max_items
    and every item in given_to(hands) { key(item) < 1 << 63 }
}

pub spec fn Scale.is_run<T: Plain>(self, run: Run, all: [T], key: fn(T) -> Key) -> Bool {
  0 <= run.first <= run.end <= @buckets
    and run.size == @count_before(all, key, run.end) - @count_before(all, key, run.first)
}

pub spec fn start_of(runs: [Run], at: Int) -> Int {
  if 0 < at <= runs.size { runs[at - 1].end } else { 0 }
}

pub spec fn Scale.is_split<T: Plain>(self, runs: [Run], all: [T], key: fn(T) -> Key) -> Bool {
  runs.size > 0
    and start_of(runs, runs.size) == @buckets
    and every at, run in runs { run.first == start_of(runs, at) and @is_run(run, all, key) }
}

// Whether `sorted` is the stable sort of those items that are in a range of buckets.
pub spec fn Scale.is_sorted_range<T: Plain>(
  self,
  sorted: [T],
  all: [T],
  key: fn(T) -> Key,
  first: Int,
  end: Int,
) -> Bool {
  opaque

  sorted.size == @count_before(all, key, end) - @count_before(all, key, first)
    and ascends(sorted, key)
    and (every item in sorted { first <= @bucket(key(item)) < end })
    and every each: Key {
      if first <= @bucket(each) < end { having(sorted, key, each) == having(all, key, each) }
    }
}

proof fn one_more_in_bucket<T: Plain>(scale: Scale, items: [T], key: fn(T) -> Key, at: Int) {
  require 0 <= at < items.size
  claim every bucket in 0..max_buckets {
    scale.in_bucket(items[..at + 1], key, bucket)
      == scale.in_bucket(items[..at], key, bucket)
        + if scale.bucket(key(items[at])) == bucket { [items[at]] } else { [] }
  }

  claim every bucket in 0..max_buckets {
    scale.in_bucket(items[..at + 1], key, bucket).size <= scale.in_bucket(items, key, bucket).size
  }
}

proof fn buckets_add_up<T: Plain>(scale: Scale, items: [T], key: fn(T) -> Key, bucket: Int) {
  claim scale.count_before(items, key, bucket + 1)
    == scale.count_before(items, key, bucket) + scale.in_bucket(items, key, bucket).size
}

proof fn buckets_are_apart<T: Plain>(scale: Scale, items: [T], key: fn(T) -> Key) {
  claim every bucket in 0..scale.buckets {
    scale.count_before(items, key, bucket + 1)
      == scale.count_before(items, key, bucket) + scale.in_bucket(items, key, bucket).size
  }

  claim every high in 0..scale.buckets + 1 {
    every low in 0..high + 1 {
      0 <= scale.count_before(items, key, low) <= scale.count_before(items, key, high) <= items.size
    }
  }
}

proof fn one_more_hand<T: Plain>(hands: [Hand<T>], at: Int) {
  require 0 <= at < hands.size
  claim given_to(hands[..at + 1]) == given_to(hands[..at]) + hands[at].given
  claim given_to(hands[..at + 1]).size <= given_to(hands).size
}

// Whether the masked bits of these ranks are different indexes in a pile.
spec fn are_indexes(size: Int, ranks: [u32], mask: u32) -> Bool {
  (every rank in ranks { rank & mask < size }) and every j in 0..ranks.size {
    every i in 0..j { ranks[i] & mask != ranks[j] & mask }
  }
}

// Where the other bits of two ranks differ, they're in the order of their keys.
spec fn are_ranks(all: [Key], ranks: [u32], mask: u32) -> Bool {
  every a in ranks {
    every b in ranks {
      a & mask < all.size
        and b & mask < all.size
        and (a | mask <= b | mask or all[a & mask] > all[b & mask])
    }
  }
}

// Whether they go by key, and then by index.
spec fn is_order(all: [Key], ranks: [u32], mask: u32) -> Bool {
  (every rank in ranks { rank & mask < all.size }) and every j in 0..ranks.size {
    every i in 0..j {
      (a, b) = (ranks[i] & mask, ranks[j] & mask)
      all[a] < all[b] or all[a] == all[b] and a < b
    }
  }
}

proof fn leads_ascend(a: u32, b: u32, index_bits: Int) {
  require a <= b, 0 <= index_bits <= 24
  claim a | ((u32(1) << index_bits) - 1) <= b | ((u32(1) << index_bits) - 1) by bits
}

proof fn is_inside(corner: Key, key: Key, far_corner: Key) {
  require corner < 1 << 63, key < 1 << 63, keys.is_between(corner, key, far_corner)
  claim every axis in 0..3 {
    keys.field(key -% corner, axis) == keys.field(key, axis) - keys.field(corner, axis)
  }

  claim every axis in 0..3 {
    space.is_within(
      u64(keys.field(key -% corner, axis)),
      Extent.of(corner, far_corner).widths[axis],
    )
  }
}

proof fn places_sort(corner: Key, far_corner: Key, a: Key, b: Key) {
  require corner < 1 << 63, a < 1 << 63, b < 1 << 63
  require keys.is_between(corner, a, far_corner), keys.is_between(corner, b, far_corner)

  spec box = Extent.of(corner, far_corner)
  claim box.place(a) < 1 << 63 and box.place(b) < 1 << 63
  claim (box.place(b) < box.place(a)) == (b < a)

  is_inside(corner, a, far_corner)
  is_inside(corner, b, far_corner)
  fields_sort(box, a, b)
}

spec fn fields_precede(a: Key, b: Key) -> Bool {
  (keys.field(a, 0), keys.field(a, 1), keys.field(a, 2))
    < (keys.field(b, 0), keys.field(b, 1), keys.field(b, 2))
}

proof fn fields_sort(box: Extent, a: Key, b: Key) {
  spec (p, q) = (a -% box.corner, b -% box.corner)

  require every axis in 0..3 { space.is_within(u64(keys.field(p, axis)), box.widths[axis]) }
  require every axis in 0..3 { space.is_within(u64(keys.field(q, axis)), box.widths[axis]) }

  claim box.place(a) < 1 << 63 and box.place(b) < 1 << 63
  claim (box.place(b) < box.place(a)) == fields_precede(q, p)

  triples_sort(
    space.per_axis(axis => u64(keys.field(q, axis))),
    space.per_axis(axis => u64(keys.field(p, axis))),
    box.widths,
  )
}

proof fn triples_sort(a: [u64; 3], b: [u64; 3], widths: [SideBits; 3]) {
  require every axis in 0..3 {
    space.is_within(a[axis], widths[axis]) and space.is_within(b[axis], widths[axis])
  }

  claim side_by_side(a, widths) < 1 << 63 and side_by_side(b, widths) < 1 << 63
  claim (side_by_side(a, widths) < side_by_side(b, widths))
    == ((a[0], a[1], a[2]) < (b[0], b[1], b[2]))

  space.joined_sorts(a[0], a[1], b[0], b[1], widths[0], widths[1])
  (a_flat, b_flat) = (space.joined(a[0], a[1], widths[1]), space.joined(b[0], b[1], widths[1]))
  space.joined_sorts(a_flat, a[2], b_flat, b[2], widths[0] + widths[1], widths[2])
  used = widths[0] + widths[1] + widths[2]
  space.joined_sorts(
    space.joined(a_flat, a[2], widths[2]),
    0,
    space.joined(b_flat, b[2], widths[2]),
    0,
    used,
    63 - used,
  )
  prove space.is_within(side_by_side(a, widths), 63)
    and space.is_within(side_by_side(b, widths), 63)
}

proof fn leads_sort(a: u64, i: u32, b: u64, j: u32, index_bits: Int) {
  require 0 <= index_bits <= 24, a < 1 << 63, b < 1 << 63

  spec mask = (u32(1) << index_bits) - 1

  require i <= mask, j <= mask

  spec first = (u32.wrap(a >> 31) & ~mask) | i
  spec second = (u32.wrap(b >> 31) & ~mask) | j
  claim first & mask == i by bits
  claim first | mask <= second | mask or b < a
}

proof fn ranks_sort(
  corner: Key,
  far_corner: Key,
  a: Key,
  i: Int,
  b: Key,
  j: Int,
  size: Size,
  index_bits: Int,
) {
  require corner < 1 << 63, a < 1 << 63, b < 1 << 63
  require keys.is_between(corner, a, far_corner), keys.is_between(corner, b, far_corner)
  require 0 <= i < size, 0 <= j < size, index_bits == u64(size).bit_width() <= 24

  spec box = Extent.of(corner, far_corner)
  spec mask = (u32(1) << index_bits) - 1
  claim box.rank(a, i, mask) & mask == i
  claim box.rank(a, i, mask) | mask <= box.rank(b, j, mask) | mask or b < a

  places_sort(corner, far_corner, a, b)
  leads_sort(box.place(a), u32(i), box.place(b), u32(j), index_bits)
}

// Indexes that go by key, and then by index, give the stable sort.
pub proof fn indexes_are_stable<T: Plain>(items: [T], key: fn(T) -> Key, order: [Int]) {
  require order.size == items.size, every index in order { 0 <= index < items.size }
  require every j in 0..order.size {
    every i in 0..j {
      key(items[order[i]]) < key(items[order[j]])
        or key(items[order[i]]) == key(items[order[j]]) and order[i] < order[j]
    }
  }

  claim is_stable_sort(order.map(index => items[index]), items, key)

  pigeonhole_in_range(order, index => index, 0, items.size)
  prove every each: Key {
    having(order.map(index => items[index]), key, each) == having(items, key, each)
  } by {
    found = order.filter(index => key(items[index]) == each)
    wanted = range_list(0, items.size).filter(index => key(items[index]) == each)
    prove found.strictly_sorted((a, b) => a < b) by { tied_indexes_rise(items, key, order, each) }
    prove wanted.strictly_sorted((a, b) => a < b)
    prove every index in found { wanted.has(index) }
    prove every index in wanted { order.has(index) }
    prove every index in wanted { found.has(index) }
    same_members_sorted(found, wanted, (a, b) => a < b)
    picks_commute(items, key, order, each)
    picks_commute(items, key, range_list(0, items.size), each)
    prove range_list(0, items.size).map(index => items[index]) == items
  }
}

proof fn tied_indexes_rise<T: Plain>(items: [T], key: fn(T) -> Key, order: [Int], wanted: Key) {
  require every index in order { 0 <= index < items.size }
  require every j in 0..order.size {
    every i in 0..j {
      key(items[order[i]]) != key(items[order[j]]) or order[i] < order[j]
    }
  }

  claim order.filter(index => key(items[index]) == wanted).strictly_sorted((a, b) => a < b)
}

proof fn picks_commute<T: Plain>(items: [T], key: fn(T) -> Key, order: [Int], wanted: Key) {
  require every index in order { 0 <= index < items.size }
  claim having(order.map(index => items[index]), key, wanted)
    == order.filter(index => key(items[index]) == wanted).map(index => items[index])
}

proof fn order_is_stable<T: Plain>(items: [T], key: fn(T) -> Key, order: [u32]) {
  require order.size == items.size, is_order(items.map(key), order, u32.max_value())
  claim every index in order { index < items.size }
  claim is_stable_sort(in_order(items, order), items, key)

  indexes = order.map(index => Int(index))
  indexes_are_stable(items, key, indexes)
}

pub proof fn has_the_same_items<T: Plain>(sorted: [T], items: [T], key: fn(T) -> Key) {
  require is_stable_sort(sorted, items, key)
  claim every item in sorted { items.has(item) } by {
    prove having(sorted, key, key(item)).has(item)
  }
}

proof fn bucket_is_sorted<T: Plain>(
  scale: Scale,
  sorted: [T],
  all: [T],
  key: fn(T) -> Key,
  bucket: Int,
) {
  require is_stable_sort(sorted, scale.in_bucket(all, key, bucket), key)
  claim scale.is_sorted_range(sorted, all, key, bucket, bucket + 1)

  buckets_add_up(scale, all, key, bucket)
  has_the_same_items(sorted, scale.in_bucket(all, key, bucket), key)
  prove every each: Key {
    if scale.bucket(each) == bucket {
      having(scale.in_bucket(all, key, bucket), key, each) == having(all, key, each)
    }
  } by {
    bucket_has_its_keys(scale, all, key, each)
  }
}

proof fn bucket_has_its_keys<T: Plain>(scale: Scale, all: [T], key: fn(T) -> Key, wanted: Key) {
  claim having(scale.in_bucket(all, key, scale.bucket(wanted)), key, wanted)
    == having(all, key, wanted)
  decreases all.size

  if all.size > 0 { bucket_has_its_keys(scale, all[..all.size - 1], key, wanted) }
}

pub proof fn ranges_join<T: Plain>(
  scale: Scale,
  low: [T],
  high: [T],
  all: [T],
  key: fn(T) -> Key,
  first: Int,
  middle: Int,
  end: Int,
) {
  require first <= middle <= end
  require scale.is_sorted_range(low, all, key, first, middle),
    scale.is_sorted_range(high, all, key, middle, end)
  claim scale.is_sorted_range(low + high, all, key, first, end)

  prove every a in low {
    every b in high { key(a) <= key(b) }
  }
}

pub proof fn all_buckets_are_sorted<T: Plain>(
  scale: Scale,
  sorted: [T],
  all: [T],
  key: fn(T) -> Key,
) {
  require scale.is_sorted_range(sorted, all, key, 0, scale.buckets)
  claim is_stable_sort(sorted, all, key)
}

proof fn counted_by_key(all: [Key], wanted: Key) {
  claim all.count_of(wanted) == having(all, itself, wanted).size
}

proof fn keys_are_all_there(sorted: [Key], all: [Key]) {
  require is_stable_sort(sorted, all, itself)
  claim sorted.is_sorted() and is_permutation(sorted, all)

  prove every key: Key { sorted.count_of(key) == all.count_of(key) } by {
    counted_by_key(sorted, key)
  }
}

proof fn hands_are_joined(hands: [Hand<Key>], lists: [List<Key>]) {
  require hands.size == lists.size, every at, hand in hands { hand.given == lists[at] }
  claim given_to(hands) == joined(lists) and joined(lists).size == lists.sum(list => list.size)
  decreases hands.size

  if hands.size > 0 {
    hands_are_joined(hands[..hands.size - 1], lists[..hands.size - 1])
  }
}

pub proof fn range_has_given_items<T: Plain>(
  scale: Scale,
  sorted: [T],
  all: [T],
  key: fn(T) -> Key,
  first: Int,
  end: Int,
) {
  require scale.is_sorted_range(sorted, all, key, first, end)
  claim every item in sorted { all.has(item) }
}
