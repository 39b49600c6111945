// Why words sort as the specks in them do.
part of space

pub spec fn is_within(value: u64, width: Int) -> Bool {
  width >= 64 or 0 <= width and value >> width == 0
}

spec fn Packing.holds(self, speck: Vector, index: Int) -> Bool {
  0 <= index <= 1 << 56 and is_within(u64.wrap(index), @index_width) and every axis in 0..3 {
    @low[axis] <= speck[axis] and is_within(distance_up(@low[axis], speck[axis]), @widths[axis])
  }
}

pub proof fn fits_width(value: u64, most: u64) {
  require value <= most
  claim is_within(value, most.bit_width()) by bits
}

pub proof fn shifts_add(value: u64, first: BitCount, second: BitCount) {
  require first + second < 64
  claim (value >> first) >> second == value >> (first + second)
}

pub proof fn joined_is_sum(high: u64, low: u64, high_width: BitCount, width: BitCount) {
  require high_width + width < 64, is_within(high, high_width), is_within(low, width)
  claim joined(high, low, width) == high * (1 << width) + low and low < 1 << width
  claim is_within(joined(high, low, width), high_width + width)
    and joined(high, low, width) >> width == high

  prove joined(high, low, width) >> width == high by bits

  shifts_add(joined(high, low, width), width, high_width)
}

pub proof fn joined_sorts(a: u64, x: u64, b: u64, y: u64, high_width: BitCount, width: BitCount) {
  require high_width + width < 64
  require is_within(a, high_width),
    is_within(b, high_width),
    is_within(x, width),
    is_within(y, width)
  claim (joined(a, x, width) < joined(b, y, width)) == (a < b or a == b and x < y)
  claim (joined(a, x, width) == joined(b, y, width)) == (a == b and x == y)
  claim is_within(joined(a, x, width), high_width + width)
  claim is_within(joined(b, y, width), high_width + width)
  claim joined(a, x, width) & ((u64(1) <<% width) -% 1) == x by bits

  joined_is_sum(a, x, high_width, width)
  joined_is_sum(b, y, high_width, width)
}

proof fn words_sort(packing: Packing, a: Vector, i: Int, b: Vector, j: Int) {
  require packing.fits(), packing.holds(a, i), packing.holds(b, j)
  claim (packing.word(a, i) < packing.word(b, j)) == goes_first(a, i, b, j)
  claim packing.index_in(packing.word(a, i)) == i

  (low, widths) = (packing.low, packing.widths)
  (a_x, a_y, a_z) =
    (distance_up(low[0], a[0]), distance_up(low[1], a[1]), distance_up(low[2], a[2]))
  (b_x, b_y, b_z) =
    (distance_up(low[0], b[0]), distance_up(low[1], b[1]), distance_up(low[2], b[2]))
  joined_sorts(a_x, a_y, b_x, b_y, widths[0], widths[1])
  (a_flat, b_flat) = (joined(a_x, a_y, widths[1]), joined(b_x, b_y, widths[1]))
  joined_sorts(a_flat, a_z, b_flat, b_z, widths[0] + widths[1], widths[2])
  joined_sorts(
    joined(a_flat, a_z, widths[2]),
    u64.wrap(i),
    joined(b_flat, b_z, widths[2]),
    u64.wrap(j),
    widths[0] + widths[1] + widths[2],
    packing.index_width,
  )
}

proof fn order_is_permutation(specks: [Vector], order: [Int]) {
  require is_standard_order(specks, order)
  claim is_permutation(order.map(index => specks[index]), specks)

  all = range_list(0, specks.size)
  pigeonhole_in_range(order, index => index, 0, specks.size)
  prove every index in order { all.has(index) } by { prove all[index] == index }
  prove every index in order + all { order.count_of(index) == 1 and all.count_of(index) == 1 }

  permutation_map(order, all, index => specks.get(index) else [0; 3])
  prove all.map(index => specks.get(index) else [0; 3]) == specks
  prove order.map(index => specks.get(index) else [0; 3]) == order.map(index => specks[index])
}
