// Positions, and the standard order that frames are kept in.
part proofs/space

import sorted/numbers

// A position or a displacement, as x, y and z. In a flat recording, z is 0.
pub type Vector = [Int; 3]

// How many coordinates a recording gives for each speck.
pub type Axes = Int where 2 <= it <= 3

pub type BitCount = Int where 0 <= it <= 64

// The specks of one moment, in the standard order.
pub data Frame { axes: Axes, specks: List<Vector> }

pub inline fn per_axis<T: Plain>(f: fn(Int) -> T) -> [T; 3] { [f(0), f(1), f(2)] }

pub inline fn map_axes<T: Plain, U: Plain>(v: [T; 3], f: fn(T) -> U) -> [U; 3] {
  [f(v[0]), f(v[1]), f(v[2])]
}

// The standard order is by x, then y, then z.
pub fn comes_before(a: Vector, b: Vector) -> Bool { (a[0], a[1], a[2]) < (b[0], b[1], b[2]) }

// Sums and differences wrap, so any two positions have a difference that leads from one to the
// other.
pub fn plus(a: Vector, b: Vector) -> Vector { [a[0] +% b[0], a[1] +% b[1], a[2] +% b[2]] }

pub fn minus(a: Vector, b: Vector) -> Vector {
  claim plus(b, result) == a

  [a[0] -% b[0], a[1] -% b[1], a[2] -% b[2]]
}

pub fn length_squared(v: Vector) -> F64 {
  F64(v[0]) * F64(v[0]) + F64(v[1]) * F64(v[1]) + F64(v[2]) * F64(v[2])
}

// For estimates, where the end of Int's range will do for anything beyond it.
pub fn nearest_int(x: F64) -> Int { x.round().to_int_clamped(Int.min_value(), Int.max_value()) }

// The mean position, roughly.
pub fn center_of(specks: [Vector]) -> Vector {
  var total = [0.0; 3]
  for speck in specks {
    for axis in 0..3 { total[axis] += F64(speck[axis]) }
  }

  map_axes(total, sum => nearest_int(sum / F64(max(specks.size, 1))))
}

// Whether this speck of a frame isn't a duplicate of the one before it.
pub fn is_first_at_place(specks: [Vector], index: Int) -> Bool {
  index == 0 or specks[index - 1] != specks[index]
}

// How far it is from low up to high, which always fits in a u64, though not in an Int.
pub fn distance_up(low: Int, high: Int) -> u64 {
  claim if low <= high { result == high - low }

  u64.wrap(high -% low)
}

// The smallest box around some specks. Both corners are inside it.
pub data Bounds { low: Vector, high: Vector }

pub spec fn Bounds.has(self, speck: Vector) -> Bool {
  every axis in 0..3 { @low[axis] <= speck[axis] <= @high[axis] }
}

pub fn Bounds.around(specks: [Vector]) -> Bounds {
  claim every speck in specks { result.has(speck) }

  var low = specks.first() else [0; 3], high = low
  for speck in specks {
    low = per_axis(axis => min(low[axis], speck[axis]))
    high = per_axis(axis => max(high[axis], speck[axis]))
  }

  Bounds { low, high }
}

pub fn Bounds.extent(self, axis: Int) -> u64 {
  require 0 <= axis < 3

  distance_up(@low[axis], @high[axis])
}

// The bits that it takes to give a place in the box along one axis.
pub fn Bounds.width(self, axis: Int) -> BitCount {
  require 0 <= axis < 3

  @extent(axis).bit_width()
}

// Whether these are the indexes of all the specks, by position and then by index.
pub spec fn is_standard_order(specks: [Vector], order: [Int]) -> Bool {
  order.size == specks.size
    and (every index in order { 0 <= index < specks.size })
    and every j in 0..order.size {
      every i in 0..j {
        goes_first(specks[order[i]], order[i], specks[order[j]], order[j])
      }
    }
}

pub spec fn goes_first(a: Vector, a_index: Int, b: Vector, b_index: Int) -> Bool {
  if a[0] != b[0] { return a[0] < b[0] }
  if a[1] != b[1] { return a[1] < b[1] }
  if a[2] != b[2] { a[2] < b[2] } else { a_index < b_index }
}

// Returns the indexes of the specks in the standard order. Duplicates stay in their own order.
pub fn standard_order(specks: [Vector]) -> List<Int> {
  claim never panics
  claim is_standard_order(specks, result)

  bounds = Bounds.around(specks)
  packing = Packing {
    low: bounds.low,
    widths: [bounds.width(0), bounds.width(1), bounds.width(2)],
    index_width: u64(specks.size).bit_width(),
  }

  if not packing.fits() { return order_by_comparing(specks) }

  // Usually a speck and its index fit in one word, and words sort several times as fast.
  prove every index, speck in specks { packing.holds(speck, index) } by {
    fits_width(distance_up(bounds.low[1], speck[1]), bounds.extent(1))
    fits_width(distance_up(bounds.low[2], speck[2]), bounds.extent(2))
  }

  order_by_words(specks, packing)
}

fn order_by_comparing(specks: [Vector]) -> List<Int> {
  claim never panics
  claim is_standard_order(specks, result)

  var order = List.filled_by(specks.size, index => index)
  order.sort_with((a, b) => comes_before(specks[a], specks[b]))
  order
}

fn order_by_words(specks: [Vector], packing: Packing) -> List<Int> {
  proved require packing.fits() and every index, speck in specks { packing.holds(speck, index) }
  claim never panics
  claim is_standard_order(specks, result)

  var words = List.filled_by(specks.size, index => packing.word(specks[index], index))
  prove every i, a in specks {
    every j, b in specks {
      (words[i] < words[j]) == goes_first(a, i, b, j) and packing.index_in(words[i]) == i
    }
  } by {
    words_sort(packing, a, i, b, j)
  }

  spec unsorted = words
  prove every j in 0..words.size {
    every i in 0..j { words[i] != words[j] }
  }

  numbers.sort_u64s(edit words)
  prove every word in words {
    0 <= packing.index_in(word) < specks.size and unsorted[packing.index_in(word)] == word
  }

  prove every j in 0..words.size {
    every i in 0..j { words[i] < words[j] }
  }

  words.map(word => packing.index_in(word))
}

// How many bits of a word each coordinate takes, from the highest, and then the index.
data Packing { low: Vector, widths: [BitCount; 3], index_width: BitCount }

fn Packing.fits(self) -> Bool { @widths[0] + @widths[1] + @widths[2] + @index_width < 64 }

inline fn Packing.word(self, speck: Vector, index: Int) -> u64 {
  flat = joined(distance_up(@low[0], speck[0]), distance_up(@low[1], speck[1]), @widths[1])
  joined(joined(flat, distance_up(@low[2], speck[2]), @widths[2]), u64.wrap(index), @index_width)
}

inline fn Packing.index_in(self, word: u64) -> Int {
  Int.wrap(word & ((u64(1) <<% (@index_width & 63)) -% 1))
}

// Puts a number of this width below another.
pub inline fn joined(high: u64, low: u64, width: BitCount) -> u64 { (high <<% (width & 63)) | low }

pub fn in_standard_order(specks: [Vector]) -> List<Vector> {
  claim is_permutation(result, specks)
  claim every j, speck in result {
    every i in 0..j { not comes_before(speck, result[i]) }
  }

  order = standard_order(specks)
  proof order_is_permutation(specks, order)
  order.map(index => specks[index])
}
