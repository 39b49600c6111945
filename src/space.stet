// Positions, and the standard order that frames are kept in.
import sorted/numbers

// A position or a displacement, as x, y and z. In a flat recording, z is 0.
pub type Vector = [Int; 3]

// How many coordinates a recording gives for each speck.
pub type Axes = Int where 2 <= it <= 3

pub type BitCount = Int where 0 <= it <= 64

// The specks of one moment, in the standard order.
pub data Frame { axes: Axes, specks: List<Vector> }

pub inline fn per_axis<T: Plain>(f: fn(Int) -> T) -> [T; 3] { [f(0), f(1), f(2)] }

pub inline fn map_axes<T: Plain, U: Plain>(v: [T; 3], f: fn(T) -> U) -> [U; 3] {
  [f(v[0]), f(v[1]), f(v[2])]
}

// The standard order is by x, then y, then z.
pub fn comes_before(a: Vector, b: Vector) -> Bool { (a[0], a[1], a[2]) < (b[0], b[1], b[2]) }

// Sums and differences wrap, so any two positions have a difference that leads from one to the
// other.
pub fn plus(a: Vector, b: Vector) -> Vector { [a[0] +% b[0], a[1] +% b[1], a[2] +% b[2]] }

pub fn minus(a: Vector, b: Vector) -> Vector {
  claim plus(b, result) == a

  [a[0] -% b[0], a[1] -% b[1], a[2] -% b[2]]
}

pub fn length_squared(v: Vector) -> F64 {
  F64(v[0]) * F64(v[0]) + F64(v[1]) * F64(v[1]) + F64(v[2]) * F64(v[2])
}

// For estimates, where the end of Int's range will do for anything beyond it.
pub fn nearest_int(x: F64) -> Int { x.round().to_int_clamped(Int.min_value(), Int.max_value()) }

// The mean position, roughly.
pub fn center_of(specks: [Vector]) -> Vector {
  var total = [0.0; 3]
  for speck in specks {
    for axis in 0..3 { total[axis] += F64(speck[axis]) }
  }

  map_axes(total, sum => nearest_int(sum / F64(max(specks.size, 1))))
}

// Whether this speck of a frame isn't a duplicate of the one before it.
pub fn is_first_at_place(specks: [Vector], index: Int) -> Bool {
  index == 0 or specks[index - 1] != specks[index]
}

// How far it is from low up to high, which always fits in a u64, though not in an Int.
pub fn distance_up(low: Int, high: Int) -> u64 {
  claim if low <= high { result == high - low }

  u64.wrap(high -% low)
}

// The smallest box around some specks. Both corners are inside it.
pub data Bounds { low: Vector, high: Vector }

pub fn Bounds.around(specks: [Vector]) -> Bounds {
  var low = specks.first() else [0; 3], high = low
  for speck in specks {
    for axis in 0..3 {
      low[axis] = min(low[axis], speck[axis])
      high[axis] = max(high[axis], speck[axis])
    }
  }

  Bounds { low, high }
}

pub fn Bounds.extent(self, axis: Int) -> u64 {
  require 0 <= axis < 3

  distance_up(@low[axis], @high[axis])
}

// The bits that it takes to give a place in the box along one axis.
pub fn Bounds.width(self, axis: Int) -> BitCount {
  require 0 <= axis < 3

  @extent(axis).bit_width()
}

// Returns the indexes of the specks in the standard order. Duplicates stay in their own order.
pub fn standard_order(specks: [Vector]) -> List<Int> {
  bounds = Bounds.around(specks)
  widths = [bounds.width(0), bounds.width(1), bounds.width(2)]
  index_width = u64(specks.size).bit_width()
  if widths.sum() + index_width >= 64 {
    var order = List.filled_by(specks.size, index => index)
    order.sort_with((a, b) => comes_before(specks[a], specks[b]))
    return order
  }

  // Usually a speck and its index fit in one word, and words sort several times as fast.
  var keys = List.filled_by(specks.size, index => {
    var key = u64(0)
    for axis in 0..3 {
      key = (key <<% widths[axis]) | distance_up(bounds.low[axis], specks[index][axis])
    }

    (key <<% index_width) | u64(index)
  })

  numbers.sort_u64s(edit keys)
  keys.map(key => Int(key & ((u64(1) << index_width) - 1)))
}

pub fn in_standard_order(specks: [Vector]) -> List<Vector> {
  standard_order(specks).map(index => specks[index])
}
