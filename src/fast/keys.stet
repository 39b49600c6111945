// A speck in one word, which is how the modules in this folder hold it. They take any frame whose
// coordinates have up to six digits, and leave the rest to the general code in src/.
part proofs/keys

import masks
import /src/space { Axes, Frame, Vector }

// Each coordinate plus 2^20, in 21 bits, with x highest. So keys sort in the standard order.
pub type Key = u64

// A difference of two keys, modulo 2^64. One sum moves all three coordinates.
pub type Offset = u64

pub type Axis = Int where 0 <= it < 3

pub const max_coordinate = 999_999
pub const field_bits = 21
pub const max_reach = 1 << 19
const max_field = (1 << field_bits) - 1
const bias = 1 << (field_bits - 1)

// The key of (0, 0, 0), which is also the top bit of each field.
pub const zero: Key = diagonal(bias)

// The specks of one moment, in the standard order.
pub type KeyFrame { pub readonly axes: Axes, pub readonly keys: List<Key> }
  claim are_in_order(@keys)

pub spec fn are_in_order(keys: [Key]) -> Bool {
  every j, key in keys {
    is_key(key) and every i in 0..j { keys[i] <= key }
  }
}

// A run of specks, which one core works on.
pub data Strip { keys: List<Key> = [], slips: List<Offset> = [] }

pub data Speck { key: Key, slip: Offset }

pub spec fn Strip.specks(self) -> [Speck] {
  range_list(0, min(@keys.size, @slips.size)).map(at => Speck { key: @keys[at], slip: @slips[at] })
}

pub inline fn offset(x: Int, y: Int, z: Int) -> Offset {
  (u64.wrap(x) <<% (2 * field_bits)) +% (u64.wrap(y) <<% field_bits) +% u64.wrap(z)
}

pub inline fn diagonal(length: Int) -> Offset { offset(length, length, length) }

// A coordinate plus the bias, which is never negative.
pub inline fn field(key: Key, axis: Axis) -> Int {
  Int((key >> ((2 - axis) * field_bits)) & ((1 << field_bits) - 1))
}

pub inline fn coordinate(key: Key, axis: Axis) -> Int { field(key, axis) - bias }

pub inline fn component(by: Offset, axis: Axis) -> Int { coordinate(by +% zero, axis) }

pub inline fn position(key: Key) -> Vector { space.per_axis(axis => coordinate(key, axis)) }

pub inline fn displacement(by: Offset) -> Vector { position(by +% zero) }

// Returns none if a coordinate is longer than the limit.
pub inline fn offset_within(vector: Vector, limit: Int) -> Offset? {
  require 0 <= limit < bias

  [x, y, z] = vector
  if -limit <= min(x, min(y, z)) and max(x, max(y, z)) <= limit { offset(x, y, z) } else { none }
}

pub spec fn offset_of(by: Vector) -> Offset { offset(by[0], by[1], by[2]) }

pub spec fn is_within(vector: Vector, limit: Int) -> Bool {
  -limit <= vector[0] <= limit and -limit <= vector[1] <= limit and -limit <= vector[2] <= limit
}

// Whether this word is the key of a speck.
pub spec fn is_key(key: Key) -> Bool {
  is_within(position(key), max_coordinate) and key == key_at(position(key))
}

// Whether this word is the offset of a vector that's no longer than the limit along any axis.
pub spec fn is_offset(by: Offset, limit: Int) -> Bool {
  is_within(displacement(by), limit) and by == offset_of(displacement(by))
}

// For a place that's known to be in range.
pub inline fn key_at(place: Vector) -> Key { zero +% offset(place[0], place[1], place[2]) }

pub inline fn key_of(speck: Vector) -> Key? {
  claim (result is not none) == is_within(speck, max_coordinate)
  claim if result is some(key) { is_key(key) and position(key) == speck }

  proof if is_within(speck, max_coordinate) { offset_reads_back(speck) }
  zero +% try offset_within(speck, max_coordinate)
}

pub inline fn is_in_range(key: Key) -> Bool {
  [x, y, z] = position(key)
  (x.abs() <= max_coordinate) & (y.abs() <= max_coordinate) & (z.abs() <= max_coordinate)
}

// This is zero if the offset is within `reach`, a diagonal under max_reach, along every axis. A
// field that goes below zero in either sum sets its top bit.
pub inline fn excess(by: Offset, reach: Offset) -> u64 { ((reach +% by) | (reach -% by)) & zero }

// A bit for each of 16 keys that's within reach of the center.
pub inline fn near_x16(others: [Key], center: Key, reach: Int) -> u16 {
  require others.size == 16

  masks.bitmask_x16(k => excess(others[k] -% center, diagonal(reach)) == 0)
}

pub inline fn apart(a: Key, b: Key, axis: Axis) -> Int { (field(a, axis) - field(b, axis)).abs() }

// Along the axis where it's greatest.
pub inline fn distance(a: Key, b: Key) -> Int {
  max(apart(a, b, 0), max(apart(a, b, 1), apart(a, b, 2)))
}

// The lowest and highest corners of the box around some keys.
pub inline fn corners_of<T: Plain>(items: [T], key: fn(T) -> Key) -> (Key, Key) {
  claim every item in items { is_between(result.0, key(item), result.1) }
  claim items.is_empty() or result.0 < 1 << 63

  var low = [u32(max_field); 3], high = [u32(0); 3]
  for at, item in items {
    invariant every axis in 0..3 { low[axis] <= max_field and high[axis] <= max_field }
    invariant every done in items[..at] {
      every axis in 0..3 { low[axis] <= field(key(done), axis) <= high[axis] }
    }

    for axis in 0..3 {
      low[axis] = min(low[axis], u32(field(key(item), axis)))
      high[axis] = max(high[axis], u32(field(key(item), axis)))
    }
  }

  (offset(low[0], low[1], low[2]), offset(high[0], high[1], high[2]))
}

pub spec fn is_between(low: Key, key: Key, high: Key) -> Bool {
  field(low, 0) <= field(key, 0) <= field(high, 0)
    and field(low, 1) <= field(key, 1) <= field(high, 1)
    and field(low, 2) <= field(key, 2) <= field(high, 2)
}

pub fn Strip.reuse(edit self, size: Size) {
  claim @keys.size == size and @slips.size == size

  reuse(edit @keys, size, 0)
  reuse(edit @slips, size, 0)
}

pub fn keys_of(specks: [Vector]) -> List<Key>? {
  claim if result is some(found) {
    found.size == specks.size
      and every at, key in found { is_key(key) and position(key) == specks[at] }
  }

  var keys = List<Key>()
  for speck in specks { keys.push(try key_of(speck)) }
  keys
}

pub fn KeyFrame.new(axes: Axes, take keys: List<Key>) -> KeyFrame {
  proved require are_in_order(keys)
  claim result.axes == axes and result.keys == keys

  KeyFrame { axes, keys }
}

pub fn KeyFrame.into_keys(take self) -> List<Key> { take @keys }

pub fn KeyFrame.widened(self) -> Frame { Frame { axes: @axes, specks: @keys.map(position) } }

// The numbers below the count that pass a test, which is made on 64 at a time.
pub inline fn positions_where(count: Size, test: fn(Size) -> Bool) -> List<u32> {
  require count < 1 << 32
  claim is_rising(result)
  claim every at in result { at < count and test(at) }
  claim every at in 0..count {
    if test(at) { result.has(u32(at)) }
  }

  var marks = List.filled_by(count / 64, block => masks.bitmask_x64(k => test(64 * block + k)))
  var last = u64(0)
  for at in count / 64 * 64..count {
    invariant every k in 0..64 {
      has_bit(last, k) == (count / 64 * 64 + k < at and test(count / 64 * 64 + k))
    }

    proof set_bit_if(last, at % 64, test(at))
    last |= if test(at) { u64(1) <<% (at % 64) } else { 0 }
  }

  marks.push(last)
  prove every at in 0..64 * marks.size { is_marked(marks, at) == (at < count and test(at)) }
  marked_positions(marks)
}

pub spec fn is_rising(numbers: [u32]) -> Bool {
  every j in 0..numbers.size {
    every i in 0..j { numbers[i] < numbers[j] }
  }
}

inline fn marked_positions(marks: [u64]) -> List<u32> {
  proved require marks.size <= 1 << 26
  claim lists_marks(result, marks, 64 * marks.size)
  claim never panics

  // Storing a few too many is quicker than a loop whose length can't be predicted.
  var found = List.filled(marks.sum(mark => mark.count_ones()) + 8, u32(0)), size = 0
  for block, mark in marks {
    invariant size == marks[..block].sum(each => each.count_ones())
    invariant found.size == marks.sum(each => each.count_ones()) + 8
    invariant 0 <= size <= found.size and lists_marks(found[..size], marks, 64 * block)

    var left = mark, at = size
    size += mark.count_ones()
    prove size + 8 <= found.size
    loop {
      invariant found.size == marks.sum(each => each.count_ones()) + 8
      invariant 0 <= at == size - left.count_ones() and is_left_of(left, mark)
      invariant lists_marks(found[..at], marks, 64 * block + masks.first_set_bit(left))

      for k in 0..8 {
        invariant found.size == marks.sum(each => each.count_ones()) + 8
        invariant min(at + k, size) == size - left.count_ones() and is_left_of(left, mark)
        invariant lists_marks(
          found[..min(at + k, size)],
          marks,
          64 * block + masks.first_set_bit(left),
        )

        spec before = found[..min(at + k, size)]
        proof next_mark(before, marks, block, left)
        found[at + k] = u32.wrap(64 * block + masks.first_set_bit(left))
        prove found[..min(at + k + 1, size)]
          == if left == 0 { before } else { before + [found[at + k]] }
        left = masks.clear_first_set_bit(left)
      }

      at += 8
      if left == 0 { break }
    }
  }

  found.truncate(size)
  found
}

// Work is split by its size alone, so that a recording packs the same on any number of cores.
pub fn share_count(specks: Size) -> Int {
  claim 1 <= result <= 16

  (specks / 2048).clamp(1, 16)
}

// Gives a list that's used for one frame after another its new size. It's left with stale items,
// since its user is about to set them all. The allocator is slow to reuse large blocks whose sizes
// vary, so keeping the list takes half the memory.
pub fn reuse<T: Plain>(edit list: List<T>, size: Size, filler: T) {
  claim list.size == size

  if list.is_empty() { list.reserve(size + size / 4) }
  list.truncate(size)
  list.grow_to(size, filler)
}

// Leaves one of the used buffers for each need, with the fullest where the need is greatest. If
// each kept its place, a crowd that passed through the strips would leave them all as large as
// itself.
pub fn hand_down<T: Copy>(edit buffers: List<T>, empty: T, held: fn(T) -> Size, needs: [Size]) {
  from empty

  claim buffers.size == needs.size

  var used = buffers.take()
  used.sort_by_int(buffer => held(buffer))
  buffers.grow_to(needs.size, empty)
  for share in reverse needs.sorted_indexes((a, b) => a < b) {
    buffers[share] = used.pop() else return
  }
}

// Where the needs aren't known in time for that, a list that has held a crowd is freed instead.
pub fn free_if_crowded<T: Plain>(edit list: List<T>, even_share: Size) {
  if list.size > 2 * even_share { list = [] }
}
