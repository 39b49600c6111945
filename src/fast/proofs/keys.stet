// Why positions_where lists just the positions that pass, and why keys stand for positions.
part of keys

spec fn is_marked(marks: [u64], at: Int) -> Bool {
  0 <= at < 64 * marks.size and has_bit(marks[at / 64], at % 64)
}

// Whether these are the marked positions that are below a limit, in order.
spec fn lists_marks(found: [u32], marks: [u64], limit: Int) -> Bool {
  is_rising(found)
    and (every at in found { at < limit and is_marked(marks, at) })
    and (every at in 0..limit {
      if is_marked(marks, at) { found.has(u32.wrap(at)) }
    })
}

// Whether `left` is the mark without some of its lowest bits.
spec fn is_left_of(left: u64, mark: u64) -> Bool {
  every k in masks.first_set_bit(left)..64 { has_bit(left, k) == has_bit(mark, k) }
}

proof fn next_mark(found: [u32], marks: [u64], block: Int, left: u64) {
  require 0 <= block < marks.size <= 1 << 26, is_left_of(left, marks[block])
  require lists_marks(found, marks, 64 * block + masks.first_set_bit(left))

  spec rest = masks.clear_first_set_bit(left)
  claim is_left_of(rest, marks[block])
  claim (left.count_ones() == 0) == (left == 0)
  claim if left != 0 { rest.count_ones() == left.count_ones() - 1 }
  claim if left != 0 {
    lists_marks(
      found + [u32.wrap(64 * block + masks.first_set_bit(left))],
      marks,
      64 * block + masks.first_set_bit(rest),
    )
  }
}

pub proof fn offset_reads_back(vector: Vector) {
  require is_within(vector, bias - 1)
  claim displacement(offset_of(vector)) == vector and position(key_at(vector)) == vector
  claim key_at(vector) < 1 << 63
}

pub proof fn keys_sort_as_positions(a: Key, b: Key) {
  require is_key(a), is_key(b)
  claim a < 1 << 63 and (a < b) == space.comes_before(position(a), position(b))
}
