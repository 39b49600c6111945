// Writes the lists of a frame from keys, in runs that are made on separate cores and then joined.
// lists.stet describes their codes.
part proofs/encoding

import leb128
import sorted/numbers
import /src/codes { Width, Writer }
import /src/delta { Tariff }
import /src/lists { VectorCode }
import /src/space { Axes }
import ./decoding { Bookmark, Layout }
import ./keys { Key, Offset }
import ./winds

// Up to 56 bits, above a byte that has their count.
type Code = u64
const max_code_bits = 56

// No order above this suits an error that fits.
const max_order = 10

// Stands in for an error that can't be written.
const unfit: Offset = keys.zero

inline fn code_of(bits: u64, length: u64) -> Code {
  claim if length < 256 { length_of(result) == length }

  (bits <<% 8) | length
}

spec fn length_of(code: Code) -> Int { Int(code & 0xff) }

// Bits in the order of codes.stet. The last byte is padded with zeros.
pub type Bits { pub readonly bytes: List<u8>, pub readonly count: Size }

pub fn Bits.new() -> Bits { Bits { bytes: [], count: 0 } }

pub fn Bits.written(write: fn(edit Writer)) -> Bits {
  var writer = Writer()
  write(edit writer)
  Bits { count: writer.bit_count(), bytes: writer.finish() }
}

pub fn Bits.finish(take self) -> List<u8> { take @bytes }

simd fn Bits.add_codes(edit self, all: [Code]) {
  claim @count == old @count + all.sum(length_of)

  var at = @count / 8, pending = u64(@count % 8)
  @bytes.grow_to(at + max_code_bits / 8 * all.size + 8, 0)
  edit out = @bytes[..]
  var word = u64(out[at])
  for done, code in all {
    invariant 8 * at + pending == old @count + all[..done].sum(length_of)

    word |= (code >> 8) <<% Int(pending)
    out.store_le64(at, word)
    pending += code & 0xff
    at += Int(pending >> 3)
    word >>= Int(pending & 56)
    pending &= 7
  }

  @count = 8 * at + Int(pending)
  @bytes.truncate(@count.ceil_div(8))
}

pub simd fn Bits.append(edit self, more: Bits) {
  claim @count == old @count + more.count

  (start, shift) = (@count / 8, @count % 8)
  @count += more.count
  if shift == 0 or more.count == 0 { return @bytes.extend(more.bytes) }
  from = more.bytes[..]
  @bytes[start] |= from[0] <<% shift
  @bytes.grow_by(from.size, 0)
  edit out = @bytes[start + 1..start + 1 + from.size]
  for at in 1..from.size {
    out[at - 1] = (from[at - 1] >> (8 - shift)) | (from[at] <<% shift)
  }

  out[from.size - 1] = from[from.size - 1] >> (8 - shift)
  @bytes.truncate(@count.ceil_div(8))
}

// A run of departures or arrivals. Its bits lack the first gap, which depends on the run before.
pub data CellRun { size: Size = 0, first_cell: Size = 0, last_cell: Size = 0, bits: Bits = Bits() }

// Takes cells and places, each joined as one number, in the order of the cells.
pub simd fn CellRun.of(items: [u64], place_bits: Width) -> CellRun {
  // With its first gap, a run is as long as the general code's.
  spec cells = items.map(item => Int.wrap(item >> place_bits))
  claim if items.size > 0 and cells.all(cell => cell >= 0) {
    result.first_cell == cells[0]
      and result.last_cell == cells[items.size - 1]
      and result.bits.count == lists.gaps_length(cells[0], cells[1..]) + items.size * place_bits
  }

  first_cell = (items.first() else return CellRun {}) >> place_bits
  var all = List<Code>(), cell = first_cell
  all.reserve(items.size + 1)
  add_long_code(edit all, items[0], place_bits)
  for done, item in items[1..] {
    invariant cell == items[done] >> place_bits
    invariant if cells.all(each => each >= 0) {
      all.sum(length_of)
        == lists.gaps_length(cells[0], cells[1..][..done]) + (done + 1) * place_bits
    }

    gap = (item >> place_bits) - cell + 1
    cell = item >> place_bits
    width = gap.bit_width() - 1
    if 2 * width + 1 + place_bits <= max_code_bits {
      tail = codes.low_part(gap, width) | (codes.low_part(item, place_bits) <<% width)
      all.push(code_of(((tail <<% 1) | 1) <<% width, u64(2 * width + 1 + place_bits)))
    } else {
      add_long_code(edit all, u64(1) << width, width + 1)
      add_long_code(edit all, gap, width)
      add_long_code(edit all, item, place_bits)
    }
  }

  var bits = Bits()
  bits.add_codes(all)
  CellRun { size: items.size, first_cell: Int(first_cell), last_cell: Int(cell), bits }
}

fn add_long_code(edit all: List<Code>, value: u64, width: Width) {
  claim all.sum(length_of) == (old all).sum(length_of) + width

  bits = codes.low_part(value, width)
  all.push(code_of(bits & 0xffff_ffff, u64(min(width, 32))))
  all.push(code_of(bits >> 32, u64(max(width - 32, 0))))
}

// Adds a run to the list that has got to the bookmark, and returns where it gets to.
pub fn Bits.add_run(edit self, run: CellRun, last: Bookmark) -> Bookmark {
  claim if run.size > 0 {
    @count == old @count + codes.gamma_length(run.first_cell - last.cell) + run.bits.count
      and result.cell == run.last_cell
  }

  if run.size == 0 { return last }
  @append(Bits.written((edit writer) => writer.gamma(u64(run.first_cell - last.cell))))
  @append(run.bits)
  Bookmark { position: @count, cell: run.last_cell }
}

// Returns the run for some arrivals, and the order that they have in it.
pub simd fn arrival_run(arrivals: [Key], layout: Layout) -> (CellRun, List<u32>) {
  (axes, shifts, corner) = (layout.code.axes, layout.shifts(), layout.corner())
  items = arrivals.map(key => {
    var item = u64(0)
    for axis in 0..3 {
      along = u64(keys.field(key -% corner, axis))
      item |= (along >> axes[axis].place_bits) <<% shifts[axis].cell
      item |= codes.low_part(along, axes[axis].place_bits) <<% shifts[axis].place
    }

    item
  })

  order = order_of_cells(items, layout.all_place_bits())
  (CellRun.of(order.map(at => items[at]), layout.all_place_bits()), order)
}

// Usually a cell and an index fit in 32 bits, and those sort several times as fast.
inline fn order_of_cells(items: [u64], place_bits: Width) -> List<u32> {
  var order = List.filled_by(items.size, at => u32.wrap(at))
  low = (items.min() else return order) >> place_bits
  index_bits = u64(items.size).bit_width()
  if (((items.max() else 0) >> place_bits) - low).bit_width() + index_bits >= 32 {
    order.sort_by_int(at => Int(items[at] >> place_bits))
    return order
  }

  for at, item in items {
    order[at] |= u32.wrap((item >> place_bits) -% low) <<% index_bits
  }

  numbers.sort_u32s(edit order)
  for edit entry in order { entry &= (u32(1) << index_bits) - 1 }
  order
}

// Folds one component of an error, which is in the low bits as a key's field.
inline fn folded(field: u32) -> u32 {
  claim result == leb128.zigzag(
    Int(field & ((1 << keys.field_bits) - 1)) - (1 << (keys.field_bits - 1))
  ) by bits

  value = i32.wrap((field ^ (1 << (keys.field_bits - 1))) <<% (32 - keys.field_bits))
    >> (32 - keys.field_bits)
  u32.wrap((value <<% 1) ^ (value >> 31))
}

// Returns the code in which these errors take the fewest bits, give or take a fluke.
pub simd fn error_code(errors: [Offset], axes: Axes) -> VectorCode {
  var orders: [Width; 3] = [0; 3]
  for axis in 0..axes {
    column =
      errors.map(error => min(folded(u32(keys.field(error +% keys.zero, axis))), codes.max_short))
    var fewest = Int.max_value()
    for order in 0..=max_order {
      bits = column.sum(number => Int(codes.short_signed(number, order).1))
      if bits >= fewest { break }
      (orders[axis], fewest) = (order, bits)
    }
  }

  VectorCode { axes, orders }
}

// Writes the errors of the matches that pay and fit, and returns the indexes of all the other
// specks. `aims` and `rests` are from Winds.aim, and a speck with no match has a target that's out
// of range.
pub simd fn Bits.add_errors(
  edit self,
  aims: [Key],
  rests: [Offset],
  targets: [u32],
  frame: [Key],
  tariff: Tariff,
) -> List<u32> {
  require rests.size == aims.size, targets.size == aims.size
  require tariff.error.orders.all(order => order <= max_order), aims.size < 1 << 32

  // No match is written unless it pays.
  claim every source, target in targets {
    result.has(u32.wrap(source))
      or target < frame.size and tariff.pays(keys.displacement(frame[target] -% aims[source]))
  }

  // Each match that's worth it is written, in just as many bits as its price.
  spec costs = range_list(0, aims.size).map(
    at => cost_of(
      error_of(aims[at], rests[at], targets[at], frame),
      tariff.error,
      longest_code(tariff),
    )
  )
  claim keys.is_rising(result)
    and every source in result { source < aims.size and costs[source] == 0 }
  claim @count == old @count + costs.sum()

  if frame.is_empty() { return List.filled_by(aims.size, source => u32(source)) }
  longest = longest_code(tariff)
  var departures = List<u32>(), all = List<Code>()
  var first = 0
  while first < aims.size {
    invariant 0 <= first <= aims.size and all.size % 16 == 0
    invariant keys.is_rising(departures)
    invariant every source in departures { source < first and costs[source] == 0 }
    invariant every source in 0..first { costs[source] > 0 or departures.has(u32.wrap(source)) }
    invariant @count == old @count + costs[..first].sum()

    end = min(first + 1024, aims.size)
    all.grow_to((end - first).round_up(16), 0)
    find_errors(
      aims[first..end],
      rests[first..end],
      targets[first..end],
      frame,
      edit all[..end - first],
    )
    code_errors(edit all, tariff.error, longest)
    written = all[..end - first]
    prove every at, code in written {
      length_of(code) == costs[first + at] and (code == 0) == (costs[first + at] == 0)
    }

    prove written.map(length_of) == costs[first..end]
    @add_codes(written)
    left = keys.positions_where(written.size, at => written[at] == 0)
    added = left.map(at => u32.wrap(first) +% at)
    prove every at, number in added { number == first + left[at] }
    prove every source in first..end { costs[source] > 0 or added.has(u32.wrap(source)) } by {
      prove costs[source] > 0 or written[source - first] == 0
      prove costs[source] > 0 or left.has(u32.wrap(source - first))
    }

    departures.append(added)
    first = end
  }

  departures
}

fn longest_code(tariff: Tariff) -> Int {
  min(tariff.departure.price() + tariff.arrival.price() - 1, max_code_bits)
}

spec fn is_small(error: Offset) -> Bool { keys.excess(error, keys.diagonal(winds.max_error)) == 0 }

spec fn error_of(aim: Key, rest: Offset, target: u32, frame: [Key]) -> Offset {
  if target >= frame.size { return unfit }
  error = frame[target] -% aim
  if is_small(error) and winds.is_tame(winds.landed(rest, error)) { error } else { unfit }
}

// The bits that are written for an error, which are none if it's left out.
spec fn cost_of(error: Offset, code: VectorCode, longest: Int) -> Int {
  price = code.price(keys.displacement(error))
  if error != unfit and price <= longest { price } else { 0 }
}

spec fn is_coded(written: Code, error: Offset, code: VectorCode, longest: Int) -> Bool {
  if error == unfit or is_small(error) {
    length_of(written) == cost_of(error, code, longest)
      and (written == 0) == (length_of(written) == 0)
  }
}

simd fn find_errors(
  aims: [Key],
  rests: [Offset],
  targets: [u32],
  frame: [Key],
  edit errors: [Offset],
) {
  require rests.size == aims.size, targets.size == aims.size, errors.size == aims.size
  require not frame.is_empty()
  claim every at, error in errors { error == error_of(aims[at], rests[at], targets[at], frame) }

  for at, target in targets { errors[at] = frame[min(Int(target), frame.size - 1)] }
  for at, target in targets {
    error = errors[at] -% aims[at]
    excess = keys.excess(winds.landed(rests[at], error), keys.diagonal(winds.max_slip))
      | keys.excess(error, keys.diagonal(winds.max_error))
    errors[at] = if (excess == 0) & (Int(target) < frame.size) { error } else { unfit }
  }
}

simd fn code_errors(edit errors: [u64], code: VectorCode, longest: Int) {
  require code.orders.all(order => order <= max_order)
  proved require errors.size % 16 == 0, longest <= max_code_bits
  claim every at, written in errors { is_coded(written, (old errors)[at], code, longest) }

  for first in 0..errors.size / 16 {
    invariant every at in 16 * first..errors.size { errors[at] == (old errors)[at] }

    var row = [u64(0); 16]
    for k in 0..16 { row[k] = errors[16 * first + k] }
    code_row(edit row, code, longest)
    for k in 0..16 { errors[16 * first + k] = row[k] }
  }
}

// Replaces 16 errors with their codes. One that's unfit, or whose code is too long, gets an empty
// one.
inline fn code_row(edit row: [u64; 16], code: VectorCode, longest: Int) {
  require code.orders.all(order => order <= max_order)
  proved require longest <= max_code_bits, every axis in 0..3 { code.orders[axis] <= max_order }
  claim every k in 0..16 { is_coded(row[k], (old row)[k], code, longest) }

  (x, y, z) = (axis_codes(row, 0, code), axis_codes(row, 1, code), axis_codes(row, 2, code))
  var through_y = [u32(0); 16], lengths = [u32(0); 16], written = [Code(0); 16]
  for k in 0..16 {
    invariant every done in 0..k { lengths[done] == lanes_length(row[done], code) }

    through_y[k] = y.lengths[k] +% x.lengths[k]
    lengths[k] = z.lengths[k] +% through_y[k]
  }

  for k in 0..16 {
    joined = u64(x.bits[k])
      | (u64(y.bits[k]) <<% Int(x.lengths[k] & 63))
      | (u64(z.bits[k]) <<% Int(through_y[k] & 63))
    is_kept = (Int(lengths[k]) <= longest) & (row[k] != unfit)
    written[k] = if is_kept { code_of(joined, lengths[k]) } else { 0 }
    proof kept_code_is_right(row[k], joined, code, longest)
  }

  row = written
}

data AxisCodes { bits: [u32; 16] = [0; 16], lengths: [u32; 16] = [0; 16] }

inline fn axis_codes(row: [Offset; 16], axis: keys.Axis, code: VectorCode) -> AxisCodes {
  require code.orders[axis] <= max_order
  claim every k in 0..16 { result.lengths[k] == lane_length(row[k], axis, code) }

  var numbers = [u32(0); 16], found = AxisCodes {}
  for k in 0..16 {
    invariant every done in 0..k { numbers[done] == lane_of(row[done], axis) }

    numbers[k] = lane_of(row[k], axis)
  }

  mask = if axis < code.axes { u32.max_value() } else { 0 }
  for k in 0..16 {
    invariant every done in 0..k { found.lengths[done] == lane_length(row[done], axis, code) }

    (bits, length) = codes.short_signed(folded(numbers[k]), code.orders[axis])
    (found.bits[k], found.lengths[k]) = (bits & mask, length & mask)
  }

  found
}

inline fn lane_of(error: Offset, axis: keys.Axis) -> u32 {
  u32.wrap((error +% keys.zero) >> ((2 - axis) * keys.field_bits))
}
