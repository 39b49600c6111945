// Writes the lists of a frame from keys, in runs that are made on separate cores and then joined.
// lists.stet describes their codes.
import sorted/numbers
import /src/codes { Width, Writer }
import /src/delta { Tariff }
import /src/lists { VectorCode }
import /src/space { Axes }
import ./decoding { Bookmark, Layout }
import ./keys { Key, Offset }
import ./winds

// Up to 56 bits, above a byte that has their count.
type Code = u64
const max_code_bits = 56

// No order above this suits an error that fits.
const max_order = 10

// Stands in for an error that can't be written.
const unfit: Offset = keys.zero

inline fn code_of(bits: u64, length: u64) -> Code { (bits <<% 8) | length }

// Bits in the order of codes.stet. The last byte is padded with zeros.
pub type Bits { pub readonly bytes: List<u8>, pub readonly count: Size }

pub fn Bits.new() -> Bits { Bits { bytes: [], count: 0 } }

pub fn Bits.written(write: fn(edit Writer)) -> Bits {
  var writer = Writer()
  write(edit writer)
  Bits { count: writer.bit_count(), bytes: writer.finish() }
}

pub fn Bits.finish(take self) -> List<u8> { take @bytes }

simd fn Bits.add_codes(edit self, all: [Code]) {
  var at = @count / 8, pending = u64(@count % 8)
  @bytes.grow_to(at + max_code_bits / 8 * all.size + 8, 0)
  edit out = @bytes[..]
  var word = u64(out[at])
  for code in all {
    word |= (code >> 8) <<% Int(pending)
    out.store_le64(at, word)
    pending += code & 0xff
    at += Int(pending >> 3)
    word >>= Int(pending & 56)
    pending &= 7
  }

  @count = 8 * at + Int(pending)
  @bytes.truncate(@count.ceil_div(8))
}

pub simd fn Bits.append(edit self, more: Bits) {
  (start, shift) = (@count / 8, @count % 8)
  @count += more.count
  if shift == 0 or more.count == 0 { return @bytes.extend(more.bytes) }
  from = more.bytes[..]
  @bytes[start] |= from[0] <<% shift
  @bytes.grow_by(from.size, 0)
  edit out = @bytes[start + 1..start + 1 + from.size]
  for at in 1..from.size {
    out[at - 1] = (from[at - 1] >> (8 - shift)) | (from[at] <<% shift)
  }

  out[from.size - 1] = from[from.size - 1] >> (8 - shift)
  @bytes.truncate(@count.ceil_div(8))
}

// A run of departures or arrivals. Its bits lack the first gap, which depends on the run before.
pub data CellRun { size: Size = 0, first_cell: Size = 0, last_cell: Size = 0, bits: Bits = Bits() }

// Takes cells and places, each joined as one number, in the order of the cells.
pub simd fn CellRun.of(items: [u64], place_bits: Width) -> CellRun {
  first_cell = (items.first() else return CellRun {}) >> place_bits
  var all = List<Code>(), cell = first_cell
  all.reserve(items.size + 1)
  add_long_code(edit all, items[0], place_bits)
  for item in items[1..] {
    gap = (item >> place_bits) - cell + 1
    cell = item >> place_bits
    width = gap.bit_width() - 1
    if 2 * width + 1 + place_bits <= max_code_bits {
      tail = codes.low_part(gap, width) | (codes.low_part(item, place_bits) <<% width)
      all.push(code_of(((tail <<% 1) | 1) <<% width, u64(2 * width + 1 + place_bits)))
    } else {
      add_long_code(edit all, u64(1) << width, width + 1)
      add_long_code(edit all, gap, width)
      add_long_code(edit all, item, place_bits)
    }
  }

  var bits = Bits()
  bits.add_codes(all)
  CellRun { size: items.size, first_cell: Int(first_cell), last_cell: Int(cell), bits }
}

fn add_long_code(edit all: List<Code>, value: u64, width: Width) {
  bits = codes.low_part(value, width)
  all.push(code_of(bits & 0xffff_ffff, u64(min(width, 32))))
  all.push(code_of(bits >> 32, u64(max(width - 32, 0))))
}

// Adds a run to the list that has got to the bookmark, and returns where it gets to.
pub fn Bits.add_run(edit self, run: CellRun, last: Bookmark) -> Bookmark {
  if run.size == 0 { return last }
  @append(Bits.written((edit writer) => writer.gamma(u64(run.first_cell - last.cell))))
  @append(run.bits)
  Bookmark { position: @count, cell: run.last_cell }
}

// Returns the run for some arrivals, and the order that they have in it.
pub simd fn arrival_run(arrivals: [Key], layout: Layout) -> (CellRun, List<u32>) {
  corner = keys.zero +% keys.offset(layout.origin[0], layout.origin[1], layout.origin[2])
  Layout { place_bits, place_shifts, cell_shifts, .. } = layout
  place_masks = space.per_axis(axis => codes.low_part(u64.max_value(), place_bits[axis]))
  items = arrivals.map(key => {
    var item = u64(0)
    for axis in 0..3 {
      along = u64(keys.field(key -% corner, axis))
      item |= (along >> place_bits[axis]) <<% cell_shifts[axis]
      item |= (along & place_masks[axis]) <<% place_shifts[axis]
    }

    item
  })

  order = order_of_cells(items, layout.all_place_bits())
  (CellRun.of(order.map(at => items[at]), layout.all_place_bits()), order)
}

// Usually a cell and an index fit in 32 bits, and those sort several times as fast.
inline fn order_of_cells(items: [u64], place_bits: Width) -> List<u32> {
  var order = List.filled_by(items.size, at => u32.wrap(at))
  low = (items.min() else return order) >> place_bits
  index_bits = u64(items.size).bit_width()
  if (((items.max() else 0) >> place_bits) - low).bit_width() + index_bits >= 32 {
    order.sort_by_int(at => Int(items[at] >> place_bits))
    return order
  }

  for at, item in items {
    order[at] |= u32.wrap((item >> place_bits) -% low) <<% index_bits
  }

  numbers.sort_u32s(edit order)
  for edit entry in order { entry &= (u32(1) << index_bits) - 1 }
  order
}

// Folds one component of an error, which is in the low bits as a key's field.
inline fn folded(field: u32) -> u32 {
  value = i32.wrap((field ^ (1 << (keys.field_bits - 1))) <<% (32 - keys.field_bits))
    >> (32 - keys.field_bits)
  u32.wrap((value <<% 1) ^ (value >> 31))
}

// Returns the code in which these errors take the fewest bits, give or take a fluke.
pub simd fn error_code(errors: [Offset], axes: Axes) -> VectorCode {
  var orders: [Width; 3] = [0; 3]
  for axis in 0..axes {
    column =
      errors.map(error => min(folded(u32(keys.field(error +% keys.zero, axis))), codes.max_short))
    var fewest = Int.max_value()
    for order in 0..=max_order {
      bits = column.sum(number => Int(codes.short_signed(number, order).1))
      if bits >= fewest { break }
      (orders[axis], fewest) = (order, bits)
    }
  }

  VectorCode { axes, orders }
}

// Writes the errors of the matches that pay and fit, and returns the indexes of all the other
// specks. `aims` and `rests` are from Winds.aim, and a speck with no match has a target that's out
// of range.
pub simd fn Bits.add_errors(
  edit self,
  aims: [Key],
  rests: [Offset],
  targets: [u32],
  frame: [Key],
  tariff: Tariff,
) -> List<u32> {
  require rests.size == aims.size, targets.size == aims.size
  require tariff.error.orders.all(order => order <= max_order)

  // No match is written unless it pays.
  tested claim every source, target in targets {
    result.get(result.partition_point(departure => departure < source)) == u32(source)
      or tariff.pays(keys.displacement(frame[target] -% aims[source]))
  }

  if frame.is_empty() { return List.filled_by(aims.size, source => u32(source)) }
  longest = min(tariff.departure.price() + tariff.arrival.price() - 1, max_code_bits)
  var departures = List<u32>(), all = List<Code>()
  for first in 0..aims.size by 1024 {
    end = min(first + 1024, aims.size)
    all.grow_to((end - first).round_up(16), 0)
    find_errors(
      aims[first..end],
      rests[first..end],
      targets[first..end],
      frame,
      edit all[..end - first],
    )
    code_errors(edit all, tariff.error, longest)
    written = all[..end - first]
    @add_codes(written)
    left = keys.positions_where(written.size, at => written[at] == 0)
    departures.append(left.map(at => u32.wrap(first) +% at))
  }

  departures
}

simd fn find_errors(
  aims: [Key],
  rests: [Offset],
  targets: [u32],
  frame: [Key],
  edit errors: [Offset],
) {
  require rests.size == aims.size, targets.size == aims.size, errors.size == aims.size
  require not frame.is_empty()

  for at, target in targets { errors[at] = frame[min(Int(target), frame.size - 1)] }
  for at, target in targets {
    error = errors[at] -% aims[at]
    excess = keys.excess(winds.landed(rests[at], error), keys.diagonal(winds.max_slip))
      | keys.excess(error, keys.diagonal(winds.max_error))
    errors[at] = if (excess == 0) & (Int(target) < frame.size) { error } else { unfit }
  }
}

simd fn code_errors(edit errors: [u64], code: VectorCode, longest: Int) {
  require code.orders.all(order => order <= max_order)

  (orders, has_z) = (code.orders, code.axes == 3)
  for first in 0..errors.size / 16 {
    var row = [u64(0); 16]
    for k in 0..16 { row[k] = errors[16 * first + k] }
    code_row(edit row, orders, has_z, longest)
    for k in 0..16 { errors[16 * first + k] = row[k] }
  }
}

// Replaces 16 errors with their codes. One that's unfit, or whose code is too long, gets an empty
// one.
inline fn code_row(edit row: [u64; 16], orders: [Width; 3], has_z: Bool, longest: Int) {
  require orders.all(order => order <= max_order)

  var numbers = [[u32(0); 16]; 3], bits = [[u32(0); 16]; 3], lengths = [[u32(0); 16]; 3]
  for axis in 0..3 {
    for k in 0..16 {
      numbers[axis][k] = u32.wrap((row[k] +% keys.zero) >> ((2 - axis) * keys.field_bits))
    }
  }

  for axis in 0..3 {
    mask = if axis < 2 or has_z { u32.max_value() } else { 0 }
    for k in 0..16 {
      (code, length) = codes.short_signed(folded(numbers[axis][k]), orders[axis])
      (bits[axis][k], lengths[axis][k]) = (code & mask, length & mask)
    }
  }

  for k in 0..16 {
    lengths[1][k] +%= lengths[0][k]
    lengths[2][k] +%= lengths[1][k]
  }

  for k in 0..16 {
    joined = u64(bits[0][k])
      | (u64(bits[1][k]) <<% Int(lengths[0][k] & 63))
      | (u64(bits[2][k]) <<% Int(lengths[1][k] & 63))
    is_kept = (Int(lengths[2][k]) <= longest) & (row[k] != unfit)
    row[k] = if is_kept { code_of(joined, lengths[2][k]) } else { 0 }
  }
}
