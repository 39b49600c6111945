// Reads the lists of a frame as keys and offsets. lists.stet describes their codes, and stays the
// judge of them: a frame that fails here, as malformed or as unfit, is read again there.
import leb128
import cursor/low_bits { peek_at }
import /src/codes { Reader, Width }
import /src/delta { Carry }
import /src/flow { Update }
import /src/lists { ArrivalCode }
import /src/space { Axes }
import ./keys { Key, Offset }
import ./winds

// Something in this frame doesn't fit in a key or an offset, or is out of range.
pub data Unfit {}

// How many bits of a peek are sure to be there.
const peek_bits = 57
const max_table_bits = 12

// Looks up a whole error by its next few bits.
pub type ErrorTable {
  axes: Axes,
  orders: [Width; 3],
  // An index in `errors`, above four bits of length. It's zero where the code is too long.
  entries: List<u16>,
  errors: List<Offset>,
}
  claim @entries.size > 0
  claim every entry in @entries {
    entry == 0 or entry >> 4 < @errors.size and entry & 15 <= max_table_bits
  }

// The table is no larger than this many errors are worth.
pub fn ErrorTable.new(axes: Axes, orders: [Width; 3], count: Size) -> ErrorTable {
  claim never panics

  bits = min(u64(count / 16).bit_width(), max_table_bits)
  var entries = List.filled(1 << bits, u16(0)), errors = List<Offset>()
  for first in 0..1 << bits {
    invariant entries.size == 1 << bits and errors.size <= first
    invariant every entry in entries {
      entry == 0 or entry >> 4 < errors.size and entry & 15 <= max_table_bits
    }

    if entries[first] != 0 { continue }
    (error, length) = error_in(u64(first), axes, orders) else continue
    if length > bits { continue }
    own = u16(16 * errors.size + length)
    errors.push(error)
    for at in first..1 << bits by 1 << length {
      invariant entries.size == 1 << bits
      invariant every entry in entries {
        entry == 0 or entry >> 4 < errors.size and entry & 15 <= max_table_bits
      }

      entries[at] = own
    }
  }

  ErrorTable { axes, orders, entries, errors }
}

// The error whose code begins these bits, and the length of that. It's none if it's too long.
inline fn error_in(bits: u64, axes: Axes, orders: [Width; 3]) -> (Offset, Int)? {
  claim if result is some((_, length)) { 0 < length <= max_table_bits }

  (x, after_x) = try signed_in(bits, orders[0])
  (y, y_length) = try signed_in(bits >> after_x, orders[1])
  after_y = after_x + y_length
  if after_y > max_table_bits { return none }
  (z, z_length) = if axes == 3 { try signed_in(bits >> after_y, orders[2]) } else { (0, 0) }
  if after_y + z_length > max_table_bits { return none }
  (keys.offset(x, y, z), after_y + z_length)
}

// Fills `errors` from the bits at `start`, and returns where they end.
pub simd fn ErrorTable.read(self, bytes: [u8], start: Size, edit errors: [Offset]) -> Size {
  claim never panics

  (entries, known) = (@entries[..], @errors[..])
  mask = u64(entries.size - 1)
  var position = start, at = 0
  while at < errors.size {
    while at + 4 <= errors.size and position / 8 + 8 <= bytes.size {
      var bits = bytes.load_le64(position / 8) >> (position % 8), is_stuck = false
      for _ in 0..4 {
        entry = entries[Int(bits & mask)]
        is_stuck = entry == 0
        if is_stuck { break }
        errors[at] = known[entry >> 4]
        at += 1
        bits >>= Int(entry & 15)
        position += Int(entry & 15)
      }

      if is_stuck { break }
    }

    if at == errors.size { break }
    x = read_signed(bytes, edit position, @orders[0])
    y = read_signed(bytes, edit position, @orders[1])
    z = if @axes == 3 { read_signed(bytes, edit position, @orders[2]) } else { 0 }
    errors[at] = keys.offset(x, y, z)
    at += 1
  }

  if position > 8 * bytes.size { fail Unfit {} }
  position
}

inline fn read_signed(bytes: [u8], edit position: Size, order: Width) -> Int {
  (value, length) = signed_in(peek_at(bytes, position), order) else fail Unfit {}
  if position + length > 8 * bytes.size { fail Unfit {} }
  position += length
  value
}

// The number whose signed code begins these bits, and the length of that, if it fits an error.
inline fn signed_in(bits: u64, order: Width) -> (Int, Int)? {
  claim if result is some((value, length)) {
    -winds.max_error <= value <= winds.max_error and 0 < length <= 43
  }

  zeros = bits.trailing_zeros()
  if zeros + order > 24 { return none }
  var high = u64(zeros), length = zeros + 1
  if zeros >= codes.escape {
    width = zeros - codes.escape
    high = codes.escape + (u64(1) << width) - 1 + codes.low_part(bits >> length, width)
    length += width
  }

  folded = (high << order) | codes.low_part(bits >> length, order)
  if folded > 2 * winds.max_error { return none }
  (leb128.from_zigzag(folded), length + order)
}

// Where a list of departures or arrivals has got to.
pub data Bookmark { position: Size, cell: Size = 0 }

// Fills `items` with cells and places, each joined as one number.
pub simd fn read_cells(
  bytes: [u8],
  start: Bookmark,
  place_bits: Width,
  last_cell: Size,
  edit items: [u64],
) -> Bookmark {
  claim never panics

  var position: Int = start.position, cell: Int = start.cell
  place_mask = codes.low_part(u64.max_value(), place_bits)
  for edit item in items {
    invariant 0 <= position <= 1 << 56 and 0 <= cell <= 1 << 56

    bits = peek_at(bytes, position)
    zeros = bits.trailing_zeros()
    if 2 * zeros + 1 + place_bits <= peek_bits {
      cell += Int((u64(1) << zeros) - 1 + codes.low_part(bits >> (zeros + 1), zeros))
      item = (bits >> (2 * zeros + 1)) & place_mask
      position += 2 * zeros + 1 + place_bits
    } else {
      var reader = Reader(bytes)
      reader.seek(position)
      cell += reader.gamma_up_to(last_cell - cell)
      item = reader.fixed(place_bits)
      position = reader.position
    }

    if (cell > last_cell) | (position > 8 * bytes.size) { fail Unfit {} }
    item |= u64(cell) <<% place_bits
  }

  Bookmark { position, cell }
}

pub fn read_departures(
  bytes: [u8],
  start: Bookmark,
  place_bits: Width,
  previous_size: Size,
  edit indexes: [u64],
) -> Bookmark {
  claim never panics
  claim if succeeds { indexes.size <= previous_size }

  end = read_cells(bytes, start, place_bits, previous_size >> place_bits, edit indexes)
  var is_rising = true
  for at in 1..indexes.size {
    invariant if is_rising and at <= indexes.size { indexes[at - 1] >= at - 1 }

    is_rising &= indexes[at - 1] < indexes[at]
  }

  if not is_rising or indexes.last() is some(last) and last >= previous_size { fail Unfit {} }
  end
}

// Where each axis's bits are in an arrival's joined cell and place.
pub data Layout {
  origin: [Int; 3],
  place_bits: [Width; 3],
  place_shifts: [Width; 3],
  cell_bits: [Width; 3],
  cell_shifts: [Width; 3],
}
  where cell_bits[0] + cell_bits[1] + cell_bits[2] <= 56
    and origin.all(at => -keys.max_coordinate <= at <= keys.max_coordinate)

pub fn Layout.of(code: ArrivalCode) -> Layout {
  claim never panics

  for axis in code.axes {
    if axis.cell_bits + axis.place_bits > keys.field_bits { fail Unfit {} }
    if not -keys.max_coordinate <= axis.origin <= keys.max_coordinate { fail Unfit {} }
  }

  [x, y, z] = code.axes
  places = x.place_bits + y.place_bits + z.place_bits
  if x.cell_bits + y.cell_bits + z.cell_bits > 56 { fail Unfit {} }
  Layout {
    origin: [x.origin, y.origin, z.origin],
    place_bits: [x.place_bits, y.place_bits, z.place_bits],
    place_shifts: [0, x.place_bits, x.place_bits + y.place_bits],
    cell_bits: [x.cell_bits, y.cell_bits, z.cell_bits],
    cell_shifts: [places + z.cell_bits + y.cell_bits, places + z.cell_bits, places],
  }
}

pub fn Layout.all_place_bits(self) -> Width { @cell_shifts[2] }

pub fn Layout.x_cell(self, key: Key) -> Int {
  (keys.coordinate(key, 0) - @origin[0]) >> @place_bits[0]
}

pub simd fn Layout.read_arrivals(
  self,
  bytes: [u8],
  start: Bookmark,
  edit arrivals: [Key],
) -> Bookmark {
  claim never panics

  last_cell = (1 << (@cell_bits[0] + @cell_bits[1] + @cell_bits[2])) - 1
  end = read_cells(bytes, start, @all_place_bits(), last_cell, edit arrivals)
  place_masks = space.per_axis(axis => codes.low_part(u64.max_value(), @place_bits[axis]))
  cell_masks = space.per_axis(axis => codes.low_part(u64.max_value(), @cell_bits[axis]))
  rooms = space.per_axis(axis => u64(keys.max_coordinate - @origin[axis]))
  corner = keys.zero +% keys.offset(@origin[0], @origin[1], @origin[2])
  (cell_shifts, place_shifts, place_bits) = (@cell_shifts, @place_shifts, @place_bits)
  var shortfalls = u64(0)
  for edit arrival in arrivals {
    var inside = u64(0)
    for axis in 0..3 {
      cell = (arrival >> cell_shifts[axis]) & cell_masks[axis]
      along = (cell <<% place_bits[axis]) | ((arrival >> place_shifts[axis]) & place_masks[axis])
      shortfalls |= rooms[axis] -% along
      inside = (inside <<% keys.field_bits) | along
    }

    arrival = corner +% inside
  }

  if shortfalls >> 63 != 0 { fail Unfit {} }
  end
}

pub data Motion { update: Update, carry: Carry, departures: List<u64>, errors: List<Offset> }

// A Delta, in keys.
pub data Change { axes: Axes, motion: Motion?, arrivals: List<Key> }

pub fn Change.size(self) -> Size { @arrivals.size + (@motion?.errors.size else 0) }

// Returns none if the frame is unfit. It uses the lists of the last change again.
pub fn Change.read(bytes: [u8], previous_size: Size, take last: Change? = none) -> Change? {
  claim never panics

  var departures = List<u64>(), errors = List<Offset>(), arrivals = List<Key>()
  if take last is some(change) {
    arrivals = take change.arrivals
    if take change.motion is some(motion) {
      (departures, errors) = (take motion.departures, take motion.errors)
    }
  }

  read_change(bytes, previous_size, departures, errors, arrivals) catch _ { none }
}

fn read_change(
  bytes: [u8],
  previous_size: Size,
  take departures: List<u64>,
  take errors: List<Offset>,
  take arrivals: List<Key>,
) -> Change? {
  var reader = Reader(bytes), motion: Motion? = none
  axes = 2 + Int(reader.fixed(1))
  if reader.fixed(1) == 1 {
    update = Update.read(edit reader, axes)
    carry = delta.read_carry(edit reader)
    place_bits = reader.width()
    keys.reuse(edit departures, reader.count(), 0)
    start = Bookmark { position: reader.position }
    reader.seek(read_departures(bytes, start, place_bits, previous_size, edit departures).position)

    keys.reuse(edit errors, previous_size - departures.size, 0)
    table = ErrorTable(axes, lists.read_orders(edit reader, axes), errors.size)
    reader.seek(table.read(bytes, reader.position, edit errors))
    motion = Motion { update, carry, departures, errors }
  }

  keys.reuse(edit arrivals, reader.count(), 0)
  if not arrivals.is_empty() {
    layout = Layout.of(ArrivalCode.read(edit reader))
    start = Bookmark { position: reader.position }
    reader.seek(layout.read_arrivals(bytes, start, edit arrivals).position)
  }

  reader.finish()
  Change { axes, motion, arrivals }
}
