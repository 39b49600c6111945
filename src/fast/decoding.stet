// Reads the lists of a frame as keys and offsets. lists.stet describes their codes, and stays the
// judge of them: a frame that fails here, as malformed or as unfit, is read again there.
part proofs/decoding

import leb128
import cursor/low_bits { peek_at }
import /src/codes { Reader, Width }
import /src/delta { Carry, Head, Predictor }
import /src/flow { Update }
import /src/lists { ArrivalCode, AxisCode, VectorCode }
import /src/meaning { Mark, holds }
import /src/memory { Step }
import /src/space { Axes, Vector }
import ./keys { Key, Offset }
import ./winds

// Something in this frame doesn't fit in a key or an offset, or is out of range.
pub data Unfit {}

// How many bits of a peek are sure to be there.
const peek_bits = 57
const max_table_bits = 12

// Looks up a whole error by its next few bits.
pub type ErrorTable {
  pub readonly code: VectorCode,
  bits: Int where 0 <= it <= max_table_bits,
  // An index in `errors`, above four bits of length. It's zero where the code is too long.
  entries: List<u16>,
  errors: List<Offset>,
}
  claim @entries.size == 1 << @bits
  claim every at, entry in @entries { is_entry(entry, at, @bits, @errors, @code) }

// The table is no larger than this many errors are worth.
pub fn ErrorTable.new(code: VectorCode, count: Size) -> ErrorTable {
  claim never panics
  claim result.code == code

  bits = min(u64(count / 16).bit_width(), max_table_bits)
  var entries = List.filled(1 << bits, u16(0)), errors = List<Offset>()
  for first in 0..1 << bits {
    invariant entries.size == 1 << bits and errors.size <= first
    invariant every at, entry in entries { is_entry(entry, at, bits, errors, code) }

    if entries[first] != 0 { continue }
    (error, length) = error_in(u64(first), code) else continue
    if length > bits { continue }
    own = u16(16 * errors.size + length)
    errors.push(error)
    var at = first
    while at < entries.size {
      invariant entries.size == 1 << bits
        and 0 <= at < 2 << max_table_bits
        and meaning.agree(u64(at), u64(first), length)

      proof same_low_bits(u64(at), u64(first), code)
      entries[at] = own
      at += 1 << length
    }
  }

  ErrorTable { code, bits, entries, errors }
}

// The error whose code begins these bits, and the length of that. It's none if it's too long.
inline fn error_in(bits: u64, code: VectorCode) -> (Offset, Int)? {
  claim if result is some((_, length)) { 0 < length <= max_table_bits }

  (x, after_x) = try signed_in(bits, code.orders[0])
  (y, y_length) = try signed_in(bits >> after_x, code.orders[1])
  after_y = after_x + y_length
  if after_y > max_table_bits { return none }
  (z, z_length) = if code.axes == 3 {
    try signed_in(bits >> after_y, code.orders[2])
  } else {
    (0, 0)
  }

  if after_y + z_length > max_table_bits { return none }
  (keys.offset(x, y, z), after_y + z_length)
}

// Whether these are the errors that follow one another from a position.
pub spec fn are_errors(errors: [Offset], bytes: [u8], start: Int, code: VectorCode) -> Bool {
  every at, error in errors { is_error(error, meaning.nth_vector(bytes, start, code, at)) }
}

pub spec fn is_error(error: Offset, vector: Vector) -> Bool {
  keys.is_within(vector, winds.max_error) and error == keys.offset_of(vector)
}

// Fills `errors` from the bits at `start`, and returns where they end.
pub simd fn ErrorTable.read(self, bytes: [u8], start: Size, edit errors: [Offset]) -> Size {
  claim never panics
  claim if succeeds {
    are_errors(errors, bytes, start, @code)
      and result == meaning.vectors_end(bytes, start, @code, errors.size)
  }

  (entries, known) = (@entries[..], @errors[..])
  mask = u64(entries.size - 1)
  var position = start, at = 0
  while at < errors.size {
    invariant 0 <= at <= errors.size and are_errors(errors[..at], bytes, start, @code)

    while at + 4 <= errors.size and position / 8 + 8 <= bytes.size {
      invariant 0 <= at <= errors.size and are_errors(errors[..at], bytes, start, @code)
      invariant position == meaning.vectors_end(bytes, start, @code, at)

      var bits = bytes.load_le64(position / 8) >> (position % 8), is_stuck = false
      prove bits == peek_at(bytes, position)
      proof meaning.peek_holds(bytes, position)
      spec (first, from) = (at, position)
      for step in 0..4 {
        invariant at == first + step
          and from <= position <= from + max_table_bits * step
          and not is_stuck
        invariant are_errors(errors[..at], bytes, start, @code)
          and position == meaning.vectors_end(bytes, start, @code, at)
        invariant holds(bits, bytes, position, peek_bits - (position - from))

        proof entry_is_read(self, bits, bytes, position, peek_bits - (position - from))
        entry = entries[Int(bits & mask)]
        is_stuck = entry == 0
        if is_stuck { break }
        proof meaning.rest_holds(
          bits,
          bytes,
          position,
          peek_bits - (position - from),
          Int(entry & 15),
        )
        errors[at] = known[entry >> 4]
        at += 1
        bits >>= Int(entry & 15)
        position += Int(entry & 15)
      }

      if is_stuck { break }
    }

    if at == errors.size { break }
    x = read_signed(bytes, edit position, @code.orders[0])
    y = read_signed(bytes, edit position, @code.orders[1])
    z = if @code.axes == 3 { read_signed(bytes, edit position, @code.orders[2]) } else { 0 }
    prove [x, y, z] == meaning.nth_vector(bytes, start, @code, at)
    errors[at] = keys.offset(x, y, z)
    at += 1
  }

  if position > 8 * bytes.size { fail Unfit {} }
  position
}

inline fn read_signed(bytes: [u8], edit position: Size, order: Width) -> Int {
  claim if succeeds {
    result == meaning.signed_at(bytes, old position, order)
      and position == meaning.signed_end(bytes, old position, order)
      and -winds.max_error <= result <= winds.max_error
  }

  proof meaning.peek_holds(bytes, position)
  proof signed_is_read(peek_at(bytes, position), bytes, position, peek_bits, order)
  (value, length) = signed_in(peek_at(bytes, position), order) else fail Unfit {}
  if position + length > 8 * bytes.size { fail Unfit {} }
  position += length
  value
}

// The number whose signed code begins these bits, and the length of that, if it fits an error.
inline fn signed_in(bits: u64, order: Width) -> (Int, Int)? {
  claim if result is some((value, length)) {
    -winds.max_error <= value <= winds.max_error and 0 < length <= 43
  }

  zeros = bits.trailing_zeros()
  if zeros + order > 24 { return none }
  var high = u64(zeros), length = zeros + 1
  if zeros >= codes.escape {
    width = zeros - codes.escape
    high = codes.escape + (u64(1) << width) - 1 + codes.low_part(bits >> length, width)
    length += width
  }

  folded = (high << order) | codes.low_part(bits >> length, order)
  if folded > 2 * winds.max_error { return none }
  (leb128.from_zigzag(folded), length + order)
}

// Where a list of departures or arrivals has got to.
pub data Bookmark { position: Size, cell: Size = 0 }

pub spec fn Bookmark.mark(self) -> Mark { Mark { position: @position, cell: @cell } }

// Whether these are the items that follow one another from a mark.
pub spec fn are_items(
  items: [u64],
  bytes: [u8],
  start: Mark,
  place_bits: Width,
  last_cell: Int,
) -> Bool {
  every at, item in items {
    mark = meaning.mark_after(bytes, start, place_bits, at + 1)
    0 <= mark.cell <= last_cell and item == meaning.item_before(bytes, mark, place_bits)
  }
}

// Fills `items` with cells and places, each joined as one number.
pub simd fn read_cells(
  bytes: [u8],
  start: Bookmark,
  place_bits: Width,
  last_cell: Size,
  edit items: [u64],
) -> Bookmark {
  claim never panics
  claim if succeeds { are_items(items, bytes, start.mark(), place_bits, last_cell) }
  claim if succeeds {
    result.mark() == meaning.mark_after(bytes, start.mark(), place_bits, items.size)
  }

  var position: Int = start.position, cell: Int = start.cell
  place_mask = codes.low_part(u64.max_value(), place_bits)
  for at in 0..items.size {
    invariant Mark { position, cell } == meaning.mark_after(bytes, start.mark(), place_bits, at)
    invariant are_items(items[..at], bytes, start.mark(), place_bits, last_cell)

    bits = peek_at(bytes, position)
    zeros = bits.trailing_zeros()
    var place = u64(0)
    if 2 * zeros + 1 + place_bits <= peek_bits {
      proof meaning.peek_holds(bytes, position)
      proof meaning.has_gamma(bits, bytes, position, peek_bits)
      proof meaning.has_fixed(bits, bytes, position, peek_bits, 2 * zeros + 1, place_bits)
      cell += Int((u64(1) << zeros) - 1 + codes.low_part(bits >> (zeros + 1), zeros))
      place = (bits >> (2 * zeros + 1)) & place_mask
      position += 2 * zeros + 1 + place_bits
    } else {
      var reader = Reader(bytes)
      reader.seek(position)
      cell += reader.gamma_up_to(last_cell - cell)
      place = reader.fixed(place_bits)
      position = reader.position
    }

    prove Mark { position, cell } == meaning.mark_after(bytes, start.mark(), place_bits, at + 1)
    prove place == meaning.fixed_at(bytes, position - place_bits, place_bits)
    if (cell > last_cell) | (position > 8 * bytes.size) { fail Unfit {} }
    items[at] = (u64(cell) <<% place_bits) | place
  }

  Bookmark { position, cell }
}

pub spec fn as_ints(indexes: [u64]) -> [Int] { indexes.map(index => Int(index)) }

pub fn read_departures(
  bytes: [u8],
  start: Bookmark,
  place_bits: Width,
  previous_size: Size,
  edit indexes: [u64],
) -> Bookmark {
  claim never panics
  claim if succeeds {
    indexes.size <= previous_size and lists.are_indexes(as_ints(indexes), previous_size)
  }

  claim if succeeds {
    are_items(indexes, bytes, start.mark(), place_bits, previous_size >> place_bits)
  }

  claim if succeeds {
    result.mark() == meaning.mark_after(bytes, start.mark(), place_bits, indexes.size)
  }

  end = read_cells(bytes, start, place_bits, previous_size >> place_bits, edit indexes)
  var is_rising = true
  for at in 1..indexes.size {
    invariant if is_rising and at <= indexes.size { indexes[at - 1] >= at - 1 }
    invariant if is_rising and at <= indexes.size {
      every j in 0..at {
        every i in 0..j { indexes[i] < indexes[j] }
      }
    }

    is_rising &= indexes[at - 1] < indexes[at]
  }

  if not is_rising or indexes.last() is some(last) and last >= previous_size { fail Unfit {} }
  end
}

// A code for arrivals that's fit for keys. A cell and a place join in one word.
pub type Layout { pub readonly code: ArrivalCode }
  claim every axis in @code.axes { axis.cell_bits + axis.place_bits <= keys.field_bits }
  claim every axis in @code.axes { -keys.max_coordinate <= axis.origin <= keys.max_coordinate }
  claim @code.axes[0].cell_bits + @code.axes[1].cell_bits + @code.axes[2].cell_bits <= 56

pub fn Layout.of(code: ArrivalCode) -> Layout {
  claim never panics
  claim if succeeds { result.code == code }

  for axis in code.axes {
    if axis.cell_bits + axis.place_bits > keys.field_bits { fail Unfit {} }
    if not -keys.max_coordinate <= axis.origin <= keys.max_coordinate { fail Unfit {} }
  }

  [x, y, z] = code.axes
  if x.cell_bits + y.cell_bits + z.cell_bits > 56 { fail Unfit {} }
  Layout { code }
}

// Where an axis's bits are in an arrival's joined cell and place.
pub data Shifts { place: Width, cell: Width }

pub fn Layout.shifts(self) -> [Shifts; 3] {
  [x, y, z] = @code.axes
  places = @all_place_bits()
  [
    Shifts { place: 0, cell: places + z.cell_bits + y.cell_bits },
    Shifts { place: x.place_bits, cell: places + z.cell_bits },
    Shifts { place: x.place_bits + y.place_bits, cell: places },
  ]
}

pub fn Layout.all_place_bits(self) -> Width { @code.price() - 1 }

pub fn Layout.corner(self) -> Key { keys.key_at(space.map_axes(@code.axes, axis => axis.origin)) }

pub fn Layout.x_cell(self, key: Key) -> Int {
  (keys.coordinate(key, 0) - @code.axes[0].origin) >> @code.axes[0].place_bits
}

// Whether these are the keys of the arrivals that follow one another from a mark.
pub spec fn are_arrivals(arrivals: [Key], bytes: [u8], start: Mark, code: ArrivalCode) -> Bool {
  every at, key in arrivals {
    keys.is_key(key) and keys.position(key) == meaning.nth_arrival(bytes, start, code, at)
  }
}

pub simd fn Layout.read_arrivals(
  self,
  bytes: [u8],
  start: Bookmark,
  edit arrivals: [Key],
) -> Bookmark {
  claim never panics
  claim if succeeds { are_arrivals(arrivals, bytes, start.mark(), @code) }
  claim if succeeds {
    result.mark() == meaning.mark_after(bytes, start.mark(), @all_place_bits(), arrivals.size)
  }

  (axes, shifts, corner) = (@code.axes, @shifts(), @corner())
  last_cell = (1 << (axes[0].cell_bits + axes[1].cell_bits + axes[2].cell_bits)) - 1
  end = read_cells(bytes, start, @all_place_bits(), last_cell, edit arrivals)
  var are_in_range = true
  for at in 0..arrivals.size {
    invariant if are_in_range { are_arrivals(arrivals[..at], bytes, start.mark(), @code) }

    [x, y, z] = space.per_axis(axis => along(arrivals[at], axes[axis], shifts[axis]))
    proof arrival_is_read(
      self,
      bytes,
      meaning.mark_after(bytes, start.mark(), @all_place_bits(), at + 1),
      x,
      y,
      z,
    )
    are_in_range &= (x <= keys.max_coordinate - axes[0].origin)
      & (y <= keys.max_coordinate - axes[1].origin)
      & (z <= keys.max_coordinate - axes[2].origin)
    arrivals[at] = corner +% keys.offset(x, y, z)
  }

  if not are_in_range { fail Unfit {} }
  end
}

// How far an arrival is from the origin along one axis.
inline fn along(item: u64, axis: AxisCode, shifts: Shifts) -> Int {
  cell = codes.low_part(item >> shifts.cell, axis.cell_bits)
  Int.wrap((cell <<% axis.place_bits) | codes.low_part(item >> shifts.place, axis.place_bits))
}

pub data Motion { update: Update, carry: Carry, departures: List<u64>, errors: List<Offset> }

// A Delta, in keys.
pub data Change { axes: Axes, motion: Motion?, arrivals: List<Key> }

pub fn Change.size(self) -> Size { @arrivals.size + (@motion?.errors.size else 0) }

// Each speck of the previous frame either departs or has an error, and all are within their limits.
pub spec fn Motion.is_fit(self, previous_size: Int) -> Bool {
  lists.are_indexes(as_ints(@departures), previous_size)
    and @departures.size + @errors.size == previous_size
    and every error in @errors { keys.is_offset(error, winds.max_error) }
}

pub spec fn Change.is_fit(self, previous_size: Int) -> Bool {
  (every key in @arrivals { keys.is_key(key) })
    and if @motion is some(motion) { motion.is_fit(previous_size) }
}

pub spec fn Change.is_read_from(self, bytes: [u8], head: Head) -> Bool {
  @axes == head.axes and match @motion {
    some(motion) => head.predictor == Predictor { update: motion.update, carry: motion.carry }
      and as_ints(motion.departures) == head.departures(bytes)
      and motion.errors.map(keys.displacement) == head.errors(bytes, motion.errors.size)
      and @arrivals.map(keys.position) == head.arrivals(bytes, motion.errors.size)
    none => head.predictor is none and @arrivals.map(keys.position) == head.arrivals(bytes, 0)
  }
}

pub spec fn Change.step(self) -> Step {
  arrivals = @arrivals.map(key => memory.arrived(keys.position(key)))
  motion = @motion
    else return Step { axes: @axes, predictor: none, departures: [], errors: [], arrivals }
  Step {
    axes: @axes,
    predictor: Predictor { update: motion.update, carry: motion.carry },
    departures: as_ints(motion.departures),
    errors: motion.errors.map(error => memory.Error { by: keys.displacement(error) }),
    arrivals,
  }
}

// Whether it's fit for keys, and is just what these bytes say.
pub spec fn Change.is_from(self, bytes: [u8], previous_size: Int) -> Bool {
  @is_fit(previous_size)
    and Head.read(bytes) returns head
    and @step() == Step.of(bytes, head, previous_size)
}

// Returns none if the frame is unfit. It uses the lists of the last change again.
pub fn Change.read(bytes: [u8], previous_size: Size, take last: Change? = none) -> Change? {
  claim never panics
  claim if result is some(change) { change.is_from(bytes, previous_size) }

  var departures = List<u64>(), errors = List<Offset>(), arrivals = List<Key>()
  if take last is some(change) {
    arrivals = take change.arrivals
    if take change.motion is some(motion) {
      (departures, errors) = (take motion.departures, take motion.errors)
    }
  }

  read_change(bytes, previous_size, departures, errors, arrivals) catch _ { none }
}

fn read_change(
  bytes: [u8],
  previous_size: Size,
  take departures: List<u64>,
  take errors: List<Offset>,
  take arrivals: List<Key>,
) -> Change? {
  claim if succeeds and result is some(change) {
    change.is_fit(previous_size)
      and Head.read(bytes) returns head
      and change.is_read_from(bytes, head)
  }

  Head { axes, predictor, end } = Head.read(bytes)
  var reader = Reader(bytes), motion: Motion? = none
  reader.seek(end)
  if take predictor is some(known) {
    read_departure_list(edit reader, previous_size, edit departures)
    read_error_list(edit reader, axes, previous_size - departures.size, edit errors)
    motion = Motion { update: take known.update, carry: known.carry, departures, errors }
  }

  read_arrival_list(edit reader, edit arrivals)
  reader.finish()
  Change { axes, motion, arrivals }
}

fn read_departure_list(edit reader: Reader, previous_size: Size, edit departures: List<u64>) {
  claim never panics
  claim if succeeds {
    departures.size <= previous_size and lists.are_indexes(as_ints(departures), previous_size)
  }

  claim if succeeds {
    as_ints(departures) == meaning.departures_at(reader.bytes, old reader.position)
      and reader.position == meaning.departures_end(reader.bytes, old reader.position)
  }

  place_bits = reader.width()
  keys.reuse(edit departures, reader.count(), 0)
  start = Bookmark { position: reader.position }
  reader.seek(
    read_departures(reader.bytes, start, place_bits, previous_size, edit departures).position
  )
}

fn read_error_list(edit reader: Reader, axes: Axes, count: Size, edit errors: List<Offset>) {
  claim never panics
  claim if succeeds {
    errors.size == count and every error in errors { keys.is_offset(error, winds.max_error) }
  }

  claim if succeeds {
    errors.map(keys.displacement)
        == meaning.errors_at(reader.bytes, old reader.position, axes, count)
      and reader.position == meaning.errors_end(reader.bytes, old reader.position, axes, count)
  }

  keys.reuse(edit errors, count, 0)
  table = ErrorTable(VectorCode { axes, orders: lists.read_orders(edit reader, axes) }, count)
  spec start = reader.position
  reader.seek(table.read(reader.bytes, reader.position, edit errors))
  prove every at, error in errors {
    keys.displacement(error) == meaning.nth_vector(reader.bytes, start, table.code, at)
  } by {
    keys.offset_reads_back(meaning.nth_vector(reader.bytes, start, table.code, at))
  }
}

fn read_arrival_list(edit reader: Reader, edit arrivals: List<Key>) {
  claim never panics
  claim if succeeds {
    every key in arrivals { keys.is_key(key) }
  }

  claim if succeeds {
    arrivals.map(keys.position) == meaning.arrivals_at(reader.bytes, old reader.position)
  }

  keys.reuse(edit arrivals, reader.count(), 0)
  if arrivals.is_empty() { return }
  layout = Layout.of(ArrivalCode.read(edit reader))
  start = Bookmark { position: reader.position }
  reader.seek(layout.read_arrivals(reader.bytes, start, edit arrivals).position)
}
