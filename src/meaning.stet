// What a frame's bits say, for the claims of both readers. None of this is built. It takes no
// notice of bits that are malformed, so a claim uses it only where a read succeeds.
import leb128
import cursor/low_bits { low_mask, word_at }
import ./codes { Width, escape }
import ./lists { ArrivalCode, AxisCode, VectorCode }
import ./space { Axes, Vector }

part proofs/meaning

pub spec fn fixed_at(bytes: [u8], at: Int, width: Int) -> u64 {
  word_at(bytes, at) & low_mask(width)
}

pub spec fn zeros_at(bytes: [u8], at: Int) -> Int { word_at(bytes, at).trailing_zeros() }

pub spec fn gamma_at(bytes: [u8], at: Int) -> Int {
  opaque

  claim result >= 0

  zeros = zeros_at(bytes, at)
  (1 << zeros) - 1 + fixed_at(bytes, at + zeros + 1, zeros)
}

pub spec fn gamma_end(bytes: [u8], at: Int) -> Int {
  opaque

  at + 2 * zeros_at(bytes, at) + 1
}

pub spec fn width_at(bytes: [u8], at: Int) -> Width { min(gamma_at(bytes, at), 63) }

// Where the low bits of a signed code begin.
pub spec fn high_end(bytes: [u8], at: Int) -> Int {
  if zeros_at(bytes, at) < escape {
    at + zeros_at(bytes, at) + 1
  } else {
    gamma_end(bytes, at + escape)
  }
}

pub spec fn high_at(bytes: [u8], at: Int) -> Int {
  if zeros_at(bytes, at) < escape {
    zeros_at(bytes, at)
  } else {
    escape + gamma_at(bytes, at + escape)
  }
}

pub spec fn signed_at(bytes: [u8], at: Int, order: Width) -> Int {
  opaque

  claim Int.min_value() <= result <= Int.max_value()

  leb128.from_zigzag(
    (u64.wrap(high_at(bytes, at)) <<% order) | fixed_at(bytes, high_end(bytes, at), order)
  )
}

pub spec fn signed_end(bytes: [u8], at: Int, order: Width) -> Int {
  opaque

  high_end(bytes, at) + order
}

pub spec fn vector_at(bytes: [u8], at: Int, code: VectorCode) -> Vector {
  [x_order, y_order, z_order] = code.orders
  y_at = signed_end(bytes, at, x_order)
  z = if code.axes == 3 { signed_at(bytes, signed_end(bytes, y_at, y_order), z_order) } else { 0 }
  [signed_at(bytes, at, x_order), signed_at(bytes, y_at, y_order), z]
}

pub spec fn vector_end(bytes: [u8], at: Int, code: VectorCode) -> Int {
  z_at = signed_end(bytes, signed_end(bytes, at, code.orders[0]), code.orders[1])
  if code.axes == 3 { signed_end(bytes, z_at, code.orders[2]) } else { z_at }
}

pub spec fn vectors_end(bytes: [u8], start: Int, code: VectorCode, count: Int) -> Int {
  if count <= 0 {
    start
  } else {
    vector_end(bytes, vectors_end(bytes, start, code, count - 1), code)
  }
}

pub spec fn nth_vector(bytes: [u8], start: Int, code: VectorCode, index: Int) -> Vector {
  opaque

  vector_at(bytes, vectors_end(bytes, start, code, index), code)
}

pub spec fn vector_code_at(bytes: [u8], at: Int, axes: Axes) -> VectorCode {
  y_at = gamma_end(bytes, at)
  z_order = if axes == 3 { width_at(bytes, gamma_end(bytes, y_at)) } else { 0 }
  VectorCode { axes, orders: [width_at(bytes, at), width_at(bytes, y_at), z_order] }
}

pub spec fn vector_code_end(bytes: [u8], at: Int, axes: Axes) -> Int {
  z_at = gamma_end(bytes, gamma_end(bytes, at))
  if axes == 3 { gamma_end(bytes, z_at) } else { z_at }
}

// A list of errors, with its code.
pub spec fn errors_at(bytes: [u8], at: Int, axes: Axes, count: Int) -> [Vector] {
  (code, start) = (vector_code_at(bytes, at, axes), vector_code_end(bytes, at, axes))
  range_list(0, count).map(index => nth_vector(bytes, start, code, index))
}

pub spec fn errors_end(bytes: [u8], at: Int, axes: Axes, count: Int) -> Int {
  vectors_end(bytes, vector_code_end(bytes, at, axes), vector_code_at(bytes, at, axes), count)
}

// Where a list of departures or arrivals has got to, just after an item.
pub spec data Mark { position: Int, cell: Int }

pub spec fn mark_after(bytes: [u8], start: Mark, place_bits: Int, count: Int) -> Mark {
  if count <= 0 { return start }
  last = mark_after(bytes, start, place_bits, count - 1)
  Mark {
    position: gamma_end(bytes, last.position) + place_bits,
    cell: last.cell + gamma_at(bytes, last.position),
  }
}

// The cell and the place of the item before a mark, as one number.
pub spec fn item_before(bytes: [u8], mark: Mark, place_bits: Width) -> u64 {
  (u64.wrap(mark.cell) <<% place_bits) | fixed_at(bytes, mark.position - place_bits, place_bits)
}

// The mark after the first few of a list of departures, which begins with its code and its count.
pub spec fn departure_mark(bytes: [u8], at: Int, count: Int) -> Mark {
  mark_after(
    bytes,
    Mark { position: gamma_end(bytes, gamma_end(bytes, at)), cell: 0 },
    width_at(bytes, at),
    count,
  )
}

pub spec fn departures_at(bytes: [u8], at: Int) -> [Int] {
  range_list(0, gamma_at(bytes, gamma_end(bytes, at))).map(
    index => Int(item_before(bytes, departure_mark(bytes, at, index + 1), width_at(bytes, at)))
  )
}

pub spec fn departures_end(bytes: [u8], at: Int) -> Int {
  departure_mark(bytes, at, gamma_at(bytes, gamma_end(bytes, at))).position
}

pub spec fn axis_code_at(bytes: [u8], at: Int) -> AxisCode {
  cells_at = signed_end(bytes, at, 0)
  AxisCode {
    origin: signed_at(bytes, at, 0),
    cell_bits: width_at(bytes, cells_at),
    place_bits: width_at(bytes, gamma_end(bytes, cells_at)),
  }
}

pub spec fn axis_code_end(bytes: [u8], at: Int) -> Int {
  gamma_end(bytes, gamma_end(bytes, signed_end(bytes, at, 0)))
}

pub spec fn arrival_code_at(bytes: [u8], at: Int) -> ArrivalCode {
  y_at = axis_code_end(bytes, at)
  ArrivalCode {
    axes: [
      axis_code_at(bytes, at),
      axis_code_at(bytes, y_at),
      axis_code_at(bytes, axis_code_end(bytes, y_at)),
    ],
  }
}

pub spec fn arrival_code_end(bytes: [u8], at: Int) -> Int {
  axis_code_end(bytes, axis_code_end(bytes, axis_code_end(bytes, at)))
}

// Takes a cell's number with this axis's bits lowest.
pub spec fn coordinate_of(axis: AxisCode, cell: u64, place: u64) -> Int {
  claim Int.min_value() <= result <= Int.max_value()

  axis.origin +% Int.wrap(((cell & low_mask(axis.cell_bits)) <<% axis.place_bits) | place)
}

pub spec fn arrival_before(bytes: [u8], mark: Mark, code: ArrivalCode) -> Vector {
  opaque

  [x, y, z] = code.axes
  (cell, z_at) = (u64.wrap(mark.cell), mark.position - z.place_bits)
  [
    coordinate_of(
      x,
      (cell >> z.cell_bits) >> y.cell_bits,
      fixed_at(bytes, z_at - y.place_bits - x.place_bits, x.place_bits),
    ),
    coordinate_of(y, cell >> z.cell_bits, fixed_at(bytes, z_at - y.place_bits, y.place_bits)),
    coordinate_of(z, cell, fixed_at(bytes, z_at, z.place_bits)),
  ]
}

pub spec fn nth_arrival(bytes: [u8], start: Mark, code: ArrivalCode, index: Int) -> Vector {
  arrival_before(bytes, mark_after(bytes, start, code.price() - 1, index + 1), code)
}

// A list of arrivals, with its count and its code.
pub spec fn arrivals_at(bytes: [u8], at: Int) -> [Vector] {
  code = arrival_code_at(bytes, gamma_end(bytes, at))
  start = Mark { position: arrival_code_end(bytes, gamma_end(bytes, at)), cell: 0 }
  range_list(0, gamma_at(bytes, at)).map(index => nth_arrival(bytes, start, code, index))
}
