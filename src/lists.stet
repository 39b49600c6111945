// The lists that a frame is made of: errors, departures and arrivals.
//
// The last two are written the same way. Items fall into numbered cells, and go in the order of
// those. After a count, each item has the gamma code of how far its cell is past the last one's,
// and then its place in the cell, in a fixed number of bits. Splitting a gap in two always adds a
// bit or more, so one more item makes a list longer by at least its `price`, wherever it falls.
part proofs/lists

import sorted/numbers
import ./codes { Malformed, Reader, Width, Writer, gamma_length }
import ./meaning { Mark }
import ./space { Axes, Vector, per_axis }
import ./survey { Survey }

// A cell's number has to fit in an Int.
const max_cell_bits = 62

// Enough vectors to choose a code by.
const code_samples = 1024

// Small vectors, such as errors. The list has each axis's order, and then signed codes in those
// orders. Its size isn't written, since the reader can work that out.
pub data VectorCode { axes: Axes, orders: [Width; 3] }

pub fn VectorCode.for_vectors(vectors: [Vector], axes: Axes) -> VectorCode {
  sample = survey.sample_indexes(vectors.size, code_samples)
  VectorCode {
    axes,
    orders: per_axis(axis => codes.best_order(sample.map(index => vectors[index][axis]))),
  }
}

pub fn VectorCode.price(self, vector: Vector) -> Int {
  claim 2 <= result <= 600

  flat = codes.signed_bits(vector[0], @orders[0]) + codes.signed_bits(vector[1], @orders[1])
  if @axes == 2 { flat } else { flat + codes.signed_bits(vector[2], @orders[2]) }
}

pub spec fn VectorCode.length(self, vectors: [Vector]) -> Int {
  head = gamma_length(@orders[0])
    + gamma_length(@orders[1])
    + if @axes == 3 { gamma_length(@orders[2]) } else { 0 }
  head + vectors.sum(vector => @price(vector))
}

pub fn VectorCode.write(self, vectors: [Vector], edit writer: Writer) {
  claim writer.length() == (old writer).length() + @length(vectors)

  for axis in 0..@axes { writer.gamma(u64(@orders[axis])) }
  for done, vector in vectors {
    invariant writer.length() == (old writer).length() + @length(vectors[..done])

    for axis in 0..@axes { writer.signed(vector[axis], @orders[axis]) }
  }
}

pub fn read_orders(edit reader: Reader, axes: Axes) -> [Width; 3] {
  claim if succeeds {
    result == meaning.vector_code_at(reader.bytes, old reader.position, axes).orders
      and reader.position == meaning.vector_code_end(reader.bytes, old reader.position, axes)
  }

  [reader.width(), reader.width(), if axes == 3 { reader.width() } else { 0 }]
}

pub fn read_vectors(edit reader: Reader, count: Size, axes: Axes) -> List<Vector> {
  claim if succeeds { result.size == count }
  claim if succeeds {
    result == meaning.errors_at(reader.bytes, old reader.position, axes, count)
      and reader.position == meaning.errors_end(reader.bytes, old reader.position, axes, count)
  }

  orders = read_orders(edit reader, axes)
  spec (start, code) = (reader.position, VectorCode { axes, orders })
  var vectors = List<Vector>()
  for done in 0..count {
    invariant vectors.size == done
      and reader.position == meaning.vectors_end(reader.bytes, start, code, done)
    invariant every at, vector in vectors {
      vector == meaning.nth_vector(reader.bytes, start, code, at)
    }

    (x, y) = (reader.signed(orders[0]), reader.signed(orders[1]))
    vectors.push([x, y, if axes == 3 { reader.signed(orders[2]) } else { 0 }])
  }

  vectors
}

// The bits that it takes to give these cells in turn, starting from another.
pub spec fn gaps_length(start: Int, cells: [Int]) -> Int {
  last = cells.last() else return 0
  earlier = cells[..cells.size - 1]
  gaps_length(start, earlier) + gamma_length(last - (earlier.last() else start))
}

// A departure is the index of a speck in the previous frame.
pub data DepartureCode { place_bits: Width }

// Returns a code that has about one cell for each departure.
pub fn DepartureCode.for_count(count: Size, previous_size: Size) -> DepartureCode {
  DepartureCode { place_bits: max(u64(previous_size / max(count, 1)).bit_width() - 1, 0) }
}

pub fn DepartureCode.price(self) -> Int { 1 + @place_bits }

// Writes what comes before the departures themselves.
pub fn DepartureCode.write_head(self, count: Size, edit writer: Writer) {
  writer.gamma(u64(@place_bits))
  writer.gamma(u64(count))
}

pub spec fn DepartureCode.cells(self, departures: [Int]) -> [Int] {
  departures.map(index => index >> @place_bits)
}

pub spec fn DepartureCode.length(self, departures: [Int]) -> Int {
  gamma_length(@place_bits)
    + gamma_length(departures.size)
    + gaps_length(0, @cells(departures))
    + departures.size * @place_bits
}

// The indexes have to rise.
pub fn DepartureCode.write(self, departures: [Int], edit writer: Writer) {
  claim writer.length() == (old writer).length() + @length(departures)

  @write_head(departures.size, edit writer)
  spec start = writer.length()
  var cell = 0
  for done, index in departures {
    invariant writer.length()
      == start + gaps_length(0, @cells(departures)[..done]) + done * @place_bits
    invariant cell == (@cells(departures)[..done].last() else 0)

    writer.gamma(u64((index >> @place_bits) - cell))
    writer.fixed(u64(index), @place_bits)
    cell = index >> @place_bits
  }
}

// They rise, and are all inside a list of this size.
pub spec fn are_indexes(indexes: [Int], size: Int) -> Bool {
  every j, index in indexes {
    0 <= index < size and every i in 0..j { indexes[i] < index }
  }
}

pub fn read_departures(edit reader: Reader, previous_size: Size) -> List<Int> {
  claim if succeeds {
    result.size <= previous_size and are_indexes(result, previous_size)
  }

  claim if succeeds {
    result == meaning.departures_at(reader.bytes, old reader.position)
      and reader.position == meaning.departures_end(reader.bytes, old reader.position)
  }

  place_bits = reader.width()
  var departures = List<Int>(), cell = 0
  count = reader.count()
  for done in 0..count {
    invariant departures.size == done
      and Mark { position: reader.position, cell }
        == meaning.departure_mark(reader.bytes, old reader.position, done)
    invariant every at, index in departures {
      index == meaning.item_before(
        reader.bytes,
        meaning.departure_mark(reader.bytes, old reader.position, at + 1),
        place_bits,
      )
    }

    invariant if departures.last() is some(last) { departures.size - 1 <= last < previous_size }

    cell += reader.gamma_up_to((previous_size >> place_bits) - cell)
    index = (u64(cell) <<% place_bits) | reader.fixed(place_bits)
    if index >= previous_size or departures.last() is some(last) and index <= last {
      fail Malformed {}
    }

    departures.push(Int(index))
  }

  departures
}

// How one coordinate's distance from the origin is split.
pub data AxisCode { origin: Int, cell_bits: Width, place_bits: Width }

// An arrival is a position. Its cell is a box, numbered by joining the axes' cell bits, x first.
pub data ArrivalCode { axes: [AxisCode; 3] }

// Returns a code for any of the surveyed specks, with about one arrival in each cell that has
// smoke.
pub fn ArrivalCode.for_count(count: Size, spread: Survey) -> ArrivalCode {
  wanted = spread.room_bits() + (F64(max(spread.places, 1)) / F64(max(count, 1))).log2()
  var cell_bits = [spread.bounds.width(0), spread.bounds.width(1), spread.bounds.width(2)]
  var place_bits = [0; 3]

  // Double each side in turn, so that cells stay close to cubes.
  for _ in 0..63 {
    for axis in 0..3 {
      is_too_small = F64(place_bits.sum() + 1) <= wanted + 0.5 or cell_bits.sum() > max_cell_bits
      if is_too_small and cell_bits[axis] > 0 {
        cell_bits[axis] -= 1
        place_bits[axis] += 1
      }
    }
  }

  ArrivalCode {
    axes: per_axis(axis => AxisCode {
      origin: spread.bounds.low[axis],
      cell_bits: cell_bits[axis],
      place_bits: place_bits[axis],
    }),
  }
}

pub fn ArrivalCode.price(self) -> Int {
  1 + @axes[0].place_bits + @axes[1].place_bits + @axes[2].place_bits
}

// For a speck that's outside the code's box, this means nothing.
pub fn ArrivalCode.cell(self, speck: Vector) -> Int {
  claim 0 <= result < 1 << max_cell_bits

  [x, y, z] =
    per_axis(axis => space.distance_up(@axes[axis].origin, speck[axis]) >> @axes[axis].place_bits)
  Int(codes.low_part((((x <<% @axes[1].cell_bits) | y) <<% @axes[2].cell_bits) | z, max_cell_bits))
}

pub spec fn ArrivalCode.head_length(self, count: Int) -> Int {
  if count == 0 { return gamma_length(0) }
  gamma_length(count) + @axes[0].length() + @axes[1].length() + @axes[2].length()
}

pub spec fn AxisCode.length(self) -> Int {
  codes.signed_bits(@origin, 0) + gamma_length(@cell_bits) + gamma_length(@place_bits)
}

pub spec fn ArrivalCode.length(self, arrivals: [Vector]) -> Int {
  cells = numbers.sorted_copy(arrivals.map(speck => @cell(speck)))
  @head_length(arrivals.size) + gaps_length(0, cells) + arrivals.size * (@price() - 1)
}

// Writes what comes before the arrivals themselves.
pub fn ArrivalCode.write_head(self, count: Size, edit writer: Writer) {
  claim writer.length() == (old writer).length() + @head_length(count)

  writer.gamma(u64(count))
  if count == 0 { return }
  for axis in @axes {
    writer.signed(axis.origin, 0)
    writer.gamma(u64(axis.cell_bits))
    writer.gamma(u64(axis.place_bits))
  }
}

pub fn ArrivalCode.write(self, arrivals: [Vector], edit writer: Writer) {
  claim writer.length() == (old writer).length() + @length(arrivals)

  @write_head(arrivals.size, edit writer)
  var by_cell = List.filled_by(arrivals.size, index => (@cell(arrivals[index]), index))
  spec unsorted = by_cell.map(entry => entry.0)
  prove unsorted == arrivals.map(speck => @cell(speck))
  by_cell.sort_by_int(((cell, _)) => cell)
  spec cells = by_cell.map(entry => entry.0)
  proof is_the_sorted_one(cells, unsorted)
  spec start = writer.length()
  var last_cell = 0
  for done, (cell, index) in by_cell {
    invariant writer.length() == start + gaps_length(0, cells[..done]) + done * (@price() - 1)
    invariant last_cell == (cells[..done].last() else 0)

    writer.gamma(u64(cell - last_cell))
    last_cell = cell
    @write_place(arrivals[index], edit writer)
  }
}

fn ArrivalCode.write_place(self, speck: Vector, edit writer: Writer) {
  claim writer.length() == (old writer).length() + @price() - 1

  for at, axis in @axes {
    writer.fixed(space.distance_up(axis.origin, speck[at]), axis.place_bits)
  }
}

pub fn read_arrivals(edit reader: Reader) -> List<Vector> {
  claim if succeeds {
    result == meaning.arrivals_at(reader.bytes, old reader.position)
  }

  count = reader.count()
  if count == 0 { return [] }
  code = ArrivalCode.read(edit reader)
  cell_bits = code.axes[0].cell_bits + code.axes[1].cell_bits + code.axes[2].cell_bits
  if cell_bits > max_cell_bits { fail Malformed {} }

  spec start = Mark { position: reader.position, cell: 0 }
  var arrivals = List<Vector>(), cell = 0
  for done in 0..count {
    invariant arrivals.size == done and 0 <= cell < 1 << max_cell_bits
    invariant Mark { position: reader.position, cell }
      == meaning.mark_after(reader.bytes, start, code.price() - 1, done)
    invariant every at, speck in arrivals {
      speck == meaning.nth_arrival(reader.bytes, start, code, at)
    }

    cell += reader.gamma_up_to((1 << cell_bits) - 1 - cell)
    arrivals.push(code.read_place(edit reader, u64(cell)))
  }

  arrivals
}

fn ArrivalCode.read_place(self, edit reader: Reader, cell: u64) -> Vector {
  claim if succeeds { reader.position == old reader.position + @price() - 1 }
  claim if succeeds {
    result == meaning.arrival_before(reader.bytes, Mark { position: reader.position, cell }, self)
  }

  [x, y, z] = @axes
  row = cell >> z.cell_bits
  [
    x.read_place(edit reader, row >> y.cell_bits),
    y.read_place(edit reader, row),
    z.read_place(edit reader, cell),
  ]
}

// Takes a cell's number with this axis's bits lowest.
fn AxisCode.read_place(self, edit reader: Reader, cell: u64) -> Int {
  corner = codes.low_part(cell, @cell_bits) <<% @place_bits
  @origin +% Int.wrap(corner | reader.fixed(@place_bits))
}

pub fn ArrivalCode.read(edit reader: Reader) -> ArrivalCode {
  claim if succeeds {
    result == meaning.arrival_code_at(reader.bytes, old reader.position)
      and reader.position == meaning.arrival_code_end(reader.bytes, old reader.position)
  }

  ArrivalCode { axes: [read_axis(edit reader), read_axis(edit reader), read_axis(edit reader)] }
}

fn read_axis(edit reader: Reader) -> AxisCode {
  AxisCode { origin: reader.signed(0), cell_bits: reader.width(), place_bits: reader.width() }
}
