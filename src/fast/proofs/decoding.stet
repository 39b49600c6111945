// Why what is read from a word, or looked up by it, is what the bits mean.
part of decoding

spec fn is_entry(entry: u16, at: Int, bits: Int, errors: [Offset], code: VectorCode) -> Bool {
  entry == 0
    or entry >> 4 < errors.size
      and entry & 15 <= bits
      and error_in(u64.wrap(at), code) == (errors[entry >> 4], Int(entry & 15))
}

proof fn parts_agree(a: u64, b: u64, count: Int, shift: Int, width: Width) {
  require 0 <= shift, shift + width <= count < 64, meaning.agree(a, b, count)
  claim codes.low_part(a >> shift, width) == codes.low_part(b >> shift, width)

  meaning.shifted_agree(a, b, count, shift)
  meaning.fewer_agree(a >> shift, b >> shift, count - shift, width)
}

// A code's own bits are all that it depends on.
proof fn signed_needs_its_own_bits(a: u64, b: u64, count: Int, order: Width) {
  require 0 <= count < 64, meaning.agree(a, b, count)
  claim if signed_in(b, order) is some((_, length)) and length <= count {
    signed_in(a, order) == signed_in(b, order)
  }

  if signed_in(b, order) is some((_, length)) and length <= count {
    zeros = b.trailing_zeros()
    meaning.zeros_agree(a, b, count)
    if zeros >= codes.escape { parts_agree(a, b, count, zeros + 1, zeros - codes.escape) }
  }
}

proof fn error_needs_its_own_bits(a: u64, b: u64, count: Int, code: VectorCode) {
  require 0 <= count < 64, meaning.agree(a, b, count)
  claim if error_in(b, code) is some((_, length)) and length <= count {
    error_in(a, code) == error_in(b, code)
  }

  if error_in(b, code) is some((_, length))
      and length <= count
      and signed_in(b, code.orders[0]) is some((_, after_x)) {
    signed_needs_its_own_bits(a, b, count, code.orders[0])
    meaning.shifted_agree(a, b, count, after_x)
    if signed_in(b >> after_x, code.orders[1]) is some((_, y_length)) {
      after_y = after_x + y_length
      meaning.shifted_agree(a, b, count, after_y)
    }
  }
}

proof fn same_low_bits(at: u64, first: u64, code: VectorCode) {
  claim if error_in(first, code) is some((_, length)) and meaning.agree(at, first, length) {
    error_in(at, code) == error_in(first, code)
      and meaning.agree(at +% (u64(1) << length), first, length)
  }

  if error_in(first, code) is some((_, length)) and meaning.agree(at, first, length) {
    error_needs_its_own_bits(at, first, length, code)
  }
}

proof fn signed_is_read(word: u64, bytes: [u8], at: Int, count: Int, order: Width) {
  require holds(word, bytes, at, count)
  claim if signed_in(word, order) is some((value, length)) and length <= count {
    value == meaning.signed_at(bytes, at, order)
      and at + length == meaning.signed_end(bytes, at, order)
  }

  if signed_in(word, order) is some((_, length)) and length <= count {
    zeros = word.trailing_zeros()
    meaning.has_zeros(word, bytes, at, count)
    prove meaning.zeros_at(bytes, at) == zeros
    if zeros >= codes.escape {
      meaning.zeros_go_on(bytes, at, codes.escape)
      meaning.has_fixed(word, bytes, at, count, zeros + 1, zeros - codes.escape)
    }

    meaning.has_fixed(word, bytes, at, count, length - order, order)
  }
}

proof fn error_is_read(word: u64, bytes: [u8], at: Int, count: Int, code: VectorCode) {
  require holds(word, bytes, at, count), count >= max_table_bits
  claim if error_in(word, code) is some((error, length)) {
    is_error(error, meaning.vector_at(bytes, at, code))
      and at + length == meaning.vector_end(bytes, at, code)
  }

  if error_in(word, code) is not none and signed_in(word, code.orders[0]) is some((_, after_x)) {
    signed_is_read(word, bytes, at, count, code.orders[0])
    meaning.rest_holds(word, bytes, at, count, after_x)
    if signed_in(word >> after_x, code.orders[1]) is some((_, y_length)) {
      after_y = after_x + y_length
      meaning.rest_holds(word, bytes, at, count, after_y)
    }
  }
}

proof fn entry_is_read(table: ErrorTable, word: u64, bytes: [u8], at: Int, count: Int) {
  require holds(word, bytes, at, count), count >= max_table_bits

  spec entry = table.entries[Int(word & u64(table.entries.size - 1))]
  claim entry == 0
    or entry >> 4 < table.errors.size
      and entry & 15 <= max_table_bits
      and is_error(table.errors[entry >> 4], meaning.vector_at(bytes, at, table.code))
      and at + (entry & 15) == meaning.vector_end(bytes, at, table.code)

  index = word & u64(table.entries.size - 1)
  error_needs_its_own_bits(word, index, table.bits, table.code)
  error_is_read(word, bytes, at, count, table.code)
}

proof fn item_splits(bytes: [u8], mark: Mark, place_bits: Width, cell_bits: Width) {
  require 0 <= mark.cell < 1 << cell_bits, cell_bits + place_bits < 64

  spec item = meaning.item_before(bytes, mark, place_bits)
  claim item >> place_bits == mark.cell
    and holds(item, bytes, mark.position - place_bits, place_bits)

  place = meaning.fixed_at(bytes, mark.position - place_bits, place_bits)
  space.joined_sorts(u64(mark.cell), place, u64(mark.cell), place, cell_bits, place_bits)
  prove space.joined(u64(mark.cell), place, place_bits) == item
}

proof fn along_is_read(item: u64, axis: AxisCode, shifts: Shifts, cell: u64, place: u64) {
  require axis.cell_bits + axis.place_bits <= keys.field_bits,
    -keys.max_coordinate <= axis.origin <= keys.max_coordinate
  require cell == item >> shifts.cell,
    place == codes.low_part(item >> shifts.place, axis.place_bits)
  claim 0 <= along(item, axis, shifts) < 1 << keys.field_bits
  claim meaning.coordinate_of(axis, cell, place) == axis.origin + along(item, axis, shifts)

  own = codes.low_part(cell, axis.cell_bits)
  space.joined_is_sum(own, place, axis.cell_bits, axis.place_bits)
  prove space.joined(own, place, axis.place_bits) < 1 << keys.field_bits
}

proof fn arrival_is_read(layout: Layout, bytes: [u8], mark: Mark, x: Int, y: Int, z: Int) {
  spec axes = layout.code.axes
  spec item = meaning.item_before(bytes, mark, layout.all_place_bits())

  require 0 <= mark.cell < 1 << (axes[0].cell_bits + axes[1].cell_bits + axes[2].cell_bits)
  require x == along(item, axes[0], layout.shifts()[0])
  require y == along(item, axes[1], layout.shifts()[1])
  require z == along(item, axes[2], layout.shifts()[2])

  spec key = layout.corner() +% keys.offset(x, y, z)
  claim if max(axes[0].origin + x, max(axes[1].origin + y, axes[2].origin + z))
      <= keys.max_coordinate {
    keys.is_key(key) and keys.position(key) == meaning.arrival_before(bytes, mark, layout.code)
  }

  (shifts, places, cell) = (layout.shifts(), layout.all_place_bits(), u64(mark.cell))
  start = mark.position - places
  item_splits(bytes, mark, places, axes[0].cell_bits + axes[1].cell_bits + axes[2].cell_bits)
  space.shifts_add(item, places, axes[2].cell_bits)
  space.shifts_add(item, places + axes[2].cell_bits, axes[1].cell_bits)
  meaning.has_fixed(item, bytes, start, places, shifts[0].place, axes[0].place_bits)
  meaning.has_fixed(item, bytes, start, places, shifts[1].place, axes[1].place_bits)
  meaning.has_fixed(item, bytes, start, places, shifts[2].place, axes[2].place_bits)
  row = cell >> axes[2].cell_bits
  along_is_read(
    item,
    axes[0],
    shifts[0],
    row >> axes[1].cell_bits,
    meaning.fixed_at(bytes, start, axes[0].place_bits),
  )
  along_is_read(
    item,
    axes[1],
    shifts[1],
    row,
    meaning.fixed_at(bytes, start + shifts[1].place, axes[1].place_bits),
  )
  along_is_read(
    item,
    axes[2],
    shifts[2],
    cell,
    meaning.fixed_at(bytes, start + shifts[2].place, axes[2].place_bits),
  )
  speck: Vector = [axes[0].origin + x, axes[1].origin + y, axes[2].origin + z]
  prove key == keys.key_at(speck)
  if keys.is_within(speck, keys.max_coordinate) { keys.offset_reads_back(speck) }
}
