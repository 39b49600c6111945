// Why one more departure or arrival makes its list longer by at least its price.
part of lists

pub proof fn room_is_left(indexes: [Int], size: Int, at: Int) {
  require are_indexes(indexes, size), 0 <= at < indexes.size
  claim indexes[at] + indexes.size - at <= size
  decreases indexes.size - at

  if at + 1 < indexes.size { room_is_left(indexes, size, at + 1) }
}

proof fn splitting_costs(first: Int, second: Int) {
  require 0 <= first, 0 <= second, first + second < 1 << 63
  claim gamma_length(first) + gamma_length(second) > gamma_length(first + second)
  claim gamma_length(first + second) >= gamma_length(first) >= 1

  (a, b) = (u64(first + 1), u64(second + 1))
  prove (a +% b -% 1).bit_width() < a.bit_width() + b.bit_width() by bits
  prove (a +% b -% 1).bit_width() >= a.bit_width() by bits
}

spec fn are_cells(cells: [Int]) -> Bool {
  every j, cell in cells {
    0 <= cell < 1 << 63 and every i in 0..j { cells[i] <= cell }
  }
}

proof fn is_the_sorted_one(cells: [Int], unsorted: [Int]) {
  require are_cells(cells), is_permutation(cells, unsorted)
  claim cells == numbers.sorted_copy(unsorted)

  prove is_permutation(cells, numbers.sorted_copy(unsorted))

  permutation_sorted(cells, numbers.sorted_copy(unsorted), (a, b) => a < b)
}

proof fn each_cell_costs(cells: [Int], at: Int) {
  require are_cells(cells), 0 <= at < cells.size
  claim gaps_length(0, cells) > gaps_length(0, cells.without(at))
  decreases cells.size

  earlier = cells[..cells.size - 1]
  if at == cells.size - 1 {
    splitting_costs(cells[at] - (earlier.last() else 0), 0)
    prove cells.without(at) == earlier
  } else if at == cells.size - 2 {
    splitting_costs(cells[at] - (cells[..at].last() else 0), cells[at + 1] - cells[at])
    prove cells.without(at) == cells[..at] + [cells[at + 1]]
    prove gaps_length(0, earlier)
      == gaps_length(0, cells[..at]) + gamma_length(cells[at] - (cells[..at].last() else 0))
  } else {
    each_cell_costs(earlier, at)
    prove cells.without(at) == earlier.without(at) + [cells[cells.size - 1]]
  }
}

pub proof fn departure_costs_its_price(code: DepartureCode, departures: [Int], at: Int) {
  require are_indexes(departures, 1 << 56), 0 <= at < departures.size <= 1 << 56
  claim code.length(departures) >= code.length(departures.without(at)) + code.price()

  prove every j, index in departures {
    every i in 0..j { departures[i] >> code.place_bits <= index >> code.place_bits }
  }

  each_cell_costs(code.cells(departures), at)
  prove code.cells(departures.without(at)) == code.cells(departures).without(at)
  splitting_costs(departures.size - 1, 1)
}

pub proof fn arrival_costs_its_price(code: ArrivalCode, arrivals: [Vector], extra: Vector) {
  require arrivals.size <= 1 << 56
  claim code.length(arrivals + [extra]) >= code.length(arrivals) + code.price()

  fewer = arrivals.map(speck => code.cell(speck))
  more = numbers.sorted_copy(fewer + [code.cell(extra)])
  prove (arrivals + [extra]).map(speck => code.cell(speck)) == fewer + [code.cell(extra)]
  prove is_permutation(more, fewer + [code.cell(extra)])
  prove are_cells(more)
  if more.find(code.cell(extra)) is some(at) {
    each_cell_costs(more, at)
    prove is_permutation(more.without(at), fewer)
    is_the_sorted_one(more.without(at), fewer)
  }

  splitting_costs(arrivals.size, 1)
}
