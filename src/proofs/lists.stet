// Why one more departure or arrival makes its list longer by at least its price.
part of lists

pub proof fn room_is_left(indexes: [Int], size: Int, at: Int) {
  require are_indexes(indexes, size), 0 <= at < indexes.size
  claim indexes[at] + indexes.size - at <= size
  decreases indexes.size - at

  if at + 1 < indexes.size { room_is_left(indexes, size, at + 1) }
}

proof fn splitting_costs(first: Int, second: Int) {
  require 0 <= first, 0 <= second, first + second < 1 << 63
  claim gamma_length(first) + gamma_length(second) > gamma_length(first + second)
  claim gamma_length(first + second) >= gamma_length(first) >= 1
}

spec fn are_cells(cells: [Int]) -> Bool {
  every j, cell in cells {
    0 <= cell < 1 << 63 and every i in 0..j { cells[i] <= cell }
  }
}

proof fn is_the_sorted_one(cells: [Int], unsorted: [Int]) {
  require are_cells(cells), is_permutation(cells, unsorted)
  claim cells == numbers.sorted_copy(unsorted)

  permutation_sorted(cells, numbers.sorted_copy(unsorted), (a, b) => a < b)
}

proof fn each_cell_costs(cells: [Int], at: Int) {
  require are_cells(cells), 0 <= at < cells.size
  claim gaps_length(0, cells) > gaps_length(0, cells.without(at))
  decreases cells.size

  earlier = cells[..cells.size - 1]
  if at < cells.size - 2 { each_cell_costs(earlier, at) }
}

pub proof fn departure_costs_its_price(code: DepartureCode, departures: [Int], at: Int) {
  require are_indexes(departures, 1 << 56), 0 <= at < departures.size <= 1 << 56
  claim code.length(departures) >= code.length(departures.without(at)) + code.price()

  each_cell_costs(code.cells(departures), at)
  prove code.cells(departures.without(at)) == code.cells(departures).without(at)
}

pub proof fn arrival_costs_its_price(code: ArrivalCode, arrivals: [Vector], extra: Vector) {
  require arrivals.size <= 1 << 56
  claim code.length(arrivals + [extra]) >= code.length(arrivals) + code.price()

  fewer = arrivals.map(speck => code.cell(speck))
  more = numbers.sorted_copy(fewer + [code.cell(extra)])
  prove (arrivals + [extra]).map(speck => code.cell(speck)) == fewer + [code.cell(extra)]
  prove is_permutation(more, fewer + [code.cell(extra)])
  prove are_cells(more)
  if more.find(code.cell(extra)) is some(at) {
    each_cell_costs(more, at)
    prove is_permutation(more.without(at), fewer)
    is_the_sorted_one(more.without(at), fewer)
  }

  splitting_costs(arrivals.size, 1)
}
