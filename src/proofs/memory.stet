// Facts about the specks that stay, and about their order.
part of memory

pub proof fn stayers_join(departures: [Int], first: Int, middle: Int, end: Int) {
  require first <= middle <= end
  claim stayers(departures, first, end)
    == stayers(departures, first, middle) + stayers(departures, middle, end)

  prove range_list(first, end) == range_list(first, middle) + range_list(middle, end)
}

pub proof fn moved_joins(past: Memory, step: Step, field: Field, middle: Int, end: Int) {
  require 0 <= middle <= end
  claim past.moved(step, field, 0, end)
    == past.moved(step, field, 0, middle) + past.moved(step, field, middle, end)

  stayers_join(step.departures, 0, middle, end)
}

// `count` is how many departures come before `end`.
pub proof fn stayers_are_counted(departures: [Int], size: Int, end: Int, count: Int) {
  require lists.are_indexes(departures, size), 0 <= end, 0 <= count <= departures.size
  require count == 0 or departures[count - 1] < end,
    count == departures.size or end <= departures[count]
  claim stayers(departures, 0, end).size == end - count
  decreases end

  if end > 0 {
    has_left = count > 0 and departures[count - 1] == end - 1
    stayers_are_counted(departures, size, end - 1, count - Int(has_left))
  }
}

pub proof fn stayers_take_turns(departures: [Int], first: Int, end: Int) {
  require 0 <= first <= end
  claim every turn, source in stayers(departures, first, end) {
    stayers(departures, 0, source).size == stayers(departures, 0, first).size + turn
  }

  decreases end - first

  if first < end {
    stayers_take_turns(departures, first, end - 1)
    stayers_join(departures, 0, first, end - 1)
  }
}

proof fn tied_indexes_rise(specks: [Speck], order: [Int], position: Vector) {
  require every index in order { 0 <= index < specks.size }
  require every j in 0..order.size {
    every i in 0..j {
      specks[order[i]].position != specks[order[j]].position or order[i] < order[j]
    }
  }

  claim order.filter(index => specks[index].position == position).strictly_sorted((a, b) => a < b)
}

proof fn picks_commute(specks: [Speck], order: [Int], position: Vector) {
  require every index in order { 0 <= index < specks.size }
  claim those_at(order.map(index => specks[index]), position)
    == order.filter(index => specks[index].position == position).map(index => specks[index])
}

pub proof fn standard_order_sorts(specks: [Speck], order: [Int]) {
  require space.is_standard_order(specks.map(speck => speck.position), order)
  claim is_sorted_from(order.map(index => specks[index]), specks)

  prove is_in_order(order.map(index => specks[index]))

  pigeonhole_in_range(order, index => index, 0, specks.size)
  prove every position: Vector {
    those_at(order.map(index => specks[index]), position) == those_at(specks, position)
  } by {
    found = order.filter(index => specks[index].position == position)
    wanted = range_list(0, specks.size).filter(index => specks[index].position == position)
    tied_indexes_rise(specks, order, position)
    prove wanted.strictly_sorted((a, b) => a < b)
    prove every index in found { wanted.has(index) }
    prove every index in wanted { order.has(index) }
    prove every index in wanted { found.has(index) }
    same_members_sorted(found, wanted, (a, b) => a < b)
    picks_commute(specks, order, position)
    picks_commute(specks, range_list(0, specks.size), position)
    prove range_list(0, specks.size).map(index => specks[index]) == specks
  }
}

proof fn sorts_agree(one: [Speck], other: [Speck]) {
  require is_in_order(one), is_in_order(other)
  require every position: Vector { those_at(one, position) == those_at(other, position) }
  claim one == other
  decreases one.size

  if one.size > 0 { prove those_at(other, one[0].position).has(one[0]) }
  if one.size > 0 {
    prove other.has(one[0]) and one.has(other[0])

    sorts_agree(one[1..], other[1..])
  }
}
