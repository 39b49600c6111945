// Works out which speck became which.
import parallel
import ./grid { Grid }
import ./space { Vector }

// A speck that loses its nearest candidate to a closer one tries again, this many times in all.
const rounds = 3

// Pairs specks of the previous frame with specks of the next, by their indexes.
pub type Matching { pub readonly targets: List<Size?>, pub readonly sources: List<Size?> }
  // Each list is the other's inverse, so a speck on either side has at most one partner.
  claim every source, target in @targets {
    if target is some(index) { index < @sources.size and @sources[index] == source }
  }
  claim every target, source in @sources {
    if source is some(index) { index < @targets.size and @targets[index] == target }
  }

pub fn Matching.new(previous_size: Size, next_size: Size) -> Matching {
  Matching { targets: List.filled(previous_size, none), sources: List.filled(next_size, none) }
}

fn Matching.join(edit self, source: Size, target: Size) {
  require source < @targets.size and @targets[source] is none
  require target < @sources.size and @sources[target] is none

  @targets[source] = target
  @sources[target] = source
}

data Bid { source: Size, first: Size, distance_squared: F64 }

// Matches each speck of the previous frame with one near its predicted place. Where several want
// one speck, the closest wins.
pub fn Matching.nearest(
  specks: [Vector],
  grid: Grid,
  previous_size: Size,
  predict: pure fn(Size) -> Vector,
) -> Matching {
  var matching = Matching(previous_size, specks.size), unclaimed = run_lengths(specks)
  var waiting: List<Size> = List.filled_by(previous_size, source => source)
  for _ in 0..rounds {
    bids = parallel.map(waiting, source => {
      grid.nearest(predict(source), first => unclaimed[first] > 0).map(neighbor => {
        Bid { source, first: neighbor.first, distance_squared: neighbor.distance_squared }
      })
    })

    waiting.clear()
    for bid in in_order_of_service(bids.filter_map(bid => bid), specks.size) {
      if unclaimed[bid.first] == 0 {
        waiting.push(bid.source)
      } else {
        unclaimed[bid.first] -= 1
        matching.join(bid.source, bid.first + unclaimed[bid.first])
      }
    }
  }

  matching
}

// For each speck, how many are at its position from there on.
fn run_lengths(specks: [Vector]) -> List<Int> {
  var lengths = List.filled(specks.size, 1)
  for index in reverse 1..specks.size {
    if specks[index - 1] == specks[index] { lengths[index - 1] += lengths[index] }
  }

  lengths
}

// Order only matters among bids for the same place, and most places have one, so few are sorted.
fn in_order_of_service(take bids: List<Bid>, speck_count: Size) -> List<Bid> {
  var demand = List.filled(speck_count, 0)
  for bid in bids { demand[bid.first] += 1 }
  var contested = bids.filter(bid => demand[bid.first] > 1)
  contested.sort_by(bid => bid.distance_squared)
  bids.retain(bid => demand[bid.first] == 1)
  bids.append(contested)
  bids
}
