import random
import /src/space { Vector }
import /src/tunnel { Tunnel }
import ./rounds { Density }
import ./surveying

fn keyed(specks: [Vector]) -> List<Key> { keys.keys_of(specks) else panic("a speck has no key") }

fn pair_up(aims: [Key], frame: [Key], spread: Survey) -> Pairs {
  var stale = Pairs { first: 7, targets: [0, 0], claims: [0, 0, 0] }
  stale.pair_up(aims, frame, spread, Schedule(spread, Density.of(spread, last: :roomy)))
  stale
}

// Each source's partner, as an index in the frame.
fn partners(aims: [Key], frame: [Key]) -> List<Int?> {
  pairs = pair_up(aims, frame, surveying.survey_of(frame))
  pairs.targets.map(target => if target < pairs.claims.size { pairs.first + target } else { none })
}

fn on_a_line(xs: [Int]) -> List<Key> { keyed(xs.map(x => [x, 0, 0])) }

test "the closer speck wins, and the other departs" {
  frame = on_a_line(List.filled_by(20, at => 10_000 * at + 100))
  expect partners(on_a_line([10_102, 10_101, 10_103, 55_000]), frame) == [none, 1, none, none]
}

test "each of many duplicates gets a partner of its own" {
  found = partners(keyed(List.filled(120, [5, 5, 5])), keyed(List.filled(100, [5, 5, 5])))
  expect found.filter_map(partner => partner).sorted() == List.filled_by(100, at => at)
}

test "no speck is matched twice" (before: List<(Bool, i8)>, after: List<(Bool, i8)>) {
  aims = keyed(before.map(((x, y)) => [Int(x), Int(y) / 16, 0]))
  frame = keyed(after.map(((x, y)) => [Int(x), Int(y) / 16, 0])).sorted()
  found = partners(aims, frame).filter_map(partner => partner)
  expect Set.of(found).size == found.size
}

test "nearly every speck is found near its prediction" {
  var rng = random.new(1)
  frame = keyed(Tunnel { axes: each(2, 3), specks: 3000, spacing: 200.0 }.record(1, 1)[0].specks)
  aims = frame.map(key => key +% keys.offset(rng.between(-2, 2), rng.between(-2, 2), 0))
  found = partners(aims, frame)
  expect List.filled_by(3000, at => found[at] == at).count(is_right => is_right) > 2985
}

test "a speck that several strips claim stays with just one" (seed: u16) {
  var rng = random.new(seed)
  frame = keyed(Tunnel { axes: 3, specks: 200 }.record(1, seed)[0].specks)
  all = List.filled_by(3, _ => {
    aims = frame[rng.below(80)..rng.between(120, 200)].map(key => key +% u64(rng.below(20)))
    pair_up(aims, frame, surveying.survey_of(frame))
  })

  var holders = List.filled(200, 0), is_claimed = List.filled(200, false)
  for strip, pairs in all {
    var claims = copy pairs.claims
    for target in lost_claims(all, strip) { claims[target] = unclaimed }
    for target, held in claims {
      holders[pairs.first + target] += Int(held != unclaimed)
      is_claimed[pairs.first + target] |= pairs.claims[target] != unclaimed
    }
  }

  expect holders == is_claimed.map(claimed => Int(claimed))
}

test "in dense smoke, nearly every speck finds one that's about as near as its own" {
  tunnel = Tunnel { axes: each(2, 3), specks: 3000, spacing: each(3.5, 5.5, 8.0), turnover: 0.0 }
  frames = tunnel.record(2, 1).map(frame => keyed(frame.specks))
  var near = 0
  for source, partner in partners(frames[0], frames[1]) {
    near += Int(partner is some(at) and keys.distance(frames[0][source], frames[1][at]) <= 2)
  }

  expect near > 2800
}
