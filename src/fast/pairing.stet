// Works out which speck became which, for one strip of the last frame.
//
// It goes in rounds that reach ever farther, as rounds.stet plans them. Each hashes the specks that
// are still free into a grid of cubes, and each speck that's still waiting looks at the last two in
// the cube where it's predicted to be. That takes no branch and a fixed time. It misses a speck
// that's just over the side of a cube, or in a crowded one, so each round has its cubes somewhere
// else.
import /src/space
import /src/survey { Survey }
import ./keys { Key, Offset }
import ./rounds { Rule, Schedule, Unpaired }

const block_size = 256
const source_bits = 28
pub const max_specks = 1 << source_bits

// A round and a source, with the round highest. The lower of two claims is the better.
pub type Claim = u32
pub const unclaimed: Claim = u32.max_value()

pub inline fn round_of(held: Claim) -> u32 { held >> source_bits }

pub inline fn source_of(held: Claim) -> Size { Int(held & (max_specks - 1)) }

// The targets are a range of the next frame, and are numbered from its first. A source with no
// match has the size of that range for its target.
pub data Pairs { first: Size = 0, targets: List<u32> = [], claims: List<Claim> = [] }

pub fn Pairs.end(self) -> Size { @first + @claims.size }

// Each list is the other's inverse, so no speck of either frame has two partners.
pub spec fn is_one_to_one(targets: [u32], claims: [Claim], nobody: Int) -> Bool {
  0 <= nobody <= claims.size
    and (every source, target in targets {
      target == nobody
        or target < nobody and claims[target] != unclaimed and source_of(claims[target]) == source
    })
    and (every target, held in claims {
      held == unclaimed
        or target < nobody and source_of(held) < targets.size and targets[source_of(held)] == target
    })
}

pub spec fn Pairs.is_valid(self) -> Bool { is_one_to_one(@targets, @claims, @claims.size) }

// Specks that have no partner yet, and their numbers.
data Waiting { keys: List<Key>, numbers: List<u32> }

// Takes the predicted places of the strip's specks, and the whole of the next frame.
pub fn Pairs.pair_up(edit self, aims: [Key], frame: [Key], spread: Survey, schedule: Schedule) {
  require aims.size < max_specks, frame.size < max_specks

  // No speck of either frame has two partners.
  claim every source, target in @targets {
    target == @claims.size or source_of(@claims[target]) == source
  }

  claim every target, held in @claims { held == unclaimed or @targets[source_of(held)] == target }

  claim @is_valid() and @targets.size == aims.size

  (first, end) = range_in_reach(aims, frame, schedule.margin)
  targets = frame[first..end]
  @first = first
  keys.reuse(edit @targets, aims.size, 0)
  @targets.fill(u32(targets.size))
  keys.free_if_crowded(edit @claims, aims.size)
  keys.reuse(edit @claims, targets.size + 1, 0)
  @claims.fill(unclaimed)

  var sources = Waiting { keys: [], numbers: numbers_below(aims.size) }
  var free = Waiting { keys: [], numbers: numbers_below(targets.size) }
  var chains = Chains { heads: [], links: List.filled(targets.size, 0) }
  for round, plan in schedule.rounds {
    if sources.numbers.is_empty() or free.numbers.is_empty() { break }
    (source_keys, free_keys) = if round == 0 {
      (aims, targets)
    } else {
      (sources.keys[..], free.keys[..])
    }

    side = plan.longest_side(
      spread,
      Unpaired { count: source_keys.size, out_of: aims.size },
      Unpaired { count: free_keys.size, out_of: targets.size },
    )

    grid = Grid.new(plan.grid_shift, side, free_keys.size)
    chains.fill(grid, free_keys, free.numbers)
    picks = chains.pick_by(plan.rule, grid, source_keys, targets)
    @grant(round, picks, sources.numbers, aims, targets)
    if round + 1 == schedule.rounds.size { break }

    nobody = u32(targets.size)
    sources = still_waiting(round, sources.numbers, aims, @targets, nobody)
    free = still_waiting(round, free.numbers, targets, @claims, unclaimed)
  }

  @claims.pop()
}

// Whether these are different specks, none of which has a partner.
spec fn are_waiting(numbers: [u32], states: [u32], idle: Int) -> Bool {
  keys.is_rising(numbers)
    and every number in numbers { states.get(number) is some(state) and state == idle }
}

simd fn numbers_below(count: Size) -> List<u32> {
  claim result.size == count and every at, number in result { number == u32.wrap(at) }

  List.filled_by(count, number => u32.wrap(number))
}

// The part of the frame that's within reach of any of these places, along the first axis on which
// its specks differ.
simd fn range_in_reach(aims: [Key], frame: [Key], reach: Int) -> (Size, Size) {
  differences = (frame.first() else 0) ^ (frame.last() else 0)
  axis = if keys.field(differences, 0) != 0 {
    0
  } else if keys.field(differences, 1) != 0 {
    1
  } else {
    2
  }

  var low = u32.max_value(), high = u32(0)
  for aim in aims {
    (low, high) = (min(low, u32(keys.field(aim, axis))), max(high, u32(keys.field(aim, axis))))
  }

  first = frame.partition_point(key => keys.field(key, axis) < Int(low) - reach)
  (first, max(frame.partition_point(key => keys.field(key, axis) <= Int(high) + reach), first))
}

// Hashes cubes whose side is a power of two.
data Grid { shift: Offset, cube_mask: u64, slot_bits: Int where 1 <= it <= 32 }

fn Grid.new(sixteenths: Int, longest_side: F64, specks: Size) -> Grid {
  side = 1 << (u64(longest_side.to_int_clamped(1, 1 << 16)).bit_width() - 1)
  Grid {
    shift: keys.diagonal(side * sixteenths / 16),
    cube_mask: ~keys.diagonal(side - 1),
    slot_bits: u64(specks).bit_width() + 1,
  }
}

inline fn Grid.hash(self, specks: [Key], edit slots: [u32; block_size]) {
  require specks.size <= block_size

  (shift, cube_mask, dropped) = (@shift, @cube_mask, 64 - @slot_bits)
  for at, key in specks {
    cube = (key +% shift) & cube_mask
    slots[at] = u32.wrap(((cube ^ (cube >> 29)) *% 0x9e37_79b9_7f4a_7c15) >> dropped)
  }
}

// For each slot, the last target that went into it, and for each target, the one before it. Where
// there's none, they lead to some other target, which is harmless.
data Chains { heads: List<u32>, links: List<u32> }

simd fn Chains.fill(edit self, grid: Grid, specks: [Key], numbers: [u32]) {
  require numbers.size == specks.size, specks.size > 0

  @heads.clear()
  @heads.grow_to(1 << grid.slot_bits, numbers[0])
  edit heads = @heads[..]
  edit links = @links[..]
  var slots = [u32(0); block_size]
  for first in 0..specks.size by block_size {
    end = min(first + block_size, specks.size)
    grid.hash(specks[first..end], edit slots)
    for at, number in numbers[first..end] { links[number] = replace(edit heads[slots[at]], number) }
  }
}

fn Chains.pick_by(self, rule: Rule, grid: Grid, aims: [Key], targets: [Key]) -> List<u32> {
  match rule {
    :in_reach(reach) => @pick_in_reach(grid, aims, targets, reach)
    :nearer(max_square) => @pick_nearer(grid, aims, targets, F32(max_square))
  }
}

simd fn Chains.pick_in_reach(
  self,
  grid: Grid,
  aims: [Key],
  targets: [Key],
  reach: Offset,
) -> List<u32> {
  @pick(grid, aims, targets, (last, other) => {
    (keys.excess(last, reach) == 0, keys.excess(other, reach) == 0)
  })
}

simd fn Chains.pick_nearer(
  self,
  grid: Grid,
  aims: [Key],
  targets: [Key],
  max_square: F32,
) -> List<u32> {
  @pick(grid, aims, targets, (last, other) => {
    (square(last) <= min(square(other), max_square), square(other) <= max_square)
  })
}

inline fn square(by: Offset) -> F32 {
  [x, y, z] = space.per_axis(axis => F32(i32(keys.component(by, axis))))
  x * x + y * y + z * z
}

// Returns a target for each aim, or the count of targets where neither of the two will do. `judge`
// gets their offsets from the aim, and says whether to take the last, and if not, the other.
inline fn Chains.pick(
  self,
  grid: Grid,
  aims: [Key],
  targets: [Key],
  judge: fn(Offset, Offset) -> (Bool, Bool),
) -> List<u32> {
  require @links.size == targets.size

  (heads, links, nobody) = (@heads[..], @links[..], u32(targets.size))
  var picks = List.filled(aims.size, u32(0)), slots = [u32(0); block_size]
  var lasts = [u32(0); block_size], last_keys = [Key(0); block_size]
  var others = [u32(0); block_size], other_keys = [Key(0); block_size]
  for first in 0..aims.size by block_size {
    block = aims[first..min(first + block_size, aims.size)]
    grid.hash(block, edit slots)
    for at in 0..block.size { lasts[at] = heads[slots[at]] }
    for at in 0..block.size {
      other = links[lasts[at]]
      (others[at], last_keys[at], other_keys[at]) = (other, targets[lasts[at]], targets[other])
    }

    edit picked = picks[first..first + block.size]
    for at, aim in block {
      (takes_last, takes_other) = judge(last_keys[at] -% aim, other_keys[at] -% aim)
      second = if takes_other { others[at] } else { nobody }
      picked[at] = if takes_last { lasts[at] } else { second }
    }
  }

  picks
}

simd fn Pairs.grant(
  edit self,
  round: Int,
  picks: [u32],
  sources: [u32],
  aims: [Key],
  targets: [Key],
) {
  require picks.size == sources.size, 0 <= round < 15
  proved require @targets.size == aims.size < max_specks,
    @claims.size == targets.size + 1 <= max_specks
  proved require is_one_to_one(@targets, @claims, targets.size)
  proved require are_waiting(sources, @targets, targets.size)
  claim @targets.size == aims.size and @claims.size == targets.size + 1
  claim is_one_to_one(@targets, @claims, targets.size)

  rank = u32(round) << source_bits
  nobody = targets.size
  var contested = List<(u32, u32)>()
  edit claims = @claims[..]
  edit found = @targets[..]
  for at, pick in picks {
    invariant every later in at..sources.size { found[sources[later]] == nobody }
    invariant every entry in contested {
      every later in at..sources.size { entry.1 < sources[later] }
    }

    if claims[pick] != unclaimed {
      contested.push((pick, sources[at]))
      continue
    }

    claims[pick] = rank | sources[at]
    claims[nobody] = unclaimed
    found[sources[at]] = pick
  }

  @settle(contested, rank, aims, targets)
}

proof fn claim_reads_back(round: u32, source: u32) {
  require round < 15, source < max_specks
  claim source_of((round << source_bits) | source) == source
  claim (round << source_bits) | source != unclaimed
}

// Whether these picks are of real targets, by different sources that have none yet.
spec fn are_contested(contested: [(u32, u32)], targets: [u32], nobody: Int) -> Bool {
  (every (pick, source) in contested {
    pick < nobody and source < targets.size and targets[source] == nobody
  })
    and every j in 0..contested.size {
      every i in 0..j { contested[i].1 != contested[j].1 }
    }
}

// A source whose pick was taken gets a free duplicate of it if there's one, or else the closer
// wins.
fn Pairs.settle(
  edit self,
  take contested: List<(u32, u32)>,
  rank: u32,
  aims: [Key],
  targets: [Key],
) {
  proved require @targets.size == aims.size < max_specks,
    @claims.size == targets.size + 1 <= max_specks
  proved require is_one_to_one(@targets, @claims, targets.size)
  proved require are_contested(contested, @targets, targets.size)
  proved require rank >> source_bits < 15 and rank == (rank >> source_bits) << source_bits
  claim @targets.size == aims.size and @claims.size == targets.size + 1
  claim is_one_to_one(@targets, @claims, targets.size)

  contested.sort_by_int(((pick, _)) => Int(pick))
  var spare = 0
  for at, (pick, source) in contested {
    invariant every later in at..contested.size { @targets[contested[later].1] == targets.size }
    invariant at == 0 or spare < targets.size

    proof claim_reads_back(rank >> source_bits, source)
    if at == 0 or contested[at - 1].0 != pick { spare = Int(pick) }
    while spare > 0 and targets[spare - 1] == targets[pick] and @claims[spare] != unclaimed {
      spare -= 1
    }

    if @claims[spare] == unclaimed {
      (@claims[spare], @targets[source]) = (rank | source, u32(spare))
      continue
    }

    holder = source_of(@claims[pick])
    if keys.distance(aims[source], targets[pick]) < keys.distance(aims[holder], targets[pick]) {
      (@claims[pick], @targets[source]) = (rank | source, pick)
      @targets[holder] = u32(targets.size)
    }
  }
}

// Those of the numbers whose state is still `idle`. In the first round, they're all of the numbers.
simd fn still_waiting(
  round: Int,
  numbers: [u32],
  specks: [Key],
  states: [u32],
  idle: u32,
) -> Waiting {
  proved require keys.is_rising(numbers), round > 0 or numbers.size <= states.size
  claim are_waiting(result.numbers, states, idle)

  var left = List<u32>()
  if round == 0 {
    left = keys.positions_where(numbers.size, at => states[at] == idle)
  } else {
    var count = 0
    left.grow_to(numbers.size + 1, 0)
    for at, number in numbers {
      invariant every i in 0..count {
        every later in at..numbers.size { left[i] < numbers[later] }
      }

      left[count] = number
      count += Int(states[number] == idle)
    }

    left.truncate(count)
  }

  Waiting { keys: left.map(number => specks[number]), numbers: left }
}

// Strips may claim the same speck. It goes to the earliest round, and then to the earliest strip.
pub spec fn loses_to(all: [Pairs], strip: Int, target: Int, rival: Int) -> Bool {
  require 0 <= strip < all.size, 0 <= rival < all.size

  theirs = all[strip].first + target - all[rival].first
  rival != strip
    and 0 <= target < all[strip].claims.size
    and 0 <= theirs < all[rival].claims.size
    and all[strip].claims[target] != unclaimed
    and round_of(all[rival].claims[theirs])
      < round_of(all[strip].claims[target]) + if rival < strip { 1 } else { 0 }
}

// Returns the targets of one strip whose claims don't stand.
pub simd fn lost_claims(all: [Pairs], strip: Size) -> List<Size> {
  require strip < all.size
  claim every rival in 0..all.size {
    every target in 0..all[strip].claims.size {
      if loses_to(all, strip, target, rival) { result.has(target) }
    }
  }

  own = all[strip]
  var lost = List<Size>()
  for rival_strip, rival in all {
    (first, end) = (max(own.first, rival.first), min(own.end(), rival.end()))
    if rival_strip == strip or first >= end { continue }
    mine = own.claims[first - own.first..end - own.first]
    theirs = rival.claims[first - rival.first..end - rival.first]
    handicap = u32(rival_strip < strip)
    found = keys.positions_where(mine.size, at => {
      (mine[at] != unclaimed) & (round_of(theirs[at]) < round_of(mine[at]) + handicap)
    })

    more: List<Size> = found.map(at => first - own.first + at)

    lost.append(more)
  }

  lost
}
