// Fits the field to a sample of matches, as learning.stet does, but a strip at a time. Only the
// packer runs this, so a mistake here can cost bits but never a position.
import sorted/numbers
import /src/delta { Carry, carry_bits }
import /src/flow { Field, Lattice, fine_bits }
import /src/learning
import /src/space
import /src/survey
import ./keys { Key, Offset }
import ./winds { Cells, Winds, block_size }

pub const unit = F32(1 << fine_bits)
const typical_samples = 80

// If the field were fitted to just what slips leave over, it could wander off while they made up
// for it. So the fit allows for only this much of the share that they're given.
const slip_trust: F32 = 0.75

// A mean of the misses around a node smooths the change that it needs, so it's moved a bit farther.
// Its old value counts as a fraction of a match, which steadies a node that has hardly any.
const overshoot: F32 = 1.15
const inertia: F32 = 0.1

// Specks of the last frame in the standard order, with their slips, and where they went.
pub data Sample { keys: List<Key> = [], slips: List<Offset> = [], targets: List<Key> = [] }

// The target of a speck that has no match. It's out of the range of keys.
pub const nowhere: Key = 0

// How far each speck went beyond the field's velocity, in its units.
pub fn Sample.misses(self, wind: Winds) -> List<Offset> {
  aimed = wind.aimed(0, @keys, @slips)
  @misses_of(aimed.keys, aimed.slips)
}

// The same, from what Winds.aim made of the specks.
pub simd fn Sample.misses_of(self, aims: [Key], take rests: List<Offset>) -> List<Offset> {
  require aims.size == @targets.size, rests.size == @targets.size

  for at, target in @targets { rests[at] = winds.landed(rests[at], target -% aims[at]) }
  rests
}

// For a run of nodes: the weighted sum of the misses around each, along each axis, and then the sum
// of the weights. `typical` is the median miss.
pub data Pulls { first: Size = 0, sums: List<[F32; 4]> = [], typical: F32 = 0.0 }

// What's left of a miss once a share of the slip is allowed for.
inline fn residue(miss: Offset, slip: Offset, share: F32) -> [F32; 3] {
  space.per_axis(
    axis => F32(i32(keys.component(miss, axis))) - share * F32(i32(keys.component(slip, axis)))
  )
}

pub inline fn length_squared(v: [F32; 3]) -> F32 { v[0] * v[0] + v[1] * v[1] + v[2] * v[2] }

// A miss that's much longer than the typical one, or than `leeway`, is probably a wrong match, so
// it counts for little.
pub simd fn Sample.pulls(
  self,
  misses: [Offset],
  lattice: Lattice,
  carry: Carry,
  leeway: F32,
) -> Pulls {
  share = F32(carry) / F32(1 << carry_bits) * slip_trust
  var squares = survey.sample_indexes(misses.size, typical_samples)
    .filter(at => @targets[at] != nowhere)
    .map(at => length_squared(residue(misses[at], @slips[at], share)).bits())
  if squares.is_empty() { return Pulls {} }
  numbers.sort_u32s(edit squares)
  typical = max(F32.from_bits(squares[squares.size / 2]).sqrt(), unit / 4.0)
  falloff = 1.0 / (2.0 * max(typical, leeway)).powi(2)

  (first, end) = winds.cells_around(lattice, @keys)
  per_weight = 1.0 / F32(1 << winds.precision(lattice))
  var corners = List.filled(end - first, [[F32(0); 16]; 2]), cells = Cells {}
  var pulls = [F32(0); 4 * block_size]
  var faces = [F32(0); 4 * block_size]
  var fars = [F32(0); block_size]
  for start in 0..@keys.size by block_size {
    stop = min(start + block_size, @keys.size)
    winds.locate(lattice, @keys[start..stop], edit cells)
    (own, slips, targets) = (misses[start..stop], @slips[start..stop], @targets[start..stop])
    for at in 0..own.size {
      left = residue(own[at], slips[at], share)
      trust = if targets[at] == nowhere {
        0.0
      } else {
        1.0 / (1.0 + length_squared(left) * falloff)
      }

      for axis in 0..3 { pulls[4 * at + axis] = left[axis] * trust }
      pulls[4 * at + 3] = trust
    }

    for at in 0..own.size {
      (y, z) = (F32(cells.y[at]) * per_weight, F32(cells.z[at]) * per_weight)
      fars[at] = F32(cells.x[at]) * per_weight
      (faces[4 * at], faces[4 * at + 1]) = ((1.0 - y) * (1.0 - z), (1.0 - y) * z)
      (faces[4 * at + 2], faces[4 * at + 3]) = (y * (1.0 - z), y * z)
    }

    // A cell has four lanes for each corner. Its first row has both sides along x, and its second
    // has the far one.
    for at in 0..own.size {
      edit cell = corners[Int(cells.nodes[at]) - first]
      var shares = [F32(0); 16]
      for k in 0..16 { shares[k] = faces[4 * at + k / 4] * pulls[4 * at + k % 4] }
      for k in 0..16 { cell[0][k] += shares[k] }
      for k in 0..16 { cell[1][k] = shares[k].mul_add(fars[at], cell[1][k]) }
    }
  }

  for edit cell in corners {
    for k in 0..16 { cell[0][k] -= cell[1][k] }
  }

  var sums =
    List.filled(corners.size + lattice.counts[2] * (lattice.counts[1] + 1) + 1, [F32(0); 4])
  for corner, step in lattice.corner_steps() {
    for cell, sides in corners {
      for k in 0..4 {
        sums[cell + step][k] += sides[corner / 4][4 * (corner % 4) + k]
      }
    }
  }

  sums.truncate(lattice.size() - first)
  Pulls { first, sums, typical }
}

// Moves each node by the mean miss of the matches around it, and returns how far that typically
// was.
pub fn fit(edit field: Field, strips: [Pulls]) -> F32 {
  var sums = List.filled(field.nodes.size, [F32(0); 4])
  for pulls in strips {
    edit own = sums[pulls.first..pulls.first + pulls.sums.size]
    for node, sum in pulls.sums {
      for k in 0..4 { own[node][k] += sum[k] }
    }
  }

  var total_squares = F32(0), total_weight = F32(1)
  for node, sum in sums {
    scale = overshoot / (sum[3] + inertia)
    shift = space.per_axis(axis => sum[axis] * scale)
    field.nudge(node, space.map_axes(shift, speed => F64(speed)))
    total_squares += sum[3] * length_squared(shift)
    total_weight += sum[3]
  }

  (total_squares / total_weight).sqrt()
}

// Returns the carry that best explains the misses. It adds up logarithms, as the codes roughly do,
// so the slips of wrong matches don't sway it. A float's bits will do for its logarithm.
pub simd fn Sample.best_carry(self, wind: Winds, used: Carry) -> Carry {
  misses = @misses(wind)
  var best = used, least = Int.max_value()
  for carry in [used] + learning.carries {
    share = F32(carry) / F32(1 << carry_bits)
    var cost = 0
    for at, slip in @slips[..misses.size] {
      cost +%= (length_squared(residue(misses[at], slip, share)) + unit * unit).bits()
    }

    if cost < least { (best, least) = (carry, cost) }
  }

  best
}
