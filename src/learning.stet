// Learns the flow from matches. A frame is matched by the field that earlier matches gave, and then
// the field is fitted to the new ones.
//
// Only the packer runs this, and what it finds is written into the frame. So a mistake here, or in
// the floats that it uses, can cost bits but never a position.
import parallel
import ./codes { Width }
import ./delta { Carry }
import ./flow { Field, Lattice, Update, Velocity }
import ./grid { Grid }
import ./matching { Matching }
import ./search
import ./space { Vector, map_axes, per_axis }
import ./survey { Survey }
import ./unpacker { Unpacker }

const specks_per_node = 60.0
const fewest_specks_per_node = 16
const rehearsals = 4
const miss_samples = 1024
pub const carries: List<Carry> = [-8, -6, -4, -2, 0, 2, 4, 6, 8, 10, 12, 14, 15, 16]
const unit = F64(1 << flow.fine_bits)

// Returns a lattice over the bulk of a frame. Resampling blurs a field, so nodes stay on multiples
// of their spacing, and the last spacing is kept while it's nearly right.
pub fn choose_lattice(spread: Survey, last_spacing_bits: Width) -> Lattice {
  ideal = spread.side_holding(specks_per_node).log2()
  var spacing_bits = if (ideal - F64(last_spacing_bits)).abs() < 0.7 {
    last_spacing_bits
  } else {
    ideal.round().to_int_clamped(0, 62)
  }

  // Thin smoke in a large box would need too many empty nodes. Three along each axis always do.
  max_nodes = F64(max(spread.places / fewest_specks_per_node, 27))
  loop {
    origin: Vector = map_axes(spread.bulk.low, low => low >> spacing_bits << spacing_bits)
    gaps: [u64; 3] = per_axis(axis => {
      extent = space.distance_up(origin[axis], spread.bulk.high[axis])
      if spread.bulk.extent(axis) == 0 { 0 } else { extent.ceil_div(u64(1) << spacing_bits) }
    })

    if (F64(gaps[0]) + 1.0) * (F64(gaps[1]) + 1.0) * (F64(gaps[2]) + 1.0) <= max_nodes {
      return Lattice { origin, spacing_bits, counts: map_axes(gaps, gap => Int(gap) + 1) }
    }

    spacing_bits += 1
  }
}

pub data Tracking { update: Update, carry: Carry, pairs: Matching }

// Matches the last frame with these specks, and returns the predictor that suits those matches.
pub fn track(past: Unpacker, lattice: Lattice, specks: [Vector], spread: Survey) -> Tracking {
  grid = Grid(specks, spread)
  known = past.field.resampled(lattice)
  var model = Model { field: known, carry: past.carry }
  offsets = search.find_offsets(lattice, past.frame.specks, specks, spread, grid, source => {
    past.predict(source, known.at(past.frame.specks[source]), past.carry)
  })

  for node, offset in offsets {
    model.field.nudge(node, map_axes(offset, units => F64(units) * unit))
  }

  // In a steady flow, the first rehearsal finds nothing to change.
  for round in 0..rehearsals {
    if model.learn(past, model.rehearse(past, grid, round)).has_settled { break }
  }

  winds = past.winds(model.field)
  pairs = Matching.nearest(specks, grid, winds.size, source => {
    past.predict(source, winds[source], model.carry)
  })

  var misses = List<Miss>()
  for source, found in pairs.targets {
    if found is some(target) {
      misses.push(Miss.of(past, source, specks[target], winds[source]))
    }
  }

  lesson = model.learn(past, misses)
  Tracking {
    update: update_between(known, model.field, lesson.typical_miss),
    carry: model.carry,
    pairs,
  }
}

type Model { field: Field, carry: Carry }

// A cheap stand-in for matching. One speck in every few just takes the nearest to its prediction.
fn Model.rehearse(self, past: Unpacker, grid: Grid, round: Int) -> List<Miss> {
  misses = parallel.filled_by(past.frame.specks.size / rehearsals, step => {
    source = step * rehearsals + round
    wind = @field.at(past.frame.specks[source])
    grid
      .nearest(past.predict(source, wind, @carry), _ => true)
      .map(neighbor => Miss.of(past, source, neighbor.position, wind))
  })

  misses.filter_map(miss => miss)
}

data Lesson { typical_miss: F64, has_settled: Bool }

fn Model.learn(edit self, past: Unpacker, misses: [Miss]) -> Lesson {
  sample = survey.sample_indexes(misses.size, miss_samples).map(index => misses[index])
  typical_miss = median_length(sample)
  shift = fit(edit @field, past.frame.specks, misses, typical_miss)
  last_carry = replace(edit @carry, best_carry(@carry, past.slips, sample))
  Lesson {
    typical_miss,
    has_settled: shift < typical_miss / 3.0 and (@carry - last_carry).abs() <= 2,
  }
}

// How far a speck went beyond the field's velocity, in its units. Slips are left out of this. If
// the field were fitted to what they leave over, it could wander off while they made up for it.
data Miss { source: Size, by: [F64; 3] }

fn Miss.of(past: Unpacker, source: Size, position: Vector, wind: Velocity) -> Miss {
  displacement = space.minus(position, past.frame.specks[source])
  Miss { source, by: per_axis(axis => F64(displacement[axis]) * unit - F64(wind[axis])) }
}

fn length_squared(v: [F64; 3]) -> F64 { v[0] * v[0] + v[1] * v[1] + v[2] * v[2] }

// Positions are rounded, so this is never taken to be under a quarter of a unit.
fn median_length(misses: [Miss]) -> F64 {
  squares = misses.map(miss => length_squared(miss.by)).sorted_by(square => square)
  median = if squares.is_empty() { 0.0 } else { squares[squares.size / 2].sqrt() }
  max(median, unit / 4.0)
}

// Moves each node by the mean miss of the matches around it, and returns how far that typically
// was. A large miss is probably a wrong match, so it counts for little.
fn fit(edit field: Field, sources: [Vector], misses: [Miss], typical: F64) -> F64 {
  // For each node: the weighted sum of the misses along each axis, and then the sum of the weights.
  var sums = List.filled(field.nodes.size, [0.0; 4])
  falloff = 1.0 / (2.0 * typical).powi(2)
  for miss in misses {
    trust = 1.0 / (1.0 + length_squared(miss.by) * falloff)
    weighted = [miss.by[0] * trust, miss.by[1] * trust, miss.by[2] * trust, trust]
    field.lattice.cell(sources[miss.source]).each_node((node, share) => {
      for k in 0..4 { sums[node][k] += share * weighted[k] }
    })
  }

  var total_squares = 0.0, total_weight = 1.0
  for node, sum in sums {
    // The old value counts as one match, which steadies a node that has few.
    shift: [F64; 3] = per_axis(axis => sum[axis] / (sum[3] + 1.0))
    field.nudge(node, shift)
    total_squares += sum[3] * length_squared(shift)
    total_weight += sum[3]
  }

  (total_squares / total_weight).sqrt()
}

// Returns the carry that best explains the misses. It adds up logarithms, as the codes roughly do,
// so the slips of wrong matches don't sway it.
fn best_carry(used: Carry, slips: [Velocity], misses: [Miss]) -> Carry {
  var best = used, least = F64.infinity()
  for carry in [used] + carries {
    share = F64(carry) / F64(1 << delta.carry_bits)
    var cost = 0.0
    for miss in misses {
      left: [F64; 3] = per_axis(axis => miss.by[axis] - share * F64(slips[miss.source][axis]))
      cost += (length_squared(left) + unit * unit).ln()
    }

    if cost < least { (best, least) = (carry, cost) }
  }

  best
}

// A step is a fraction of the typical miss. Finer ones would only record noise.
pub fn update_between(known: Field, field: Field, typical: F64) -> Update {
  step_bits = (typical / 4.0).log2().to_int_clamped(0, 44)
  half_step = (1 << step_bits) / 2
  steps: List<Vector> = List.filled_by(field.nodes.size, node => {
    per_axis(axis => (field.nodes[node][axis] - known.nodes[node][axis] + half_step) >> step_bits)
  })

  Update { lattice: field.lattice, step_bits, steps }
}
