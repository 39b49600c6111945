// Tells where the field has lost the flow, and gives those nodes a new guess.
import parallel
import /src/flow { Field, Lattice, fine_bits }
import /src/space { Vector, per_axis }
import /src/survey { Survey }
import ./fitting { Sample }
import ./history { History }
import ./keys { Key, Offset }
import ./rounds
import ./scouting
import ./winds { Cells, Winds, block_size }

// A place has lost the flow if under this share of the specks around it are found, beyond flukes.
const least_found = 0.25
const fewest_to_judge = 12

const scouts = 16

// A scout picks its patch from this many times as many specks.
const choice = 1.5

// Of some specks, how many were predicted to be in view, and how many of those were found.
// The second count is in the high half, so that tallies add up in one sum.
type Tally = u64
const one_found: Tally = (1 << 32) + 1

inline fn sought(tally: Tally) -> Int { Int(tally & 0xffff_ffff) }

// A tally for each of a run of cells.
pub type Census { first: Size, tallies: List<Tally> }

pub fn Census.empty() -> Census { Census { first: 0, tallies: [] } }

// Takes a sample of a strip, and the predicted place of each speck in it.
pub simd fn Census.of(lattice: Lattice, sample: Sample, aims: [Key], spread: Survey) -> Census {
  if aims.is_empty() { return Census.empty() }
  (first, end) = winds.cells_around(lattice, sample.keys)
  (low, high) = (keys.key_at(spread.bounds.low), keys.key_at(spread.bounds.high))
  reach = keys.diagonal(rounds.sure_reach(spread))
  var tallies = List.filled(end - first, Tally(0)), cells = Cells {}, marks = [Tally(0); block_size]
  for start in 0..aims.size by block_size {
    stop = min(start + block_size, aims.size)
    winds.locate(lattice, sample.keys[start..stop], edit cells)
    (own, targets) = (aims[start..stop], sample.targets[start..stop])
    for at, aim in own {
      var is_in_view = true
      for axis in 0..3 {
        along = keys.field(aim, axis)
        is_in_view &= (keys.field(low, axis) <= along) & (along <= keys.field(high, axis))
      }

      is_found = (targets[at] != fitting.nowhere) & (keys.excess(targets[at] -% aim, reach) == 0)
      marks[at] = if is_found { one_found } else { u64(is_in_view) }
    }

    for at in 0..own.size { tallies[Int(cells.nodes[at]) - first] +%= marks[at] }
  }

  Census { first, tallies }
}

// A tally for each node, of the cells that it's a corner of, and how many in 256 have to be found.
pub type Standing { tallies: List<Tally>, needed: Int where 0 <= it <= 256 }

pub simd fn Standing.of(lattice: Lattice, strips: [Census], spread: Survey) -> Standing {
  var tallies = List.filled(lattice.size(), Tally(0))
  for corner, step in lattice.corner_steps() {
    // A lattice that's one node thick has no far side.
    if [0, 1, 2].any(axis => (corner << axis) & 4 != 0 and lattice.counts[axis] == 1) { continue }
    for census in strips {
      edit corners = tallies[min(census.first + step, lattice.size())..]
      for cell in 0..min(census.tallies.size, corners.size) {
        corners[cell] +%= census.tallies[cell]
      }
    }
  }

  share = least_found + (1.0 - least_found) * spread.fluke_chance()
  Standing { tallies, needed: (256.0 * share).to_int_clamped(0, 256) }
}

inline fn Standing.is_lost(self, tally: Tally) -> Bool {
  Int(tally >> 32) * 256 < sought(tally) * @needed
}

// The share of the smoke that's around lost nodes. With none in view, that's all of it.
pub simd fn Standing.lost_share(self) -> F64 {
  var lost = 0, all = 0
  for tally in @tallies {
    lost +%= if @is_lost(tally) { sought(tally) } else { 0 }
    all +%= sought(tally)
  }

  if all == 0 { 1.0 } else { F64(lost) / F64(all) }
}

// The two frames that are being matched.
pub data Scene { past: read History, frame: [Key], spread: Survey }

// Sends scouts to some of the lost nodes, which depend on the pass. Then each node that isn't found
// is taken to be as far from `expected` as the nearest that are. Returns false if none is found.
pub fn Scene.rescue(
  self,
  edit field: Field,
  expected: Field,
  standing: Standing,
  pass: Int,
) -> Bool {
  wind = Winds.of(field) else return false
  expected_wind = Winds.of(expected) else return false
  var is_found =
    standing.tallies.map(tally => sought(tally) >= fewest_to_judge and not standing.is_lost(tally))
  lost = List
    .filled_by(is_found.size, node => node)
    .filter(node => standing.is_lost(standing.tallies[node]))
  chosen = survey.sample_indexes(lost.size, scouts).map(at => lost[(at + 7 * pass) % lost.size])
  sightings = parallel.filled_by(chosen.size, at => {
    (node, place) = (chosen[at], field.lattice.position(chosen[at]))
    @scout(place, wind).map(offset => (field.nodes[node], offset))
      else @scout(place, expected_wind).map(offset => (expected.nodes[node], offset))
  })

  for at, sighting in sightings {
    (velocity, offset) = sighting else continue
    field.nodes[chosen[at]] = velocity
    nudge_by(edit field, chosen[at], offset)
    is_found[chosen[at]] = true
  }

  if not is_found.has(true) { return false }
  spread_out(edit field, expected, is_found)
  true
}

pub fn nudge_by(edit field: Field, node: Int, offset: Offset) {
  field.nudge(node, per_axis(axis => F64(keys.component(offset, axis) * (1 << fine_bits))))
}

// How far the predictions around a place are off.
fn Scene.scout(self, place: Vector, wind: Winds) -> Offset? {
  center = try keys.key_of(
    per_axis(axis => place[axis].clamp(@spread.bounds.low[axis], @spread.bounds.high[axis]))
  )
  patch_size = scouting.patch_size(@spread)
  reach =
    (@spread.side_holding(choice * F64(patch_size)) / 2.0).to_int_clamped(1, keys.max_reach / 4)
  var specks = List<Key>(), slips = List<Offset>()
  for strip in @past.strips {
    for at in scouting.indexes_near(center, strip.keys, reach) {
      specks.push(strip.keys[at])
      slips.push(strip.slips[at])
    }
  }

  aims = wind.aimed(@past.carry, specks, slips).keys
  patch = survey.sample_indexes(specks.size, patch_size).map(at => aims[at])
  scouting.find_offset(patch, @frame, @spread, scouting.far)
}

// Works outward from the nodes that are found, a layer at a time.
fn spread_out(edit field: Field, expected: Field, take is_found: List<Bool>) {
  lattice = field.lattice
  var layer = List.filled_by(is_found.size, node => node).filter(node => is_found[node])
  while not layer.is_empty() {
    layer =
      layer.flat_map(node => lattice.neighbors(node)).filter(node => not is_found[node]).sorted()
    layer.dedup()
    for node in layer {
      guides = lattice.neighbors(node).filter(other => is_found[other])
      shift = per_axis(axis => {
        total = guides.sum(guide => field.nodes[guide][axis] - expected.nodes[guide][axis])
        F64(total / guides.size + expected.nodes[node][axis] - field.nodes[node][axis])
      })

      field.nudge(node, shift)
    }

    for node in layer { is_found[node] = true }
  }
}
