// Finds the flow where the field has lost it, as it has at the start or after a gust.
//
// Once specks move farther than they are apart, the nearest one is no guide. But a small patch of
// them keeps its shape, so each node of the lattice looks for its own patch in the next frame. A
// few nodes search far and wide, and each one that's found tells its neighbors where to look.
import parallel
import ./flow { Lattice }
import ./grid { Grid }
import ./space { Vector, map_axes }
import ./survey { Survey }

const patch_size = 16

// A patch is found if this many of its specks land on one. A wide search has many more chances to
// be fooled, so it asks for more.
const hits_nearby = 11
const hits_far = 13

// How many specks a target would hold by chance. That sets how close counts as landing.
const chance_per_target = 0.2

// The speck in the middle of a patch may have departed, so a nearby search tries this many.
const anchors = 3

// A wide search covers about this many cells, and there's one for each so many specks.
const cells_far = 1400
const specks_per_far_search = 8000
const fewest_far_searches = 4

// In dense smoke, noise makes many patches seem lost, and some then turn up elsewhere by chance. A
// wrong velocity would stay in the field for good, so other specks have to bear a find out. Where
// the field already follows the flow in one patch of so many, they have to do so by a clear lead.
const max_witnesses = 64
const followed_one_in = 16
const clear_lead = 8

// The predicted places of the specks in the middle of a node's part of the frame, innermost first.
// The witnesses are the indexes of those around them.
data Patch { places: [Vector; patch_size], tolerance_squared: F64, witnesses: List<Size> }

type Search {
  lattice: Lattice,
  patches: List<Patch?>,   // A node with too few specks has none.
  offsets: List<Vector?>,  // For each node that's been found, how far its predictions are off.
}

// Returns how far the predictions around each node are off, which is zero where they're right.
// `predict` takes an index in `sources`, the previous frame.
pub fn find_offsets(
  lattice: Lattice,
  sources: [Vector],
  targets: [Vector],
  next: Survey,
  grid: Grid,
  predict: pure fn(Size) -> Vector,
) -> List<Vector> {
  patches = find_patches(lattice, sources, next.wide_axes(), predict)
  var search = Search { lattice, patches, offsets: List.filled(patches.size, none) }
  var found = List<Int>()
  for node, patch in search.patches {
    if patch is some(known) and known.probe([0; 3], hits_nearby, grid) is not none {
      found.push(node)
    }
  }

  least_lead = if followed_one_in * found.size > search.patch_count() { clear_lead } else { 0 }
  for node in found { search.offsets[node] = [0; 3] }
  _ = search.spread_from(found, grid)

  // Some nodes are always lost, such as those at the outlet, and aren't worth a wide search.
  if 4 * search.lost_nodes().size > search.patch_count() {
    cloud_shift =
      space.minus(space.center_of(targets), space.center_of(List.filled_by(sources.size, predict)))
    search.search_far(
      max(sources.size / specks_per_far_search, fewest_far_searches),
      cloud_shift,
      grid,
    )
  }

  search.drop_doubtful(least_lead, grid, predict)
  search.filled_offsets()
}

// Looks around the prediction, and by turns around where the whole cloud seems to have gone.
fn Search.search_far(edit self, searches: Size, cloud_shift: Vector, grid: Grid) {
  reach = grid.reach_covering(cells_far)
  lost = @lost_nodes()
  for turn in 0..searches {
    node = lost[(2 * turn + 1) * lost.size / (2 * searches)]
    if @offsets[node] is not none { continue }
    patch = @patches[node] else continue
    guess = if turn % 2 == 0 { [0; 3] } else { cloud_shift }
    @offsets[node] =
      patch.locate(guess, turn / 2 % anchors, reach, hits_far, grid)?.offset else continue

    // A find that no neighbor bears out was probably chance.
    gained = @spread_from([node], grid)
    if gained.size < min(3, (@patch_count() + 1) / 2) {
      for doubted in gained { @offsets[doubted] = none }
    }
  }
}

fn Search.patch_count(self) -> Int { @patches.count(patch => patch is not none) }

fn Search.lost_nodes(self) -> List<Int> {
  List
    .filled_by(@patches.size, node => node)
    .filter(node => @patches[node] is not none and @offsets[node] is none)
}

// Has the neighbors of these nodes search nearby, and then theirs. Returns them all, if found.
fn Search.spread_from(edit self, take found: List<Int>, grid: Grid) -> List<Int> {
  var done = 0
  while done < found.size {
    guess = @offsets[found[done]] else panic("a node that was found has an offset")
    for node in @lattice.neighbors(found[done]) {
      if @offsets[node] is not none { continue }
      patch = @patches[node] else continue
      for anchor in 0..anchors {
        sighting = patch.locate(guess, anchor, 1, hits_nearby, grid) else continue
        @offsets[node] = sighting.offset
        found.push(node)
        break
      }
    }

    done += 1
  }

  found
}

// Forgets each find whose witnesses don't land `least_lead` more often there than as predicted.
fn Search.drop_doubtful(edit self, least_lead: Int, grid: Grid, predict: pure fn(Size) -> Vector) {
  for node, patch in @patches {
    (some(known), some(offset)) = (patch, @offsets[node]) else continue
    if offset == [0; 3] { continue }
    lead = known.witnesses.map(predict).sum(place => {
      Int(known.lands(space.plus(place, offset), grid)) - Int(known.lands(place, grid))
    })

    if lead < least_lead { @offsets[node] = none }
  }
}

// A node that wasn't found takes the offset of the nearest that was.
fn Search.filled_offsets(edit self) -> List<Vector> {
  var queue = List.filled_by(@offsets.size, node => node).filter(node => @offsets[node] is not none)
  var done = 0
  while done < queue.size {
    for node in @lattice.neighbors(queue[done]) {
      if @offsets[node] is none {
        @offsets[node] = @offsets[queue[done]]
        queue.push(node)
      }
    }

    done += 1
  }

  @offsets.map(offset => offset else [0; 3])
}

data Sighting { offset: Vector, hits: Int, squared_errors: F64 }

fn Sighting.beats(self, rival: Sighting) -> Bool {
  @hits > rival.hits or @hits == rival.hits and @squared_errors < rival.squared_errors
}

// Tries putting one of the patch's specks on each speck within `reach` cells of the guess.
fn Patch.locate(
  self,
  guess: Vector,
  anchor: Int,
  reach: Int,
  hits_needed: Int,
  grid: Grid,
) -> Sighting? {
  var best: Sighting? = none
  grid.each_near(space.plus(@places[anchor], guess), reach, candidate => {
    offset = space.minus(candidate, @places[anchor])
    if @probe(offset, best?.hits else hits_needed, grid) is some(sighting) {
      if best is some(rival) and not sighting.beats(rival) { return }
      best = sighting
    }
  })

  best
}

// Moves the patch by the offset, and counts the specks that land on one. If enough do, it returns
// the offset at which they'd land best.
fn Patch.probe(self, offset: Vector, hits_needed: Int, grid: Grid) -> Sighting? {
  var hits = 0, squared_errors = 0.0, total = [0.0; 3]
  for tried, place in @places {
    if hits + patch_size - tried < hits_needed { return none }
    point = space.plus(place, offset)
    neighbor = grid.nearest_within(point, @tolerance_squared, _ => true) else continue
    error = space.minus(neighbor.position, point)
    for axis in 0..3 { total[axis] += F64(error[axis]) }
    squared_errors += neighbor.distance_squared
    hits += 1
  }

  if hits < hits_needed { return none }
  mean = map_axes(total, sum => space.nearest_int(sum / F64(hits)))
  Sighting { offset: space.plus(offset, mean), hits, squared_errors }
}

fn Patch.lands(self, point: Vector, grid: Grid) -> Bool {
  grid.nearest_within(point, @tolerance_squared, _ => true) is not none
}

fn find_patches(
  lattice: Lattice,
  sources: [Vector],
  wide_axes: Int,
  predict: pure fn(Size) -> Vector,
) -> List<Patch?> {
  var members = List.filled(lattice.size(), List<Size>())
  for source, speck in sources {
    if space.is_first_at_place(sources, source) {
      members[lattice.nearest_node(speck)].push(source)
    }
  }

  var patches = parallel.map(members, group => Patch.of(group, sources, wide_axes, predict))

  // A patch that's sparse by chance would have targets so large that it's found anywhere.
  tolerances = patches.filter_map(patch => patch?.tolerance_squared).sorted_by(square => square)
  for edit patch in patches {
    if edit patch is some(known) {
      known.tolerance_squared = min(known.tolerance_squared, tolerances[tolerances.size / 2])
    }
  }

  patches
}

fn Patch.of(
  group: [Size],
  sources: [Vector],
  wide_axes: Int,
  predict: pure fn(Size) -> Vector,
) -> Patch? {
  if group.size < patch_size { return none }
  center = space.center_of(group.map(source => sources[source]))
  var by_distance =
    group.map(source => (space.length_squared(space.minus(sources[source], center)), source))
  by_distance.sort_by(((square, _)) => square)

  // The patch's own radius shows how dense the smoke is here.
  shrink = (chance_per_target / F64(patch_size)).pow(2.0 / F64(wide_axes))
  var places = [[0; 3]; patch_size]
  for rank in 0..patch_size { places[rank] = predict(by_distance[rank].1) }
  Patch {
    places,
    tolerance_squared: by_distance[patch_size - 1].0 * shrink,
    witnesses: by_distance[patch_size..].first_items(max_witnesses).map(((_, source)) => source),
  }
}
