// Finds how far some predictions are off, when that's farther than pairing reaches. Every speck
// within reach of a prediction suggests an offset, and the right one is suggested again and again.
import /src/space
import /src/survey { Survey }
import ./keys { Key, Offset }

pub const patch_size = 32
const fewest_hits = 8

// The speck that's asked first may have departed, so this many are asked.
const anchors = 5

// How many specks would be close enough to count as a hit, by chance.
const chance_per_hit = 0.03

// No more of the frame than this is scanned for one prediction, however crowded it is.
const max_scan = 1 << 15
const max_votes = 512

// `spacings` is how far to look, in the room that a speck has.
pub fn find_offset(aims: [Key], frame: [Key], spread: Survey, spacings: F64) -> Offset? {
  reach = (spacings * spread.side_holding(1.0)).to_int_clamped(1, keys.max_reach / 4)
  tolerance = (spread.side_holding(chance_per_hit) / 2.0).to_int_clamped(0, reach)
  votes = aims.map(aim => offsets_near(aim, frame, reach))
  var best = List<Offset>()
  for suggestions in votes.first_items(anchors) {
    for offset in suggestions {
      found = hits(offset, votes, keys.diagonal(tolerance))
      if found.size > best.size { best = found }
    }

    if 2 * best.size > aims.size { break }
  }

  if best.size < max(fewest_hits, 3 * aims.size / 8) { return none }
  [x, y, z] =
    space.per_axis(axis => best.map(hit => keys.component(hit, axis)).sorted()[best.size / 2])
  keys.offset(x, y, z)
}

simd fn offsets_near(aim: Key, frame: [Key], reach: Int) -> List<Offset> {
  middle = frame.partition_point(key => key < aim)
  nearby = frame[max(middle - max_scan / 2, 0)..min(middle + max_scan / 2, frame.size)]
  first = nearby.partition_point(key => keys.field(key, 0) < keys.field(aim, 0) - reach)
  window =
    nearby[first..nearby.partition_point(key => keys.field(key, 0) <= keys.field(aim, 0) + reach)]
  limit = keys.diagonal(reach)
  found = keys.positions_where(window.size, at => keys.excess(window[at] -% aim, limit) == 0)
  found.first_items(max_votes).map(at => window[at] -% aim)
}

// A vote near the offset, from each speck that has one. It gives up once most have had none.
simd fn hits(offset: Offset, votes: [List<Offset>], tolerance: Offset) -> List<Offset> {
  var found = List<Offset>()
  for tried, suggestions in votes {
    if tried > anchors + 3 * found.size { break }
    if suggestions.find_where(vote => keys.excess(vote -% offset, tolerance) == 0) is some(at) {
      found.push(suggestions[at])
    }
  }

  found
}
