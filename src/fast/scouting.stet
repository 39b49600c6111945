// Finds how far some predictions are off, when that's farther than pairing reaches. Every speck
// within reach of a prediction suggests an offset, and the right one is suggested again and again.
import /src/space
import /src/survey { Survey }
import ./keys { Key, Offset }

// Beyond flukes, an offset needs this many hits, and three eighths of the rest of the patch. That's
// under a half, since many specks may have departed or be too far off, but far more than a wrong
// offset gets.
const fewest_hits = 8
const least_eighths = 3

// A patch has this many specks, and up to this many more as flukes get likelier. Where half of all
// places are flukes, those keep the hits that are needed four standard deviations above what a
// wrong offset gets. Without them, it would be two.
const smallest_patch = 32
const most_added = 200

// The speck that's asked first may have departed, so this many are asked.
const anchors = 5

// How many specks would be close enough to count as a hit, by chance.
const chance_per_hit = 0.03

// No more of the frame than this is scanned for one prediction, however crowded it is.
const max_scan = 1 << 15
const max_votes = 512

// How far to look, in spacings between specks.
pub const near = 0.5
pub const far = 3.0

pub fn patch_size(spread: Survey) -> Size {
  smallest_patch + (F64(most_added) * spread.fluke_chance()).to_int_clamped(0, most_added)
}

pub fn find_offset(aims: [Key], frame: [Key], spread: Survey, spacings: F64) -> Offset? {
  reach = (spacings * spread.side_holding(1.0)).to_int_clamped(1, keys.max_reach / 4)
  tolerance = (spread.side_holding(chance_per_hit) / 2.0).to_int_clamped(1, reach)
  flukes = (spread.fluke_chance() * F64(aims.size)).to_int_clamped(0, aims.size)
  votes = aims.map(aim => indexes_near(aim, frame, reach).map(at => frame[at] -% aim))
  var best = List<Offset>()
  for suggestions in votes.first_items(anchors) {
    for offset in suggestions {
      found = hits(offset, votes, keys.diagonal(tolerance))
      if found.size > best.size { best = found }
    }

    if 2 * best.size > aims.size + flukes { break }
  }

  needed = flukes + max(fewest_hits, least_eighths * (aims.size - flukes) / 8)
  if best.size < needed { return none }
  [x, y, z] =
    space.per_axis(axis => best.map(hit => keys.component(hit, axis)).sorted()[best.size / 2])
  keys.offset(x, y, z)
}

// The indexes of the specks that are within reach of a place. Of a crowd, it only gets some.
pub simd fn indexes_near(center: Key, specks: [Key], reach: Int) -> List<Int> {
  middle = specks.partition_point(key => key < center)
  x = keys.field(center, 0)
  first = max(specks.partition_point(key => keys.field(key, 0) < x - reach), middle - max_scan / 2)
  end = min(specks.partition_point(key => keys.field(key, 0) <= x + reach), middle + max_scan / 2)
  (window, limit) = (specks[first..end], keys.diagonal(reach))
  found = keys.positions_where(window.size, at => keys.excess(window[at] -% center, limit) == 0)
  found.first_items(max_votes).map(at => first + at)
}

// A vote near the offset, from each speck that has one. It gives up once most have had none.
simd fn hits(offset: Offset, votes: [List<Offset>], tolerance: Offset) -> List<Offset> {
  var found = List<Offset>()
  for tried, suggestions in votes {
    if tried > anchors + 3 * found.size { break }
    if suggestions.find_where(vote => keys.excess(vote -% offset, tolerance) == 0) is some(at) {
      found.push(suggestions[at])
    }
  }

  found
}
