// Makes the Survey of a frame of keys, on all cores. It measures what survey.stet does, from
// samples of its own.
import parallel
import sorted/numbers
import /src/space { Bounds, per_axis }
import /src/survey { Survey, bulk_samples, neighbor_count, sample_indexes }
import ./keys { Key }

const radius_samples = 32

// What one core found in its share of the frame.
data Findings { bounds: Bounds, repeats: Size, radii: List<Int>, sample: List<Key> }

// The keys have to be in order.
pub fn survey_of(specks: [Key]) -> Survey {
  if specks.is_empty() { return Survey.of([]) }
  count = keys.share_count(specks.size)
  shares = parallel.filled_by(count, share => {
    look_over(specks, specks.size * share / count, specks.size * (share + 1) / count, count)
  })

  // A heap of duplicates mustn't count as the typical speck.
  repeats = shares.sum(share => share.repeats)
  if repeats > specks.size / 64 {
    var places = copy specks
    places.dedup()
    return survey_of(places)
  }

  radii = shares.flat_map(share => share.radii).sorted()
  sample = shares.flat_map(share => share.sample)
  ends = per_axis(axis => {
    var values = sample.map(key => u32(keys.field(key, axis)))
    numbers.sort_u32s(edit values)
    trimmed = values.size / 200
    [values[trimmed], values[values.size - 1 - trimmed]]
  })

  corners =
    [0, 1].map(side => keys.position(keys.offset(ends[0][side], ends[1][side], ends[2][side])))
  Survey {
    bounds: Bounds.around(shares.flat_map(share => [share.bounds.low, share.bounds.high])),
    bulk: Bounds { low: corners[0], high: corners[1] },
    places: specks.size - repeats,
    radius: u64(radii[radii.size / 2]),
  }
}

simd fn look_over(specks: [Key], start: Size, end: Size, shares: Int) -> Findings {
  require start < end <= specks.size, shares > 0

  own = specks[start..end]
  (low, high) = keys.corners_of(own, key => key)
  var repeats = 0
  for at in max(start, 1)..end { repeats += Int(specks[at - 1] == specks[at]) }
  Findings {
    bounds: Bounds { low: keys.position(low), high: keys.position(high) },
    repeats,
    radii: sample_indexes(own.size, radius_samples / shares)
      .map(at => radius_at(specks, start + at)),
    sample: sample_indexes(own.size, bulk_samples / shares).map(at => own[at]),
  }
}

// Half the side of the cube around a speck that holds its 8 nearest, or as many as there are.
inline fn radius_at(specks: [Key], center: Size) -> Int {
  far = 1 << keys.field_bits
  var nearest = [far; neighbor_count]
  key = specks[center]
  for direction in [-1, 1] {
    var at = center + direction
    while 0 <= at < specks.size and keys.apart(specks[at], key, 0) < nearest[neighbor_count - 1] {
      // Most stretches have nothing that's near enough.
      (from, to) =
        (max(min(at, at + 15 * direction), 0), min(max(at, at + 15 * direction) + 1, specks.size))
      at += 16 * direction
      reach = nearest[neighbor_count - 1] - 1
      if to - from == 16
          and reach < keys.max_reach
          and keys.near_x16(specks[from..to], key, reach) == 0 {
        continue
      }

      for other in from..to {
        if other > 0 and specks[other - 1] == specks[other] or specks[other] == key { continue }
        var distance = keys.distance(specks[other], key)
        if distance >= nearest[neighbor_count - 1] { continue }
        for edit known in nearest {
          (known, distance) = (min(known, distance), max(known, distance))
        }
      }
    }
  }

  nearest.filter(distance => distance < far).max() else 0
}
