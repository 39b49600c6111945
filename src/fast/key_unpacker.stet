// Unpacks frames of keys, as unpacker.stet unpacks any frames, on all cores.
import parallel
import /src/space { Axes }
import /src/survey
import ./decoding { Change, Motion }
import ./history { History }
import ./keys { Key, Offset, Strip }
import ./printing { Printer }
import ./sorting { Hand, Pile, Run, Scale }
import ./winds { Winds }

const scale_samples = 64

data Speck { key: Key, slip: Offset }

inline fn key_of(speck: Speck) -> Key { speck.key }

// Between `move` and `settle`, the next frame's specks are in the hands, and the past has no frame.
pub type KeyUnpacker { pub readonly past: History, scale: Scale, hands: List<Hand<Speck>> }

pub fn KeyUnpacker.resume(take past: History) -> KeyUnpacker {
  KeyUnpacker { past, scale: Scale.around([], 0), hands: [] }
}

// Moves the specks, and deals them out for sorting. If one would leave the range of a key or a
// slip, it returns false and leaves the past as it was.
pub fn KeyUnpacker.move(edit self, change: Change) -> Bool {
  arrivals = change.arrivals
  landmarks = survey.sample_indexes(arrivals.size, scale_samples).map(at => arrivals[at])
  motion = change.motion else {
    (@past.axes, @scale) = (change.axes, Scale.around(landmarks, arrivals.size))
    deal(edit @hands, @scale, 0, _ => [], arrivals)
    return true
  }

  field = @past.field.updated(motion.update)
  wind = Winds.of(field) else return false
  sample = @past.sample(scale_samples)
  scale = Scale.around(
    landmarks + wind.aimed(motion.carry, sample.keys, sample.slips).keys,
    change.size(),
  )

  past = @past
  deal(edit @hands, scale, past.strips.size, strip => {
    moved(past.strips[strip], past.start_of(strip), wind, motion)
  }, arrivals) catch _ {
    return false
  }

  (@past.axes, @past.field, @past.carry, @scale) = (change.axes, field, motion.carry, scale)
  true
}

// Deals the specks of each strip, and then the arrivals, which is their order among duplicates.
fn deal<E>(
  edit hands: List<Hand<Speck>>,
  scale: Scale,
  strips: Size,
  specks_of: pure fn(Size) -> List<Speck> fails E,
  arrivals: [Key],
) {
  lots = keys.share_count(arrivals.size / 2)
  hands.truncate(strips + lots)
  hands.grow_to(strips + lots, Hand {})
  hands.parallel_each((share, edit hand) => {
    if share < strips {
      return hand.deal(scale, specks_of(share), speck => speck.key)
    }

    lot = arrivals[
      arrivals.size * (share - strips) / lots..arrivals.size * (share - strips + 1) / lots
    ]
    hand.deal(scale, lot.map(key => Speck { key, slip: 0 }), speck => speck.key)
  })
}

// Returns where the specks land that don't depart. `start` is the strip's index in the frame.
simd fn moved(strip: Strip, start: Size, wind: Winds, motion: Motion) -> List<Speck> {
  size = strip.keys.size
  before = motion.departures.partition_point(index => index < start)
  through = motion.departures.partition_point(index => index < start + size)
  var stays = List.filled(size, true)
  for index in motion.departures[before..through] { stays[Int(index) - start] = false }

  var aimed = Strip {}, specks = List<Speck>(), done = start - before
  specks.reserve(size)
  for first in 0..size by 1024 {
    end = min(first + 1024, size)
    wind.aim(motion.carry, strip.keys[first..end], strip.slips[first..end], edit aimed)
    flags = stays[first..end]
    sources = keys.positions_where(flags.size, at => flags[at])
    errors = motion.errors[done..done + sources.size]
    done += sources.size
    for at, source in sources {
      specks.push(Speck {
        key: aimed.keys[source] +% errors[at],
        slip: winds.landed(aimed.slips[source], errors[at]),
      })
    }
  }

  var fits = true
  for speck in specks {
    fits &= keys.is_in_range(speck.key) & winds.is_tame(speck.slip)
  }

  if not fits { fail decoding.Unfit {} }
  specks
}

// Sorts the moved specks into the new frame, and sets `text` to its lines, in pieces.
pub fn KeyUnpacker.settle(edit self, edit text: List<List<u8>>) {
  runs = @scale.runs(@hands, key_of)
  (axes, scale, hands) = (@past.axes, @scale, @hands[..])
  edit strips = @past.strips
  strips.truncate(runs.size)
  strips.grow_to(runs.size, Strip {})
  text.truncate(runs.size)
  text.grow_to(runs.size, [])
  parallel.each_index(runs.size, share => {
    settle_run(runs[share], scale, hands, axes, edit strips[share], edit text[share])
  })

  text[runs.size - 1].push('\n')
}

fn settle_run(
  run: Run,
  scale: Scale,
  hands: [Hand<Speck>],
  axes: Axes,
  edit strip: Strip,
  edit text: List<u8>,
) {
  strip.reuse(run.size)
  var pile = Pile<Speck> {}, done = 0
  for bucket in run.first..run.end {
    pile.gather(scale, hands, bucket, key_of)
    edit places = strip.keys[done..done + pile.order.size]
    edit slips = strip.slips[done..done + pile.order.size]
    for at, index in pile.order {
      (places[at], slips[at]) = (pile.items[index].key, pile.items[index].slip)
    }

    done += pile.order.size
  }

  if text.is_empty() { text.reserve(20 * run.size) }
  text.clear()
  var printer = Printer()
  printer.add_lines(strip.keys, axes, edit text)
}
