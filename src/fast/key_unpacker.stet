// Unpacks frames of keys, as unpacker.stet unpacks any frames, on all cores.
part proofs/key_unpacker

import parallel
import /src/delta
import /src/flow { Field }
import /src/memory { Memory, Step, stayers }
import /src/recording { lines_of }
import /src/space { Axes }
import /src/survey
import ./decoding { Change, Motion }
import ./history { History, specks_in }
import ./keys { Key, Speck, Strip }
import ./printing { Printer }
import ./sorting { Hand, Pile, Run, Scale, given_to }
import ./winds { Winds, widened }

const scale_samples = 64

inline fn key_of(speck: Speck) -> Key { speck.key }

// Between `move` and `settle`, the next frame's specks are in the hands, and the past has no frame.
pub type KeyUnpacker { pub readonly past: History, scale: Scale, hands: List<Hand<Speck>> }
  claim @past.is_fit()

pub fn KeyUnpacker.resume(take past: History) -> KeyUnpacker {
  proved require past.is_fit()
  claim result.past == past

  KeyUnpacker { past, scale: Scale.around([], 0), hands: [] }
}

// Forgets the past, and keeps the hands to use again.
pub fn KeyUnpacker.restart(edit self) {
  claim @past.memory() == memory.at_first()

  @past = History()
}

// Whether the hands have the specks that a step leads to from an earlier memory, ready to be
// sorted.
pub spec fn KeyUnpacker.has_moved(self, earlier: Memory, step: Step) -> Bool {
  @past.axes == step.axes
    and earlier.predicts_by(step, @past.field, @past.carry)
    and are_dealt(@hands, @scale, earlier.unsorted(step, @past.field))
    and given_to(@hands).size < sorting.max_items
}

// Moves the specks, and deals them out for sorting. If one would leave the range of a key or a
// slip, it returns false and leaves the past as it was.
pub fn KeyUnpacker.move(edit self, change: Change) -> Bool {
  proved require change.is_fit(@past.memory().specks.size)
  claim never panics
  claim if result { @has_moved((old @past).memory(), change.step()) } else { @past == old @past }

  arrivals = change.arrivals
  if arrivals.size + (change.motion?.errors.size else 0) >= sorting.max_items { return false }
  var landmarks = survey.sample_indexes(arrivals.size, scale_samples).map(at => arrivals[at])
  motion = change.motion else {
    scale = Scale.around(landmarks, arrivals.size)
    if not deal(edit @hands, scale, @past, change, none, proof_only(@past.field)) { return false }
    (@past.axes, @scale) = (change.axes, scale)
    return true
  }

  field = @past.field.updated(motion.update)
  wind = Winds.of(field) else return false
  sample = @past.sample(scale_samples)
  landmarks.append(wind.aimed(motion.carry, sample.keys, sample.slips).keys)
  scale = Scale.around(landmarks, change.size())
  if not deal(edit @hands, scale, @past, change, wind, proof_only(field)) { return false }
  proof memory.stayers_are_counted(
    change.step().departures,
    @past.memory().specks.size,
    @past.memory().specks.size,
    motion.departures.size,
  )
  (@past.axes, @past.field, @past.carry, @scale) = (change.axes, field, motion.carry, scale)
  true
}

// Deals the specks of each strip, and then the arrivals, which is their order among duplicates.
// Returns false if one doesn't fit.
fn deal(
  edit hands: List<Hand<Speck>>,
  scale: Scale,
  past: History,
  change: Change,
  wind: read Winds?,
  field: ProofOnly<Field>,
) -> Bool {
  proved require past.is_fit(),
    change.is_fit(past.memory().specks.size),
    change.arrivals.size < sorting.max_items
  proved require (wind is none) == (change.motion is none)
    and if wind is some(known) { known.field == field }
  claim never panics
  claim if result {
    are_dealt(hands, scale, past.memory().unsorted(change.step(), field))
  }

  strips = if wind is none { 0 } else { past.strips.size }
  lots = keys.share_count(change.arrivals.size / 2)
  needs: List<Size> = List.filled_by(strips + lots, share => {
    if share < strips { past.strips[share].keys.size } else { change.arrivals.size / lots }
  })

  keys.hand_down(edit hands, Hand {}, hand => hand.items.size, needs)
  var fits = List.filled(strips + lots, true)
  parallel.each_index(strips + lots, share => {
    invariant if every done in 0..share { fits[done] } {
      are_dealt(hands[..share], scale, dealt_before(past, change, field, lots, share))
    }

    spec earlier = hands[..share]
    found = specks_of(past, change, wind, field, lots, share)
    fits[share] = found is not none
    if found is some(specks) {
      hands[share].deal(scale, specks, key_of)
      proof one_more_is_dealt(
        earlier,
        hands[share],
        scale,
        dealt_before(past, change, field, lots, share),
      )
    }
  })

  fits.all(does => does)
}

// The specks for one hand: a strip's, or after those, a lot of the arrivals.
fn specks_of(
  past: History,
  change: Change,
  wind: read Winds?,
  field: ProofOnly<Field>,
  lots: Int,
  share: Size,
) -> List<Speck>? {
  proved require past.is_fit(),
    change.is_fit(past.memory().specks.size),
    change.arrivals.size < sorting.max_items
  proved require (wind is none) == (change.motion is none)
    and if wind is some(known) { known.field == field }
  proved require 1 <= lots <= 16, share < moving_strips(past, change) + lots
  claim never panics
  claim if result is some(specks) {
    are_fit(specks)
      and dealt_before(past, change, field, lots, share + 1)
        == dealt_before(past, change, field, lots, share) + specks.map(widened)
  }

  var lot = share
  if change.motion is some(motion) and wind is some(known) {
    if share < past.strips.size {
      proof strip_is_next(past, change, field, lots, share)
      return moved(
        past.strips[share],
        past.start_of(share),
        known,
        motion,
        proof_only(past.memory()),
        proof_only(change.step()),
      )
    }

    lot -= past.strips.size
  }

  arrivals = change.arrivals
  (first, end) = (arrivals.size * lot / lots, arrivals.size * (lot + 1) / lots)
  prove 0 <= first <= end <= arrivals.size
  specks = arrivals[first..end].map(key => Speck { key, slip: 0 })
  prove winds.velocity_of(0) == [0; 3] and keys.is_offset(0, winds.max_slip)
  prove change.step().arrivals[..end] == change.step().arrivals[..first] + specks.map(widened)
  specks
}

// Returns where the specks land that don't depart, unless one doesn't fit. `start` is the strip's
// index in the frame.
simd fn moved(
  strip: Strip,
  start: Size,
  wind: Winds,
  motion: Motion,
  past: ProofOnly<Memory>,
  step: ProofOnly<Step>,
) -> List<Speck>? {
  proved require is_part(strip, start, past),
    motion.is_fit(past.specks.size),
    has_motion(step, motion)
  claim never panics
  claim if result is some(specks) {
    are_fit(specks)
      and specks.map(widened) == past.moved(step, wind.field, start, start + strip.keys.size)
  }

  size = strip.keys.size

  before = motion.departures.partition_point(index => index < start)
  proof memory.stayers_are_counted(step.departures, past.specks.size, start, before)
  stays = stays_in(motion.departures, before, start, size)
  var aimed = Strip {}, specks = List<Speck>(), done = start - before, first = 0
  specks.reserve(size)
  while first < size {
    invariant 0 <= first <= size and done == stayers(step.departures, 0, start + first).size
    invariant are_sound(specks)
      and specks.map(widened) == past.moved(step, wind.field, start, start + first)

    end = min(first + 1024, size)
    wind.aim(motion.carry, strip.keys[first..end], strip.slips[first..end], edit aimed)
    flags = stays[first..end]
    sources = indexes_of_set(flags)
    proof sources_are_stayers(sources, flags, step.departures, start + first)
    proof block_is_next(past, step, motion, wind.field, start, start + first, start + end)
    proof landings_are_general(
      past,
      step,
      motion,
      wind,
      strip,
      start,
      first,
      end,
      aimed,
      sources,
      motion.errors[done..done + sources.size],
    )
    land(aimed, sources, motion.errors, done, edit specks)
    done += sources.size
    first = end
  }

  var fits = true
  for at, speck in specks {
    invariant if fits { are_fit(specks[..at]) }

    fits &= keys.is_in_range(speck.key) & winds.is_tame(speck.slip)
  }

  if fits { specks } else { none }
}

pub simd fn indexes_of_set(flags: [Bool]) -> List<u32> {
  proved require flags.size < 1 << 32
  claim never panics
  claim keys.is_rising(result) and every at in result { at < flags.size and flags[at] }
  claim every at, is_set in flags {
    if is_set { result.has(u32(at)) }
  }

  keys.positions_where(flags.size, at => flags[at])
}

inline fn land(
  aimed: Strip,
  sources: [u32],
  all: [keys.Offset],
  done: Int,
  edit specks: List<Speck>,
) {
  proved require 0 <= done and done + sources.size <= all.size,
    every source in sources { source < aimed.keys.size == aimed.slips.size }
  claim never panics
  claim specks == (old specks) + landings(aimed, sources, all[done..done + sources.size])

  errors = all[done..done + sources.size]
  for at, source in sources {
    specks.push(Speck {
      key: aimed.keys[source] +% errors[at],
      slip: winds.landed(aimed.slips[source], errors[at]),
    })
  }
}

// Whether each speck of a strip stays. `before` is how many departures come before the strip.
pub inline fn stays_in(departures: [u64], before: Size, start: Size, size: Size) -> List<Bool> {
  proved require before <= departures.size,
    every j, index in departures { (j < before) == (index < start) }
  proved require every j, index in departures {
    every i in 0..j { departures[i] < index }
  }

  claim never panics
  claim result.size == size
    and every at, stays in result { stays == not decoding.as_ints(departures).has(start + at) }

  var stays = List.filled(size, true)
  for next in before..departures.size {
    if departures[next] >= start + size { break }
    stays[Int(departures[next]) - start] = false
  }

  stays
}

// Sorts the moved specks into the new frame, and sets `text` to its lines, in pieces.
pub fn KeyUnpacker.settle(
  edit self,
  edit text: List<List<u8>>,
  earlier: ProofOnly<Memory>,
  step: ProofOnly<Step>,
) {
  proved require @has_moved(earlier, step)
  claim never panics
  claim earlier.leads_to(step, @past.memory())
  claim @past.memory().specks.size == earlier.unsorted(step, old @past.field).size
  claim sorting.joined(text) == lines_of(@past.memory().positions(), @past.axes) + ['\n']

  runs = @scale.runs(@hands, key_of)
  needs: List<Size> = runs.map(run => run.size)
  keys.hand_down(edit @past.strips, Strip {}, strip => strip.keys.size, needs)
  keys.hand_down(edit text, [], piece => piece.size, needs)
  settle_runs(runs, @scale, @hands, @past.axes, edit @past.strips, edit text)
  proof keys_sort_as_general(specks_in(@past.strips), given_to(@hands))
  spec lines = text
  text[runs.size - 1].push('\n')
  prove text == lines[..runs.size - 1] + [lines[runs.size - 1] + ['\n']]
    and lines == lines[..runs.size - 1] + [lines[runs.size - 1]]
}

fn settle_runs(
  runs: [Run],
  scale: Scale,
  hands: [Hand<Speck>],
  axes: Axes,
  edit strips: [Strip],
  edit text: [List<u8>],
) {
  proved require scale.has_dealt(hands, key_of),
    are_fit(given_to(hands)),
    scale.is_split(runs, given_to(hands), key_of)
  proved require strips.size == text.size == runs.size
  claim never panics
  claim sorting.is_stable_sort(specks_in(strips), given_to(hands), key_of)
    and every strip in strips { history.is_fit(strip) }
  claim sorting.joined(text) == text_of(specks_in(strips), axes)

  parallel.each_index(runs.size, share => {
    invariant scale.is_sorted_range(
      specks_in(strips[..share]),
      given_to(hands),
      key_of,
      0,
      sorting.start_of(runs, share),
    )
    invariant every strip in strips[..share] { history.is_fit(strip) }
    invariant sorting.joined(text[..share]) == text_of(specks_in(strips[..share]), axes)

    settle_run(runs[share], scale, hands, axes, edit strips[share], edit text[share])
    proof history.one_more_strip(strips, share)
    proof sorting.ranges_join(
      scale,
      specks_in(strips[..share]),
      strips[share].specks(),
      given_to(hands),
      key_of,
      0,
      runs[share].first,
      runs[share].end,
    )
    prove text[..share + 1] == text[..share] + [text[share]]
    proof texts_join(
      text[..share],
      text[share],
      specks_in(strips[..share]),
      strips[share].specks(),
      axes,
    )
  })

  proof sorting.all_buckets_are_sorted(scale, specks_in(strips), given_to(hands), key_of)
}

fn settle_run(
  run: Run,
  scale: Scale,
  hands: [Hand<Speck>],
  axes: Axes,
  edit strip: Strip,
  edit text: List<u8>,
) {
  proved require scale.has_dealt(hands, key_of),
    are_fit(given_to(hands)),
    scale.is_run(run, given_to(hands), key_of)
  claim never panics
  claim scale.is_sorted_range(strip.specks(), given_to(hands), key_of, run.first, run.end)
    and history.is_fit(strip)
  claim text == text_of(strip.specks(), axes)

  strip.reuse(run.size)
  var pile = Pile<Speck> {}, done = 0
  for bucket in run.first..run.end {
    invariant 0 <= done <= run.size and strip.keys.size == strip.slips.size == run.size
    invariant scale.is_sorted_range(
      strip.specks()[..done],
      given_to(hands),
      key_of,
      run.first,
      bucket,
    )

    pile.gather(scale, hands, bucket, key_of)
    spec (earlier, more) = (strip.specks()[..done], sorting.in_order(pile.items, pile.order))
    proof sorting.ranges_join(
      scale,
      earlier,
      more,
      given_to(hands),
      key_of,
      run.first,
      bucket,
      bucket + 1,
    )
    prove done + more.size <= run.size
    put_in_order(
      pile,
      edit strip.keys[done..done + pile.order.size],
      edit strip.slips[done..done + pile.order.size],
    )
    done += pile.order.size
  }

  prove done == run.size and strip.specks()[..done] == strip.specks()
  proof sorting.range_has_given_items(
    scale,
    strip.specks(),
    given_to(hands),
    key_of,
    run.first,
    run.end,
  )
  prove every at, key in strip.keys { winds.is_fit(strip.specks()[at]) and keys.is_in_range(key) }
  prove strip.keys.map(keys.position) == strip.specks().map(widened).map(speck => speck.position)
  if text.is_empty() { text.reserve(20 * run.size) }
  text.clear()
  var printer = Printer()
  printer.add_lines(strip.keys, axes, edit text)
}

inline fn put_in_order(pile: Pile<Speck>, edit places: [Key], edit slips: [keys.Offset]) {
  require places.size == pile.order.size, slips.size == pile.order.size
  proved require every index in pile.order { index < pile.items.size }
  claim every at, index in pile.order {
    places[at] == pile.items[index].key and slips[at] == pile.items[index].slip
  }

  for at, index in pile.order {
    (places[at], slips[at]) = (pile.items[index].key, pile.items[index].slip)
  }
}
