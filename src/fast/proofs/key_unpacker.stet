// Why moving, dealing and sorting keys does what memory.stet says.
part of key_unpacker

spec fn are_fit(specks: [Speck]) -> Bool {
  every speck in specks { winds.is_fit(speck) }
}

// It's fit if it passes the tests that the code makes.
pub spec fn is_sound(speck: Speck) -> Bool {
  opaque

  if keys.is_in_range(speck.key) and winds.is_tame(speck.slip) { winds.is_fit(speck) }
}

spec fn are_sound(specks: [Speck]) -> Bool {
  every speck in specks { is_sound(speck) }
}

spec fn text_of(specks: [Speck], axes: Axes) -> [u8] {
  lines_of(specks.map(widened).map(speck => speck.position), axes)
}

pub spec fn are_dealt(hands: [Hand<Speck>], scale: Scale, specks: [memory.Speck]) -> Bool {
  (every hand in hands { hand.is_dealt(scale, key_of) })
    and are_fit(given_to(hands))
    and given_to(hands).map(widened) == specks
}

pub spec fn is_part(strip: Strip, start: Int, past: Memory) -> Bool {
  history.is_fit(strip)
    and 0 <= start
    and start + strip.keys.size <= past.specks.size
    and past.specks.size < sorting.max_items
    and every at, speck in strip.specks() { past.specks[start + at] == widened(speck) }
}

spec fn has_motion(step: Step, motion: Motion) -> Bool {
  step.predictor?.carry == motion.carry
    and step.departures == decoding.as_ints(motion.departures)
    and step.errors == motion.errors.map(error => memory.Error { by: keys.displacement(error) })
}

spec fn moving_strips(past: History, change: Change) -> Int {
  if change.motion is none { 0 } else { past.strips.size }
}

// What the hands before this one are dealt.
spec fn dealt_before(
  past: History,
  change: Change,
  field: Field,
  lots: Int,
  share: Int,
) -> [memory.Speck] {
  strips = min(max(share, 0), moving_strips(past, change))
  arrivals = change.step().arrivals
  past.memory().moved(change.step(), field, 0, specks_in(past.strips[..strips]).size)
    + arrivals[..(arrivals.size * (share - strips) / max(lots, 1)).clamp(0, arrivals.size)]
}

proof fn strip_is_next(past: History, change: Change, field: Field, lots: Int, share: Int) {
  require past.is_fit(), change.motion is not none, 0 <= share < past.strips.size

  spec (strip, start) = (past.strips[share], specks_in(past.strips[..share]).size)
  claim is_part(strip, start, past.memory())
  claim dealt_before(past, change, field, lots, share + 1)
    == dealt_before(past, change, field, lots, share)
      + past.memory().moved(change.step(), field, start, start + strip.keys.size)

  history.one_more_strip(past.strips, share)
  memory.moved_joins(past.memory(), change.step(), field, start, start + strip.keys.size)
}

proof fn one_more_is_dealt(
  hands: [Hand<Speck>],
  hand: Hand<Speck>,
  scale: Scale,
  specks: [memory.Speck],
) {
  require hand.is_dealt(scale, key_of), are_fit(hand.given)
  claim if are_dealt(hands, scale, specks) {
    are_dealt(hands + [hand], scale, specks + hand.given.map(widened))
  }
}

pub proof fn sources_are_stayers(sources: [u32], flags: [Bool], departures: [Int], start: Int) {
  require 0 <= start <= 1 << 56,
    flags.size < 1 << 32,
    keys.is_rising(sources),
    every at in sources { at < flags.size and flags[at] }
  require every at, stays in flags {
    stays == not departures.has(start + at) and if stays { sources.has(u32(at)) }
  }

  claim sources.map(at => start + at) == stayers(departures, start, start + flags.size)

  (found, wanted) = (sources.map(at => start + at), stayers(departures, start, start + flags.size))
  prove every turn, at in sources { wanted.has(found[turn]) } by {
    prove range_list(start, start + flags.size)[at] == start + at and not departures.has(start + at)
  }

  prove every source in wanted { found.has(source) } by {
    prove flags[source - start] and sources.has(u32(source - start))
  }

  same_members_sorted(found, wanted, (a, b) => a < b)
}

proof fn block_is_next(
  past: Memory,
  step: Step,
  motion: Motion,
  field: Field,
  start: Int,
  first: Int,
  end: Int,
) {
  require motion.is_fit(past.specks.size),
    has_motion(step, motion),
    0 <= start <= first <= end <= past.specks.size

  spec done = stayers(step.departures, 0, first).size
  claim past.moved(step, field, start, end)
    == past.moved(step, field, start, first) + past.moved(step, field, first, end)
  claim done + stayers(step.departures, first, end).size
    == stayers(step.departures, 0, end).size
    <= motion.errors.size

  memory.stayers_join(step.departures, start, first, end)
  memory.stayers_join(step.departures, 0, first, end)
  memory.stayers_join(step.departures, 0, end, past.specks.size)
  memory.stayers_are_counted(
    step.departures, past.specks.size, past.specks.size, step.departures.size,
  )
}

spec fn landings(aimed: Strip, sources: [u32], errors: [keys.Offset]) -> [Speck] {
  range_list(0, sources.size).map(turn => landing_at(aimed, sources, errors, turn))
}

spec fn landing_at(aimed: Strip, sources: [u32], errors: [keys.Offset], turn: Int) -> Speck {
  (source, error) = (sources.get(turn) else 0, errors.get(turn) else 0)
  Speck {
    key: (aimed.keys.get(source) else 0) +% error,
    slip: winds.landed(aimed.slips.get(source) else 0, error),
  }
}

pub proof fn one_landing(
  wind: Winds,
  carry: delta.Carry,
  from: Speck,
  error: keys.Offset,
  to: Speck,
) {
  require winds.is_fit(from), keys.is_offset(error, winds.max_error)
  require to.key == winds.aim_of(wind.field, carry, from.key, from.slip) +% error
  require to.slip == winds.landed(winds.rest_of(wind.field, carry, from.key, from.slip), error)
  claim is_sound(to)
    and widened(to) == memory.landing(widened(from), wind.field, carry, keys.displacement(error))

  winds.lands_as_general(wind, carry, from, error)
}

proof fn landings_are_general(
  past: Memory,
  step: Step,
  motion: Motion,
  wind: Winds,
  strip: Strip,
  offset: Int,
  first: Int,
  last: Int,
  aimed: Strip,
  sources: [u32],
  errors: [keys.Offset],
) {
  require is_part(strip, offset, past),
    0 <= first <= last <= strip.keys.size,
    motion.is_fit(past.specks.size),
    has_motion(step, motion)
  require winds.is_aimed(
    aimed,
    wind.field,
    motion.carry,
    strip.keys[first..last],
    strip.slips[first..last],
  )

  spec (start, end) = (offset + first, offset + last)
  spec done = stayers(step.departures, 0, start).size

  require sources.map(at => start + at) == stayers(step.departures, start, end),
    every at in sources { at < last - first }
  require done + sources.size <= motion.errors.size,
    errors == motion.errors[done..done + sources.size]

  spec more = landings(aimed, sources, errors)
  claim are_sound(more) and more.map(widened) == past.moved(step, wind.field, start, end)

  memory.stayers_take_turns(step.departures, start, end)
  prove every turn, source in sources {
    is_sound(more[turn])
      and widened(more[turn]) == past.landing_of(step, wind.field, start + source)
  } by {
    prove stayers(step.departures, start, end)[turn] == start + source
    prove stayers(step.departures, 0, start + source).size == done + turn
    prove past.specks[start + source] == widened(strip.specks()[first + source])
    prove past.landing_of(step, wind.field, start + source) == memory.landing(
      widened(strip.specks()[first + source]),
      wind.field,
      motion.carry,
      keys.displacement(errors[turn]),
    )
    prove winds.is_fit(strip.specks()[first + source])
    prove keys.is_offset(errors[turn], winds.max_error)
    prove strip.specks()[first + source]
      == Speck { key: strip.keys[first..last][source], slip: strip.slips[first..last][source] }
    prove more[turn] == Speck {
      key: aimed.keys[source] +% errors[turn],
      slip: winds.landed(aimed.slips[source], errors[turn]),
    }

    one_landing(wind, motion.carry, strip.specks()[first + source], errors[turn], more[turn])
  }
}

proof fn found_by_key(specks: [Speck], position: space.Vector) {
  require are_fit(specks)
  claim memory.those_at(specks.map(widened), position)
    == if keys.is_within(position, keys.max_coordinate) {
      sorting.having(specks, key_of, keys.key_at(position)).map(widened)
    } else {
      []
    }

  decreases specks.size

  if keys.is_within(position, keys.max_coordinate) { keys.offset_reads_back(position) }
  if specks.size > 0 { found_by_key(specks[..specks.size - 1], position) }
}

proof fn keys_sort_as_general(sorted: [Speck], specks: [Speck]) {
  require are_fit(specks), sorting.is_stable_sort(sorted, specks, key_of)
  claim memory.is_sorted_from(sorted.map(widened), specks.map(widened))

  sorting.has_the_same_items(sorted, specks, key_of)
  prove every j in 0..sorted.size {
    every i in 0..j {
      not space.comes_before(keys.position(sorted[j].key), keys.position(sorted[i].key))
    }
  }

  prove every position: space.Vector {
    memory.those_at(sorted.map(widened), position) == memory.those_at(specks.map(widened), position)
  } by {
    found_by_key(sorted, position)
    found_by_key(specks, position)
  }
}

proof fn texts_join(text: [List<u8>], piece: List<u8>, specks: [Speck], more: [Speck], axes: Axes) {
  require sorting.joined(text) == text_of(specks, axes), piece == text_of(more, axes)
  claim sorting.joined(text + [piece]) == text_of(specks + more, axes)

  prove (specks + more).map(widened).map(speck => speck.position)
    == specks.map(widened).map(speck => speck.position)
      + more.map(widened).map(speck => speck.position)
}
