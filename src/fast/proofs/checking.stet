// Why a frame that passes the check unpacks to just that frame.
part of checking

// A speck that the bits lead to, and the index in the frame that the hints give it.
data Guest { speck: Speck, seat: Int }

spec fn is_guest(guest: Guest, frame: [Key]) -> Bool {
  frame.get(guest.seat) == guest.speck.key and key_unpacker.is_sound(guest.speck)
}

spec fn seats_of(guests: [Guest]) -> [Int] { guests.map(guest => guest.seat) }

spec fn widened(guests: [Guest]) -> [memory.Speck] {
  guests.map(guest => winds.widened(guest.speck))
}

spec fn guests_of(landings: [Landings]) -> [Guest] { landings.flat_map(landed => landed.guests) }

spec fn guest_from(lead: Lead, first: Int, source: Int, error: Offset) -> Guest {
  Guest {
    speck: Speck {
      key: (lead.aimed.keys.get(source) else 0) +% error,
      slip: winds.landed(lead.aimed.slips.get(source) else 0, error),
    },
    seat: first.clamp(0, 1 << 56) + (lead.pairs.targets.get(source) else 0),
  }
}

spec fn guests_from(lead: Lead, first: Int, sources: [u32], errors: [Offset]) -> [Guest] {
  range_list(0, sources.size)
    .map(turn => guest_from(lead, first, sources[turn], errors.get(turn) else 0))
}

spec fn guests_in(part: Arrivals, frame: [Key]) -> [Guest] {
  part.indexes.map(index => Guest {
    speck: Speck { key: frame.get(part.first + index) else 0, slip: 0 },
    seat: part.first + index,
  })
}

spec fn arrivals_of(parts: [Arrivals], frame: [Key]) -> [Guest] {
  parts.flat_map(part => guests_in(part, frame))
}

// One strip's runs.

spec fn Runs.is_ready(self) -> Bool {
  count = @leads.size
  @past.is_fit()
    and @motion.is_aimed(@leads, @past)
    and @motion.strips.size == count
    and @draft.departure_marks.size == count + 1
    and @draft.error_marks.size == count + 1
    and @past.has_starts(@starts)
}

// Whether each guest is at its seat, and each slot that's filled has the slip of one who's there.
spec fn have_landed(guests: [Guest], first: Int, places: [Key], slots: [Key]) -> Bool {
  (every guest in guests { places.get(guest.seat - first) == guest.speck.key })
    and are_filled_by(slots, first, guests)
}

spec fn are_filled_by(slots: [Key], first: Int, guests: [Guest]) -> Bool {
  every at, slot in slots {
    slot == 0 or any guest in guests {
      guest.seat == first + at and slot == guest.speck.slip +% keys.zero
    }
  }
}

proof fn none_differs(differences: u64, a: u64, b: u64) {
  claim (differences | (a ^ b) == 0) == (differences == 0 and a == b) by bits
}

spec fn Landings.is_fit(self, frame: [Key]) -> Bool {
  @count == @guests.size
    and (every guest in @guests { is_guest(guest, frame) })
    and are_filled_by(@slips, @first, @guests)
}

spec fn seats_below(first: Size, indexes: [u32], limit: Int) -> [Int] {
  indexes.filter(index => index < limit).map(index => first + index)
}

spec fn Landings.has_targets(self, lead: Lead) -> Bool {
  seats_of(@guests) == seats_below(@first, lead.pairs.targets, @slips.size)
}

spec fn are_fit(landings: [Landings], leads: [Lead], frame: [Key]) -> Bool {
  landings.size <= leads.size and every strip, landed in landings {
    landed.is_fit(frame) and landed.has_targets(leads[strip])
  }
}

proof fn sources_have_targets(sources: [u32], targets: [u32], first: Size, limit: Int) {
  require targets.size < 1 << 32,
    keys.is_rising(sources),
    every source in sources { source < targets.size and targets[source] < limit }
  require every source, target in targets {
    if target < limit { sources.has(u32(source)) }
  }

  claim sources.map(source => first + targets[source]) == seats_below(first, targets, limit)
  decreases targets.size

  if targets.size > 0 {
    last = targets.size - 1
    earlier = if targets[last] < limit { sources[..sources.size - 1] } else { sources }

    sources_have_targets(earlier, targets[..last], first, limit)
  }
}

// Where some specks of the last frame land, given an error for each.
spec fn Runs.landed(self, sources: [Int], errors: [Offset]) -> [memory.Speck] {
  range_list(0, sources.size).map(turn => @landing(sources[turn], errors.get(turn) else 0))
}

spec fn Runs.landing(self, source: Int, error: Offset) -> memory.Speck {
  memory.landing(
    @past.memory().specks.get(source) else memory.arrived([0; 3]),
    @motion.field,
    @motion.carry,
    keys.displacement(error),
  )
}

spec fn are_departures(indexes: [u64], bytes: [u8], start: Mark, place_bits: Width) -> Bool {
  every at, index in indexes {
    index == meaning.item_before(
      bytes,
      meaning.mark_after(bytes, start, place_bits, at + 1),
      place_bits,
    )
  }
}

// Whether the bits of the strips in a range say this, and the guests are where that leads.
spec fn Runs.say(
  self,
  first: Int,
  last: Int,
  departures: [u64],
  errors: [Offset],
  guests: [Guest],
) -> Bool {
  if not (0
      <= first
      <= last
      < min(@starts.size, min(@draft.departure_marks.size, @draft.error_marks.size))) {
    return false
  }

  (bytes, mark, position) =
    (@draft.bytes, @draft.departure_marks[first].mark(), @draft.error_marks[first])
  sources = stayers(decoding.as_ints(departures), @starts[first], @starts[last])
  are_departures(departures, bytes, mark, @place_bits)
    and @draft.departure_marks[last].mark()
      == meaning.mark_after(bytes, mark, @place_bits, departures.size)
    and lists.are_indexes(decoding.as_ints(departures), @starts[last])
    and (every index in departures { index >= @starts[first] })
    and decoding.are_errors(errors, bytes, position, @table.code)
    and @draft.error_marks[last] == meaning.vectors_end(bytes, position, @table.code, errors.size)
    and errors.size == sources.size
    and widened(guests) == @landed(sources, errors)
}

spec fn Landings.is_read(self, runs: Runs, strip: Int) -> Bool {
  0 <= strip < runs.leads.size
    and @is_fit(runs.frame)
    and @has_targets(runs.leads[strip])
    and runs.say(strip, strip + 1, @departures, @errors, @guests)
}

proof fn strip_is_ready(runs: Runs, strip: Int) {
  require runs.is_ready(), 0 <= strip < runs.leads.size
  claim key_unpacker.is_part(runs.past.strips[strip], runs.starts[strip], runs.past.memory())
  claim runs.starts[strip + 1] == runs.starts[strip] + runs.past.strips[strip].keys.size
}

proof fn guests_are_general(runs: Runs, strip: Int, sources: [u32], errors: [Offset]) {
  require runs.is_ready(), 0 <= strip < runs.leads.size, errors.size == sources.size
  require every source in sources { source < runs.starts[strip + 1] - runs.starts[strip] }
  require decoding.are_errors(
    errors,
    runs.draft.bytes,
    runs.draft.error_marks[strip],
    runs.table.code,
  )

  spec guests = guests_from(runs.leads[strip], runs.motion.strips[strip].first, sources, errors)
  claim every guest in guests { key_unpacker.is_sound(guest.speck) }
  claim widened(guests) == runs.landed(sources.map(source => runs.starts[strip] + source), errors)

  strip_is_ready(runs, strip)
  (specks, start) = (runs.past.strips[strip].specks(), runs.starts[strip])
  prove winds.is_aimed(
    runs.leads[strip].aimed,
    runs.motion.wind.field,
    runs.motion.carry,
    runs.past.strips[strip].keys,
    runs.past.strips[strip].slips,
  )
  prove every turn, source in sources {
    key_unpacker.is_sound(guests[turn].speck)
      and winds.widened(guests[turn].speck) == runs.landing(start + source, errors[turn])
  } by {
    keys.offset_reads_back(
      meaning.nth_vector(runs.draft.bytes, runs.draft.error_marks[strip], runs.table.code, turn)
    )
    prove keys.is_offset(errors[turn], winds.max_error)
    prove winds.is_fit(specks[source])
      and runs.past.memory().specks[start + source] == winds.widened(specks[source])
    prove guests[turn]
      == guest_from(runs.leads[strip], runs.motion.strips[strip].first, source, errors[turn])
    prove specks[source] == Speck {
      key: runs.past.strips[strip].keys[source],
      slip: runs.past.strips[strip].slips[source],
    }

    prove guests[turn].speck == Speck {
      key: runs.leads[strip].aimed.keys[source] +% errors[turn],
      slip: winds.landed(runs.leads[strip].aimed.slips[source], errors[turn]),
    }

    prove runs.landing(start + source, errors[turn]) == memory.landing(
      winds.widened(specks[source]),
      runs.motion.wind.field,
      runs.motion.carry,
      keys.displacement(errors[turn]),
    )
    key_unpacker.one_landing(
      runs.motion.wind,
      runs.motion.carry,
      specks[source],
      errors[turn],
      guests[turn].speck,
    )
  }
}

// Joining the runs.

proof fn errors_go_on(errors: [Offset], more: [Offset], bytes: [u8], start: Int, code: VectorCode) {
  spec middle = meaning.vectors_end(bytes, start, code, errors.size)

  require decoding.are_errors(errors, bytes, start, code),
    decoding.are_errors(more, bytes, middle, code)

  claim decoding.are_errors(errors + more, bytes, start, code)
  claim meaning.vectors_end(bytes, start, code, errors.size + more.size)
    == meaning.vectors_end(bytes, middle, code, more.size)

  meaning.vectors_go_on(bytes, start, code, errors.size, more.size)
  prove every at, error in errors + more {
    decoding.is_error(error, meaning.nth_vector(bytes, start, code, at))
  } by {
    if at >= errors.size {
      meaning.vectors_go_on(bytes, start, code, errors.size, at - errors.size)
    }
  }
}

proof fn departures_go_on(
  indexes: [u64],
  more: [u64],
  bytes: [u8],
  start: Mark,
  place_bits: Width,
) {
  spec middle = meaning.mark_after(bytes, start, place_bits, indexes.size)

  require are_departures(indexes, bytes, start, place_bits),
    are_departures(more, bytes, middle, place_bits)

  claim are_departures(indexes + more, bytes, start, place_bits)
  claim meaning.mark_after(bytes, start, place_bits, indexes.size + more.size)
    == meaning.mark_after(bytes, middle, place_bits, more.size)

  meaning.marks_go_on(bytes, start, place_bits, indexes.size, more.size)
}

proof fn same_stayers(one: [Int], other: [Int], first: Int, end: Int) {
  require every source in first..end { one.has(source) == other.has(source) }
  claim stayers(one, first, end) == stayers(other, first, end)
  decreases end - first

  if first < end { same_stayers(one, other, first, end - 1) }
}

proof fn stayers_go_on(departures: [Int], more: [Int], middle: Int, end: Int) {
  require 0 <= middle <= end,
    lists.are_indexes(departures, middle),
    lists.are_indexes(more, end),
    every index in more { index >= middle }
  claim lists.are_indexes(departures + more, end)
  claim stayers(departures + more, 0, end)
    == stayers(departures, 0, middle) + stayers(more, middle, end)

  memory.stayers_join(departures + more, 0, middle, end)
  same_stayers(departures + more, departures, 0, middle)
  same_stayers(departures + more, more, middle, end)
}

proof fn landed_go_on(
  runs: Runs,
  sources: [Int],
  errors: [Offset],
  more_sources: [Int],
  more_errors: [Offset],
) {
  require sources.size == errors.size, more_sources.size == more_errors.size
  claim runs.landed(sources + more_sources, errors + more_errors)
    == runs.landed(sources, errors) + runs.landed(more_sources, more_errors)
}

proof fn one_more_run(
  runs: Runs,
  strip: Int,
  departures: [u64],
  errors: [Offset],
  guests: [Guest],
  next: Landings,
) {
  require runs.say(0, strip, departures, errors, guests),
    runs.say(strip, strip + 1, next.departures, next.errors, next.guests)
  require runs.starts[0] == 0, runs.starts[strip] <= runs.starts[strip + 1]
  claim runs.say(
    0,
    strip + 1,
    departures + next.departures,
    errors + next.errors,
    guests + next.guests,
  )

  (indexes, more, middle, end) = (
    decoding.as_ints(departures),
    decoding.as_ints(next.departures),
    runs.starts[strip],
    runs.starts[strip + 1],
  )
  departures_go_on(
    departures,
    next.departures,
    runs.draft.bytes,
    runs.draft.departure_marks[0].mark(),
    runs.place_bits,
  )
  errors_go_on(errors, next.errors, runs.draft.bytes, runs.draft.error_marks[0], runs.table.code)
  stayers_go_on(indexes, more, middle, end)
  landed_go_on(runs, stayers(indexes, 0, middle), errors, stayers(more, middle, end), next.errors)
  prove widened(guests + next.guests) == widened(guests) + widened(next.guests)
}

spec fn departures_of(landings: [Landings]) -> [u64] {
  landings.flat_map(landed => landed.departures)
}

spec fn errors_of(landings: [Landings]) -> [Offset] { landings.flat_map(landed => landed.errors) }

proof fn runs_join(runs: Runs, landings: [Landings]) {
  require runs.is_ready(),
    landings.size <= runs.leads.size,
    every strip, landed in landings { landed.is_read(runs, strip) }
  claim runs.say(
    0,
    landings.size,
    departures_of(landings),
    errors_of(landings),
    guests_of(landings),
  )
  claim errors_of(landings).size == landings.sum(landed => landed.count)
  decreases landings.size

  prove runs.starts[0] == 0

  if landings.size > 0 {
    (earlier, last) = (landings[..landings.size - 1], landings[landings.size - 1])
    runs_join(runs, earlier)
    one_more_run(
      runs,
      earlier.size,
      departures_of(earlier),
      errors_of(earlier),
      guests_of(earlier),
      last,
    )
  }
}

// The next frame before it's sorted, if the list of arrivals is at this position.
spec fn unsorted(movers: [Guest], bytes: [u8], position: Int) -> [memory.Speck] {
  widened(movers) + meaning.arrivals_at(bytes, position).map(memory.arrived)
}

// Whether the bits before the list of arrivals lead to this predictor and these guests.
spec fn is_moved(
  past: Memory,
  bytes: [u8],
  axes: Axes,
  field: Field,
  carry: Carry,
  movers: [Guest],
  position: Int,
) -> Bool {
  Head.read(bytes) returns head
    and head.axes == axes
    and past.predicts_by(Step.of(bytes, head, past.specks.size), field, carry)
    and past.unsorted(Step.of(bytes, head, past.specks.size), field)
      == unsorted(movers, bytes, position)
}

proof fn landed_are_moved(runs: Runs, step: Step, errors: [Offset]) {
  spec (past, sources) =
    (runs.past.memory(), stayers(step.departures, 0, runs.past.memory().specks.size))

  require step.predictor?.carry == runs.motion.carry, errors.size == sources.size
  require step.errors == errors.map(error => memory.Error { by: keys.displacement(error) })

  claim past.moved(step, runs.motion.field, 0, past.specks.size) == runs.landed(sources, errors)

  memory.stayers_take_turns(step.departures, 0, past.specks.size)
}

proof fn motion_is_read(runs: Runs, landings: [Landings], head: Head) {
  spec (bytes, past) = (runs.draft.bytes, runs.past.memory())
  spec (count_at, code_at) =
    (meaning.gamma_end(bytes, head.end), runs.draft.departure_marks.last()?.position else 0)

  require runs.is_ready(),
    landings.size == runs.leads.size,
    every strip, landed in landings { landed.is_read(runs, strip) }
  require head.predictor == Predictor { update: runs.motion.update, carry: runs.motion.carry }
  require runs.place_bits == meaning.width_at(bytes, head.end),
    runs.draft.departure_marks[0].mark()
      == Mark { position: meaning.gamma_end(bytes, count_at), cell: 0 }
  require meaning.gamma_at(bytes, count_at) + landings.sum(landed => landed.count)
    == runs.starts[landings.size]
  require runs.table.code == meaning.vector_code_at(bytes, code_at, head.axes),
    runs.draft.error_marks[0] == meaning.vector_code_end(bytes, code_at, head.axes)

  spec step = Step.of(bytes, head, past.specks.size)
  claim past.predicts_by(step, runs.motion.field, runs.motion.carry)
  claim past.unsorted(step, runs.motion.field)
    == unsorted(guests_of(landings), bytes, runs.draft.error_marks[landings.size])

  runs_join(runs, landings)
  (departures, errors, size) =
    (decoding.as_ints(departures_of(landings)), errors_of(landings), past.specks.size)
  prove runs.starts[0] == 0 and runs.starts[landings.size] == size
  memory.stayers_are_counted(departures, size, size, departures.size)
  prove departures == head.departures(bytes) and meaning.departures_end(bytes, head.end) == code_at
  prove every at, error in errors {
    keys.displacement(error)
      == meaning.nth_vector(bytes, runs.draft.error_marks[0], runs.table.code, at)
  } by {
    keys.offset_reads_back(
      meaning.nth_vector(bytes, runs.draft.error_marks[0], runs.table.code, at)
    )
  }

  prove errors.map(keys.displacement) == head.errors(bytes, errors.size)
  landed_are_moved(runs, step, errors)
  prove step.arrivals
    == meaning.arrivals_at(bytes, runs.draft.error_marks[landings.size]).map(memory.arrived)
}

// The arrivals.

spec fn have_arrived(
  guests: [Guest],
  bytes: [u8],
  start: Mark,
  end: Mark,
  code: ArrivalCode,
  frame: [Key],
) -> Bool {
  end == meaning.mark_after(bytes, start, code.price() - 1, guests.size)
    and every at, guest in guests {
      is_guest(guest, frame)
        and winds.widened(guest.speck)
          == memory.arrived(meaning.nth_arrival(bytes, start, code, at))
    }
}

spec fn has_arrived(draft: Draft, share: Int, layout: Layout?, frame: [Key]) -> Bool {
  if not (0 <= share < min(draft.arrivals.size, draft.arrival_marks.size - 1)) { return false }
  known = layout else return draft.arrivals[share].indexes.size == 0
  (part, start) = (draft.arrivals[share], draft.arrival_marks[share].mark())
  draft.arrival_marks[share + 1].mark()
      == meaning.mark_after(draft.bytes, start, known.code.price() - 1, part.indexes.size)
    and every at, index in part.indexes {
      frame.get(part.first + index) is some(key)
        and keys.is_key(key)
        and keys.position(key) == meaning.nth_arrival(draft.bytes, start, known.code, at)
    }
}

proof fn arrivals_join(draft: Draft, layout: Layout, frame: [Key], count: Int) {
  require 0 <= count <= draft.arrivals.size,
    count < draft.arrival_marks.size,
    every share in 0..count { has_arrived(draft, share, layout, frame) }

  spec start = draft.arrival_marks[0].mark()
  claim have_arrived(
    arrivals_of(draft.arrivals[..count], frame),
    draft.bytes,
    start,
    draft.arrival_marks[count].mark(),
    layout.code,
    frame,
  )

  decreases count

  if count > 0 {
    arrivals_join(draft, layout, frame, count - 1)
    (earlier, more) =
      (arrivals_of(draft.arrivals[..count - 1], frame), guests_in(draft.arrivals[count - 1], frame))
    prove draft.arrivals[..count] == draft.arrivals[..count - 1] + [draft.arrivals[count - 1]]
      and has_arrived(draft, count - 1, layout, frame)
    meaning.marks_go_on(draft.bytes, start, layout.code.price() - 1, earlier.size, more.size)
    prove every at, guest in more {
      is_guest(guest, frame)
        and winds.widened(guest.speck)
          == memory.arrived(meaning.nth_arrival(draft.bytes, start, layout.code, earlier.size + at))
    } by {
      meaning.marks_go_on(draft.bytes, start, layout.code.price() - 1, earlier.size, at + 1)
    }
  }
}

proof fn arrivals_are_read(draft: Draft, layout: Layout?, frame: [Key], position: Int) {
  spec (guests, code_at) =
    (arrivals_of(draft.arrivals, frame), meaning.gamma_end(draft.bytes, position))

  require draft.arrivals.size < draft.arrival_marks.size,
    every share in 0..draft.arrivals.size { has_arrived(draft, share, layout, frame) }
  require guests.size == meaning.gamma_at(draft.bytes, position),
    layout is not none or guests.size == 0
  require if layout is some(known) {
    known.code == meaning.arrival_code_at(draft.bytes, code_at)
      and draft.arrival_marks[0].mark()
        == Mark { position: meaning.arrival_code_end(draft.bytes, code_at), cell: 0 }
  }

  claim widened(guests) == meaning.arrivals_at(draft.bytes, position).map(memory.arrived)
    and every guest in guests { is_guest(guest, frame) }

  if layout is some(known) { arrivals_join(draft, known, frame, draft.arrivals.size) }
}

// Gathering the slips.

spec fn have_own_seats(guests: [Guest]) -> Bool {
  every j, guest in guests {
    every i in 0..j { guests[i].seat != guest.seat }
  }
}

// A slot that's filled has a guest, and unless two share a seat, it has that one's slip.
spec fn is_seated(slot: Key, at: Int, guests: [Guest]) -> Bool {
  opaque

  slot == 0 or any guest in guests {
    guest.seat == at and if have_own_seats(guests) { slot == guest.speck.slip +% keys.zero }
  }
}

spec fn are_seated(slots: [Key], first: Int, guests: [Guest]) -> Bool {
  every at, slot in slots { is_seated(slot, first + at, guests) }
}

spec fn is_slip_at(slip: Offset, at: Int, guests: [Guest]) -> Bool {
  winds.is_tame(slip) and is_seated(slip +% keys.zero, at, guests)
}

spec fn are_among(landings: [Landings], arrivals: [Arrivals], guests: [Guest]) -> Bool {
  (every landed in landings { are_seated(landed.slips, landed.first, guests) })
    and every part in arrivals {
      every index in part.indexes { is_seated(keys.zero, part.first + index, guests) }
    }
}

proof fn all_are_guests(landings: [Landings], arrivals: [Arrivals], frame: [Key]) {
  require every landed in landings { landed.is_fit(frame) }

  spec guests = guests_of(landings) + arrivals_of(arrivals, frame)
  claim are_among(landings, arrivals, guests)
    and every guest in guests_of(landings) { is_guest(guest, frame) }
  claim guests_of(landings).size == landings.sum(landed => landed.count)
    and arrivals_of(arrivals, frame).size == arrivals.sum(part => part.indexes.size)

  prove every landed in landings {
    every guest in landed.guests { guests.has(guest) }
  }

  prove every part in arrivals {
    every at, index in part.indexes { is_seated(keys.zero, part.first + index, guests) }
  } by {
    prove guests.has(guests_in(part, frame)[at])
  }
}

spec fn is_range(
  specks: [Speck],
  first: Int,
  end: Int,
  frame: [Key],
  has_duplicates: Bool,
  guests: [Guest],
) -> Bool {
  0 <= first <= end <= frame.size
    and specks.size == end - first
    and (every at, speck in specks {
      speck.key == frame[first + at] and is_slip_at(speck.slip, first + at, guests)
    })
    and (has_duplicates or every at in max(first, 1)..end { frame[at - 1] != frame[at] })
}

spec fn is_share(
  strip: Strip,
  share: Int,
  count: Int,
  frame: [Key],
  has_duplicates: Bool,
  guests: [Guest],
) -> Bool {
  0 <= share < count <= 16
    and strip.keys.size == strip.slips.size
    and is_range(
      strip.specks(),
      bound(frame.size, share, count),
      bound(frame.size, share + 1, count),
      frame,
      has_duplicates,
      guests,
    )
}

proof fn strips_are_frame(
  strips: [Strip],
  done: Int,
  frame: [Key],
  has_duplicates: Bool,
  guests: [Guest],
) {
  require 0 <= done <= strips.size,
    1 <= strips.size <= 16,
    every share, strip in strips {
      is_share(strip, share, strips.size, frame, has_duplicates, guests)
    }

  claim is_range(
    specks_in(strips[..done]),
    0,
    bound(frame.size, done, strips.size),
    frame,
    has_duplicates,
    guests,
  )
  decreases done

  if done > 0 {
    strips_are_frame(strips, done - 1, frame, has_duplicates, guests)
  }
}

// The order.

spec fn are_in_turn(seats: [Int], frame: [Key]) -> Bool {
  every j, seat in seats {
    if 0 < seat < frame.size and frame[seat - 1] == frame[seat] {
      any i in 0..j { seats[i] == seat - 1 }
    }
  }
}

spec fn Turns.are_kept(self, frame: [Key]) -> Bool {
  @is_placed.size == frame.size
    and are_in_turn(@seats, frame)
    and every at, is_placed in @is_placed {
      if is_placed { @seats.has(at) }
    }
}

// For each seat, the first guest who has it.
spec fn order_of(seats: [Int]) -> [Int] {
  range_list(0, seats.size).map(at => seats.find(at) else 0)
}

// If there are as many guests as seats, and no seat is empty, then none is shared.
proof fn seats_are_own(seats: [Int]) {
  require every at in 0..seats.size { seats.has(at) }

  spec order = order_of(seats)
  claim every at, index in order { 0 <= index < seats.size and seats[index] == at }
  claim every index, seat in seats { 0 <= seat < seats.size and order[seat] == index }

  pigeonhole_in_range(order, index => index, 0, seats.size)
}

proof fn order_is_standard(specks: [memory.Speck], order: [Int], frame: [Key]) {
  require specks.size == order.size == frame.size, keys.are_in_order(frame)
  require every at, index in order {
    0 <= index < specks.size and specks[index].position == keys.position(frame[at])
  }

  require every at in 1..frame.size {
    if frame[at - 1] == frame[at] { order[at - 1] < order[at] }
  }

  claim memory.is_sorted_from(order.map(index => specks[index]), specks)

  prove every j in 0..order.size {
    every i in 0..j {
      space.goes_first(specks[order[i]].position, order[i], specks[order[j]].position, order[j])
    }
  } by {
    keys.keys_sort_as_positions(frame[i], frame[j])
  }

  memory.standard_order_sorts(specks, order)
}

proof fn guests_are_sorted(sorted: [Speck], guests: [Guest], frame: [Key]) {
  require guests.size == frame.size,
    keys.are_in_order(frame),
    every guest in guests { is_guest(guest, frame) }
  require is_range(sorted, 0, frame.size, frame, true, guests), are_in_turn(seats_of(guests), frame)
  claim memory.is_sorted_from(sorted.map(winds.widened), widened(guests))
    and every speck in sorted { winds.is_fit(speck) }

  (seats, order) = (seats_of(guests), order_of(seats_of(guests)))
  prove every at, speck in sorted {
    speck.slip +% keys.zero != 0 and is_seated(speck.slip +% keys.zero, at, guests)
  }

  // An empty slot isn't tame, so every seat has a guest.
  prove not winds.is_tame(0 -% keys.zero)
  prove every at in 0..frame.size { seats.has(at) } by { prove sorted[at].slip +% keys.zero != 0 }
  seats_are_own(seats)
  prove have_own_seats(guests)
  prove every at, speck in sorted { speck == guests[order[at]].speck }

  order_is_standard(widened(guests), order, frame)
}
