// Unpacks a frame that has just been packed, and compares it with what went in. The recording may
// be deleted afterward, so this is done for every frame.
//
// It reads every bit with the unpacker's own code. To be quick, it takes hints from the packer and
// checks them: where each run of bits begins, and where each speck ends up once they're sorted. And
// once it has read the same predictor that the packer used, it uses the same predictions. The claim
// of `unpack` says that nothing is lost by those shortcuts.
part proofs/checking

import parallel
import /src/codes { Reader, Width }
import /src/delta { Carry, Head, Predictor }
import /src/flow { Field }
import /src/lists { ArrivalCode, VectorCode }
import /src/meaning { Mark }
import /src/memory { Memory, Step, stayers }
import /src/space { Axes }
import ./decoding { Bookmark, ErrorTable, Layout }
import ./drafting { Arrivals, Draft, Motion }
import ./history { History, specks_in }
import ./key_unpacker
import ./keys { Key, KeyFrame, Offset, Speck, Strip }
import ./sorting
import ./tracking { Lead }
import ./winds

// The bytes don't unpack to the frame.
pub data Mismatch {}

fn insist(holds: Bool) {
  claim if succeeds { holds }

  if not holds { fail Mismatch {} }
}

// Moves the past on to the frame with its slips, as an unpacker would remember it.
pub fn unpack(
  draft: Draft,
  take motion: Motion?,
  edit leads: [Lead],
  frame: KeyFrame,
  has_duplicates: Bool,
  edit past: History,
) {
  proved require past.is_fit() and if motion is some(known) { known.is_aimed(leads, past) }
  claim if succeeds {
    past.is_fit() and (old past).memory().unpacks_to(draft.bytes, past.memory())
  }

  claim if succeeds {
    past.axes == frame.axes and past.memory().positions() == frame.keys.map(keys.position)
  }

  insist(frame.keys.size < sorting.max_items)
  spec earlier = past.memory()
  var reader = Reader(draft.bytes), landings = List<Landings>()
  if take motion is some(known) {
    landings = read_motion(edit reader, draft, known, leads, frame, edit past)
    (past.field, past.carry) = (take known.field, known.carry)

    // Three lists of slips take turns in two: the old ones, the landings, and the predicted ones.
    for at in 0..past.strips.size { past.strips[at].slips = leads[at].aimed.slips.take() }
  } else {
    head = Head.read(draft.bytes)
    insist(head.axes == frame.axes and head.predictor is none)
    reader.seek(head.end)
  }

  past.axes = frame.axes

  // So far the bits are known to lead to the landings. What's left is the arrivals and the order.
  spec movers = guests_of(landings)
  prove is_moved(earlier, draft.bytes, past.axes, past.field, past.carry, movers, reader.position)
  read_rest(edit reader, draft, leads, landings, frame.keys, has_duplicates, edit past.strips)
  for at, landed in take landings {
    edit aimed = leads[at].aimed
    aimed.slips = take landed.slips
    keys.free_if_crowded(edit aimed.slips, aimed.keys.size)
  }
}

// Each run is checked to end where the next begins.
fn skip_runs(edit reader: Reader, marks: [Bookmark]) {
  claim if succeeds {
    marks.size > 0
      and marks[0] == Bookmark { position: old reader.position }
      and reader.position == marks[marks.size - 1].position
  }

  insist(marks[0] == Bookmark { position: reader.position })
  reader.seek(marks[marks.size - 1].position)
}

// What it takes to read each strip's run of the departures and the errors.
data Runs {
  draft: read Draft,
  motion: read Motion,
  leads: [Lead],
  starts: [Size],  // Each strip's index in the last frame, and then the size of that.
  place_bits: Width,
  table: read ErrorTable,
  frame: [Key],
  past: ProofOnly<History>,
}

// For a range of the frame, the slip of each speck that one strip led to, as a key. Others have 0.
data Landings {
  first: Size = 0,
  slips: List<Key>,
  count: Size = 0,
  departures: ProofOnly<List<u64>> = proof_only([]),
  errors: ProofOnly<List<Offset>> = proof_only([]),
  guests: ProofOnly<List<Guest>> = proof_only([]),
}

// It takes the past's lists of slips, to use again.
fn read_motion(
  edit reader: Reader,
  draft: Draft,
  motion: Motion,
  leads: [Lead],
  frame: KeyFrame,
  edit past: History,
) -> List<Landings> {
  proved require past.is_fit(), motion.is_aimed(leads, past), reader.bytes == draft.bytes
  claim if succeeds { are_fit(result, leads, frame.keys) }

  claim if succeeds {
    is_moved(
      (old past).memory(),
      draft.bytes,
      frame.axes,
      motion.field,
      motion.carry,
      guests_of(result),
      reader.position,
    )
  }

  spec earlier = past
  starts = past.starts()
  var landings = List<Landings>()
  for edit strip in past.strips { landings.push(Landings { slips: strip.slips.take() }) }
  insist(landings.size == leads.size and motion.strips.size == leads.size)
  insist(draft.departure_marks.size == starts.size and draft.error_marks.size == starts.size)

  // The head takes a while to read, so the lists don't wait for it.
  head_end = 2 + motion.head.count
  reader.seek(head_end)
  place_bits = reader.width()
  departed = reader.count()
  skip_runs(edit reader, draft.departure_marks)
  code = VectorCode { axes: frame.axes, orders: lists.read_orders(edit reader, frame.axes) }
  table = ErrorTable(code, motion.matched())
  insist(reader.position == draft.error_marks[0])
  reader.seek(draft.error_marks[leads.size])

  runs = Runs {
    draft,
    motion,
    leads,
    starts,
    place_bits,
    table,
    frame: frame.keys,
    past: proof_only(earlier),
  }

  (head, is_read) =
    parallel.both_complete(() => Head.read(draft.bytes), () => runs.read(edit landings))
  insist(is_read and departed + landings.sum(landed => landed.count) == starts[leads.size])
  insist(head.axes == frame.axes and head.end == head_end)
  insist(
    head.predictor is some(found) and found.update == motion.update and found.carry == motion.carry
  )
  proof motion_is_read(runs, landings, head)
  landings
}

// Returns false if any run isn't as the hints have it.
fn Runs.read(self, edit landings: [Landings]) -> Bool {
  proved require @is_ready() and landings.size == @leads.size
  claim if result {
    every strip, landed in landings { landed.is_read(self, strip) }
  }

  var are_read = List.filled(landings.size, false)
  parallel.each_index(landings.size, strip => {
    invariant every done in 0..strip {
      if are_read[done] { landings[done].is_read(self, done) }
    }

    are_read[strip] = landings[strip].try_read(self, strip)
  })

  are_read.all(is_read => is_read)
}

fn Landings.try_read(edit self, runs: Runs, strip: Size) -> Bool {
  proved require runs.is_ready() and strip < runs.leads.size
  claim if result { @is_read(runs, strip) }

  @read(runs, strip) catch _ { return false }
  true
}

simd fn Landings.read(edit self, runs: Runs, strip: Size) {
  proved require runs.is_ready() and strip < runs.leads.size
  claim if succeeds { @is_read(runs, strip) }

  (draft, moves, lead) = (runs.draft, runs.motion.strips[strip], runs.leads[strip])
  (start, end) = (runs.starts[strip], runs.starts[strip + 1])
  var departures = List.filled(moves.departures.size, u64(0))
  mark = decoding.read_departures(
    draft.bytes,
    draft.departure_marks[strip],
    runs.place_bits,
    end,
    edit departures,
  )
  insist(mark == draft.departure_marks[strip + 1] and (departures.first() else u64(start)) >= start)

  stays = key_unpacker.stays_in(departures, 0, start, end - start)
  sources = key_unpacker.indexes_of_set(stays)
  proof key_unpacker.sources_are_stayers(sources, stays, decoding.as_ints(departures), start)

  insist(lead.pairs.targets.size == end - start)
  places = runs.frame[moves.first..moves.end()]
  for done, index in departures {
    invariant every earlier in departures[..done] {
      lead.pairs.targets[Int(earlier) - start] >= places.size
    }

    insist(lead.pairs.targets[Int(index) - start] >= places.size)
  }

  keys.reuse(edit @slips, places.size, 0)
  @slips.fill(0)
  var errors = List.filled(1024, Offset(0)), position = draft.error_marks[strip], done = 0
  @errors = proof_only([])
  while done < sources.size {
    invariant 0 <= done <= sources.size
      and errors.size == 1024
      and @slips.size == places.size
      and @errors.size == done
    invariant position
      == meaning.vectors_end(draft.bytes, draft.error_marks[strip], runs.table.code, done)
    invariant have_landed(
      guests_from(lead, moves.first, sources[..done], @errors),
      moves.first,
      places,
      @slips,
    )

    count = min(sources.size - done, 1024)
    position = runs.table.read(draft.bytes, position, edit errors[..count])
    proof errors_go_on(
      @errors,
      errors[..count],
      draft.bytes,
      draft.error_marks[strip],
      runs.table.code,
    )
    land(
      lead,
      moves.first,
      sources[done..done + count],
      errors[..count],
      places,
      edit @slips,
      proof_only(guests_from(lead, moves.first, sources[..done], @errors)),
    )
    @errors = proof_only(@errors + errors[..count])
    done += count
  }

  insist(position == draft.error_marks[strip + 1])
  prove sources[..done] == sources
  proof guests_are_general(runs, strip, sources, @errors)
  (@first, @count) = (moves.first, sources.size)
  @departures = proof_only(departures)
  @guests = proof_only(guests_from(lead, moves.first, sources, @errors))
  prove every turn, source in sources { lead.pairs.targets[source] < places.size } by {
    prove places.get(@guests[turn].seat - moves.first) is not none
  }

  proof sources_have_targets(sources, lead.pairs.targets, moves.first, places.size)
  prove @is_fit(runs.frame) and @has_targets(lead)
}

// Checks that each source's error takes it to its target, and notes its slip there.
inline fn land(
  lead: Lead,
  first: Size,
  sources: [u32],
  errors: [Offset],
  places: [Key],
  edit slips: [Key],
  earlier: ProofOnly<List<Guest>>,
) {
  require slips.size == places.size, errors.size == sources.size
  proved require have_landed(earlier, first, places, slips)
  claim if succeeds {
    have_landed(earlier + guests_from(lead, first, sources, errors), first, places, slips)
  }

  (aims, rests, targets) = (lead.aimed.keys[..], lead.aimed.slips[..], lead.pairs.targets[..])
  insist(rests.size == aims.size and targets.size == aims.size)
  spec more = guests_from(lead, first, sources, errors)
  var differences = u64(0)
  for at, source in sources {
    invariant if differences == 0 { have_landed(earlier + more[..at], first, places, slips) }

    target = Int(targets[source])
    insist(target < places.size)
    proof none_differs(differences, aims[source] +% errors[at], places[target])
    differences |= (aims[source] +% errors[at]) ^ places[target]

    slips[target] = winds.landed(rests[source], errors[at]) +% keys.zero
  }

  insist(differences == 0)
}

// Reads the arrivals, and sets the strips to the frame.
fn read_rest(
  edit reader: Reader,
  draft: Draft,
  leads: [Lead],
  landings: [Landings],
  frame: [Key],
  has_duplicates: Bool,
  edit strips: List<Strip>,
) {
  proved require keys.are_in_order(frame),
    frame.size < sorting.max_items,
    reader.bytes == draft.bytes
  proved require are_fit(landings, leads, frame)
  claim if succeeds {
    (every strip in strips { history.is_fit(strip) })
      and specks_in(strips).map(speck => speck.key) == frame
  }

  claim if succeeds {
    memory.is_sorted_from(
      specks_in(strips).map(winds.widened),
      unsorted(guests_of(landings), draft.bytes, old reader.position),
    )
  }

  // With as many specks as the frame has, and one for each of its own, none can be there twice.
  spec start = reader.position
  arrived = reader.count()
  insist(arrived == draft.arrivals.sum(part => part.indexes.size))
  insist(arrived + landings.sum(landed => landed.count) == frame.size)
  layout = if arrived == 0 { none } else { Layout.of(ArrivalCode.read(edit reader)) }
  skip_runs(edit reader, draft.arrival_marks)
  reader.finish()

  count = keys.share_count(frame.size)
  insist(draft.arrivals.size == count and draft.arrival_marks.size == count + 1)
  strips.truncate(count)
  strips.grow_to(count, Strip {})
  spec guests = guests_of(landings) + arrivals_of(draft.arrivals, frame)
  proof all_are_guests(landings, draft.arrivals, frame)
  all: ProofOnly<List<Guest>> = proof_only(guests)
  (is_in_turn, is_filled) = parallel.both_complete(
    () => not has_duplicates or take_turns(leads, landings, draft.arrivals, frame),
    () => fill(draft, layout, landings, frame, has_duplicates, edit strips, all),
  )

  insist(is_in_turn and is_filled)
  proof arrivals_are_read(draft, layout, frame, start)
  proof strips_are_frame(strips, strips.size, frame, has_duplicates, guests)
  proof guests_are_sorted(specks_in(strips), guests, frame)
  prove guests.map(guest => winds.widened(guest.speck))
    == unsorted(guests_of(landings), draft.bytes, start)
  prove every at, strip in strips { history.is_fit(strip) } by {
    history.one_more_strip(strips, at)
  }
}

// A stable sort puts a speck after just those duplicates of it that come before it in the bits.
fn take_turns(leads: [Lead], landings: [Landings], arrivals: [Arrivals], frame: [Key]) -> Bool {
  proved require are_fit(landings, leads, frame)
  claim if result {
    are_in_turn(seats_of(guests_of(landings) + arrivals_of(arrivals, frame)), frame)
  }

  var turns = Turns { is_placed: List.filled(frame.size, false), seats: proof_only([]) }
  for done, landed in landings {
    invariant turns.are_kept(frame) and turns.seats == seats_of(guests_of(landings[..done]))

    if not turns.add(landed.first, leads[done].pairs.targets, landed.slips.size, frame) {
      return false
    }
  }

  for done, part in arrivals {
    invariant turns.are_kept(frame)
      and turns.seats == seats_of(guests_of(landings) + arrivals_of(arrivals[..done], frame))

    prove seats_of(guests_in(part, frame)) == seats_below(part.first, part.indexes, 1 << 32)
    if not turns.add(part.first, part.indexes, 1 << 32, frame) { return false }
  }

  true
}

data Turns { is_placed: List<Bool>, seats: ProofOnly<List<Int>> }

// An index that isn't below the limit stands for a speck that departs.
fn Turns.add(edit self, first: Size, indexes: [u32], limit: Size, frame: [Key]) -> Bool {
  proved require @are_kept(frame)
  claim if result {
    @are_kept(frame) and @seats == (old @seats) + seats_below(first, indexes, limit)
  }

  for index in indexes {
    if index >= limit { continue }
    at = first + index
    if at > 0 and frame[at - 1] == frame[at] and not @is_placed[at - 1] { return false }
    @is_placed[at] = true
    @seats = proof_only(@seats + [at])
  }

  true
}

// Returns false if any share of the frame isn't as the hints have it.
fn fill(
  draft: Draft,
  layout: Layout?,
  landings: [Landings],
  frame: [Key],
  has_duplicates: Bool,
  edit strips: [Strip],
  guests: ProofOnly<List<Guest>>,
) -> Bool {
  proved require 1 <= strips.size <= 16,
    draft.arrivals.size == strips.size,
    draft.arrival_marks.size == strips.size + 1
  proved require are_among(landings, draft.arrivals, guests)
  claim if result {
    every share, strip in strips {
      has_arrived(draft, share, layout, frame)
        and is_share(strip, share, strips.size, frame, has_duplicates, guests)
    }
  }

  count = strips.size
  var are_filled = List.filled(count, false)
  parallel.each_index(count, share => {
    (first, end) = (bound(frame.size, share, count), bound(frame.size, share + 1, count))
    keys.reuse(edit strips[share].keys, end - first, 0)
    strips[share].keys.copy_from(frame[first..end])
    are_filled[share] = read_arrivals(draft, share, layout, frame)
      and gather(first, end, landings, draft.arrivals, edit strips[share].slips, guests)
      and (has_duplicates or all_differ(frame, first, end))
  })

  are_filled.all(is_filled => is_filled)
}

fn bound(size: Size, share: Int, count: Int) -> Int {
  require 0 <= share <= count, 0 < count <= 16

  size * share / count
}

// Whether no speck in this range is a duplicate of the one before it.
simd fn all_differ(frame: [Key], first: Size, end: Size) -> Bool {
  require first <= end <= frame.size
  claim if result {
    every at in max(first, 1)..end { frame[at - 1] != frame[at] }
  }

  var do_differ = true
  for at in max(first, 1)..end { do_differ &= frame[at - 1] != frame[at] }

  do_differ
}

fn read_arrivals(draft: Draft, share: Size, layout: Layout?, frame: [Key]) -> Bool {
  require share < draft.arrivals.size, share + 1 < draft.arrival_marks.size
  claim if result { has_arrived(draft, share, layout, frame) }

  part = draft.arrivals[share]
  known = layout else return part.indexes.is_empty()
  var arrivals = List.filled(part.indexes.size, Key(0)), differences = u64(0)
  mark = known.read_arrivals(draft.bytes, draft.arrival_marks[share], edit arrivals) catch _ {
    return false
  }

  for at, index in part.indexes {
    invariant if differences == 0 {
      every done in 0..at { frame.get(part.first + part.indexes[done]) == arrivals[done] }
    }

    differences |= arrivals[at] ^ frame[part.first + index]
  }

  differences == 0 and mark == draft.arrival_marks[share + 1]
}

// Collects the slips of a range of the frame. Returns false unless all of its specks are accounted
// for.
simd fn gather(
  first: Size,
  end: Size,
  landings: [Landings],
  arrivals: [Arrivals],
  edit slips: List<Offset>,
  guests: ProofOnly<List<Guest>>,
) -> Bool {
  require first <= end
  proved require are_among(landings, arrivals, guests)
  claim if result {
    slips.size == end - first and every at, slip in slips { is_slip_at(slip, first + at, guests) }
  }

  // Arrivals that are outside the range go to one more place at its end.
  keys.reuse(edit slips, end - first + 1, 0)
  slips.fill(0)
  for part in arrivals {
    invariant slips.size == end - first + 1 and are_seated(slips[..end - first], first, guests)

    if part.end <= first or part.first >= end { continue }
    for index in part.indexes {
      slips[Int(min(u64.wrap(part.first + index - first), u64(end - first)))] = keys.zero
    }
  }

  slips.truncate(end - first)
  for landed in landings {
    invariant slips.size == end - first and are_seated(slips, first, guests)

    (from, to) = (max(first, landed.first), min(end, landed.first + landed.slips.size))
    if from >= to { continue }
    merge(
      edit slips[from - first..to - first],
      landed.slips[from - landed.first..to - landed.first],
    )
  }

  // A speck that nothing led to is left with a slip that isn't tame.
  spec slots = slips
  var are_tame = true
  for at in 0..slips.size {
    invariant every done in 0..at {
      slips[done] +% keys.zero == slots[done] and if are_tame { winds.is_tame(slips[done]) }
    }

    slips[at] -%= keys.zero
    are_tame &= winds.is_tame(slips[at])
  }

  are_tame
}

inline fn merge(edit own: [Key], more: [Key]) {
  require own.size == more.size
  claim every at, slot in own { slot == (old own)[at] | more[at] }

  for at, slot in more { own[at] |= slot }
}
