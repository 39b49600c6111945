// Turns a frame's matches into its bytes, in the layout of delta.stet, on all cores.
part proofs/drafting

import parallel
import /src/delta { Carry, Tariff }
import /src/flow { Field, Update }
import /src/survey
import ./decoding { Bookmark, Layout }
import ./encoding { Bits, CellRun }
import ./history { History }
import ./keys { Key, KeyFrame }
import ./pairing { Pairs }
import ./seating { Seats }
import ./tracking { Lead, Tracking }
import ./winds { Winds }

// What's written for a strip of the last frame, and which specks of the next it leads to, among
// those that its pairs are numbered over.
pub data Moves {
  first: Size = 0,
  is_taken: List<Bool> = [],
  matched: Size = 0,
  departures: CellRun = CellRun {},
  errors: Bits = Bits(),
}

pub fn Moves.end(self) -> Size { @first + @is_taken.size }

pub data Motion {
  update: Update,
  field: Field,
  wind: ProofOnly<Winds>,
  carry: Carry,
  head: Bits,
  strips: List<Moves>,
}

pub fn Motion.matched(self) -> Size { @strips.sum(moves => moves.matched) }

// Whether the leads have just the predictions that an unpacker would make by this motion.
pub spec fn Motion.is_aimed(self, leads: [Lead], past: History) -> Bool {
  opaque

  @field == past.field.updated(@update)
    and @wind.field == @field
    and are_aimed(leads, past, @field, @carry)
}

spec fn are_aimed(leads: [Lead], past: History, field: Field, carry: Carry) -> Bool {
  leads.size == past.strips.size and every at, strip in past.strips {
    winds.is_aimed(leads[at].aimed, field, carry, strip.keys, strip.slips)
  }
}

// The index in the next frame of a speck's partner, or -1 if it has none.
pub spec fn Moves.partner(self, targets: [u32], source: Int) -> Int {
  if 0 <= source < targets.size and targets[source] < @is_taken.size {
    @first + targets[source]
  } else {
    -1
  }
}

// No two specks have the same partner, whichever strips they're in.
pub spec fn are_one_to_one(all: [Moves], leads: [Lead]) -> Bool {
  all.size == leads.size and every a, one in leads {
    every b, other in leads {
      every i in 0..one.pairs.targets.size {
        every j in 0..other.pairs.targets.size {
          if 0 <= all[a].partner(one.pairs.targets, i) == all[b].partner(other.pairs.targets, j) {
            a == b and i == j
          }
        }
      }
    }
  }
}

// Each speck that has a partner is cheaper to write as its error than as a departure and an
// arrival.
pub spec fn Moves.all_pay(self, lead: Lead, frame: [Key], tariff: Tariff) -> Bool {
  lead.aimed.keys.size == lead.pairs.targets.size and every source, aim in lead.aimed.keys {
    partner = @partner(lead.pairs.targets, source)
    partner < 0 or partner < frame.size and tariff.pays(keys.displacement(frame[partner] -% aim))
  }
}

// Keeps the matches that pay, and codes them. The leads are left with the final predictions, and
// with just those matches.
pub fn Motion.of(
  past: History,
  edit leads: [Lead],
  take found: Tracking,
  frame: KeyFrame,
  has_duplicates: Bool,
  tariff: Tariff,
) -> Motion {
  proved require every lead in leads { lead.pairs.is_valid() }
  proved require past.is_fit() and leads.size == past.strips.size and found.follows(past)
  claim are_one_to_one(result.strips, leads) and result.is_aimed(leads, past)
  claim every strip, moves in result.strips { moves.all_pay(leads[strip], frame.keys, tariff) }

  // Each core needs to read the claims of other strips, while it edits the rest of its own lead.
  var rivals = List<Pairs>()
  for strip in 0..leads.size {
    rivals.push(Pairs { first: leads[strip].pairs.first, claims: leads[strip].pairs.claims.take() })
  }

  var all = List.filled(leads.size, Moves {})
  (head, _) = parallel.both_complete(
    () => Bits.written((edit writer) => {
      found.update.write(frame.axes, edit writer)
      writer.signed(found.carry, delta.carry_order)
    }),
    () => code_strips(past, rivals, found, frame.keys, tariff, edit leads, edit all),
  )

  proof winners_are_one_to_one(rivals, all, leads)
  for strip in 0..leads.size { leads[strip].pairs.claims = rivals[strip].claims.take() }

  // Lining up only trades partners that are at the same position, so it keeps both of these.
  prove are_one_to_one(all, leads)
  prove every strip, moves in all { moves.all_pay(leads[strip], frame.keys, tariff) }
  if has_duplicates { line_up_duplicates(edit all, edit leads, frame.keys) }
  Motion {
    update: take found.update,
    field: take found.field,
    wind: proof_only(found.wind),
    carry: found.carry,
    head,
    strips: all,
  }
}

fn code_strips(
  past: History,
  rivals: [Pairs],
  found: Tracking,
  frame: [Key],
  tariff: Tariff,
  edit leads: [Lead],
  edit all: [Moves],
) {
  proved require rivals.size == leads.size == all.size == past.strips.size and past.is_fit()
  proved require every strip, rival in rivals {
    pairing.is_one_to_one(leads[strip].pairs.targets, rival.claims, rival.claims.size)
  }

  claim every strip, lead in leads { all[strip].is_won(rivals, strip, lead.pairs.targets) }
  claim every strip, lead in leads { all[strip].all_pay(lead, frame, tariff) }
  claim are_aimed(leads, past, found.wind.field, found.carry)

  parallel.each_index(leads.size, strip => {
    invariant every done in 0..strip { all[done].is_won(rivals, done, leads[done].pairs.targets) }
    invariant every done in 0..strip { all[done].all_pay(leads[done], frame, tariff) }
    invariant every done in 0..strip {
      winds.is_aimed(
        leads[done].aimed,
        found.wind.field,
        found.carry,
        past.strips[done].keys,
        past.strips[done].slips,
      )
    }

    edit lead = leads[strip]
    found.wind.aim(found.carry, past.strips[strip].keys, past.strips[strip].slips, edit lead.aimed)
    all[strip] = Moves.of(rivals, strip, edit lead, past.start_of(strip), frame, tariff)
  })
}

// `start` is the strip's index in its own frame.
fn Moves.of(
  rivals: [Pairs],
  strip: Size,
  edit lead: Lead,
  start: Size,
  frame: [Key],
  tariff: Tariff,
) -> Moves {
  require strip < rivals.size
  proved require pairing.is_one_to_one(
    lead.pairs.targets,
    rivals[strip].claims,
    rivals[strip].claims.size,
  )
  claim result.is_won(rivals, strip, lead.pairs.targets) and result.all_pay(lead, frame, tariff)
  claim lead.aimed == old lead.aimed

  var moves = Moves.granted(rivals, strip, edit lead.pairs.targets)
  edit targets = lead.pairs.targets[..]
  spec granted = targets
  departures = moves.errors.add_errors(
    lead.aimed.keys,
    lead.aimed.slips,
    targets,
    frame[moves.first..moves.end()],
    tariff,
  )
  nobody = u32(moves.is_taken.size)
  for done, source in departures {
    invariant every at, target in targets { target == nobody or target == granted[at] }
    invariant every earlier in departures[..done] {
      earlier < targets.size and targets[earlier] == nobody
    }

    target = replace(edit targets[source], nobody)
    if target != nobody { moves.is_taken[target] = false }
  }

  moves.matched = targets.size - departures.size
  moves.departures =
    CellRun.of(departures.map(source => u64(start + source)), tariff.departure.place_bits)
  moves
}

// Takes the targets that no other strip has a better claim to.
simd fn Moves.granted(rivals: [Pairs], strip: Size, edit targets: [u32]) -> Moves {
  require strip < rivals.size
  proved require pairing.is_one_to_one(targets, rivals[strip].claims, rivals[strip].claims.size)
  claim result.is_won(rivals, strip, targets)

  claims = rivals[strip].claims[..]
  var is_taken = claims.map(held => held != pairing.unclaimed)
  lost = pairing.lost_claims(rivals, strip)
  for target in lost {
    is_taken[target] = false
    targets[pairing.source_of(claims[target])] = u32(claims.size)
  }

  Moves { first: rivals[strip].first, is_taken }
}

// An unpacker puts duplicates in the order of their sources, with arrivals last. That settles which
// of them has which slip, so the packer has to do the same.
fn line_up_duplicates(edit all: [Moves], edit leads: [Lead], frame: [Key]) {
  proved require are_one_to_one(all, leads)
  proved require every strip, lead in leads {
    every source in 0..lead.pairs.targets.size {
      all[strip].partner(lead.pairs.targets, source) < frame.size
    }
  }

  claim are_one_to_one(all, leads)
  claim every strip, lead in leads {
    lead.aimed == (old leads)[strip].aimed
      and keeps_places(
        (old all)[strip],
        (old leads)[strip].pairs.targets,
        all[strip],
        lead.pairs.targets,
        frame,
      )
  }

  var seats = Seats.of(frame)
  for strip in 0..all.size {
    invariant every left in strip..all.size {
      every source in 0..leads[left].pairs.targets.size {
        seats.may_ask(all[left].partner(leads[left].pairs.targets, source))
      }
    }

    invariant every done in 0..strip {
      every source in 0..leads[done].pairs.targets.size {
        partner = all[done].partner(leads[done].pairs.targets, source)
        partner < 0 or seats.is_given(partner)
      }
    }

    invariant are_one_to_one(all[..strip], leads[..strip])

    all[strip].line_up(edit leads[strip].pairs.targets, edit seats)
  }
}

fn Moves.line_up(edit self, edit targets: [u32], edit seats: Seats) {
  proved require @has_no_rivals(targets)
  proved require every source in 0..targets.size { seats.may_ask(@partner(targets, source)) }
  claim @has_no_rivals(targets) and seats.frame == old seats.frame
  claim keeps_places(old self, old targets, self, targets, seats.frame)
  claim every source in 0..targets.size {
    partner = @partner(targets, source)
    partner < 0 or seats.is_given(partner) and not (old seats).is_given(partner)
  }

  claim every at in 0..seats.frame.size { seats.is_given(at) or not (old seats).is_given(at) }
  claim every at in 0..seats.frame.size {
    seats.may_ask(at)
      or not (old seats).may_ask(at)
      or any source in 0..targets.size { (old self).partner(old targets, source) == at }
  }

  @is_taken.fill(false)
  for source in 0..targets.size {
    invariant every left in source..targets.size {
      targets[left] == (old targets)[left] and seats.may_ask(@partner(targets, left))
    }

    invariant @has_no_rivals(targets[..source])
    invariant every done in 0..source {
      partner = @partner(targets, done)
      partner < 0 or seats.is_given(partner) and not (old seats).is_given(partner)
    }

    invariant every at in 0..seats.frame.size { seats.is_given(at) or not (old seats).is_given(at) }

    if targets[source] >= @is_taken.size { continue }
    target = u32(seats.next(@first + targets[source]) - @first)
    @is_taken[target] = true
    targets[source] = target
  }
}

// The arrivals in a range of the frame, as indexes from its first, in the order that they're
// written.
pub data Arrivals { first: Size, end: Size, indexes: List<u32>, run: CellRun }

simd fn Arrivals.of(
  frame: [Key],
  first: Size,
  end: Size,
  strips: [Moves],
  layout: Layout,
) -> Arrivals {
  var is_taken = List.filled(end - first, false)
  for moves in strips {
    (from, to) = (max(first, moves.first), min(end, moves.end()))
    if from >= to { continue }
    edit own = is_taken[from - first..to - first]
    for at, taken in moves.is_taken[from - moves.first..to - moves.first] { own[at] |= taken }
  }

  free = keys.positions_where(is_taken.size, at => not is_taken[at])
  (run, order) = encoding.arrival_run(free.map(at => frame[first + at]), layout)
  Arrivals { first, end, indexes: order.map(at => free[at]), run }
}

// Cells are numbered by x first, so a frame can be split wherever x moves on to another cell.
fn cell_bounds(frame: [Key], layout: Layout) -> List<Size> {
  count = keys.share_count(frame.size)
  List.filled_by(count + 1, share => {
    middle = frame.get(frame.size * share / count) else return frame.size
    frame.partition_point(key => layout.x_cell(key) < layout.x_cell(middle))
  })
}

// A frame's bytes, with where each run of each list begins in them, and then where the last ends.
pub data Draft {
  bytes: List<u8> = [],
  arrivals: List<Arrivals>,
  departure_marks: List<Bookmark> = [],
  error_marks: List<Size> = [],
  arrival_marks: List<Bookmark> = [],
}

pub fn Draft.of(frame: KeyFrame, motion: read Motion?, tariff: Tariff, layout: Layout) -> Draft {
  strips = motion?.strips[..] else []
  bounds = cell_bounds(frame.keys, layout)
  var draft = Draft {
    arrivals: parallel.filled_by(bounds.size - 1, share => {
      Arrivals.of(frame.keys, bounds[share], bounds[share + 1], strips, layout)
    }),
  }

  var bits = Bits.written((edit writer) => {
    writer.fixed(u64(frame.axes - 2), 1)
    writer.fixed(u64(motion is not none), 1)
  })

  if motion is some(known) {
    bits.append(known.head)
    bits.append(Bits.written((edit writer) => {
      tariff.departure.write_head(strips.sum(moves => moves.departures.size), edit writer)
    }))

    draft.departure_marks = [Bookmark { position: bits.count }]
    for index, moves in strips {
      draft.departure_marks.push(bits.add_run(moves.departures, draft.departure_marks[index]))
    }

    bits.append(Bits.written((edit writer) => tariff.error.write([], edit writer)))
    draft.error_marks = [bits.count]
    for moves in strips {
      bits.append(moves.errors)
      draft.error_marks.push(bits.count)
    }
  }

  count = draft.arrivals.sum(part => part.indexes.size)
  bits.append(Bits.written((edit writer) => tariff.arrival.write_head(count, edit writer)))
  draft.arrival_marks = [Bookmark { position: bits.count }]
  for index, part in draft.arrivals {
    draft.arrival_marks.push(bits.add_run(part.run, draft.arrival_marks[index]))
  }

  draft.bytes = bits.finish()
  draft
}

pub fn Draft.arrival_bits(self) -> Size {
  @arrival_marks[@arrivals.size].position - @arrival_marks[0].position
}

// At most this many of the arrivals, spread evenly over them, as indexes in the frame.
pub fn Draft.sample_arrivals(self, count: Size) -> List<Size> {
  var sample = List<Size>(), share = 0, passed = 0
  for at in survey.sample_indexes(@arrivals.sum(part => part.indexes.size), count) {
    while at - passed >= @arrivals[share].indexes.size {
      passed += @arrivals[share].indexes.size
      share += 1
    }

    sample.push(@arrivals[share].first + @arrivals[share].indexes[at - passed])
  }

  sample
}
