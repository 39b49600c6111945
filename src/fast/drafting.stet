// Turns a frame's matches into its bytes, in the layout of delta.stet, on all cores.
import parallel
import /src/delta { Carry, Tariff }
import /src/flow { Field, Update }
import ./decoding { Bookmark, Layout }
import ./encoding { Bits, CellRun }
import ./history { History }
import ./keys { Key, KeyFrame }
import ./pairing { Pairs }
import ./tracking { Lead, Tracking }

// What's written for a strip of the last frame, and which specks of the next it leads to, among
// those that its pairs are numbered over.
pub data Moves {
  first: Size = 0,
  is_taken: List<Bool> = [],
  matched: Size = 0,
  departures: CellRun = CellRun {},
  errors: Bits = Bits(),
}

pub fn Moves.end(self) -> Size { @first + @is_taken.size }

pub data Motion {
  update: Update,
  field: Field,
  carry: Carry,
  has_duplicates: Bool,
  head: Bits,
  strips: List<Moves>,
}

pub fn Motion.matched(self) -> Size { @strips.sum(moves => moves.matched) }

// Keeps the matches that pay, and codes them. The leads are left with the final predictions, and
// with just those matches.
pub fn Motion.of(
  past: History,
  edit leads: [Lead],
  take found: Tracking,
  frame: KeyFrame,
  has_duplicates: Bool,
  tariff: Tariff,
) -> Motion {
  // Each core needs to read the claims of other strips, while it edits the rest of its own lead.
  var rivals = List.filled_by(leads.size, strip => {
    Pairs { first: leads[strip].pairs.first, claims: leads[strip].pairs.claims.take() }
  })

  var all = List.filled(leads.size, Moves {})
  (head, _) = parallel.both_complete(
    () => Bits.written((edit writer) => {
      found.update.write(frame.axes, edit writer)
      writer.signed(found.carry, delta.carry_order)
    }),
    () => parallel.each_index(leads.size, strip => {
      edit lead = leads[strip]
      found.wind.aim(
        found.carry,
        past.strips[strip].keys,
        past.strips[strip].slips,
        edit lead.aimed,
      )
      all[strip] = Moves.granted(rivals, strip, edit lead.pairs.targets)
      all[strip].code(edit lead, past.start_of(strip), frame.keys, tariff)
    }),
  )

  for strip, edit lead in leads { lead.pairs.claims = rivals[strip].claims.take() }
  if has_duplicates { line_up_duplicates(edit all, edit leads, frame.keys) }
  Motion {
    update: take found.update,
    field: take found.field,
    carry: found.carry,
    has_duplicates,
    head,
    strips: all,
  }
}

// Takes the targets that no other strip has a better claim to.
simd fn Moves.granted(rivals: [Pairs], strip: Size, edit targets: [u32]) -> Moves {
  claims = rivals[strip].claims[..]
  var is_taken = claims.map(held => held != pairing.unclaimed)
  pairing.each_lost_claim(rivals, strip, target => {
    is_taken[target] = false
    targets[pairing.source_of(claims[target])] = u32(claims.size)
  })

  Moves { first: rivals[strip].first, is_taken }
}

// `start` is the strip's index in its own frame.
fn Moves.code(edit self, edit lead: Lead, start: Size, frame: [Key], tariff: Tariff) {
  edit targets = lead.pairs.targets[..]
  departures =
    @errors.add_errors(lead.aimed.keys, lead.aimed.slips, targets, frame[@first..@end()], tariff)
  nobody = u32(@is_taken.size)
  for source in departures {
    target = replace(edit targets[source], nobody)
    if target != nobody { @is_taken[target] = false }
  }

  @matched = targets.size - departures.size
  @departures =
    CellRun.of(departures.map(source => u64(start + source)), tariff.departure.place_bits)
}

// An unpacker puts duplicates in the order of their sources, with arrivals last. That settles which
// of them has which slip, so the packer has to do the same.
fn line_up_duplicates(edit all: [Moves], edit leads: [Lead], frame: [Key]) {
  var firsts = List.filled_by(frame.size, at => u32(at))
  for at in 1..frame.size {
    if frame[at - 1] == frame[at] { firsts[at] = firsts[at - 1] }
  }

  var counts = List.filled(frame.size, u32(0))
  for strip, edit moves in all {
    moves.is_taken.fill(false)
    for edit target in leads[strip].pairs.targets {
      if target == moves.is_taken.size { continue }
      first = firsts[moves.first + target]
      target = first + counts[first] - u32(moves.first)
      counts[first] += 1
      moves.is_taken[target] = true
    }
  }
}

// The arrivals in a range of the frame, as indexes from its first, in the order that they're
// written.
pub data Arrivals { first: Size, end: Size, indexes: List<u32>, run: CellRun }

simd fn Arrivals.of(
  frame: [Key],
  first: Size,
  end: Size,
  strips: [Moves],
  layout: Layout,
) -> Arrivals {
  var is_taken = List.filled(end - first, false)
  for moves in strips {
    (from, to) = (max(first, moves.first), min(end, moves.end()))
    if from >= to { continue }
    edit own = is_taken[from - first..to - first]
    for at, taken in moves.is_taken[from - moves.first..to - moves.first] { own[at] |= taken }
  }

  free = keys.positions_where(is_taken.size, at => not is_taken[at])
  (run, order) = encoding.arrival_run(free.map(at => frame[first + at]), layout)
  Arrivals { first, end, indexes: order.map(at => free[at]), run }
}

// Cells are numbered by x first, so a frame can be split wherever x moves on to another cell.
fn cell_bounds(frame: [Key], layout: Layout) -> List<Size> {
  count = keys.share_count(frame.size)
  List.filled_by(count + 1, share => {
    middle = frame.get(frame.size * share / count) else return frame.size
    frame.partition_point(key => layout.x_cell(key) < layout.x_cell(middle))
  })
}

// A frame's bytes, with where each run of each list begins in them, and then where the last ends.
pub data Draft {
  bytes: List<u8> = [],
  arrivals: List<Arrivals>,
  departure_marks: List<Bookmark> = [],
  error_marks: List<Size> = [],
  arrival_marks: List<Bookmark> = [],
}

pub fn Draft.of(frame: KeyFrame, motion: read Motion?, tariff: Tariff, layout: Layout) -> Draft {
  strips = motion?.strips[..] else []
  bounds = cell_bounds(frame.keys, layout)
  var draft = Draft {
    arrivals: parallel.filled_by(bounds.size - 1, share => {
      Arrivals.of(frame.keys, bounds[share], bounds[share + 1], strips, layout)
    }),
  }

  var bits = Bits.written((edit writer) => {
    writer.fixed(u64(frame.axes - 2), 1)
    writer.fixed(u64(motion is not none), 1)
  })

  if motion is some(known) {
    bits.append(known.head)
    bits.append(Bits.written((edit writer) => {
      tariff.departure.write_head(strips.sum(moves => moves.departures.size), edit writer)
    }))

    draft.departure_marks = [Bookmark { position: bits.count }]
    for index, moves in strips {
      draft.departure_marks.push(bits.add_run(moves.departures, draft.departure_marks[index]))
    }

    bits.append(Bits.written((edit writer) => tariff.error.write([], edit writer)))
    draft.error_marks = [bits.count]
    for moves in strips {
      bits.append(moves.errors)
      draft.error_marks.push(bits.count)
    }
  }

  count = draft.arrivals.sum(part => part.indexes.size)
  bits.append(Bits.written((edit writer) => tariff.arrival.write_head(count, edit writer)))
  draft.arrival_marks = [Bookmark { position: bits.count }]
  for index, part in draft.arrivals {
    draft.arrival_marks.push(bits.add_run(part.run, draft.arrival_marks[index]))
  }

  draft.bytes = bits.finish()
  draft
}
