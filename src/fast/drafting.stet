// Turns a frame's matches into its bytes, in the layout of delta.stet, on all cores.
import parallel
import /src/delta { Carry, Tariff }
import /src/flow { Field, Update }
import ./decoding { Bookmark, Layout }
import ./encoding { Bits, CellRun }
import ./keys { Key, KeyFrame, Strip }
import ./pairing { Pairs }
import ./tracking { Tracking }

// A strip of the last frame, once Winds.aim has moved it, and the specks of the next that it leads
// to.
pub data Moves {
  aimed: Strip,
  first: Size,         // Its targets are numbered from this index in the next frame.
  targets: List<u32>,  // For each speck. One that departs has the size of `is_taken`.
  is_taken: List<Bool> = [],
  departures: CellRun = CellRun {},
  errors: Bits = Bits(),
}

pub fn Moves.end(self) -> Size { @first + @is_taken.size }

pub data Motion {
  update: Update,
  field: Field,
  carry: Carry,
  has_duplicates: Bool,
  head: Bits,
  strips: List<Moves>,
}

pub fn Motion.matched(self) -> Size {
  @strips.sum(moves => moves.targets.size - moves.departures.size)
}

// Keeps the matches that pay, and codes them.
pub fn Motion.of(
  take strips: List<Strip>,
  take found: Tracking,
  frame: KeyFrame,
  has_duplicates: Bool,
  tariff: Tariff,
) -> Motion {
  var all = List<Moves>(), starts: List<Size> = [0]
  for index, strip in take strips {
    starts.push(starts[index] + strip.keys.size)
    all.push(Moves {
      aimed: strip,
      first: found.pairs[index].first,
      targets: found.pairs[index].targets.take(),
    })
  }

  (head, _) = parallel.both_complete(
    () => Bits.written((edit writer) => {
      found.update.write(frame.axes, edit writer)
      writer.signed(found.carry, delta.carry_order)
    }),
    () => all.parallel_each((index, edit moves) => {
      moves.aimed = found.wind.aimed(found.carry, moves.aimed.keys, moves.aimed.slips)
      moves.take_targets(found.pairs, index)
      moves.code(starts[index], frame.keys, tariff)
    }),
  )

  if has_duplicates { line_up_duplicates(edit all, frame.keys) }
  Motion {
    update: take found.update,
    field: take found.field,
    carry: found.carry,
    has_duplicates,
    head,
    strips: all,
  }
}

simd fn Moves.take_targets(edit self, all: [Pairs], strip: Size) {
  claims = all[strip].claims[..]
  @is_taken = claims.map(held => held != pairing.unclaimed)
  pairing.each_lost_claim(all, strip, target => {
    @is_taken[target] = false
    @targets[pairing.source_of(claims[target])] = u32(claims.size)
  })
}

// `start` is the strip's index in its own frame.
fn Moves.code(edit self, start: Size, frame: [Key], tariff: Tariff) {
  departures =
    @errors.add_errors(@aimed.keys, @aimed.slips, @targets, frame[@first..@end()], tariff)
  nobody = u32(@is_taken.size)
  @is_taken.push(false)
  for source in departures { @is_taken[replace(edit @targets[source], nobody)] = false }
  @is_taken.pop()
  @departures =
    CellRun.of(departures.map(source => u64(start + source)), tariff.departure.place_bits)
}

// An unpacker puts duplicates in the order of their sources, with arrivals last. That settles which
// of them has which slip, so the packer has to do the same.
fn line_up_duplicates(edit all: [Moves], frame: [Key]) {
  var firsts = List.filled_by(frame.size, at => u32(at))
  for at in 1..frame.size {
    if frame[at - 1] == frame[at] { firsts[at] = firsts[at - 1] }
  }

  var counts = List.filled(frame.size, u32(0))
  for edit moves in all {
    moves.is_taken.fill(false)
    for edit target in moves.targets {
      if target == moves.is_taken.size { continue }
      first = firsts[moves.first + target]
      target = first + counts[first] - u32(moves.first)
      counts[first] += 1
      moves.is_taken[target] = true
    }
  }
}

// The arrivals in a range of the frame, as indexes from its first, in the order that they're
// written.
pub data Arrivals { first: Size, end: Size, indexes: List<u32>, run: CellRun }

simd fn Arrivals.of(
  frame: [Key],
  first: Size,
  end: Size,
  strips: [Moves],
  layout: Layout,
) -> Arrivals {
  var is_taken = List.filled(end - first, false)
  for moves in strips {
    (from, to) = (max(first, moves.first), min(end, moves.end()))
    if from >= to { continue }
    edit own = is_taken[from - first..to - first]
    for at, taken in moves.is_taken[from - moves.first..to - moves.first] { own[at] |= taken }
  }

  free = keys.positions_where(is_taken.size, at => not is_taken[at])
  (run, order) = encoding.arrival_run(free.map(at => frame[first + at]), layout)
  Arrivals { first, end, indexes: order.map(at => free[at]), run }
}

// Cells are numbered by x first, so a frame can be split wherever x moves on to another cell.
fn cell_bounds(frame: [Key], layout: Layout) -> List<Size> {
  count = keys.share_count(frame.size)
  List.filled_by(count + 1, share => {
    middle = frame.get(frame.size * share / count) else return frame.size
    frame.partition_point(key => layout.x_cell(key) < layout.x_cell(middle))
  })
}

// A frame's bytes, with where each run of each list begins in them, and then where the last ends.
pub data Draft {
  bytes: List<u8> = [],
  arrivals: List<Arrivals>,
  departure_marks: List<Bookmark> = [],
  error_marks: List<Size> = [],
  arrival_marks: List<Bookmark> = [],
}

pub fn Draft.of(frame: KeyFrame, motion: read Motion?, tariff: Tariff, layout: Layout) -> Draft {
  strips = motion?.strips[..] else []
  bounds = cell_bounds(frame.keys, layout)
  var draft = Draft {
    arrivals: parallel.filled_by(bounds.size - 1, share => {
      Arrivals.of(frame.keys, bounds[share], bounds[share + 1], strips, layout)
    }),
  }

  var bits = Bits.written((edit writer) => {
    writer.fixed(u64(frame.axes - 2), 1)
    writer.fixed(u64(motion is not none), 1)
  })

  if motion is some(known) {
    bits.append(known.head)
    bits.append(Bits.written((edit writer) => {
      tariff.departure.write_head(strips.sum(moves => moves.departures.size), edit writer)
    }))

    draft.departure_marks = [Bookmark { position: bits.count }]
    for index, moves in strips {
      draft.departure_marks.push(bits.add_run(moves.departures, draft.departure_marks[index]))
    }

    bits.append(Bits.written((edit writer) => tariff.error.write([], edit writer)))
    draft.error_marks = [bits.count]
    for moves in strips {
      bits.append(moves.errors)
      draft.error_marks.push(bits.count)
    }
  }

  count = draft.arrivals.sum(part => part.indexes.size)
  bits.append(Bits.written((edit writer) => tariff.arrival.write_head(count, edit writer)))
  draft.arrival_marks = [Bookmark { position: bits.count }]
  for index, part in draft.arrivals {
    draft.arrival_marks.push(bits.add_run(part.run, draft.arrival_marks[index]))
  }

  draft.bytes = bits.finish()
  draft
}
