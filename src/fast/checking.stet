// Unpacks a frame that has just been packed, and compares it with what went in. The recording may
// be deleted afterward, so this is done for every frame.
//
// It reads every bit with the unpacker's own code. To be quick, it takes hints from the packer and
// checks them: where each run of bits begins, and where each speck ends up once they're sorted. And
// once it has read the same predictor that the packer used, it uses the same predictions.
import parallel
import /src/codes { Reader, Width }
import /src/delta
import /src/flow { Update }
import /src/lists { ArrivalCode, VectorCode }
import ./decoding { Bookmark, ErrorTable, Layout }
import ./drafting { Arrivals, Draft, Motion, Moves }
import ./keys { Key, KeyFrame, Offset, Strip }
import ./tracking { Lead }
import ./winds

// The bytes don't unpack to the frame.
pub data Mismatch {}

fn insist(holds: Bool) {
  if not holds { fail Mismatch {} }
}

// For a range of the frame, the slip of each speck that one strip led to, as a key. Others have 0.
data Landings { first: Size, slips: List<Key> }

// Sets the strips to the frame with its slips, as an unpacker would remember it.
pub fn unpack(
  draft: Draft,
  motion: read Motion?,
  edit leads: [Lead],
  frame: KeyFrame,
  edit strips: List<Strip>,
) {
  var reader = Reader(draft.bytes), landings = List<Landings>()
  insist(2 + Int(reader.fixed(1)) == frame.axes)
  insist((reader.fixed(1) == 1) == (motion is not none))
  if motion is some(known) {
    // Three lists of slips take turns in two: the old ones, the landings, and the predicted ones.
    for edit strip in strips {
      landings.push(Landings { first: 0, slips: strip.slips.take() })
    }

    read_motion(edit reader, draft, known, leads, frame, edit landings)
    for at, edit strip in strips { strip.slips = leads[at].aimed.slips.take() }
  }

  // With as many specks as the frame has, and one for each of its own, none can be there twice.
  arrived = reader.count()
  insist(arrived == draft.arrivals.sum(part => part.indexes.size))
  insist(arrived + (motion?.matched() else 0) == frame.keys.size)
  layout = if arrived == 0 { none } else { Layout.of(ArrivalCode.read(edit reader)) }
  skip_runs(edit reader, draft.arrival_marks)
  reader.finish()

  count = keys.share_count(frame.keys.size)
  insist(draft.arrivals.size == count)
  strips.truncate(count)
  strips.grow_to(count, Strip {})
  strips.parallel_each((share, edit strip) => {
    if layout is some(known) { read_arrivals(draft, share, known, frame.keys) }
    (first, end) = (frame.keys.size * share / count, frame.keys.size * (share + 1) / count)
    gather(first, end, landings, draft.arrivals, edit strip.slips)
    keys.reuse(edit strip.keys, end - first, 0)
    strip.keys.copy_from(frame.keys[first..end])
  })

  for at, landed in take landings { leads[at].aimed.slips = take landed.slips }
}

// Each run is checked to end where the next begins.
fn skip_runs(edit reader: Reader, marks: [Bookmark]) {
  insist(marks[0] == Bookmark { position: reader.position })
  reader.seek(marks[marks.size - 1].position)
}

fn read_motion(
  edit reader: Reader,
  draft: Draft,
  motion: Motion,
  leads: [Lead],
  frame: KeyFrame,
  edit landings: [Landings],
) {
  // The head takes a while to read, so the lists don't wait for it.
  var head = copy reader
  reader.seek(reader.position + motion.head.count)
  head_end = reader.position
  place_bits = reader.width()
  insist(reader.count() == motion.strips.sum(moves => moves.departures.size))
  skip_runs(edit reader, draft.departure_marks)
  code = VectorCode { axes: frame.axes, orders: lists.read_orders(edit reader, frame.axes) }
  table = ErrorTable(code, motion.matched())
  skip_runs(edit reader, draft.error_marks.map(position => Bookmark { position }))

  _ = parallel.both_complete(
    () => {
      insist(Update.read(edit head, frame.axes) == motion.update)
      insist(delta.read_carry(edit head) == motion.carry and head.position == head_end)
      if motion.has_duplicates { check_duplicates(leads, frame.keys) }
    },
    () => landings.parallel_each((strip, edit landed) => {
      landed.read(draft, motion.strips[strip], leads[..strip + 1], place_bits, table, frame.keys)
    }),
  )
}

// Takes the leads up to and including its own.
simd fn Landings.read(
  edit self,
  draft: Draft,
  moves: Moves,
  leads: [Lead],
  place_bits: Width,
  table: ErrorTable,
  frame: [Key],
) {
  strip = leads.size - 1
  lead = leads[strip]
  (aims, rests, targets) = (lead.aimed.keys[..], lead.aimed.slips[..], lead.pairs.targets[..])
  insist(rests.size == aims.size and targets.size == aims.size)
  insist(moves.matched + moves.departures.size == aims.size)
  start = leads[..strip].sum(earlier => earlier.aimed.keys.size)
  var departures = List.filled(moves.departures.size, u64(0)), stays = List.filled(aims.size, true)
  marks = draft.departure_marks[strip..strip + 2]
  insist(
    decoding.read_departures(draft.bytes, marks[0], place_bits, start + aims.size, edit departures)
      == marks[1]
  )
  for index in departures {
    insist(index >= start)
    stays[Int(index) - start] = false
  }

  @first = moves.first
  places = frame[moves.first..moves.end()]
  keys.reuse(edit @slips, places.size, 0)
  @slips.fill(0)
  edit slips = @slips[..places.size]
  var errors = List.filled(1024, Offset(0))
  var position = draft.error_marks[strip]
  var differences = u64(0)
  for sources in keys.positions_where(stays.size, source => stays[source]).chunks(1024) {
    position = table.read(draft.bytes, position, edit errors[..sources.size])
    for at, source in sources {
      target = Int(targets[source])
      insist(target < places.size)
      differences |= (aims[source] +% errors[at]) ^ places[target]
      slips[target] = winds.landed(rests[source], errors[at]) +% keys.zero
    }
  }

  insist(differences == 0 and position == draft.error_marks[strip + 1])
}

// A stable sort puts a speck after just those duplicates of it that have earlier sources.
fn check_duplicates(leads: [Lead], frame: [Key]) {
  var is_placed = List.filled(frame.size, false)
  for lead in leads {
    for target in lead.pairs.targets {
      if target >= lead.pairs.claims.size { continue }
      at = lead.pairs.first + target
      insist(at == 0 or frame[at - 1] != frame[at] or is_placed[at - 1])
      is_placed[at] = true
    }
  }
}

fn read_arrivals(draft: Draft, share: Size, layout: Layout, frame: [Key]) {
  part = draft.arrivals[share]
  var arrivals = List.filled(part.indexes.size, Key(0)), differences = u64(0)
  marks = draft.arrival_marks[share..share + 2]
  insist(layout.read_arrivals(draft.bytes, marks[0], edit arrivals) == marks[1])
  for at, index in part.indexes { differences |= arrivals[at] ^ frame[part.first + index] }
  insist(differences == 0)
}

// Collects the slips of a range of the frame, all of whose specks have to be accounted for.
simd fn gather(
  first: Size,
  end: Size,
  landings: [Landings],
  arrivals: [Arrivals],
  edit slips: List<Offset>,
) {
  // Arrivals that are outside the range go to one more place at its end.
  keys.reuse(edit slips, end - first + 1, 0)
  slips.fill(0)
  for part in arrivals {
    if part.end <= first or part.first >= end { continue }
    for index in part.indexes {
      slips[Int(min(u64.wrap(part.first + index - first), u64(end - first)))] = keys.zero
    }
  }

  slips.pop()
  for landed in landings {
    (from, to) = (max(first, landed.first), min(end, landed.first + landed.slips.size))
    if from >= to { continue }
    edit own = slips[from - first..to - first]
    for at, slip in landed.slips[from - landed.first..to - landed.first] { own[at] |= slip }
  }

  // A speck that nothing led to is left with a slip that isn't tame.
  var are_tame = true
  for edit slip in slips {
    slip -%= keys.zero
    are_tame &= winds.is_tame(slip)
  }

  insist(are_tame)
}
