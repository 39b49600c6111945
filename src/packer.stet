// Turns each frame into bytes, and decides which matches are worth using.
import parallel
import ./delta { Delta, Motion, Tariff }
import ./learning { Tracking }
import ./lists { ArrivalCode, DepartureCode, VectorCode }
import ./space { Frame, Vector }
import ./survey { Survey }
import ./unpacker { Unpacker }

// The packer remembers only what unpacking its own bytes gives, so the two can't drift apart.
pub type Packer { pub readonly past: Unpacker, past_spread: Survey }

pub data Packed { bytes: List<u8>, matched: Int, departed: Int, arrived: Int }

pub fn Packed.summary(self) -> Text {
  "{@matched} matched, {@departed} departed, {@arrived} arrived, {@bytes.size} bytes"
}

pub fn Packer.new() -> Packer { Packer { past: Unpacker(), past_spread: Survey.of([]) } }

pub fn Packer.resume(take past: Unpacker) -> Packer {
  claim result.past == past

  Packer { past_spread: Survey.of(past.frame.specks), past }
}

pub fn Packer.pack(edit self, frame: Frame) -> Packed {
  // These bytes have been unpacked, and gave this very frame.
  claim @past.frame == frame
    and (old @past).memory().has_packed(frame, result.bytes, @past.memory())
  claim Unpacker.advance(_, result.bytes) returned _

  spread = Survey.of(frame.specks)
  packed = @cheapest(frame, spread)

  // The recording may be deleted once it's packed, so every frame is tried before it's written.
  @past.advance(packed.bytes) catch _ { panic("a packed frame can't be unpacked") }
  if @past.frame != frame { panic("a packed frame unpacks to other positions") }
  @past_spread = spread
  packed
}

// Between unrelated frames, chance matches can each pay, and still do worse than having none.
fn Packer.cheapest(self, frame: Frame, spread: Survey) -> Packed {
  previous = @past.frame
  if previous.specks.is_empty() or frame.specks.is_empty() or previous.axes != frame.axes {
    return Plan.without_motion(frame, spread).packed(previous.specks.size)
  }

  tracked = @plan_motion(frame, spread).packed(previous.specks.size)
  fewest_bits_untracked =
    frame.specks.size * ArrivalCode.for_count(frame.specks.size, spread).price()
  if 8 * tracked.bytes.size < fewest_bits_untracked { return tracked }
  untracked = Plan.without_motion(frame, spread).packed(previous.specks.size)
  if tracked.bytes.size < untracked.bytes.size { tracked } else { untracked }
}

fn Packer.plan_motion(self, frame: Frame, spread: Survey) -> Plan {
  lattice = learning.choose_lattice(@past_spread, @past.field.lattice.spacing_bits)
  Tracking { update, carry, pairs } = learning.track(@past, lattice, frame.specks, spread)
  field = @past.field.updated(update)
  errors = parallel.filled_by(pairs.targets.size, source => pairs.targets[source].map(target => {
    predicted = @past.predict(source, field.at(@past.frame.specks[source]), carry)
    space.minus(frame.specks[target], predicted)
  }))

  tariff = choose_tariff(errors, frame, spread)
  var motion = Motion { update, carry, departures: [], errors: [] }
  for source, error in errors {
    // This is why a Plan has only matches that pay.
    invariant every kept in motion.errors { tariff.pays(kept) }

    if error is some(found) and tariff.pays(found) {
      motion.errors.push(found)
    } else {
      motion.departures.push(source)
    }
  }

  var arrivals = List<Vector>()
  for target, source in pairs.sources {
    is_matched = source is some(index) and errors[index] is some(found) and tariff.pays(found)
    if not is_matched { arrivals.push(frame.specks[target]) }
  }

  Plan { change: Delta { axes: frame.axes, motion, arrivals }, tariff }
}

// Prices depend on how many matches are kept, and that depends on the prices. Two rounds are enough
// for good codes. Matches are judged afterward, in whichever codes this returns.
fn choose_tariff(errors: [Vector?], frame: Frame, spread: Survey) -> Tariff {
  var kept = errors.filter_map(error => error)
  first = tariff_for(kept, errors.size, frame, spread)
  kept.retain(error => first.pays(error))
  tariff_for(kept, errors.size, frame, spread)
}

fn tariff_for(errors: [Vector], previous_size: Size, frame: Frame, spread: Survey) -> Tariff {
  Tariff {
    error: VectorCode.for_vectors(errors, frame.axes),
    departure: DepartureCode.for_count(previous_size - errors.size, previous_size),
    arrival: ArrivalCode.for_count(frame.specks.size - errors.size, spread),
  }
}

type Plan { change: Delta, tariff: Tariff }
  claim if @change.motion is some(motion) {
    every error in motion.errors { @tariff.pays(error) }
  }

fn Plan.without_motion(frame: Frame, spread: Survey) -> Plan {
  Plan {
    change: Delta { axes: frame.axes, motion: none, arrivals: frame.specks },
    tariff: tariff_for([], 0, frame, spread),
  }
}

fn Plan.packed(self, previous_size: Size) -> Packed {
  matched = @change.motion?.errors.size else 0
  Packed {
    bytes: @change.write(@tariff).finish(),
    matched,
    departed: previous_size - matched,
    arrived: @change.arrivals.size,
  }
}
