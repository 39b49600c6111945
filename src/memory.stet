// What unpacking a frame does, for the claims of both unpackers and both packers. None of this is
// built.
import ./delta { Carry, Head, Predictor }
import ./flow { Field, Velocity }
import ./lists
import ./space { Axes, Frame, Vector }
import ./unpacker

part proofs/memory

pub data Speck { position: Vector, slip: Velocity }

pub data Error { by: Vector }

// All that's remembered between frames.
pub spec data Memory { axes: Axes, field: Field, carry: Carry, specks: List<Speck> }

pub spec fn at_first() -> Memory {
  Memory { axes: 2, field: Field.still(), carry: 0, specks: [] }
}

pub spec fn Memory.positions(self) -> [Vector] { @specks.map(speck => speck.position) }

// What a frame's bits say. With no predictor, it has only arrivals.
pub spec data Step {
  axes: Axes,
  predictor: Predictor?,
  departures: List<Int>,
  errors: List<Error>,
  arrivals: List<Speck>,
}

pub spec fn Step.of(bytes: [u8], head: Head, previous_size: Int) -> Step {
  departures = if head.predictor is none { [] } else { head.departures(bytes) }
  count = if head.predictor is none { 0 } else { previous_size - departures.size }
  Step {
    axes: head.axes,
    predictor: head.predictor,
    departures,
    errors: head.errors(bytes, count).map(error => Error { by: error }),
    arrivals: head.arrivals(bytes, count).map(arrived),
  }
}

// The specks in a range of the last frame that don't depart.
pub spec fn stayers(departures: [Int], first: Int, end: Int) -> [Int] {
  range_list(first, end).filter(source => not departures.has(source))
}

pub spec fn landing(speck: Speck, field: Field, carry: Carry, error: Vector) -> Speck {
  opaque

  wind = field.at(speck.position)
  aim = space.plus(speck.position, unpacker.expected_step(wind, speck.slip, carry))
  position = space.plus(aim, error)
  Speck { position, slip: flow.slip(space.minus(position, speck.position), wind) }
}

pub spec fn arrived(position: Vector) -> Speck { Speck { position, slip: [0; 3] } }

// Where a speck that stays ends up. Each of those takes the next error.
pub spec fn Memory.landing_of(self, step: Step, field: Field, source: Int) -> Speck {
  speck = @specks.get(source) else arrived([0; 3])
  error = step.errors.get(stayers(step.departures, 0, source).size)?.by else [0; 3]
  landing(speck, field, step.predictor?.carry else 0, error)
}

pub spec fn Memory.moved(self, step: Step, field: Field, first: Int, end: Int) -> [Speck] {
  stayers(step.departures, first, end).map(source => @landing_of(step, field, source))
}

// The next frame, before it's sorted. `field` is the next one too.
pub spec fn Memory.unsorted(self, step: Step, field: Field) -> [Speck] {
  @moved(step, field, 0, if step.predictor is none { 0 } else { @specks.size }) + step.arrivals
}

pub spec fn Memory.predicts_by(self, step: Step, field: Field, carry: Carry) -> Bool {
  match step.predictor {
    some(predictor) => field == @field.updated(predictor.update) and carry == predictor.carry
    none => field == @field and carry == @carry
  }
}

pub spec fn Memory.leads_to(self, step: Step, next: Memory) -> Bool {
  next.axes == step.axes
    and @predicts_by(step, next.field, next.carry)
    and is_sorted_from(next.specks, @unsorted(step, next.field))
}

// Whether a frame's bytes lead from this memory to the next.
pub spec fn Memory.unpacks_to(self, bytes: [u8], next: Memory) -> Bool {
  Head.read(bytes) returns head and @leads_to(Step.of(bytes, head, @specks.size), next)
}

pub spec fn Memory.has_packed(self, frame: Frame, bytes: [u8], next: Memory) -> Bool {
  @unpacks_to(bytes, next) and next.axes == frame.axes and next.positions() == frame.specks
}

// Whether `sorted` is just the specks, in the standard order, with duplicates in their own.
pub spec fn is_sorted_from(sorted: [Speck], specks: [Speck]) -> Bool {
  opaque

  is_in_order(sorted)
    and every position: Vector { those_at(sorted, position) == those_at(specks, position) }
}

pub spec fn is_in_order(specks: [Speck]) -> Bool {
  every j in 0..specks.size {
    every i in 0..j {
      not space.comes_before(specks[j].position, specks[i].position)
    }
  }
}

pub spec fn those_at(specks: [Speck], position: Vector) -> [Speck] {
  specks.filter(speck => speck.position == position)
}

// So whichever code unpacks a frame, the result is the same.
pub proof fn unpacks_to_just_one(past: Memory, bytes: [u8], one: Memory, other: Memory) {
  require past.unpacks_to(bytes, one), past.unpacks_to(bytes, other)
  claim one == other

  sorts_agree(one.specks, other.specks)
}
