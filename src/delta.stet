// What's stored for one frame, and its bits. lists.stet has the lists' codes.
//
//   1 bit        whether the frame has a third axis
//   1 bit        whether it has motion. If not, all of the previous frame departs. If so:
//     update       how the velocity field changes, as flow.stet has it
//     carry        a signed code of order 2
//     departures   the specks of the previous frame that have no match
//     errors       for each of the others in order, its new position less its predicted one
//   arrivals     the specks of this frame that have no match
//
// So each speck of the previous frame leads to at most one of this frame, whatever the bits say.
import ./codes { Malformed, Reader, Writer }
import ./flow { Update }
import ./lists { ArrivalCode, DepartureCode, VectorCode }
import ./meaning
import ./memory { Step }
import ./space { Axes, Vector }

pub const carry_bits = 4
pub const carry_order = 2

// How many 16ths of its slip a speck is expected to keep. Heavy specks and small eddies make that
// most of it. Errors of measurement make it negative, since a speck that's seen too far ahead in
// one frame seems to fall back in the next.
pub type Carry = Int where -16 <= it <= 16

pub data Motion { update: Update, carry: Carry, departures: List<Int>, errors: List<Vector> }

// Each speck of the previous frame either departs or has an error.
pub spec fn Motion.covers(self, previous_size: Int) -> Bool {
  lists.are_indexes(@departures, previous_size) and @departures.size + @errors.size == previous_size
}

pub data Delta { axes: Axes, motion: Motion?, arrivals: List<Vector> }

// The codes that a frame is written in, which settle what each thing in it costs.
pub data Tariff { error: VectorCode, departure: DepartureCode, arrival: ArrivalCode }

// Whether a match with this error costs less than a departure plus an arrival.
pub fn Tariff.pays(self, error: Vector) -> Bool {
  @error.price(error) < @departure.price() + @arrival.price()
}

pub spec fn Tariff.length(self, departures: [Int], errors: [Vector], arrivals: [Vector]) -> Int {
  @departure.length(departures) + @error.length(errors) + @arrival.length(arrivals)
}

// Writing a match that pays as a departure and an arrival would make the frame longer, wherever
// those fell. `departures` includes that one, at `departed`.
pub proof fn a_match_saves_bits(
  tariff: Tariff,
  departures: [Int],
  departed: Int,
  errors: [Vector],
  matched: Int,
  arrivals: [Vector],
  arrival: Vector,
) {
  require lists.are_indexes(departures, 1 << 56), 0 <= departed < departures.size <= 1 << 56
  require arrivals.size <= 1 << 56, 0 <= matched < errors.size, tariff.pays(errors[matched])
  claim tariff.length(departures.without(departed), errors, arrivals)
    < tariff.length(departures, errors.without(matched), arrivals + [arrival])

  lists.departure_costs_its_price(tariff.departure, departures, departed)
  lists.arrival_costs_its_price(tariff.arrival, arrivals, arrival)
}

pub fn Delta.write(self, tariff: Tariff) -> Writer {
  // No match is ever written unless it pays.
  proved require if @motion is some(motion) {
    every error in motion.errors { tariff.pays(error) }
  }

  // The lists take just the bits that the tariff says.
  claim result.length()
    == @head().length() + match @motion {
      some(motion) => tariff.length(motion.departures, motion.errors, @arrivals)
      none => tariff.arrival.length(@arrivals)
    }

  var writer = @head()
  if @motion is some(motion) {
    tariff.departure.write(motion.departures, edit writer)
    tariff.error.write(motion.errors, edit writer)
  }

  tariff.arrival.write(@arrivals, edit writer)
  writer
}

// Writes what comes before the lists.
pub fn Delta.head(self) -> Writer {
  var writer = Writer()
  writer.fixed(u64(@axes - 2), 1)
  writer.fixed(u64(@motion is not none), 1)
  if @motion is some(motion) {
    motion.update.write(@axes, edit writer)
    writer.signed(motion.carry, carry_order)
  }

  writer
}

// What comes before the lists, and the bit at which it ends.
pub data Head { axes: Axes, predictor: Predictor?, end: Size }

pub data Predictor { update: Update, carry: Carry }

pub fn Head.read(bytes: [u8]) -> Head {
  claim never panics

  var reader = Reader(bytes), predictor: Predictor? = none
  axes = if reader.fixed(1) == 1 { 3 } else { 2 }
  if reader.fixed(1) == 1 {
    predictor = Predictor { update: Update.read(edit reader, axes), carry: read_carry(edit reader) }
  }

  Head { axes, predictor, end: Size.of(reader.position) else fail Malformed {} }
}

pub spec fn Head.departures(self, bytes: [u8]) -> [Int] { meaning.departures_at(bytes, @end) }

pub spec fn Head.errors(self, bytes: [u8], count: Int) -> [Vector] {
  meaning.errors_at(bytes, meaning.departures_end(bytes, @end), @axes, count)
}

pub spec fn Head.arrivals(self, bytes: [u8], error_count: Int) -> [Vector] {
  if @predictor is none { return meaning.arrivals_at(bytes, @end) }
  meaning.arrivals_at(
    bytes,
    meaning.errors_end(bytes, meaning.departures_end(bytes, @end), @axes, error_count),
  )
}

pub spec fn Delta.is_read_from(self, bytes: [u8], head: Head) -> Bool {
  @axes == head.axes and match @motion {
    some(motion) => head.predictor == Predictor { update: motion.update, carry: motion.carry }
      and motion.departures == head.departures(bytes)
      and motion.errors == head.errors(bytes, motion.errors.size)
      and @arrivals == head.arrivals(bytes, motion.errors.size)
    none => head.predictor is none and @arrivals == head.arrivals(bytes, 0)
  }
}

pub spec fn Delta.step(self) -> Step {
  arrivals = @arrivals.map(memory.arrived)
  motion = @motion
    else return Step { axes: @axes, predictor: none, departures: [], errors: [], arrivals }
  predictor = Predictor { update: motion.update, carry: motion.carry }
  Step {
    axes: @axes,
    predictor,
    departures: motion.departures,
    errors: motion.errors.map(error => memory.Error { by: error }),
    arrivals,
  }
}

pub fn Delta.read(bytes: [u8], previous_size: Size) -> Delta {
  claim never panics
  claim if succeeds and result.motion is some(motion) { motion.covers(previous_size) }
  claim if succeeds {
    Head.read(bytes) returns head and result.is_read_from(bytes, head)
  }

  Head { axes, predictor, end } = Head.read(bytes)
  var reader = Reader(bytes), motion: Motion? = none
  reader.seek(end)
  if take predictor is some(known) {
    departures = lists.read_departures(edit reader, previous_size)
    errors = lists.read_vectors(edit reader, previous_size - departures.size, axes)
    motion = Motion { update: take known.update, carry: known.carry, departures, errors }
  }

  arrivals = lists.read_arrivals(edit reader)
  reader.finish()
  Delta { axes, motion, arrivals }
}

pub fn read_carry(edit reader: Reader) -> Carry {
  Carry.of(reader.signed(carry_order)) else fail Malformed {}
}
