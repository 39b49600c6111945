// Packs frames of keys, as packer.stet packs any frames.
import /src/delta { Tariff }
import /src/learning
import /src/lists { ArrivalCode, DepartureCode }
import /src/packer { Packed }
import /src/survey { Survey }
import /src/unpacker { Unpacker }
import ./checking
import ./crowding
import ./decoding { Layout }
import ./drafting { Draft, Motion }
import ./encoding
import ./history { History }
import ./keys { KeyFrame, Offset }
import ./pairing
import ./rescue { Scene }
import ./surveying
import ./tracking { Lead, Tracker, Tracking }

// It remembers only what unpacking its own bytes gives, so the two can't drift apart.
pub type KeyPacker {
  pub readonly past: History,
  past_spread: Survey,
  tracker: Tracker,
  leads: List<Lead>,
}
  claim @past.is_fit()

pub fn KeyPacker.resume(take past: History) -> KeyPacker {
  proved require past.is_fit()
  claim result.past == past

  past_spread = surveying.survey_of(past.strips.flat_map(strip => strip.keys))
  KeyPacker { past, past_spread, tracker: Tracker {}, leads: [] }
}

// If the general code may well pack the frame smaller, `earlier` is the past for it to try from.
pub data Attempt { packed: Packed, earlier: Unpacker? }

// Returns none, and leaves the past as it was, if the frame is better left to the general code.
// That includes when under `least_share` of the specks that could be matched are.
pub fn KeyPacker.pack(edit self, frame: KeyFrame, least_share: F64) -> Attempt? {
  // Whichever code unpacks these bytes, they lead to this very frame.
  claim match result {
    some(attempt) =>
      (old @past).memory().has_packed(frame.widened(), attempt.packed.bytes, @past.memory())
    none => @past == old @past
  }

  claim if result?.earlier is some(earlier) { earlier.memory() == (old @past).memory() }

  if max(@past.size(), frame.keys.size) >= pairing.max_specks { return none }
  spread = surveying.survey_of(frame.keys)
  untracked_codes = try Codes.of(tariff_for([], 0, 0, frame, spread))
  var tracked: Candidate? = none
  if @past.size() > 0 and not frame.keys.is_empty() and @past.axes == frame.axes {
    tracked = try @tracked(frame, spread, least_share)
  }

  is_doubtful =
    tracked is some(found) and crowding.has_costly_crowds(found.draft, frame.keys, spread)
  earlier: Unpacker? = if is_doubtful { @past.widened() } else { none }
  packed = @accept(smaller(tracked, frame, untracked_codes), frame, spread)
  if is_doubtful { @leads = [] }  // The general code will need the room.
  Attempt { packed, earlier }
}

// Follows the flow, and packs the frame with the matches that pay. Returns none as `pack` does.
fn KeyPacker.tracked(edit self, frame: KeyFrame, spread: Survey, least_share: F64) -> Candidate? {
  claim @past == old @past and if result is some(found) { found.is_aimed(@leads, @past) }

  lattice = learning.choose_lattice(@past_spread, @past.field.lattice.spacing_bits)
  found = try @tracker.track(Scene { past: @past, frame: frame.keys, spread }, lattice, edit @leads)
  codes = try Codes.of(choose_tariff(found, @past.size(), frame, spread))
  motion = Motion.of(@past, edit @leads, found, frame, has_duplicates(frame, spread), codes.tariff)
  if F64(motion.matched()) < least_share * F64(min(@past.size(), frame.keys.size)) { return none }
  Candidate(frame, motion, codes)
}

// Between unrelated frames, chance matches can each pay, and still do worse than having none.
fn smaller(take tracked: Candidate?, frame: KeyFrame, untracked_codes: Codes) -> Candidate {
  claim result.motion is none or result == tracked

  rival = (take tracked) else return Candidate(frame, none, untracked_codes)
  fewest_bits_untracked = frame.keys.size * untracked_codes.tariff.arrival.price()
  if 8 * rival.draft.bytes.size < fewest_bits_untracked { return rival }
  untracked = Candidate(frame, none, untracked_codes)
  if rival.draft.bytes.size < untracked.draft.bytes.size { rival } else { untracked }
}

// Checks the bytes by unpacking them, which makes the frame the past.
fn KeyPacker.accept(edit self, take chosen: Candidate, frame: KeyFrame, spread: Survey) -> Packed {
  proved require chosen.is_aimed(@leads, @past)
  claim (old @past).memory().has_packed(frame.widened(), result.bytes, @past.memory())

  Candidate { draft, motion } = take chosen
  (previous_size, matched) = (@past.size(), motion?.matched() else 0)
  checking.unpack(
    draft,
    motion,
    edit @leads,
    frame,
    has_duplicates(frame, spread),
    edit @past,
  ) catch _ {
    panic("a packed frame doesn't unpack to the same positions")
  }

  @past_spread = spread
  Packed {
    bytes: take draft.bytes,
    matched,
    departed: previous_size - matched,
    arrived: frame.keys.size - matched,
  }
}

fn has_duplicates(frame: KeyFrame, spread: Survey) -> Bool { spread.places < frame.keys.size }

// One way to pack a frame, with matches or without.
data Candidate { draft: Draft, motion: Motion? }

fn Candidate.new(frame: KeyFrame, take motion: Motion?, codes: Codes) -> Candidate {
  claim result.motion == motion

  Candidate { draft: Draft.of(frame, motion, codes.tariff, codes.layout), motion }
}

spec fn Candidate.is_aimed(self, leads: [Lead], past: History) -> Bool {
  if @motion is some(motion) { motion.is_aimed(leads, past) }
}

data Codes { tariff: Tariff, layout: Layout }

// Returns none if the tariff's arrivals can't be written from keys.
fn Codes.of(tariff: Tariff) -> Codes? {
  Codes { tariff, layout: Layout.of(tariff.arrival) catch _ { return none } }
}

// Prices depend on how many matches are kept, and that depends on the prices. Two rounds are enough
// for good codes. Matches are judged afterward, in whichever codes this returns.
fn choose_tariff(found: Tracking, previous_size: Size, frame: KeyFrame, spread: Survey) -> Tariff {
  aims = found.wind.aimed(found.carry, found.sample.keys, found.sample.slips).keys
  errors = List.filled_by(aims.size, at => found.sample.targets[at] -% aims[at])
  matched = min(found.matched, frame.keys.size)
  first = tariff_for(errors, matched, previous_size, frame, spread)
  kept = errors.filter(error => first.pays(keys.displacement(error)))
  tariff_for(kept, matched * kept.size / max(errors.size, 1), previous_size, frame, spread)
}

fn tariff_for(
  sample: [Offset],
  matched: Size,
  previous_size: Size,
  frame: KeyFrame,
  spread: Survey,
) -> Tariff {
  Tariff {
    error: encoding.error_code(sample, frame.axes),
    departure: DepartureCode.for_count(previous_size - matched, previous_size),
    arrival: ArrivalCode.for_count(frame.keys.size - matched, spread),
  }
}
