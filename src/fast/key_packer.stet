// Packs frames of keys, as packer.stet packs any frames.
import /src/delta { Tariff }
import /src/learning
import /src/lists { ArrivalCode, DepartureCode }
import /src/packer { Packed }
import /src/survey { Survey }
import /src/unpacker { Unpacker }
import ./checking
import ./crowding
import ./decoding { Layout }
import ./drafting { Draft, Motion }
import ./encoding
import ./history { History }
import ./keys { KeyFrame, Offset }
import ./pairing
import ./rescue { Scene }
import ./surveying
import ./tracking { Lead, Tracker, Tracking }

// It remembers only what unpacking its own bytes gives, so the two can't drift apart.
pub type KeyPacker {
  pub readonly past: History,
  past_spread: Survey,
  tracker: Tracker,
  leads: List<Lead>,
}
  claim @past.is_fit()

pub fn KeyPacker.resume(take past: History) -> KeyPacker {
  proved require past.is_fit()
  claim result.past == past

  past_spread = surveying.survey_of(past.strips.flat_map(strip => strip.keys))
  KeyPacker { past, past_spread, tracker: Tracker {}, leads: [] }
}

// If the general code may well pack the frame smaller, `earlier` is the past for it to try from.
pub data Attempt { packed: Packed, earlier: Unpacker? }

// Returns none, and leaves the past as it was, if the frame is better left to the general code.
// That includes when under `least_share` of the specks that could be matched are.
pub fn KeyPacker.pack(edit self, frame: KeyFrame, least_share: F64) -> Attempt? {
  // Whichever code unpacks these bytes, they lead to this very frame.
  claim match result {
    some(attempt) =>
      (old @past).memory().has_packed(frame.widened(), attempt.packed.bytes, @past.memory())
    none => @past == old @past
  }

  claim if result?.earlier is some(earlier) { earlier.memory() == (old @past).memory() }

  previous_size = @past.size()
  if max(previous_size, frame.keys.size) >= pairing.max_specks { return none }
  spread = surveying.survey_of(frame.keys)
  untracked = tariff_for([], 0, 0, frame, spread)
  untracked_layout = Layout.of(untracked.arrival) catch _ { return none }

  has_duplicates = spread.places < frame.keys.size
  var best: Draft? = none, motion: Motion? = none
  if previous_size > 0 and not frame.keys.is_empty() and @past.axes == frame.axes {
    lattice = learning.choose_lattice(@past_spread, @past.field.lattice.spacing_bits)
    scene = Scene { past: @past, frame: frame.keys, spread }
    found = try @tracker.track(scene, lattice, edit @leads)
    tariff = choose_tariff(found, previous_size, frame, spread)
    layout = Layout.of(tariff.arrival) catch _ { return none }
    motion = Motion.of(@past, edit @leads, found, frame, has_duplicates, tariff)
    if F64(motion?.matched() else 0) < least_share * F64(min(previous_size, frame.keys.size)) {
      return none
    }

    best = Draft.of(frame, motion, tariff, layout)
  }

  is_doubtful = best is some(tracked) and crowding.has_costly_crowds(tracked, frame.keys, spread)
  earlier: Unpacker? = if is_doubtful { @past.widened() } else { none }

  // Between unrelated frames, chance matches can each pay, and still do worse than having none.
  if 8 * (best?.bytes.size else Int.max_value() / 8)
      >= frame.keys.size * untracked.arrival.price() {
    draft = Draft.of(frame, none, untracked, untracked_layout)
    if draft.bytes.size <= (best?.bytes.size else Int.max_value()) {
      (best, motion) = (draft, none)
    }
  }

  var draft = (take best) else panic("there's always a draft")
  matched = motion?.matched() else 0
  checking.unpack(draft, motion, edit @leads, frame, has_duplicates, edit @past) catch _ {
    panic("a packed frame doesn't unpack to the same positions")
  }

  if is_doubtful { @leads = [] }  // The general code will need the room.
  @past_spread = spread
  packed = Packed {
    bytes: take draft.bytes,
    matched,
    departed: previous_size - matched,
    arrived: frame.keys.size - matched,
  }

  Attempt { packed, earlier }
}

// Prices depend on how many matches are kept, and that depends on the prices. Two rounds are enough
// for good codes. Matches are judged afterward, in whichever codes this returns.
fn choose_tariff(found: Tracking, previous_size: Size, frame: KeyFrame, spread: Survey) -> Tariff {
  aims = found.wind.aimed(found.carry, found.sample.keys, found.sample.slips).keys
  errors = List.filled_by(aims.size, at => found.sample.targets[at] -% aims[at])
  matched = min(found.matched, frame.keys.size)
  first = tariff_for(errors, matched, previous_size, frame, spread)
  kept = errors.filter(error => first.pays(keys.displacement(error)))
  tariff_for(kept, matched * kept.size / max(errors.size, 1), previous_size, frame, spread)
}

fn tariff_for(
  sample: [Offset],
  matched: Size,
  previous_size: Size,
  frame: KeyFrame,
  spread: Survey,
) -> Tariff {
  Tariff {
    error: encoding.error_code(sample, frame.axes),
    departure: DepartureCode.for_count(previous_size - matched, previous_size),
    arrival: ArrivalCode.for_count(frame.keys.size - matched, spread),
  }
}
