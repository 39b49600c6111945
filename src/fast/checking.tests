import /src/delta { Tariff }
import /src/learning
import /src/lists { DepartureCode, VectorCode }
import /src/space
import /src/tunnel { Tunnel }
import ./rescue { Scene }
import ./surveying
import ./tracking { Tracker }

data Trial {
  draft: Draft,
  motion: Motion,
  leads: List<Lead>,
  frame: KeyFrame,
  past: History,
  has_duplicates: Bool = true,
}

// Each frame ends with two specks in one place.
fn trial() -> Trial? {
  frames = Tunnel { axes: 3, specks: 100, turnover: 0.1 }.record(2, seed: 1).filter_map(frame => {
    keys.keyed_frame(space.Frame { axes: 3, specks: frame.specks + [[500, 9, 9], [500, 9, 9]] })
  })

  (before, frame) = (frames[0].keys, frames[1])
  past = History { ..History(), strips: [Strip { keys: before, slips: before.map(_ => 0) }] }
  spread = surveying.survey_of(frame.keys)
  var tracker = Tracker {}, leads = List<Lead>()
  found = try tracker.track(
    Scene { past, frame: frame.keys, spread },
    learning.choose_lattice(spread, 0),
    edit leads,
  )
  tariff = Tariff {
    error: VectorCode { axes: 3, orders: [1; 3] },
    departure: DepartureCode { place_bits: 3 },
    arrival: ArrivalCode.for_count(10, spread),
  }

  motion = Motion.of(past, edit leads, found, frame, true, tariff)
  Trial {
    draft: Draft.of(frame, motion, tariff, Layout.of(tariff.arrival)),
    motion,
    leads,
    frame,
    past,
  }
}

fn Trial.passes(self) -> Bool {
  var leads = copy @leads, past = copy @past
  unpack(@draft, copy @motion, edit leads, @frame, @has_duplicates, edit past) catch _ {
    return false
  }

  true
}

test "a draft with any bit changed is caught" {
  var wrong = try trial()
  expect wrong.passes()
  for bit in 0..8 * wrong.draft.bytes.size {
    wrong.draft.bytes[bit / 8] ^= u8(1) << (bit % 8)
    if wrong.passes() {
      expect delta.Delta.read(wrong.draft.bytes, 102)
        == delta.Delta.read((try trial()).draft.bytes, 102)
    }

    wrong.draft.bytes[bit / 8] ^= u8(1) << (bit % 8)
  }
}

test "a frame that differs from its draft is caught, and so is a wrong hint" {
  var wrong = try trial()
  var specks = copy wrong.frame.keys
  match each(0..6) {
    0 => specks[each(0..102)] += 1
    1 => specks.push(keys.zero +% keys.diagonal(600))
    2 => wrong.draft.error_marks[1] -= 1
    3 => wrong.draft.arrivals[0].indexes[0] = wrong.draft.arrivals[0].indexes[1]
    4 => wrong.has_duplicates = false
    else => wrong.leads[0].pairs.targets.swap(100, 101)
  }

  wrong.frame = KeyFrame(3, specks.sorted())
  expect not wrong.passes()
}
