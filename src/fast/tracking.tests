import /src/space { Axes, Frame, Vector }
import /src/tunnel { Tunnel }
import ./history { History }
import ./surveying

// Tracks specks from where nothing is known of the flow.
fn first_tracking(before: [Vector], after: [Vector]) -> Tracking? {
  (specks, frame) = (try keys.keys_of(before), try keys.keys_of(after.sorted()))
  past = History { ..History(), strips: [Strip { keys: specks, slips: specks.map(_ => 0) }] }
  lattice = learning.choose_lattice(surveying.survey_of(specks), 0)
  var tracker = Tracker {}, leads = List<Lead>()
  tracker.track(Scene { past, frame, spread: surveying.survey_of(frame) }, lattice, edit leads)
}

test "a sheared wind that carries specks past several others is found" {
  frames = Tunnel { axes: each(2, 3), wind: 200.0, shear: 0.02 }.record(2, seed: 4)
  found = try first_tracking(frames[0].specks, frames[1].specks)
  expect found.matched > 1150
  middle = space.center_of(frames[0].specks)
  expect (found.field.at(middle)[0] - 256 * (10_000 + middle[1]) / 50).abs() < 256
}

test "two streams that slide past each other are both found" {
  before = Tunnel { axes: 2, specks: 2000 }.record(1, seed: 2)[0].specks
  after = before.map(speck => space.plus(speck, [if speck[1] < 2500 { 200 } else { -200 }, 0, 0]))
  found = try first_tracking(before, after)
  expect (found.field.at([2000, 500, 0])[0] - 200 * 256).abs() < 256
  expect (found.field.at([2000, 4000, 0])[0] + 200 * 256).abs() < 256
}

test "nothing is found between unrelated clouds" {
  frames = Tunnel { axes: each(2, 3), turnover: 1.0 }.record(2, seed: 2)
  expect first_tracking(frames[0].specks, frames[1].specks) is none
}

// The packer may throw a tracking away, and then the past keeps its older, coarser lattice.
test "what was learned on one lattice isn't applied to another" {
  var tracker = Tracker {}, leads = List<Lead>()
  for size in [2000, 300] {
    specks = try keys.keys_of(Tunnel { axes: 3, specks: size }.record(1, seed: 1)[0].specks)
    spread = surveying.survey_of(specks)
    lattice = learning.choose_lattice(spread, 0)
    strips = [Strip { keys: specks, slips: specks.map(_ => 0) }]
    past = History { ..History(), field: Field.still().resampled(lattice), strips }
    found = try tracker.track(Scene { past, frame: specks, spread }, lattice, edit leads)
    expect found.matched == size
  }
}
