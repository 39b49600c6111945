// Follows the flow from one frame of keys to the next: guesses the field, matches by it, and fits
// it to the matches. Where that loses the flow, scouts look for it, and it goes round again.
import parallel
import /src/delta { Carry }
import /src/flow { Field, Lattice, Update }
import /src/learning
import /src/space { per_axis }
import ./fitting { Pulls, Sample, unit }
import ./history { History }
import ./keys { Offset, Strip }
import ./pairing { Pairs }
import ./rescue { Census, Scene, Standing }
import ./rounds { Density, Schedule }
import ./scouting
import ./winds { Winds }

const max_passes = 12
const max_refits = 2

// If more of the flow than this is lost, the general code gets to search for it.
const most_lost = 0.25

const code_samples = 512

// Some of the smoke may be lost for good, as where it's torn apart. So after a search, this much
// more has to be lost, or this many frames go by, before there's another.
const tolerance = 0.02
const frames_between_searches = 64

// What's known of the flow, besides the field.
pub data Tracker {
  lattice: Lattice? = none,
  change: List<[F32; 3]> = [],  // How each of its nodes changed in the last frame,
  momentum: F32 = 0.0,          // and the share of that which is likely to be repeated.
  is_gusty: Bool = true,        // Whether the last guess was far off.
  density: Density = :roomy,
  lost_share: F64 = 0.0,
  frames: Int = 0,
}

// The predictor that suits a frame's matches.
pub data Tracking {
  update: Update,
  field: Field,
  wind: Winds,
  carry: Carry,
  sample: Sample,
  matched: Size,  // About how many matches there are.
}

pub spec fn Tracking.follows(self, past: History) -> Bool {
  @field == past.field.updated(@update) and @wind.field == @field
}

// Where the specks of one strip were predicted to be, and what was found there. Its lists are kept
// from frame to frame.
pub data Lead { aimed: Strip = Strip {}, pairs: Pairs = Pairs {}, sample: Sample = Sample {} }

// What else a pass made of a strip.
data Report { census: Census, pulls: Pulls, matched: Size }

// What the last pass came to.
data Outcome { typical_miss: F32, lost_share: F64, matched: Size }

// Returns none if much of the flow can't be found, or it's too fast for keys.
pub fn Tracker.track(
  edit self,
  scene: Scene,
  lattice: Lattice,
  edit leads: List<Lead>,
) -> Tracking? {
  proved require scene.past.is_fit()
  claim if result is some(found) {
    found.follows(scene.past)
      and leads.size == scene.past.strips.size
      and every lead in leads { lead.pairs.is_valid() }
  }

  @density = Density.of(scene.spread, last: @density)
  schedule = Schedule(scene.spread, @density)
  leads.truncate(scene.past.strips.size)
  leads.grow_to(scene.past.strips.size, Lead {})
  known = scene.past.field.resampled(lattice)
  var expected = copy known
  if @lattice != lattice { (@lattice, @change) = (lattice, []) }
  for node, change in @change {
    expected.nudge(node, space.map_axes(change, speed => F64(speed * @momentum)))
  }

  var fitted = copy expected
  if @is_gusty and gust(scene, try Winds.of(expected)) is some(offset) {
    for node in 0..fitted.nodes.size { rescue.nudge_by(edit fitted, node, offset) }
  }

  bearable = if @frames % frames_between_searches == 0 { 0.0 } else { @lost_share }
  Outcome { typical_miss, lost_share, matched } =
    try follow(scene, schedule, edit leads, edit fitted, expected, bearable + tolerance)
  if lost_share > most_lost { return none }

  update = learning.update_between(known, fitted, F64(typical_miss))
  field = scene.past.field.updated(update)
  wind = try Winds.of(field)
  @remember(known, expected, field, first_reach(scene))
  (@lost_share, @frames) = (lost_share, @frames + 1)
  sample = thinned(leads, matched / sample_step(scene, schedule))
  Tracking {
    update,
    carry: sample.best_carry(wind, scene.past.carry),
    field,
    wind,
    sample,
    matched,
  }
}

// Matches and fits until the field stays put. In a steady flow, that takes one pass.
fn follow(
  scene: Scene,
  schedule: Schedule,
  edit leads: [Lead],
  edit field: Field,
  expected: Field,
  bearable: F64,
) -> Outcome? {
  proved require scene.past.is_fit()
  claim if result is not none {
    every lead in leads { lead.pairs.is_valid() }
  }

  var pass = 0, was_lost = F64.infinity(), leeway = F32(0)
  loop {
    wind = try Winds.of(field)
    var reports =
      List.filled(leads.size, Report { census: Census.empty(), pulls: Pulls {}, matched: 0 })
    parallel.each_index(leads.size, strip => {
      invariant every done in 0..strip { leads[done].pairs.is_valid() }

      reports[strip] = leads[strip].follow(scene, schedule, scene.past.strips[strip], wind, leeway)
    })

    var pulls = List.filled_by(reports.size, strip => replace(edit reports[strip].pulls, Pulls {}))
    first_shift = fitting.fit(edit field, pulls)
    var shift = first_shift
    for _ in 0..max_refits {
      if shift < typical_of(pulls) / 2.0 { break }
      refitted = try Winds.of(field)
      pulls = parallel.filled_by(reports.size, strip => {
        sample = leads[strip].sample
        sample.pulls(sample.misses(refitted), refitted.lattice, scene.past.carry, leeway)
      })

      shift = fitting.fit(edit field, pulls)
    }

    standing = Standing.of(field.lattice, reports.map(report => report.census), scene.spread)
    (typical_miss, lost_share) = (typical_of(pulls), standing.lost_share())
    matched =
      min(reports.sum(report => report.matched) * sample_step(scene, schedule), scene.past.size())
    outcome = Outcome { typical_miss, lost_share, matched }
    pass += 1
    if pass == max_passes { return outcome }

    // A node that has just been given a guess is still some way off, so its misses need leeway.
    is_worth_search = bearable < lost_share < was_lost - tolerance / 4.0
    if is_worth_search and scene.rescue(edit field, expected, standing, pass) {
      leeway = 2.0 * first_reach(scene)
    } else if leeway > 0.0 or first_shift > max(first_reach(scene) / 2.0, typical_miss / 3.0) {
      leeway = 0.0
    } else {
      return outcome
    }

    was_lost = lost_share
  }
}

// How far the first round of pairing reaches, in the field's units.
fn first_reach(scene: Scene) -> F32 { F32(rounds.reach_of(0, scene.spread) + 1) * unit }

fn typical_of(strips: [Pulls]) -> F32 {
  max(strips.map(pulls => pulls.typical).sorted_by(typical => typical)[strips.size / 2], unit / 4.0)
}

// Works out how well the last change foretold this one, and whether the whole flow leapt.
fn Tracker.remember(edit self, known: Field, expected: Field, field: Field, reach: F32) {
  var agreement = F32(0), strength = F32(1), surprise = [0; 3]
  @change.grow_to(field.nodes.size, [0.0; 3])
  for node, velocity in field.nodes {
    edit last = @change[node]
    change = per_axis(axis => F32(velocity[axis] - known.nodes[node][axis]))
    for axis in 0..3 {
      surprise[axis] += velocity[axis] - expected.nodes[node][axis]
    }

    // Each node has the same say, so that the few that are adrift don't decide.
    weight = 1.0 / (fitting.length_squared(last) + fitting.length_squared(change) + unit * unit)
    agreement += weight * (change[0] * last[0] + change[1] * last[1] + change[2] * last[2])
    strength += weight * fitting.length_squared(last)
    last = change
  }

  @momentum = (agreement / strength).clamp(0.0, 1.0)
  @is_gusty = surprise.any(total => F32(total.abs() / field.nodes.size) > reach / 4.0)
}

// How far the whole flow has moved from the field.
fn gust(scene: Scene, wind: Winds) -> Offset? {
  proved require scene.past.is_fit()

  sample = scene.past.sample(scouting.patch_size(scene.spread))
  patch = wind.aimed(scene.past.carry, sample.keys, sample.slips)
  scouting.find_offset(patch.keys, scene.frame, scene.spread, scouting.near)
    else scouting.find_offset(patch.keys, scene.frame, scene.spread, scouting.far)
}

// The field is fitted to one speck in this many. Dense smoke has so many wrong matches that it
// needs them all.
fn sample_step(scene: Scene, schedule: Schedule) -> Int {
  if scene.frame.size < 16_384 or schedule.density is :dense { 1 } else { 4 }
}

// Specks that are in order along x are scattered along the other axes, so a sample can take them a
// few at a time.
inline fn take_sample<T: Plain>(items: [T], step: Int, edit sample: List<T>) {
  require step > 0

  sample.clear()
  sample.reserve(items.size / step + 16)
  for first in 0..items.size by 16 * step {
    if first + 16 <= items.size {
      sample.extend(items[first..first + 16])
    } else {
      sample.extend(items[first..])
    }
  }
}

simd fn Lead.follow(
  edit self,
  scene: Scene,
  schedule: Schedule,
  strip: Strip,
  wind: Winds,
  leeway: F32,
) -> Report {
  claim @pairs.is_valid()

  wind.aim(scene.past.carry, strip.keys, strip.slips, edit @aimed)
  @pairs.pair_up(@aimed.keys, scene.frame, scene.spread, schedule)

  step = sample_step(scene, schedule)
  var aimed = Strip {}, found = List<u32>()
  take_sample(strip.keys, step, edit @sample.keys)
  take_sample(strip.slips, step, edit @sample.slips)
  take_sample(@aimed.keys, step, edit aimed.keys)
  take_sample(@aimed.slips, step, edit aimed.slips)
  take_sample(@pairs.targets, step, edit found)

  places = scene.frame[@pairs.first..@pairs.end()]
  matched = keys.positions_where(found.size, at => found[at] < u32.wrap(places.size))
  @sample.targets.clear()
  @sample.targets.grow_to(found.size, fitting.nowhere)
  for at in matched { @sample.targets[at] = places[found[at]] }

  misses = @sample.misses_of(aimed.keys, take aimed.slips)
  Report {
    census: Census.of(wind.lattice, @sample, aimed.keys, scene.spread),
    pulls: @sample.pulls(misses, wind.lattice, scene.past.carry, leeway),
    matched: matched.size,
  }
}

// Enough of the sampled matches to choose a carry and codes by.
fn thinned(leads: [Lead], matches: Size) -> Sample {
  step = max(matches / code_samples, 1)
  var thin = Sample {}
  for lead in leads {
    for at in step / 2..lead.sample.keys.size by step {
      if lead.sample.targets[at] == fitting.nowhere { continue }
      thin.keys.push(lead.sample.keys[at])
      thin.slips.push(lead.sample.slips[at])
      thin.targets.push(lead.sample.targets[at])
    }
  }

  thin
}
