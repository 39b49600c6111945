// Plans the rounds in which a frame's specks are paired: how far each reaches, and how its grid of
// cubes is laid. pairing.stet carries them out.
import /src/survey { Survey }
import ./keys { Offset }
import ./winds

// In roomy smoke, a round reaches only as far as a wrong match is unlikely. For each, these are how
// many specks would be in reach by chance, and how far its grid is moved.
const chances = [0.0005, 0.005, 0.03, 0.2]
const grid_shifts = [0, 8, 5, 11]

// A match from a later round than this may well be chance.
const last_sure_round = 2

// Smoke is dense if the last of those rounds would reach less far than this, since rounding and
// noise often move a speck farther.
const least_roomy_reach = 3

// Dense smoke has more rounds, which take the nearer speck, up to these squared distances. Each
// leaves fewer specks free, and so the next can reach farther without being fooled.
const dense_squares = [0, 1, 2, 3, 5, 6, 9, 12, 14, 20, 27, 27]

// Each of them moves its grid on by this many 16ths. That's odd, so no shift comes twice, and it's
// about two thirds, so any three rounds in a row have their sides about a third of a cube apart.
const dense_shift_step = 11

// A strip's margin in dense smoke. The last round reaches this far along all three axes at once.
const dense_margin = 3

// A cube has no more than this many free specks, on average.
const specks_per_cube = 0.6

pub type Density = roomy | dense

// Surveys vary from frame to frame, so smoke that was dense has to thin a good deal.
pub fn Density.of(spread: Survey, last: Density) -> Density {
  if last_reach(spread) < least_roomy_reach + Int(last is :dense) { :dense } else { :roomy }
}

// Which speck a round takes: any that's within reach along each axis, or the nearer of two.
pub type Rule = in_reach(reach: Offset) | nearer(max_square: Int)

// Its grid is moved by this many 16ths of a cube.
pub data Round { grid_shift: Int, rule: Rule }

// A strip's partners are looked for up to `margin` beyond the places that are predicted for it.
pub data Schedule { density: Density, margin: Int, rounds: List<Round> }

pub fn Schedule.new(spread: Survey, density: Density) -> Schedule {
  match density {
    :roomy => Schedule {
      density,
      margin: last_reach(spread),
      rounds: List.filled_by(chances.size, round => Round {
        grid_shift: grid_shifts[round],
        rule: :in_reach(keys.diagonal(reach_of(round, spread))),
      }),
    }
    :dense => Schedule {
      density,
      margin: dense_margin,
      rounds: List.filled_by(dense_squares.size, round => Round {
        grid_shift: round * dense_shift_step % 16,
        rule: :nearer(dense_squares[round]),
      }),
    }
  }
}

// How many of a strip's sources, or of its targets, have no partner yet.
pub data Unpaired { count: Size, out_of: Size }

// The cubes can grow as specks are paired.
pub fn Round.longest_side(self, spread: Survey, sources: Unpaired, targets: Unpaired) -> F64 {
  match @rule {
    :in_reach(_) => {
      crowding = F64(targets.count) / F64(targets.out_of)
      spread.side_holding(specks_per_cube / crowding)
    }
    :nearer(max_square) => {
      // A strip is so thin that most of its free specks are in its margins, and don't crowd it.
      side = spread.side_holding(specks_per_cube * F64(sources.out_of) / F64(sources.count))
      max(side, 3.0 * F64(max_square).sqrt())
    }
  }
}

// Of a round in roomy smoke.
pub fn reach_of(round: Int, spread: Survey) -> Int {
  (spread.side_holding(chances[round]) / 2.0).to_int_clamped(0, winds.max_error)
}

fn last_reach(spread: Survey) -> Int { reach_of(chances.size - 1, spread) }

// How far a speck can be from its prediction, and still suggest that the prediction was good.
pub fn sure_reach(spread: Survey) -> Int { max(reach_of(last_sure_round, spread), 1) }
