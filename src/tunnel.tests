// A made-up wind tunnel, for the tests of other modules.
import random
import ./space { Axes, Frame }

pub data Tunnel {
  axes: Axes,
  specks: Size = 1500,
  spacing: F64 = 100.0,  // The side of the room that each speck has.
  wind: F64 = 0.0,       // How far specks move along x in a frame.
  shear: F64 = 0.0,      // How much faster they move for each unit of y.
  own_speed: F64 = 0.0,  // The spread of the steady speed that each has besides.
  noise: F64 = 0.5,      // The spread of the errors of measurement.
  turnover: F64 = 0.02,  // The share that vanishes in each frame, and turns up elsewhere.
}

data Speck { place: [F64; 3], speed: [F64; 3] }

// Specks that leave at one end of the tunnel come back in at a new place at the other.
pub fn Tunnel.record(self, frame_count: Size, seed: Int) -> List<Frame> {
  var rng = random.new(seed), frames = List<Frame>()
  var specks = List.filled_by(@specks, _ => @new_speck(edit rng))
  for _ in 0..frame_count {
    var measured = List.filled(@specks, [0; 3])
    for index, speck in specks {
      for axis in 0..@axes {
        measured[index][axis] = (speck.place[axis] + @noise * rng.normal()).round().to_int()
          else panic("the tunnel is too large")
      }
    }

    frames.push(Frame { axes: @axes, specks: measured.sorted() })
    for edit speck in specks { @move(edit speck, edit rng) }
  }

  frames
}

fn Tunnel.side(self) -> F64 { @spacing * F64(@specks).pow(1.0 / F64(@axes)) }

fn Tunnel.new_speck(self, edit rng: random.Rng) -> Speck {
  var speck = Speck { place: [0.0; 3], speed: [0.0; 3] }
  for axis in 0..@axes {
    speck.place[axis] = rng.float() * @side()
    speck.speed[axis] = rng.normal() * @own_speed
  }

  speck
}

fn Tunnel.move(self, edit speck: Speck, edit rng: random.Rng) {
  speck.place[0] += @wind + @shear * speck.place[1]
  for axis in 0..@axes { speck.place[axis] += speck.speed[axis] }
  overshoot = speck.place[0] - @side()
  if overshoot > 0.0 or rng.chance(@turnover) { speck = @new_speck(edit rng) }
  if overshoot > 0.0 { speck.place[0] = overshoot }
}
