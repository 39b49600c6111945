// Prints a made-up recording to time the packer on. time.py has the loads.
import cli
import io
import math { tau }
import random

// Prints a recording of smoke in a wind tunnel.
data Options {
  wind: Wind = :obstacle,
  frames: Size = 300,
  specks: Size = 100_000,
  turnover: F64 = 0.02,    // the share of specks that departs and arrives in each frame
  length: F64 = 20_000.0,  // the tunnel is half as wide as this, and a quarter as deep
}

Options is cli.Cli { wind as "--wind" }

type Wind =
  | obstacle  // steady, round a cylinder
  | gusts     // rising and falling, in waves that run down the tunnel
  | squalls   // the same, with sudden changes at random

type Point = [F64; 3]

const noise = 0.5

type Tunnel { wind: Wind, size: Point, spacing: F64, time: F64 = 0.0, squall: Point = [0.0; 3] }

// The square of the obstacle's radius over the square of the distance from its axis.
fn Tunnel.closeness(self, point: Point) -> F64 {
  if @wind is not :obstacle { return 0.0 }
  (x, y) = @from_obstacle(point)
  (@size[1] / 8.0).powi(2) / (x * x + y * y)
}

fn Tunnel.from_obstacle(self, point: Point) -> (F64, F64) {
  (point[0] - 0.4 * @size[0], point[1] - 0.5 * @size[1])
}

// In spacings for each frame.
fn Tunnel.velocity(self, point: Point) -> Point {
  if @wind is :obstacle {
    (x, y) = @from_obstacle(point)
    bend = 1.3 * @closeness(point) / (x * x + y * y)
    return [1.3 - bend * (x * x - y * y), -2.0 * bend * x * y, 0.0]
  }

  wave = tau * (point[0] / @size[1] - @time / 37.0)
  across = tau * point[1] / @size[1]
  [
    1.5 + 0.3 * (tau * @time / 50.0).sin() + 0.15 * wave.sin() * across.cos() + @squall[0],
    -0.15 * wave.cos() * across.sin() + @squall[1],
    0.05 * (across + @time / 9.0).sin() + @squall[2],
  ]
}

fn Tunnel.new_speck(self, edit rng: random.Rng) -> Point {
  loop {
    point = [rng.float() * @size[0], rng.float() * @size[1], rng.float() * @size[2]]
    if @closeness(point) < 1.0 { return point }
  }
}

// A speck that leaves by one side is replaced by one that comes in at the other.
fn Tunnel.move(self, edit speck: Point, edit rng: random.Rng) {
  velocity = @velocity(speck)
  for axis in 0..3 { speck[axis] += @spacing * velocity[axis] }
  for axis in 0..3 {
    laps = (speck[axis] / @size[axis]).floor()
    if laps != 0.0 {
      wrapped = speck[axis] - laps * @size[axis]
      speck = @new_speck(edit rng)
      speck[axis] = wrapped
    }
  }

  if @closeness(speck) >= 1.0 { speck = @new_speck(edit rng) }
}

fn Tunnel.tick(edit self, edit rng: random.Rng) {
  @time += 1.0
  if @wind is not :squalls { return }
  strength = if rng.chance(0.05) { 0.4 } else { 0.05 }
  for axis in 0..3 {
    @squall[axis] = 0.8 * @squall[axis] + strength * rng.normal()
  }
}

fn measured(specks: [Point], edit rng: random.Rng) -> List<u8> {
  var text = List<u8>()
  for speck in specks {
    for axis in 0..3 {
      reading = (speck[axis] + noise * rng.normal()).round().to_int() else panic("out of range")
      text.extend_number(reading, 10)
      text.push(if axis < 2 { ' ' } else { '\n' })
    }
  }

  text.push('\n')
  text
}

fn main() -> u8 {
  options = cli.read<Options>("load") catch e { return cli.report(e) }
  size = [options.length, options.length / 2.0, options.length / 4.0]
  spacing = (size[0] * size[1] * size[2] / F64(options.specks)).pow(1.0 / 3.0)
  var tunnel = Tunnel { wind: options.wind, size, spacing }, rng = random.new(1)
  var specks = List.filled_by(options.specks, _ => tunnel.new_speck(edit rng))
  for _ in 0..options.frames {
    rng.shuffle(edit specks)
    io.write_stdout(measured(specks, edit rng))
    for edit speck in specks {
      tunnel.move(edit speck, edit rng)
      if rng.chance(options.turnover) { speck = tunnel.new_speck(edit rng) }
    }

    tunnel.tick(edit rng)
  }

  0
}
