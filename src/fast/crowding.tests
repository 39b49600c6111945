import /src/space { Axes, Vector }
import /src/tunnel { Tunnel }
import ./surveying

fn crowded_count(specks: [Vector]) -> Int {
  frame = keys.keys_of(specks.sorted()) else panic("a speck has no key")
  cube = Cube.for_smoke(frame, surveying.survey_of(frame).bulk)
  frame.count(key => cube.is_crowded(key, frame))
}

fn even_smoke(axes: Axes, spacing: F64) -> List<Vector> {
  Tunnel { axes, specks: 3000, spacing, noise: 0.0 }.record(1, seed: 1)[0].specks
}

test "even smoke has hardly a speck in a crowd, however dense it is" {
  expect crowded_count(even_smoke(each(2, 3), each(0.5, 1.0, 3.0, 10.0, 100.0, 10_000.0))) <= 3
}

test "a heap or a clump is a crowd, even if it has most of the specks" {
  (count, step) = (each(20, 4000), each(0, 1))
  crowd: List<Vector> = List.filled_by(count, at => [step * (at / 64), step * (at % 64), 0])
  expect count <= crowded_count(even_smoke(each(2, 3), 1000.0) + crowd) <= count + 3
}
