import /src/recording
import /src/space { Frame }

type Coordinate = Int where -keys.max_coordinate <= it <= keys.max_coordinate

fn expect_plain_text(specks: [Key], axes: Axes) {
  var printer = Printer(), text = List<u8>()
  printer.add_lines(specks, axes, edit text)
  expect text + ['\n'] == recording.to_text(Frame { axes, specks: specks.map(keys.position) })
}

test "keys print as the general code prints them" (specks: List<[Coordinate; 3]>, axes: Axes) {
  expect_plain_text(specks.map([x, y, z] => keys.key_at([x, y, z])), axes)
}

test "numbers beside every hundred, and the longest lines, print as in the general code" {
  hundreds = List.filled_by(10_000, n => keys.zero +% keys.offset(100 * n, 100 * n + 99, n))
  longest = List.filled(300, keys.zero -% keys.diagonal(keys.max_coordinate))
  expect_plain_text(hundreds + longest, each(2, 3))
}
