import /src/recording
import ./keys { KeyFrame }

type Coordinate = Int where -keys.max_coordinate <= it <= keys.max_coordinate

fn expect_plain_text(frame: KeyFrame) {
  var printer = Printer(), text = List<u8>()
  printer.add_lines(frame.keys, frame.axes, edit text)
  expect text + ['\n'] == recording.to_text(frame.widened())
}

test "keys print as the general code prints them" (specks: List<[Coordinate; 3]>, axes: Axes) {
  expect_plain_text(KeyFrame {
    axes,
    keys: specks.map(speck => keys.zero +% keys.offset(speck[0], speck[1], speck[2])),
  })
}

test "so do the numbers on both sides of every hundred, and the longest lines" {
  hundreds = List.filled_by(10_000, n => keys.zero +% keys.offset(100 * n, 100 * n + 99, n))
  longest = List.filled(300, keys.zero -% keys.diagonal(keys.max_coordinate))
  expect_plain_text(KeyFrame { axes: each(2, 3), keys: hundreds + longest })
}
