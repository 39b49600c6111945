import /src/recording
import ./keys { KeyFrame }

type Coordinate = Int where -keys.max_coordinate <= it <= keys.max_coordinate

fn expect_plain_text(frame: KeyFrame) {
  var printer = Printer(), text = List<u8>()
  printer.add_lines(frame.keys, frame.axes, edit text)
  expect text + ['\n'] == recording.to_text(frame.widened())
}

test "keys print as the general code prints them" (specks: List<[Coordinate; 3]>, axes: Axes) {
  expect_plain_text(KeyFrame {
    axes,
    keys: specks.map(speck => keys.zero +% keys.offset(speck[0], speck[1], speck[2])),
  })
}

test "so does every group of three digits, in either half of a number" {
  all = List.filled_by(1000, n => keys.zero +% keys.offset(n, -1000 * n, 1000 * n + 999))
  longest = List.filled(300, keys.zero -% keys.diagonal(keys.max_coordinate))
  expect_plain_text(KeyFrame { axes: each(2, 3), keys: all + longest })
}
