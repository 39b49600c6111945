fn parse(text: [u8]) -> List<Frame> {
  var parser = Parser(), frames = List<Frame>()
  whole = text.find_last('\n').map(last => last + 1) else 0
  parser.add(
    text[..whole],
    parsing.parse(text, 0, whole, []),
    frame => frames.push(frame.widened()),
  )
  parser.finish(text[whole..], frame => frames.push(frame.widened()))
  frames
}

fn sizes(text: Str) -> List<Int> { parse(text).map(frame => frame.specks.size) }

test "each blank line ends a frame, and the last needs none" {
  expect sizes("") == []
  expect sizes("\n") == [0]
  expect sizes("1 2\n3 4") == [2]
  expect sizes("1 2\n\n") == [1]
  expect sizes("1 2\n \t\n\n3 4\n") == [1, 0, 1]
}

test "spaces, tabs and signs are read" {
  expect parse("  +4\t-5  006 \n-1 0 0\n") == [Frame { axes: 3, specks: [[-1, 0, 0], [4, -5, 6]] }]
}

test "a bad line is named" {
  expect parse("1 2\n\n7\n") fails BadLine { number: 3, problem: :wrong_count }
  expect parse("1 2 3 4") fails BadLine { number: 1, problem: :wrong_count }
  expect parse("1 2\n\n1 2 3") fails BadLine { number: 3, problem: :mixed_axes }
  for word in ["2.5", "x", "-", "1-2", "1,2", "9223372036854775808", "-9223372036854775809"] {
    expect parse("1 {word}") fails BadLine { number: 1, problem: :not_a_number }
  }
}

test "a frame's text reads back the same" (first: Vector, others: List<Vector>) {
  frame = Frame { axes: 3, specks: space.in_standard_order([first] + others) }
  expect parse(to_text(frame)) == [frame]
}
