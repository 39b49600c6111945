import random
import system { FakeDisk }
import ./recording { BadLine, Problem }
import ./space { Frame, Vector }

with Fs, Disk, FileInfo, FileControl = FakeDisk.new()

// The frames before any bad line, and that line.
data Outcome { frames: List<Frame> = [], bad_line: BadLine? = none }

// The plain version, which takes a line at a time and shares no code with the real one.
fn plain_outcome(path: Path, earlier_axes: Axes?) -> Outcome {
  if io.read(path) == "\u{feff}" { return Outcome {} }  // each_line would give it an empty line.
  var outcome = Outcome {}, specks = List<Vector>(), axes: Int? = earlier_axes, number = 0
  io.reader(path).each_line(line => {
    number += 1
    if line.size > 4096 { fail BadLine { number, problem: :too_long } }
    words = line.split_in(ascii_set(" \t")).filter(word => not word.is_empty())
    values = words.first_items(3).map(word => {
      word.to_int() else fail BadLine { number, problem: :not_a_number }
    })

    if words.size == 1 or words.size > 3 { fail BadLine { number, problem: :wrong_count } }
    if words.is_empty() {
      outcome.frames.push(Frame { axes: axes else 2, specks: specks.take().sorted() })
    } else {
      if words.size != (axes else words.size) { fail BadLine { number, problem: :mixed_axes } }
      axes = words.size
      specks.push([values[0], values[1], values.get(2) else 0])
    }
  }) catch BadLine(line) {
    return Outcome { ..outcome, bad_line: line }
  }

  if not specks.is_empty() {
    outcome.frames.push(Frame { axes: axes else 2, specks: specks.sorted() })
  }

  outcome
}

fn expect_plain_outcome(text: [u8], window: Size, axes: Axes? = none) {
  io.save("in", text)
  expected = plain_outcome("in", axes)
  for is_stream in [true, false] {
    var frames = List<Frame>(), bad_line: BadLine? = none
    {
      if is_stream {
        each_frame_of_stream(io.reader("in"), axes, frame => frames.push(frame.widened()))
      } else {
        each_frame_of_file(io.open("in"), window, axes, frame => frames.push(frame.widened()))
      }
    } catch BadLine(line) {
      bad_line = line
    }

    expect Outcome { frames, bad_line } == expected
  }
}

fn simple_text(edit rng: random.Rng, lines: Size) -> List<u8> {
  (axes, most_digits) = (rng.between(2, 3), rng.between(1, 6))
  var text = ""
  for _ in 0..lines {
    for axis in 1..=axes {
      size = rng.below(10.pow(rng.between(1, most_digits)))
      text += "{if rng.chance(0.3) { -size } else { size }}{if axis < axes { " " } else { "\n" }}"
    }

    if rng.chance(0.01) { text += "\n" }
  }

  text.into_bytes()
}

const blemishes: List<Text> = [
  "",
  " ",
  "\t",
  "\n",
  "\r",
  "\r\n",
  "-",
  "+",
  "0",
  "0000000",
  "1234567",
  "/",
  ":",
  "\0",
  "\u{feff}",
]

test "a recording with a few blemishes reads as the plain version has it" (seed: u32, window: u16) {
  var rng = random.new(seed)
  var text = simple_text(edit rng, rng.below(400))
  for _ in 0..rng.below(3) {
    at = if rng.chance(0.5) { rng.between(0, text.size) } else { rng.below(2) * text.size }
    blemish = blemishes[rng.below(blemishes.size)]
    text.replace_range(at, min(at + rng.below(2), text.size), copy blemish.bytes)
  }

  expect_plain_outcome(text, 1 + Int(window))
}

test "any byte in the middle of a batch reads as the plain version has it" {
  var text = copy "12 -345 678901\n".repeat(12).bytes
  at = each(30, 31, 32, 33, 36, 37, 44)
  for byte in 0..256 {
    text[at] = u8(byte)
    expect_plain_outcome(text, 4096)
  }
}

test "odd endings, and lines that are longer than a window, read as the plain version has them" {
  text =
    each("", "\u{feff}", "\u{feff}1 2\n", "1 2\r", "1 2\n\r", "1 2\r\r\n", "1 2\n ", "\n\n1 2 3")
  expect_plain_outcome(text, each(1, 2, 100))
  expect_plain_outcome("1{" ".repeat(each(4000, 9000))}2\n{text}", 16)
}

test "lines of about the longest size read as the plain version has them, however they end" {
  start = each("", "\u{feff}", "1 2\n", "1 2\n\u{feff}", "1 x\n", "1 2\n".repeat(1023))
  for size in 4095..=4101 {
    for line in [
      "1{" ".repeat(size - 2)}2",
      " ".repeat(size),
      "1 2\r".repeat(size).first_bytes(size),
    ] {
      for ending in ["", "\r", "\n", "\r\n", "\r\n3 4\n"] {
        // A window of the second size ends between a CR and its LF.
        for window in [50, start.size + size + 1] {
          expect_plain_outcome("{start}{line}{ending}", window)
        }
      }
    }
  }
}

test "the shortest lines fill a batch" {
  expect_plain_outcome(each("1 2\n", "1 2 3\n", "\n", " \n").repeat(1500), 10_000)
}

test "a run that follows earlier specks has to have as many coordinates" (seed: u32, window: u16) {
  var rng = random.new(seed)
  text = concat(["\n".repeat(rng.below(3)), simple_text(edit rng, rng.below(400))])
  expect_plain_outcome(text, 1 + Int(window), 2)
  expect_plain_outcome(text, 1 + Int(window), 3)
}
