// Numbers of frames, as the command line gives them.

pub type Positive = Size where it >= 1

// No recording has as many frames as the largest Size, so that stands for any larger number too.
fn read_positive(digits: Str) -> Positive? { Positive.of(try digits.bytes.parse_size_clamped()) }

pub data Count { value: Positive }

pub Count is Shown {
  fn text(self) -> Text { "{@value}" }
}

pub Count is FromText {
  misfit = "must be a whole number from 1 up"

  fn read(text: Str) -> Count? { Count { value: try read_positive(text) } }
}

// With no `last`, it runs to the end.
pub data Range { first: Positive, last: Positive? } where first <= (last else first)

pub Range is Shown {
  fn text(self) -> Text {
    if @last is some(last) { "{@first}-{last}" } else { "{@first}-" }
  }
}

pub Range is FromText {
  misfit = "must be A, A-B or A-, with whole numbers from 1 up, and B no less than A"

  fn read(text: Str) -> Range? {
    (from, to) = text.cut('-')
    first = try read_positive(from)
    if to == "" { return Range { first, last: none } }
    last = try read_positive(to else from)
    if first <= last { Range { first, last } } else { none }
  }
}
