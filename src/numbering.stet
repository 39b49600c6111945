// Numbers of frames, as the command line gives them.

pub type Positive = Size where it >= 1

// No recording has as many frames as the largest Size, so that stands for any larger number too.
fn read_positive(digits: Str) -> Positive? { Positive.of(try digits.bytes.parse_size_clamped()) }

pub data Count { value: Positive }

pub Count is Shown {
  fn text(self) -> Text { "{@value}" }
}

pub Count is FromText {
  misfit = "must be a whole number from 1 up"

  fn read(text: Str) -> Count? { Count { value: try read_positive(text) } }
}
