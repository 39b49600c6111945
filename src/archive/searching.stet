// Finds a section from anywhere in a packed file, by its marker.
part of archive

// Passes over any damage, and begins the next section that's wanted, if there's one.
pub fn Blocks.find_section(edit self, is_wanted: fn(Head) -> Bool) -> Bool {
  if @format is :old { return false }  // Its frames can hold anything, even a section.
  @format = :sections
  while @find_head(Size.largest()) is some(head) {
    if is_wanted(head) {
      @begin(head)
      return true
    }
  }

  false
}

// Whether `leap_to` and `rewind` can be used.
pub fn Blocks.can_leap(self) -> Bool { @tape.size() is not none and @format is :sections }

// Begins the section that covers a frame, by a binary search. That can miss it if the sections are
// out of order.
pub fn Blocks.leap_to(edit self, frame: Positive) -> Bool {
  var low = @tape.start, high = @tape.size() else panic("only a plain file can be searched")
  while low < high {
    middle = (low + high) / 2
    @tape.start_from(middle)
    match @find_head(high) {
      some(head) if head.covers(frame) => {
        @begin(head)
        return true
      }
      some(head) if head.earlier < frame => low = @tape.position()
      else => high = middle
    }
  }

  false
}

pub fn Blocks.rewind(edit self) { @tape.start_from(@tape.start) }

// Returns the next sound head after the checkpoint, if there's one by about `limit`.
fn Blocks.find_head(edit self, limit: Size) -> Head? {
  while @tape.find_marker(limit) {
    return @read_head() catch Damage(_) { continue }
  }

  none
}
