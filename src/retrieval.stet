// Chooses which of a packed file's frames to play, and what to do about damage.
import io
import ./archive { Blocks, Damage }
import ./numbering { Range }
import ./playback { Pieces, Played, Player, no_last }
import ./salvage

// A writer may put off a text of this size from `before` until `beside`. Stand-ins are written in
// smaller pieces, so that the frame after them can't overtake them.
pub const long_text = 1 << 16
const max_blanks = long_text - 1

pub type Request = whole | range(Range) | salvage

pub data PastTheEnd { frames: Int }

// Each frame's text is passed to `before`, and then to `beside`, as `Player.play` has it. Returns
// whether frames were salvaged from a damaged file.
pub fn Request.serve(
  self,
  take blocks: Blocks,
  before: fn(Pieces) fails io.Error,
  beside: nonblocking fn(Pieces) fails io.Error,
) -> Bool {
  match self {
    :whole => {
      var player = Player()
      _ = blocks.open()
      player.play(edit blocks, no_last, frame => before(frame.text), frame => beside(frame.text))
    }
    :range(range) => fetch(edit blocks, range, before, beside)
    :salvage => {
      tally = salvage.play(
        blocks,
        line => io.print_error(line),
        frame => with_stand_ins(frame, before),
        frame => with_stand_ins(frame, beside),
      )

      return tally.damage is not none
    }
  }

  false
}

// An empty frame stands in for each that's lost.
fn with_stand_ins(frame: Played, write: fn(Pieces) fails io.Error) {
  for done in 0..frame.skipped by max_blanks {
    write([List.filled(min(frame.skipped - done, max_blanks), '\n')])
  }

  write(frame.text)
}

// Damage elsewhere may have left a piece of the range's section, which looks like the real one. So
// until a frame has been written, damage is only noted, and the search goes on.
type Fetch { range: Range, damage: Damage? = none }

fn fetch(
  edit blocks: Blocks,
  range: Range,
  before: fn(Pieces) fails io.Error,
  beside: nonblocking fn(Pieces) fails io.Error,
) {
  var search = Fetch { range }
  is_in_first = blocks.open().covers(range.first) catch Damage(damage) {
    search.damage = damage
    false
  }

  if is_in_first and search.play(edit blocks, before, beside) { return }
  if blocks.can_leap() {
    if blocks.leap_to(range.first) and search.play(edit blocks, before, beside) { return }
    blocks.rewind()
  }

  var has_later = false
  while blocks.find_section(head => {
    has_later |= head.earlier >= range.first
    head.covers(range.first)
  }) {
    if search.play(edit blocks, before, beside) { return }
  }

  fail search.damage else if has_later { Damage.bad_checksum } else { Damage.cut_off }
}

// Plays the range from the section that has just begun. Returns false if there's damage before it.
fn Fetch.play(
  edit self,
  edit blocks: Blocks,
  before: fn(Pieces) fails io.Error,
  beside: nonblocking fn(Pieces) fails io.Error,
) -> Bool {
  Range { first, last } = @range
  var player = Player(), has_written = false
  player.play(
    edit blocks,
    last else no_last,
    frame => if frame.number >= first {
      has_written = true
      before(frame.text)
    },
    frame => if frame.number >= first { beside(frame.text) },
  ) catch Damage(damage) {
    if has_written { fail damage }
    @damage = damage
    return false
  }

  if blocks.earlier < (last else first) { fail PastTheEnd { frames: blocks.earlier } }
  true
}
