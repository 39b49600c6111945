// Chooses which of a packed file's frames to play, and what to do about damage.
import io
import ./archive { Blocks, Damage }
import ./numbering { Range }
import ./playback { Pieces, Player }

pub type Request = whole | range(Range)

pub data PastTheEnd { frames: Int }

// Each frame's text is passed to `before`, and then to `beside`, as `Player.play` has it.
pub fn Request.serve(
  self,
  take blocks: Blocks,
  before: fn(Pieces) fails io.Error,
  beside: nonblocking fn(Pieces) fails io.Error,
) {
  match self {
    :whole => {
      var player = Player()
      _ = blocks.open()
      player.play(edit blocks, no_last, frame => before(frame.text), frame => beside(frame.text))
    }
    :range(range) => fetch(edit blocks, range, before, beside)
  }
}

const no_last = Int.max_value()

// Damage elsewhere may have left a piece of the range's section, which looks like the real one. So
// until a frame has been written, damage is only noted, and the search goes on.
type Fetch { range: Range, player: Player = Player(), damage: Damage? = none }

fn fetch(
  edit blocks: Blocks,
  range: Range,
  before: fn(Pieces) fails io.Error,
  beside: nonblocking fn(Pieces) fails io.Error,
) {
  var search = Fetch { range }
  is_in_first = blocks.open().covers(range.first) catch Damage(damage) {
    search.damage = damage
    false
  }

  if is_in_first and search.play(edit blocks, before, beside) { return }
  if blocks.can_leap() {
    if blocks.leap_to(range.first) and search.play(edit blocks, before, beside) { return }
    blocks.rewind()
  }

  var has_later = false
  while blocks.find_section(head => {
    has_later |= head.earlier >= range.first
    head.covers(range.first)
  }) {
    if search.play(edit blocks, before, beside) { return }
  }

  fail search.damage else if has_later { Damage.bad_checksum } else { Damage.cut_off }
}

// Plays the range from the section that has just begun. Returns false if there's damage before it.
fn Fetch.play(
  edit self,
  edit blocks: Blocks,
  before: fn(Pieces) fails io.Error,
  beside: nonblocking fn(Pieces) fails io.Error,
) -> Bool {
  Range { first, last } = @range
  var has_written = false
  @player.play(
    edit blocks,
    last else no_last,
    frame => if frame.number >= first {
      has_written = true
      before(frame.text)
    },
    frame => if frame.number >= first { beside(frame.text) },
  ) catch Damage(damage) {
    if has_written { fail damage }
    @damage = damage
    return false
  }

  if blocks.earlier < (last else first) { fail PastTheEnd { frames: blocks.earlier } }
  true
}
