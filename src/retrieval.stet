// Chooses which of a packed file's frames to play, and what to do about damage.
import io
import ./archive { Blocks, Damage }
import ./numbering { Range }
import ./playback { Played, Player, no_last }
import ./salvage

pub type Request = whole | range(Range) | salvage

pub data PastTheEnd { frames: Int }

// Passes each frame to `visit`, as `Player.play` does. Returns whether frames were salvaged from a
// damaged file.
pub fn Request.serve(
  self,
  take blocks: Blocks,
  visit: fn(Played, edit Player) fails io.Error | Damage,
) -> Bool {
  match self {
    :whole => {
      var player = Player()
      _ = blocks.open()
      player.play(edit blocks, no_last, visit)
    }
    :range(range) => fetch(edit blocks, range, visit)
    :salvage => {
      tally = salvage.play(blocks, line => io.print_error(line), visit)
      return tally.damage is not none
    }
  }

  false
}

// Damage elsewhere may have left a piece of the range's section, which looks like the real one. So
// until a frame has been written, damage is only noted, and the search goes on.
type Fetch { range: Range, damage: Damage? = none }

fn fetch(
  edit blocks: Blocks,
  range: Range,
  visit: fn(Played, edit Player) fails io.Error | Damage,
) {
  var search = Fetch { range }
  is_in_first = blocks.open().covers(range.first) catch Damage(damage) {
    search.damage = damage
    false
  }

  if is_in_first and search.play(edit blocks, visit) { return }
  if blocks.can_leap() {
    if blocks.leap_to(range.first) and search.play(edit blocks, visit) { return }
    blocks.rewind()
  }

  var has_later = false
  while blocks.find_section(head => {
    has_later |= head.earlier >= range.first
    head.covers(range.first)
  }) {
    if search.play(edit blocks, visit) { return }
  }

  fail search.damage else if has_later { Damage.bad_checksum } else { Damage.cut_off }
}

// Plays the range from the section that has just begun. Returns false if there's damage before it.
fn Fetch.play(
  edit self,
  edit blocks: Blocks,
  visit: fn(Played, edit Player) fails io.Error | Damage,
) -> Bool {
  Range { first, last } = @range
  var player = Player(after: blocks.earlier), has_written = false
  player.play(edit blocks, last else no_last, (frame, edit playing) => if frame.number >= first {
    has_written = true
    visit(frame, edit playing)
  }) catch Damage(damage) {
    if has_written { fail damage }
    @damage = damage
    return false
  }

  if blocks.earlier < (last else first) { fail PastTheEnd { frames: blocks.earlier } }
  true
}
