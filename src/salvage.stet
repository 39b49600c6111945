// Plays every frame of a packed file that damage has spared, and says which are lost.
import io
import ./archive { Blocks, Damage }
import ./playback { Played, Player, no_last }

// How many frames survive, their specks, and the first damage.
pub data Tally { frames: Int = 0, specks: Int = 0, damage: Damage? = none }

// `report` gets a line for each run of lost frames, once a later frame has survived. If there's
// damage and none survives, this reports nothing, and fails as playing the whole file would.
pub fn play(
  take blocks: Blocks,
  report: fn(Str) fails io.Error,
  visit: fn(Played, edit Player) fails io.Error | Damage,
) -> Tally {
  var tally = Tally {}, player = Player()
  loop {
    {
      if tally.damage is none { _ = blocks.open() }
      player.play(edit blocks, no_last, (frame, edit playing) => {
        if frame.skipped > 0 {
          report("lost frames {frame.number - frame.skipped}-{frame.number - 1}")
        }

        tally.frames += 1
        tally.specks += frame.specks
        visit(frame, edit playing)
      })

      break
    } catch Damage(damage) {
      tally.damage = tally.damage else damage
    }

    if not blocks.find_section(head => head.earlier >= player.latest) { break }
  }

  if tally.frames == 0 and tally.damage is some(damage) { fail damage }
  if blocks.frame_count != player.latest { report("lost any frames after {player.latest}") }
  tally
}
