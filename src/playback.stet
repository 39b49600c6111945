// Turns a packed file back into text. While one frame is written, the next is put together, and
// then the bits of the one after it are read.
import io
import parallel
import ./archive { Blocks }
import ./recording
import ./unpacker { Unpacker }
import ./fast/decoding { Change }
import ./fast/history { History }

// The last frame is held in keys whenever it fits.
pub type Past = keyed(History) | wide(Unpacker)

pub fn Past.size(self) -> Size {
  match self {
    :keyed(history) => history.size()
    :wide(unpacker) => unpacker.frame.specks.size
  }
}

pub type Pieces = List<List<u8>>

// A frame's bytes, and what they say, unless they're unfit for keys.
data Block { bytes: List<u8>, change: Change? }

fn Block.read(take bytes: List<u8>?, previous_size: Size) -> Block? {
  found = try take bytes
  Block { change: Change.read(found, previous_size), bytes: found }
}

type Player { past: Past, waiting: Block? = none, text: Pieces = [] }

// Each frame's text is passed to `before`, and then to `beside` while other cores work on the next
// frame. Either may write it.
pub fn play(
  take blocks: Blocks,
  before: fn(Pieces) fails io.Error,
  beside: nonblocking fn(Pieces) fails io.Error,
) {
  var player = Player { past: :keyed(History()) }
  loop {
    // A frame shouldn't be held back because a later one is slow to come, or damaged.
    if not blocks.has_more_at_hand() { player.catch_up(before, beside) }
    bytes = blocks.next() catch failure {
      player.catch_up(before, beside)
      fail failure
    }

    if bytes is none { return player.catch_up(before, beside) }
    player.step(bytes, before, beside)
  }
}

fn Player.catch_up(
  edit self,
  before: fn(Pieces) fails io.Error,
  beside: nonblocking fn(Pieces) fails io.Error,
) {
  while @waiting is not none or not @text.is_empty() { @step(none, before, beside) }
}

fn Player.step(
  edit self,
  take next: List<u8>?,
  before: fn(Pieces) fails io.Error,
  beside: nonblocking fn(Pieces) fails io.Error,
) {
  text = @text.take()
  var upcoming = next
  before(text)
  _ = parallel.both_complete(() => beside(text), () => @advance(upcoming.take()))
}

fn Player.advance(edit self, take next: List<u8>?) {
  var upcoming = next
  if @waiting.take() is some(block) {
    if edit @past is :keyed(history)
        and block.change is some(change)
        and history.move(change) is some(moved) {
      size = change.size()
      (@waiting, @text) =
        parallel.both_complete(() => Block.read(upcoming.take(), size), () => history.settle(moved))

      return
    }

    @advance_wide(block.bytes)
  }

  @waiting = Block.read(upcoming, @past.size())
}

fn Player.advance_wide(edit self, bytes: [u8]) {
  var unpacker = match replace(edit @past, :keyed(History())) {
    :keyed(history) => history.widened()
    :wide(wide) => wide
  }

  unpacker.advance(bytes)
  @text = [recording.to_text(unpacker.frame)]
  @past = if History.of(unpacker) is some(history) { :keyed(history) } else { :wide(unpacker) }
}
