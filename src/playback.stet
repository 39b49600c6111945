// Turns a packed file back into text. While one frame is written, the next is put together, and
// then the bits of the one after it are read.
import io
import parallel
import ./archive { Blocks, Damage }
import ./codes { Malformed }
import ./memory { Memory, Step }
import ./recording { lines_of }
import ./space { Frame }
import ./unpacker { Unpacker }
import ./fast/decoding { Change }
import ./fast/history { History }
import ./fast/key_unpacker { KeyUnpacker }
import ./fast/sorting { joined }

// A frame of fewer bytes than this, after one of fewer specks, isn't worth sharing out.
const few = 64

// The last frame is held in keys whenever it fits, unless it's one of those or has a vast field.
type Past = keyed(KeyUnpacker) | wide(Unpacker)

fn Past.new() -> Past {
  claim result.memory() == memory.at_first()

  :keyed(KeyUnpacker.resume(History()))
}

spec fn Past.memory(self) -> Memory {
  match self {
    :keyed(unpacker) => unpacker.past.memory()
    :wide(unpacker) => unpacker.memory()
  }
}

// Whether these bytes lead from one memory to the next, and this is the text of that.
spec fn is_played(earlier: Memory, bytes: [u8], next: Memory, text: Pieces) -> Bool {
  earlier.unpacks_to(bytes, next) and joined(text) == lines_of(next.positions(), next.axes) + ['\n']
}

// So a frame that's packed and played from the same memory comes back as its own lines, and leaves
// both sides with the same memory again.
pub proof fn frame_comes_back(
  earlier: Memory,
  frame: Frame,
  bytes: [u8],
  packed: Memory,
  played: Memory,
  text: Pieces,
) {
  require earlier.has_packed(frame, bytes, packed), is_played(earlier, bytes, played, text)
  claim played == packed and joined(text) == lines_of(frame.specks, frame.axes) + ['\n']

  memory.unpacks_to_just_one(earlier, bytes, packed, played)
}

fn Past.size(self) -> Size {
  claim result == @memory().specks.size

  match self {
    :keyed(unpacker) => unpacker.past.size()
    :wide(unpacker) => unpacker.frame.specks.size
  }
}

pub type Pieces = List<List<u8>>

// A frame's bytes, and what they say, unless they're unfit for keys.
data Block { bytes: List<u8>, change: Change? }

spec fn Block.follows(self, previous_size: Int) -> Bool {
  if @change is some(change) { change.is_from(@bytes, previous_size) }
}

fn Block.read(take bytes: List<u8>?, previous_size: Size, take last: Change?) -> Block? {
  claim never panics
  claim result?.bytes == bytes and if result is some(block) { block.follows(previous_size) }

  found = try take bytes
  Block { change: Change.read(found, previous_size, last), bytes: found }
}

// `skipped` is how many frames were lost between this one and the last that was played.
pub data Played { number: Int, skipped: Size, specks: Size, text: Pieces }

// A call of `Player.advance` that's put off, so that it can run while a frame is written.
data Chore { next: List<u8>? }

pub type Player {
  past: Past = Past(),
  waiting: Block? = none,        // The next frame.
  text: Pieces = [],             // The last frame's, until it's written.
  spare: Pieces = [],            // The one before, whose lists are used again.
  pub readonly latest: Int = 0,  // The number of the last frame that was played.
  skipped: Size = 0,             // How many lie between that and the next.
  chore: Chore? = none,
}
  claim if @waiting is some(block) { block.follows(@past.memory().specks.size) }

// The frames up to `after` aren't wanted, so they won't count as lost.
pub fn Player.new(after: Int = 0) -> Player { Player { latest: after } }

pub const no_last = Int.max_value()

// Plays from the section that `blocks` has just begun, up to frame `last` or the end of the file.
//
// Each frame is passed to `visit` in turn, along with this player, for its `work_beside`.
pub fn Player.play(
  edit self,
  edit blocks: Blocks,
  last: Int,
  visit: fn(Played, edit Player) fails io.Error | Damage,
) {
  loop {
    @play_section(edit blocks, last, visit) catch Malformed(_) { fail Damage.senseless }
    if blocks.earlier == last or not blocks.next_section() { return }
  }
}

// Calls `write` while other cores work on the next frame. That may turn out to make no sense, so a
// visit should end with this call.
pub fn Player.work_beside(edit self, write: nonblocking fn() fails io.Error) {
  var chore = @chore.take() else return write()
  _ = parallel.both_complete(write, () => @advance(chore.next.take())) catch Malformed(_) {
    fail Damage.senseless
  }
}

// Forgets all that was played, and keeps its lists to use again.
fn Player.restart(edit self) {
  claim @past.memory() == memory.at_first() and @waiting is none and @text.is_empty()

  (@waiting, @text) = (none, [])
  if edit @past is :keyed(unpacker) { unpacker.restart() } else { @past = Past() }
}

fn Player.play_section(
  edit self,
  edit blocks: Blocks,
  last: Int,
  visit: fn(Played, edit Player) fails io.Error | Damage,
) {
  require blocks.earlier >= @latest

  @restart()
  @skipped = blocks.earlier - @latest
  while blocks.earlier < last {
    // A frame shouldn't be held back because a later one is slow to come, or damaged.
    if not blocks.has_more_at_hand() { @catch_up(visit) }
    bytes = blocks.next() catch failure {
      @catch_up(visit)
      fail failure
    }

    block = (take bytes) else break
    if block.size < few and @latest_size() < few {
      @catch_up(visit)
      text = @advance_generally(block)
      frame = @numbered(text)
      visit(frame, edit self)
    } else {
      @step(block, visit)
    }
  }

  @catch_up(visit)
}

// Takes the text of the frame that was unpacked last.
fn Player.numbered(edit self, take text: Pieces) -> Played {
  // If an empty frame stands in for each that's skipped, this one comes at its own number.
  claim old @latest + result.skipped + 1 == result.number == @latest

  @latest += @skipped + 1
  Played { number: @latest, skipped: replace(edit @skipped, 0), specks: @past.size(), text }
}

// How many specks the latest frame has, as far as that's known yet.
fn Player.latest_size(self) -> Size {
  if @waiting is some(block) and block.change is some(change) {
    change.size()
  } else {
    @past.size()
  }
}

fn Player.catch_up(edit self, visit: fn(Played, edit Player) fails io.Error | Damage) {
  claim if succeeds { @waiting is none }

  while @waiting is not none or not @text.is_empty() { @step(none, visit) }
}

fn Player.step(
  edit self,
  take next: List<u8>?,
  visit: fn(Played, edit Player) fails io.Error | Damage,
) {
  if @text.is_empty() { return @advance(next) }
  frame = @numbered(@text.take())
  @chore = Chore { next }
  visit(frame, edit self)
  @work_beside(() => {})
  @spare = frame.text
}

// Unpacks the waiting frame, and reads the bits of the next.
fn Player.advance(edit self, take next: List<u8>?) {
  // Whichever code takes the frame, it comes out as the format says.
  claim never panics
  claim if succeeds { @waiting?.bytes == next }
  claim if succeeds {
    match old @waiting {
      some(block) => is_played((old @past).memory(), block.bytes, @past.memory(), @text)
      none => @past == old @past
    }
  }

  var upcoming = next
  var block = @waiting.take() else {
    @waiting = Block.read(upcoming, @past.size(), none)
    return
  }

  earlier: ProofOnly<Memory> = proof_only(@past.memory())
  if edit @past is :keyed(unpacker) and block.change is some(change) and unpacker.move(change) {
    size = change.size()
    step: ProofOnly<Step> = proof_only(change.step())
    proof if change.motion is some(motion) {
      memory.stayers_are_counted(
        step.departures, earlier.specks.size, earlier.specks.size, motion.departures.size,
      )
    }

    var text = @spare.take()
    (@waiting, _) = parallel.both_complete(
      () => Block.read(upcoming.take(), size, block.change.take()),
      () => unpacker.settle(edit text, earlier, step),
    )

    @text = text
    return
  }

  prove @past.memory() == earlier
  (block.change, @spare) = (none, [])
  @text = @advance_generally(block.bytes)

  // Going to keys and back copies the field, which frames with no motion can keep for free. So it
  // waits for a frame whose bits are enough to pay for that.
  if @past is :wide(general)
      and general.field.nodes.size <= 8 * block.bytes.size
      and History.of(general) is some(past) {
    @past = :keyed(KeyUnpacker.resume(past))
  }

  @waiting = Block.read(upcoming, @past.size(), none)
}

// Returns the frame's text.
fn Player.advance_generally(edit self, bytes: [u8]) -> Pieces {
  proved require @waiting is none
  claim never panics
  claim @waiting is none
    and if succeeds {
      is_played((old @past).memory(), bytes, @past.memory(), result)
    }

  if @past is :keyed(unpacker) { @past = :wide(unpacker.past.widened()) }
  :wide(general) = edit @past else panic("it has just been widened")
  general.advance(bytes)
  prove general.memory().positions() == general.frame.specks
  [recording.to_text(general.frame)]
}
