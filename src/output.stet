// Writes the text of unpacked frames. Each frame is written whole before the next one is handed
// over, so they stay in order whichever way each goes.
//
// It's quickest to write while other cores work on the next frame, but only calls that never wait
// can do that. So the way depends on what's written to.
import file_changes
import file_details
import io
import ./opening { open_blocks }
import ./playback { Played, Player }
import ./retrieval { Request }

// On standard output, a text of this size is worth a flush of its own.
const long_text = 1 << 16

// Any number of frames may be lost, so their stand-ins are made this many at a time.
const stand_ins_at_once = 65_535

// Returns whether frames were salvaged from a damaged file.
pub fn unpack(source: Path?, target: Path?, request: Request) -> Bool {
  var was_damaged = false
  if target is some(path) and is_plain_file(path) {
    file_changes.save_by_writer(path, f: (edit file) => {
      was_damaged = request.serve(
        open_blocks(source),
        (frame, edit player) => save(frame, edit player, edit file),
      )
    })
  } else if target is none {
    io.with_stdout(write => {
      was_damaged =
        request.serve(open_blocks(source), (frame, edit player) => print(frame, edit player, write))
    })
  } else {
    io.save_or_print(target, write => {
      was_damaged = request.serve(open_blocks(source), (frame, edit _) => send(frame, write))
    })
  }

  was_damaged
}

// Whether it's one now, or will be created as one.
fn is_plain_file(path: Path) -> Bool {
  found = file_details.metadata(path, follow: false) else return true
  found.kind is :file
}

// To a plain file, which never makes a writer wait.
fn save(frame: Played, edit player: Player, edit file: file_changes.Writer) {
  player.work_beside(() => {
    write_stand_ins(frame, blanks => file.add(blanks))
    for piece in frame.text { file.add(piece) }
  })
}

// To standard output. `write` adds to the same buffer as Stdout.write does.
fn print(frame: Played, edit player: Player, write: fn([u8]) fails io.Error) {
  if frame.text.sum(piece => piece.size) < long_text { return send(frame, write) }
  write_stand_ins(frame, write)
  player.work_beside(() => {
    for piece in frame.text { Stdout.write(piece) }
    if Stdout.flush() is :failed(reason) { fail io.Error { path: "standard output", reason } }
  })
}

// To anything, such as a pipe, a device or a link.
fn send(frame: Played, write: fn([u8]) fails io.Error) {
  write_stand_ins(frame, write)
  write(frame.text.flatten())
}

// An empty frame stands in for each that was lost before this one.
fn write_stand_ins(frame: Played, write: fn([u8]) fails io.Error) {
  for done in 0..frame.skipped by stand_ins_at_once {
    write(List.filled(min(frame.skipped - done, stand_ins_at_once), '\n'))
  }
}
