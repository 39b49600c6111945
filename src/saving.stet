// Saves packed files, so that a plain `pack` and the runs that add to the same file take turns.
//
// A plain `pack` needs only `save_or_print`. Adding makes its own hidden files beside the target.
// They're what io.save_with is made of, but that can't read back what it has written, and replaces
// whatever has the name by the time it ends.
import file_changes
import file_details
import io
import system { OpenFile, Overwrite }
import tasks

// As io.save_or_print, but it waits for a version that's being put in place, where that would fail.
pub fn save_or_print<E>(target: Path?, fill: fn(fn([u8]) fails io.Error) fails E | io.Error) {
  var has_begun = false
  loop {
    return io.save_or_print(target, write => {
      has_begun = true
      fill(write)
    }) catch io.Error(failure) {
      if has_begun or failure.reason is not :busy { fail failure }
      pause()
      continue
    }
  }
}

// A scratch file is never put in place. The others take turns with every save of the name, and a
// first version can't replace anything.
type Purpose = scratch | first_version | next_version

// The folder has to stay open for as long as the file does.
type HiddenFile { folder: OpenFile, file: io.File }

// Calls `work` with a file that has no name, so that nothing is left of it even after a kill.
pub fn with_scratch<E>(target: Path, work: fn(io.File) fails E | io.Error) {
  hidden = HiddenFile(file_details.resolve_link(target), :scratch)
  if Disk.unlink(hidden.file.handle) is :failed(reason) { fail hidden.file.error(reason) }
  work(hidden.file)
}

// Saves what `fill` writes, unless the target is no longer as it was seen. None is for a target
// that was missing.
pub fn save_if_unchanged<E>(
  target: Path,
  seen: io.Stat?,
  fill: fn(fn([u8]) fails io.Error) fails E | io.Error,
) -> Bool {
  path = file_details.resolve_link(target)
  hidden = HiddenFile(path, if seen is none { :first_version } else { :next_version })
  is_saved = {
    write_to(hidden.file, fill)
    hidden.file.sync()
    io.stat(target) == seen and hidden.publish()
  } catch failure {
    hidden.discard()
    fail failure
  }

  if is_saved { io.sync_parent(path) } else { hidden.discard() }
  is_saved
}

pub fn write_to<E>(file: io.File, fill: fn(fn([u8]) fails io.Error) fails E | io.Error) {
  file_changes.write_from(file, 0, (edit writer) => fill(bytes => writer.add(bytes)))
}

fn pause() { _ = tasks.sleep(10ms) }

fn HiddenFile.new(path: Path, purpose: Purpose) -> HiddenFile {
  if path.display().ends_with("/") { fail io.error(path, :invalid) }
  name = path.name() else fail io.error(path, :invalid)
  folder = match Disk.open_to_change(:path(path)) {
    :ok(opened) => opened
    :failed(reason) => fail io.error(path, reason)
  }

  loop {
    handle = open_hidden(folder, name.bytes, purpose) catch reason {
      if reason is not :busy { fail io.error(path, reason) }
      pause()
      continue
    }

    return HiddenFile { folder, file: io.File.of(handle, path.display()) }
  }
}

// A save that begins beside a `Disk.draft` misses its turn, so even a scratch file takes one if it
// can. But it doesn't wait for a save, which may last as long as a recording.
fn open_hidden(folder: OpenFile, name: [u8], purpose: Purpose) -> OpenFile {
  overwrite: Overwrite = if purpose is :first_version { :nothing } else { :writable }
  match Disk.draft_in_turn(folder, name, overwrite, none) {
    :ok(handle) => handle
    :failed(:busy) if purpose is :scratch => match Disk.draft(folder, name, overwrite, none) {
      :ok(handle) => handle
      :failed(reason) => fail reason
    }
    :failed(reason) => fail reason
  }
}

// Returns false if it's a first version, and the name has been taken.
fn HiddenFile.publish(self) -> Bool {
  match Disk.publish(@file.handle, even_if_canceled: false, stays_open: true) {
    :done => true
    :failed(:exists) => false
    :failed(reason) => fail @file.error(reason)
    else => fail @file.error(:busy)
  }
}

// If this fails, the next save of the name removes it.
fn HiddenFile.discard(self) { _ = Disk.unlink(@file.handle) }
