// Replaces a file all at once, taking turns with other commands. The new bytes go in a draft, which
// is a hidden file beside it. A file has one draft at a time, so whoever has that has the turn,
// until it's renamed into place or removed.
//
// These are the steps of io.update. But when that fails it doesn't say whether it had renamed the
// draft, and a look at the file can't tell, since the next command may have replaced it already.
import backoff
import file_details
import io
import system { FsError, OpenFile }
import tasks
import unix { FileInfo }

// `unsynced` means that readers get the new file, but a power cut may bring back the old one.
// `overtaken` means that nothing was done, since the file didn't have the bytes that were expected.
pub type Saved = synced | unsynced | overtaken

// If this fails, it hasn't changed the file.
pub fn replace_whole(path: Path, file: [u8], expected: [u8]?) -> Saved fails io.Error {
  // Nothing is written but these bytes, to a draft that was made in turn.
  claim never uses files except [
    files.read,
    explained,
    Disk.open_to_change,
    Disk.draft_in_turn,
    OpenFile.write_at,
    Disk.sync_yielding,
    Disk.publish,
    Disk.unlink,
    Disk.close,
  ]

  claim before OpenFile.write_at(_, at, bytes) { at == 0 and bytes == file }

  // It's renamed only once it's whole and synced, and any bytes that are expected were just seen.
  claim before Disk.publish(_, _, _) {
    OpenFile.write_at returned _
      and last Disk.sync_yielding returned :done
      and (expected is none
        or (last io.File.read_exact(_, _, _) returned seen and seen == expected))
  }

  // The result says whether it was renamed.
  claim if fails or result is :overtaken { Disk.publish never returned :done }
  claim if succeeds and result is not :overtaken { Turn.publish returned _ }
  claim if succeeds and result is :overtaken { expected is not none }

  turn = wait_for_turn(path) catch FsError(reason) { fail explained(path, reason) }
  saved = turn.replace(path, file, expected) catch e {
    turn.end(is_renamed: false)
    match e {
      io.Error(error) => fail error
      FsError(reason) => fail io.error(path, reason)
    }
  }

  turn.end(is_renamed: saved is not :overtaken)
  saved
}

// Stet's own save says why a draft is denied, so this asks one that gives up before it writes.
fn explained(path: Path, reason: FsError) -> io.Error {
  claim never uses files except [io.save_with]
  claim io.save_with never returned _

  if reason is :denied {
    io.save_with(path, _ => fail io.error(path, reason)) catch e { return e }
  }

  io.error(path, reason)
}

// `target` is the path that any link leads to, and `folder` holds it.
type Turn { target: Path, folder: OpenFile, draft: OpenFile }

fn wait_for_turn(path: Path) -> Turn {
  start = Clock.monotonic()
  var tries = 0, has_said = false
  loop {
    if try_for_turn(path) is some(turn) { return turn }
    if not has_said and Clock.monotonic() - start >= 10s {
      Log.line("waiting for the lock on {path}: end the run that has it")
      has_said = true
    }

    tries += 1
    if tasks.sleep(backoff.delay_after(tries, 1ms, 16ms)) is not :woke { fail FsError.canceled }
  }
}

// This removes a draft that a killed command left.
fn try_for_turn(path: Path) -> Turn? {
  target = file_details.resolve_link(path) catch e { fail e.reason }
  if target.display().ends_with("/") { fail FsError.invalid }
  name = target.name() else fail FsError.invalid
  folder = match Disk.open_to_change(:path(target)) {
    :ok(opened) => opened
    :failed(reason) => fail reason
  }

  match Disk.draft_in_turn(folder, name.bytes, :writable, mode: 0o666) {
    :ok(draft) => Turn { target, folder, draft }
    :failed(:busy) => none
    :failed(reason) => fail reason
  }
}

fn Turn.replace(self, path: Path, file: [u8], expected: [u8]?) -> Saved {
  if not @finds(path, expected) { return :overtaken }
  @draft.write_at(0, file)
  sync(@draft)

  // Other programs don't wait for a turn, so look again as late as possible.
  if not @finds(path, expected) { return :overtaken }
  @publish()
  sync(@folder) catch reason {
    // Those two mean that this folder can never be synced, as on some disks.
    if reason is not :invalid | :unsupported { return :unsynced }
  }

  :synced
}

fn sync(opened: OpenFile) fails FsError {
  match Disk.sync_yielding(opened, whole: true) {
    :done => {}
    :failed(reason) => fail reason
    else => fail FsError.other
  }
}

// Whether `path` has any bytes that are expected, and still leads to the file that's to be
// replaced.
fn Turn.finds(self, path: Path, expected: [u8]?) -> Bool {
  bytes = expected else return true
  found = io.open(path) catch io.Error { reason: :missing, .. } { return false }
  @is_for(found) and found.size() == bytes.size and found.read_exact(0, bytes.size) == bytes
}

fn Turn.is_for(self, file: io.File) -> Bool {
  match FileInfo.stat(:in_parent(@folder.id(), @target), false) {
    :ok(found) => found.is_same_file(file_details.metadata_of(file))
    :failed(:missing) => false
    :failed(reason) => fail reason
  }
}

fn Turn.publish(self) {
  before = io.stat(@target)
  outcome = Disk.publish(@draft, even_if_canceled: true, stays_open: true)
  if outcome is :done { return }
  if outcome is :failed(reason) and reason is not :other { fail reason }

  // The rename may have been made all the same. If it wasn't, the draft is open and keeps other
  // commands out, so the file is as it was.
  is_renamed = (io.stat(@target) != before) catch _ { false }
  if not is_renamed { fail FsError.other }
}

// Dropping a draft doesn't remove it. A failure here changes nothing: what was saved has been
// synced, and the next command removes a draft that's left.
fn Turn.end(self, is_renamed: Bool) {
  if not is_renamed { _ = Disk.unlink(@draft) }
  _ = Disk.close(@draft)
  _ = Disk.close(@folder)
}
