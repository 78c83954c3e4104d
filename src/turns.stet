// Replaces a file all at once, taking turns with other commands. The new bytes go in a draft, which
// is a hidden file beside it. A file has one draft at a time, so whoever has that has the turn,
// until it's renamed into place or removed.
//
// These are the steps of io.update. But when that fails it doesn't say whether it had renamed the
// draft, and a look at the file can't tell, since the next command may have replaced it already.
import backoff
import file_details
import io
import system { FsError, OpenFile }
import tasks
import unix { FileInfo }

// `unsynced` means that readers get the new file, but a power cut may bring back the old one.
pub type Saved = synced | unsynced

// The file no longer has the bytes that were expected.
pub type Overtaken {}

// Replaces whatever is there. If this fails, it hasn't changed the file.
pub fn replace(path: Path, file: [u8]) -> Saved fails io.Error {
  claim never uses files except [files.read, publish_in_turn, Turn.write_draft]
  claim before OpenFile.write_at(_, at, bytes) { at == 0 and bytes == file }
  claim before Disk.publish(_, _, _) { is_draft_synced() }
  claim if succeeds { Turn.publish returned _ }
  claim if fails { Disk.publish never returned :done }

  publish_in_turn(path, turn => turn.write_draft(file))
}

// The same for bytes that were made from the `expected` ones, and so mustn't replace any others.
pub fn replace_if_unchanged(path: Path, expected: [u8], file: [u8]) -> Saved
    fails io.Error | Overtaken {
  claim never uses files except [files.read, publish_in_turn, Turn.write_draft]
  claim before OpenFile.write_at(_, at, bytes) { at == 0 and bytes == file }
  claim before Disk.publish(_, _, _) {
    is_draft_synced() and last io.File.read_exact(_, _, _) returned seen and seen == expected
  }

  claim if succeeds { Turn.publish returned _ }
  claim if fails { Disk.publish never returned :done }

  publish_in_turn(path, turn => {
    if not turn.finds(expected) { fail Overtaken {} }
    turn.write_draft(file)

    // Other programs don't wait for a turn, so look again as late as possible.
    if not turn.finds(expected) { fail Overtaken {} }
  })
}

spec fn is_draft_synced() -> Bool {
  OpenFile.write_at returned _ and last Disk.sync_yielding returned :done
}

type Turn {
  path: Path,        // As the caller gave it, which is how errors name it.
  target: Path,      // Where any link at `path` led when the turn began.
  folder: OpenFile,  // The one that holds `target`.
  draft: OpenFile,
}

// Waits for a turn, has `prepare` write the draft, and renames that into place.
fn publish_in_turn<E>(path: Path, prepare: fn(Turn) fails E) -> Saved {
  // Nothing is written but a draft that was made in turn.
  claim never uses files except [
    files.read,
    error_from_trial_save,
    Disk.open_to_change,
    Disk.draft_in_turn,
    OpenFile.write_at,
    Disk.sync_yielding,
    Disk.publish,
    Disk.unlink,
    Disk.close,
  ]

  turn = wait_for_turn(path) catch FsError(reason) {
    fail if reason is :denied { error_from_trial_save(path) } else { io.error(path, reason) }
  }

  {
    prepare(turn)
    turn.publish()
  } catch e {
    turn.end(is_renamed: false)
    fail e
  }

  saved = turn.sync_folder()
  turn.end(is_renamed: true)
  saved
}

// Only Stet's own save says why a draft is denied. So this starts one for the sake of its error,
// and gives it up before anything is written.
fn error_from_trial_save(path: Path) -> io.Error {
  claim never uses files except [io.save_with]
  claim io.save_with never returned _

  denied = io.error(path, :denied)
  io.save_with(path, _ => fail denied) catch e { return e }
  denied
}

fn wait_for_turn(path: Path) -> Turn {
  start = Clock.monotonic()
  var tries = 0, has_said = false
  loop {
    if try_for_turn(path) is some(turn) { return turn }
    if not has_said and Clock.monotonic() - start >= 10s {
      Log.line("waiting for the lock on {path}: end the run that has it")
      has_said = true
    }

    tries += 1
    if tasks.sleep(backoff.delay_after(tries, 1ms, 16ms)) is not :woke { fail FsError.canceled }
  }
}

// This removes a draft that a killed command left.
fn try_for_turn(path: Path) -> Turn? {
  target = file_details.resolve_link(path) catch e { fail e.reason }

  // "new/" can only be a folder, but `name` drops the slash, and that would make the file "new".
  if target.display().ends_with("/") { fail FsError.invalid }
  name = target.name() else fail FsError.invalid
  folder = match Disk.open_to_change(:path(target)) {
    :ok(opened) => opened
    :failed(reason) => fail reason
  }

  match Disk.draft_in_turn(folder, name.bytes, :writable, mode: 0o666) {
    :ok(draft) => Turn { path, target, folder, draft }
    :failed(:busy) => none
    :failed(reason) => fail reason
  }
}

fn Turn.write_draft(self, file: [u8]) fails io.Error {
  {
    @draft.write_at(0, file)
    sync(@draft)
  } catch reason {
    fail io.error(@path, reason)
  }
}

fn Turn.sync_folder(self) -> Saved {
  sync(@folder) catch reason {
    // Those two mean that this folder can never be synced, as on some disks.
    if reason is not :invalid | :unsupported { return :unsynced }
  }

  :synced
}

fn sync(opened: OpenFile) fails FsError {
  match Disk.sync_yielding(opened, whole: true) {
    :done => {}
    :failed(reason) => fail reason
    else => fail FsError.other
  }
}

// Whether `path` still leads to the file that's to be replaced, and that has the expected bytes.
fn Turn.finds(self, expected: [u8]) -> Bool fails io.Error {
  found = io.open(@path) catch io.Error { reason: :missing, .. } { return false }
  @is_for(found)
    and found.size() == expected.size
    and found.read_exact(0, expected.size) == expected
}

fn Turn.is_for(self, file: io.File) -> Bool {
  match FileInfo.stat(:in_parent(@folder.id(), @target), false) {
    :ok(found) => found.is_same_file(file_details.metadata_of(file))
    :failed(:missing) => false
    :failed(reason) => fail io.error(@path, reason)
  }
}

fn Turn.publish(self) {
  before = io.stat(@target)
  outcome = Disk.publish(@draft, even_if_canceled: true, stays_open: true)
  if outcome is :done { return }
  if outcome is :failed(reason) and reason is not :other { fail io.error(@path, reason) }

  // The rename may have been made all the same. If it wasn't, the draft is open and keeps other
  // commands out, so the file is as it was.
  is_renamed = (io.stat(@target) != before) catch _ { false }
  if not is_renamed { fail io.error(@path, :other) }
}

// Dropping a draft doesn't remove it. A failure here changes nothing: what was saved has been
// synced, and the next command removes a draft that's left.
fn Turn.end(self, is_renamed: Bool) {
  if not is_renamed { _ = Disk.unlink(@draft) }
  _ = Disk.close(@draft)
  _ = Disk.close(@folder)
}
