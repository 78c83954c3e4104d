// Table files on the disk.
import file_changes { Snapshot }
import io
import ./page_table { PageTable }
import ./table_file { BadTable, magic }
import ./table_format { is_file_of }

pub fn read(path: Path) -> PageTable fails io.Error | BadTable {
  claim never uses files except [files.read]
  claim if succeeds {
    any io.read(from, _) returned file { from == path and is_file_of(file, result) }
  }

  file = io.read(path, table_file.max_size) catch io.Error { reason: :too_large, .. } {
    fail BadTable.too_long
  }

  table_file.decode(file)
}

// Something is at the path that mustn't be replaced.
pub table InTheWay | reason: Str {
  not_a_file       | "it isn't an ordinary file"
  not_a_table      | "it isn't a table file"
}

// `unsynced` means that readers get the new file, but a power cut may bring back the old one.
// `overtaken` means that another command has replaced the file whose bytes were expected.
pub type Saved = synced | unsynced | overtaken

// Replaces the file all at once. If this fails, the file is as it was. A table that was made from
// the old one gives that one's bytes as `expected`, so that it can't undo another command's work.
pub fn save(path: Path, file: [u8], expected: [u8]?) -> Saved fails io.Error | InTheWay {
  // Nothing is written in place, or before a look at what's there.
  claim never uses files except [files.read, replace_whole]
  claim before replace_whole(to, bytes, _) {
    to == path
      and bytes == file
      and (io.stat_no_follow(path) returned none or is_empty_or_table(path) returned true)
  }

  claim if succeeds and result is :synced { replace_whole returned _ }

  // If bytes are expected, nothing is replaced but those or the new ones.
  claim before replace_whole(_, _, replaced) {
    expected is none or replaced == expected or replaced == file
  }

  is_taken = io.stat_no_follow(path) is not none  // Even by a link that leads nowhere.
  before = io.stat(path)
  if is_taken or before is not none {
    if before?.kind != :file { fail InTheWay.not_a_file }
    if not is_empty_or_table(path) { fail InTheWay.not_a_table }
  }

  replace_whole(path, file, expected) catch e {
    if e.reason is :changed and expected is not none { return :overtaken }

    // The last step is to sync the folder. If that's what failed, readers have the new file
    // already, so it's too late to refuse.
    is_in_place = (io.stat(path) != before and io.read(path, file.size) == file) catch _ { false }
    if not is_in_place {
      // Another command may have built on the new file since, and then a refusal would be false.
      if expected is not none and io.stat(path) != before { return :overtaken }
      fail e
    }

    replace_whole(path, file, file) catch _ { return :unsynced }
  }

  :synced
}

// Unlike this, io.save would overwrite a path such as /dev/fd/3 in place.
fn replace_whole(path: Path, file: [u8], expected: [u8]?) {
  claim never uses files except [io.update, Snapshot.replace_if_unchanged]
  claim if expected is not none { io.update never called }
  claim before Snapshot.replace_if_unchanged(snapshot, to, bytes, _) {
    snapshot.bytes == expected and to == path and bytes == file
  }

  if expected is some(bytes) {
    return Snapshot { bytes: copy bytes }.replace_if_unchanged(path, file)
  }

  // Unlike a save, an update waits its turn.
  io.update(path, _ => copy file)
}

fn is_empty_or_table(path: Path) -> Bool {
  var start = [u8(0); 8]
  size = io.open(path).read_at(0, edit start)
  size == 0 or start[..size] == magic.bytes
}
