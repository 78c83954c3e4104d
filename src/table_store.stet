// Table files on the disk.
import io
import ./page_table { PageTable }
import ./table_file { BadTable, magic }
import ./table_format { is_file_of }
import ./turns { Saved, replace_whole }

pub fn read(path: Path) -> PageTable fails io.Error | BadTable {
  claim never uses files except [files.read]
  claim if succeeds {
    any io.read(from, _) returned file { from == path and is_file_of(file, result) }
  }

  file = io.read(path, table_file.max_size) catch io.Error { reason: :too_large, .. } {
    fail BadTable.too_long
  }

  table_file.decode(file)
}

// Something is at the path that mustn't be replaced.
pub table InTheWay | reason: Str {
  not_a_file       | "it isn't an ordinary file"
  not_a_table      | "it isn't a table file"
}

// Replaces the file all at once. If this fails, it hasn't changed the file. A table that was made
// from the old one gives that one's bytes as `expected`, so that it can't undo another command's
// work.
pub fn save(path: Path, file: [u8], expected: [u8]?) -> Saved fails io.Error | InTheWay {
  // Nothing is written in place, or before a look at what's there.
  claim never uses files except [files.read, replace_whole]
  claim before replace_whole(to, _, _) {
    to == path and (io.stat_no_follow(path) returned none or is_empty_or_table(path) returned true)
  }

  // It puts these bytes in place of any that are expected, or else writes again what's there.
  claim before replace_whole(_, bytes, replaced) {
    (bytes == file and replaced == expected) or replaced == bytes
  }

  claim if succeeds and result is :synced { replace_whole returned :synced }
  claim if succeeds and result is not :overtaken {
    any replace_whole(_, bytes, _) returned outcome { bytes == file and outcome is not :overtaken }
  }

  // Once the file has been replaced, it's too late to refuse or to start again.
  claim if fails or result is :overtaken { replace_whole never returned :synced | :unsynced }

  is_taken = io.stat_no_follow(path) is not none  // Even by a link that leads nowhere.
  found = io.stat(path)
  if is_taken or found is not none {
    if found?.kind != :file { fail InTheWay.not_a_file }
    if not is_empty_or_table(path) { fail InTheWay.not_a_table }
  }

  saved = replace_whole(path, file, expected)
  if saved is not :unsynced { return saved }
  is_synced = write_again(path) catch _ { false }
  if is_synced { :synced } else { :unsynced }
}

// A second sync can't be trusted to save what the first one lost, so this writes the table again.
// That's the table that's there now, as another command may have built on this one's.
fn write_again(path: Path) -> Bool {
  loop {
    now = io.read(path, table_file.max_size)
    if not now.starts_with(magic) { return false }
    saved = replace_whole(path, now, now[..])
    if saved is not :overtaken { return saved is :synced }
  }
}

fn is_empty_or_table(path: Path) -> Bool {
  var start = [u8(0); 8]
  size = io.open(path).read_at(0, edit start)
  size == 0 or start[..size] == magic.bytes
}
