// Table files on the disk.
import io
import ./page_table { PageTable }
import ./table_file { BadTable, magic }
import ./table_format { is_file_of }
import ./turns { Overtaken, Saved }

pub fn read(path: Path) -> PageTable fails io.Error | BadTable {
  claim never uses files except [files.read]
  claim if succeeds {
    any io.read(from, _) returned file { from == path and is_file_of(file, result) }
  }

  file = io.read(path, table_file.max_size) catch io.Error { reason: :too_large, .. } {
    fail BadTable.too_long
  }

  table_file.decode(file)
}

// Something is at the path that mustn't be replaced.
pub table InTheWay | message: Str {
  not_a_file       | "not replaced: it isn't an ordinary file"
  not_a_table      | "not replaced: it isn't a table file"
}

// Saves a compiled table, in place of any that's there. If this fails, it hasn't changed the file.
pub fn save(path: Path, file: [u8]) -> Saved fails io.Error | InTheWay {
  // After a look at what's there, it puts these bytes in place, or else writes again what it finds.
  claim never uses files except [files.read, turns.replace, write_again]
  claim before turns.replace(to, bytes) { to == path and bytes == file and was_replaceable(path) }
  claim before write_again(to) { to == path and turns.replace returned :unsynced }

  // It succeeds exactly if the file was replaced.
  claim succeeds == (turns.replace returned _)
  claim if succeeds and result is :synced {
    turns.replace returned :synced or write_again returned :synced
  }

  check_replaceable(path)
  match turns.replace(path, file) {
    :synced => :synced
    :unsynced => write_again(path)
  }
}

// The same for a table that was made from the `expected` one, as a reroute's is. It replaces no
// other, so it can't undo another command's work.
pub fn save_if_unchanged(path: Path, expected: [u8], file: [u8]) -> Saved
    fails io.Error | InTheWay | Overtaken {
  claim never uses files except [files.read, turns.replace_if_unchanged]
  claim before turns.replace_if_unchanged(to, replaced, bytes) {
    to == path
      and was_replaceable(path)
      and ((replaced == expected and bytes == file) or replaced == bytes)
  }

  // Once the file has been replaced, it's too late to refuse or to start again.
  claim if succeeds {
    any turns.replace_if_unchanged(_, _, bytes) returned _ { bytes == file }
  }

  claim if fails { turns.replace_if_unchanged never returned _ }
  claim if succeeds and result is :synced { turns.replace_if_unchanged returned :synced }

  check_replaceable(path)
  match turns.replace_if_unchanged(path, expected, file) {
    :synced => :synced
    :unsynced => write_again(path)
  }
}

// A second sync can't be trusted to save what the first one lost, so this writes the table again.
// That's the table that's there now, as another command may have built on this one's.
fn write_again(path: Path) -> Saved {
  claim never uses files except [files.read, turns.replace_if_unchanged]
  claim before turns.replace_if_unchanged(to, replaced, bytes) { to == path and replaced == bytes }
  claim if result is :synced { turns.replace_if_unchanged returned :synced }

  loop {
    now = io.read(path, table_file.max_size) catch _ { return :unsynced }

    // A file that isn't a table was put here by some other program, and mustn't be replaced.
    if not now.starts_with(magic) { return :unsynced }
    return turns.replace_if_unchanged(path, now, now) catch e {
      match e {
        Overtaken(_) => continue
        io.Error(_) => :unsynced
      }
    }
  }
}

fn check_replaceable(path: Path) fails io.Error | InTheWay {
  is_taken = io.stat_no_follow(path) is not none  // Even by a link that leads nowhere.
  found = io.stat(path)
  if is_taken or found is not none {
    if found?.kind != :file { fail InTheWay.not_a_file }
    if not is_empty_or_table(path) { fail InTheWay.not_a_table }
  }
}

spec fn was_replaceable(path: Path) -> Bool {
  io.stat_no_follow(path) returned none or is_empty_or_table(path) returned true
}

fn is_empty_or_table(path: Path) -> Bool {
  var start = [u8(0); 8]
  size = io.open(path).read_at(0, edit start)
  size == 0 or start[..size] == magic.bytes
}
