// Reads a map from a file that another program may be changing.
import file_details
import io
import system { FileTime }
import tasks
import ./label_map { LabelMap }
import ./map_file { BadLine }
import ./map_format { is_valid, rules_in }
import ./map_pieces { piece_size }

// A file that changes during each of this many reads is refused.
const max_reads = 4

// Reads the file again if it changed meanwhile, so that two maps aren't mixed.
pub fn read(path: Path) -> LabelMap fails io.Error | BadLine {
  // The map is from one read of that file.
  claim never uses files except [files.read]
  claim if succeeds {
    any read_once(file) returned map { file.name == path.display() and map.rules == result.rules }
  }

  claim if fails BadLine(_) { read_once failed BadLine(_) }

  file = io.open(path)
  if file.stat().kind is not :file { return read_once(file) }  // A pipe can only be read once.

  // Stet's own checks won't do. They miss a file whose time is put back, and io.read takes one that
  // has grown to have been appended to.
  for _ in 0..max_reads {
    before = version_of(file)
    wait_for_writer(path)
    map = read_once(file) catch e {
      if version_of(file) == before { fail e }
      continue
    }

    if version_of(file) == before { return map }
  }

  fail file.error(:changed)
}

// A long write sets the file's times as it begins, so a read that fell within it would see no
// change. The wait is short, since a program may keep a finished map open. It's skipped where the
// system can't tell.
fn wait_for_writer(path: Path) {
  deadline = Clock.monotonic() + 100ms
  while Clock.monotonic() < deadline {
    has_writer = io.is_open_for_writing(file_details.resolve_link(path)) catch _ { none }
    if has_writer != true or tasks.sleep(1ms) is not :woke { return }
  }
}

// A writer can put `modified` back, as `cp -p` does, but not `changed`.
data Version { size: Int, modified: FileTime, changed: FileTime }

fn version_of(file: io.File) -> Version {
  found = file_details.metadata_of(file)
  Version { size: found.size, modified: found.modified, changed: found.changed }
}

// Reads a small file or a pipe whole, and a large file in pieces.
fn read_once(file: io.File) -> LabelMap fails io.Error | BadLine {
  // The map has just the rules that were in the file. If the pieces gave it, that's so as long as
  // nothing changed the file meanwhile.
  claim never uses files except [files.read]
  claim if succeeds {
    (any io.File.read_all(from, _) returned text {
      from.name == file.name and is_map_of(result, text)
    })
      or (any map_pieces.read(from) returned map {
        from.name == file.name and map.rules == result.rules
      })
        and every contents: List<u8> {
          if io.holds(file.name, contents) { is_map_of(result, contents) }
        }
  }

  // A valid file is never called bad.
  claim if fails BadLine(_) {
    any io.File.read_all(from, _) returned text { from.name == file.name and not is_valid(text) }
  }

  stat = file.stat()
  if stat.kind is not :file or stat.size <= piece_size { return map_file.parse(file.read_all()) }
  map_pieces.read(file) catch _ { LabelMap.from_sorted(map_file.plain_parse(file.read_all())) }
}

spec fn is_map_of(map: LabelMap, file: [u8]) -> Bool {
  is_valid(file) and is_permutation(map.rules, rules_in(file))
}
