// Reads a map from a file. A large one is read in pieces on all cores, and is never held whole.
part proofs/pieces

import cores
import file_details
import io
import system { FileTime }
import tasks
import ./batches { Batch }
import ./common_lines { Window }
import ./label_map { Builder, LabelMap }
import ./map_file { BadLine }
import ./map_format { has_good_lines, is_complete, is_valid, rules_in }

// Each piece is read with the start of the next, to finish its last line.
const piece_size = 1 << 17
const overlap = 4096

// A file that changes during each of this many reads is refused.
const max_reads = 4

pub fn read(path: Path) -> LabelMap fails io.Error | BadLine {
  // The map is from one read of that file.
  claim never uses files except [files.read]
  claim if succeeds {
    any read_once(file) returned map { file.name == path.display() and map.rules == result.rules }
  }

  claim if fails BadLine(_) { read_once failed BadLine(_) }

  file = io.open(path)
  if file.stat().kind is not :file { return read_once(file) }  // A pipe can only be read once.

  // Stet's own checks won't do. They miss a file whose time is put back, and io.read takes one that
  // has grown to have been appended to.
  for _ in 0..max_reads {
    before = version_of(file)
    wait_for_writer(path)
    map = read_once(file) catch e {
      if version_of(file) == before { fail e }
      continue
    }

    if version_of(file) == before { return map }
  }

  fail file.error(:changed)
}

// A long write sets the file's times as it begins, so a read that fell within it would see no
// change. The wait is short, since a program may keep a finished map open. It's skipped where the
// system can't tell.
fn wait_for_writer(path: Path) {
  deadline = Clock.monotonic() + 100ms
  while Clock.monotonic() < deadline {
    has_writer = io.is_open_for_writing(file_details.resolve_link(path)) catch _ { none }
    if has_writer != true or tasks.sleep(1ms) is not :woke { return }
  }
}

// A writer can put `modified` back, as `cp -p` does, but not `changed`.
data Version { size: Int, modified: FileTime, changed: FileTime }

fn version_of(file: io.File) -> Version {
  found = file_details.metadata_of(file)
  Version { size: found.size, modified: found.modified, changed: found.changed }
}

fn read_once(file: io.File) -> LabelMap fails io.Error | BadLine {
  // The map has just the rules that were in the file. If the pieces gave it, that's so as long as
  // nothing changed the file meanwhile.
  claim never uses files except [files.read]
  claim if succeeds {
    (any io.File.read_all(from, _) returned text {
      from.name == file.name and is_map_of(result, text)
    })
      or (any read_pieces(from) returned found {
        from.name == file.name and found is some(map) and map.rules == result.rules
      })
        and every contents: List<u8> {
          if io.holds(file.name, contents) { is_map_of(result, contents) }
        }
  }

  // A valid file is never called bad.
  claim if fails BadLine(_) {
    any io.File.read_all(from, _) returned text { from.name == file.name and not is_valid(text) }
  }

  stat = file.stat()
  if stat.kind is not :file or stat.size <= piece_size { return map_file.parse(file.read_all()) }

  // Whatever stopped the pieces, reading the file whole gets past it, or says what's wrong.
  found: LabelMap? = read_pieces(file) catch _ { none }
  found else LabelMap.from_sorted(map_file.plain_parse(file.read_all()))
}

spec fn is_map_of(map: LabelMap, file: [u8]) -> Bool {
  is_valid(file) and is_permutation(map.rules, rules_in(file))
}

// Batches are made once and used again. If each piece had a new one, it would be freed on another
// core than the one that made it, and every core's heap would grow by megabytes.
type SpareBatches { batches: List<Batch> }

locked port Spares = SpareBatches { take_one, give_back }

// A batch has room for a piece of lines that are this long on average, and grows if it needs more.
const short_line = 12
const spare_count = 12

fn SpareBatches.new() -> SpareBatches {
  batches = List.filled_by(spare_count, _ => Batch.with_room(piece_size / short_line))
  SpareBatches { batches }
}

fn SpareBatches.take_one(edit self) -> Batch { @batches.pop() else Batch() }

fn SpareBatches.give_back(edit self, take batch: Batch) { @batches.push(batch) }

// Returns none if the file is incomplete, or a label is mapped twice.
fn read_pieces(file: io.File) -> LabelMap? {
  // The file is used as it's written, or refused, if nothing changes it meanwhile.
  claim never uses files except [files.read]
  claim every contents: List<u8> {
    if succeeds and io.holds(file.name, contents) {
      if result is some(map) { is_map_of(map, contents) } else { not is_valid(contents) }
    }
  }

  size = file.size()
  if size == 0 or file.read_exact(size - 1, 1) != "\n".bytes { return none }
  builder = with Spares = SpareBatches() { add_pieces(file, piece_starts(size)) }
  prove every contents: List<u8> {
    if io.holds(file.name, contents) {
      is_complete(contents)
        and has_good_lines(contents)
        and is_permutation(builder.rules, rules_in(contents))
    }
  } by {
    pieces_have_every_line(contents)
  }

  builder.finish()
}

fn add_pieces(file: io.File, starts: [Int]) -> Builder {
  // Each piece is read and added once. A proof can only follow a fold that adds in order.
  claim never uses files except [files.read]
  claim every contents: List<u8> {
    if succeeds
        and io.holds(file.name, contents)
        and (every start in starts { start < contents.size }) {
      (every start in starts { has_good_lines(piece_at(contents, start)) })
        and is_permutation(
          result.rules,
          starts.flat_map(start => rules_in(piece_at(contents, start))),
        )
    }
  }

  cores.fold(
    starts,
    :in_order,
    Builder(),
    start => read_piece(file, start),
    (edit builder, take batch) => {
      builder.add_batch(batch)
      Spares.give_back(batch)
    },
  )
}

fn piece_starts(file_size: Int) -> List<Int> {
  claim result == starts_up_to(file_size.ceil_div(piece_size))

  List.filled_by(file_size.ceil_div(piece_size), number => number * piece_size)
}

type LineTooLong {}

fn read_piece(file: io.File, start: Int) -> Batch {
  // The batch has just the rules of the piece's lines, if nothing changes the file meanwhile.
  claim never uses files except [files.read]
  claim every contents: List<u8> {
    if succeeds and io.holds(file.name, contents) and start < contents.size {
      has_good_lines(piece_at(contents, start))
        and is_permutation(result.all_rules(), rules_in(piece_at(contents, start)))
    }
  }

  var buffer = [u8(0); piece_size + overlap], window = Window(), batch = Spares.take_one()
  batch.clear()
  size = file.read_at(start, edit buffer)
  lines = own_lines(buffer[..size], piece_size, is_first: start == 0, is_last: size < buffer.size)
  prove every contents: List<u8> {
    if io.holds(file.name, contents) and start < contents.size {
      lines is none or lines == piece_at(contents, start)
    }
  } by {
    own_lines_are_piece(contents, start, buffer[..size])
  }

  map_file.parse_lines(lines else fail LineTooLong {}, edit window, edit batch)
  batch
}

// A piece has the lines that follow the LFs in its first `own_size` bytes, and the first piece has
// the first line too. `is_last` says that the text reaches the end of the file. Returns none if
// the piece's last line doesn't end in the text.
fn own_lines(text: [u8], own_size: Size, is_first: Bool, is_last: Bool) -> [u8]? {
  own_end = min(own_size, text.size)
  end = own_end + text[own_end..].find_or_end('\n')
  if end == text.size and not is_last { return none }

  start = if is_first { 0 } else { text.find_or_end('\n') + 1 }
  to = min(end + 1, text.size)
  text[min(start, to)..to]
}
