// Reads a map from a file. A large one is read in pieces on all cores, and is never held whole.
import cores
import io
import ./batches { Batch }
import ./common_lines { Window }
import ./label_map { Builder, LabelMap }
import ./map_file { BadLine }

// Each piece is read with the start of the next, to finish its last line.
const piece_size = 1 << 17
const overlap = 4096

pub fn read(path: Path) -> LabelMap fails io.Error | BadLine {
  if not is_large_file(path) { return map_file.parse(io.read(path)) }

  // Whatever stopped the pieces, reading the file whole gets past it, or says what's wrong.
  found: LabelMap? = read_pieces(path) catch _ { none }
  found else map_file.parse_slowly(io.read(path))
}

// This is false for a pipe, which can only be read once.
fn is_large_file(path: Path) -> Bool {
  stat = io.stat(path) catch _ { none }
  stat is some(found) and found.kind is :file and found.size > piece_size
}

// Batches are made once and used again. If each piece had a new one, it would be freed on another
// core than the one that made it, and every core's heap would grow by megabytes.
type SpareBatches { batches: List<Batch> }

locked port Spares = SpareBatches { take_one, give_back }

// A batch has room for a piece of lines that are this long on average, and grows if it needs more.
const short_line = 12
const spare_count = 12

fn SpareBatches.new() -> SpareBatches {
  batches = List.filled_by(spare_count, _ => Batch.with_room(piece_size / short_line))
  SpareBatches { batches }
}

fn SpareBatches.take_one(edit self) -> Batch { @batches.pop() else Batch() }

fn SpareBatches.give_back(edit self, take batch: Batch) {
  batch.clear()
  @batches.push(batch)
}

// Returns none if a label is mapped twice.
fn read_pieces(path: Path) -> LabelMap? {
  file = io.open(path)
  builder = file.fail_if_changed(() => {
    starts = List.filled_by(file.size().ceil_div(piece_size), number => number * piece_size)
    with Spares = SpareBatches() {
      cores.fold(
        starts,
        :any_order,
        Builder(),
        start => read_piece(file, start),
        (edit builder, take batch) => {
          builder.add_batch(batch)
          Spares.give_back(batch)
        },
      )
    }
  })

  builder.finish()
}

type LineTooLong {}

fn read_piece(file: io.File, start: Int) -> Batch {
  var buffer = [u8(0); piece_size + overlap], window = Window(), batch = Spares.take_one()
  size = file.read_at(start, edit buffer)
  lines = own_lines(buffer[..size], piece_size, is_first: start == 0, is_last: size < buffer.size)
  map_file.parse_lines(lines else fail LineTooLong {}, edit window, edit batch)
  batch
}

// A piece has the lines that follow the LFs in its first `own_size` bytes, and the first piece has
// the first line too. `is_last` says that the text reaches the end of the file. Returns none if
// the piece's last line doesn't end in the text.
fn own_lines(text: [u8], own_size: Size, is_first: Bool, is_last: Bool) -> [u8]? {
  own_end = min(own_size, text.size)
  end = own_end + text[own_end..].find_or_end('\n')
  if end == text.size and not is_last { return none }

  start = if is_first { 0 } else { text.find_or_end('\n') + 1 }
  to = min(end + 1, text.size)
  text[min(start, to)..to]
}
