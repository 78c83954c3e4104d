// Reads a large map file in pieces on all cores, so that it's never held whole.
part proofs/pieces

import cores
import io
import ./batches { Batch }
import ./common_lines { Window }
import ./label_map { Builder, LabelMap }
import ./map_file
import ./map_format { has_good_lines, is_complete, is_valid, rules_in }

// Each piece is read with the start of the next, to finish its last line.
pub const piece_size = 1 << 17
const overlap = 4096

// The file is incomplete, or maps a label twice. No one piece shows that.
type InvalidFile {}

// A piece's last line runs on past the overlap, though the file may be good.
pub type LineTooLong {}

// Any failure means that the caller has to read the file whole, to get the map or to say what's
// wrong, since the pieces keep no line numbers.
pub fn read(file: io.File) -> LabelMap {
  // The file is used as it's written, or refused, if nothing changes it meanwhile.
  claim never uses files except [files.read]
  claim every contents: List<u8> {
    if succeeds and io.holds(file.name, contents) {
      is_valid(contents) and is_permutation(result.rules, rules_in(contents))
    }
  }

  claim every contents: List<u8> {
    if fails InvalidFile(_) and io.holds(file.name, contents) { not is_valid(contents) }
  }

  size = file.size()
  if size == 0 or file.read_exact(size - 1, 1) != "\n".bytes { fail InvalidFile {} }
  builder = with Spares = SpareBatches() { add_pieces(file, piece_starts(size)) }
  prove every contents: List<u8> {
    if io.holds(file.name, contents) {
      is_complete(contents)
        and has_good_lines(contents)
        and is_permutation(builder.rules, rules_in(contents))
    }
  } by {
    pieces_have_every_line(contents)
  }

  builder.finish() else fail InvalidFile {}
}

fn add_pieces(file: io.File, starts: [Int]) -> Builder {
  // Each piece is read and added once. A proof can only follow a fold that adds in order.
  claim never uses files except [files.read]
  claim every contents: List<u8> {
    if succeeds
        and io.holds(file.name, contents)
        and (every start in starts { start < contents.size }) {
      (every start in starts { has_good_lines(piece_at(contents, start)) })
        and is_permutation(
          result.rules,
          starts.flat_map(start => rules_in(piece_at(contents, start))),
        )
    }
  }

  cores.fold(
    starts,
    :in_order,
    Builder(),
    start => parse_piece(file, start),
    (edit builder, take batch) => {
      builder.add_batch(batch)
      Spares.give_back(batch)
    },
  )
}

fn piece_starts(file_size: Int) -> List<Int> {
  claim result == starts_up_to(file_size.ceil_div(piece_size))

  List.filled_by(file_size.ceil_div(piece_size), number => number * piece_size)
}

fn parse_piece(file: io.File, start: Int) -> Batch {
  // The batch has just the rules of the piece's lines, if nothing changes the file meanwhile.
  claim never uses files except [files.read]
  claim every contents: List<u8> {
    if succeeds and io.holds(file.name, contents) and start < contents.size {
      has_good_lines(piece_at(contents, start))
        and is_permutation(result.all_rules(), rules_in(piece_at(contents, start)))
    }
  }

  var buffer = [u8(0); piece_size + overlap], window = Window(), batch = Spares.take_one()
  batch.clear()
  size = file.read_at(start, edit buffer)
  lines = own_lines(buffer[..size], piece_size, is_first: start == 0, is_last: size < buffer.size)
  prove every contents: List<u8> {
    if io.holds(file.name, contents) and start < contents.size {
      lines is none or lines == piece_at(contents, start)
    }
  } by {
    own_lines_are_piece(contents, start, buffer[..size])
  }

  map_file.parse_lines(lines else fail LineTooLong {}, edit window, edit batch)
  batch
}

// A piece has the lines that follow the LFs in its first `own_size` bytes, and the first piece has
// the first line too. `is_last` says that the text reaches the end of the file. Returns none if
// the piece's last line doesn't end in the text.
fn own_lines(text: [u8], own_size: Size, is_first: Bool, is_last: Bool) -> [u8]? {
  own_end = min(own_size, text.size)
  end = own_end + text[own_end..].find_or_end('\n')
  if end == text.size and not is_last { return none }

  start = if is_first { 0 } else { text.find_or_end('\n') + 1 }
  to = min(end + 1, text.size)
  text[min(start, to)..to]
}

// Batches are made once and used again. If each piece had a new one, it would be freed on another
// core than the one that made it, and every core's heap would grow by megabytes.
type SpareBatches { batches: List<Batch> }

locked port Spares = SpareBatches { take_one, give_back }

// A batch has room for a piece of lines that are this long on average, and grows if it needs more.
const short_line = 12
const spare_count = 12

fn SpareBatches.new() -> SpareBatches {
  batches = List.filled_by(spare_count, _ => Batch.with_room(piece_size / short_line))
  SpareBatches { batches }
}

fn SpareBatches.take_one(edit self) -> Batch { @batches.pop() else Batch() }

fn SpareBatches.give_back(edit self, take batch: Batch) { @batches.push(batch) }
