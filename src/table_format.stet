// What a table file means, as README.md gives it. It never runs: the writer and the reader are
// proved against it, so it has its own numbers.
import crc
import ./actions { Action, Label, Operation, Port }
import ./page_table { PageTable }

pub spec fn is_file_of(file: [u8], compiled: PageTable) -> Bool {
  file.size == 8208 + 4 * compiled.actions.size + 4
    and has_header(file, compiled)
    and has_top(file, compiled, 4096)
    and has_actions(file, compiled.actions)
    and file.le32(file.size - 4) == crc.crc32_of(0, file[..file.size - 4])
}

pub spec fn has_header(file: [u8], compiled: PageTable) -> Bool {
  file.starts_with("LBLTABLE")
    and file.le32(8) == 1
    and file.le32(12) is some(page_count)
    and Int(page_count) * 256 == compiled.actions.size
}

// The file has the first `count` of the table's top entries.
pub spec fn has_top(file: [u8], compiled: PageTable, count: Int) -> Bool {
  every high in 0..min(count, 4096) {
    file.le16(16 + 2 * high) is some(page) and page == compiled.page_number(high)
  }
}

pub spec fn has_actions(file: [u8], actions: [Action]) -> Bool {
  every at in 0..actions.size { file.le32(8208 + 4 * at) == actions[at].bits }
}

// What a router does with a label, going by the file's bytes alone.
pub spec fn operation_in(file: [u8], label: Label) -> Operation? {
  page = try file.le16(16 + 2 * (Int(label) / 256))
  bits = try file.le32(8208 + 1024 * Int(page) + 4 * (Int(label) % 256))
  (kind, operand) = (bits % 4, bits / 4)
  if kind == 0 and operand == 0 { return :drop }
  if kind == 1 and operand == 0 { return :pop }
  if kind == 2 and operand < 1 << 20 { return :swap(operand) }
  if kind == 3 { :forward(operand) } else { none }
}

// To a router, each label that forwarded to `from` forwards to `to`, and no other has changed.
pub spec fn is_rerouted(before: [u8], after: [u8], from: Port, to: Port) -> Bool {
  every label: Label {
    if operation_in(before, label) == :forward(from) {
      operation_in(after, label) == :forward(to)
    } else {
      operation_in(after, label) == operation_in(before, label)
    }
  }
}

pub proof fn router_agrees(file: [u8], compiled: PageTable, label: Label) {
  require is_file_of(file, compiled)
  claim compiled.lookup(label) is some(action) and operation_in(file, label) == action.operation()
}

pub proof fn table_fixes_file(compiled: PageTable, a: [u8], b: [u8]) {
  require is_file_of(a, compiled), is_file_of(b, compiled)
  claim a == b

  prove every at in 16..8208 { a[at] == b[at] }
  prove every at in 8208..a.size - 4 { a[at] == b[at] }
}
