// A table as the bytes of a file, in the layout that README.md gives.
import crc
import ./actions { Action, page_size, top_size }
import ./label_map { LabelMap }
import ./page_table { BadPages, PageTable, have_same_answers, page_bytes, top_bytes }
import ./sorted_map { action_in }
import ./table_format { has_actions, has_header, has_top, is_file_of }

pub const magic = "LBLTABLE"
const version: u32 = 1

const version_at = 8
const page_count_at = 12
const top_at = 16
const pages_at = top_at + top_bytes
const checksum_bytes = 4

fn size_for(page_count: u32) -> Int { pages_at + Int(page_count) * page_bytes + checksum_bytes }

pub const max_size = size_for(u32(top_size))

pub fn encode(compiled: PageTable) -> List<u8> {
  claim is_file_of(result, compiled)
  claim never panics

  page_count = u32(compiled.page_count())
  var file = copy magic.bytes
  file.reserve(size_for(page_count))
  file.put_le32(version)
  file.put_le32(page_count)
  for high in 0..top_size {
    invariant file.size == top_at + 2 * high and has_header(file, compiled)
    invariant has_top(file, compiled, high)

    file.put_le16(u16(compiled.page_number(high)))
  }

  for at, action in compiled.actions {
    invariant file.size == pages_at + 4 * at and has_header(file, compiled)
    invariant has_top(file, compiled, top_size) and has_actions(file, compiled.actions[..at])

    file.put_le32(action.bits)
  }

  file.put_le32(crc.crc32(0, file))
  file
}

// The checksum that the file ends with.
pub fn checksum(file: [u8]) -> u32 {
  require file.size >= checksum_bytes

  file.load_le32(file.size - checksum_bytes)
}

pub type BadTable =
  | not_a_table
  | cut_header
  | too_long
  | wrong_version(u32)
  | wrong_page_count(u32)
  | wrong_size(size: Int, page_count: u32)
  | wrong_checksum
  | bad_action(number: Int, low: Int)
  | bad_pages(BadPages)

pub BadTable is Shown {
  fn text(self) -> Text {
    match self {
      :not_a_table => "it isn't a table file, since it doesn't begin with {magic}"
      :cut_header => "its length is wrong: it ends inside its header"
      :too_long => "its length is wrong: no table file has more than {max_size} bytes"
      :wrong_version(found) => "its version is {found}, and only version {version} can be read"
      :wrong_page_count(count) => "it says it has {count} pages, and a table has 1 to {top_size}"
      :wrong_size(size, count) =>
        "its length is {size} bytes, and its page count of {count} calls for {size_for(count)}"
      :wrong_checksum => "its checksum doesn't match its contents"
      :bad_action(number, low) => "action {low} of page {number} is impossible"
      :bad_pages(:no_page(entry, number)) =>
        "top entry {entry} names page {number}, which isn't there"
      :bad_pages(:out_of_order(entry, number)) =>
        "top entry {entry} uses page {number} out of order"
      :bad_pages(:unused(number)) => "page {number} is unused"
      :bad_pages(:repeated(number, earlier)) => "page {number} repeats page {earlier}"
    }
  }
}

// Refuses any file that `encode` wouldn't give for some map's table.
pub fn decode(file: [u8]) -> PageTable fails BadTable {
  // A file is used exactly as it was written, or refused.
  claim if succeeds { is_file_of(file, result) }
  claim every compiled: PageTable {
    if is_file_of(file, compiled) { succeeds }
  }

  claim never panics
  claim terminates

  if not file.starts_with(magic) { fail BadTable.not_a_table }
  if file.size < top_at { fail BadTable.cut_header }
  found_version = file.load_le32(version_at)
  if found_version != version { fail BadTable.wrong_version(found_version) }
  page_count = file.load_le32(page_count_at)
  if not (1 <= page_count <= top_size) { fail BadTable.wrong_page_count(page_count) }
  if file.size != size_for(page_count) { fail BadTable.wrong_size(file.size, page_count) }
  if checksum(file) != crc.crc32(0, file[..file.size - checksum_bytes]) {
    fail BadTable.wrong_checksum
  }

  page_numbers = List.filled_by(top_size, high => file.load_le16(top_at + 2 * high))
  pages = read_actions(file, Int(page_count) * page_size)
  page_table.from_pages(page_numbers, pages) catch e { fail BadTable.bad_pages(e) }
}

fn read_actions(file: [u8], count: Size) -> List<Action> fails BadTable {
  require pages_at + 4 * count <= file.size
  claim if succeeds { result.size == count and has_actions(file, result) }
  claim every written: List<Action> {
    if written.size == count and has_actions(file, written) { succeeds and result == written }
  }

  var actions = List<Action>()
  actions.reserve_exact(count)
  for at in 0..count {
    action = Action.from_bits(file.load_le32(pages_at + 4 * at))
      else fail BadTable.bad_action(at / page_size, at % page_size)
    actions.push(action)
  }

  actions
}

pub proof fn reads_back(compiled: PageTable) {
  claim decode(encode(compiled)) succeeds
  claim decode(encode(compiled)) == compiled
}

// A file that's accepted is just what `compile` writes for any map that has its answers.
pub proof fn is_as_compiled(file: [u8], map: LabelMap) {
  require decode(file) succeeds, have_same_answers(decode(file), page_table.compile(map))
  claim encode(page_table.compile(map)) == file

  page_table.answers_fix_table(decode(file), page_table.compile(map))
  table_format.table_fixes_file(decode(file), file, encode(page_table.compile(map)))
}

// Maps that give every label the same action give the same bytes.
pub proof fn answers_fix_bytes(a: LabelMap, b: LabelMap) {
  require every label in 0..1 << 20 { action_in(a.rules, label) == action_in(b.rules, label) }
  claim encode(page_table.compile(a)) == encode(page_table.compile(b))

  page_table.answers_fix_table(page_table.compile(a), page_table.compile(b))
}
