// A table as the bytes of a file, in the layout that README.md gives.
import crc
import ./actions { top_size }
import ./page_table { PageTable, page_bytes, top_bytes }

pub const magic = "LBLTABLE"
const version: u32 = 1

const top_at = 16
const pages_at = top_at + top_bytes
const checksum_bytes = 4

fn size_for(page_count: Int) -> Int { pages_at + page_count * page_bytes + checksum_bytes }

pub fn encode(compiled: PageTable) -> List<u8> {
  var file = copy magic.bytes
  file.reserve(size_for(compiled.page_count()))
  file.put_le32(version)
  file.put_le32(u32(compiled.page_count()))
  for high in 0..top_size { file.put_le16(u16(compiled.position(high))) }
  for action in compiled.actions { file.put_le32(action.bits) }
  file.put_le32(crc.crc32(0, file))
  file
}

// The checksum that the file ends with.
pub fn checksum(file: [u8]) -> u32 {
  require file.size >= checksum_bytes

  file.load_le32(file.size - checksum_bytes)
}
