import ./map_file { parse }
import ./page_table { compile }

fn file_of(map: Str) -> List<u8> { encode(compile(parse(map))) }

// A file with a right checksum, whatever its parts say. The last of the top entries is repeated,
// and each page is filled up with drops.
fn handmade(top: [u16], pages: [List<u32>], version: u32 = 1, count: u32? = none) -> List<u8> {
  var file = concat(["LBLTABLE", version.le_bytes(), (count else u32(pages.size)).le_bytes()])
  for high in 0..4096 { file.put_le16(top[min(high, top.size - 1)]) }
  for page in pages {
    for low in 0..256 { file.put_le32(page.get(low) else 0) }
  }

  sealed(file)
}

fn sealed(contents: [u8]) -> List<u8> { concat([contents, crc.crc32(0, contents).le_bytes()]) }

test "an empty map's file has one page of drops" {
  file = file_of("")
  expect file == handmade([0], [[]])
  expect file.size == 9236 and checksum(file) == 0x0209_c27f
}

test "pages are numbered as the top entries first use them, and actions are packed" {
  map = "0 pop\n1 swap 1048575\n2 forward 1073741823\n3 swap 0\n512 forward 0\n1024 forward 0"
  expect file_of(map) == handmade([0, 1, 2, 1, 2, 1], [[1, 0x003f_fffe, 0xffff_ffff, 2], [], [3]])
}

test "maps that give every label the same action give the same bytes" {
  expect file_of("300-900 forward 1\n5 pop")
    == file_of("5 pop\n600-900 forward 1\n1000-5000 drop\n300-599 forward 1")
}
