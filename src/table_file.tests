import ./map_file { parse }
import ./page_table { compile }
import ./sample_maps { Stretch, label_map_of, map_of }

fn file_of(map: Str) -> List<u8> { encode(compile(parse("{map}\n"))) }

// A file with a right checksum, whatever its parts say. The last of the top entries is repeated,
// and each page is filled up with drops.
fn handmade(top: [u16], pages: [List<u32>], version: u32 = 1, count: u32? = none) -> List<u8> {
  var file = concat(["LBLTABLE", version.le_bytes(), (count else u32(pages.size)).le_bytes()])
  for high in 0..4096 { file.put_le16(top[min(high, top.size - 1)]) }
  for page in pages {
    for low in 0..256 { file.put_le32(page.get(low) else 0) }
  }

  sealed(file)
}

fn sealed(contents: [u8]) -> List<u8> { concat([contents, crc.crc32(0, contents).le_bytes()]) }

test "an empty map's file has one page of drops" {
  file = file_of("")
  expect file == handmade([0], [[]])
  expect file.size == 9236 and checksum(file) == 0x0209_c27f
}

test "pages are numbered as the top entries first use them, and actions are packed" {
  map = "0 pop\n1 swap 1048575\n2 forward 1073741823\n3 swap 0\n512 forward 0\n1024 forward 0"
  expect file_of(map) == handmade([0, 1, 2, 1, 2, 1], [[1, 0x003f_fffe, 0xffff_ffff, 2], [], [3]])
}

test "maps that give every label the same action give the same bytes" {
  expect file_of("300-900 forward 1\n5 pop")
    == file_of("5 pop\n600-900 forward 1\n1000-5000 drop\n300-599 forward 1")
}

test "a table is the same when it's read back" (stretches: List<Stretch>) {
  compiled = compile(label_map_of(map_of(stretches).rules))
  expect decode(encode(compiled)) == compiled
}

fn complaint(file: [u8]) -> Text {
  _ = decode(file) catch e { return "{e}" }
  "accepted"
}

test "a file that's cut short, or has more after it, is refused" {
  file = file_of("")
  expect decode(file[..each(0, 7)]) fails :not_a_table
  expect decode(file[..each(8, 15)]) fails :cut_header
  expect decode(file[..each(16, 8208, 9235)]) fails :wrong_size(_, 1)
  expect complaint(sealed(file))
    == "its length is 9240 bytes, and its page count of 1 calls for 9236"
}

test "a change to any one byte is refused" {
  var file = file_of("0 pop")
  for at in 0..file.size {
    file[at] ^= 1
    if at < top_at {
      expect decode(file) fails _
    } else {
      expect decode(file) fails :wrong_checksum
    }

    file[at] ^= 1
  }
}

test "a right checksum doesn't excuse a wrong header" {
  expect complaint(handmade([0], [[]], version: 2))
    == "its version is 2, and only version 1 can be read"
  expect complaint(handmade([0], [])) == "it says it has 0 pages, and a table has 1 to 4096"
  expect decode(handmade([0], [[]], count: each(u32(4097), 0x40_0001))) fails :wrong_page_count(_)
  expect decode(handmade([0], [[]], count: 2)) fails :wrong_size(9236, 2)
}

test "a right checksum doesn't excuse an impossible action" {
  // A drop and a pop with operands, and swaps to labels outside 20 bits.
  bits = each(u32(4), 5, 0x8000_0000, 0x0040_0002, 0xffff_fffe)
  expect complaint(handmade([0, 1], [[], [1, 1, bits]])) == "action 2 of page 1 is impossible"
}

test "a right checksum doesn't excuse pages that compile wouldn't write" {
  expect complaint(handmade([0, 1], [[]])) == "top entry 1 names page 1, which isn't there"
  expect complaint(handmade([0, 65535], [[]])) == "top entry 1 names page 65535, which isn't there"
  expect complaint(handmade([1, 0], [[], [1]])) == "top entry 0 uses page 1 out of order"
  expect complaint(handmade([0, 2, 1], [[], [1], [2]])) == "top entry 1 uses page 2 out of order"
  expect complaint(handmade([0], [[], [1]])) == "page 1 is unused"
  expect complaint(handmade([0, 1, 2], [[], [1], []])) == "page 2 repeats page 0"
}

type Few = u16 where it < 3

// Each page has one action and then drops.
test "a file is accepted exactly if compile would write it for some map" (
  first_entries: [Few; 3],
  actions: [Few; 3],
  page_count: Few,
) {
  pages = List.filled_by(page_count + 1, number => List.filled(1, u32(actions[number])))
  top = first_entries.list() + [u16(0)]
  file = handmade(top.map(entry => u16(entry)), pages)

  // Only this map could give the file, since it has the file's action for each label.
  var map = ""
  for high in 0..top_size {
    action = ["drop", "pop", "swap 0"][actions[top[min(high, top.size - 1)]]]
    map.add("{high * page_size} {action}\n")
  }

  expect (complaint(file) == "accepted") == (file == file_of(map))
}
