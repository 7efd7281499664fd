// A full memory of three 4-byte pages, with `text` at `address`.
fn holding(address: Int, text: Str) -> Memory {
  require spans.page_count(address % 4, text.size, 4) <= 3

  var memory = Memory.new(4, 3, 8) else panic("it's small")
  _ = memory.map_missing(Span { start: address, end: address + text.size }.pages(4))
  memory.write(address, text)
  memory
}

fn Memory.text_at(self, start: Int, end: Int) -> Text {
  var bytes = List<u8>()
  @each_piece(Span { start, end }, piece => bytes.extend(piece))
  bytes.utf8_lossy()
}

test "the page table is in the region, and an address leads through it" {
  memory = holding(6, "abcdefgh")
  expect memory.text_at(6, 14) == "abcdefgh" and memory.free_pages() == 0
  at = try memory.translate(9)
  expect memory.bytes[at] == 'd' and at == Int(memory.bytes.load_le32(2 * 4)) * 4 + 1
  expect memory.translate(each(-1, 3, 16, 32, Int.max_value())) is none
}

test "parked pages can come back anywhere, and their data doesn't move" {
  var memory = holding(9, "abcdefghij")
  was_at = memory.translate(9)
  first = each(0..=5)
  memory.park(Pages { first: 2, end: 5 })
  expect memory.translate(9) is none
  memory.unpark(Pages { first, end: first + 3 })
  expect memory.text_at(first * 4 + 1, first * 4 + 11) == "abcdefghij"
  expect memory.translate(first * 4 + 1) == was_at
}

test "a copy needs no free pages, and may overlap its source" {
  from = each(8..12)
  to = each(0..20)
  var memory = holding(from, "abcdefghi")
  source = Span { start: from, end: from + 9 }
  memory.park(source.pages(4))
  expect memory.copy_parked(source, to) == 3
  expect memory.text_at(to, to + 9) == "abcdefghi" and memory.free_pages() == 0
}

test "unmapped pages are free again" {
  var memory = holding(0, "abcdefghi")
  memory.unmap(Pages { first: 0, end: 3 })
  expect memory.free_pages() == 3 and memory.translate(0) is none
}

test "a memory whose pages or addresses couldn't be numbered is refused" {
  expect Memory.new(4096, 1 << 32, 1 << 32) is none
  expect Memory.new(1 << 30, 1, 1 << 20) is none
  expect Memory.new(1, 1 << 56, 1 << 56) is none
}
