fn small_region(pages: Size, address_ratio: AddressRatio = 8) -> Region {
  Region.new(pages, Options { page_size: 4, address_ratio })
}

fn Region.block_of(edit self, text: Str) -> Block {
  block = @allocate(text.size)
  @write(block, 0, text)
  block
}

fn Region.text_of(self, block: Block) -> Text { @read(block, 0, @size(block)).utf8_lossy() }

test "a block is contiguous in addresses, though its pages are scattered" {
  var region = small_region(4)
  singles = List.filled_by(4, _ => region.allocate(4))
  region.free(singles[0])
  region.free(singles[2])
  block = region.block_of("abcdefgh")
  address = try region.address(block)
  places = List.filled_by(8, i => region.translate(address + i) else panic("it's mapped"))
  expect places.map(place => region.bytes()[place]).utf8_lossy() == "abcdefgh"
  expect places[4] != places[3] + 1
}

test "a new block doesn't show what its pages held before" {
  var region = small_region(2)
  region.free(region.block_of("secrets!"))
  block = region.allocate(7)
  expect region.read(block, 0, 7) == [0; 7]
}

test "a freed block is refused, even once its memory is reused" {
  var region = small_region(1)
  block = region.allocate(4)
  region.free(block)
  expect region.allocate(4) != block
  expect region.free(block) fails :no_such_block
  expect region.write(block, 0, "a") fails :no_such_block
}

test "reads and writes stay inside the block" {
  var region = small_region(2)
  block = region.block_of("abcdef")
  expect region.write(block, each(-1, 5, Int.max_value()), "xy") fails :out_of_bounds
  expect region.read(block, 1, each(Int.min_value(), -1, 6, Int.max_value())) fails :out_of_bounds
  expect region.read(block, 6, 0).is_empty() and region.text_of(block) == "abcdef"
}

data Seen {}

test "a scan lends one page's bytes at a time, and stops when it's told to" {
  var region = small_region(3), pieces = List<Text>()
  block = region.block_of("abcdefghij")
  region.scan(block, 1, 8, piece => pieces.push(piece.utf8_lossy()))
  expect pieces == ["bcd", "efgh", "i"]
  expect region.scan(block, 0, 10, _ => fail Seen {}) fails Seen {}
}

test "every page can be used, and an empty block needs none" {
  var region = small_region(3)
  expect region.allocate(each(13, 1 << 56)) fails :out_of_pages
  _ = region.allocate(12)
  empty = region.allocate(0)
  expect region.free_pages() == 0 and region.address(empty) is none
}

test "a region that's too large is refused" {
  expect Region.new(1 << 32) fails :region_too_large
  expect Region.new(each(1, 2, 1 << 56), Options { address_ratio: 1 << 56 }) fails :region_too_large
}
