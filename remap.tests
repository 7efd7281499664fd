import ./tests/helpers { block_of, bytes_of, expect_refused, pattern }

// With these, copying a 4-byte page costs 5 and remapping it 1, plus 6 for the flush.
const small_costs = Costs { byte_copied: 1, page_mapped: 1, page_remapped: 1, flush: 6 }

fn small_region(pages: Size, address_ratio: AddressRatio = 8) -> Region {
  Region.new(pages, Options { page_size: 4, costs: small_costs, address_ratio })
}

fn Region.text_of(self, block: Block) -> Text { @read(block, 0, @size(block)).utf8_lossy() }

test "a block is contiguous in addresses, though its pages are scattered" {
  var region = small_region(4)
  singles = List.filled_by(4, _ => region.allocate(4))
  region.free(singles[0])
  region.free(singles[2])
  block = block_of(edit region, "abcdefgh")
  address = try region.address(block)
  places = List.filled_by(8, i => region.translate(address + i) else panic("it's mapped"))
  expect places.map(place => region.bytes()[place]).utf8_lossy() == "abcdefgh"
  expect places[4] != places[3] + 1
}

test "a new block doesn't show what its pages held before" {
  var region = small_region(2)
  region.free(block_of(edit region, "secrets!"))
  block = region.allocate(7)
  expect region.read(block, 0, 7) == [0; 7]
}

test "a freed block is refused, even once its memory is reused" {
  var region = small_region(1)
  block = region.allocate(4)
  region.free(block)
  expect region.allocate(4) != block
  expect region.free(block) fails :no_such_block
  expect region.write(block, 0, "a") fails :no_such_block
  expect region.scan(block, 0, 1, _ => panic("nothing should be lent")) fails Refusal.no_such_block
}

test "a freed block is refused before a call's other faults" {
  var region = Region.new(8)
  a = block_of(edit region, pattern(5_000))
  b = region.allocate(1)
  region.free(b)
  for (left, right) in [(b, b), (a, b), (b, a)] {
    expect_refused(edit region, [a], :no_such_block, (edit it) => it.join(left, right))
  }

  expect_refused(edit region, [a], :no_such_block, (edit it) => it.allocate_after(b, 1_000_000))
  expect_refused(edit region, [a], :no_such_block, (edit it) => it.allocate_before(b, 1_000_000))
  expect bytes_of(region, a) == pattern(5_000)
}

test "reads and writes stay inside the block" {
  var region = small_region(2)
  block = block_of(edit region, "abcdef")
  expect region.write(block, each(-1, 5, Int.max_value()), "xy") fails :out_of_bounds
  expect region.read(block, 1, each(Int.min_value(), -1, 6, Int.max_value())) fails :out_of_bounds
  expect region.read(block, 6, 0).is_empty() and region.text_of(block) == "abcdef"
}

data Seen {}

test "a scan lends one page's bytes at a time, and stops when it's told to" {
  var region = small_region(3), pieces = List<Text>()
  block = block_of(edit region, "abcdefghij")
  region.scan(block, 1, 8, piece => pieces.push(piece.utf8_lossy()))
  expect pieces == ["bcd", "efgh", "i"]
  expect region.scan(block, 0, 10, _ => fail Seen {}) fails Seen {}
}

test "a scan lends any range inside its block, and refuses any other" {
  var region = small_region(3, address_ratio: 1), lent = List<u8>()
  block = block_of(edit region, "abcdef")
  _ = block_of(edit region, "next")
  edges = [Int.min_value(), -1, 0, 1, 3, 4, 6, 7, Int.max_value()]
  (at, size) = (each(edges), each(edges))
  if 0 <= at <= 6 and 0 <= size <= 6 - at {
    region.scan(block, at, size, piece => lent.extend(piece))
    expect lent.utf8_lossy() == "abcdef"[at..at + size]
  } else {
    expect region.scan(block, at, size, piece => lent.extend(piece)) fails Refusal.out_of_bounds
    expect lent.is_empty()
  }
}

test "every page can be used, and an empty block needs none" {
  var region = small_region(3)
  expect region.allocate(each(13, 1 << 56)) fails :out_of_pages
  _ = region.allocate(12)
  empty = region.allocate(0)
  expect region.free_pages() == 0 and region.address(empty) is none
}

test "a region with no pages can still join, roll and compact empty blocks" {
  var region = Region.new(0)
  block = region.allocate(0)
  no_work = Report { method: :extend, work: Work {}, cost: 0 }
  expect region.join(block, region.allocate(0)) == no_work
  expect region.roll(block, 0, "") == no_work
  expect_refused(edit region, [block], :out_of_pages, (edit it) => it.append(block, "x"))
  expect region.compact() == Work {} and bytes_of(region, block).is_empty()
}

test "a region that's too large is refused" {
  expect Region.new(1 << 32) fails :region_too_large
  expect Region.new(each(1, 2, 1 << 56), Options { address_ratio: 1 << 56 }) fails :region_too_large
}

// Where in the region each of a block's bytes is.
fn Region.places_of(self, block: Block) -> List<Int?> {
  address = @address(block) else return []
  List.filled_by(@size(block), i => @translate(address + i))
}

test "a block with room around it is extended at either end" {
  var region = small_region(8)
  block = block_of(edit region, "efghijkl")
  address = try region.address(block)
  extended = Report { method: :extend, work: Work { pages_mapped: 1 }, cost: 1 }
  expect region.append(block, "mn") == extended
  expect region.prepend(block, "bcd") == extended
  expect region.grow(block, front: 1, back: 2) == Report { method: :extend, work: Work {}, cost: 0 }
  expect region.text_of(block) == "\0bcdefghijklmn\0\0" and region.address(block) == address - 4
}

test "a large block with no room is remapped, and none of its data moves" {
  var region = small_region(6)
  block = block_of(edit region, "abcdefghijkl")
  places = region.places_of(block)
  work = Work { pages_mapped: 3, pages_remapped: 3 }
  expect region.prepend(block, "0123456789") == Report { method: :remap, work, cost: 12 }
  expect region.text_of(block) == "0123456789abcdefghijkl"
  expect region.places_of(block)[10..] == places and region.free_pages() == 0
}

test "a small block is copied if that's cheaper than a flush" {
  var region = small_region(2)
  block = block_of(edit region, "abc")
  work = Work { bytes_copied: 3, pages_mapped: 2 }
  expect region.prepend(block, "01") == Report { method: :copy, work, cost: 5 }
  expect region.text_of(block) == "01abc" and region.free_pages() == 0
}

test "a growth is refused if pages or addresses run out" {
  var region = small_region(3, address_ratio: 1)
  blocks = ["a", "b", "c"].map(text => block_of(edit region, text))
  region.free(blocks[each(0, 2)])
  expect region.grow(blocks[1], front: 1 << 56, back: 1 << 56) fails :out_of_pages
  expect region.text_of(blocks[1]) == "b"

  var split = small_region(3, address_ratio: 1)
  three =
    ["a", "b", "c"].map(text => block_of(edit split, text)).sorted_by(b => split.address(b) else 0)
  split.free(three[2])
  expect split.append(three[0], "more") fails :out_of_addresses
  expect split.size(three[0]) == 1 and split.free_pages() == 1
}

test "a block slides within its pages if that's the only way to grow" {
  var region = small_region(2)
  block = block_of(edit region, "cdefgh")
  work = Work { bytes_copied: 6, pages_mapped: 2 }
  expect region.prepend(block, "ab") == Report { method: :copy, work, cost: 8 }
  expect region.text_of(block) == "abcdefgh"
  expect region.append(block, "i") fails :out_of_pages
}

test "a block that fills its last page a byte at a time slides only a few times" {
  (ends, most) = each(("b", 1), ("f", 10), ("fb", 20), ("fbbb", 20), ("fffb", 20))
  var region = Region.new(2, Options { page_size: 1024 }), slides = 0
  block = region.allocate(513)
  region.grow(block, front: 512)
  for i in 0..1023 {
    report = if ends[i % ends.size] == 'f' {
      region.prepend(block, "x")
    } else {
      region.append(block, "x")
    }

    if report.method == :copy { slides += 1 }
  }

  expect region.size(block) == 2048 and slides <= most
}

test "an array of words fills its region, and none is ever split between pages" (
  at_front: [Bool; 32],
) {
  word = each(2, 4, 8)
  var region = Region.new(2, Options { page_size: 16 * word })
  block = region.allocate(0)
  for is_front in at_front {
    if is_front { region.grow(block, front: word) } else { region.grow(block, back: word) }
    expect (try region.address(block)) % word == 0
  }
}

test "a block that keeps growing remaps each page only a few times" {
  var region = small_region(4000), remapped = 0
  blocks = [region.allocate(0), region.allocate(0)]
  for _ in 0..1000 {
    for block in blocks {
      remapped += region.append(block, "abcd").work.pages_remapped
      remapped += region.prepend(block, "abcd").work.pages_remapped
    }
  }

  expect remapped <= 4 * 4000
}

const first_half = "abcdefghijklmnopqrstuvwxyz"
const second_half = "ABCDEFGHIJKLMNOPQRSTUVWXYZ"

test "blocks that line up are joined by copying only the smaller edge" {
  var region = small_region(14)
  size = each(24, 25, 26, 23)
  left = block_of(edit region, first_half[..size])
  right = region.allocate_after(left, 0)
  region.append(right, second_half)
  places = region.places_of(left) + region.places_of(right)

  report = region.join(left, right)
  expect report.method == :remap and report.work.pages_mapped == 0
  expect report.work.bytes_copied == min(size % 4, 4 - size % 4)
  expect region.text_of(left) == first_half[..size] + second_half
  expect region.size(right) fails :no_such_block

  has_moved = List.filled_by(places.size, i => region.places_of(left)[i] != places[i])
  expect has_moved.count(moved => moved) == report.work.bytes_copied
}

test "a block can be made to fit in front of another, and grow there" {
  var region = small_region(15)
  right = block_of(edit region, second_half[1..])
  region.prepend(right, "A")
  left = region.allocate_before(right, 5)
  region.write(left, 0, first_half[21..])
  region.prepend(left, first_half[..21])
  report = region.join(left, right)
  expect report.method == :remap and report.work.bytes_copied == 1
  expect region.text_of(left) == first_half + second_half
}

test "if blocks don't line up, the smaller is copied, even in a full region" {
  // The larger block keeps its offsets, so the second result starts in mid-page and needs one more.
  (left_size, right_size, pages_left) = each((26, 10, 1), (10, 26, 0))
  var region = small_region(10)
  left = block_of(edit region, first_half[..left_size])
  right = block_of(edit region, second_half[..right_size])
  expect region.free_pages() == 0

  report = region.join(left, right)
  expect report.method == :copy and report.work.bytes_copied == 10
  expect region.text_of(left) == first_half[..left_size] + second_half[..right_size]
  expect region.free_pages() == pages_left
}

test "neighbors are joined for nothing, or swap places in a full address space" {
  var region = small_region(2, address_ratio: 1)
  low = block_of(edit region, "abcd")
  high = block_of(edit region, "efgh")
  if each(true, false) {
    expect region.join(low, high) == Report { method: :extend, work: Work {}, cost: 0 }
    expect region.text_of(low) == "abcdefgh"
  } else {
    expect region.join(high, low).work == Work { pages_remapped: 2 }
    expect region.text_of(high) == "efghabcd"
  }
}

test "a join with an empty block moves nothing" {
  var region = small_region(2)
  full = block_of(edit region, each("", "abcde"))
  (text, address) = (region.text_of(full), region.address(full))
  empty = region.allocate_after(full, 0)
  (left, right) = each((full, empty), (empty, full))
  expect region.join(left, right) == Report { method: :extend, work: Work {}, cost: 0 }
  expect region.text_of(left) == text and region.address(left) == address
}

test "both blocks slide if a join has too few addresses to keep either's offsets" {
  var region = small_region(3, address_ratio: 1)
  placeholder = region.allocate(1)
  wall = block_of(edit region, "..")
  right = region.allocate_after(wall, 1)
  region.write(right, 0, "d")
  region.free(placeholder)
  left = region.allocate_after(wall, 2)
  region.prepend(left, "a")
  region.write(left, 1, "bc")

  // The three pages now hold "_abc", "..__" and "__d_".
  work = Work { bytes_copied: 4, pages_mapped: 1 }
  expect region.join(left, right) == Report { method: :copy, work, cost: 5 }
  expect region.text_of(left) == "abcd" and region.text_of(wall) == ".."
}

test "a join that's refused leaves both blocks" {
  var region = small_region(3, address_ratio: 1)
  blocks = ["aaaa", "bbbb", "cccc"].map(text => block_of(edit region, text))
  expect region.join(blocks[0], blocks[2]) fails :out_of_addresses
  expect region.join(blocks[1], blocks[1]) fails :same_block
  expect blocks.map(block => region.text_of(block)) == ["aaaa", "bbbb", "cccc"]
}

// Every way of growing or joining ties, at a cost of 0.
fn region_without_costs(pages: Size) -> Region {
  costs = Costs { byte_copied: 0, page_mapped: 0, page_remapped: 0, flush: 0 }
  Region.new(pages, Options { page_size: 4, costs })
}

test "a tie in cost goes to the growth that copies fewer bytes" {
  // A copy costs 3 bytes and 2 pages, and a remap costs 2 pages and the flush.
  (flush, method) = each((u32(3), Method.remap), (u32(4), Method.copy))
  var region = Region.new(2, Options { page_size: 4, costs: Costs { ..small_costs, flush } })
  report = region.prepend(block_of(edit region, "abc"), "01")
  expect report.method == method and report.cost == 5
}

test "a tie in cost goes to the join that copies fewer bytes, though it remaps more" {
  var region = region_without_costs(8)
  left = block_of(edit region, first_half[..each(9, 11)])
  right = region.allocate_after(left, 8)
  report = region.join(left, right)
  expect report.method == :remap and report.work.bytes_copied == 1
}

test "a tie in cost and in bytes goes to the join that remaps fewer pages" {
  var region = region_without_costs(8)
  (left_size, right_size) = each((16, 4), (4, 16))
  left = region.allocate(left_size)
  right = region.allocate(right_size)
  expect region.join(left, right).work == Work { pages_remapped: 1 }
}

test "compacting makes room when small blocks have split up the addresses" {
  var region = small_region(8, address_ratio: 1)
  blocks = List.filled_by(8, i => block_of(edit region, "{i}"))
  for i, block in blocks {
    if i != 2 and i != 5 { region.free(block) }
  }

  expect region.allocate(24) fails :out_of_addresses

  expect region.compact() == Work { bytes_copied: 2, pages_mapped: 2 }
  expect region.allocate(24) succeeds
  expect region.text_of(blocks[2]) == "2" and region.text_of(blocks[5]) == "5"
}

test "compacting remaps blocks that pay for its one flush only together" {
  // Copying a block costs 5, and remapping it 1.
  var region = small_region(4, address_ratio: 1)
  blocks = ["aaaa", "bbbb", "cccc", "dddd"].map(text => block_of(edit region, text))
  region.free(blocks[0])
  expect region.compact() == Work { pages_remapped: 3 }
  expect blocks[1..].map(block => region.text_of(block)) == ["bbbb", "cccc", "dddd"]
}

test "a refusal for addresses says to compact, and names the option that lets that work" {
  var region = small_region(3, address_ratio: 1)
  blocks = ["aaaa", "bbbb"].map(text => block_of(edit region, text))
  region.compact()
  expect region.append(blocks[0], "a") fails :out_of_addresses
  message = "{Refusal.out_of_addresses}"
  expect message.contains("address_ratio") and message.ends_with("until the region is compacted")
}
