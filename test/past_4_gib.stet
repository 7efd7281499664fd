// Checks blocks whose pages and addresses lie past 4 GiB, where a number that was cut to 32 bits
// would lead into another block or the page table. Each page is 1 GiB and each block is a few
// bytes, so that it's quick and hardly any of the region is touched.

import remap { Block, Costs, Options, Region }

const gib = 1 << 30

fn check(holds: Bool, problem: Str) {
  if not holds { panic("{problem}") }
}

// Reads the block both ways: by its handle, and at the place that its address leads to.
fn check_text(region: Region, block: Block, text: Str) {
  check(region.read(block, 0, region.size(block)) == text.bytes, "{text} was damaged")
  address = region.address(block) else panic("{text} has no address")
  for i, byte in text.bytes {
    place = region.translate(address + i) else panic("{text} isn't mapped")
    check(region.bytes()[place] == byte, "the address of {text} leads somewhere else")
  }
}

// Puts a block on each of five pages, and then grows and joins the two that are highest. Last,
// it cuts, splits and trims the result.
fn fill_and_join(costs: Costs) {
  var region = Region.new(5, Options { page_size: gib, costs })
  blocks = List.filled_by(5, _ => region.allocate(0))
  for i, block in blocks { region.append(block, "block {i}") }
  for i, block in blocks { check_text(region, block, "block {i}") }

  address = region.address(blocks[4]) else 0
  check(address >= 4 * gib and (region.translate(address) else 0) >= 4 * gib, "it's below 4 GiB")

  region.free(blocks[0])
  region.prepend(blocks[4], "the last ")
  region.join(blocks[4], blocks[3])
  region.compact()
  check_text(region, blocks[4], "the last block 4block 3")
  for i in 1..3 { check_text(region, blocks[i], "block {i}") }
  check(region.free_pages() == 1, "pages were lost")

  region.cut(blocks[4], 3, 5)
  (rest, _) = region.split(blocks[4], 11)
  region.trim(rest, front: 1, back: 2)
  check_text(region, blocks[4], "the block 4")
  check_text(region, rest, "lock")
}

fn main() {
  // Such small blocks are copied under the default costs, and remapped if that's free.
  fill_and_join(Costs {})
  fill_and_join(Costs { page_remapped: 0, flush: 0 })
}
