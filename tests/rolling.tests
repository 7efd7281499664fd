// Rolls, as a caller sees them.

import remap { Options, Report }
import ./helpers { block_of, bytes_of, pattern, report }
import ./scene { Scene, full, million, roomy }

// Rolls the block on by `added` new bytes, and checks all that it then has.
fn Scene.roll(edit self, drop: Int, added: Size) -> Report {
  fresh = pattern(added, seed: 2)
  done = @region.roll(@block, drop, fresh)
  @bytes = @bytes[drop..] + fresh
  expect bytes_of(@region, @block) == @bytes
  done
}

test "a roll can use the pages that it frees" {
  (pages, size, done, free_pages) = each(
    (roomy, 10_000, report(:extend, 0, 2, 0, 32), 779),
    (full, 40_960, report(:extend, 0, 10, 0, 160), 0),
  )

  var a = Scene.new(pages)
  expect a.roll(size, size) == done
  expect a.region.address(a.block) == a.address + size and a.region.free_pages() == free_pages
}

test "a roll may drop nothing, or add nothing" {
  var a = Scene.new(roomy)
  expect a.roll(0, 5_000) == report(:extend, 0, 1, 0, 16)
  expect a.roll(8_192, 0) == report(:extend, 0, 0, 0, 0)
  expect a.region.size(a.block) == 996_808 and a.region.free_pages() == 780
  expect a.roll(0, 0) == report(:extend, 0, 0, 0, 0)
}

test "a roll may drop the whole block" {
  var a = Scene.new(full)
  expect a.roll(million, 100) == report(:extend, 0, 1, 0, 16)
  expect a.region.size(a.block) == 100 and a.region.free_pages() == 244
}

test "a roll that meets another block remaps only the pages that it keeps" {
  var a = Scene.new(roomy)
  a.region.compact()
  b = block_of(edit a.region, pattern(4_096, seed: 3))
  a.region.compact()
  expect a.roll(409_600, 409_600) == report(:remap, 0, 100, 145, 5_968)
  expect a.region.address(b) == 1_003_520 and a.region.free_pages() == 778
  expect bytes_of(a.region, b) == pattern(4_096, seed: 3)
}

test "a roll can use the addresses that it frees" {
  var a = Scene.new(full, Options { address_ratio: 1 })
  expect a.roll(40_960, 40_960) == report(:remap, 0, 10, 235, 5_968)
}

test "a roll slides the block if keeping its offsets would take a page too many" {
  var a = Scene.new(full)
  expect a.roll(4_000, each(4_000, 7_520)) == report(:copy, 996_000, 245, 0, 999_920)
}

test "a roll that's out of pages drops nothing" {
  var a = Scene.new(full)
  drop = each(0, 4_000, 40_960, million)

  // The last page has room for 3,520 more bytes.
  a.refuses(:out_of_pages, (edit region, block) => region.roll(block, drop, pattern(drop + 3_521)))
  expect a.region.free_pages() == 0
}

test "a roll that's out of addresses drops nothing, and compacting makes room for it" {
  var a = Scene.new(roomy, Options { address_ratio: 2 })

  // These leave no run of addresses that's as long as the 1,000 pages that the roll needs.
  for _ in 0..2 {
    a.region.trim(a.region.allocate(400 * 4096), front: 399 * 4096)
  }

  a.refuses(
    :out_of_addresses,
    (edit region, block) => region.roll(block, 40_960, pattern(3_136_960)),
  )
  expect a.region.free_pages() == 777

  a.region.compact()
  expect a.roll(40_960, 3_136_960) == report(:remap, 0, 765, 235, 18_048)
}

test "a roll can't drop bytes that the block didn't have, but a dead handle is refused first" {
  var a = Scene.new(roomy)
  drop = each(-1, 1_000_001, Int.max_value(), Int.min_value())
  fresh = pattern(each(10, 5 * million))
  a.refuses_range((edit region, block) => region.roll(block, drop, fresh))
}
