// What README.md says under "Lining up".

import random { Rng }
import remap { Block, Costs, Options, Region }
import ./helpers { block_of, bytes_of, expect_refused, pattern, report }

const million = 1_000_000

fn line_up(region: Region, left: Block, right: Block) -> Bool? {
  left_end = (try region.address(left)) + region.size(left)
  right_start = try region.address(right)
  (left_end - right_start) % region.page_size() == 0
}

test "a small cut can stop two blocks from lining up, and their addresses show it" {
  var region = Region.new(1_024)
  (a_bytes, b_bytes) = (pattern(million), pattern(million, seed: 2))
  a = block_of(edit region, a_bytes)
  b = region.allocate_after(a, million)
  region.write(b, 0, b_bytes)
  expect line_up(region, a, b) == true

  expect region.cut(b, 80, 80) == report(:copy, 80, 0, 0, 80)
  expect line_up(region, a, b) == false
  expect region.join(a, b).method == :copy
  expect bytes_of(region, a) == a_bytes + b_bytes[..80] + b_bytes[160..]
}

test "an empty block can lose its offset in a join or a growth that reports `extend`" {
  var region = Region.new(490)
  a = region.allocate(million)
  b = region.allocate_after(a, 0)
  expect line_up(region, a, b) is none

  done = if each(true, false) {
    region.join(b, region.allocate(80))
  } else {
    region.grow(b, back: 1_003_000)
  }

  expect done.method == :extend and line_up(region, a, b) == false
}

test "a block that lines up can need one page more than one that doesn't" {
  var region = Region.new(489)
  a = block_of(edit region, pattern(million))
  expect_refused(edit region, [a], :out_of_pages, (edit it) => it.allocate_after(a, 999_424))

  b = block_of(edit region, pattern(999_424, seed: 2))
  expect region.join(a, b) == report(:copy, 999_424, 244, 0, 1_003_328)
  expect bytes_of(region, a) == pattern(million) + pattern(999_424, seed: 2)
  expect region.free_pages() == 0
}

// Two blocks that line up, in a region with so much room that nothing slides.
type Pair { region: Region, left: Block, right: Block }

const page_size = 4

// Makes one of the calls that are said to keep them lined up.
fn Pair.step(edit self, edit rng: Rng) {
  is_left = rng.chance(0.5)
  block = if is_left { @left } else { @right }

  // Whole pages may be added or removed at the seam, and any bytes at the far end.
  (added_pages, added) = (page_size * rng.below(3), rng.below(10))
  removed_pages = page_size * rng.below(@region.size(block) / page_size + 1)
  removed = rng.below(@region.size(block) - removed_pages + 1)
  match (rng.below(7), is_left) {
    (0, true) => @region.grow(block, front: added, back: added_pages)
    (0, false) => @region.grow(block, front: added_pages, back: added)
    (1, true) => @region.trim(block, front: removed, back: removed_pages)
    (1, false) => @region.trim(block, front: removed_pages, back: removed)
    (2, true) => @region.roll(block, removed, rng.bytes(added_pages))
    (2, false) => @region.roll(block, removed_pages, rng.bytes(added))
    (3, _) => @region.cut(block, at: removed, size: removed_pages)
    (4, true) => @left = @region.split(block, at: removed).0
    (4, false) => _ = @region.split(block, at: removed)
    (5, true) => {
      third = @region.allocate_before(@left, added)
      @region.join(third, @left)
      @left = third
    }
    (5, false) => @region.join(@right, @region.allocate_after(@right, added))
    else => @region.compact()
  }
}

test "the calls that keep two blocks lined up do, and their join then copies less than a page" (
  seed: u32,
) {
  // With these prices, no block is so small that it's cheaper to copy.
  costs = Costs { page_mapped: 0, page_remapped: 0, flush: 0 }
  var rng = random.new(seed), region = Region.new(200, Options { page_size, costs })
  left = region.allocate(rng.below(20))
  right = region.allocate_after(left, rng.below(20))
  var pair = Pair { region, left, right }
  for _ in 0..30 {
    pair.step(edit rng)
    expect line_up(pair.region, pair.left, pair.right) != false
  }

  expect pair.region.join(pair.left, pair.right).work.bytes_copied < page_size
}
