// Trims, splits, cuts and rolls, as a caller sees them. Most are of an array of a million bytes,
// which has 245 pages.

import remap { Block, Costs, Options, Refusal, Region, Report }
import ./helpers { block_of, bytes_of, expect_refused, pattern, report }

const million = 1_000_000
const full = 245
const roomy = 1024

// A region with one block in it, and that block's bytes and address.
type Scene { region: Region, block: Block, bytes: List<u8>, address: Int }

fn Scene.new(pages: Size, options: Options = Options {}) -> Scene {
  var region = Region.new(pages, options)
  bytes = pattern(million)
  block = block_of(edit region, bytes)
  address = region.address(block) else panic("it isn't empty")
  Scene { region, block, bytes, address }
}

fn Scene.refuses<T>(edit self, reason: Refusal, call: fn(edit Region, Block) -> T fails Refusal) {
  block = @block
  expect_refused(edit @region, [block], reason, (edit region) => call(edit region, block))
  expect bytes_of(@region, block) == @bytes and @region.address(block) == @address
}

// The call's range is outside the block. Once that's freed, it's the handle that's refused.
fn Scene.refuses_range<T>(edit self, call: fn(edit Region, Block) -> T fails Refusal) {
  @refuses(:out_of_bounds, call)
  block = @block
  @region.free(block)
  expect_refused(edit @region, [], :no_such_block, (edit region) => call(edit region, block))
}

test "a trim frees pages at once, and what it removed doesn't come back" {
  var a = Scene.new(full)
  place = a.region.translate(a.address + 10_000)
  a.region.trim(a.block, 10_000, 1_000)
  expect bytes_of(a.region, a.block) == a.bytes[10_000..999_000]
  expect a.region.address(a.block) == a.address + 10_000 and a.region.free_pages() == 3
  expect a.region.translate(a.address + 10_000) == place

  a.region.grow(a.block, 10_000, 1_000)
  expect bytes_of(a.region, a.block)
    == List.filled(10_000, u8(0)) + a.bytes[10_000..999_000] + List.filled(1_000, u8(0))

  a.region.trim(a.block, front: million)
  expect a.region.size(a.block) == 0 and a.region.address(a.block) is none
  expect a.region.free_pages() == 245
}

test "an end that isn't trimmed keeps its offset, even if the block is emptied" {
  var a = Scene.new(full)
  a.region.trim(a.block, front: 100)
  (front, back, offset) = each((999_900, 0, million % 4096), (0, 999_900, 100))
  a.region.trim(a.block, front, back)
  a.region.append(a.block, "x")
  expect (try a.region.address(a.block)) % 4096 == offset
}

test "a trim outside its block is refused, but a dead handle is refused first" {
  var a = Scene.new(roomy)
  most = Int.max_value()
  (front, back) = each((600_000, 400_001), (-1, 0), (0, -1), (most, most), (1, Int.min_value()))
  a.refuses_range((edit region, block) => region.trim(block, front, back))
}

test "a split in mid-page takes one page, and its parts join again by remapping" {
  var a = Scene.new(roomy)
  (rest, done) = a.region.split(a.block, 303_000)
  expect done == report(:remap, 104, 1, 74, 3_352)
  expect bytes_of(a.region, a.block) == a.bytes[..303_000]
  expect bytes_of(a.region, rest) == a.bytes[303_000..]
  expect a.region.address(rest) == a.address + 303_000 and a.region.free_pages() == 778

  expect a.region.join(a.block, rest) == report(:remap, 104, 0, 74, 3_336)
  expect bytes_of(a.region, a.block) == a.bytes and a.region.free_pages() == 779

  (last, copied) = a.region.split(a.block, 999_900)
  expect copied == report(:copy, 100, 1, 0, 116)
  expect bytes_of(a.region, a.block) == a.bytes[..999_900]
  expect bytes_of(a.region, last) == a.bytes[999_900..]
}

test "a full region can only be split at a page boundary or an end" {
  var a = Scene.new(full)
  a.refuses(:out_of_pages, (edit region, block) => region.split(block, 303_000))

  (rest, done) = a.region.split(a.block, 409_600)
  expect done == report(:extend, 0, 0, 0, 0) and bytes_of(a.region, rest) == a.bytes[409_600..]

  (first, also_done) = a.region.split(a.block, 0)
  expect also_done == report(:extend, 0, 0, 0, 0) and a.region.size(a.block) == 0
  expect a.region.address(first) == a.address and bytes_of(a.region, first) == a.bytes[..409_600]
}

test "a split is refused if neither part has a range to go to" {
  var region = Region.new(8, Options { address_ratio: 1 })
  bytes = pattern(24_576)
  block = block_of(edit region, bytes)
  region.compact()
  _ = region.allocate(4_096)
  region.compact()
  expect_refused(edit region, [block], :out_of_addresses, (edit it) => it.split(block, 10_000))

  (rest, done) = region.split(block, 100)
  expect done == report(:copy, 100, 1, 0, 116) and region.address(block) == 28_672
  expect bytes_of(region, block) == bytes[..100] and bytes_of(region, rest) == bytes[100..]
}

test "compacting makes room for a split, at an address_ratio of 2" {
  var region = Region.new(32, Options { address_ratio: 2 })
  bytes = pattern(24_576)
  block = block_of(edit region, bytes)
  region.compact()
  _ = region.allocate(4_096)

  // This leaves no three free pages in a row, and either part needs at least that.
  for _ in 0..19 { region.trim(region.allocate(8_192), front: 4_096) }
  expect region.split(block, 10_000) fails :out_of_addresses

  region.compact()
  (rest, _) = region.split(block, 10_000)
  expect bytes_of(region, block) == bytes[..10_000] and bytes_of(region, rest) == bytes[10_000..]
}

test "a split that's a tie leaves the earlier bytes at their addresses" {
  var a = Scene.new(roomy, Options { costs: Costs { flush: each(u32(0), u32(1 << 30)) } })
  a.region.trim(a.block, back: million - 5 * 4096)
  _ = a.region.split(a.block, 5 * 2048)
  expect a.region.address(a.block) == a.address
}

test "a split outside its block is refused, but a dead handle is refused first" {
  var a = Scene.new(roomy)
  at = each(1_000_001, -1, Int.max_value(), Int.min_value())
  a.refuses_range((edit region, block) => region.split(block, at))
}

test "a cut of whole pages remaps a side, with no free page or address" {
  var a = Scene.new(full, Options { address_ratio: 1 })
  expect a.region.cut(a.block, 303_000, 40_960) == report(:remap, 104, 0, 74, 3_336)
  expect bytes_of(a.region, a.block) == a.bytes[..303_000] + a.bytes[343_960..]
  expect a.region.address(a.block) == a.address + 40_960 and a.region.free_pages() == 10
}

test "any other cut copies the cheaper side, and the later one in a tie" {
  (at, size, done, shift, free_pages) = each(
    (900_000, 2_880, report(:copy, 97_120, 24, 0, 97_504), 0, 1),
    (1_000, 2_880, report(:copy, 1_000, 0, 0, 1_000), 2_880, 0),
    (100, 999_800, report(:copy, 100, 0, 0, 100), 0, 244),
  )

  var a = Scene.new(full)
  expect a.region.cut(a.block, at, size) == done
  expect bytes_of(a.region, a.block) == a.bytes[..at] + a.bytes[at + size..]
  expect a.region.address(a.block) == a.address + shift and a.region.free_pages() == free_pages
}

test "a cut at an end is a trim, and a cut of nothing changes nothing" {
  (at, size, shift) = each((0, 10_000, 10_000), (990_000, 10_000, 0), (0, 0, 0), (303_000, 0, 0))
  var a = Scene.new(full)
  expect a.region.cut(a.block, at, size) == report(:extend, 0, 0, 0, 0)
  expect bytes_of(a.region, a.block) == a.bytes[..at] + a.bytes[at + size..]
  expect a.region.address(a.block) == a.address + shift
}

test "a cut of a whole block keeps its handle, and the offset of its front" {
  var a = Scene.new(full)
  a.region.trim(a.block, front: 100)
  expect a.region.cut(a.block, 0, 999_900) == report(:extend, 0, 0, 0, 0)
  expect a.region.size(a.block) == 0 and a.region.free_pages() == 245
  a.region.append(a.block, "x")
  expect (try a.region.address(a.block)) % 4096 == 100
}

test "a cut outside its block is refused, but a dead handle is refused first" {
  var a = Scene.new(roomy)
  most = Int.max_value()
  (at, size) =
    each((999_999, 2), (5, -1), (-1, 1), (1_000_001, 0), (most, most), (1, Int.min_value()))
  a.refuses_range((edit region, block) => region.cut(block, at, size))
}

// Rolls the block on by `added` new bytes, and checks all that it then has.
fn Scene.roll(edit self, drop: Int, added: Size) -> Report {
  fresh = pattern(added, seed: 2)
  done = @region.roll(@block, drop, fresh)
  @bytes = @bytes[drop..] + fresh
  expect bytes_of(@region, @block) == @bytes
  done
}

test "a roll can use the pages that it frees" {
  (pages, size, done, free_pages) = each(
    (roomy, 10_000, report(:extend, 0, 2, 0, 32), 779),
    (full, 40_960, report(:extend, 0, 10, 0, 160), 0),
  )

  var a = Scene.new(pages)
  expect a.roll(size, size) == done
  expect a.region.address(a.block) == a.address + size and a.region.free_pages() == free_pages
}

test "a roll may drop nothing, or add nothing" {
  var a = Scene.new(roomy)
  expect a.roll(0, 5_000) == report(:extend, 0, 1, 0, 16)
  expect a.roll(8_192, 0) == report(:extend, 0, 0, 0, 0)
  expect a.region.size(a.block) == 996_808 and a.region.free_pages() == 780
  expect a.roll(0, 0) == report(:extend, 0, 0, 0, 0)
}

test "a roll may drop the whole block" {
  var a = Scene.new(full)
  expect a.roll(million, 100) == report(:extend, 0, 1, 0, 16)
  expect a.region.size(a.block) == 100 and a.region.free_pages() == 244
}

test "a roll that meets another block remaps only the pages that it keeps" {
  var a = Scene.new(roomy)
  a.region.compact()
  b = block_of(edit a.region, pattern(4_096, seed: 3))
  a.region.compact()
  expect a.roll(409_600, 409_600) == report(:remap, 0, 100, 145, 5_968)
  expect a.region.address(b) == 1_003_520 and a.region.free_pages() == 778
  expect bytes_of(a.region, b) == pattern(4_096, seed: 3)
}

test "a roll can use the addresses that it frees" {
  var a = Scene.new(full, Options { address_ratio: 1 })
  expect a.roll(40_960, 40_960) == report(:remap, 0, 10, 235, 5_968)
}

test "a roll slides the block if keeping its offsets would take a page too many" {
  var a = Scene.new(full)
  expect a.roll(4_000, each(4_000, 7_520)) == report(:copy, 996_000, 245, 0, 999_920)
}

test "a roll that's out of pages drops nothing" {
  var a = Scene.new(full)
  drop = each(0, 4_000, 40_960, million)

  // The last page has room for 3,520 more bytes.
  a.refuses(:out_of_pages, (edit region, block) => region.roll(block, drop, pattern(drop + 3_521)))
  expect a.region.free_pages() == 0
}

test "a roll that's out of addresses drops nothing, and compacting makes room for it" {
  var a = Scene.new(roomy, Options { address_ratio: 2 })

  // These leave no run of addresses that's as long as the 1,000 pages that the roll needs.
  for _ in 0..2 {
    a.region.trim(a.region.allocate(400 * 4096), front: 399 * 4096)
  }

  a.refuses(
    :out_of_addresses,
    (edit region, block) => region.roll(block, 40_960, pattern(3_136_960)),
  )
  expect a.region.free_pages() == 777

  a.region.compact()
  expect a.roll(40_960, 3_136_960) == report(:remap, 0, 765, 235, 18_048)
}

test "a roll can't drop bytes that the block didn't have, but a dead handle is refused first" {
  var a = Scene.new(roomy)
  drop = each(-1, 1_000_001, Int.max_value(), Int.min_value())
  fresh = pattern(each(10, 5 * million))
  a.refuses_range((edit region, block) => region.roll(block, drop, fresh))
}
