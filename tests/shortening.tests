// Trims, splits and cuts, as a caller sees them.

import remap { Costs, Options, Region }
import ./helpers { block_of, bytes_of, expect_refused, pattern, report }
import ./scene { Scene, full, million, roomy }

test "a trim frees pages at once, and what it removed doesn't come back" {
  var a = Scene.new(full)
  place = a.region.translate(a.address + 10_000)
  a.region.trim(a.block, 10_000, 1_000)
  expect bytes_of(a.region, a.block) == a.bytes[10_000..999_000]
  expect a.region.address(a.block) == a.address + 10_000 and a.region.free_pages() == 3
  expect a.region.translate(a.address + 10_000) == place

  a.region.grow(a.block, 10_000, 1_000)
  expect bytes_of(a.region, a.block)
    == List.filled(10_000, u8(0)) + a.bytes[10_000..999_000] + List.filled(1_000, u8(0))

  a.region.trim(a.block, front: million)
  expect a.region.size(a.block) == 0 and a.region.address(a.block) is none
  expect a.region.free_pages() == 245
}

test "an end that isn't trimmed keeps its offset, even if the block is emptied" {
  var a = Scene.new(full)
  a.region.trim(a.block, front: 100)
  (front, back, offset) = each((999_900, 0, million % 4096), (0, 999_900, 100))
  a.region.trim(a.block, front, back)
  a.region.append(a.block, "x")
  expect (try a.region.address(a.block)) % 4096 == offset
}

test "a trim outside its block is refused, but a dead handle is refused first" {
  var a = Scene.new(roomy)
  most = Int.max_value()
  (front, back) = each((600_000, 400_001), (-1, 0), (0, -1), (most, most), (1, Int.min_value()))
  a.refuses_range((edit region, block) => region.trim(block, front, back))
}

test "a split in mid-page takes one page, and its parts join again by remapping" {
  var a = Scene.new(roomy)
  (rest, done) = a.region.split(a.block, 303_000)
  expect done == report(:remap, 104, 1, 74, 3_352)
  expect bytes_of(a.region, a.block) == a.bytes[..303_000]
  expect bytes_of(a.region, rest) == a.bytes[303_000..]
  expect a.region.address(rest) == a.address + 303_000 and a.region.free_pages() == 778

  expect a.region.join(a.block, rest) == report(:remap, 104, 0, 74, 3_336)
  expect bytes_of(a.region, a.block) == a.bytes and a.region.free_pages() == 779

  (last, copied) = a.region.split(a.block, 999_900)
  expect copied == report(:copy, 100, 1, 0, 116)
  expect bytes_of(a.region, a.block) == a.bytes[..999_900]
  expect bytes_of(a.region, last) == a.bytes[999_900..]
}

test "a split at the back makes an empty block that keeps that offset" {
  var a = Scene.new(roomy)
  (rest, done) = a.region.split(a.block, million)
  expect done == report(:extend, 0, 0, 0, 0)
  expect a.region.size(rest) == 0 and a.region.address(rest) is none

  fresh = pattern(million, seed: 2)
  expect a.region.append(rest, fresh) == report(:extend, 0, 245, 0, 3_920)
  expect (try a.region.address(rest)) % 4096 == 576
  expect bytes_of(a.region, a.block) == a.bytes and bytes_of(a.region, rest) == fresh
}

test "a full region can only be split at a page boundary or an end" {
  var a = Scene.new(full)
  a.refuses(:out_of_pages, (edit region, block) => region.split(block, 303_000))

  (rest, done) = a.region.split(a.block, 409_600)
  expect done == report(:extend, 0, 0, 0, 0) and bytes_of(a.region, rest) == a.bytes[409_600..]

  (first, also_done) = a.region.split(a.block, 0)
  expect also_done == report(:extend, 0, 0, 0, 0) and a.region.size(a.block) == 0
  expect a.region.address(first) == a.address and bytes_of(a.region, first) == a.bytes[..409_600]
}

test "a split is refused if neither part has a range to go to" {
  var region = Region.new(8, Options { address_ratio: 1 })
  bytes = pattern(24_576)
  block = block_of(edit region, bytes)
  region.compact()
  _ = region.allocate(4_096)
  region.compact()
  expect_refused(edit region, [block], :out_of_addresses, (edit it) => it.split(block, 10_000))

  (rest, done) = region.split(block, 100)
  expect done == report(:copy, 100, 1, 0, 116) and region.address(block) == 28_672
  expect bytes_of(region, block) == bytes[..100] and bytes_of(region, rest) == bytes[100..]
}

test "compacting makes room for a split, at an address_ratio of 2" {
  var region = Region.new(32, Options { address_ratio: 2 })
  bytes = pattern(24_576)
  block = block_of(edit region, bytes)
  region.compact()
  _ = region.allocate(4_096)

  // This leaves no three free pages in a row, and either part needs at least that.
  for _ in 0..19 { region.trim(region.allocate(8_192), front: 4_096) }
  expect region.split(block, 10_000) fails :out_of_addresses

  region.compact()
  (rest, _) = region.split(block, 10_000)
  expect bytes_of(region, block) == bytes[..10_000] and bytes_of(region, rest) == bytes[10_000..]
}

test "a split that's a tie leaves the earlier bytes at their addresses" {
  var a = Scene.new(roomy, Options { costs: Costs { flush: each(u32(0), u32(1 << 30)) } })
  a.region.trim(a.block, back: million - 5 * 4096)
  _ = a.region.split(a.block, 5 * 2048)
  expect a.region.address(a.block) == a.address
}

test "a split outside its block is refused, but a dead handle is refused first" {
  var a = Scene.new(roomy)
  at = each(1_000_001, -1, Int.max_value(), Int.min_value())
  a.refuses_range((edit region, block) => region.split(block, at))
}

test "a cut of whole pages remaps a side, with no free page or address" {
  var a = Scene.new(full, Options { address_ratio: 1 })
  expect a.region.cut(a.block, 303_000, 40_960) == report(:remap, 104, 0, 74, 3_336)
  expect bytes_of(a.region, a.block) == a.bytes[..303_000] + a.bytes[343_960..]
  expect a.region.address(a.block) == a.address + 40_960 and a.region.free_pages() == 10
}

test "any other cut copies the cheaper side, and the later one in a tie" {
  (at, size, done, shift, free_pages) = each(
    (900_000, 2_880, report(:copy, 97_120, 24, 0, 97_504), 0, 1),
    (1_000, 2_880, report(:copy, 1_000, 0, 0, 1_000), 2_880, 0),
    (100, 999_800, report(:copy, 100, 0, 0, 100), 0, 244),
  )

  var a = Scene.new(full)
  expect a.region.cut(a.block, at, size) == done
  expect bytes_of(a.region, a.block) == a.bytes[..at] + a.bytes[at + size..]
  expect a.region.address(a.block) == a.address + shift and a.region.free_pages() == free_pages
}

test "a cut at an end is a trim, and a cut of nothing changes nothing" {
  (at, size, shift) = each((0, 10_000, 10_000), (990_000, 10_000, 0), (0, 0, 0), (303_000, 0, 0))
  var a = Scene.new(full)
  expect a.region.cut(a.block, at, size) == report(:extend, 0, 0, 0, 0)
  expect bytes_of(a.region, a.block) == a.bytes[..at] + a.bytes[at + size..]
  expect a.region.address(a.block) == a.address + shift
}

test "a cut of a whole block keeps its handle, and the offset of its front" {
  var a = Scene.new(full)
  a.region.trim(a.block, front: 100)
  expect a.region.cut(a.block, 0, 999_900) == report(:extend, 0, 0, 0, 0)
  expect a.region.size(a.block) == 0 and a.region.free_pages() == 245
  a.region.append(a.block, "x")
  expect (try a.region.address(a.block)) % 4096 == 100
}

test "a cut outside its block is refused, but a dead handle is refused first" {
  var a = Scene.new(roomy)
  most = Int.max_value()
  (at, size) =
    each((999_999, 2), (5, -1), (-1, 1), (1_000_001, 0), (most, most), (1, Int.min_value()))
  a.refuses_range((edit region, block) => region.cut(block, at, size))
}
