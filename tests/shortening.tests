// Trims, splits and cuts, as a caller sees them. Most are of an array of a million bytes, which has
// 245 pages.

import random
import remap { Block, Options, Region }

const million = 1_000_000
const full = 245
const roomy = 1024

fn pattern(size: Size) -> List<u8> {
  var rng = random.new(1)
  rng.bytes(size)
}

// A region with one block in it, and that block's bytes and address.
type Scene { region: Region, block: Block, bytes: List<u8>, address: Int }

fn Scene.new(pages: Size, options: Options = Options {}) -> Scene {
  var region = Region.new(pages, options)
  block = region.allocate(million)
  bytes = pattern(million)
  region.write(block, 0, bytes)
  address = region.address(block) else panic("it isn't empty")
  Scene { region, block, bytes, address }
}

fn bytes_of(region: Region, block: Block) -> List<u8> { region.read(block, 0, region.size(block)) }

test "a trim frees pages at once, and what it removed doesn't come back" {
  var a = Scene.new(full)
  place = a.region.translate(a.address + 10_000)
  a.region.trim(a.block, 10_000, 1_000)
  expect bytes_of(a.region, a.block) == a.bytes[10_000..999_000]
  expect a.region.address(a.block) == a.address + 10_000 and a.region.free_pages() == 3
  expect a.region.translate(a.address + 10_000) == place

  a.region.grow(a.block, 10_000, 1_000)
  expect bytes_of(a.region, a.block)
    == List.filled(10_000, u8(0)) + a.bytes[10_000..999_000] + List.filled(1_000, u8(0))

  a.region.trim(a.block, front: million)
  expect a.region.size(a.block) == 0 and a.region.address(a.block) is none
  expect a.region.free_pages() == 245
}

test "an end that isn't trimmed keeps its offset, even if the block is emptied" {
  var a = Scene.new(full)
  a.region.trim(a.block, front: 100)
  (front, back, offset) = each((999_900, 0, million % 4096), (0, 999_900, 100))
  a.region.trim(a.block, front, back)
  a.region.append(a.block, "x")
  expect (try a.region.address(a.block)) % 4096 == offset
}

test "a trim outside its block is refused, but a dead handle is refused first" {
  var a = Scene.new(roomy)
  before = copy a.region.bytes()
  most = Int.max_value()
  (front, back) = each((600_000, 400_001), (-1, 0), (0, -1), (most, most), (1, Int.min_value()))
  expect a.region.trim(a.block, front, back) fails :out_of_bounds
  expect a.region.bytes() == before and bytes_of(a.region, a.block) == a.bytes

  a.region.free(a.block)
  expect a.region.trim(a.block, front, back) fails :no_such_block
}
