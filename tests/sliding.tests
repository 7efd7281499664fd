// When bytes slide, and when a call is refused instead.

import remap { Block, Options, Refusal, Region, Report }
import ./helpers { block_of, bytes_of, expect_refused, pattern, report }

const a_size = 20_480
const added = "12345678"

// One page is free, but A can't have a sixth at any address: "AAAAAB____C_____".
type BrokenUp { region: Region, a: Block, b: Block, c: Block }

fn BrokenUp.new() -> BrokenUp {
  var region = Region.new(8, Options { address_ratio: 2 })
  a = block_of(edit region, pattern(a_size))
  region.compact()
  b = block_of(edit region, pattern(4_096, seed: 2))
  region.compact()
  c = block_of(edit region, pattern(8_192, seed: 3))
  region.compact()
  for _ in 0..3 { region.roll(c, 4_096, pattern(4_096, seed: 3)) }
  region.trim(c, front: 4_096)
  expect region.address(a) == 0 and region.address(b) == 20_480 and region.address(c) == 40_960
  expect region.free_pages() == 1
  BrokenUp { region, a, b, c }
}

// Makes a call that has to be refused and change nothing. Then compacts, and makes it again.
fn BrokenUp.second_try(edit self, call: fn(edit Region) -> Report fails Refusal) -> Report {
  expect_refused(edit @region, [@a, @b, @c], :out_of_addresses, call)
  @region.compact()
  done = call(edit @region)
  expect bytes_of(@region, @b) == pattern(4_096, seed: 2)
  expect bytes_of(@region, @c) == pattern(4_096, seed: 3)
  done
}

test "a roll that lacks only addresses is refused, and remaps after compacting" {
  var scene = BrokenUp.new()
  a = scene.a
  done = scene.second_try((edit region) => region.roll(a, 8, added))
  expect done == report(:remap, 0, 1, 5, 2_144)
  expect bytes_of(scene.region, a) == concat([pattern(a_size)[8..], added])
}

test "an append that lacks only addresses is refused, and remaps after compacting" {
  var scene = BrokenUp.new()
  a = scene.a
  scene.region.trim(a, front: 8)
  done = scene.second_try((edit region) => region.append(a, added))
  expect done == report(:remap, 0, 1, 5, 2_144)
  expect bytes_of(scene.region, a) == concat([pattern(a_size)[8..], added])
}

test "a prepend that lacks only addresses is refused, and remaps after compacting" {
  var scene = BrokenUp.new()
  a = scene.a
  scene.region.trim(a, back: 8)
  done = scene.second_try((edit region) => region.prepend(a, added))
  expect done == report(:remap, 0, 1, 5, 2_144)
  expect bytes_of(scene.region, a) == concat([added, pattern(a_size)[..a_size - 8]])
}

test "a growth by zeros that lacks only addresses is refused, and remaps after compacting" {
  var scene = BrokenUp.new()
  a = scene.a
  scene.region.trim(a, front: 8)
  done = scene.second_try((edit region) => region.grow(a, back: 8))
  expect done == report(:remap, 0, 1, 5, 2_144)
  expect bytes_of(scene.region, a) == pattern(a_size)[8..] + List.filled(8, u8(0))
}

test "a join that lacks only addresses is refused, and remaps after compacting" {
  var scene = BrokenUp.new()
  a = scene.a
  scene.region.trim(a, front: 8)
  d = block_of(edit scene.region, added)
  expect_refused(edit scene.region, [d], :out_of_addresses, (edit region) => region.join(a, d))
  expect scene.second_try((edit region) => region.join(a, d)) == report(:remap, 0, 0, 6, 2_144)
  expect bytes_of(scene.region, a) == concat([pattern(a_size)[8..], added])
}

test "even an empty block is refused, rather than lose its offset for want of addresses" {
  var scene = BrokenUp.new()
  a = scene.a
  drop = each(0, 8)
  scene.region.trim(a, front: 8 - drop, back: a_size - 8)
  fresh = pattern(a_size, seed: 4)
  done = scene.second_try((edit region) => {
    if drop == 0 { region.append(a, fresh) } else { region.roll(a, drop, fresh) }
  })

  expect done == report(:extend, 0, 6, 0, 96)
  expect bytes_of(scene.region, a) == fresh and (try scene.region.address(a)) % 4_096 == 8
}

test "a roll that lacks a page slides" {
  var scene = BrokenUp.new()
  _ = scene.region.allocate(1)
  expect scene.region.roll(scene.a, 8, added) == report(:copy, 20_472, 5, 0, 20_552)
  expect bytes_of(scene.region, scene.a) == concat([pattern(a_size)[8..], added])
}

test "a prepend that slides leaves room for more at the front" {
  var region = Region.new(2)
  a = block_of(edit region, pattern(8_092))
  expect region.prepend(a, added) == report(:copy, 8_092, 2, 0, 8_124)
  expect (try region.address(a)) % 4_096 == 64
  expect bytes_of(region, a) == concat([added, pattern(8_092)])

  expect region.prepend(a, pattern(64, seed: 2)) == report(:extend, 0, 0, 0, 0)
  expect bytes_of(region, a) == concat([pattern(64, seed: 2), added, pattern(8_092)])
}

test "at an address_ratio of 1, a roll that lacks only addresses slides" {
  var region = Region.new(4, Options { address_ratio: 1 })
  a = block_of(edit region, pattern(8_192))
  region.compact()
  b = block_of(edit region, pattern(4_096, seed: 2))
  region.compact()
  expect region.roll(a, 8, added) == report(:copy, 8_184, 2, 0, 8_216)
  expect bytes_of(region, a) == concat([pattern(8_192)[8..], added])
  expect bytes_of(region, b) == pattern(4_096, seed: 2) and region.free_pages() == 1
}
