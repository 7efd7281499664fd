// The array of a million bytes that most tests of trims, splits, cuts and rolls start from.

import remap { Block, Options, Refusal, Region }
import ./helpers { block_of, bytes_of, expect_refused, pattern }

pub const million = 1_000_000

// Sizes for its region, in pages. The array takes 245.
pub const full = 245
pub const roomy = 1024

// A region with one block in it, and that block's bytes and address.
pub data Scene { region: Region, block: Block, bytes: List<u8>, address: Int }

pub fn Scene.new(pages: Size, options: Options = Options {}) -> Scene {
  var region = Region.new(pages, options)
  bytes = pattern(million)
  block = block_of(edit region, bytes)
  address = region.address(block) else panic("it isn't empty")
  Scene { region, block, bytes, address }
}

pub fn Scene.refuses<T>(
  edit self,
  reason: Refusal,
  call: fn(edit Region, Block) -> T fails Refusal,
) {
  block = @block
  expect_refused(edit @region, [block], reason, (edit region) => call(edit region, block))
  expect bytes_of(@region, block) == @bytes and @region.address(block) == @address
}

// The call's range is outside the block. Once that's freed, it's the handle that's refused.
pub fn Scene.refuses_range<T>(edit self, call: fn(edit Region, Block) -> T fails Refusal) {
  @refuses(:out_of_bounds, call)
  block = @block
  @region.free(block)
  expect_refused(edit @region, [], :no_such_block, (edit region) => call(edit region, block))
}
