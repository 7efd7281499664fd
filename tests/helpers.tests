import random
import remap { Block, Method, Refusal, Region, Report, Work }

pub fn pattern(size: Size, seed: u32 = 1) -> List<u8> {
  var rng = random.new(seed)
  rng.bytes(size)
}

pub fn block_of(edit region: Region, bytes: [u8]) -> Block {
  block = region.allocate(bytes.size)
  region.write(block, 0, bytes)
  block
}

pub fn bytes_of(region: Region, block: Block) -> List<u8> {
  region.read(block, 0, region.size(block))
}

// Makes a call that has to be refused for this reason, and leave the region and `blocks` alone.
pub fn expect_refused<T>(
  edit region: Region,
  blocks: [Block],
  reason: Refusal,
  call: fn(edit Region) -> T fails Refusal,
) {
  before = snapshot(region, blocks)
  _ = call(edit region) catch refusal {
    expect refusal == reason and snapshot(region, blocks) == before
    return
  }

  panic("the call should have been refused: {reason}")
}

data Snapshot { bytes: List<u8>, free_pages: Int, blocks: List<(Int?, List<u8>)> }

fn snapshot(region: Region, blocks: [Block]) -> Snapshot {
  Snapshot {
    bytes: region.bytes(),
    free_pages: region.free_pages(),
    blocks: blocks.map(block => (region.address(block), bytes_of(region, block))),
  }
}

pub fn report(
  method: Method,
  bytes_copied: Int,
  pages_mapped: Int,
  pages_remapped: Int,
  cost: Int,
) -> Report {
  Report { method, work: Work { bytes_copied, pages_mapped, pages_remapped }, cost }
}
