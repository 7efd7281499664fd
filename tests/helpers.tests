import random
import remap { Block, Method, Region, Report, Work }

pub fn pattern(size: Size, seed: u32 = 1) -> List<u8> {
  var rng = random.new(seed)
  rng.bytes(size)
}

pub fn block_of(edit region: Region, bytes: [u8]) -> Block {
  block = region.allocate(bytes.size)
  region.write(block, 0, bytes)
  block
}

pub fn bytes_of(region: Region, block: Block) -> List<u8> {
  region.read(block, 0, region.size(block))
}

pub fn report(
  method: Method,
  bytes_copied: Int,
  pages_mapped: Int,
  pages_remapped: Int,
  cost: Int,
) -> Report {
  Report { method, work: Work { bytes_copied, pages_mapped, pages_remapped }, cost }
}
