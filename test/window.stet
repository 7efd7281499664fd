// Keeps the last seven exposures in a region that couldn't hold an eighth. It's done once by
// trimming the oldest before each new one is appended, and once by rolling.

import remap { Block, Refusal, Region, Report }

const exposure_size = 8_392_320
const kept = 7
const nights = 100

// Each 8-byte word holds its position among all the exposures, so any misplaced byte shows.
fn exposure(number: Int) -> List<u8> {
  var bytes = List.filled(exposure_size, u8(0))
  for at in 0..exposure_size by 8 { bytes.store_le64(at, u64(number * exposure_size + at)) }
  bytes
}

fn keep_window(pages: Size, advance: fn(edit Region, Block, [u8]) -> Report fails Refusal) {
  var region = Region.new(pages)
  block = region.allocate(kept * exposure_size)
  for number in 0..kept {
    region.write(block, number * exposure_size, exposure(number))
  }

  for number in kept..kept + nights {
    report = advance(edit region, block, exposure(number))
    if report.work.bytes_copied != 0 { panic("appending exposure {number} copied bytes") }
  }

  if region.size(block) != kept * exposure_size { panic("the block has the wrong size") }
  for i in 0..kept {
    if region.read(block, i * exposure_size, exposure_size) != exposure(nights + i) {
      panic("exposure {nights + i} was damaged")
    }
  }
}

fn main() {
  keep_window(16_384, (edit region, block, bytes) => {
    region.trim(block, front: exposure_size)
    region.append(block, bytes)
  })

  keep_window(14_344, (edit region, block, bytes) => region.roll(block, exposure_size, bytes))
}
