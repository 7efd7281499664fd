// Keeps the last seven exposures in a region that couldn't hold an eighth, by trimming the oldest
// before each new one is appended.

import remap { Region }

const exposure_size = 8_392_320
const kept = 7
const nights = 100

// Each 8-byte word holds its position among all the exposures, so any misplaced byte shows.
fn exposure(number: Int) -> List<u8> {
  var bytes = List.filled(exposure_size, u8(0))
  for at in 0..exposure_size by 8 { bytes.store_le64(at, u64(number * exposure_size + at)) }
  bytes
}

fn main() {
  var region = Region.new(16_384)
  block = region.allocate(kept * exposure_size)
  for number in 0..kept {
    region.write(block, number * exposure_size, exposure(number))
  }

  for number in kept..kept + nights {
    region.trim(block, front: exposure_size)
    report = region.append(block, exposure(number))
    if report.work.bytes_copied != 0 { panic("appending exposure {number} copied bytes") }
  }

  if region.size(block) != kept * exposure_size { panic("the block has the wrong size") }
  for i in 0..kept {
    if region.read(block, i * exposure_size, exposure_size) != exposure(nights + i) {
      panic("exposure {nights + i} was damaged")
    }
  }
}
