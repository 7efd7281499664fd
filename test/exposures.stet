// The exposures that the scripts in this folder put in their arrays.

import remap { Block, Region }

// Makes this the exposure with that number. Its size has to be a multiple of 8. Each 8-byte word
// holds its position among all the exposures, so any misplaced byte shows.
pub fn stamp(edit exposure: [u8], number: Int) {
  for at in 0..exposure.size by 8 { exposure.store_le64(at, u64(number * exposure.size + at)) }
}

// Panics unless the block has just these exposures, in this order.
pub fn check_exposures(region: Region, block: Block, exposure_size: Size, numbers: [Int]) {
  if region.size(block) != numbers.size * exposure_size { panic("the array has the wrong size") }
  var exposure = List.filled(exposure_size, u8(0))
  for i, number in numbers {
    stamp(edit exposure, number)
    if region.read(block, i * exposure_size, exposure_size) != exposure {
      panic("exposure {number} was damaged")
    }
  }
}
