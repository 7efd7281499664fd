// Keeps the last seven exposures in a region that couldn't hold an eighth. It's done once by
// trimming the oldest before each new one is appended, and once by rolling.

import remap { Block, Refusal, Region, Report }
import ./exposures { check_exposures, stamp }

const exposure_size = 8_392_320
const kept = 7
const nights = 100

fn keep_window(pages: Size, advance: fn(edit Region, Block, [u8]) -> Report fails Refusal) {
  var region = Region.new(pages), exposure = List.filled(exposure_size, u8(0))
  block = region.allocate(kept * exposure_size)
  for number in 0..kept {
    stamp(edit exposure, number)
    region.write(block, number * exposure_size, exposure)
  }

  for number in kept..kept + nights {
    stamp(edit exposure, number)
    report = advance(edit region, block, exposure)
    if report.work.bytes_copied != 0 { panic("appending exposure {number} copied bytes") }
  }

  check_exposures(region, block, exposure_size, List.filled_by(kept, i => nights + i))
}

fn main() {
  keep_window(16_384, (edit region, block, bytes) => {
    region.trim(block, front: exposure_size)
    region.append(block, bytes)
  })

  keep_window(14_344, (edit region, block, bytes) => region.roll(block, exposure_size, bytes))
}
