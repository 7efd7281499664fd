// Rolls a window on for a long time, while some of the exposures that leave it are split off and
// kept. Those break up the free addresses, so the caller compacts when it's told to.

import remap { Block, Refusal, Region }

// Stamps the exposure's number all along it, more than once in each page.
fn stamp(edit exposure: [u8], number: Int) {
  for at in 0..exposure.size by 2_880 { exposure.store_le64(at, u64(number * exposure.size + at)) }
}

fn with_room<T>(edit region: Region, call: fn(edit Region) -> T fails Refusal) -> T {
  call(edit region) catch :out_of_addresses {
    region.compact()
    call(edit region)
  }
}

fn observe(pages: Size, exposure_size: Size, in_window: Size, steps: Int, keep_every: Int) {
  var region = Region.new(pages), exposure = List.filled(exposure_size, u8(1))
  var window = region.allocate(in_window * exposure_size), kept = List<Block>()
  for number in 0..in_window {
    stamp(edit exposure, number)
    region.write(window, number * exposure_size, exposure)
  }

  for step in 1..=steps {
    stamp(edit exposure, in_window + step - 1)
    report = if step % keep_every == 0 {
      (rest, _) = with_room(edit region, (edit it) => it.split(window, exposure_size))
      kept.push(window)
      window = rest
      with_room(edit region, (edit it) => it.append(window, exposure))
    } else {
      with_room(edit region, (edit it) => it.roll(window, exposure_size, exposure))
    }

    if report.method == :copy { panic("step {step} copied the window") }
  }

  if region.size(window) != in_window * exposure_size { panic("the window has the wrong size") }
  for i in 0..in_window {
    stamp(edit exposure, steps + i)
    if region.read(window, i * exposure_size, exposure_size) != exposure {
      panic("exposure {steps + i} was damaged")
    }
  }

  for i, block in kept {
    stamp(edit exposure, (i + 1) * keep_every - 1)
    if region.read(block, 0, region.size(block)) != exposure {
      panic("a kept exposure was damaged")
    }
  }
}

fn main() {
  observe(56_400, exposure_size: 23_040, in_window: 10_000, steps: 200_000, keep_every: 10_000)
  observe(1_913, exposure_size: 46_080, in_window: 103, steps: 12_000, keep_every: 200)
}
