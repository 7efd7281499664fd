// Rolls a window on for a long time, while some of the exposures that leave it are split off and
// kept. Those break up the free addresses, so the caller compacts when it's told to.

import remap { Block, Refusal, Region }
import ./exposures { check_exposures, stamp }

fn with_room<T>(edit region: Region, call: fn(edit Region) -> T fails Refusal) -> T {
  call(edit region) catch :out_of_addresses {
    region.compact()
    call(edit region)
  }
}

fn observe(pages: Size, exposure_size: Size, in_window: Size, steps: Int, keep_every: Int) {
  var region = Region.new(pages), exposure = List.filled(exposure_size, u8(1))
  var window = region.allocate(in_window * exposure_size), kept = List<Block>()
  for number in 0..in_window {
    stamp(edit exposure, number)
    region.write(window, number * exposure_size, exposure)
  }

  for step in 1..=steps {
    stamp(edit exposure, in_window + step - 1)
    report = if step % keep_every == 0 {
      (rest, _) = with_room(edit region, (edit it) => it.split(window, exposure_size))
      kept.push(window)
      window = rest
      with_room(edit region, (edit it) => it.append(window, exposure))
    } else {
      with_room(edit region, (edit it) => it.roll(window, exposure_size, exposure))
    }

    if report.method == :copy { panic("step {step} copied the window") }
  }

  check_exposures(region, window, exposure_size, List.filled_by(in_window, i => steps + i))
  for i, block in kept {
    check_exposures(region, block, exposure_size, [(i + 1) * keep_every - 1])
  }
}

fn main() {
  observe(56_400, exposure_size: 23_040, in_window: 10_000, steps: 200_000, keep_every: 10_000)
  observe(1_913, exposure_size: 46_080, in_window: 103, steps: 12_000, keep_every: 200)
}
