// Fills a large region with exposures, grows, joins, shortens and rolls them, and checks every
// byte. It prints how long each part took. The region's size in MiB may be given as an argument.

import remap { Block, Region, Report }
import ./exposures { check_exposures, stamp }

const mib = 1 << 20

// Past 4 GiB, so that neither the joined array's size nor a place in the region fits in 32 bits.
const default_size = 4200

// A multiple of 8, so that an exposure is made of whole words, but not of the page size.
const exposure_size = 4 * mib + 2888

// Adds the exposures from `first` up to `end`, going both ways from `middle`.
fn observe(edit region: Region, block: Block, first: Int, middle: Int, end: Int) {
  var exposure = List.filled(exposure_size, u8(0))
  for number in middle..end {
    stamp(edit exposure, number)
    region.append(block, exposure)
  }

  for number in reverse first..middle {
    stamp(edit exposure, number)
    region.prepend(block, exposure)
  }
}

fn timed<T, E>(label: Str, run: fn() -> T fails E) -> T fails E {
  start = Clock.monotonic()
  answer = run()
  Console.print("{label}: {Clock.monotonic() - start}")
  answer
}

// Fills the region with two arrays, and joins them. If `skew` isn't 0, they don't line up.
fn fill_and_join(edit region: Region, count: Int, skew: Size) -> Report {
  half = count / 2
  left = region.allocate(0)
  timed("fill the first array", () => observe(edit region, left, 0, half / 2, half))

  guide = region.allocate_after(left, skew)
  right = region.allocate_after(guide, 0)
  region.free(guide)
  timed("fill the second array", () => observe(edit region, right, half, half, count))

  report = timed("join them", () => region.join(left, right))
  Console.print("  {report}")
  timed(
    "check every byte",
    () => check_exposures(region, left, exposure_size, List.filled_by(count, i => i)),
  )
  timed("free the array", () => region.free(left))
  report
}

// Fills the region with one array, and takes it apart.
fn fill_and_shorten(edit region: Region, count: Int) {
  block = region.allocate(0)
  observe(edit region, block, 0, 0, count)
  var numbers = List.filled_by(count, i => i)

  // One split is near the end, which is past 4 GiB, and the other moves half of the array.
  for first in [count - 2, count / 2] {
    (rest, report) =
      timed("split at exposure {first}", () => region.split(block, first * exposure_size))
    Console.print("  {report}")
    check_exposures(region, rest, exposure_size, numbers[first..])
    if region.join(block, rest).work.bytes_copied >= 4096 { panic("the parts should line up") }
  }

  for spoiled in [count - 3, count / 2] {
    report = timed(
      "cut out exposure {spoiled}",
      () => region.cut(block, spoiled * exposure_size, exposure_size),
    )
    Console.print("  {report}")
    _ = numbers.remove(spoiled)
  }

  // These would take minutes if a call so much as visited the pages that stay.
  timed("{3 * 100_000} small cuts, splits and trims", () => {
    for _ in 0..100_000 {
      size = region.size(block)
      region.cut(block, 8, 8)
      (last, _) = region.split(block, size - 16)
      region.free(last)
      region.trim(block, 8, 8)
    }
  })

  region.trim(block, exposure_size - 16 * 100_000, exposure_size - 16 * 100_000)
  numbers = copy numbers[1..numbers.size - 1]
  check_exposures(region, block, exposure_size, numbers)

  // This many exposures are a whole number of pages.
  run = 512
  if numbers.size > run {
    at = (numbers.size - run) / 2
    report = timed(
      "cut out {run} exposures",
      () => region.cut(block, at * exposure_size, run * exposure_size),
    )
    Console.print("  {report}")
    if report.work.bytes_copied >= 4096 { panic("it should remap") }
    numbers.remove_range(at, at + run)
    check_exposures(region, block, exposure_size, numbers)
  }

  timed("trim it to nothing", () => region.trim(block, front: region.size(block)))
}

// Fills the region with one array, and rolls it on by as much again.
fn fill_and_roll(edit region: Region, count: Int) {
  block = region.allocate(0)
  observe(edit region, block, 0, 0, count)
  var exposure = List.filled(exposure_size, u8(0))
  timed("{count} rolls of an exposure", () => {
    for number in count..2 * count {
      stamp(edit exposure, number)
      region.roll(block, exposure_size, exposure)
    }
  })

  // These too would take minutes if a roll visited the pages that stay.
  stamp(edit exposure, 2 * count)
  timed("{exposure_size / 8} rolls of 8 bytes", () => {
    for word in exposure.chunks(8) { region.roll(block, 8, word) }
  })

  check_exposures(region, block, exposure_size, List.filled_by(count, i => count + 1 + i))

  stamp(edit exposure, 0)
  timed("drop all but one", () => _ = region.roll(block, (count - 1) * exposure_size, exposure))
  check_exposures(region, block, exposure_size, [2 * count, 0])
  region.free(block)
}

// Times the calls whose cost is mostly bookkeeping, with many blocks in the region.
fn many_small_calls(edit region: Region) {
  count = min(100_000, region.free_pages() / 4)
  blocks = timed("{count} allocations", () => List.filled_by(count, _ => region.allocate(100)))
  timed("{10 * count} appends of 64 bytes", () => {
    for block in blocks {
      for _ in 0..10 { region.append(block, [u8(7); 64]) }
    }
  })

  timed("{count - 1} joins", () => {
    for block in blocks[1..] { region.join(blocks[0], block) }
  })

  if region.size(blocks[0]) != count * 740 { panic("the small blocks weren't all joined") }
  region.free(blocks[0])
}

fn main() {
  size = if Env.args() is [given] {
    given.to_int() else panic("give a size in MiB")
  } else {
    default_size
  }

  pages = size * mib / 4096
  count = (size * mib - 4 * 4096) / exposure_size
  var region = timed("make a region of {size} MiB", () => Region.new(pages))

  remapped = fill_and_join(edit region, count, 0)
  if remapped.method != :remap or remapped.work.bytes_copied >= 4096 { panic("it should remap") }
  copied = fill_and_join(edit region, count, 1)
  if copied.work.bytes_copied != count / 2 * exposure_size { panic("it should copy the smaller") }

  fill_and_shorten(edit region, count)
  fill_and_roll(edit region, count)
  many_small_calls(edit region)
  if region.free_pages() != pages { panic("pages were lost") }
}
