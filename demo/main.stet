// A night at the telescope. The region has 64 MiB, and the archive grows to nearly all of it, so
// there's never room for a second copy.

import remap { Region, Report, Work }

// 1,500 by 1,000 pixels of 16 bits, which isn't a whole number of pages.
const exposure_size = 3_000_000

fn exposure(number: u8) -> List<u8> { List.filled(exposure_size, number) }

fn show(step: Str, report: Report) {
  Work { bytes_copied, pages_mapped, pages_remapped } = report.work
  Console.print("{step}: {report.method}, at a cost of {report.cost}")
  Console.print("  bytes: {bytes_copied} copied")
  Console.print("  pages: {pages_mapped} mapped, {pages_remapped} remapped")
}

fn main() {
  var region = Region.new(pages: 16_384)
  archive = region.allocate(0)
  for number in 3..=10 { region.append(archive, exposure(u8(number))) }
  show("Append an exposure", region.append(archive, exposure(11)))
  show("Put two older ones in front", region.prepend(archive, exposure(1) + exposure(2)))

  // Tonight's array starts where the archive ends in its page, so their pages will fit together.
  tonight = region.allocate_after(archive, 0)
  for number in 12..=20 { region.append(tonight, exposure(u8(number))) }
  show("Join tonight's nine", region.join(archive, tonight))

  // This one wasn't made to fit, so its bytes have to shift within their pages.
  visitor = region.allocate(exposure_size)
  region.write(visitor, 0, exposure(21))
  show("Join a visitor's one", region.join(archive, visitor))

  _ = region.grow(archive, back: 2 * exposure_size) catch refusal {
    Console.print("Make room for two more: {refusal}")
  }

  count = region.size(archive) / exposure_size
  numbers = List.filled_by(count, i => Int(region.read(archive, i * exposure_size, 1)[0]))
  Console.print("The archive has the exposures {numbers}")
}
