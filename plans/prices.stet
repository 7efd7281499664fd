// The cost model.

part of plans

// The price of each kind of work. By default, the unit is the time that it takes to copy a byte.
pub data Costs {
  byte_copied: u32 = 1,
  page_mapped: u32 = 16,
  page_remapped: u32 = 16,

  // Charged once if any page is remapped, as a real processor would have to flush its TLB.
  flush: u32 = 2048,
}

// What a call did. Filling in the bytes that it added isn't counted, since every method has to.
pub data Work {
  // Bytes that a block already had, and that were copied to other places in the region.
  bytes_copied: Int = 0,

  // Free pages that were put to use.
  pages_mapped: Int = 0,

  // Pages that were given a new address, with their data left where it was.
  pages_remapped: Int = 0,
}

pub fn Work.add(edit self, more: Work) {
  @bytes_copied += more.bytes_copied
  @pages_mapped += more.pages_mapped
  @pages_remapped += more.pages_remapped
}

pub fn Costs.of(self, work: Work) -> i128 {
  claim result == price(effort_of(work), self)

  i128(work.bytes_copied) * @byte_copied
    + i128(work.pages_mapped) * @page_mapped
    + i128(work.pages_remapped) * @page_remapped
    + if work.pages_remapped > 0 { i128(@flush) } else { 0 }
}

// Plans are compared by this. A tie in cost goes to the one that copies less, and then remaps less.
fn rank_of(work: Work, costs: Costs) -> (i128, Int, Int) {
  (costs.of(work), work.bytes_copied, work.pages_remapped)
}

// Returns the prices by which to plan each block's move, when one call packs them in this order
// from page 0 on. The moves share one flush, so it's free to each if their remaps together save its
// price.
pub fn costs_for_packing(blocks: [Span], page_size: PageSize, costs: Costs) -> Costs {
  claim never panics
  claim result == costs or result == Costs { ..costs, flush: 0 }

  without_flush = Costs { ..costs, flush: 0 }
  var saving: i128 = 0, first_hole = 0
  for block in blocks {
    pages = block.pages(page_size)
    if pages.first == first_hole {
      first_hole = pages.end  // This block stays where it is.
      continue
    }

    copying = Work { bytes_copied: block.size(), pages_mapped: pages.count() }
    remapping = Work { pages_remapped: pages.count() }
    saving += max(0, without_flush.of(copying) - without_flush.of(remapping))
    if saving >= costs.flush { return without_flush }
  }

  costs
}
