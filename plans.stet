// The cost model, and the choice of how to grow a block. Nothing here touches memory.

import ./spans { PageSize, Span }

// The price of each kind of work. By default, the unit is the time that it takes to copy a byte.
pub data Costs {
  byte_copied: u32 = 1,
  page_mapped: u32 = 16,
  page_remapped: u32 = 16,

  // Charged once if any page is remapped, as a real processor would have to flush its TLB.
  flush: u32 = 2048,
}

// What a call did. Filling in the bytes that it added isn't counted, since every method has to.
pub data Work {
  // Bytes that a block already had, and that were copied to other pages.
  bytes_copied: Int = 0,

  // Free pages that were put to use.
  pages_mapped: Int = 0,

  // Pages that were given a new address, with their data left where it was.
  pages_remapped: Int = 0,
}

pub fn Costs.of(self, work: Work) -> i128 {
  i128(work.bytes_copied) * @byte_copied
    + i128(work.pages_mapped) * @page_mapped
    + i128(work.pages_remapped) * @page_remapped
    + if work.pages_remapped > 0 { i128(@flush) } else { 0 }
}

// With `extend`, no byte changes its address. With `remap`, pages change theirs. With `copy`, a
// whole block is copied to other pages.
pub type Method = extend | remap | copy

// How a block gets to addresses that are `shift` higher. Its `kept` bytes travel with their pages,
// and its `copied` bytes are copied. The two parts are adjacent, and have no page in common.
pub data Move { kept: Span, copied: Span, shift: Int }

// `target` is the block that results, including any bytes that are added.
pub data Plan { target: Span, move: Move }

pub fn Move.source(self) -> Span {
  Span { start: min(@kept.start, @copied.start), end: max(@kept.end, @copied.end) }
}

pub fn Move.is_remap(self) -> Bool { @shift != 0 and not @kept.is_empty() }

fn Move.is_copy(self) -> Bool { @kept.is_empty() and not @copied.is_empty() }

pub fn Plan.method(self) -> Method {
  if @move.is_copy() { :copy } else if @move.is_remap() { :remap } else { :extend }
}

pub fn Plan.work(self, page_size: PageSize) -> Work {
  kept_pages = @move.kept.pages(page_size).count()
  Work {
    bytes_copied: @move.copied.size(),
    pages_mapped: @target.pages(page_size).count() - kept_pages,
    pages_remapped: if @move.is_remap() { kept_pages } else { 0 },
  }
}

// Plans are compared by this. A tie in cost goes to the one that copies less, and then remaps less.
fn Plan.rank(self, page_size: PageSize, costs: Costs) -> (i128, Int, Int) {
  work = @work(page_size)
  (costs.of(work), work.bytes_copied, work.pages_remapped)
}

// Plans to put `block` at `front` bytes into `target`, which keeps its bytes' offsets in their
// pages.
pub fn for_growth(
  block: Span,
  front: Size,
  target: Span,
  page_size: PageSize,
  costs: Costs,
) -> Plan {
  shift = target.start + front - block.start
  keeping = Plan { target, move: keeping_before(block, block.end, shift) }

  // Any other plan maps at least as many pages, and does more besides.
  if shift == 0 { return keeping }
  copying = Plan { target, move: keeping_before(block, block.start, shift) }
  if copying.rank(page_size, costs) < keeping.rank(page_size, costs) { copying } else { keeping }
}

// Keeps the block's bytes below the address `cut`, and copies the rest.
fn keeping_before(block: Span, cut: Int, shift: Int) -> Move {
  Move { kept: Span { ..block, end: cut }, copied: Span { ..block, start: cut }, shift }
}
