// The cost model, and the choice of how to grow or join blocks. Nothing here touches memory.

import ./spans { PageSize, Pages, Span, offset_of }

// The price of each kind of work. By default, the unit is the time that it takes to copy a byte.
pub data Costs {
  byte_copied: u32 = 1,
  page_mapped: u32 = 16,
  page_remapped: u32 = 16,

  // Charged once if any page is remapped, as a real processor would have to flush its TLB.
  flush: u32 = 2048,
}

// What a call did. Filling in the bytes that it added isn't counted, since every method has to.
pub data Work {
  // Bytes that a block already had, and that were copied to other pages.
  bytes_copied: Int = 0,

  // Free pages that were put to use.
  pages_mapped: Int = 0,

  // Pages that were given a new address, with their data left where it was.
  pages_remapped: Int = 0,
}

pub fn Work.add(edit self, more: Work) {
  @bytes_copied += more.bytes_copied
  @pages_mapped += more.pages_mapped
  @pages_remapped += more.pages_remapped
}

pub fn Costs.of(self, work: Work) -> i128 {
  i128(work.bytes_copied) * @byte_copied
    + i128(work.pages_mapped) * @page_mapped
    + i128(work.pages_remapped) * @page_remapped
    + if work.pages_remapped > 0 { i128(@flush) } else { 0 }
}

// With `extend`, no byte changes its address. With `remap`, pages change theirs, and at most the
// partial page where two blocks meet is copied. With `copy`, a whole block is copied to other
// pages.
pub type Method = extend | remap | copy

// How a block gets to addresses that are `shift` higher. Its `kept` bytes travel with their pages,
// and its `copied` bytes are copied. The two parts are adjacent, and have no page in common.
pub data Move { kept: Span, copied: Span, shift: Int }

// `target` is the block that results, including any bytes that are added. In a growth, `right` is
// an empty block at the end of `left`.
pub data Plan { target: Span, left: Move, right: Move }

// What a join copies. An edge is the partial page that a block has at the seam. The two edges have
// to end up in one page, so if both blocks keep their pages, one edge is copied into the other's.
pub type Copied = nothing | left_edge | right_edge | left | right | both

pub fn Move.source(self) -> Span {
  Span { start: min(@kept.start, @copied.start), end: max(@kept.end, @copied.end) }
}

pub fn Move.is_remap(self) -> Bool { @shift != 0 and not @kept.is_empty() }

fn Move.is_copy(self) -> Bool { @kept.is_empty() and not @copied.is_empty() }

fn Move.pages_remapped(self, page_size: PageSize) -> Int {
  if @is_remap() { @kept.pages(page_size).count() } else { 0 }
}

// The virtual pages that the kept bytes end up in.
pub fn Move.landing(self, page_size: PageSize) -> Pages { @kept.shifted(@shift).pages(page_size) }

pub fn Plan.method(self) -> Method {
  if @left.is_copy() or @right.is_copy() { return :copy }
  if @left.is_remap() or @right.is_remap() { :remap } else { :extend }
}

pub fn Plan.bytes_copied(self) -> Int { @left.copied.size() + @right.copied.size() }

// Unless it's a copy, it copies less than one page.
pub spec fn Plan.is_sparing(self, page_size: PageSize) -> Bool {
  @method() == :copy or @bytes_copied() < page_size
}

pub fn Plan.work(self, page_size: PageSize) -> Work {
  kept_pages = @left.kept.pages(page_size).count() + @right.kept.pages(page_size).count()
  Work {
    bytes_copied: @bytes_copied(),
    pages_mapped: @target.pages(page_size).count() - kept_pages,
    pages_remapped: @left.pages_remapped(page_size) + @right.pages_remapped(page_size),
  }
}

// A page table can only move bytes by whole pages, and can't put two pages at one address.
fn Plan.is_possible(self, page_size: PageSize) -> Bool {
  (@left.kept.is_empty() or offset_of(@left.shift, page_size) == 0)
    and (@right.kept.is_empty() or offset_of(@right.shift, page_size) == 0)
    and (@left.kept.is_empty()
      or @right.kept.is_empty()
      or @left.landing(page_size).end <= @right.landing(page_size).first)
}

// Plans are compared by this. A tie in cost goes to the one that copies less, and then remaps less.
fn Plan.rank(self, page_size: PageSize, costs: Costs) -> (i128, Int, Int) {
  work = @work(page_size)
  (costs.of(work), work.bytes_copied, work.pages_remapped)
}

// Plans to put `block` at `front` bytes into `target`, which keeps its bytes' offsets in their
// pages.
pub fn for_growth(
  block: Span,
  front: Size,
  target: Span,
  page_size: PageSize,
  costs: Costs,
) -> Plan {
  require target.size() >= front + block.size()
  claim if result.method() != :copy { result.bytes_copied() == 0 }
  claim every cut in [block.start, block.end] {
    other = growing(block, front, target, cut)
    costs.of(result.work(page_size)) <= costs.of(other.work(page_size))
  }

  keeping = growing(block, front, target, block.end)

  // A copy would map at least as many pages, and do more besides.
  if keeping.left.shift == 0 { return keeping }
  copying = growing(block, front, target, block.start)
  if copying.rank(page_size, costs) < keeping.rank(page_size, costs) { copying } else { keeping }
}

fn growing(block: Span, front: Size, target: Span, cut: Int) -> Plan {
  shift = target.start + front - block.start
  Plan {
    target,
    left: keeping_before(block, cut, shift),
    right: keeping_from(Span { ..block, start: block.end }, block.end, shift),
  }
}

// Returns the cheapest way to have `left` and then `right` at one of the addresses in `starts`.
pub fn for_join(
  left: Span,
  right: Span,
  starts: [Int],
  page_size: PageSize,
  costs: Costs,
) -> Plan? {
  claim (result is none) == starts.is_empty()
  claim if result is some(chosen) {
    chosen.is_possible(page_size) and chosen.is_sparing(page_size)
  }

  claim every start in starts {
    every copied in Copied.all {
      is_as_cheap(result, joining(left, right, start, copied, page_size), page_size, costs)
    }
  }

  var best: Plan? = none
  for start in starts {
    for copied in Copied.all {
      plan = joining(left, right, start, copied, page_size)
      if not plan.is_possible(page_size) { continue }
      if best is some(found) and found.rank(page_size, costs) <= plan.rank(page_size, costs) {
        continue
      }

      best = plan
    }
  }

  best
}

spec fn is_as_cheap(chosen: Plan?, other: Plan, page_size: PageSize, costs: Costs) -> Bool {
  if other.is_possible(page_size) {
    chosen is some(plan) and costs.of(plan.work(page_size)) <= costs.of(other.work(page_size))
  }
}

fn joining(left: Span, right: Span, start: Int, copied: Copied, page_size: PageSize) -> Plan {
  left_cut = match copied {
    :nothing | :right_edge | :right => left.end
    :left_edge => max(left.start, left.end - offset_of(left.end, page_size))
    :left | :both => left.start
  }

  right_cut = match copied {
    :nothing | :left_edge | :left => right.start
    :right_edge => min(right.end, right.start + offset_of(-right.start, page_size))
    :right | :both => right.end
  }

  seam = start + left.size()
  Plan {
    target: Span { start, end: seam + right.size() },
    left: keeping_before(left, left_cut, start - left.start),
    right: keeping_from(right, right_cut, seam - right.start),
  }
}

// Keeps the block's bytes below the address `cut`, and copies the rest.
fn keeping_before(block: Span, cut: Int, shift: Int) -> Move {
  Move { kept: Span { ..block, end: cut }, copied: Span { ..block, start: cut }, shift }
}

// Keeps the block's bytes from the address `cut` on, and copies the rest.
fn keeping_from(block: Span, cut: Int, shift: Int) -> Move {
  Move { kept: Span { ..block, start: cut }, copied: Span { ..block, end: cut }, shift }
}
