// A plan says where blocks' bytes go, and which of them are copied. The parts have the prices, and
// choose the cheapest plan for each kind of call. Nothing here touches memory.

part plans/cuts, plans/growths, plans/joins, plans/prices, plans/splits

import ./spans {
  PageSize, Pages, Span, far, lines_up, nearby, offset_at, offset_of, page_at, shift_by_pages,
}
import ./ways {
  Effort, can_join, can_split, effort_of, growth_effort, is_cheapest_cut, is_no_worse, is_preferred,
  join_effort, left_copied, method_of, price, right_copied, split_effort,
}

// With `extend`, no byte changes its address. With `remap`, pages change theirs, and at most the
// partial page at a seam is copied. With `copy`, a whole block is copied, or a whole part of one
// that's split or cut.
pub type Method = extend | remap | copy

// How a block gets to addresses that are `shift` higher. Its `kept` bytes travel with their pages,
// and its `copied` bytes are copied. The two parts are adjacent, and have no page in common.
pub data Move { kept: Span, copied: Span, shift: Int }

// Two blocks become `target`, which also has any bytes that are added.
pub data Plan { target: Span, left: Move, right: Move }

// What a join, a split or a cut copies of the two runs of bytes that meet at its seam. An edge is
// the partial page that a run has there. A join has to get both edges into one page, and a split
// has to get them into two, so one edge is copied even if both runs keep their pages.
pub type Copied = nothing | left_edge | right_edge | left | right | both

pub fn Move.source(self) -> Span {
  Span { start: min(@kept.start, @copied.start), end: max(@kept.end, @copied.end) }
}

pub fn Move.is_remap(self) -> Bool { @shift != 0 and not @kept.is_empty() }

fn Move.is_copy(self) -> Bool { @kept.is_empty() and not @copied.is_empty() }

fn Move.pages_remapped(self, page_size: PageSize) -> Int {
  if @is_remap() { @kept.pages(page_size).count() } else { 0 }
}

// The virtual pages that the kept bytes end up in.
pub fn Move.landing(self, page_size: PageSize) -> Pages { @kept.shifted(@shift).pages(page_size) }

pub fn Plan.method(self) -> Method {
  if @left.is_copy() or @right.is_copy() { return :copy }
  if @left.is_remap() or @right.is_remap() { :remap } else { :extend }
}

pub fn Plan.bytes_copied(self) -> Int { @left.copied.size() + @right.copied.size() }

pub fn Plan.work(self, page_size: PageSize) -> Work {
  claim effort_of(result) == @effort(page_size)

  kept_pages = @left.kept.pages(page_size).count() + @right.kept.pages(page_size).count()
  Work {
    bytes_copied: @bytes_copied(),
    pages_mapped: @target.pages(page_size).count() - kept_pages,
    pages_remapped: @left.pages_remapped(page_size) + @right.pages_remapped(page_size),
  }
}

// A page table can only move bytes by whole pages, and can't put two pages at one address.
fn Plan.is_possible(self, page_size: PageSize) -> Bool {
  (@left.kept.is_empty() or offset_of(@left.shift, page_size) == 0)
    and (@right.kept.is_empty() or offset_of(@right.shift, page_size) == 0)
    and (@left.kept.is_empty()
      or @right.kept.is_empty()
      or @left.landing(page_size).end <= @right.landing(page_size).first)
}

fn Plan.rank(self, page_size: PageSize, costs: Costs) -> (i128, Int, Int) {
  rank_of(@work(page_size), costs)
}

// The block's bytes in the page where it ends, unless it ends with that page.
fn last_edge(block: Span, page_size: PageSize) -> Span {
  Span { ..block, start: max(block.start, block.end - offset_of(block.end, page_size)) }
}

// Its bytes in the page where it starts, unless it starts at the top.
fn first_edge(block: Span, page_size: PageSize) -> Span {
  Span { ..block, end: min(block.end, block.start + offset_of(-block.start, page_size)) }
}

// Keeps the block's bytes below this address, and copies the rest.
fn keeping_before(block: Span, address: Int, shift: Int) -> Move {
  Move { kept: Span { ..block, end: address }, copied: Span { ..block, start: address }, shift }
}

// Keeps the block's bytes from this address on, and copies the rest.
fn keeping_from(block: Span, address: Int, shift: Int) -> Move {
  Move { kept: Span { ..block, start: address }, copied: Span { ..block, end: address }, shift }
}

// The terms that the claims use.

// Unless it's a copy, the plan copies less than one page.
pub spec fn Plan.is_sparing(self, page_size: PageSize) -> Bool {
  @method() == :copy or @bytes_copied() < page_size
}

// `Plan.work`, in numbers of any size.
pub spec fn Plan.effort(self, page_size: PageSize) -> Effort {
  left_pages = @left.kept.page_total(page_size)
  right_pages = @right.kept.page_total(page_size)
  Effort {
    bytes_copied: @left.copied.size() + @right.copied.size(),
    pages_mapped: @target.page_total(page_size) - left_pages - right_pages,
    pages_remapped: (if @left.shift == 0 { 0 } else { left_pages })
      + if @right.shift == 0 { 0 } else { right_pages },
  }
}

// The plan takes every byte of `left` and then of `right` to its target, from `front` bytes in.
pub spec fn Plan.takes(self, left: Span, right: Span, front: Int) -> Bool {
  @left.kept.start == left.start
    and @left.kept.end == @left.copied.start
    and @left.copied.end == left.end
    and @right.copied.start == right.start
    and @right.copied.end == @right.kept.start
    and @right.kept.end == right.end
    and left.start + @left.shift == @target.start + front
    and right.start + @right.shift == left.end + @left.shift
    and 0 <= front
    and right.end + @right.shift <= @target.end
}

// A page table can carry it out: no page is split, shifted by part of a page or put on another.
pub spec fn Plan.is_sound(self, page_size: PageSize) -> Bool {
  opaque

  @left.is_sound(page_size)
    and @right.is_sound(page_size)
    and (@left.kept.is_empty()
      or @right.kept.is_empty()
      or page_at(@left.kept.end + @left.shift - 1, page_size)
        < page_at(@right.kept.start + @right.shift, page_size))
}

pub spec fn Move.is_sound(self, page_size: PageSize) -> Bool {
  boundary = max(@kept.start, @copied.start)
  @kept.is_empty()
    or offset_at(@shift, page_size) == 0
      and (@copied.is_empty() or offset_at(boundary, page_size) == 0)
}
