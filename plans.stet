// The cost model, and the choice of how to grow, join, split or cut. Nothing here touches memory.

import ./spans {
  PageSize, Pages, Span, far, lines_up, nearby, offset_at, offset_of, page_at, shift_by_pages,
}
import ./ways {
  Effort, can_join, can_split, effort_of, growth_effort, is_cheapest_cut, is_no_worse, is_preferred,
  join_effort, left_copied, method_of, price, right_copied, split_effort,
}

// The price of each kind of work. By default, the unit is the time that it takes to copy a byte.
pub data Costs {
  byte_copied: u32 = 1,
  page_mapped: u32 = 16,
  page_remapped: u32 = 16,

  // Charged once if any page is remapped, as a real processor would have to flush its TLB.
  flush: u32 = 2048,
}

// What a call did. Filling in the bytes that it added isn't counted, since every method has to.
pub data Work {
  // Bytes that a block already had, and that were copied to other places in the region.
  bytes_copied: Int = 0,

  // Free pages that were put to use.
  pages_mapped: Int = 0,

  // Pages that were given a new address, with their data left where it was.
  pages_remapped: Int = 0,
}

pub fn Work.add(edit self, more: Work) {
  @bytes_copied += more.bytes_copied
  @pages_mapped += more.pages_mapped
  @pages_remapped += more.pages_remapped
}

pub fn Costs.of(self, work: Work) -> i128 {
  claim result == price(effort_of(work), self)

  i128(work.bytes_copied) * @byte_copied
    + i128(work.pages_mapped) * @page_mapped
    + i128(work.pages_remapped) * @page_remapped
    + if work.pages_remapped > 0 { i128(@flush) } else { 0 }
}

// With `extend`, no byte changes its address. With `remap`, pages change theirs, and at most the
// partial page at a seam is copied. With `copy`, a whole block is copied, or a whole part of one
// that's split or cut.
pub type Method = extend | remap | copy

// How a block gets to addresses that are `shift` higher. Its `kept` bytes travel with their pages,
// and its `copied` bytes are copied. The two parts are adjacent, and have no page in common.
pub data Move { kept: Span, copied: Span, shift: Int }

// `target` is the block that results, including any bytes that are added. In a growth, `right` is
// an empty block.
pub data Plan { target: Span, left: Move, right: Move }

// What a join, a split or a cut copies of the two runs of bytes that meet at its seam. An edge is
// the partial page that a run has there. A join has to get both edges into one page, and a split
// has to get them into two, so one edge is copied even if both runs keep their pages.
pub type Copied = nothing | left_edge | right_edge | left | right | both

pub fn Move.source(self) -> Span {
  Span { start: min(@kept.start, @copied.start), end: max(@kept.end, @copied.end) }
}

pub fn Move.is_remap(self) -> Bool { @shift != 0 and not @kept.is_empty() }

fn Move.is_copy(self) -> Bool { @kept.is_empty() and not @copied.is_empty() }

fn Move.pages_remapped(self, page_size: PageSize) -> Int {
  if @is_remap() { @kept.pages(page_size).count() } else { 0 }
}

// The virtual pages that the kept bytes end up in.
pub fn Move.landing(self, page_size: PageSize) -> Pages { @kept.shifted(@shift).pages(page_size) }

pub fn Plan.method(self) -> Method {
  if @left.is_copy() or @right.is_copy() { return :copy }
  if @left.is_remap() or @right.is_remap() { :remap } else { :extend }
}

pub fn Plan.bytes_copied(self) -> Int { @left.copied.size() + @right.copied.size() }

// Unless it's a copy, it copies less than one page.
pub spec fn Plan.is_sparing(self, page_size: PageSize) -> Bool {
  @method() == :copy or @bytes_copied() < page_size
}

pub fn Plan.work(self, page_size: PageSize) -> Work {
  claim effort_of(result) == @effort(page_size)

  kept_pages = @left.kept.pages(page_size).count() + @right.kept.pages(page_size).count()
  Work {
    bytes_copied: @bytes_copied(),
    pages_mapped: @target.pages(page_size).count() - kept_pages,
    pages_remapped: @left.pages_remapped(page_size) + @right.pages_remapped(page_size),
  }
}

// The same for claims.
pub spec fn Plan.effort(self, page_size: PageSize) -> Effort {
  left_pages = @left.kept.page_total(page_size)
  right_pages = @right.kept.page_total(page_size)
  Effort {
    bytes_copied: @left.copied.size() + @right.copied.size(),
    pages_mapped: @target.page_total(page_size) - left_pages - right_pages,
    pages_remapped: (if @left.shift == 0 { 0 } else { left_pages })
      + if @right.shift == 0 { 0 } else { right_pages },
  }
}

// The plan takes every byte of `left` and then of `right` to its target, from `front` bytes in.
pub spec fn Plan.takes(self, left: Span, right: Span, front: Int) -> Bool {
  @left.kept.start == left.start
    and @left.kept.end == @left.copied.start
    and @left.copied.end == left.end
    and @right.copied.start == right.start
    and @right.copied.end == @right.kept.start
    and @right.kept.end == right.end
    and left.start + @left.shift == @target.start + front
    and right.start + @right.shift == left.end + @left.shift
    and 0 <= front
    and right.end + @right.shift <= @target.end
}

// A page table can carry it out: no page is split, shifted by part of a page or put on another.
pub spec fn Plan.is_sound(self, page_size: PageSize) -> Bool {
  opaque

  @left.is_sound(page_size)
    and @right.is_sound(page_size)
    and (@left.kept.is_empty()
      or @right.kept.is_empty()
      or page_at(@left.kept.end + @left.shift - 1, page_size)
        < page_at(@right.kept.start + @right.shift, page_size))
}

pub spec fn Move.is_sound(self, page_size: PageSize) -> Bool {
  boundary = max(@kept.start, @copied.start)
  @kept.is_empty()
    or offset_at(@shift, page_size) == 0
      and (@copied.is_empty() or offset_at(boundary, page_size) == 0)
}

// A page table can only move bytes by whole pages, and can't put two pages at one address.
fn Plan.is_possible(self, page_size: PageSize) -> Bool {
  (@left.kept.is_empty() or offset_of(@left.shift, page_size) == 0)
    and (@right.kept.is_empty() or offset_of(@right.shift, page_size) == 0)
    and (@left.kept.is_empty()
      or @right.kept.is_empty()
      or @left.landing(page_size).end <= @right.landing(page_size).first)
}

// Plans are compared by this. A tie in cost goes to the one that copies less, and then remaps less.
fn rank_of(work: Work, costs: Costs) -> (i128, Int, Int) {
  (costs.of(work), work.bytes_copied, work.pages_remapped)
}

fn Plan.rank(self, page_size: PageSize, costs: Costs) -> (i128, Int, Int) {
  rank_of(@work(page_size), costs)
}

// Plans to put `block` at `front` bytes into `target`, which keeps its bytes' offsets in their
// pages.
pub fn for_growth(
  block: Span,
  front: Size,
  target: Span,
  page_size: PageSize,
  costs: Costs,
) -> Plan {
  require target.size() >= front + block.size()
  proved require lines_up(block.start, target.start + front, page_size)
  proved require block.end <= far and target.end <= 2 * far
  claim never panics
  claim result.target == target and result.takes(block, Span { ..block, start: block.end }, front)
  claim result.is_sound(page_size)
  claim result.effort(page_size)
    == growth_effort(block, front, target.start, target.size(), result.method() == :copy, page_size)
  claim every is_copied: Bool {
    other = growth_effort(block, front, target.start, target.size(), is_copied, page_size)
    is_no_worse(result.effort(page_size), other, costs)
  }

  claim if result.method() != :copy { result.bytes_copied() == 0 }

  keeping = growing(block, front, target, block.end)
  proof shift_by_pages(block.start, keeping.left.shift, page_size)
  prove keeping.effort(page_size)
    == growth_effort(block, front, target.start, target.size(), false, page_size)
  proof if keeping.left.shift == 0 {
    ways.less_is_no_worse(
      keeping.effort(page_size),
      growth_effort(block, front, target.start, target.size(), true, page_size),
      costs,
    )
  }

  // A copy would map at least as many pages, and do more besides.
  if keeping.left.shift == 0 { return keeping }
  copying = growing(block, front, target, block.start)
  if copying.rank(page_size, costs) < keeping.rank(page_size, costs) { copying } else { keeping }
}

fn growing(block: Span, front: Size, target: Span, kept_end: Int) -> Plan {
  shift = target.start + front - block.start
  Plan {
    target,
    left: keeping_before(block, kept_end, shift),
    right: keeping_from(Span { ..block, start: block.end }, block.end, shift),
  }
}

// Plans to copy `left` and then `right` to `front` bytes into `target`, at any offset in a page.
pub fn for_slide(left: Span, right: Span, front: Size, target: Span) -> Plan {
  seam = target.start + front + left.size()
  Plan {
    target,
    left: keeping_before(left, left.start, seam - left.end),
    right: keeping_from(right, right.end, seam - right.start),
  }
}

// Returns the prices by which to plan each block's move, when one call packs them in this order
// from page 0 on. The moves share one flush, so it's free to each if their remaps together save its
// price.
pub fn costs_for_packing(blocks: [Span], page_size: PageSize, costs: Costs) -> Costs {
  claim never panics
  claim result == costs or result == Costs { ..costs, flush: 0 }

  without_flush = Costs { ..costs, flush: 0 }
  var saving: i128 = 0, first_hole = 0
  for block in blocks {
    pages = block.pages(page_size)
    if pages.first == first_hole {
      first_hole = pages.end  // This block stays where it is.
      continue
    }

    copying = Work { bytes_copied: block.size(), pages_mapped: pages.count() }
    remapping = Work { pages_remapped: pages.count() }
    saving += max(0, without_flush.of(copying) - without_flush.of(remapping))
    if saving >= costs.flush { return without_flush }
  }

  costs
}

// Returns the cheapest way to have `left` and then `right` at one of the addresses in `starts`.
pub fn for_join(
  left: Span,
  right: Span,
  starts: [Int],
  page_size: PageSize,
  costs: Costs,
) -> Plan? {
  proved require left.end <= far
    and right.end <= far
    and every start in starts { 0 <= start <= far }
  claim never panics
  claim (result is none) == starts.is_empty()
  claim if result is some(chosen) {
    chosen.is_possible(page_size) and chosen.is_sparing(page_size)
  }

  claim if result is some(chosen) {
    chosen.joins(left, right, page_size) and starts.has(chosen.target.start)
  }

  claim every start in starts {
    every copied: Copied {
      is_no_worse_than_join(result, left, right, start, copied, page_size, costs)
    }
  }

  var best: Plan? = none
  for at, start in starts {
    invariant if best is some(chosen) {
      chosen.joins(left, right, page_size) and starts.has(chosen.target.start)
    }

    invariant every earlier in starts[..at] {
      every copied: Copied {
        is_no_worse_than_join(best, left, right, earlier, copied, page_size, costs)
      }
    }

    for tried, copied in Copied.all {
      invariant if best is some(chosen) {
        chosen.joins(left, right, page_size) and starts.has(chosen.target.start)
      }

      invariant every earlier in starts[..at] {
        every other: Copied {
          is_no_worse_than_join(best, left, right, earlier, other, page_size, costs)
        }
      }

      invariant every other in Copied.all[..tried] {
        is_no_worse_than_join(best, left, right, start, other, page_size, costs)
      }

      plan = joining(left, right, start, copied, page_size)
      if not plan.is_possible(page_size) { continue }
      if best is some(found) and found.rank(page_size, costs) <= plan.rank(page_size, costs) {
        continue
      }

      best = plan
    }
  }

  best
}

pub spec fn Plan.joins(self, left: Span, right: Span, page_size: PageSize) -> Bool {
  @takes(left, right, 0)
    and @target.size() == left.size() + right.size()
    and @is_sound(page_size)
    and any copied: Copied {
      @effort(page_size) == join_effort(left, right, @target.start, copied, page_size)
        and @copies(left, right, copied, page_size)
    }
}

// That way to join would work, and the plan copies just what it does.
pub spec fn Plan.copies(
  self,
  left: Span,
  right: Span,
  copied: Copied,
  page_size: PageSize,
) -> Bool {
  opaque

  can_join(left, right, @target.start, copied, page_size)
    and @left.copied.size() == left_copied(left, copied, page_size)
    and @right.copied.size() == right_copied(right, copied, page_size)
}

// If that way to join would work, there's a plan and it's no worse.
pub spec fn is_no_worse_than_join(
  chosen: Plan?,
  left: Span,
  right: Span,
  start: Int,
  copied: Copied,
  page_size: PageSize,
  costs: Costs,
) -> Bool {
  if can_join(left, right, start, copied, page_size) {
    chosen is some(plan)
      and is_no_worse(
        plan.effort(page_size),
        join_effort(left, right, start, copied, page_size),
        costs,
      )
  }
}

fn joining(left: Span, right: Span, start: Int, copied: Copied, page_size: PageSize) -> Plan {
  claim result.takes(left, right, 0)
  claim result.target.start == start and result.target.size() == left.size() + right.size()
  claim result.effort(page_size) == join_effort(left, right, start, copied, page_size)
  claim result.is_sound(page_size) == can_join(left, right, start, copied, page_size)
  claim result.is_possible(page_size) == result.is_sound(page_size)
  claim result.is_possible(page_size) == result.copies(left, right, copied, page_size)

  kept_end = match copied {
    :nothing | :right_edge | :right => left.end
    :left_edge => last_edge(left, page_size).start
    :left | :both => left.start
  }

  kept_start = match copied {
    :nothing | :left_edge | :left => right.start
    :right_edge => first_edge(right, page_size).end
    :right | :both => right.end
  }

  seam = start + left.size()
  proof {
    nearby(left.end, kept_end, page_size)
    nearby(right.start, kept_start, page_size)
    spans.offset_of_negation(right.start, page_size)
    shift_by_pages(left.start, start - left.start, page_size)
    shift_by_pages(right.start, seam - right.start, page_size)
  }

  prove left.end - kept_end == left_copied(left, copied, page_size)
  prove kept_start - right.start == right_copied(right, copied, page_size)
  Plan {
    target: Span { start, end: seam + right.size() },
    left: keeping_before(left, kept_end, start - left.start),
    right: keeping_from(right, kept_start, seam - right.start),
  }
}

// A split in mid-page. The block is first divided at one end of the seam page, so that one part has
// all of that page, along with the other's edge. Each part then has a growth: one of them moves,
// and the one that lacks its edge gets a new page for it. Last, the edge is copied there.
pub data Split { seam: Int, left: Plan, right: Plan }

// The address where the block is first divided.
pub fn Split.boundary(self) -> Int { @left.left.source().end }

pub fn Split.edge(self) -> Span {
  Span { start: min(@seam, @boundary()), end: max(@seam, @boundary()) }
}

pub fn Split.copies_left_edge(self) -> Bool { @boundary() < @seam }

pub fn Split.method(self) -> Method {
  lacks_edge = if @copies_left_edge() { @left.left } else { @right.left }
  if lacks_edge.kept.is_empty() { :copy } else { :remap }
}

pub fn Split.moves_left(self) -> Bool { @left.left.shift != 0 }

fn Split.work(self, page_size: PageSize) -> Work {
  proved require @is_near()
  claim never panics
  claim effort_of(result) == @effort(page_size)

  var work = Work { bytes_copied: @edge().size() }
  work.add(@left.work(page_size))
  work.add(@right.work(page_size))
  work
}

fn Split.is_cheaper_than(self, other: Split, page_size: PageSize, costs: Costs) -> Bool {
  proved require @is_near() and other.is_near()
  claim never panics
  claim result == not is_no_worse(other.effort(page_size), @effort(page_size), costs)

  rank_of(@work(page_size), costs) < rank_of(other.work(page_size), costs)
}

// Returns the cheapest way to split a block into `left` and `right`. Each part is given the address
// that it could go to, if there is one. In a tie, it's the left part that stays.
pub fn for_split(
  left: Span,
  right: Span,
  left_to: Int?,
  right_to: Int?,
  page_size: PageSize,
  costs: Costs,
) -> Split? {
  proved require share_a_page(left, right, page_size)
  proved require if left_to is some(to) { is_elsewhere(left, to, page_size) }
  proved require if right_to is some(to) { is_elsewhere(right, to, page_size) }
  claim never panics
  claim (result is none) == (left_to is none and right_to is none)
  claim if result is some(chosen) { chosen.splits(left, right, page_size) }
  claim if result is some(chosen) {
    if chosen.moves_left() {
      left_to is some(to) and to == left.start + chosen.left.left.shift
    } else {
      right_to is some(to) and to == right.start + chosen.right.left.shift
    }
  }

  claim if result is some(chosen) and left_to is not none {
    chosen.is_no_worse_than_any(left, right, true, page_size, costs)
  }

  claim if result is some(chosen) and right_to is not none {
    chosen.is_no_worse_than_any(left, right, false, page_size, costs)
  }

  var best: Split? = none
  if right_to is some(to) {
    best = cheapest_split(left, right, 0, to - right.start, page_size, costs)
  }

  to = left_to else return best
  other = cheapest_split(left, right, to - left.start, 0, page_size, costs)
  if best is some(found) and not other.is_cheaper_than(found, page_size, costs) {
    best
  } else {
    other
  }
}

// The part that's shifted is copied whole, or else it's remapped and either edge is copied.
fn cheapest_split(
  left: Span,
  right: Span,
  left_shift: Int,
  right_shift: Int,
  page_size: PageSize,
  costs: Costs,
) -> Split {
  proved require share_a_page(left, right, page_size)
  proved require shifts_one(left, right, left_shift, right_shift, page_size)
  claim never panics
  claim result.splits(left, right, page_size) and result.is_near()
  claim result.left.left.shift == left_shift and result.right.left.shift == right_shift
  claim result.is_no_worse_than_any(left, right, left_shift != 0, page_size, costs)

  whole: Copied = if left_shift == 0 { :right } else { :left }
  copying = splitting(left, right, left_shift, right_shift, whole, page_size)
  by_left = splitting(left, right, left_shift, right_shift, :left_edge, page_size)
  by_right = splitting(left, right, left_shift, right_shift, :right_edge, page_size)
  remapping = if by_right.is_cheaper_than(by_left, page_size, costs) { by_right } else { by_left }
  if remapping.is_cheaper_than(copying, page_size, costs) { remapping } else { copying }
}

fn splitting(
  left: Span,
  right: Span,
  left_shift: Int,
  right_shift: Int,
  copied: Copied,
  page_size: PageSize,
) -> Split {
  proved require share_a_page(left, right, page_size) and can_split(left_shift != 0, copied)
  proved require shifts_one(left, right, left_shift, right_shift, page_size)
  claim never panics
  claim result.is_near() and result.is_sound(left, right, page_size)
  claim result.left.left.shift == left_shift and result.right.left.shift == right_shift
  claim result.effort(page_size) == split_effort(left, right, left_shift != 0, copied, page_size)
  claim result.method() == method_of(left, right, copied, page_size)
  claim result.method() == :copy or result.effort(page_size).bytes_copied < page_size

  is_left = copied is :left_edge | :left
  edge = if is_left { last_edge(left, page_size) } else { first_edge(right, page_size) }
  boundary = if is_left { edge.start } else { edge.end }
  proof {
    spans.offset_of_negation(right.start, page_size)
    nearby(right.start, right.start - 1, page_size)
    nearby(right.start, edge.start, page_size)
    nearby(right.start, edge.end - 1, page_size)
    nearby(right.start, boundary, page_size)
    spans.address_splits(0, 0, page_size)
    shift_by_pages(left.start, left_shift, page_size)
    shift_by_pages(edge.end - 1, left_shift, page_size)
    shift_by_pages(edge.start, right_shift, page_size)
    shift_by_pages(right.end - 1, right_shift, page_size)
  }

  Split {
    seam: right.start,
    left: growing(
      Span { ..left, end: boundary },
      0,
      Span { ..left, end: edge.end }.shifted(left_shift),
      if copied == :left { left.start } else { boundary },
    ),
    right: growing(
      Span { ..right, start: boundary },
      boundary - edge.start,
      Span { ..right, start: edge.start }.shifted(right_shift),
      if copied == :right { boundary } else { right.end },
    ),
  }
}

// Neither part is empty, and they meet in mid-page.
pub spec fn share_a_page(left: Span, right: Span, page_size: PageSize) -> Bool {
  left.start < left.end
    and left.end == right.start
    and right.start < right.end <= far
    and offset_at(right.start, page_size) != 0
}

pub spec fn is_elsewhere(part: Span, to: Int, page_size: PageSize) -> Bool {
  0 <= to <= far and to != part.start and offset_at(to - part.start, page_size) == 0
}

spec fn shifts_one(
  left: Span,
  right: Span,
  left_shift: Int,
  right_shift: Int,
  page_size: PageSize,
) -> Bool {
  right_shift == 0 and is_elsewhere(left, left.start + left_shift, page_size)
    or left_shift == 0 and is_elsewhere(right, right.start + right_shift, page_size)
}

pub spec fn Split.effort(self, page_size: PageSize) -> Effort {
  left = @left.effort(page_size)
  right = @right.effort(page_size)
  Effort {
    bytes_copied: (@seam - @boundary()).abs() + left.bytes_copied + right.bytes_copied,
    pages_mapped: left.pages_mapped + right.pages_mapped,
    pages_remapped: left.pages_remapped + right.pages_remapped,
  }
}

// Its numbers are small enough to add up.
spec fn Split.is_near(self) -> Bool { 0 <= @seam <= far and @left.is_near() and @right.is_near() }

spec fn Plan.is_near(self) -> Bool {
  @target.end <= 2 * far and @left.source().end <= far and @right.source().end <= far
}

// It's one of the ways to split, and can be carried out if the part that moves has room.
pub spec fn Split.splits(self, left: Span, right: Span, page_size: PageSize) -> Bool {
  @is_sound(left, right, page_size)
    and ways.is_split(left, right, @moves_left(), @method(), @effort(page_size), page_size)
    and (@method() == :copy or @effort(page_size).bytes_copied < page_size)
}

pub spec fn Split.is_sound(self, left: Span, right: Span, page_size: PageSize) -> Bool {
  opaque

  boundary = @boundary()
  if @seam != right.start or boundary == @seam or not left.start <= boundary <= right.end {
    return false
  }

  edge = @edge()
  (boundary == left.start or boundary == right.end or offset_at(boundary, page_size) == 0)
    and page_at(edge.start, page_size) == page_at(@seam, page_size)
    and page_at(edge.end - 1, page_size) == page_at(@seam, page_size)
    and @left.grows(Span { ..left, end: boundary }, left.start, edge.end, page_size)
    and @right.grows(Span { ..right, start: boundary }, edge.start, right.end, page_size)
    and (@left.left.shift == 0) != (@right.left.shift == 0)
    and (@left.left.copied.is_empty() or @left.left.kept.is_empty() and boundary < @seam)
    and (@right.left.copied.is_empty() or @right.left.kept.is_empty() and boundary > @seam)
}

// It grows `block` over the addresses `start..end`, and shifts all of that by whole pages.
pub spec fn Plan.grows(self, block: Span, start: Int, end: Int, page_size: PageSize) -> Bool {
  @takes(block, Span { ..block, start: block.end }, block.start - start)
    and @target.end == end + @left.shift
    and offset_at(@left.shift, page_size) == 0
    and @is_sound(page_size)
}

// No way to split with that part moving is better.
pub spec fn Split.is_no_worse_than_any(
  self,
  left: Span,
  right: Span,
  moves_left: Bool,
  page_size: PageSize,
  costs: Costs,
) -> Bool {
  every copied: Copied {
    if can_split(moves_left, copied) {
      other = split_effort(left, right, moves_left, copied, page_size)
      is_preferred(@effort(page_size), @moves_left(), other, moves_left, costs)
    }
  }
}

// A cut is a join of the two sides. But if they share a page, the moving side's `edge` in it is
// first copied `shift` bytes along that page. It then counts as part of the side that stays.
pub data Cut { edge: Span, shift: Int, join: Plan }

pub fn Cut.method(self) -> Method {
  if @edge.is_empty() { @join.method() } else { :copy }
}

// Returns the cheapest way to close the gap between two sides of a block. In a tie, it's the left
// side that stays.
pub fn for_cut(left: Span, right: Span, page_size: PageSize, costs: Costs) -> Cut {
  proved require are_sides(left, right)
  claim never panics
  claim result.is_sound(left, right, page_size)
  claim result.method() == :copy or result.effort(page_size).bytes_copied < page_size
  claim is_cheapest_cut(
    left,
    right,
    result.join.target.start != left.start,
    result.method(),
    result.effort(page_size),
    page_size,
    costs,
  )

  down = cheapest_join_at(left, right, left.start, page_size, costs)
  up = cheapest_join_at(left, right, right.start - left.size(), page_size, costs)
  moves_left = up.rank(page_size, costs) < down.rank(page_size, costs)
  join = if moves_left { up } else { down }
  prove moves_left == not is_no_worse(down.effort(page_size), up.effort(page_size), costs)
  prove is_cheapest_cut(
    left,
    right,
    moves_left,
    join.method(),
    join.effort(page_size),
    page_size,
    costs,
  )
  if left.pages(page_size).end <= right.pages(page_size).first {
    return Cut { edge: spans.no_bytes, shift: 0, join }
  }

  proof ways.a_short_cut_copies(
    left,
    right,
    moves_left,
    join.method(),
    join.effort(page_size),
    page_size,
    costs,
  )
  cutting_in_a_page(left, right, moves_left, page_size)
}

fn cheapest_join_at(
  left: Span,
  right: Span,
  start: Int,
  page_size: PageSize,
  costs: Costs,
) -> Plan {
  proved require are_sides(left, right) and 0 <= start <= far
  claim never panics
  claim result.joins(left, right, page_size) and result.target.start == start
  claim result.is_sparing(page_size)
  claim every copied: Copied {
    is_no_worse_than_join(result, left, right, start, copied, page_size, costs)
  }

  for_join(left, right, [start], page_size, costs) else panic("a copy works at any address")
}

// The gap is less than a page, so the side that moves is copied whole.
fn cutting_in_a_page(left: Span, right: Span, moves_left: Bool, page_size: PageSize) -> Cut {
  spec start = ways.start_after_cut(left, right, moves_left)
  spec whole = if moves_left { Copied.left } else { Copied.right }

  proved require are_sides(left, right)
  proved require page_at(left.end - 1, page_size) == page_at(right.start, page_size)
  claim never panics
  claim result.is_sound(left, right, page_size) and result.join.target.start == start
  claim result.method() == :copy
  claim result.effort(page_size) == join_effort(left, right, start, whole, page_size)

  gap = right.start - left.end
  proof nearby(left.end, right.start, page_size)
  if moves_left {
    tail = last_edge(left, page_size)
    proof nearby(left.end, tail.start, page_size)
    proof nearby(left.end, tail.start - 1, page_size)
    stays = Span { ..right, start: right.start - tail.size() }
    rest = Span { ..left, end: tail.start }
    Cut { edge: tail, shift: gap, join: joining(rest, stays, left.start + gap, :left, page_size) }
  } else {
    head = first_edge(right, page_size)
    proof spans.offset_of_negation(right.start, page_size)
    proof nearby(right.start, head.end, page_size)
    proof nearby(right.start, head.end - 1, page_size)
    stays = Span { ..left, end: left.end + head.size() }
    rest = Span { ..right, start: head.end }
    Cut { edge: head, shift: -gap, join: joining(stays, rest, left.start, :right, page_size) }
  }
}

// Neither is empty, and there's a gap between them.
pub spec fn are_sides(left: Span, right: Span) -> Bool {
  left.start < left.end < right.start < right.end <= far
}

pub spec fn Cut.effort(self, page_size: PageSize) -> Effort {
  effort = @join.effort(page_size)
  Effort { ..effort, bytes_copied: effort.bytes_copied + @edge.size() }
}

// Its join is of the two sides, once any edge has crossed the gap within one page.
pub spec fn Cut.is_sound(self, left: Span, right: Span, page_size: PageSize) -> Bool {
  opaque

  gap = right.start - left.end
  first = @join.left.source()
  second = @join.right.source()
  @join.closes_gap(page_size)
    and first.start == left.start
    and second.start == first.end + gap
    and second.end == right.end
    and if @edge.is_empty() {
      first.end == left.end
    } else if @shift > 0 {
      @shift == gap
        and @edge.start == first.end
        and @edge.end == left.end
        and @join.left.kept.is_empty()
        and @join.right.copied.is_empty()
        and page_at(first.end, page_size) == page_at(right.start, page_size)
    } else {
      @shift == -gap
        and @edge.start == right.start
        and @edge.end == second.start
        and @join.left.copied.is_empty()
        and @join.right.kept.is_empty()
        and page_at(left.end, page_size) == page_at(second.start - 1, page_size)
    }
}

// It joins two runs that are in order and have no page in common. One of them has bytes that stay.
pub spec fn Plan.closes_gap(self, page_size: PageSize) -> Bool {
  left = @left.source()
  right = @right.source()
  @takes(left, right, 0)
    and @target.size() == left.size() + right.size()
    and @is_sound(page_size)
    and left.end < right.start
    and (left.is_empty()
      or right.is_empty()
      or left.end_page(page_size) <= right.first_page(page_size))
    and (@left.shift == 0 and not left.is_empty() or @right.shift == 0 and not right.is_empty())
}

// The block's bytes in the page where it ends, unless it ends with that page.
fn last_edge(block: Span, page_size: PageSize) -> Span {
  Span { ..block, start: max(block.start, block.end - offset_of(block.end, page_size)) }
}

// Its bytes in the page where it starts, unless it starts at the top.
fn first_edge(block: Span, page_size: PageSize) -> Span {
  Span { ..block, end: min(block.end, block.start + offset_of(-block.start, page_size)) }
}

// Keeps the block's bytes below this address, and copies the rest.
fn keeping_before(block: Span, address: Int, shift: Int) -> Move {
  Move { kept: Span { ..block, end: address }, copied: Span { ..block, start: address }, shift }
}

// Keeps the block's bytes from this address on, and copies the rest.
fn keeping_from(block: Span, address: Int, shift: Int) -> Move {
  Move { kept: Span { ..block, start: address }, copied: Span { ..block, end: address }, shift }
}
