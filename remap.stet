// An allocator for huge byte arrays, which grows and joins them by rearranging a simulated page
// table. Each array, or block, is a contiguous range of virtual addresses on scattered pages of one
// byte region. A call that fails changes nothing.

pub module

import idmap { Id, IdMap }
import ./gaps { Gaps }
import ./memory { Memory }
import ./moves
import ./plans { Plan }
import ./spans { Pages, Span, no_pages, offset_of, page_count }

// A power of two, up to 1 GiB.
pub type PageSize = spans.PageSize

pub type Costs = plans.Costs
pub type Method = plans.Method
pub type Work = plans.Work

// How a block was grown or joined, what that took, and its price under the region's Costs.
pub data Report { method: Method, work: Work, cost: i128 }

pub data Options {
  page_size: PageSize = 4096,
  costs: Costs = Costs {},

  // How many virtual pages there are for each physical one. More of them leave blocks more room to
  // grow in place, and each takes four bytes of the page table.
  address_ratio: AddressRatio = 8,
}

pub type AddressRatio = Size where it >= 1

// Refers to an array, wherever it moves to. Use it only with the region that it came from.
pub type Block { id: Id<Span> }

Block is Equal

pub type Refusal =
  | region_too_large
  | out_of_pages
  | out_of_addresses
  | no_such_block
  | same_block
  | out_of_bounds

Refusal is Shown {
  fn text(self) -> Text {
    match self {
      :region_too_large => "a region can't have more than 2^32 pages or 2^48 addresses"
      :out_of_pages => "there aren't enough free pages"
      :out_of_addresses =>
        "no free range of addresses is long enough, until the region is compacted"
      :no_such_block => "the block has been freed, or joined onto another"
      :same_block => "a block can't be joined to itself"
      :out_of_bounds => "the range isn't inside the block"
    }
  }
}

// An empty block has no pages and reserves no addresses.
pub unique type Region { memory: Memory, gaps: Gaps, blocks: IdMap<Span>, costs: Costs }

// Makes a region with this many pages for blocks. The page table is added to that.
pub fn Region.new(pages: Size, options: Options = Options {}) -> Region fails Refusal {
  address_count = pages.checked_mul(options.address_ratio) else fail :region_too_large
  address_pages = Size.of(address_count) else fail :region_too_large
  made = Memory.new(options.page_size, pages, address_pages) else fail :region_too_large
  Region { memory: made, gaps: Gaps.new(address_pages), blocks: IdMap.new(), costs: options.costs }
}

pub fn Region.page_size(self) -> PageSize { @memory.page_size }

pub fn Region.free_pages(self) -> Int { @memory.free_pages() }

// The whole region, beginning with its page table.
pub fn Region.bytes(self) -> [u8] { @memory.bytes }

// Returns the position in `bytes()` that a virtual address leads to, or none if it's unmapped.
pub fn Region.translate(self, address: Int) -> Int? { @memory.translate(address) }

// Makes a block of zeros that starts at the top of a page.
pub fn Region.allocate(edit self, size: Size) -> Block fails Refusal {
  claim if fails { identical(self, old self) }

  @allocate_at_offset(size, 0)
}

// Makes a block of zeros that lines up with the end of `left`, so that `join(left, block)` can be a
// remap. That lasts however the new block grows at its back, and `left` at its front.
pub fn Region.allocate_after(edit self, left: Block, size: Size) -> Block fails Refusal {
  claim if fails { identical(self, old self) }

  @allocate_at_offset(size, offset_of(@span_of(left).end, @page_size()))
}

// The same, for `join(block, right)`. The new block may grow at its front, and `right` at its back.
pub fn Region.allocate_before(edit self, right: Block, size: Size) -> Block fails Refusal {
  claim if fails { identical(self, old self) }

  @allocate_at_offset(size, offset_of(@span_of(right).start - size, @page_size()))
}

// Gives a block's pages back. Its handle is refused from then on.
pub fn Region.free(edit self, block: Block) fails Refusal {
  claim if fails { identical(self, old self) }

  pages = @span_of(block).pages(@page_size())
  @memory.unmap(pages)
  @gaps.release(pages)
  _ = @blocks.remove(block.id)
}

pub fn Region.size(self, block: Block) -> Size fails Refusal { @span_of(block).size() }

// Returns the virtual address of a block's first byte, or none if it's empty.
pub fn Region.address(self, block: Block) -> Int? fails Refusal {
  span = @span_of(block)
  if span.is_empty() { none } else { span.start }
}

// Returns a copy of `size` bytes, from `at` on.
pub fn Region.read(self, block: Block, at: Int, size: Int) -> List<u8> fails Refusal {
  @memory.read(@part_of(block, at, size))
}

// Lends the same bytes to `visit` without copying them, in order and at most a page at a time.
pub fn Region.scan<E>(self, block: Block, at: Int, size: Int, visit: fn([u8]) fails E)
    fails Refusal | E {
  @memory.each_piece(@part_of(block, at, size), visit)
}

// Overwrites bytes that the block already has.
pub fn Region.write(edit self, block: Block, at: Int, bytes: [u8]) fails Refusal {
  claim if fails { identical(self, old self) }

  @memory.write(@part_of(block, at, bytes.size).start, bytes)
}

// Adds zeros at either end of a block, or both.
pub fn Region.grow(edit self, block: Block, front: Size = 0, back: Size = 0) -> ignorable Report
    fails Refusal {
  claim if fails { identical(self, old self) }
  claim if succeeds and result.method != :copy { result.work.bytes_copied == 0 }

  (span, report) = @enlarge(block, front, back)
  @memory.clear(Span { ..span, end: span.start + front })
  @memory.clear(Span { ..span, start: span.end - back })
  report
}

pub fn Region.append(edit self, block: Block, bytes: [u8]) -> ignorable Report fails Refusal {
  claim if fails { identical(self, old self) }
  claim if succeeds and result.method != :copy { result.work.bytes_copied == 0 }

  (span, report) = @enlarge(block, 0, bytes.size)
  @memory.write(span.end - bytes.size, bytes)
  report
}

pub fn Region.prepend(edit self, block: Block, bytes: [u8]) -> ignorable Report fails Refusal {
  claim if fails { identical(self, old self) }
  claim if succeeds and result.method != :copy { result.work.bytes_copied == 0 }

  (span, report) = @enlarge(block, bytes.size, 0)
  @memory.write(span.start, bytes)
  report
}

// Puts the bytes of `right` at the end of `left`, and ends `right`. It needs no free pages.
//
// Both blocks can keep their pages only if `right` starts at the offset in a page where `left`
// ends, as `allocate_after` and `allocate_before` arrange. Otherwise one is copied, a page at a
// time.
pub fn Region.join(edit self, left: Block, right: Block) -> ignorable Report fails Refusal {
  claim if fails { identical(self, old self) }
  claim if succeeds and result.method != :copy { result.work.bytes_copied < old @page_size() }

  plan = @plan_join(left, right)
  @blocks.at(left.id) = plan.target
  _ = @blocks.remove(right.id)
  @carry_out(plan)
}

// Packs every block at the lowest addresses, in the order that they're in, and returns the total
// work. This is the cure for `out_of_addresses`: with an `address_ratio` of 2 or more, the next
// call can't fail that way. It's the only call that moves a block which it wasn't given.
pub fn Region.compact(edit self) -> ignorable Work {
  var total = Work {}, next_page = 0
  for id in @blocks.ids().sorted_by(id => @blocks.at(id).start) {
    span = @blocks.at(id)
    if span.is_empty() { continue }
    start = next_page * @page_size() + offset_of(span.start, @page_size())
    target = span.shifted(start - span.start)
    @blocks.at(id) = target
    total.add(@carry_out(plans.for_growth(span, 0, target, @page_size(), @costs)).work)
    next_page = target.pages(@page_size()).end
  }

  total
}

fn Region.span_of(self, block: Block) -> Span fails Refusal {
  @blocks.get(block.id) else fail :no_such_block
}

fn Region.part_of(self, block: Block, at: Int, size: Int) -> Span fails Refusal {
  span = @span_of(block)
  if at < 0 or size < 0 or at > span.size() - size { fail :out_of_bounds }
  Span { start: span.start + at, end: span.start + at + size }
}

fn Region.allocate_at_offset(edit self, size: Size, offset: Int) -> Block fails Refusal {
  plan = @plan_growth(Span { start: offset, end: offset }, 0, size)
  _ = @carry_out(plan)
  @memory.clear(plan.target)
  Block { id: @blocks.add(plan.target) }
}

// Returns the block's new span, in which the added bytes still have to be filled in.
fn Region.enlarge(edit self, block: Block, front: Size, back: Size) -> (Span, Report)
    fails Refusal {
  plan = @plan_growth(@span_of(block), front, back)
  @blocks.at(block.id) = plan.target
  (plan.target, @carry_out(plan))
}

// Every byte keeps its offset in its page, even in a copy, so that blocks which line up for a join
// still do after they've grown. That's also why every method needs the same number of free pages.
fn Region.plan_growth(self, span: Span, front: Size, back: Size) -> Plan fails Refusal {
  size = front + span.size() + back
  own = span.pages(@page_size())
  offset = offset_of(span.start - front, @page_size())
  if page_count(offset, size, @page_size()) - own.count() > @free_pages() { fail :out_of_pages }

  start = if size == 0 or @fits(span.start - front, size, own, no_pages) {
    span.start - front
  } else {
    @find_room(offset, size, own, no_pages) else fail :out_of_addresses
  }

  plans.for_growth(span, front, Span { start, end: start + size }, @page_size(), @costs)
}

// One block or the other keeps its bytes' offsets in their pages. It either stays where it is or
// moves, and a move costs the same wherever it leads, so there are four addresses to consider.
fn Region.plan_join(self, left_block: Block, right_block: Block) -> Plan fails Refusal {
  left = @span_of(left_block)
  right = @span_of(right_block)
  if left_block == right_block { fail :same_block }

  size = left.size() + right.size()
  left_pages = left.pages(@page_size())
  right_pages = right.pages(@page_size())
  var starts = List<Int>()
  for (start, own, other) in [
    (left.start, left_pages, right_pages),
    (right.start - left.size(), right_pages, left_pages),
  ] {
    if @fits(start, size, own, other) { starts.push(start) }
    if @find_room(offset_of(start, @page_size()), size, own, other) is some(elsewhere) {
      starts.push(elsewhere)
    }
  }

  plans.for_join(left, right, starts, @page_size(), @costs) else fail :out_of_addresses
}

// Whether a block with the pages `own` could stretch over the `size` bytes at `start`.
fn Region.fits(self, start: Int, size: Int, own: Pages, other: Pages) -> Bool {
  if start < 0 { return false }
  wanted = Span { start, end: start + size }.pages(@page_size())
  own.covers(wanted) or @gaps.around(own, other).covers(wanted)
}

// Returns an address for `size` bytes that's `offset` bytes into a page.
fn Region.find_room(self, offset: Int, size: Int, own: Pages, other: Pages) -> Int? {
  first = try @gaps.find(page_count(offset, size, @page_size()), own, other)
  first * @page_size() + offset
}

// This can't fail, so a call that has a plan has passed all of its checks. It counts the work as it
// goes, and doesn't take the plan's word for it.
fn Region.carry_out(edit self, plan: Plan) -> Report {
  claim result.method == plan.method() and result.work.bytes_copied == plan.bytes_copied()

  page_size = @page_size()
  if plan.left.source().pages(page_size) != plan.target.pages(page_size)
      or not plan.right.source().is_empty() {
    @gaps.release(plan.left.source().pages(page_size))
    @gaps.release(plan.right.source().pages(page_size))
    @gaps.reserve(plan.target.pages(page_size))
  }

  work = moves.carry_out(edit @memory, plan)
  Report { method: plan.method(), work, cost: @costs.of(work) }
}
