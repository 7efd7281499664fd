// An allocator for huge byte arrays, which grows, joins and shortens them by rearranging a
// simulated page table. Each array, or block, is a contiguous range of virtual addresses on
// scattered pages of one byte region. A call that fails changes nothing.
//
// This file has the public calls, and its parts have their steps. terms.stet defines the words that
// the claims use. The one panic that they allow is that of a SortedMap with 2^48 entries.

pub module

part blocks, compacting, laws, lengthening, room, shortening, terms
part proofs/compacting, proofs/remap, proofs/room, proofs/shortening

import idmap { Id, IdMap }
import sorted
import ./gaps { Gaps }
import ./memory { Memory }
import ./moves { are_apart, bytes_moved, front_size }
import ./plans { Copied, Cut, Growth, Plan, Split }
import ./spans {
  Pages, Span, far, lines_up, no_pages, offset_at, offset_of, page_at, page_count, pages_needed,
}
import ./ways {
  Effort, can_join, can_split, effort_of, growth_effort, is_no_worse, is_preferred, join_effort,
  no_effort, price, slide_effort, split_effort,
}

// A power of two, up to 1 GiB.
pub type PageSize = spans.PageSize

pub type Costs = plans.Costs
pub type Method = plans.Method
pub type Work = plans.Work

// How a block was grown, joined, split or cut, what that took, and its price under the region's
// Costs.
pub data Report { method: Method, work: Work, cost: i128 }

const nothing_done = Report { method: :extend, work: Work {}, cost: 0 }

pub data Options {
  page_size: PageSize = 4096,
  costs: Costs = Costs {},

  // How many virtual pages there are for each physical one. More of them leave blocks more room to
  // grow in place, and each takes four bytes of the page table. With 1, even a compacted region can
  // be out of addresses.
  address_ratio: AddressRatio = 8,
}

pub type AddressRatio = Size where it >= 1

// Refers to an array, wherever it moves to. Use it only with the region that it came from.
pub type Block { id: Id<Span> }

Block is Equal

pub type Refusal =
  | region_too_large
  | out_of_pages
  | out_of_addresses
  | no_such_block
  | same_block
  | out_of_bounds

Refusal is Shown {
  fn text(self) -> Text {
    match self {
      :region_too_large => "a region can't have more than 2^32 pages or 2^48 addresses"
      :out_of_pages => "there aren't enough free pages"
      :out_of_addresses =>
        "no free range of addresses is long enough; with an address_ratio of 2 or more, "
          + "that's only until the region is compacted"
      :no_such_block => "the block has been freed, or joined onto another"
      :same_block => "a block can't be joined to itself"
      :out_of_bounds => "the range isn't inside the block"
    }
  }
}

// An empty block has no pages and reserves no addresses.
pub unique type Region {
  memory: Memory,
  gaps: Gaps,
  blocks: IdMap<Span>,
  costs: Costs,
  address_ratio: AddressRatio,
}
  // No virtual page is in two blocks, and a page is mapped exactly when it's in one. Memory's own
  // claims then say the same of the physical pages.
  claim blocks_are_apart(@blocks, @memory.page_size)
  claim every page: Int {
    @memory.has_page(page) == is_in_a_block(page, @blocks, @memory.page_size)
  }
  // No page is left parked between calls, and the spare ones are free.
  claim @memory.parked.is_empty() and @memory.free.size >= memory.spare_pages
  claim @memory.mapped_count() == pages_in(@blocks, @memory.page_size)
  // Even an empty block is inside the address space, and the gaps are just what's unmapped there.
  claim every id: Id<Span> {
    if @blocks.get(id) is some(span) { span.end_page(@memory.page_size) <= @memory.address_pages }
  }
  claim every page: Int {
    @gaps.is_free(page) == (0 <= page < @memory.address_pages and not @memory.has_page(page))
  }
  claim @address_ratio == 1
    or @memory.address_pages >= 2 * (@memory.data_pages.count() - memory.spare_pages)
  claim every pub method {
    @costs == old @costs
      and @address_ratio == old @address_ratio
      and @page_size() == old @page_size()
      and @capacity() == (old self).capacity()
  }

// Makes a region with this many pages for blocks. The page table is added to that.
pub fn Region.new(pages: Size, options: Options = Options {}) -> Region fails Refusal {
  claim never panics
  claim terminates
  claim if succeeds {
    result.costs == options.costs
      and result.page_size() == options.page_size
      and result.address_ratio == options.address_ratio
  }

  claim if succeeds {
    result.capacity() == pages and every block: Block { not result.has(block) }
  }

  claim if succeeds { result.memory.address_pages == pages * options.address_ratio }

  address_count = pages.checked_mul(options.address_ratio) else fail :region_too_large
  address_pages = Size.of(address_count) else fail :region_too_large
  made = Memory.new(options.page_size, pages, address_pages) else fail :region_too_large
  Region {
    memory: made,
    gaps: Gaps.new(address_pages),
    blocks: IdMap.new(),
    costs: options.costs,
    address_ratio: options.address_ratio,
  }
}

pub fn Region.page_size(self) -> PageSize { @memory.page_size }

pub fn Region.free_pages(self) -> Int {
  claim result == @capacity() - @pages_in_use() and result >= 0

  @memory.free_pages()
}

// The whole region, beginning with its page table.
pub fn Region.bytes(self) -> [u8] { @memory.bytes }

// Returns the position in `bytes()` that a virtual address leads to, or none if it's unmapped.
pub fn Region.translate(self, address: Int) -> Int? { @memory.translate(address) }

// Makes a block of zeros that starts at the top of a page.
pub fn Region.allocate(edit self, size: Size) -> Block fails Refusal {
  spec refusal = (old self).lack_of_room(0, size)

  claim never panics except [sorted.SortedMap.count_one_more]
  claim terminates
  claim if fails reason { refusal == reason } else { refusal is none }
  claim if fails { identical(self, old self) }
  claim if succeeds { @has_added(old self, result, size) }
  claim if succeeds { offset_at(@span(result).start, @page_size()) == 0 }

  @allocate_at_offset(size, 0)
}

// Makes a block of zeros that lines up with the end of `left`, so that `join(left, block)` can be a
// remap. That lasts however the new block grows at its back, and `left` at its front, unless a
// growth only fits by sliding one of them within its pages. A cut or another join may end it too,
// as README.md says under "Lining up".
pub fn Region.allocate_after(edit self, left: Block, size: Size) -> Block fails Refusal {
  spec end = (old self).span(left).end
  spec refusal = (old self).refusal_beside(left, end, size)

  claim never panics except [sorted.SortedMap.count_one_more]
  claim terminates
  claim if fails reason { refusal == reason } else { refusal is none }
  claim if succeeds { lines_up(end, @span(result).start, @page_size()) }
  claim if fails { identical(self, old self) }
  claim if succeeds { @has_added(old self, result, size) }

  @allocate_at_offset(size, offset_of(@span_of(left).end, @page_size()))
}

// The same, for `join(block, right)`. The new block may grow at its front, and `right` at its back.
pub fn Region.allocate_before(edit self, right: Block, size: Size) -> Block fails Refusal {
  spec start = (old self).span(right).start - size
  spec refusal = (old self).refusal_beside(right, start, size)

  claim never panics except [sorted.SortedMap.count_one_more]
  claim terminates
  claim if fails reason { refusal == reason } else { refusal is none }
  claim if succeeds { lines_up(start, @span(result).start, @page_size()) }
  claim if fails { identical(self, old self) }
  claim if succeeds { @has_added(old self, result, size) }

  @allocate_at_offset(size, offset_of(@span_of(right).start - size, @page_size()))
}

// Gives a block's pages back. Its handle is refused from then on.
pub fn Region.free(edit self, block: Block) fails Refusal {
  claim never panics except [sorted.SortedMap.count_one_more]
  claim terminates
  claim if fails { identical(self, old self) }
  claim if (old self).has(block) { succeeds } else { fails :no_such_block }
  claim if succeeds { not @has(block) and @spares_others(old self, block, block) }

  pages = @span_of(block).pages(@page_size())
  proof block_is_mapped(self, block)
  @memory.unmap(pages)
  @gaps.release(pages)
  forget(edit @blocks, block)
  proof blocks_after_free(old @blocks, @blocks, block.id, @memory.page_size)
  proof others_are_spared(old self, self, block, block)
}

pub fn Region.size(self, block: Block) -> Size fails Refusal {
  claim if @has(block) {
    succeeds and result == @contents(block).size
  } else {
    fails :no_such_block
  }

  @span_of(block).size()
}

// Returns the virtual address of a block's first byte, or none if it's empty.
pub fn Region.address(self, block: Block) -> Int? fails Refusal {
  claim if @has(block) {
    succeeds and (result is none) == @contents(block).is_empty()
  } else {
    fails :no_such_block
  }

  span = @span_of(block)
  if span.is_empty() { none } else { span.start }
}

// Returns a copy of `size` bytes, from `at` on.
pub fn Region.read(self, block: Block, at: Int, size: Int) -> List<u8> fails Refusal {
  claim never panics
  claim terminates
  claim succeeds == @has_part(block, at, size)
  claim if fails reason { reason == @why_no_part(block) }
  claim if succeeds { result == @contents(block)[at..at + size] }

  @memory.read(@part_of(block, at, size))
}

// Lends the same bytes to `visit` without copying them, in order and at most a page at a time.
pub fn Region.scan<E>(self, block: Block, at: Int, size: Int, visit: fn([u8]) fails E)
    fails Refusal | E {
  @memory.each_piece(@part_of(block, at, size), visit)
}

// Overwrites bytes that the block already has.
pub fn Region.write(edit self, block: Block, at: Int, bytes: [u8]) fails Refusal {
  claim never panics
  claim terminates
  claim if fails { identical(self, old self) }
  claim succeeds == (old self).has_part(block, at, bytes.size)
  claim if fails reason { reason == (old self).why_no_part(block) }
  claim if succeeds { @has_written(old self, block, at, bytes) }

  part = @part_of(block, at, bytes.size)
  @memory.write(part.start, bytes)
  proof write_stays_inside(old self, self, block, at, bytes)
}

// Adds zeros at either end of a block, or both.
pub fn Region.grow(edit self, block: Block, front: Size = 0, back: Size = 0) -> ignorable Report
    fails Refusal {
  spec refusal = (old self).growth_refusal(block, front, back)

  claim never panics except [sorted.SortedMap.count_one_more]
  claim terminates
  claim if fails reason { refusal == reason } else { refusal is none }
  claim if fails { identical(self, old self) }
  claim if succeeds {
    @contents(block) == zeros(front) + (old self).contents(block) + zeros(back)
  }

  claim if succeeds { @has(block) and @spares_others(old self, block, block) }
  claim if succeeds {
    result.work.bytes_copied == bytes_moved((old self).places(block), @places(block), front)
  }

  claim if succeeds { @grew_cheapest(old self, block, front, back, result) }
  claim if succeeds { not @slid_with_a_page_to_spare(old self, block, front) }
  claim if succeeds and result.method != :copy { result.work.bytes_copied == 0 }

  (span, report) = @enlarge(block, front, back)
  @clear(block, span, 0, front)
  @clear(block, span, span.size() - back, back)
  report
}

pub fn Region.append(edit self, block: Block, bytes: [u8]) -> ignorable Report fails Refusal {
  spec refusal = (old self).growth_refusal(block, 0, bytes.size)

  claim never panics except [sorted.SortedMap.count_one_more]
  claim terminates
  claim if fails reason { refusal == reason } else { refusal is none }
  claim if fails { identical(self, old self) }
  claim if succeeds { @contents(block) == (old self).contents(block) + bytes }
  claim if succeeds { @has(block) and @spares_others(old self, block, block) }
  claim if succeeds {
    result.work.bytes_copied == bytes_moved((old self).places(block), @places(block), 0)
  }

  claim if succeeds { @grew_cheapest(old self, block, 0, bytes.size, result) }
  claim if succeeds { not @slid_with_a_page_to_spare(old self, block, 0) }
  claim if succeeds and result.method != :copy { result.work.bytes_copied == 0 }

  (span, report) = @enlarge(block, 0, bytes.size)
  @fill(block, span, span.size() - bytes.size, bytes)
  report
}

pub fn Region.prepend(edit self, block: Block, bytes: [u8]) -> ignorable Report fails Refusal {
  spec refusal = (old self).growth_refusal(block, bytes.size, 0)

  claim never panics except [sorted.SortedMap.count_one_more]
  claim terminates
  claim if fails reason { refusal == reason } else { refusal is none }
  claim if fails { identical(self, old self) }
  claim if succeeds { @contents(block) == bytes + (old self).contents(block) }
  claim if succeeds { @has(block) and @spares_others(old self, block, block) }
  claim if succeeds {
    result.work.bytes_copied == bytes_moved((old self).places(block), @places(block), bytes.size)
  }

  claim if succeeds { @grew_cheapest(old self, block, bytes.size, 0, result) }
  claim if succeeds { not @slid_with_a_page_to_spare(old self, block, bytes.size) }
  claim if succeeds and result.method != :copy { result.work.bytes_copied == 0 }

  (span, report) = @enlarge(block, bytes.size, 0)
  @fill(block, span, 0, bytes)
  report
}

// Puts the bytes of `right` at the end of `left`, and ends `right`. It needs no free pages.
//
// Both blocks can keep their pages only if `right` starts at the offset in a page where `left`
// ends, as `allocate_after` and `allocate_before` arrange. Otherwise one or both are copied, a page
// at a time.
pub fn Region.join(edit self, left: Block, right: Block) -> ignorable Report fails Refusal {
  spec refusal = (old self).join_refusal(left, right)

  claim never panics except [sorted.SortedMap.count_one_more]
  claim terminates
  claim if fails reason { refusal == reason } else { refusal is none }
  claim if fails reason { reason != :out_of_pages }
  claim if fails { identical(self, old self) }
  claim if succeeds {
    @contents(left) == (old self).contents(left) + (old self).contents(right)
  }

  claim if succeeds {
    @has(left) and not @has(right) and @spares_others(old self, left, right)
  }

  claim if succeeds {
    result.work.bytes_copied
      == bytes_moved((old self).places(left) + (old self).places(right), @places(left), 0)
  }

  claim if succeeds { @joined_cheapest(old self, left, right, result) }
  claim if succeeds and @address_ratio >= 2 { not @slid_both(old self, left, right) } by {
    spec size = @span(left).size()
    ways.stays_lined_up((old self).span(right).end - size, @span(left).start, size, @page_size())
  }

  claim if succeeds and result.method != :copy { result.work.bytes_copied < old @page_size() }

  @carry_out(@plan_join(left, right), left, right)
}

// Removes bytes from either end of a block, or both. The rest stay just where they are.
pub fn Region.trim(edit self, block: Block, front: Int = 0, back: Int = 0) fails Refusal {
  spec size = (old self).contents(block).size

  claim never panics except [sorted.SortedMap.count_one_more]
  claim terminates
  claim succeeds == ((old self).has(block) and 0 <= front and 0 <= back and front + back <= size)
  claim if fails reason { reason == (old self).why_no_part(block) }
  claim if fails { identical(self, old self) }
  claim if succeeds { @has_in_place(block, old self, block, front, size - back) }
  claim if succeeds { @spares_others(old self, block, block) }

  span = @span_of(block)
  if front < 0 or back < 0 or front > span.size() - back { fail :out_of_bounds }
  @shrink(block, front, back)
}

// Trims `drop` bytes from a block's front, appends `bytes`, and returns the append's report. The
// new bytes can use the room that the dropped ones give up. If that's too little, none are dropped.
// Even a window that gets no longer may be `out_of_addresses`, until the region is compacted.
pub fn Region.roll(edit self, block: Block, drop: Int, bytes: [u8]) -> ignorable Report
    fails Refusal {
  spec refusal = (old self).roll_refusal(block, drop, bytes.size)

  claim never panics except [sorted.SortedMap.count_one_more]
  claim terminates
  claim if fails reason { refusal == reason } else { refusal is none }
  claim if fails { identical(self, old self) }
  claim if succeeds {
    @contents(block) == (old self).contents(block)[drop..] + bytes
  }

  claim if succeeds { @has(block) and @spares_others(old self, block, block) }
  claim if succeeds {
    result.work.bytes_copied == bytes_moved((old self).places(block)[drop..], @places(block), 0)
  }

  claim if succeeds { @rolled_cheapest(old self, block, drop, bytes.size, result) }
  claim if succeeds { not @slid_with_a_page_to_spare(old self, block, -drop) } by {
    ways.stays_lined_up((old self).span(block).start, @span(block).start - drop, drop, @page_size())
  }

  claim if succeeds and result.method != :copy { result.work.bytes_copied == 0 }

  // However full the region is, a window that gets no longer is only refused to spare it a slide.
  claim if (old self).has_part(block, 0, drop) and bytes.size <= drop {
    if (old self).must_compact_to_roll(block, drop, bytes.size) {
      fails :out_of_addresses
    } else {
      succeeds
    }
  } by {
    // Without this, a caller's release takes a long search.
    a_shorter_block_fits(old self, block, (old self).span(block).size() - drop + bytes.size)
  }

  span = @span_of(block)
  if drop < 0 or drop > span.size() { fail :out_of_bounds }
  if drop == 0 { return @append(block, bytes) }

  // The trim can't be undone, so the append has to be sure to work.
  @check_room_to_roll(block, span, drop, bytes.size)
  @shrink(block, drop, 0)

  // Without this, a caller's release takes a long search.
  proof a_trim_keeps_the_room(old self, self, block, drop, bytes.size)
  @append(block, bytes)
}

// Leaves the first `at` bytes in the block, and returns a new one with the rest. The two line up
// for a later join. If they'd share a page, one of them has to move, and it takes a free page.
pub fn Region.split(edit self, block: Block, at: Int) -> (Block, Report) fails Refusal {
  spec refusal = (old self).split_refusal(block, at)

  claim never panics except [sorted.SortedMap.count_one_more]
  claim terminates
  claim if fails reason { refusal == reason } else { refusal is none }
  claim if fails { identical(self, old self) }
  claim if succeeds { @has_split(old self, block, at, result.0) }
  claim if succeeds {
    lines_up(@span(block).end, @span(result.0).start, @page_size())
  }

  claim if succeeds {
    @free_pages() == (old self).free_pages() - Int((old self).is_mid_page(block, at))
  }

  claim if succeeds {
    result.1.work.bytes_copied
      == bytes_moved((old self).places(block), @places(block) + @places(result.0), 0)
  }

  claim if succeeds { @split_cheapest(old self, block, at, result.0, result.1) }
  claim if succeeds and result.1.method != :copy { result.1.work.bytes_copied < old @page_size() }

  span = @span_of(block)
  seam = @part_of(block, at, 0).start
  if at == 0 or at == span.size() or offset_of(seam, @page_size()) == 0 {
    rest = @divide(block, at)
    return (rest, nothing_done)
  }

  proof block_is_mapped(self, block)
  @carry_out_split(@plan_split(Span { ..span, end: seam }, Span { ..span, start: seam }), block)
}

// Removes `size` bytes from `at` on. One side keeps its addresses, and the other comes to meet it,
// as in a join. That can only be a remap if `size` is a multiple of the page size.
pub fn Region.cut(edit self, block: Block, at: Int, size: Int) -> ignorable Report fails Refusal {
  claim never panics except [sorted.SortedMap.count_one_more]
  claim terminates
  claim succeeds == (old self).has_part(block, at, size)
  claim if fails reason { reason == (old self).why_no_part(block) }
  claim if fails { identical(self, old self) }
  claim if succeeds { @has_cut(old self, block, at, size) }
  claim if succeeds {
    result.work.bytes_copied
      == bytes_moved(without((old self).places(block), at, size), @places(block), 0)
  }

  claim if succeeds { @cut_cheapest(old self, block, at, size, result) }
  claim if succeeds and result.method != :copy { result.work.bytes_copied < old @page_size() }

  span = @span_of(block)
  gap = @part_of(block, at, size)
  left = Span { ..span, end: gap.start }
  right = Span { ..span, start: gap.end }
  if size == 0 or right.is_empty() {
    @shrink(block, 0, size)
  } else if left.is_empty() {
    @shrink(block, size, 0)
  } else {
    proof block_is_mapped(self, block)
    cut = plans.for_cut(left, right, @page_size(), @costs)
    return @carry_out_cut(cut, block, proof_only(at), proof_only(size))
  }

  nothing_done
}

// Packs every block at the lowest addresses, in the order that they're in, and returns the total
// work. This is the cure for `out_of_addresses`: with an `address_ratio` of 2 or more, the next
// call can't fail that way. It's the only call that moves a block which it wasn't given.
pub fn Region.compact(edit self) -> ignorable Work {
  claim never panics except [sorted.SortedMap.count_one_more]
  claim terminates
  claim @holds_the_same(old self)
  claim @memory.has_no_holes()

  var total = Work {}, next_page = 0
  ids = @blocks.ids().sorted_by(id => @blocks.at(id).start)
  costs = plans.costs_for_packing(ids.map(id => @blocks.at(id)), @page_size(), @costs)
  for done, id in ids {
    invariant @holds_the_same(old self) and @memory.page_size == old @memory.page_size
    invariant is_packed(self, ids, done, next_page) and is_within(total, next_page, @page_size())

    span = @blocks.at(id)
    if span.is_empty() { continue }
    spec before = self
    proof next_block_has_room(self, ids, done, next_page)
    end_page = @move_down(Block { id }, span, next_page, costs, edit total)
    proof packing_goes_on(before, self, ids, done, next_page)
    next_page = end_page
  }

  proof nothing_is_left_above(self, ids, next_page)
  total
}
