// The terms that Region's claims use. None of this is built into a program.

part of remap

// Whether the handle names a block that's still there.
pub spec fn Region.has(self, block: Block) -> Bool { @blocks.has(block.id) }

spec fn Region.span(self, block: Block) -> Span {
  @blocks.get(block.id) else Span { start: 0, end: 0 }
}

// The bytes that a block's addresses lead to, through the page table.
pub spec fn Region.contents(self, block: Block) -> [u8] { @memory.bytes_in(@span(block)) }

// Where in the region each of those bytes is.
pub spec fn Region.places(self, block: Block) -> [Int] { @memory.places_in(@span(block)) }

pub spec fn Region.has_part(self, block: Block, at: Int, size: Int) -> Bool {
  @has(block) and 0 <= at and 0 <= size and at + size <= @span(block).size()
}

pub spec fn Region.why_no_part(self, block: Block) -> Refusal {
  if @has(block) { :out_of_bounds } else { :no_such_block }
}

// How many pages the region was made with.
pub spec fn Region.capacity(self) -> Int { @memory.data_pages.count() - memory.spare_pages }

pub spec fn Region.pages_in_use(self) -> Int { pages_in(@blocks, @memory.page_size) }

spec fn pages_in(blocks: IdMap<Span>, page_size: PageSize) -> Int {
  blocks.values.sum(span => span.page_total(page_size))
}

pub spec fn zeros(size: Int) -> [u8] { repeated_byte(0, size) }

// Every block but these has the same addresses and bytes, in the same places. None comes or goes.
pub spec fn Region.spares_others(self, before: Region, a: Block, b: Block) -> Bool {
  every other: Block {
    other == a
      or other == b
      or @blocks.get(other.id) == before.blocks.get(other.id)
        and @contents(other) == before.contents(other)
        and @places(other) == before.places(other)
  }
}

pub spec fn Region.has_added(self, before: Region, block: Block, size: Int) -> Bool {
  not before.has(block)
    and @has(block)
    and @contents(block) == zeros(size)
    and @spares_others(before, block, block)
}

pub spec fn Region.has_written(self, before: Region, block: Block, at: Int, bytes: [u8]) -> Bool {
  was = before.contents(block)
  0 <= at <= was.size - bytes.size
    and @contents(block) == was[..at] + bytes + was[at + bytes.size..]
    and @has(block)
    and @span(block) == before.span(block)
    and @places(block) == before.places(block)
    and @spares_others(before, block, block)
}

// `part` has just the bytes `from..to` that `block` had, at the same addresses and places.
pub spec fn Region.has_in_place(
  self,
  part: Block,
  before: Region,
  block: Block,
  from: Int,
  to: Int,
) -> Bool {
  0 <= from <= to <= before.span(block).size()
    and @has(part)
    and @span(part).start == before.span(block).start + from
    and @span(part).end == before.span(block).start + to
    and @contents(part) == before.contents(block)[from..to]
    and @places(part) == before.places(block)[from..to]
}

// It has the same blocks, with the same bytes at the same offsets in their pages.
pub spec fn Region.holds_the_same(self, before: Region) -> Bool {
  every block: Block {
    @has(block) == before.has(block)
      and @contents(block) == before.contents(block)
      and lines_up(@span(block).start, before.span(block).start, @page_size())
  }
}

// Why a growth, a roll or a join whose result has `size` bytes has to be refused for room, if it
// does. One of its blocks keeps its offsets if the result lines up with any of the `homes`.
spec fn Region.room_refusal(self, homes: [Int], size: Int, own: Pages, other: Pages) -> Refusal? {
  if any home in homes {
    @lack_at(offset_at(home, @page_size()), size, own, other) is none
  } {
    return none
  }

  lacks_only_addresses = any home in homes {
    @lack_at(offset_at(home, @page_size()), size, own, other) == :out_of_addresses
  }

  may_slide = @address_ratio == 1 or not lacks_only_addresses
  if may_slide { @lack_at(none, size, own, other) } else { :out_of_addresses }
}

// Why `size` bytes fit nowhere at `offset` bytes into a page, even in place of the pages `own` and
// `other`. With no offset, it's why they fit at no address at all.
spec fn Region.lack_at(self, offset: Int?, size: Int, own: Pages, other: Pages) -> Refusal? {
  added = pages_needed(offset else 0, size, @page_size()) - own.count() - other.count()
  if added > @free_pages() { return :out_of_pages }
  has_range = any start: Int {
    (offset is none or offset == offset_at(start, @page_size()))
      and @has_room(start, size, own, other)
  }

  if has_range { none } else { :out_of_addresses }
}

// Why a growth has to be refused, if it does.
pub spec fn Region.growth_refusal(self, block: Block, front: Int, back: Int) -> Refusal? {
  if not @has(block) { return :no_such_block }
  span = @span(block)
  size = front + span.size() + back
  @room_refusal([span.start - front], size, span.pages(@page_size()), no_pages)
}

// Only what the block ends up with has to fit, and that can use all the pages that it has now.
pub spec fn Region.roll_refusal(self, block: Block, drop: Int, added: Int) -> Refusal? {
  if not @has_part(block, 0, drop) { return @why_no_part(block) }
  @growth_refusal(block, -drop, added)
}

pub spec fn Region.join_refusal(self, left: Block, right: Block) -> Refusal? {
  if not @has(left) or not @has(right) { return :no_such_block }
  if left == right { return :same_block }
  (a, b) = (@span(left), @span(right))
  homes = [a.start, b.start - a.size()]
  @room_refusal(homes, a.size() + b.size(), a.pages(@page_size()), b.pages(@page_size()))
}

// Why a new block that starts `offset` bytes into a page has to be refused, if it does. It never
// slides.
pub spec fn Region.lack_of_room(self, offset: Int, size: Int) -> Refusal? {
  require 0 <= offset < @page_size()

  @lack_at(offset, size, no_pages, no_pages)
}

// The same, for one that lines up with the address `start` so as to fit `partner`.
pub spec fn Region.refusal_beside(self, partner: Block, start: Int, size: Int) -> Refusal? {
  if @has(partner) { @lack_of_room(offset_at(start, @page_size()), size) } else { :no_such_block }
}

// The roll has the pages to keep its offsets, but not the addresses, and compacting would help.
pub spec fn Region.must_compact_to_roll(self, block: Block, drop: Int, added: Int) -> Bool {
  @address_ratio >= 2 and @lack_to_grow(@span(block), -drop, added) == :out_of_addresses
}

// What a growth lacks, if each byte is to keep its offset in its page.
spec fn Region.lack_to_grow(self, span: Span, front: Int, back: Int) -> Refusal? {
  offset = offset_at(span.start - front, @page_size())
  @lack_at(offset, front + span.size() + back, span.pages(@page_size()), no_pages)
}

// There's room at `start`, and each byte would keep its offset in its page.
spec fn Region.can_grow_at(self, span: Span, front: Int, size: Int, start: Int) -> Bool {
  lines_up(span.start, start + front, @page_size())
    and @has_room(start, size, span.pages(@page_size()), no_pages)
}

// There's room at `start`, and at least one of the blocks would keep its offsets.
spec fn Region.can_join_at(self, left: Span, right: Span, start: Int) -> Bool {
  (lines_up(start, left.start, @page_size())
      or lines_up(start, right.start - left.size(), @page_size()))
    and @has_room(
      start,
      left.size() + right.size(),
      left.pages(@page_size()),
      right.pages(@page_size()),
    )
}

pub spec fn Region.grew_cheapest(
  self,
  before: Region,
  block: Block,
  front: Int,
  back: Int,
  report: Report,
) -> Bool {
  effort = effort_of(report.work)
  was = before.span(block)
  report.cost == price(effort, before.costs)
    and @span(block).size() == front + was.size() + back
    and if before.lack_to_grow(was, front, back) is none {
      lines_up(was.start, @span(block).start + front, @page_size())
        and before.is_cheapest_growth(was, front, @span(block), report.method, effort)
    } else {
      effort == slide_effort(was.size(), @span(block).size(), @page_size())
    }
}

// At an address_ratio of 2 or more, the block's bytes have lost their offsets, though it could have
// had one page more than they need. It has gained `front` bytes at its front, or lost `-front`.
pub spec fn Region.slid_with_a_page_to_spare(
  self,
  before: Region,
  block: Block,
  front: Int,
) -> Bool {
  was = before.span(block)
  before.address_ratio >= 2
    and was.page_total(@page_size()) + before.free_pages()
      > pages_needed(0, @span(block).size(), @page_size())
    and not lines_up(was.start, @span(block).start + front, @page_size())
}

// Neither of the two blocks that were joined has kept its offsets.
pub spec fn Region.slid_both(self, before: Region, left: Block, right: Block) -> Bool {
  not lines_up(before.span(left).start, @span(left).start, @page_size())
    and not lines_up(before.span(right).end, @span(left).end, @page_size())
}

// The block grew by the cheapest way, from a region that differs from `before` only by the trim.
pub spec fn Region.rolled_cheapest(
  self,
  before: Region,
  block: Block,
  drop: Int,
  added: Int,
  report: Report,
) -> Bool {
  any trimmed: Region {
    trimmed.has_in_place(block, before, block, drop, before.span(block).size())
      and trimmed.spares_others(before, block, block)
      and trimmed.costs == before.costs
      and trimmed.address_ratio == before.address_ratio
      and trimmed.page_size() == before.page_size()
      and trimmed.capacity() == before.capacity()
      and trimmed.memory.address_pages == before.memory.address_pages
      and @grew_cheapest(trimmed, block, 0, added, report)
  }
}

// `effort` is that of this method at `target`, and no method at any address would be better.
spec fn Region.is_cheapest_growth(
  self,
  span: Span,
  front: Int,
  target: Span,
  method: Method,
  effort: Effort,
) -> Bool {
  opaque

  size = target.size()
  effort == growth_effort(span, front, target.start, size, method == :copy, @page_size())
    and every start: Int {
      every is_copied: Bool {
        if @can_grow_at(span, front, size, start) {
          is_no_worse(
            effort,
            growth_effort(span, front, start, size, is_copied, @page_size()),
            @costs,
          )
        }
      }
    }
}

pub spec fn Region.joined_cheapest(
  self,
  before: Region,
  left: Block,
  right: Block,
  report: Report,
) -> Bool {
  effort = effort_of(report.work)
  report.cost == price(effort, before.costs)
    and before.is_best_join(before.span(left), before.span(right), @span(left).start, effort)
}

// Both blocks slide only if neither has room to keep its offsets.
spec fn Region.is_best_join(self, left: Span, right: Span, chosen: Int, effort: Effort) -> Bool {
  size = left.size() + right.size()
  if any start: Int { @can_join_at(left, right, start) } {
    @can_join_at(left, right, chosen) and @is_cheapest_join(left, right, chosen, effort)
  } else {
    effort == slide_effort(size, size, @page_size())
  }
}

// `effort` is that of some way to join at `chosen`, and no way at any address would be better.
spec fn Region.is_cheapest_join(
  self,
  left: Span,
  right: Span,
  chosen: Int,
  effort: Effort,
) -> Bool {
  opaque

  (any copied: Copied {
    effort == join_effort(left, right, chosen, copied, @page_size())
  })
    and every start: Int {
      every copied: Copied {
        if @can_join_at(left, right, start) and can_join(left, right, start, copied, @page_size()) {
          is_no_worse(effort, join_effort(left, right, start, copied, @page_size()), @costs)
        }
      }
    }
}

// The block's first `at` bytes, and the rest.
spec fn Region.parts(self, block: Block, at: Int) -> (Span, Span) {
  require @has_part(block, at, 0)

  span = @span(block)
  (Span { ..span, end: span.start + at }, Span { ..span, start: span.start + at })
}

// The bytes on either side of `at` are in one page.
pub spec fn Region.is_mid_page(self, block: Block, at: Int) -> Bool {
  0 < at < @span(block).size() and offset_at(@span(block).start + at, @page_size()) != 0
}

pub spec fn Region.split_refusal(self, block: Block, at: Int) -> Refusal? {
  if not @has_part(block, at, 0) { return @why_no_part(block) }
  if not @is_mid_page(block, at) { return none }
  if @free_pages() == 0 { return :out_of_pages }
  (left, right) = @parts(block, at)
  if @can_leave(left, right) or @can_leave(right, left) { none } else { :out_of_addresses }
}

// There's somewhere that `part` could go and keep its offsets, while `other` stays where it is.
spec fn Region.can_leave(self, part: Span, other: Span) -> Bool {
  any start: Int { @can_leave_for(part, other, start) }
}

spec fn Region.can_leave_for(self, part: Span, other: Span, start: Int) -> Bool {
  opaque

  page_size = @memory.page_size
  first = page_at(start, page_size)
  end = first + pages_needed(start, part.size(), page_size)
  lines_up(part.start, start, page_size)
    and start >= 0
    and end <= @memory.address_pages
    and every page in first..end {
      not @memory.has_page(page)
        or part.touches(page, page_size) and not other.touches(page, page_size)
    }
}

// `block` has its first `at` bytes, and `rest` is a new block with the others.
pub spec fn Region.has_split(self, before: Region, block: Block, at: Int, rest: Block) -> Bool {
  before.has_part(block, at, 0)
    and not before.has(rest)
    and @has(block)
    and @has(rest)
    and @contents(block) == before.contents(block)[..at]
    and @contents(rest) == before.contents(block)[at..]
    and @spares_others(before, block, rest)
}

// Nothing moved, unless the split was in mid-page. Then just one part did, by the best way.
pub spec fn Region.split_cheapest(
  self,
  before: Region,
  block: Block,
  at: Int,
  rest: Block,
  report: Report,
) -> Bool {
  if not before.has_part(block, at, 0) { return false }
  (left, right) = before.parts(block, at)
  effort = effort_of(report.work)
  moved_left = @span(block) != left
  moved_right = @span(rest) != right
  report.cost == price(effort, before.costs)
    and if before.is_mid_page(block, at) {
      moved_left != moved_right
        and before.is_cheapest_split(left, right, moved_left, report.method, effort)
    } else {
      not moved_left and not moved_right and report.method == :extend and effort == no_effort()
    }
}

// `effort` is that of some way to move that part, and no way to move either would be better.
spec fn Region.is_cheapest_split(
  self,
  left: Span,
  right: Span,
  moved_left: Bool,
  method: Method,
  effort: Effort,
) -> Bool {
  opaque

  ways.is_split(left, right, moved_left, method, effort, @page_size()) and every moves_left: Bool {
    has_range = if moves_left { @can_leave(left, right) } else { @can_leave(right, left) }
    every copied: Copied {
      if has_range and can_split(moves_left, copied) {
        other = split_effort(left, right, moves_left, copied, @page_size())
        is_preferred(effort, moved_left, other, moves_left, @costs)
      }
    }
  }
}

// What's left of a list once the `size` items from `at` on are taken out.
pub spec fn without<T: Exact>(items: [T], at: Int, size: Int) -> [T] {
  require 0 <= at <= at + size <= items.size

  items[..at] + items[at + size..]
}

pub spec fn Region.has_cut(self, before: Region, block: Block, at: Int, size: Int) -> Bool {
  before.has_part(block, at, size)
    and @has(block)
    and @contents(block) == without(before.contents(block), at, size)
    and @spares_others(before, block, block)
}

// Nothing moved, unless there was a gap between two sides. Then just one did, by the best way.
pub spec fn Region.cut_cheapest(
  self,
  before: Region,
  block: Block,
  at: Int,
  size: Int,
  report: Report,
) -> Bool {
  if not before.has_part(block, at, size) { return false }
  left = before.parts(block, at).0
  right = before.parts(block, at + size).1
  effort = effort_of(report.work)
  moved_left = @span(block).start != left.start
  report.cost == price(effort, before.costs)
    and if size == 0 or left.is_empty() or right.is_empty() {
      @span(block).start
          == (if left.is_empty() and not right.is_empty() { right.start } else { left.start })
        and report.method == :extend
        and effort == no_effort()
    } else {
      @span(block).start == ways.start_after_cut(left, right, moved_left)
        and ways.is_cheapest_cut(
          left,
          right,
          moved_left,
          report.method,
          effort,
          @page_size(),
          before.costs,
        )
    }
}

spec fn blocks_are_apart(blocks: IdMap<Span>, page_size: PageSize) -> Bool {
  opaque

  every a: Id<Span> {
    every b: Id<Span> {
      if a != b and blocks.get(a) is some(first) and blocks.get(b) is some(second) {
        are_apart(first, second, page_size)
      }
    }
  }
}

spec fn is_in_a_block(page: Int, blocks: IdMap<Span>, page_size: PageSize) -> Bool {
  opaque

  any id: Id<Span> {
    blocks.get(id) is some(span) and span.touches(page, page_size)
  }
}

// Both ranges are mapped, and have no page in common.
spec fn Region.can_lend(self, own: Pages, other: Pages) -> Bool {
  @memory.has_pages(own)
    and @memory.has_pages(other)
    and max(own.end, other.end) <= @memory.address_pages
    and (own.is_empty() or other.is_empty() or own.end <= other.first or other.end <= own.first)
}

// The `size` bytes at `start` are in the address space, and no block is in their way but those that
// have the pages `own` and `other`.
spec fn Region.has_room(self, start: Int, size: Int, own: Pages, other: Pages) -> Bool {
  first = page_at(start, @memory.page_size)
  end = first + pages_needed(start, size, @memory.page_size)
  start >= 0 and end <= @memory.address_pages and every page in first..end {
    not @memory.has_page(page) or own.has(page) or other.has(page)
  }
}

// The `size` bytes at `start` take in a page of `own`.
spec fn reaches_over(start: Int, size: Int, own: Pages, page_size: PageSize) -> Bool {
  not own.is_empty()
    and size > 0
    and page_at(start, page_size) <= own.first <= page_at(start + size - 1, page_size)
}
