part of remap

proof fn block_is_mapped(region: Region, block: Block) {
  spec span = region.span(block)
  claim region.memory.has_span(span) and span.end <= 2 * memory.max_addresses
  claim span.end_page(region.page_size()) <= region.memory.address_pages
  claim every address in span.start..span.end { region.memory.has_address(address) }

  span_is_near(region.memory, span)
}

proof fn span_is_near(space: Memory, span: Span) {
  require span.end_page(space.page_size) <= space.address_pages
  claim span.end <= 2 * memory.max_addresses

  spans.address_is_below(max(span.start, span.end - 1), space.address_pages, space.page_size)
}

proof fn room_is_near(region: Region, start: Int, size: Int, own: Pages, other: Pages) {
  require size >= 0 and region.has_room(start, size, own, other)
  claim start + size <= 2 * memory.max_addresses

  spans.address_is_below(
    max(start, start + size - 1),
    region.memory.address_pages,
    region.page_size(),
  )
}

proof fn pages_needed_at(start: Int, size: Int, page_size: PageSize) {
  claim pages_needed(start, size, page_size)
    == pages_needed(offset_at(start, page_size), size, page_size)

  ways.stays_lined_up(start, offset_at(start, page_size), size - 1, page_size)
}

proof fn room_is_open(region: Region, start: Int, size: Int, own: Pages, other: Pages) {
  spec page_size = region.page_size()
  spec count = pages_needed(offset_at(start, page_size), size, page_size)

  require size >= 0 and region.has_room(start, size, own, other)

  claim any room: Pages {
    room.count() == count and region.gaps.is_room(room, own, other)
  }

  pages_needed_at(start, size, page_size)
  if size == 0 { return }

  spec first = page_at(start, page_size)
  prove region.gaps.is_room(Pages { first, end: first + count }, own, other)
}

proof fn room_allows_a_slide(
  region: Region,
  start: Int,
  offset: Int,
  size: Int,
  own: Pages,
  other: Pages,
) {
  spec page_size = region.page_size()
  spec slid = page_at(start, page_size) * page_size + offset

  require 0 <= offset <= offset_at(-size, page_size) and region.has_room(start, size, own, other)

  claim offset_at(slid, page_size) == offset and region.has_room(slid, size, own, other)

  spans.fewest_pages(start, size, page_size)
}

proof fn one_start_suffices(region: Region, span: Span, front: Size, growth: Growth) {
  spec page_size = region.page_size()
  spec target = growth.target
  spec method = growth.plan().method()
  spec effort = growth.effort(page_size)
  spec size = target.size()
  spec home = span.start - front

  require front + span.size() <= size

  spec need = Need { home, size, own: span.pages(page_size) }

  require region.lack_at_home(need) is none and region.is_best_start(target.start, need)
  require effort == growth_effort(span, front, target.start, size, method == :copy, page_size)
  require every is_copied: Bool {
    other = growth_effort(span, front, target.start, size, is_copied, page_size)
    is_no_worse(effort, other, region.costs)
  }

  claim region.is_cheapest_growth(span, front, target, method, effort)

  prove every start: Int {
    every is_copied: Bool {
      if region.can_grow_at(span, front, size, start) {
        is_no_worse(
          effort,
          growth_effort(span, front, start, size, is_copied, page_size),
          region.costs,
        )
      }
    }
  } by {
    ways.stays_lined_up(home, start, front, page_size)
    ways.stays_lined_up(start, target.start, size - 1, page_size)
    ways.less_is_no_worse(
      growth_effort(span, front, target.start, size, is_copied, page_size),
      growth_effort(span, front, start, size, is_copied, page_size),
      region.costs,
    )
  }
}

// What a join lacks, if the block `own` is to keep its offsets. It stays put in a join at `home`.
spec fn Region.lack_to_join(self, home: Int, own: Span, other: Span) -> Refusal? {
  page_size = @page_size()
  size = own.size() + other.size()
  @lack_at(offset_at(home, page_size), size, own.pages(page_size), other.pages(page_size))
}

// Only keeping an empty block's offset can take another page, and then the other can stay put.
proof fn a_join_lacks_no_pages(region: Region, left: Span, right: Span) {
  spec page_size = region.page_size()
  spec size = left.size() + right.size()
  spec right_home = right.start - left.size()
  spec for_left = region.lack_to_join(left.start, left, right)
  spec for_right = region.lack_to_join(right_home, right, left)

  require region.can_lend(left.pages(page_size), right.pages(page_size))

  claim if for_left == :out_of_pages {
    left.is_empty() and not right.is_empty() and for_right is none
  }

  claim if for_right == :out_of_pages {
    right.is_empty() and not left.is_empty() and for_left is none
  }

  claim pages_needed(0, size, page_size) <= left.page_total(page_size) + right.page_total(page_size)

  spans.a_slide_needs_no_pages(left, right, page_size)
  pages_needed_at(left.start, size, page_size)
  pages_needed_at(right_home, size, page_size)
  if left.is_empty() {
    prove region.has_room(right_home, size, right.pages(page_size), left.pages(page_size))
  } else if right.is_empty() {
    prove region.has_room(left.start, size, left.pages(page_size), right.pages(page_size))
  } else {
    spans.a_join_needs_no_pages(left, right, left.start, page_size)
    spans.a_join_needs_no_pages(left, right, right_home, page_size)
  }
}

proof fn two_starts_suffice(
  region: Region,
  left: Span,
  right: Span,
  for_left: Int,
  for_right: Int,
  plan: Plan,
) {
  spec page_size = region.page_size()
  spec size = left.size() + right.size()
  spec own = left.pages(page_size)
  spec other = right.pages(page_size)
  spec right_home = right.start - left.size()
  spec effort = plan.effort(page_size)

  require region.can_lend(own, other) and left.end <= far and right.end <= far
  require plan.joins(left, right, page_size)
  require region.is_best_start(for_left, Need { home: left.start, size, own, other })
  require region.is_best_start(for_right, Need { home: right_home, size, own: other, other: own })
  require every start in [for_left, for_right] {
    every copied: Copied {
      plans.is_no_worse_than_join(plan, left, right, start, copied, page_size, region.costs)
    }
  }

  claim region.is_cheapest_join(left, right, plan.target.start, effort)

  a_join_lacks_no_pages(region, left, right)
  prove every start: Int {
    every copied: Copied {
      if region.can_join_at(left, right, start)
          and can_join(left, right, start, copied, page_size) {
        is_no_worse(effort, join_effort(left, right, start, copied, page_size), region.costs)
      }
    }
  } by {
    spec is_left =
      lines_up(start, left.start, page_size) and (start != right_home or right.is_empty())
    spec offered = if is_left { for_left } else { for_right }
    if not lines_up(offered, start, page_size) {
      // It lacks a page, so one block is empty, and the other can be left alone for nothing.
      spec stays = if left.is_empty() { right.start } else { left.start }
      prove plans.is_no_worse_than_join(plan, left, right, stays, :nothing, page_size, region.costs)
      prove join_effort(left, right, stays, :nothing, page_size) == no_effort()
      ways.less_is_no_worse(
        no_effort(),
        join_effort(left, right, start, copied, page_size),
        region.costs,
      )
    } else if offered != start {
      ways.join_is_alike_anywhere(left, right, offered, start, copied, page_size, region.costs)
    }
  }
}

proof fn a_block_shifts_by_pages(plan: Plan, left: Span, right: Span, page_size: PageSize) {
  spec start = plan.target.start

  require plan.takes(left, right, 0)
  require lines_up(start, left.start, page_size)
    or lines_up(start, right.start - left.size(), page_size)

  claim offset_at(plan.left.shift, page_size) == 0 or offset_at(plan.right.shift, page_size) == 0

  spans.shift_by_pages(left.start, plan.left.shift, page_size)
  spans.shift_by_pages(right.start - left.size(), plan.right.shift, page_size)
}

spec fn is_plan_for(plan: Plan, blocks: IdMap<Span>, left: Block, right: Block?) -> Bool {
  blocks.get(left.id) == plan.left.source()
    and if right is some(joined) {
      joined != left and blocks.get(joined.id) == plan.right.source()
    } else {
      plan.right.source().is_empty()
    }
}

proof fn blocks_after_free(
  before: IdMap<Span>,
  after: IdMap<Span>,
  freed: Id<Span>,
  page_size: PageSize,
) {
  require blocks_are_apart(before, page_size) and before.has(freed) and not after.has(freed)
  require every id: Id<Span> { id == freed or after.get(id) == before.get(id) }
  claim blocks_are_apart(after, page_size)
  claim every page: Int {
    is_in_a_block(page, after, page_size)
      == (is_in_a_block(page, before, page_size) and not before.at(freed).touches(page, page_size))
  }
}

proof fn blocks_after_move(
  before: IdMap<Span>,
  after: IdMap<Span>,
  plan: Plan,
  left: Block,
  right: Block?,
  page_size: PageSize,
) {
  spec gone = right else left

  require blocks_are_apart(before, page_size) and is_plan_for(plan, before, left, right)
  require every page in plan.target.first_page(page_size)..plan.target.end_page(page_size) {
    not is_in_a_block(page, before, page_size) or moves.leaves(plan, page, page_size)
  }

  require every id: Id<Span> {
    after.get(id)
      == if id == left.id {
        some(plan.target)
      } else if id == gone.id {
        none
      } else {
        before.get(id)
      }
  }

  claim blocks_are_apart(after, page_size)
  claim every page: Int {
    is_in_a_block(page, after, page_size)
      == (plan.target.touches(page, page_size)
        or is_in_a_block(page, before, page_size) and not moves.leaves(plan, page, page_size))
  }

  prove every id: Id<Span> {
    if id != left.id and id != gone.id and before.get(id) is some(span) {
      are_apart(span, plan.left.source(), page_size)
        and are_apart(span, plan.right.source(), page_size)
        and are_apart(span, plan.target, page_size)
    }
  } by {
    spec span = before.at(id)
    spec page = max(span.first_page(page_size), plan.target.first_page(page_size))
    prove are_apart(span, plan.left.source(), page_size)
      and are_apart(span, plan.right.source(), page_size)
    prove if span.touches(page, page_size) { is_in_a_block(page, before, page_size) }
  }
}

proof fn span_is_spared(before: Memory, after: Memory, span: Span) {
  require after.page_size == before.page_size
  require every address in span.start..span.end {
    after.entry_for(address) == before.entry_for(address)
      and after.byte_at(address) == before.byte_at(address)
  }

  claim after.bytes_in(span) == before.bytes_in(span)
    and after.places_in(span) == before.places_in(span)
}

// A change that stays inside two blocks' pages leaves every other block alone.
proof fn others_are_spared(before: Region, after: Region, a: Block, b: Block) {
  spec page_size = before.memory.page_size

  require after.memory.page_size == page_size
  require every id: Id<Span> {
    id == a.id or id == b.id or after.blocks.get(id) == before.blocks.get(id)
  }

  require every address: Int {
    page = page_at(address, page_size)
    if before.memory.has_page(page)
        and not before.span(a).touches(page, page_size)
        and not before.span(b).touches(page, page_size) {
      after.memory.entry_for(address) == before.memory.entry_for(address)
        and after.memory.byte_at(address) == before.memory.byte_at(address)
    }
  }

  claim after.spares_others(before, a, b)

  prove every other: Block {
    if other != a and other != b {
      after.contents(other) == before.contents(other)
        and after.places(other) == before.places(other)
    }
  } by {
    spec span = before.span(other)
    block_is_mapped(before, other)
    prove are_apart(span, before.span(a), page_size) and are_apart(span, before.span(b), page_size)
    span_is_spared(before.memory, after.memory, span)
  }
}

proof fn write_stays_inside(before: Region, after: Region, block: Block, at: Int, bytes: [u8]) {
  spec start = before.span(block).start + at

  require before.has_part(block, at, bytes.size) and identical(after.blocks, before.blocks)
  require after.memory.page_size == before.memory.page_size
    and identical(after.memory.table, before.memory.table)
  require every address in start..start + bytes.size {
    after.memory.byte_at(address) == bytes[address - start]
  }

  require after.memory.keeps_data_except(before.memory, start, bytes.size)

  claim after.has_written(before, block, at, bytes)

  block_is_mapped(before, block)
  others_are_spared(before, after, block, block)
}

// The first `done` blocks are below `next_page`, and the rest are from there on, in order.
spec fn is_packed(region: Region, ids: [Id<Span>], done: Int, next_page: Int) -> Bool {
  page_size = region.memory.page_size
  (every id: Id<Span> { region.blocks.has(id) == ids.has(id) })
    and (every i, id in ids {
      span = region.span(Block { id })
      span.is_empty()
        or if i < done {
          span.end_page(page_size) <= next_page
        } else {
          next_page <= span.first_page(page_size)
        }
    })
    and every j in 0..ids.size {
      every i in 0..j {
        ids[i] != ids[j]
          and (i < done
            or region.span(Block { id: ids[i] }).start <= region.span(Block { id: ids[j] }).start)
      }
    }
}

proof fn later_blocks_are_higher(region: Region, ids: [Id<Span>], done: Int, next_page: Int) {
  spec page_size = region.memory.page_size

  require 0 <= done < ids.size and is_packed(region, ids, done, next_page)

  spec span = region.span(Block { id: ids[done] })

  require not span.is_empty()

  claim every i in done + 1..ids.size {
    later = region.span(Block { id: ids[i] })
    later.is_empty() or span.end_page(page_size) <= later.first_page(page_size)
  }
}

proof fn next_block_has_room(
  region: Region,
  ids: [Id<Span>],
  done: Int,
  next_page: Int,
  target: Span,
) {
  spec page_size = region.memory.page_size

  require 0 <= done < ids.size and is_packed(region, ids, done, next_page)

  spec span = region.span(Block { id: ids[done] })

  require not span.is_empty() and target.size() == span.size()
  require target.first_page(page_size) == next_page
    and lines_up(span.start, target.start, page_size)

  claim region.memory.has_span(span) and target.end_page(page_size) <= span.end_page(page_size)
  claim every page in next_page..target.end_page(page_size) {
    page < region.memory.address_pages
      and (not region.memory.has_page(page) or span.touches(page, page_size))
  }

  block_is_mapped(region, Block { id: ids[done] })
  later_blocks_are_higher(region, ids, done, next_page)
  ways.stays_lined_up(span.start, target.start, span.size() - 1, page_size)
  prove target.end_page(page_size) <= span.end_page(page_size)
  prove region.memory.has_page(span.end_page(page_size) - 1)
  prove every page in next_page..span.first_page(page_size) {
    not is_in_a_block(page, region.blocks, page_size)
  }
}

proof fn packing_goes_on(
  before: Region,
  after: Region,
  ids: [Id<Span>],
  done: Int,
  next_page: Int,
) {
  spec page_size = before.memory.page_size

  require 0 <= done < ids.size and is_packed(before, ids, done, next_page)

  spec block = Block { id: ids[done] }
  spec end = after.span(block).end_page(page_size)

  require after.memory.page_size == page_size
    and after.has(block)
    and after.spares_others(before, block, block)
  require not before.span(block).is_empty()
    and next_page <= end <= before.span(block).end_page(page_size)

  claim is_packed(after, ids, done + 1, end)

  later_blocks_are_higher(before, ids, done, next_page)
  prove every id: Id<Span> {
    id == block.id or after.blocks.get(id) == before.blocks.get(id)
  } by {
    prove Block { id } == block or after.contents(Block { id }) == before.contents(Block { id })
  }
}

proof fn nothing_is_left_above(region: Region, ids: [Id<Span>], next_page: Int) {
  spec page_size = region.memory.page_size

  require is_packed(region, ids, ids.size, next_page)

  claim every page in next_page..region.memory.address_pages { not region.memory.has_page(page) }

  prove every id: Id<Span> {
    if region.blocks.get(id) is some(span) {
      span.is_empty() or span.end_page(page_size) <= next_page
    }
  }
}

proof fn byte_is_in_its_entry(region: Region, block: Block, at: Int) {
  require region.has_part(block, at, 1)

  spec address = region.span(block).start + at
  claim region.memory.has_address(address)
    and region.page_holding(block, at) == region.memory.entry_for(address)

  block_is_mapped(region, block)
  spans.address_splits(
    region.memory.entry_for(address),
    offset_at(address, region.page_size()),
    region.page_size(),
  )
}

// The work so far is no more than all the pages below `next_page` could take.
spec fn is_within(work: Work, next_page: Int, page_size: PageSize) -> Bool {
  0 <= work.bytes_copied <= next_page * page_size
    and 0 <= work.pages_mapped <= next_page
    and 0 <= work.pages_remapped <= next_page
}

proof fn work_stays_within(total: Work, work: Work, target: Span, page_size: PageSize) {
  require is_within(total, target.first_page(page_size), page_size)
  require not target.is_empty() and 0 <= work.bytes_copied <= target.size()
  require 0 <= work.pages_mapped <= target.page_total(page_size)
  require 0 <= work.pages_remapped <= target.page_total(page_size)
  claim total.bytes_copied + work.bytes_copied
    <= target.end
    <= target.end_page(page_size) * page_size
  claim total.pages_mapped + work.pages_mapped <= target.end_page(page_size)
  claim total.pages_remapped + work.pages_remapped <= target.end_page(page_size)
}

// The second half of the addresses is free, and can take anything that the pages could hold.
proof fn there_is_room_above(region: Region, from: Int, size: Int, own: Pages, other: Pages) {
  spec page_size = region.page_size()
  spec offset = offset_at(from, page_size)
  spec start = region.capacity() * page_size + offset

  require region.address_ratio >= 2 and region.memory.has_no_holes()
  require size >= 0 and region.can_lend(own, other)

  claim if pages_needed(offset, size, page_size)
      <= region.free_pages() + own.count() + other.count() {
    start <= far
      and offset_at(start, page_size) == offset
      and region.has_room(start, size, own, other)
  }

  prove every page: Int {
    if region.memory.has_page(page) { page < region.pages_in_use() }
  } by {
    memory.packed_pages_are_low(region.memory, page)
  }

  prove own.is_empty() or region.memory.has_page(own.end - 1)
  prove other.is_empty() or region.memory.has_page(other.end - 1)

  // So the bytes need no more pages than the region has.
  prove own.count() + other.count() <= region.pages_in_use()
  spans.address_splits(region.capacity(), offset, page_size)
}

proof fn a_packed_join_has_room(region: Region, left: Span, right: Span) {
  spec page_size = region.page_size()
  spec size = left.size() + right.size()

  require region.address_ratio >= 2 and region.memory.has_no_holes()
  require region.can_lend(left.pages(page_size), right.pages(page_size))

  claim any start: Int { region.can_join_at(left, right, start) }

  // If one is empty, the other can stay where it is.
  if left.is_empty() or right.is_empty() { return }

  spans.a_join_needs_no_pages(left, right, left.start, page_size)
  pages_needed_at(left.start, size, page_size)
  there_is_room_above(region, left.start, size, left.pages(page_size), right.pages(page_size))
}
