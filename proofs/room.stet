part of remap

proof fn room_is_near(region: Region, start: Int, size: Int, own: Pages, other: Pages) {
  require size >= 0 and region.has_room(start, size, own, other)
  claim start + size <= 2 * memory.max_addresses

  spans.address_is_below(
    max(start, start + size - 1),
    region.memory.address_pages,
    region.page_size(),
  )
}

proof fn pages_needed_at(start: Int, size: Int, page_size: PageSize) {
  claim pages_needed(start, size, page_size)
    == pages_needed(offset_at(start, page_size), size, page_size)

  ways.stays_lined_up(start, offset_at(start, page_size), size - 1, page_size)
}

proof fn room_is_open(region: Region, start: Int, size: Int, own: Pages, other: Pages) {
  spec page_size = region.page_size()
  spec count = pages_needed(offset_at(start, page_size), size, page_size)

  require size >= 0 and region.has_room(start, size, own, other)

  claim any room: Pages {
    room.count() == count and region.gaps.is_room(room, own, other)
  }

  pages_needed_at(start, size, page_size)
  if size == 0 { return }

  spec first = page_at(start, page_size)
  prove region.gaps.is_room(Pages { first, end: first + count }, own, other)
}

proof fn room_allows_a_slide(
  region: Region,
  start: Int,
  offset: Int,
  size: Int,
  own: Pages,
  other: Pages,
) {
  spec page_size = region.page_size()
  spec slid = page_at(start, page_size) * page_size + offset

  require 0 <= offset <= offset_at(-size, page_size) and region.has_room(start, size, own, other)

  claim offset_at(slid, page_size) == offset and region.has_room(slid, size, own, other)

  spans.fewest_pages(start, size, page_size)
}

proof fn a_shorter_block_fits(region: Region, block: Block, size: Int) {
  spec span = region.span(block)
  spec own = span.pages(region.page_size())

  require region.has(block) and 0 <= size <= span.size()

  claim region.lack_at(none, size, own, no_pages) is none

  spans.fewest_pages(span.start, size, region.page_size())
}

// What a trim takes from a block is free, so the block's next growth can still use it.
proof fn a_trim_keeps_the_room(
  before: Region,
  after: Region,
  block: Block,
  drop: Int,
  added: Size,
) {
  spec page_size = before.page_size()
  spec had = before.span(block).pages(page_size)
  spec has = after.span(block).pages(page_size)
  spec size = after.span(block).size() + added

  require before.has(block) and after.has(block) and after.page_size() == page_size
  require after.address_ratio == before.address_ratio
    and after.memory.address_pages == before.memory.address_pages
  require drop >= 0
    and after.span(block).start == before.span(block).start + drop
    and after.span(block).end == before.span(block).end
  require after.free_pages() + has.count() == before.free_pages() + had.count()
  require every page: Int {
    after.memory.has_page(page)
      == (has.has(page) or before.memory.has_page(page) and not had.has(page))
  }

  claim after.growth_refusal(block, 0, added) == before.growth_refusal(block, -drop, added)

  prove every start: Int {
    after.has_room(start, size, has, no_pages) == before.has_room(start, size, had, no_pages)
  }

  spec offset = offset_at(after.span(block).start, page_size)
  prove after.lack_at(offset, size, has, no_pages) == before.lack_at(offset, size, had, no_pages)
  prove after.lack_at(none, size, has, no_pages) == before.lack_at(none, size, had, no_pages)
}

proof fn one_start_suffices(region: Region, span: Span, front: Size, growth: Growth) {
  spec page_size = region.page_size()
  spec target = growth.target
  spec method = growth.plan().method()
  spec effort = growth.effort(page_size)
  spec size = target.size()
  spec home = span.start - front

  require front + span.size() <= size

  spec need = Need { home, size, own: span.pages(page_size) }

  require region.lack_at_home(need) is none and region.is_best_start(target.start, need)
  require effort == growth_effort(span, front, target.start, size, method == :copy, page_size)
  require every is_copied: Bool {
    other = growth_effort(span, front, target.start, size, is_copied, page_size)
    is_no_worse(effort, other, region.costs)
  }

  claim region.is_cheapest_growth(span, front, target, method, effort)

  prove every start: Int {
    every is_copied: Bool {
      if region.can_grow_at(span, front, size, start) {
        is_no_worse(
          effort,
          growth_effort(span, front, start, size, is_copied, page_size),
          region.costs,
        )
      }
    }
  } by {
    ways.stays_lined_up(home, start, front, page_size)
    ways.stays_lined_up(start, target.start, size - 1, page_size)
    ways.less_is_no_worse(
      growth_effort(span, front, target.start, size, is_copied, page_size),
      growth_effort(span, front, start, size, is_copied, page_size),
      region.costs,
    )
  }
}

// What a join lacks, if the block `own` is to keep its offsets. It stays put in a join at `home`.
spec fn Region.lack_to_join(self, home: Int, own: Span, other: Span) -> Refusal? {
  page_size = @page_size()
  size = own.size() + other.size()
  @lack_at(offset_at(home, page_size), size, own.pages(page_size), other.pages(page_size))
}

// Only keeping an empty block's offset can take another page, and then the other can stay put.
proof fn a_join_lacks_no_pages(region: Region, left: Span, right: Span) {
  spec page_size = region.page_size()
  spec size = left.size() + right.size()
  spec right_home = right.start - left.size()
  spec for_left = region.lack_to_join(left.start, left, right)
  spec for_right = region.lack_to_join(right_home, right, left)

  require region.can_lend(left.pages(page_size), right.pages(page_size))

  claim if for_left == :out_of_pages {
    left.is_empty() and not right.is_empty() and for_right is none
  }

  claim if for_right == :out_of_pages {
    right.is_empty() and not left.is_empty() and for_left is none
  }

  claim pages_needed(0, size, page_size) <= left.page_total(page_size) + right.page_total(page_size)

  spans.a_slide_needs_no_pages(left, right, page_size)
  pages_needed_at(left.start, size, page_size)
  if not left.is_empty() and not right.is_empty() {
    spans.a_join_needs_no_pages(left, right, left.start, page_size)
    spans.a_join_needs_no_pages(left, right, right_home, page_size)
  }
}

proof fn two_starts_suffice(
  region: Region,
  left: Span,
  right: Span,
  for_left: Int,
  for_right: Int,
  plan: Plan,
) {
  spec page_size = region.page_size()
  spec size = left.size() + right.size()
  spec own = left.pages(page_size)
  spec other = right.pages(page_size)
  spec right_home = right.start - left.size()
  spec effort = plan.effort(page_size)

  require region.can_lend(own, other) and left.end <= far and right.end <= far
  require plan.joins(left, right, page_size)
  require region.is_best_start(for_left, Need { home: left.start, size, own, other })
  require region.is_best_start(for_right, Need { home: right_home, size, own: other, other: own })
  require every start in [for_left, for_right] {
    every copied: Copied {
      plans.is_no_worse_than_join(plan, left, right, start, copied, page_size, region.costs)
    }
  }

  claim region.is_cheapest_join(left, right, plan.target.start, effort)

  a_join_lacks_no_pages(region, left, right)
  prove every start: Int {
    every copied: Copied {
      if region.can_join_at(left, right, start)
          and can_join(left, right, start, copied, page_size) {
        is_no_worse(effort, join_effort(left, right, start, copied, page_size), region.costs)
      }
    }
  } by {
    spec is_left =
      lines_up(start, left.start, page_size) and (start != right_home or right.is_empty())
    spec offered = if is_left { for_left } else { for_right }
    if not lines_up(offered, start, page_size) {
      // It lacks a page, so one block is empty, and the other can be left alone for nothing.
      spec stays = if left.is_empty() { right.start } else { left.start }
      prove plans.is_no_worse_than_join(plan, left, right, stays, :nothing, page_size, region.costs)
      prove join_effort(left, right, stays, :nothing, page_size) == no_effort()
      ways.less_is_no_worse(
        no_effort(),
        join_effort(left, right, start, copied, page_size),
        region.costs,
      )
    } else if offered != start {
      ways.join_is_alike_anywhere(left, right, offered, start, copied, page_size, region.costs)
    }
  }
}

proof fn a_block_shifts_by_pages(plan: Plan, left: Span, right: Span, page_size: PageSize) {
  spec start = plan.target.start

  require plan.takes(left, right, 0)
  require lines_up(start, left.start, page_size)
    or lines_up(start, right.start - left.size(), page_size)

  claim offset_at(plan.left.shift, page_size) == 0 or offset_at(plan.right.shift, page_size) == 0

  spans.shift_by_pages(left.start, plan.left.shift, page_size)
  spans.shift_by_pages(right.start - left.size(), plan.right.shift, page_size)
}
