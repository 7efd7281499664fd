// The steps that allocations, growths and joins are made of.

part of remap

fn Region.allocate_at_offset(edit self, size: Size, offset: Int) -> Block fails Refusal {
  spec refusal = (old self).lack_of_room(offset, size)

  proved require 0 <= offset < @page_size()
  claim never panics except [sorted.SortedMap.count_one_more]
  claim if fails reason { refusal == reason } else { refusal is none }
  claim if succeeds { offset_at(@span(result).start, @page_size()) == offset }
  claim if fails { identical(self, old self) }
  claim if succeeds { @has_added(old self, result, size) }

  empty = Span { start: offset, end: offset }
  proof spans.address_splits(0, offset, @page_size())
  plan = @plan_growth(empty, 0, size)
  block = @add_empty(empty)
  _ = @carry_out(plan, block, none)
  @clear(block, plan.target, 0, size)
  block
}

fn Region.add_empty(edit self, span: Span) -> Block {
  proved require span.is_empty() and span.first_page(@page_size()) == 0
  claim not (old self).has(result) and @has(result) and @span(result) == span
  claim @spares_others(old self, result, result)

  Block { id: @blocks.add(span) }
}

// Returns the block's new span, in which the added bytes still have to be filled in.
fn Region.enlarge(edit self, block: Block, front: Size, back: Size) -> (Span, Report)
    fails Refusal {
  spec size = (old self).contents(block).size
  spec refusal = (old self).growth_refusal(block, front, back)

  claim never panics except [sorted.SortedMap.count_one_more]
  claim if fails reason { refusal == reason } else { refusal is none }
  claim if fails { identical(self, old self) }
  claim if succeeds {
    @has(block) and result.0 == @span(block) and result.0.size() == front + size + back
  }

  claim if succeeds {
    @contents(block)[front..front + size] == (old self).contents(block)
  }

  claim if succeeds { @spares_others(old self, block, block) }
  claim if succeeds {
    result.1.work.bytes_copied == bytes_moved((old self).places(block), @places(block), front)
  }

  claim if succeeds { @grew_cheapest(old self, block, front, back, result.1) }
  claim if succeeds { not @slid_with_a_page_to_spare(old self, block, front) }
  claim if succeeds and result.1.method != :copy { result.1.work.bytes_copied == 0 }

  span = @span_of(block)
  proof block_is_mapped(self, block)
  proof spans.fewest_pages(span.start - front, front + span.size() + back, @page_size())
  proof spans.offsets_add_a_page_at_most(0, span.start - front, front + size + back, @page_size())
  plan = @plan_growth(span, front, back) catch lack {
    if not @may_slide(lack) { fail lack }
    @plan_slide(span, no_bytes, front, back)
  }

  (plan.target, @carry_out(plan, block, none))
}

// Every byte keeps its offset in its page, even in a copy, so that blocks which line up for a join
// still do after they've grown. That's also why every method needs the same number of free pages.
fn Region.plan_growth(self, span: Span, front: Size, back: Size) -> Plan fails Refusal {
  spec refusal = @refusal_to_grow(span, front, back)
  spec nothing = Span { ..span, start: span.end }

  proved require @memory.has_span(span) and span.end_page(@page_size()) <= @memory.address_pages
  claim never panics
  claim if fails reason { refusal == reason } else { refusal is none }
  claim if succeeds {
    @is_cheapest_growth(span, front, result.target, result.method(), result.effort(@page_size()))
  }

  claim if succeeds {
    lines_up(span.start, result.target.start + front, @page_size())
  }

  claim if succeeds {
    result.takes(span, nothing, front) and result.target.size() == front + span.size() + back
  }

  claim if succeeds {
    moves.can_carry_out(@memory, result) and moves.has_pages_for(@memory, result)
  }

  claim if succeeds and result.method() != :copy { result.bytes_copied() == 0 }

  proof span_is_near(@memory, span)
  size = front + span.size() + back
  own = span.pages(@page_size())
  offset = offset_of(span.start - front, @page_size())
  prove every other: Int {
    lines_up(span.start, other + front, @page_size()) == (offset_at(other, @page_size()) == offset)
  } by {
    ways.stays_lined_up(span.start - front, other, front, @page_size())
  }

  if page_count(offset, size, @page_size()) - own.count() > @free_pages() { fail :out_of_pages }

  start = if size == 0 or @fits(span.start - front, size, own, no_pages) {
    span.start - front
  } else {
    @find_room(offset, size, own, no_pages) else fail :out_of_addresses
  }

  proof pages_needed_at(start, size, @page_size())
  proof spans.shift_by_pages(span.start, start + front - span.start, @page_size())
  proof room_is_near(self, start, size, own, no_pages)
  plans.for_growth(span, front, Span { start, end: start + size }, @page_size(), @costs)
}

// One block or the other keeps its bytes' offsets in their pages, if there's room for that. If not,
// both slide, or the join is refused.
fn Region.plan_join(self, left_block: Block, right_block: Block) -> Plan fails Refusal {
  spec refusal = @join_refusal(left_block, right_block)

  claim never panics
  claim if fails reason { refusal == reason } else { refusal is none }
  claim if succeeds {
    @is_best_join(
      @span(left_block),
      @span(right_block),
      result.target.start,
      result.effort(@page_size()),
    )
  }

  claim if succeeds {
    @has(left_block) and @has(right_block) and left_block != right_block
  }

  claim if succeeds {
    result.takes(@span(left_block), @span(right_block), 0)
      and result.target.size() == @span(left_block).size() + @span(right_block).size()
  }

  claim if succeeds {
    moves.can_carry_out(@memory, result)
      and moves.has_pages_for(@memory, result)
      and result.is_sparing(@memory.page_size)
  }

  left = @span_of(left_block)
  right = @span_of(right_block)
  if left_block == right_block { fail :same_block }

  proof block_is_mapped(self, left_block)
  proof block_is_mapped(self, right_block)
  size = left.size() + right.size()
  left_pages = left.pages(@page_size())
  right_pages = right.pages(@page_size())
  prove are_apart(left, right, @memory.page_size)
  var starts = List<Int>()
  @add_starts(edit starts, left.start, size, left_pages, right_pages)
  @add_starts(edit starts, right.start - left.size(), size, right_pages, left_pages)
  prove every start in starts { @can_join_at(left, right, start) }
  prove every start: Int {
    if @can_join_at(left, right, start) {
      any offered in starts { stands_for(offered, start, left, right, @page_size()) }
    }
  }

  prove every start in starts { start <= far } by {
    room_is_near(self, start, size, left_pages, right_pages)
  }

  plan = plans.for_join(left, right, starts, @page_size(), @costs) else {
    if not @may_slide(:out_of_addresses) { fail :out_of_addresses }
    proof spans.a_slide_needs_no_pages(left, right, @page_size())
    return @plan_slide(left, right, 0, 0)
  }

  proof offered_starts_suffice(self, left, right, starts, plan)
  proof cheapest_join_has_pages(self, left, right, plan)
  plan
}

// The last resort, where there's no room to keep any offsets: a copy to as few pages as possible.
fn Region.plan_slide(self, left: Span, right: Span, front: Size, back: Size) -> Plan fails Refusal {
  spec old_size = left.size() + right.size()
  spec new_size = front + old_size + back

  proved require @memory.has_span(left) and @memory.has_span(right)
  proved require max(left.end_page(@page_size()), right.end_page(@page_size()))
    <= @memory.address_pages
  proved require are_apart(left, right, @page_size()) and (right.is_empty() or front + back == 0)

  spec refusal = @refusal_to_hold(new_size, left.pages(@page_size()), right.pages(@page_size()))

  claim never panics
  claim if fails reason { refusal == reason } else { refusal is none }
  claim if succeeds {
    result.takes(left, right, front) and result.target.size() == new_size
  }

  claim if succeeds {
    result.effort(@page_size()) == slide_effort(old_size, new_size, @page_size())
  }

  claim if succeeds {
    moves.can_carry_out(@memory, result) and moves.has_pages_for(@memory, result)
  }

  claim if succeeds and result.method() != :copy { result.bytes_copied() == 0 }

  proof span_is_near(@memory, left)
  proof span_is_near(@memory, right)
  size = front + left.size() + right.size() + back
  own = left.pages(@page_size())
  other = right.pages(@page_size())
  if page_count(0, size, @page_size()) - own.count() - other.count() > @free_pages() {
    fail :out_of_pages
  }

  // A block that grows at its front keeps most of its pages' slack there, or else every byte that's
  // put in front would slide it again. It's a power of two, so that no word is split between pages.
  slack = offset_of(-size, @page_size())
  offset = if front == 0 or slack == 0 { 0 } else { 1 << (63 - slack.leading_zeros()) }
  prove every elsewhere: Int {
    if @has_room(elsewhere, size, own, other) {
      any slid: Int {
        offset_at(slid, @page_size()) == offset and @has_room(slid, size, own, other)
      }
    }
  } by {
    room_allows_a_slide(self, elsewhere, offset, size, own, other)
  }

  start = @find_room(offset, size, own, other) else fail :out_of_addresses
  proof spans.fewest_pages(start, size, @page_size())
  proof room_is_near(self, start, size, own, other)
  plans.for_slide(left, right, front, Span { start, end: start + size })
}
