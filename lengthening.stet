// The steps that allocations, growths, rolls and joins are made of.

part of remap

fn Region.allocate_at_offset(edit self, size: Size, offset: Int) -> Block fails Refusal {
  spec refusal = (old self).lack_of_room(offset, size)

  proved require 0 <= offset < @page_size()
  claim never panics except [sorted.SortedMap.count_one_more]
  claim if fails reason { refusal == reason } else { refusal is none }
  claim if succeeds { offset_at(@span(result).start, @page_size()) == offset }
  claim if fails { identical(self, old self) }
  claim if succeeds { @has_added(old self, result, size) }

  empty = Span { start: offset, end: offset }
  proof spans.address_splits(0, offset, @page_size())
  start = match @find_place(Need { home: offset, size, own: no_pages }) {
    :at(found) => found
    :lacks(reason) => fail reason
  }

  growth = plans.for_growth(empty, 0, Span { start, end: start + size }, @page_size(), @costs)
  block = @add_empty(empty)
  _ = @carry_out(growth.plan(), block)
  @clear(block, growth.target, 0, size)
  block
}

fn Region.add_empty(edit self, span: Span) -> Block {
  proved require span.is_empty() and span.first_page(@page_size()) == 0
  claim not (old self).has(result) and @has(result) and @span(result) == span
  claim @spares_others(old self, result, result)

  Block { id: @blocks.add(span) }
}

// Returns the block's new span, in which the added bytes still have to be filled in.
fn Region.enlarge(edit self, block: Block, front: Size, back: Size) -> (Span, Report)
    fails Refusal {
  spec size = (old self).contents(block).size
  spec refusal = (old self).growth_refusal(block, front, back)

  claim never panics except [sorted.SortedMap.count_one_more]
  claim if fails reason { refusal == reason } else { refusal is none }
  claim if fails { identical(self, old self) }
  claim if succeeds {
    @has(block) and result.0 == @span(block) and result.0.size() == front + size + back
  }

  claim if succeeds {
    @contents(block)[front..front + size] == (old self).contents(block)
  }

  claim if succeeds { @spares_others(old self, block, block) }
  claim if succeeds {
    result.1.work.bytes_copied == bytes_moved((old self).places(block), @places(block), front)
  }

  claim if succeeds { @grew_cheapest(old self, block, front, back, result.1) }
  claim if succeeds { not @slid_with_a_page_to_spare(old self, block, front) }
  claim if succeeds and result.1.method != :copy { result.1.work.bytes_copied == 0 }

  span = @span_of(block)
  proof block_is_mapped(self, block)
  proof spans.offsets_add_a_page_at_most(
    0,
    offset_at(span.start - front, @page_size()),
    front + size + back,
    @page_size(),
  )
  growth = @plan_growth(span, front, back)
  (growth.target, @carry_out(growth.plan(), block))
}

// Unless they slide, the bytes keep their offsets in their pages, even in a copy, so that blocks
// which line up for a join still do after they've grown.
fn Region.plan_growth(self, span: Span, front: Size, back: Size) -> Growth fails Refusal {
  spec page_size = @memory.page_size
  spec new_size = front + span.size() + back
  spec refusal = @room_refusal([span.start - front], new_size, span.pages(page_size), no_pages)

  proved require @memory.has_span(span) and span.end_page(page_size) <= @memory.address_pages
  claim never panics
  claim if fails reason { refusal == reason } else { refusal is none }
  claim if succeeds {
    effort = result.effort(page_size)
    if @lack_to_grow(span, front, back) is none {
      lines_up(span.start, result.target.start + front, page_size)
        and @is_cheapest_growth(span, front, result.target, result.plan().method(), effort)
    } else {
      effort == slide_effort(span.size(), new_size, page_size)
    }
  }

  claim if succeeds {
    result.takes(span, front) and result.target.size() == new_size
  }

  claim if succeeds {
    moves.can_carry_out(@memory, result.plan()) and moves.has_pages_for(@memory, result.plan())
  }

  proof span_is_near(@memory, span)
  size = front + span.size() + back
  need = Need { home: span.start - front, size, own: span.pages(@page_size()) }
  match @find_room(need, grows_at_front: front > 0) {
    :lined_up(start, _) => {
      proof ways.stays_lined_up(need.home, start, front, page_size)
      proof spans.shift_by_pages(span.start, start + front - span.start, page_size)
      target = Span { start, end: start + size }
      growth = plans.for_growth(span, front, target, @page_size(), @costs)
      proof one_start_suffices(self, span, front, growth)
      growth
    }
    :slid(start) => plans.for_sliding_growth(span, front, Span { start, end: start + size })
  }
}

// Fails if the block couldn't be trimmed by `drop` bytes, and then grown by `added`.
fn Region.check_room_to_roll(self, block: Block, span: Span, drop: Int, added: Size) fails Refusal {
  spec refusal = @roll_refusal(block, drop, added)

  proved require @has_part(block, 0, drop) and span == @span(block)
  claim never panics
  claim if fails reason { refusal == reason } else { refusal is none }

  // Any address with the kept bytes' offset will do. From the one in the block's first page, most
  // rolls fit with no search.
  own = span.pages(@page_size())
  offset = offset_of(span.start + drop, @page_size())
  proof block_is_mapped(self, block)
  proof spans.address_splits(own.first, offset, @page_size())
  home = own.first * @page_size() + offset
  _ = @find_room(Need { home, size: span.size() - drop + added, own })
}

// One block or the other keeps its bytes' offsets in their pages, if there's room for that. If not,
// both slide, or the join is refused.
fn Region.plan_join(self, left_block: Block, right_block: Block) -> Plan fails Refusal {
  spec refusal = @join_refusal(left_block, right_block)

  claim never panics
  claim if fails reason { refusal == reason and reason != :out_of_pages } else { refusal is none }
  claim if succeeds {
    @is_best_join(
      @span(left_block),
      @span(right_block),
      result.target.start,
      result.effort(@page_size()),
    )
  }

  claim if succeeds and @address_ratio >= 2 {
    @can_join_at(@span(left_block), @span(right_block), result.target.start)
  }

  claim if succeeds {
    @has(left_block) and @has(right_block) and left_block != right_block
  }

  claim if succeeds {
    result.takes(@span(left_block), @span(right_block), 0)
      and result.target.size() == @span(left_block).size() + @span(right_block).size()
  }

  claim if succeeds {
    moves.can_carry_out(@memory, result)
      and moves.has_pages_for(@memory, result)
      and result.is_sparing(@memory.page_size)
  }

  left = @span_of(left_block)
  right = @span_of(right_block)
  if left_block == right_block { fail :same_block }

  proof block_is_mapped(self, left_block)
  proof block_is_mapped(self, right_block)
  size = left.size() + right.size()
  need = Need {
    home: left.start,
    size,
    own: left.pages(@page_size()),
    other: right.pages(@page_size()),
  }

  prove are_apart(left, right, @memory.page_size)
  proof a_join_lacks_no_pages(self, left, right)
  match @find_room(need, other_home: right.start - left.size()) {
    :lined_up(start, other_start) => {
      // A move costs the same wherever it leads, so no other start could be cheaper than these.
      plan = plans.for_join(left, right, [start, other_start], @page_size(), @costs)
      proof two_starts_suffice(self, left, right, start, other_start, plan)
      proof a_block_shifts_by_pages(plan, left, right, @page_size())
      plan
    }
    :slid(start) => plans.for_sliding_join(left, right, Span { start, end: start + size })
  }
}
