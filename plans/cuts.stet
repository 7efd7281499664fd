// The choice of how to close the gap that a cut leaves.

part of plans

// A cut is a join of the two sides. But if they share a page, the moving side's `edge` in it is
// first copied `shift` bytes along that page. It then counts as part of the side that stays.
pub data Cut { edge: Span, shift: Int, join: Plan }

pub fn Cut.method(self) -> Method {
  if @edge.is_empty() { @join.method() } else { :copy }
}

// Returns the cheapest way to close the gap between two sides of a block. In a tie, it's the left
// side that stays.
pub fn for_cut(left: Span, right: Span, page_size: PageSize, costs: Costs) -> Cut {
  proved require are_sides(left, right)
  claim never panics
  claim result.is_sound(left, right, page_size)
  claim result.method() == :copy or result.effort(page_size).bytes_copied < page_size
  claim is_cheapest_cut(
    left,
    right,
    result.join.target.start != left.start,
    result.method(),
    result.effort(page_size),
    page_size,
    costs,
  )

  down = for_join(left, right, [left.start], page_size, costs)
  up = for_join(left, right, [right.start - left.size()], page_size, costs)
  moves_left = up.rank(page_size, costs) < down.rank(page_size, costs)
  join = if moves_left { up } else { down }
  prove moves_left == not is_no_worse(down.effort(page_size), up.effort(page_size), costs)
  prove is_cheapest_cut(
    left,
    right,
    moves_left,
    join.method(),
    join.effort(page_size),
    page_size,
    costs,
  )
  if left.pages(page_size).end <= right.pages(page_size).first {
    return Cut { edge: spans.no_bytes, shift: 0, join }
  }

  proof ways.a_short_cut_copies(
    left,
    right,
    moves_left,
    join.method(),
    join.effort(page_size),
    page_size,
    costs,
  )
  cutting_in_a_page(left, right, moves_left, page_size)
}

// The gap is less than a page, so the side that moves is copied whole.
fn cutting_in_a_page(left: Span, right: Span, moves_left: Bool, page_size: PageSize) -> Cut {
  spec start = ways.start_after_cut(left, right, moves_left)
  spec whole = if moves_left { Copied.left } else { Copied.right }

  proved require are_sides(left, right)
  proved require page_at(left.end - 1, page_size) == page_at(right.start, page_size)
  claim never panics
  claim result.is_sound(left, right, page_size) and result.join.target.start == start
  claim result.method() == :copy
  claim result.effort(page_size) == join_effort(left, right, start, whole, page_size)

  gap = right.start - left.end
  proof nearby(left.end, right.start, page_size)
  if moves_left {
    tail = last_edge(left, page_size)
    proof nearby(left.end, tail.start, page_size)
    proof nearby(left.end, tail.start - 1, page_size)
    stays = Span { ..right, start: right.start - tail.size() }
    rest = Span { ..left, end: tail.start }
    Cut { edge: tail, shift: gap, join: joining(rest, stays, left.start + gap, :left, page_size) }
  } else {
    head = first_edge(right, page_size)
    proof spans.offset_of_negation(right.start, page_size)
    proof nearby(right.start, head.end, page_size)
    proof nearby(right.start, head.end - 1, page_size)
    stays = Span { ..left, end: left.end + head.size() }
    rest = Span { ..right, start: head.end }
    Cut { edge: head, shift: -gap, join: joining(stays, rest, left.start, :right, page_size) }
  }
}

// The terms that the claims use.

// Neither is empty, and there's a gap between them.
pub spec fn are_sides(left: Span, right: Span) -> Bool {
  left.start < left.end < right.start < right.end <= far
}

pub spec fn Cut.effort(self, page_size: PageSize) -> Effort {
  effort = @join.effort(page_size)
  Effort { ..effort, bytes_copied: effort.bytes_copied + @edge.size() }
}

// Its join is of the two sides, once any edge has crossed the gap within one page.
pub spec fn Cut.is_sound(self, left: Span, right: Span, page_size: PageSize) -> Bool {
  opaque

  gap = right.start - left.end
  first = @join.left.source()
  second = @join.right.source()
  @join.closes_gap(page_size)
    and first.start == left.start
    and second.start == first.end + gap
    and second.end == right.end
    and if @edge.is_empty() {
      first.end == left.end
    } else if @shift > 0 {
      @shift == gap
        and @edge.start == first.end
        and @edge.end == left.end
        and @join.left.kept.is_empty()
        and @join.right.copied.is_empty()
        and page_at(first.end, page_size) == page_at(right.start, page_size)
    } else {
      @shift == -gap
        and @edge.start == right.start
        and @edge.end == second.start
        and @join.left.copied.is_empty()
        and @join.right.kept.is_empty()
        and page_at(left.end, page_size) == page_at(second.start - 1, page_size)
    }
}

// It joins two runs that are in order and have no page in common. One of them has bytes that stay.
pub spec fn Plan.closes_gap(self, page_size: PageSize) -> Bool {
  left = @left.source()
  right = @right.source()
  @takes(left, right, 0)
    and @target.size() == left.size() + right.size()
    and @is_sound(page_size)
    and left.end < right.start
    and (left.is_empty()
      or right.is_empty()
      or left.end_page(page_size) <= right.first_page(page_size))
    and (@left.shift == 0 and not left.is_empty() or @right.shift == 0 and not right.is_empty())
}
