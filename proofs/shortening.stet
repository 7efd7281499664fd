part of remap

proof fn blocks_after_shrink(
  before: IdMap<Span>,
  after: IdMap<Span>,
  shrunk: Id<Span>,
  kept: Span,
  page_size: PageSize,
) {
  require blocks_are_apart(before, page_size) and before.has(shrunk)

  spec span = before.at(shrunk)

  require span.start <= kept.start and kept.end <= span.end
  require every id: Id<Span> {
    after.get(id) == if id == shrunk { some(kept) } else { before.get(id) }
  }

  claim blocks_are_apart(after, page_size)
  claim every page: Int {
    is_in_a_block(page, after, page_size)
      == (kept.touches(page, page_size)
        or is_in_a_block(page, before, page_size) and not span.touches(page, page_size))
  }
}

proof fn part_is_spared(before: Memory, after: Memory, span: Span, part: Span) {
  spec from = part.start - span.start
  spec to = part.end - span.start

  require after.page_size == before.page_size and span.start <= part.start and part.end <= span.end
  require identical(after.data, before.data)
  require every page in part.first_page(before.page_size)..part.end_page(before.page_size) {
    after.entry_at(page) == before.entry_at(page)
  }

  claim after.bytes_in(part) == before.bytes_in(span)[from..to]
  claim after.places_in(part) == before.places_in(span)[from..to]

  span_is_spared(before, after, part)
}

proof fn blocks_after_divide(
  before: IdMap<Span>,
  after: IdMap<Span>,
  kept: Id<Span>,
  added: Id<Span>,
  left: Span,
  right: Span,
  page_size: PageSize,
) {
  require blocks_are_apart(before, page_size) and before.has(kept) and not before.has(added)

  spec span = before.at(kept)

  require left.start == span.start and left.end == right.start and right.end == span.end
  require left.is_empty() or right.is_empty() or offset_at(right.start, page_size) == 0
  require every id: Id<Span> {
    after.get(id)
      == if id == kept { some(left) } else if id == added { some(right) } else { before.get(id) }
  }

  claim blocks_are_apart(after, page_size)
  claim every page: Int {
    is_in_a_block(page, after, page_size) == is_in_a_block(page, before, page_size)
  }

  claim left.page_total(page_size) + right.page_total(page_size) == span.page_total(page_size)

  spans.nearby(right.start - 1, right.start, page_size)
  prove are_apart(left, right, page_size)
  prove every page: Int {
    span.touches(page, page_size)
      == (left.touches(page, page_size) or right.touches(page, page_size))
  }
}

spec fn Region.is_in_one_page(self, block: Block, at: Int, size: Int) -> Bool {
  @has_part(block, at, size)
    and 0 < size <= @page_size() - offset_at(@span(block).start + at, @page_size())
}

// The part that the split moves has room where it's going.
spec fn Region.has_room_for(self, split: Split, left: Span, right: Span) -> Bool {
  if split.moves_left() {
    @can_leave_for(left, right, split.left.target.start)
  } else {
    @can_leave_for(right, left, right.start + split.right.shift)
  }
}

// One growth can be carried out, and then the other.
spec fn can_follow(space: Memory, first: Growth, second: Growth) -> Bool {
  page_size = space.page_size
  moves.can_carry_out(space, first.plan())
    and moves.is_well_formed(second.plan(), page_size)
    and space.free.size
      >= memory.spare_pages
        + max(0, moves.added_pages(first.plan(), page_size))
        + max(0, moves.added_pages(second.plan(), page_size))
    and second.target.end_page(page_size) <= space.address_pages
    and every page in second.target.first_page(page_size)..second.target.end_page(page_size) {
      not first.target.touches(page, page_size)
        and (first.block.touches(page, page_size) or second.block.touches(page, page_size))
    }
}

// The block has had this growth.
spec fn Region.has_followed(self, before: Region, growth: Growth, block: Block) -> Bool {
  front = front_size(growth.plan())
  size = before.span(block).size()
  kept = if growth.is_copied { 0 } else { size }
  @has(block)
    and @span(block) == growth.target
    and 0 <= front <= growth.target.size() - size
    and @contents(block)[front..front + size] == before.contents(block)
    and moves.is_moved_run(before.places(block), @places(block), front, kept, size)
}

spec fn Region.has_handed_over(
  self,
  before: Region,
  left: Block,
  right: Block,
  size: Int,
  is_left_edge: Bool,
) -> Bool {
  at = before.span(left).size() - size
  if is_left_edge {
    @has_in_place(right, before, right, size, before.span(right).size())
      and @has(left)
      and @span(left) == before.span(left)
      and @places(left) == before.places(left)
      and 0 <= at
      and @contents(left) == before.contents(left)[..at] + before.contents(right)[..size]
  } else {
    @has_in_place(left, before, left, 0, at)
      and @has(right)
      and @span(right) == before.span(right)
      and @places(right) == before.places(right)
      and size <= before.span(right).size()
      and @contents(right) == before.contents(left)[at..] + before.contents(right)[size..]
  }
}

// The pages of a growth's target are those of `part`, shifted.
spec fn is_shifted(growth: Growth, part: Span, page_size: PageSize) -> Bool {
  shift = growth.shift
  growth.target.first_page(page_size) == part.first_page(page_size) + page_at(shift, page_size)
    and growth.target.end_page(page_size) == part.end_page(page_size) + page_at(shift, page_size)
    and growth.target.first_page(page_size) == page_at(part.start + shift, page_size)
    and growth.target.end_page(page_size) == page_at(part.end + shift - 1, page_size) + 1
    and (shift != 0 or page_at(shift, page_size) == 0)
}

proof fn pages_of_split(split: Split, left: Span, right: Span, page_size: PageSize) {
  require plans.share_a_page(left, right, page_size) and split.is_sound(left, right, page_size)

  spec seam_page = page_at(split.seam, page_size)
  spec boundary_page = seam_page + Int(not split.copies_left_edge())
  spec edge = split.edge()

  claim left.end_page(page_size) == seam_page + 1
  claim is_shifted(split.left, left, page_size) and is_shifted(split.right, right, page_size)
  claim every page: Int {
    split.left.block.touches(page, page_size)
      == (left.first_page(page_size) <= page < boundary_page)
  }

  claim every page: Int {
    split.right.block.touches(page, page_size)
      == (boundary_page <= page < right.end_page(page_size))
  }

  claim moves.added_pages(split.left.plan(), page_size) == Int(split.copies_left_edge())
  claim moves.added_pages(split.right.plan(), page_size) == Int(not split.copies_left_edge())
  claim every shift in [split.left.shift, split.right.shift] {
    offset_at(edge.start + shift, page_size) + edge.size() <= page_size
      and lines_up(split.seam, split.seam + shift, page_size)
  }

  spans.nearby(split.seam, split.seam - 1, page_size)
  spans.nearby(split.boundary() - 1, split.boundary(), page_size)
  spans.nearby(edge.start, edge.end - 1, page_size)
  spans.shift_by_pages(left.start, split.left.shift, page_size)
  spans.shift_by_pages(left.end - 1, split.left.shift, page_size)
  spans.shift_by_pages(split.seam, split.left.shift, page_size)
  spans.shift_by_pages(edge.start, split.left.shift, page_size)
  spans.shift_by_pages(edge.end - 1, split.left.shift, page_size)
  spans.shift_by_pages(split.seam, split.right.shift, page_size)
  spans.shift_by_pages(edge.start, split.right.shift, page_size)
  spans.shift_by_pages(right.end - 1, split.right.shift, page_size)
}

proof fn split_has_room(region: Region, split: Split, left: Span, right: Span) {
  spec page_size = region.memory.page_size

  require plans.share_a_page(left, right, page_size) and split.is_sound(left, right, page_size)
  require region.memory.has_span(left) and region.memory.has_span(right)
  require right.end_page(page_size) <= region.memory.address_pages
  require region.has_room_for(split, left, right) and region.free_pages() > 0

  claim if split.moves_left() {
    can_follow(region.memory, split.left, split.right)
  } else {
    can_follow(region.memory, split.right, split.left)
  }

  pages_of_split(split, left, right, page_size)
}

// The block was divided, both parts grew, and the edge was handed over.
spec fn is_split_by(
  first: Region,
  divided: Region,
  grown: Region,
  last: Region,
  split: Split,
  block: Block,
  rest: Block,
) -> Bool {
  span = first.span(block)
  at = split.seam - span.start
  first.has_part(block, at, 0)
    and block != rest
    and split.is_sound(first.parts(block, at).0, first.parts(block, at).1, first.page_size())
    and divided.has_in_place(block, first, block, 0, split.boundary() - span.start)
    and divided.has_in_place(rest, first, block, split.boundary() - span.start, span.size())
    and grown.has_followed(divided, split.left, block)
    and grown.has_followed(divided, split.right, rest)
    and last.has_handed_over(
      grown,
      block,
      rest,
      (split.seam - split.boundary()).abs(),
      split.copies_left_edge(),
    )
}

proof fn split_keeps_bytes(
  first: Region,
  divided: Region,
  grown: Region,
  last: Region,
  split: Split,
  block: Block,
  rest: Block,
) {
  spec at = split.seam - first.span(block).start

  require is_split_by(first, divided, grown, last, split, block, rest)

  claim last.contents(block) == first.contents(block)[..at]
  claim last.contents(rest) == first.contents(block)[at..]
}

// The bytes that are copied are the edge, and perhaps the rest of its part.
proof fn split_moves_a_run(
  first: Region,
  divided: Region,
  grown: Region,
  last: Region,
  split: Split,
  block: Block,
  rest: Block,
) {
  spec was = first.places(block)
  spec now = last.places(block) + last.places(rest)

  require is_split_by(first, divided, grown, last, split, block, rest)

  claim bytes_moved(was, now, 0) == split.effort(first.page_size()).bytes_copied

  spec start = first.span(block).start
  spec edge_at = split.edge().start - start
  spec size = split.edge().size()
  spec low = edge_at - split.left.plan().bytes_copied()
  spec high = edge_at + size + split.right.plan().bytes_copied()
  prove now.size == was.size
  prove every i in 0..edge_at { (now[i] != was[i]) == (low <= i) } by {
    prove now[i] == grown.places(block)[i] and was[i] == divided.places(block)[i]
  }

  prove every i in edge_at..edge_at + size { now[i] != was[i] } by {
    places_are_distinct(grown, block, i, rest, i - edge_at)
  }

  prove every i in edge_at + size..was.size { (now[i] != was[i]) == (i < high) } by {
    prove now[i] == grown.places(rest)[i - edge_at]
    prove was[i] == divided.places(rest)[i + start - split.boundary()]
  }

  moves.run_is_counted(was, now, 0, low, high)
}

proof fn places_are_distinct(region: Region, a: Block, in_a: Int, b: Block, in_b: Int) {
  require region.has_part(a, in_a, 1) and region.has_part(b, in_b, 1) and a != b
  claim region.places(a)[in_a] != region.places(b)[in_b]

  no_page_is_in_two_blocks(region, a, in_a, b, in_b)
}

// The sides of a cut meet inside the block's old pages, and need no more than they have.
proof fn cut_has_room(space: Memory, join: Plan, span: Span) {
  spec page_size = space.page_size
  spec left = join.left.source()
  spec right = join.right.source()

  require join.closes_gap(page_size) and left.start == span.start and right.end == span.end
  require space.parked.is_empty() and space.free.size >= memory.spare_pages
  require span.end_page(page_size) <= space.address_pages
  require every page in span.first_page(page_size)..span.end_page(page_size) {
    space.has_page(page) == moves.leaves(join, page, page_size)
  }

  claim moves.can_carry_out(space, join) and moves.has_pages_for(space, join)

  if not left.is_empty() and not right.is_empty() {
    spans.a_join_needs_no_pages(left, right, join.target.start, page_size)
  }
}

// The block has just the plan's two runs, and only the bytes that it copies have changed places.
spec fn Region.has_closed_gap(self, before: Region, join: Plan, block: Block) -> Bool {
  at = join.left.source().size()
  size = join.right.source().start - join.left.source().end
  low = join.left.kept.size()
  @has_cut(before, block, at, size)
    and moves.is_moved_run(
      without(before.places(block), at, size),
      @places(block),
      0,
      low,
      low + join.bytes_copied(),
    )
}

// Any edge crossed the gap, and then the gap was closed.
spec fn is_cut_by(
  first: Region,
  crossed: Region,
  last: Region,
  cut: Cut,
  block: Block,
  at: Int,
  size: Int,
) -> Bool {
  from = cut.edge.start - first.span(block).start
  first.has_part(block, at, size)
    and cut.is_sound(first.parts(block, at).0, first.parts(block, at + size).1, first.page_size())
    and last.has_closed_gap(crossed, cut.join, block)
    and if cut.edge.is_empty() {
      identical(crossed, first)
    } else {
      first.has_part(block, from, cut.edge.size())
        and crossed.has_written(
          first,
          block,
          from + cut.shift,
          first.contents(block)[from..from + cut.edge.size()],
        )
    }
}

proof fn cut_keeps_bytes(
  first: Region,
  crossed: Region,
  last: Region,
  cut: Cut,
  block: Block,
  at: Int,
  size: Int,
) {
  require is_cut_by(first, crossed, last, cut, block, at, size)
  claim last.has_cut(first, block, at, size)
}

// The bytes that are copied are those of the join, and any edge next to them.
proof fn cut_moves_a_run(
  first: Region,
  crossed: Region,
  last: Region,
  cut: Cut,
  block: Block,
  at: Int,
  size: Int,
) {
  require is_cut_by(first, crossed, last, cut, block, at, size)

  spec was = without(first.places(block), at, size)
  spec now = last.places(block)

  claim bytes_moved(was, now, 0) == cut.effort(first.page_size()).bytes_copied

  spec seam = cut.join.left.source().size()
  spec low = min(at, cut.join.left.kept.size())
  spec high = low + cut.join.bytes_copied() + cut.edge.size()
  spec middle = without(crossed.places(block), seam, size)
  prove now.size == was.size
  prove every i in 0..min(at, seam) { (now[i] != was[i]) == (low <= i < high) } by {
    prove was[i] == middle[i]
  }

  prove every i in min(at, seam)..max(at, seam) { now[i] != was[i] } by {
    prove now[i] == middle[i]
    places_in_a_page_are_distinct(first, block, i, i + size)
  }

  prove every i in max(at, seam)..was.size { (now[i] != was[i]) == (low <= i < high) } by {
    prove was[i] == middle[i]
  }

  moves.run_is_counted(was, now, 0, low, high)
}

proof fn places_in_a_page_are_distinct(region: Region, block: Block, a: Int, b: Int) {
  spec start = region.span(block).start

  require region.has_part(block, a, 1) and region.has_part(block, b, 1) and a != b
  require page_at(start + a, region.page_size()) == page_at(start + b, region.page_size())

  claim region.places(block)[a] != region.places(block)[b]
}
