// The steps that trims, splits and cuts are made of. Each leaves a sound region behind it.

part of remap

// Drops bytes from a block's ends, and frees the pages that held nothing else.
fn Region.shrink(edit self, block: Block, front: Int, back: Int) {
  spec size = (old self).span(block).size()

  proved require @has(block) and 0 <= front and 0 <= back and front + back <= size
  claim never panics except [sorted.SortedMap.count_one_more]
  claim @has_in_place(block, old self, block, front, size - back)
  claim @spares_others(old self, block, block)
  claim @memory.free.size
    == old @memory.free.size
      + (old self).span(block).page_total(@page_size())
      - @span(block).page_total(@page_size())
  claim every page: Int {
    @memory.has_page(page)
      == (@span(block).touches(page, @page_size())
        or (old @memory).has_page(page) and not (old self).span(block).touches(page, @page_size()))
  }

  proof block_is_mapped(self, block)
  span = @blocks.at(block.id)
  kept = Span { start: span.start + front, end: span.end - back }
  had = span.pages(@page_size())
  needs = if kept.is_empty() { Pages { ..had, first: had.end } } else { kept.pages(@page_size()) }
  below = Pages { ..had, end: needs.first }
  above = Pages { ..had, first: needs.end }
  @memory.unmap(above)
  @memory.unmap(below)
  @gaps.release(above)
  @gaps.release(below)
  @blocks.at(block.id) = kept
  proof blocks_after_shrink(old @blocks, @blocks, block.id, kept, @memory.page_size)
  proof others_are_spared(old self, self, block, block)
  proof part_is_spared(old @memory, @memory, span, kept)
}

// Gives the bytes from `at` on to a new block, where they lie.
fn Region.divide(edit self, block: Block, at: Int) -> Block {
  proved require @has_part(block, at, 0) and not @is_mid_page(block, at)
  claim never panics
  claim not (old self).has(result) and @spares_others(old self, block, result)
  claim @has_in_place(block, old self, block, 0, at)
  claim @has_in_place(result, old self, block, at, (old self).span(block).size())

  proof block_is_mapped(self, block)
  span = @blocks.at(block.id)
  left = Span { ..span, end: span.start + at }
  right = Span { ..span, start: span.start + at }
  @blocks.at(block.id) = left
  rest = Block { id: @blocks.add(right) }
  proof blocks_after_divide(old @blocks, @blocks, block.id, rest.id, left, right, @memory.page_size)
  proof part_is_spared(@memory, @memory, span, right)
  rest
}

// Copies `size` bytes of one block over some of another's, or its own.
fn Region.copy_edge(edit self, source: Block, from: Int, target: Block, to: Int, size: Int) {
  proved require @is_in_one_page(source, from, size) and @is_in_one_page(target, to, size)

  spec bytes = (old self).contents(source)[from..from + size]

  claim never panics
  claim @has_written(old self, target, to, bytes)

  proof block_is_mapped(self, source)
  proof block_is_mapped(self, target)
  @memory.copy_mapped(@blocks.at(source.id).start + from, @blocks.at(target.id).start + to, size)
  proof write_stays_inside(old self, self, target, to, bytes)
}

// For a block's two parts, if they meet in mid-page.
fn Region.plan_split(self, left: Span, right: Span) -> Split fails Refusal {
  spec page_size = @memory.page_size

  proved require plans.share_a_page(left, right, page_size)
  proved require @memory.has_span(left) and @memory.has_span(right)
  proved require right.end_page(page_size) <= @memory.address_pages
  claim never panics
  claim if @free_pages() == 0 {
    fails :out_of_pages
  } else if @can_leave(left, right) or @can_leave(right, left) {
    succeeds
  } else {
    fails :out_of_addresses
  }

  claim if succeeds {
    result.splits(left, right, page_size) and @has_room_for(result, left, right)
  }

  claim if succeeds {
    @is_cheapest_split(left, right, result.moves_left(), result.method(), result.effort(page_size))
  }

  if @free_pages() == 0 { fail :out_of_pages }

  // Whichever part stays has the seam page's address, so the other can only reuse its other pages.
  seam_page = spans.page_of(right.start, @page_size())
  proof spans.nearby(right.start, right.start - 1, page_size)
  left_to =
    @address_for(left, proof_only(right), Pages { ..left.pages(@page_size()), end: seam_page })
  right_to = @address_for(right, proof_only(left), Pages {
    ..right.pages(@page_size()),
    first: seam_page + 1,
  })

  plans.for_split(left, right, left_to, right_to, @page_size(), @costs) else fail :out_of_addresses
}

// Returns an address that `part` could go to. `own` is the pages that it doesn't share with
// `other`.
fn Region.address_for(self, part: Span, other: ProofOnly<Span>, own: Pages) -> Int? {
  spec page_size = @memory.page_size

  proved require @can_lend(own, no_pages) and @memory.has_span(part) and 0 < part.size() <= far
  proved require not are_apart(part, other, page_size)
  proved require every page: Int {
    own.has(page) == (part.touches(page, page_size) and not other.touches(page, page_size))
  }

  claim never panics
  claim (result is not none) == @can_leave(part, other)
  claim if result is some(to) {
    @can_leave_for(part, other, to) and plans.is_elsewhere(part, to, page_size)
  }

  prove every start: Int {
    @can_leave_for(part, other, start)
      == (offset_at(start, page_size) == offset_at(part.start, page_size)
        and @has_room(start, part.size(), own, no_pages))
  }

  to = try @find_address(offset_of(part.start, @page_size()), part.size(), own, no_pages)
  proof spans.shift_by_pages(part.start, to - part.start, page_size)
  prove @memory.has_page(max(part.first_page(page_size), other.first_page(page_size)))
  to
}

fn Region.carry_out_split(edit self, split: Split, block: Block) -> (Block, Report) {
  spec page_size = old @memory.page_size
  spec at = split.seam - (old self).span(block).start

  proved require @has(block) and @is_mid_page(block, at) and @free_pages() > 0

  spec left = (old self).parts(block, at).0
  spec right = (old self).parts(block, at).1

  proved require split.is_sound(left, right, page_size) and @has_room_for(split, left, right)
  claim never panics except [sorted.SortedMap.count_one_more]
  claim @has_split(old self, block, at, result.0)
  claim @span(block).start == left.start + split.left.shift
    and @span(result.0).start == right.start + split.right.shift
  claim lines_up(@span(block).end, @span(result.0).start, page_size)
  claim @memory.free.size == old @memory.free.size - 1
  claim result.1.method == split.method() and effort_of(result.1.work) == split.effort(page_size)
  claim result.1.cost == price(effort_of(result.1.work), @costs)
  claim result.1.work.bytes_copied
    == bytes_moved((old self).places(block), @places(block) + @places(result.0), 0)

  proof block_is_mapped(self, block)
  proof pages_of_split(split, left, right, page_size)
  rest = @divide(block, split.left.block.size())
  spec divided = self
  proof split_has_room(old self, split, left, right)

  // The part that moves goes first, since the other may need the seam page's address.
  var work = if split.moves_left() {
    @carry_out_both(split.left, block, split.right, rest)
  } else {
    @carry_out_both(split.right, rest, split.left, block)
  }

  spec grown = self
  size = split.edge().size()
  @hand_over_edge(block, rest, size, split.copies_left_edge())
  proof split_keeps_bytes(old self, divided, grown, self, split, block, rest)
  proof split_moves_a_run(old self, divided, grown, self, split, block, rest)
  work.bytes_copied += size
  (rest, Report { method: split.method(), work, cost: @costs.of(work) })
}

// Carries out two blocks' growths, one after the other, and returns the total work.
fn Region.carry_out_both(edit self, first: Growth, a: Block, second: Growth, b: Block) -> Work {
  spec page_size = old @memory.page_size

  proved require a != b and @blocks.get(a.id) == first.block and @blocks.get(b.id) == second.block
  proved require can_follow(@memory, first, second)
  claim never panics except [sorted.SortedMap.count_one_more]
  claim @has_followed(old self, first, a) and @has_followed(old self, second, b)
  claim @spares_others(old self, a, b)
  claim @memory.free.size
    == old @memory.free.size
      - moves.added_pages(first.plan(), page_size)
      - moves.added_pages(second.plan(), page_size)
  claim result.bytes_copied
    == first.effort(page_size).bytes_copied + second.effort(page_size).bytes_copied
  claim result.pages_mapped
    == first.effort(page_size).pages_mapped + second.effort(page_size).pages_mapped
  claim result.pages_remapped
    == first.effort(page_size).pages_remapped + second.effort(page_size).pages_remapped

  proof block_is_mapped(self, a)
  proof block_is_mapped(self, b)
  var work = @carry_out(first.plan(), a).work
  prove @has_followed(old self, first, a)
  proof block_is_mapped(self, b)
  more = @carry_out(second.plan(), b).work
  work.add(more)
  work
}

// One block has an edge of `size` bytes that's the other's, and the other has a place for it. Those
// are the last bytes of `left` and the first of `right`.
fn Region.hand_over_edge(edit self, left: Block, right: Block, size: Int, is_left_edge: Bool) {
  proved require left != right and @is_in_one_page(right, 0, size)
  proved require @is_in_one_page(left, @span(left).size() - size, size)
  claim never panics except [sorted.SortedMap.count_one_more]
  claim @has_handed_over(old self, left, right, size, is_left_edge)
  claim @spares_others(old self, left, right)
  claim @memory.free.size
    == old @memory.free.size
      + (old self).span(left).page_total(@page_size())
      - @span(left).page_total(@page_size())
      + (old self).span(right).page_total(@page_size())
      - @span(right).page_total(@page_size())

  at = @blocks.at(left.id).size() - size
  if is_left_edge {
    @copy_edge(right, 0, left, at, size)
    @shrink(right, size, 0)
  } else {
    @copy_edge(left, at, right, 0, size)
    @shrink(left, 0, size)
  }
}

fn Region.carry_out_cut(
  edit self,
  cut: Cut,
  block: Block,
  at: ProofOnly<Int>,
  size: ProofOnly<Int>,
) -> Report {
  proved require @has_part(block, at, size)
  proved require cut.is_sound(@parts(block, at).0, @parts(block, at + size).1, @page_size())
  claim never panics except [sorted.SortedMap.count_one_more]
  claim @has_cut(old self, block, at, size) and @span(block) == cut.join.target
  claim result.method == cut.method() and effort_of(result.work) == cut.effort(@page_size())
  claim result.cost == price(effort_of(result.work), @costs)
  claim result.work.bytes_copied
    == bytes_moved(without((old self).places(block), at, size), @places(block), 0)

  if not cut.edge.is_empty() {
    from = cut.edge.start - @blocks.at(block.id).start
    proof spans.nearby(cut.edge.start, cut.edge.end - 1, @page_size())
    proof spans.nearby(cut.edge.start + cut.shift, cut.edge.end + cut.shift - 1, @page_size())
    @copy_edge(block, from, block, from + cut.shift, cut.edge.size())
  }

  spec crossed = self
  var work = @close_gap(cut.join, block)
  proof cut_keeps_bytes(old self, crossed, self, cut, block, at, size)
  proof cut_moves_a_run(old self, crossed, self, cut, block, at, size)
  work.bytes_copied += cut.edge.size()
  Report { method: cut.method(), work, cost: @costs.of(work) }
}

// Joins a run at the start of a block to one at its end, and drops what's between them. The two
// have no page in common, so each can be a block of its own for a moment.
fn Region.close_gap(edit self, join: Plan, block: Block) -> Work {
  proved require @has(block) and join.closes_gap(@page_size())
  proved require join.left.source().start == @span(block).start
  proved require join.right.source().end == @span(block).end
  claim never panics except [sorted.SortedMap.count_one_more]
  claim @has_closed_gap(old self, join, block) and @span(block) == join.target
  claim effort_of(result) == join.effort(@page_size())

  left = join.left.source()
  right = join.right.source()
  page_start = right.start - offset_of(right.start, @page_size())
  proof spans.nearby(right.start, page_start, @page_size())
  boundary = if right.is_empty() { right.start } else { max(left.end, page_start) }
  rest = @divide(block, boundary - left.start)
  @shrink(rest, right.start - boundary, 0)
  @shrink(block, 0, boundary - left.end)
  prove @has_in_place(block, old self, block, 0, left.size())
  prove @has_in_place(rest, old self, block, right.start - left.start, right.end - left.start)
  proof block_is_mapped(old self, block)
  proof cut_has_room(@memory, join, (old self).span(block))
  @carry_out(join, block, rest).work
}
