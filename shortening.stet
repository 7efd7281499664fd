// The steps that trims, splits and cuts are made of. Each leaves a sound region behind it.

part of remap

// Drops bytes from a block's ends, and frees the pages that held nothing else.
fn Region.shrink(edit self, block: Block, front: Int, back: Int) {
  spec size = (old self).span(block).size()

  proved require @has(block) and 0 <= front and 0 <= back and front + back <= size
  claim never panics except [sorted.SortedMap.count_one_more]
  claim @has_in_place(block, old self, block, front, size - back)
  claim @spares_others(old self, block, block)

  proof block_is_mapped(self, block)
  span = @blocks.at(block.id)
  kept = Span { start: span.start + front, end: span.end - back }
  had = span.pages(@page_size())
  needs = if kept.is_empty() { Pages { ..had, first: had.end } } else { kept.pages(@page_size()) }
  below = Pages { ..had, end: needs.first }
  above = Pages { ..had, first: needs.end }
  @memory.unmap(above)
  @memory.unmap(below)
  @gaps.release(above)
  @gaps.release(below)
  @blocks.at(block.id) = kept
  proof blocks_after_shrink(old @blocks, @blocks, block.id, kept, @memory.page_size)
  proof others_are_spared(old self, self, block, block)
  proof part_is_spared(old @memory, @memory, span, kept)
}

// Gives the bytes from `at` on to a new block, where they lie. The two parts mustn't share a page.
fn Region.divide(edit self, block: Block, at: Int) -> Block {
  span = @blocks.at(block.id)
  @blocks.at(block.id) = Span { ..span, end: span.start + at }
  Block { id: @blocks.add(Span { ..span, start: span.start + at }) }
}

// Copies `size` bytes of one block over some of another's, or its own. Each run is in one page.
fn Region.copy_edge(edit self, source: Block, from: Int, target: Block, to: Int, size: Int) {
  @memory.copy_mapped(@blocks.at(source.id).start + from, @blocks.at(target.id).start + to, size)
}

// For a seam in mid-page, with bytes on both sides of it.
fn Region.plan_split(self, span: Span, seam: Int) -> Split fails Refusal {
  if @free_pages() == 0 { fail :out_of_pages }

  // Whichever part stays has the seam page's address, so the other can only reuse its other pages.
  pages = span.pages(@page_size())
  seam_page = spans.page_of(seam, @page_size())
  left_to = @room_for(Span { ..span, end: seam }, Pages { ..pages, end: seam_page })
  right_to = @room_for(Span { ..span, start: seam }, Pages { ..pages, first: seam_page + 1 })
  plans.for_split(span, seam, left_to, right_to, @page_size(), @costs) else fail :out_of_addresses
}

// Returns an address where `part` would keep its offsets, and be in the way of nothing but `own`.
fn Region.room_for(self, part: Span, own: Pages) -> Int? {
  @find_room(offset_of(part.start, @page_size()), part.size(), own, no_pages)
}

fn Region.carry_out_split(edit self, split: Split, block: Block) -> (Block, Report) {
  rest = @divide(block, split.left.left.source().size())
  var work = @part_ways(split, block, rest)
  @hand_over_edge(block, rest, split.edge().size(), split.copies_left_edge())
  work.bytes_copied += split.edge().size()
  (rest, Report { method: split.method(), work, cost: @costs.of(work) })
}

// The part that moves goes first, since the other may need the seam page's address.
fn Region.part_ways(edit self, split: Split, left: Block, right: Block) -> Work {
  var work = Work {}
  if split.left.left.shift != 0 {
    work.add(@carry_out(split.left, left, none).work)
    work.add(@carry_out(split.right, right, none).work)
  } else {
    work.add(@carry_out(split.right, right, none).work)
    work.add(@carry_out(split.left, left, none).work)
  }

  work
}

// One block has an edge of `size` bytes that's the other's, and the other has a place for it. Those
// are the last bytes of `left` and the first of `right`.
fn Region.hand_over_edge(edit self, left: Block, right: Block, size: Int, is_left_edge: Bool) {
  at = @blocks.at(left.id).size() - size
  if is_left_edge {
    @copy_edge(right, 0, left, at, size)
    @shrink(right, size, 0)
  } else {
    @copy_edge(left, at, right, 0, size)
    @shrink(left, 0, size)
  }
}

fn Region.carry_out_cut(edit self, cut: Cut, block: Block) -> Report {
  if cut.edge.is_empty() { return @close_gap(cut.join, block) }

  from = cut.edge.start - @blocks.at(block.id).start
  @copy_edge(block, from, block, from + cut.shift, cut.edge.size())
  var work = @close_gap(cut.join, block).work
  work.bytes_copied += cut.edge.size()
  Report { method: :copy, work, cost: @costs.of(work) }
}

// Joins a run at the start of a block to one at its end, and drops what's between them. The two
// have no page in common, so each can be a block of its own for a moment.
fn Region.close_gap(edit self, join: Plan, block: Block) -> Report {
  left = join.left.source()
  right = join.right.source()
  page_start = right.start - offset_of(right.start, @page_size())
  boundary = if right.is_empty() { right.start } else { max(left.end, page_start) }
  rest = @divide(block, boundary - left.start)
  @shrink(rest, right.start - boundary, 0)
  @shrink(block, 0, boundary - left.end)
  @carry_out(join, block, rest)
}
