// The steps that the calls share: looking a block up, filling it in, and carrying out a plan.

part of remap

fn Region.span_of(self, block: Block) -> Span fails Refusal {
  claim if @has(block) { succeeds and result == @span(block) } else { fails :no_such_block }

  @blocks.get(block.id) else fail :no_such_block
}

fn Region.part_of(self, block: Block, at: Int, size: Int) -> Span fails Refusal {
  claim succeeds == @has_part(block, at, size)
  claim if fails reason { reason == @why_no_part(block) }
  claim if succeeds {
    result.start == @span(block).start + at and result.size() == size
  }

  claim if succeeds {
    every address in result.start..result.end { @memory.has_address(address) }
  }

  span = @span_of(block)
  proof block_is_mapped(self, block)
  if at < 0 or size < 0 or at > span.size() - size { fail :out_of_bounds }
  Span { start: span.start + at, end: span.start + at + size }
}

// Both of these are given the block's span, to save looking it up.
fn Region.fill(edit self, block: Block, span: Span, at: Int, bytes: [u8]) {
  proved require @has_part(block, at, bytes.size) and span == @span(block)
  claim never panics
  claim @has_written(old self, block, at, bytes)

  proof block_is_mapped(self, block)
  @memory.write(span.start + at, bytes)
  proof write_stays_inside(old self, self, block, at, bytes)
}

fn Region.clear(edit self, block: Block, span: Span, at: Int, size: Int) {
  proved require @has_part(block, at, size) and span == @span(block)
  claim never panics
  claim @has_written(old self, block, at, zeros(size))

  proof block_is_mapped(self, block)
  @memory.clear(Span { start: span.start + at, end: span.start + at + size })
  proof write_stays_inside(old self, self, block, at, zeros(size))
}

// Moves `left` to the plan's target, and ends `right` if this is a join. It can't fail, so a call
// that has a plan has passed all of its checks.
fn Region.carry_out(edit self, plan: Plan, left: Block, right: Block? = none) -> Report {
  spec gone = right else left
  spec front = front_size(plan)
  spec left_span = plan.left.source()
  spec right_span = plan.right.source()

  proved require moves.can_carry_out(@memory, plan) and moves.has_pages_for(@memory, plan)
  proved require is_plan_for(plan, @blocks, left, right)
  claim never panics except [sorted.SortedMap.count_one_more]
  claim result.method == plan.method() and result.work.bytes_copied == plan.bytes_copied()
  claim effort_of(result.work) == plan.effort(@memory.page_size)
    and result.cost == price(effort_of(result.work), @costs)
  claim @has(left) and @span(left) == plan.target and (right is none or not @has(gone))
  claim @contents(left)[front..front + left_span.size() + right_span.size()]
    == (old self).contents(left) + (old @memory).bytes_in(right_span)
  claim result.work.bytes_copied == bytes_moved(
    (old self).places(left) + (old @memory).places_in(right_span),
    @places(left),
    front,
  )
  claim moves.is_moved_run(
    (old self).places(left) + (old @memory).places_in(right_span),
    @places(left),
    front,
    plan.left.kept.size(),
    plan.left.kept.size() + plan.bytes_copied(),
  )
  claim moves.has_only_moved(old @memory, @memory, plan)
  claim @memory.free.size == old @memory.free.size - moves.added_pages(plan, @memory.page_size)
  claim @spares_others(old self, left, gone)

  page_size = @page_size()

  // Most small growths stay within the block's pages. Releasing those and reserving them again
  // would leave the gaps as they are, and take longer than all the rest of the call.
  if plan.left.source().pages(page_size) != plan.target.pages(page_size)
      or not plan.right.source().is_empty() {
    @gaps.release(plan.left.source().pages(page_size))
    @gaps.release(plan.right.source().pages(page_size))
    @gaps.reserve(plan.target.pages(page_size))
  }

  prove every page: Int {
    @gaps.is_free(page)
      == (((old @gaps).is_free(page) or moves.leaves(plan, page, page_size))
        and not plan.target.touches(page, page_size))
  }

  work = moves.carry_out(edit @memory, plan)
  @blocks.at(left.id) = plan.target
  if right is some(joined) { forget(edit @blocks, joined) }
  prove pages_in(@blocks, page_size)
    == pages_in(old @blocks, page_size) + moves.added_pages(plan, page_size)

  proof blocks_after_move(old @blocks, @blocks, plan, left, right, page_size)
  proof others_are_spared(old self, self, left, gone)
  Report { method: plan.method(), work, cost: @costs.of(work) }
}

// Removes a block from the list. Its pages have been dealt with already.
fn forget(edit blocks: IdMap<Span>, block: Block) {
  proved require blocks.has(block.id)
  claim every id: Id<Span> {
    blocks.get(id) == if id == block.id { none } else { (old blocks).get(id) }
  }

  claim every page_size: PageSize {
    pages_in(blocks, page_size)
      == pages_in(old blocks, page_size) - (old blocks).at(block.id).page_total(page_size)
  }

  _ = blocks.remove(block.id)

  // IdMap doesn't claim this. The package's own proof can do without it, but a caller's can't.
  prove blocks.values == (old blocks).values.swap_removed((old blocks).position_of(block.id))
}
