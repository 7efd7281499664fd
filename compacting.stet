// The step that `compact` repeats for each block.

part of remap

// Moves a block down so that it starts in `page`, at the offset that it has now, and adds that work
// to `total`. Returns the first page after it.
fn Region.move_down(
  edit self,
  block: Block,
  span: Span,
  page: Int,
  costs: Costs,
  edit total: Work,
) -> Int {
  spec page_size = old @memory.page_size

  proved require span == @span(block) and @can_move_down(block, page)
  proved require is_within(total, page, page_size)
  claim never panics except [sorted.SortedMap.count_one_more]
  claim @has_moved_down(old self, block, page) and @holds_the_same(old self)
  claim result == @span(block).end_page(page_size) and is_within(total, result, page_size)

  proof block_is_mapped(self, block)
  proof lower_start_fits(span, page, page_size)
  start = page * @page_size() + offset_of(span.start, @page_size())
  target = span.shifted(start - span.start)
  growth = plans.for_growth(span, 0, target, @page_size(), costs)
  work = @carry_out(growth.plan(), block).work
  proof work_stays_within(total, work, target, page_size)
  total.add(work)
  target.pages(@page_size()).end
}

// The terms that these claims use.

// The block isn't empty, and the pages from `page` up to it are free.
spec fn Region.can_move_down(self, block: Block, page: Int) -> Bool {
  first = @span(block).first_page(@page_size())
  @has(block)
    and not @span(block).is_empty()
    and 0 <= page <= first
    and every free in page..first { not @memory.has_page(free) }
}

// The block starts in `page`, and has as many pages as before. All those below it are as they were.
spec fn Region.has_moved_down(self, before: Region, block: Block, page: Int) -> Bool {
  page_size = before.page_size()
  end = page + before.span(block).page_total(page_size)
  @page_size() == page_size
    and @has(block)
    and @spares_others(before, block, block)
    and @span(block).first_page(page_size) == page
    and @span(block).end_page(page_size) == end
    and every low in 0..end {
      @memory.has_page(low) == (low >= page or before.memory.has_page(low))
    }
}
