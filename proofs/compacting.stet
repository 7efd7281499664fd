part of remap

// The first `done` blocks fill the pages below `next_page`, and the rest are from there on, in
// order.
spec fn is_packed(region: Region, ids: [Id<Span>], done: Int, next_page: Int) -> Bool {
  page_size = region.memory.page_size
  next_page >= 0
    and (every page in 0..next_page { region.memory.has_page(page) })
    and (every id: Id<Span> { region.blocks.has(id) == ids.has(id) })
    and (every i, id in ids {
      span = region.span(Block { id })
      span.is_empty()
        or if i < done {
          span.end_page(page_size) <= next_page
        } else {
          next_page <= span.first_page(page_size)
        }
    })
    and every j in 0..ids.size {
      every i in 0..j {
        ids[i] != ids[j]
          and (i < done
            or region.span(Block { id: ids[i] }).start <= region.span(Block { id: ids[j] }).start)
      }
    }
}

proof fn later_blocks_are_higher(region: Region, ids: [Id<Span>], done: Int, next_page: Int) {
  spec page_size = region.memory.page_size

  require 0 <= done < ids.size and is_packed(region, ids, done, next_page)

  spec span = region.span(Block { id: ids[done] })

  require not span.is_empty()

  claim every i in done + 1..ids.size {
    later = region.span(Block { id: ids[i] })
    later.is_empty() or span.end_page(page_size) <= later.first_page(page_size)
  }
}

proof fn next_block_has_room(region: Region, ids: [Id<Span>], done: Int, next_page: Int) {
  spec page_size = region.memory.page_size

  require 0 <= done < ids.size and is_packed(region, ids, done, next_page)

  spec block = Block { id: ids[done] }

  require not region.span(block).is_empty()

  claim region.can_move_down(block, next_page)

  later_blocks_are_higher(region, ids, done, next_page)
  prove every page in next_page..region.span(block).first_page(page_size) {
    not is_in_a_block(page, region.blocks, page_size)
  }
}

// Bytes that keep their offsets in a lower page go down by whole pages, and need just as many.
proof fn lower_start_fits(span: Span, page: Int, page_size: PageSize) {
  spec start = page * page_size + offset_at(span.start, page_size)

  require 0 <= page <= span.first_page(page_size)

  claim 0 <= start <= span.start and page_at(start, page_size) == page
  claim lines_up(span.start, start, page_size) and offset_at(start - span.start, page_size) == 0
  claim pages_needed(start, span.size(), page_size) == span.page_total(page_size)

  ways.stays_lined_up(span.start, start, span.size() - 1, page_size)
}

proof fn packing_goes_on(
  before: Region,
  after: Region,
  ids: [Id<Span>],
  done: Int,
  next_page: Int,
) {
  spec page_size = before.memory.page_size

  require 0 <= done < ids.size and is_packed(before, ids, done, next_page)

  spec block = Block { id: ids[done] }
  spec end = after.span(block).end_page(page_size)

  require before.can_move_down(block, next_page) and after.has_moved_down(before, block, next_page)

  claim is_packed(after, ids, done + 1, end)

  later_blocks_are_higher(before, ids, done, next_page)
  prove every id: Id<Span> {
    id == block.id or after.blocks.get(id) == before.blocks.get(id)
  } by {
    prove Block { id } == block or after.contents(Block { id }) == before.contents(Block { id })
  }
}

proof fn nothing_is_left_above(region: Region, ids: [Id<Span>], next_page: Int) {
  spec page_size = region.memory.page_size

  require is_packed(region, ids, ids.size, next_page)

  claim every page in next_page..region.memory.address_pages { not region.memory.has_page(page) }

  prove every id: Id<Span> {
    if region.blocks.get(id) is some(span) {
      span.is_empty() or span.end_page(page_size) <= next_page
    }
  }
}

// The work so far is no more than all the pages below `next_page` could take.
spec fn is_within(work: Work, next_page: Int, page_size: PageSize) -> Bool {
  0 <= work.bytes_copied <= next_page * page_size
    and 0 <= work.pages_mapped <= next_page
    and 0 <= work.pages_remapped <= next_page
}

proof fn work_stays_within(total: Work, work: Work, target: Span, page_size: PageSize) {
  require is_within(total, target.first_page(page_size), page_size)
  require not target.is_empty() and 0 <= work.bytes_copied <= target.size()
  require 0 <= work.pages_mapped <= target.page_total(page_size)
  require 0 <= work.pages_remapped <= target.page_total(page_size)
  claim total.bytes_copied + work.bytes_copied
    <= target.end
    <= target.end_page(page_size) * page_size
  claim total.pages_mapped + work.pages_mapped <= target.end_page(page_size)
  claim total.pages_remapped + work.pages_remapped <= target.end_page(page_size)
}

// The second half of the addresses is free, and can take anything that the pages could hold.
proof fn there_is_room_above(region: Region, from: Int, size: Int, own: Pages, other: Pages) {
  spec page_size = region.page_size()
  spec offset = offset_at(from, page_size)
  spec start = region.capacity() * page_size + offset

  require region.address_ratio >= 2 and region.memory.has_no_holes()
  require size >= 0 and region.can_lend(own, other)

  claim if pages_needed(offset, size, page_size)
      <= region.free_pages() + own.count() + other.count() {
    start <= far
      and offset_at(start, page_size) == offset
      and region.has_room(start, size, own, other)
  }

  prove every page: Int {
    if region.memory.has_page(page) { page < region.pages_in_use() }
  } by {
    memory.packed_pages_are_low(region.memory, page)
  }

  prove own.is_empty() or region.memory.has_page(own.end - 1)
  prove other.is_empty() or region.memory.has_page(other.end - 1)

  // So the bytes need no more pages than the region has.
  prove own.count() + other.count() <= region.pages_in_use()
  spans.address_splits(region.capacity(), offset, page_size)
}

proof fn a_packed_join_has_room(region: Region, left: Span, right: Span) {
  spec page_size = region.page_size()
  spec size = left.size() + right.size()

  require region.address_ratio >= 2 and region.memory.has_no_holes()
  require region.can_lend(left.pages(page_size), right.pages(page_size))

  claim any start: Int { region.can_join_at(left, right, start) }

  // If one is empty, the other can stay where it is.
  if left.is_empty() or right.is_empty() { return }

  spans.a_join_needs_no_pages(left, right, left.start, page_size)
  pages_needed_at(left.start, size, page_size)
  there_is_room_above(region, left.start, size, left.pages(page_size), right.pages(page_size))
}
