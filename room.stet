// The search for room.

part of remap

// Whether bytes may slide, if this is why they can't keep their offsets. Where compacting is sure
// to make room, it's better to refuse, or a window could be copied whole on every roll.
fn Region.may_slide(self, lack: Refusal) -> Bool { lack == :out_of_pages or @address_ratio == 1 }

// Fails if a block with the pages `own` couldn't become `size` bytes, the first of which is now at
// `start`.
fn Region.check_room(self, start: Int, size: Int, own: Pages) fails Refusal {
  spec refusal = if @must_compact(start, size, own) {
    some(Refusal.out_of_addresses)
  } else {
    @refusal_to_hold(size, own, no_pages)
  }

  proved require @can_lend(own, no_pages) and 0 <= size <= far
  claim never panics
  claim if fails reason { refusal == reason } else { refusal is none }

  proof pages_needed_at(start, size, @page_size())
  proof spans.fewest_pages(start, size, @page_size())

  // If they fit anywhere, they fit at the top of a page.
  prove every elsewhere: Int {
    if @has_room(elsewhere, size, own, no_pages) {
      any slid: Int {
        offset_at(slid, @page_size()) == 0 and @has_room(slid, size, own, no_pages)
      }
    }
  } by {
    room_allows_a_slide(self, elsewhere, 0, size, own, no_pages)
  }

  @check_room_at_offset(offset_of(start, @page_size()), size, own) catch lack {
    if not @may_slide(lack) { fail lack }
    @check_room_at_offset(0, size, own)
  }
}

fn Region.check_room_at_offset(self, offset: Int, size: Int, own: Pages) fails Refusal {
  spec refusal = @refusal_at_offset(offset, size, own)

  proved require @can_lend(own, no_pages) and 0 <= size <= far and 0 <= offset < @page_size()
  claim never panics
  claim if fails reason { refusal == reason } else { refusal is none }

  proof spans.address_splits(own.first, offset, @page_size())
  proof pages_needed_at(own.first * @page_size() + offset, size, @page_size())

  added = page_count(offset, size, @page_size()) - own.count()
  if added > @free_pages() { fail :out_of_pages }

  // Most rolls need no search, since they fit in the pages that they have, or those and the next.
  if added <= 0 or added == 1 and @is_vacant(own.end) {
    prove @has_room(own.first * @page_size() + offset, size, own, no_pages)
    return
  }

  if @find_room(offset, size, own, no_pages) is none { fail :out_of_addresses }
}

// This asks the page table and not the gaps, since that's one read in place of a tree search.
fn Region.is_vacant(self, page: Size) -> Bool {
  claim never panics
  claim result == @gaps.is_free(page)

  page < @memory.address_pages and @translate(page * @page_size()) is none
}

// Adds `start` if there's room there, and another address with its offset if there's room anywhere.
fn Region.add_starts(
  self,
  edit starts: List<Int>,
  start: Int,
  size: Int,
  own: Pages,
  other: Pages,
) {
  proved require @can_lend(own, other) and 0 <= size <= far
  proved require -far <= start <= far
  claim never panics
  claim every earlier in old starts { starts.has(earlier) }
  claim if @has_room(start, size, own, other) and reaches_over(start, size, own, @page_size()) {
    starts.has(start)
  }

  claim every elsewhere: Int {
    if lines_up(elsewhere, start, @page_size()) and @has_room(elsewhere, size, own, other) {
      any added in starts { lines_up(added, start, @page_size()) }
    }
  }

  claim every added in starts {
    (old starts).has(added)
      or lines_up(added, start, @page_size()) and @has_room(added, size, own, other)
  }

  if @fits(start, size, own, other) { starts.push(start) }
  if @find_room(offset_of(start, @page_size()), size, own, other) is some(elsewhere) {
    starts.push(elsewhere)
  }
}

// Whether a block with the pages `own` could stretch over the `size` bytes at `start`.
fn Region.fits(self, start: Int, size: Int, own: Pages, other: Pages) -> Bool {
  proved require @can_lend(own, other) and 0 <= size <= far
  proved require start <= far
  claim never panics
  claim if @has_room(start, size, own, other) and reaches_over(start, size, own, @page_size()) {
    result
  }

  claim if result { @has_room(start, size, own, other) }

  if start < 0 { return false }
  wanted = Span { start, end: start + size }.pages(@page_size())
  own.covers(wanted) or @gaps.around(own, other).covers(wanted)
}

// Returns an address for `size` bytes that's `offset` bytes into a page.
fn Region.find_room(self, offset: Int, size: Int, own: Pages, other: Pages) -> Int? {
  proved require @can_lend(own, other) and 0 <= size <= far and 0 <= offset < @memory.page_size
  claim never panics
  claim every start: Int {
    if offset_at(start, @page_size()) == offset and @has_room(start, size, own, other) {
      result is not none
    }
  }

  claim if result is some(start) {
    offset_at(start, @memory.page_size) == offset and @has_room(start, size, own, other)
  }

  prove every start: Int {
    if offset_at(start, @page_size()) == offset and @has_room(start, size, own, other) {
      any room: Pages {
        room.count() == pages_needed(offset, size, @page_size()) and @gaps.is_room(room, own, other)
      }
    }
  } by {
    room_is_open(self, start, size, own, other)
  }

  first = try @gaps.find(page_count(offset, size, @page_size()), own, other)
  proof spans.address_splits(first, offset, @memory.page_size)
  proof pages_needed_at(first * @memory.page_size + offset, size, @memory.page_size)
  first * @page_size() + offset
}
