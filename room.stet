// Whether a call has room, may slide or is refused. `find_room` has that rule for every growth,
// roll and join. terms.stet states it again for the claims, as `room_refusal`.

part of remap

// A call needs room for `size` bytes, which may take the place of the pages `own` and `other`. They
// would best start at `home`, and those in `own` keep their offsets if they line up with it.
data Need { home: Int, size: Int, own: Pages, other: Pages = no_pages }

// Where the bytes can start. A join may have an address that lines up with each of its two homes.
// If there's only one address, `lined_up` has it twice.
type Room = lined_up(Int, Int) | slid(Int)

// The bytes keep their offsets if they can. If not, they slide or the call is refused. A join also
// gives `other_home`, where the bytes would start if the block with the pages `other` stayed put.
//
// This, `find_place` and `can_stretch` are inline, or a small append would take a tenth longer.
inline fn Region.find_room(
  self,
  need: Need,
  other_home: Int? = none,
  grows_at_front: Bool = false,
) -> Room fails Refusal {
  spec homes = homes_of(need, other_home)
  spec refusal = @room_refusal(homes, need.size, need.own, need.other)

  proved require @can_search_for(need) and -far <= (other_home else 0) <= far
  claim never panics
  claim if fails reason { refusal == reason } else { refusal is none }
  claim if succeeds { @is_room_for(result, need, other_home) }
  claim if succeeds and result is :slid(start) and not grows_at_front {
    offset_at(start, @page_size()) == 0
  }

  place = @find_place(need)
  other_place = if other_home is some(home) { @find_place(need.swapped(home)) } else { place }
  match (place, other_place) {
    (:at(start), :at(other_start)) => :lined_up(start, other_start)
    (:at(start), _) | (_, :at(start)) => :lined_up(start, start)
    // Where compacting is sure to make room, it's better to refuse than to slide, or a window could
    // be copied whole on every roll.
    (:lacks(:out_of_addresses), _) | (_, :lacks(:out_of_addresses)) if @address_ratio >= 2 =>
      fail :out_of_addresses
    else => :slid(@find_slide(need, grows_at_front))
  }
}

// The same need, as the block with the pages `other` has it.
fn Need.swapped(self, home: Int) -> Need { Need { home, size: @size, own: @other, other: @own } }

// Whether the bytes would be inside these pages, if they started at home.
fn Need.is_inside(self, pages: Pages, page_size: PageSize) -> Bool {
  @home >= 0 and pages.covers(Span { start: @home, end: @home + @size }.pages(page_size))
}

type Place = at(Int) | lacks(Refusal)

// Finds a start that lines up with the need's home, and is the home itself if the block fits there.
inline fn Region.find_place(self, need: Need) -> Place {
  spec lack = @lack_at_home(need)

  proved require @can_search_for(need)
  claim never panics
  claim match result {
    :at(start) => lack is none and @can_hold_at(start, need) and @is_best_start(start, need)
    :lacks(reason) => lack == reason
  }

  offset = offset_of(need.home, @page_size())
  proof pages_needed_at(need.home, need.size, @page_size())

  // Most small calls fit in the pages that the block has.
  if need.is_inside(need.own, @page_size()) { return :at(need.home) }
  if not @has_pages_for(need, offset) { return :lacks(:out_of_pages) }
  start = if @can_stretch(need) {
    need.home
  } else {
    @find_address(offset, need.size, need.own, need.other) else return :lacks(:out_of_addresses)
  }

  proof pages_needed_at(start, need.size, @page_size())
  proof room_is_near(self, start, need.size, need.own, need.other)
  :at(start)
}

// Returns a start from which the bytes take as few pages as they can, whatever their offsets were.
fn Region.find_slide(self, need: Need, grows_at_front: Bool) -> Int fails Refusal {
  spec lack = @lack_at(none, need.size, need.own, need.other)

  proved require @can_search_for(need)
  claim never panics
  claim if fails reason { lack == reason } else { lack is none }
  claim if succeeds { @is_slide_for(result, need) }
  claim if succeeds and not grows_at_front { offset_at(result, @page_size()) == 0 }

  Need { size, own, other, .. } = need
  if not @has_pages_for(need, 0) { fail :out_of_pages }

  // A block that grows at its front keeps most of its pages' slack there, or else every byte that's
  // put in front would slide it again. It's a power of two, so that no word is split between pages.
  slack = offset_of(-size, @page_size())
  offset = if grows_at_front and slack > 0 { 1 << (63 - slack.leading_zeros()) } else { 0 }
  prove every elsewhere: Int {
    if @has_room(elsewhere, size, own, other) {
      any slid: Int {
        offset_at(slid, @page_size()) == offset and @has_room(slid, size, own, other)
      }
    }
  } by {
    room_allows_a_slide(self, elsewhere, offset, size, own, other)
  }

  start = @find_address(offset, size, own, other) else fail :out_of_addresses
  proof spans.fewest_pages(start, size, @page_size())
  proof room_is_near(self, start, size, own, other)
  start
}

fn Region.has_pages_for(self, need: Need, offset: Int) -> Bool {
  added = page_count(offset, need.size, @page_size()) - need.own.count() - need.other.count()
  added <= @free_pages()
}

// Whether the block with the pages `own` could stretch over the bytes at the need's home.
inline fn Region.can_stretch(self, need: Need) -> Bool {
  spec has_room = @has_room(need.home, need.size, need.own, need.other)

  proved require @can_search_for(need)
  claim never panics
  claim if has_room and reaches_over(need.home, need.size, need.own, @page_size()) { result }
  claim if result { has_room }

  own = need.own
  if own.is_empty() { return false }

  // One more page at the back is usually enough.
  need.is_inside(Pages { ..own, end: own.end + 1 }, @page_size()) and @is_vacant(own.end)
    or need.is_inside(@gaps.around(own, need.other), @page_size())
}

// This asks the page table and not the gaps, since that's one read in place of a tree search.
fn Region.is_vacant(self, page: Size) -> Bool {
  claim never panics
  claim result == @gaps.is_free(page)

  page < @memory.address_pages and @translate(page * @page_size()) is none
}

// Returns an address for `size` bytes that's `offset` bytes into a page.
fn Region.find_address(self, offset: Int, size: Int, own: Pages, other: Pages) -> Int? {
  proved require @can_lend(own, other) and 0 <= size <= far and 0 <= offset < @memory.page_size
  claim never panics
  claim every start: Int {
    if offset_at(start, @page_size()) == offset and @has_room(start, size, own, other) {
      result is not none
    }
  }

  claim if result is some(start) {
    offset_at(start, @memory.page_size) == offset and @has_room(start, size, own, other)
  }

  prove every start: Int {
    if offset_at(start, @page_size()) == offset and @has_room(start, size, own, other) {
      any room: Pages {
        room.count() == pages_needed(offset, size, @page_size()) and @gaps.is_room(room, own, other)
      }
    }
  } by {
    room_is_open(self, start, size, own, other)
  }

  first = try @gaps.find(page_count(offset, size, @page_size()), own, other)
  proof spans.address_splits(first, offset, @memory.page_size)
  proof pages_needed_at(first * @memory.page_size + offset, size, @memory.page_size)
  first * @page_size() + offset
}

// The terms that these claims use.

spec fn homes_of(need: Need, other_home: Int?) -> [Int] {
  if other_home is some(home) { [need.home, home] } else { [need.home] }
}

spec fn Region.can_search_for(self, need: Need) -> Bool {
  @can_lend(need.own, need.other) and 0 <= need.size <= far and -far <= need.home <= far
}

spec fn Region.lack_at_home(self, need: Need) -> Refusal? {
  @lack_at(offset_at(need.home, @page_size()), need.size, need.own, need.other)
}

// There are the pages and the addresses for the bytes to start at `start`.
spec fn Region.can_hold_at(self, start: Int, need: Need) -> Bool {
  @has_room(start, need.size, need.own, need.other)
    and start + need.size <= 2 * memory.max_addresses
    and pages_needed(start, need.size, @page_size()) - need.own.count() - need.other.count()
      <= @free_pages()
}

// If the need can be met in line with its home, `start` is in line. It's the home, if that's free.
spec fn Region.is_best_start(self, start: Int, need: Need) -> Bool {
  is_home_free = @has_room(need.home, need.size, need.own, need.other)
    and reaches_over(need.home, need.size, need.own, @page_size())
  if @lack_at_home(need) is none {
    lines_up(start, need.home, @page_size()) and (start == need.home or not is_home_free)
  }
}

spec fn Region.is_slide_for(self, start: Int, need: Need) -> Bool {
  @can_hold_at(start, need)
    and pages_needed(start, need.size, @page_size()) == pages_needed(0, need.size, @page_size())
}

spec fn Region.is_room_for(self, room: Room, need: Need, other_home: Int?) -> Bool {
  other_need = if other_home is some(home) { need.swapped(home) } else { need }
  match room {
    :lined_up(start, other_start) => @is_best_start(start, need)
      and @is_best_start(other_start, other_need)
      and every found in [start, other_start] {
        @can_hold_at(found, need)
          and (lines_up(found, need.home, @page_size())
            or lines_up(found, other_need.home, @page_size()))
      }
    :slid(start) => @is_slide_for(start, need)
      and @lack_at_home(need) is not none
      and @lack_at_home(other_need) is not none
  }
}
