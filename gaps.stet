// The free runs of virtual pages. Each call takes time logarithmic in their number.
//
// A block may move onto its own old addresses, or those of the block that it's joined with. So the
// queries take those two ranges, `own` and `other`, and answer as if they were free.

part proofs/gaps

import sorted { SortedMap }
import ./spans { Pages, no_pages }

// `ends` is keyed by a gap's first page, and `sizes` holds (count, first).
pub type Gaps { ends: SortedMap<Int, Int>, sizes: SortedMap<(Int, Int), ()> }
  claim @ends.is_valid() and @sizes.is_valid()
  claim every entry in @ends.entries() {
    0 <= entry.key < entry.value and @sizes.has((entry.value - entry.key, entry.key))
  }
  claim every entry in @sizes.entries() {
    @ends.get(entry.key.1) is some(end) and end == entry.key.1 + entry.key.0
  }

  // No two gaps touch.
  claim every a in @ends.entries() {
    every b in @ends.entries() {
      if a.key < b.key { a.value < b.key }
    }
  }

pub fn Gaps.new(page_count: Size) -> Gaps {
  claim never panics
  claim every page: Int { result.is_free(page) == (0 <= page < page_count) }

  var gaps = Gaps { ends: SortedMap.new(), sizes: SortedMap.new() }
  gaps.add(Pages { first: 0, end: page_count })
  gaps
}

pub fn Gaps.reserve(edit self, pages: Pages) {
  proved require every page in pages.first..pages.end { @is_free(page) }
  claim never panics except [sorted.SortedMap.count_one_more]
  claim every page: Int {
    @is_free(page) == ((old self).is_free(page) and not pages.has(page))
  }

  if pages.is_empty() { return }
  gap = @holding(pages.first) else panic("only free pages are reserved")
  proof gap_is_whole(self, gap)
  @remove(gap)
  @add(Pages { first: gap.first, end: pages.first })
  @add(Pages { first: pages.end, end: gap.end })
}

pub fn Gaps.release(edit self, pages: Pages) {
  proved require @is_used(pages)
  claim never panics except [sorted.SortedMap.count_one_more]
  claim every page: Int {
    @is_free(page) == ((old self).is_free(page) or pages.has(page))
  }

  if pages.is_empty() { return }
  merged = @widened(pages)
  @remove(Pages { first: merged.first, end: pages.first })
  @remove(Pages { first: pages.end, end: merged.end })
  @add(merged)
}

// The free run that `own` would be part of.
pub fn Gaps.around(self, own: Pages, other: Pages) -> Pages {
  proved require @can_lend(own, other)
  claim never panics
  claim result.covers(own)
    and @is_room(result, own, other)
    and (result == own or not own.is_empty())
  claim own.is_empty()
    or not (@is_open(result.first - 1, own, other) or @is_open(result.end, own, other))

  if own.is_empty() { return own }
  run = @widened(own)
  if other.is_empty() or (other.first != run.end and other.end != run.first) { return run }
  next = @widened(other)
  Pages { first: min(run.first, next.first), end: max(run.end, next.end) }
}

// Returns the first of `count` free pages, or none if there's no such run.
//
// It leaves half as many again on each side where it can, so that a block that keeps growing moves
// ever more rarely. The smallest run with that much room is used, or failing that the largest.
pub fn Gaps.find(self, count: Int, own: Pages, other: Pages) -> Int? {
  proved require @can_lend(own, other) and 0 <= count <= 2 * spans.far
  claim never panics
  claim if result is some(first) {
    first >= 0 and every page in first..first + count { @is_open(page, own, other) }
  }

  claim if result is some(first) {
    first == 0 or first == own.first or first == other.first or @is_open(first, own, other)
  }

  claim every room: Pages {
    if room.count() >= count and @is_room(room, own, other) { result is not none }
  }

  roomy = 2 * count
  runs = [@smallest_with(roomy), @largest(), @around(own, other), @around(other, own)]
  prove every room: Pages {
    if @is_room(room, own, other) {
      room.count() <= max(runs[1].count(), max(runs[2].count(), runs[3].count()))
    }
  } by {
    room_is_in_a_run(self, room, own, other, runs[1], runs[2], runs[3])
  }

  best = try runs.min_by(run => (run.count() < roomy, (run.count() - roomy).abs()))
  if best.count() < count { return none }
  best.first + min(best.count() - count, count) / 2
}

fn Gaps.smallest_with(self, count: Int) -> Pages {
  claim result == no_pages or @has(result)

  var large_enough = @sizes.iter().at_least((count, 0))
  (size, first) = large_enough.next()?.key else return no_pages
  Pages { first, end: first + size }
}

fn Gaps.largest(self) -> Pages {
  claim result == no_pages or @has(result)
  claim every gap: Pages {
    if @has(gap) { gap.count() <= result.count() }
  }

  (size, first) = @sizes.last()?.key else return no_pages
  Pages { first, end: first + size }
}

fn Gaps.holding(self, page: Int) -> Pages? {
  claim if result is some(gap) { @has(gap) and gap.has(page) } else { not @is_free(page) }

  var at_or_below = @ends.iter().at_most(page).descending()
  gap = try at_or_below.next()
  if page < gap.value { Pages { first: gap.key, end: gap.value } } else { none }
}

// Pages that are in use, together with the gaps on either side of them.
fn Gaps.widened(self, used: Pages) -> Pages {
  proved require not used.is_empty() and @is_used(used)
  claim result.covers(used) and not @is_free(result.first - 1) and not @is_free(result.end)
  claim result.first == used.first or @has(Pages { first: result.first, end: used.first })
  claim result.end == used.end or @has(Pages { first: used.end, end: result.end })

  prove not @is_free(used.first) and not @is_free(used.end - 1)
  Pages {
    first: @holding(used.first - 1)?.first else used.first,
    end: @ends.get(used.end) else used.end,
  }
}

fn Gaps.add(edit self, gap: Pages) {
  proved require gap.is_empty() or every page in gap.first - 1..gap.end + 1 { not @is_free(page) }
  claim every other: Pages {
    @has(other) == ((old self).has(other) or other == gap and not gap.is_empty())
  }

  claim every page: Int {
    @is_free(page) == ((old self).is_free(page) or gap.has(page))
  }

  if gap.is_empty() { return }
  prove every entry in @ends.entries() { entry.value < gap.first or gap.end < entry.key } by {
    gap_is_whole(self, Pages { first: entry.key, end: entry.value })
  }

  _ = @ends.put(gap.first, gap.end)
  _ = @sizes.put((gap.count(), gap.first), ())
}

fn Gaps.remove(edit self, gap: Pages) {
  proved require gap.is_empty() or @has(gap)
  claim every other: Pages { @has(other) == ((old self).has(other) and other != gap) }
  claim every page: Int {
    @is_free(page) == ((old self).is_free(page) and not gap.has(page))
  }

  if gap.is_empty() { return }
  _ = @ends.remove(gap.first)
  _ = @sizes.remove((gap.count(), gap.first))
}

// The terms that the claims use.

spec fn Gaps.has(self, gap: Pages) -> Bool { @ends.get(gap.first) == gap.end }

pub spec fn Gaps.is_free(self, page: Int) -> Bool {
  opaque

  any gap: Pages { @has(gap) and gap.has(page) }
}

pub spec fn Gaps.is_used(self, pages: Pages) -> Bool {
  every page in pages.first..pages.end { not @is_free(page) }
}

// Both ranges are in use, and by different blocks.
pub spec fn Gaps.can_lend(self, own: Pages, other: Pages) -> Bool {
  @is_used(own)
    and @is_used(other)
    and (own.is_empty() or other.is_empty() or own.end <= other.first or other.end <= own.first)
}

pub spec fn Gaps.is_open(self, page: Int, own: Pages, other: Pages) -> Bool {
  @is_free(page) or own.has(page) or other.has(page)
}

pub spec fn Gaps.is_room(self, room: Pages, own: Pages, other: Pages) -> Bool {
  every page in room.first..room.end { @is_open(page, own, other) }
}
