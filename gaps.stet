// The free runs of virtual pages. Each call takes time logarithmic in their number.
//
// A block may move onto its own old addresses, or those of the block that it's joined with. So the
// queries take those two ranges, `own` and `other`, and answer as if they were free.

import sorted { SortedMap, SortedSet }
import ./spans { Pages, no_pages }

// No two gaps touch. `ends` is keyed by a gap's first page, and `sizes` holds (count, first).
pub type Gaps { ends: SortedMap<Int, Int>, sizes: SortedSet<(Int, Int)> }

pub fn Gaps.new(page_count: Size) -> Gaps {
  var gaps = Gaps { ends: SortedMap.new(), sizes: SortedSet.new() }
  gaps.add(Pages { first: 0, end: page_count })
  gaps
}

pub fn Gaps.reserve(edit self, pages: Pages) {
  if pages.is_empty() { return }
  gap = @holding(pages.first) else panic("only free pages are reserved")
  @remove(gap)
  @add(Pages { first: gap.first, end: pages.first })
  @add(Pages { first: pages.end, end: gap.end })
}

pub fn Gaps.release(edit self, pages: Pages) {
  if pages.is_empty() { return }
  merged = @widened(pages)
  @remove(Pages { first: merged.first, end: pages.first })
  @remove(Pages { first: pages.end, end: merged.end })
  @add(merged)
}

// The free run that `own` would be part of.
pub fn Gaps.around(self, own: Pages, other: Pages) -> Pages {
  if own.is_empty() { return own }
  run = @widened(own)
  if other.is_empty() or (other.first != run.end and other.end != run.first) { return run }
  next = @widened(other)
  Pages { first: min(run.first, next.first), end: max(run.end, next.end) }
}

// Returns the first of `count` free pages, or none if there's no such run.
//
// It leaves half as many again on each side where it can, so that a block that keeps growing moves
// ever more rarely. The smallest run with that much room is used, or failing that the largest.
pub fn Gaps.find(self, count: Int, own: Pages, other: Pages) -> Int? {
  roomy = 2 * count
  runs = [@smallest_with(roomy), @largest(), @around(own, other), @around(other, own)]
  best = try runs.min_by(run => (run.count() < roomy, (run.count() - roomy).abs()))
  if best.count() < count { return none }
  best.first + min(best.count() - count, count) / 2
}

fn Gaps.smallest_with(self, count: Int) -> Pages {
  var large_enough = @sizes.iter().at_least((count, 0))
  (size, first) = large_enough.next() else return no_pages
  Pages { first, end: first + size }
}

fn Gaps.largest(self) -> Pages {
  (size, first) = @sizes.last() else return no_pages
  Pages { first, end: first + size }
}

fn Gaps.holding(self, page: Int) -> Pages? {
  var at_or_below = @ends.iter().at_most(page).descending()
  gap = try at_or_below.next()
  if page < gap.value { Pages { first: gap.key, end: gap.value } } else { none }
}

// Pages that are in use, together with the gaps on either side of them.
fn Gaps.widened(self, used: Pages) -> Pages {
  Pages {
    first: @holding(used.first - 1)?.first else used.first,
    end: @ends.get(used.end) else used.end,
  }
}

fn Gaps.add(edit self, gap: Pages) {
  if gap.is_empty() { return }
  _ = @ends.put(gap.first, gap.end)
  _ = @sizes.add((gap.count(), gap.first))
}

fn Gaps.remove(edit self, gap: Pages) {
  if gap.is_empty() { return }
  _ = @ends.remove(gap.first)
  _ = @sizes.remove((gap.count(), gap.first))
}
