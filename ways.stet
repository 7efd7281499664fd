// The ways to grow, join, split or cut blocks, and what each would cost, as README.md has them. The
// claims about the cheapest method compare with these. They share no code with the planner.

import ./plans { Copied, Costs, Method, Work }
import ./spans { PageSize, Span, lines_up, offset_at, page_at, pages_needed, shift_by_pages }

// A Work whose numbers may be of any size.
pub spec data Effort { bytes_copied: Int, pages_mapped: Int, pages_remapped: Int }

pub spec fn effort_of(work: Work) -> Effort {
  Effort {
    bytes_copied: work.bytes_copied,
    pages_mapped: work.pages_mapped,
    pages_remapped: work.pages_remapped,
  }
}

pub spec fn no_effort() -> Effort {
  Effort { bytes_copied: 0, pages_mapped: 0, pages_remapped: 0 }
}

pub spec fn price(effort: Effort, costs: Costs) -> Int {
  opaque

  effort.bytes_copied * Int(costs.byte_copied)
    + effort.pages_mapped * Int(costs.page_mapped)
    + effort.pages_remapped * Int(costs.page_remapped)
    + if effort.pages_remapped > 0 { Int(costs.flush) } else { 0 }
}

// A tie in price goes to the one that copies fewer bytes, and then to the one that remaps fewer
// pages.
pub spec fn is_no_worse(a: Effort, b: Effort, costs: Costs) -> Bool {
  if price(a, costs) != price(b, costs) { return price(a, costs) < price(b, costs) }
  if a.bytes_copied != b.bytes_copied { return a.bytes_copied < b.bytes_copied }
  a.pages_remapped <= b.pages_remapped
}

// In a split or a cut, a tie that's still left goes to a way that doesn't move the left bytes.
pub spec fn is_preferred(
  a: Effort,
  a_moves_left: Bool,
  b: Effort,
  b_moves_left: Bool,
  costs: Costs,
) -> Bool {
  if a_moves_left and not b_moves_left {
    not is_no_worse(b, a, costs)
  } else {
    is_no_worse(a, b, costs)
  }
}

// Growing `block` to the `size` bytes at `start`, with `front` of them new and in front of it.
pub spec fn growth_effort(
  block: Span,
  front: Int,
  start: Int,
  size: Int,
  is_copied: Bool,
  page_size: PageSize,
) -> Effort {
  kept_pages = if is_copied { 0 } else { pages_needed(block.start, block.size(), page_size) }
  Effort {
    bytes_copied: if is_copied { block.size() } else { 0 },
    pages_mapped: pages_needed(start, size, page_size) - kept_pages,
    pages_remapped: if start + front == block.start { 0 } else { kept_pages },
  }
}

// Copying `old_size` bytes into as few pages as could hold `size`.
pub spec fn slide_effort(old_size: Int, size: Int, page_size: PageSize) -> Effort {
  Effort {
    bytes_copied: old_size,
    pages_mapped: pages_needed(0, size, page_size),
    pages_remapped: 0,
  }
}

// How many bytes a join copies from the end of `left`.
pub spec fn left_copied(left: Span, copied: Copied, page_size: PageSize) -> Int {
  match copied {
    :left | :both => left.size()
    :left_edge => min(left.size(), offset_at(left.end, page_size))
    :nothing | :right_edge | :right => 0
  }
}

// How many it copies from the start of `right`.
pub spec fn right_copied(right: Span, copied: Copied, page_size: PageSize) -> Int {
  offset = offset_at(right.start, page_size)
  match copied {
    :right | :both => right.size()
    :right_edge => if offset == 0 { 0 } else { min(right.size(), page_size - offset) }
    :nothing | :left_edge | :left => 0
  }
}

// The bytes that aren't copied have to keep their offsets, and two blocks' can't share a page.
pub spec fn can_join(
  left: Span,
  right: Span,
  start: Int,
  copied: Copied,
  page_size: PageSize,
) -> Bool {
  left_kept = left.size() - left_copied(left, copied, page_size)
  head = right_copied(right, copied, page_size)
  seam = start + left.size()
  (left_kept == 0 or lines_up(left.start, start, page_size))
    and (head == right.size() or lines_up(right.start, seam, page_size))
    and (left_kept == 0
      or head == right.size()
      or page_at(start + left_kept - 1, page_size) < page_at(seam + head, page_size))
}

pub spec fn join_effort(
  left: Span,
  right: Span,
  start: Int,
  copied: Copied,
  page_size: PageSize,
) -> Effort {
  tail = left_copied(left, copied, page_size)
  head = right_copied(right, copied, page_size)
  left_pages = pages_needed(left.start, left.size() - tail, page_size)
  right_pages = pages_needed(right.start + head, right.size() - head, page_size)
  Effort {
    bytes_copied: tail + head,
    pages_mapped: pages_needed(start, left.size() + right.size(), page_size)
      - left_pages
      - right_pages,
    pages_remapped: (if start == left.start { 0 } else { left_pages })
      + if start + left.size() == right.start { 0 } else { right_pages },
  }
}

// A split in mid-page copies one part's edge, or the whole of the part that moves.
pub spec fn can_split(moves_left: Bool, copied: Copied) -> Bool {
  match copied {
    :left_edge | :right_edge => true
    :left => moves_left
    :right => not moves_left
    :nothing | :both => false
  }
}

pub spec fn split_effort(
  left: Span,
  right: Span,
  moves_left: Bool,
  copied: Copied,
  page_size: PageSize,
) -> Effort {
  tail = left_copied(left, copied, page_size)
  head = right_copied(right, copied, page_size)
  left_pages = pages_needed(left.start, left.size() - tail, page_size)
  right_pages = pages_needed(right.start + head, right.size() - head, page_size)
  Effort {
    bytes_copied: tail + head,
    pages_mapped: left.page_total(page_size)
      + right.page_total(page_size)
      - left_pages
      - right_pages,
    pages_remapped: if moves_left { left_pages } else { right_pages },
  }
}

// Some way to split, with that part moving, has this method and effort.
pub spec fn is_split(
  left: Span,
  right: Span,
  moves_left: Bool,
  method: Method,
  effort: Effort,
  page_size: PageSize,
) -> Bool {
  any copied: Copied {
    can_split(moves_left, copied)
      and effort == split_effort(left, right, moves_left, copied, page_size)
      and method == method_of(left, right, copied, page_size)
  }
}

// What a split or a cut that moves a part is called.
pub spec fn method_of(left: Span, right: Span, copied: Copied, page_size: PageSize) -> Method {
  is_whole = left_copied(left, copied, page_size) == left.size()
    or right_copied(right, copied, page_size) == right.size()
  if is_whole { :copy } else { :remap }
}

// Where a block starts once one side of a cut has come to meet the other.
pub spec fn start_after_cut(left: Span, right: Span, moves_left: Bool) -> Int {
  if moves_left { right.start - left.size() } else { left.start }
}

// Some way to join the two sides, with that one moving, has this method and effort. No way to move
// either would be better.
pub spec fn is_cheapest_cut(
  left: Span,
  right: Span,
  moved_left: Bool,
  method: Method,
  effort: Effort,
  page_size: PageSize,
  costs: Costs,
) -> Bool {
  opaque

  chosen = start_after_cut(left, right, moved_left)
  (any copied: Copied {
    can_join(left, right, chosen, copied, page_size)
      and effort == join_effort(left, right, chosen, copied, page_size)
      and method == method_of(left, right, copied, page_size)
  })
    and every moves_left: Bool {
      start = start_after_cut(left, right, moves_left)
      every copied: Copied {
        if can_join(left, right, start, copied, page_size) {
          other = join_effort(left, right, start, copied, page_size)
          is_preferred(effort, moved_left, other, moves_left, costs)
        }
      }
    }
}

// Sides that share a page can't line up, so the best that the moving one can do is to be copied.
pub proof fn a_short_cut_copies(
  left: Span,
  right: Span,
  moved_left: Bool,
  method: Method,
  effort: Effort,
  page_size: PageSize,
  costs: Costs,
) {
  spec start = start_after_cut(left, right, moved_left)
  spec whole = if moved_left { Copied.left } else { Copied.right }

  require not left.is_empty() and not right.is_empty() and left.end < right.start
  require page_at(left.end - 1, page_size) == page_at(right.start, page_size)
  require is_cheapest_cut(left, right, moved_left, method, effort, page_size, costs)

  claim method == :copy and effort == join_effort(left, right, start, whole, page_size)

  spans.nearby(left.end, right.start, page_size)
  stays_lined_up(left.start, start, left.size(), page_size)
  spec copying = join_effort(left, right, start, whole, page_size)

  // So every way copies the side that moves, and any other copies more.
  prove not lines_up(left.end, right.start, page_size)
  prove can_join(left, right, start, whole, page_size)
  prove is_no_worse(effort, copying, costs)
  less_is_no_worse(copying, join_effort(left, right, start, :both, page_size), costs)
}

pub proof fn less_is_no_worse(a: Effort, b: Effort, costs: Costs) {
  require a.bytes_copied <= b.bytes_copied and a.pages_mapped <= b.pages_mapped
  require a.pages_remapped <= b.pages_remapped
  claim is_no_worse(a, b, costs)
}

// Bytes that line up go on doing so further along, and are the same number of pages apart.
pub proof fn stays_lined_up(a: Int, b: Int, distance: Int, page_size: PageSize) {
  claim lines_up(a, b, page_size) == lines_up(a + distance, b + distance, page_size)
  claim if lines_up(a, b, page_size) {
    page_at(a + distance, page_size) - page_at(a, page_size)
      == page_at(b + distance, page_size) - page_at(b, page_size)
  }

  shift_by_pages(a, b - a, page_size)
  shift_by_pages(a + distance, b - a, page_size)
}

// A move costs the same wherever it leads, so only an address where a block stays put can be
// cheaper.
pub proof fn join_is_alike_anywhere(
  left: Span,
  right: Span,
  start: Int,
  other: Int,
  copied: Copied,
  page_size: PageSize,
  costs: Costs,
) {
  require lines_up(start, other, page_size) and can_join(left, right, other, copied, page_size)
  require (other != left.start or left.is_empty())
    and (other + left.size() != right.start or right.is_empty())
  claim can_join(left, right, start, copied, page_size)
  claim is_no_worse(
    join_effort(left, right, start, copied, page_size),
    join_effort(left, right, other, copied, page_size),
    costs,
  )

  stays_lined_up(start, other, left.size(), page_size)
  stays_lined_up(start, other, left.size() + right.size() - 1, page_size)
  stays_lined_up(start, other, left.size() - left_copied(left, copied, page_size) - 1, page_size)
  less_is_no_worse(
    join_effort(left, right, start, copied, page_size),
    join_effort(left, right, other, copied, page_size),
    costs,
  )
}
