// The choice of how to split a block in mid-page.

part of plans

// A split in mid-page. The block is first divided at one end of the seam page, so that one part has
// all of that page, along with the other's edge. Each part then has a growth: one of them moves,
// and the one that lacks its edge gets a new page for it. Last, the edge is copied there.
pub data Split { seam: Int, left: Growth, right: Growth }

// The address where the block is first divided.
pub fn Split.boundary(self) -> Int { @left.block.end }

pub fn Split.edge(self) -> Span {
  Span { start: min(@seam, @boundary()), end: max(@seam, @boundary()) }
}

pub fn Split.copies_left_edge(self) -> Bool { @boundary() < @seam }

pub fn Split.method(self) -> Method {
  lacks_edge = if @copies_left_edge() { @left } else { @right }
  if lacks_edge.is_copied or lacks_edge.block.is_empty() { :copy } else { :remap }
}

pub fn Split.moves_left(self) -> Bool { @left.shift != 0 }

fn Split.work(self, page_size: PageSize) -> Work {
  proved require @is_near()
  claim never panics
  claim effort_of(result) == @effort(page_size)

  var work = Work { bytes_copied: @edge().size() }
  work.add(@left.plan().work(page_size))
  work.add(@right.plan().work(page_size))
  work
}

fn Split.is_cheaper_than(self, other: Split, page_size: PageSize, costs: Costs) -> Bool {
  proved require @is_near() and other.is_near()
  claim never panics
  claim result == not is_no_worse(other.effort(page_size), @effort(page_size), costs)

  rank_of(@work(page_size), costs) < rank_of(other.work(page_size), costs)
}

// Returns the cheapest way to split a block into `left` and `right`. Each part is given the address
// that it could go to, if there is one. In a tie, it's the left part that stays.
pub fn for_split(
  left: Span,
  right: Span,
  left_to: Int?,
  right_to: Int?,
  page_size: PageSize,
  costs: Costs,
) -> Split? {
  proved require share_a_page(left, right, page_size)
  proved require if left_to is some(to) { is_elsewhere(left, to, page_size) }
  proved require if right_to is some(to) { is_elsewhere(right, to, page_size) }
  claim never panics
  claim (result is none) == (left_to is none and right_to is none)
  claim if result is some(chosen) { chosen.splits(left, right, page_size) }
  claim if result is some(chosen) {
    if chosen.moves_left() {
      left_to is some(to) and to == left.start + chosen.left.shift
    } else {
      right_to is some(to) and to == right.start + chosen.right.shift
    }
  }

  claim if result is some(chosen) and left_to is not none {
    chosen.is_no_worse_than_any(left, right, true, page_size, costs)
  }

  claim if result is some(chosen) and right_to is not none {
    chosen.is_no_worse_than_any(left, right, false, page_size, costs)
  }

  var best: Split? = none
  if right_to is some(to) {
    best = cheapest_split(left, right, 0, to - right.start, page_size, costs)
  }

  to = left_to else return best
  other = cheapest_split(left, right, to - left.start, 0, page_size, costs)
  if best is some(found) and not other.is_cheaper_than(found, page_size, costs) {
    best
  } else {
    other
  }
}

// The part that's shifted is copied whole, or else it's remapped and either edge is copied.
fn cheapest_split(
  left: Span,
  right: Span,
  left_shift: Int,
  right_shift: Int,
  page_size: PageSize,
  costs: Costs,
) -> Split {
  proved require share_a_page(left, right, page_size)
  proved require shifts_one(left, right, left_shift, right_shift, page_size)
  claim never panics
  claim result.splits(left, right, page_size) and result.is_near()
  claim result.left.shift == left_shift and result.right.shift == right_shift
  claim result.is_no_worse_than_any(left, right, left_shift != 0, page_size, costs)

  whole: Copied = if left_shift == 0 { :right } else { :left }
  copying = splitting(left, right, left_shift, right_shift, whole, page_size)
  by_left = splitting(left, right, left_shift, right_shift, :left_edge, page_size)
  by_right = splitting(left, right, left_shift, right_shift, :right_edge, page_size)
  remapping = if by_right.is_cheaper_than(by_left, page_size, costs) { by_right } else { by_left }
  if remapping.is_cheaper_than(copying, page_size, costs) { remapping } else { copying }
}

fn splitting(
  left: Span,
  right: Span,
  left_shift: Int,
  right_shift: Int,
  copied: Copied,
  page_size: PageSize,
) -> Split {
  proved require share_a_page(left, right, page_size) and can_split(left_shift != 0, copied)
  proved require shifts_one(left, right, left_shift, right_shift, page_size)
  claim never panics
  claim result.is_near() and result.is_sound(left, right, page_size)
  claim result.left.shift == left_shift and result.right.shift == right_shift
  claim result.effort(page_size) == split_effort(left, right, left_shift != 0, copied, page_size)
  claim result.method() == method_of(left, right, copied, page_size)
  claim result.method() == :copy or result.effort(page_size).bytes_copied < page_size

  is_left = copied is :left_edge | :left
  edge = if is_left { last_edge(left, page_size) } else { first_edge(right, page_size) }
  boundary = if is_left { edge.start } else { edge.end }
  proof {
    spans.offset_of_negation(right.start, page_size)
    nearby(right.start, right.start - 1, page_size)
    nearby(right.start, edge.start, page_size)
    nearby(right.start, edge.end - 1, page_size)
    nearby(right.start, boundary, page_size)
    spans.address_splits(0, 0, page_size)
    shift_by_pages(left.start, left_shift, page_size)
    shift_by_pages(edge.end - 1, left_shift, page_size)
    shift_by_pages(edge.start, right_shift, page_size)
    shift_by_pages(right.end - 1, right_shift, page_size)
  }

  Split {
    seam: right.start,
    left: growing(
      Span { ..left, end: boundary },
      0,
      Span { ..left, end: edge.end }.shifted(left_shift),
      is_copied: copied == :left,
    ),
    right: growing(
      Span { ..right, start: boundary },
      boundary - edge.start,
      Span { ..right, start: edge.start }.shifted(right_shift),
      is_copied: copied == :right,
    ),
  }
}

// The terms that the claims use.

// Neither part is empty, and they meet in mid-page.
pub spec fn share_a_page(left: Span, right: Span, page_size: PageSize) -> Bool {
  left.start < left.end
    and left.end == right.start
    and right.start < right.end <= far
    and offset_at(right.start, page_size) != 0
}

pub spec fn is_elsewhere(part: Span, to: Int, page_size: PageSize) -> Bool {
  0 <= to <= far and to != part.start and offset_at(to - part.start, page_size) == 0
}

spec fn shifts_one(
  left: Span,
  right: Span,
  left_shift: Int,
  right_shift: Int,
  page_size: PageSize,
) -> Bool {
  right_shift == 0 and is_elsewhere(left, left.start + left_shift, page_size)
    or left_shift == 0 and is_elsewhere(right, right.start + right_shift, page_size)
}

pub spec fn Split.effort(self, page_size: PageSize) -> Effort {
  left = @left.effort(page_size)
  right = @right.effort(page_size)
  Effort {
    bytes_copied: (@seam - @boundary()).abs() + left.bytes_copied + right.bytes_copied,
    pages_mapped: left.pages_mapped + right.pages_mapped,
    pages_remapped: left.pages_remapped + right.pages_remapped,
  }
}

// Its numbers are small enough to add up.
spec fn Split.is_near(self) -> Bool { 0 <= @seam <= far and @left.is_near() and @right.is_near() }

spec fn Growth.is_near(self) -> Bool { @target.end <= 2 * far and @block.end <= far }

// It's one of the ways to split, and can be carried out if the part that moves has room.
pub spec fn Split.splits(self, left: Span, right: Span, page_size: PageSize) -> Bool {
  @is_sound(left, right, page_size)
    and ways.is_split(left, right, @moves_left(), @method(), @effort(page_size), page_size)
    and (@method() == :copy or @effort(page_size).bytes_copied < page_size)
}

pub spec fn Split.is_sound(self, left: Span, right: Span, page_size: PageSize) -> Bool {
  opaque

  boundary = @boundary()
  if @seam != right.start or boundary == @seam or not left.start <= boundary <= right.end {
    return false
  }

  edge = @edge()
  (boundary == left.start or boundary == right.end or offset_at(boundary, page_size) == 0)
    and page_at(edge.start, page_size) == page_at(@seam, page_size)
    and page_at(edge.end - 1, page_size) == page_at(@seam, page_size)
    and @left.grows(Span { ..left, end: boundary }, left.start, edge.end, page_size)
    and @right.grows(Span { ..right, start: boundary }, edge.start, right.end, page_size)
    and (@left.shift == 0) != (@right.shift == 0)
    and (not @left.is_copied or boundary < @seam)
    and (not @right.is_copied or boundary > @seam)
}

// No way to split with that part moving is better.
pub spec fn Split.is_no_worse_than_any(
  self,
  left: Span,
  right: Span,
  moves_left: Bool,
  page_size: PageSize,
  costs: Costs,
) -> Bool {
  every copied: Copied {
    if can_split(moves_left, copied) {
      other = split_effort(left, right, moves_left, copied, page_size)
      is_preferred(@effort(page_size), @moves_left(), other, moves_left, costs)
    }
  }
}
