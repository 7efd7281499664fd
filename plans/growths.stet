// The choice of how to grow a block.

part of plans

// Plans to put `block` at `front` bytes into `target`, which keeps its bytes' offsets in their
// pages.
pub fn for_growth(
  block: Span,
  front: Size,
  target: Span,
  page_size: PageSize,
  costs: Costs,
) -> Plan {
  require target.size() >= front + block.size()
  proved require lines_up(block.start, target.start + front, page_size)
  proved require block.end <= far and target.end <= 2 * far
  claim never panics
  claim result.target == target and result.takes(block, Span { ..block, start: block.end }, front)
  claim result.is_sound(page_size)
  claim result.effort(page_size)
    == growth_effort(block, front, target.start, target.size(), result.method() == :copy, page_size)
  claim every is_copied: Bool {
    other = growth_effort(block, front, target.start, target.size(), is_copied, page_size)
    is_no_worse(result.effort(page_size), other, costs)
  }

  claim if result.method() != :copy { result.bytes_copied() == 0 }

  keeping = growing(block, front, target, block.end)
  proof shift_by_pages(block.start, keeping.left.shift, page_size)
  prove keeping.effort(page_size)
    == growth_effort(block, front, target.start, target.size(), false, page_size)
  proof if keeping.left.shift == 0 {
    ways.less_is_no_worse(
      keeping.effort(page_size),
      growth_effort(block, front, target.start, target.size(), true, page_size),
      costs,
    )
  }

  // A copy would map at least as many pages, and do more besides.
  if keeping.left.shift == 0 { return keeping }
  copying = growing(block, front, target, block.start)
  if copying.rank(page_size, costs) < keeping.rank(page_size, costs) { copying } else { keeping }
}

fn growing(block: Span, front: Size, target: Span, kept_end: Int) -> Plan {
  shift = target.start + front - block.start
  Plan {
    target,
    left: keeping_before(block, kept_end, shift),
    right: keeping_from(Span { ..block, start: block.end }, block.end, shift),
  }
}

// The terms that the claims use.

// It grows `block` over the addresses `start..end`, and shifts all of that by whole pages.
pub spec fn Plan.grows(self, block: Span, start: Int, end: Int, page_size: PageSize) -> Bool {
  @takes(block, Span { ..block, start: block.end }, block.start - start)
    and @target.end == end + @left.shift
    and offset_at(@left.shift, page_size) == 0
    and @is_sound(page_size)
}
