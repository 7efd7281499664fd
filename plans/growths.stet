// The choice of how to grow a block.

part of plans

// The block goes to addresses that are `shift` higher. It becomes `target`, which also has any
// bytes that are added. It's either copied whole, or keeps all of its pages.
pub data Growth { block: Span, target: Span, shift: Int, is_copied: Bool }

// One routine carries out every plan, and to that a growth is a join with nothing on its right.
pub fn Growth.plan(self) -> Plan {
  nothing = Span { ..@block, start: @block.end }
  Plan {
    target: @target,
    left: keeping_before(@block, if @is_copied { @block.start } else { @block.end }, @shift),
    right: Move { kept: nothing, copied: nothing, shift: @shift },
  }
}

// Plans to put `block` at `front` bytes into `target`, which keeps its bytes' offsets in their
// pages.
pub fn for_growth(
  block: Span,
  front: Size,
  target: Span,
  page_size: PageSize,
  costs: Costs,
) -> Growth {
  require target.size() >= front + block.size()
  proved require lines_up(block.start, target.start + front, page_size)
  proved require block.end <= far and target.end <= 2 * far
  claim never panics
  claim result.target == target and result.takes(block, front) and result.plan().is_sound(page_size)
  claim result.effort(page_size) == growth_effort(
    block,
    front,
    target.start,
    target.size(),
    result.plan().method() == :copy,
    page_size,
  )
  claim every is_copied: Bool {
    other = growth_effort(block, front, target.start, target.size(), is_copied, page_size)
    is_no_worse(result.effort(page_size), other, costs)
  }

  keeping = growing(block, front, target, is_copied: false)
  proof shift_by_pages(block.start, keeping.shift, page_size)
  prove keeping.effort(page_size)
    == growth_effort(block, front, target.start, target.size(), false, page_size)
  proof if keeping.shift == 0 {
    ways.less_is_no_worse(
      keeping.effort(page_size),
      growth_effort(block, front, target.start, target.size(), true, page_size),
      costs,
    )
  }

  // A copy would map at least as many pages, and do more besides.
  if keeping.shift == 0 { return keeping }
  copying = Growth { ..keeping, is_copied: true }
  is_cheaper = copying.plan().rank(page_size, costs) < keeping.plan().rank(page_size, costs)
  if is_cheaper { copying } else { keeping }
}

// The same, if `target` doesn't keep their offsets.
pub fn for_sliding_growth(block: Span, front: Size, target: Span) -> Growth {
  growing(block, front, target, is_copied: true)
}

fn growing(block: Span, front: Size, target: Span, is_copied: Bool) -> Growth {
  Growth { block, target, shift: target.start + front - block.start, is_copied }
}

// The terms that the claims use.

pub spec fn Growth.effort(self, page_size: PageSize) -> Effort { @plan().effort(page_size) }

// It takes every byte of `block` to its target, from `front` bytes in.
pub spec fn Growth.takes(self, block: Span, front: Int) -> Bool {
  @block == block
    and block.start + @shift == @target.start + front
    and 0 <= front
    and block.end + @shift <= @target.end
}

// It grows `block` over the addresses `start..end`, and shifts all of that by whole pages.
pub spec fn Growth.grows(self, block: Span, start: Int, end: Int, page_size: PageSize) -> Bool {
  @takes(block, block.start - start)
    and @target.end == end + @shift
    and offset_at(@shift, page_size) == 0
    and @plan().is_sound(page_size)
}
