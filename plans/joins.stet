// The choice of how to join two blocks.

part of plans

// Returns the cheapest way to have `left` and then `right` at one of the addresses in `starts`.
// It's inline, since each caller has a fixed number of those, and that makes small cuts faster.
pub inline fn for_join(
  left: Span,
  right: Span,
  starts: [Int],
  page_size: PageSize,
  costs: Costs,
) -> Plan {
  proved require not starts.is_empty()
  proved require left.end <= far
    and right.end <= far
    and every start in starts { 0 <= start <= far }
  claim never panics
  claim result.is_possible(page_size) and result.is_sparing(page_size)
  claim result.joins(left, right, page_size) and starts.has(result.target.start)
  claim every start in starts {
    every copied: Copied {
      is_no_worse_than_join(result, left, right, start, copied, page_size, costs)
    }
  }

  var best: Plan? = none
  for at, start in starts {
    invariant if best is some(chosen) {
      chosen.joins(left, right, page_size) and starts.has(chosen.target.start)
    }

    invariant every earlier in starts[..at] {
      every copied: Copied {
        is_no_worse_than_join(best, left, right, earlier, copied, page_size, costs)
      }
    }

    for tried, copied in Copied.all {
      invariant if best is some(chosen) {
        chosen.joins(left, right, page_size) and starts.has(chosen.target.start)
      }

      invariant every earlier in starts[..at] {
        every other: Copied {
          is_no_worse_than_join(best, left, right, earlier, other, page_size, costs)
        }
      }

      invariant every other in Copied.all[..tried] {
        is_no_worse_than_join(best, left, right, start, other, page_size, costs)
      }

      plan = joining(left, right, start, copied, page_size)
      if not plan.is_possible(page_size) { continue }
      if best is some(found) and found.rank(page_size, costs) <= plan.rank(page_size, costs) {
        continue
      }

      best = plan
    }
  }

  best else panic("a copy works at any address")
}

fn joining(left: Span, right: Span, start: Int, copied: Copied, page_size: PageSize) -> Plan {
  claim result.takes(left, right, 0)
  claim result.target.start == start and result.target.size() == left.size() + right.size()
  claim result.effort(page_size) == join_effort(left, right, start, copied, page_size)
  claim result.is_sound(page_size) == can_join(left, right, start, copied, page_size)
  claim result.is_possible(page_size) == result.is_sound(page_size)
  claim result.is_possible(page_size) == result.copies(left, right, copied, page_size)

  kept_end = match copied {
    :nothing | :right_edge | :right => left.end
    :left_edge => last_edge(left, page_size).start
    :left | :both => left.start
  }

  kept_start = match copied {
    :nothing | :left_edge | :left => right.start
    :right_edge => first_edge(right, page_size).end
    :right | :both => right.end
  }

  seam = start + left.size()
  proof {
    nearby(left.end, kept_end, page_size)
    nearby(right.start, kept_start, page_size)
    spans.offset_of_negation(right.start, page_size)
    shift_by_pages(left.start, start - left.start, page_size)
    shift_by_pages(right.start, seam - right.start, page_size)
  }

  prove left.end - kept_end == left_copied(left, copied, page_size)
  prove kept_start - right.start == right_copied(right, copied, page_size)
  Plan {
    target: Span { start, end: seam + right.size() },
    left: keeping_before(left, kept_end, start - left.start),
    right: keeping_from(right, kept_start, seam - right.start),
  }
}

// Plans to copy `left` and then `right` to `target`, at any offset in a page.
pub fn for_sliding_join(left: Span, right: Span, target: Span) -> Plan {
  seam = target.start + left.size()
  Plan {
    target,
    left: keeping_before(left, left.start, seam - left.end),
    right: keeping_from(right, right.end, seam - right.start),
  }
}

// The terms that the claims use.

pub spec fn Plan.joins(self, left: Span, right: Span, page_size: PageSize) -> Bool {
  @takes(left, right, 0)
    and @target.size() == left.size() + right.size()
    and @is_sound(page_size)
    and any copied: Copied {
      @effort(page_size) == join_effort(left, right, @target.start, copied, page_size)
        and @copies(left, right, copied, page_size)
    }
}

// That way to join would work, and the plan copies just what it does.
pub spec fn Plan.copies(
  self,
  left: Span,
  right: Span,
  copied: Copied,
  page_size: PageSize,
) -> Bool {
  opaque

  can_join(left, right, @target.start, copied, page_size)
    and @left.copied.size() == left_copied(left, copied, page_size)
    and @right.copied.size() == right_copied(right, copied, page_size)
}

// If that way to join would work, there's a plan and it's no worse.
pub spec fn is_no_worse_than_join(
  chosen: Plan?,
  left: Span,
  right: Span,
  start: Int,
  copied: Copied,
  page_size: PageSize,
  costs: Costs,
) -> Bool {
  if can_join(left, right, start, copied, page_size) {
    chosen is some(plan)
      and is_no_worse(
        plan.effort(page_size),
        join_effort(left, right, start, copied, page_size),
        costs,
      )
  }
}
