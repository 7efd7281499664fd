part of moves

// Each byte is at its new address. The kept ones are in the same physical pages, and no other is.
spec fn has_moved(before: Memory, after: Memory, move: Move) -> Bool {
  has_arrived(before, after, move.kept, move.shift, true)
    and has_arrived(before, after, move.copied, move.shift, false)
}

spec fn has_arrived(before: Memory, after: Memory, span: Span, shift: Int, is_kept: Bool) -> Bool {
  every address in span.start + shift..span.end + shift {
    after.has_address(address)
      and after.byte_at(address) == before.byte_at(address - shift)
      and (after.entry_for(address) == before.entry_for(address - shift)) == is_kept
  }
}

// Whether one of the move's kept pages ends up as this virtual page.
spec fn lands_on(move: Move, page: Int, page_size: PageSize) -> Bool {
  move.kept.touches(page - page_at(move.shift, page_size), page_size)
}

// The pages that are to be copied are all that's parked, the left block's on top.
spec fn awaits_copy(before: Memory, after: Memory, plan: Plan) -> Bool {
  page_size = before.page_size
  left = plan.left.copied
  right = plan.right.copied
  after.parked.size == left.page_total(page_size) + right.page_total(page_size)
    and every depth in 0..after.parked.size {
      after.parked[depth] == before.entry_at(
        if depth < left.page_total(page_size) {
          left.first_page(page_size) + depth
        } else {
          right.first_page(page_size) + depth - left.page_total(page_size)
        }
      )
    }
}

spec fn is_remapped(before: Memory, after: Memory, plan: Plan) -> Bool {
  page_size = before.page_size
  awaits_copy(before, after, plan) and every page: Int {
    after.entry_at(page)
      == if lands_on(plan.left, page, page_size) {
        before.entry_at(page - page_at(plan.left.shift, page_size))
      } else if lands_on(plan.right, page, page_size) {
        before.entry_at(page - page_at(plan.right.shift, page_size))
      } else if leaves(plan, page, page_size) {
        0
      } else {
        before.entry_at(page)
      }
  }
}

// The move's pages are its kept ones and its copied ones, and they all end up inside `target`.
spec fn splits_by_pages(move: Move, target: Span, page_size: PageSize) -> Bool {
  Move { kept, copied, shift } = move
  pages = page_at(shift, page_size)
  kept.page_total(page_size) + copied.page_total(page_size) == move.source().page_total(page_size)
    and are_apart(kept, copied, page_size)
    and is_inside(kept, 0, move.source(), page_size)
    and is_inside(copied, 0, move.source(), page_size)
    and is_inside(kept, pages, target, page_size)
    and (kept.is_empty()
      or (shift == 0) == (pages == 0)
        and page_at(kept.start + shift, page_size) == kept.first_page(page_size) + pages
        and page_at(kept.end + shift - 1, page_size) + 1 == kept.end_page(page_size) + pages)
}

spec fn is_inside(inner: Span, pages: Int, outer: Span, page_size: PageSize) -> Bool {
  inner.is_empty()
    or outer.first_page(page_size) <= inner.first_page(page_size) + pages
      and inner.end_page(page_size) + pages <= outer.end_page(page_size)
}

proof fn pages_of_move(move: Move, target: Span, page_size: PageSize) {
  require move.is_sound(page_size)
    and (move.kept.end == move.copied.start or move.copied.end == move.kept.start)
  require target.start <= move.source().start + move.shift
    and move.source().end + move.shift <= target.end
  claim splits_by_pages(move, target, page_size)

  spec boundary = max(move.kept.start, move.copied.start)
  nearby(boundary - 1, boundary, page_size)
  shift_by_pages(move.kept.start, move.shift, page_size)
  shift_by_pages(move.kept.end - 1, move.shift, page_size)
}

proof fn pages_of_plan(plan: Plan, page_size: PageSize) {
  require is_well_formed(plan, page_size)
  claim splits_by_pages(plan.left, plan.target, page_size)
    and splits_by_pages(plan.right, plan.target, page_size)
  claim plan.left.kept.is_empty()
    or plan.right.kept.is_empty()
    or plan.left.kept.end_page(page_size) + page_at(plan.left.shift, page_size)
      <= plan.right.kept.first_page(page_size) + page_at(plan.right.shift, page_size)

  pages_of_move(plan.left, plan.target, page_size)
}

spec fn spans_page(start: Int, end: Int, page: Int, page_size: PageSize) -> Bool {
  start < end and page_at(start, page_size) <= page <= page_at(end - 1, page_size)
}

spec fn reaches(span: Span, shift: Int, page: Int, page_size: PageSize) -> Bool {
  spans_page(span.start + shift, span.end + shift, page, page_size)
}

// The pages that hold the blocks' bytes once they've been remapped and copied.
spec fn is_filled(plan: Plan, page: Int, page_size: PageSize) -> Bool {
  spans_page(
    plan.left.source().start + plan.left.shift,
    plan.right.source().end + plan.right.shift,
    page,
    page_size,
  )
}

proof fn spans_add_up(start: Int, middle: Int, end: Int, page: Int, page_size: PageSize) {
  require start <= middle <= end
  claim spans_page(start, end, page, page_size)
    == (spans_page(start, middle, page, page_size) or spans_page(middle, end, page, page_size))

  nearby(middle - 1, middle, page_size)
}

proof fn target_is_covered(plan: Plan, page: Int, page_size: PageSize) {
  require is_well_formed(plan, page_size)

  spec start = plan.left.source().start + plan.left.shift
  spec end = plan.right.source().end + plan.right.shift
  claim plan.target.touches(page, page_size)
    == (spans_page(plan.target.start, start, page, page_size)
      or is_filled(plan, page, page_size)
      or spans_page(end, plan.target.end, page, page_size))

  spans_add_up(plan.target.start, end, plan.target.end, page, page_size)
}

// Each added end shares at most one page with what's next to it.
proof fn ends_need_few_pages(plan: Plan, front: Span, back: Span, page_size: PageSize) {
  spec block = plan.left.source()

  require is_well_formed(plan, page_size)
  require front.start == plan.target.start and front.end == block.start + plan.left.shift
  require back.end == plan.target.end and back.start == plan.right.source().end + plan.right.shift

  claim if offset_at(plan.left.shift, page_size) == 0 and plan.right.source().is_empty() {
    front.page_total(page_size) + back.page_total(page_size) <= added_pages(plan, page_size) + 2
  }

  claim if plan.right.source().is_empty() {
    front.page_total(page_size)
        + spans.pages_needed(front.end, block.size(), page_size)
        + back.page_total(page_size)
      <= plan.target.page_total(page_size) + 2
  }

  shift_by_pages(block.start, plan.left.shift, page_size)
  shift_by_pages(block.end - 1, plan.left.shift, page_size)
}

proof fn moves_fill(plan: Plan, page: Int, page_size: PageSize) {
  require is_well_formed(plan, page_size)

  spec left = plan.left
  spec right = plan.right
  claim is_filled(plan, page, page_size)
    == (lands_on(left, page, page_size)
      or lands_on(right, page, page_size)
      or reaches(left.copied, left.shift, page, page_size)
      or reaches(right.copied, right.shift, page, page_size))

  pages_of_plan(plan, page_size)
  spec seam = left.copied.end + left.shift
  spans_add_up(left.kept.start + left.shift, left.kept.end + left.shift, seam, page, page_size)
  spans_add_up(seam, right.kept.start + right.shift, right.kept.end + right.shift, page, page_size)
}

// What Memory.copy_parked claims.
spec fn is_copied(before: Memory, after: Memory, move: Move) -> Bool {
  to = move.copied.start + move.shift
  count = move.copied.page_total(before.page_size)
  after.page_size == before.page_size
    and 0 <= count <= before.parked.size
    and after.parked == before.parked[count..]
    and after.has_mapped(before, to, move.copied.size())
    and after.has_copied(before, move.copied.start, to, move.copied.size())
    and after.keeps_data_except(before, to, move.copied.size())
}

proof fn kept_bytes_arrive(first: Memory, remapped: Memory, move: Move) {
  spec page_size = first.page_size

  require remapped.page_size == page_size and identical(remapped.data, first.data)
  require move.is_sound(page_size) and first.has_span(move.kept)
  require 0 <= move.kept.start + move.shift and move.kept.end + move.shift <= Int.max_value()
  require every page: Int {
    if lands_on(move, page, page_size) {
      remapped.entry_at(page) == first.entry_at(page - page_at(move.shift, page_size))
    }
  }

  claim has_arrived(first, remapped, move.kept, move.shift, true)

  prove every address in move.kept.start + move.shift..move.kept.end + move.shift {
    remapped.has_address(address)
      and remapped.entry_for(address) == first.entry_for(address - move.shift)
      and offset_at(address, page_size) == offset_at(address - move.shift, page_size)
  } by {
    shift_by_pages(address - move.shift, move.shift, page_size)
  }
}

// A copy to other addresses doesn't disturb bytes that have arrived.
proof fn arrived_bytes_stay(
  first: Memory,
  before: Memory,
  after: Memory,
  move: Move,
  span: Span,
  shift: Int,
  is_kept: Bool,
) {
  require is_copied(before, after, move) and has_arrived(first, before, span, shift, is_kept)
  require 0 <= span.start + shift and span.end + shift <= Int.max_value()
  require span.end + shift <= move.copied.start + move.shift
    or move.copied.end + move.shift <= span.start + shift
  claim has_arrived(first, after, span, shift, is_kept)
}

proof fn copied_bytes_arrive(first: Memory, before: Memory, after: Memory, move: Move) {
  spec page_size = first.page_size

  require before.page_size == page_size and is_copied(before, after, move)
  require 0 <= move.copied.start + move.shift and move.copied.end + move.shift <= Int.max_value()
  require every depth in 0..move.copied.page_total(page_size) {
    before.parked[depth] == first.entry_at(move.copied.first_page(page_size) + depth)
  }

  require every entry in before.parked {
    every offset in 0..page_size {
      before.byte_in(entry, offset) == first.byte_in(entry, offset)
    }
  }

  claim has_arrived(first, after, move.copied, move.shift, false)

  prove every address in move.copied.start + move.shift..move.copied.end + move.shift {
    after.has_address(address)
      and after.byte_at(address) == first.byte_at(address - move.shift)
      and after.entry_for(address) != first.entry_for(address - move.shift)
  } by {
    spec depth = page_at(address - move.shift, page_size) - move.copied.first_page(page_size)
    prove before.parked[depth] == first.entry_for(address - move.shift)
  }
}

proof fn bytes_arrive(first: Memory, remapped: Memory, middle: Memory, last: Memory, plan: Plan) {
  spec page_size = first.page_size

  require can_carry_out(first, plan)
  require remapped.page_size == page_size and identical(remapped.data, first.data)
  require is_remapped(first, remapped, plan)
  require is_copied(remapped, middle, plan.left) and is_copied(middle, last, plan.right)

  claim has_moved(first, last, plan.left) and has_moved(first, last, plan.right)
  claim spares_others(first, last, plan)
  claim every page: Int {
    last.has_page(page)
      == (is_filled(plan, page, page_size)
        or first.has_page(page) and not leaves(plan, page, page_size))
  }

  spec left = plan.left
  spec right = plan.right
  pages_of_plan(plan, page_size)
  kept_bytes_arrive(first, remapped, left)
  kept_bytes_arrive(first, remapped, right)
  copied_bytes_arrive(first, remapped, middle, left)
  copied_bytes_arrive(first, middle, last, right)
  arrived_bytes_stay(first, remapped, middle, left, right.kept, right.shift, true)
  arrived_bytes_stay(first, middle, last, right, left.kept, left.shift, true)
  prove every address: Int {
    if first.has_address(address) and not leaves(plan, page_at(address, page_size), page_size) {
      last.entry_for(address) == first.entry_for(address)
        and last.byte_at(address) == first.byte_at(address)
    }
  } by {
    prove not plan.target.touches(page_at(address, page_size), page_size)
    prove not plan.target.start <= address < plan.target.end
    prove remapped.entry_for(address) == first.entry_for(address)
    prove middle.entry_for(address) == first.entry_for(address)
      and middle.byte_at(address) == first.byte_at(address)
  }

  prove every page: Int {
    last.has_page(page)
      == (is_filled(plan, page, page_size)
        or first.has_page(page) and not leaves(plan, page, page_size))
  } by {
    moves_fill(plan, page, page_size)
    prove remapped.has_page(page)
      == (lands_on(left, page, page_size)
        or lands_on(right, page, page_size)
        or first.has_page(page) and not leaves(plan, page, page_size))
    prove middle.has_page(page)
      == (remapped.has_page(page) or reaches(left.copied, left.shift, page, page_size))
    prove last.has_page(page)
      == (middle.has_page(page) or reaches(right.copied, right.shift, page, page_size))
  }
}

// How many of the span's pages are below `end`.
spec fn pages_below(span: Span, end: Int, page_size: PageSize) -> Int {
  max(0, min(end, span.end_page(page_size)) - span.first_page(page_size))
}

proof fn pages_add_up(before: Memory, after: Memory, plan: Plan, end: Int) {
  spec page_size = before.page_size

  require can_carry_out(before, plan) and has_only_moved(before, after, plan)
  require 0 <= end <= before.table.size and after.table.size == before.table.size
  decreases end

  claim before.table[..end].count_of(0) - after.table[..end].count_of(0)
    == pages_below(plan.target, end, page_size)
      - pages_below(plan.left.source(), end, page_size)
      - pages_below(plan.right.source(), end, page_size)

  if end == 0 { return }
  pages_add_up(before, after, plan, end - 1)
  count_of_last(before.table[..end], 0)
}

proof fn all_pages_are_below(memory: Memory, plan: Plan) {
  spec page_size = memory.page_size

  require can_carry_out(memory, plan)

  claim every span in [plan.target, plan.left.source(), plan.right.source()] {
    pages_below(span, memory.table.size, page_size) == span.page_total(page_size)
  }

  prove plan.left.source().is_empty() or memory.has_page(plan.left.source().end_page(page_size) - 1)
  prove plan.right.source().is_empty()
    or memory.has_page(plan.right.source().end_page(page_size) - 1)
}

proof fn bytes_are_in_order(before: Memory, after: Memory, plan: Plan) {
  spec left = plan.left.source()
  spec right = plan.right.source()
  spec front = front_size(plan)

  require plan.takes(left, right, front)
  require has_moved(before, after, plan.left) and has_moved(before, after, plan.right)

  claim after.bytes_in(plan.target)[front..front + left.size() + right.size()]
    == before.bytes_in(left) + before.bytes_in(right)
}

proof fn only_kept_bytes_stay(before: Memory, after: Memory, move: Move, address: Int) {
  spec page_size = before.page_size

  require after.page_size == page_size
    and move.is_sound(page_size)
    and has_moved(before, after, move)

  spec is_kept = move.kept.start <= address < move.kept.end

  require is_kept or move.copied.start <= address < move.copied.end

  claim (after.place_of(address + move.shift) == before.place_of(address)) == is_kept

  shift_by_pages(address, move.shift, page_size)
  scaling_keeps_order(after.entry_for(address + move.shift), before.entry_for(address), page_size)
}

// The copied bytes are the left block's last and the right block's first.
proof fn only_copied_bytes_move(before: Memory, after: Memory, plan: Plan) {
  spec left = plan.left.source()
  spec right = plan.right.source()
  spec was = before.places_in(left) + before.places_in(right)
  spec now = after.places_in(plan.target)
  spec front = front_size(plan)

  require after.page_size == before.page_size and is_well_formed(plan, before.page_size)
  require has_moved(before, after, plan.left) and has_moved(before, after, plan.right)

  claim bytes_moved(was, now, front) == plan.left.copied.size() + plan.right.copied.size()
  claim is_moved_run(was, now, front, plan.left.kept.size(), left.size() + plan.right.copied.size())

  spec low = plan.left.kept.size()
  spec high = left.size() + plan.right.copied.size()
  prove every i in 0..left.size() { (now[front + i] != was[i]) == (low <= i) } by {
    only_kept_bytes_stay(before, after, plan.left, left.start + i)
  }

  prove every i in left.size()..was.size { (now[front + i] != was[i]) == (i < high) } by {
    only_kept_bytes_stay(before, after, plan.right, right.start + i - left.size())
  }

  a_run_has_moved(was, now, front, low, high, was.size)
}

pub proof fn run_is_counted(was: [Int], now: [Int], front: Int, low: Int, high: Int) {
  require is_moved_run(was, now, front, low, high)
  claim bytes_moved(was, now, front) == high - low

  a_run_has_moved(was, now, front, low, high, was.size)
}

proof fn a_run_has_moved(was: [Int], now: [Int], front: Int, low: Int, high: Int, end: Int) {
  require 0 <= low <= high and 0 <= end <= was.size and 0 <= front and front + was.size <= now.size
  require every i in 0..was.size { (now[front + i] != was[i]) == (low <= i < high) }
  decreases end
  claim range_list(0, end).count(i => now.get(front + i) != was.get(i))
    == max(0, min(end, high) - low)

  if end > 0 { a_run_has_moved(was, now, front, low, high, end - 1) }
}
