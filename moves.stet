// Carries out a plan in the page table.

part proofs/moves

import ./memory { Memory, spare_pages }
import ./plans { Move, Plan, Work }
import ./spans { PageSize, Span, nearby, offset_at, page_at, shift_by_pages }
import ./ways { effort_of }

// The bytes that the plan adds get pages, but aren't filled in.
pub fn carry_out(edit memory: Memory, plan: Plan) -> Work {
  spec page_size = old memory.page_size
  spec left = plan.left.source()
  spec right = plan.right.source()

  proved require can_carry_out(memory, plan) and has_pages_for(memory, plan)
  claim never panics

  // So it never keeps a second copy on the heap.
  claim never allocates
  claim memory.parked.is_empty() and has_only_moved(old memory, memory, plan)
  claim memory.bytes_in(plan.target)[
    front_size(plan)..front_size(plan) + left.size() + right.size()
  ] == (old memory).bytes_in(left) + (old memory).bytes_in(right)
  claim result.bytes_copied == bytes_moved(
    (old memory).places_in(left) + (old memory).places_in(right),
    memory.places_in(plan.target),
    front_size(plan),
  )
  claim is_moved_run(
    (old memory).places_in(left) + (old memory).places_in(right),
    memory.places_in(plan.target),
    front_size(plan),
    plan.left.kept.size(),
    plan.left.kept.size() + plan.bytes_copied(),
  )
  claim effort_of(result) == plan.effort(page_size)
  claim memory.free.size == old memory.free.size - added_pages(plan, page_size)

  // The kept pages go first, since bytes may be copied into the one at the seam.
  var work = Work { bytes_copied: plan.bytes_copied(), pages_remapped: remap(edit memory, plan) }
  spec remapped = memory
  proof pages_of_plan(plan, page_size)
  proof shift_by_pages(plan.left.copied.start, plan.left.shift, page_size)
  proof shift_by_pages(plan.right.copied.start, plan.right.shift, page_size)
  proof spans.fewest_pages(plan.left.copied.start, plan.left.copied.size(), page_size)
  proof spans.fewest_pages(plan.target.start, plan.left.copied.size(), page_size)
  work.pages_mapped += memory.copy_parked(
    plan.left.copied,
    plan.left.copied.start + plan.left.shift,
  )
  spec left_copied = memory
  work.pages_mapped += memory.copy_parked(
    plan.right.copied,
    plan.right.copied.start + plan.right.shift,
  )
  spec copied = memory
  proof bytes_arrive(old memory, remapped, left_copied, copied, plan)

  front = Span { ..plan.target, end: plan.left.source().start + plan.left.shift }
  back = Span { ..plan.target, start: plan.right.source().end + plan.right.shift }
  proof ends_need_few_pages(plan, front, back, page_size)
  work.pages_mapped += memory.map_missing(front.pages(memory.page_size))
  work.pages_mapped += memory.map_missing(back.pages(memory.page_size))

  // Mapping the added ends disturbed nothing, and completed the target.
  prove every page: Int {
    if copied.has_page(page) { memory.entry_at(page) == copied.entry_at(page) }
  }

  prove every page: Int {
    memory.has_page(page)
      == (copied.has_page(page) or front.touches(page, page_size) or back.touches(page, page_size))
  }

  prove every page: Int {
    memory.has_page(page)
      == (plan.target.touches(page, page_size)
        or (old memory).has_page(page) and not leaves(plan, page, page_size))
  } by {
    target_is_covered(plan, page, page_size)
  }

  // So the pages that were taken from the pool, and the bytes that moved, are the plan's.
  proof pages_add_up(old memory, memory, plan, memory.table.size)
  proof all_pages_are_below(old memory, plan)
  prove memory.mapped_count() == (old memory).mapped_count() + added_pages(plan, page_size)
  prove memory.free.size == old memory.free.size - added_pages(plan, page_size)

  // Each block's bytes have arrived.
  prove has_moved(old memory, memory, plan.left) and has_moved(old memory, memory, plan.right)

  // So together they're in order.
  proof bytes_are_in_order(old memory, memory, plan)
  proof only_copied_bytes_move(old memory, memory, plan)
  work
}

// Gives the kept pages their new addresses, and parks those that are to be copied. Returns how many
// pages it remapped.
fn remap(edit memory: Memory, plan: Plan) -> Int {
  proved require can_carry_out(memory, plan)
  claim never panics
  claim result == plan.effort(memory.page_size).pages_remapped
  claim is_remapped(old memory, memory, plan)

  page_size = memory.page_size
  Plan { left, right, .. } = plan
  proof pages_of_plan(plan, page_size)

  // All that moves leaves the table before any of it returns. It's parked on a stack, so that's
  // done in the opposite order.
  memory.park(right.copied.pages(page_size))
  memory.park(left.copied.pages(page_size))
  prove awaits_copy(old memory, memory, plan)
  remap_kept(edit memory, plan)
}

// Both blocks' pages are parked before either's return, so that they can even swap places.
fn remap_kept(edit memory: Memory, plan: Plan) -> Int {
  spec size = old memory.page_size

  proved require is_well_formed(plan, size) and are_apart(plan.left.kept, plan.right.kept, size)
  proved require memory.has_span(plan.left.kept) and memory.has_span(plan.right.kept)
  proved require every page in plan.target.first_page(size)..plan.target.end_page(size) {
    page < memory.address_pages
      and (not memory.has_page(page)
        or plan.left.kept.touches(page, size)
        or plan.right.kept.touches(page, size))
  }

  claim never panics
  claim result == plan.effort(size).pages_remapped and memory.parked == old memory.parked
  claim every page: Int {
    memory.entry_at(page)
      == if lands_on(plan.left, page, size) {
        (old memory).entry_at(page - page_at(plan.left.shift, size))
      } else if lands_on(plan.right, page, size) {
        (old memory).entry_at(page - page_at(plan.right.shift, size))
      } else if plan.left.kept.touches(page, size) or plan.right.kept.touches(page, size) {
        0
      } else {
        (old memory).entry_at(page)
      }
  }

  page_size = memory.page_size
  Plan { left, right, .. } = plan
  proof pages_of_plan(plan, page_size)
  if right.is_remap() { memory.park(right.kept.pages(page_size)) }
  if left.is_remap() { memory.park(left.kept.pages(page_size)) }
  var remapped = 0
  if left.is_remap() {
    memory.unpark(left.landing(page_size))
    remapped += left.landing(page_size).count()
  }

  if right.is_remap() {
    memory.unpark(right.landing(page_size))
    remapped += right.landing(page_size).count()
  }

  remapped
}

// The terms that the claims use.

pub spec fn is_well_formed(plan: Plan, page_size: PageSize) -> Bool {
  plan.takes(plan.left.source(), plan.right.source(), front_size(plan)) and plan.is_sound(page_size)
}

pub spec fn are_apart(a: Span, b: Span, page_size: PageSize) -> Bool {
  a.is_empty()
    or b.is_empty()
    or a.end_page(page_size) <= b.first_page(page_size)
    or b.end_page(page_size) <= a.first_page(page_size)
}

// Whether either of the plan's blocks starts out in this virtual page.
pub spec fn leaves(plan: Plan, page: Int, page_size: PageSize) -> Bool {
  plan.left.source().touches(page, page_size) or plan.right.source().touches(page, page_size)
}

// The blocks are mapped, and no other is in the target's way.
pub spec fn can_carry_out(memory: Memory, plan: Plan) -> Bool {
  page_size = memory.page_size
  memory.parked.is_empty()
    and is_well_formed(plan, page_size)
    and are_apart(plan.left.source(), plan.right.source(), page_size)
    and memory.has_span(plan.left.source())
    and memory.has_span(plan.right.source())
    and plan.target.end_page(page_size) <= memory.address_pages
    and every page in plan.target.first_page(page_size)..plan.target.end_page(page_size) {
      not memory.has_page(page) or leaves(plan, page, page_size)
    }
}

// There are pages for what the plan adds, besides the spare ones. Those are enough to copy one
// block anywhere, and two if one keeps its offsets or they go to the top of a page.
pub spec fn has_pages_for(memory: Memory, plan: Plan) -> Bool {
  page_size = memory.page_size
  is_join = plan.target.size() == plan.left.source().size() + plan.right.source().size()
  memory.free.size >= spare_pages + max(0, added_pages(plan, page_size))
    and (plan.right.source().is_empty()
      or is_join
        and (offset_at(plan.left.shift, page_size) == 0
          or offset_at(plan.right.shift, page_size) == 0
          or offset_at(plan.target.start, page_size) == 0))
}

pub spec fn added_pages(plan: Plan, page_size: PageSize) -> Int {
  plan.target.page_total(page_size)
    - plan.left.source().page_total(page_size)
    - plan.right.source().page_total(page_size)
}

// The target's pages are mapped in place of the blocks' old ones, and all else is as it was.
pub spec fn has_only_moved(before: Memory, after: Memory, plan: Plan) -> Bool {
  page_size = before.page_size
  spares_others(before, after, plan) and every page: Int {
    after.has_page(page)
      == (plan.target.touches(page, page_size)
        or before.has_page(page) and not leaves(plan, page, page_size))
  }
}

pub spec fn spares_others(before: Memory, after: Memory, plan: Plan) -> Bool {
  every address: Int {
    if before.has_address(address)
        and not leaves(plan, page_at(address, before.page_size), before.page_size) {
      after.entry_for(address) == before.entry_for(address)
        and after.byte_at(address) == before.byte_at(address)
    }
  }
}

// How many bytes the plan adds in front of its blocks.
pub spec fn front_size(plan: Plan) -> Int {
  plan.left.source().start + plan.left.shift - plan.target.start
}

// How many of the bytes that were at the places `before` are now somewhere else in the region.
// Their new places are those in `after`, from `front` on.
pub spec fn bytes_moved(before: [Int], after: [Int], front: Int) -> Int {
  opaque

  range_list(0, before.size).count(i => after.get(front + i) != before.get(i))
}

// Those bytes are just the ones from `low` up to `high`.
pub spec fn is_moved_run(before: [Int], after: [Int], front: Int, low: Int, high: Int) -> Bool {
  opaque

  0 <= low <= high <= before.size
    and 0 <= front
    and front + before.size <= after.size
    and every i in 0..before.size { (after[front + i] != before[i]) == (low <= i < high) }
}
