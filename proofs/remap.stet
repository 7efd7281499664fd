part of remap

proof fn block_is_mapped(region: Region, block: Block) {
  spec span = region.span(block)
  claim region.memory.has_span(span) and span.end <= 2 * memory.max_addresses
  claim span.end_page(region.page_size()) <= region.memory.address_pages
  claim every address in span.start..span.end { region.memory.has_address(address) }

  span_is_near(region.memory, span)
}

proof fn span_is_near(space: Memory, span: Span) {
  require span.end_page(space.page_size) <= space.address_pages
  claim span.end <= 2 * memory.max_addresses

  spans.address_is_below(max(span.start, span.end - 1), space.address_pages, space.page_size)
}

spec fn is_plan_for(plan: Plan, blocks: IdMap<Span>, left: Block, right: Block?) -> Bool {
  blocks.get(left.id) == plan.left.source()
    and if right is some(joined) {
      joined != left and blocks.get(joined.id) == plan.right.source()
    } else {
      plan.right.source().is_empty()
    }
}

proof fn blocks_after_free(
  before: IdMap<Span>,
  after: IdMap<Span>,
  freed: Id<Span>,
  page_size: PageSize,
) {
  require blocks_are_apart(before, page_size) and before.has(freed) and not after.has(freed)
  require every id: Id<Span> { id == freed or after.get(id) == before.get(id) }
  claim blocks_are_apart(after, page_size)
  claim every page: Int {
    is_in_a_block(page, after, page_size)
      == (is_in_a_block(page, before, page_size) and not before.at(freed).touches(page, page_size))
  }
}

proof fn blocks_after_move(
  before: IdMap<Span>,
  after: IdMap<Span>,
  plan: Plan,
  left: Block,
  right: Block?,
  page_size: PageSize,
) {
  spec gone = right else left

  require blocks_are_apart(before, page_size) and is_plan_for(plan, before, left, right)
  require every page in plan.target.first_page(page_size)..plan.target.end_page(page_size) {
    not is_in_a_block(page, before, page_size) or moves.leaves(plan, page, page_size)
  }

  require every id: Id<Span> {
    after.get(id)
      == if id == left.id {
        some(plan.target)
      } else if id == gone.id {
        none
      } else {
        before.get(id)
      }
  }

  claim blocks_are_apart(after, page_size)
  claim every page: Int {
    is_in_a_block(page, after, page_size)
      == (plan.target.touches(page, page_size)
        or is_in_a_block(page, before, page_size) and not moves.leaves(plan, page, page_size))
  }

  prove every id: Id<Span> {
    if id != left.id and id != gone.id and before.get(id) is some(span) {
      are_apart(span, plan.left.source(), page_size)
        and are_apart(span, plan.right.source(), page_size)
        and are_apart(span, plan.target, page_size)
    }
  } by {
    spec span = before.at(id)
    spec page = max(span.first_page(page_size), plan.target.first_page(page_size))
    prove are_apart(span, plan.left.source(), page_size)
      and are_apart(span, plan.right.source(), page_size)
    prove if span.touches(page, page_size) { is_in_a_block(page, before, page_size) }
  }
}

proof fn span_is_spared(before: Memory, after: Memory, span: Span) {
  require after.page_size == before.page_size
  require every address in span.start..span.end {
    after.entry_for(address) == before.entry_for(address)
      and after.byte_at(address) == before.byte_at(address)
  }

  claim after.bytes_in(span) == before.bytes_in(span)
    and after.places_in(span) == before.places_in(span)
}

// A change that stays inside two blocks' pages leaves every other block alone.
proof fn others_are_spared(before: Region, after: Region, a: Block, b: Block) {
  spec page_size = before.memory.page_size

  require after.memory.page_size == page_size
  require every id: Id<Span> {
    id == a.id or id == b.id or after.blocks.get(id) == before.blocks.get(id)
  }

  require every address: Int {
    page = page_at(address, page_size)
    if before.memory.has_page(page)
        and not before.span(a).touches(page, page_size)
        and not before.span(b).touches(page, page_size) {
      after.memory.entry_for(address) == before.memory.entry_for(address)
        and after.memory.byte_at(address) == before.memory.byte_at(address)
    }
  }

  claim after.spares_others(before, a, b)

  prove every other: Block {
    if other != a and other != b {
      after.contents(other) == before.contents(other)
        and after.places(other) == before.places(other)
    }
  } by {
    spec span = before.span(other)
    block_is_mapped(before, other)
    prove are_apart(span, before.span(a), page_size) and are_apart(span, before.span(b), page_size)
    span_is_spared(before.memory, after.memory, span)
  }
}

proof fn write_stays_inside(before: Region, after: Region, block: Block, at: Int, bytes: [u8]) {
  spec start = before.span(block).start + at

  require before.has_part(block, at, bytes.size) and identical(after.blocks, before.blocks)
  require after.memory.page_size == before.memory.page_size
    and identical(after.memory.table, before.memory.table)
  require every address in start..start + bytes.size {
    after.memory.byte_at(address) == bytes[address - start]
  }

  require after.memory.keeps_data_except(before.memory, start, bytes.size)

  claim after.has_written(before, block, at, bytes)

  block_is_mapped(before, block)
  others_are_spared(before, after, block, block)
}

proof fn byte_is_in_its_entry(region: Region, block: Block, at: Int) {
  require region.has_part(block, at, 1)

  spec address = region.span(block).start + at
  claim region.memory.has_address(address)
    and region.page_holding(block, at) == region.memory.entry_for(address)

  block_is_mapped(region, block)
  spans.address_splits(
    region.memory.entry_for(address),
    offset_at(address, region.page_size()),
    region.page_size(),
  )
}
