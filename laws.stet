// What's true of every region, whichever calls led to it. These follow from the claims on the
// types.

part of remap

// The claims' `contents` and `places` are what a caller sees through the page table.
pub proof fn addresses_lead_to_contents(region: Region, block: Block, at: Int) {
  require region.has_part(block, at, 1)

  spec place = region.places(block)[at]
  claim region.address(block) is some(start) and region.translate(start + at) == place
  claim region.bytes().get(place) == region.contents(block)[at]

  block_is_mapped(region, block)
}

// The physical page that holds a block's byte.
pub spec fn Region.page_holding(self, block: Block, at: Int) -> Int {
  require @has_part(block, at, 1)

  page_at(@places(block)[at], @page_size())
}

pub proof fn no_page_is_in_two_blocks(region: Region, a: Block, in_a: Int, b: Block, in_b: Int) {
  require a != b and region.has_part(a, in_a, 1) and region.has_part(b, in_b, 1)
  claim region.page_holding(a, in_a) != region.page_holding(b, in_b)

  byte_is_in_its_entry(region, a, in_a)
  byte_is_in_its_entry(region, b, in_b)
  prove are_apart(region.span(a), region.span(b), region.page_size())
  memory.pages_are_distinct(region.memory, page_at(region.span(a).start + in_a, region.page_size()))
}

// So a block is never on the page table or the pool, or on a page that's about to be handed out.
pub proof fn blocks_are_on_data_pages(region: Region, block: Block, at: Int) {
  require region.has_part(block, at, 1)

  spec page = region.page_holding(block, at)
  claim region.memory.data_pages.has(page) and every free in region.memory.free { free != page }

  byte_is_in_its_entry(region, block, at)
  memory.pages_are_distinct(
    region.memory,
    page_at(region.span(block).start + at, region.page_size()),
  )
}

pub proof fn no_page_is_lost(region: Region, page: u32) {
  require region.memory.data_pages.has(page)
  claim region.memory.free.has(page) or any block: Block {
    any at: Int {
      region.has_part(block, at, 1) and region.page_holding(block, at) == page
    }
  }

  memory.page_is_somewhere(region.memory, page)
  if region.memory.table.find(page) is some(mapped_at) {
    prove region.memory.has_page(mapped_at)
    prove every id: Id<Span> {
      if region.blocks.get(id) is some(span) and span.touches(mapped_at, region.page_size()) {
        at = span.address_in(mapped_at, region.page_size()) - span.start
        region.has_part(Block { id }, at, 1) and region.page_holding(Block { id }, at) == page
      }
    } by {
      spec span = region.span(Block { id })
      byte_is_in_its_entry(
        region,
        Block { id },
        span.address_in(mapped_at, region.page_size()) - span.start,
      )
    }
  }
}

// `compact` leaves no holes, so the next growth, roll or join isn't refused for addresses.
pub proof fn compacting_makes_room(
  region: Region,
  block: Block,
  other: Block,
  front: Size,
  back: Size,
) {
  require region.address_ratio >= 2 and region.memory.has_no_holes()
  claim region.growth_refusal(block, front, back) != :out_of_addresses
  claim region.roll_refusal(block, front, back) != :out_of_addresses
  claim region.join_refusal(block, other) != :out_of_addresses

  spec span = region.span(block)
  spec own = span.pages(region.page_size())
  block_is_mapped(region, block)
  block_is_mapped(region, other)
  there_is_room_above(region, span.start - front, front + span.size() + back, own, no_pages)
  there_is_room_above(region, 0, front + span.size() + back, own, no_pages)
  if front <= span.size() {
    there_is_room_above(region, span.start + front, span.size() - front + back, own, no_pages)
    there_is_room_above(region, 0, span.size() - front + back, own, no_pages)
  }

  if region.has(block) and region.has(other) and block != other {
    a_packed_join_has_room(region, span, region.span(other))
    a_join_lacks_no_pages(region, span, region.span(other))
  }
}
