// The terms that Region's claims use. None of this is built into a program.

part of remap

// Whether the handle names a block that's still there.
pub spec fn Region.has(self, block: Block) -> Bool { @blocks.has(block.id) }

spec fn Region.span(self, block: Block) -> Span {
  @blocks.get(block.id) else Span { start: 0, end: 0 }
}

// The bytes that a block's addresses lead to, through the page table.
pub spec fn Region.contents(self, block: Block) -> [u8] { @memory.bytes_in(@span(block)) }

// Where in the region each of those bytes is.
pub spec fn Region.places(self, block: Block) -> [Int] { @memory.places_in(@span(block)) }

pub spec fn Region.has_part(self, block: Block, at: Int, size: Int) -> Bool {
  @has(block) and 0 <= at and 0 <= size and at + size <= @span(block).size()
}

pub spec fn zeros(size: Int) -> [u8] { repeated_byte(0, size) }

// Every block but these has the same addresses and bytes, in the same places. None comes or goes.
pub spec fn Region.spares_others(self, before: Region, a: Block, b: Block) -> Bool {
  every other: Block {
    other == a
      or other == b
      or @blocks.get(other.id) == before.blocks.get(other.id)
        and @contents(other) == before.contents(other)
        and @places(other) == before.places(other)
  }
}

pub spec fn Region.has_added(self, before: Region, block: Block, size: Int) -> Bool {
  not before.has(block)
    and @has(block)
    and @contents(block) == zeros(size)
    and @spares_others(before, block, block)
}

pub spec fn Region.has_written(self, before: Region, block: Block, at: Int, bytes: [u8]) -> Bool {
  was = before.contents(block)
  0 <= at <= was.size - bytes.size
    and @contents(block) == was[..at] + bytes + was[at + bytes.size..]
    and @has(block)
    and @span(block) == before.span(block)
    and @places(block) == before.places(block)
    and @spares_others(before, block, block)
}

pub spec fn Region.holds_the_same(self, before: Region) -> Bool {
  every block: Block {
    @has(block) == before.has(block) and @contents(block) == before.contents(block)
  }
}

spec fn blocks_are_apart(blocks: IdMap<Span>, page_size: PageSize) -> Bool {
  opaque

  every a: Id<Span> {
    every b: Id<Span> {
      if a != b and blocks.get(a) is some(first) and blocks.get(b) is some(second) {
        are_apart(first, second, page_size)
      }
    }
  }
}

spec fn is_in_a_block(page: Int, blocks: IdMap<Span>, page_size: PageSize) -> Bool {
  opaque

  any id: Id<Span> {
    blocks.get(id) is some(span) and span.touches(page, page_size)
  }
}

// Both ranges are mapped, and have no page in common.
spec fn Region.can_lend(self, own: Pages, other: Pages) -> Bool {
  @memory.has_pages(own)
    and @memory.has_pages(other)
    and (own.is_empty() or other.is_empty() or own.end <= other.first or other.end <= own.first)
}

// The `size` bytes at `start` are in the address space, and no block is in their way but those that
// have the pages `own` and `other`.
spec fn Region.has_room(self, start: Int, size: Int, own: Pages, other: Pages) -> Bool {
  first = page_at(start, @memory.page_size)
  start >= 0 and every page in first..first + pages_needed(start, size, @memory.page_size) {
    page < @memory.address_pages
      and (not @memory.has_page(page) or own.has(page) or other.has(page))
  }
}
