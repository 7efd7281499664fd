part of memory

spec fn zeros(count: Int) -> [u32] {
  opaque

  require count >= 0
  claim result.size == count and every entry in result { entry == unmapped }
  claim every page: u32 {
    result.count_of(page) == if page == unmapped { count } else { 0 }
  }

  if count == 0 { [] } else { zeros(count - 1) + [unmapped] }
}

// `items`, with those from `at` on replaced by `part`.
spec fn spliced<T: Exact>(items: [T], at: Int, part: [T]) -> [T] {
  opaque

  require 0 <= at and at + part.size <= items.size
  claim result.size == items.size
  claim every i in 0..items.size {
    result[i] == if at <= i < at + part.size { part[i - at] } else { items[i] }
  }

  items[..at] + part + items[at + part.size..]
}

proof fn parking_keeps_pages(
  table: [u32],
  free: [u32],
  parked: [u32],
  data_pages: Pages,
  pages: Pages,
) {
  require each_page_once(table, free, parked, data_pages) and pages.end <= table.size
  require every page in pages.first..pages.end { table[page] != unmapped }

  spec after = spliced(table, pages.first, zeros(pages.count()))
  claim each_page_once(after, free, table[pages.first..pages.end] + parked, data_pages)
  claim after.count_of(unmapped) == table.count_of(unmapped) + pages.count()

  spec moved = table[pages.first..pages.end]
  prove not moved.has(unmapped)
}

proof fn unparking_keeps_pages(
  table: [u32],
  free: [u32],
  parked: [u32],
  data_pages: Pages,
  pages: Pages,
) {
  require each_page_once(table, free, parked, data_pages)
    and pages.end <= table.size
    and pages.count() <= parked.size
  require every page in pages.first..pages.end { table[page] == unmapped }

  spec after = spliced(table, pages.first, parked[..pages.count()])
  claim each_page_once(after, free, parked[pages.count()..], data_pages)
  claim after.count_of(unmapped) == table.count_of(unmapped) - pages.count()

  spec moved = parked[..pages.count()]
  prove table[pages.first..pages.end] == zeros(pages.count())

  prove every page: u32 {
    after.count_of(page)
      == table.count_of(page) - zeros(pages.count()).count_of(page) + moved.count_of(page)
  }
}

// A mapped page is a data page, and no other entry of the table or the parked stack names it.
pub proof fn pages_are_distinct(memory: Memory, page: Int) {
  require memory.has_page(page)

  spec entry = memory.entry_at(page)
  claim memory.data_pages.has(entry)
  claim every other: Int { other == page or memory.entry_at(other) != entry }
  claim not memory.parked.has(entry) and not memory.free.has(entry)

  count_of_positive(memory.table, entry)
  count_of_positive(memory.free, entry)
  count_of_positive(memory.parked, entry)
}

proof fn parked_page_is_data(memory: Memory, offset: Int) {
  require not memory.parked.is_empty()

  spec start = place_in(memory.parked[0], 0, memory.page_size)
  claim memory.bytes.load_le32(memory.parked_start) == memory.parked[0]
  claim memory.pool_end <= start and start + memory.page_size <= memory.bytes.size
  claim every at in start..start + memory.page_size {
    memory.bytes[at] == memory.byte_in(memory.parked[0], at - start)
  }

  count_of_positive(memory.parked, memory.parked[0])
  prove memory.data_pages.has(memory.parked[0])
}

// The places that a piece's addresses lead to are next to each other, in a data page.
proof fn piece_is_data(memory: Memory, address: Int, size: Int) {
  require memory.is_piece(address, size)

  spec at = memory.place_of(address)
  claim memory.pool_end <= at and at + size <= memory.bytes.size
  claim every other in address..address + size {
    memory.byte_at(other) == memory.bytes[at + other - address]
  }

  pages_are_distinct(memory, page_at(address, memory.page_size))
}

// Writing inside one physical page changes no other.
proof fn splice_is_in_page(
  data: [u8],
  entry: u32,
  offset: Int,
  piece: [u8],
  other: u32,
  at: Int,
  page_size: PageSize,
) {
  spec start = place_in(entry, offset, page_size)

  require 0 <= offset and offset + piece.size <= page_size and 0 <= at < page_size
  require 0 <= start and start + piece.size <= data.size

  claim byte_of_page(spliced(data, start, piece), other, at, page_size)
    == if other == entry and offset <= at < offset + piece.size {
      piece[at - offset]
    } else {
      byte_of_page(data, other, at, page_size)
    }
}

// What `memory` holds once `piece` has been written at `address`, so that its data is `data`.
proof fn piece_is_written(memory: Memory, data: [u8], address: Int, piece: [u8]) {
  spec page_size = memory.page_size

  require memory.is_piece(address, piece.size)
  require 0 <= memory.place_of(address)
    and memory.place_of(address) + piece.size <= memory.data.size
  require identical(data, spliced(memory.data, memory.place_of(address), piece))

  claim every other: Int {
    byte_of_page(data, memory.entry_for(other), offset_at(other, page_size), page_size)
      == if address <= other < address + piece.size {
        piece[other - address]
      } else {
        memory.byte_at(other)
      }
  }

  claim every entry in memory.parked {
    every offset in 0..page_size {
      byte_of_page(data, entry, offset, page_size) == memory.byte_in(entry, offset)
    }
  }

  pages_are_distinct(memory, page_at(address, page_size))
  spec written = memory.entry_for(address)
  spec start = offset_at(address, page_size)
  prove every other: Int {
    byte_of_page(data, memory.entry_for(other), offset_at(other, page_size), page_size)
      == if address <= other < address + piece.size {
        piece[other - address]
      } else {
        memory.byte_at(other)
      }
  } by {
    splice_is_in_page(
      memory.data,
      written,
      start,
      piece,
      memory.entry_for(other),
      offset_at(other, page_size),
      page_size,
    )
  }
}

// `middle` has the first `done` bytes copied, and `last` has `size` more.
proof fn copies_add_up(
  first: Memory,
  middle: Memory,
  last: Memory,
  from: Int,
  to: Int,
  done: Int,
  size: Int,
  freed: Int,
) {
  spec page_size = first.page_size

  require middle.page_size == page_size and last.page_size == page_size
  require 0 <= done
    and 0 < size
    and 0 <= freed < first.parked.size
    and 0 <= to
    and to + done + size <= Int.max_value()
  require page_at(from + done, page_size) == page_at(from, page_size) + freed
  require page_at(from + done + size - 1, page_size) == page_at(from + done, page_size)
  require middle.parked == first.parked[freed..] and last.parked == middle.parked[1..]
  require middle.has_mapped(first, to, done) and last.has_mapped(middle, to + done, size)
  require middle.has_copied(first, from, to, done)
    and last.has_copied(middle, from + done, to + done, size)
  require middle.keeps_data_except(first, to, done)
    and last.keeps_data_except(middle, to + done, size)

  claim last.has_mapped(first, to, done + size)
  claim last.has_copied(first, from, to, done + size)
  claim last.keeps_data_except(first, to, done + size)

  nearby(to + done - 1, to + done, page_size)
}

// A data page that isn't free or parked is in the table.
pub proof fn page_is_somewhere(memory: Memory, page: u32) {
  require memory.data_pages.has(page)
  claim page != unmapped
    and (memory.table.has(page) or memory.free.has(page) or memory.parked.has(page))
}

// With no holes, each page below a mapped one is mapped too, and counts.
pub proof fn packed_pages_are_low(memory: Memory, page: Int) {
  require memory.has_no_holes() and memory.has_page(page)
  claim memory.table[..page + 1].count_of(unmapped) == 0
  claim page < memory.mapped_count()

  if page > 0 { packed_pages_are_low(memory, page - 1) }
}
