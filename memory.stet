// One byte region that holds a page table, a pool of free pages and the pages themselves:
//
//     | page table | pool | padding | data pages |
//
// The table has a 32-bit entry for each virtual page, which is the number of a physical page,
// counted from the start of the region. Page 0 is part of the table, so 0 can mean "unmapped".
//
// The pool has an entry's room for each data page. The free pages are a stack at its bottom. The
// rest of it is thus always large enough to park any mapped pages while they change address, and
// they're a stack at its top. Parking is why old and new addresses may overlap in any way.

part proofs/memory

import ./spans {
  PageSize, Pages, Span, lines_up, nearby, offset_at, offset_of, page_at, page_of, pages_needed,
}

const entry_size = 4
const unmapped: u32 = 0
const max_pages = 1 << 32
pub const max_addresses = 1 << 48

// A copy frees each old page as soon as it has been read, so it's never more than two pages ahead.
// Those two are held back, so that it also works when every other page is in use.
pub const spare_pages = 2

pub unique type Memory {
  pub readonly page_size: PageSize,
  pub readonly address_pages: Size,
  pub readonly bytes: List<u8>,
  pool_start: Int,
  pool_end: Int,

  // The free pages' entries are in pool_start..free_end, and the parked in parked_start..pool_end.
  free_end: Int,
  parked_start: Int,

  // The same entries as lists, for proofs. The top of `free` is last, and that of `parked` first.
  pub readonly table: ProofOnly<List<u32>>,
  pub readonly free: ProofOnly<List<u32>>,
  pub readonly parked: ProofOnly<List<u32>>,

  // The physical pages that come after the pool.
  pub readonly data_pages: ProofOnly<Pages>,

  // The data pages' bytes, at their places in `bytes`. A change to the table leaves this alone.
  pub readonly data: ProofOnly<List<u8>>,
}
  // Each data page is in exactly one place, and no entry names any other page.
  claim @has_each_page_once()
  claim @mapped_count() + @free.size + @parked.size == @data_pages.count()

  // The lists are what the region holds.
  claim @table.size == @address_pages and @pool_start == @address_pages * entry_size
  claim @pool_end == @pool_start + @data_pages.count() * entry_size
  claim @free_end == @pool_start + @free.size * entry_size
  claim @parked_start == @pool_end - @parked.size * entry_size
  claim @pool_end <= @data_pages.first * @page_size and @bytes.size == @data_pages.end * @page_size
  claim is_stored(@table, @bytes, 0)
  claim is_stored(@free, @bytes, @pool_start) and is_stored(@parked, @bytes, @parked_start)
  claim agree_from(@pool_end, @data, @bytes)
  claim @address_pages * @page_size <= max_addresses

// Returns none if an entry couldn't name every page, or an Int every address.
pub fn Memory.new(page_size: PageSize, pages: Size, address_pages: Size) -> Memory? {
  claim never panics
  claim if result is some(memory) {
    memory.page_size == page_size
      and memory.address_pages == address_pages
      and memory.parked.is_empty()
      and memory.free.size == pages + spare_pages
      and memory.table.count_of(unmapped) == address_pages
      and every page in 0..address_pages { not memory.has_page(page) }
  }

  data_pages = pages + spare_pages
  pool_start = address_pages * entry_size
  pool_end = pool_start + data_pages * entry_size
  all_pages = pool_end.ceil_div(page_size) + data_pages
  if all_pages > max_pages or max(all_pages, address_pages) > max_addresses / page_size {
    return none
  }

  var bytes = List.filled(all_pages * page_size, u8(0))
  spec table = zeros(address_pages)
  spec var free: List<u32> = []
  for i in 0..data_pages {
    invariant bytes.size == all_pages * page_size and free.size == i
    invariant every at in 0..pool_start { bytes[at] == 0 }
    invariant is_stored(free, bytes, pool_start)
    invariant every page: u32 {
      free.count_of(page) == Int(all_pages - i <= page < all_pages)
    }

    bytes.store_le32(pool_start + i * entry_size, u32(all_pages - 1 - i))
    spec free = free + [u32(all_pages - 1 - i)]
  }

  spec data = bytes
  Memory {
    page_size,
    address_pages,
    bytes,
    pool_start,
    pool_end,
    free_end: pool_end,
    parked_start: pool_end,
    table: proof_only(table),
    free: proof_only(free),
    parked: proof_only([]),
    data_pages: proof_only(Pages { first: all_pages - data_pages, end: all_pages }),
    data: proof_only(data),
  }
}

pub fn Memory.free_pages(self) -> Int {
  claim result == @free.size - spare_pages

  (@free_end - @pool_start) / entry_size - spare_pages
}

// Returns where in the region a virtual address leads, or none if it's unmapped.
pub fn Memory.translate(self, address: Int) -> Int? {
  claim never panics
  claim (result is not none) == @has_address(address)
  claim if result is some(place) {
    place == @place_of(address) and @bytes.get(place) == @byte_at(address)
  }

  page = page_of(address, @page_size)
  if not 0 <= page < @address_pages or @entry(page) == unmapped { return none }
  proof piece_is_data(self, address, 1)
  @locate(address)
}

// Gives a free page to each of these that has none, and returns how many that was. The pages
// aren't cleared.
pub fn Memory.map_missing(edit self, pages: Pages) -> Int {
  spec most = (old self).missing_at_most(pages.first, pages.end)

  proved require (pages.is_empty() or pages.end <= @address_pages) and most <= @free.size
  claim never panics
  claim result == old @free.size - @free.size and result <= most
  claim every page: Int {
    if (old self).has_page(page) {
      @entry_at(page) == (old self).entry_at(page)
    } else {
      @has_page(page) == pages.has(page)
    }
  }

  var mapped = 0
  for page in pages.first..pages.end {
    invariant mapped == old @free.size - @free.size
      and mapped <= (old self).missing_at_most(pages.first, page)
    invariant every other: Int {
      if (old self).has_page(other) {
        @entry_at(other) == (old self).entry_at(other)
      } else {
        @has_page(other) == (pages.first <= other < page)
      }
    }

    if @entry(page) == unmapped {
      @map_page(page)
      mapped += 1
    }
  }

  mapped
}

pub fn Memory.unmap(edit self, pages: Pages) {
  proved require @has_pages(pages)
  claim never panics
  claim @free.size == old @free.size + pages.count()
  claim @is_table_without(old self, pages)

  // Going backward lets the next user have the pages in the same order.
  for page in reverse pages.first..pages.end {
    invariant every other: Int {
      @entry_at(other)
        == if page <= other < pages.end { unmapped } else { (old self).entry_at(other) }
    }

    @unmap_page(page)
  }
}

// Takes these pages out of the table, and puts them on top of the parked ones, first page on top.
pub fn Memory.park(edit self, pages: Pages) {
  proved require @has_pages(pages)
  claim never panics
  claim @is_table_without(old self, pages)
  claim @parked.size == old @parked.size + pages.count()
  claim every i in 0..@parked.size {
    @parked[i]
      == if i < pages.count() {
        (old self).entry_at(pages.first + i)
      } else {
        (old @parked)[i - pages.count()]
      }
  }

  if pages.is_empty() { return }
  prove @has_page(pages.end - 1)
  spec moved = @table[pages.first..pages.end]
  proof parking_keeps_pages(@table, @free, @parked, @data_pages, pages)
  size = pages.count() * entry_size
  @parked_start -= size
  @bytes.copy_items(pages.first * entry_size, @parked_start, size)
  @bytes[pages.first * entry_size..pages.end * entry_size].fill(0)
  @parked = proof_only(moved + @parked)
  @table = proof_only(spliced(@table, pages.first, zeros(pages.count())))
}

// Maps the top parked pages at these virtual pages, without touching their data.
pub fn Memory.unpark(edit self, pages: Pages) {
  proved require pages.count() <= @parked.size and pages.end <= @address_pages
  proved require every page in pages.first..pages.end { not @has_page(page) }
  claim never panics
  claim @parked == (old @parked)[pages.count()..]
  claim every page: Int {
    @entry_at(page)
      == if pages.has(page) { (old @parked)[page - pages.first] } else { (old self).entry_at(page) }
  }

  proof unparking_keeps_pages(@table, @free, @parked, @data_pages, pages)
  size = pages.count() * entry_size
  @bytes.copy_items(@parked_start, pages.first * entry_size, size)
  @parked_start += size
  @table = proof_only(spliced(@table, pages.first, @parked[..pages.count()]))
  @parked = proof_only(@parked[pages.count()..])
}

// Copies the bytes that were at `source`, whose pages are the top parked ones, to the address `to`.
// It frees those pages and maps the missing new ones as it goes, and returns how many it mapped.
pub fn Memory.copy_parked(edit self, source: Span, to: Int) -> Int {
  spec first = source.first_page(old @page_size)
  spec count = source.end_page(old @page_size) - first
  spec extra = if source.is_empty() or lines_up(source.start, to, old @page_size) { 0 } else { 1 }

  proved require count <= @parked.size and to >= 0
  proved require source.is_empty() or page_at(to + source.size() - 1, @page_size) < @address_pages
  proved require @free.size >= 1 + extra
  claim never panics
  claim result == old @free.size + count - @free.size and result <= count + extra
  claim result <= pages_needed(to, source.size(), @page_size)
  claim @parked == (old @parked)[count..]
  claim @has_mapped(old self, to, source.size())
  claim @has_copied(old self, source.start, to, source.size())
  claim @keeps_data_except(old self, to, source.size())

  var done = 0, mapped = 0
  spec var freed = 0
  while done < source.size() {
    decreases source.size() - done
    invariant 0 <= done <= source.size() and 0 <= freed <= count
    invariant if done < source.size() {
      page_at(source.start + done, @page_size) == first + freed
    } else {
      freed == count
    }

    invariant mapped == old @free.size + freed - @free.size

    // Between pages, it's at most one ahead of those that it has freed.
    invariant mapped <= pages_needed(to, done, @page_size) <= freed + extra
    invariant @has_mapped(old self, to, done)

    // The function's claims hold of the first `done` bytes.
    invariant @parked == (old @parked)[freed..]
      and @has_copied(old self, source.start, to, done)
      and @keeps_data_except(old self, to, done)

    from = source.start + done
    size = min(source.size() - done, @rest_of_page(from))
    proof nearby(from, from + size, @page_size)
    proof nearby(from, from + size - 1, @page_size)
    proof spans.offsets_add_a_page_at_most(source.start, to, done + size, @page_size)
    spec before = self
    mapped += @copy_top_parked(from, to + done, size)
    proof copies_add_up(old self, before, self, source.start, to, done, size, freed)
    spec freed += 1
    done += size
  }

  mapped
}

// Does that for one old page, whose bytes land in at most two new ones.
fn Memory.copy_top_parked(edit self, from: Int, to: Int, size: Int) -> Int {
  spec first = page_at(to, old @page_size)
  spec most = (old self).missing_at_most(first, first + pages_needed(to, size, old @page_size))

  proved require most <= @free.size
  proved require not @parked.is_empty() and 0 < size <= @page_size - offset_at(from, @page_size)
  proved require to >= 0 and page_at(to + size - 1, @page_size) < @address_pages
  claim never panics
  claim result == old @free.size + 1 - @free.size and result <= most
  claim @parked == (old @parked)[1..]
  claim @has_mapped(old self, to, size)
  claim @has_copied(old self, from, to, size)
  claim @keeps_data_except(old self, to, size)

  mapped = @map_missing(Span { start: to, end: to + size }.pages(@page_size))
  offset = offset_of(from, @page_size)
  first_size = min(size, @rest_of_page(to))
  proof nearby(to, to + first_size, @page_size)
  prove every address in to..to + size { @has_address(address) }
  prove every address in to..to + size { @entry_for(address) != @parked[0] } by {
    pages_are_distinct(self, page_at(address, @page_size))
  }

  prove every address in from..from + size {
    page_at(address, @page_size) == page_at(from, @page_size)
      and offset_at(address, @page_size) == offset + address - from
  } by {
    nearby(from, address, @page_size)
  }

  @copy_piece(offset, to, first_size)
  if first_size < size {
    @copy_piece(offset + first_size, to + first_size, size - first_size)
  }

  @free_top_parked()
  mapped
}

// Copies from an offset in the top parked page to addresses that are all in one page.
fn Memory.copy_piece(edit self, offset: Int, to: Int, size: Int) {
  proved require not @parked.is_empty() and 0 <= offset and offset + size <= @page_size
  proved require @is_piece(to, size)
  claim never panics
  claim every address in to..to + size {
    @byte_at(address) == (old self).byte_in(@parked[0], offset + address - to)
  }

  claim @keeps_data_except(old self, to, size)

  from = @start_of(@bytes.load_le32(@parked_start)) + offset
  at = @locate(to)
  proof parked_page_is_data(self, offset)
  proof piece_is_data(self, to, size)
  spec piece = @bytes[from..from + size]
  prove every i in 0..size { piece[i] == @byte_in(@parked[0], offset + i) }
  prove at == @place_of(to) and at + size <= @bytes.size
  @bytes.copy_items(from, at, size)
  @data = proof_only(spliced(@data, at, piece))
  proof piece_is_written(old self, @data, to, piece)
}

// Copies between two runs of addresses that are each in one mapped page. They may overlap.
pub fn Memory.copy_mapped(edit self, from: Int, to: Int, size: Int) {
  proved require @is_piece(from, size) and @is_piece(to, size)
  claim never panics
  claim every address in to..to + size {
    @byte_at(address) == (old self).byte_at(address - to + from)
  }

  claim @keeps_data_except(old self, to, size)

  source = @locate(from)
  at = @locate(to)
  proof piece_is_data(self, from, size)
  proof piece_is_data(self, to, size)
  spec piece = @bytes[source..source + size]
  prove every i in 0..size { piece[i] == @byte_at(from + i) }
  prove at == @place_of(to) and at + size <= @bytes.size
  @bytes.copy_items(source, at, size)
  @data = proof_only(spliced(@data, at, piece))
  proof piece_is_written(old self, @data, to, piece)
}

// Calls `visit` with the span's bytes in order, one page's worth at a time.
pub fn Memory.each_piece<E>(self, span: Span, visit: fn([u8]) fails E) fails E {
  var address = span.start
  while address < span.end {
    decreases span.end - address

    piece = @piece_at(address, span.end)
    visit(piece)
    address += piece.size
  }
}

pub fn Memory.read(self, span: Span) -> List<u8> {
  proved require every at in span.start..span.end { @has_address(at) }
  claim never panics
  claim result == @bytes_in(span)

  var bytes = List<u8>()
  bytes.reserve_exact(span.size())
  while bytes.size < span.size() {
    decreases span.size() - bytes.size
    invariant bytes.size <= span.size()
    invariant every i, byte in bytes { byte == @byte_at(span.start + i) }

    bytes.extend(@piece_at(span.start + bytes.size, span.end))
  }

  bytes
}

// Lends the bytes from `address` up to `end`, or to the end of its page if that comes first.
fn Memory.piece_at(self, address: Int, end: Int) -> [u8] {
  require address < end
  claim 1 <= result.size <= min(end - address, @page_size)
  claim if @has_address(address) {
    every i, byte in result { byte == @byte_at(address + i) }
  }

  at = @locate(address)
  size = min(end - address, @rest_of_page(address))
  proof if @has_address(address) { piece_is_data(self, address, size) }
  @bytes[at..at + size]
}

// allow(slow-guard): the require reads one entry for each page that's about to be written.
pub fn Memory.write(edit self, address: Int, bytes: [u8]) {
  require bytes.is_empty() or @is_mapped(address, address + bytes.size - 1)
  proved require every at in address..address + bytes.size { @has_address(at) }
  claim never panics
  claim every at in address..address + bytes.size { @byte_at(at) == bytes[at - address] }
  claim @keeps_data_except(old self, address, bytes.size)

  var done = 0
  while done < bytes.size {
    decreases bytes.size - done
    invariant every at in address..address + done { @byte_at(at) == bytes[at - address] }

    size = min(bytes.size - done, @rest_of_page(address + done))
    @write_piece(address + done, bytes[done..done + size])
    done += size
  }
}

fn Memory.write_piece(edit self, address: Int, bytes: [u8]) {
  proved require @is_piece(address, bytes.size)
  claim every at in address..address + bytes.size { @byte_at(at) == bytes[at - address] }
  claim @keeps_data_except(old self, address, bytes.size)

  at = @locate(address)
  proof piece_is_data(self, address, bytes.size)
  @bytes[at..at + bytes.size].copy_from(bytes)
  @data = proof_only(spliced(@data, at, bytes))
  proof piece_is_written(old self, @data, address, bytes)
}

pub fn Memory.clear(edit self, span: Span) {
  proved require every at in span.start..span.end { @has_address(at) }
  claim never panics
  claim every at in span.start..span.end { @byte_at(at) == 0 }
  claim @keeps_data_except(old self, span.start, span.size())

  var address = span.start
  while address < span.end {
    decreases span.end - address
    invariant span.start <= address <= span.end
    invariant every at in span.start..address { @byte_at(at) == 0 }

    size = min(span.end - address, @rest_of_page(address))
    @clear_piece(address, size)
    address += size
  }
}

fn Memory.clear_piece(edit self, address: Int, size: Int) {
  proved require @is_piece(address, size)
  claim every at in address..address + size { @byte_at(at) == 0 }
  claim @keeps_data_except(old self, address, size)

  at = @locate(address)
  proof piece_is_data(self, address, size)
  @bytes[at..at + size].fill(0)
  @data = proof_only(spliced(@data, at, repeated_byte(0, size)))
  proof piece_is_written(old self, @data, address, repeated_byte(0, size))
}

fn Memory.entry(self, page: Int) -> u32 {
  claim if page < @address_pages { result == @entry_at(page) }

  @bytes.load_le32(page * entry_size)
}

// Whether every address from `first` to `last`, inclusive, leads to a page.
fn Memory.is_mapped(self, first: Int, last: Int) -> Bool {
  every page in page_of(first, @page_size)..=page_of(last, @page_size) {
    page < @address_pages and @entry(page) != unmapped
  }
}

fn Memory.start_of(self, entry: u32) -> Int {
  require entry != unmapped
  claim result == place_in(entry, 0, @page_size)

  Int(entry) * @page_size
}

fn Memory.locate(self, address: Int) -> Int {
  claim if @has_address(address) { result == @place_of(address) }

  @start_of(@entry(page_of(address, @page_size))) + offset_of(address, @page_size)
}

fn Memory.rest_of_page(self, address: Int) -> Int {
  claim 1 <= result <= @page_size
  claim result == @page_size - offset_at(address, @page_size)

  @page_size - offset_of(address, @page_size)
}

fn Memory.map_page(edit self, page: Int) {
  require @free_end > @pool_start
  proved require not @free.is_empty() and 0 <= page < @address_pages and not @has_page(page)
  claim @has_page(page) and @free.size == old @free.size - 1
  claim every other: Int {
    other == page or @entry_at(other) == (old self).entry_at(other)
  }

  @free_end -= entry_size
  @bytes.store_le32(page * entry_size, @bytes.load_le32(@free_end))
  @table = proof_only(@table.with_item_at(page, @free[@free.size - 1]))
  @free = proof_only(@free[..@free.size - 1])
}

fn Memory.unmap_page(edit self, page: Int) {
  proved require @has_page(page)
  claim not @has_page(page) and @free.size == old @free.size + 1
  claim every other: Int {
    other == page or @entry_at(other) == (old self).entry_at(other)
  }

  @bytes.store_le32(@free_end, @entry(page))
  @free_end += entry_size
  @bytes.store_le32(page * entry_size, unmapped)
  @free = proof_only(@free + [@table[page]])
  @table = proof_only(@table.with_item_at(page, unmapped))
}

fn Memory.free_top_parked(edit self) {
  proved require not @parked.is_empty()
  claim @parked == (old @parked)[1..] and @free.size == old @free.size + 1

  @bytes.store_le32(@free_end, @bytes.load_le32(@parked_start))
  @free_end += entry_size
  @parked_start += entry_size
  @free = proof_only(@free + [@parked[0]])
  @parked = proof_only(@parked[1..])
}

// The terms that the claims use.

spec fn Memory.has_each_page_once(self) -> Bool {
  each_page_once(@table, @free, @parked, @data_pages)
}

spec fn each_page_once(table: [u32], free: [u32], parked: [u32], data_pages: Pages) -> Bool {
  opaque

  free.count_of(unmapped) == 0 and parked.count_of(unmapped) == 0 and every page: u32 {
    page == unmapped
      or table.count_of(page) + free.count_of(page) + parked.count_of(page)
        == Int(data_pages.has(page))
  }
}

spec fn is_stored(entries: [u32], bytes: [u8], at: Int) -> Bool {
  opaque

  0 <= at
    and at + entries.size * entry_size <= bytes.size
    and every i in 0..entries.size { bytes.load_le32(at + i * entry_size) == entries[i] }
}

spec fn agree_from(start: Int, a: [u8], b: [u8]) -> Bool {
  opaque

  0 <= start and a.size == b.size and every at in start..a.size { a[at] == b[at] }
}

pub spec fn Memory.mapped_count(self) -> Int { @table.size - @table.count_of(unmapped) }

pub spec fn Memory.entry_at(self, page: Int) -> u32 {
  if 0 <= page < @table.size { @table[page] } else { unmapped }
}

pub spec fn Memory.has_page(self, page: Int) -> Bool { @entry_at(page) != unmapped }

// No unmapped page is below a mapped one.
pub spec fn Memory.has_no_holes(self) -> Bool {
  every page in 1..@address_pages {
    if @has_page(page) { @has_page(page - 1) }
  }
}

// Where in the region the byte at this offset in this physical page is.
pub spec fn place_in(entry: u32, offset: Int, page_size: PageSize) -> Int {
  opaque

  Int(entry) * page_size + offset
}

pub spec fn Memory.byte_in(self, entry: u32, offset: Int) -> u8 {
  byte_of_page(@data, entry, offset, @page_size)
}

pub spec fn byte_of_page(data: [u8], entry: u32, offset: Int, page_size: PageSize) -> u8 {
  opaque

  data.get(place_in(entry, offset, page_size)) else 0
}

pub spec fn Memory.entry_for(self, address: Int) -> u32 { @entry_at(page_at(address, @page_size)) }

pub spec fn Memory.has_address(self, address: Int) -> Bool { @entry_for(address) != unmapped }

pub spec fn Memory.has_span(self, span: Span) -> Bool {
  every page in span.first_page(@page_size)..span.end_page(@page_size) { @has_page(page) }
}

// Where in the region a mapped address leads, and what's there.
pub spec fn Memory.place_of(self, address: Int) -> Int {
  place_in(@entry_for(address), offset_at(address, @page_size), @page_size)
}

pub spec fn Memory.byte_at(self, address: Int) -> u8 {
  @byte_in(@entry_for(address), offset_at(address, @page_size))
}

pub spec fn Memory.bytes_in(self, span: Span) -> [u8] {
  opaque

  claim result.size == span.size()
  claim every i, byte in result { byte == @byte_at(span.start + i) }

  range_list(span.start, span.end).map(address => @byte_at(address))
}

// Where in the region each of the span's bytes is.
pub spec fn Memory.places_in(self, span: Span) -> [Int] { places_through(@table, span, @page_size) }

pub spec fn places_through(table: [u32], span: Span, page_size: PageSize) -> [Int] {
  opaque

  claim result.size == span.size()
  claim every i, place in result { place == place_through(table, span.start + i, page_size) }

  range_list(span.start, span.end).map(address => place_through(table, address, page_size))
}

pub spec fn place_through(table: [u32], address: Int, page_size: PageSize) -> Int {
  entry = table.get(page_at(address, page_size)) else unmapped
  place_in(entry, offset_at(address, page_size), page_size)
}

// A copy may go on in a page that it has begun, so the first of these pages may not be missing.
pub spec fn Memory.missing_at_most(self, first: Int, end: Int) -> Int {
  if first < end and @has_page(first) { end - first - 1 } else { end - first }
}

pub spec fn Memory.has_pages(self, pages: Pages) -> Bool {
  every page in pages.first..pages.end { @has_page(page) }
}

pub spec fn Memory.is_table_without(self, before: Memory, pages: Pages) -> Bool {
  every page: Int {
    @entry_at(page) == if pages.has(page) { unmapped } else { before.entry_at(page) }
  }
}

// Every page that was mapped still is, and so is each that these addresses are in, but no other.
pub spec fn Memory.has_mapped(self, before: Memory, start: Int, size: Int) -> Bool {
  spec first = page_at(start, @page_size)
  every page: Int {
    if before.has_page(page) {
      @entry_at(page) == before.entry_at(page)
    } else {
      @has_page(page) == (first <= page < first + pages_needed(start, size, @page_size))
    }
  }
}

// The bytes at `to` are those that were at `from`, whose pages were the top parked ones. Each is in
// another physical page than it was.
pub spec fn Memory.has_copied(self, before: Memory, from: Int, to: Int, size: Int) -> Bool {
  every address in to..to + size {
    source = address - to + from
    entry = before.parked_at(page_at(source, @page_size) - page_at(from, @page_size))
    @byte_at(address) == before.byte_in(entry, offset_at(source, @page_size))
      and @entry_for(address) != entry
  }
}

pub spec fn Memory.parked_at(self, depth: Int) -> u32 {
  if 0 <= depth < @parked.size { @parked[depth] } else { unmapped }
}

// No other address that was mapped has changed its byte, and nor has any page that's still parked.
pub spec fn Memory.keeps_data_except(self, before: Memory, start: Int, size: Int) -> Bool {
  (every address: Int {
    if before.has_address(address) and not start <= address < start + size {
      @byte_at(address) == before.byte_at(address)
    }
  })
    and every entry in @parked {
      every offset in 0..@page_size { @byte_in(entry, offset) == before.byte_in(entry, offset) }
    }
}

// These addresses are all in one page, which is mapped.
spec fn Memory.is_piece(self, address: Int, size: Int) -> Bool {
  @has_address(address) and 0 <= size <= @page_size - offset_at(address, @page_size)
}
