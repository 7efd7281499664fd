// One byte region that holds a page table, a pool of free pages and the pages themselves:
//
//     | page table | pool | padding | data pages |
//
// The table has a 32-bit entry for each virtual page, which is the number of a physical page,
// counted from the start of the region. Page 0 is part of the table, so 0 can mean "unmapped".
//
// The pool has an entry's room for each data page. The free pages are a stack at its bottom. The
// rest of it is thus always large enough to park any mapped pages while they change address, and
// they're a stack at its top. Parking is why old and new addresses may overlap in any way.

import ./spans { PageSize, Pages, Span, offset_of, page_of }

const entry_size = 4
const unmapped: u32 = 0
const max_pages = 1 << 32

// A copy frees each old page as soon as it has been read, so it's never more than two pages ahead.
// Those two are held back, so that it also works when every other page is in use.
pub const spare_pages = 2

pub unique type Memory {
  pub readonly page_size: PageSize,
  pub readonly address_pages: Size,
  pub readonly bytes: List<u8>,
  pool_start: Int,
  pool_end: Int,

  // The free pages' entries are in pool_start..free_end, and the parked in parked_start..pool_end.
  free_end: Int,
  parked_start: Int,
}

// Returns none if an entry couldn't name every page, or an Int every address.
pub fn Memory.new(page_size: PageSize, pages: Size, address_pages: Size) -> Memory? {
  data_pages = pages + spare_pages
  pool_start = address_pages * entry_size
  pool_end = pool_start + data_pages * entry_size
  all_pages = pool_end.ceil_div(page_size) + data_pages
  if all_pages > max_pages or max(all_pages, address_pages) > (1 << 48) / page_size { return none }

  var bytes = List.filled(all_pages * page_size, u8(0))
  for i in 0..data_pages {
    bytes.store_le32(pool_start + i * entry_size, u32(all_pages - 1 - i))
  }

  Memory {
    page_size,
    address_pages,
    bytes,
    pool_start,
    pool_end,
    free_end: pool_end,
    parked_start: pool_end,
  }
}

pub fn Memory.free_pages(self) -> Int { (@free_end - @pool_start) / entry_size - spare_pages }

// Returns where in the region a virtual address leads, or none if it's unmapped.
pub fn Memory.translate(self, address: Int) -> Int? {
  page = page_of(address, @page_size)
  if not 0 <= page < @address_pages or @entry(page) == unmapped { return none }
  @locate(address)
}

// Gives a free page to each of these that has none, and returns how many that was. The pages
// aren't cleared.
pub fn Memory.map_missing(edit self, pages: Pages) -> Int {
  var mapped = 0
  for page in pages.first..pages.end {
    if @entry(page) == unmapped {
      @bytes.store_le32(page * entry_size, @pop_free())
      mapped += 1
    }
  }

  mapped
}

pub fn Memory.unmap(edit self, pages: Pages) {
  // Going backward lets the next user have the pages in the same order.
  for page in reverse pages.first..pages.end { @push_free(@entry(page)) }
  @entries(pages).fill(0)
}

// Takes these pages out of the table, and puts them on top of the parked ones, first page on top.
pub fn Memory.park(edit self, pages: Pages) {
  size = pages.count() * entry_size
  @parked_start -= size
  @bytes.copy_items(pages.first * entry_size, @parked_start, size)
  @entries(pages).fill(0)
}

// Maps the top parked pages at these virtual pages, without touching their data.
pub fn Memory.unpark(edit self, pages: Pages) {
  size = pages.count() * entry_size
  @bytes.copy_items(@parked_start, pages.first * entry_size, size)
  @parked_start += size
}

// Copies the bytes that were at `source`, whose pages are the top parked ones, to the address `to`.
// It frees those pages and maps the missing new ones as it goes, and returns how many it mapped.
pub fn Memory.copy_parked(edit self, source: Span, to: Int) -> Int {
  var done = 0, mapped = 0
  while done < source.size() {
    decreases source.size() - done

    entry = @bytes.load_le32(@parked_start)
    from = @start_of(entry) + offset_of(source.start + done, @page_size)
    size = min(source.size() - done, @rest_of_page(from))
    target = Span { start: to + done, end: to + done + size }
    mapped += @map_missing(target.pages(@page_size))

    // One old page's bytes land in at most two new ones.
    first_size = min(size, @rest_of_page(target.start))
    @bytes.copy_items(from, @locate(target.start), first_size)
    if first_size < size {
      @bytes.copy_items(from + first_size, @locate(target.start + first_size), size - first_size)
    }

    @parked_start += entry_size
    @push_free(entry)
    done += size
  }

  mapped
}

// Calls `visit` with the span's bytes in order, one page's worth at a time.
pub fn Memory.each_piece<E>(self, span: Span, visit: fn([u8]) fails E) fails E {
  var address = span.start
  while address < span.end {
    decreases span.end - address

    at = @locate(address)
    size = min(span.end - address, @rest_of_page(address))
    visit(@bytes[at..at + size])
    address += size
  }
}

// The same, for changing them. `change` is also told how far into the span each piece starts.
pub fn Memory.edit_pieces(edit self, span: Span, change: fn(Int, edit [u8])) {
  var address = span.start
  while address < span.end {
    decreases span.end - address

    at = @locate(address)
    size = min(span.end - address, @rest_of_page(address))
    change(address - span.start, edit @bytes[at..at + size])
    address += size
  }
}

// allow(slow-guard): the require reads one entry for each page that's about to be written.
pub fn Memory.write(edit self, address: Int, bytes: [u8]) {
  require bytes.is_empty() or @is_mapped(address, address + bytes.size - 1)

  span = Span { start: address, end: address + bytes.size }
  @edit_pieces(span, (at, edit piece) => piece.copy_from(bytes[at..at + piece.size]))
}

pub fn Memory.clear(edit self, span: Span) { @edit_pieces(span, (_, edit piece) => piece.fill(0)) }

fn Memory.entry(self, page: Int) -> u32 { @bytes.load_le32(page * entry_size) }

// Whether every address from `first` to `last`, inclusive, leads to a page.
fn Memory.is_mapped(self, first: Int, last: Int) -> Bool {
  every page in page_of(first, @page_size)..=page_of(last, @page_size) {
    page < @address_pages and @entry(page) != unmapped
  }
}

fn Memory.entries(self, pages: Pages) -> edit [u8] {
  @bytes[pages.first * entry_size..pages.end * entry_size]
}

fn Memory.start_of(self, entry: u32) -> Int {
  require entry != unmapped

  Int(entry) * @page_size
}

fn Memory.locate(self, address: Int) -> Int {
  @start_of(@entry(page_of(address, @page_size))) + offset_of(address, @page_size)
}

fn Memory.rest_of_page(self, address: Int) -> Int {
  claim 1 <= result <= @page_size

  @page_size - offset_of(address, @page_size)
}

fn Memory.pop_free(edit self) -> u32 {
  require @free_end > @pool_start

  @free_end -= entry_size
  @bytes.load_le32(@free_end)
}

fn Memory.push_free(edit self, entry: u32) {
  require entry != unmapped, @free_end < @parked_start

  @bytes.store_le32(@free_end, entry)
  @free_end += entry_size
}
