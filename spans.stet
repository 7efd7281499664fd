// Runs of virtual addresses and of virtual pages, and the arithmetic between the two.

pub type PageSize = Int where 1 <= it <= 1 << 30 and it.is_power_of_two()

// The bytes from `start` up to, but not including, `end`.
pub data Span { start: Int, end: Int } where 0 <= start <= end

// The virtual pages from `first` up to, but not including, `end`.
pub data Pages { first: Int, end: Int } where 0 <= first <= end

pub const no_bytes = Span { start: 0, end: 0 }
pub const no_pages = Pages { first: 0, end: 0 }

pub fn Span.size(self) -> Int { @end - @start }

pub fn Span.is_empty(self) -> Bool { @start == @end }

pub fn Span.shifted(self, shift: Int) -> Span { Span { start: @start + shift, end: @end + shift } }

pub fn Pages.count(self) -> Int { @end - @first }

pub fn Pages.is_empty(self) -> Bool { @first == @end }

pub fn Pages.covers(self, inner: Pages) -> Bool { @first <= inner.first and inner.end <= @end }

pub fn page_of(address: Int, page_size: PageSize) -> Int {
  claim result == page_at(address, page_size)

  address >> page_size.trailing_zeros()
}

pub fn offset_of(address: Int, page_size: PageSize) -> Int {
  claim result == offset_at(address, page_size)

  prove address & (page_size - 1) == address.floor_mod(page_size)
  prove address.floor_div(page_size) == page_at(address, page_size)
  address & (page_size - 1)
}

// The pages that hold any of the span's bytes. An empty span has none, wherever it starts.
pub fn Span.pages(self, page_size: PageSize) -> Pages {
  claim result.first == @first_page(page_size) and result.end == @end_page(page_size)

  first = page_of(@start, page_size)
  Pages { first, end: if @is_empty() { first } else { page_of(@end - 1, page_size) + 1 } }
}

// How many pages `size` bytes need, if they start `offset` bytes into one.
pub fn page_count(offset: Int, size: Int, page_size: PageSize) -> Int {
  claim result == pages_needed(offset, size, page_size)

  Span { start: offset, end: offset + size }.pages(page_size).count()
}

// The same arithmetic for claims, by plain division, on numbers of any size.

// Far above any address in a region, and low enough that sums of a few such numbers fit in an Int.
pub const far = 1 << 58

pub spec fn page_at(address: Int, page_size: PageSize) -> Int {
  opaque

  claim (result >= 0) == (address >= 0)

  if address >= 0 { address / page_size } else { -1 - (-1 - address) / page_size }
}

pub spec fn offset_at(address: Int, page_size: PageSize) -> Int {
  opaque

  claim 0 <= result < page_size

  address - page_at(address, page_size) * page_size
}

// Whether a byte that goes from one address to the other keeps its offset in its page.
pub spec fn lines_up(from: Int, to: Int, page_size: PageSize) -> Bool {
  offset_at(from, page_size) == offset_at(to, page_size)
}

pub spec fn pages_needed(start: Int, size: Int, page_size: PageSize) -> Int {
  if size == 0 {
    0
  } else {
    page_at(start + size - 1, page_size) + 1 - page_at(start, page_size)
  }
}

pub spec fn Span.first_page(self, page_size: PageSize) -> Int { page_at(@start, page_size) }

pub spec fn Span.end_page(self, page_size: PageSize) -> Int {
  if @start == @end { page_at(@start, page_size) } else { page_at(@end - 1, page_size) + 1 }
}

pub spec fn Span.page_total(self, page_size: PageSize) -> Int {
  pages_needed(@start, @end - @start, page_size)
}

pub spec fn Span.touches(self, page: Int, page_size: PageSize) -> Bool {
  @first_page(page_size) <= page < @end_page(page_size)
}

pub spec fn Pages.has(self, page: Int) -> Bool { @first <= page < @end }

pub proof fn pages_are_in_order(a: Int, b: Int, page_size: PageSize) {
  about page_at(a, page_size), page_at(b, page_size)
  claim if a <= b { page_at(a, page_size) <= page_at(b, page_size) }
}

// Where `b` is, if it's in the same page as `a` or the next.
pub proof fn nearby(a: Int, b: Int, page_size: PageSize) {
  spec offset = offset_at(a, page_size) + b - a

  claim (page_at(b, page_size) == page_at(a, page_size)) == (0 <= offset < page_size)
  claim (page_at(b, page_size) == page_at(a, page_size) + 1)
    == (page_size <= offset < 2 * page_size)
  claim if 0 <= offset < page_size { offset_at(b, page_size) == offset }
  claim if page_size <= offset < 2 * page_size { offset_at(b, page_size) == offset - page_size }
}

// A shift by whole pages is one that keeps an address's offset.
pub proof fn shift_by_pages(address: Int, shift: Int, page_size: PageSize) {
  claim (offset_at(shift, page_size) == 0)
    == (offset_at(address + shift, page_size) == offset_at(address, page_size))
  claim if offset_at(shift, page_size) == 0 {
    page_at(address + shift, page_size) == page_at(address, page_size) + page_at(shift, page_size)
  }
}

pub proof fn address_splits(page: Int, offset: Int, page_size: PageSize) {
  require 0 <= offset < page_size
  claim page_at(page * page_size + offset, page_size) == page
  claim offset_at(page * page_size + offset, page_size) == offset
}

pub proof fn offset_of_negation(address: Int, page_size: PageSize) {
  spec offset = offset_at(address, page_size)
  claim offset_at(-address, page_size) == if offset == 0 { 0 } else { page_size - offset }
}

// Each page that a span touches has one of its bytes.
pub spec fn Span.address_in(self, page: Int, page_size: PageSize) -> Int {
  require @touches(page, page_size)
  claim @start <= result < @end and page_at(result, page_size) == page by {
    address_splits(page, 0, page_size)
  }

  max(@start, page * page_size)
}

pub proof fn pages_of_a_sum(a: Int, b: Int, page_size: PageSize) {
  spec carry = Int(offset_at(a, page_size) + offset_at(b, page_size) >= page_size)
  claim page_at(a + b, page_size) == page_at(a, page_size) + page_at(b, page_size) + carry
}

// The same bytes need as many pages wherever they line up, and at most one more anywhere else.
pub proof fn offsets_add_a_page_at_most(from: Int, to: Int, size: Int, page_size: PageSize) {
  spec extra = Int(not lines_up(from, to, page_size))
  claim pages_needed(to, size, page_size) <= pages_needed(from, size, page_size) + extra

  pages_of_a_sum(from, size - 1, page_size)
  pages_of_a_sum(to, size - 1, page_size)
}

// Bytes need the fewest pages if they start at the top of one, or only use up the last one's slack.
pub proof fn fewest_pages(start: Int, size: Int, page_size: PageSize) {
  claim pages_needed(0, size, page_size) <= pages_needed(start, size, page_size)
  claim if offset_at(start, page_size) <= offset_at(-size, page_size) {
    pages_needed(0, size, page_size) == pages_needed(start, size, page_size)
  }

  pages_of_a_sum(start, size - 1, page_size)
}

// If either of two spans keeps its offsets, they need no more pages together than they did apart.
pub proof fn a_join_needs_no_pages(left: Span, right: Span, start: Int, page_size: PageSize) {
  require not left.is_empty() and not right.is_empty()
  require lines_up(start, left.start, page_size)
    or lines_up(start + left.size(), right.start, page_size)
  claim pages_needed(start, left.size() + right.size(), page_size)
    <= left.page_total(page_size) + right.page_total(page_size)

  spec seam = start + left.size()
  nearby(seam - 1, seam, page_size)
  pages_of_a_sum(seam, right.size() - 1, page_size)
  pages_of_a_sum(right.start, right.size() - 1, page_size)
  pages_of_a_sum(start, left.size() - 1, page_size)
  pages_of_a_sum(left.start, left.size() - 1, page_size)
}

pub proof fn a_slide_needs_no_pages(left: Span, right: Span, page_size: PageSize) {
  spec size = left.size() + right.size()

  claim pages_needed(0, size, page_size) <= left.page_total(page_size) + right.page_total(page_size)

  fewest_pages(left.start, size, page_size)
  fewest_pages(right.start, size, page_size)
  if not left.is_empty() and not right.is_empty() {
    a_join_needs_no_pages(left, right, left.start, page_size)
  }
}

pub proof fn address_is_below(address: Int, pages: Int, page_size: PageSize) {
  require page_at(address, page_size) <= pages
  claim address < pages * page_size + page_size
}
