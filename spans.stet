// Runs of virtual addresses and of virtual pages, and the arithmetic between the two.

pub type PageSize = Int where 1 <= it <= 1 << 30 and it.is_power_of_two()

// The bytes from `start` up to, but not including, `end`.
pub data Span { start: Int, end: Int } where 0 <= start <= end

// The virtual pages from `first` up to, but not including, `end`.
pub data Pages { first: Int, end: Int } where 0 <= first <= end

pub const no_pages = Pages { first: 0, end: 0 }

pub fn Span.size(self) -> Int { @end - @start }

pub fn Span.is_empty(self) -> Bool { @start == @end }

pub fn Span.shifted(self, shift: Int) -> Span { Span { start: @start + shift, end: @end + shift } }

pub fn Pages.count(self) -> Int { @end - @first }

pub fn Pages.is_empty(self) -> Bool { @first == @end }

pub fn Pages.covers(self, inner: Pages) -> Bool { @first <= inner.first and inner.end <= @end }

pub fn page_of(address: Int, page_size: PageSize) -> Int { address >> page_size.trailing_zeros() }

pub fn offset_of(address: Int, page_size: PageSize) -> Int { address & (page_size - 1) }

// The pages that hold any of the span's bytes. An empty span has none, wherever it starts.
pub fn Span.pages(self, page_size: PageSize) -> Pages {
  first = page_of(@start, page_size)
  Pages { first, end: if @is_empty() { first } else { page_of(@end - 1, page_size) + 1 } }
}

// How many pages `size` bytes need, if they start `offset` bytes into one.
pub fn page_count(offset: Int, size: Int, page_size: PageSize) -> Int {
  Span { start: offset, end: offset + size }.pages(page_size).count()
}
