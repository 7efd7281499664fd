part of memory

spec fn zeros(count: Int) -> [u32] {
  opaque

  require count >= 0
  claim result.size == count and every entry in result { entry == unmapped }
  claim every page: u32 {
    result.count_of(page) == if page == unmapped { count } else { 0 }
  }

  if count == 0 { [] } else { zeros(count - 1) + [unmapped] }
}

// `items`, with those from `at` on replaced by `part`.
spec fn spliced<T: Exact>(items: [T], at: Int, part: [T]) -> [T] {
  opaque

  require 0 <= at and at + part.size <= items.size
  claim result.size == items.size
  claim every i in 0..items.size {
    result[i] == if at <= i < at + part.size { part[i - at] } else { items[i] }
  }

  items[..at] + part + items[at + part.size..]
}

proof fn splice_counts(table: [u32], at: Int, part: [u32], page: u32) {
  require 0 <= at and at + part.size <= table.size
  claim spliced(table, at, part).count_of(page)
    == table.count_of(page) + part.count_of(page) - table[at..at + part.size].count_of(page)

  unfold spliced(table, at, part)
  prove table == table[..at] + table[at..at + part.size] + table[at + part.size..]
}

proof fn parking_keeps_pages(
  table: [u32],
  free: [u32],
  parked: [u32],
  data_pages: Pages,
  pages: Pages,
) {
  require each_page_once(table, free, parked, data_pages) and pages.end <= table.size
  require every page in pages.first..pages.end { table[page] != unmapped }

  spec after = spliced(table, pages.first, zeros(pages.count()))
  claim each_page_once(after, free, table[pages.first..pages.end] + parked, data_pages)
  claim after.count_of(unmapped) == table.count_of(unmapped) + pages.count()

  spec moved = table[pages.first..pages.end]
  prove not moved.has(unmapped)
  prove moved.count_of(unmapped) == 0
  prove every page: u32 {
    after.count_of(page)
      == table.count_of(page) + zeros(pages.count()).count_of(page) - moved.count_of(page)
  } by {
    splice_counts(table, pages.first, zeros(pages.count()), page)
  }
}

proof fn unparking_keeps_pages(
  table: [u32],
  free: [u32],
  parked: [u32],
  data_pages: Pages,
  pages: Pages,
) {
  require each_page_once(table, free, parked, data_pages)
    and pages.end <= table.size
    and pages.count() <= parked.size
  require every page in pages.first..pages.end { table[page] == unmapped }

  spec after = spliced(table, pages.first, parked[..pages.count()])
  claim each_page_once(after, free, parked[pages.count()..], data_pages)
  claim after.count_of(unmapped) == table.count_of(unmapped) - pages.count()

  spec moved = parked[..pages.count()]
  prove table[pages.first..pages.end] == zeros(pages.count())
  prove parked == moved + parked[pages.count()..]
  prove every page: u32 {
    parked.count_of(page) == moved.count_of(page) + parked[pages.count()..].count_of(page)
  }

  prove every page: u32 {
    after.count_of(page)
      == table.count_of(page) - zeros(pages.count()).count_of(page) + moved.count_of(page)
  } by {
    splice_counts(table, pages.first, moved, page)
  }
}
