part of remap

proof fn blocks_after_shrink(
  before: IdMap<Span>,
  after: IdMap<Span>,
  shrunk: Id<Span>,
  kept: Span,
  page_size: PageSize,
) {
  require blocks_are_apart(before, page_size) and before.has(shrunk)

  spec span = before.at(shrunk)

  require span.start <= kept.start and kept.end <= span.end
  require every id: Id<Span> {
    after.get(id) == if id == shrunk { some(kept) } else { before.get(id) }
  }

  claim blocks_are_apart(after, page_size)
  claim every page: Int {
    is_in_a_block(page, after, page_size)
      == (kept.touches(page, page_size)
        or is_in_a_block(page, before, page_size) and not span.touches(page, page_size))
  }
}

proof fn part_is_spared(before: Memory, after: Memory, span: Span, part: Span) {
  spec from = part.start - span.start
  spec to = part.end - span.start

  require after.page_size == before.page_size and span.start <= part.start and part.end <= span.end
  require identical(after.data, before.data)
  require every page in part.first_page(before.page_size)..part.end_page(before.page_size) {
    after.entry_at(page) == before.entry_at(page)
  }

  claim after.bytes_in(part) == before.bytes_in(span)[from..to]
  claim after.places_in(part) == before.places_in(span)[from..to]

  span_is_spared(before, after, part)
}
