// The steps that trims, splits and cuts are made of. Each leaves a sound region behind it.

part of remap

// Drops bytes from a block's ends, and frees the pages that held nothing else.
fn Region.shrink(edit self, block: Block, front: Int, back: Int) {
  span = @blocks.at(block.id)
  kept = Span { start: span.start + front, end: span.end - back }
  had = span.pages(@page_size())
  needs = if kept.is_empty() { Pages { ..had, first: had.end } } else { kept.pages(@page_size()) }
  for pages in [Pages { ..had, first: needs.end }, Pages { ..had, end: needs.first }] {
    @memory.unmap(pages)
    @gaps.release(pages)
  }

  @blocks.at(block.id) = kept
}
