# Notes

## Open questions
None.

## Rules that must always hold
1. No call loses, changes or reorders the bytes that an array keeps, or touches another array's.
   Bytes that were removed never show up again in any block. After a roll, an array has the bytes
   that weren't dropped and then the new ones.
2. No physical page belongs to two arrays, and none is lost: each is free or in exactly one array.
3. An array never needs room for a second copy of itself, nor a roll for the dropped bytes and the
   new ones at once. A remap copies less than one page.
4. Of the methods that would work, the cheapest under the stated costs is used, and a slide is the
   last resort. With an `address_ratio` of 2 or more, bytes slide only for want of a page, so a
   window with one page more than its bytes need never slides. There, a growth, a roll or a join
   that lacks only the addresses to do without a slide is refused, and after `compact()` it works
   without one. Otherwise those calls are refused for room only if the result fits at no address.
5. A trim or a cut inside a block always works, even with no free page or address. A split needs one
   page at most, and its two parts line up for a join.
6. A call that fails leaves everything as it was, so a roll that's refused drops nothing.
7. The work that's reported is the work that was done.
8. A program that imports the package can be released, whichever calls it makes.

## Other rules that a user would notice
- A block that slides starts at the top of a page, unless it's growing at its front. Then its offset
  is the largest power of two that fits, so an array of 2-, 4- or 8-byte words stays aligned.
- Filling in added bytes and freeing pages aren't counted as work.
- A block that's placed or moved gets half its length in free addresses on each side, if a gap has
  that. The room isn't reserved, and later blocks may take it.
- An empty block has no pages, but remembers an offset in a page: the one that it was made to fit,
  or that of the point where it was split or trimmed to nothing. A cut of a whole block counts as a
  trim at its back, so it's the front's offset that's kept.
- Only the page table and the pool of free pages are in the region. The list of blocks and the index
  of free addresses are on the heap, and take under 100 bytes a block.
- Compacting keeps each byte's offset in its page, so it frees no pages.
- A split in mid-page never slides. It needs a free range of addresses for one part, at the same
  offset in a page, and that range may include the part's own pages.
