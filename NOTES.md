# Notes

## Open questions
- **What should a join do when the two blocks don't line up?** A page table keeps each byte's offset
  in its page, so no remapping can join a block that ends 100 bytes into a page to one that starts
  at the top of a page. Such a join copies one of the blocks, a page at a time, and needs no room
  for a second copy. A caller avoids that by allocating one block to fit the other. The alternative
  is a table with partly filled pages in mid-array, where every lookup becomes a search.
- **Should bytes also slide where that's merely cheaper?** Today they slide only if nothing else
  fits. A slide can save one page, so putting a byte in front of a 1-byte block that has to move
  costs 33, where sliding would cost 17. Always taking that saving would follow "the cheapest
  feasible method" to the letter, but a new block would soon stop lining up with its partner, and
  their join would copy a whole array.
- **Must all bookkeeping be in the region?** The spec only puts the page table there. The pool of
  free pages is there too, but the list of blocks and the index of free addresses are on the heap,
  so that the region's size doesn't limit the number of blocks. They take under 100 bytes a block.
- **Should a handle be tied to its region?** It isn't, so in another region it's refused, or reads,
  overwrites or frees some other block. Telling regions apart takes an id from the caller, or the
  Random port, which every importer would have to grant.
- **Should an `address_ratio` of 1 be allowed?** It is, and has the smallest page table, but even a
  compacted region can then be out of addresses. Requiring 2 would make `compact` a sure cure.

## Rules that must always hold
1. Growing or joining never loses, changes or reorders an array's bytes, or touches another array's.
2. No physical page belongs to two arrays, and none is lost: each is free or in exactly one array.
3. An array never needs room for a second copy of itself. A remap copies less than one page.
4. Of the methods that would work, the cheapest under the stated costs is used, with a slide as the
   last resort. A growth or a join is refused only if it fits at no address.
5. A call that fails leaves everything as it was.
6. The work that's reported is the work that was done.

## Other rules that a user would notice
- Compacting keeps each byte's offset in its page, so it frees no pages.
- A block that slides starts at the top of a page, unless it's growing at its front. Then its offset
  is the largest power of two that fits, so an array of 2-, 4- or 8-byte words stays aligned.
- A tie in cost goes to the plan that copies fewer bytes, and then to the one that remaps fewer pages.
- Filling in added bytes and freeing pages aren't counted as work.
- A block that's placed or moved gets half its length in free addresses on each side, if a gap has
  that. The room isn't reserved, and later blocks may take it.
- An empty block has no pages and no address, but remembers the offset that it was made to fit.
- A region has two more pages than were asked for, which only a copy in progress uses.
- A region may have up to 2^32 pages, with its table, and 2^48 bytes of addresses. Asking for more
  memory than the host will give ends the program, like any other allocation.
- A negative size for a new or growing block is the caller's bug, and panics before any change.
