# Notes

## Open questions
- **What should a join do when the two blocks don't line up?** A page table keeps each byte's offset
  in its page, so no remapping can join a block that ends 100 bytes into a page to one that starts
  at the top of a page. Such a join copies one of the blocks, a page at a time, and needs no room
  for a second copy. A caller avoids that by allocating one block to fit the other. The alternative
  is a table with partly filled pages in mid-array, where every lookup becomes a search.

## Rules that must always hold
1. Growing or joining never loses, changes or reorders an array's bytes, or touches another array's.
2. No physical page belongs to two arrays, and none is lost: each is free or in exactly one array.
3. An array never needs room for a second copy of itself. A remap copies less than one page.
4. Of the methods that would work, the cheapest under the stated costs is used.
5. A call that fails leaves everything as it was.
6. The work that's reported is the work that was done.
