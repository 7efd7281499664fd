# remap

A large-block allocator that grows, joins, trims, splits and cuts huge byte arrays by rearranging a
simulated page table, so that an array never needs room for a second copy of itself. Each array, or
*block*, is a contiguous range of virtual addresses on scattered pages of one byte region, which
also holds the page table.

Add it to a program with `stet add DIR sky/remap`, where DIR is this folder.

```stet
import sky/remap { Region }

fn main() {
  var region = Region.new(pages: 1024)  // 4 MiB, in pages of 4 KiB.
  archive = region.allocate(1_000_000)
  region.prepend(archive, "header")

  // This block lines up with the archive, so their join needn't copy it. Not every call keeps it
  // that way: see "Lining up", below.
  tonight = region.allocate_after(archive, 0)
  region.append(tonight, List.filled(3_000_000, u8(7)))
  report = region.join(archive, tonight)

  // Prints "remap: copied 576 of 4000006 bytes".
  copied = report.work.bytes_copied
  Console.print("{report.method}: copied {copied} of {region.size(archive)} bytes")
}
```

demo/main.stet shows all three methods. Build it with `stet build demo/main.stet -o tmp/demo`.

## Calls

| On a `Region` | What it does |
|-|-|
| `Region.new(pages, options)` | Makes a region. `Options` has `page_size`, `costs`, and `address_ratio`, the virtual pages for each physical one (8). |
| `allocate(size)`, `free(block)` | Makes a block of zeros, or gives one back. |
| `allocate_after(left, size)`, `allocate_before(right, size)` | Makes a block that [lines up](#lining-up) with another, for a later join. |
| `append(block, bytes)`, `prepend(block, bytes)` | Grows a block, and returns a `Report` of the method, the work and its cost. |
| `grow(block, front, back)` | The same, with zeros at either end. |
| `join(left, right)` | Puts `right` at the end of `left`, ends `right`, and returns a `Report`. It needs no free pages. |
| `trim(block, front, back)` | Removes bytes from either end, or both. The rest don't move. It needs no free pages or addresses. |
| `roll(block, drop, bytes)` | Trims `drop` bytes from the front, appends `bytes`, and returns the append's `Report`. The new bytes can use the pages and addresses that the dropped ones give up. If they still don't fit, nothing is dropped. |
| `split(block, at)` | Leaves the first `at` bytes in the block, and returns a new block with the rest, and a `Report`. The two line up for a later join. It needs one free page, unless it's at a page boundary or an end. |
| `cut(block, at, size)` | Removes that range, closes the gap, and returns a `Report`. It needs no free pages or addresses. |
| `read(block, at, size)`, `write(block, at, bytes)` | Copies bytes out or in. |
| `scan(block, at, size, visit)` | Lends bytes to `visit` a page at a time, without copying. |
| `size(block)`, `address(block)`, `free_pages()`, `page_size()` | A block's address may change when it's grown, rolled, joined, split or cut. Its handle doesn't, even if the block is emptied. |
| `translate(address)`, `bytes()` | Where a virtual address leads in the region, and the region itself. |
| `compact()` | Packs all blocks at the lowest addresses. Call it after `out_of_addresses`, and try once more. That always makes room, unless `address_ratio` is 1. |

A call fails with a `Refusal`: `out_of_pages`, `out_of_addresses`, `no_such_block`, `same_block`,
`out_of_bounds` or `region_too_large`.

**Use a handle only with the region that it came from.** It isn't tied to that region, so in another
one it can read, overwrite or free the wrong block.

## The cost model

A growth or a join uses one of three methods:

| Method | What happens | When it's possible |
|-|-|-|
| `extend` | No byte changes its address. | The addresses beside the block are free, or two blocks already touch. |
| `remap` | Pages get new addresses, and their data stays put. A join copies one partial page, at the seam. | There's a free range, counting the blocks' own. For a join, the right block has to start at the offset in a page where the left one ends. |
| `copy` | A whole block is copied. Each old page is freed as soon as it's read. | There's a free range, counting the blocks' own. |

    cost = 1 × bytes copied + 16 × pages mapped + 16 × pages remapped + 2048 if any is remapped

Those prices are the defaults in `Costs`, and the last stands for a TLB flush. The cheapest possible
method is used. So a tiny block is copied rather than remapped, and **if two blocks don't line up,
joining them copies one of them,** normally the smaller. `compact` is priced as one call, so the
blocks that it moves share one flush.

So that blocks which line up go on doing so, a growth keeps each byte's offset in its page, and a
join keeps those of at least one block. That can take one more page than the bytes need. If no page
is free for that, the bytes *slide*: all of them are copied into as few pages as will hold them. **A
block that has slid may no longer line up with its partner.**

If there are enough pages but no range of addresses, the call is refused with `out_of_addresses`.
After `compact()` it works, and doesn't slide. Only at an `address_ratio` of 1, where compacting may
not help, do bytes slide for want of addresses too.

A roll is priced as a growth of the bytes that it keeps, so it too may move or slide them. **Leave a
window one page more than its bytes need,** or any roll may have to copy all that it keeps. With
that page and an `address_ratio` of 2 or more, it never slides. But once other blocks have broken up
the free addresses, even a roll that adds no more than it drops may be refused. It has then dropped
nothing, so compact and try again:

```stet
fn roll_on(edit region: Region, window: Block, exposure: [u8]) -> Report {
  region.roll(window, exposure.size, exposure) catch :out_of_addresses {
    region.compact()
    region.roll(window, exposure.size, exposure)
  }
}
```

A split or a cut has the same prices. Its method is `copy` if a whole part or side is copied, else
`remap` if a page is remapped, else `extend`. A tie goes to the way that copies fewer bytes, then to
the one that remaps fewer pages, and then to the one that keeps the earlier bytes' addresses.

- **A split** at a page boundary or an end moves nothing. Anywhere else, one part keeps its
  addresses and the other goes to a free range, which may include its own pages. It's copied whole,
  or else remapped while one part's edge of the seam page is copied. It never slides.
- **A cut** at an end is a trim. Anywhere else, one side keeps its addresses and the other comes to
  meet it, as in a join. **Unless the cut's size is a multiple of the page size, that side is
  copied.**

On one test machine, joining two 8 GiB arrays in a full 16 GiB region took 5 ms by remapping and 1 s
by copying. Splitting a 16 GiB array in half took 14 ms, and a cut in its middle took 3 ms by
remapping and 0.75 s by copying. Rolling it on by 4 MiB took 0.6 ms. The process peaked at
16.06 GiB. test/huge.stet prints such timings.

## Lining up

`left` and `right` *line up* if `right` starts at the offset in a page where `left` ends. Those two
ends are the *seam*, and the others are the *far ends*. `allocate_after`, `allocate_before` and
`split` make blocks that line up, but **the region doesn't keep them so.** Each later call takes its
own cheapest way, even if saving 80 bytes now makes the join copy a megabyte.

| A call on either block | They still line up | They may not |
|-|-|-|
| `read`, `scan`, `write`, `compact` | Always. | |
| `trim` | At the far end, or by a multiple of the page size at the seam. | By any other amount at the seam. |
| `append`, `prepend`, `grow`, `roll` | The same, for what's added and what's dropped, if the block doesn't slide. | By any other amount at the seam, or if it slides. |
| `split` | Always, for the part that has the seam. | |
| `cut` | If its size is a multiple of the page size. | Any other cut, however small or far from the seam. |
| `join` with a third block | At the far end, if the third lines up there too, and the join doesn't slide. | Any other join, however small the third block is. |

A call that's refused, or is on other blocks, leaves them as they were.

**A report doesn't always show it.** An empty block has no bytes to copy, so it reports `extend`
even if it slides as it grows, or takes the offset of a block that's joined to it. So does a roll
that drops every byte. And a `copy` may have kept every offset. To tell, look just before the join:

```stet
fn line_up(region: Region, left: Block, right: Block) -> Bool? {
  left_end = (try region.address(left)) + region.size(left)
  right_start = try region.address(right)
  (left_end - right_start) % region.page_size() == 0
}
```

That's none if a block is empty, since it has no address. Joining it now would copy nothing, but ask
again once it has bytes. A join of blocks that line up still copies one whole where that's the
cheapest way, as it is for a tiny block, and at an `address_ratio` of 1 it may have to slide both.

## What's proved, and what's tested

The claims are on the calls in remap.stet. terms.stet defines their words, ways.stet the costs that
they compare with, and laws.stet has what's true of every region. Proved, for every size, page size
and set of prices:

- **Bytes stay in order.** After a growth or a join, the block has just its old bytes and the added
  ones, in order. After a trim or a cut, it has just those that were kept, and a split's two blocks
  have the first bytes and the rest. A trim leaves each kept byte at its address and its place in
  the region. A new block is all zeros, and so is what `grow` adds, so removed bytes don't come
  back. `write` changes only its range, and `read` returns the bytes that the page table leads to.
  No other block's bytes, addresses or pages change, except in `compact`, which keeps every block's
  bytes and leaves no holes between them.
- **No page is shared or lost.** Each physical page for data is either free or in exactly one block.
  No block is on the page table, and `free_pages()` is the region's pages less those of its blocks.
- **There's never a second copy.** A growth needs only the free pages that it adds, and a join needs
  none, even if it copies. A copy works through two extra pages that every region holds back.
- **A trim or a cut always works,** unless the handle or the range is bad.
- **A split takes one free page at most:** one in mid-page, and none elsewhere. Its two parts line
  up. In mid-page it also needs a free range of addresses for one part, at the same offset in a
  page, while the other stays where it is.
- **A roll needs room only for its result,** which may use all of the block's old pages and
  addresses. So one that adds no more than it drops is never refused for pages, though it may copy
  all that it keeps. It's refused for addresses only in place of a slide. After a roll, the block
  has the bytes that weren't dropped and the new ones, in order. From here on, "a growth" includes a
  roll's growth of the bytes that it keeps.
- **With an `address_ratio` of 2 or more, bytes slide only for want of a page.** A growth that could
  have one page more than its bytes need never slides, and nor does any join.
- **A remap copies less than a page.** A report's `bytes_copied` is exactly the number of old bytes
  that end up somewhere else in the region. Unless the method is `copy`, that's none for a growth,
  and less than a page for a join, a split or a cut.
- **A growth or a join takes the cheapest way that doesn't slide,** at any address with room. A
  growth may keep or copy the whole block. A join may copy nothing, one partial page at the seam,
  one block or both. A tie goes to fewer bytes copied, and then to fewer pages remapped. The report
  has that way's work and price. Bytes slide only if there's no other way, and then into the fewest
  pages.
- **A split or a cut takes the cheapest way to move one part or side.** The other keeps its
  addresses. The report has that way's method, work and price, and ties go as the cost model says.
  Where nothing has to move, it's `extend` and no work.
- **A refusal changes nothing, and gives the true reason:** a bad handle or range, too few pages, or
  too few addresses. A growth or a join is refused for room only if the result fits nowhere, with
  the other blocks left where they are, or if the `address_ratio` is 2 or more and it has the pages
  to do without a slide, but not the addresses. A new block is refused for room only if it fits
  nowhere at the offset in a page that its call asks for.
- **Compacting makes room.** With an `address_ratio` of 2 or more, a growth or a join that comes
  right after `compact` isn't refused for addresses.
- **No call stops halfway.** `Region.new`, `read` and every call that changes a region end, and
  don't panic, unless memory runs out or there are 2^48 gaps between blocks. But a size that's
  negative or over 2^56, for a new region, a new block or `grow`, panics before the call begins.

"Cheapest" is proved of each call alone. Nothing is proved about the cost of a series of calls,
which depends on where the earlier ones put the blocks.

The proofs rely on Stet's own libraries, including some claims that those assume without proof.

Only tested, mostly by random calls on small regions against plain lists and a search of every
address:
- What `scan` lends and refuses, and that `Region.new` refuses only a region that's too large.
- That a report's counts of pages are what a caller sees change in the page table. They're proved
  only to be those of a way to get to the new addresses.
- That a growth's or a join's report names the right method. The claims would let any join call
  itself a `copy`.
- That `compact` keeps the blocks' order, takes the cheapest mix of copies and remaps, returns the
  right total, and makes room for a new block or a split at an `address_ratio` of 2 or more. Also
  that it takes no pages, so a call that was refused in place of a slide then works without one.
- That a block that keeps growing is given room, so that it's seldom moved and seldom slides, and
  that a slide keeps words aligned.
- That the calls listed under "Lining up" keep two blocks lined up.
- That a freed handle is never given to a later block. Stet's IdMap promises that.
- That a roll ends at the very address that a trim and an append would, with as many pages free.
- That the built code works past 4 GiB. test/huge.stet fills, joins, splits, cuts, trims and rolls
  4.1 GiB, and needs that much memory. test/past_4_gib.stet touches a few bytes of an 8 GiB region.
- That a window of exposures can be rolled on, or trimmed and appended to, a hundred times with no
  byte copied, in test/window.stet. In test/kept_exposures.stet, one goes on for 200,000 steps while
  exposures are split off and kept, and no roll or append copies it.
- That a program which uses the package can be released. Its release proves some of these claims
  again, which takes up to a minute the first time. test/release.sh ships the first example and a
  caller of every call, and slow/release_each_call.sh ships one for each call alone.

Speed and the process's peak memory are only measured. Some indexes and arithmetic are still checked
at run time.
