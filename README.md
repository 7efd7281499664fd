# remap

This Stet package is an allocator for byte arrays so large that a second copy wouldn't fit in
memory, such as a telescope's archive of exposures. It grows, joins and shortens them by rearranging
a simulated page table, so that their data can usually stay where it is.

You make one *region* of memory, and allocate arrays, or *blocks*, in it. Each block has a
contiguous range of virtual addresses, though its pages may be scattered.

## Getting started

In an empty folder, make a project and add the package. DIR is the folder that has this README.

```sh
stet new . tool empty
stet add DIR sky/remap
```

Put this in src/main.stet. It adds a night's exposures to an archive, in a region that's too small
to hold both twice.

```stet
import sky/remap { Region }

fn main() {
  var region = Region.new(pages: 1024)  // 4 MiB, in pages of 4 KiB.
  archive = region.allocate(1_000_000)
  region.prepend(archive, "header")

  // This block lines up with the archive, so their join needn't copy it. See "Lining up", below.
  tonight = region.allocate_after(archive, 0)
  region.append(tonight, List.filled(3_000_000, u8(7)))
  report = region.join(archive, tonight)

  copied = report.work.bytes_copied
  Console.print("{report.method}: copied {copied} of {region.size(archive)} bytes")
}
```

Then `stet run src/main.stet` prints `remap: copied 576 of 4000006 bytes`. The package's
demo/main.stet is a longer example.

## Calls

| On a `Region` | What it does |
|-|-|
| `Region.new(pages, options)` | Makes a region. `Options` has `page_size`, `costs` and `address_ratio`, which is the number of virtual pages for each physical one (8). |
| `allocate(size)`, `free(block)` | Makes a block of zeros, or gives one back. |
| `allocate_after(left, size)`, `allocate_before(right, size)` | Makes a block that [lines up](#lining-up) with another, for a later join. |
| `append(block, bytes)`, `prepend(block, bytes)` | Grows a block, and returns a `Report` of the method, the work and its cost. |
| `grow(block, front, back)` | Does the same with zeros, at either end or both. |
| `join(left, right)` | Puts `right` at the end of `left`, ends `right`, and returns a `Report`. |
| `trim(block, front, back)` | Removes bytes from either end or both. The rest don't move. |
| `roll(block, drop, bytes)` | Trims `drop` bytes from the front, appends `bytes`, and returns the append's `Report`. |
| `split(block, at)` | Leaves the first `at` bytes in the block, and returns a new block with the rest, and a `Report`. |
| `cut(block, at, size)` | Removes that range, closes the gap, and returns a `Report`. |
| `read(block, at, size)`, `write(block, at, bytes)` | Copies bytes out or in. |
| `scan(block, at, size, visit)` | Lends bytes to `visit` a page at a time, without copying. |
| `size(block)`, `address(block)`, `free_pages()`, `page_size()` | Returns that number. A block's address may change, but its handle doesn't. An empty block has no address. |
| `translate(address)`, `bytes()` | Returns where a virtual address leads in the region, or the region itself. |
| `compact()` | Packs all blocks at the lowest addresses. |

A call that fails changes nothing. Its `Refusal` is `out_of_pages`, `out_of_addresses`,
`no_such_block`, `same_block`, `out_of_bounds` or `region_too_large`.

After `out_of_addresses`, compact and try once more. That always makes room, unless `address_ratio`
is 1. Even a roll that adds no more than it drops can need this:

```stet
fn roll_on(edit region: Region, window: Block, exposure: [u8]) -> Report {
  region.roll(window, exposure.size, exposure) catch :out_of_addresses {
    region.compact()
    region.roll(window, exposure.size, exposure)
  }
}
```

## Warnings and limits

- **Use a handle only with the region that it came from.** In another one, it can read, overwrite or
  free the wrong block.
- **Joining blocks that don't line up copies one of them,** normally the smaller.
- **Leave a rolling window one page more than its bytes need,** or any roll may copy all of it.
- **A cut copies one side of the block,** unless it's at an end or its size is a multiple of the
  page size. So many cuts in one block take quadratic time. Move the bytes that you keep in one pass
  of `read` and `write` instead, and then `trim`.
- **`allocate_after` can need one page more than `allocate`,** since its block may start in
  mid-page. So can `allocate_before`. They may be refused even though the joined array would fit.
- Removed bytes aren't wiped, so `bytes()` may show them until their place is used again.
- A size that's negative or over 2^56, for a new region, a new block or `grow`, panics before the
  call begins.
- A region may have up to 2^32 pages, with its table, and 2^48 bytes of addresses. Asking for more
  memory than the host will give ends the program.

## How a method is chosen

A call uses the cheapest of three methods that's possible.

| Method | What happens | When it's possible |
|-|-|-|
| `extend` | No byte changes its address. | The addresses beside the block are free, or two blocks already touch. |
| `remap` | Pages get new addresses, and at most one partial page is copied. | There's a free range of addresses, which may include the blocks' own. For a join, the blocks also have to line up. |
| `copy` | A whole block is copied, or a whole part of one that's split or cut. Each old page is freed as soon as it's read. | There's a free range. |

    cost = 1 × bytes copied + 16 × pages mapped + 16 × pages remapped + 2048 if any is remapped

Those are the default `Costs`, and the last stands for a TLB flush. So a tiny block is copied rather
than remapped. A tie goes to the way that copies fewer bytes, and then to the one that remaps fewer
pages. A roll is priced as a growth of the bytes that it keeps, and `compact` pays for one flush.

A growth keeps each byte's offset in its page, and a join keeps those of at least one block. That
can take one more page than the bytes need. If none is free, the bytes *slide*, which means that all
of them are copied into as few pages as will hold them. If it's addresses that are lacking, the call
is refused, and after `compact()` it works without a slide. At an `address_ratio` of 1, where
compacting may not help, the bytes slide then too.

A split in mid-page or a cut inside a block leaves one part at its addresses, and moves the other.
If all else is tied, the earlier part stays. Any other split moves nothing, and a cut at an end is a
trim.

On one test machine, joining two 8 GiB arrays in a full 16 GiB region took 5 ms by remapping and 1 s
by copying, and the process peaked at 16.06 GiB. test/huge.stet prints such timings.

## Lining up

`left` and `right` *line up* if `right` starts at the offset in a page where `left` ends. Those two
ends are the *seam*, and the others are the *far ends*. `allocate_after`, `allocate_before` and
`split` make blocks that line up, but **the region doesn't keep them so.** Each later call takes its
own cheapest way, even if saving 80 bytes now makes the join copy a megabyte.

| A call on either block | They still line up |
|-|-|
| `read`, `scan`, `write`, `compact`, or any that's refused | Always. |
| `trim`, `append`, `prepend`, `grow`, `roll` | If the block doesn't slide, and what it gains or loses at the seam is a multiple of the page size. The far end may change by any amount. |
| `split` | Always, for the part that has the seam. |
| `cut` | If its size is a multiple of the page size. Any other cut may end it, however small or far from the seam. |
| `join` with a third block | If that's at the far end and lines up there, and the join doesn't slide. Any other join may end it, however small the third block is. |

**A report doesn't always show it.** An empty block has no bytes to copy, so it reports `extend`
even if it loses its offset, and so does a roll that drops every byte. A `copy` may have kept every
offset. To tell, look just before the join:

```stet
fn line_up(region: Region, left: Block, right: Block) -> Bool? {
  left_end = (try region.address(left)) + region.size(left)
  right_start = try region.address(right)
  (left_end - right_start) % region.page_size() == 0
}
```

That's none if a block is empty, so ask again once it has bytes. Even if they line up, a join copies
a tiny block where that's cheaper, and at an `address_ratio` of 1 it may have to slide both.

## What's proved

These hold for every size, page size and set of prices. The claims are on the calls in remap.stet,
and in laws.stet. Here a roll counts as a growth of the bytes that it keeps.

- **Bytes stay in order.** After each call, a block has just the bytes that were kept, added or
  written, in order, and `read` returns them. New space is all zeros. Other blocks keep their bytes,
  and only `compact` moves them.
- **No page is shared or lost.** Each page for data is either free or in exactly one block.
- **There's never a second copy.** A growth needs only the free pages that it adds, and a roll can
  reuse those that it drops. A join needs none, and a split needs one at most. A copy works through
  two extra pages that every region holds back.
- **A trim or a cut always works,** unless the handle or the range is bad. A trim moves nothing.
- **A remap copies less than a page,** and a report's `bytes_copied` is exactly the number of old
  bytes that moved.
- **A growth, a join, a split or a cut takes the cheapest way,** as described above, and reports its
  price. Bytes slide only if there's no room to keep their offsets. At an `address_ratio` of 2 or
  more, no join slides, and nor does a growth that can have one page more than its bytes need.
- **`allocate_after`, `allocate_before` and `split` make blocks that line up.**
- **A refusal changes nothing, and gives the true reason.** A growth or a join is refused for room
  only if the result fits nowhere, or in place of a slide as described above. A new block or a split
  is refused for room only if there's none at the offsets that it needs.
- **Compacting makes room.** At an `address_ratio` of 2 or more, a growth or a join that comes right
  after `compact` isn't refused for addresses.
- **No call stops halfway.** `Region.new`, `read` and every call that changes a region end without a
  panic, unless memory runs out or there are 2^48 gaps between blocks.

"Cheapest" is proved of each call alone, and not of a series of calls. The proofs rely on Stet's own
libraries, including some claims that those assume without proof.

## What's only tested

Most of these are tested by random calls on small regions, against plain lists and a search of every
address.

- `scan` lends the right bytes and refuses a bad range, and `Region.new` refuses only a region
  that's too large.
- A report's counts of pages are what changed in the page table, and a growth's or a join's report
  names the right method.
- `compact` keeps the blocks' order, takes the cheapest way, reports it, and takes no pages. After
  it, a new block or a split has its addresses, and a call that was refused in place of a slide
  works without one.
- A block that keeps growing seldom moves or slides, and a slide keeps words aligned.
- The calls listed under "Lining up" keep two blocks lined up.
- A freed handle is never given to a later block.
- A roll ends just as a trim and an append would, and a window with room can roll on for 200,000
  steps without being copied.
- The built code works past 4 GiB. That test, test/huge.stet, needs 4.1 GiB of memory.
- A program that uses the package can be released. Its first release proves some of these claims
  again, which takes up to a minute.

Speed and peak memory are only measured. Some indexes and arithmetic are still checked at run time.
