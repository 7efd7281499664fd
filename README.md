# remap

A large-block allocator that grows and joins huge byte arrays by rearranging a simulated page table,
so that an array never needs room for a second copy of itself. Each array, or *block*, is a
contiguous range of virtual addresses on scattered pages of one byte region, which also holds the
page table.

Add it to a program with `stet add DIR sky/remap`, where DIR is this folder.

```stet
import sky/remap { Region }

fn main() {
  var region = Region.new(pages: 1024)  // 4 MiB, in pages of 4 KiB.
  archive = region.allocate(1_000_000)
  region.prepend(archive, "header")

  // A block that's made to follow another can be joined to it without being copied.
  tonight = region.allocate_after(archive, 0)
  region.append(tonight, List.filled(3_000_000, u8(7)))
  report = region.join(archive, tonight)

  // Prints "remap: copied 576 of 4000006 bytes".
  copied = report.work.bytes_copied
  Console.print("{report.method}: copied {copied} of {region.size(archive)} bytes")
}
```

demo/main.stet shows all three methods. Build it with `stet build demo/main.stet -o tmp/demo`.

## Calls

| On a `Region` | What it does |
|-|-|
| `Region.new(pages, options)` | Makes a region. `Options` has `page_size`, `costs`, and `address_ratio`, the virtual pages for each physical one (8). |
| `allocate(size)`, `free(block)` | Makes a block of zeros, or gives one back. |
| `allocate_after(left, size)`, `allocate_before(right, size)` | Makes a block that lines up with another, for a later join. |
| `append(block, bytes)`, `prepend(block, bytes)` | Grows a block, and returns a `Report` of the method, the work and its cost. |
| `grow(block, front, back)` | The same, with zeros at either end. |
| `join(left, right)` | Puts `right` at the end of `left`, ends `right`, and returns a `Report`. It needs no free pages. |
| `read(block, at, size)`, `write(block, at, bytes)` | Copies bytes out or in. |
| `scan(block, at, size, visit)` | Lends bytes to `visit` a page at a time, without copying. |
| `size(block)`, `address(block)`, `free_pages()`, `page_size()` | A block's address may change when it's grown or joined. Its handle doesn't. |
| `translate(address)`, `bytes()` | Where a virtual address leads in the region, and the region itself. |
| `compact()` | Packs all blocks at the lowest addresses. Call it after `out_of_addresses`, and try again. |

A call fails with a `Refusal`: `out_of_pages`, `out_of_addresses`, `no_such_block`, `same_block`,
`out_of_bounds` or `region_too_large`.

## The cost model

| Method | What happens | When it's possible |
|-|-|-|
| `extend` | No byte changes its address. | The addresses beside the block are free, or two blocks already touch. |
| `remap` | Pages get new addresses, and their data stays put. A join copies one partial page, at the seam. | There's a free range, counting the blocks' own. For a join, the right block has to start at the offset in a page where the left one ends. |
| `copy` | A whole block is copied. Each old page is freed as soon as it's read. | There's a free range, counting the blocks' own. |

    cost = 1 × bytes copied + 16 × pages mapped + 16 × pages remapped + 2048 if any is remapped

Those prices are the defaults in `Costs`, and the last stands for a TLB flush. The cheapest possible
method is used. So a tiny block is copied rather than remapped, and **if two blocks don't line up,
joining them copies one of them,** normally the smaller.

On one test machine, joining two 8 GiB arrays in a full 16 GiB region took 5 ms by remapping and 1 s
by copying, and the process peaked at 16.04 GiB. test/huge.stet prints such timings.

## What's proved, and what's tested

Proved, for calls that return:
- A call that fails leaves the region exactly as it was.
- A growth that's reported as `extend` or `remap` counts no bytes copied, and such a join counts
  less than one page.
- At the addresses that it's offered, the planner picks the cheapest way to grow or join that it
  knows. Finding those addresses, and the planner's estimate of each way's work, are only tested.

Only tested, by random calls on small regions against plain lists, and by filling a 4.1 GiB region:
- Every array keeps its bytes, in order.
- No physical page is in two arrays, and none is lost.
- No other address would have been cheaper, and a call is refused only if none would do. That's
  among those where a block keeps its bytes' offsets in their pages, as NOTES.md says.
- The report matches what happened in the page table, and a copy works in a full region.

Indexes and arithmetic that the compiler couldn't prove safe are checked at run time.
