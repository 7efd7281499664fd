# Reviews

## 2027-01-07, at d8a698e

One bug, in running time. No bytes were lost or changed in anything that I tried.

### Bug: a window with pages to spare ends up copied whole on every roll

**Input.** Default options. A window holds the last 10,000 exposures, 230 MB, in a region with 150
pages more than it needs. Every 10,000th exposure that leaves it is kept, as its own array.

```stet
var region = Region.new(56_400)
var window = region.allocate(10_000 * 23_040)
exposure = List.filled(23_040, u8(1))
for step in 1..=200_000 {
  if step % 10_000 == 0 {
    (rest, _) = region.split(window, 23_040)
    window = rest
    region.append(window, exposure)
  } else {
    region.roll(window, 23_040, exposure)
  }
}
```

**The right answer** is about a second, with few slides or none. README.md says that a block is given
room, so that it "seldom slides", and that the way to keep rolls from copying is to leave the window
one spare page. Dozens are free throughout, and only an eighth of the addresses are in use, by 21
blocks at most, whose addresses the allocator chose.

**What it did.** The first 160,000 steps took 0.4 s. Each of the other 40,000 reported `copy`, and
the run took **533 s**. Step 160,001 copied 230,376,960 bytes, and left 54 pages free. No call was
refused, so the caller never gets the `out_of_addresses` that README.md gives as the cue to compact.
The run takes 0.5 s with one `compact()` after step 160,001, and 0.3 s with no splits.

For a quicker case, take 1,913 pages, 103 exposures of 46,080 bytes, and a split at every 200th of
12,000 steps. 3,500 steps copy the window, from step 5,002 on, when 454 pages are free. It takes an
unlucky mix of sizes: 3 of 1,000 small random runs of this kind slid, and so did at least a dozen of
655 with larger windows and under 200 spare pages.

### For the owner to decide

These are named in README.md, NOTES.md or a comment, and I saw each one happen.
- **A window with no spare page can be copied by every roll.** In a full 1 GiB region, a hundred
  rolls of 8 bytes took 4.4 s, against 2 ms with one more page.
- **An empty block can slide and report `extend`,** so nothing says that it no longer lines up. In
  490 pages, make A by `allocate(1_000_000)` and B by `allocate_after(A, 0)`, and append 1,003,000
  bytes to B. `join(A, B)` then copies 1,000,000 bytes.
- **A bad size ends the program.** `allocate` panics for -1, and for `Int.max_value()` too, where
  `out_of_pages` might be expected. A size read from a damaged file could be either.
- **Removed bytes aren't wiped,** so whoever is given `bytes()` can read a freed array.

A handle from one region did overwrite a block of another. The owner has already accepted that.

### What else I tried, and found right

- README.md's example, from another project by `stet add`, and test/huge.stet on 8,400 MiB, which
  peaked at 8,438 MiB.
- Three million random steps against plain lists, in regions of 0 to 60 pages of 1 to 4,096 bytes,
  with prices of 0 and 2^32 - 1 among others, so with many ties. No refusal changed a byte, each
  method fitted its work, and compacting cured every `out_of_addresses` at a ratio of 2 or 8.
- The least and greatest Ints, and one byte too many, in `scan`, `read`, `trim`, `cut`, `split` and
  `roll`. Rolling in a borrow of the region's own bytes doesn't compile.
- 10,000 appends, prepends, rolls, joins, splits or cuts, on 128 MiB and on 1 GiB, with and without
  small blocks allocated between them. Each run took under 0.1 s.
- 3,000 windows that rolled while small blocks were allocated and kept. None slid. Some larger ones
  were remapped on about every second roll, which cost little time.
