# Reviews

## 2027-01-07, at d8a698e

One bug, in running time. No bytes were lost or changed in anything that I tried.

### Bug: a window with pages to spare ends up copied whole on every roll

**Input.** Default options. A window holds the last 10,000 exposures, 230 MB, in a region with 150
pages more than it needs. Every 10,000th exposure that leaves it is kept, as its own array.

```stet
var region = Region.new(56_400)
var window = region.allocate(10_000 * 23_040)
exposure = List.filled(23_040, u8(1))
for step in 1..=200_000 {
  if step % 10_000 == 0 {
    (rest, _) = region.split(window, 23_040)
    window = rest
    region.append(window, exposure)
  } else {
    region.roll(window, 23_040, exposure)
  }
}
```

**The right answer** is about a second, with few slides or none. README.md says that a block is given
room, so that it "seldom slides", and that the way to keep rolls from copying is to leave the window
one spare page. Dozens are free throughout, and only an eighth of the addresses are in use, by 21
blocks at most, whose addresses the allocator chose.

**What it did.** The first 160,000 steps took 0.4 s. Each of the other 40,000 reported `copy`, and
the run took **533 s**. Step 160,001 copied 230,376,960 bytes, and left 54 pages free. No call was
refused, so the caller never gets the `out_of_addresses` that README.md gives as the cue to compact.
The run takes 0.5 s with one `compact()` after step 160,001, and 0.3 s with no splits.

For a quicker case, take 1,913 pages, 103 exposures of 46,080 bytes, and a split at every 200th of
12,000 steps. 3,500 steps copy the window, from step 5,002 on, when 454 pages are free. It takes an
unlucky mix of sizes: 3 of 1,000 small random runs of this kind slid, and so did at least a dozen of
655 with larger windows and under 200 spare pages.

### For the owner to decide

These are named in README.md, NOTES.md or a comment, and I saw each one happen.
- **A window with no spare page can be copied by every roll.** In a full 1 GiB region, a hundred
  rolls of 8 bytes took 4.4 s, against 2 ms with one more page.
- **An empty block can slide and report `extend`,** so nothing says that it no longer lines up. In
  490 pages, make A by `allocate(1_000_000)` and B by `allocate_after(A, 0)`, and append 1,003,000
  bytes to B. `join(A, B)` then copies 1,000,000 bytes.
- **A bad size ends the program.** `allocate` panics for -1, and for `Int.max_value()` too, where
  `out_of_pages` might be expected. A size read from a damaged file could be either.
- **Removed bytes aren't wiped,** so whoever is given `bytes()` can read a freed array.

A handle from one region did overwrite a block of another. The owner has already accepted that.

### What else I tried, and found right

- README.md's example, from another project by `stet add`, and test/huge.stet on 8,400 MiB, which
  peaked at 8,438 MiB.
- Three million random steps against plain lists, in regions of 0 to 60 pages of 1 to 4,096 bytes,
  with prices of 0 and 2^32 - 1 among others, so with many ties. No refusal changed a byte, each
  method fitted its work, and compacting cured every `out_of_addresses` at a ratio of 2 or 8.
- The least and greatest Ints, and one byte too many, in `scan`, `read`, `trim`, `cut`, `split` and
  `roll`. Rolling in a borrow of the region's own bytes doesn't compile.
- 10,000 appends, prepends, rolls, joins, splits or cuts, on 128 MiB and on 1 GiB, with and without
  small blocks allocated between them. Each run took under 0.1 s.
- 3,000 windows that rolled while small blocks were allocated and kept. None slid. Some larger ones
  were remapped on about every second roll, which cost little time.

## 2027-01-08, at 8cf558f

One new bug, in shipping a caller. The bug above is still open. No bytes were lost or changed.

### Bug: a program that imports the package and allocates a block can't be released

**Input.** With Stet 20270105, make a project by `stet new caller tool`, and run
`stet add DIR sky/remap` in it, as README.md says. Delete the starter's src/rules.stet,
src/main.tests and test/, put README.md's example in src/main.stet, and run `stet release`.

**The right answer** is a release that prints "remap: copied 576 of 4000006 bytes". SPEC.md asks for
"a package that other programs import", and this caller has no claims of its own.

**What it did.** It built nothing, and ended with:

    release: FAILED: the claim at deps/sky.remap/remap.stet:981 isn't proved.

It said that the search had reached its limit, and that 70 more claims were held up. The caller's
`stet prove --thorough` fails too. So does releasing a copy of demo/main.stet, or a caller that only
makes a region, calls `allocate(1)` and prints `free_pages()`. Without the `allocate`, it passes.

I found no way around it. It didn't help to run `stet prove deps` first, which passes, or to copy
the package's proofs/found into the caller's. The caller's `stet build` and `stet test` work, and so
does `stet release` in this folder, of the package or of the demo, so it shows only from outside.

### For the owner to decide

These follow from README.md or NOTES.md, and I saw each one happen. A is `allocate(1_000_000)`, in
1,024 pages unless a number is given.
- **A small join or cut can spoil a later large join, and its report doesn't say so.** Make B by
  `allocate_after(A, 0)`, and join `allocate(80)` onto it, which reports `extend` and no work. Grow
  B by 1,000,000 at its back, and `join(A, B)` copies 1,000,000 bytes, where lined-up blocks copy
  576. Cutting 80 bytes at 80 from `allocate_after(A, 1_000_000)` likewise makes it copy 999,920.
- **Many cuts take quadratic time.** Cutting every 20th of 46,000 exposures of 23,040 bytes, in
  1 GB, copied 594 GB and took 30 s. One pass of `read` and `write`, and a `trim`, took 0.1 s.
- **`allocate_after` can be refused though the joined array would fit.** In 489 pages,
  `allocate_after(A, 999_424)` is `out_of_pages`, while `allocate(999_424)` and a join work.
- **A region that's too large for the host ends the program.** Asking for 64 GiB stopped it with
  exit code 102, and no `region_too_large`, so a `catch` can't fall back on a smaller one.

### What else I tried, and found right

- Regions at the limits of 2^32 pages and 2^48 addresses, and just over them, with pages of 1 byte,
  2 MiB and 1 GiB. After a growth, a split, a join, a cut, a roll and a `compact`, the bytes were
  right by `read`, `scan` and `translate`.
- A known 1.15 GB array in 200,000 pieces, split off or allocated one by one, and joined forward,
  backward, in pairs and at random. Each run took about 2 s or less, and every word was right.
- 4,000 runs in which up to 8 arrays grew at either end or by joins, while small blocks came and
  went. No large array was copied, and they were seldom remapped.
- 12,000 runs of up to 16 windows, each with one spare page, moved forward, backward or by joins.
  At an `address_ratio` of 3 or more, no large one was copied. At 2, 13 runs had one copy each.
- A freed handle wasn't given out again in over 2^32 new blocks. A million blocks took about 70
  bytes of heap each. A `scan` whose visitor changes the same region doesn't compile.
