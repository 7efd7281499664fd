// Runs random calls on a small region and on plain lists of bytes, using only what a caller can
// see. The cheapest method is found by trying every address, and the work is read off the page
// table.

import random { Rng }
import remap { Block, Costs, Method, Options, Refusal, Region, Report, Work }
import ./helpers { block_of, expect_refused }

const total_pages = 10

// An array as the model knows it. `places` is where in the region each of its bytes is.
data Array { block: Block, bytes: List<u8>, address: Int, places: List<Int> = [] }

type World {
  region: Region,
  options: Options,
  arrays: List<Array>,
  rng: Rng,
  rolls_by_two_calls: Bool = false,
}

fn World.new(seed: u32) -> World {
  var rng = random.new(seed)
  prices = List.filled_by(4, _ => u32([0, 1, 1, 2, 5, 30][rng.below(6)]))
  options = Options {
    page_size: [1, 2, 4, 4, 8, 8][rng.below(6)],
    costs: Costs {
      byte_copied: prices[0],
      page_mapped: prices[1],
      page_remapped: prices[2],
      flush: prices[3],
    },
    address_ratio: 1 + rng.below(3),
  }

  World { region: Region.new(total_pages, options), options, arrays: [], rng }
}

// What the rules say

fn World.pages_of(self, address: Int, size: Int) -> List<Int> {
  var pages = List.filled_by(size, i => (address + i).floor_div(@options.page_size))
  pages.dedup()
  pages
}

fn World.price(self, work: Work) -> Int {
  costs = @options.costs
  flush = if work.pages_remapped == 0 { 0 } else { Int(costs.flush) }
  work.bytes_copied * costs.byte_copied
    + work.pages_mapped * costs.page_mapped
    + work.pages_remapped * costs.page_remapped
    + flush
}

// The least of these is the way to choose. A tie in price goes to the way that copies fewer bytes,
// and then to the one that remaps fewer pages.
type Rank = (Int, Int, Int)

fn World.rank(self, work: Work) -> Rank { (@price(work), work.bytes_copied, work.pages_remapped) }

// Every address at which `size` bytes would be clear of the arrays that are in the list.
fn World.free_addresses(self, size: Int) -> List<Int> {
  taken = @arrays.flat_map(array => @pages_of(array.address, array.bytes.size))
  address_count = total_pages * @options.address_ratio * @options.page_size
  List
    .filled_by(max(0, address_count - size + 1), address => address)
    .filter(address => not @pages_of(address, size).any(page => taken.has(page)))
}

// Whether the arrays that are in the list leave enough pages for `size` bytes at this address.
fn World.has_pages_for(self, address: Int, size: Int) -> Bool {
  taken = @arrays.sum(array => @pages_of(array.address, array.bytes.size).size)
  taken + @pages_of(address, size).size <= total_pages
}

fn World.possible_addresses(self, size: Int) -> List<Int> {
  @free_addresses(size).filter(address => @has_pages_for(address, size))
}

// Bytes keep their offsets in their pages if they can. If not, any address will do, but with an
// address_ratio of 2 or more, that's only if they lack a page.
fn World.allowed_addresses(self, size: Int, keeps_offsets: fn(Int) -> Bool) -> List<Int> {
  possible = @possible_addresses(size)
  offsets = List.filled_by(@options.page_size, offset => offset).filter(keeps_offsets)
  has_pages = offsets.any(offset => @has_pages_for(offset, size))
  must_keep = possible.any(keeps_offsets) or @options.address_ratio >= 2 and has_pages
  if must_keep { possible.filter(keeps_offsets) } else { possible }
}

fn World.lines_up(self, from: Int, to: Int) -> Bool { (to - from) % @options.page_size == 0 }

// `size` bytes that go from one address to another along with their pages.
data Ride { from: Int, to: Int, size: Int }

// The rank of ending up with `size` bytes at `start`, by these rides and by copying the rest of
// the `old_size` bytes. It's none if a page table can't do that.
fn World.rank_of(self, rides: [Ride], old_size: Int, start: Int, size: Int) -> Rank? {
  var work = Work { bytes_copied: old_size, pages_mapped: @pages_of(start, size).size }
  var filled = Set<Int>()
  for ride in rides {
    for page in @pages_of(ride.to, ride.size) {
      if not @lines_up(ride.from, ride.to) or filled.has(page) { return none }
      filled.add(page)
      work.pages_mapped -= 1
      if ride.to != ride.from { work.pages_remapped += 1 }
    }

    work.bytes_copied -= ride.size
  }

  @rank(work)
}

fn World.cheapest_growth(self, array: Array, front: Int, back: Int) -> Rank? {
  old_size = array.bytes.size
  size = front + old_size + back
  var ranks = List<Rank>()
  for start in @allowed_addresses(size, at => @lines_up(array.address, at + front)) {
    for kept in [old_size, 0] {
      ride = Ride { from: array.address, to: start + front, size: kept }
      if @rank_of([ride], old_size, start, size) is some(rank) { ranks.push(rank) }
    }
  }

  ranks.min()
}

fn World.cheapest_join(self, left: Array, right: Array) -> Rank? {
  (a, b) = (left.bytes.size, right.bytes.size)
  starts =
    @allowed_addresses(a + b, at => @lines_up(left.address, at) or @lines_up(right.address, at + a))
  starts.flat_map(start => @ways_to_join(left, right, start)).min()
}

fn World.ways_to_join(self, left: Array, right: Array, start: Int) -> List<Rank> {
  page_size = @options.page_size
  (a, b) = (left.bytes.size, right.bytes.size)
  tail = min(a, (left.address + a) % page_size)
  head = min(b, (page_size - right.address % page_size) % page_size)
  var ranks = List<Rank>()
  for (left_copied, right_copied) in [(0, 0), (tail, 0), (0, head), (a, 0), (0, b), (a, b)] {
    rides = [
      Ride { from: left.address, to: start, size: a - left_copied },
      Ride {
        from: right.address + right_copied,
        to: start + a + right_copied,
        size: b - right_copied,
      },
    ]

    if @rank_of(rides, a + b, start, a + b) is some(rank) { ranks.push(rank) }
  }

  ranks
}

// A way's rank, and whether it moves the earlier bytes, which settles a tie that's still left.
type Choice = (Rank, Bool)

fn World.cheapest_cut(self, left: Array, right: Array) -> Choice? {
  left_stays = @ways_to_join(left, right, left.address)
  right_stays = @ways_to_join(left, right, right.address - left.bytes.size)
  (left_stays.map(rank => (rank, false)) + right_stays.map(rank => (rank, true))).min()
}

// For parts that share a page. One stays, and the other may go wherever it keeps its offsets.
fn World.cheapest_split(self, left: Array, right: Array) -> Choice? {
  page_size = @options.page_size
  (a, b) = (left.bytes.size, right.bytes.size)
  tail = min(a, right.address % page_size)
  head = min(b, page_size - right.address % page_size)
  var choices = List<Choice>()
  for (mover, stayer, moves_left) in [(left, right, true), (right, left, false)] {
    taken = @pages_of(stayer.address, stayer.bytes.size)
    has_range = @free_addresses(mover.bytes.size).any(
      to => @lines_up(mover.address, to)
        and not @pages_of(to, mover.bytes.size).any(page => taken.has(page))
    )
    if not has_range { continue }

    for (left_copied, right_copied) in [
      (tail, 0),
      (0, head),
      if moves_left { (a, 0) } else { (0, b) },
    ] {
      left_kept = @pages_of(left.address, a - left_copied).size
      right_kept = @pages_of(right.address + right_copied, b - right_copied).size
      needed = taken.size + @pages_of(mover.address, mover.bytes.size).size
      work = Work {
        bytes_copied: left_copied + right_copied,
        pages_mapped: needed - left_kept - right_kept,
        pages_remapped: if moves_left { left_kept } else { right_kept },
      }

      choices.push((@rank(work), moves_left))
    }
  }

  choices.min()
}

// Tries every choice of which of the arrays to copy and which to remap, each priced as one call.
fn World.cheapest_moves(self, arrays: [Array]) -> Rank? {
  var totals: List<Work> = [Work {}]
  for array in arrays {
    pages = @pages_of(array.address, array.bytes.size).size
    totals = totals.flat_map(total => [
      Work { ..total, pages_remapped: total.pages_remapped + pages },
      Work {
        ..total,
        bytes_copied: total.bytes_copied + array.bytes.size,
        pages_mapped: total.pages_mapped + pages,
      },
    ])
  }

  totals.map(total => @rank(total)).min()
}

// What the region shows

fn World.observe(self, block: Block, bytes: [u8], address_if_empty: Int) -> Array {
  address = @region.address(block) else address_if_empty
  places = List.filled_by(bytes.size, i => @region.translate(address + i) else panic("unmapped"))
  Array { block, bytes: copy bytes, address, places }
}

// Checks a report against what happened to `parts`, which are now in `after`, from `front` on.
fn World.check_report(self, report: Report, parts: [Array], front: Int, after: Array) {
  expect report == @seen_report(parts, front, after)
}

fn World.seen_report(self, parts: [Array], front: Int, after: Array) -> Report {
  var at = front, bytes_copied = 0, kept = Set<Int>(), remapped = Set<Int>(), is_copy = false
  for part in parts {
    copied_before = bytes_copied
    for i, place in part.places {
      if after.places[at + i] != place {
        bytes_copied += 1
      } else {
        kept.add(place / @options.page_size)
        if after.address + at != part.address { remapped.add(place / @options.page_size) }
      }
    }

    if part.bytes.size > 0 and bytes_copied - copied_before == part.bytes.size { is_copy = true }
    at += part.bytes.size
  }

  pages_mapped = @pages_of(after.address, after.bytes.size).size - kept.size
  work = Work { bytes_copied, pages_mapped, pages_remapped: remapped.size }
  method: Method = if is_copy { :copy } else if remapped.size > 0 { :remap } else { :extend }
  if method != :copy { expect bytes_copied < @options.page_size }
  Report { method, work, cost: @price(work) }
}

// Each array has its bytes where they last were, and each page is free or has a single use.
fn World.check_arrays(self) {
  page_size = @options.page_size
  address_pages = total_pages * @options.address_ratio
  var physical = Set<Int>(), needed = 0
  for array in @arrays {
    expect @region.read(array.block, 0, @region.size(array.block)) == array.bytes
    var scanned = List<u8>()
    @region.scan(array.block, 0, array.bytes.size, piece => scanned.extend(piece))
    expect scanned == array.bytes
    expect array.places.map(place => @region.bytes()[place]) == array.bytes
    expect @observe(array.block, array.bytes, array.address) == array
    for place in array.places { physical.add(place / page_size) }
    needed += @pages_of(array.address, array.bytes.size).size
  }

  expect physical.size == needed and needed + @region.free_pages() == total_pages
  mapped = List.filled_by(address_pages, page => @region.translate(page * page_size))
  expect mapped.count(place => place is not none) == needed
}

// Whether no unmapped page is below a mapped one.
fn World.is_compact(self) -> Bool {
  in_use = total_pages - @region.free_pages()
  in_use.all_below(page => @region.translate(page * @options.page_size) is not none)
}

// The steps

fn World.some_bytes(edit self) -> List<u8> {
  most = [1, @options.page_size, 3 * @options.page_size][@rng.below(3)]
  @rng.bytes(@rng.below(most + 1))
}

fn World.take_array(edit self) -> Array { @arrays.remove(@rng.below(@arrays.size)) }

fn World.check_refused(edit self, reason: Refusal, call: fn(edit Region) fails Refusal) {
  expect_refused(edit @region, [], reason, call)
  if reason == :out_of_addresses and @is_compact() {
    // Compacting can't help, so the caller has to be told what would.
    expect @options.address_ratio == 1 and "{reason}".contains("address_ratio")
  }
}

// Why an array can't grow like this, if it can't.
fn World.growth_refusal(self, array: Array, front: Int, back: Int) -> Refusal? {
  size = front + array.bytes.size + back
  allowed = @allowed_addresses(size, at => @lines_up(array.address, at + front))
  if not allowed.is_empty() { return none }
  if @has_pages_for(0, size) { :out_of_addresses } else { :out_of_pages }
}

// The same for a new array, which has to start at this offset in a page.
fn World.allocation_refusal(self, offset: Int, size: Int) -> Refusal? {
  if @possible_addresses(size).any(address => @lines_up(offset, address)) { return none }
  if @has_pages_for(offset, size) { :out_of_addresses } else { :out_of_pages }
}

// What a new array is made to line up with.
type Placement = alone | after(Array) | before(Array)

fn World.some_placement(edit self) -> Placement {
  neighbor = @rng.choice(@arrays) else return :alone
  [Placement.alone, :after(neighbor), :before(neighbor)][@rng.below(3)]
}

fn allocate_by(edit region: Region, placement: Placement, size: Size) -> Block {
  match placement {
    :alone => region.allocate(size)
    :after(left) => region.allocate_after(left.block, size)
    :before(right) => region.allocate_before(right.block, size)
  }
}

fn World.allocate(edit self) {
  bytes = @some_bytes()
  placement = @some_placement()
  offset = match placement {
    :alone => 0
    :after(left) => (left.address + left.bytes.size) % @options.page_size
    :before(right) => (right.address - bytes.size).floor_mod(@options.page_size)
  }

  if @allocation_refusal(offset, bytes.size) is some(reason) {
    @check_refused(reason, (edit region) => _ = allocate_by(edit region, placement, bytes.size))
    return
  }

  block = allocate_by(edit @region, placement, bytes.size)
  expect @region.read(block, 0, bytes.size).all(byte => byte == 0)
  @region.write(block, 0, bytes)
  array = @observe(block, bytes, offset)
  expect array.address % @options.page_size == offset
  @arrays.push(array)
}

fn World.add_array(edit self, pages: Int) {
  bytes = @rng.bytes(pages * @options.page_size)
  block = block_of(edit @region, bytes)
  @arrays.push(@observe(block, bytes, 0))
}

type Growth = append | prepend | zeros

fn grow_by(edit region: Region, block: Block, growth: Growth, front: [u8], back: [u8]) -> Report {
  match growth {
    :append => region.append(block, back)
    :prepend => region.prepend(block, front)
    :zeros => region.grow(block, front.size, back.size)
  }
}

// Returns the refusal, if there is one. So do `join` and `roll`.
fn World.grow(edit self) -> ignorable Refusal? {
  array = @take_array()
  growth = Growth.all[@rng.below(3)]
  var front = @some_bytes(), back = @some_bytes()
  match growth {
    :append => front.clear()
    :prepend => back.clear()
    :zeros => {
      front.fill(0)
      back.fill(0)
    }
  }

  if @growth_refusal(array, front.size, back.size) is some(reason) {
    @check_refused(
      reason,
      (edit region) => _ = grow_by(edit region, array.block, growth, front, back),
    )
    @arrays.push(array)
    return reason
  }

  report = grow_by(edit @region, array.block, growth, front, back)
  @arrays.push(@check_growth(report, array, front, back))
  none
}

// Returns the array as it is now.
fn World.check_growth(self, report: Report, array: Array, front: [u8], back: [u8]) -> Array {
  expect @cheapest_growth(array, front.size, back.size) == @rank(report.work)
  after = @observe(array.block, front + array.bytes + back, array.address)
  allowed = @allowed_addresses(after.bytes.size, at => @lines_up(array.address, at + front.size))
  expect allowed.has(after.address)
  @check_report(report, [array], front.size, after)
  after
}

fn World.join(edit self) -> ignorable Refusal? {
  left = @take_array()
  right = @take_array()
  least = @cheapest_join(left, right) else {
    @check_refused(:out_of_addresses, (edit region) => _ = region.join(left.block, right.block))
    @arrays.extend([left, right])
    return :out_of_addresses
  }

  report = @region.join(left.block, right.block)
  expect @rank(report.work) == least
  expect @region.size(right.block) fails :no_such_block
  after = @observe(left.block, left.bytes + right.bytes, left.address)
  @check_report(report, [left, right], 0, after)
  @arrays.push(after)
  none
}

// A number from 0 to `most`. It's often one of those two, or a whole number of pages.
fn World.some_amount(edit self, most: Int) -> Int {
  amount = @rng.below(most + 1)
  [0, most, amount - amount % @options.page_size, amount, amount, amount, amount][@rng.below(7)]
}

// The bytes from `start` up to `end`, where they are now.
fn Array.part(self, start: Int, end: Int) -> Array {
  Array {
    block: @block,
    bytes: copy @bytes[start..end],
    address: @address + start,
    places: copy @places[start..end],
  }
}

fn World.trim(edit self) {
  array = @take_array()
  front = @some_amount(array.bytes.size / (1 + @rng.below(3)))
  back = @some_amount((array.bytes.size - front) / (1 + @rng.below(3)))
  @region.trim(array.block, front, back)
  @arrays.push(array.part(front, array.bytes.size - back))
}

fn World.roll(edit self) -> ignorable Refusal? {
  array = @take_array()
  drop = @some_amount(array.bytes.size)
  bytes = @some_bytes()
  kept = array.part(drop, array.bytes.size)
  if @growth_refusal(kept, 0, bytes.size) is some(reason) {
    @check_refused(reason, (edit region) => _ = region.roll(array.block, drop, bytes))
    @arrays.push(array)
    return reason
  }

  report = if @rolls_by_two_calls {
    @region.trim(array.block, front: drop)
    @region.append(array.block, bytes)
  } else {
    @region.roll(array.block, drop, bytes)
  }

  @arrays.push(@check_growth(report, kept, [], bytes))
  none
}

fn World.split(edit self) {
  array = @take_array()
  at = @some_amount(array.bytes.size)
  left = array.part(0, at)
  right = array.part(at, array.bytes.size)
  var least: Choice? = ((0, 0, 0), false)
  if 0 < at < array.bytes.size and right.address % @options.page_size != 0 {
    least = @cheapest_split(left, right)
    is_full = not @has_pages_for(array.address, array.bytes.size + @options.page_size)
    if is_full or least is none {
      reason: Refusal = if is_full { :out_of_pages } else { :out_of_addresses }
      @check_refused(reason, (edit region) => _ = region.split(array.block, at))
      @arrays.push(array)
      return
    }
  }

  (rest, report) = @region.split(array.block, at)
  first = @observe(array.block, left.bytes, left.address)
  second = @observe(rest, right.bytes, right.address)
  expect least == (@rank(report.work), first.address != left.address)
  expect first.address == left.address or second.address == right.address
  expect @lines_up(left.address, first.address) and @lines_up(right.address, second.address)

  // The work on the two parts adds up, and the method is the more drastic of theirs.
  (on_left, on_right) = (@seen_report([left], 0, first), @seen_report([right], 0, second))
  var work = on_left.work
  work.add(on_right.work)
  method = Method.all[max(Int(on_left.method), Int(on_right.method))]
  expect report == Report { method, work, cost: @price(work) }
  @arrays.extend([first, second])
}

fn World.cut(edit self) {
  array = @take_array()
  size = @some_amount(array.bytes.size / (1 + @rng.below(3)))
  at = @some_amount(array.bytes.size - size)
  left = array.part(0, at)
  right = array.part(at + size, array.bytes.size)
  report = @region.cut(array.block, at, size)
  after = @observe(array.block, left.bytes + right.bytes, array.address)
  if size == 0 or left.bytes.is_empty() or right.bytes.is_empty() {
    expect report == Report { method: :extend, work: Work {}, cost: 0 }
  } else {
    expect @cheapest_cut(left, right) == (@rank(report.work), after.address != left.address)
  }

  expect after.address == left.address or after.address + at == right.address
  @check_report(report, [left, right], 0, after)
  @arrays.push(after)
}

fn World.overwrite(edit self) {
  var array = @take_array()
  at = @rng.below(array.bytes.size + 1)
  bytes = @rng.bytes(@rng.below(array.bytes.size - at + 1))
  @region.write(array.block, at, bytes)
  array.bytes[at..at + bytes.size].copy_from(bytes)
  @arrays.push(array)
}

fn World.blocks_by_address(self) -> List<Block> {
  placed = @arrays.filter(array => not array.bytes.is_empty())
  placed.sorted_by(array => array.address).map(array => array.block)
}

fn World.compact(edit self) {
  order = @blocks_by_address()
  work = @region.compact()
  var seen = Work {}, pages = List<Int>(), moved = List<Array>()
  for i in 0..@arrays.size {
    before = copy @arrays[i]
    after = @observe(before.block, before.bytes, before.address)
    expect @lines_up(before.address, after.address)
    own = @pages_of(after.address, after.bytes.size)
    if after.places != before.places {
      seen.bytes_copied += after.bytes.size
      seen.pages_mapped += own.size
    } else if after.address != before.address {
      seen.pages_remapped += own.size
    }

    if after.address != before.address { moved.push(before) }
    pages.extend(own)
    @arrays[i] = after
  }

  expect work == seen and pages.sorted() == List.filled_by(pages.size, page => page)
  expect @blocks_by_address() == order
  expect @cheapest_moves(moved) == @rank(work)

  // With two addresses for each byte, there's now room for anything that the pages could hold.
  if @options.address_ratio >= 2 {
    expect not @free_addresses(total_pages * @options.page_size).is_empty()
  }
}

fn World.step(edit self) {
  match @rng.below(20) {
    0..=2 if @arrays.size >= 1 => @grow()
    3..=5 if @arrays.size >= 2 => @join()
    6..=7 if @arrays.size >= 1 => @region.free(@take_array().block)
    8 if @arrays.size >= 1 => @overwrite()
    9 if @rng.chance(0.3) => @compact()
    10 if @arrays.size >= 1 => @trim()
    11..=12 if @arrays.size >= 1 => @split()
    13..=14 if @arrays.size >= 1 => @cut()
    15..=16 if @arrays.size >= 1 => @roll()
    else => @allocate()
  }
}

test "a region agrees with plain lists, and always takes the cheapest way" (seed: u32) {
  set_time_limit(120s)
  var world = World.new(seed)
  for _ in 0..235 {
    world.step()
    world.check_arrays()
  }
}

// Those calls leave most arrays short, and only a long one has sides that are worth remapping.
test "a long array is split and cut by the cheapest way" (seed: u32) {
  set_time_limit(120s)
  var seeds = random.new(seed)
  for _ in 0..30 {
    var world = World.new(u32(seeds.below(1 << 32)))
    world.add_array(6 + world.rng.below(5))
    for _ in 0..3 {
      match world.rng.below(5) {
        0 => world.trim()
        1..=2 => world.split()
        else => world.cut()
      }

      world.check_arrays()
    }
  }
}

// Packs three arrays, and then rolls the last one up through the free addresses, to divide them.
fn World.break_up(edit self) {
  for pages in [6 + @rng.below(2), 1, 2] {
    @add_array(pages)
    @compact()
  }

  page_size = @options.page_size
  block = @arrays.remove(2).block
  page = @rng.bytes(page_size)
  for _ in 0..=3 + @rng.below(2) { @region.roll(block, page_size, page) }
  @region.trim(block, front: page_size)
  @arrays.push(@observe(block, page, 0))

  for edit array in @arrays {
    front = @rng.below(page_size)
    back = @rng.below(page_size - front)
    @region.trim(array.block, front, back)
    array = array.part(front, array.bytes.size - back)
  }
}

// Grows, rolls or joins an array, and returns the refusal if there is one.
fn World.lengthen(edit self) -> Refusal? {
  refusal = match @rng.below(3) {
    0 => @grow()
    1 => @roll()
    else => @join()
  }

  @check_arrays()
  refusal
}

// Random calls seldom run out of addresses if there are two for each byte.
test "in a broken-up region, a call slides only if it must, and works after compacting" (
  seed: u32,
) {
  set_time_limit(120s)
  var seeds = random.new(seed)
  for _ in 0..30 {
    var world = World.new(u32(seeds.below(1 << 32)))
    world.break_up()
    (rng, arrays) = (world.rng, world.arrays)
    if world.lengthen() == :out_of_addresses and world.options.address_ratio >= 2 {
      // With these put back, the same call is drawn again.
      world.rng = rng
      world.arrays = arrays
      world.compact()
      expect world.lengthen() is none
    }
  }
}

test "a roll leaves a region just as a trim and an append do" (seed: u32) {
  set_time_limit(120s)
  var world = World.new(seed), twin = World.new(seed)
  twin.rolls_by_two_calls = true
  for _ in 0..100 {
    world.step()
    twin.step()
    expect world.arrays == twin.arrays and world.region.bytes() == twin.region.bytes()
    expect world.region.free_pages() == twin.region.free_pages()
  }
}
