fn pages(first: Int, end: Int) -> Pages { Pages { first, end } }

test "a block is given room on both sides, in the smallest gap that has it" {
  var gaps = Gaps.new(100)
  gaps.reserve(pages(60, 70))
  gaps.reserve(pages(91, 95))
  expect gaps.find(10, no_pages, no_pages) == 75
  expect gaps.find(20, no_pages, no_pages) == 10

  // No gap has that much room now, so the block is centered in the largest.
  expect gaps.find(50, no_pages, no_pages) == 5
  expect gaps.find(61, no_pages, no_pages) is none
}

test "a block's own pages and its partner's count as free" {
  var gaps = Gaps.new(10)
  for used in [pages(1, 3), pages(5, 7), pages(9, 10)] { gaps.reserve(used) }
  expect gaps.around(pages(1, 3), no_pages) == pages(0, 5)
  expect gaps.around(pages(1, 3), pages(9, 10)) == pages(0, 5)
  expect gaps.around(pages(5, 7), pages(1, 3)) == pages(0, 9)
  expect gaps.find(9, pages(5, 7), pages(1, 3)) == 0
  expect gaps.find(9, pages(5, 7), no_pages) is none
}

type Count = Int where 1 <= it <= 6
type Step = reserve(Count) | release(u8)

test "a run is found exactly when there is one" (steps: List<Step>) {
  var gaps = Gaps.new(16), is_used = [false; 16], reserved = List<Pages>()
  for step in steps {
    match step {
      :reserve(count) => if gaps.find(count, no_pages, no_pages) is some(first) {
        expect not is_used[first..first + count].has(true)
        is_used[first..first + count].fill(true)
        reserved.push(pages(first, first + count))
        gaps.reserve(pages(first, first + count))
      } else {
        expect (17 - count).all_below(first => is_used[first..first + count].has(true))
      }
      :release(pick) => if not reserved.is_empty() {
        used = reserved.remove(Int(pick) % reserved.size)
        is_used[used.first..used.end].fill(false)
        gaps.release(used)
      }
    }
  }

  for used in reserved { gaps.release(used) }
  expect gaps.sizes.keys() == [(16, 0)] and gaps.ends.keys() == [0]
}
