test "a span has the pages that its bytes touch" {
  expect Span { start: 8, end: 16 }.pages(8) == Pages { first: 1, end: 2 }
  expect Span { start: 7, end: 17 }.pages(8) == Pages { first: 0, end: 3 }
  expect Span { start: 3, end: 5 }.pages(1) == Pages { first: 3, end: 5 }
  expect Span { start: 11, end: 11 }.pages(8).is_empty()
}
