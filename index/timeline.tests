fn marks(pairs: [(Year, u16)]) -> List<Mark> {
  pairs.map(((year, label)) => Mark { year, label: Label(label) })
}

expect spans_of([]) == []

test "repeats are merged, and a holder who returns gets a new span" {
  expect spans_of(marks([(-50, 1), (10, 1), (20, 2), (30, 1), (40, 1)])) == [
    Span { label: 1, start: -50, end: 20 },
    Span { label: 2, start: 20, end: 30 },
    Span { label: 1, start: 30, end: none },
  ]
}
