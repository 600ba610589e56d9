fn bounds(start: Size, end: Size, count: Size) -> List<(Int, Int)> {
  List.filled_by(count, index => {
    share = Span { start, end }.share(count, index)
    (share.start, share.end)
  })
}

expect bounds(0, 10, 3) == [(0, 4), (4, 7), (7, 10)]
expect bounds(5, 11, 2) == [(5, 8), (8, 11)]
expect bounds(0, 2, 4) == [(0, 1), (1, 2), (2, 2), (2, 2)]
expect bounds(3, 3, 1) == [(3, 3)]
