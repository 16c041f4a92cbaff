fn of(pairs: [(Depth, Depth)]) -> Correction {
  Correction(pairs.map(((measured, corrected)) => Pair { measured, corrected }))
}

test "depths between pairs are interpolated, in whatever order the pairs come" {
  correction = of([(3000, 3100), (1000, 1100), (2000, 2600), (1000, 1100)])
  expect [1000, 1500, 2000, 2500, 3000].map(depth => correction.correct(depth))
    == [1100, 1850, 2600, 2850, 3100]
}

test "a depth rounds to the nearest millimeter, and a half goes deeper" {
  correction = of([(0, 0), (4, 1)])
  expect [1, 2, 3].map(depth => correction.correct(depth)) == [0, 1, 1]
}

test "depths beyond the pairs shift with the nearest pair" {
  correction = of([(1000, 900), (2000, 2500)])
  expect correction.correct(100) == 0
  expect correction.correct(9000) == 9500
  expect correction.correct(99) is none
  expect correction.correct(Int.max_value()) is none
}

test "the largest depths don't overflow" {
  deepest = Int.max_value()
  expect of([(0, 0), (deepest, deepest)]).correct(deepest - 1) == deepest - 1
}

test "an interval may shrink to nothing" {
  expect of([(1000, 500), (2000, 500)]).correct(1500) == 500
}

test "pairs that reverse the order or disagree are refused" {
  expect of([]) fails :empty
  expect of([(1000, 2000), (1001, 1999)]) fails :reversed(_, _)
  expect of([(1000, 2000), (1000, 2001)]) fails :contradictory(_, _)
}

test "each end of a span is corrected by itself, and neither may leave the well" {
  correction = of([(1000, 900), (2000, 2500)])
  expect correction.correct_span(:single(1500)) == Span.single(1700)
  expect correction.correct_span(:interval(Interval { top: 100, base: 1500 }))
    == Span.interval(Interval { top: 0, base: 1700 })
  expect correction.correct_span(:interval(Interval { top: 99, base: 1500 })) is none
  expect correction.correct_span(:interval(Interval { top: 100, base: Int.max_value() })) is none
}
