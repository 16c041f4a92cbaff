fn between(top: Depth, base: Depth) -> Span { :interval(Interval { top, base }) }

test "spans run by base and then by top, with a single depth last" {
  spans: List<Span> = [between(1, 2), :single(4), between(0, 5), between(5, 5), :single(5)]
  expect spans.reversed().sorted_by(span => span.rank()) == spans
}

test "an interval is written with both ends, even if they're equal" {
  expect between(1_200_000, 1_210_500).meters() == "1200.000-1210.500"
  expect between(5, 5).meters() == "0.005-0.005"
  expect Span.single(5).meters() == "0.005"
}

test "a saved depth reads as a single one, and a saved interval can't be upside down" {
  expect json.try_decode<Span>("5") == Span.single(5)
  expect json.try_decode<Span>(`{"top":5,"base":6}`) == between(5, 6)
  expect json.try_decode<Span>(each("-1", `{"top":6,"base":5}`)) is none
}
