import ./span { Interval }

fn of(layers: [(LayerName, Depth)]) -> Layers {
  Layers(layers.map(((name, top)) => Layer { name, top }))
}

test "a layer begins at its top and ends just above the next" {
  layers = of([("Shale", 200), ("Chalk", 300), ("Chalk", 100)])
  expect layers.name_at(99) is none
  expect layers.name_at(each(100, 199, 300, 9999)) == "Chalk"
  expect layers.name_at(each(200, 299)) == "Shale"
}

test "an interval crosses a boundary at its base, but not one at its top" {
  layers = of([("Shale", 200), ("Chalk", 300), ("Chalk", 100)])
  expect layers.beginning_in(:interval(Interval { top: 100, base: 300 })) == layers.all[1..]
  expect layers.beginning_in(:interval(Interval { top: 99, base: 299 })) == layers.all[..2]
  expect layers.beginning_in(:interval(Interval { top: 200, base: 200 })).is_empty()
  expect layers.beginning_in(:single(200)).is_empty()
}

test "layers that can't be told apart are refused" {
  expect of([]) fails :empty
  expect of([("Chalk", 1), ("Shale", 1)]) fails :same_top(_, _)
  expect of([("Chalk", 1), ("chalk", 2)]) fails :bad_name(:two_spellings(_, _))
}
