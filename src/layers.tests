fn of(layers: [(LayerName, Depth)]) -> Layers {
  Layers(layers.map(((name, top)) => Layer { name, top }))
}

test "a layer begins at its top and ends just above the next" {
  layers = of([("Shale", 200), ("Chalk", 300), ("Chalk", 100)])
  expect layers.name_at(99) is none
  expect layers.name_at(each(100, 199, 300, 9999)) == "Chalk"
  expect layers.name_at(each(200, 299)) == "Shale"
}

test "layers that can't be told apart are refused" {
  expect of([]) fails :empty
  expect of([("Chalk", 1), ("Shale", 1)]) fails :same_top(_, _)
  expect of([("Chalk", 1), ("chalk", 2)]) fails :two_spellings(_, _)
}

test "a layer's name has to name one visible folder" {
  expect is_layer_name("Rødby Fm.")
  expect not is_layer_name(each("", "..", ".refile", "a/b", "a\nb"))
}
