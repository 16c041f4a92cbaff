// What waits for a picture that was listed in A, and that corrections then took to these layers.
fn after(layers: [LayerName]) -> Waiting {
  var waiting = Waiting.nothing, from: LayerName = "A"
  for to in layers {
    waiting = waiting.after_correction(from, to)
    from = to
  }

  waiting
}

test "a change waits from the layer last listed, until the picture is on its way back" {
  expect after(["A"]) == :nothing
  expect after(["B", "B", "C"]) == :change("A")
  expect after(["B", "C", "A", "A"]) == :way_back("C")
  expect after(["B", "A", "B"]) == :change("A")
}

test "a move by hand starts nothing, and only ends what it undoes" {
  waiting = each(Waiting.change("A"), :way_back("A"))
  expect waiting.after_move_by_hand("A") == :nothing
  expect waiting.after_move_by_hand("B") == waiting
  expect Waiting.nothing.after_move_by_hand("B") == :nothing
}

test "an older version's flag counts for nothing once the picture is in the layer that it names" {
  expect Waiting.from_saved("A", true, "A") == :nothing
}
