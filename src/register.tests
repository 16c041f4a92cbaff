pub fn register_of(file_names: [Str]) -> Register {
  pictures = file_names.map(name => {
    label = names.parse(name) else panic("the name has a depth")
    Picture { label, depth: label.measured, place: Place { layer: "Old", name } }
  })

  Register { pictures }
}

test "a register can't have two pictures in one place, or be out of order" {
  pictures = register_of(["1m.jpg", "2m.jpg"]).pictures
  expect not has_distinct_places(pictures + [pictures[0]])
  expect not is_top_to_bottom(pictures.reversed())
}
