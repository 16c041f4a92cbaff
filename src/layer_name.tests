test "a layer's name has to name one visible folder" {
  expect is_layer_name("Rødby Fm.")
  expect not is_layer_name(each("", "..", ".refile", "a/b", "a\nb"))
}

test "a forbidden name is refused with its reason, and lost+found comes first" {
  expect check_all(["A", "refile-register.json"]) fails :forbidden(
    "refile-register.json",
    :register,
  )
  expect check_all(["a", "A", "refile-register.json", "lost+found"]) fails :forbidden(
    "lost+found",
    :passed_over,
  )
}
