test "a name is taken apart at its depth" {
  expect parse("12m") == Label { prefix: "", measured: :single(12_000), suffix: "" }
  expect parse("A7_1234.5m_x40.jpg")
    == Label { prefix: "A7_", measured: :single(1_234_500), suffix: "_x40.jpg" }
  expect parse("Åsgard 2 0010.250m 2mm.tif")
    == Label { prefix: "Åsgard 2 ", measured: :single(10_250), suffix: " 2mm.tif" }
}

test "a name without one clear depth isn't guessed at" {
  unclear = [
    "", "0001.jpg", "1240-1230m.jpg", "1234,5m.jpg", "1m_2m.jpg", "1.0005m.jpg", "1.2.3m", "-5m",
  ]
  for name in unclear { expect parse(name) is none }
}

test "an interval has four spellings, and stands wherever a depth may" {
  (prefix, suffix) = (each("", "A7_", "A1 to "), each("", "_DC.jpg", "-3.tif"))
  name = "{prefix}01200.5{each("-", "m-", " to ", "m to ")}1210.250m{suffix}"
  label = Label {
    prefix,
    measured: :interval(Interval { top: 1_200_500, base: 1_210_250 }),
    suffix,
  }

  expect parse(name) == label and not is_left_alone(name, label)
}

test "a faulty interval is never taken for a single depth" {
  to = each("-", "m-", " to ", "m to ")
  faulty = [
    "2{to}1.999m",
    "1.0005{to}2m",
    "1{to}2.0005m",
    "1{to}2m_3m",
    "1{to}2m-3m",
    "1{to}2m to 3m",
    "0m_1{to}2m",
    "A-0m 1{to}2m",
    "1{to}2m 3{to}4m",
  ]
  for name in faulty {
    if parse(name) is some(label) { expect is_left_alone(name, label) }
  }
}

test "what only resembles an interval is still a single depth" {
  name = each("1_2m", "1 - 2m", "A1 to 2m", "1 TO 2m", "1  to 2m", "2m-3", "2m to 3mm")
  label = try parse(name)
  expect label.measured == Span.single(2000) and not is_left_alone(name, label)
}

test "any name can be looked at" (name: Text) { _ = parse(name) }
