test "a name is taken apart at its depth" {
  expect parse("12m") == Label { prefix: "", measured: 12_000, suffix: "" }
  expect parse("A7_1234.5m_x40.jpg")
    == Label { prefix: "A7_", measured: 1_234_500, suffix: "_x40.jpg" }
  expect parse("Åsgard 2 0010.250m 2mm.tif")
    == Label { prefix: "Åsgard 2 ", measured: 10_250, suffix: " 2mm.tif" }
}

test "a name without one clear depth isn't guessed at" {
  unclear = [
    "", "0001.jpg", "1230-1240m.jpg", "1234,5m.jpg", "1m_2m.jpg", "1.0005m.jpg", "1.2.3m", "-5m",
  ]
  for name in unclear { expect parse(name) is none }
}

test "a name is doubtful if a number of its own comes just before the depth" {
  doubtful = [
    "1210_5m.jpg", "1 210.5m.jpg", "Åsgard 2 1210m.jpg", "1200 - 1210m.jpg", "A-7_1m", "A1.5_1m",
    "A,77__1m", "_7- 1m",
  ]
  for name in doubtful { expect parse(name)?.is_doubtful() == true }

  clear = [
    "1m", "A7_1210m.jpg", "A77_1m", "Å7_1m", "(7_1m", "7._1m", "7, 1m", "7_A_1m", "- 1m", "1m_5",
  ]
  for name in clear { expect parse(name)?.is_doubtful() == false }
}

test "a stem ends at the first dot after the depth" {
  start = each("1m", "1.5m~2", "m.A_1.5m_x40", "1.5mm 2.5m ")
  expect stem(start + each("", ".", ".jpg", ".jpg.xmp", ".5x.tif")) == start
}

test "a new name differs only in its depth and its mark" (depth: Depth) {
  label = try parse(each("1m.jpg", "A7_1234.5m_x40.jpg", "2 3m 4.tif"))
  mark = each("", "~2")
  expect parse(label.name_at(depth, 8, mark))
    == Label { prefix: label.prefix, measured: depth, suffix: "{mark}{label.suffix}" }
}

test "any name can be looked at" (name: Text) { _ = parse(name) }
