test "a name is taken apart at its depth" {
  expect parse("12m") == Label { prefix: "", measured: :single(12_000), suffix: "" }
  expect parse("A7_1234.5m_x40.jpg")
    == Label { prefix: "A7_", measured: :single(1_234_500), suffix: "_x40.jpg" }
  expect parse("Åsgard 2 0010.250m 2mm.tif")
    == Label { prefix: "Åsgard 2 ", measured: :single(10_250), suffix: " 2mm.tif" }
}

test "a name without one clear depth isn't guessed at" {
  unclear = [
    "", "0001.jpg", "1240-1230m.jpg", "1234,5m.jpg", "1m_2m.jpg", "1.0005m.jpg", "1.2.3m", "-5m",
  ]
  for name in unclear { expect parse(name) is none }
}

test "an interval has four spellings, and stands wherever a depth may" {
  (prefix, suffix) = (each("", "A7_", "A1 to "), each("", "_DC.jpg", "-3.tif"))
  name = "{prefix}01200.5{each("-", "m-", " to ", "m to ")}1210.250m{suffix}"
  label = Label {
    prefix,
    measured: :interval(Interval { top: 1_200_500, base: 1_210_250 }),
    suffix,
  }

  expect parse(name) == label and not is_left_alone(name, label)
}

test "a faulty interval is never taken for a single depth" {
  to = each("-", "m-", " to ", "m to ")
  faulty = [
    "2{to}1.999m",
    "1.0005{to}2m",
    "1{to}2.0005m",
    "1{to}2m_3m",
    "1{to}2m-3m",
    "1{to}2m to 3m",
    "0m_1{to}2m",
    "A-0m 1{to}2m",
    "1{to}2m 3{to}4m",
  ]
  for name in faulty {
    if parse(name) is some(label) { expect is_left_alone(name, label) }
  }
}

test "what only resembles an interval is still a single depth" {
  name = each("1_2m", "1 - 2m", "A1 to 2m", "1 TO 2m", "1  to 2m", "2m-3", "2m to 3mm")
  label = try parse(name)
  expect label.measured == Span.single(2000) and not is_left_alone(name, label)
}

test "a name is doubtful if a number of its own comes just before the depth" {
  doubtful = [
    "1210_5m.jpg", "1 210.5m.jpg", "Åsgard 2 1210m.jpg", "1200 - 1210m.jpg", "A-7_1m", "A1.5_1m",
    "A,77__1m", "_7- 1m", "7, 1m", "2 to 3-4m",
  ]
  for name in doubtful { expect parse(name)?.is_doubtful() == true }

  clear = [
    "1m", "A7_1210m.jpg", "A77_1m", "Å7_1m", "(7_1m", "7._1m", "A–7_1m", "7_A_1m", "- 1m", "1m_5",
  ]
  for name in clear { expect parse(name)?.is_doubtful() == false }
}

test "two numbers are doubtful whatever mix of signs and \"to\" joins them, but not other words" {
  joints = ["", " ", "_", "-", ",", "–", "—", "to", "To", "tO", "TO"]
  others = ["t", "o", "ot", "top", "and", ".", "+", "−", "…"]
  for first in joints {
    for second in joints[..] + others {
      for gap in ["{first}{second}_", "{second}{first} "] {
        expect parse("1200{gap}1210m.jpg")?.is_doubtful() == (joints.has(second) and gap != " to ")
      }
    }
  }
}

test "a stem ends at the first dot after the depth" {
  start = each("1m", "1.5m~2", "m.A_1.5m_x40", "1.5mm 2.5m ")
  expect stem(start + each("", ".", ".jpg", ".jpg.xmp", ".5x.tif"), :single) == start
}

test "an interval's stem ends at the first dot after its base" {
  start = each("1-2m", "1m-2.5m~2", "m.A_1.5m to 2.5m_x40")
  expect stem_as_read(start + each("", ".", ".jpg", ".jpg.xmp")) == start
}

test "a new name differs only in its depth and its mark" (depth: Depth) {
  label = try parse(each("1m.jpg", "A7_1234.5m_x40.jpg", "2 3m 4.tif"))
  mark = each("", "~2")
  expect parse(label.name_at(:single(depth), 8, mark))
    == Label { prefix: label.prefix, measured: :single(depth), suffix: "{mark}{label.suffix}" }
}

test "an interval's new name has both ends" (interval: Interval) {
  label = try parse(each("1-2m.m", "A7_1m to 1234.5m_x40.jpg", "2 to 3-4m 5.tif"))
  mark = each("", "~2")
  expect parse(label.name_at(:interval(interval), 8, mark))
    == Label { prefix: label.prefix, measured: :interval(interval), suffix: "{mark}{label.suffix}" }
}

test "any name can be looked at" (name: Text) { _ = parse(name) }
