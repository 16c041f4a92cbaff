test "a new name differs only in its depth and its mark" (depth: Depth) {
  label = try parse(each("1m.jpg", "A7_1234.5m_x40.jpg", "2 3m 4.tif"))
  mark = each("", "~2")
  expect parse(label.name_at(:single(depth), 8, mark))
    == Label { prefix: label.prefix, measured: :single(depth), suffix: "{mark}{label.suffix}" }
}

test "an interval's new name has both ends" (interval: Interval) {
  label = try parse(each("1-2m.m", "A7_1m to 1234.5m_x40.jpg", "2 to 3-4m 5.tif"))
  mark = each("", "~2")
  expect parse(label.name_at(:interval(interval), 8, mark))
    == Label { prefix: label.prefix, measured: :interval(interval), suffix: "{mark}{label.suffix}" }
}
