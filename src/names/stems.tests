test "a stem ends at the first dot after the depth" {
  start = each("1m", "1.5m~2", "m.A_1.5m_x40", "1.5mm 2.5m ")
  expect stem(start + each("", ".", ".jpg", ".jpg.xmp", ".5x.tif"), :single) == start
}

test "an interval's stem ends at the first dot after its base" {
  start = each("1-2m", "1m-2.5m~2", "m.A_1.5m to 2.5m_x40")
  expect stem_as_read(start + each("", ".", ".jpg", ".jpg.xmp")) == start
}
