// Depths in a well. The program counts whole millimeters, and people read and write meters.

pub type Depth = Int where it >= 0

type Meters = Decimal(3)

// Reads a number of meters, such as "1234.5". A fraction of a millimeter is refused, not rounded.
pub fn parse_meters(text: Str) -> Depth? {
  number = try Meters.read(text)
  Depth.of(number.units)
}

// Writes a depth in meters, with all three decimals.
pub fn meters(depth: Depth) -> Text { Meters.units(depth).text() }

expect parse_meters("1234.5") == 1_234_500
expect parse_meters("0012.00100") == 12_001
expect meters(12_050) == "12.050"

test "only whole millimeters below the surface are depths" {
  expect parse_meters(each("", "-1", "1.0005", "1,5", "deep", "99999999999999999999")) is none
}

test "a depth reads back as it was written" (depth: Depth) {
  expect parse_meters(meters(depth)) == depth
}
