// Depths in a well. The program counts whole millimeters, and people read and write meters.
part proofs/depth

pub type Depth = Int where it >= 0

type Meters = Decimal(3)

// Reads a number of meters, such as "1234.5". A fraction of a millimeter is refused, not rounded.
pub fn parse_meters(text: Str) -> Depth? {
  number = try Meters.read(text)
  Depth.of(number.units)
}

// Writes a depth in meters, with all three decimals.
pub fn meters(depth: Depth) -> Text { Meters.units(depth).text() }

// Whether `number` is the depth in meters with three decimals, after any number of zeros.
pub spec fn spells(number: [u8], depth: Int) -> Bool {
  plain = fixed_point_text(depth, 3)
  number == repeated_byte('0', number.size - plain.size) + plain
}

pub fn padded_meters(depth: Depth, width: Size) -> Text {
  claim spells(result, depth)
  claim result.size > 0 and result[0].is_digit()
  claim every byte in result.bytes { byte.is_digit() or byte == '.' }

  meters(depth).pad_start(width, '0')
}

// The padding comes off first, since `Decimal.read` only promises to read back its own spelling.
pub fn parse_padded_meters(number: Str) -> Depth? {
  claim every depth: Depth {
    if spells(number, depth) { result == depth }
  } by {
    padding_comes_off(number, depth)
  }

  zeros = number.skip(0, "0")
  start = if zeros < number.size and number[zeros].is_digit() { zeros } else { max(zeros - 1, 0) }
  parse_meters(number[start..])
}

expect parse_meters("1234.5") == 1_234_500
expect parse_meters("0012.00100") == 12_001

expect ["0", "000", "00.5", "010", "7"].map(number => parse_padded_meters(number))
  == [0, 0, 500, 10_000, 7000]

expect meters(12_050) == "12.050"

test "only whole millimeters below the surface are depths" {
  expect parse_meters(each("", "-1", "1.0005", "1,5", "deep", "99999999999999999999")) is none
}

test "a depth reads back as it was written" (depth: Depth) {
  expect parse_meters(meters(depth)) == depth
}
