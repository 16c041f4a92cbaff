// The depth in a picture's file name, such as the 1234.5 meters of "A7_1234.5m_x40.jpg".
import ./depth { Depth, meters, parse_meters }

// A name taken apart at its depth: "A7_", 1_234_500 and "_x40.jpg".
pub data Label { prefix: Text, measured: Depth, suffix: Text }

// Whether a file or folder of this name goes unseen when the well is looked at. A well at the top
// of a disk has a lost+found, which only root can read.
pub fn is_passed_over(name: Str) -> Bool { name.starts_with(".") or name == "lost+found" }

const number_bytes = ascii_set("0123456789.")

// Returns none unless the name has exactly one depth. Only an underscore or a space may come before
// it, so that "1230-1240m" and "1234,5m" aren't mistaken for 1240 and 5 meters.
pub fn parse(name: Str) -> Label? {
  var numbers = List<(Int, Int)>()
  for start, byte in name.bytes {
    if byte.is_digit() and (start == 0 or name[start - 1] is '_' | ' ') {
      end = name.skip(start, number_bytes)
      if starts_with_unit(name.bytes[end..]) { numbers.push((start, end)) }
    }
  }

  [(start, end)] = numbers else return none
  Label {
    prefix: name[..start],
    measured: try parse_meters(name[start..end]),
    suffix: name[end + 1..],
  }
}

// An "m" that begins a longer word, such as "mm" or "mesh", doesn't count.
fn starts_with_unit(rest: [u8]) -> Bool {
  rest.starts_with("m")
    and not (rest.get(1) is some(next) and (next.is_letter() or next.is_digit()))
}

// The name at another depth, whose number is padded with zeros to `width` and followed by `mark`.
pub fn Label.name_at(self, depth: Depth, width: Size, mark: Str) -> Text {
  "{@prefix}{meters(depth).pad_start(width, '0')}m{mark}{@suffix}"
}
