// Names that may have been misread, and that `add` asks about.
part of names

const longest_likely_interval = 30_000

// `add` only records a doubtful name if it's told to. A long interval may be another number and a
// single depth, as in "slide 3-1210m.jpg".
pub fn Label.is_doubtful(self) -> Bool {
  claim result == @may_be_misread()

  @follows_a_number() or @measured.base() - @measured.top() > longest_likely_interval
}

pub spec fn Label.may_be_misread(self) -> Bool {
  ends_with_a_number(@prefix)
    or (@measured is :interval(interval) and interval.base - interval.top > 30_000)
}

// Whether a number comes just before the depth. It may be part of it, as in "1210_5m.jpg", or not,
// as in "Åsgard 2 1210m.jpg".
fn Label.follows_a_number(self) -> Bool {
  claim result == ends_with_a_number(@prefix)

  prefix = @prefix.bytes
  last = prefix.find_last_where(byte => byte.is_digit()) else return false
  if not only_joins(prefix[last + 1..]) { return false }
  before = prefix[..last].find_last_where(byte => not byte.is_digit()) else return true
  prefix[before] is ' ' | '_' | '-' | '.' | ','
}

const joints: List<Text> = [" ", "_", "-", ",", "–", "—", "to", "To", "tO", "TO"]

fn only_joins(text: [u8]) -> Bool {
  claim result == is_gap(text)

  var rest = text
  while not rest.is_empty() {
    invariant is_gap(rest) == is_gap(text)

    joint = joints.first_where(candidate => rest.starts_with(candidate)) else return false
    rest = rest[joint.size..]
  }

  true
}

// Whether only a gap lies between the depth and a run of digits that begins the name or follows a
// space, an underscore, a hyphen, a dot or a comma.
spec fn ends_with_a_number(prefix: [u8]) -> Bool {
  opaque
  any start in 0..prefix.size {
    (start == 0 or prefix[start - 1] is ' ' | '_' | '-' | '.' | ',')
      and any end in start + 1..=prefix.size {
        (every at in start..end { prefix[at].is_digit() }) and is_gap(prefix[end..])
      }
  }
}

// Whether there's nothing but spaces, underscores, hyphens, commas, dashes and "to" in any case.
spec fn is_gap(text: [u8]) -> Bool {
  claim if result {
    every byte in text { not byte.is_digit() }
  }

  match text {
    [] => true
    [' ' | '_' | '-' | ',', ..] => is_gap(text[1..])
    ['t' | 'T', 'o' | 'O', ..] => is_gap(text[2..])
    [0xe2, 0x80, 0x93 | 0x94, ..] => is_gap(text[3..])  // an en dash or an em dash
    else => false
  }
}
