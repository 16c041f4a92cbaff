// Finds the depth or the interval in a name, or that the name has none to go by.
part of names

// Reads a name as a new file's is read.
pub fn parse(name: Str) -> Label? {
  claim never panics

  parse_interval(name) else parse_single(name)
}

// An older version may have recorded a name such as "1200 to 1210m.jpg" at a single depth, so a
// recorded name is read as the kind that its measurement is.
pub fn parse_as(name: Str, kind: Kind) -> Label? {
  match kind {
    :single => parse_single(name)
    :interval => parse_interval(name)
  }
}

fn can_name_a_picture(name: Str) -> Bool { not (is_hidden(name) or name.has('/')) }

// Returns none unless the name has exactly one depth. Only an underscore or a space may come before
// it, so that "1230-1240m" and "1234,5m" aren't mistaken for 1240 and 5 meters.
fn parse_single(name: Str) -> Label? {
  if not can_name_a_picture(name) { return none }
  start = try find_only_depth(name)
  end = name.skip(start, number_bytes)
  Label {
    prefix: name[..start],
    measured: :single(try parse_padded_meters(name[start..end])),
    suffix: name[end + 1..],
  }
}

fn find_only_depth(name: [u8]) -> Int? {
  claim if result is some(start) { has_only_depth_at(name, start) }
  claim every start in 0..name.size {
    if has_only_depth_at(name, start) { result == start }
  }

  var found: Int? = none
  for start in 0..name.size {
    invariant if found is some(first) { 0 <= first < start and has_depth_at(name, first) }
    invariant every i in 0..start { has_depth_at(name, i) == (found == i) }

    if is_depth_at(name, start) {
      if found is not none { return none }
      found = start
    }
  }

  found
}

spec fn has_only_depth_at(name: [u8], start: Int) -> Bool {
  has_depth_at(name, start) and every i in 0..name.size { i == start or not has_depth_at(name, i) }
}

// Returns none if the name's first interval is upside down, or there's a depth outside it.
fn parse_interval(name: Str) -> Label? {
  if not can_name_a_picture(name) { return none }
  (start, base_start) = try find_interval(name)
  end = name.skip(base_start, number_bytes)
  (prefix, suffix) = (name[..start], name[end + 1..])
  top = try parse_padded_meters(name[start..name.skip(start, number_bytes)])
  base = try parse_padded_meters(name[base_start..end])
  if top > base or has_a_depth(prefix) or has_a_depth(suffix) { return none }
  Label { prefix, measured: :interval(Interval { top, base }), suffix }
}

// Returns where the top and the base of the name's first interval begin.
fn find_interval(name: [u8]) -> (Int, Int)? {
  claim (result is none) == has_no_interval(name)
  claim if result is some((top, base)) { has_first_interval_at(name, top, base) }

  for start in 0..name.size {
    if find_base(name, start) is some(base) { return (start, base) }
  }

  none
}

spec fn has_first_interval_at(name: [u8], top: Int, base: Int) -> Bool {
  base_of_interval_at(name, top) == base
    and every earlier in 0..top { base_of_interval_at(name, earlier) is none }
}

fn find_base(name: [u8], top: Int) -> Int? {
  require 0 <= top < name.size
  claim result == base_of_interval_at(name, top)

  if not starts_a_number(name, top) { return none }
  top_end = name.skip(top, number_bytes)
  sign = if name.get(top_end) == 'm' { top_end + 1 } else { top_end }
  rest = try (name[sign..].strip_prefix("-") else name[sign..].strip_prefix(" to "))
  base = name.size - rest.size
  if is_meters_at(name, base) { base } else { none }
}

fn has_a_depth(text: [u8]) -> Bool {
  claim result == not has_no_depth(text)

  for start in 0..text.size {
    if is_depth_at(text, start) { return true }
  }

  false
}

fn is_depth_at(name: [u8], start: Int) -> Bool {
  require 0 <= start < name.size
  claim result == has_depth_at(name, start)

  starts_a_number(name, start) and is_meters_at(name, start)
}

fn starts_a_number(name: [u8], start: Int) -> Bool {
  name[start].is_digit() and (start == 0 or name[start - 1] is '_' | ' ')
}

// An "m" that begins a longer word, such as "mm" or "mesh", doesn't count.
fn is_meters_at(name: [u8], start: Int) -> Bool {
  if not (name.get(start) is some(first) and first.is_digit()) { return false }
  unit = name.skip(start, number_bytes)
  name.get(unit) == 'm' and not (name.get(unit + 1) is some(next) and is_word_byte(next))
}

fn is_word_byte(byte: u8) -> Bool { byte.is_letter() or byte.is_digit() }

// Whether a new file of this name, which was read as `label`, is no picture after all. It may have
// a further number of meters, after a sign that `parse` doesn't look behind, as "1230m+1240m.jpg"
// does. Or its depth may be one end of a faulty interval, as in "1230 to 1220m.jpg".
pub fn is_left_alone(name: Str, label: Label) -> Bool {
  mentions_meters(label.prefix)
    or mentions_meters(label.suffix)
    or (label.measured is :single(_) and find_interval(name) is not none)
}

// Unlike a depth, such a number may follow any sign.
fn mentions_meters(text: [u8]) -> Bool {
  for start in 0..text.size {
    if (start == 0 or not is_word_byte(text[start - 1])) and is_meters_at(text, start) {
      return true
    }
  }

  false
}
