// The depth in a picture's file name, such as the 1234.5 meters of "A7_1234.5m_x40.jpg".
part proofs/names

import json { Json }
import ./depth { Depth, a_number_spells_one_depth, padded_meters, parse_padded_meters, spells }

// A name taken apart at its depth: "A7_", 1_234_500 and "_x40.jpg".
pub type Label {
  pub readonly prefix: Text,
  pub readonly measured: Depth,
  pub readonly suffix: Text,
}
  claim can_precede_a_depth(@prefix)
  claim can_follow_a_depth(@suffix)

pub Label is Json

spec fn can_precede_a_depth(prefix: [u8]) -> Bool {
  has_no_depth(prefix)
    and not prefix.has('/')
    and (prefix.size == 0 or (prefix[0] != '.' and prefix[prefix.size - 1] is '_' | ' '))
}

spec fn can_follow_a_depth(suffix: [u8]) -> Bool {
  has_no_depth(suffix) and not suffix.has('/') and word_ends_at(suffix, 0)
}

spec fn has_no_depth(text: [u8]) -> Bool {
  every start in 0..text.size { not has_depth_at(text, start) }
}

spec fn has_depth_at(name: [u8], start: Int) -> Bool {
  if not (0 <= start < name.size and name[start].is_digit()) { return false }
  if start > 0 and name[start - 1] is not '_' | ' ' { return false }
  end = name.skip(start, number_bytes)
  end < name.size and name[end] == 'm' and word_ends_at(name, end + 1)
}

spec fn word_ends_at(name: [u8], at: Int) -> Bool {
  not (0 <= at < name.size and (name[at].is_letter() or name[at].is_digit()))
}

// Whether a file or folder of this name goes unseen when the well is looked at. A well at the top
// of a disk has a lost+found, which only root can read.
pub fn is_passed_over(name: Str) -> Bool { name.starts_with(".") or name == "lost+found" }

const number_bytes = ascii_set("0123456789.")

// Returns none unless the name has exactly one depth. Only an underscore or a space may come before
// it, so that "1230-1240m" and "1234,5m" aren't mistaken for 1240 and 5 meters.
pub fn parse(name: Str) -> Label? {
  claim never panics

  if name.starts_with(".") or name.has('/') { return none }
  start = try find_only_depth(name)
  end = name.skip(start, number_bytes)
  Label {
    prefix: name[..start],
    measured: try parse_padded_meters(name[start..end]),
    suffix: name[end + 1..],
  }
}

fn find_only_depth(name: [u8]) -> Int? {
  claim if result is some(start) { has_only_depth_at(name, start) }
  claim every start in 0..name.size {
    if has_only_depth_at(name, start) { result == start }
  }

  var found: Int? = none
  for start, byte in name {
    invariant if found is some(first) { 0 <= first < start and has_depth_at(name, first) }
    invariant every i in 0..start { has_depth_at(name, i) == (found == i) }

    if byte.is_digit()
        and (start == 0 or name[start - 1] is '_' | ' ')
        and starts_with_unit(name[name.skip(start, number_bytes)..]) {
      prove has_depth_at(name, start)
      if found is not none { return none }
      found = start
    }
  }

  found
}

spec fn has_only_depth_at(name: [u8], start: Int) -> Bool {
  has_depth_at(name, start) and every i in 0..name.size { i == start or not has_depth_at(name, i) }
}

// An "m" that begins a longer word, such as "mm" or "mesh", doesn't count.
fn starts_with_unit(rest: [u8]) -> Bool {
  rest.starts_with("m")
    and not (rest.get(1) is some(next) and (next.is_letter() or next.is_digit()))
}

// Whether the name has another number of meters, after a sign that `parse` doesn't look behind, as
// "1230m-1240m.jpg" does. Either one could be the sample's depth.
pub fn Label.has_second_depth(self) -> Bool { mentions_meters(@prefix) or mentions_meters(@suffix) }

fn mentions_meters(text: [u8]) -> Bool {
  for start, byte in text {
    if byte.is_digit()
        and (start == 0 or not (text[start - 1].is_letter() or text[start - 1].is_digit()))
        and starts_with_unit(text[text.skip(start, number_bytes)..]) {
      return true
    }
  }

  false
}

// All of a name before the first dot after its depth's "m". The rest is its extension.
pub fn stem(name: Str) -> Str {
  start = find_only_depth(name) else return name
  unit = name.skip(start, number_bytes)
  name[..unit + name[unit..].find_or_end('.')]
}

pub fn extension(name: Str) -> Str { name[stem(name).size..] }

// Puts a name's extension on a stem that differs from its own only in the depth and the marks.
pub fn with_stem(name: Str, new_stem: Str) -> Text {
  proved require parse(new_stem) is not none and stem(new_stem) == new_stem
  claim stem(result) == new_stem and extension(result) == extension(name)
  claim every depth: Depth {
    if reads_as(new_stem, depth) { reads_as(result, depth) }
  }

  renamed = new_stem + extension(name)
  if parse(renamed) is none {
    panic("the register's label for {name} doesn't fit its name")
  }

  renamed
}

pub fn Label.measured_at(self, measured: Depth) -> Label { Label { ..self, measured } }

pub fn Label.without_extension(self) -> Label {
  claim not result.suffix.has('.')

  Label { ..self, suffix: @suffix[..@suffix.find_or_end('.')] }
}

const gap_bytes = ascii_set(" _-")

// Whether a number comes just before the depth. It may be part of it, as in "1210_5m.jpg", or not,
// as in "Åsgard 2 1210m.jpg".
pub fn Label.is_doubtful(self) -> Bool {
  claim result == ends_with_a_number(@prefix)

  prefix = @prefix.bytes
  last = prefix.find_last_where(byte => not gap_bytes.has(byte)) else return false
  if not prefix[last].is_digit() { return false }
  before = prefix[..last].find_last_where(byte => not byte.is_digit()) else return true
  gap_bytes.has(prefix[before]) or prefix[before] is '.' | ','
}

// Whether only spaces, underscores and hyphens lie between the depth and a run of digits that
// begins the name or follows one of those signs, a dot or a comma.
pub spec fn ends_with_a_number(prefix: [u8]) -> Bool {
  opaque
  any start in 0..prefix.size {
    (start == 0 or prefix[start - 1] is ' ' | '_' | '-' | '.' | ',')
      and any end in start + 1..=prefix.size {
        (every at in start..end { prefix[at].is_digit() })
          and every at in end..prefix.size { prefix[at] is ' ' | '_' | '-' }
      }
  }
}

// The name at another depth, whose number is padded with zeros to `width` and followed by `mark`.
pub fn Label.name_at(self, depth: Depth, width: Size, mark: Str) -> Text {
  claim if is_mark(mark) {
    consists_of(result, @prefix, depth, mark.bytes + @suffix.bytes)
  }

  number = padded_meters(depth, width)
  spec ending = mark.bytes + @suffix.bytes
  spec name = @prefix.bytes + number.bytes + ['m'] + ending
  prove if is_mark(mark) { consists_of(name, @prefix, depth, ending) } by {
    parts_make_a_name(@prefix, number, depth, ending)
  }

  "{@prefix}{number}m{mark}{@suffix}"
}

pub spec fn is_mark(mark: [u8]) -> Bool {
  every at, byte in mark {
    if at == 0 { byte == '~' } else { byte.is_digit() }
  }
}

// Whether this is the name of a visible file, with one depth between `prefix` and `suffix`.
pub spec fn consists_of(name: [u8], prefix: [u8], depth: Int, suffix: [u8]) -> Bool {
  opaque
  if not has_only_depth_at(name, prefix.size) { return false }
  end = name.skip(prefix.size, number_bytes)
  name[0] != '.'
    and not name.has('/')
    and name[..prefix.size] == prefix
    and spells(name[prefix.size..end], depth)
    and name[end + 1..] == suffix
}

// Whether a file of this name is seen in a layer's folder, and taken for a picture at `depth`.
pub spec fn reads_as(name: Str, depth: Int) -> Bool {
  not is_passed_over(name) and parse(name) is some(label) and label.measured == depth
}

pub proof fn a_new_name_reads_back(name: Str, prefix: [u8], depth: Depth, suffix: [u8]) {
  require consists_of(name, prefix, depth, suffix)
  claim reads_as(name, depth)
  claim parse(name) is some(label)
    and label.prefix.bytes == prefix
    and label.measured == depth
    and label.suffix.bytes == suffix
}
