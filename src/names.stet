// The depth in a picture's file name, such as the 1234.5 meters of "A7_1234.5m_x40.jpg", or the
// interval that stands in its place, as in "A7_1200-1210m_DC.jpg".
part proofs/names

import json { Json }
import ./depth { Depth, a_number_spells_one_depth, padded_meters, parse_padded_meters, spells }
import ./span { Interval, Kind, Span }

// A name taken apart at its depth: "A7_", 1_234_500 and "_x40.jpg".
pub type Label { pub readonly prefix: Text, pub readonly measured: Span, pub readonly suffix: Text }
  claim can_precede_a_depth(@prefix)
  claim can_follow_a_depth(@suffix)
  claim if @measured is :interval(_) { has_no_interval(@prefix) }

pub Label is Json

// A label as it was saved before there were intervals.
pub type LabelV1 { prefix: Text, pub readonly measured: Depth, suffix: Text }
  claim can_precede_a_depth(@prefix)
  claim can_follow_a_depth(@suffix)

pub LabelV1 is Json

pub fn LabelV1.upgraded(self) -> Label {
  Label { prefix: @prefix, measured: :single(@measured), suffix: @suffix }
}

spec fn can_precede_a_depth(prefix: [u8]) -> Bool {
  has_no_depth(prefix)
    and not prefix.has('/')
    and (prefix.size == 0 or (prefix[0] != '.' and prefix[prefix.size - 1] is '_' | ' '))
}

spec fn can_follow_a_depth(suffix: [u8]) -> Bool {
  has_no_depth(suffix) and not suffix.has('/') and word_ends_at(suffix, 0)
}

spec fn has_no_depth(text: [u8]) -> Bool {
  every start in 0..text.size { not has_depth_at(text, start) }
}

spec fn has_depth_at(name: [u8], start: Int) -> Bool {
  if not (0 <= start < name.size and name[start].is_digit()) { return false }
  if start > 0 and name[start - 1] is not '_' | ' ' { return false }
  end = name.skip(start, number_bytes)
  end < name.size and name[end] == 'm' and word_ends_at(name, end + 1)
}

spec fn has_no_interval(text: [u8]) -> Bool {
  every start in 0..text.size { base_of_interval_at(text, start) is none }
}

// If an interval is written at `start`, in any of its four spellings, where its base begins.
spec fn base_of_interval_at(name: [u8], start: Int) -> Int? {
  if not (0 <= start < name.size and name[start].is_digit()) { return none }
  if start > 0 and name[start - 1] is not '_' | ' ' { return none }
  top_end = name.skip(start, number_bytes)
  sign = if name.get(top_end) == 'm' { top_end + 1 } else { top_end }
  base = if name.get(sign) == '-' {
    sign + 1
  } else if name.get(sign) == ' '
      and name.get(sign + 1) == 't'
      and name.get(sign + 2) == 'o'
      and name.get(sign + 3) == ' ' {
    sign + 4
  } else {
    return none
  }

  if not (base < name.size and name[base].is_digit()) { return none }
  end = name.skip(base, number_bytes)
  if name.get(end) == 'm' and word_ends_at(name, end + 1) { base } else { none }
}

spec fn word_ends_at(name: [u8], at: Int) -> Bool {
  not (0 <= at < name.size and (name[at].is_letter() or name[at].is_digit()))
}

// Whether a file or folder of this name goes unseen when the well is looked at. A well at the top
// of a disk has a lost+found, which only root can read.
pub fn is_passed_over(name: Str) -> Bool { is_hidden(name) or name == "lost+found" }

pub fn is_hidden(name: Str) -> Bool { name.starts_with(".") }

const number_bytes = ascii_set("0123456789.")

// Reads a name as a new file's is read.
pub fn parse(name: Str) -> Label? {
  claim never panics

  parse_interval(name) else parse_single(name)
}

// An older version may have recorded a name such as "1200 to 1210m.jpg" at a single depth, so a
// recorded name is read as the kind that its measurement is.
pub fn parse_as(name: Str, kind: Kind) -> Label? {
  match kind {
    :single => parse_single(name)
    :interval => parse_interval(name)
  }
}

fn can_name_a_picture(name: Str) -> Bool { not (is_hidden(name) or name.has('/')) }

// Returns none unless the name has exactly one depth. Only an underscore or a space may come before
// it, so that "1230-1240m" and "1234,5m" aren't mistaken for 1240 and 5 meters.
fn parse_single(name: Str) -> Label? {
  if not can_name_a_picture(name) { return none }
  start = try find_only_depth(name)
  end = name.skip(start, number_bytes)
  Label {
    prefix: name[..start],
    measured: :single(try parse_padded_meters(name[start..end])),
    suffix: name[end + 1..],
  }
}

fn find_only_depth(name: [u8]) -> Int? {
  claim if result is some(start) { has_only_depth_at(name, start) }
  claim every start in 0..name.size {
    if has_only_depth_at(name, start) { result == start }
  }

  var found: Int? = none
  for start in 0..name.size {
    invariant if found is some(first) { 0 <= first < start and has_depth_at(name, first) }
    invariant every i in 0..start { has_depth_at(name, i) == (found == i) }

    if is_depth_at(name, start) {
      if found is not none { return none }
      found = start
    }
  }

  found
}

spec fn has_only_depth_at(name: [u8], start: Int) -> Bool {
  has_depth_at(name, start) and every i in 0..name.size { i == start or not has_depth_at(name, i) }
}

// Returns none if the name's first interval is upside down, or there's a depth outside it.
fn parse_interval(name: Str) -> Label? {
  if not can_name_a_picture(name) { return none }
  (start, base_start) = try find_interval(name)
  end = name.skip(base_start, number_bytes)
  (prefix, suffix) = (name[..start], name[end + 1..])
  top = try parse_padded_meters(name[start..name.skip(start, number_bytes)])
  base = try parse_padded_meters(name[base_start..end])
  if top > base or has_a_depth(prefix) or has_a_depth(suffix) { return none }
  Label { prefix, measured: :interval(Interval { top, base }), suffix }
}

// Returns where the top and the base of the name's first interval begin.
fn find_interval(name: [u8]) -> (Int, Int)? {
  claim (result is none) == has_no_interval(name)
  claim if result is some((top, base)) { has_first_interval_at(name, top, base) }

  for start in 0..name.size {
    if find_base(name, start) is some(base) { return (start, base) }
  }

  none
}

spec fn has_first_interval_at(name: [u8], top: Int, base: Int) -> Bool {
  base_of_interval_at(name, top) == base
    and every earlier in 0..top { base_of_interval_at(name, earlier) is none }
}

fn find_base(name: [u8], top: Int) -> Int? {
  require 0 <= top < name.size
  claim result == base_of_interval_at(name, top)

  if not starts_a_number(name, top) { return none }
  top_end = name.skip(top, number_bytes)
  sign = if name.get(top_end) == 'm' { top_end + 1 } else { top_end }
  rest = try (name[sign..].strip_prefix("-") else name[sign..].strip_prefix(" to "))
  base = name.size - rest.size
  if is_meters_at(name, base) { base } else { none }
}

fn has_a_depth(text: [u8]) -> Bool {
  claim result == not has_no_depth(text)

  for start in 0..text.size {
    if is_depth_at(text, start) { return true }
  }

  false
}

fn is_depth_at(name: [u8], start: Int) -> Bool {
  require 0 <= start < name.size
  claim result == has_depth_at(name, start)

  starts_a_number(name, start) and is_meters_at(name, start)
}

fn starts_a_number(name: [u8], start: Int) -> Bool {
  name[start].is_digit() and (start == 0 or name[start - 1] is '_' | ' ')
}

// An "m" that begins a longer word, such as "mm" or "mesh", doesn't count.
fn is_meters_at(name: [u8], start: Int) -> Bool {
  if not (name.get(start) is some(first) and first.is_digit()) { return false }
  unit = name.skip(start, number_bytes)
  name.get(unit) == 'm' and not (name.get(unit + 1) is some(next) and is_word_byte(next))
}

fn is_word_byte(byte: u8) -> Bool { byte.is_letter() or byte.is_digit() }

// Whether a new file of this name, which was read as `label`, is no picture after all. It may have
// a further number of meters, after a sign that `parse` doesn't look behind, as "1230m+1240m.jpg"
// does. Or its depth may be one end of a faulty interval, as in "1230 to 1220m.jpg".
pub fn is_left_alone(name: Str, label: Label) -> Bool {
  mentions_meters(label.prefix)
    or mentions_meters(label.suffix)
    or (label.measured is :single(_) and find_interval(name) is not none)
}

// Unlike a depth, such a number may follow any sign.
fn mentions_meters(text: [u8]) -> Bool {
  for start in 0..text.size {
    if (start == 0 or not is_word_byte(text[start - 1])) and is_meters_at(text, start) {
      return true
    }
  }

  false
}

// All of a name before the first dot after the "m" of its depth, or of its interval's base. The
// rest is its extension.
pub fn stem(name: Str, kind: Kind) -> Str {
  start = find_last_number(name, kind) else return name
  unit = name.skip(start, number_bytes)
  name[..unit + name[unit..].find_or_end('.')]
}

fn find_last_number(name: [u8], kind: Kind) -> Int? {
  match kind {
    :single => find_only_depth(name)
    :interval => (try find_interval(name)).1
  }
}

// The stem that a new file of this name would have.
pub fn stem_as_read(name: Str) -> Str {
  stem(name, if parse_interval(name) is none { :single } else { :interval })
}

pub fn extension(name: Str, kind: Kind) -> Str {
  claim result.size == 0 or result[0] == '.'
  claim name.bytes == stem(name, kind).bytes + result.bytes

  name[stem(name, kind).size..]
}

// Puts a name's extension on a stem that differs from its own only in the depth and the marks.
pub fn with_stem(name: Str, new_stem: Str, kind: Kind) -> Text {
  proved require parse_as(new_stem, kind) is not none and stem(new_stem, kind) == new_stem
  claim stem(result, kind) == new_stem and extension(result, kind) == extension(name, kind)
  claim every depth: Span {
    if depth.kind() == kind and reads_as(new_stem, depth) { reads_as(result, depth) }
  }

  renamed = new_stem + extension(name, kind)
  if parse_as(renamed, kind) is none {
    panic("the register's label for {name} doesn't fit its name")
  }

  proof an_extension_changes_no_reading(new_stem, extension(name, kind), renamed, kind)
  renamed
}

pub fn Label.measured_at(self, measured: Span) -> Label {
  require measured.kind() == @measured.kind()

  Label { ..self, measured }
}

pub fn Label.without_extension(self) -> Label {
  claim not result.suffix.has('.')

  Label { ..self, suffix: @suffix[..@suffix.find_or_end('.')] }
}

const longest_likely_interval = 30_000

// `add` only records a doubtful name if it's told to. A long interval may be another number and a
// single depth, as in "slide 3-1210m.jpg".
pub fn Label.is_doubtful(self) -> Bool {
  claim result == @may_be_misread()

  @follows_a_number() or @measured.base() - @measured.top() > longest_likely_interval
}

pub spec fn Label.may_be_misread(self) -> Bool {
  ends_with_a_number(@prefix)
    or (@measured is :interval(interval) and interval.base - interval.top > 30_000)
}

// Whether a number comes just before the depth. It may be part of it, as in "1210_5m.jpg", or not,
// as in "Åsgard 2 1210m.jpg".
fn Label.follows_a_number(self) -> Bool {
  claim result == ends_with_a_number(@prefix)

  prefix = @prefix.bytes
  last = prefix.find_last_where(byte => byte.is_digit()) else return false
  if not only_joins(prefix[last + 1..]) { return false }
  before = prefix[..last].find_last_where(byte => not byte.is_digit()) else return true
  prefix[before] is ' ' | '_' | '-' | '.' | ','
}

const joints: List<Text> = [" ", "_", "-", ",", "–", "—", "to", "To", "tO", "TO"]

fn only_joins(text: [u8]) -> Bool {
  claim result == is_gap(text)

  var rest = text
  while not rest.is_empty() {
    invariant is_gap(rest) == is_gap(text)

    joint = joints.first_where(candidate => rest.starts_with(candidate)) else return false
    rest = rest[joint.size..]
  }

  true
}

// Whether only a gap lies between the depth and a run of digits that begins the name or follows a
// space, an underscore, a hyphen, a dot or a comma.
spec fn ends_with_a_number(prefix: [u8]) -> Bool {
  opaque
  any start in 0..prefix.size {
    (start == 0 or prefix[start - 1] is ' ' | '_' | '-' | '.' | ',')
      and any end in start + 1..=prefix.size {
        (every at in start..end { prefix[at].is_digit() }) and is_gap(prefix[end..])
      }
  }
}

// Whether there's nothing but spaces, underscores, hyphens, commas, dashes and "to" in any case.
spec fn is_gap(text: [u8]) -> Bool {
  claim if result {
    every byte in text { not byte.is_digit() }
  }

  match text {
    [] => true
    [' ' | '_' | '-' | ',', ..] => is_gap(text[1..])
    ['t' | 'T', 'o' | 'O', ..] => is_gap(text[2..])
    [0xe2, 0x80, 0x93 | 0x94, ..] => is_gap(text[3..])  // an en dash or an em dash
    else => false
  }
}

// The name at another depth, whose numbers are padded with zeros to `width` and followed by `mark`.
pub fn Label.name_at(self, depth: Span, width: Size, mark: Str) -> Text {
  claim if is_mark_or_empty(mark) and depth.kind() == @measured.kind() {
    consists_of(result, @prefix, depth, mark.bytes + @suffix.bytes)
  }

  base = padded_meters(depth.base(), width)
  spec ending = mark.bytes + @suffix.bytes
  if depth is :interval(interval) {
    top = padded_meters(interval.top, width)
    return "{@prefix}{top}-{base}m{mark}{@suffix}"
  }

  spec name = @prefix.bytes + base.bytes + ['m'] + ending
  prove if is_mark_or_empty(mark) { has_depth_between(name, @prefix, depth.base(), ending) } by {
    parts_make_a_name(@prefix, base, depth.base(), ending)
  }

  "{@prefix}{base}m{mark}{@suffix}"
}

// A mark is a ~ and digits. A set that needs none has the empty text in its place, so that every
// name is put together in one way.
pub spec fn is_mark_or_empty(mark: [u8]) -> Bool {
  every at, byte in mark {
    if at == 0 { byte == '~' } else { byte.is_digit() }
  }
}

pub fn Label.is_marked(self) -> Bool {
  claim result == starts_with_mark(@suffix)

  @suffix.starts_with("~") and @suffix.get(1) is some(next) and next.is_digit()
}

pub spec fn starts_with_mark(suffix: [u8]) -> Bool {
  any end in 2..=suffix.size { is_mark_or_empty(suffix[..end]) }
}

// Whether this is the name of a visible file, with just `depth` between `prefix` and `suffix`.
pub spec fn consists_of(name: [u8], prefix: [u8], depth: Span, suffix: [u8]) -> Bool {
  match depth {
    :single(single) => has_depth_between(name, prefix, single, suffix)
    :interval(interval) => has_interval_between(name, prefix, interval, suffix)
  }
}

spec fn has_depth_between(name: [u8], prefix: [u8], depth: Int, suffix: [u8]) -> Bool {
  opaque
  if not has_only_depth_at(name, prefix.size) { return false }
  end = name.skip(prefix.size, number_bytes)
  name[0] != '.'
    and not name.has('/')
    and name[..prefix.size] == prefix
    and spells(name[prefix.size..end], depth)
    and name[end + 1..] == suffix
}

spec fn has_interval_between(name: [u8], prefix: [u8], interval: Interval, suffix: [u8]) -> Bool {
  opaque
  base = base_of_interval_at(name, prefix.size) else return false
  end = name.skip(base, number_bytes)
  has_first_interval_at(name, prefix.size, base)
    and has_no_depth(name)
    and name[0] != '.'
    and not name.has('/')
    and name[..prefix.size] == prefix
    and spells(name[prefix.size..name.skip(prefix.size, number_bytes)], interval.top)
    and spells(name[base..end], interval.base)
    and name[end + 1..] == suffix
}

// Whether a file of this name is seen in a layer's folder, and taken for a picture at `depth`. An
// interval's name mustn't also pass for a single depth's, as "1200m-1210m.jpg" does.
pub spec fn reads_as(name: Str, depth: Span) -> Bool {
  not is_passed_over(name)
    and parse_as(name, depth.kind()) is some(label)
    and label.measured == depth
    and (depth is :single(_) or has_no_depth(name))
}

pub proof fn a_name_reads_as_one_depth(name: Str, a: Span, b: Span) {
  require reads_as(name, a), reads_as(name, b)
  claim a == b
}

// The next run takes the name for a picture, and reads both of an interval's ends.
pub proof fn a_name_that_reads_back_is_found(name: Str, depth: Span) {
  require reads_as(name, depth)
  claim parse(name) is some(label) and (depth is :single(_) or label.measured == depth)
}

pub proof fn a_new_name_reads_back(name: Str, prefix: [u8], depth: Span, suffix: [u8]) {
  require consists_of(name, prefix, depth, suffix)
  claim reads_as(name, depth)
  claim parse_as(name, depth.kind()) is some(label)
    and label.prefix.bytes == prefix
    and label.measured == depth
    and label.suffix.bytes == suffix
}
