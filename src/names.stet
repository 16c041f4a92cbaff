// The depth in a picture's file name, such as the 1234.5 meters of "A7_1234.5m_x40.jpg", or the
// interval that stands in its place, as in "A7_1200-1210m_DC.jpg".
part names/reading, names/doubts, names/stems, names/writing, proofs/names

import json { Json }
import ./depth { Depth, a_number_spells_one_depth, padded_meters, parse_padded_meters, spells }
import ./layout { is_hidden, is_passed_over }
import ./span { Interval, Kind, Span }

// A name taken apart at its depth: "A7_", 1_234_500 and "_x40.jpg".
pub type Label { pub readonly prefix: Text, pub readonly measured: Span, pub readonly suffix: Text }
  claim can_precede_a_depth(@prefix)
  claim can_follow_a_depth(@suffix)
  claim if @measured is :interval(_) { has_no_interval(@prefix) }

pub Label is Json

pub fn Label.measured_at(self, measured: Span) -> Label {
  require measured.kind() == @measured.kind()

  Label { ..self, measured }
}

// A label as it was saved before there were intervals.
pub type LabelV1 { prefix: Text, pub readonly measured: Depth, suffix: Text }
  claim can_precede_a_depth(@prefix)
  claim can_follow_a_depth(@suffix)

pub LabelV1 is Json

pub fn LabelV1.upgraded(self) -> Label {
  Label { prefix: @prefix, measured: :single(@measured), suffix: @suffix }
}

const number_bytes = ascii_set("0123456789.")

spec fn can_precede_a_depth(prefix: [u8]) -> Bool {
  has_no_depth(prefix)
    and not prefix.has('/')
    and (prefix.size == 0 or (prefix[0] != '.' and prefix[prefix.size - 1] is '_' | ' '))
}

spec fn can_follow_a_depth(suffix: [u8]) -> Bool {
  has_no_depth(suffix) and not suffix.has('/') and word_ends_at(suffix, 0)
}

spec fn has_no_depth(text: [u8]) -> Bool {
  every start in 0..text.size { not has_depth_at(text, start) }
}

spec fn has_depth_at(name: [u8], start: Int) -> Bool {
  if not (0 <= start < name.size and name[start].is_digit()) { return false }
  if start > 0 and name[start - 1] is not '_' | ' ' { return false }
  end = name.skip(start, number_bytes)
  end < name.size and name[end] == 'm' and word_ends_at(name, end + 1)
}

spec fn has_no_interval(text: [u8]) -> Bool {
  every start in 0..text.size { base_of_interval_at(text, start) is none }
}

// If an interval is written at `start`, in any of its four spellings, where its base begins.
spec fn base_of_interval_at(name: [u8], start: Int) -> Int? {
  if not (0 <= start < name.size and name[start].is_digit()) { return none }
  if start > 0 and name[start - 1] is not '_' | ' ' { return none }
  top_end = name.skip(start, number_bytes)
  sign = if name.get(top_end) == 'm' { top_end + 1 } else { top_end }
  base = if name.get(sign) == '-' {
    sign + 1
  } else if name.get(sign) == ' '
      and name.get(sign + 1) == 't'
      and name.get(sign + 2) == 'o'
      and name.get(sign + 3) == ' ' {
    sign + 4
  } else {
    return none
  }

  if not (base < name.size and name[base].is_digit()) { return none }
  end = name.skip(base, number_bytes)
  if name.get(end) == 'm' and word_ends_at(name, end + 1) { base } else { none }
}

spec fn word_ends_at(name: [u8], at: Int) -> Bool {
  not (0 <= at < name.size and (name[at].is_letter() or name[at].is_digit()))
}
