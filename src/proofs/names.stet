// Why a new name has just one depth, and can only be taken apart in one way.
part of names

proof fn parts_make_a_name(prefix: [u8], number: [u8], depth: Int, suffix: [u8]) {
  require can_precede_a_depth(prefix), can_follow_a_depth(suffix), spells(number, depth)
  require number.size > 0,
    number[0].is_digit(),
    every byte in number { byte.is_digit() or byte == '.' }
  claim has_depth_between(prefix + number + ['m'] + suffix, prefix, depth, suffix)

  spec name = prefix + number + ['m'] + suffix
  spec end = prefix.size + number.size
  prove name[end] == 'm' and every at in prefix.size..end { name[at].is_digit() or name[at] == '.' }
  prove name.skip(prefix.size, number_bytes) == end
}

pub proof fn a_name_has_one_reading(
  name: [u8],
  a: Label,
  depth_a: Span,
  mark_a: [u8],
  b: Label,
  depth_b: Span,
  mark_b: [u8],
) {
  require consists_of(name, a.prefix, depth_a, mark_a + a.suffix.bytes)
  require consists_of(name, b.prefix, depth_b, mark_b + b.suffix.bytes)
  claim a.prefix == b.prefix and depth_a == depth_b
  claim if mark_a.size == mark_b.size { mark_a == mark_b and a.suffix == b.suffix }

  a_number_spells_one_depth(
    name[a.prefix.size..name.skip(a.prefix.size, number_bytes)],
    depth_a.top(),
    depth_b.top(),
  )
}
