// Why a new name has just one depth, and can only be taken apart in one way, whatever its
// extension.
part of names

proof fn parts_make_a_name(prefix: [u8], number: [u8], depth: Int, suffix: [u8]) {
  require can_precede_a_depth(prefix), can_follow_a_depth(suffix), spells(number, depth)
  require number.size > 0,
    number[0].is_digit(),
    every byte in number { byte.is_digit() or byte == '.' }
  claim has_depth_between(prefix + number + ['m'] + suffix, prefix, depth, suffix)

  spec name = prefix + number + ['m'] + suffix
  spec end = prefix.size + number.size
  prove name[end] == 'm' and every at in prefix.size..end { name[at].is_digit() or name[at] == '.' }
  prove name.skip(prefix.size, number_bytes) == end
}

pub proof fn a_name_has_one_reading(
  name: [u8],
  a: Label,
  depth_a: Span,
  mark_a: [u8],
  b: Label,
  depth_b: Span,
  mark_b: [u8],
) {
  require consists_of(name, a.prefix, depth_a, mark_a + a.suffix.bytes)
  require consists_of(name, b.prefix, depth_b, mark_b + b.suffix.bytes)
  claim a.prefix == b.prefix and depth_a == depth_b
  claim if mark_a.size == mark_b.size { mark_a == mark_b and a.suffix == b.suffix }

  // An interval's new name has no single depth in it.
  prove depth_a.kind() == depth_b.kind()
  prove a.prefix.size == b.prefix.size

  a_number_spells_one_depth(
    name[a.prefix.size..name.skip(a.prefix.size, number_bytes)],
    depth_a.top(),
    depth_b.top(),
  )

  // Without this step, an interval's base takes a long search.
  if depth_a is :interval(_) and base_of_interval_at(name, a.prefix.size) is some(base) {
    a_number_spells_one_depth(
      name[base..name.skip(base, number_bytes)],
      depth_a.base(),
      depth_b.base(),
    )
  }
}

proof fn an_extension_changes_no_reading(bare: Str, ending: Str, name: Str, kind: Kind) {
  require name.bytes == bare.bytes + ending.bytes, ending.size == 0 or ending[0] == '.'
  require parse_as(bare, kind) is not none,
    parse_as(name, kind) is not none,
    stem(bare, kind) == bare
  claim stem(name, kind) == bare
  claim parse_as(name, kind)?.measured == parse_as(bare, kind)?.measured
  claim if kind is :interval and has_no_depth(bare) { has_no_depth(name) }

  match kind {
    :single => an_extension_keeps_a_depth(bare, ending, name)
    :interval => an_extension_keeps_an_interval(bare, ending, name)
  }
}

proof fn an_extension_keeps_a_depth(bare: Str, ending: Str, name: Str) {
  require name.bytes == bare.bytes + ending.bytes, ending.size == 0 or ending[0] == '.'
  require parse_single(bare) is not none,
    parse_single(name) is not none,
    stem(bare, :single) == bare
  claim stem(name, :single) == bare
  claim parse_single(name)?.measured == parse_single(bare)?.measured

  if find_only_depth(bare) is some(start) {
    prove name.skip(start, number_bytes) == bare.skip(start, number_bytes)
    prove find_only_depth(name) == start
  }
}

proof fn an_extension_keeps_an_interval(bare: Str, ending: Str, name: Str) {
  require name.bytes == bare.bytes + ending.bytes, ending.size == 0 or ending[0] == '.'
  require parse_interval(bare) is not none,
    parse_interval(name) is not none,
    stem(bare, :interval) == bare
  claim stem(name, :interval) == bare
  claim parse_interval(name)?.measured == parse_interval(bare)?.measured
  claim if has_no_depth(bare) { has_no_depth(name) }

  if find_interval(bare) is some((top, base)) {
    spec unit = bare.skip(base, number_bytes)
    spec top_end = bare.skip(top, number_bytes)
    prove 0 <= top <= top_end < base <= unit < bare.size and bare[unit] == 'm'
    prove every start in 0..=unit {
      name.skip(start, number_bytes) == bare.skip(start, number_bytes)
    }

    an_interval_stays_first(bare, ending, top, base)
    prove find_interval(name) == (top, base)
    prove name.bytes[top..top_end] == bare.bytes[top..top_end]
    prove name.bytes[base..unit] == bare.bytes[base..unit]
    prove has_no_depth(name.bytes[unit + 1..])
    prove every start in unit + 1..name.size { not has_depth_at(name, start) }
  }
}

proof fn an_interval_stays_first(bare: [u8], ending: [u8], top: Int, base: Int) {
  require has_first_interval_at(bare, top, base), ending.size == 0 or ending[0] == '.'
  claim has_first_interval_at(bare + ending, top, base)
}
