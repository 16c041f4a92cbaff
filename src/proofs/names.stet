// Why a name can be taken apart at its depth, and put together around another.
part of names

// What follows an underscore or a space makes no difference to the depths before it.
proof fn front_keeps_its_depths(front: [u8], rest: [u8], at: Int) {
  require 0 <= at < front.size, front[front.size - 1] is '_' | ' '
  claim has_depth_at(front + rest, at) == has_depth_at(front, at)

  prove front.skip(at, number_bytes) < front.size
  prove (front + rest).skip(at, number_bytes) == front.skip(at, number_bytes)
}

// Nor does what comes before the end of a word, to the depths after it.
proof fn back_keeps_its_depths(rest: [u8], back: [u8], at: Int) {
  require 0 <= at < back.size, word_ends_at(back, 0)
  claim has_depth_at(rest + back, rest.size + at) == has_depth_at(back, at)

  prove (rest + back).skip(rest.size + at, number_bytes) == rest.size + back.skip(at, number_bytes)
}

proof fn the_rest_has_no_depth(name: [u8], start: Int, end: Int) {
  require has_only_depth_at(name, start), end == name.skip(start, number_bytes)
  claim has_no_depth(name[..start]) and has_no_depth(name[end + 1..])

  prove name[..start] + name[start..] == name
  prove every at in 0..start { not has_depth_at(name[..start], at) } by {
    front_keeps_its_depths(name[..start], name[start..], at)
  }

  prove name[..end + 1] + name[end + 1..] == name
  prove every at in 0..name.size - end - 1 { not has_depth_at(name[end + 1..], at) } by {
    back_keeps_its_depths(name[..end + 1], name[end + 1..], at)
  }
}

proof fn a_mark_adds_no_depth(mark: [u8], suffix: [u8]) {
  require is_mark(mark), can_follow_a_depth(suffix)
  claim can_follow_a_depth(mark + suffix)

  prove every at in 0..mark.size { not has_depth_at(mark + suffix, at) }
  prove every at in mark.size..mark.size + suffix.size { not has_depth_at(mark + suffix, at) } by {
    back_keeps_its_depths(mark, suffix, at - mark.size)
  }
}

proof fn parts_make_a_name(prefix: [u8], number: [u8], depth: Int, suffix: [u8]) {
  require can_precede_a_depth(prefix), can_follow_a_depth(suffix), spells(number, depth)
  require number.size > 0,
    number[0].is_digit(),
    every byte in number { byte.is_digit() or byte == '.' }
  claim consists_of(prefix + number + ['m'] + suffix, prefix, depth, suffix)

  spec name = prefix + number + ['m'] + suffix
  spec end = prefix.size + number.size
  prove name[end] == 'm' and every at in prefix.size..end { name[at].is_digit() or name[at] == '.' }
  prove name.skip(prefix.size, number_bytes) == end
  prove has_depth_at(name, prefix.size)
  prove name == prefix + (number + ['m'] + suffix)
  prove every at in 0..prefix.size { not has_depth_at(name, at) } by {
    front_keeps_its_depths(prefix, number + ['m'] + suffix, at)
  }

  prove every at in prefix.size + 1..=end { not has_depth_at(name, at) }
  prove every at in end + 1..name.size { not has_depth_at(name, at) } by {
    back_keeps_its_depths(prefix + number + ['m'], suffix, at - end - 1)
  }

  prove has_only_depth_at(name, prefix.size)
  prove name[prefix.size..end] == number
}

pub proof fn a_name_has_one_reading(
  name: [u8],
  a: Label,
  depth_a: Depth,
  mark_a: [u8],
  b: Label,
  depth_b: Depth,
  mark_b: [u8],
) {
  require consists_of(name, a.prefix, depth_a, mark_a + a.suffix.bytes)
  require consists_of(name, b.prefix, depth_b, mark_b + b.suffix.bytes)
  claim a.prefix == b.prefix and depth_a == depth_b
  claim if mark_a.size == mark_b.size { mark_a == mark_b and a.suffix == b.suffix }

  prove has_only_depth_at(name, a.prefix.size) and has_only_depth_at(name, b.prefix.size)
  prove a.prefix.size == b.prefix.size
  prove mark_a + a.suffix.bytes == mark_b + b.suffix.bytes

  a_number_spells_one_depth(
    name[a.prefix.size..name.skip(a.prefix.size, number_bytes)],
    depth_a,
    depth_b,
  )
}
