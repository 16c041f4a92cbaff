// Why a name can be taken apart at its depth, and put together around another.
part of names

// What follows an underscore or a space makes no difference to the depths before it.
proof fn front_keeps_its_depths(front: [u8], rest: [u8], at: Int) {
  require 0 <= at < front.size, front[front.size - 1] is '_' | ' '
  claim has_depth_at(front + rest, at) == has_depth_at(front, at)

  prove front.skip(at, number_bytes) < front.size
  prove (front + rest).skip(at, number_bytes) == front.skip(at, number_bytes)
}

// Nor does what comes before the end of a word, to the depths after it.
proof fn back_keeps_its_depths(rest: [u8], back: [u8], at: Int) {
  require 0 <= at < back.size, word_ends_at(back, 0)
  claim has_depth_at(rest + back, rest.size + at) == has_depth_at(back, at)

  prove (rest + back).skip(rest.size + at, number_bytes) == rest.size + back.skip(at, number_bytes)
}

proof fn the_rest_has_no_depth(name: [u8], start: Int, end: Int) {
  require has_only_depth_at(name, start), end == name.skip(start, number_bytes)
  claim has_no_depth(name[..start]) and has_no_depth(name[end + 1..])

  prove name[..start] + name[start..] == name
  prove every at in 0..start { not has_depth_at(name[..start], at) } by {
    front_keeps_its_depths(name[..start], name[start..], at)
  }

  prove name[..end + 1] + name[end + 1..] == name
  prove every at in 0..name.size - end - 1 { not has_depth_at(name[end + 1..], at) } by {
    back_keeps_its_depths(name[..end + 1], name[end + 1..], at)
  }
}
