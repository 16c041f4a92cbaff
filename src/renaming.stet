// Gives each picture a name of its own at its corrected depth.
part proofs/renaming

import unicode
import ./depth { meters }
import ./names { a_name_has_one_reading, consists_of, is_mark, reads_as }
import ./register { Picture }

// All depths are padded to one width, so that sorting by name goes from top to bottom.
pub fn new_names(pictures: [Picture]) -> List<Text> {
  proved require every j in 0..pictures.size {
    every i in 0..j { pictures[i].depth <= pictures[j].depth }
  }

  claim are_names_for(result, pictures)

  deepest = pictures.last() else return []
  width = max("0000.000".size, meters(deepest.depth).size)
  var names = List<Text>()
  while names.size < pictures.size {
    // A name reads as its depth, so those of the deeper pictures that are left can't repeat it.
    invariant every i in 0..names.size {
      every j in names.size..pictures.size { pictures[i].depth < pictures[j].depth }
    }

    rest = pictures[names.size..]
    tied = rest.find_where(picture => picture.depth != rest[0].depth) else rest.size
    names.append(names_at_one_depth(rest[..tied], width))
  }

  names
}

// Whether each picture has a name of its own, which the next run reads as its depth.
pub spec fn are_names_for(names: [Text], pictures: [Picture]) -> Bool {
  names.size == pictures.size
    and names.all_distinct(name => name)
    and every i, name in names { reads_as(name, pictures[i].depth) }
}

fn names_at_one_depth(pictures: [Picture], width: Size) -> List<Text> {
  claim are_names_for(result, pictures)

  marks = tie_marks(pictures)
  var names = List<Text>()
  for at, picture in pictures {
    invariant names.size == at

    names.push(picture.label.name_at(picture.depth, width, marks[at]))
  }

  proof marked_names_differ(names, marks, pictures)
  names
}

// Marks the samples that land on one depth "~1", "~2" and so on, from the top.
fn tie_marks(at_one_depth: [Picture]) -> List<Text> {
  claim are_marks_for(result, at_one_depth)

  numbers = tie_numbers(at_one_depth)
  highest = numbers.max() else return []
  marks = numbers.map(number => tie_mark(number, highest))
  proof numbers_make_marks(numbers, highest, marks, at_one_depth)
  marks
}

fn tie_mark(number: Int, highest: Int) -> Text {
  claim result == written_mark(number, highest)

  if highest == 1 { "" } else { "~{number.zero_pad("{highest}".size)}" }
}

// A sample's pictures share its number, unless their names would then be the same, even on a disk
// that ignores case.
fn tie_numbers(at_one_depth: [Picture]) -> List<Int> {
  claim are_numbers_for(result, at_one_depth)

  var numbers = List<Int>(), highest = 0, used_above = 0, latest = Map<Text, Int>()
  for at, picture in at_one_depth {
    invariant 0 <= used_above <= highest and every _, number in latest { number >= used_above }

    // So the next number for a key is higher than any that the key has had.
    invariant every i, number in numbers {
      number <= highest
        and number
          <= (latest.get(clash_key(at_one_depth[i].label.prefix, at_one_depth[i].label.suffix))
            else used_above)
    }

    if at > 0 and picture.label.measured != at_one_depth[at - 1].label.measured {
      used_above = highest
      latest = Map()
    }

    key = clash_key(picture.label.prefix, picture.label.suffix)
    number = (latest.get(key) else used_above) + 1
    latest[key] = number
    numbers.push(number)
    highest = max(highest, number)
  }

  numbers
}

fn clash_key(prefix: Str, suffix: Str) -> Text { unicode.name_key("{prefix}/{suffix}") }
