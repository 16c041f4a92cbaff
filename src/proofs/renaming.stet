// Why no two sets get the same stem.
part of renaming

spec fn are_sets_of(firsts: [Int], set_of: [Int], pictures: [Picture]) -> Bool {
  set_of.size == pictures.size
    and (every set, first in firsts {
      0 <= first < pictures.size and every earlier in 0..set { firsts[earlier] < first }
    })
    and every i, set in set_of {
      0 <= set < firsts.size
        and are_one_set(pictures[firsts[set]], pictures[i])
        and every j, other in set_of { (set == other) == are_one_set(pictures[i], pictures[j]) }
    }
}

spec fn differ_only_in_depth(a: FileSet, b: FileSet) -> Bool {
  a.label.prefix == b.label.prefix and a.label.suffix == b.label.suffix
}

spec fn are_numbers_for(numbers: [Int], sets: [FileSet]) -> Bool {
  numbers.size == sets.size and every j, number in numbers {
    number >= 1 and every i in 0..j {
      if differ_only_in_depth(sets[i], sets[j]) { numbers[i] != number }
    }
  }
}

// Marks of one size can't be confused with the start of a suffix that already has one.
spec fn are_marks_for(marks: [Text], sets: [FileSet]) -> Bool {
  marks.size == sets.size and every j, mark in marks {
    is_mark_or_empty(mark) and mark.size == marks[0].size and every i in 0..j {
      if differ_only_in_depth(sets[i], sets[j]) { marks[i] != mark }
    }
  }
}

spec fn written_mark(number: Int, highest: Int) -> [u8] {
  if highest == 1 { [] } else { ['~'] + zero_padded(number, signed_decimal(highest).size) }
}

proof fn numbers_make_marks(numbers: [Int], highest: Int, marks: [Text], sets: [FileSet]) {
  require are_numbers_for(numbers, sets), marks.size == numbers.size
  require every i, number in numbers {
    number <= highest and marks[i] == written_mark(number, highest)
  }

  claim are_marks_for(marks, sets)

  prove every j, mark in marks { is_mark_or_empty(mark) and mark.size == marks[0].size } by {
    smaller_is_no_longer(numbers[j], highest)
    smaller_is_no_longer(numbers[0], highest)
  }
}

proof fn smaller_is_no_longer(a: Int, b: Int) {
  require 0 <= a <= b
  claim decimal(a).size <= decimal(b).size

  if a >= 10 { smaller_is_no_longer(a / 10, b / 10) }
}

proof fn marked_stems_differ(stems: [Text], marks: [Text], sets: [FileSet]) {
  require are_marks_for(marks, sets), stems.size == sets.size
  require every i, name in stems {
    consists_of(
      name,
      sets[i].label.prefix,
      sets[i].depth,
      marks[i].bytes + sets[i].label.suffix.bytes,
    )
  }

  claim are_stems_for(stems, sets)

  prove every j in 0..stems.size {
    every i in 0..j { stems[i] != stems[j] }
  } by {
    if stems[i] == stems[j] {
      // Equal stems would have equal prefixes, marks and suffixes, which the marks rule out.
      a_name_has_one_reading(
        stems[i],
        sets[i].label,
        sets[i].depth,
        marks[i],
        sets[j].label,
        sets[j].depth,
        marks[j],
      )
    }
  }
}
