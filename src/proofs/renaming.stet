// Why no two pictures get the same name.
part of renaming

spec fn differ_only_in_depth(a: Picture, b: Picture) -> Bool {
  a.label.prefix == b.label.prefix and a.label.suffix == b.label.suffix
}

spec fn are_numbers_for(numbers: [Int], pictures: [Picture]) -> Bool {
  numbers.size == pictures.size and every j, number in numbers {
    number >= 1 and every i in 0..j {
      if differ_only_in_depth(pictures[i], pictures[j]) { numbers[i] != number }
    }
  }
}

// Marks of one size can't be confused with the start of a suffix that already has one.
spec fn are_marks_for(marks: [Text], pictures: [Picture]) -> Bool {
  marks.size == pictures.size and every j, mark in marks {
    is_mark(mark) and mark.size == marks[0].size and every i in 0..j {
      if differ_only_in_depth(pictures[i], pictures[j]) { marks[i] != mark }
    }
  }
}

spec fn written_mark(number: Int, highest: Int) -> [u8] {
  if highest == 1 { [] } else { ['~'] + zero_padded(number, signed_decimal(highest).size) }
}

proof fn numbers_make_marks(numbers: [Int], highest: Int, marks: [Text], pictures: [Picture]) {
  require are_numbers_for(numbers, pictures), marks.size == numbers.size
  require every i, number in numbers {
    number <= highest and marks[i] == written_mark(number, highest)
  }

  claim are_marks_for(marks, pictures)

  prove every j, mark in marks { is_mark(mark) and mark.size == marks[0].size } by {
    smaller_is_no_longer(numbers[j], highest)
    smaller_is_no_longer(numbers[0], highest)
  }
}

proof fn smaller_is_no_longer(a: Int, b: Int) {
  require 0 <= a <= b
  claim decimal(a).size <= decimal(b).size

  if a >= 10 { smaller_is_no_longer(a / 10, b / 10) }
}

proof fn marked_names_differ(names: [Text], marks: [Text], pictures: [Picture]) {
  require are_marks_for(marks, pictures), names.size == pictures.size
  require every i, name in names {
    consists_of(
      name,
      pictures[i].label.prefix,
      pictures[i].depth,
      marks[i].bytes + pictures[i].label.suffix.bytes,
    )
  }

  claim are_names_for(names, pictures)

  prove every j in 0..names.size {
    every i in 0..j { names[i] != names[j] }
  } by {
    if names[i] == names[j] {
      // Equal names would have equal prefixes, marks and suffixes, which the marks rule out.
      a_name_has_one_reading(
        names[i],
        pictures[i].label,
        pictures[i].depth,
        marks[i],
        pictures[j].label,
        pictures[j].depth,
        marks[j],
      )
    }
  }
}
