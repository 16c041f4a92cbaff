// Why no two pictures get the same name.
part of renaming

spec fn differ_only_in_depth(a: Picture, b: Picture) -> Bool {
  a.label.prefix == b.label.prefix and a.label.suffix == b.label.suffix
}

spec fn are_numbers_for(numbers: [Int], pictures: [Picture]) -> Bool {
  numbers.size == pictures.size and every j, number in numbers {
    number >= 1 and every i in 0..j {
      if differ_only_in_depth(pictures[i], pictures[j]) { numbers[i] != number }
    }
  }
}

// Marks of one size can't be confused with the start of a suffix that already has one.
spec fn are_marks_for(marks: [Text], pictures: [Picture]) -> Bool {
  marks.size == pictures.size and every j, mark in marks {
    is_mark(mark) and mark.size == marks[0].size and every i in 0..j {
      if differ_only_in_depth(pictures[i], pictures[j]) { marks[i] != mark }
    }
  }
}

spec fn written_mark(number: Int, highest: Int) -> [u8] {
  if highest == 1 { [] } else { ['~'] + zero_padded(number, signed_decimal(highest).size) }
}

proof fn numbers_make_marks(numbers: [Int], highest: Int, marks: [Text], pictures: [Picture]) {
  require are_numbers_for(numbers, pictures), marks.size == numbers.size
  require every i, number in numbers {
    number <= highest and marks[i] == written_mark(number, highest)
  }

  claim are_marks_for(marks, pictures)

  prove every j, mark in marks { is_mark(mark) and mark.size == marks[0].size } by {
    smaller_is_no_longer(numbers[j], highest)
    smaller_is_no_longer(numbers[0], highest)
  }

  prove every j in 0..marks.size {
    every i in 0..j {
      if numbers[i] != numbers[j] { marks[i] != marks[j] }
    }
  } by {
    marks_differ(numbers[i], numbers[j], highest)
  }
}

proof fn smaller_is_no_longer(a: Int, b: Int) {
  require 0 <= a <= b
  claim decimal(a).size <= decimal(b).size

  if a >= 10 { smaller_is_no_longer(a / 10, b / 10) }
}

proof fn marks_differ(a: Int, b: Int, highest: Int) {
  require 1 <= a <= highest, 1 <= b <= highest, a != b
  claim written_mark(a, highest) != written_mark(b, highest)

  prove written_mark(a, highest)[1..] == zero_padded(a, signed_decimal(highest).size)
  prove written_mark(b, highest)[1..] == zero_padded(b, signed_decimal(highest).size)
}

proof fn marked_names_differ(names: [Text], marks: [Text], pictures: [Picture]) {
  require are_marks_for(marks, pictures), names.size == pictures.size
  require every i, name in names {
    consists_of(
      name,
      pictures[i].label.prefix,
      pictures[i].depth,
      marks[i].bytes + pictures[i].label.suffix.bytes,
    )
  }

  claim are_names_for(names, pictures)

  prove every i, name in names { reads_as(name, pictures[i].depth) } by {
    a_new_name_reads_back(
      name,
      pictures[i].label.prefix,
      pictures[i].depth,
      marks[i].bytes + pictures[i].label.suffix.bytes,
    )
  }

  prove every j in 0..names.size {
    every i in 0..j { names[i] != names[j] }
  } by {
    if names[i] == names[j] {
      a_name_has_one_reading(
        names[i],
        pictures[i].label,
        pictures[i].depth,
        marks[i],
        pictures[j].label,
        pictures[j].depth,
        marks[j],
      )
    }
  }
}

proof fn names_of_other_depths_differ(
  upper_names: [Text],
  upper: [Picture],
  lower_names: [Text],
  lower: [Picture],
) {
  require are_names_for(upper_names, upper), are_names_for(lower_names, lower)
  require every a in upper {
    every b in lower { a.depth < b.depth }
  }

  claim are_names_for(upper_names + lower_names, upper + lower)
}
