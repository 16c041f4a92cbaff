// Gives each set of files, such as a picture and its notes, a stem of its own at its new depth.
part proofs/renaming

import unicode
import ./depth { meters }
import ./names {
  Label, a_name_has_one_reading, a_name_reads_as_one_depth, consists_of, extension,
  is_mark_or_empty, reads_as, stem, with_stem,
}
import ./register { Picture, are_one_set }
import ./span { Span }

// A set is named by its first file's label. The others' labels may differ, since an older version
// kept the mark of a file that was added beside a marked picture.
type FileSet { label: Label, depth: Span }
  claim not @label.suffix.has('.')  // The extension is left off.
  claim @depth.kind() == @label.measured.kind()

// Returns the pictures' names at their new `depths`. Each has its set's stem and its own extension.
pub fn new_names(pictures: [Picture], depths: [Span]) -> List<Text> {
  proved require depths.size == pictures.size and every j in 0..pictures.size {
    depths[j].kind() == pictures[j].kind() and every i in 0..j {
      depths[i] == depths[j] or not are_one_set(pictures[i], pictures[j])
    }
  }

  claim result.size == pictures.size and every i, name in result {
    reads_as(name, depths[i]) and has_extension_of(name, pictures[i])
  }

  claim every i, a in pictures {
    every j, b in pictures {
      (stem(result[i], a.kind()) == stem(result[j], b.kind())) == are_one_set(a, b)
    }
  }

  claim every i, a in pictures {
    every j, b in pictures {
      if result[i] == result[j] { a.place == b.place }
    }
  } by {
    if result[i] == result[j] { a_name_reads_as_one_depth(result[i], depths[i], depths[j]) }
  }

  (firsts, set_of) = find_sets(pictures)
  stems = new_stems(firsts.map(at => FileSet {
    label: pictures[at].label.without_extension(),
    depth: depths[at],
  }))

  var names = List<Text>()
  for at, picture in pictures {
    invariant names.size == at and every i, name in names {
      stem(name, pictures[i].kind()) == stems[set_of[i]]
        and reads_as(name, depths[i])
        and has_extension_of(name, pictures[i])
    }

    names.push(with_stem(picture.place.name, stems[set_of[at]], picture.kind()))
  }

  names
}

spec fn has_extension_of(name: Str, picture: Picture) -> Bool {
  extension(name, picture.kind()) == extension(picture.place.name, picture.kind())
}

// Returns the position of each set's first file, and for each picture, which of those sets it's in.
fn find_sets(pictures: [Picture]) -> (List<Int>, List<Int>) {
  claim are_sets_of(result.0, result.1, pictures)

  var firsts = List<Int>(), set_of = List<Int>(), known = Map<(Span, Str, Str), Int>()
  keys = pictures.map(picture => set_key(picture))
  for at, key in keys {
    invariant set_of.size == at and every i, set in set_of { known.get(keys[i]) == set }
    invariant every seen, set in known { 0 <= set < firsts.size and keys[firsts[set]] == seen }
    invariant every set, first in firsts {
      0 <= first < at and every earlier in 0..set { firsts[earlier] < first }
    }

    set = known.get_or_insert(key, firsts.size)
    if set == firsts.size { firsts.push(at) }
    set_of.push(set)
  }

  (firsts, set_of)
}

fn set_key(picture: Picture) -> (Span, Str, Str) {
  (picture.label.measured, picture.place.layer, picture.stem())
}

// All depths are padded to one width, so that sorting by name goes from top to bottom.
fn new_stems(sets: [FileSet]) -> List<Text> {
  claim are_stems_for(result, sets)

  deepest = sets.map(set => set.depth.base()).max() else return []
  width = max("0000.000".size, meters(deepest).size)
  var stems = List<Text>.filled(sets.size, "")
  groups = positions_by_depth(sets)
  for _, tied in groups {
    invariant every i, set in sets { _rest.has(set.depth) or is_stem_for(stems[i], set) }
    invariant every j, set in sets {
      _rest.has(set.depth) or every i in 0..j { sets[i].depth != set.depth or stems[i] != stems[j] }
    }

    put_at(edit stems, tied, stems_at_one_depth(tied.map(at => sets[at]), width))
  }

  // A stem reads as its depth, so one at another depth can't repeat it.
  prove every j in 0..stems.size {
    every i in 0..j { stems[i] != stems[j] }
  } by {
    if stems[i] == stems[j] {
      a_name_reads_as_one_depth(stems[i], sets[i].depth, sets[j].depth)
    }
  }

  stems
}

// Sets that land on one depth needn't be neighbors, since others may share just their base.
fn positions_by_depth(sets: [FileSet]) -> Map<Span, List<Int>> {
  claim every depth, tied in result {
    every at in tied { 0 <= at < sets.size and sets[at].depth == depth }
  }

  claim every at, set in sets { result.get(set.depth) is some(tied) and tied.has(at) }

  var positions = Map<Span, List<Int>>()
  for at, set in sets { positions.get_or_insert(set.depth, []).push(at) }
  positions
}

fn put_at(edit stems: List<Text>, positions: [Int], added: [Text]) {
  require added.size == positions.size
  claim stems.size == (old stems).size and every at, name in stems {
    if positions.has(at) {
      any i, position in positions { position == at and added[i] == name }
    } else {
      name == (old stems)[at]
    }
  }

  for i, at in positions { stems[at] = added[i] }
}

// Whether each set has a stem of its own, which the next run reads as its depth.
spec fn are_stems_for(stems: [Text], sets: [FileSet]) -> Bool {
  stems.size == sets.size
    and stems.all_distinct(name => name)
    and every i, name in stems { is_stem_for(name, sets[i]) }
}

spec fn is_stem_for(name: Str, set: FileSet) -> Bool {
  opaque
  reads_as(name, set.depth) and stem(name, set.depth.kind()) == name
}

fn stems_at_one_depth(sets: [FileSet], width: Size) -> List<Text> {
  claim are_stems_for(result, sets)

  marks = tie_marks(sets)
  var stems = List<Text>()
  for at, set in sets {
    invariant stems.size == at

    stems.push(set.label.name_at(set.depth, width, marks[at]))
  }

  proof marked_stems_differ(stems, marks, sets)
  stems
}

// Marks the samples that land on one depth "~1", "~2" and so on, from the top.
fn tie_marks(at_one_depth: [FileSet]) -> List<Text> {
  claim are_marks_for(result, at_one_depth)

  numbers = tie_numbers(at_one_depth)
  highest = numbers.max() else return []
  marks = numbers.map(number => tie_mark(number, highest))
  proof numbers_make_marks(numbers, highest, marks, at_one_depth)
  marks
}

fn tie_mark(number: Int, highest: Int) -> Text {
  claim result == written_mark(number, highest)

  if highest == 1 { "" } else { "~{number.zero_pad("{highest}".size)}" }
}

// A sample's sets share its number, unless their stems would then be the same, even on a disk
// that ignores case.
fn tie_numbers(at_one_depth: [FileSet]) -> List<Int> {
  claim are_numbers_for(result, at_one_depth)

  var numbers = List<Int>(), highest = 0, used_above = 0, latest = Map<Text, Int>()
  for at, set in at_one_depth {
    invariant 0 <= used_above <= highest and every _, number in latest { number >= used_above }

    // So the next number for a key is higher than any that the key has had.
    invariant every i, number in numbers {
      number <= highest
        and number
          <= (latest.get(clash_key(at_one_depth[i].label.prefix, at_one_depth[i].label.suffix))
            else used_above)
    }

    if at > 0 and set.label.measured != at_one_depth[at - 1].label.measured {
      used_above = highest
      latest = Map()
    }

    key = clash_key(set.label.prefix, set.label.suffix)
    number = (latest.get(key) else used_above) + 1
    latest[key] = number
    numbers.push(number)
    highest = max(highest, number)
  }

  numbers
}

// The last slash keeps `name_key` from trimming a space that comes before an extension.
fn clash_key(prefix: Str, suffix: Str) -> Text { unicode.name_key("{prefix}/{suffix}/") }
