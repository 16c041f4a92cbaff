// Lets a new file join a recorded set, as notes do when they're saved beside a corrected picture.
import ./names { stem_as_read }
import ./register { Picture, Place }

// A new file as it's to be recorded.
pub data Addition { picture: Picture, joins_a_set: Bool }

// A file joins the first recorded one that has its folder and stem.
pub fn additions(recorded: [Picture], files: [Picture]) -> List<Addition> {
  claim result.size == files.size and every i, addition in result {
    addition.picture.place == files[i].place
      and has_its_sets_measurement(addition.picture, recorded)
      and addition.joins_a_set
        == (any member in recorded { lie_together(member.place, files[i].place) })
      and (addition.joins_a_set or addition.picture == files[i])
  }

  firsts = first_positions(recorded)
  files.map(file => match firsts.get(folder_and_stem(file.place)) {
    some(at) => Addition { picture: joined(file, recorded[at]), joins_a_set: true }
    none => Addition { picture: file, joins_a_set: false }
  })
}

// Whether a file has the measurement and the corrected depth of the first recorded one with its
// folder and stem, if there is one.
pub spec fn has_its_sets_measurement(file: Picture, recorded: [Picture]) -> Bool {
  every at, member in recorded {
    if lie_together(member.place, file.place)
        and every earlier in 0..at { not lie_together(recorded[earlier].place, file.place) } {
      file.label.measured == member.label.measured and file.depth == member.depth
    }
  }
}

spec fn lie_together(a: Place, b: Place) -> Bool {
  a.layer == b.layer and stem_as_read(a.name) == stem_as_read(b.name)
}

fn first_positions(recorded: [Picture]) -> Map<(Str, Str), Int> {
  claim every key, first in result {
    0 <= first < recorded.size and folder_and_stem(recorded[first].place) == key
  }

  claim every at, picture in recorded {
    result.get(folder_and_stem(picture.place)) is some(first) and first <= at
  }

  var firsts = Map<(Str, Str), Int>()
  keys = recorded.map(picture => folder_and_stem(picture.place))
  for at, key in keys {
    invariant every seen, first in firsts { 0 <= first < at and keys[first] == seen }
    invariant every i in 0..at { firsts.get(keys[i]) is some(first) and first <= i }

    _ = firsts.get_or_insert(key, at)
  }

  firsts
}

fn folder_and_stem(place: Place) -> (Str, Str) { (place.layer, stem_as_read(place.name)) }

fn joined(file: Picture, member: Picture) -> Picture {
  // The kinds differ if an older version recorded an interval's name at a single depth. The file's
  // name then has to be taken apart where that one's was.
  label = if file.kind() == member.kind() {
    file.label.measured_at(member.label.measured)
  } else {
    member.label
  }

  Picture { ..file, label, depth: member.depth }
}
