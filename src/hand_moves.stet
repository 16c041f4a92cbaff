// Follows pictures that were dragged to another folder, or whose folder was renamed.
import system
import ./register {
  Picture, Register, are_twins, has_ambiguous_name, has_name, has_one_measurement_per_name,
  has_place, have_same_labels, places_of,
}

// Each picture that has gone takes the next unrecorded file of its name, while there's one left.
pub fn follow(register: Register, found: [Picture]) -> Register {
  claim have_same_labels(register, result)
  claim every i, picture in result.pictures {
    picture == register.pictures[i] or has_moved(register, register.pictures[i], picture, found)
  }

  claim every picture in register.pictures { result.shares(picture, register) }
  claim if has_one_measurement_per_name(register.pictures) {
    has_one_measurement_per_name(result.pictures)
  }

  claim every picture in register.pictures {
    if not has_ambiguous_name(picture, register.pictures) and has_name(found, picture.place.name) {
      any kept in result.pictures { are_twins(kept, picture) and has_place(found, kept.place) }
    }
  }

  // No move makes a change wait. One that's waiting stays so, unless the user has undone it.
  claim every i, was in register.pictures {
    now = result.pictures[i]
    now.waiting == if was.waiting.old_layer() == now.place.layer { :nothing } else { was.waiting }
  }

  present = places_of(found)
  files_by_name = candidates(register, found)
  var pictures = copy register.pictures, taken = Map<Text, Int>()
  for at, picture in register.pictures {
    invariant every name, _ in taken {
      any i in 0..at {
        register.pictures[i].place.name == name and has_place(found, pictures[i].place)
      }
    }

    invariant every i in 0..at {
      if files_by_name.get(register.pictures[i].place.name) is some(files) and files.size > 0 {
        has_place(found, pictures[i].place) or taken.has(register.pictures[i].place.name)
      }
    }

    name = picture.place.name
    if not present.has(picture.place)
        and files_by_name.get(name) is some(files)
        and files.get(taken.get(name) else 0) is some(moved) {
      taken.increment(name)
      waiting = picture.waiting.after_move_by_hand(moved.place.layer)
      (pictures[at].place, pictures[at].waiting) = (moved.place, waiting)
      prove has_moved(register, picture, pictures[at], found)
    }
  }

  // If a name has a file, either that was in a recorded place all along, or a picture has taken it.
  prove every i, was in register.pictures { are_twins(pictures[i], was) }
  prove every i, was in register.pictures {
    if has_place(found, was.place) { pictures[i].place == was.place }
  }

  prove every was in register.pictures {
    if not has_ambiguous_name(was, register.pictures) and has_name(found, was.place.name) {
      any i in 0..pictures.size {
        register.pictures[i].place.name == was.place.name and has_place(found, pictures[i].place)
      }
    }
  }

  Register { pictures }
}

// The unrecorded files of each name, in the byte order of their folders. A name with several
// measurements has none: its file may be a namesake, whose place the lost picture has taken.
fn candidates(register: Register, found: [Picture]) -> Map<Text, List<Picture>> {
  claim every name, files in result {
    every file in files {
      file.place.name == name and found.has(file) and not has_place(register.pictures, file.place)
    }
  }

  claim every picture in register.pictures {
    if result.get(picture.place.name) is some(files) and files.size > 0 {
      not has_ambiguous_name(picture, register.pictures)
    }
  }

  claim every picture in register.pictures {
    every file in found {
      if file.place.name == picture.place.name
          and not has_ambiguous_name(picture, register.pictures) {
        has_place(register.pictures, file.place)
          or (result.get(picture.place.name) is some(files) and files.size > 0)
      }
    }
  }

  ambiguous = register.ambiguous_names()
  files = register.unrecorded(found).filter(file => not ambiguous.has(file.place.name))
  in_order = files.sorted_by(file => system.raw_name_bytes(file.place.layer))
  prove every file in in_order { not ambiguous.has(file.place.name) }
  by_name(in_order)
}

// Whichever recorded picture has turned up in the new place, it has this one's measurement.
spec fn has_moved(register: Register, was: Picture, now: Picture, found: [Picture]) -> Bool {
  not has_place(found, was.place)
    and has_place(found, now.place)
    and not has_place(register.pictures, now.place)
    and now.place.name == was.place.name
    and every other in register.pictures {
      if other.place.name == now.place.name { other.label.measured == now.label.measured }
    }
}

fn by_name(pictures: [Picture]) -> Map<Text, List<Picture>> {
  claim every name, group in result {
    every picture in group { picture.place.name == name and pictures.has(picture) }
  }

  claim every picture in pictures {
    result.get(picture.place.name) is some(group) and group.has(picture)
  }

  pictures.group_by(picture => picture.place.name)
}
