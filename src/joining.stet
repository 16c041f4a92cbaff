// Lets a new file join a recorded set, as notes do when they're saved beside a corrected picture.
import ./names { stem_as_read }
import ./register { Picture, Place }

// A new file as it's to be recorded.
pub data Addition { picture: Picture, joins_a_set: Bool }

// A file joins the first recorded one that has its folder and stem.
pub fn additions(recorded: [Picture], files: [Picture]) -> List<Addition> {
  var firsts = Map<(Str, Str), Int>()
  for at, picture in recorded { _ = firsts.get_or_insert(folder_and_stem(picture.place), at) }
  files.map(file => match firsts.get(folder_and_stem(file.place)) {
    some(at) => Addition { picture: joined(file, recorded[at]), joins_a_set: true }
    none => Addition { picture: file, joins_a_set: false }
  })
}

fn folder_and_stem(place: Place) -> (Str, Str) { (place.layer, stem_as_read(place.name)) }

fn joined(file: Picture, member: Picture) -> Picture {
  // The kinds differ if an older version recorded an interval's name at a single depth. The file's
  // name then has to be taken apart where that one's was.
  label = if file.kind() == member.kind() {
    file.label.measured_at(member.label.measured)
  } else {
    member.label
  }

  Picture { ..file, label, depth: member.depth }
}
