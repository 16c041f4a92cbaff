// Lets a new file join a recorded set, as notes do when they're saved beside a corrected picture,
// or a recorded sample, as a crop does that's named at the corrected depth.
import ./names { stem_as_read }
import ./register { Picture, Place }
import ./span { Span }

// Which depths the new files' names give.
pub type Naming = measured | corrected

// What a new file was found to belong to.
pub type Found = set | sample | nothing | several_samples

// A new file, with the measurement of any one set or sample that it belongs to.
pub data Addition { picture: Picture, found: Found }

// A file joins the first recorded one that has its folder and stem. Failing that, one that's named
// at a corrected depth joins the sample there.
pub fn additions(recorded: [Picture], files: [Picture], naming: Naming) -> List<Addition> {
  claim result.size == files.size and every i, addition in result {
    addition.picture.place == files[i].place
      and has_its_sets_measurement(addition.picture, recorded)
      and (addition.found is :set)
        == (any member in recorded { lie_together(member.place, files[i].place) })
      and (addition.found is :set | :sample or addition.picture == files[i])
      and (naming is :corrected or addition.found is :set | :nothing)
  }

  firsts = first_positions(recorded)
  samples = if naming is :corrected { samples_by_depth(recorded) } else { Map<Span, Samples>() }
  files.map(
    file => match (firsts.get(folder_and_stem(file.place)), samples.get(file.label.measured)) {
      (some(at), _) => Addition { picture: joined(file, recorded[at]), found: :set }
      (none, some(:one(at))) => Addition { picture: joined(file, recorded[at]), found: :sample }
      (none, some(:several)) => Addition { picture: file, found: :several_samples }
      (none, none) => Addition { picture: file, found: :nothing }
    }
  )
}

// Whether a file has the measurement and the corrected depth of the first recorded one with its
// folder and stem, if there is one.
pub spec fn has_its_sets_measurement(file: Picture, recorded: [Picture]) -> Bool {
  every at, member in recorded {
    if lie_together(member.place, file.place)
        and every earlier in 0..at { not lie_together(recorded[earlier].place, file.place) } {
      file.label.measured == member.label.measured and file.depth == member.depth
    }
  }
}

spec fn lie_together(a: Place, b: Place) -> Bool {
  a.layer == b.layer and stem_as_read(a.name) == stem_as_read(b.name)
}

fn first_positions(recorded: [Picture]) -> Map<(Str, Str), Int> {
  claim every key, first in result {
    0 <= first < recorded.size and folder_and_stem(recorded[first].place) == key
  }

  claim every at, picture in recorded {
    result.get(folder_and_stem(picture.place)) is some(first) and first <= at
  }

  var firsts = Map<(Str, Str), Int>()
  keys = recorded.map(picture => folder_and_stem(picture.place))
  for at, key in keys {
    invariant every seen, first in firsts { 0 <= first < at and keys[first] == seen }
    invariant every i in 0..at { firsts.get(keys[i]) is some(first) and first <= i }

    _ = firsts.get_or_insert(key, at)
  }

  firsts
}

fn folder_and_stem(place: Place) -> (Str, Str) { (place.layer, stem_as_read(place.name)) }

// The samples at one corrected depth. If there's just one, this has the position of a picture of
// it.
type Samples = one(Int) | several

fn samples_by_depth(recorded: [Picture]) -> Map<Span, Samples> {
  var samples = Map<Span, Samples>()
  for at, picture in recorded {
    if samples.get_or_insert(picture.depth, :one(at)) is :one(first)
        and recorded[first].label.measured != picture.label.measured {
      samples[picture.depth] = :several
    }
  }

  samples
}

fn joined(file: Picture, member: Picture) -> Picture {
  // The kinds differ if an older version recorded an interval's name at a single depth. The file's
  // name then has to be taken apart where that one's was.
  label = if file.kind() == member.kind() {
    file.label.measured_at(member.label.measured)
  } else {
    member.label
  }

  Picture { ..file, label, depth: member.depth }
}
