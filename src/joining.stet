// Lets a new file join a recorded set, as notes do when they're saved beside a corrected picture,
// or a recorded sample, as a crop does that's named at the corrected depth.
import ./names { parse, starts_with_mark, stem_as_read }
import ./register { Picture, Place }
import ./span { Span }

// Which depths the new files' names give.
pub type Naming = measured | corrected

// What a new file was found to belong to, or why that can't be told.
pub type Found = set | sample | nothing | several_samples | mark

// A new file, with the measurement of any one set or sample that it belongs to.
pub data Addition { picture: Picture, found: Found }

// A file joins the first recorded one that has its folder and stem. Failing that, one that's named
// at a corrected depth joins the sample there, unless it has a mark. That may be of a sample that's
// no longer there, and would stay in its name.
pub fn additions(recorded: [Picture], files: [Picture], naming: Naming) -> List<Addition> {
  claim result.size == files.size and every i, addition in result {
    addition.picture.place == files[i].place
      and takes_after_its_set(addition.picture, recorded)
      and (addition.found is :set)
        == (any member in recorded { lie_together(member.place, files[i].place) })
      and (addition.found is :set | :sample
        or (addition.picture.label == files[i].label and addition.picture.depth == files[i].depth))
      and (naming is :corrected or addition.found is :set | :nothing)
  }

  // A change that's waiting to be listed goes for the new files beside a picture too.
  claim every addition in result { shares_a_row(addition.picture, recorded) }

  // A file that joins no set finds a sample just if it has no mark, and there's exactly one at the
  // depth in its name.
  claim every i, addition in result {
    if naming is :corrected and addition.found is not :set {
      (addition.found is :sample)
        == (not starts_with_mark(files[i].label.suffix) and any member in recorded {
          is_only_sample_at(files[i].label.measured, member.label.measured, recorded)
        })
    }
  }

  claim every addition in result {
    if addition.found is :set | :sample {
      any member in recorded { member.label.measured == addition.picture.label.measured }
    }
  }

  claim every i, addition in result {
    if addition.found is :sample {
      addition.picture.depth == files[i].label.measured
        and addition.picture.label.suffix == files[i].label.suffix
        and is_only_sample_at(addition.picture.depth, addition.picture.label.measured, recorded)
    }
  }

  sets = first_positions(recorded.map(picture => folder_and_stem(picture.place)))
  neighbors = first_positions(recorded.map(picture => folder_and_sample(picture)))
  samples = if naming is :corrected { samples_by_depth(recorded) } else { Map<Span, Samples>() }
  files.map(file => {
    if sets.get(folder_and_stem(file.place)) is some(at) {
      // The file's own name may have a mark from the last correction, so it takes the set's label.
      return Addition { picture: Picture { ..recorded[at], place: file.place }, found: :set }
    }

    var addition = match samples.get(file.label.measured) {
      _ if naming is :corrected and file.label.is_marked() => Addition {
        picture: file,
        found: :mark,
      }
      some(:one(at)) => Addition { picture: in_sample(file, recorded[at]), found: :sample }
      some(:several) => Addition { picture: file, found: :several_samples }
      none => Addition { picture: file, found: :nothing }
    }

    if neighbors.get(folder_and_sample(addition.picture)) is some(at) {
      addition.picture.waiting = recorded[at].waiting
    }

    addition
  })
}

// Whether a file is listed as one of its sample's pictures in its folder is, if there are any.
pub spec fn shares_a_row(file: Picture, recorded: [Picture]) -> Bool {
  (every member in recorded { not are_neighbors(member, file) }) or any member in recorded {
    are_neighbors(member, file) and member.waiting == file.waiting
  }
}

spec fn are_neighbors(a: Picture, b: Picture) -> Bool {
  a.place.layer == b.place.layer and a.label.measured == b.label.measured
}

// Whether a file has the label and the corrected depth of the first recorded one with its folder
// and stem, if there is one. Its new stems then never depend on which of the two is left.
pub spec fn takes_after_its_set(file: Picture, recorded: [Picture]) -> Bool {
  every at, member in recorded {
    if lie_together(member.place, file.place)
        and every earlier in 0..at { not lie_together(recorded[earlier].place, file.place) } {
      file.label == member.label and file.depth == member.depth
    }
  }
}

// Whether a file has a recorded set to join, or else has no mark, the depth in its name as its
// corrected one, and the measurement of the sample that's there.
pub spec fn is_with_its_sample(file: Picture, recorded: [Picture]) -> Bool {
  (any member in recorded { lie_together(member.place, file.place) })
    or (parse(file.place.name) is some(label)
      and not starts_with_mark(label.suffix)
      and not starts_with_mark(file.label.suffix)
      and file.depth == label.measured
      and is_only_sample_at(file.depth, file.label.measured, recorded))
}

spec fn is_only_sample_at(depth: Span, measured: Span, recorded: [Picture]) -> Bool {
  (any member in recorded { member.depth == depth }) and every member in recorded {
    if member.depth == depth { member.label.measured == measured }
  }
}

spec fn lie_together(a: Place, b: Place) -> Bool {
  a.layer == b.layer and stem_as_read(a.name) == stem_as_read(b.name)
}

fn first_positions<K: Key + Copy>(keys: [K]) -> Map<K, Int> {
  claim every key, first in result { 0 <= first < keys.size and keys[first] == key }
  claim every at, key in keys { result.get(key) is some(first) and first <= at }

  var firsts = Map<K, Int>()
  for at, key in keys {
    invariant every seen, first in firsts { 0 <= first < at and keys[first] == seen }

    _ = firsts.get_or_insert(key, at)
  }

  firsts
}

fn folder_and_stem(place: Place) -> (Str, Str) { (place.layer, stem_as_read(place.name)) }

fn folder_and_sample(picture: Picture) -> (Str, Span) {
  (picture.place.layer, picture.label.measured)
}

// The samples at one corrected depth. A single one is given by the position of its first picture.
type Samples = one(Int) | several

fn samples_by_depth(recorded: [Picture]) -> Map<Span, Samples> {
  claim every picture in recorded { result.has(picture.depth) }
  claim every depth, there in result { are_samples_at(there, depth, recorded, recorded.size) }

  var samples = Map<Span, Samples>()
  for at, picture in recorded {
    invariant every i in 0..at { samples.has(recorded[i].depth) }
    invariant every depth, there in samples { are_samples_at(there, depth, recorded, at) }

    if samples.get_or_insert(picture.depth, :one(at)) is :one(first)
        and recorded[first].label.measured != picture.label.measured {
      samples[picture.depth] = :several
    }
  }

  samples
}

// Whether these are the samples that the first `count` pictures have at `depth`.
spec fn are_samples_at(samples: Samples, depth: Span, recorded: [Picture], count: Int) -> Bool {
  match samples {
    :one(first) => 0 <= first < count and recorded[first].depth == depth and every i in 0..count {
      if recorded[i].depth == depth { recorded[i].label.measured == recorded[first].label.measured }
    }
    :several => any i in 0..count {
      recorded[i].depth == depth and any j in 0..count {
        recorded[j].depth == depth and recorded[i].label.measured != recorded[j].label.measured
      }
    }
  }
}

fn in_sample(file: Picture, member: Picture) -> Picture {
  Picture { ..file, label: file.label.measured_at(member.label.measured), depth: member.depth }
}
