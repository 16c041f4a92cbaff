// Lets a new file join a recorded set, as notes do when they're saved beside a corrected picture,
// or a recorded sample, as a crop does that's named at the corrected depth.
import ./names { Label, parse, starts_with_mark, stem_as_read }
import ./register { Picture, Place }
import ./span { Span }
import ./survey { are_as_named }
import ./waiting { Waiting }

// Which depths the new files' names give.
pub type Naming = measured | corrected

pub type Joined = set | sample

// A new file as it's to be recorded. One that joins nothing has the measurement in its name.
pub data Addition { picture: Picture, joined: Joined? }

// Why the sample of a file that's named at a corrected depth can't be told.
pub table Fault   | words: Str {
  marked          | "marked"
  no_sample       | "no sample"
  several_samples | "several samples"
}

pub data Stray { file: Picture, fault: Fault }
pub data Strays { all: List<Stray> }

// Returns an addition for each file, or fails with all those whose sample can't be told.
pub fn additions(recorded: [Picture], files: [Picture], naming: Naming) -> List<Addition> {
  claim succeeds == every file in files { not is_stray(file, recorded, naming) }
  claim if fails Strays { all: strays } {
    every file in files {
      is_stray(file, recorded, naming) == any stray in strays { stray.file == file }
    }
  }

  claim if succeeds {
    result.size == files.size
      and every i, addition in result { is_addition_of(files[i], addition, recorded, naming) }
  }

  // This is what the claims of main's `run` need, where they only have the names to go by.
  claim if succeeds and are_as_named(files) {
    every addition in result {
      picture = addition.picture
      (any file in files { parse(picture.place.name) == file.label })
        and if naming is :corrected {
          is_with_its_sample(picture, recorded)
            and has_measurement(recorded, picture.label.measured)
        }
    }
  }

  lookup = Lookup(recorded, naming)
  var added = List<Addition>(), strays = List<Stray>()
  for at, file in files {
    invariant if strays.is_empty() {
      added.size == at
        and every i, addition in added { is_addition_of(files[i], addition, recorded, naming) }
    }

    invariant every stray in strays {
      files.has(stray.file) and is_stray(stray.file, recorded, naming)
    }

    added.push(lookup.addition(file)) catch fault { strays.push(Stray { file, fault }) }
  }

  if not strays.is_empty() { fail Strays { all: strays } }
  added
}

// The recorded pictures, with the position of the first one that has each key.
type Lookup {
  recorded: [Picture],
  naming: Naming,
  sets: Map<(Str, Str), Int>,
  neighbors: Map<(Str, Span), Int>,
  samples: Map<Span, Samples>,
}
  claim every key, at in @sets {
    0 <= at < @recorded.size and folder_and_stem(@recorded[at].place) == key
  }
  claim every key, at in @neighbors {
    0 <= at < @recorded.size and folder_and_sample(@recorded[at]) == key
  }
  claim every at, member in @recorded {
    @neighbors.has(folder_and_sample(member))
      and @sets.get(folder_and_stem(member.place)) is some(first)
      and first <= at
  }
  claim if @naming is :corrected { are_samples_of(@samples, @recorded) }

fn Lookup.new(recorded: [Picture], naming: Naming) -> Lookup {
  Lookup {
    recorded,
    naming,
    sets: first_positions(recorded.map(picture => folder_and_stem(picture.place))),
    neighbors: first_positions(recorded.map(picture => folder_and_sample(picture))),
    samples: if naming is :corrected { samples_by_depth(recorded) } else { Map() },
  }
}

// A file joins the first recorded one that has its folder and stem. Failing that, one that's named
// at a corrected depth joins the sample there.
fn Lookup.addition(self, file: Picture) -> Addition {
  claim fails == is_stray(file, @recorded, @naming)
  claim if succeeds { is_addition_of(file, result, @recorded, @naming) }

  if @sets.get(folder_and_stem(file.place)) is some(at) {
    // The file's own name may have a mark from the last correction, so it takes the set's label.
    return Addition { picture: Picture { ..@recorded[at], place: file.place }, joined: :set }
  }

  match @naming {
    :measured => Addition { picture: @record(file.label, file.depth, file.place), joined: none }
    :corrected => {
      member = @recorded[@find_sample(file)]
      label = file.label.measured_at(member.label.measured)
      Addition { picture: @record(label, member.depth, file.place), joined: :sample }
    }
  }
}

// Returns the position of the sample's first picture. Of several samples at one depth, none is
// guessed at, since a wrong measurement would stay for good. A mark may be of a sample that's no
// longer there, and would stay in the file's name.
fn Lookup.find_sample(self, file: Picture) -> Int {
  if file.label.is_marked() { fail Fault.marked }
  match @samples.get(file.label.measured) {
    some(:one(first)) => first
    some(:several) => fail Fault.several_samples
    none => fail Fault.no_sample
  }
}

// A change that's waiting to be listed goes for the new files of that sample in that folder too.
fn Lookup.record(self, take label: Label, depth: Span, place: Place) -> Picture {
  neighbor = @neighbors.get((place.layer, label.measured))
  waiting: Waiting = if neighbor is some(at) { @recorded[at].waiting } else { :nothing }
  Picture { label, depth, place, waiting }
}

// A file that's named at a corrected depth, and joins no set, finds a sample just if it has no mark
// and there's exactly one at the depth in its name.
pub spec fn is_stray(file: Picture, recorded: [Picture], naming: Naming) -> Bool {
  naming is :corrected
    and not has_a_set(file, recorded)
    and (starts_with_mark(file.label.suffix) or every member in recorded {
      not is_only_sample_at(file.label.measured, member.label.measured, recorded)
    })
}

// Whether a file is recorded with its set if it has one, and otherwise as `naming` says.
pub spec fn is_addition_of(
  file: Picture,
  addition: Addition,
  recorded: [Picture],
  naming: Naming,
) -> Bool {
  picture = addition.picture
  picture.place == file.place
    and takes_after_its_set(picture, recorded)
    and shares_a_row(picture, recorded)
    and (addition.joined is some(:set)) == has_a_set(file, recorded)
    and match addition.joined {
      some(:set) => has_measurement(recorded, picture.label.measured)
      some(:sample) => naming is :corrected
        and has_measurement(recorded, picture.label.measured)
        and picture.depth == file.label.measured
        and picture.label.suffix == file.label.suffix
        and is_only_sample_at(picture.depth, picture.label.measured, recorded)
      none => naming is :measured and picture.label == file.label and picture.depth == file.depth
    }
}

spec fn has_a_set(file: Picture, recorded: [Picture]) -> Bool {
  any member in recorded { lie_together(member.place, file.place) }
}

pub spec fn has_measurement(recorded: [Picture], measured: Span) -> Bool {
  any member in recorded { member.label.measured == measured }
}

// Whether a file is listed as one of its sample's pictures in its folder is, if there are any.
pub spec fn shares_a_row(file: Picture, recorded: [Picture]) -> Bool {
  (every member in recorded { not are_neighbors(member, file) }) or any member in recorded {
    are_neighbors(member, file) and member.waiting == file.waiting
  }
}

spec fn are_neighbors(a: Picture, b: Picture) -> Bool {
  a.place.layer == b.place.layer and a.label.measured == b.label.measured
}

// Whether a file has the label and the corrected depth of the first recorded one with its folder
// and stem, if there is one. Its new stems then never depend on which of the two is left.
pub spec fn takes_after_its_set(file: Picture, recorded: [Picture]) -> Bool {
  every at, member in recorded {
    if lie_together(member.place, file.place)
        and every earlier in 0..at { not lie_together(recorded[earlier].place, file.place) } {
      file.label == member.label and file.depth == member.depth
    }
  }
}

// Whether a file has a recorded set to join, or else has no mark, the depth in its name as its
// corrected one, and the measurement of the sample that's there.
pub spec fn is_with_its_sample(file: Picture, recorded: [Picture]) -> Bool {
  has_a_set(file, recorded)
    or (parse(file.place.name) is some(label)
      and not starts_with_mark(label.suffix)
      and not starts_with_mark(file.label.suffix)
      and file.depth == label.measured
      and is_only_sample_at(file.depth, file.label.measured, recorded))
}

spec fn is_only_sample_at(depth: Span, measured: Span, recorded: [Picture]) -> Bool {
  (any member in recorded { member.depth == depth }) and every member in recorded {
    if member.depth == depth { member.label.measured == measured }
  }
}

spec fn lie_together(a: Place, b: Place) -> Bool {
  a.layer == b.layer and stem_as_read(a.name) == stem_as_read(b.name)
}

fn first_positions<K: Key + Copy>(keys: [K]) -> Map<K, Int> {
  claim every key, first in result { 0 <= first < keys.size and keys[first] == key }
  claim every at, key in keys { result.get(key) is some(first) and first <= at }

  var firsts = Map<K, Int>()
  for at, key in keys {
    invariant every seen, first in firsts { 0 <= first < at and keys[first] == seen }

    _ = firsts.get_or_insert(key, at)
  }

  firsts
}

fn folder_and_stem(place: Place) -> (Str, Str) { (place.layer, stem_as_read(place.name)) }

fn folder_and_sample(picture: Picture) -> (Str, Span) {
  (picture.place.layer, picture.label.measured)
}

// The samples at one corrected depth. A single one is given by the position of its first picture.
type Samples = one(Int) | several

fn samples_by_depth(recorded: [Picture]) -> Map<Span, Samples> {
  claim are_samples_of(result, recorded)

  var samples = Map<Span, Samples>()
  for at, picture in recorded {
    invariant every i in 0..at { samples.has(recorded[i].depth) }
    invariant every depth, there in samples { are_samples_at(there, depth, recorded, at) }

    if samples.get_or_insert(picture.depth, :one(at)) is :one(first)
        and recorded[first].label.measured != picture.label.measured {
      samples[picture.depth] = :several
    }
  }

  samples
}

spec fn are_samples_of(samples: Map<Span, Samples>, recorded: [Picture]) -> Bool {
  (every picture in recorded { samples.has(picture.depth) })
    and every depth, there in samples { are_samples_at(there, depth, recorded, recorded.size) }
}

// Whether these are the samples that the first `count` pictures have at `depth`.
spec fn are_samples_at(samples: Samples, depth: Span, recorded: [Picture], count: Int) -> Bool {
  match samples {
    :one(first) => 0 <= first < count and recorded[first].depth == depth and every i in 0..count {
      if recorded[i].depth == depth { recorded[i].label.measured == recorded[first].label.measured }
    }
    :several => any i in 0..count {
      recorded[i].depth == depth and any j in 0..count {
        recorded[j].depth == depth and recorded[i].label.measured != recorded[j].label.measured
      }
    }
  }
}
