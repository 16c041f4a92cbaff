// The register of a well's pictures: each one's original measurement, and where it's filed now.
part register_saved

import json { Json }
import ./depth { Depth }
import ./layer_name { LayerName }
import ./names { Label, LabelV1 }
import ./span { Kind, Span }
import ./waiting { Waiting }

pub data Place { layer: LayerName, name: Text }

pub fn Place.path(self) -> Text { "{@layer}/{@name}" }

// A picture never waits to be listed as coming from the layer that it's in.
pub data Picture {
  // The label of the set that it joined, whose extension isn't used. Otherwise it's from the name
  // that it was added under, with the measurement of any sample that it joined.
  label: Label,
  depth: Span,
  place: Place,
  waiting: Waiting = :nothing,
} where not (waiting is :change(from) | :way_back(from) and from == place.layer)

pub fn Picture.kind(self) -> Kind { @label.measured.kind() }
pub fn Picture.stem(self) -> Str { names.stem(@place.name, @kind()) }

// Whether two files belong together, as a picture and its notes do.
pub spec fn are_one_set(a: Picture, b: Picture) -> Bool {
  a.label.measured == b.label.measured and a.place.layer == b.place.layer and a.stem() == b.stem()
}

// The pictures that share a measurement make up one sample.
pub data Register { pictures: List<Picture> = [] }
  where is_top_to_bottom(pictures) and has_distinct_places(pictures)

fn is_top_to_bottom(pictures: [Picture]) -> Bool {
  pictures.map(picture => picture.label.measured.rank()).is_sorted()
}

fn has_distinct_places(pictures: [Picture]) -> Bool {
  Set.of(pictures.map(picture => picture.place)).size == pictures.size
}

// Whether the two have the same pictures, with the same measurements, at the same positions.
pub spec fn have_same_labels(a: Register, b: Register) -> Bool {
  a.pictures.size == b.pictures.size
    and every i, picture in a.pictures { picture.label == b.pictures[i].label }
}

pub spec fn has_place(pictures: [Picture], place: Place) -> Bool {
  any picture in pictures { picture.place == place }
}

pub spec fn has_name(pictures: [Picture], name: Str) -> Bool {
  any picture in pictures { picture.place.name == name }
}

pub spec fn are_twins(a: Picture, b: Picture) -> Bool {
  a.place.name == b.place.name and a.label.measured == b.label.measured
}

// Whether `pictures` has this one's name with another measurement.
pub spec fn has_ambiguous_name(picture: Picture, pictures: [Picture]) -> Bool {
  any other in pictures {
    other.place.name == picture.place.name and other.label.measured != picture.label.measured
  }
}

pub spec fn has_one_measurement_per_name(pictures: [Picture]) -> Bool {
  every a in pictures {
    every b in pictures {
      if a.place.name == b.place.name { a.label.measured == b.label.measured }
    }
  }
}

// Whether this also has a picture of `other`, in the same place or in one that's free there.
pub spec fn Register.shares(self, picture: Picture, other: Register) -> Bool {
  any kept in @pictures {
    kept == picture
      or (kept.label == picture.label
        and kept.place.name == picture.place.name
        and not has_place(other.pictures, kept.place))
  }
}

// Returns the recorded pictures that weren't found in their places.
pub fn Register.missing(self, found: [Picture]) -> List<Picture> {
  claim every picture in result {
    @pictures.has(picture) and not has_place(found, picture.place)
  }

  claim every picture in @pictures { result.has(picture) or has_place(found, picture.place) }

  present = places_of(found)
  @pictures.filter(picture => not present.has(picture.place))
}

// Returns the files that were found in places with no record.
pub fn Register.unrecorded(self, found: [Picture]) -> List<Picture> {
  claim every file in result { found.has(file) and not has_place(@pictures, file.place) }
  claim every file in found { result.has(file) or has_place(@pictures, file.place) }

  recorded = places_of(@pictures)
  found.filter(file => not recorded.has(file.place))
}

pub fn places_of(pictures: [Picture]) -> Set<Place> {
  Set.of(pictures.map(picture => picture.place))
}

pub fn Register.with_added(self, added: [Picture]) -> Register {
  claim is_permutation(result.pictures, @pictures + added)
  claim every picture in @pictures { result.pictures.has(picture) }
  claim every picture in result.pictures { @pictures.has(picture) or added.has(picture) }

  Register { pictures: (@pictures + added).sorted_by(picture => picture.label.measured.rank()) }
}

pub fn Register.without(self, removed: [Picture]) -> Register {
  claim result.pictures == @pictures.filter(picture => not has_place(removed, picture.place))
  claim every picture in result.pictures { @pictures.has(picture) }

  emptied = places_of(removed)
  Register { pictures: @pictures.filter(picture => not emptied.has(picture.place)) }
}

// The names that are recorded with several measurements.
pub fn Register.ambiguous_names(self) -> Set<Str> {
  claim every picture in @pictures {
    result.has(picture.place.name) == has_ambiguous_name(picture, @pictures)
  }

  var measurements = Map<Str, Span>(), ambiguous = Set<Str>()
  for at, picture in @pictures {
    invariant every name, measured in measurements {
      any seen in @pictures { seen.place.name == name and seen.label.measured == measured }
    }

    invariant every seen in @pictures[..at] {
      ambiguous.has(seen.place.name) or measurements.get(seen.place.name) == seen.label.measured
    }

    invariant every other in @pictures {
      if ambiguous.has(other.place.name) { has_ambiguous_name(other, @pictures) }
    }

    (name, measured) = (picture.place.name[..], picture.label.measured)
    if measurements.get_or_insert(name, measured) != measured { ambiguous.add(name) }
  }

  ambiguous
}
