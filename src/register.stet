// The register of a well's pictures: each one's original measurement, and where it's filed now.
part register_saved

import json { Json }
import system
import ./correction { Correction }
import ./depth { Depth }
import ./layers { LayerName, Layers }
import ./names { Label, LabelV1, is_passed_over, reads_as }
import ./renaming { new_names }
import ./span { Kind, Span }
import ./waiting { Waiting }

pub data Place { layer: LayerName, name: Text }

pub fn Place.path(self) -> Text { "{@layer}/{@name}" }

pub data Picture {
  // The label of the set that it joined, whose extension isn't used. Otherwise it's from the name
  // that it was added under, with the measurement of any sample that it joined.
  label: Label,
  depth: Span,
  place: Place,
  waiting: Waiting = :nothing,
} where waiting.old_layer() != place.layer

pub fn Picture.kind(self) -> Kind { @label.measured.kind() }
pub fn Picture.stem(self) -> Str { names.stem(@place.name, @kind()) }

// Whether two files belong together, as a picture and its notes do.
pub spec fn are_one_set(a: Picture, b: Picture) -> Bool {
  a.label.measured == b.label.measured and a.place.layer == b.place.layer and a.stem() == b.stem()
}

// The pictures that share a measurement make up one sample.
pub data Register { pictures: List<Picture> = [] }
  where is_top_to_bottom(pictures) and has_distinct_places(pictures)

fn is_top_to_bottom(pictures: [Picture]) -> Bool {
  pictures.map(picture => picture.label.measured.rank()).is_sorted()
}

fn has_distinct_places(pictures: [Picture]) -> Bool {
  Set.of(pictures.map(picture => picture.place)).size == pictures.size
}

// Whether the two have the same pictures, with the same measurements, at the same positions.
pub spec fn have_same_labels(a: Register, b: Register) -> Bool {
  a.pictures.size == b.pictures.size
    and every i, picture in a.pictures { picture.label == b.pictures[i].label }
}

pub spec fn has_place(pictures: [Picture], place: Place) -> Bool {
  any picture in pictures { picture.place == place }
}

pub spec fn has_name(pictures: [Picture], name: Str) -> Bool {
  any picture in pictures { picture.place.name == name }
}

pub spec fn are_twins(a: Picture, b: Picture) -> Bool {
  a.place.name == b.place.name and a.label.measured == b.label.measured
}

pub spec fn has_one_measurement_per_name(pictures: [Picture]) -> Bool {
  every a in pictures {
    every b in pictures {
      if a.place.name == b.place.name { a.label.measured == b.label.measured }
    }
  }
}

// Whether this also has a picture of `other`, in the same place or in one that's free there.
pub spec fn Register.shares(self, picture: Picture, other: Register) -> Bool {
  any kept in @pictures {
    kept == picture
      or (kept.label == picture.label
        and kept.place.name == picture.place.name
        and not has_place(other.pictures, kept.place))
  }
}

// Returns those of `pictures` whose places none of `others` has.
pub fn absent_from(others: [Picture], pictures: [Picture]) -> List<Picture> {
  claim every picture in result {
    pictures.has(picture) and not has_place(others, picture.place)
  }

  claim every picture in pictures { result.has(picture) or has_place(others, picture.place) }

  places = Set.of(others.map(picture => picture.place))
  pictures.filter(picture => not places.has(picture.place))
}

pub fn Register.with_added(self, added: [Picture]) -> Register {
  claim is_permutation(result.pictures, @pictures + added)
  claim every picture in result.pictures { @pictures.has(picture) or added.has(picture) }

  Register { pictures: (@pictures + added).sorted_by(picture => picture.label.measured.rank()) }
}

// Returns those of `pictures` whose name is recorded with another measurement.
pub fn Register.name_clashes(self, pictures: [Picture]) -> List<Picture> {
  claim result.is_empty() == every picture in pictures { not @clashes_with(picture) }

  recorded = by_name(@pictures)
  pictures.filter(
    picture => recorded.get(picture.place.name) is some(namesakes)
      and namesakes.any(other => other.label.measured != picture.label.measured)
  )
}

pub spec fn Register.clashes_with(self, picture: Picture) -> Bool {
  any other in @pictures {
    other.place.name == picture.place.name and other.label.measured != picture.label.measured
  }
}

pub fn Register.without(self, removed: [Picture]) -> Register {
  claim result.pictures == @pictures.filter(picture => not has_place(removed, picture.place))
  claim every picture in result.pictures { @pictures.has(picture) }

  Register { pictures: absent_from(removed, @pictures) }
}

// Follows pictures that were dragged to another folder, or whose folder was renamed. Each one that
// has gone takes the next unrecorded file of its name, while there's one left.
pub fn Register.following_moves(self, found: [Picture]) -> Register {
  claim have_same_labels(self, result)
  claim every i, picture in result.pictures {
    picture == @pictures[i] or @has_moved(@pictures[i], picture, found)
  }

  claim every picture in @pictures { result.shares(picture, self) }
  claim if has_one_measurement_per_name(@pictures) { has_one_measurement_per_name(result.pictures) }

  claim every picture in @pictures {
    if not @clashes_with(picture) and has_name(found, picture.place.name) {
      any kept in result.pictures { are_twins(kept, picture) and has_place(found, kept.place) }
    }
  }

  // No move makes a change wait. One that's waiting stays so, unless the user has undone it.
  claim every i, was in @pictures {
    now = result.pictures[i]
    now.waiting == if was.waiting.old_layer() == now.place.layer { :nothing } else { was.waiting }
  }

  present = Set.of(found.map(file => file.place))
  candidates = @candidates(found)
  var pictures = copy @pictures, taken = Map<Text, Int>()
  for at, picture in @pictures {
    invariant every name, _ in taken {
      any i in 0..at {
        @pictures[i].place.name == name and has_place(found, pictures[i].place)
      }
    }

    invariant every i in 0..at {
      if candidates.get(@pictures[i].place.name) is some(files) and files.size > 0 {
        has_place(found, pictures[i].place) or taken.has(@pictures[i].place.name)
      }
    }

    name = picture.place.name
    if not present.has(picture.place)
        and candidates.get(name) is some(files)
        and files.get(taken.get(name) else 0) is some(moved) {
      taken.increment(name)
      pictures[at].waiting = picture.waiting.after_move_by_hand(moved.place.layer)
      pictures[at].place = moved.place
      prove @has_moved(picture, pictures[at], found)
    }
  }

  // If a name has a file, either that was in a recorded place all along, or a picture has taken it.
  prove every i, was in @pictures { are_twins(pictures[i], was) }
  prove every i, was in @pictures {
    if has_place(found, was.place) { pictures[i].place == was.place }
  }

  prove every was in @pictures {
    if not @clashes_with(was) and has_name(found, was.place.name) {
      any i in 0..pictures.size {
        @pictures[i].place.name == was.place.name and has_place(found, pictures[i].place)
      }
    }
  }

  Register { pictures }
}

// The unrecorded files of each name, in the byte order of their folders. A name with several
// measurements has none: its file may be a namesake, whose place the lost picture has taken.
fn Register.candidates(self, found: [Picture]) -> Map<Text, List<Picture>> {
  claim every name, files in result {
    every file in files {
      file.place.name == name and found.has(file) and not has_place(@pictures, file.place)
    }
  }

  claim every picture in @pictures {
    if result.get(picture.place.name) is some(files) and files.size > 0 {
      not @clashes_with(picture)
    }
  }

  claim every picture in @pictures {
    every file in found {
      if file.place.name == picture.place.name and not @clashes_with(picture) {
        has_place(@pictures, file.place)
          or (result.get(picture.place.name) is some(files) and files.size > 0)
      }
    }
  }

  ambiguous = @ambiguous_names()
  files = absent_from(@pictures, found).filter(file => not ambiguous.has(file.place.name))
  in_order = files.sorted_by(file => system.raw_name_bytes(file.place.layer))
  prove every file in in_order { not ambiguous.has(file.place.name) }
  by_name(in_order)
}

// The names that are recorded with several measurements.
fn Register.ambiguous_names(self) -> Set<Str> {
  claim every picture in @pictures { result.has(picture.place.name) == @clashes_with(picture) }

  var measurements = Map<Str, Span>(), ambiguous = Set<Str>()
  for at, picture in @pictures {
    invariant every name, measured in measurements {
      any seen in @pictures { seen.place.name == name and seen.label.measured == measured }
    }

    invariant every seen in @pictures[..at] {
      ambiguous.has(seen.place.name) or measurements.get(seen.place.name) == seen.label.measured
    }

    invariant every other in @pictures {
      if ambiguous.has(other.place.name) { @clashes_with(other) }
    }

    (name, measured) = (picture.place.name[..], picture.label.measured)
    if measurements.get_or_insert(name, measured) != measured { ambiguous.add(name) }
  }

  ambiguous
}

// Whichever recorded picture has turned up in the new place, it has this one's measurement.
spec fn Register.has_moved(self, was: Picture, now: Picture, found: [Picture]) -> Bool {
  not has_place(found, was.place)
    and has_place(found, now.place)
    and not has_place(@pictures, now.place)
    and now.place.name == was.place.name
    and every other in @pictures {
      if other.place.name == now.place.name { other.label.measured == now.label.measured }
    }
}

fn by_name(pictures: [Picture]) -> Map<Text, List<Picture>> {
  claim every name, group in result {
    every picture in group { picture.place.name == name and pictures.has(picture) }
  }

  claim every picture in pictures {
    result.get(picture.place.name) is some(group) and group.has(picture)
  }

  pictures.group_by(picture => picture.place.name)
}

pub data LayerChange { measured: Span, from: LayerName, to: LayerName }

// The depth is the first picture's, since a later one may not have been corrected yet.
pub data Tally { depth: Span, pictures: Int }

// The changes that the user hasn't been told of, from the top.
pub fn Register.layer_changes(self) -> Map<LayerChange, Tally> {
  claim every change: LayerChange {
    result.has(change) == any picture in @pictures { picture.underwent(change) }
  }

  claim every change, tally in result {
    tally.pictures == @pictures.count(picture => picture.underwent(change))
      and any picture in @pictures { picture.underwent(change) and picture.depth == tally.depth }
  }

  var tallies = Map<LayerChange, Tally>()
  for at, picture in @pictures {
    invariant every change: LayerChange {
      (tallies.get(change)?.pictures else 0)
        == @pictures[..at].count(seen => seen.underwent(change))
    }

    invariant every change, tally in tallies {
      tally.pictures > 0
        and any seen in @pictures { seen.underwent(change) and seen.depth == tally.depth }
    }

    if picture.waiting.old_layer() is some(from) {
      change = LayerChange { measured: picture.label.measured, from, to: picture.place.layer }
      tallies.get_or_insert(change, Tally { depth: picture.depth, pictures: 0 }).pictures += 1
    }
  }

  tallies
}

spec fn Picture.underwent(self, change: LayerChange) -> Bool {
  change.from != change.to
    and change.measured == @label.measured
    and @waiting.old_layer() == change.from
    and change.to == @place.layer
}

pub fn Register.has_unreported_changes(self) -> Bool { not @layer_changes().is_empty() }

pub fn Register.as_reported(self) -> Register {
  claim result.pictures.size == @pictures.size and every i, picture in result.pictures {
    picture.label == @pictures[i].label
      and picture.depth == @pictures[i].depth
      and picture.place == @pictures[i].place
      and picture.waiting is :nothing
  }

  Register { pictures: @pictures.map(picture => Picture { ..picture, waiting: :nothing }) }
}

pub type Unfileable = out_of_range(Place) | above_layers(Place, Span)

pub fn Unfileable.message(self) -> Text {
  match self {
    :out_of_range(place) => "{place.path()} would be corrected to a depth outside the well"
    :above_layers(place, corrected) =>
      "{place.path()} would be at {corrected.meters()} m, above the first layer"
  }
}

// Works out where every picture belongs. Each keeps its position in the list.
pub fn Register.refiled(self, correction: Correction, layers: Layers) -> Register {
  claim succeeds == every picture in @pictures { lands_in_a_layer(picture, correction, layers) }
  claim if succeeds {
    result.pictures.size == @pictures.size and every i, picture in result.pictures {
      picture.label == @pictures[i].label
        and has_its_old_layer(picture, @pictures[i])
        and is_filed_by(picture, correction, layers)
    }
  }

  claim if succeeds { keeps_order(result.pictures) }

  claim if succeeds { result.pictures.all_distinct(picture => picture.place.name) }

  // No set is split, and no two are joined.
  claim if succeeds {
    every i, a in @pictures {
      every j, b in @pictures {
        are_one_set(result.pictures[i], result.pictures[j]) == are_one_set(a, b)
      }
    }
  }

  // The next run looks in every place that this gives, and takes what's there for a picture.
  claim if succeeds {
    every picture in result.pictures {
      not is_passed_over(picture.place.layer) and reads_as(picture.place.name, picture.depth)
    }
  }

  var pictures = @pictures.map(picture => picture.corrected(correction, layers))
  proof filing_keeps_order(pictures, correction, layers)
  depths = pictures.map(picture => picture.depth)
  for i, name in new_names(@pictures, depths) { pictures[i].place.name = name }

  // Register's own test of its places can't fail here.
  prove pictures.all_distinct(picture => picture.place)
  Register { pictures }
}

spec fn lands_in_a_layer(picture: Picture, correction: Correction, layers: Layers) -> Bool {
  correction.correct(picture.label.measured.top()) is not none
    and correction.correct(picture.label.measured.base()) is some(base)
    and any layer in layers.all { layer.top <= base }
}

pub spec fn is_filed_by(picture: Picture, correction: Correction, layers: Layers) -> Bool {
  correction.takes(picture.label.measured, picture.depth)
    and layers.is_in(picture.place.layer, picture.depth.base())
}

spec fn keeps_order(pictures: [Picture]) -> Bool {
  every upper in pictures {
    every lower in pictures {
      (a, b) = (upper.label.measured, lower.label.measured)
      (a.top() > b.top() or upper.depth.top() <= lower.depth.top())
        and (a.base() > b.base() or upper.depth.base() <= lower.depth.base())
    }
  }
}

proof fn filing_keeps_order(pictures: [Picture], correction: Correction, layers: Layers) {
  require every picture in pictures { is_filed_by(picture, correction, layers) }
  claim keeps_order(pictures)

  // Tops and bases are corrected alike, so one fact covers both.
  prove every upper: Depth {
    every lower: Depth {
      if upper <= lower
          and correction.correct(upper) is some(a)
          and correction.correct(lower) is some(b) {
        a <= b
      }
    }
  }
}

fn Picture.corrected(self, correction: Correction, layers: Layers) -> Picture {
  claim succeeds == lands_in_a_layer(self, correction, layers)
  claim if succeeds {
    result.label == @label
      and has_its_old_layer(result, self)
      and is_filed_by(result, correction, layers)
  }

  depth = correction.correct_span(@label.measured) else fail Unfileable.out_of_range(@place)
  layer = layers.name_at(depth.base()) else fail Unfileable.above_layers(@place, depth)
  waiting = @waiting.after_correction(@place.layer, layer)
  Picture { ..self, depth, place: Place { ..@place, layer }, waiting }
}

// Whether a corrected picture is listed as coming from the layer last listed, which no correction
// changes. If it's in that layer, it's listed by the way that it came back, if it ever left.
spec fn has_its_old_layer(now: Picture, was: Picture) -> Bool {
  listed = was.waiting.last_listed_layer(was.place.layer)
  now.waiting.last_listed_layer(now.place.layer) == listed
    and if now.place.layer != listed {
      now.waiting.old_layer() == listed
    } else if now.place.layer != was.place.layer {
      now.waiting.old_layer() == was.place.layer
    } else {
      now.waiting == was.waiting
    }
}

// After any earlier correction, a picture gets the depth that it would have got without it.
pub proof fn corrections_never_pile_up(
  register: Register,
  earlier: Correction,
  earlier_layers: Layers,
  latest: Correction,
  layers: Layers,
) {
  claim if (register.refiled(earlier, earlier_layers).refiled(latest, layers) catch _ { none })
        is some(twice)
      and (register.refiled(latest, layers) catch _ { none }) is some(once) {
    every i, picture in once.pictures { twice.pictures[i].depth == picture.depth }
  }
}

// However its pictures were added, and wherever they are, a correction gives a sample one depth and
// one layer. They keep their measurements, so the same goes for every later one.
pub proof fn a_sample_stays_together(register: Register, correction: Correction, layers: Layers) {
  claim if register.refiled(correction, layers) returns after {
    every i, a in register.pictures {
      every j, b in register.pictures {
        if a.label.measured == b.label.measured {
          after.pictures[i].depth == after.pictures[j].depth
            and after.pictures[i].place.layer == after.pictures[j].place.layer
        }
      }
    }
  }
}

// Whatever became of the lists before it, a correction lists every picture that it takes to another
// folder, and every one that was still waiting to be listed.
pub proof fn no_change_of_layer_goes_unlisted(
  register: Register,
  correction: Correction,
  layers: Layers,
  at: Size,
) {
  require at < register.pictures.size
  claim if register.refiled(correction, layers) returns after {
    (was, now) = (register.pictures[at], after.pictures[at])
    if was.place.layer != now.place.layer or was.waiting is not :nothing {
      now.waiting.old_layer() is some(from)
        and after.layer_changes()
            .get(LayerChange { measured: was.label.measured, from, to: now.place.layer })?.depth
          == now.depth
    }
  }
}

// Once one list has been printed, the next has just the pictures that the correction takes to
// another folder.
pub proof fn just_the_changed_layers_are_listed(
  register: Register,
  correction: Correction,
  layers: Layers,
  change: LayerChange,
) {
  claim if register.as_reported().refiled(correction, layers) returns after {
    after.layer_changes().has(change) == any i, was in register.pictures {
      was.place.layer != after.pictures[i].place.layer
        and change.measured == was.label.measured
        and change.from == was.place.layer
        and change.to == after.pictures[i].place.layer
    }
  }
}
