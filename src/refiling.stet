// Works out the depth, the layer and the name that a correction gives each picture.
import ./correction { Correction }
import ./depth { Depth }
import ./layer_changes { LayerChange }
import ./layers { Layers }
import ./layout { is_passed_over }
import ./names { reads_as }
import ./register { Picture, Place, Register, are_one_set }
import ./renaming { new_names }
import ./span { Span }

pub type Unfileable = out_of_range(Place) | above_layers(Place, Span)

pub fn Unfileable.message(self) -> Text {
  match self {
    :out_of_range(place) => "{place.path()} would be corrected to a depth outside the well"
    :above_layers(place, landing) =>
      "{place.path()} would be at {landing.meters()} m, above the first layer"
  }
}

// Works out where every picture belongs. Each keeps its position in the list.
pub fn refiled(register: Register, correction: Correction, layers: Layers) -> Register {
  claim succeeds
    == every picture in register.pictures { lands_in_a_layer(picture, correction, layers) }
  claim if succeeds {
    result.pictures.size == register.pictures.size and every i, picture in result.pictures {
      picture.label == register.pictures[i].label
        and has_its_old_layer(picture, register.pictures[i])
        and is_filed_by(picture, correction, layers)
    }
  }

  claim if succeeds { keeps_order(result.pictures) }

  claim if succeeds { result.pictures.all_distinct(picture => picture.place.name) }

  // No set is split, and no two are joined.
  claim if succeeds {
    every i, a in register.pictures {
      every j, b in register.pictures {
        are_one_set(result.pictures[i], result.pictures[j]) == are_one_set(a, b)
      }
    }
  }

  // The next run looks in every place that this gives, and takes what's there for a picture.
  claim if succeeds {
    every picture in result.pictures {
      not is_passed_over(picture.place.layer) and reads_as(picture.place.name, picture.depth)
    }
  }

  var pictures = register.pictures.map(picture => corrected(picture, correction, layers))
  proof filing_keeps_order(pictures, correction, layers)
  depths = pictures.map(picture => picture.depth)
  for i, name in new_names(register.pictures, depths) { pictures[i].place.name = name }

  // Register's own test of its places can't fail here.
  prove pictures.all_distinct(picture => picture.place)
  Register { pictures }
}

spec fn lands_in_a_layer(picture: Picture, correction: Correction, layers: Layers) -> Bool {
  correction.correct(picture.label.measured.top()) is not none
    and correction.correct(picture.label.measured.base()) is some(base)
    and any layer in layers.all { layer.top <= base }
}

pub spec fn is_filed_by(picture: Picture, correction: Correction, layers: Layers) -> Bool {
  correction.takes(picture.label.measured, picture.depth)
    and layers.is_in(picture.place.layer, picture.depth.base())
}

spec fn keeps_order(pictures: [Picture]) -> Bool {
  every upper in pictures {
    every lower in pictures {
      (a, b) = (upper.label.measured, lower.label.measured)
      (a.top() > b.top() or upper.depth.top() <= lower.depth.top())
        and (a.base() > b.base() or upper.depth.base() <= lower.depth.base())
    }
  }
}

proof fn filing_keeps_order(pictures: [Picture], correction: Correction, layers: Layers) {
  require every picture in pictures { is_filed_by(picture, correction, layers) }
  claim keeps_order(pictures)

  // Tops and bases are corrected alike, so one fact covers both.
  prove every upper: Depth {
    every lower: Depth {
      if upper <= lower
          and correction.correct(upper) is some(a)
          and correction.correct(lower) is some(b) {
        a <= b
      }
    }
  }
}

fn corrected(picture: Picture, correction: Correction, layers: Layers) -> Picture {
  claim succeeds == lands_in_a_layer(picture, correction, layers)
  claim if succeeds {
    result.label == picture.label
      and has_its_old_layer(result, picture)
      and is_filed_by(result, correction, layers)
  }

  depth =
    correction.correct_span(picture.label.measured) else fail Unfileable.out_of_range(picture.place)
  layer = layers.name_at(depth.base()) else fail Unfileable.above_layers(picture.place, depth)
  waiting = picture.waiting.after_correction(picture.place.layer, layer)
  Picture { ..picture, depth, place: Place { ..picture.place, layer }, waiting }
}

// Whether a corrected picture is listed as coming from the layer last listed, which no correction
// changes. If it's in that layer, it's listed by the way that it came back, if it ever left.
spec fn has_its_old_layer(now: Picture, was: Picture) -> Bool {
  listed = was.waiting.last_listed_layer(was.place.layer)
  now.waiting.last_listed_layer(now.place.layer) == listed
    and if now.place.layer != listed {
      now.waiting.old_layer() == listed
    } else if now.place.layer != was.place.layer {
      now.waiting.old_layer() == was.place.layer
    } else {
      now.waiting == was.waiting
    }
}

// After any earlier correction, a picture gets the depth that it would have got without it.
pub proof fn corrections_never_pile_up(
  register: Register,
  earlier: Correction,
  earlier_layers: Layers,
  latest: Correction,
  layers: Layers,
) {
  claim if (refiled(refiled(register, earlier, earlier_layers), latest, layers) catch _ { none })
        is some(twice)
      and (refiled(register, latest, layers) catch _ { none }) is some(once) {
    every i, picture in once.pictures { twice.pictures[i].depth == picture.depth }
  }
}

// However its pictures were added, and wherever they are, a correction gives a sample one depth and
// one layer. They keep their measurements, so the same goes for every later one.
pub proof fn a_sample_stays_together(register: Register, correction: Correction, layers: Layers) {
  claim if refiled(register, correction, layers) returns after {
    every i, a in register.pictures {
      every j, b in register.pictures {
        if a.label.measured == b.label.measured {
          after.pictures[i].depth == after.pictures[j].depth
            and after.pictures[i].place.layer == after.pictures[j].place.layer
        }
      }
    }
  }
}

// Whatever became of the lists before it, a correction lists every picture that it takes to another
// folder, and every one that was still waiting to be listed.
pub proof fn no_change_of_layer_goes_unlisted(
  register: Register,
  correction: Correction,
  layers: Layers,
  at: Size,
) {
  require at < register.pictures.size
  claim if refiled(register, correction, layers) returns after {
    (was, now) = (register.pictures[at], after.pictures[at])
    if was.place.layer != now.place.layer or was.waiting is not :nothing {
      now.waiting.old_layer() is some(from)
        and layer_changes.unreported(after)
            .get(LayerChange { measured: was.label.measured, from, to: now.place.layer })?.depth
          == now.depth
    }
  }
}

// Once one list has been printed, the next has just the pictures that the correction takes to
// another folder.
pub proof fn just_the_changed_layers_are_listed(
  register: Register,
  correction: Correction,
  layers: Layers,
  change: LayerChange,
) {
  claim if refiled(layer_changes.as_reported(register), correction, layers) returns after {
    layer_changes.unreported(after).has(change) == any i, was in register.pictures {
      was.place.layer != after.pictures[i].place.layer
        and change.measured == was.label.measured
        and change.from == was.place.layer
        and change.to == after.pictures[i].place.layer
    }
  }
}
