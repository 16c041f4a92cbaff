// The list of samples that changed layers, as it's worked out from what each picture has waiting.
import ./layer_name { LayerName }
import ./register { Picture, Register, have_same_labels }
import ./span { Span }

pub data LayerChange { measured: Span, from: LayerName, to: LayerName }

// The depth is the first picture's, since a later one may not have been corrected yet.
pub data Tally { depth: Span, pictures: Int }

// The changes that the user hasn't been told of, from the top.
pub fn unreported(register: Register) -> Map<LayerChange, Tally> {
  claim every change: LayerChange {
    result.has(change) == any picture in register.pictures { underwent(picture, change) }
  }

  claim every change, tally in result {
    tally.pictures == register.pictures.count(picture => underwent(picture, change))
      and any picture in register.pictures {
        underwent(picture, change) and picture.depth == tally.depth
      }
  }

  var tallies = Map<LayerChange, Tally>()
  for at, picture in register.pictures {
    invariant every change: LayerChange {
      (tallies.get(change)?.pictures else 0)
        == register.pictures[..at].count(seen => underwent(seen, change))
    }

    invariant every change, tally in tallies {
      tally.pictures > 0
        and any seen in register.pictures { underwent(seen, change) and seen.depth == tally.depth }
    }

    if picture.waiting.old_layer() is some(from) {
      change = LayerChange { measured: picture.label.measured, from, to: picture.place.layer }
      tallies.get_or_insert(change, Tally { depth: picture.depth, pictures: 0 }).pictures += 1
    }
  }

  tallies
}

spec fn underwent(picture: Picture, change: LayerChange) -> Bool {
  change.from != change.to
    and change.measured == picture.label.measured
    and picture.waiting.old_layer() == change.from
    and change.to == picture.place.layer
}

pub fn are_waiting(register: Register) -> Bool { not unreported(register).is_empty() }

pub fn as_reported(register: Register) -> Register {
  claim have_same_labels(register, result)
  claim every i, picture in result.pictures {
    picture.depth == register.pictures[i].depth
      and picture.place == register.pictures[i].place
      and picture.waiting is :nothing
  }

  Register { pictures: register.pictures.map(picture => Picture { ..picture, waiting: :nothing }) }
}
