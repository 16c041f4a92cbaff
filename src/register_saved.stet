// The form of the register's file.
part of register

pub Register is Json {
  is_saved = true
  version = 2

  fn upgrade(take old: RegisterV1) -> Register {
    Register { pictures: old.pictures.map(picture => picture.upgraded()) }
  }
}

data SavedPicture {
  label: Label,
  depth: Span,
  place: Place,
  reported_layer: LayerName,
  is_back: Bool = false,
}

pub SavedPicture is Json { omits_defaults = true }

pub Picture is StandIn {
  fn stand_in(self) -> SavedPicture {
    (reported_layer, is_back) = @waiting.to_saved(@place.layer)
    SavedPicture { label: @label, depth: @depth, place: @place, reported_layer, is_back }
  }

  fn from_stand_in(take saved: SavedPicture) -> Picture? {
    SavedPicture { label, depth, place, reported_layer, is_back } = take saved
    waiting = Waiting.from_saved(reported_layer, is_back, place.layer)
    Picture { label, depth, place, waiting }
  }
}

// The register as it was saved before there were intervals.
data RegisterV1 { pictures: List<PictureV1> = [] }
  where pictures.map(picture => picture.label.measured).is_sorted()
    and Set.of(pictures.map(picture => picture.place)).size == pictures.size

pub RegisterV1 is Json

data PictureV1 { label: LabelV1, depth: Depth, place: Place, reported_layer: LayerName }

fn PictureV1.upgraded(self) -> Picture {
  Picture {
    label: @label.upgraded(),
    depth: :single(@depth),
    place: @place,
    waiting: Waiting.from_saved(@reported_layer, false, @place.layer),
  }
}
