// The register as it was saved before there were intervals.
part of register

data RegisterV1 { pictures: List<PictureV1> = [] }
  where pictures.map(picture => picture.label.measured).is_sorted()
    and Set.of(pictures.map(picture => picture.place)).size == pictures.size

pub RegisterV1 is Json

data PictureV1 { label: LabelV1, depth: Depth, place: Place, reported_layer: LayerName }

fn PictureV1.upgraded(self) -> Picture {
  Picture {
    label: @label.upgraded(),
    depth: :single(@depth),
    place: @place,
    reported_layer: @reported_layer,
  }
}
