// Looks at what's in a well's folder, without changing anything.
import io
import ./layers { LayerName }
import ./names
import ./register { Picture, Place }

pub data Survey {
  folders: Set<Text> = Set(),
  pictures: List<Picture> = [],  // each at the depth that its name gives
  left_alone: List<Text> = [],   // paths that a user might expect to be refiled
}

pub fn Survey.of(well: io.Folder) -> Survey {
  claim never uses files except [files.read]
  claim if succeeds { are_as_named(result.pictures) }

  var survey = Survey {}
  for entry in visible_entries(well, "") {
    if entry.stat.kind is :folder and LayerName.of(entry.name) is some(layer) {
      survey.add_layer(well, layer)
    } else if entry.stat.kind is not :file or names.parse(entry.name) is not none {
      survey.left_alone.push(entry.name)
    }
  }

  survey
}

fn Survey.add_layer(edit self, well: io.Folder, layer: LayerName) {
  claim if are_as_named(old @pictures) { are_as_named(@pictures) }

  @folders.add(layer)
  for entry in visible_entries(well, layer) {
    place = Place { layer, name: entry.name }
    if entry.stat.kind is :file and names.parse(entry.name) is some(label) {
      @pictures.push(Picture { label, depth: label.measured, place, reported_layer: layer })
    } else {
      @left_alone.push(place.path())
    }
  }
}

spec fn are_as_named(pictures: [Picture]) -> Bool {
  every picture in pictures { names.parse(picture.place.name) == picture.label }
}

fn visible_entries(well: io.Folder, folder: Str) -> List<io.Entry> {
  well.list(folder).filter(entry => not names.is_passed_over(entry.name))
}
