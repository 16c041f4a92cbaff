// Looks at what's in a well's folder, without changing anything.
import io
import ./layers { LayerName }
import ./names
import ./register { Picture, Place }

pub data Survey {
  folders: Set<Text> = Set(),
  pictures: List<Picture> = [],  // each at the depth that its name gives
  left_alone: List<Text> = [],   // paths that a user might expect to be refiled
  links: Set<Text> = Set(),      // the paths of symbolic links, which are never followed
}

pub fn Survey.of(well: io.Folder) -> Survey {
  claim never uses files except [files.read]
  claim if succeeds { are_as_named(result.pictures) }

  var survey = Survey {}
  for entry in survey.read_folder(well, "") {
    if entry.stat.kind is :folder and LayerName.of(entry.name) is some(layer) {
      survey.add_layer(well, layer)
    } else if entry.stat.kind is not :file or names.parse(entry.name) is not none {
      survey.left_alone.push(entry.name)
    }
  }

  survey
}

fn Survey.add_layer(edit self, well: io.Folder, layer: LayerName) {
  claim if are_as_named(old @pictures) { are_as_named(@pictures) }

  @folders.add(layer)
  for entry in @read_folder(well, layer) {
    place = Place { layer, name: entry.name }
    if entry.stat.kind is :file and names.parse(entry.name) is some(label) {
      @pictures.push(Picture { label, depth: label.measured, place, reported_layer: layer })
    } else {
      @left_alone.push(place.path())
    }
  }
}

spec fn are_as_named(pictures: [Picture]) -> Bool {
  every picture in pictures { names.parse(picture.place.name) == picture.label }
}

// Returns a folder's visible entries, and notes all its links. An older version may have filed
// pictures in lost+found, so a link of that name counts too.
fn Survey.read_folder(edit self, well: io.Folder, folder: Str) -> List<io.Entry> {
  var entries = well.list(folder)
  for entry in entries {
    if entry.stat.kind is :link {
      @links.add(if folder.is_empty() { entry.name } else { "{folder}/{entry.name}" })
    }
  }

  entries.retain(entry => not names.is_passed_over(entry.name))
  entries
}

// Returns the path of the place's folder or file, if that's a link.
pub fn Survey.link_over(self, place: Place) -> Text? {
  if @links.has(place.layer) { return place.layer }
  path = place.path()
  if @links.has(path) { path } else { none }
}

pub spec fn Survey.is_behind_link(self, place: Place) -> Bool {
  @links.has(place.layer) or @links.has(place.path())
}
