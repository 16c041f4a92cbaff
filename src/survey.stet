// Looks at what's in a well's folder, without changing anything.
import io
import ./layer_name { LayerName }
import ./layout { is_hidden, is_passed_over }
import ./names
import ./register { Picture, Place }

pub data Survey {
  folders: Set<Text> = Set(),
  pictures: List<Picture> = [],  // each at the depth that its name gives
  left_alone: List<Text> = [],   // paths that a user might expect to be refiled
  links: List<Link> = [],        // the symbolic links that aren't hidden, which are never followed
}

// A link that lies directly in the well has no layer.
pub data Link { layer: LayerName?, name: Text }

pub fn Link.path(self) -> Text {
  if @layer is some(layer) { "{layer}/{@name}" } else { @name }
}

pub fn Survey.of(well: io.Folder) -> Survey {
  claim never uses files except [files.read]
  claim if succeeds { are_as_named(result.pictures) }

  var survey = Survey {}
  for entry in survey.read_folder(well, none) {
    if entry.stat.kind is :folder and LayerName.of(entry.name) is some(layer) {
      survey.add_layer(well, layer)
    } else if entry.stat.kind is not :file or names.parse(entry.name) is not none {
      survey.left_alone.push(entry.name)
    }
  }

  survey
}

fn Survey.add_layer(edit self, well: io.Folder, layer: LayerName) {
  claim if are_as_named(old @pictures) { are_as_named(@pictures) }

  @folders.add(layer)
  for entry in @read_folder(well, layer) {
    place = Place { layer, name: entry.name }
    if entry.stat.kind is :file and names.parse(entry.name) is some(label) {
      @pictures.push(Picture { label, depth: label.measured, place })
    } else {
      @left_alone.push(place.path())
    }
  }
}

pub spec fn are_as_named(pictures: [Picture]) -> Bool {
  every picture in pictures { names.parse(picture.place.name) == picture.label }
}

// Returns the visible entries of the well or of a layer's folder, and notes its links. An older
// version may have filed pictures in lost+found, so a link of that name counts too.
fn Survey.read_folder(edit self, well: io.Folder, layer: LayerName?) -> List<io.Entry> {
  var entries = well.list(layer else "")
  for entry in entries {
    if entry.stat.kind is :link and not is_hidden(entry.name) {
      @links.push(Link { layer, name: entry.name })
    }
  }

  entries.retain(entry => not is_passed_over(entry.name))
  entries
}

// A picture may have been moved, or its folder renamed, before either became a link.
pub fn Survey.links_over(self, missing: [Picture]) -> List<Link> {
  claim result.is_empty() == every picture in missing { not @may_be_behind_link(picture) }

  if missing.is_empty() { return [] }
  their_names = Set.of(missing.map(picture => picture.place.name))
  @links.filter(link => link.layer is none or their_names.has(link.name))
}

pub spec fn Survey.may_be_behind_link(self, picture: Picture) -> Bool {
  any link in @links { link.layer is none or link.name == picture.place.name }
}
