// What a picture has waiting for the next list of changed layers. A change waits in the register
// until that list has been printed, so that an interrupted run can't lose the news.
import ./layer_name { LayerName }

pub type Waiting =
  // It's in the layer last listed, and hasn't left it since.
  | nothing
  // It has left the layer last listed, which is `from`.
  | change(from: LayerName)
  // It has come back to the layer last listed. A run may have printed that it went to `from` and
  // then stopped, so its way back has to be listed too.
  | way_back(from: LayerName)

// The layer that the picture is to be listed as coming from, if it's to be listed.
pub fn Waiting.old_layer(self) -> Str? {
  match self {
    :nothing => none
    :change(from) | :way_back(from) => from
  }
}

// The layer last listed for a picture that's now in `layer`.
pub spec fn Waiting.last_listed_layer(self, layer: Str) -> Str {
  match self {
    :change(from) => from
    :nothing | :way_back(_) => layer
  }
}

pub fn Waiting.after_correction(self, from: LayerName, to: LayerName) -> Waiting {
  if to == from { return self }
  match self {
    :nothing | :way_back(_) => :change(from)
    :change(listed) => if to == listed { :way_back(from) } else { self }
  }
}

// The user knows of their own move, so it's no news. Nor does it end what was already waiting,
// unless it takes the picture to the very layer that it was to be listed as coming from.
pub fn Waiting.after_move_by_hand(self, to: LayerName) -> Waiting {
  if @old_layer() == to { :nothing } else { self }
}

// The register's file has a layer and a flag in place of the states. If nothing waits, the layer is
// the picture's own.
pub fn Waiting.to_saved(self, layer: LayerName) -> (LayerName, Bool) {
  claim if @old_layer() != layer { Waiting.from_saved(result.0, result.1, layer) == self }

  match self {
    :nothing => (layer, false)
    :change(from) => (from, false)
    :way_back(from) => (from, true)
  }
}

pub fn Waiting.from_saved(take reported: LayerName, is_back: Bool, layer: LayerName) -> Waiting {
  if reported == layer { return :nothing }
  if is_back { :way_back(reported) } else { :change(reported) }
}
