// A well's rock layers. Each reaches from its top down to the next one's, and the last has no base.
import unicode
import ./depth { Depth, meters }

// A layer's name is also its folder's.
pub type LayerName = Text where is_layer_name(it)

pub data Layer { name: LayerName, top: Depth }

pub type Layers { pub readonly all: List<Layer> }
  claim every j in 0..@all.size {
    every i in 0..j { @all[i].top < @all[j].top }
  }

pub type BadLayers = empty | same_top(Layer, Layer) | two_spellings(Text, Text)

pub fn BadLayers.message(self) -> Text {
  match self {
    :empty => "there are no layers"
    :same_top(a, b) => "{a.name} and {b.name} both begin at {meters(a.top)} m"
    :two_spellings(a, b) => "{a} and {b} would be one folder on some disks"
  }
}

fn is_layer_name(name: Str) -> Bool {
  not (name.is_empty() or name.starts_with(".") or name.has('/') or name.bytes.any(b => b < ' '))
}

// The layers may come in any order. A name may repeat, as it does where a fault repeats the rock.
pub fn Layers.new(layers: [Layer]) -> Layers {
  claim if succeeds { is_permutation(result.all, layers) }

  if layers.is_empty() { fail BadLayers.empty }
  check_spellings(layers)
  all = layers.sorted_by(layer => layer.top)
  for at in 1..all.size {
    if all[at - 1].top == all[at].top { fail BadLayers.same_top(all[at - 1], all[at]) }
  }

  Layers { all }
}

fn check_spellings(layers: [Layer]) {
  var spellings = Map<Text, Text>()
  for layer in layers {
    first = spellings.get_or_insert(unicode.name_key(layer.name), layer.name)
    if first != layer.name { fail BadLayers.two_spellings(first, layer.name) }
  }
}

// Returns none above the first layer. A depth on a boundary is in the layer below it.
pub fn Layers.name_at(self, depth: Depth) -> LayerName? {
  claim (result is none) == every layer in @all { depth < layer.top }
  claim if result is some(name) { @is_in(name, depth) }

  below = @all.partition_point(layer => layer.top <= depth)
  if below == 0 { none } else { @all[below - 1].name }
}

// Whether a layer of this name begins at or above `depth`, with no other top in between.
pub spec fn Layers.is_in(self, name: Str, depth: Int) -> Bool {
  any layer in @all {
    layer.name == name
      and layer.top <= depth
      and every other in @all { not (layer.top < other.top <= depth) }
  }
}
