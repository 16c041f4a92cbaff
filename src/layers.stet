// A well's rock layers. Each reaches from its top down to the next one's, and the last has no base.
import unicode
import ./depth { Depth, meters }
import ./layout { is_passed_over, register_file }
import ./span { Span }

// A layer's name is also its folder's.
pub type LayerName = Text where is_layer_name(it)

pub data Layer { name: LayerName, top: Depth }

pub type Layers { pub readonly all: List<Layer> }
  claim every j in 0..@all.size {
    every i in 0..j { @all[i].top < @all[j].top }
  }
  claim every layer in @all {
    not is_passed_over(layer.name) and layer.name != register_file
  }

pub type BadLayers =
  | empty
  | reserved(Text)
  | register
  | same_top(Layer, Layer)
  | two_spellings(Text, Text)

pub fn BadLayers.message(self) -> Text {
  match self {
    :empty => "there are no layers"
    :reserved(name) => "{name} can't be a layer, since no pictures are looked for there"
    :register => "{register_file} can't be a layer, since it's the register's name"
    :same_top(a, b) => "{a.name} and {b.name} both begin at {meters(a.top)} m"
    :two_spellings(a, b) => "{a} and {b} would be one folder on some disks"
  }
}

fn is_layer_name(name: Str) -> Bool {
  not (name.is_empty() or name.starts_with(".") or name.has('/') or name.bytes.any(b => b < ' '))
}

spec fn has_one_spelling_each(layers: [Layer]) -> Bool {
  every a in layers {
    every b in layers {
      if unicode.name_key(a.name) == unicode.name_key(b.name) { a.name == b.name }
    }
  }
}

// The layers may come in any order. A name may repeat, as it does where a fault repeats the rock.
pub fn Layers.new(layers: [Layer]) -> Layers {
  claim succeeds
    == (layers.size > 0
      and layers.all_distinct(layer => layer.top)
      and has_one_spelling_each(layers)
      and every layer in layers {
        layer.name != "lost+found" and layer.name != "refile-register.json"
      })

  claim if succeeds { is_permutation(result.all, layers) }

  if layers.is_empty() { fail BadLayers.empty }

  // LayerName can't rule this out, since an older register may have it and still has to be read.
  if layers.first_where(layer => is_passed_over(layer.name)) is some(layer) {
    fail BadLayers.reserved(layer.name)
  }

  if layers.any(layer => layer.name == register_file) { fail BadLayers.register }
  check_spellings(layers)
  all = layers.sorted_by(layer => layer.top)
  for at in 1..all.size {
    if all[at - 1].top == all[at].top { fail BadLayers.same_top(all[at - 1], all[at]) }
  }

  Layers { all }
}

fn check_spellings(layers: [Layer]) {
  claim succeeds == has_one_spelling_each(layers)

  var spellings = Map<Text, Text>()
  for at, layer in layers {
    invariant every seen in layers[..at] { spellings.get(unicode.name_key(seen.name)) == seen.name }
    invariant every key, name in spellings {
      any seen in layers { seen.name == name and unicode.name_key(seen.name) == key }
    }

    first = spellings.get_or_insert(unicode.name_key(layer.name), layer.name)
    if first != layer.name { fail BadLayers.two_spellings(first, layer.name) }
  }
}

// Returns none above the first layer. A depth on a boundary is in the layer below it.
pub fn Layers.name_at(self, depth: Depth) -> LayerName? {
  claim (result is none) == every layer in @all { depth < layer.top }
  claim if result is some(name) { @is_in(name, depth) }

  below = @all.partition_point(layer => layer.top <= depth)
  if below == 0 { none } else { @all[below - 1].name }
}

// Returns the layers that begin within an interval, from the top. A single depth has none.
pub fn Layers.beginning_in(self, sample: Span) -> [Layer] {
  claim every layer: Layer {
    result.has(layer) == (@all.has(layer) and sample.top() < layer.top <= sample.base())
  }

  claim every j in 0..result.size {
    every i in 0..j { result[i].top < result[j].top }
  }

  deeper = @all[@all.partition_point(layer => layer.top <= sample.top())..]
  deeper[..deeper.partition_point(layer => layer.top <= sample.base())]
}

// Whether a layer of this name begins at or above `depth`, with no other top in between.
pub spec fn Layers.is_in(self, name: Str, depth: Int) -> Bool {
  any layer in @all {
    layer.name == name
      and layer.top <= depth
      and every other in @all { not (layer.top < other.top <= depth) }
  }
}
