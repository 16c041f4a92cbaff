// A well's rock layers. Each reaches from its top down to the next one's, and the last has no base.
import ./depth { Depth, meters }
import ./layer_name { BadName, LayerName, are_allowed }
import ./layout { is_passed_over, register_file }
import ./span { Span }

pub data Layer { name: LayerName, top: Depth }

pub type Layers { pub readonly all: List<Layer> }
  claim every j in 0..@all.size {
    every i in 0..j { @all[i].top < @all[j].top }
  }
  claim every layer in @all {
    not is_passed_over(layer.name) and layer.name != register_file
  }

pub type BadLayers = empty | bad_name(BadName) | same_top(Layer, Layer)

pub fn BadLayers.message(self) -> Text {
  match self {
    :empty => "there are no layers"
    :bad_name(fault) => fault.message()
    :same_top(a, b) => "{a.name} and {b.name} both begin at {meters(a.top)} m"
  }
}

// The layers may come in any order.
pub fn Layers.new(layers: [Layer]) -> Layers {
  claim succeeds
    == (layers.size > 0
      and layers.all_distinct(layer => layer.top)
      and are_allowed(layers.map(layer => layer.name)))

  claim if succeeds { is_permutation(result.all, layers) }

  if layers.is_empty() { fail BadLayers.empty }
  layer_name.check_all(layers.map(layer => layer.name)) catch e { fail BadLayers.bad_name(e) }
  all = layers.sorted_by(layer => layer.top)
  for at in 1..all.size {
    if all[at - 1].top == all[at].top { fail BadLayers.same_top(all[at - 1], all[at]) }
  }

  Layers { all }
}

// Returns none above the first layer. A depth on a boundary is in the layer below it.
pub fn Layers.name_at(self, depth: Depth) -> LayerName? {
  claim (result is none) == every layer in @all { depth < layer.top }
  claim if result is some(name) { @is_in(name, depth) }

  below = @all.partition_point(layer => layer.top <= depth)
  if below == 0 { none } else { @all[below - 1].name }
}

// Returns the layers that begin within an interval, from the top. A single depth has none.
pub fn Layers.beginning_in(self, sample: Span) -> [Layer] {
  claim every layer: Layer {
    result.has(layer) == (@all.has(layer) and sample.top() < layer.top <= sample.base())
  }

  claim every j in 0..result.size {
    every i in 0..j { result[i].top < result[j].top }
  }

  deeper = @all[@all.partition_point(layer => layer.top <= sample.top())..]
  deeper[..deeper.partition_point(layer => layer.top <= sample.base())]
}

// Whether a layer of this name begins at or above `depth`, with no other top in between.
pub spec fn Layers.is_in(self, name: Str, depth: Int) -> Bool {
  any layer in @all {
    layer.name == name
      and layer.top <= depth
      and every other in @all { not (layer.top < other.top <= depth) }
  }
}
