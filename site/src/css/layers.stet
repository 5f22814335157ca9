// The order of cascade layers, which is the order in which they're first named.

// A layer's number, after those of the layers that it's inside. It's empty outside all layers.
pub data Layer { numbers: List<Int> = [] }

pub type Layers { named: Set<(Layer, Text)> }

pub fn Layers.new() -> Layers { Layers { named: Set() } }

// The name may have dots, as in "theme.dark". Each layer without a name is a new one.
pub fn Layers.enter(edit self, take layer: Layer, name: Str) -> Layer {
  for part in name.split('.') {
    entry = (copy layer, if part.is_empty() { "unnamed {@named.size}" } else { Text(part) })
    layer.numbers.push(@named.position(entry) else @named.size)
    @named.put(entry)
  }

  layer
}

// The higher rank wins. That's the later layer, or the outer one, and `!important` reverses it.
pub fn Layer.rank(self, is_important: Bool) -> List<Int> {
  (@numbers + [Int.max_value()]).map(number => if is_important { -number } else { number })
}
