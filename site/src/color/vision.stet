// How far apart two colors look to someone who is colorblind.
import colors { Color }
import ./distance { Lab, Light, distance, painted_on, white }

pub table Vision | label: Str    | term: Str {
  deutan         | "Green-blind" | "deuteranopia"
  protan         | "Red-blind"   | "protanopia"
  tritan         | "Blue-blind"  | "tritanopia"
  mono           | "No color"    | "achromatopsia"
}

// The weights are Machado, Oliveira and Fernandes's (2009), at full severity.
fn Vision.sees(self, color: Color) -> Lab {
  light = Light(painted_on(color, white))
  weights = match self {
    :deutan => [
      (0.367322, 0.860646, -0.227968), (0.280085, 0.672501, 0.047413),
      (-0.011820, 0.042940, 0.968881),
    ]
    :protan => [
      (0.152286, 1.052583, -0.204868), (0.114503, 0.786281, 0.099216),
      (-0.003882, -0.048116, 1.051998),
    ]
    :tritan => [
      (1.255528, -0.076749, -0.178779), (-0.078411, 0.930809, 0.147602),
      (0.004733, 0.691367, 0.303900),
    ]
    :mono => [(0.2126, 0.7152, 0.0722); 3]
  }

  seen = weights.map(((red, green, blue)) => light.weighted(red, green, blue).clamp(0.0, 1.0))
  Light { red: seen[0], green: seen[1], blue: seen[2] }.lab()
}

// This is a ΔE too.
pub fn Vision.gap(self, a: Color, b: Color) -> F64 { @sees(a).distance(@sees(b)) }

// Two colors that are plainly different to most people, but close for this reader.
pub data LookAlike { first: Color, second: Color, gap: F64, seen_gap: F64 }

const close = 5.0
const plainly_different = 12.0

// The closest come first.
pub fn Vision.look_alikes(self, palette: [Color]) -> List<LookAlike> {
  seen = palette.map(color => @sees(color))
  var found = List<LookAlike>()
  for i, first in palette {
    for j in i + 1..palette.size {
      seen_gap = seen[i].distance(seen[j])
      if seen_gap >= close { continue }
      second = palette[j]
      gap = distance(painted_on(first, white), painted_on(second, white))
      if gap >= plainly_different { found.push(LookAlike { first, second, gap, seen_gap }) }
    }
  }

  found.sort_with((a, b) => a.seen_gap < b.seen_gap)
  found
}
