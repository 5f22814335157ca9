// Colors as they're seen, once any that's see-through is laid over what's behind it.
import colors { Color }
import ../../color/distance { painted_on }
import ../values { Written }

// A fixed ink stays as it's written, even if the same color is merged elsewhere.
pub data Ink { color: Color, is_fixed: Bool = false }

pub fn Ink.new(found: Written) -> Ink {
  Ink { color: found.color, is_fixed: found.left_for is not none }
}

// Some inks, from the top down. The last is opaque.
pub data Shade { ink: Ink, under: List<Ink> = [] }

pub fn Shade.color(self) -> Color { stacked(@ink, @under) }

// Its inks, from the top down.
pub fn Shade.inks(self) -> List<Ink> { [@ink] + @under }

pub fn stacked(top: Ink, under: [Ink]) -> Color {
  if under.is_empty() { top.color } else { painted_on(top.color, stacked(under[0], under[1..])) }
}
