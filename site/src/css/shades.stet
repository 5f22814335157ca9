// Colors as they're seen, once any that's see-through is laid over what's behind it.
import colors { Color }
import ../color/distance { is_opaque, painted_on, white }
import ./paint { Ink }

// Some inks, from the top down. The last is opaque.
pub data Shade { ink: Ink, under: List<Ink> = [] }

pub const blank_page = Shade { ink: Ink { color: white, is_fixed: true } }

// This stands for `transparent`.
pub const no_ink = Ink { color: white.with_alpha(0), is_fixed: true }

pub fn Shade.color(self) -> Color { stacked(@ink, @under) }

pub fn stacked(top: Ink, under: [Ink]) -> Color {
  if under.is_empty() { top.color } else { painted_on(top.color, stacked(under[0], under[1..])) }
}

// Gradients on gradients multiply, so this has to stop somewhere.
const most_shades = 100

// How some inks look on a background. Where that can't be measured it has no shades, and then
// neither has an ink that's see-through.
pub fn laid_over(inks: [Ink], behind: [Shade]) -> List<Shade> {
  var shades = List<Shade>()
  for ink in inks {
    if is_opaque(ink.color) {
      shades.push(Shade { ink })
    } else if ink == no_ink {
      shades.extend(behind)
    } else {
      shades.append(behind.map(it => Shade { ink, under: [it.ink] + it.under }))
    }

    shades.truncate(most_shades)
  }

  shades
}
