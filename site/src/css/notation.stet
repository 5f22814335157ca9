// What counts as a color value.
import colors { Color }
import ../color/distance { black, white }

// The color that a piece of CSS spells, if the whole of it is one color and nothing more.
pub fn color_spelled(text: Str) -> Color? {
  claim result is none or text.contains("/*") or result == colors.parse(text)

  plain = if text.contains("/*") { without_comments(text) } else { text }
  if has_wrong_units(plain) { none } else { colors.parse(plain) }
}

// With commas, a browser drops `rgb(5%, 0, 0)` and `hsl(0, 0, 20%)`, though std reads them.
// A variable in their place would bring the declaration to life.
fn has_wrong_units(text: Str) -> Bool {
  [first, second, third, ..] = text.split(',').map(part => part.has('%')) else return false
  if text.lower_ascii().starts_with("hsl") { return not (second and third) }
  first != second or second != third
}

// Each comment becomes a space, which a color may have inside its parentheses and nowhere else.
fn without_comments(text: Str) -> Text {
  var plain = "", rest = text
  while rest.cut_text("/*") is (before, some(comment)) {
    plain.add("{before} ")
    rest = comment.cut_text("*/").1 else ""
  }

  plain + rest
}

const srgb_functions = ["rgb", "rgba", "hsl", "hsla", "hwb"]
pub const wide_functions = ["lab", "lch", "oklab", "oklch", "color"]
const mixing_functions = ["color-mix", "contrast-color"]

pub fn has_channels(function: Str) -> Bool {
  srgb_functions.has(function) or wide_functions.has(function)
}

pub fn makes_color(function: Str) -> Bool {
  has_channels(function) or mixing_functions.has(function)
}

// A color from outside sRGB is clamped to its edge as it's parsed.
pub fn is_at_edge(color: Color) -> Bool {
  if [white, black].has(color.with_alpha(255)) { return false }
  [color.red(), color.green(), color.blue()].any(channel => channel is 0 | 255)
}
