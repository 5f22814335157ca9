// The palette's own text: the one rule that's added to the stylesheet.
import colors { Color }
import ../color/distance { Lab, is_opaque }
import ../color/words { describe, hue_of, is_neutral }
import ../css/sheet { Sheet }

pub fn palette_block(sheet: Sheet, variables: Map<Color, Text>) -> Text {
  claim declares_just(result, sheet, variables)

  if variables.is_empty() { return "" }
  ending = sheet.line_ending.text
  lines = write_lines(in_palette_order(variables.keys()), variables, ending)
  head = sheet.template.head
  blank_line = if head.ends_with(";") or head.ends_with("*/") { "{ending}{ending}" } else { "" }
  "{blank_line}{sheet.root.selector} \{{ending}{lines}}{ending}"
}

fn write_lines(order: [Color], variables: Map<Color, Text>, ending: Str) -> Text {
  claim result.bytes == order.flat_map(color => declaration(variables[color], color) + ending.bytes)

  var lines = ""
  for color in order {
    lines.add("  --{variables[color]}: {hex_code(color)}; /* {describe(color)} */{ending}")
  }

  lines
}

// The text is one rule on the root, perhaps after a blank line. It gives each variable its color,
// once, and has nothing else.
pub spec fn declares_just(text: Str, sheet: Sheet, variables: Map<Color, Text>) -> Bool {
  if variables.is_empty() { return text.is_empty() }
  ending = sheet.line_ending.text.bytes
  order = in_palette_order(variables.keys())
  opening = match sheet.root {
    :page => ":root \{"
    :shadow => ":root, :host \{"
    :namespaced => "*|*:root, :host \{"
  }

  lines = order.flat_map(color => declaration(variables[color], color) + ending)
  rule = opening.bytes + ending + lines + "}".bytes + ending
  is_permutation(order, variables.keys())
    and (text.bytes == rule or text.bytes == ending + ending + rule)
}

spec fn declaration(name: Str, color: Color) -> [u8] {
  "  --".bytes
    + name.bytes
    + ": ".bytes
    + hex_code(color).bytes
    + "; /* ".bytes
    + describe(color).bytes
    + " */".bytes
}

// A color's own text is the same, but std makes no claim about that.
fn hex_code(color: Color) -> Text {
  claim colors.parse(result) == color

  var code = "#"
  add_hex(edit code, color.red())
  add_hex(edit code, color.green())
  add_hex(edit code, color.blue())
  if not is_opaque(color) { add_hex(edit code, color.alpha()) }
  code
}

fn add_hex(edit code: Text, channel: u8) {
  code.push(hex_digit(channel / 16))
  code.push(hex_digit(channel % 16))
}

fn hex_digit(value: u8) -> u8 {
  if value < 10 { '0' + value } else { 'a' + (value - 10) }
}

pub proof fn comment_cannot_end_early(color: Color) { claim not describe(color).bytes.has('*') }

// Grays come first, then each hue, and then the see-through colors, all from light to dark.
pub fn in_palette_order(all: [Color]) -> List<Color> {
  claim is_permutation(result, all)

  all.sorted_by(color => {
    hue = if hue_of(color) is some(found) and not is_neutral(color) { Int(found) } else { -1 }
    (not is_opaque(color), hue, (Lab(color).lightness * -100.0).to_int_clamped(), color.rgba)
  })
}
