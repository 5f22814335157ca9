// What counts as a color value.
import colors { Color }

// The color that a piece of CSS spells, if the whole of it is one color and nothing more.
pub fn color_spelled(text: Str) -> Color? {
  claim result is none or text.contains("/*") or result == colors.parse(text)

  colors.parse(if text.contains("/*") { without_comments(text) } else { text })
}

// Each comment becomes a space, which a color may have inside its parentheses and nowhere else.
fn without_comments(text: Str) -> Text {
  var plain = "", rest = text
  while rest.cut_text("/*") is (before, some(comment)) {
    plain.add("{before} ")
    rest = comment.cut_text("*/").1 else ""
  }

  plain + rest
}
