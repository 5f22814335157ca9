// Why a text can't be opened as a stylesheet.
import ./sheet { has_colors }
import ./styles { read_styles }
import ./tokens { byte_order_mark }
import ./values { Term }

pub table Flaw        | explanation: Str {
  html                | "That looks like HTML. Give only the CSS, without the <style> tags or anything outside them."
  all_left_as_written | "That stylesheet's colors all have to stay as written, so there's nothing to convert."
  no_colors           | `There are no colors to convert in that. It needs whole rules, such as a { color: #c00 }.`
}

pub fn flaw_in(source: Str) -> Flaw? {
  if begins_with_tag(source) { return :html }
  if has_colors(source) { return none }
  settings = read_styles(source).flat_map(style => style.settings)
  if settings.any(it => it.terms.any(is_colored)) { :all_left_as_written } else { :no_colors }
}

// The colors that are always left alone. After the first two, they're the system's.
const color_words = [
  "transparent", "currentcolor", "accentcolor", "accentcolortext", "activetext", "buttonborder",
  "buttonface", "buttontext", "canvas", "canvastext", "field", "fieldtext", "graytext", "highlight",
  "highlighttext", "linktext", "mark", "marktext", "selecteditem", "selecteditemtext",
  "visitedtext",
]

fn is_colored(term: Term) -> Bool {
  match term {
    :color(_) | :calculated(_) | :light_dark(_, _) => true
    :variable(_, inner) | :gradient(inner) | :part(inner) => inner.any(is_colored)
    :keyword(word) => color_words.has(word)
    :image => false
  }
}

// A doctype counts too. "<!--" doesn't, since a whole stylesheet may be inside those marks.
fn begins_with_tag(source: Str) -> Bool {
  var rest = source.trim_prefix(byte_order_mark).trim_start()
  while after_comment(rest) is some(after) { rest = after.trim_start() }
  rest.bytes is ['<', 'a'..='z' | 'A'..='Z' | '/' | '?', ..] | ['<', '!', 'd' | 'D', ..]
}

fn after_comment(text: Str) -> Str? {
  if text.strip_prefix("<!--") is some(comment) { return comment.cut_text("-->").1 }
  text.strip_prefix("/*")?.cut_text("*/").1
}
