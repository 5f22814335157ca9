// Why a text can't be opened as a stylesheet.
import ./sheet { has_colors }
import ./tokens { byte_order_mark }

pub table Flaw | explanation: Str {
  html         | "That looks like HTML. Give only the CSS, without the <style> tags or anything outside them."
  no_colors    | `There are no colors to convert in that. It needs whole rules, such as a { color: #c00 }.`
}

pub fn flaw_in(source: Str) -> Flaw? {
  if begins_with_tag(source) { return :html }
  if has_colors(source) { none } else { :no_colors }
}

// A doctype counts too. "<!--" doesn't, since a whole stylesheet may be inside those marks.
fn begins_with_tag(source: Str) -> Bool {
  var rest = source.trim_prefix(byte_order_mark).trim_start()
  while after_comment(rest) is some(after) { rest = after.trim_start() }
  rest.bytes is ['<', 'a'..='z' | 'A'..='Z' | '/' | '?', ..] | ['<', '!', 'd' | 'D', ..]
}

fn after_comment(text: Str) -> Str? {
  if text.strip_prefix("<!--") is some(comment) { return comment.cut_text("-->").1 }
  text.strip_prefix("/*")?.cut_text("*/").1
}
