// Finds where the palette goes.
import ./rules { statement_end }
import ./selectors/selectors { is_known_everywhere }
import ./tokens { Token, byte_order_mark, joined }

// Browsers ignore an @charset or an @import that follows a rule, unless they skip that rule. So the
// palette goes after each one that may count. An opening comment stays first too, since a theme's
// name or license is often read from it.
pub fn head_size(source: Str, tokens: [Token]) -> Int {
  if last_statement_end(tokens) is some(end) { return end }
  text = source.trim_prefix(byte_order_mark)
  after_comment = text.trim_start().strip_prefix("/*")?.cut_text("*/").1
  source.size - (after_comment else text).size
}

fn last_statement_end(tokens: [Token]) -> Int? {
  var at = 0, depth = 0, is_in_rule = false
  var found: Int? = none
  loop {
    end = statement_end(tokens, at)
    ending = tokens.get(end) else return found

    // These marks once hid a stylesheet from browsers that had no CSS, and are passed over.
    text = joined(tokens[at..end]).replace("<!--", "").replace("-->", "").lower_ascii()
    match ending.text {
      `{` if not is_in_rule and is_never_skipped(text.trim()) => return found
      `{` => (depth, is_in_rule) = (depth + 1, true)
      "}" if depth > 0 => (depth, is_in_rule) = (depth - 1, depth > 1)
      ";" if not is_in_rule and text.trim().starts_with("@") => found = ending.end()
      // Anything else becomes part of the next rule's selector.
      else => is_in_rule = true
    }

    at = end + 1
  }
}

const usual_at_rules = ["@media", "@layer", "@supports", "@font-face", "@keyframes"]

fn is_never_skipped(heading: Str) -> Bool {
  if heading.starts_with("@") { return usual_at_rules.any(it => heading.starts_with(it)) }
  heading.split(',').all(selector => is_known_everywhere(selector))
}
