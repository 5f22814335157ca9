// What a selector's text says about the elements that it styles.
import ../tokens { Token, call_end, split_at_commas, tokenize }
import ./page { page_selectors }

// A selector, and then those that it likely inherits from, nearest first. For
// ".card-title a:hover", those are ".card-title a", ".card-title", ".card" and the page.
pub fn lineage(selector: Str) -> List<Text> {
  var selectors: List<Text> = [selector]
  for end in reverse 1..selector.size {
    if is_joint(selector, end) { selectors.push(selector[..end]) }
  }

  selectors + page_selectors
}

const joints = ascii_set(" >:.[#-_")

fn is_joint(selector: Str, at: Int) -> Bool {
  if not joints.has(selector[at]) or joints.has(selector[at - 1]) { return false }
  is_sibling = selector[at..].trim_start().get(0) is some('+' | '~')
  not is_sibling
}

const usual_pseudos = [
  "root", "host", "link", "visited", "hover", "focus", "active", "checked", "disabled",
  "first-child", "last-child", "before", "after",
]

// This errs toward false, which only costs a few more pairs.
pub fn is_known_everywhere(selector: Str) -> Bool {
  var previous: Str = ""
  for token in tokenize(selector) {
    is_known = match previous {
      ":" => token.is_sign(":") or usual_pseudos.has(token.text)
      "." => token.kind is :word
      else =>
        token.kind is :word | :string or (token.kind is :sign and ".:>+~*&[=]".contains(token.text))
    }

    if not is_known or token.text.bytes is ['#', '0'..='9', ..] { return false }
    previous = token.text
  }

  previous is not "" | "." | ":" | ">" | "+" | "~"
}

const per_class = 1000
const per_id = 1000 * per_class

// Each "& + &" doubles a weight, and a browser too stops counting, well short of this.
const max_weight = 1000 * per_id

// Of two selectors that style one element, the more specific wins. It may be as low as `least`,
// since a browser gives no weight to a selector in `:is()` that it doesn't know.
pub data Specificity { most: Int = 0, least: Int = 0 }

// `parent` is what "&" weighs. A nested selector that has none is taken to begin with one.
pub fn Specificity.new(selector: Str, parent: Specificity) -> Specificity {
  tokens = tokenize(selector)
  Specificity {
    most: weigh_nested(tokens, true, parent.most),
    least: weigh_nested(tokens, not has_list(selector), parent.least),
  }
}

pub fn has_list(selector: Str) -> Bool {
  text = selector.lower_ascii()
  text.contains(":is(") or text.contains(":where(")
}

fn weigh_nested(tokens: [Token], knows_all: Bool, parent: Int) -> Int {
  own = weigh(tokens, knows_all, parent) catch TooDeep(_) { 0 }
  min(if tokens.any(token => token.is_sign("&")) { own } else { parent + own }, max_weight)
}

const standard_pseudo_classes = Set.of([
  "root", "host", "host(", "scope", "is(", "where(", "not(", "has(", "lang(", "dir(", "link",
  "visited", "any-link", "target", "hover", "active", "focus", "focus-visible", "focus-within",
  "checked", "indeterminate", "enabled", "disabled", "valid", "invalid", "required", "optional",
  "read-only", "read-write", "placeholder-shown", "empty", "first-child", "last-child",
  "only-child", "first-of-type", "last-of-type", "only-of-type", "nth-child(", "nth-last-child(",
  "nth-of-type(", "nth-last-of-type(",
])

fn is_standard(selector: [Token]) -> Bool {
  for at in 1..selector.size {
    is_pseudo = selector[at - 1].is_sign(":")
    if is_pseudo and not standard_pseudo_classes.has(selector[at].text.lower_ascii()) {
      return false
    }
  }

  true
}

fn weigh(tokens: [Token], knows_all: Bool, parent: Int) -> Int fails TooDeep {
  max_depth 50

  var total = 0, at = 0
  while at < tokens.size {
    token = tokens[at]
    end = if token.nesting() > 0 { call_end(tokens, at) else break } else { at + 1 }
    follows_mark = at > 0 and tokens[at - 1].text is "." | ":"
    total += match token.text.lower_ascii() {
      "where(" => 0
      "is(" | "not(" | "has(" => split_at_commas(tokens[at + 1..end - 1])
          .filter(it => knows_all or is_standard(it))
          .map(it => weigh(it, knows_all, parent))
          .max()
        else 0
      "host(" | "host-context(" | "slotted(" =>
        per_class + weigh(tokens[at + 1..end - 1], knows_all, parent)
      "[" => per_class
      "&" => parent
      _ if token.kind is :sign => 0
      _ if token.text.starts_with("#") => per_id
      else => if follows_mark { per_class } else { 1 }
    }

    at = end
  }

  total
}
