// Finds the colors in a declaration's value, and what else affects the color that it paints.
import colors { Color }
import ./left_as_written/reasons { Reason, Surroundings }
import ./left_as_written/rounding { fits_hex }
import ./notation { color_spelled, makes_color }
import ./rules { is_variable }
import ./tokens { Token, call_end, function_name, split_at_commas }

// A color as it stands in the source, from byte `start` up to `end`.
pub type Written {
  pub readonly color: Color,
  pub readonly text: Text,
  pub readonly start: Int,
  pub readonly end: Int,
  pub readonly line: Int,
  pub readonly left_for: Reason?,
  // Another color is made from it, with `from`.
  pub readonly is_origin: Bool,
}
  claim color_spelled(@text) == @color
  // One that has no opacity is read as `transparent`.
  claim @color.alpha() > 0
  claim if @is_origin and @left_for is none { fits_hex(@text, @color) }

pub type Term =
  | color(Written)
  | variable(name: Text, fallback: List<Term>)
  | light_dark(light: List<Term>, dark: List<Term>)
  | calculated(List<Term>)
  // Its terms are all parts, one for each stretch between its commas.
  | gradient(List<Term>)
  | part(List<Term>)
  | image
  | keyword(Text)

// These words paint no color of their own.
pub const unset_words = ["inherit", "unset", "currentcolor", "transparent", "none", "0"]

pub spec fn stands_in(found: Written, source: Str) -> Bool {
  0 <= found.start <= found.end <= source.size
    and source.bytes[found.start..found.end] == found.text.bytes
}

// Every color in a term, however deep, points to its own text in the source.
pub spec fn is_faithful(term: Term, source: Str) -> Bool {
  match term {
    :color(found) => stands_in(found, source)
    :variable(_, inner)
      | :calculated(inner)
      | :gradient(inner)
      | :part(inner) => every it in inner { is_faithful(it, source) }
    :light_dark(light, dark) => (every it in light { is_faithful(it, source) })
      and (every it in dark { is_faithful(it, source) })
    :image | :keyword(_) => true
  }
}

// `has_names` says whether a word such as "tan" is a color here, and not a font or an animation.
pub data Context { source: Str, has_names: Bool, surroundings: read Surroundings }

const image_functions = ["url", "element", "-moz-element", "paint"]

// Gradients take colors too. In another function, such as `attr(red)`, a word names something else.
const color_holders = ["from", "to", "color-stop", "drop-shadow", "image", "cross-fade", "if"]

pub fn read_value(value: [Token], context: Context) -> List<Term> {
  claim every term in result { is_faithful(term, context.source) }

  read_terms(value, context) catch TooDeep(_) { [:calculated([])] }
}

fn read_terms(tokens: [Token], context: Context) -> List<Term> fails TooDeep {
  max_depth 50
  claim if succeeds {
    every term in result { is_faithful(term, context.source) }
  }

  var terms = List<Term>(), at = 0
  while at < tokens.size {
    if tokens[at].kind is :function {
      end = call_end(tokens, at) else break
      terms.append(read_call(tokens[at..end], context))
      at = end
    } else {
      if read_token(tokens[at], context) is some(term) { terms.push(term) }
      at += 1
    }
  }

  terms
}

fn read_token(token: Token, context: Context) -> Term? {
  if token.kind is :url { return :image }
  if token.kind is not :word | :number { return none }

  word = token.text.lower_ascii()
  may_be_color = word.starts_with("#") or context.has_names
  if may_be_color and read_color(token, token, context) is some(term) { return term }

  :keyword(word)
}

fn read_call(call: [Token], context: Context) -> List<Term> fails TooDeep {
  claim if succeeds {
    every term in result { is_faithful(term, context.source) }
  }

  name = function_name(call[0])
  inside = call[1..call.size - 1]
  if image_functions.has(name) { return [:image] }
  if name == "style" { return [] }
  if read_color(call[0], call[call.size - 1], context) is some(term) { return [term] }

  if name == "var" and inside.first() is some(first) and is_variable(first.text) {
    return [:variable(first.text, read_terms(inside[1..], context))]
  }

  if name == "light-dark" and split_at_commas(inside) is [light, dark] {
    return [:light_dark(read_terms(light, context), read_terms(dark, context))]
  }

  if makes_color(name) { return [:calculated(read_terms(inside, context))] }

  if name.ends_with("gradient") {
    var parts = List<Term>()
    for part in split_at_commas(inside) { parts.push(:part(read_terms(part, context))) }

    // One that has nothing but words has no stops to compare.
    if flattened(parts).all(it => it is :keyword(_)) { return read_terms(inside, context) }
    return [:gradient(parts)]
  }

  holds_colors = color_holders.has(name)
  read_terms(inside, Context { ..context, has_names: context.has_names and holds_colors })
}

// The color is read from the very text that will be cut out.
fn read_color(first: Token, last: Token, context: Context) -> Term? {
  (start, end) = (first.start, last.end())
  text = context.source[start..end]
  color = try color_spelled(text)

  // Minifiers write `#0000` for `transparent`.
  if color.alpha() == 0 { return :keyword("transparent") }

  left_for = context.surroundings.reason(first, text, color)
  is_origin = context.surroundings.is_origin(first)
  :color(Written { color, text, start, end, line: first.line, left_for, is_origin })
}

// The terms with each gradient opened up, so that its stops stand in its place.
pub fn flattened(terms: [Term]) -> List<Term> {
  terms.flat_map(it => if it is :gradient(inner) | :part(inner) { flattened(inner) } else { [it] })
}

// In the order of the source.
pub fn colors_in(terms: [Term]) -> List<Written> {
  claim every source: Text {
    if every term in terms { is_faithful(term, source) } {
      every found in result { stands_in(found, source) }
    }
  }

  terms.flat_map(colors_of)
}

fn colors_of(term: Term) -> List<Written> {
  claim every source: Text {
    if is_faithful(term, source) {
      every found in result { stands_in(found, source) }
    }
  }

  match term {
    :color(found) => [found]
    :variable(_, inner) | :calculated(inner) | :gradient(inner) | :part(inner) => colors_in(inner)
    :light_dark(light, dark) => colors_in(light) + colors_in(dark)
    :image | :keyword(_) => []
  }
}
