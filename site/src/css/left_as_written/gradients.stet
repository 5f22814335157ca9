// Finds the stops that decide the space in which a gradient blends. Unless it names a space, that's
// sRGB if all its stops are in the old notations, such as hex, and Oklab if any isn't.
import ../definitions { Definitions }
import ../notation { color_spelled, is_at_edge, makes_color, wide_functions }
import ../rules { Rule }
import ../tokens { Token, call_end, function_name, joined }

// Where each of those stops starts in the source.
pub fn deciding_stops(rules: [Rule], definitions: Definitions) -> Set<Int> {
  gradients = rules.flat_map(rule => rule.declarations.flat_map(it => gradients_in(it.value)))
  spaces = variables_with_spaces(definitions)
  undecided =
    gradients.filter(it => not names_space(it, spaces) and not parts(it).any(is_never_hex))
  tokens = definitions.follow(undecided, outside_colors)
  Set.of(tokens.filter(token => wide_functions.has(function_name(token))).map(it => Int(it.start)))
}

// A color that only goes into another isn't a stop, so this has just the opening of each color.
fn outside_colors(value: [Token]) -> List<Token> {
  var tokens = List<Token>(), at = 0
  while value.get(at) is some(token) {
    tokens.push(token)
    at = if makes_color(function_name(token)) { call_end(value, at) else break } else { at + 1 }
  }

  tokens
}

// What's between each gradient's parentheses.
fn gradients_in(value: [Token]) -> List<[Token]> {
  var gradients = List<[Token]>(), at = 0
  while at < value.size {
    if function_name(value[at]).ends_with("gradient") {
      end = call_end(value, at) else break
      gradients.push(value[at + 1..end - 1])
      at = end
    } else {
      at += 1
    }
  }

  gradients
}

// Each part is one token or one whole call.
fn parts(value: [Token]) -> List<[Token]> {
  var found = List<[Token]>(), at = 0
  while call_end(value, at) is some(end) {
    found.push(value[at..end])
    at = end
  }

  found
}

// Whether it's sure to say something like "in oklab", itself or by one of these variables.
fn names_space(value: [Token], variables: Set<Text>) -> Bool {
  parts(value).any(part => match part {
    [word] => word.text.equals_no_case_ascii("in")
    [opening, name, _] => function_name(opening) == "var" and variables.has(name.text)
    else => false
  })
}

// The variables that name a space in every one of their definitions.
fn variables_with_spaces(definitions: Definitions) -> Set<Text> {
  var found = Set<Text>()
  loop {
    size = found.size
    for name, values in definitions.values {
      if values.all(value => names_space(value, found)) { found.add(name) }
    }

    if found.size == size { return found }
  }
}

// One such stop keeps the gradient in Oklab, whatever becomes of the others.
fn is_never_hex(stop: [Token]) -> Bool {
  name = function_name(stop[0])
  if not makes_color(name) { return false }
  if name == "color-mix" or stop[1].text.equals_no_case_ascii("from") { return true }
  wide_functions.has(name) and (color_spelled(joined(stop)).map(is_at_edge) else true)
}
