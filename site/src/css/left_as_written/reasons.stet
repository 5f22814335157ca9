// Decides which colors are left as written, and why.
import colors { Color }
import ../definitions { Definitions }
import ../head { head_size }
import ../notation { is_at_edge, wide_functions }
import ../rules { Declaration, Rule }
import ../tokens { Token, call_end, function_name }
import ./gradients { deciding_stops }
import ./origins { find_origins }
import ./rounding { fits_hex }
import ./validity { is_accepted }

// Why a color can't be replaced by a variable.
pub table Reason     | explanation: Str {
  wide_gamut         | "It may be more vivid than a hex code can hold."
  unrecognized       | "Browsers may skip this declaration, for a mistake or old syntax. A variable in it would undo the one before it."
  descriptor         | "Variables don't work in this kind of block."
  before_import      | "It comes before a statement such as @import, which the palette has to follow."
  queried            | "A style query compares its variable's text, and would no longer match."
  gradient_stop      | "It's a stop of a gradient, which would blend through other shades if it were in hex."
  origin             | "Another color is made from it, and hex can't hold it exactly."
  variable_channel   | "It has a variable for a channel, so it has no one value to name."
  calculated_channel | "It has a calculation for a channel, which this page doesn't work out."
}

// What it takes the whole stylesheet to find. The palette goes after `head` bytes. `stops` has the
// positions of the gradients' stops that can't be in hex, and `origins` those of the colors that
// others are made from.
pub type Hazards { head: Int, queried: Set<Text>, stops: Set<Int>, origins: Set<Int> }

pub fn Hazards.new(
  source: Str,
  tokens: [Token],
  rules: [Rule],
  take declared: Definitions,
) -> Hazards {
  queried = declared.variables_behind(style_queries(tokens))
  definitions = declared.with_initial_values(rules)
  Hazards {
    head: head_size(source, tokens),
    queried,
    stops: deciding_stops(rules, definitions),
    origins: find_origins(rules, definitions),
  }
}

// Each of these compares a variable with some text, as in `@container style(--mood: blue)`.
fn style_queries(tokens: [Token]) -> List<[Token]> {
  var queries = List<[Token]>(), at = 0
  while at < tokens.size {
    if tokens[at].text.equals_no_case_ascii("style(") {
      end = call_end(tokens, at) else break
      queries.push(tokens[at..end])
      at = end
    } else {
      at += 1
    }
  }

  queries
}

// What's known about one declaration, for all of its colors.
pub type Surroundings {
  hazards: read Hazards,
  is_descriptor: Bool,
  pub readonly is_recognized: Bool,
  is_before_import: Bool,
  is_queried: Bool,
}

pub fn Surroundings.new(declaration: Declaration, rule: Rule, hazards: Hazards) -> Surroundings {
  Surroundings {
    hazards,
    is_descriptor: rule.scopes.is_empty(),
    is_recognized: is_accepted(declaration),
    is_before_import: declaration.value.any(token => token.start < hazards.head),
    is_queried: hazards.queried.has(declaration.property),
  }
}

// Whether another color is made from the one that begins with this token.
pub fn Surroundings.is_origin(self, first: Token) -> Bool { @hazards.origins.has(first.start) }

// Why a color that was read is left as written, if it is. The first reason that holds is given.
pub fn Surroundings.reason(self, first: Token, text: Str, color: Color) -> Reason? {
  if wide_functions.has(function_name(first)) and is_at_edge(color) { return :wide_gamut }
  if @is_descriptor { return :descriptor }
  if not @is_recognized { return :unrecognized }
  if @is_before_import { return :before_import }
  if @is_queried { return :queried }
  if @hazards.stops.has(first.start) { return :gradient_stop }
  if @is_origin(first) and not fits_hex(text, color) { return :origin }
  none
}

// The same for a call such as `rgb(` that couldn't be read as a color.
pub fn why_unread(arguments: [Token]) -> Reason? {
  is_relative = arguments[0].text.equals_no_case_ascii("from")
  channels = if is_relative { arguments[try call_end(arguments, 1)..] } else { arguments }
  if channels.any(token => function_name(token) == "var") { return :variable_channel }
  if not is_relative and channels.any(token => token.kind is :function) {
    :calculated_channel
  } else {
    none
  }
}
