// A stylesheet's rules with their values read, which takes knowing how its variables are used.
import ./definitions { Definitions }
import ./layers { Layer }
import ./left_as_written/listing { LeftAsWritten, list_left_as_written }
import ./left_as_written/reasons { Hazards, Surroundings }
import ./rules { Declaration, Rule, Scope, is_variable, read_rules }
import ./selectors/lists { spell_out }
import ./tokens { Token, tokenize }
import ./values { Context, Term, colors_in, flattened, is_faithful, read_value }

pub data Setting {
  property: Text,
  terms: List<Term>,
  is_important: Bool,
  may_be_dropped: Bool,
  left_as_written: List<LeftAsWritten>,
}

// `selector` is as it was written, and `scopes` have its lists written out.
pub data Style {
  selector: Text,
  scopes: List<Scope>,
  layer: Layer,
  registers: Text?,
  settings: List<Setting>,
}

const color_properties = [
  "color", "background", "border", "outline", "shadow", "stroke", "filter", "mask", "image",
  "text-decoration", "text-emphasis", "column-rule", "caret",
]

fn takes_color(property: Str) -> Bool {
  if property == "color-scheme" { return false }
  property is "fill" | "initial-value" or color_properties.any(part => property.contains(part))
}

pub fn read_styles(source: Str) -> List<Style> {
  claim every style in result {
    every setting in style.settings {
      every term in setting.terms { is_faithful(term, source) }
    }
  }

  tokens = tokenize(source)
  rules = read_rules(tokens)
  declared = Definitions(rules)
  uses = VariableUses {
    as_color: declared.variables_behind(values_with_variables(rules, takes_color)),
    otherwise: declared.variables_behind(values_with_variables(rules, it => not takes_color(it))),
  }

  hazards = Hazards(source, tokens, rules, declared)
  rules.map(rule => Style {
    selector: rule.scopes.map(scope => scope.selector).join(", "),
    scopes: rule.scopes.flat_map(spell_out),
    layer: rule.layer,
    registers: rule.registers,
    settings: rule.declarations.map(declaration => {
      surroundings = Surroundings(declaration, rule, hazards)
      has_names = uses.has_names(declaration)
      read_setting(declaration, Context { source, has_names, surroundings })
    }),
  })
}

fn read_setting(declaration: Declaration, context: Context) -> Setting {
  terms = read_value(declaration.value, context)
  Setting {
    property: declaration.property,
    is_important: declaration.is_important,
    may_be_dropped: not context.surroundings.is_recognized
      or (not is_variable(declaration.property) and needs_new_browser(terms)),
    left_as_written: list_left_as_written(declaration.value, terms, context.source),
    terms,
  }
}

fn needs_new_browser(terms: [Term]) -> Bool {
  flattened(terms).any(term => term is :calculated(_))
    or colors_in(terms).any(found => found.left_for is some(:wide_gamut))
}

type VariableUses { as_color: Set<Text>, otherwise: Set<Text> }

// In `--accent: tan`, the word is a color unless the variable ends up naming, say, an animation.
fn VariableUses.has_names(self, declaration: Declaration) -> Bool {
  property = declaration.property
  if not is_variable(property) { return takes_color(property) }
  not @otherwise.has(property) and (@as_color.has(property) or declaration.value.size == 1)
}

// The values of some ordinary properties, where those use a variable.
fn values_with_variables(rules: [Rule], is_wanted: fn(Str) -> Bool) -> List<[Token]> {
  var values = List<[Token]>()
  for rule in rules {
    for it in rule.declarations {
      has_variable = not is_variable(it.property) and it.value.any(token => is_variable(token.text))
      if has_variable and is_wanted(it.property) { values.push(it.value) }
    }
  }

  values
}
