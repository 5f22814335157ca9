// A stylesheet's rules with their values read, which takes knowing how its variables are used.
import ./rules { Declaration, Rule, Scope, is_variable }
import ./values { Context, Reason, Term, is_faithful, read_value }

pub data Setting { property: Text, terms: List<Term>, is_important: Bool }

pub data Style { scopes: List<Scope>, settings: List<Setting> }

const color_properties = [
  "color", "background", "border", "outline", "shadow", "stroke", "filter", "mask", "image",
  "text-decoration", "text-emphasis", "column-rule", "caret",
]

fn takes_color(property: Str) -> Bool {
  property == "fill" or color_properties.any(part => property.contains(part))
}

pub fn read_styles(rules: [Rule], source: Str) -> List<Style> {
  claim every style in result {
    every setting in style.settings {
      every term in setting.terms { is_faithful(term, source) }
    }
  }

  declarations = rules.flat_map(rule => rule.declarations)
  uses = VariableUses {
    as_color: variables_feeding(declarations, takes_color),
    otherwise: variables_feeding(declarations, property => not takes_color(property)),
  }

  rules.map(rule => {
    kept_for = if rule.scopes.is_empty() { some(Reason.descriptor) } else { none }
    settings = rule.declarations.map(declaration => Setting {
      property: declaration.property,
      terms: read_value(declaration.value, Context {
        source,
        has_names: uses.has_names(declaration),
        kept_for,
      }),
      is_important: declaration.is_important,
    })

    Style { scopes: rule.scopes, settings }
  })
}

type VariableUses { as_color: Set<Text>, otherwise: Set<Text> }

// In `--accent: tan`, the word is a color unless the variable ends up naming, say, an animation.
fn VariableUses.has_names(self, declaration: Declaration) -> Bool {
  property = declaration.property
  if not is_variable(property) { return takes_color(property) }
  not @otherwise.has(property) and (@as_color.has(property) or declaration.value.size == 1)
}

// The variables that some ordinary properties use, directly or through other variables.
fn variables_feeding(declarations: [Declaration], is_wanted: fn(Str) -> Bool) -> Set<Text> {
  var waiting = List<Text>(), sources = Map<Text, List<Text>>()
  for declaration in declarations {
    for token in declaration.value {
      if not is_variable(token.text) { continue }
      if is_variable(declaration.property) {
        sources.get_or_insert(declaration.property, []).push(token.text)
      } else if is_wanted(declaration.property) {
        waiting.push(token.text)
      }
    }
  }

  var found = Set<Text>()
  while waiting.pop() is some(name) {
    waiting.append(sources.swap_remove(name) else [])
    found.add(name)
  }

  found
}
