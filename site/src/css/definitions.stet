// Follows variables to every value that they're given, whichever of those would win.
import ./rules { Rule, is_variable }
import ./tokens { Token }

pub type Definitions { pub readonly values: Map<Text, List<[Token]>> }

// These are just the variables' own declarations.
pub fn Definitions.new(rules: [Rule]) -> Definitions {
  var values = Map<Text, List<[Token]>>()
  for rule in rules {
    for it in rule.declarations {
      if is_variable(it.property) { values.get_or_insert(it.property, []).push(it.value) }
    }
  }

  Definitions { values }
}

// Adds the initial values from @property rules. A browser allows no variable in one, so they're
// only needed when looking for colors.
pub fn Definitions.with_initial_values(take self, rules: [Rule]) -> Definitions {
  for rule in rules {
    name = rule.registers else continue
    for it in rule.declarations {
      if it.property == "initial-value" { @values.get_or_insert(name, []).push(it.value) }
    }
  }

  self
}

// The tokens that `pick` takes from some values. If it takes a variable, it's given that one's
// definitions too. Each variable is followed just once, so a cycle ends.
pub fn Definitions.follow(
  self,
  take waiting: List<[Token]>,
  pick: fn([Token]) -> List<Token>,
) -> List<Token> {
  var picked = List<Token>(), followed = Set<Text>()
  while waiting.pop() is some(value) {
    for token in pick(value) {
      picked.push(token)
      if is_variable(token.text) and followed.add(token.text) {
        waiting.extend(@values.get(token.text) else [])
      }
    }
  }

  picked
}

// The variables in some values, and all the others that those come from.
pub fn Definitions.variables_behind(self, take values: List<[Token]>) -> Set<Text> {
  variables = @follow(values, value => value.filter(token => is_variable(token.text)))
  Set.of(variables.map(token => Text(token.text)))
}
