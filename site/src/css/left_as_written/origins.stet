// Finds the colors that others are made from, as in `hsl(from #f4f6f8 h 80% 40%)`. The least change
// to one that's nearly gray can turn its hue right round.
import ../definitions { Definitions }
import ../rules { Rule }
import ../selectors/coverage { Coverage }
import ../selectors/lists { spell_out }
import ../selectors/selectors { lineage }
import ../tokens { Token, call_end }

// Where each token that goes into one of them starts in the source.
pub fn find_origins(rules: [Rule], definitions: Definitions) -> Set<Int> {
  written = rules.flat_map(rule => rule.declarations.flat_map(it => origins_in(it.value)))
  if written.is_empty() { return Set() }

  starts = starts_behind(written, definitions)
  users = rules.filter(rule => rule.declarations.any(it => has_current_color(it.value, starts)))
  if users.is_empty() {
    starts
  } else {
    starts.union(starts_behind(texts_near(users, rules), definitions))
  }
}

fn origins_in(value: [Token]) -> List<[Token]> {
  var origins = List<[Token]>()
  for at, token in value {
    if token.text.equals_no_case_ascii("from") and call_end(value, at + 1) is some(end) {
      origins.push(value[at + 1..end])
    }
  }

  origins
}

// Where the tokens of some values start, and those of the variables that they lead to.
fn starts_behind(take values: List<[Token]>, definitions: Definitions) -> Set<Int> {
  Set.of(definitions.follow(values, value => value).map(token => Int(token.start)))
}

fn has_current_color(value: [Token], starts: Set<Int>) -> Bool {
  value.any(token => token.text.equals_no_case_ascii("currentcolor") and starts.has(token.start))
}

// The values of `color` that `currentColor` may stand for in some rules. Those are the ones that
// their selectors get or likely inherit, and the ones of their states and parts.
fn texts_near(users: [Rule], rules: [Rule]) -> List<[Token]> {
  own = Set.of(users.flat_map(selectors_of))
  setters = rules.filter(rule => rule.declarations.any(it => it.property == "color"))
  coverage = Coverage(own.keys() + setters.flat_map(selectors_of))
  outer = Set.of(own.keys().flat_map(it => around(it, coverage)))
  setters
    .filter(
      rule => selectors_of(rule)
        .any(it => outer.has(it) or around(it, coverage).any(wider => own.has(wider)))
    )
    .flat_map(rule => rule.declarations.filter(it => it.property == "color").map(it => it.value))
}

fn selectors_of(rule: Rule) -> List<Text> {
  rule.scopes.flat_map(spell_out).map(scope => scope.selector)
}

fn around(selector: Str, coverage: Coverage) -> List<Text> {
  lineage(selector).flat_map(it => coverage.with_wider(it))
}
