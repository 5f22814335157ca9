// Works out which colors a value paints. There's no HTML to go by, so the selectors are the guide.
import colors { Color }
import ./rules { Scope, is_variable }
import ./styles { Setting, Style }
import ./values { Term }

// A fixed ink stays as it's written, even if the same color is merged elsewhere.
pub data Ink { color: Color, is_fixed: Bool = false }

// A value paints several inks if it's a gradient. If it isn't `is_known`, its inks are only what
// goes into it, as for `color-mix`.
pub data Paint { inks: List<Ink> = [], is_known: Bool = true, variables: Set<Text> = Set() }

pub fn Paint.is_unset(self) -> Bool { @is_known and @inks.is_empty() }

pub type Cascade {
  winners: Map<Scope, Map<Text, Setting>> = Map(),
  definers: Map<Text, List<Scope>> = Map(),
}

pub fn Cascade.new(styles: [Style]) -> Cascade {
  var cascade = Cascade {}
  for style in styles {
    for scope in style.scopes {
      for setting in style.settings { cascade.add(scope, setting) }
    }
  }

  cascade
}

fn Cascade.add(edit self, scope: Scope, setting: Setting) {
  if is_variable(setting.property) and not is_number(setting.terms) {
    @definers.get_or_insert(setting.property, []).push(scope)
  }

  edit winner = @winners.get_or_insert(scope, Map()).get_or_insert(setting.property, setting)
  if setting.is_important or not winner.is_important { winner = setting }
}

// Utility frameworks set an opacity variable in hundreds of rules, and those aren't themes.
fn is_number(terms: [Term]) -> Bool {
  not terms.is_empty() and terms.all(term => term is :keyword(word) and word[0].is_digit())
}

pub fn Cascade.scopes_defining(self, variable: Str) -> List<Scope> {
  @definers.get(variable) else []
}

pub fn Cascade.value(self, scope: Scope, property: Str) -> List<Term>? {
  settings = try @winners.get(scope)
  settings.get(property)?.terms
}

// The first of the scopes that defines a variable gives its value.
fn Cascade.definition(self, variable: Str, scopes: [Scope]) -> List<Term>? {
  for scope in scopes {
    if @value(scope, variable) is some(terms) { return terms }
  }

  none
}

const unset_words = ["inherit", "unset", "currentcolor", "transparent", "none", "0"]

// `path` is where to look for variables. Each is followed just once, so a cycle does no harm.
pub fn Cascade.paint(self, terms: [Term], path: [Scope], is_dark: Bool) -> Paint {
  var paint = Paint {}, waiting: List<Term> = terms.reversed(), has_more = false
  while waiting.pop() is some(term) {
    match term {
      :color(found) =>
        paint.inks.push(Ink { color: found.color, is_fixed: found.kept_for is not none })
      :light_dark(light, dark) => waiting.extend(if is_dark { dark } else { light })
      :image => has_more = true
      :keyword(word) => has_more = has_more or not unset_words.has(word)
      :calculated(inputs) => {
        paint.is_known = false
        waiting.extend(inputs)
      }
      :variable(name, fallback) => {
        if paint.variables.has(name) { continue }
        paint.variables.add(name)
        waiting.append(@substitute(name, fallback, path).reversed())
      }
    }
  }

  // A picture or a system color paints something, though there's no telling what.
  if has_more and paint.inks.is_empty() { paint.is_known = false }
  paint
}

fn Cascade.substitute(self, variable: Str, fallback: [Term], path: [Scope]) -> List<Term> {
  if @definition(variable, path) is some(terms) { return terms }
  if not fallback.is_empty() { return fallback }
  @definition(variable, @scopes_defining(variable)) else [:calculated([])]
}

pub const page_selectors = ["body", "html", ":root", ":host"]

// A scope, and then those that it likely inherits from, nearest first. For ".card-title a:hover",
// those are ".card-title a", ".card-title", ".card" and the page.
pub fn lineage(scope: Scope) -> List<Scope> {
  var selectors: List<Str> = [scope.selector]
  for end in reverse 1..scope.selector.size {
    if is_joint(scope.selector, end) { selectors.push(scope.selector[..end]) }
  }

  selectors.extend(page_selectors)

  all_conditions = widening(scope.conditions)
  selectors.flat_map(selector => all_conditions.map(conditions => Scope { selector, conditions }))
}

const joints = ascii_set(" >:.[#-_")

fn is_joint(selector: Str, at: Int) -> Bool {
  if not joints.has(selector[at]) or joints.has(selector[at - 1]) { return false }
  is_sibling = selector[at..].trim_start().get(0) is some('+' | '~')
  not is_sibling
}

// The conditions, and then the same with fewer and fewer of the inner ones.
fn widening(conditions: Str) -> List<Str> {
  var found: List<Str> = [conditions]
  for at in reverse 0..conditions.size {
    if conditions[at] == '@' { found.push(conditions[..at].trim()) }
  }

  found
}
