// Works out which of the declarations for a selector wins, as a browser would.
import ../rules { Scope, is_variable }
import ../selectors/page { page_selectors }
import ../styles { Setting, Style }
import ../values { Term }
import ./edges { edge_terms }
import ./situations { Condition, Situation }

// One declaration's bid to set a property. Of those whose conditions hold, the highest rank wins.
type Bid {
  terms: List<Term>,
  conditions: List<Condition>,
  rank: Rank,
  rule: Int,
  is_for_page: Bool,
}

type Rank { is_important: Bool, layer: List<Int>, specificity: Int = 0, position: Int }
Rank is Ordered

pub type Cascade {
  // By selector, and then by property, with the highest rank last.
  bids: Map<Text, Map<Text, List<Bid>>> = Map(),
  definers: Map<Text, Set<Text>> = Map(),
  variable_setters: Set<Text> = Set(),
  // The variables that have an @property rule, with any initial values.
  pub readonly registered: Map<Text, List<Term>> = Map(),
}

pub const text_properties = ["color", "-webkit-text-fill-color"]
pub const background_properties = ["background-color", "background-image"]

pub fn is_paint(longhand: Str) -> Bool {
  text_properties.has(longhand) or background_properties.has(longhand)
}

// The properties that a declaration sets.
pub fn longhands(property: Str) -> List<Str> {
  if property == "background" { background_properties } else { [property] }
}

pub fn Cascade.new(styles: [Style]) -> Cascade {
  var cascade = Cascade {}, position = 0
  for rule, style in styles {
    if style.registers is some(variable) {
      initial = style.settings.filter(it => it.property == "initial-value").flat_map(it => it.terms)
      cascade.registered.get_or_insert(variable, []).append(initial)
    }

    for setting in style.settings {
      position += 1
      rank = Rank {
        is_important: setting.is_important,
        layer: style.layer.rank(setting.is_important),
        position,
      }

      for scope in style.scopes { cascade.add(scope, setting, copy rank, rule) }
    }
  }

  cascade
}

fn Cascade.add(edit self, scope: Scope, setting: Setting, take rank: Rank, rule: Int) {
  if is_variable(setting.property) {
    @variable_setters.add(scope.selector)
    if not is_number(setting.terms) {
      @definers.get_or_insert(setting.property, Set()).add(scope.selector)
    }
  }

  rank.specificity = scope.specificity.most
  var conditions = scope.conditions
  if setting.may_be_dropped { conditions.push(:understood(rank.position)) }
  is_for_page = page_selectors.any(it => scope.selector.equals_no_case_ascii(it))
  for (property, terms) in take longhand_terms(setting) {
    edit bids = @bids.get_or_insert(scope.selector, Map()).get_or_insert(property, [])
    at = bids.partition_point(bid => bid.rank < rank)
    bids.insert(at, Bid { terms, conditions: copy conditions, rank: copy rank, rule, is_for_page })
  }
}

// The longhands that a declaration bids for, each with its terms.
fn longhand_terms(setting: Setting) -> List<(Str, List<Term>)> {
  own = longhands(setting.property).filter(it => is_paint(it) or is_variable(it))
  if own.is_empty() {
    edge_terms(setting.property, setting.terms)
  } else {
    own.map(it => (it, setting.terms))
  }
}

// Utility frameworks set an opacity variable in hundreds of rules, and those aren't themes.
fn is_number(terms: [Term]) -> Bool {
  not terms.is_empty() and terms.all(term => term is :keyword(word) and word[0] is '0'..='9' | '.')
}

pub fn Cascade.selectors_defining(self, variable: Str) -> List<Text> {
  @definers.get(variable)?.keys() else []
}

pub fn Cascade.has_rules(self, selector: Str) -> Bool { @bids.has(selector) }

pub fn Cascade.sets_any(self, selectors: [Text], properties: [Str]) -> Bool {
  selectors.any(it => @bids.get(it) is some(own) and properties.any(property => own.has(property)))
}

pub fn Cascade.sets_variables(self, selector: Str) -> Bool { @variable_setters.has(selector) }

// A guess at a variable that no nearby selector defines: its first definition, if there is one.
pub fn Cascade.stand_in(self, variable: Str) -> List<Term> {
  definers = @definers.get(variable) else return [:calculated([])]
  @bids_for(definers.key_at(0), variable)[0].terms
}

fn Cascade.bids_for(self, selector: Str, property: Str) -> [Bid] {
  by_property = @bids.get(selector) else return []
  bids = by_property.get(property) else return []
  bids
}

// `are_from_page` says that the page's own rules set them all.
pub data Winners { terms: List<Term>, are_from_page: Bool }

// The values that win on an element that all these selectors style. A shorthand that wins twice is
// listed once.
pub fn Cascade.winners(
  self,
  selectors: [Text],
  properties: [Str],
  edit situation: Situation,
) -> Winners {
  var terms = List<Term>(), previous = 0, are_from_page = true
  for property in properties {
    winner = @winner(selectors, property, edit situation) else continue
    if winner.rank.position != previous { terms.extend(winner.terms) }
    previous = winner.rank.position
    are_from_page = are_from_page and winner.is_for_page
  }

  Winners { terms, are_from_page }
}

// The value that a variable or a longhand is given on an element that all these selectors style.
pub fn Cascade.value(self, selectors: [Text], name: Str, edit situation: Situation) -> List<Term>? {
  @winner(selectors, name, edit situation)?.terms
}

// Whether one of these selectors sets a property in a way that only some browsers may understand.
pub fn Cascade.may_drop(self, selectors: [Text], property: Str) -> Bool {
  selectors.any(it => @bids_for(it, property).any(bid => bid.conditions is [:understood(_)]))
}

fn Cascade.winner(self, selectors: [Text], property: Str, edit situation: Situation) -> read Bid? {
  var bids = List<read Bid>()
  for selector in selectors {
    for bid in @bids_for(selector, property) { bids.push(bid) }
  }

  if selectors.size > 1 and bids.size > 1 { bids.sort_with((a, b) => a.rank < b.rank) }
  for bid in reverse bids {
    if situation.meets(bid.conditions) { return bid }
  }

  none
}

// Every term that might go into these properties, whatever wins, with the variables followed.
pub fn Cascade.possible_terms(self, selectors: [Text], properties: [Str]) -> List<Term> {
  @reached_from(properties.flat_map(it => @all_terms(selectors, it)))
}

pub fn Cascade.reached_from(self, take waiting: List<Term>) -> List<Term> {
  var found = List<Term>(), followed = Set<Text>()
  while waiting.pop() is some(term) {
    match term {
      :light_dark(light, dark) => waiting.extend(light + dark)
      :calculated(inner) | :gradient(inner) | :part(inner) => waiting.extend(inner)
      :variable(name, fallback) => {
        waiting.extend(fallback)
        if followed.add(name) { waiting.append(@definitions(name)) }
      }
      :color(_) | :image | :keyword(_) => {}
    }

    found.push(term)
  }

  found
}

fn Cascade.definitions(self, variable: Str) -> List<Term> {
  @all_terms(@selectors_defining(variable), variable) + (@registered.get(variable) else [])
}

fn Cascade.all_terms(self, selectors: [Text], property: Str) -> List<Term> {
  selectors.flat_map(selector => @bids_for(selector, property).flat_map(bid => bid.terms))
}

// Whether the themes that reach these terms could paint anything together that none does alone.
// They can't if each of their rules sets the same variables outright, since one then hides the
// rest.
pub fn Cascade.can_mix_themes(self, terms: [Term], is_theme: fn(Str) -> Bool) -> Bool {
  variables = variables_in(terms)
  var themes = Set<Text>(), themed = Set<Text>()
  for variable in variables {
    for selector in take @selectors_defining(variable) {
      if not is_theme(selector) { continue }
      themes.add(selector)
      themed.add(variable)
    }
  }

  if themes.size < 2 { return false }
  inner = @reached_from(variables.keys().flat_map(it => @definitions(it)))
  if inner.any(inherits) or variables_in(inner).keys().any(it => themed.has(it)) { return true }
  themes.keys().any(theme => {
    rules =
      themed.keys().map(it => @bids_for(theme, it).map(bid => (bid.rule, bid.rank.is_important)))
    rules.any(it => it != rules[0])
  })
}

fn variables_in(terms: [Term]) -> Set<Text> {
  Set.of(terms.filter_map(term => if term is :variable(name, _) { some(copy name) } else { none }))
}

pub fn inherits(term: Term) -> Bool { term is :keyword("inherit" | "unset" | "revert") }
