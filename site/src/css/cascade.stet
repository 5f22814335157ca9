// Works out which colors a value paints. There's no HTML to go by, so the selectors are the guide.
import colors { Color }
import ./rules { Scope, is_variable }
import ./situations { Condition, Situation }
import ./styles { Setting, Style }
import ./values { Term }

// A fixed ink stays as it's written, even if the same color is merged elsewhere.
pub data Ink { color: Color, is_fixed: Bool = false }

// A value paints several inks if it's a gradient. If it isn't `is_known`, its inks are only what
// goes into it, as for `color-mix`.
pub data Paint { inks: List<Ink> = [], is_known: Bool = true }

pub fn Paint.is_unset(self) -> Bool { @is_known and @inks.is_empty() }

// One declaration's bid to set a property. Of those whose conditions hold, the highest rank wins.
type Bid { terms: List<Term>, conditions: List<Condition>, rank: Rank }

type Rank { is_important: Bool, layer: List<Int>, position: Int }
Rank is Ordered

pub type Cascade {
  // By selector, and then by property, with the highest rank last.
  bids: Map<Text, Map<Text, List<Bid>>> = Map(),
  definers: Map<Text, Set<Text>> = Map(),
}

pub const text_properties = ["color"]
pub const background_properties = ["background-color", "background-image"]

// The properties that a declaration sets.
pub fn longhands(property: Str) -> List<Str> {
  if property == "background" { background_properties } else { [property] }
}

pub fn Cascade.new(styles: [Style]) -> Cascade {
  var cascade = Cascade {}, position = 0
  for style in styles {
    for setting in style.settings {
      position += 1
      rank = Rank {
        is_important: setting.is_important,
        layer: style.layer.rank(setting.is_important),
        position,
      }

      for scope in style.scopes { cascade.add(scope, setting, rank) }
    }
  }

  cascade
}

fn Cascade.add(edit self, scope: Scope, setting: Setting, rank: Rank) {
  if is_variable(setting.property) and not is_number(setting.terms) {
    @definers.get_or_insert(setting.property, Set()).add(scope.selector)
  }

  for property in longhands(setting.property) {
    is_paint = text_properties.has(property) or background_properties.has(property)
    if not is_paint and not is_variable(property) { continue }
    edit bids = @bids.get_or_insert(scope.selector, Map()).get_or_insert(property, [])
    at = bids.partition_point(bid => bid.rank < rank)
    var conditions = scope.conditions
    if setting.may_be_dropped { conditions.push(:understood(rank.position)) }
    bids.insert(at, Bid { terms: setting.terms, conditions, rank })
  }
}

// Utility frameworks set an opacity variable in hundreds of rules, and those aren't themes.
fn is_number(terms: [Term]) -> Bool {
  not terms.is_empty() and terms.all(term => term is :keyword(word) and word[0].is_digit())
}

pub fn Cascade.selectors_defining(self, variable: Str) -> List<Text> {
  @definers.get(variable)?.keys() else []
}

fn Cascade.bids_for(self, selector: Str, property: Str) -> [Bid] {
  by_property = @bids.get(selector) else return []
  bids = by_property.get(property) else return []
  bids
}

// The values that win for a selector. A shorthand that wins twice is listed once.
pub fn Cascade.winners(
  self,
  selector: Str,
  properties: [Str],
  edit situation: Situation,
) -> List<Term> {
  var terms = List<Term>(), previous = 0
  for property in properties {
    winner = @winner(selector, property, edit situation) else continue
    if winner.rank.position != previous { terms.extend(winner.terms) }
    previous = winner.rank.position
  }

  terms
}

fn Cascade.winner(self, selector: Str, property: Str, edit situation: Situation) -> Bid? {
  for bid in reverse @bids_for(selector, property) {
    if situation.meets(bid.conditions) { return bid }
  }

  none
}

// Every color that some selectors might paint text or a background with, whatever wins.
pub fn Cascade.possible_colors(self, selectors: [Text]) -> List<Color> {
  var found = Set<Color>(), followed = Set<Text>()
  var waiting =
    (text_properties[..] + background_properties).flat_map(it => @all_terms(selectors, it))
  while waiting.pop() is some(term) {
    match term {
      :color(written) => found.add(written.color)
      :light_dark(light, dark) => waiting.extend(light + dark)
      :calculated(inputs) => waiting.extend(inputs)
      :variable(name, fallback) => {
        waiting.extend(fallback)
        if followed.add(name) { waiting.append(@all_terms(@selectors_defining(name), name)) }
      }
      :image | :keyword(_) => {}
    }
  }

  found.into_list()
}

fn Cascade.all_terms(self, selectors: [Text], property: Str) -> List<Term> {
  selectors.flat_map(selector => @bids_for(selector, property).flat_map(bid => bid.terms))
}

const unset_words = ["inherit", "unset", "currentcolor", "transparent", "none", "0"]

// `path` is where to look for variables. Each is followed just once, so a cycle does no harm.
pub fn Cascade.paint(
  self,
  terms: [Term],
  path: [Text],
  edit situation: Situation,
  edit variables: Set<Text>,
) -> Paint {
  var followed = Set<Text>()
  var paint = Paint {}, waiting: List<Term> = terms.reversed(), has_more = false
  while waiting.pop() is some(term) {
    match term {
      :color(found) =>
        paint.inks.push(Ink { color: found.color, is_fixed: found.kept_for is not none })
      :light_dark(light, dark) =>
        waiting.extend(if situation.meets([:dark]) { dark } else { light })
      :image => has_more = true
      :keyword(word) => has_more = has_more or not unset_words.has(word)
      :calculated(inputs) => {
        paint.is_known = false
        waiting.extend(inputs)
      }
      :variable(name, fallback) => {
        if not followed.add(name) { continue }
        variables.add(name)
        waiting.append(@substitute(name, fallback, path, edit situation).reversed())
      }
    }
  }

  // A picture or a system color paints something, though there's no telling what.
  if has_more and paint.inks.is_empty() { paint.is_known = false }
  paint
}

fn Cascade.substitute(
  self,
  variable: Str,
  fallback: [Term],
  path: [Text],
  edit situation: Situation,
) -> List<Term> {
  for selector in path {
    if @winner(selector, variable, edit situation) is some(bid) { return bid.terms }
  }

  if not fallback.is_empty() { return fallback }
  elsewhere = @definers.get(variable) else return [:calculated([])]
  @bids_for(elsewhere.key_at(0), variable)[0].terms
}

pub const page_selectors = ["body", "html", ":root", ":host"]

// A selector, and then those that it likely inherits from, nearest first. For
// ".card-title a:hover", those are ".card-title a", ".card-title", ".card" and the page.
pub fn lineage(selector: Str) -> List<Text> {
  var selectors: List<Text> = [selector]
  for end in reverse 1..selector.size {
    if is_joint(selector, end) { selectors.push(selector[..end]) }
  }

  selectors + page_selectors.map(it => Text(it))
}

const joints = ascii_set(" >:.[#-_")

fn is_joint(selector: Str, at: Int) -> Bool {
  if not joints.has(selector[at]) or joints.has(selector[at - 1]) { return false }
  is_sibling = selector[at..].trim_start().get(0) is some('+' | '~')
  not is_sibling
}
