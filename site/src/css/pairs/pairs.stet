// Finds which text colors stand on which backgrounds. sheet.stet says how this differs from finding
// differences.
import colors { Color }
import ../../color/distance { is_opaque }
import ../painting/cascade {
  Cascade, Winners, background_properties, is_paint, longhands, text_properties,
}
import ../painting/shades { Ink, Shade }
import ../painting/situations { Condition, Situation, try_each_situation }
import ../painting/variables { may_be_theme }
import ../rules { Scope }
import ../selectors/coverage { Coverage }
import ../selectors/page { page_selectors }
import ../selectors/selectors { lineage }
import ../styles { Style }
import ../tokens { tokenize }
import ../values { Term, flattened }
import ./paint { Ancestry, Paint, possible_paint }

// A pair is declared if one element is sure to get both colors. Otherwise one is likely inherited.
pub data Pair {
  text: Ink,
  // If it's see-through, it has the page's background under it.
  background: Shade,
  declared_in: List<Text> = [],
  inherited_in: List<Text> = [],
  // Somewhere it takes a color from a selector that it begins with, and that isn't the page.
  is_nested: Bool = false,
}

// Nearly white text that seems to inherit a white page is almost always on some other background.
pub fn Pair.must_stay_visible(self) -> Bool { @is_nested or not @declared_in.is_empty() }

pub fn Pair.places(self) -> List<Text> { @declared_in + @inherited_in }

// A pair whose contrast the stylesheet doesn't settle, with the colors that go into it. No merge
// moves those.
pub data Unmeasured { place: Text, colors: List<Color> }

pub fn Unmeasured.label(self) -> Text { "{@place}: {@colors.map(color => "{color}").join(", ")}" }

pub data Pairs { measured: List<Pair>, unmeasured: List<Unmeasured> }

pub fn find_pairs(styles: [Style], cascade: Cascade) -> Pairs {
  claim every style in styles {
    if plain_pair(style) is some(inks) {
      any pair in result.measured { (pair.text, pair.background) == inks }
    }
  }

  var finder = PairFinder { cascade }
  for at, style in styles {
    invariant every done in styles[..at] { finder.has_plain_pair(done) }

    finder.visit_rule(style)
  }

  scopes = painted_scopes(styles)
  painted = Set.of(scopes.map(scope => scope.selector)).into_list()
  for scope in scopes {
    if scope.is_too_complex { finder.give_up_on(scope.selector, painted) }
  }

  coverage = Coverage(painted)
  for selector in painted {
    invariant every style in styles { finder.has_plain_pair(style) }

    finder.visit_selector(selector, coverage)
  }

  Pairs { measured: finder.measured.values(), unmeasured: finder.unmeasured.values() }
}

// A pair's text and its background.
type Inks = (Ink, Shade)

// The pair of a rule that writes out one text color and one opaque background.
fn plain_pair(style: Style) -> Inks? {
  [:color(text)] = terms_of(style, text_properties) else return none
  [:color(background)] = terms_of(style, background_properties) else return none
  if style.scopes.is_empty() or not is_opaque(background.color) { return none }
  (Ink(text), Shade { ink: Ink(background) })
}

fn painted_scopes(styles: [Style]) -> List<Scope> {
  styles
    .filter(style => style.settings.any(setting => longhands(setting.property).any(is_paint)))
    .flat_map(style => style.scopes)
}

fn terms_of(style: Style, properties: [Str]) -> List<Term> {
  style.settings
    .filter(it => longhands(it.property).any(set => properties.has(set)))
    .flat_map(it => flattened(it.terms))
}

// The values that a rule sets itself. The cascade supplies any that it doesn't.
type Own { text: List<Term> = [], background: List<Term> = [], conditions: List<Condition> = [] }

// Where a selector's colors may come from, and where its variables may. Each step of the lineage
// is a selector, followed by any others that style the same element.
type Sources { lineage: [List<Text>], ancestry: Ancestry }

// Half of a pair, and the selector that it came from.
type Side { paint: Paint, selector: Text, is_from_page: Bool }

// Why two colors are taken for a pair. It's `remote` if that's by way of the page or mixed themes.
type Basis = declared | nested | remote

type PairFinder {
  cascade: read Cascade,
  measured: Map<Inks, Pair> = Map(),
  unmeasured: Map<Text, Unmeasured> = Map(),
}
  claim every inks, pair in @measured { (pair.text, pair.background) == inks }

spec fn PairFinder.has_plain_pair(self, style: Style) -> Bool {
  inks = plain_pair(style) else return true
  @measured.has(inks)
}

// A rule's own pair counts even if a later rule overrides it.
fn PairFinder.visit_rule(edit self, style: Style) {
  claim every inks, _ in old @measured { @measured.has(inks) }
  claim @has_plain_pair(style)

  if plain_pair(style) is some(inks) {
    for scope in style.scopes { @measure(inks, scope.label(), :declared) }
    return
  }

  var own = Own {
    text: terms_of(style, text_properties),
    background: terms_of(style, background_properties),
  }

  if own.text.is_empty() or own.background.is_empty() { return }
  for scope in style.scopes {
    own.conditions = scope.conditions
    @visit(lone_lineage(scope.selector), own)
  }
}

// A selector is also tried without the wider ones, which a class that it likely has could override.
fn PairFinder.visit_selector(edit self, selector: Str, coverage: Coverage) {
  claim every inks, _ in old @measured { @measured.has(inks) }

  (alone, together) = (lone_lineage(selector), lineage(selector).map(it => coverage.with_wider(it)))
  @visit(together, Own {})
  if alone != together { @visit(alone, Own {}) }
}

// There's no telling which selectors this one meets, so any that shares a word with it may.
fn PairFinder.give_up_on(edit self, selector: Str, painted: [Text]) {
  words = words_in(selector)
  related = painted.filter(it => it == "*" or page_selectors.has(it) or words_in(it).has_any(words))
  terms = @cascade.possible_terms(related, text_properties[..] + background_properties)
  @add_unmeasured(possible_paint(terms).colors(), selector)
}

fn words_in(selector: Str) -> Set<Text> {
  Set.of(tokenize(selector).filter(token => token.kind is :word).map(it => it.text.lower_ascii()))
}

fn lone_lineage(selector: Str) -> List<List<Text>> {
  lineage(selector).map(it => List.filled(1, it))
}

// What's been met so far, for one selector.
type Visit { variables: Set<Text> = Set(), outcomes: Set<(Side, Side, List<Ink>)> = Set() }

// Tries a selector as it stands, and then under each theme that redefines one of its variables.
fn PairFinder.visit(edit self, selectors: [List<Text>], own: Own) {
  claim every inks, _ in old @measured { @measured.has(inks) }

  selector = selectors[0][0]
  var visit = Visit {}
  ancestry = Ancestry(@cascade, selectors.map(step => step[0]))
  @explore(selector, own, Sources { lineage: selectors, ancestry }, edit visit)

  for theme in Set.of(visit.variables.keys().flat_map(it => @cascade.selectors_defining(it))) {
    name = if theme == selector { copy theme } else { "{selector} with {theme}" }
    for placed in take ancestry.placements(@cascade, theme) {
      @explore(name, own, Sources { lineage: selectors, ancestry: placed }, edit visit)
    }
  }

  if own.text.is_empty() { @mix_themes(selectors, visit) }
}

// There are too many mixes of themes to try, so each text color that a selector might have is
// paired with each of its backgrounds.
fn PairFinder.mix_themes(edit self, selectors: [List<Text>], visit: Visit) {
  claim every inks, _ in old @measured { @measured.has(inks) }

  selector = selectors[0][0]
  texts = @cascade.possible_terms(selectors[0], text_properties)
  backgrounds = @cascade.possible_terms(selectors[0], background_properties)
  if texts.is_empty() or backgrounds.is_empty() { return }
  if not @cascade.can_mix_themes(texts + backgrounds, it => it != selector and may_be_theme(it)) {
    return
  }

  (front, back) = (possible_paint(texts), possible_paint(backgrounds))
  place = "{selector} with several themes"
  is_each_measured = visit.outcomes.keys().all(
    ((text, background, _)) => text.selector != background.selector
      or can_measure(text.paint, background.paint)
  )
  if not is_each_measured or not can_measure(front, back) {
    behind = @backdrops(selectors)
    @add_unmeasured(front.colors() + back.colors() + behind, place)
    return
  }

  for text in front.inks {
    for background in back.inks {
      inks: Inks = (text, Shade { ink: background })
      if not @measured.has(inks) { @measure(inks, place, :remote) }
    }
  }
}

fn can_measure(text: Paint, background: Paint) -> Bool { text.is_known and background.is_solid() }

// Adds the pairs that some sources give, under each mix of conditions.
fn PairFinder.explore(edit self, name: Str, own: Own, sources: Sources, edit visit: Visit) {
  claim every inks, _ in old @measured { @measured.has(inks) }

  is_complete = try_each_situation(situation => {
    if not situation.meets(own.conditions) { return }
    text = @side(own.text, text_properties, sources, edit situation, edit visit)
    background = @side(own.background, background_properties, sources, edit situation, edit visit)
    (some(front), some(back)) = (text, background) else return
    is_involved = [front, back].any(side => side.selector == sources.lineage[0][0])
    if not is_involved { return }
    under = @page_under(front, back, sources, edit situation, edit visit)
    if visit.outcomes.add((copy front, copy back, copy under)) {
      place = Scope { selector: name, conditions: situation.relied_on }.label()
      @add(front, back, under, sources, place)
    }
  })

  if not is_complete {
    terms = @cascade.possible_terms(
      sources.lineage.flat_map(step => step),
      text_properties[..] + background_properties,
    )
    @add_unmeasured(possible_paint(terms).colors(), name)
  }
}

fn PairFinder.side(
  self,
  own: [Term],
  properties: [Str],
  sources: Sources,
  edit situation: Situation,
  edit visit: Visit,
  from: Int = 0,
) -> Side? {
  for at in from..sources.lineage.size {
    selectors = sources.lineage[at]
    selector = selectors[0]
    Winners { terms, are_from_page } = if at == 0 and not own.is_empty() {
      Winners { terms: copy own, are_from_page: false }
    } else {
      @cascade.winners(selectors, properties, edit situation)
    }

    if terms.is_empty() { continue }
    is_page = at > 0 and page_selectors.has(selector)
    start = if is_page { sources.ancestry.page_start(edit situation) } else { 0 }
    paint = sources.ancestry.paint(@cascade, terms, start, edit situation, edit visit.variables)
    is_from_page = is_page or are_from_page
    if not paint.is_unset() { return Side { paint, selector, is_from_page } }
  }

  none
}

// The page's background, if it can be measured and the page's text is on a see-through box.
fn PairFinder.page_under(
  self,
  front: Side,
  back: Side,
  sources: Sources,
  edit situation: Situation,
  edit visit: Visit,
) -> List<Ink> {
  is_pages_text = front.selector != back.selector and page_selectors.has(front.selector)
  if not is_pages_text or back.paint.colors().all(is_opaque) { return [] }

  // Every lineage ends with the page. If the box is the body, only the root is under it.
  outer_count = page_selectors.size - (page_selectors.find(back.selector).map(at => at + 1) else 0)
  from = sources.lineage.size - outer_count
  page =
    @side([], background_properties, sources, edit situation, edit visit, from: from) else return []
  if page.paint.is_solid() { page.paint.inks } else { [] }
}

fn PairFinder.add(edit self, front: Side, back: Side, under: [Ink], sources: Sources, place: Str) {
  claim every inks, _ in old @measured { @measured.has(inks) }

  basis: Basis = if front.selector == back.selector {
    :declared
  } else if front.is_from_page or back.is_from_page {
    :remote
  } else {
    :nested
  }

  is_known = front.paint.is_known and back.paint.is_known
  for text in front.paint.inks {
    for background in back.paint.inks {
      if not is_known { continue }
      if is_opaque(background.color) {
        @measure((text, Shade { ink: background }), place, basis)
      } else {
        for page in under {
          @measure((text, Shade { ink: background, under: [page] }), place, basis)
        }
      }
    }
  }

  if can_measure(front.paint, back.paint) or is_too_remote(front, back) { return }
  behind = if back.paint.is_solid() { [] } else { @backdrops(sources.lineage) }
  @add_unmeasured(front.paint.colors() + back.paint.colors() + behind, place)
}

// Whether a likely pair is too much of a guess to list as unmeasured. An overlay or a picture
// seldom has the page's own text on it. And the page's background is behind every text color, so
// those are listed only if it has colors, and none can be measured.
fn is_too_remote(front: Side, back: Side) -> Bool {
  if front.selector == back.selector { return false }
  if page_selectors.has(front.selector) { return true }
  is_partly_measured =
    front.paint.is_known and back.paint.is_known and back.paint.colors().any(is_opaque)
  page_selectors.has(back.selector)
    and (is_partly_measured or front.paint.inks.is_empty() or back.paint.inks.is_empty())
}

// The colors that may show through the background of the first selector in a lineage.
fn PairFinder.backdrops(self, selectors: [List<Text>]) -> List<Color> {
  possible_paint(
    @cascade.possible_terms(selectors[1..].flat_map(step => step), background_properties)
  ).colors()
}

fn PairFinder.measure(edit self, inks: Inks, place: Str, basis: Basis) {
  (text, background) = inks
  edit pair = @measured.get_or_insert(inks, Pair { text, background })
  if basis is :nested { pair.is_nested = true }
  if pair.declared_in.has(place) { return }
  edit places = if basis is :declared { pair.declared_in } else { pair.inherited_in }
  add_once(edit places, place)
}

fn PairFinder.add_unmeasured(edit self, involved: [Color], place: Str) {
  for color in involved {
    add_once(edit @unmeasured.get_or_insert(place, Unmeasured { place, colors: [] }).colors, color)
  }
}

fn add_once<T: Equal>(edit items: List<T>, take item: T) {
  if not items.has(item) { items.push(item) }
}
