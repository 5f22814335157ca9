// Finds which text colors stand on which backgrounds.
import colors { Color }
import ../color/distance { is_opaque }
import ./cascade { Cascade, Ink, Paint, lineage, page_selectors }
import ./rules { Scope }
import ./styles { Style }
import ./values { Term }

// A pair is declared if one selector sets both colors. Otherwise one of them is likely inherited.
pub data Pair {
  text: Ink,
  background: Ink,
  declared_in: List<Text> = [],
  inherited_in: List<Text> = [],
}

pub fn Pair.places(self) -> List<Text> { @declared_in + @inherited_in }

// A pair whose contrast the stylesheet doesn't settle, with the colors that go into it.
pub data Unmeasured { place: Text, colors: List<Color> }

pub fn Unmeasured.label(self) -> Text { "{@place}: {@colors.map(color => "{color}").join(", ")}" }

pub data Pairs { measured: List<Pair>, unmeasured: List<Unmeasured> }

const text_properties = ["color"]
const background_properties = ["background", "background-color", "background-image"]

pub fn find_pairs(styles: [Style]) -> Pairs {
  var finder = Finder { cascade: Cascade(styles) }, painted = Set<Scope>()

  // A rule's own pair counts even if a later rule overrides it.
  for style in styles {
    own = Own {
      text: terms_of(style, text_properties),
      background: terms_of(style, background_properties),
    }

    if own.text.is_empty() and own.background.is_empty() { continue }
    for scope in style.scopes {
      painted.add(scope)
      if not own.text.is_empty() and not own.background.is_empty() { finder.visit(scope, own) }
    }
  }

  for scope in with_page_themes(painted) { finder.visit(scope, Own {}) }
  finder.visit_overlaps(painted)

  Pairs { measured: finder.measured.values(), unmeasured: finder.unmeasured.values() }
}

fn terms_of(style: Style, properties: [Str]) -> List<Term> {
  style.settings.filter(it => properties.has(it.property)).flat_map(it => it.terms)
}

// If the page has other colors under some condition, such as dark mode, every rule meets those too.
fn with_page_themes(scopes: Set<Scope>) -> Set<Scope> {
  var all = copy scopes
  for page in scopes {
    if page.conditions.is_empty() or not page_selectors.has(page.selector) { continue }
    for scope in scopes {
      if scope.conditions.is_empty() { all.add(Scope { ..scope, conditions: page.conditions }) }
    }
  }

  all
}

// The values that a rule sets itself. The cascade supplies any that it doesn't.
type Own { text: List<Term> = [], background: List<Term> = [] }

// One way that a scope can be drawn: with the variables that `path` gives it, in light or dark.
type Scene { scopes: [Scope], path: List<Scope>, is_dark: Bool }

// Half of a pair, and the selector that it came from.
type Side { paint: Paint, selector: Text }

type Finder {
  cascade: Cascade,
  measured: Map<(Ink, Ink), Pair> = Map(),
  unmeasured: Map<Text, Unmeasured> = Map(),
}

// Tries a scope as it stands, and then under each theme that redefines one of its variables.
fn Finder.visit(edit self, scope: Scope, own: Own) {
  scopes = lineage(scope)
  var themes: List<Scope> = [scope], tried = 0, seen = Set<(List<Ink>, List<Ink>, Bool)>()
  var followed = Set<Text>()
  while tried < themes.size {
    theme = copy themes[tried]
    tried += 1
    for is_dark in [false, true] {
      scene = Scene { scopes, path: variable_path(scopes, theme), is_dark }
      var variables = Set<Text>()
      text = @side(own.text, text_properties, scene, edit variables)
      background = @side(own.background, background_properties, scene, edit variables)
      for variable in variables {
        if followed.has(variable) { continue }
        followed.add(variable)
        for definer in @cascade.scopes_defining(variable) { add_once(edit themes, definer) }
      }

      (some(front), some(back)) = (text, background) else continue
      is_known = front.paint.is_known and back.paint.is_known
      outcome = (copy front.paint.inks, copy back.paint.inks, is_known)
      if not seen.has(outcome) { @add(front, back, place_name(scope, theme, is_dark)) }
      seen.add(outcome)
    }
  }
}

// Two conditions can hold at once, so a selector may get its text color under one of them and its
// background under the other.
fn Finder.visit_overlaps(edit self, scopes: Set<Scope>) {
  var by_selector = Map<Text, List<(Scope, Own)>>()
  for scope in scopes {
    if scope.conditions.is_empty() { continue }
    own = Own {
      text: @winners(scope, text_properties),
      background: @winners(scope, background_properties),
    }

    by_selector.get_or_insert(scope.selector, []).push((scope, own))
  }

  for _, variants in by_selector {
    for (scope, front) in variants {
      for (_, back) in variants {
        if front.text.is_empty() or back.background.is_empty() { continue }
        if front.background.is_empty() or back.text.is_empty() {
          @visit(scope, Own { text: copy front.text, background: copy back.background })
        }
      }
    }
  }
}

fn Finder.winners(self, scope: Scope, properties: [Str]) -> List<Term> {
  properties.flat_map(property => @cascade.value(scope, property) else [])
}

fn variable_path(scopes: [Scope], theme: Scope) -> List<Scope> {
  nearby = scopes.filter(scope => not page_selectors.has(scope.selector))
  [theme] + nearby + lineage(theme) + scopes
}

fn place_name(scope: Scope, theme: Scope, is_dark: Bool) -> Text {
  name = if theme == scope { scope.label() } else { "{scope.label()} with {theme.label()}" }
  if is_dark { "{name} (dark)" } else { name }
}

fn Finder.side(
  self,
  own: [Term],
  properties: [Str],
  scene: Scene,
  edit variables: Set<Text>,
) -> Side? {
  for at, scope in scene.scopes {
    terms: List<Term> = if at == 0 and not own.is_empty() {
      copy own
    } else {
      @winners(scope, properties)
    }

    if terms.is_empty() { continue }
    paint = @cascade.paint(terms, scene.path, scene.is_dark)
    for variable in paint.variables { variables.add(variable) }
    if not paint.is_unset() { return Side { paint, selector: scope.selector } }
  }

  none
}

fn Finder.add(edit self, front: Side, back: Side, place: Str) {
  is_declared = front.selector == back.selector
  is_known = front.paint.is_known and back.paint.is_known
  for text in front.paint.inks {
    for background in back.paint.inks {
      if not is_known or not is_opaque(background.color) { continue }
      edit pair = @measured.get_or_insert((text, background), Pair { text, background })
      edit places = if is_declared { pair.declared_in } else { pair.inherited_in }
      add_once(edit places, place)
    }
  }

  // An overlay or a picture that meets only the page's own colors seldom has any text on it.
  is_remote = not is_declared and [front, back].any(side => page_selectors.has(side.selector))
  if is_remote or (is_known and back.paint.inks.all(ink => is_opaque(ink.color))) { return }
  for ink in front.paint.inks + back.paint.inks {
    add_once(
      edit @unmeasured.get_or_insert(place, Unmeasured { place, colors: [] }).colors,
      ink.color,
    )
  }
}

fn add_once<T: Equal>(edit items: List<T>, take item: T) {
  if not items.has(item) { items.push(item) }
}
