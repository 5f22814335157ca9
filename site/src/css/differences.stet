// Finds the colors that a stylesheet sets against each other.
import ../color/distance { distance }
import ./cascade { Cascade, is_paint, longhands }
import ./coats { Coat, Lookups }
import ./edges { edge_colors, sets_edge }
import ./nests { Nest, Nests }
import ./paint { Ink, may_be_theme }
import ./rules { Scope, is_variable }
import ./scenes { Scene, Theme }
import ./shades { Shade, laid_over }
import ./situations { Situation, try_each_situation }
import ./styles { Setting, Style }

// Two colors that are closer than this, in ΔE, make no difference.
pub const least_gap = 1.0

pub data Difference { first: Shade, second: Shade }

pub fn Difference.gap(self) -> F64 { distance(@first.color(), @second.color()) }

pub table Kind | label: Str {
  surface      | "Surface"
  edge         | "Edge"
  gradient     | "Gradient"
}

// `other` is the selector or the page that the first color is set against, if it isn't the same.
pub data Place { kind: Kind, selector: Text, other: Text? }

pub fn Place.label(self) -> Text {
  if @other is some(other) { "{@selector} against {other}" } else { @selector }
}

pub type Differences = Map<Difference, Set<Place>>

pub fn find_differences(styles: [Style]) -> Differences {
  claim every difference, _ in result { difference.gap() >= least_gap }

  cascade = Cascade(styles)
  selectors = Set.of(styles.filter(matters).flat_map(it => it.scopes.map(scope => scope.selector)))
  var nests = Nests(selectors.keys()), found = Differences()
  for selector in selectors {
    nest = nests.around(selector)
    explore(
      edit found,
      selector,
      cascade,
      nest,
      (theme, edit situation, edit lookups) => surfaces(
        Scene(cascade, nest, theme),
        edit situation,
        edit lookups,
      ),
    )
    explore(
      edit found,
      selector,
      cascade,
      nest,
      (theme, edit situation, edit lookups) => edges(
        Scene(cascade, nest, theme),
        edit situation,
        edit lookups,
      ),
    )
  }

  for style in styles {
    for setting in style.settings {
      if not may_have_other_gradient(setting) { continue }
      for scope in style.scopes {
        nest = nests.around(scope.selector)
        explore(
          edit found,
          scope.selector,
          cascade,
          nest,
          (theme, edit situation, edit lookups) => {
            if not situation.meets(scope.conditions) { return [] }
            other_gradients(setting, Scene(cascade, nest, theme), edit situation, edit lookups)
          },
        )
      }
    }
  }

  found.retain((difference, _) => difference.gap() >= least_gap)
  found
}

fn matters(style: Style) -> Bool {
  style.settings.any(
    it => is_variable(it.property) or sets_edge(it.property) or longhands(it.property).any(is_paint)
  )
}

// Two colors that are seen together, before it's known how far apart they are.
type Meeting { kind: Kind, difference: Difference, other: Text? = none }

fn meet(kind: Kind, firsts: [Shade], second: Shade, other: Text? = none) -> List<Meeting> {
  firsts.map(first => Meeting { kind, difference: Difference { first, second }, other })
}

// Looks at a selector as it stands, and then under each theme that redefines one of its variables.
// Each of those is tried under each mix of conditions.
fn explore(
  edit found: Differences,
  selector: Str,
  cascade: Cascade,
  nest: Nest,
  look: fn(Theme, edit Situation, edit Lookups) -> List<Meeting>,
) {
  var themes: List<Theme> = [Theme {}], seen = Set<(Kind, Difference)>(), at = 0
  while at < themes.size {
    theme = copy themes[at]
    var lookups = Lookups()
    _ = try_each_situation(situation => {
      for meeting in look(theme, edit situation, edit lookups) {
        Meeting { kind, difference, other } = meeting
        if difference.first == difference.second { continue }
        if not seen.put((kind, copy difference)) { continue }
        name = if at == 0 { Text(selector) } else { "{selector} with {theme.selectors[0]}" }
        label = Scope { selector: name, conditions: copy situation.relied_on }.label()
        found.get_or_insert(difference, Set()).put(Place { kind, selector: label, other })
      }
    })

    if at == 0 { themes.append(themes_for(selector, lookups, cascade, nest)) }
    at += 1
  }
}

fn themes_for(selector: Str, lookups: Lookups, cascade: Cascade, nest: Nest) -> List<Theme> {
  var placed = Set<(Text, Bool)>()
  for (variable, element) in lookups {
    is_on_boxes = element is some(at) and at < nest.page_start
    for theme in take cascade.selectors_defining(variable) {
      if not may_be_theme(theme) or nest.boxes[0].has(theme) { continue }

      // If ".dark pre" has rules, it's looked at by itself, and speaks for "pre" in that theme.
      if is_on_boxes or not cascade.has_rules("{theme} {selector}") {
        placed.put((theme, is_on_boxes))
      }
    }
  }

  placed.keys().map(((theme, is_on_boxes)) => Theme(cascade, theme, is_on_boxes))
}

// A box's background against the one behind it, and its gradients' stops against each other.
fn surfaces(scene: Scene, edit situation: Situation, edit lookups: Lookups) -> List<Meeting> {
  coat = scene.background(0, edit situation, edit lookups) else return []
  behind = scene.backdrop(1, edit situation, edit lookups)
  stops = neighbors(coat, coat.ground(behind.shades))

  // The page isn't set against the white that only stands in for it.
  nest = scene.nest
  if nest.page_start == 0 and behind.box is none { return stops }
  other = if behind.box is some(at) and at < nest.page_start {
    nest.boxes[at][0]
  } else {
    "the page"
  }

  behind.shades.flat_map(under => meet(:surface, coat.over([under]), under, other: other)) + stops
}

fn edges(scene: Scene, edit situation: Situation, edit lookups: Lookups) -> List<Meeting> {
  var inks = Set<Ink>()
  for property in edge_colors {
    coat = scene.coat(0, property, edit situation, edit lookups) else continue
    for ink in coat.inks() { inks.put(ink) }
  }

  if inks.is_empty() { return [] }
  behind = scene.backdrop(0, edit situation, edit lookups).shades
  behind.flat_map(under => meet(:edge, laid_over(inks.keys(), [under]), under))
}

fn neighbors(coat: Coat, ground: [Shade]) -> List<Meeting> {
  var meetings = List<Meeting>()
  for stops in coat.gradients {
    for at in 1..stops.size {
      (some(first), some(second)) = (stops[at - 1], stops[at]) else continue
      meetings.append(
        side_by_side(:gradient, laid_over([first], ground), laid_over([second], ground))
      )
    }
  }

  meetings
}

// If there are as many of each, as with one gradient's stops and another's, they go in pairs.
fn side_by_side(
  kind: Kind,
  firsts: [Shade],
  seconds: [Shade],
  other: Text? = none,
) -> List<Meeting> {
  if firsts.size != seconds.size {
    return seconds.flat_map(it => meet(kind, firsts, it, other: other))
  }

  List.filled_by(firsts.size, i => Meeting {
    kind,
    difference: Difference { first: firsts[i], second: seconds[i] },
    other,
  })
}

// That's one in a variable, or in a property such as `border-image`.
fn may_have_other_gradient(setting: Setting) -> Bool {
  if longhands(setting.property).any(is_paint) { return false }
  takes_picture = setting.property.contains("image") or setting.property.contains("mask")
  setting.terms.any(term => term is :gradient(_) or (takes_picture and term is :variable(_, _)))
}

fn other_gradients(
  setting: Setting,
  scene: Scene,
  edit situation: Situation,
  edit lookups: Lookups,
) -> List<Meeting> {
  coat = scene.fill_in(setting.terms, 0, edit situation, edit lookups)

  // There's no telling what's behind a variable until it's used.
  if is_variable(setting.property) { return neighbors(coat, []) }
  neighbors(coat, scene.backdrop(0, edit situation, edit lookups).shades)
}
