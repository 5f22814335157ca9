// Finds the colors that a stylesheet sets against each other. sheet.stet says how this differs from
// finding pairs.
import colors { Color }
import ../../color/distance { gap_between }
import ../painting/cascade { Cascade, background_properties, is_paint, longhands, text_properties }
import ../painting/edges { border_colors, edge_colors, sets_edge }
import ../painting/shades { Ink, Shade }
import ../painting/situations { Condition, Situation, try_each_situation }
import ../rules { Scope, is_variable }
import ../styles { Setting, Style }
import ./coats { Coat, Lookups, laid_over }
import ./nests { Nest, Nests }
import ./scenes { Scene }
import ./themes { Theme, Themes }

// Two colors that are closer than this, in ΔE, make no difference.
pub const least_gap = 1.0

pub data Difference { first: Shade, second: Shade }

pub fn Difference.gap(self) -> F64 { gap_between(@first.color(), @second.color()) }

// Two colors as they're written, in an order that doesn't depend on which came first.
pub type Values = (Color, Color)

pub fn Difference.values(self) -> Values {
  (a, b) = (@first.ink.color, @second.ink.color)
  if a.rgba <= b.rgba { (a, b) } else { (b, a) }
}

// This rounds to the nearest tenth, but a gap that just misses 1, 2 or 3 is never shown as that.
pub fn gap_text(gap: F64) -> Text {
  just_misses = gap < 3.0 and gap.ceil() > gap and gap.ceil() - gap < 0.1
  (if just_misses { gap.ceil() - 0.1 } else { gap }).to_fixed(1)
}

pub table Kind | label: Str {
  state        | "State"
  surface      | "Surface"
  edge         | "Edge"
  gradient     | "Gradient"
}

// `other` is the selector or the page that the first color is set against, if it isn't the same.
pub data Place { kind: Kind, selector: Text, other: Text? }

pub fn Place.label(self) -> Text {
  if @other is some(other) { "{@selector} against {other}" } else { @selector }
}

pub data Found { gap: F64, places: List<Place> }

pub type Differences = Map<Difference, Found>

// The narrowest come first, since they're the likeliest to stop a merge.
pub fn find_differences(styles: [Style], cascade: Cascade) -> Differences {
  claim every difference, found in result {
    found.gap == difference.gap() and found.gap >= least_gap
  }

  selectors = Set.of(styles.filter(matters).flat_map(it => it.scopes.map(scope => scope.selector)))
  var finder = DifferenceFinder {
    cascade,
    nests: Nests(selectors.keys()),
    themes: Themes(cascade, styles, selectors.size),
  }

  for selector in selectors { finder.visit_selector(selector) }

  for style in styles {
    for setting in style.settings {
      if not may_have_other_gradient(setting) { continue }
      for scope in style.scopes { finder.visit_gradient(setting, scope) }
    }
  }

  var measured = finder.found.map((difference, _) => (difference.gap(), difference))
  measured.retain(((gap, _)) => gap >= least_gap)
  measured.sort_with((a, b) => a.0 < b.0)
  var differences = Differences()
  for (gap, difference) in measured {
    differences[difference] = Found { gap, places: finder.found[difference].keys() }
  }

  differences
}

fn matters(style: Style) -> Bool {
  style.settings.any(
    it => is_variable(it.property) or sets_edge(it.property) or longhands(it.property).any(is_paint)
  )
}

// Two colors that are seen together, before it's known how far apart they are.
type Meeting { kind: Kind, difference: Difference, other: Text? = none }

fn meet(kind: Kind, firsts: [Shade], second: Shade, other: Text? = none) -> List<Meeting> {
  firsts.map(first => Meeting { kind, difference: Difference { first, second }, other })
}

// The color that a state may change.
type Aspect = text | background | border

table properties(aspect: Aspect) -> [Str] {
  :text       => text_properties
  :background => background_properties
  :border     => border_colors
}

// What to look at in a nest.
type Subject =
  | background
  | edges
  | state(aspect: Aspect, base: Nest)
  | gradient(setting: read Setting, conditions: List<Condition>)

type DifferenceFinder {
  cascade: read Cascade,
  nests: Nests,
  themes: Themes,
  found: Map<Difference, Set<Place>> = Map(),
}

fn DifferenceFinder.visit_selector(edit self, selector: Str) {
  nest = @nests.around(selector)
  for base in @nests.bases(selector, it => @cascade.sets_variables(it)) {
    plain = @nests.around(base)
    @visit_state(nest, plain)

    // ".btn-primary:hover" may set the variables that ".btn" paints with.
    if nest.own_count > 1 and @cascade.sets_variables(selector) {
      @visit_state(nest.with_shorter_names(), plain.with_shorter_names())
    }
  }

  if @cascade.sets_any(nest.boxes[0], background_properties) { @explore(nest, :background) }
  if @cascade.sets_any(nest.boxes[0], edge_colors) { @explore(nest, :edges) }
}

fn DifferenceFinder.visit_state(edit self, nest: Nest, base: Nest) {
  added = nest.boxes[0].filter(it => not base.boxes[0].has(it))
  for aspect in Aspect.all {
    may_change = @cascade.sets_any(added, properties(aspect))
      or (added.any(it => @cascade.sets_variables(it))
        and (aspect is :text or @cascade.sets_any(nest.boxes[0], properties(aspect))))
    if may_change { @explore(nest, :state(aspect, copy base)) }
  }
}

fn DifferenceFinder.visit_gradient(edit self, setting: Setting, scope: Scope) {
  nest = @nests.around(scope.selector)
  @explore(nest, :gradient(setting, scope.conditions))
}

// Looks at a selector as it stands, and then under each theme that redefines one of its variables.
fn DifferenceFinder.explore(edit self, nest: Nest, subject: Subject) {
  var seen = Set<(Kind, Difference)>()
  lookups = @explore_theme(nest.name, nest, subject, Theme {}, edit seen)
  for theme in @themes.to_try(nest, lookups) {
    // If ".dark pre" has rules, its backgrounds, edges and states speak for "pre" in that theme.
    is_spoken_for = not theme.is_on_boxes
      and subject is not :gradient(_, _)
      and @cascade.has_rules("{theme.selectors[0]} {nest.name}")
    if is_spoken_for { continue }
    _ = @explore_theme("{nest.name} with {theme.selectors[0]}", nest, subject, theme, edit seen)
  }
}

// Adds what's seen under each mix of conditions, and returns the variables that it took.
fn DifferenceFinder.explore_theme(
  edit self,
  name: Str,
  nest: Nest,
  subject: Subject,
  theme: Theme,
  edit seen: Set<(Kind, Difference)>,
) -> Lookups {
  scene = Scene(@cascade, nest, theme)
  var lookups = Lookups()
  _ = try_each_situation(situation => {
    meetings = match subject {
      :background => surfaces(scene, edit situation, edit lookups)
      :edges => edges(scene, edit situation, edit lookups)
      :state(aspect, base) =>
        states(aspect, scene, Scene(@cascade, base, theme), edit situation, edit lookups)
      :gradient(setting, conditions) if situation.meets(conditions) =>
        other_gradients(setting, scene, edit situation, edit lookups)
      :gradient(_, _) => []
    }

    for meeting in take meetings {
      Meeting { kind, difference, other } = take meeting
      if difference.first == difference.second or not seen.put((kind, copy difference)) { continue }
      selector = Scope { selector: name, conditions: copy situation.relied_on }.label()
      @found.get_or_insert(difference, Set()).put(Place { kind, selector, other })
    }
  })

  lookups
}

fn states(
  aspect: Aspect,
  state: Scene,
  base: Scene,
  edit situation: Situation,
  edit lookups: Lookups,
) -> List<Meeting> {
  befores = coats(aspect, base, edit situation, edit lookups)
  afters = coats(aspect, state, edit situation, edit lookups)
  var meetings = List<Meeting>()
  for at, coat in afters {
    // A border's sides are usually alike.
    if at > 0 and coat == afters[0] and befores[at] == befores[0] { continue }
    (some(now), some(was)) = (coat, befores[at]) else continue
    if now == was { continue }
    from = if aspect is :background { 1 } else { 0 }
    firsts = state.shades(now, from, edit situation, edit lookups)
    seconds = base.shades(was, from, edit situation, edit lookups)
    meetings.append(side_by_side(:state, firsts, seconds, other: base.nest.name))
  }

  meetings
}

// A border has one for each side.
fn coats(
  aspect: Aspect,
  scene: Scene,
  edit situation: Situation,
  edit lookups: Lookups,
) -> List<Coat?> {
  match aspect {
    :text => [scene.text(edit situation, edit lookups)]
    :background => [scene.background(0, edit situation, edit lookups)]
    :border => border_colors.map(side => scene.coat(0, side, edit situation, edit lookups))
  }
}

// A box's background against the one behind it, and its gradients' stops against each other.
fn surfaces(scene: Scene, edit situation: Situation, edit lookups: Lookups) -> List<Meeting> {
  coat = scene.background(0, edit situation, edit lookups) else return []
  behind = scene.backdrop(1, edit situation, edit lookups)
  stops = neighbors(coat, coat.ground(behind.shades))

  // The page isn't set against the white that only stands in for it.
  nest = scene.nest
  if nest.page_start == 0 and behind.box is none { return stops }
  other = if behind.box is some(at) and at < nest.page_start {
    nest.boxes[at][0]
  } else {
    "the page"
  }

  behind.shades.flat_map(under => meet(:surface, coat.over([under]), under, other: other)) + stops
}

fn edges(scene: Scene, edit situation: Situation, edit lookups: Lookups) -> List<Meeting> {
  var inks = Set<Ink>()
  for property in edge_colors {
    coat = scene.coat(0, property, edit situation, edit lookups) else continue
    for ink in coat.inks() { inks.put(ink) }
  }

  if inks.is_empty() { return [] }
  behind = scene.backdrop(0, edit situation, edit lookups).shades
  behind.flat_map(under => meet(:edge, laid_over(inks.keys(), [under]), under))
}

fn neighbors(coat: Coat, ground: [Shade]) -> List<Meeting> {
  var meetings = List<Meeting>()
  for stops in coat.gradients {
    for at in 1..stops.size {
      (some(first), some(second)) = (stops[at - 1], stops[at]) else continue
      meetings.append(
        side_by_side(:gradient, laid_over([first], ground), laid_over([second], ground))
      )
    }
  }

  meetings
}

// If there are as many of each, as with one gradient's stops and another's, they go in pairs.
fn side_by_side(
  kind: Kind,
  firsts: [Shade],
  seconds: [Shade],
  other: Text? = none,
) -> List<Meeting> {
  if firsts.size != seconds.size {
    return seconds.flat_map(it => meet(kind, firsts, it, other: other))
  }

  List.filled_by(firsts.size, i => Meeting {
    kind,
    difference: Difference { first: firsts[i], second: seconds[i] },
    other,
  })
}

// That's one in a variable, or in a property such as `border-image`.
fn may_have_other_gradient(setting: Setting) -> Bool {
  if longhands(setting.property).any(is_paint) { return false }
  takes_picture = setting.property.contains("image") or setting.property.contains("mask")
  setting.terms.any(term => term is :gradient(_) or (takes_picture and term is :variable(_, _)))
}

fn other_gradients(
  setting: Setting,
  scene: Scene,
  edit situation: Situation,
  edit lookups: Lookups,
) -> List<Meeting> {
  coat = scene.fill_in(setting.terms, 0, edit situation, edit lookups)

  // There's no telling what's behind a variable until it's used.
  if is_variable(setting.property) { return neighbors(coat, []) }
  neighbors(coat, scene.backdrop(0, edit situation, edit lookups).shades)
}
