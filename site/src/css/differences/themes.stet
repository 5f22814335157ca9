// Chooses the themes to try on a nest, when looking for differences.
import ../painting/cascade { Cascade }
import ../painting/variables { brought_by, may_be_theme }
import ../selectors/page { page_selectors }
import ../selectors/selectors { lineage }
import ../styles { Style }
import ../values { flattened }
import ./coats { Lookups }
import ./nests { Nest }

// A theme is put on the page, so that a box and what's behind it both have its colors. It's on each
// box too if it has to override a variable there.
pub data Theme { selectors: List<Text> = [], is_on_boxes: Bool = false }

// Themes multiply with selectors, so the selectors have this many to share.
const most_tries = 200_000

pub type Themes {
  cascade: read Cascade,
  most_for_each: Int,
  // The selectors whose rules use each variable.
  users: Map<Text, List<Text>>,
  // For each variable, its themes by the component that they belong to, if they belong to one.
  by_component: Map<Text, Map<Text?, List<Text>>> = Map(),
  brought: Map<Text, List<Text>> = Map(),
}

pub fn Themes.new(cascade: Cascade, styles: [Style], selector_count: Int) -> Themes {
  var users = Map<Text, List<Text>>()
  for style in styles {
    for setting in style.settings {
      for term in flattened(setting.terms) {
        :variable(name, _) = term else continue
        users.get_or_insert(name, []).append(style.scopes.map(scope => scope.selector))
      }
    }
  }

  Themes { cascade, most_for_each: most_tries / max(selector_count, 1), users }
}

// Those that redefine a variable that was looked for.
pub fn Themes.to_try(edit self, nest: Nest, lookups: Lookups) -> List<Theme> {
  var placed = Set<(Text, Bool)>()
  for (variable, is_on_boxes) in lookups {
    all = if is_on_boxes {
      @overriding(variable, nest)
    } else {
      @cascade.selectors_defining(variable)
    }

    for theme in take all {
      if placed.size == @most_for_each { break }
      if may_be_theme(theme) and not nest.boxes[0].has(theme) { placed.put((theme, is_on_boxes)) }
    }
  }

  placed.keys()
    .map(((theme, is_on_boxes)) => Theme { selectors: @with_brought(theme), is_on_boxes })
}

// Where ".alert" and ".badge" each set a variable and use it, neither is a theme of the other.
fn Themes.overriding(edit self, variable: Str, nest: Nest) -> List<Text> {
  if not @by_component.has(variable) {
    components = Set.of((@users.get(variable) else []).flat_map(it => beginnings(it)))
    var grouped = Map<Text?, List<Text>>()
    for theme in take @cascade.selectors_defining(variable) {
      grouped.get_or_insert(beginnings(theme).first_where(it => components.has(it)), []).push(theme)
    }

    @by_component[variable] = grouped
  }

  grouped = @by_component[variable]
  own = Set.of(nest.boxes[0].flat_map(it => beginnings(it))).into_list()
  own.flat_map(it => grouped.get(some(it)) else []) + (grouped.get(none) else [])
}

fn Themes.with_brought(edit self, theme: Str) -> List<Text> {
  if not @brought.has(theme) {
    @brought[theme] = [Text(theme)] + brought_by(theme, @cascade)
  }

  @brought[theme]
}

// A selector and those that it begins with, apart from the page.
fn beginnings(selector: Str) -> List<Text> {
  lineage(selector).filter(it => not page_selectors.has(it))
}
