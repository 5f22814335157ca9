// All that the page knows about a stylesheet, before anything is chosen.
//
// What a selector paints is worked out in two ways, whose answers differ on purpose.
// - pairs/ errs toward too much, since a pair that's missed can lose its contrast. It gathers every
//   color that might show, tries a theme in each place where it could be, and mixes themes. What it
//   can't measure is listed, so that those colors don't move.
// - differences/ errs toward too little, since two colors that never meet would be a false row in
//   the list. It takes only the colors that are seen together, tries one theme at a time, and
//   passes over what it can't measure. It also needs the order of stops, and the boxes behind a
//   box.
// What's the same for both is in painting/ and selectors/.
import colors { Color }
import ./differences/differences { Differences, find_differences }
import ./head { head_size }
import ./left_as_written/listing { LeftAsWritten }
import ./notation { color_spelled }
import ./painting/cascade { Cascade }
import ./pairs/pairs { Pairs, find_pairs }
import ./rules { is_variable }
import ./styles { Style, read_styles }
import ./template { Template, as_written, cut }
import ./tokens { Token, tokenize }
import ./values { Written, colors_in }

// One place where a color is written.
pub data Use { value: Written, selector: Text, property: Text }

pub table LineEnding | text: Str {
  unix               | "\n"
  windows            | "\r\n"
}

// Where the palette is declared. A plain `:root` matches nothing in a shadow tree, or under a
// default namespace that isn't the page's.
pub table Root | selector: Str {
  page         | ":root"
  shadow       | ":root, :host"
  namespaced   | "*|*:root, :host"
}

fn Root.new(source: Str) -> Root {
  text = source.lower_ascii()
  if text.contains("@namespace") { return :namespaced }
  if text.contains(":host") or text.contains("::slotted") { :shadow } else { :page }
}

pub data Sheet {
  template: Template,
  // The colors that can be replaced, in the order that they first appear.
  uses: Map<Color, List<Use>>,
  // Those of them that other colors are made from.
  origins: Set<Color>,
  left_as_written: List<LeftAsWritten>,
  pairs: Pairs,
  differences: Differences,
  // The variables that it already mentions, without their dashes.
  variables: Set<Text>,
  root: Root,
  line_ending: LineEnding,
}

pub fn Sheet.new(source: Str) -> Sheet {
  claim result.template.head.bytes + as_written(result.template.slots) + result.template.tail.bytes
    == source.bytes

  // Each piece that's cut out is one color value and no more, and is the color that it's taken for.
  claim every slot in result.template.slots { color_spelled(slot.written) == slot.color }

  // None of them is quite clear.
  claim every slot in result.template.slots { slot.color.alpha() > 0 }

  // So that it gets a variable, that color is one of those to be named.
  claim every slot in result.template.slots { result.uses.has(slot.color) }

  tokens = tokenize(source)
  styles = read_styles(source)
  cascade = Cascade(styles)
  all_uses = styles.flat_map(uses_in)
  replaced = all_uses.filter(use => use.value.left_for is none)
  prove every use in all_uses { values.stands_in(use.value, source) }
  prove every use in replaced { values.stands_in(use.value, source) }

  Sheet {
    template: cut(source, head_size(source, tokens), replaced.map(use => use.value)),
    uses: by_color(replaced),
    origins: Set.of(replaced.filter(use => use.value.is_origin).map(use => use.value.color)),
    left_as_written: styles.flat_map(
      style => style.settings.flat_map(setting => setting.left_as_written)
    ),
    pairs: find_pairs(styles, cascade),
    differences: find_differences(styles, cascade),
    variables: variables_in(tokens),
    root: Root(source),
    line_ending: if source.contains("\r\n") { :windows } else { :unix },
  }
}

// Whether a Sheet would have any uses. It's much quicker than making one.
pub fn has_colors(source: Str) -> Bool {
  read_styles(source).any(style => uses_in(style).any(use => use.value.left_for is none))
}

pub fn Sheet.use_count(self, color: Color) -> Int { @uses.get(color)?.size else 0 }

fn uses_in(style: Style) -> List<Use> {
  style.settings.flat_map(setting => colors_in(setting.terms)
    .map(value => Use { value, selector: style.selector, property: setting.property }))
}

fn by_color(uses: [Use]) -> Map<Color, List<Use>> {
  claim every use in uses { result.has(use.value.color) }

  var grouped = Map<Color, List<Use>>()
  for use in uses { grouped.get_or_insert(use.value.color, []).push(use) }
  grouped
}

fn variables_in(tokens: [Token]) -> Set<Text> {
  var names = Set<Text>()
  for token in tokens {
    if is_variable(token.text) { names.add(token.text[2..]) }
  }

  names
}
