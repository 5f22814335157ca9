// From a stylesheet and the designer's choices to the new stylesheet. The claims on `convert` are
// the page's promises.
import colors { Color }
import ../color/change { hue_shift }
import ../color/contrast { Level }
import ../color/distance { is_opaque }
import ../css/sheet { Sheet }
import ./block { declares_just, palette_block }
import ./choices { Choices }
import ./grouping { Counted, Grouping, Refusal, group }
import ./joins { Attempt, make_joins, value_after }
import ./meanings { Meanings, only_meaning }
import ./merges {
  Limits, Locks, Merges, Pin, keeps_contrast, keeps_gap, keeps_text_visible, shade_after,
}
import ./names { Wish, are_distinct, grant, is_name, suggest_name }
import ./rewrite { rewrite, with_variables }

pub data Conversion {
  // These include the joins, so their limits have no tolerance.
  merges: Merges,
  // The value that each color had before the joins, and the merges that were refused then.
  unjoined: Map<Color, Color>,
  refusals: Map<Color, List<Refusal>>,
  attempts: List<Attempt>,
  // The palette: each group's value, and its name.
  variables: Map<Color, Text>,
  // The name that replaces each of the original colors.
  names: Map<Color, Text>,
  palette_css: Text,
  css: Text,
}

pub fn Conversion.has_joins(self) -> Bool { @attempts.any(it => it.effect is :made(_)) }

pub fn convert(sheet: Sheet, choices: Choices, meanings: Map<Color, Meanings>) -> Conversion {
  // Each color is replaced by the one variable whose value is that color's target.
  claim are_distinct(result.variables)
  claim every color, _ in sheet.uses { result.names.has(color) }
  claim every color, name in result.names {
    result.merges.targets.get(color) is some(target) and result.variables.get(target) == name
  }

  // No pair that had the chosen contrast loses it, and the same goes for each lower level.
  claim every level: Level {
    if level.ratio <= choices.level.ratio {
      keeps_contrast(sheet.pairs.measured, level.ratio, result.merges.targets)
    }
  }

  claim keeps_text_visible(sheet.pairs.measured, result.merges.targets)

  // If a pair can't be measured, its colors stay.
  claim every pair in sheet.pairs.unmeasured {
    every color in pair.colors { (result.merges.targets.get(color) else color) == color }
  }

  // No difference that reached the setting falls below it, unless it was let go.
  claim if choices.keeping.gap is some(minimum) {
    every difference, _ in sheet.differences {
      choices.let_go.has(difference.values())
        or keeps_gap(difference, minimum, result.merges.targets)
    }
  }

  // So its two sides are never painted alike.
  claim if choices.keeping.gap is some(minimum) {
    every difference, _ in sheet.differences {
      if difference.gap() >= minimum and not choices.let_go.has(difference.values()) {
        shade_after(difference.first, result.merges.targets)
          != shade_after(difference.second, result.merges.targets)
      }
    }
  }

  // One that was let go is no obstacle, and with None no difference is.
  claim every difference in result.merges.limits.differences {
    choices.keeping is not :nothing and not choices.let_go.has(difference.values())
  }

  // Colors that are locked apart never share a name.
  claim every a, first in result.names {
    every b, second in result.names {
      if a != b and first == second {
        not choices.separate.has(a)
          and (not meanings.has(a) or not meanings.has(b) or meanings.get(a) == meanings.get(b))
      }
    }
  }

  // All that changes is that the palette is added, and the colors become variables.
  claim result.css.bytes
    == sheet.template.head.bytes
      + result.palette_css.bytes
      + with_variables(sheet.template.slots, result.names)
      + sheet.template.tail.bytes

  // The palette's text gives each of those variables its value, and says nothing else.
  claim declares_just(result.palette_css, sheet, result.variables)
  claim every _, name in result.variables { is_name(name) }

  // The joins are tried in order, and each changes the value of just the group that joined.
  claim result.attempts.map(attempt => attempt.join) == choices.joins
  claim every color: Color {
    result.merges.targets.get(color) == value_after(color, result.unjoined, result.attempts)
  }

  // With no joins, no color moves further than was allowed.
  claim if choices.joins.is_empty() {
    every color, target in result.merges.targets {
      target == color or distance.distance(color, target) <= choices.tolerance
    }
  }

  // Only a join moves a color further than was allowed, and nothing moves an exact one.
  claim every color, target in result.unjoined {
    target == color or distance.distance(color, target) <= choices.tolerance
  }

  claim every color, target in result.merges.targets {
    target == color or not choices.pinned.has(color)
  }

  // Nor does anything move a color that another is made from.
  claim every color, target in result.merges.targets {
    target == color or not sheet.origins.has(color)
  }

  // No variable of the theme's own is overwritten.
  claim every _, name in result.variables { not sheet.variables.has(name) }

  // A see-through color never shares a name with an opaque one.
  claim every a, first in result.names {
    every b, second in result.names { first != second or is_opaque(a) == is_opaque(b) }
  }

  // A color with a meaning gets no hue warning, and under "Keep hues apart" no color does.
  claim every color, target in result.merges.targets {
    if choices.keeps_hues or meanings.has(color) {
      result.merges.limits.keeps_hue_of(color) and hue_shift(color, target) is none
    }
  }

  counted = sheet.uses.map((color, uses) => Counted { color, uses: uses.size })
  Grouping { merges: grouped, refusals } = take group(counted, limits_for(sheet, choices, meanings))

  // The groups are named before the joins, so that no join can rename or renumber another group.
  var variables = grant(wishes(grouped, choices), sheet.variables)
  var unjoined = grouped.targets, merges = grouped
  attempts = make_joins(edit merges, edit variables, choices.joins)
  prove if choices.joins.is_empty() {
    attempts.is_empty()
      and (every color: Color { merges.targets.get(color) == unjoined.get(color) })
  }

  names = names_by_color(merges.targets, variables)

  palette_css = palette_block(sheet, variables)
  css = rewrite(sheet.template, palette_css, names)
  Conversion { merges, unjoined, refusals, attempts, variables, names, palette_css, css }
}

fn limits_for(sheet: Sheet, choices: Choices, meanings: Map<Color, Meanings>) -> Limits {
  claim identical(result.tolerance, choices.tolerance)
  claim result.level == choices.level
  claim identical(result.pairs, sheet.pairs.measured)
  claim identical(result.locks, Locks { meanings, separate: choices.separate })
  claim result.keeps_hues == choices.keeps_hues
  claim if choices.keeping.gap is some(minimum) {
    identical(result.minimum_gap, minimum)
      and (every it, _ in sheet.differences {
        choices.let_go.has(it.values()) or result.differences.has(it)
      })
  }

  claim every it in result.differences {
    choices.keeping is not :nothing and not choices.let_go.has(it.values())
  }

  claim every color in choices.pinned { result.pins.has(color) }
  claim every color in sheet.origins { result.pins.has(color) }
  claim every pair in sheet.pairs.unmeasured {
    every color in pair.colors { result.pins.has(color) }
  }

  Limits {
    tolerance: choices.tolerance,
    level: choices.level,
    pairs: sheet.pairs.measured,
    minimum_gap: choices.keeping.gap else 0.0,
    differences: if choices.keeping is :nothing {
      []
    } else {
      sheet.differences.keys().filter(it => not choices.let_go.has(it.values()))
    },
    locks: Locks { meanings, separate: choices.separate },
    pins: pins_for(sheet, choices),
    keeps_hues: choices.keeps_hues,
  }
}

// A color that has several causes gets the first, so the one that the designer can undo comes last.
fn pins_for(sheet: Sheet, choices: Choices) -> Map<Color, Pin> {
  var pins = Map<Color, Pin>()
  for color in sheet.origins { pins[color] = :origin }
  for pair in sheet.pairs.unmeasured {
    for color in pair.colors {
      if not pins.has(color) { pins[color] = :unmeasured(pair.place) }
    }
  }

  for color in choices.pinned {
    if not pins.has(color) { pins[color] = :marked_exact }
  }

  pins
}

// The designer's names come before the suggestions, so that it's a suggestion that gets a number.
fn wishes(merges: Merges, choices: Choices) -> List<Wish> {
  claim every wish in result { is_name(wish.name) }

  chosen = choices.names.for_groups(merges.targets)
  unnamed = merges.targets.keys().filter(color => merges.leads(color) and not chosen.has(color))
  meanings = merges.limits.locks.meanings
  chosen.map((color, name) => Wish { color, name })
    + unnamed.map(color => Wish { color, name: suggest_name(color, only_meaning(color, meanings)) })
}

fn names_by_color(targets: Map<Color, Color>, variables: Map<Color, Text>) -> Map<Color, Text> {
  claim every color, _ in targets { result.has(color) }
  claim every color, name in result {
    targets.get(color) is some(target) and variables.get(target) == name
  }

  var names = Map<Color, Text>()
  for color, target in targets { names[color] = variables[target] }
  names
}
