// Whether a group may have the name that was typed for it.
import ../css/sheet { Sheet }
import ./given_names { GivenNames }
import ./groups { Group }
import ./names { read_name }

// Returns what's wrong with the name, if anything. A blank one brings back the suggestion.
pub fn rename(
  edit names: GivenNames,
  group: Group,
  typed: Str,
  palette: [Group],
  sheet: Sheet,
) -> Text? {
  claim if result is not none { identical(names, old names) }

  // A name that's free is given.
  claim if read_name(typed) is some(given)
      and not sheet.variables.has(given)
      and palette.all(other => other.name != given) {
    names.by_color().get(group.color) == given
  }

  // Giving a name costs no other color its own, unless that's the very name that's given.
  claim if read_name(typed) is some(given) {
    every color, name in (old names).by_color() {
      color == group.color or name == given or names.by_color().get(color) == name
    }
  }

  // A color that's missing from the stylesheet keeps even that one.
  claim if read_name(typed) is not none {
    every color, name in (old names).by_color() {
      color == group.color or sheet.uses.has(color) or names.by_color().get(color) == name
    }
  }

  // A group that joined this one keeps its name, for when the join is taken back.
  claim if read_name(typed) is none {
    every color in group.newcomers {
      names.by_color().get(color) == (old names).by_color().get(color)
    }
  }

  name = read_name(typed) else {
    if not typed.is_blank() { return "Use letters, digits and dashes." }
    names.forget(
      (color, _) => not group.newcomers.has(color) and group.members.any(it => it.color == color)
    )
    return none
  }

  if sheet.variables.has(name) { return "The stylesheet already uses --{name}." }
  if palette.any(other => other.name == name and other.color != group.color) {
    return "Another group is called --{name}."
  }

  // A color that has since joined a named group may still hold this name, unseen. It loses the
  // name, unless that's only being typed again.
  if group.name != name {
    names.forget((color, other) => other == name and sheet.uses.has(color))
  }

  names.give(group.color, name)
  none
}
