// Whether a group may have the name that was typed for it.
import ../css/sheet { Sheet }
import ./choices { Choices }
import ./groups { Group }
import ./names { read_name }

// Returns what's wrong with the name, if anything. A blank one brings back the suggestion.
pub fn rename(
  edit choices: Choices,
  group: Group,
  typed: Str,
  palette: [Group],
  sheet: Sheet,
) -> Text? {
  claim if result is not none { identical(choices, old choices) }

  // A name that's free is given.
  claim if read_name(typed) is some(given)
      and not sheet.variables.has(given)
      and palette.all(other => other.name != given) {
    choices.names.get(group.color) == given
  }

  // Giving a name costs no other color its own, unless that's the very name that's given.
  claim if read_name(typed) is some(given) {
    every color, name in old choices.names {
      color == group.color or name == given or choices.names.get(color) == name
    }
  }

  // A color that's missing from the stylesheet keeps even that one.
  claim if read_name(typed) is not none {
    every color, name in old choices.names {
      color == group.color or sheet.uses.has(color) or choices.names.get(color) == name
    }
  }

  // A group that joined this one keeps its name, for when the join is taken back.
  claim if read_name(typed) is none {
    every color in group.newcomers { choices.names.get(color) == (old choices.names).get(color) }
  }

  wanted = read_name(typed)
  if wanted is some(name) {
    if sheet.variables.has(name) { return "The stylesheet already uses --{name}." }
    if palette.any(other => other.name == name and other.color != group.color) {
      return "Another group is called --{name}."
    }
  } else if not typed.is_blank() {
    return "Use letters, digits and dashes."
  }

  if wanted is some(name) {
    // A color that has since joined a named group may still hold this name, unseen. It loses the
    // name, unless that's only being typed again.
    if group.name != name {
      choices.names.retain((color, other) => other != name or not sheet.uses.has(color))
    }

    choices.names.retain((color, _) => color != group.color)
    choices.names[group.color] = name
  } else {
    choices.names.retain(
      (color, _) => group.newcomers.has(color) or group.members.all(it => it.color != color)
    )
  }

  none
}
