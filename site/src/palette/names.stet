// Names for the palette's variables. They're kept without their two dashes.
import colors { Color }
import ../color/distance { Lab, black, is_opaque, white }
import ../color/words { family, hue_of, is_neutral, opacity }

const name_bytes = ascii_set_where(c => c is 'a'..='z' | 'A'..='Z' | '0'..='9' | '-' | '_')

// CSS allows any letter beyond ASCII too.
pub type Name = Text where it.size > 0 and it.bytes.all(byte => byte >= 128 or name_bytes.has(byte))

// A browser reads all of it as one name, so it can't break the CSS around it.
pub spec fn is_name(text: Str) -> Bool {
  text.size > 0
    and text.bytes.all(byte => byte is 'a'..='z' | 'A'..='Z' | '0'..='9' | '-' | '_' | 128..=255)
}

// Reads "--page bg" as "page-bg".
pub fn read_name(typed: Str) -> Name? {
  Name.of(typed.trim().trim_prefix("--").words().list().join("-"))
}

// As in "blue-600". The number goes from 0 for white to 1000 for black, so it tells the lightness.
pub fn suggest_name(color: Color, meaning: Name?) -> Text {
  claim is_name(result)

  step = ((100.0 - Lab(color).lightness) / 5.0).round().to_int_clamped(0, 20) * 50
  is_pure = [white, black].has(color.with_alpha(255))
  name = if is_pure and meaning is none {
    Text(family(color))
  } else {
    "{meaning else stem(color)}-{step.clamp(25, 975)}"
  }

  if is_opaque(color) { name } else { "{name}-a{opacity(color)}" }
}

fn stem(color: Color) -> Text {
  if not is_neutral(color) { return family(color) }
  if hue_of(color) is some(hue) { "{hue.name}-gray" } else { "gray" }
}

pub data Wish { color: Color, name: Text }

// Earlier wishes win. A name that's taken gets a number, as in "gray-200-2".
pub fn grant(wishes: [Wish], reserved: Set<Text>) -> Map<Color, Text> {
  claim every wish in wishes { result.has(wish.color) }
  claim are_distinct(result)
  claim every _, name in result { not reserved.has(name) }
  claim if wishes.all(wish => is_name(wish.name)) {
    every _, name in result { is_name(name) }
  }

  var names = Map<Color, Text>(), taken = Set<Text>()
  for wish in wishes {
    invariant are_distinct(names) and every _, given in names { taken.has(given) }

    var name = copy wish.name, number = 1
    while taken.has(name) or reserved.has(name) {
      number += 1
      name = "{wish.name}-{number}"
    }

    taken.add(name)
    names[wish.color] = name
  }

  names
}

pub spec fn are_distinct(names: Map<Color, Text>) -> Bool {
  every a, first in names {
    every b, second in names { a == b or first != second }
  }
}
