// Writes the new stylesheet.
import colors { Color }
import ../css/template { Slot, Template }
import ../css/tokens { continues_word }

// `names` has the variable for each color as it was written.
pub fn rewrite(template: Template, palette: Str, names: Map<Color, Text>) -> Text {
  claim result.bytes
    == template.head.bytes
      + palette.bytes
      + with_variables(template.slots, names)
      + template.tail.bytes

  var body = ""
  for slot in template.slots {
    body.add(slot.before)
    name = names.get(slot.color) else panic("every color has a name")
    if needs_space(slot.before) { body.add(" ") }
    body.add("var(--{name})")
  }

  "{template.head}{palette}{body}{template.tail}"
}

pub spec fn with_variables(slots: [Slot], names: Map<Color, Text>) -> [u8] {
  slots.flat_map(slot => slot.before.bytes + reference(slot, names))
}

spec fn reference(slot: Slot, names: Map<Color, Text>) -> [u8] {
  name = names.get(slot.color) else return slot.written.bytes
  space = if needs_space(slot.before) { " " } else { "" }
  space.bytes + "var(--".bytes + name.bytes + ")".bytes
}

// Minified CSS can have "solid#fff", which mustn't become "solidvar(--white)".
fn needs_space(before: Str) -> Bool { before.bytes.last() is some(byte) and continues_word(byte) }
